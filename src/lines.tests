// Claiming a whole row or column. In `part_sorted`, the squares that need walking are B1, C1, B2,
// C2 and all of row 3.
import tasks
import test_tabs { BrowserTab, css }
import server/scenarios { TestClient, anonymous, becomes_true, kill, start, wait }
import ../share/grid { Line, spot }
import ./board
import ./fields
import ./helpers/accounts { invited, joined, signed_in }
import ./helpers/fieldwork { add_field, check_it, claim_it, correct, strike, tile_at }
import ./helpers/page { on_map, pause_between_presses }
import ./helpers/societies { Society, part_sorted }
import ./main { play }
import ./walking

const row_1 = Line.row(0)
const row_3 = Line.row(2)
const column_b = Line.column(1)
const every_square = "A1 B1 C1 D1 A2 B2 C2 D2 A3 B3 C3 D3"

// Returns the squares that they got, such as "B1 C1".
fn claim_line(walker: TestClient, field_id: Str, line: Line, named: Str = every_square) -> Text {
  spots = named.split(' ').list().filter(name => not name.is_empty()).map(name => spot(name))
  walker.send(Server.walking.claim_line(field_id, line, spots)).got.map(it => it.name()).join(" ")
}

fn held_by(walker: TestClient, field_id: Str) -> Text {
  tiles = walker.send(Server.board.of_field(field_id)).tiles
  tiles.filter(tile => tile.held?.is_mine == true).map(tile => tile.spot.name()).join(" ")
}

fn end_of_claim(viewer: TestClient, field_id: Str, name: Str) -> Moment {
  tile_at(viewer, field_id, name).held?.until else panic("nobody holds it")
}

test "each of a line's squares is checked off or given back on its own" with scenarios {
  play(() => {
    (acre, cy) = (part_sorted().acre, invited("Cy").0)
    expect claim_line(cy, acre, column_b) == "B1 B2 B3"
    until = end_of_claim(cy, acre, "B1")
    wait(1h)
    check_it(cy, acre, "B2", 1, :good)
    cy.send(Server.walking.give_back(acre, spot("B3")))

    expect tile_at(cy, acre, "B2").ground.finds == 3
    b3 = tile_at(cy, acre, "B3")
    expect b3.ground.status is :unwalked and b3.held is none and b3.may_claim
    expect held_by(cy, acre) == "B1" and end_of_claim(cy, acre, "B1") == until
  })
}

test "a request gets only squares that it names, that are in its line and that need walking"
    with scenarios {
  (line, named, got) = each(
    (row_3, "C2", ""),
    (row_3, "", ""),
    (row_3, "D3 C2 B3 D3 E3", "B3 D3"),
    (row_3, every_square, "A3 B3 C3 D3"),
    (row_1, every_square, "B1 C1"),
    (Line.column(3), every_square, "D3"),
  )
  play(() => {
    (acre, cy) = (part_sorted().acre, invited("Cy").0)
    expect claim_line(cy, acre, line, named) == got and held_by(cy, acre) == got
  })
}

test "a line is refused if it isn't there, if its field is closed, or to a stranger"
    with scenarios {
  play(() => {
    Society { organizer, acre, .. } = part_sorted()
    (cy, mal) = (invited("Cy").0, joined("mal"))
    was = organizer.send(Server.board.of_field(acre)).tiles
    expect claim_line(cy, acre, :row(3), "A4 C2") fails e
      and e.message == "This field has no row 4."
    expect claim_line(cy, acre, :column(4), "E1 C2") fails e
      and e.message == "This field has no column E."
    expect claim_line(cy, "nowhere", row_3) fails e and e.kind is :not_found
    for id in [acre, "nowhere"] {
      expect claim_line(mal, id, row_3) fails e and e.code == "waiting"
    }

    expect claim_line(anonymous(), acre, row_3) fails e and e.kind is :signed_out

    organizer.send(Server.fields.set_open(acre, false))
    expect claim_line(cy, acre, row_3) fails e
      and e.message == "This field is closed, so you got none of row 3."
    organizer.send(Server.fields.set_open(acre, true))
    expect organizer.send(Server.board.of_field(acre)).tiles == was
  })
}

test "a line passes over squares that are held, left out or searched by that walker"
    with scenarios {
  play(() => {
    Society { organizer, ann, bo, acre } = part_sorted()
    if each(false, true) { strike(organizer, acre, "A3", "Bo", true) }
    claim_it(ann, acre, "B3")
    organizer.send(Server.fields.set_left_out(acre, spot("C3"), true))
    expect claim_line(bo, acre, row_3) == "D3"
    expect held_by(bo, acre) == "D3" and held_by(ann, acre) == "B3"
  })
}

test "a line leaves a running claim's time alone, and takes claims that have run out"
    with scenarios {
  play(() => {
    Society { ann, acre, .. } = part_sorted()
    cy = invited("Cy").0
    claim_it(ann, acre, "A3")
    claim_it(cy, acre, "B3")
    wait(24h)
    claim_it(cy, acre, "C3")
    until = end_of_claim(cy, acre, "C3")
    wait(25h)

    expect claim_line(cy, acre, row_3) == "A3 B3 D3" and held_by(ann, acre) == ""
    expect end_of_claim(cy, acre, "C3") == until
    expect end_of_claim(cy, acre, "B3") == end_of_claim(cy, acre, "D3")
  })
}

test "of people who claim lines that cross at once, just one gets each square" with scenarios {
  play(() => {
    acre = part_sorted().acre
    walkers = ["Cy", "Di", "Ed"].map(name => invited(name).0)
    lines = [row_3, row_3, column_b]
    simulate(only: [], () => {
      got = tasks.map_index(3, i => claim_line(walkers[i], acre, lines[i]))
      outcomes: List<List<Text>> = [
        ["A3 B3 C3 D3", "", "B1 B2"],
        ["", "A3 B3 C3 D3", "B1 B2"],
        ["A3 C3 D3", "", "B1 B2 B3"],
        ["", "A3 C3 D3", "B1 B2 B3"],
      ]
      expect outcomes.has(got) and walkers.map(walker => held_by(walker, acre)) == got
    })
  })
}

test "a line is saved whole or not at all, even if the server crashes or its disk fails"
    with scenarios {
  play(() => {
    (acre, cy) = (part_sorted().acre, invited("Cy").0)
    named = ["A3", "B3", "C3", "D3"].map(name => spot(name))
    claiming = Server.walking.claim_line(acre, row_3, named)
    same_call = cy.with_header("idempotency-key", "row-3")
    _ = simulate(() => same_call.post_call(claiming))
    expect held_by(cy, acre) is "" | "A3 B3 C3 D3"

    // Sending it again tells him what he got, whichever time that was.
    expect same_call.send(claiming).got == named and held_by(cy, acre) == "A3 B3 C3 D3"
  })
}

// ## Through the page

fn buttons(tab: BrowserTab) -> List<Text> { tab.texts(css(".square-panel .lines button")) }

fn question(tab: BrowserTab) -> List<Text> { tab.texts(css("dialog h2, dialog p")) }

test "a walker cancels a row and then confirms it, and the claims outlast a restart"
    with scenarios, test_tabs {
  play(() => {
    (acre, cy) = (part_sorted().acre, invited("Cy").0)
    tab = cy.open_tab("/fields/{acre}")
    tab.click(on_map("C3"))
    expect buttons(tab) == ["Claim row 3", "Claim column C"]
    expect tab.attribute("Claim row 3", "aria-busy") is none  // Even "false" would dim it.
    tab.click("Claim row 3")
    expect question(tab) == ["Claim 4 squares in row 3?", "A3, B3, C3 and D3"]
    if each(false, true) { tab.click("Cancel") } else { tab.press("escape") }
    expect held_by(cy, acre) == "" and question(tab).is_empty()

    tab.click("Claim row 3")
    wait(10m)
    confirmed = Clock.now()
    tab.click("Claim them")
    expect tab.is_visible("You got A3, B3, C3 and D3.") and buttons(tab) == ["Claim column C"]
    tab.click("Close")
    until = end_of_claim(cy, acre, "A3")
    expect (until - confirmed).ms() / 1m.ms() == 48 * 60

    names = ["A3", "B3", "C3", "D3"]
    for _ in 0..2 {
      expect tab.texts(css(".my-squares button")) == names.map(name => "Report on {name}")
      expect names.all(name => end_of_claim(cy, acre, name) == until)
      expect tab.texts(css(".legend .tally")) == ["5", "1", "2", "4"]
      kill()
      start([])
      tab.reload()
    }
  })
}

test "a line goes by what the field is looking for, whatever the view" with scenarios, test_tabs {
  play(() => {
    Society { organizer, acre, .. } = part_sorted()
    cy = invited("Cy").0
    tab = cy.open_tab("/fields/{acre}?show=roman&square=A1")
    tab.click("Claim row 1")
    expect question(tab) == ["Claim 2 squares in row 1?", "B1 and C1"]
    tab.click("Cancel")

    organizer.send(Server.fields.set_looking_for(acre, :roman))
    tab.click("All finds")
    tab.click("Claim row 1")
    expect question(tab) == ["Claim 3 squares in row 1?", "B1, C1 and D1"]
    tab.click("Claim them")
    expect tab.is_visible("You got B1, C1 and D1.") and held_by(cy, acre) == "B1 C1 D1"
  })
}

test "while a walker decides, a square that's settled is skipped, and none is added"
    with scenarios, test_tabs {
  play(() => {
    Society { organizer, bo, acre, .. } = part_sorted()
    cy = invited("Cy").0
    tab = cy.open_tab("/fields/{acre}?square=A2")
    tab.click("Claim row 2")
    correct(bo, acre, "B2", 2, :good)
    strike(organizer, acre, "D2", "Ann", true)
    wait(each(0s, 5s))
    expect question(tab) == ["Claim 2 squares in row 2?", "B2 and C2"]
    tab.click("Claim them")
    wait(1m)
    expect tab.is_visible("You got C2. You didn't get B2.") and held_by(cy, acre) == "C2"

    tab.click("Claim row 2")
    expect question(tab) == ["Claim 1 square in row 2?", "D2"]
  })
}

test "a walker is told if they got nothing, and the button goes" with scenarios, test_tabs {
  play(() => {
    Society { bo, acre, .. } = part_sorted()
    cy = invited("Cy").0
    tab = cy.open_tab("/fields/{acre}?square=A1")
    tab.click("Claim column A")
    correct(bo, acre, "A3", 1, :good)
    wait(each(0s, 5s))
    expect question(tab) == ["Claim 1 square in column A?", "A3"]
    tab.click("Claim it")
    expect tab.is_visible("You got nothing. You didn't get A3.") and held_by(cy, acre) == ""
    expect buttons(tab) == ["Claim row 1"]
  })
}

test "a walker is told which squares went to someone else meanwhile, and which to them"
    with scenarios, test_tabs {
  play(() => {
    Society { ann, acre, .. } = part_sorted()
    cy = invited("Cy").0
    tab = cy.open_tab("/fields/{acre}?square=C3")
    tab.click("Claim row 3")
    if each(false, true) { tab.set_network(:offline) }
    for name in ["A3", "D3"] { claim_it(ann, acre, name) }
    claim_it(cy, acre, "C3")
    wait(5s)
    tab.click("Claim them")
    tab.set_network(:ok)
    wait(20s)
    expect tab.is_visible("You got B3. You already had C3. You didn't get A3 or D3.")
  })
}

test "a walker is told if the field was closed while they decided" with scenarios, test_tabs {
  play(() => {
    Society { organizer, ann, acre, .. } = part_sorted()
    tab = ann.open_tab("/fields/{acre}?square=C3")
    tab.click("Claim row 3")
    organizer.send(Server.fields.set_open(acre, false))
    wait(each(0s, 5s))
    tab.click("Claim them")
    expect tab.is_visible("This field is closed, so you got none of row 3.")
    expect buttons(tab).is_empty()
  })
}

test "any square's panel has the buttons, which name only what that walker can have"
    with scenarios, test_tabs {
  play(() => {
    Society { organizer, ann, bo, acre } = part_sorted()
    claim_it(ann, acre, "B3")
    organizer.send(Server.fields.set_left_out(acre, spot("C3"), true))
    tab = bo.open_tab("/fields/{acre}?square=A3")
    expect buttons(tab) == ["Claim row 3"]
    for (name, column) in [("B3", "B"), ("C3", "C")] {
      tab.visit("/fields/{acre}?square={name}")
      expect buttons(tab) == ["Claim row 3", "Claim column {column}"]
    }

    tab.click("Claim row 3")
    expect question(tab) == ["Claim 1 square in row 3?", "D3"]
  })
}

test "a walker is told what they got, whatever the network does and wherever they look"
    with scenarios, test_tabs {
  play(() => {
    (acre, cy) = (part_sorted().acre, invited("Cy").0)
    tab = cy.open_tab("/fields/{acre}?square=C3")
    tab.click("Claim row 3")
    tab.set_network(each(:lost_request(1), :lost_reply(1), :repeat(5s), :late_request(3s)))
    tab.click("Claim them")
    tab.click(each("Close", on_map("A1")))
    expect becomes_true(45s, () => tab.is_visible("You got A3, B3, C3 and D3."))
    wait(10s)
    expect held_by(cy, acre) == "A3 B3 C3 D3"
  })
}

fn expect_on_screen(tab: BrowserTab, target: Str, width: Int, height: Int) {
  box = tab.bounding_box(target)
  expect 0.0 <= box.x and box.x + box.width <= F64(width)
  expect 0.0 <= box.y and box.y + box.height <= F64(height)
}

test "a walker claims the longest column on a phone, and checks off its last square"
    with scenarios, test_tabs {
  set_time_limit(5m)
  (width, height, way_to_z30) = each((320, 568, on_map("Z30")), (568, 320, Text("Report on Z30")))
  play(() => {
    (field_id, cy) = (add_field(signed_in("organizer"), "Hundred Acre", 26, 30), invited("Cy").0)
    tab = cy.open_tab("/fields/{field_id}")
    tab.resize(width, height)
    tab.tap(on_map("Z1"))
    tab.tap("Claim column Z")
    names = List.filled_by(30, row => "Z{row + 1}")
    all_named = "{names[..29].join(", ")} and Z30"
    expect question(tab) == ["Claim 30 squares in column Z?", all_named]
    for part in [css("dialog"), css("dialog h2"), css("dialog p"), "Claim them", "Cancel"] {
      expect_on_screen(tab, part, width, height)
    }

    tab.tap("Claim them")
    expect tab.is_visible("You got {all_named}.") and held_by(cy, field_id) == names.join(" ")
    tab.tap("Close")
    expect tab.count(css(".my-squares button")) == 30
    pause_between_presses()
    tab.tap(way_to_z30)
    tab.type("Pieces of pottery found in Z30", "2")
    tab.tap("Yes, clearly")
    tab.tap("Check off Z30")
    expect tab.is_visible("Z30: Productive, 2 finds")
  })
}
