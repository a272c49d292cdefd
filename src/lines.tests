// Claiming a whole row or column. In `part_sorted`, the squares that need walking are B1, C1, B2,
// C2 and all of row 3.
import tasks
import server/scenarios { TestClient, anonymous, wait }
import ../share/grid { Line, spot }
import ./account { joined }
import ./fields
import ./main { play }
import ./people { invited }
import ./sorting { part_sorted, strike }
import ./walking { Society, check_it, claim_it, tile_at }
import ./board

const row_1 = Line.row(0)
const row_3 = Line.row(2)
const column_b = Line.column(1)
const every_square = "A1 B1 C1 D1 A2 B2 C2 D2 A3 B3 C3 D3"

// Returns the squares that they got, such as "B1 C1".
fn claim_line(walker: TestClient, field_id: Str, line: Line, named: Str = every_square) -> Text {
  spots = named.split(' ').list().filter(name => not name.is_empty()).map(name => spot(name))
  walker.send(Server.walking.claim_line(field_id, line, spots)).map(it => it.name()).join(" ")
}

fn held_by(walker: TestClient, field_id: Str) -> Text {
  tiles = walker.send(Server.board.of_field(field_id)).tiles
  tiles.filter(tile => tile.held?.is_mine == true).map(tile => tile.spot.name()).join(" ")
}

fn end_of_claim(viewer: TestClient, field_id: Str, name: Str) -> Moment {
  tile_at(viewer, field_id, name).held?.until else panic("nobody holds it")
}

test "each of a line's squares is checked off or given back on its own" with scenarios {
  play(() => {
    (acre, cy) = (part_sorted().acre, invited("Cy").0)
    expect claim_line(cy, acre, column_b) == "B1 B2 B3"
    until = end_of_claim(cy, acre, "B1")
    wait(1h)
    check_it(cy, acre, "B2", 1, :good)
    cy.send(Server.walking.give_back(acre, spot("B3")))

    expect tile_at(cy, acre, "B2").ground.finds == 3
    b3 = tile_at(cy, acre, "B3")
    expect b3.ground.status is :unwalked and b3.held is none and b3.may_claim
    expect held_by(cy, acre) == "B1" and end_of_claim(cy, acre, "B1") == until
  })
}

test "a request gets only squares that it names, that are in its line and that need walking"
    with scenarios {
  (line, named, got) = each(
    (row_3, "C2", ""),
    (row_3, "", ""),
    (row_3, "D3 C2 B3 D3 E3", "B3 D3"),
    (row_3, every_square, "A3 B3 C3 D3"),
    (row_1, every_square, "B1 C1"),
    (Line.column(3), every_square, "D3"),
  )
  play(() => {
    (acre, cy) = (part_sorted().acre, invited("Cy").0)
    expect claim_line(cy, acre, line, named) == got and held_by(cy, acre) == got
  })
}

test "a line is refused if it isn't there, if its field is closed, or to a stranger"
    with scenarios {
  play(() => {
    Society { organizer, acre, .. } = part_sorted()
    (cy, mal) = (invited("Cy").0, joined("mal"))
    was = organizer.send(Server.board.of_field(acre)).tiles
    expect claim_line(cy, acre, :row(3), "A4 C2") fails e
      and e.message == "This field has no row 4."
    expect claim_line(cy, acre, :column(4), "E1 C2") fails e
      and e.message == "This field has no column E."
    expect claim_line(cy, "nowhere", row_3) fails e and e.kind is :not_found
    for id in [acre, "nowhere"] {
      expect claim_line(mal, id, row_3) fails e and e.code == "waiting"
    }

    expect claim_line(anonymous(), acre, row_3) fails e and e.kind is :signed_out

    organizer.send(Server.fields.set_open(acre, false))
    expect claim_line(cy, acre, row_3) fails e
      and e.message == "This field is closed, so you got none of row 3."
    organizer.send(Server.fields.set_open(acre, true))
    expect organizer.send(Server.board.of_field(acre)).tiles == was
  })
}

test "a line passes over squares that are held, left out or searched by that walker"
    with scenarios {
  play(() => {
    Society { organizer, ann, bo, acre } = part_sorted()
    if each(false, true) { strike(organizer, acre, "A3", "Bo", true) }
    claim_it(ann, acre, "B3")
    organizer.send(Server.fields.set_left_out(acre, spot("C3"), true))
    expect claim_line(bo, acre, row_3) == "D3"
    expect held_by(bo, acre) == "D3" and held_by(ann, acre) == "B3"
  })
}

test "a line leaves a running claim's time alone, and takes claims that have run out"
    with scenarios {
  play(() => {
    Society { ann, acre, .. } = part_sorted()
    cy = invited("Cy").0
    claim_it(ann, acre, "A3")
    claim_it(cy, acre, "B3")
    wait(24h)
    claim_it(cy, acre, "C3")
    until = end_of_claim(cy, acre, "C3")
    wait(25h)

    expect claim_line(cy, acre, row_3) == "A3 B3 D3" and held_by(ann, acre) == ""
    expect end_of_claim(cy, acre, "C3") == until
    expect end_of_claim(cy, acre, "B3") == end_of_claim(cy, acre, "D3")
  })
}

test "of people who claim lines that cross at once, just one gets each square" with scenarios {
  play(() => {
    acre = part_sorted().acre
    walkers = ["Cy", "Di", "Ed"].map(name => invited(name).0)
    lines = [row_3, row_3, column_b]
    simulate(only: [], () => {
      got = tasks.map_index(3, i => claim_line(walkers[i], acre, lines[i]))
      outcomes: List<List<Text>> = [
        ["A3 B3 C3 D3", "", "B1 B2"],
        ["", "A3 B3 C3 D3", "B1 B2"],
        ["A3 C3 D3", "", "B1 B2 B3"],
        ["", "A3 C3 D3", "B1 B2 B3"],
      ]
      expect outcomes.has(got) and walkers.map(walker => held_by(walker, acre)) == got
    })
  })
}

test "a line is saved whole or not at all, even if the server crashes or its disk fails"
    with scenarios {
  play(() => {
    (acre, cy) = (part_sorted().acre, invited("Cy").0)
    named = ["A3", "B3", "C3", "D3"].map(name => spot(name))
    claiming = Server.walking.claim_line(acre, row_3, named)
    same_call = cy.with_header("idempotency-key", "row-3")
    _ = simulate(() => same_call.post_call(claiming))
    expect held_by(cy, acre) is "" | "A3 B3 C3 D3"

    // Sending it again tells him what he got, whichever time that was.
    expect same_call.send(claiming) == named and held_by(cy, acre) == "A3 B3 C3 D3"
  })
}
