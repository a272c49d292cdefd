// Looking at a field for one period.
import test_tabs { BrowserTab, css }
import server/scenarios { kill, start, wait }
import ../share/periods { Counts }
import ../share/survey { Focus }
import ./board
import ./fields
import ./helpers/accounts { invited, joined }
import ./helpers/fieldwork { claim_it, correct, offered_to, sort_as, strike, walk }
import ./helpers/page { column, download, expect_tile, on_map, pause_between_presses }
import ./helpers/societies { Society, part_sorted, society }
import ./main { play }

fn chosen_view(tab: BrowserTab) -> Text {
  tab.texts(css(".focus-switch [aria-pressed=true]")).join(" ")
}

fn expect_roman_map(tab: BrowserTab) {
  expect chosen_view(tab) == "Roman"
  expect_tile(tab, "A1: Productive, 5 Roman finds", "finds-2")
  expect_tile(tab, "A3: Productive, 1 Roman find", "finds-1")
  expect_tile(tab, "B2: Not sorted yet", "dotted")
  for name in ["A2", "D2"] { expect_tile(tab, "{name}: No Roman finds", "cleared") }
  for name in ["B1", "C1"] { expect_tile(tab, "{name}: Poorly seen", "hatched") }
  expect_tile(tab, "D1: Poorly seen, one clear look", "half-cleared")
  expect tab.texts(css(".tile b")) == ["5", "1"]
  expect tab.texts(css(".legend dt"))
    == ["Productive", "Not sorted yet", "No Roman finds", "Poorly seen", "Unwalked"]
  expect tab.texts(css(".legend .tally")) == ["2", "1", "2", "3", "4"]
  expect tab.is_visible("8 of 12 squares walked · 6 Roman finds")
}

test "a walker switches their own map to one period, and a link keeps it"
    with scenarios, test_tabs {
  play(() => {
    Society { organizer, ann, acre, .. } = part_sorted()
    (tab, office) =
      (invited("Cy").0.open_tab("/fields/{acre}"), organizer.open_tab("/fields/{acre}"))
    tab.click("Roman")
    expect_roman_map(tab)
    link = tab.address()
    wait(5s)
    expect chosen_view(office) == "All finds" and office.is_visible("A1: Productive, 8 finds")

    tab.click("Medieval")
    for name in ["A1", "B2"] { expect_tile(tab, "{name}: Not sorted yet", "dotted") }
    expect_tile(tab, "A3: Poorly seen", "hatched")
    expect tab.is_visible("8 of 12 squares walked · 0 Medieval finds")

    tab.click("All finds")
    expect tab.texts(css(".tile b")) == ["8", "20", "3", "2", "1"]
    expect_tile(tab, "D2: Empty", "cleared")
    expect tab.texts(css(".legend .tally")) == ["5", "1", "2", "4"]
    expect tab.is_visible("8 of 12 squares walked · 34 finds")

    kill()
    start([])
    expect_roman_map(ann.open_tab(link))
  })
}

test "a square's panel follows the view, and names the period" with scenarios, test_tabs {
  play(() => {
    Society { ann, acre, .. } = part_sorted()
    tab = ann.open_tab("/fields/{acre}?show=roman")
    for (name, verdict, explanation) in [
      ("A1", "Productive, 5 Roman finds", "Roman pottery has turned up here."),
      ("A3", "Productive, 1 Roman find", "Roman pottery turned up even though"),
      ("B2", "Not sorted yet", "they may be Roman."),
      ("A2", "No Roman finds", "none as Roman."),
      ("D1", "Poorly seen, one clear look", "Nothing Roman has been found, but only one person"),
      ("B1", "Poorly seen", "Nothing Roman has been found, but nobody"),
      ("C2", "Unwalked", "Nobody has searched this square yet, for Roman finds"),
    ] {
      tab.click(on_map(name))
      expect tab.texts(css(".verdict")) == [verdict]
        and tab.has_text(css(".square-panel"), explanation)
      pause_between_presses()
    }

    tab.click("Close")
    expect chosen_view(tab) == "Roman"
  })
}

test "a period's map follows corrections, sorting and striking out" with scenarios, test_tabs {
  play(() => {
    Society { organizer, ann, bo, acre } = part_sorted()
    tab = bo.open_tab("/fields/{acre}?show=roman")
    for step, label in [
      "A2: Not sorted yet",
      "A2: No Roman finds",
      "A2: Poorly seen, one clear look",
      "A1: Productive, 1 Roman find",
      "A1: Productive, 5 Roman finds",
    ] {
      match step {
        0 => correct(ann, acre, "A2", 4, :good)
        1 => sort_as(organizer, acre, "A2", "Ann", Counts { later: 3, undatable: 1 })
        2 => correct(bo, acre, "A2", 0, :poor)
        else => strike(organizer, acre, "A1", "Ann", step == 3)
      }

      wait(5s)
      expect tab.is_visible(label)
    }
  })
}

test "the log and its spreadsheet count all finds, whatever the view" with scenarios, test_tabs {
  play(() => {
    Society { ann, acre, .. } = part_sorted()
    tab = ann.open_tab("/fields/{acre}?show=roman")
    if each(false, true) { tab.click("Log") } else { tab.visit("/fields/{acre}/log?show=roman") }
    expect tab.is_visible("8 of 12 squares walked · 34 finds")
    expect download(tab, "A row for each square").has("A2|0|20|Productive|3|2|0|0|0|2|1|0")
  })
}

test "a newcomer is refused a period's map" with scenarios, test_tabs {
  play(() => {
    (acre, mal) = (part_sorted().acre, joined("mal"))
    for focus in Focus.all {
      expect mal.send(Server.board.of_field(acre, focus)) fails e and e.code == "waiting"
    }

    expect mal.open_tab("/fields/{acre}?show=roman").is_visible("You're at the gate")
  })
}

test "a link to a view that doesn't exist opens the usual one" with scenarios, test_tabs {
  play(() => {
    Society { ann, acre, .. } = part_sorted()
    expect chosen_view(ann.open_tab("/fields/{acre}?show=tudor")) == "All finds"
  })
}

test "the switch and the key fit a phone" with scenarios, test_tabs {
  play(() => {
    Society { ann, acre, .. } = part_sorted()
    tab = ann.open_tab("/fields/{acre}?show=prehistoric")
    tab.resize(320, 640)
    parts = Focus.all.map(it => Text(it.label))
      + List.filled_by(5, at => css(".legend > :nth-child({at + 1})"))
    for part in parts {
      box = tab.bounding_box(part)
      expect 0.0 <= box.x and box.x + box.width <= 320.0
    }

    expect tab.bounding_box("All finds").y == tab.bounding_box("Later").y
  })
}

// ## Second looks

// Each square, with the finds around it.
fn listed(tab: BrowserTab) -> Text {
  (squares, finds) = (column(tab, 2), column(tab, 3))
  List.filled_by(squares.size, at => "{squares[at]} ({finds[at]})").join(", ")
}

test "the organizer's list goes by one period's finds" with scenarios, test_tabs {
  play(() => {
    Society { organizer, acre, .. } = part_sorted()
    office = organizer.open_tab("/fields/{acre}/second-looks")
    expect listed(office) == "C1 (22), B1 (13), B2 (12), A3 (5)"
    office.click("Roman")
    expect listed(office) == "B1 (5), C1 (0), D1 (0), B2 (6), A3 (0)"
    expect column(office, 4)[2..] == [
      "Only one clear look",
      "Not sorted yet, and no clear look",
      "1 Roman find, but no clear look",
    ]
    expect office.has_text(css("thead"), "Roman finds around it")
    expect office.is_visible("8 of 12 squares walked · 6 Roman finds")
    expect office.count(css("tbody tr:first-child .surroundings .dotted:nth-child(8)")) == 1

    strike(organizer, acre, "A1", "Ann", true)
    office.reload()
    expect listed(office) == "B1 (1), C1 (0), D1 (0), B2 (2), A3 (0)"
  })
}

test "sorting a square's finds can put it on one period's list" with scenarios, test_tabs {
  play(() => {
    Society { organizer, ann, acre, .. } = society()
    walk(ann, acre, "A1", 2, :good)
    office = organizer.open_tab("/fields/{acre}/second-looks?show=roman")
    expect office.texts(css(".empty h2")) == ["Nothing needs a second look for Roman finds"]

    sort_as(organizer, acre, "A1", "Ann", Counts { later: 2 })
    wait(3s)
    expect column(office, 2) == ["A1"] and column(office, 4) == ["Only one clear look"]
    office.click("All finds")
    expect office.texts(css(".empty h2")) == ["Nothing needs a second look"]
  })
}

test "the view is kept between the list and the map" with scenarios, test_tabs {
  play(() => {
    Society { organizer, acre, .. } = part_sorted()
    office = organizer.open_tab("/fields/{acre}?show=roman")
    office.click("Second looks")
    expect chosen_view(office) == "Roman"
    office.click(each("Map", "B2"))
    expect_roman_map(office)
  })
}

// ## What a field is looking for

test "offers follow what the field is looking for, whatever the view" with scenarios, test_tabs {
  play(() => {
    Society { organizer, ann, acre, .. } = part_sorted()
    tab = invited("Cy").0.open_tab("/fields/{acre}?show=roman")
    expect tab.texts(css(".offers b")) == ["C1", "B1", "B2", "C2", "B3"]
    expect tab.is_visible("This field is looking for all finds.")

    office = organizer.open_tab("/fields/{acre}/settings")
    expect chosen_view(office) == "All finds"
    office.click("Roman")
    expect chosen_view(office) == "Roman"
    if each(false, true) {
      kill()
      start([])
    }

    tab.visit("/fields/{acre}")
    expect_roman_map(tab)
    tab.click("All finds")
    tab.reload()
    expect chosen_view(tab) == "All finds" and tab.is_visible("A1: Productive, 8 finds")
    expect tab.texts(css(".offers b")) == ["B1", "C1", "D1", "B3", "C2"]
    expect tab.is_visible("This field is looking for Roman finds.")
    nothing = "No Roman finds around it yet"
    expect tab.texts(css(".offers small"))
      == ["5 Roman finds around it", nothing, nothing, "1 Roman find around it", nothing]

    expect offered_to(ann, acre) == ["C1", "B2", "A3", "B3", "C2"]
    expect claim_it(ann, acre, "D1") fails e and e.message.starts_with("A second look")
    expect ann.send(Server.fields.set_looking_for(acre, :later)) fails e and e.kind is :forbidden
  })
}

test "the list opens on what the field is looking for, and the other screens keep all finds"
    with scenarios, test_tabs {
  play(() => {
    Society { organizer, acre, .. } = part_sorted()
    organizer.send(Server.fields.set_looking_for(acre, :roman))
    office = organizer.open_tab("/")
    for link in ["Log", "Settings"] {
      office.visit("/fields/{acre}")
      office.click(link)
      expect office.is_visible("8 of 12 squares walked · 34 finds")
    }

    expect_tile(office, "D1: Productive, 20 finds", "finds-4")
    office.click("Second looks")
    expect chosen_view(office) == "Roman"
      and listed(office) == "B1 (5), C1 (0), D1 (0), B2 (6), A3 (0)"
    office.click("All finds")
    expect listed(office) == "C1 (22), B1 (13), B2 (12), A3 (5)"

    office.click("Log")
    expect download(office, "A row for each square").has("A2|0|20|Productive|3|2|0|0|0|2|1|0")
    office.visit("/")
    expect office.is_visible("8 of 12 squares walked · 34 finds")
      and office.count(css(".dotted")) == 0
  })
}
