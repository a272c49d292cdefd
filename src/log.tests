// The log of a field's searches, and the spreadsheets that download from it.
import test_tabs { css }
import server/scenarios
import ../share/grid { spot }
import ../share/periods { Counts }
import ../share/survey { Report }
import ./fields
import ./helpers/fieldwork { claim_it, sort_as, strike }
import ./helpers/page { column, download }
import ./helpers/societies { Society, half_walked, part_sorted, society }
import ./main { play }
import ./walking

test "the log lists every search, newest first, and marks those that are struck out"
    with scenarios, test_tabs {
  play(() => {
    Society { organizer, bo, acre, .. } = half_walked()
    strike(organizer, acre, "A1", "Ann", true)

    tab = bo.open_tab("/fields/{acre}")
    tab.click("Log")
    expect column(tab, 1) == ["D3", "C3", "B2", "A2", "C1", "C1", "B1", "A1", "A1 Struck out"]
    expect column(tab, 2) == ["Ann", "Ann", "Bo", "Bo", "Bo", "Ann", "Ann", "Bo", "Ann"]
    expect column(tab, 3) == ["0", "12", "2", "0", "0", "0", "0", "3", "4"]
    expect column(tab, 4)[..3] == ["Poor", "Good", "Poor"] and tab.texts(css("del")) == ["4"]
    rows = download(tab, "A row for each search")
    expect rows.size == 10
      and rows[1].ends_with("|yes||||||||4")
      and rows[2].ends_with("|no||||||||3")

    tab.click("C3")
    expect tab.is_visible("Square C3")
  })
}

// ## The spreadsheets

test "the spreadsheet of squares doesn't give an unwalked one a count" with scenarios, test_tabs {
  play(() => {
    Society { organizer, acre, .. } = half_walked()
    organizer.send(Server.fields.set_left_out(acre, spot("C2"), true))
    rows = download(organizer.open_tab("/fields/{acre}/log"), "A row for each square")
    expect rows.size == 12
    expect rows[1..8] == [
      "A1|0|0|Productive|7|1||||||7",
      "B1|20|0|Poorly seen|0|1|0|0|0|0|0|0",
      "C1|40|0|Empty|0|2|0|0|0|0|0|0",
      "D1|60|0|Unwalked||0||||||",
      "A2|0|20|Poorly seen|0|0|0|0|0|0|0|0",
      "B2|20|20|Productive|2|0||||||2",
      "D2|60|20|Unwalked||0||||||",
    ]
  })
}

test "the spreadsheet of searches can't run a note as a formula" with scenarios, test_tabs {
  play(() => {
    Society { ann, acre, .. } = society()
    tab = ann.open_tab("/fields/{acre}/log")
    expect tab.is_visible("Nobody has searched this field yet.")
    claim_it(ann, acre, "B2")
    report = Report { finds: 2, visibility: :poor, note: "=1+1, \"samian\"" }
    ann.send(Server.walking.check_off(acre, spot("B2"), report))
    tab.reload()
    [_, row] = download(tab, "A row for each search") else panic("there should be one search")
    expect row.starts_with("B2|Ann|2|poor|'=1+1, \"samian\"|2027-03-01T09:")
      and row.ends_with("|no||||||||2")
  })
}

// The last six cells of the row that starts with `start`.
fn last_six(rows: [Text], start: Str) -> Text {
  row = rows.first_where(it => it.starts_with(start)) else panic("there's no such row")
  cells = row.split('|').list()
  cells[cells.size - 6..].join(",")
}

test "the spreadsheets end with the sorting, and give no 0 that isn't evidence"
    with scenarios, test_tabs {
  play(() => {
    Society { organizer, bo, acre, .. } = part_sorted()
    sort_as(organizer, acre, "D1", "Ann", Counts {
      prehistoric: 1,
      roman: 2,
      medieval: 3,
      later: 9,
      undatable: 5,
    })

    tab = bo.open_tab("/fields/{acre}/log")
    squares = download(tab, "A row for each square")
    expect squares[0].ends_with("|Clear looks|Prehistoric|Roman|Medieval|Later|Undatable|Unsorted")
    expect ["A1", "A2", "B2", "D2", "C2", "D1"].map(name => last_six(squares, name))
      == [",5,,2,,1", "0,0,0,2,1,0", ",,,,,2", "0,0,0,0,0,0", ",,,,,", "1,2,3,9,5,0"]

    searches = download(tab, "A row for each search")
    expect last_six(searches, "A1|Ann") == "0,4,0,2,0,0"
      and last_six(searches, "A1|Bo") == ",1,,,,1"
  })
}

test "a sorting that's struck out is in its own row, but not its square's"
    with scenarios, test_tabs {
  play(() => {
    Society { organizer, acre, .. } = part_sorted()
    for name in ["A1", "A3"] { strike(organizer, acre, name, "Bo", true) }
    tab = organizer.open_tab("/fields/{acre}/log")
    squares = download(tab, "A row for each square")
    expect last_six(squares, "A1") == "0,4,0,2,0,0" and last_six(squares, "A3") == ",,,,,"
    expect last_six(download(tab, "A row for each search"), "A3") == "0,1,0,0,0,0"
  })
}
