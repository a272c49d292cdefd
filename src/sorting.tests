import calls { Edit }
import tasks
import test_tabs { BrowserTab, css }
import server/scenarios { wait }
import ../share/grid { spot }
import ../share/survey { Report }
import ./board { Entry }
import ./corrections
import ./fields
import ./helpers/accounts { invited }
import ./helpers/fieldwork { correct, entry_at, seen_in, sort_as, sort_from, strike, walk }
import ./helpers/page { column, download, pause_between_presses }
import ./helpers/societies { Society, part_sorted, society }
import ./main { play }

test "only an organizer sorts, and no more finds than there are" with scenarios {
  play(() => {
    Society { organizer, bo, acre, .. } = part_sorted()
    before = entry_at(bo, acre, "B2", "Bo")
    expect sort_as(bo, acre, "B2", "Bo", Counts { roman: 2 }) fails e and e.kind is :forbidden
    expect sort_as(organizer, acre, "B2", "Bo", Counts { roman: 2, later: 1 }) fails e
      and e.message == "That adds up to 3, but this search has 2 finds."
    expect entry_at(bo, acre, "B2", "Bo") == before

    sort_as(organizer, acre, "B2", "Bo", Counts { roman: 2 })
    after = entry_at(bo, acre, "B2", "Bo")
    expect after.sorting?.counts == Counts { roman: 2 } and after.sorter == "Organizer"
    expect Entry { ..after, sorting: none, sorter: none } == before
  })
}

test "a search that's struck out can't be sorted, and has its sorting when it's restored"
    with scenarios {
  play(() => {
    Society { organizer, acre, .. } = part_sorted()
    before = entry_at(organizer, acre, "A1", "Ann")
    strike(organizer, acre, "A1", "Ann", true)
    expect sort_as(organizer, acre, "A1", "Ann", Counts {}) fails e
      and e.message == "This search has been struck out. Restore it before you sort it."
    strike(organizer, acre, "A1", "Ann", false)
    expect entry_at(organizer, acre, "A1", "Ann") == before
  })
}

test "a correction keeps the sorting, and can't go below it" with scenarios {
  play(() => {
    Society { bo, acre, .. } = part_sorted()
    before = entry_at(bo, acre, "A1", "Bo")
    expect correct(bo, acre, "A1", 0, :good) fails e
      and e.message
        == "1 find has been sorted, so the count can't be lower. Ask an organizer to change the sorting."
    expect entry_at(bo, acre, "A1", "Bo") == before

    correct(bo, acre, "A1", each(1, 9), :poor)
    expect entry_at(bo, acre, "A1", "Bo").sorting == before.sorting
  })
}

test "a sorting is out of date after a new count or sorting, but not a new visibility"
    with scenarios {
  play(() => {
    Society { organizer, bo, acre, .. } = part_sorted()
    (olga, _) = invited("Olga", :organizer)
    opened = entry_at(organizer, acre, "A1", "Bo")
    match each(0..4) {
      0 => correct(bo, acre, "A1", 5, :good)
      1 => sort_as(olga, acre, "A1", "Bo", Counts { later: 1 })
      2 => sort_as(olga, acre, "A1", "Bo", Counts { roman: 1 })
      else => {
        correct(bo, acre, "A1", 2, :poor)
        sort_from(organizer, acre, "A1", opened, Counts { roman: 2 })
        return
      }
    }

    theirs = entry_at(organizer, acre, "A1", "Bo")
    expect sort_from(organizer, acre, "A1", opened, Counts { roman: 2 }) fails e
      and e.code == "changed_elsewhere"
    expect entry_at(organizer, acre, "A1", "Bo") == theirs
  })
}

test "of a sorting and a lower count at once, exactly one is saved" with scenarios {
  play(() => {
    Society { organizer, bo, acre, .. } = society()
    walk(bo, acre, "B2", 2, :poor)
    opened = entry_at(bo, acre, "B2", "Bo")
    change = Edit.of(opened.report, Report { ..opened.report, finds: 1 })
    simulate(only: [], () => {
      statuses = tasks.map_index(2, racer => match racer {
        0 => organizer.post_call(
          Server.sorting.sort(acre, spot("B2"), opened.walker_id, seen_in(opened), Counts {
            roman: 2,
          })
        ).status()
        else => bo.post_call(Server.corrections.correct(acre, spot("B2"), change)).status()
      })

      saved = entry_at(bo, acre, "B2", "Bo")
      outcome = (statuses[0], statuses[1], saved.report.finds, saved.sorting?.counts.roman)
      expect outcome is (200, 400, 2, some(2)) | (400, 200, 1, none)
    })
  })
}

// ## On the page

const boxes: [Str] = ["Prehistoric", "Roman", "Medieval", "Later", "Undatable"]

fn in_boxes(tab: BrowserTab) -> List<Text> { boxes.map(kind => tab.value(kind)) }

// Fills in the whole form, from Prehistoric to Undatable, and saves it.
fn save_sorting(tab: BrowserTab, typed: [Str]) {
  for index, kind in boxes { tab.type(kind, typed[index]) }

  tab.click("Save the sorting")
}

test "an organizer sorts from the log of a closed field, narrowed to unsorted finds"
    with scenarios, test_tabs {
  play(() => {
    Society { organizer, bo, acre, .. } = part_sorted()
    organizer.send(Server.fields.set_open(acre, false))
    wait(1h)
    office = organizer.open_tab("/fields/{acre}/log")
    office.click("With unsorted finds")
    expect column(office, 1) == ["B2", "A1"] and column(office, 2) == ["Bo", "Bo"]
    expect office.texts(css(".breakdown")) == ["2 unsorted", "1 Roman, 1 unsorted"]

    office.click("Sort Bo's finds in B2")
    save_sorting(office, ["", "2", "", "1", ""])
    expect office.is_visible("That adds up to 3, but this search has 2 finds.")
    save_sorting(office, ["", "-1", "", "", ""])
    expect office.is_visible("Enter a count from 0 to 9,999.")
    save_sorting(office, ["", "2", "", "", ""])
    expect column(office, 1) == ["A1"] and not office.is_visible("Save the sorting")

    for screen in ["?square=B2", "/log"] {
      tab = bo.open_tab("/fields/{acre}{screen}")
      expect tab.is_visible("2 Roman")
        and tab.is_visible("Sorted by Organizer, Mar 1, 2027, 10:00 AM")
      expect not tab.is_visible("Corrected") and not tab.is_visible("Sort")
    }

    office.click("With unsorted finds")
    office.click("Sort Bo's finds in B2")
    expect office.value("Roman") == "2"
    save_sorting(office, ["", "", "", "", ""])
    expect office.is_visible("2 unsorted") and not office.is_visible("2 Roman")
  })
}

test "a search that's struck out isn't in the narrowed log, and has no button to sort it"
    with scenarios, test_tabs {
  play(() => {
    Society { organizer, acre, .. } = part_sorted()
    strike(organizer, acre, "B2", "Bo", true)
    office = organizer.open_tab("/fields/{acre}/log")
    expect not office.is_visible("Sort Bo's finds in B2")
    office.click("With unsorted finds")
    expect column(office, 1) == ["A1"]
    sort_as(organizer, acre, "A1", "Bo", Counts { undatable: 2 })
    wait(3s)
    expect office.count(css(".breakdown")) == 0
      and not office.is_visible("Nobody has searched this field yet.")
  })
}

test "an organizer sorts from a square's panel, and each number goes to its own kind"
    with scenarios, test_tabs {
  play(() => {
    Society { organizer, acre, .. } = part_sorted()
    office = organizer.open_tab("/fields/{acre}?square=D1")
    office.click("Sort Ann's finds in D1")
    office.press("escape")
    expect office.is_visible("Square D1") and not office.is_visible("Save the sorting")

    pause_between_presses()
    office.click("Sort Ann's finds in D1")
    save_sorting(office, ["1", "2", "3", "4", "6"])
    expect office.texts(css(".breakdown"))
      == ["1 Prehistoric, 2 Roman, 3 Medieval, 4 Later, 6 Undatable, 4 unsorted"]

    pause_between_presses()
    office.click("Sort Ann's finds in D1")
    office.click("Save the sorting")
    expect entry_at(organizer, acre, "D1", "Ann").sorting?.counts
      == Counts { prehistoric: 1, roman: 2, medieval: 3, later: 4, undatable: 6 }
  })
}

test "a form that was opened before a correction is refused until it's updated"
    with scenarios, test_tabs {
  (screen, time_to_hear) = (each("?square=B2", "/log"), each(0s, 5s))
  play(() => {
    Society { organizer, bo, acre, .. } = part_sorted()
    office = organizer.open_tab("/fields/{acre}{screen}")
    office.click("Sort Bo's finds in B2")
    correct(bo, acre, "B2", 5, :poor)
    wait(time_to_hear)
    for _ in 0..2 {
      save_sorting(office, ["", "2", "", "", ""])
      expect office.has_text(css(".form-error"), "after you opened the form. It has 5 finds.")
      expect entry_at(bo, acre, "B2", "Bo").sorting is none
      wait(3s)
    }

    expect office.is_visible("Sorting Bo's 5 finds in B2")
    office.click("Update the form")
    office.click("Save the sorting")
    expect office.is_visible("2 Roman, 3 unsorted")
  })
}

test "of two organizers with the form open, the first to save stands" with scenarios, test_tabs {
  play(() => {
    Society { organizer, acre, .. } = part_sorted()
    tabs = [organizer, invited("Olga", :organizer).0].map(it => it.open_tab("/fields/{acre}/log"))
    for tab in tabs {
      tab.click("With unsorted finds")
      tab.click("Sort Bo's finds in B2")
    }

    save_sorting(tabs[1], ["", "", "", "2", ""])
    wait(each(0s, 5s))
    save_sorting(tabs[0], ["", "2", "", "", ""])
    expect tabs[0].has_text(css(".form-error"), "corrected or sorted after you opened the form")
    wait(3s)
    expect tabs[0].texts(css("dialog .breakdown")) == ["2 Later"]
    saved = entry_at(organizer, acre, "B2", "Bo")
    expect saved.sorting?.counts == Counts { later: 2 } and saved.sorter == "Olga"
  })
}

test "updating the form takes a newer sorting, and keeps the typing if only the count is new"
    with scenarios, test_tabs {
  is_sorted_by_di = each(true, false)
  play(() => {
    Society { organizer, bo, acre, .. } = society()
    walk(bo, acre, "B2", 6, :good)
    office = organizer.open_tab("/fields/{acre}?square=B2")
    office.click("Sort Bo's finds in B2")
    office.type("Roman", "3")
    if is_sorted_by_di {
      sort_as(invited("Di", :organizer).0, acre, "B2", "Bo", Counts { medieval: 3 })
    } else {
      correct(bo, acre, "B2", 8, :good)
    }

    wait(3s)
    office.click("Update the form")
    expect in_boxes(office).join(",") == if is_sorted_by_di { ",,3,," } else { ",3,,," }
    office.click("Save the sorting")
    expect office.texts(css(".breakdown"))
      == [if is_sorted_by_di { "3 Medieval, 3 unsorted" } else { "3 Roman, 5 unsorted" }]
  })
}

// What can happen while the form is open. A box is typed in, or someone else saves.
type Meanwhile =
  | typing(box: BoxNumber, digit: Digit?)
  | sorted(box: BoxNumber, digit: Digit)
  | recounted
  | updated

type BoxNumber = Int where 0 <= it < 5
type Digit = Int where 0 <= it <= 3
type Meanwhiles = List<Meanwhile> where it.size <= 8

fn only_in(box: BoxNumber, count: Digit) -> Counts {
  [prehistoric, roman, medieval, later, undatable] =
    List.filled_by(5, at => if at == box { count } else { 0 }) else panic("there are five boxes")
  Counts { prehistoric, roman, medieval, later, undatable }
}

test "what's saved is the last sorting that the form took, with only what was typed after that" (
  steps: Meanwhiles,
  is_in_log: Bool,
) with scenarios, test_tabs {
  set_time_limit(2m)
  play(() => {
    Society { organizer, bo, acre, .. } = society()
    di = invited("Di", :organizer).0
    walk(bo, acre, "B2", 20, :good)
    sort_as(di, acre, "B2", "Bo", Counts { roman: 1 })
    office = organizer.open_tab("/fields/{acre}{if is_in_log { "/log" } else { "?square=B2" }}")
    office.click("Sort Bo's finds in B2")

    var shown: List<Text> = ["", "1", "", "", ""]
    var newer: List<Text>? = none
    var is_out_of_date = false
    for turn, step in steps + [:updated] {
      match step {
        :typing(box, digit) => {
          shown[box] = digit.map(it => "{it}") else ""
          office.type(boxes[box], shown[box])
        }
        :sorted(box, digit) => {
          sort_as(di, acre, "B2", "Bo", only_in(box, digit))
          newer = List.filled_by(5, at => if at == box and digit > 0 { "{digit}" } else { "" })
        }
        :recounted => correct(bo, acre, "B2", 21 + turn, :good)
        :updated => if is_out_of_date {
          office.click("Update the form")
          if newer.take() is some(theirs) { shown = theirs }
        }
      }

      if step is not :typing(_, _) { is_out_of_date = step is not :updated }
      wait(3s)
      expect in_boxes(office) == shown
    }

    office.click("Save the sorting")
    saved = entry_at(bo, acre, "B2", "Bo")
    Counts { prehistoric, roman, medieval, later, undatable } =
      saved.sorting?.counts else panic("it isn't sorted")
    expect shown.map(text => text.to_int() else 0)
      == [prehistoric, roman, medieval, later, undatable]
    expect saved.sorter == "Organizer"
  })
}

test "a sorting whose reply is lost is saved, and isn't called out of date"
    with scenarios, test_tabs {
  play(() => {
    Society { organizer, acre, .. } = part_sorted()
    office = organizer.open_tab("/fields/{acre}?square=B2")
    office.click("Sort Bo's finds in B2")
    office.set_network(:lost_reply(1))
    save_sorting(office, ["", "2", "", "", ""])
    wait(30s)
    expect office.texts(css(".breakdown")) == ["2 Roman"]
      and not office.is_visible("Save the sorting")
  })
}

test "a correction below what's sorted is refused, and stays in its form"
    with scenarios, test_tabs {
  play(() => {
    Society { ann, acre, .. } = part_sorted()
    tab = ann.open_tab("/fields/{acre}?square=A2")
    tab.click("Correct")
    tab.type("Pieces of pottery found in A2", "2")
    tab.click("Save")
    expect tab.is_visible(
      "3 finds have been sorted, so the count can't be lower. Ask an organizer to change the sorting."
    )
    expect tab.value("Pieces of pottery found in A2") == "2"
    expect entry_at(ann, acre, "A2", "Ann").corrected is none

    tab.type("Pieces of pottery found in A2", "4")
    tab.click("Save")
    expect tab.is_visible("2 Later, 1 Undatable, 1 unsorted") and tab.is_visible("Corrected")
  })
}

test "a blank sorting outlasts a correction to no finds, which can't then be sorted"
    with scenarios, test_tabs {
  play(() => {
    Society { organizer, bo, acre, .. } = society()
    walk(bo, acre, "B2", 3, :good)
    office = organizer.open_tab("/fields/{acre}?square=B2")
    office.click("Sort Bo's finds in B2")
    office.click("Save the sorting")
    correct(bo, acre, "B2", 0, :good)
    for screen in ["?square=B2", "/log"] {
      office.visit("/fields/{acre}{screen}")
      expect office.texts(css(".sorter")) == ["Sorted by Organizer, Mar 1, 2027, 9:00 AM"]
      expect not office.is_visible("Sort")
    }

    expect download(office, "A row for each square").has("B2|20|20|Poorly seen|0|1|0|0|0|0|0|0")
    _ = download(office, "A row for each search")
    expect office.downloads().map(file => copy file.name)
      == ["Long Acre squares.csv", "Long Acre searches.csv"]
  })
}
