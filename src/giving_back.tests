// Giving back a square that has an unsent report.
import test_server
import test_tabs { BrowserTab, css }
import server/scenarios { wait }
import ./helpers/fieldwork { add_field, claim_it, tile_at }
import ./helpers/page { Detour, fill_report, leave_and_come_back, on_map, pause_between_presses }
import ./helpers/societies { Society, society }
import ./main { play }

test "giving back a square that has a report asks first, even after a reload"
    with scenarios, test_tabs {
  play(() => {
    Society { ann, acre, .. } = society()
    for name in ["A1", "B1"] { claim_it(ann, acre, name) }
    tab = ann.open_tab("/fields/{acre}?square=A1")
    fill_report(tab, "37", "Yes, clearly")
    tab.type("Note (optional)", "Two rims")
    tab.reload()
    tab.click("Give it back")
    expect tab.texts(css("dialog h2, dialog p"))
      == ["Give A1 back?", "Your report on A1 hasn't been saved, and will be thrown away."]
    if each(false, true) { tab.click("Cancel") } else { tab.press("escape") }
    expect tile_at(ann, acre, "A1").held?.is_mine == true
    expect tab.value("Pieces of pottery found in A1") == "37"
      and tab.is_checked("Yes, clearly")
      and tab.value("Note (optional)") == "Two rims"

    pause_between_presses()
    tab.click("Give it back")
    tab.click("Give A1 back")
    expect tab.is_visible("You've given A1 back.") and tile_at(ann, acre, "A1").held is none
    tab.reload()
    expect not tab.has_text(css("body"), "Two rims")
    tab.click("Claim A1")
    expect tab.value("Pieces of pottery found in A1") == ""

    tab.click(on_map("B1"))
    tab.click("Give it back")
    expect tile_at(ann, acre, "B1").held is none
  })
}

// The least that can be entered in a report. Some of it couldn't be sent as it is.
type Entered = zero | not_a_number | poorly | a_space | rubbed_out

fn Entered.enter(self, tab: BrowserTab) {
  count = "Pieces of pottery found in A1"
  match self {
    :zero => tab.type(count, "0")
    :not_a_number => tab.type(count, "a few")
    :poorly => tab.click("No, poorly")
    :a_space => tab.type("Note (optional)", " ")
    :rubbed_out => for text in ["7", ""] { tab.type(count, text) }
  }
}

fn answers(tab: BrowserTab) -> (Text, Bool, Text) {
  (
    tab.value("Pieces of pottery found in A1"),
    tab.is_checked("No, poorly"),
    tab.value("Note (optional)"),
  )
}

test "giving back asks exactly when something has been entered, wherever the walker has been since"
    with scenarios, test_tabs {
  set_time_limit(2m)
  (entered, detour) =
    (Entered.all[each(0..Entered.all.size)], Detour.all.get(each(0..=Detour.all.size)))
  play(() => {
    Society { ann, acre, .. } = society()
    claim_it(ann, acre, "A1")
    first = ann.open_tab("/fields/{acre}?square=A1")
    entered.enter(first)
    typed = answers(first)
    tab = if detour is some(way) { leave_and_come_back(ann, first, way) } else { first }
    tab.click("Give it back")
    if entered is not :rubbed_out {
      expect tab.is_visible("Give A1 back?")
      tab.click("Cancel")
      expect answers(tab) == typed and tile_at(ann, acre, "A1").held?.is_mine == true
      pause_between_presses()
      for target in ["Give it back", "Give A1 back"] { tab.click(target) }
    }

    expect tile_at(ann, acre, "A1").held is none
    expect not tab.has_text(css("body"), "You typed this")
    pause_between_presses()
    tab.click("Claim A1")
    expect answers(tab) == ("", false, "")
  })
}

test "giving back asks about a report that's in another tab" with scenarios, test_tabs {
  play(() => {
    Society { ann, acre, .. } = society()
    claim_it(ann, acre, "A1")
    first = ann.open_tab("/fields/{acre}?square=A1")
    fill_report(first, "37", "Yes, clearly")
    second = ann.open_tab("/fields/{acre}?square=A1")
    wait(2s)
    expect second.has_text(css("body"), "You typed this in another tab")
    for target in ["Give it back", "Give A1 back"] { second.click(target) }
    wait(5s)
    expect tile_at(ann, acre, "A1").held is none
    for tab in [first, second] { expect not tab.has_text(css("body"), "You typed this") }
  })
}

test "a slow answer to giving back throws away just what the walker agreed to lose"
    with scenarios, test_tabs {
  set_time_limit(2m)
  (types_before, looks_away, types_after) =
    (each(false, true), each(false, true), each(false, true))
  play(() => {
    Society { ann, acre, .. } = society()
    claim_it(ann, acre, "A1")
    tab = ann.open_tab("/fields/{acre}?square=A1")
    if types_before { tab.type("Note (optional)", "One rim") }
    tab.set_network(:lost_request(test_server.every_time))
    tab.click("Give it back")
    if types_before { tab.click("Give A1 back") }
    if looks_away { _ = leave_and_come_back(ann, tab, :another_square) }
    if types_after { tab.type("Note (optional)", "Two rims") }
    tab.set_network(:ok)
    wait(20s)
    expect tile_at(ann, acre, "A1").held is none
    tab.reload()
    expect tab.texts(css("aside dd")).join(", ") == if types_after { "Two rims" } else { "" }
  })
}

test "a report that's begun in another tab while a square is going back is kept"
    with scenarios, test_tabs {
  play(() => {
    Society { ann, acre, .. } = society()
    claim_it(ann, acre, "A1")
    (first, second) =
      (ann.open_tab("/fields/{acre}?square=A1"), ann.open_tab("/fields/{acre}?square=A1"))
    first.type("Note (optional)", "One rim")
    first.set_network(:lost_request(test_server.every_time))
    for target in ["Give it back", "Give A1 back"] { first.click(target) }
    second.type("Note (optional)", "Two rims")
    first.set_network(:ok)
    wait(20s)
    expect tile_at(ann, acre, "A1").held is none
    second.reload()
    expect second.texts(css("aside dd")) == ["Two rims"]
  })
}

test "giving a square back leaves the reports on other squares, and in other fields"
    with scenarios, test_tabs {
  play(() => {
    Society { organizer, ann, acre, .. } = society()
    mill = add_field(organizer, "Mill Piece", 2, 11)
    places = [(mill, "A1"), (mill, "A11"), (mill, "B1"), (acre, "A1")]
    tab = ann.open_tab("/")
    for (field_id, name) in places.reversed() {
      claim_it(ann, field_id, name)
      tab.visit("/fields/{field_id}?square={name}")
      tab.type("Note (optional)", "Two rims")
    }

    for target in ["Give it back", "Give A1 back"] { tab.click(target) }
    for (field_id, name) in places[1..] {
      tab.visit("/fields/{field_id}?square={name}")
      expect tab.value("Note (optional)") == "Two rims"
    }
  })
}

test "a report is kept if giving its square back fails" with scenarios, test_tabs {
  play(() => {
    Society { ann, acre, .. } = society()
    claim_it(ann, acre, "A1")
    tab = ann.open_tab("/fields/{acre}?square=A1")
    fill_report(tab, "37", "No, poorly")
    tab.set_network(:offline)
    for target in ["Give it back", "Give A1 back"] { tab.click(target) }
    wait(2m)
    expect tab.has_text(css("body"), "can't be reached") and answers(tab) == ("37", true, "")
  })
}

test "after giving back has failed, the walker is asked again and can still check off"
    with scenarios, test_tabs {
  play(() => {
    Society { ann, acre, .. } = society()
    claim_it(ann, acre, "A1")
    tab = ann.open_tab("/fields/{acre}?square=A1")
    tab.type("Pieces of pottery found in A1", "37")
    tab.set_network(:offline)
    for target in ["Give it back", "Give A1 back"] { tab.click(target) }
    wait(2m)
    tab.set_network(:ok)
    wait(20s)
    expect tile_at(ann, acre, "A1").held?.is_mine == true

    tab.click("Give it back")
    expect tab.is_visible("Give A1 back?")
    tab.click("Cancel")
    expect tab.value("Pieces of pottery found in A1") == "37"
    for target in ["Yes, clearly", "Check off A1"] { tab.click(target) }
    expect tab.is_visible("A1: Productive, 37 finds")
  })
}
