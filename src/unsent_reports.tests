// A report or a correction that has been typed and not yet saved. giving_back.tests has what
// becomes of it when its square is given back.
import test_tabs { css }
import server/scenarios { becomes_true, wait }
import ../share/survey { Report }
import ./helpers/accounts { id_of, sign_in_by_form }
import ./helpers/fieldwork { check_it, claim_it, tile_at }
import ./helpers/page { Detour, fill_report, leave_and_come_back, on_map, pause_between_presses }
import ./helpers/societies { Society, society }
import ./main { play }
import ./people

test "what's typed for one square isn't carried to another" with scenarios, test_tabs {
  play(() => {
    Society { ann, acre, .. } = society()
    for name in ["A1", "B1"] { claim_it(ann, acre, name) }
    tab = ann.open_tab("/fields/{acre}?square=A1")
    fill_report(tab, "9", "Yes, clearly")
    tab.click(on_map("B1"))
    expect tab.value("Pieces of pottery found in B1") == "" and not tab.is_checked("Yes, clearly")
  })
}

test "a count that couldn't be sent stays in the form until there's a signal"
    with scenarios, test_tabs {
  play(() => {
    Society { ann, acre, .. } = society()
    claim_it(ann, acre, "A1")
    tab = ann.open_tab("/fields/{acre}?square=A1")
    fill_report(tab, "3", "Yes, clearly")
    tab.set_network(:offline)
    tab.click("Check off A1")
    wait(2m)
    expect tab.has_text(css("body"), "can't be reached")
    tab.set_network(:ok)
    wait(5s)
    tab.click("Check off A1")
    expect tab.is_visible("A1: Productive, 3 finds")
  })
}

test "a count that couldn't be sent is still there after a look at another square"
    with scenarios, test_tabs {
  play(() => {
    Society { ann, acre, .. } = society()
    for name in ["A1", "B1"] { claim_it(ann, acre, name) }
    tab = ann.open_tab("/fields/{acre}?square=A1")
    fill_report(tab, "37", "Yes, clearly")
    tab.set_network(:offline)
    tab.click("Check off A1")
    wait(2m)
    tab.click(on_map("B1"))
    fill_report(tab, "2", "No, poorly")

    tab.set_network(:ok)
    wait(5s)
    tab.click("Check off B1")
    pause_between_presses()
    tab.click(on_map("A1"))
    tab.click("Check off A1")
    expect tab.is_visible("A1: Productive, 37 finds") and tab.is_visible("B1: Productive, 2 finds")
  })
}

test "a report or a correction can still be sent as it was typed, however its square is left"
    with scenarios, test_tabs {
  set_time_limit(2m)
  (is_correction, detour) = (each(false, true), Detour.all[each(0..Detour.all.size)])
  play(() => {
    Society { ann, acre, .. } = society()
    claim_it(ann, acre, "A1")
    if is_correction { check_it(ann, acre, "A1", 1, :good) }
    tab = ann.open_tab("/fields/{acre}?square=A1")
    if is_correction { tab.click("Correct") }
    fill_report(tab, "37", "No, poorly")
    tab.type("Note (optional)", "A rim sherd")

    back = leave_and_come_back(ann, tab, detour)
    back.click(if is_correction { "Save" } else { "Check off A1" })
    expect tile_at(ann, acre, "A1").entries.map(entry => copy entry.report)
      == [Report { finds: 37, visibility: :poor, note: "A rim sherd" }]
  })
}

test "a report can still be read, with its square's name, once the claim has been taken away"
    with scenarios, test_tabs {
  play(() => {
    Society { ann, bo, acre, .. } = society()
    claim_it(ann, acre, "A1")
    wait(49h)
    tab = ann.open_tab("/fields/{acre}?square=A1")
    fill_report(tab, "37", "No, poorly")
    claim_it(bo, acre, "A1")
    wait(5s)
    tab.reload()
    expect not tab.is_visible("Check off A1")
    expect tab.texts(css("aside dt, aside dd")) == [
      "Pieces of pottery found in A1",
      "37",
      "Could you see the soil in A1 clearly?",
      "No, poorly",
    ]
  })
}

test "nothing is kept of a report that's given back, saved or canceled" with scenarios, test_tabs {
  play(() => {
    Society { ann, acre, .. } = society()
    claim_it(ann, acre, "A1")
    tab = ann.open_tab("/fields/{acre}?square=A1")
    for button in ["Give it back", "Check off A1", "Cancel", "Save"] {
      fill_report(tab, if button == "Check off A1" { "37" } else { "5" }, "No, poorly")
      tab.click(button)
      if button == "Give it back" { tab.click("Give A1 back") }
      tab.reload()
      expect not tab.has_text(css("body"), "You typed this earlier")
      tab.click(if button == "Give it back" { "Claim A1" } else { "Correct" })
    }
  })
}

test "a report is hidden when its walker's session ends, and is back once they sign in"
    with scenarios, test_tabs {
  play(() => {
    Society { organizer, ann, acre, .. } = society()
    claim_it(ann, acre, "A1")
    tab = ann.open_tab("/fields/{acre}?square=A1")
    fill_report(tab, "37", "Yes, clearly")
    for is_disabled in [true, false] {
      _ = organizer.send(Server.people.set_disabled(id_of(organizer, "Ann"), is_disabled))
    }

    expect becomes_true(10s, () => tab.is_visible("Your session has ended."))
    expect not tab.screen().contains("Long Acre") and not tab.title().contains("Long Acre")
    expect not tab.is_visible("Pieces of pottery found in A1")

    sign_in_by_form(tab, "ann", "a-password")
    expect tab.value("Pieces of pottery found in A1") == "37"
    tab.click("Check off A1")
    expect tab.is_visible("A1: Productive, 37 finds")
  })
}
