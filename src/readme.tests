// The example in README.md, step by step.
import test_tabs { BrowserTab, css, open_tab }
import server/scenarios { becomes_true }
import ./helpers/accounts { join_by_form, sign_in_by_form }
import ./helpers/page { fill_report, on_map, pause_between_presses }
import ./main { play }

fn find_nothing_in_a1(tab: BrowserTab, claim_button: Str) {
  pause_between_presses()
  for target in [on_map("A1"), Text(claim_button)] { tab.click(target) }
  fill_report(tab, "0", "Yes, clearly")
  tab.click("Check off A1")
}

test "the README's example ends with a square that's called empty" with scenarios, test_tabs {
  play(() => {
    mine = open_tab("/")
    sign_in_by_form(mine, "organizer", "a-password")
    mine.click("Lay out a field")
    mine.type("Name", "Long Acre")
    mine.click("Lay it out")
    find_nothing_in_a1(mine, "Claim A1")
    expect mine.texts(css(".verdict")) == ["Poorly seen, one clear look"]

    anns = open_tab("/", browser: "private")
    join_by_form(anns, "ann")
    expect anns.is_visible("You're at the gate")
    mine.visit("/people")
    mine.click("Let ann@example.com in")
    expect becomes_true(15s, () => anns.is_visible("Long Acre"))

    anns.click(css(".field-card"))
    find_nothing_in_a1(anns, "Claim A1 for another look")
    expect anns.texts(css(".verdict")) == ["Empty"]
  })
}
