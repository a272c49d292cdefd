// What a slow answer does to someone who has moved on meanwhile.
import test_server
import test_tabs { BrowserTab, css }
import server/scenarios { wait }
import ./main { play }
import ./walking { Society, claim_it, society, tile_at }

// The page sends a save again after 2 seconds, so holding up one request wouldn't do. Every try is
// lost until `let_answer_come`.
fn hold_up_saves(tab: BrowserTab) { tab.set_network(:lost_request(test_server.every_time)) }

fn let_answer_come(tab: BrowserTab) {
  wait(8s)
  tab.set_network(:ok)
  wait(15s)
}

test "a slow claim leaves another square's form open, with its typing and its cursor"
    with scenarios, test_tabs {
  play(() => {
    Society { ann, acre, .. } = society()
    claim_it(ann, acre, "D3")
    tab = ann.open_tab("/fields/{acre}")
    hold_up_saves(tab)
    tab.click("Claim A1")
    tab.click("Report on D3")
    tab.type("Pieces of pottery found in D3", "12")
    let_answer_come(tab)
    expect tab.texts(css(".square-panel h2")) == ["Square D3"]
    expect tab.value("Pieces of pottery found in D3") == "12"
      and tab.is_focused("Pieces of pottery found in D3")

    tab.click("Yes, clearly")
    tab.click("Check off D3")
    expect tab.is_visible("D3: Productive, 12 finds")
      and tab.is_visible("A1: Unwalked, held by you")
  })
}

test "a slow claim opens its square, unless the walker has gone to the log"
    with scenarios, test_tabs {
  (then_press, ends_at) =
    each((none, "?square=A1"), (some("Roman"), "?show=roman&square=A1"), (some("Log"), "/log"))
  play(() => {
    Society { ann, acre, .. } = society()
    tab = ann.open_tab("/fields/{acre}")
    hold_up_saves(tab)
    tab.click("Claim A1")
    if then_press is some(target) { tab.click(target) }
    let_answer_come(tab)
    expect tab.address() == "/fields/{acre}{ends_at}"
    expect tab.is_visible("Check off A1") == (ends_at != "/log")
    expect tile_at(ann, acre, "A1").held?.is_mine == true
  })
}
