// How a walker is told that their claim has run out.
import test_tabs { BrowserTab, css }
import server/scenarios { wait }
import ./board { on_map }
import ./main { play }
import ./walking { Society, claim_it, society }

test "an open map and first screen mark a claim as it runs out, until it's renewed"
    with scenarios, test_tabs {
  set_time_limit(2m)
  play(() => {
    Society { ann, bo, acre, .. } = society()
    claim_it(ann, acre, "A1")
    wait(24h)
    claim_it(ann, acre, "B1")
    wait(23h + 59m)
    (map, first) = (ann.open_tab("/fields/{acre}"), ann.open_tab("/"))
    expect_unmarked(map, first)

    wait(2m)
    expect map.name_of(on_map("A1")) == "A1: Unwalked, your claim has run out"
    expect map.name_of(on_map("B1")) == "B1: Unwalked, held by you"
    expect map.attribute(css(".tile.run-out"), "data-name") == "A1"
    expect map.texts(css(".my-squares > *")) == ["Report on A1 Claim has run out", "Report on B1"]
    expect first.texts(css(".reminders > span"))
      == ["A1 in Long Acre Claim has run out", "B1 in Long Acre"]

    theirs = bo.open_tab("/fields/{acre}?square=A1")
    expect theirs.is_visible("A1: Unwalked") and theirs.is_enabled("Claim A1")
    expect theirs.count(css(".run-out")) == 0 and not theirs.has_text(css("body"), "run out")

    for target in ["Report on A1", "Renew", "Close"] { map.click(target) }
    wait(3s)
    expect_unmarked(map, first)
  })
}

fn expect_unmarked(map: BrowserTab, first: BrowserTab) {
  expect map.is_visible("A1: Unwalked, held by you") and map.count(css(".run-out")) == 0
  expect map.texts(css(".my-squares > *")) == ["Report on A1", "Report on B1"]
  expect first.texts(css(".reminders > span, .reminders > a"))
    == ["A1 in Long Acre", "B1 in Long Acre"]
}
