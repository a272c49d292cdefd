// Pressing something again, after its first reply was lost and what it did has been undone.
import test_server
import test_tabs { BrowserTab, css }
import server/scenarios { wait }
import ../share/grid { spot }
import ./board { on_map }
import ./main { play }
import ./walking { Society, claim_it, society, tile_at }

// Waits first, so that earlier toasts have gone and nothing has just moved.
fn press(tab: BrowserTab, targets: [Str]) {
  wait(15s)
  for target in targets { tab.click(target) }
  wait(1s)
}

fn press_unanswered(tab: BrowserTab, targets: [Str]) {
  tab.set_network(:lost_reply(test_server.every_time))
  press(tab, targets)
  wait(3m)
  expect tab.has_text(css("body"), "may or may not have been saved")
  tab.set_network(:ok)
}

test "a row that was claimed unanswered, and given back, can be claimed again"
    with scenarios, test_tabs {
  play(() => {
    Society { ann, acre, .. } = society()
    row = ["A1", "B1", "C1", "D1"]
    tab = ann.open_tab("/fields/{acre}?square=A1")
    press_unanswered(tab, ["Claim row 1", "Claim them"])
    expect row.all(name => tile_at(ann, acre, name).held?.is_mine == true)
    for name in row { press(tab, [on_map(name), "Give it back"]) }
    expect row.all(name => tile_at(ann, acre, name).held is none)

    press(tab, [on_map("A1"), "Claim row 1", "Claim them"])
    expect tab.is_visible("You got A1, B1, C1 and D1.")
    expect row.all(name => tile_at(ann, acre, name).held?.is_mine == true)
  })
}

test "a square that was given back unanswered, and claimed, can be given back again"
    with scenarios, test_tabs {
  play(() => {
    Society { ann, acre, .. } = society()
    claim_it(ann, acre, "A1")
    tab = ann.open_tab("/fields/{acre}?square=A1")
    press_unanswered(tab, ["Give it back"])
    press(tab, ["Claim A1"])
    press(tab, ["Give it back"])
    expect tab.is_visible("You've given A1 back.") and tile_at(ann, acre, "A1").held is none
  })
}

test "a square that was handed over unanswered, and given back, can be handed over again"
    with scenarios, test_tabs {
  play(() => {
    Society { organizer, bo, acre, .. } = society()
    tab = organizer.open_tab("/fields/{acre}?square=B1")
    press_unanswered(tab, ["Hand B1 to someone", "Bo"])
    bo.send(Server.walking.give_back(acre, spot("B1")))
    press(tab, ["Hand B1 to someone", "Bo"])
    expect tab.is_visible("Bo has B1 now.") and tile_at(bo, acre, "B1").held?.is_mine == true
  })
}

test "a report is saved once, though every reply to it is lost" with scenarios, test_tabs {
  play(() => {
    Society { ann, acre, .. } = society()
    claim_it(ann, acre, "A1")
    tab = ann.open_tab("/fields/{acre}?square=A1")
    tab.type("Pieces of pottery found in A1", "3")
    press_unanswered(tab, ["Yes, clearly", "Check off A1"])
    tab.reload()
    press(tab, ["Correct"])
    tab.type("Pieces of pottery found in A1", "4")
    press_unanswered(tab, ["Save"])
    press(tab, ["Save"])
    [entry] = tile_at(ann, acre, "A1").entries else panic("there isn't just one search")
    earlier = ann.send(Server.board.earlier_reports(acre, spot("A1"), entry.walker_id))
    expect earlier.map(it => it.report.finds) == [3] and entry.report.finds == 4
  })
}
