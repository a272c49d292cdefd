// Claiming a square and checking it off.
import tasks
import test_tabs { css }
import server/scenarios { anonymous, becomes_true, kill, start, wait }
import ../share/grid { spot }
import ./fields
import ./helpers/accounts { invited, joined, signed_in }
import ./helpers/fieldwork { add_field, check_it, claim_it, tile_at, walk }
import ./helpers/page { fill_report, on_map }
import ./helpers/societies { Society, society }
import ./main { play }

test "it takes two different people to call a square empty" with scenarios {
  play(() => {
    Society { ann, bo, acre, .. } = society()
    walk(ann, acre, "B2", 0, :good)
    expect tile_at(bo, acre, "B2").ground.status is :poorly_seen
    expect tile_at(bo, acre, "B2").may_claim and not tile_at(ann, acre, "B2").may_claim
    expect claim_it(ann, acre, "B2") fails e
      and e.message == "A second look at B2 has to be by someone who hasn't searched it."
    expect check_it(ann, acre, "B2", 0, :good) fails e
      and e.message == "You've already checked B2 off."

    walk(bo, acre, "B2", 0, :good)
    expect tile_at(ann, acre, "B2").ground.status is :empty
  })
}

test "nobody else can claim, check off or give back a square that's held" with scenarios {
  play(() => {
    Society { ann, bo, acre, .. } = society()
    giving_back = Server.walking.give_back(acre, spot("A1"))
    claim_it(ann, acre, "A1")
    expect claim_it(bo, acre, "A1") fails e and e.message == "Ann already has A1."
    expect check_it(bo, acre, each("A1", "B1"), 2, :good) fails e
      and e.message.starts_with("You don't hold")
    expect bo.send(giving_back) fails e and e.message == "That claim on A1 has already ended."

    ann.send(giving_back)
    claim_it(bo, acre, "A1")
  })
}

test "of five people who claim a square at once, exactly one gets it" with scenarios {
  play(() => {
    acre = add_field(signed_in("organizer"))
    walkers = ["Ann", "Bo", "Cy", "Di", "Ed"].map(name => invited(name).0)
    simulate(only: [], () => {
      claiming = Server.walking.claim_square(acre, spot("C3"))
      replies = tasks.map_index(walkers.size, i => walkers[i].post_call(claiming))
      expect replies.count(reply => reply.status() == 200) == 1
      for i, reply in replies {
        expect tile_at(walkers[i], acre, "C3").held?.is_mine == (reply.status() == 200)
      }
    })
  })
}

test "a claim runs out, but can be checked off until someone else takes the square" with scenarios {
  play(() => {
    Society { ann, bo, acre, .. } = society()
    for name in ["A1", "B1"] { claim_it(ann, acre, name) }
    wait(47h + 59m)
    expect claim_it(bo, acre, "A1") fails e and e.message == "Ann already has A1."
    wait(2m)
    expect tile_at(bo, acre, "A1").held is none
      and tile_at(ann, acre, "A1").held?.has_run_out == true

    claim_it(bo, acre, "A1")
    expect check_it(ann, acre, "A1", 1, :good) fails e and e.message.starts_with("You don't hold")
    check_it(ann, acre, "B1", 1, :good)
  })
}

test "a late check-off races a new claim and the square's being left out" with scenarios {
  play(() => {
    Society { organizer, ann, bo, acre } = society()
    claim_it(ann, acre, "A1")
    wait(49h)
    (a1, report) = (spot("A1"), Report { finds: 5, visibility: :good, note: "" })
    simulate(only: [], () => {
      statuses = tasks.map_index(3, racer => match racer {
        0 => ann.post_call(Server.walking.check_off(acre, a1, report)).status()
        1 => bo.post_call(Server.walking.claim_square(acre, a1)).status()
        else => organizer.post_call(Server.fields.set_left_out(acre, a1, true)).status()
      })

      // Whoever comes first decides it, except that Bo can claim a square that Ann has checked off.
      tile = tile_at(bo, acre, "A1")
      outcomes: List<List<Int>> = [[200, 200, 400], [400, 200, 400], [400, 400, 200]]
      expect outcomes.has(statuses)
      expect tile.ground.finds == if statuses[0] == 200 { 5 } else { 0 }
      expect (tile.held?.is_mine == true) == (statuses[1] == 200)
      expect tile.ground.is_left_out == (statuses[2] == 200)
    })
  })
}

test "claims and searches outlast a restart" with scenarios {
  play(() => {
    Society { ann, bo, acre, .. } = society()
    claim_it(ann, acre, "A1")
    walk(ann, acre, "B1", 6, :poor)
    kill()
    start([])
    expect claim_it(bo, acre, "A1") fails e and e.message == "Ann already has A1."
    expect tile_at(bo, acre, "B1").ground.finds == 6
  })
}

test "a search is saved once, even if the server crashes or its disk fails" with scenarios {
  play(() => {
    Society { ann, acre, .. } = society()
    claim_it(ann, acre, "A1")
    report = Report { finds: 5, visibility: :good, note: "" }
    checking_off = Server.walking.check_off(acre, spot("A1"), report)
    same_call = ann.with_header("idempotency-key", "first-search")
    _ = simulate(() => same_call.post_call(checking_off))
    same_call.send(checking_off)
    expect tile_at(ann, acre, "A1").entries.map(entry => copy entry.report) == [report]
  })
}

test "a stranger can't see or claim a square, and nobody can claim one that isn't there"
    with scenarios {
  play(() => {
    Society { ann, acre, .. } = society()
    stranger = joined("mal")
    expect tile_at(stranger, acre, "A1") fails e and e.code == "waiting"
    expect claim_it(stranger, each(acre, "nowhere"), "A1") fails e and e.code == "waiting"
    expect claim_it(anonymous(), acre, "A1") fails e and e.kind is :signed_out
    expect claim_it(ann, acre, "E1") fails e and e.message == "This field has no square E1."
    expect claim_it(ann, "nowhere", "A1") fails e and e.kind is :not_found
  })
}

// ## Through the page

test "a walker claims a square on the map, and checks it off" with scenarios, test_tabs {
  play(() => {
    Society { ann, bo, acre, .. } = society()
    tab = ann.open_tab("/fields/{acre}")
    tab.click(on_map("C2"))
    tab.click("Claim C2")
    expect tab.is_visible("C2: Unwalked, held by you")
    expect tab.has_text(css(".square-panel"), "It's yours until Mar 3, 2027")

    fill_report(tab, "4", "No, poorly")
    tab.type("Note (optional)", "A rim sherd")
    tab.click("Check off C2")
    expect tab.is_visible("C2: Productive, 4 finds")
      and not tab.is_visible("Claim C2 for another look")
    expect tab.texts(css(".entries p")) == ["4 finds, in poor visibility", "A rim sherd"]
    expect tab.is_visible("You've searched this square, so another look has to be someone else's.")
    expect bo.open_tab("/fields/{acre}?square=C2").is_enabled("Claim C2 for another look")
  })
}

test "a report needs a count that makes sense, and an answer about the soil"
    with scenarios, test_tabs {
  play(() => {
    Society { ann, acre, .. } = society()
    claim_it(ann, acre, "A1")
    tab = ann.open_tab("/fields/{acre}?square=A1")
    tab.type("Pieces of pottery found in A1", "0")
    tab.click("Check off A1")
    expect tab.is_visible("This is required.") and tile_at(ann, acre, "A1").entries.is_empty()

    fill_report(tab, "-1", "Yes, clearly")
    tab.click("Check off A1")
    expect tab.is_visible("Enter a count from 0 to 9,999.")
    for target in ["Give it back", "Give A1 back"] { tab.click(target) }
    expect tab.is_visible("A1: Unwalked") and tab.is_enabled("Claim A1")
  })
}

test "a walker sees that their claim has run out, and renews it" with scenarios, test_tabs {
  play(() => {
    Society { ann, bo, acre, .. } = society()
    claim_it(ann, acre, "A1")
    wait(47h + 59m)
    tab = ann.open_tab("/fields/{acre}?square=A1")
    expect not tab.is_visible("Renew")
    wait(70s)
    expect tab.has_text(css(".square-panel"), "Your claim has run out.")
    tab.click("Renew")
    expect claim_it(bo, acre, "A1") fails e and e.message == "Ann already has A1."
  })
}

test "Escape closes a square's panel, and goes back to it on the map" with scenarios, test_tabs {
  play(() => {
    Society { ann, acre, .. } = society()
    tab = ann.open_tab("/fields/{acre}?square=C2")
    tab.press_in("Claim C2", "escape")
    expect not tab.is_visible("Square C2") and tab.is_focused(on_map("C2"))
  })
}

test "of two people who both see a square as free, the slower is told who has it"
    with scenarios, test_tabs {
  play(() => {
    Society { ann, bo, acre, .. } = society()
    (fast, slow) =
      (ann.open_tab("/fields/{acre}?square=A1"), bo.open_tab("/fields/{acre}?square=A1"))
    slow.set_network(:late_request(2s))
    slow.click("Claim A1")
    fast.click("Claim A1")
    expect becomes_true(10s, () => slow.is_visible("Ann already has A1."))
    expect slow.is_visible("A1: Unwalked, held by Ann") and not slow.is_visible("Check off A1")
  })
}

test "a square is checked off once, whatever the network does" with scenarios, test_tabs {
  play(() => {
    Society { ann, acre, .. } = society()
    claim_it(ann, acre, "A1")
    tab = ann.open_tab("/fields/{acre}?square=A1")
    fill_report(tab, "3", "Yes, clearly")
    tab.set_network(each(:lost_request(1), :lost_reply(1), :repeat(5s)))
    tab.click("Check off A1")
    wait(45s)
    expect tab.is_visible("A1: Productive, 3 finds") and tab.count(css(".entries li")) == 1
    expect not tab.has_text(css("body"), "already checked")
  })
}
