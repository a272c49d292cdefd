// How a walker is told that their claim has run out.
import test_tabs { BrowserTab, css }
import server/scenarios { wait }
import ./fields
import ./helpers/fieldwork { add_field, claim_it, walk }
import ./helpers/page { fill_report, on_map }
import ./helpers/societies { Society, society }
import ./main { play }

test "an open map and first screen mark a claim as it runs out, until it's renewed"
    with scenarios, test_tabs {
  set_time_limit(2m)
  play(() => {
    Society { ann, bo, acre, .. } = society()
    claim_it(ann, acre, "A1")
    wait(24h)
    claim_it(ann, acre, "B1")
    wait(23h + 59m)
    (map, first) = (ann.open_tab("/fields/{acre}"), ann.open_tab("/"))
    expect_unmarked(map, first)

    wait(2m)
    expect map.name_of(on_map("A1")) == "A1: Unwalked, your claim has run out"
    expect map.name_of(on_map("B1")) == "B1: Unwalked, held by you"
    expect map.attribute(css(".tile.run-out"), "data-name") == "A1"
    expect map.texts(css(".my-squares > *")) == ["Report on A1 Claim has run out", "Report on B1"]
    expect first.texts(css(".reminders > :not(b)"))
      == ["A1 in Long Acre Claim has run out", "B1 in Long Acre"]

    theirs = bo.open_tab("/fields/{acre}?square=A1")
    expect theirs.is_visible("A1: Unwalked") and theirs.is_enabled("Claim A1")
    expect theirs.count(css(".run-out")) == 0 and not theirs.has_text(css("body"), "run out")

    for target in ["Report on A1", "Renew", "Close"] { map.click(target) }
    wait(3s)
    expect_unmarked(map, first)
  })
}

fn expect_unmarked(map: BrowserTab, first: BrowserTab) {
  expect map.is_visible("A1: Unwalked, held by you") and map.count(css(".run-out")) == 0
  expect map.texts(css(".my-squares > *")) == ["Report on A1", "Report on B1"]
  expect first.texts(css(".reminders > :not(b)")) == ["A1 in Long Acre", "B1 in Long Acre"]
}

test "in a closed field, a claim that has run out can be checked off but not renewed"
    with scenarios, test_tabs {
  play(() => {
    Society { organizer, ann, acre, .. } = society()
    claim_it(ann, acre, "A1")
    wait(49h)
    organizer.send(Server.fields.set_open(acre, false))
    tab = ann.open_tab("/fields/{acre}?square=A1")
    expect tab.has_text(css(".square-panel"), "Your claim has run out.")
    expect not tab.is_visible("Renew")

    fill_report(tab, "2", "Yes, clearly")
    tab.click("Check off A1")
    expect tab.texts(css(".verdict")) == ["Productive, 2 finds"]
  })
}

// When Ann claims a square, if she does. It's then seen 50 hours after the start.
type Claimed = not_at_all | at_once | after_an_hour | after_three_hours

test "each place marks just the claims that have run out, in any field and any view"
    with scenarios, test_tabs {
  set_time_limit(2m)
  (a1, b1) = (Claimed.all[each(0..Claimed.all.size)], Claimed.all[each(0..Claimed.all.size)])
  (is_closed, view_name) = each((false, "all_finds"), (true, "roman"))
  play(() => {
    Society { organizer, ann, bo, acre } = society()
    mill = add_field(organizer, "Mill Piece")
    walk(bo, acre, "B1", 4, :poor)
    claim_it(bo, acre, "C1")
    squares = [(mill, "A1", b1), (acre, "A1", a1), (acre, "B1", b1)]
    for (turn, hours) in [(Claimed.at_once, 1), (:after_an_hour, 2), (:after_three_hours, 47)] {
      for (field_id, name, claimed) in squares {
        if claimed == turn { claim_it(ann, field_id, name) }
      }

      wait(1h * hours)
    }

    if is_closed { organizer.send(Server.fields.set_open(acre, false)) }
    (map, first) = (ann.open_tab("/fields/{acre}?show={view_name}"), ann.open_tab("/"))
    var beside_map = List<Text>(), on_first = List<Text>(), drawn = 0
    for (field_id, name, claimed) in squares {
      if claimed is :not_at_all { continue }
      has_run_out = claimed is not :after_three_hours
      mark = if has_run_out { " Claim has run out" } else { "" }
      on_first.push("{name} in {if field_id == mill { "Mill Piece" } else { "Long Acre" }}{mark}")
      if field_id == mill { continue }
      beside_map.push("Report on {name}{mark}")
      expect map.name_of(on_map(name))
        .ends_with(if has_run_out { ", your claim has run out" } else { ", held by you" })
      if has_run_out { drawn += 1 }
      expect map.count(css(".tile.run-out[data-name={name}]")) == if has_run_out { 1 } else { 0 }
    }

    expect map.count(css(".tile.run-out")) == drawn
    expect map.texts(css(".my-squares > *")) == beside_map
    expect first.texts(css(".reminders > :not(b)")) == on_first
  })
}

test "the marks can be seen on a phone, even beside the longest name" with scenarios, test_tabs {
  set_time_limit(2m)
  play(() => {
    Society { organizer, ann, .. } = society()
    field_id = add_field(organizer, "Long Acre ".repeat(8))
    claim_it(ann, field_id, "A1")
    wait(24h)
    claim_it(ann, field_id, "B1")
    wait(25h)
    tab = ann.open_tab("/")
    tab.resize(320, 568)
    for address in ["/", "/fields/{field_id}"] {
      tab.visit(address)
      badge = tab.bounding_box(css(".badge.danger"))
      expect badge.width > 0.0 and 0.0 <= badge.x and badge.x + badge.width <= 320.0
      expect not tab.overflows_horizontally(css("html"))
    }

    (clock, tile) = (tab.bounding_box(css(".tile .clock")), tab.bounding_box(on_map("A1")))
    expect clock.width > tile.width / 2.0
  })
}
