import tasks
import test_tabs { css }
import server/scenarios { TestClient, kill, start, wait }
import ../share/grid { spot }
import ../share/survey { SavedReport, Visibility }
import ./board
import ./fields
import ./helpers/accounts { id_of }
import ./helpers/fieldwork { claim_it, correct_from, entry_at, strike, strike_from, tile_at, walk }
import ./helpers/page { column, download }
import ./helpers/societies { Society, society }
import ./main { play }
import ./walking

const forty = Report { finds: 40, visibility: :good, note: "" }
const four = Report { finds: 4, visibility: :good, note: "" }

test "a walker corrects their own search, and the square is no longer empty"
    with scenarios, test_tabs {
  play(() => {
    Society { ann, bo, acre, .. } = society()
    for walker in [copy ann, bo] { walk(walker, acre, "A1", 0, :good) }
    tab = ann.open_tab("/fields/{acre}?square=A1")
    expect tab.is_visible("A1: Empty") and tab.texts(css(".entry-actions button")) == ["Correct"]
    tab.click("Correct")
    tab.click("No, poorly")
    tab.click("Save")
    expect tab.is_visible("A1: Poorly seen, one clear look")
    expect tab.texts(css(".outcome"))
      == ["Nothing, in poor visibility", "Nothing, in good visibility"]
  })
}

test "a correction doesn't wipe out the finds that were first reported" with scenarios, test_tabs {
  play(() => {
    Society { ann, bo, acre, .. } = society()
    walk(ann, acre, "A1", 40, :poor)
    walk(bo, acre, "A1", 0, :good)
    correct_from(
      ann,
      acre,
      "A1",
      Report { ..forty, visibility: :poor },
      Report { ..forty, finds: 0 },
    )
    tab = bo.open_tab("/fields/{acre}?square=A1")
    expect tab.is_visible("A1: Empty") and tab.is_visible("Corrected")
    tab.click("Earlier reports")
    expect tab.is_visible("40 finds, in poor visibility")
  })
}

test "the panel, the log and the spreadsheet show what corrections replaced"
    with scenarios, test_tabs {
  play(() => {
    Society { organizer, ann, bo, acre } = society()
    first = Report { finds: 40, visibility: :poor, note: "rims" }
    second = Report { finds: 4, visibility: :poor, note: "" }
    claim_it(ann, acre, "A1")
    ann.send(Server.walking.check_off(acre, spot("A1"), first))
    walk(bo, acre, "A1", 0, :good)
    organizer.send(Server.fields.set_open(acre, false))
    wait(24h)
    correct_from(ann, acre, "A1", first, second)
    wait(1h)
    correct_from(ann, acre, "A1", second, Report { finds: 0, visibility: :good, note: "" })
    if each(false, true) {
      kill()
      start([])
    }

    tab = bo.open_tab("/fields/{acre}?square=A1")
    expect tab.is_visible("A1: Empty") and tab.texts(css(".entries .badge")) == ["Corrected"]
    for screen in ["", "/log"] {
      tab.visit("/fields/{acre}{screen}?square=A1")
      tab.click("Earlier reports")
      expect tab.texts(css(".history li p"))
        == ["40 finds, in poor visibility", "rims", "4 finds, in poor visibility"]
      expect tab.texts(css(".history small"))
        == ["Mar 1, 2027, 9:00 AM", "Mar 2, 2027, 9:00 AM", "Last corrected Mar 2, 2027, 10:00 AM"]
    }

    expect column(tab, 1) == ["A1", "A1 Corrected"] and column(tab, 2) == ["Bo", "Ann"]
    [heading, anns, bos] =
      download(tab, "A row for each search") else panic("there should be two searches")
    expect heading.ends_with(
      "|Checked off|Struck out|Corrected|First report|Prehistoric|Roman|Medieval|Later|Undatable|Unsorted"
    )
    expect anns.starts_with("A1|Ann|0|good||2027-03-01T09:00:")
      and anns.contains("|no|2027-03-02T10:00:")
      and anns.ends_with("Z|40 finds, in poor visibility|0|0|0|0|0|0")
    expect bos.starts_with("A1|Bo|0|good||2027-03-01T09:00:") and bos.ends_with("|no|||0|0|0|0|0|0")
  })
}

fn earlier_at_a1(viewer: TestClient, field_id: Str, walker_id: Str) -> List<SavedReport> {
  viewer.send(Server.board.earlier_reports(field_id, spot("A1"), walker_id))
}

test "a search can be corrected 20 times, and saving it unchanged doesn't count"
    with scenarios, test_tabs {
  play(() => {
    Society { organizer, ann, bo, acre } = society()
    (bo_id, reports) =
      (id_of(organizer, "Bo"), List.filled_by(21, finds => Report { ..four, finds }))
    walk(bo, acre, "A1", 0, :good)
    tab = bo.open_tab("/fields/{acre}?square=A1")
    tab.click("Correct")
    tab.click("Save")
    expect tab.is_visible("Correct") and not tab.is_visible("Corrected")

    for done in 0..20 {
      correct_from(bo, acre, "A1", reports[done], reports[done + 1])
    }

    correct_from(bo, acre, "A1", reports[20], reports[20])
    tab.reload()
    tab.click("Correct")
    tab.type("Pieces of pottery found in A1", "21")
    tab.click("Save")
    expect tab.is_visible("This search has been corrected 20 times, which is the most allowed.")
    expect tile_at(ann, acre, "A1").entries[0].report == reports[20]

    shown = entry_at(organizer, acre, "A1", "Bo")
    for is_struck_out in [true, false] {
      strike_from(organizer, acre, "A1", shown, is_struck_out)
      expect earlier_at_a1(ann, acre, bo_id).map(it => copy it.report) == reports[..20]
    }
  })
}

test "of two corrections at once, one is saved and the other is told" with scenarios {
  play(() => {
    Society { organizer, ann, acre, .. } = society()
    ann_id = id_of(organizer, "Ann")
    walk(ann, acre, "A1", 40, :good)
    simulate(only: [], () => {
      saved = tasks.map_index(2, finds => {
        change = Edit.of(forty, Report { ..forty, finds })
        ann.post_call(Server.corrections.correct(acre, spot("A1"), change)).status() == 200
      })

      expect saved[0] != saved[1] and saved[tile_at(ann, acre, "A1").ground.finds]
      expect earlier_at_a1(ann, acre, ann_id).map(it => copy it.report) == [forty]
    })
  })
}

test "an organizer strikes a search out, and restores it" with scenarios, test_tabs {
  play(() => {
    Society { organizer, ann, bo, acre } = society()
    walk(ann, acre, "A1", 40, :good)
    walk(bo, acre, "A1", 2, :good)
    tab = organizer.open_tab("/fields/{acre}?square=A1")
    tab.click("Strike out Ann's search")
    expect tab.is_visible("A1: Productive, 2 finds")
    expect tab.texts(css(".struck-out .outcome")) == ["40 finds, in good visibility"]
    expect not ann.open_tab("/fields/{acre}?square=A1").is_visible("Correct")
    expect correct_from(ann, acre, "A1", forty, four) fails e and e.message.contains("struck out")
    expect claim_it(ann, acre, "A1") fails e and e.message.starts_with("A second look")

    tab.click("Restore Ann's search")
    expect tab.is_visible("A1: Productive, 42 finds")
  })
}

test "a search keeps its time when it's corrected and struck out" with scenarios {
  play(() => {
    Society { organizer, ann, acre, .. } = society()
    walk(ann, acre, "A1", 40, :good)
    searched_at = tile_at(ann, acre, "A1").entries[0].at
    wait(1h)
    correct_from(ann, acre, "A1", forty, four)
    strike(organizer, acre, "A1", "Ann", true)
    expect tile_at(ann, acre, "A1").entries.map(entry => (entry.at, entry.report))
      == [(searched_at, four)]
  })
}

test "nobody corrects someone else's search, and a walker can't strike one out" with scenarios {
  play(() => {
    Society { organizer, ann, bo, acre } = society()
    walk(ann, acre, "A1", 40, :good)
    for other in [copy bo, copy organizer] {
      expect correct_from(other, acre, "A1", forty, four) fails e and e.kind is :not_found
    }

    for walker in [copy ann, copy bo] {
      expect strike(walker, acre, "A1", "Ann", true) fails e and e.kind is :forbidden
    }

    expect tile_at(ann, acre, "A1").ground.finds == 40
  })
}

test "a screen that's out of date can't undo a correction, or strike it out" with scenarios {
  play(() => {
    Society { organizer, ann, acre, .. } = society()
    walk(ann, acre, "A1", 40, :good)
    shown = entry_at(organizer, acre, "A1", "Ann")
    correct_from(ann, acre, "A1", forty, four)
    expect correct_from(ann, acre, "A1", forty, Report { ..forty, note: "Tile" }) fails e
      and e.code == "changed_elsewhere"
    expect strike_from(organizer, acre, "A1", shown, true) fails e and e.code == "changed_elsewhere"
  })
}

test "an organizer frees a forgotten square, but not from whoever took it next"
    with scenarios, test_tabs {
  play(() => {
    Society { organizer, ann, bo, acre } = society()
    freeing = Server.corrections.free_square(acre, spot("A1"), id_of(organizer, "Ann"))
    claim_it(ann, acre, "A1")
    expect not bo.open_tab("/fields/{acre}?square=A1").is_visible("Free it")
    expect bo.send(freeing) fails e and e.kind is :forbidden

    tab = organizer.open_tab("/fields/{acre}?square=A1")
    tab.click("Free it")
    tab.click("Free A1")
    claim_it(bo, acre, "A1")
    expect organizer.send(freeing) fails e and e.message == "That claim on A1 has already ended."
    expect tile_at(bo, acre, "A1").held?.walker == "Bo"
  })
}

test "a square whose only search is struck out doesn't say that nobody has searched it"
    with scenarios, test_tabs {
  play(() => {
    Society { organizer, ann, acre, .. } = society()
    walk(ann, acre, "A1", 40, :good)
    strike(organizer, acre, "A1", "Ann", true)
    tab = ann.open_tab("/fields/{acre}?square=A1")
    expect tab.is_visible("A1: Unwalked")
      and not tab.is_visible("Nobody has searched this square yet.")
  })
}

test "a square's panel says when it's leaving a search aside" with scenarios, test_tabs {
  set_time_limit(2m)
  (anns_finds, is_struck_out) = (each(0, 40), each(false, true))
  (other_walkers, visibility) = each((0, Visibility.good), (1, :poor), (1, :good), (2, :good))
  play(() => {
    Society { organizer, ann, bo, acre } = society()
    walk(ann, acre, "A1", anns_finds, :good)
    for other in [copy bo, copy organizer][..other_walkers] {
      walk(other, acre, "A1", 0, visibility)
    }

    if is_struck_out { strike(organizer, acre, "A1", "Ann", true) }

    [explanation] = bo.open_tab("/fields/{acre}?square=A1").texts(css(".square-panel > .muted"))
      else panic("there should be one explanation")
    expect explanation.contains("struck out") == is_struck_out
    expect not explanation.contains("Nobody has searched")
  })
}
