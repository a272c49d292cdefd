// Leaving a square out of the survey, in a field's settings.
import test_tabs { BrowserTab, css }
import server/scenarios { TestClient, wait }
import ../share/grid { spot }
import ./board
import ./fields
import ./helpers/fieldwork { claim_it, offered_to, tile_at, walk }
import ./helpers/page { on_map }
import ./helpers/societies { Society, society }
import ./main { play }

// For half a second, a click in the settings might be half of a double click.
fn wait_for_press_to_count() { wait(1s) }

// The names of the squares that are left out.
fn left_out(viewer: TestClient, field_id: Str) -> List<Text> {
  tiles = viewer.send(Server.board.of_field(field_id)).tiles
  tiles.filter(tile => tile.ground.is_left_out).map(tile => tile.spot.name())
}

test "a square that's left out isn't counted, offered or claimed" with scenarios, test_tabs {
  play(() => {
    Society { organizer, ann, acre, .. } = society()
    tab = organizer.open_tab("/fields/{acre}/settings")
    tab.click(on_map("A1"))
    wait_for_press_to_count()
    expect tab.is_visible("A1: Left out") and tab.is_visible("0 of 11 squares walked · 0 finds")
    expect ann.open_tab("/fields/{acre}").texts(css(".tally")) == ["0", "0", "0", "11"]
    expect offered_to(ann, acre) == ["B1", "C1"]
    expect claim_it(ann, acre, "A1") fails e and e.message == "A1 has been left out of the survey."

    tab.click(on_map("A1"))
    wait_for_press_to_count()
    claim_it(ann, acre, "A1")
  })
}

test "a square that's searched or held can't be left out" with scenarios {
  play(() => {
    Society { organizer, ann, acre, .. } = society()
    walk(ann, acre, "A1", 0, :poor)
    claim_it(ann, acre, "B1")
    expect organizer.send(Server.fields.set_left_out(acre, spot("A1"), true)) fails e
      and e.message == "A1 has been searched, so it can't be left out."
    expect organizer.send(Server.fields.set_left_out(acre, spot("B1"), true)) fails e
      and e.message == "Ann has B1, so it can't be left out."

    organizer.send(Server.fields.set_left_out(acre, spot("B1"), false))
    expect tile_at(ann, acre, "B1").held is not none
    wait(49h)
    organizer.send(Server.fields.set_left_out(acre, spot("B1"), true))
  })
}

test "a double click in the settings leaves a square as it was" with scenarios, test_tabs {
  play(() => {
    Society { organizer, acre, .. } = society()
    organizer.send(Server.fields.set_left_out(acre, spot("C2"), true))
    tab = organizer.open_tab("/fields/{acre}/settings")
    for name in ["B2", "C2"] {
      tab.double_click(on_map(name))
      wait(2s)
      expect left_out(organizer, acre) == ["C2"]
    }
  })
}

// Where a press lands on a square. The gap is the one on its right.
type Aim = middle | left_edge | right_edge | gap

fn press_at(tab: BrowserTab, is_finger: Bool, name: Str, aim: Aim) {
  (map, box) = (tab.bounding_box(css(".tiles")), tab.bounding_box(on_map(name)))
  y = box.y - map.y + box.height / 2.0
  x = box.x - map.x + match aim {
    :middle => box.width / 2.0
    :left_edge => 2.0
    :right_edge => box.width - 2.0
    :gap => box.width + 1.5
  }

  if is_finger {
    tab.finger_down(css(".tiles"), x, y)
    tab.finger_up()
  } else {
    tab.point_at(css(".tiles"), x, y)
    tab.pointer_down()
    tab.pointer_up()
  }
}

test "no double click or double tap changes a square, wherever it lands" with scenarios, test_tabs {
  set_time_limit(5m)
  is_finger = each(false, true)
  play(() => {
    Society { organizer, ann, acre, .. } = society()
    organizer.send(Server.fields.set_left_out(acre, spot("C2"), true))

    // Leaving B2 out and bringing it back would end this claim, which Ann can still check off.
    claim_it(ann, acre, "B2")
    wait(49h)
    was = ann.send(Server.board.of_field(acre)).tiles
    tab = organizer.open_tab("/fields/{acre}/settings")

    // These are quick and slow ones on a square, and ones that slip to the next or into the gap.
    // Each is made three times, and so at every zoom.
    for (first, second, pause) in [
      (("B2", Aim.middle), ("B2", Aim.middle), 100ms),
      (("C2", Aim.middle), ("C2", Aim.middle), 100ms),
      (("B2", Aim.middle), ("B2", Aim.middle), 400ms),
      (("B2", Aim.right_edge), ("C2", Aim.left_edge), 100ms),
      (("B2", Aim.right_edge), ("B2", Aim.gap), 100ms),
      (("B2", Aim.gap), ("B2", Aim.right_edge), 100ms),
    ] {
      tab.reload()
      for _ in 0..3 {
        press_at(tab, is_finger, first.0, first.1)
        wait(pause)
        press_at(tab, is_finger, second.0, second.1)
        wait(2s)
        expect ann.send(Server.board.of_field(acre)).tiles == was
      }
    }
  })
}

test "a second press undoes the first, even if that hasn't been saved yet"
    with scenarios, test_tabs {
  play(() => {
    Society { organizer, acre, .. } = society()
    tab = organizer.open_tab("/fields/{acre}/settings")
    tab.set_network(:late_request(3s))
    for _ in 0..2 {
      tab.click(on_map("B2"))
      wait(700ms)
    }

    wait(20s)
    expect left_out(organizer, acre).is_empty()
  })
}

test "a mouse, a finger and the keyboard each leave out every square that they press"
    with scenarios, test_tabs {
  set_time_limit(5m)
  way = each("mouse", "finger", "keyboard")
  play(() => {
    Society { organizer, acre, .. } = society()
    tab = organizer.open_tab("/fields/{acre}/settings")
    for (names, expected) in [(["A1", "B2"], "A1 B2"), (["A1", "C3"], "B2 C3")] {
      for name in names {
        match way {
          "mouse" => tab.click(on_map(name))
          "finger" => tab.tap(on_map(name))
          else => tab.press_in(on_map(name), "enter")
        }
      }

      // The last presses count even though the screen is left at once.
      if names.has("C3") { tab.click("Map") }
      wait(2s)
      expect left_out(organizer, acre).join(" ") == expected
    }
  })
}
