import tasks
import test_tabs { BrowserTab, css }
import server/scenarios { TestClient, anonymous, wait }
import ../share/grid { Columns, Rows, spot }
import ../share/survey
import ./board
import ./corrections
import ./helpers/accounts { id_of, invited, joined, signed_in }
import ./helpers/fieldwork { add_field, check_it, claim_it, offered_to, tile_at, walk }
import ./helpers/page { on_map }
import ./helpers/societies { Society, half_walked, society }
import ./main { play }
import ./walking

test "a walker sees each field's progress, with the newest open one first"
    with scenarios, test_tabs {
  play(() => {
    Society { organizer, ann, .. } = half_walked()
    _ = add_field(organizer, "Mill Piece", 2, 1)
    organizer.send(Server.fields.set_open(add_field(organizer, "Glebe", 1, 1), false))
    tab = ann.open_tab("/")
    expect tab.texts(css(".field-card h2")) == ["Mill Piece", "Long Acre", "Glebe"]
    expect tab.texts(css(".field-card small")) == [
      "0 of 2 squares walked · 0 finds",
      "7 of 12 squares walked · 21 finds",
      "0 of 1 square walked · 0 finds",
    ]
    expect tab.count(css("li:nth-child(2) .thumbnail > .cleared:nth-child(3)")) == 1
    expect tab.count(css("li:nth-child(3) .badge")) == 1 and tab.count(css("li .badge")) == 1
    expect not tab.is_visible("Yours to check off") and not tab.is_visible("Lay out a field")
    tab.visit("/new-field")
    expect tab.is_visible("Only an organizer can lay out a field.")
  })
}

test "the first screen leads a walker to the squares that they hold" with scenarios, test_tabs {
  play(() => {
    Society { organizer, bo, .. } = half_walked()
    claim_it(bo, add_field(organizer, "Mill Piece"), "B3")
    tab = bo.open_tab("/")
    expect tab.texts(css(".reminders a")) == ["B3 in Mill Piece", "D1 in Long Acre"]
    tab.click("D1 in Long Acre")
    expect tab.is_enabled("Check off D1")
  })
}

test "only an organizer adds a field, and only those who were let in see it" with scenarios {
  play(() => {
    expect add_field(invited("Ann").0) fails e and e.message == "Only an organizer can do that."
    expect joined("mal").send(Server.fields.list()) fails e and e.code == "waiting"
    expect anonymous().send(Server.fields.list()) fails e and e.kind is :signed_out
  })
}

test "an organizer lays out a field, and is told if its grid is too large"
    with scenarios, test_tabs {
  play(() => {
    tab = signed_in("organizer").open_tab("/")
    expect tab.is_visible("No fields yet")
    tab.click("Lay out a field")
    tab.type("Name", "Long Acre")
    tab.type("Directions for walkers", "Park by the barn.")
    tab.type("Columns", "27")
    tab.click("Lay it out")
    expect tab.is_visible("Choose from 1 to 26 columns.")

    tab.type("Columns", "5")
    tab.type("Rows", "3")
    tab.type("Square size (m)", "10")
    expect tab.is_visible("15 squares, from A1 to E3, covering 50 m by 30 m")
    tab.click("Lay it out")
    expect tab.is_visible("0 of 15 squares walked · 0 finds")
      and tab.is_visible("Park by the barn.")
  })
}

// For half a second, a click in the settings might be half of a double click.
fn wait_for_press_to_count() { wait(1s) }

test "a square that's left out isn't counted, offered or claimed" with scenarios, test_tabs {
  play(() => {
    Society { organizer, ann, acre, .. } = society()
    tab = organizer.open_tab("/fields/{acre}/settings")
    tab.click(on_map("A1"))
    wait_for_press_to_count()
    expect tab.is_visible("A1: Left out") and tab.is_visible("0 of 11 squares walked · 0 finds")
    expect ann.open_tab("/fields/{acre}").texts(css(".tally")) == ["0", "0", "0", "11"]
    expect offered_to(ann, acre) == ["B1", "C1"]
    expect claim_it(ann, acre, "A1") fails e and e.message == "A1 has been left out of the survey."

    tab.click(on_map("A1"))
    wait_for_press_to_count()
    claim_it(ann, acre, "A1")
  })
}

// The names of the squares that are left out.
fn left_out(viewer: TestClient, field_id: Str) -> List<Text> {
  tiles = viewer.send(Server.board.of_field(field_id)).tiles
  tiles.filter(tile => tile.ground.is_left_out).map(tile => tile.spot.name())
}

test "a double click in the settings leaves a square as it was" with scenarios, test_tabs {
  play(() => {
    Society { organizer, acre, .. } = society()
    organizer.send(Server.fields.set_left_out(acre, spot("C2"), true))
    tab = organizer.open_tab("/fields/{acre}/settings")
    for name in ["B2", "C2"] {
      tab.double_click(on_map(name))
      wait(2s)
      expect left_out(organizer, acre) == ["C2"]
    }
  })
}

// Where a press lands on a square. The gap is the one on its right.
type Aim = middle | left_edge | right_edge | gap

fn press_at(tab: BrowserTab, is_finger: Bool, name: Str, aim: Aim) {
  (map, box) = (tab.bounding_box(css(".tiles")), tab.bounding_box(on_map(name)))
  y = box.y - map.y + box.height / 2.0
  x = box.x - map.x + match aim {
    :middle => box.width / 2.0
    :left_edge => 2.0
    :right_edge => box.width - 2.0
    :gap => box.width + 1.5
  }

  if is_finger {
    tab.finger_down(css(".tiles"), x, y)
    tab.finger_up()
  } else {
    tab.point_at(css(".tiles"), x, y)
    tab.pointer_down()
    tab.pointer_up()
  }
}

test "no double click or double tap changes a square, wherever it lands" with scenarios, test_tabs {
  set_time_limit(5m)
  is_finger = each(false, true)
  play(() => {
    Society { organizer, ann, acre, .. } = society()
    organizer.send(Server.fields.set_left_out(acre, spot("C2"), true))

    // Leaving B2 out and bringing it back would end this claim, which Ann can still check off.
    claim_it(ann, acre, "B2")
    wait(49h)
    was = ann.send(Server.board.of_field(acre)).tiles
    tab = organizer.open_tab("/fields/{acre}/settings")

    // These are quick and slow ones on a square, and ones that slip to the next or into the gap.
    // Each is made three times, and so at every zoom.
    for (first, second, pause) in [
      (("B2", Aim.middle), ("B2", Aim.middle), 100ms),
      (("C2", Aim.middle), ("C2", Aim.middle), 100ms),
      (("B2", Aim.middle), ("B2", Aim.middle), 400ms),
      (("B2", Aim.right_edge), ("C2", Aim.left_edge), 100ms),
      (("B2", Aim.right_edge), ("B2", Aim.gap), 100ms),
      (("B2", Aim.gap), ("B2", Aim.right_edge), 100ms),
    ] {
      tab.reload()
      for _ in 0..3 {
        press_at(tab, is_finger, first.0, first.1)
        wait(pause)
        press_at(tab, is_finger, second.0, second.1)
        wait(2s)
        expect ann.send(Server.board.of_field(acre)).tiles == was
      }
    }
  })
}

test "a second press undoes the first, even if that hasn't been saved yet"
    with scenarios, test_tabs {
  play(() => {
    Society { organizer, acre, .. } = society()
    tab = organizer.open_tab("/fields/{acre}/settings")
    tab.set_network(:late_request(3s))
    for _ in 0..2 {
      tab.click(on_map("B2"))
      wait(700ms)
    }

    wait(20s)
    expect left_out(organizer, acre).is_empty()
  })
}

test "a mouse, a finger and the keyboard each leave out every square that they press"
    with scenarios, test_tabs {
  set_time_limit(5m)
  way = each("mouse", "finger", "keyboard")
  play(() => {
    Society { organizer, acre, .. } = society()
    tab = organizer.open_tab("/fields/{acre}/settings")
    for (names, expected) in [(["A1", "B2"], "A1 B2"), (["A1", "C3"], "B2 C3")] {
      for name in names {
        match way {
          "mouse" => tab.click(on_map(name))
          "finger" => tab.tap(on_map(name))
          else => tab.press_in(on_map(name), "enter")
        }
      }

      // The last presses count even though the screen is left at once.
      if names.has("C3") { tab.click("Map") }
      wait(2s)
      expect left_out(organizer, acre).join(" ") == expected
    }
  })
}

test "a square that's searched or held can't be left out" with scenarios {
  play(() => {
    Society { organizer, ann, acre, .. } = society()
    walk(ann, acre, "A1", 0, :poor)
    claim_it(ann, acre, "B1")
    expect organizer.send(Server.fields.set_left_out(acre, spot("A1"), true)) fails e
      and e.message == "A1 has been searched, so it can't be left out."
    expect organizer.send(Server.fields.set_left_out(acre, spot("B1"), true)) fails e
      and e.message == "Ann has B1, so it can't be left out."

    organizer.send(Server.fields.set_left_out(acre, spot("B1"), false))
    expect tile_at(ann, acre, "B1").held is not none
    wait(49h)
    organizer.send(Server.fields.set_left_out(acre, spot("B1"), true))
  })
}

test "a closed field takes no new claims, but a held square can be checked off"
    with scenarios, test_tabs {
  play(() => {
    Society { organizer, ann, acre, .. } = society()
    claim_it(ann, acre, "A1")
    office = organizer.open_tab("/fields/{acre}/settings")
    office.click("Close the field")
    expect office.texts(css("h1")) == ["Long Acre Closed"]
    expect offered_to(ann, acre).is_empty() and not tile_at(ann, acre, "B1").may_claim
    expect not ann.open_tab("/fields/{acre}?square=B1").is_visible("Claim B1")
    expect claim_it(ann, acre, "B1") fails e and e.message.starts_with("This field is closed")
    check_it(ann, acre, "A1", 2, :good)

    wait(3s)
    office.click("Open the field")
    claim_it(ann, acre, "B1")
  })
}

test "a field can be deleted, but only until someone has searched it" with scenarios, test_tabs {
  play(() => {
    Society { organizer, ann, acre, .. } = society()
    mill = add_field(organizer, "Mill Piece")
    claim_it(ann, mill, "A1")
    wait(48h)
    claim_it(ann, acre, "A1")
    walk(ann, acre, "B1", 0, :poor)
    expect not organizer.open_tab("/fields/{acre}/settings").is_visible("Delete the field")
    expect organizer.send(Server.fields.delete(acre)) fails e
      and e.message.contains("Close it instead")

    (tab, onlooker) =
      (organizer.open_tab("/fields/{mill}/settings"), ann.open_tab("/fields/{mill}"))
    tab.click("Delete the field")
    tab.click("Delete")
    expect tab.address() == "/" and not tab.is_visible("Mill Piece")
    wait(5s)
    expect onlooker.is_visible("That field isn't here. It may have been deleted.")
    expect tile_at(ann, acre, "A1").held is not none
  })
}

test "a field isn't deleted under a claim, even one that's made while the question is open"
    with scenarios, test_tabs {
  play(() => {
    Society { organizer, ann, .. } = society()
    glebe = add_field(organizer, "Glebe")
    tab = organizer.open_tab("/fields/{glebe}/settings")
    tab.click("Delete the field")
    claim_it(ann, glebe, "B1")
    tab.click("Delete")
    expect tab.is_visible("Ann has B1, so this field can't be deleted.")
    expect tile_at(ann, glebe, "B1").held is not none

    match each("given back", "freed", "run out") {
      "given back" => ann.send(Server.walking.give_back(glebe, spot("B1")))
      "freed" =>
        organizer.send(Server.corrections.free_square(glebe, spot("B1"), id_of(organizer, "Ann")))
      else => wait(48h)
    }

    organizer.send(Server.fields.delete(glebe))
    expect ann.send(Server.fields.list()).map(it => copy it.name) == ["Long Acre"]
  })
}

test "of a claim and a deletion at once, only one works" with scenarios {
  play(() => {
    Society { organizer, ann, acre, .. } = society()
    simulate(only: [], () => {
      statuses = tasks.map_index(2, racer => match racer {
        0 => ann.post_call(Server.walking.claim_square(acre, spot("B1"))).status()
        else => organizer.post_call(Server.fields.delete(acre)).status()
      })

      expect statuses == [200, 400] or statuses == [404, 200]
    })
  })
}

test "an organizer renames a field, and a walker can't" with scenarios, test_tabs {
  play(() => {
    Society { organizer, ann, acre, .. } = society()
    tab = organizer.open_tab("/fields/{acre}/settings")
    tab.type("Name", "Church Acre")
    tab.click("Save")
    expect tab.texts(css("h1")) == ["Church Acre"]
    expect ann.open_tab("/fields/{acre}/settings")
      .is_visible("Only an organizer can change a field.")

    was = FieldDetails { name: "Long Acre", directions: "" }
    stale = Server.fields.describe(acre, Edit.of(was, FieldDetails { ..was, directions: "Muddy" }))
    expect ann.send(stale) fails e and e.kind is :forbidden
    expect organizer.send(stale) fails e and e.code == "changed_elsewhere"
  })
}
