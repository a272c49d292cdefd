// The map, its key and a square's panel.
import test_tabs { BrowserTab, browser_only, css }
import server/scenarios { becomes_true, wait }
import ../share/grid
import ./helpers/fieldwork { add_field, walk }
import ./helpers/page { expect_tile, on_map, pause_between_presses }
import ./helpers/societies { Society, half_walked, society }
import ./main { play }

test "the map draws each kind of square, and its key counts them" with scenarios, test_tabs {
  play(() => {
    Society { ann, acre, .. } = half_walked()
    tab = ann.open_tab("/fields/{acre}")
    expect_tile(tab, "A1: Productive, 7 finds", "finds-3")
    expect_tile(tab, "B1: Poorly seen, one clear look", "half-cleared")
    expect_tile(tab, "C1: Empty", "cleared")
    expect_tile(tab, "D1: Unwalked, held by Bo", "furrowed")
    expect_tile(tab, "A2: Poorly seen", "hatched")
    expect_tile(tab, "B2: Productive, 2 finds", "finds-1")
    expect_tile(tab, "C3: Productive, 12 finds", "finds-4")
    expect tab.texts(css(".tile b")) == ["7", "2", "12"] and tab.count(css(".tile")) == 12
    expect tab.texts(css(".axis")) == ["A", "B", "C", "D", "1", "2", "3"]

    expect tab.texts(css(".legend dt")) == ["Productive", "Empty", "Poorly seen", "Unwalked"]
    expect tab.texts(css(".legend .tally")) == ["3", "1", "3", "5"]
    expect tab.is_visible("7 of 12 squares walked · 21 finds")
  })
}

test "a square's panel says why it's called what it is" with scenarios, test_tabs {
  play(() => {
    Society { ann, acre, .. } = half_walked()
    tab = ann.open_tab("/fields/{acre}")
    expect tab.is_visible("Each square is 20 m across.")
    for (name, explanation) in [
      ("A1", "Pottery has turned up here."),
      ("B1", "It takes a second to call it empty."),
      ("C1", "At least two people saw the soil clearly"),
      ("A2", "nobody has seen the soil clearly"),
      ("B2", "so there may be more"),
      ("C2", "Nobody has searched this square yet."),
    ] {
      tab.click(on_map(name))
      expect tab.has_text(css(".square-panel"), explanation)
      pause_between_presses()
    }
  })
}

test "a square's shade steps up at 3, 6 and 12 finds" with scenarios, test_tabs {
  play(() => {
    Society { ann, acre, .. } = society()
    for (name, finds) in [("A1", 2), ("B1", 3), ("C1", 5), ("D1", 6), ("A2", 11), ("B2", 12)] {
      walk(ann, acre, name, finds, :good)
    }

    tab = ann.open_tab("/fields/{acre}")
    shades = [1, 2, 3, 4].map(shade => tab.texts(css(".tile.finds-{shade}")).join(" "))
    expect shades == ["2", "3 5", "6 11", "12"]
  })
}

test "a walker isn't shown an organizer's links or buttons" with scenarios, test_tabs {
  play(() => {
    Society { organizer, bo, acre, .. } = half_walked()
    (tab, office) =
      (bo.open_tab("/fields/{acre}?square=B1"), organizer.open_tab("/fields/{acre}?square=B1"))
    expect tab.texts(css(".field-nav a")) == ["Map", "Log"]
    expect office.texts(css(".field-nav a")) == ["Map", "Log", "Second looks", "Settings"]
    for button in ["Hand B1 to someone", "Strike out Ann's search"] {
      expect office.is_visible(button) and not tab.is_visible(button)
    }
  })
}

test "the map follows what other people do" with scenarios, test_tabs {
  play(() => {
    Society { ann, bo, acre, .. } = society()
    tab = ann.open_tab("/fields/{acre}")
    expect tab.is_visible("0 of 12 squares walked · 0 finds")
    walk(bo, acre, "C2", 1, :good)
    expect becomes_true(5s, () => tab.is_visible("C2: Productive, 1 find"))
  })
}

test "the arrow keys move around the map, and stop at its edges" with scenarios, test_tabs {
  play(() => {
    Society { ann, acre, .. } = society()
    tab = ann.open_tab("/fields/{acre}")
    tab.focus(on_map("A1"))
    for key in ["left", "right", "down", "down", "down"] { tab.press(key) }
    expect tab.is_focused(on_map("B3"))
    tab.press("enter")
    expect tab.address() == "/fields/{acre}?square=B3"
  })
}

// Whether the square has the focus, and all of it is inside the map's frame.
fn is_focused_in_view(tab: BrowserTab, name: Str) -> Bool {
  (tile, frame) = (tab.bounding_box(on_map(name)), tab.bounding_box(css(".zoomable-frame")))
  tab.is_focused(on_map(name))
    and frame.x <= tile.x <= frame.x + frame.width - tile.width
    and frame.y <= tile.y <= frame.y + frame.height - tile.height
}

// This allows a pixel for rounding.
fn fills_frame(tab: BrowserTab) -> Bool {
  (map, frame) = (tab.bounding_box(css(".tiles")), tab.bounding_box(css(".zoomable-frame")))
  frame.x + frame.width - map.width - 1.0 <= map.x <= frame.x + 1.0
    and frame.y + frame.height - map.height - 1.0 <= map.y <= frame.y + 1.0
}

// The map slides to its new place.
fn wait_for_map_to_move() { wait(1s) }

test "a map that's zoomed in follows the arrow keys" with scenarios, test_tabs {
  browser_only()
  play(() => {
    Society { organizer, ann, .. } = society()
    tab = ann.open_tab("/fields/{add_field(organizer, "Hundred Acre", 26, 30)}?square=M15")
    tab.click("Zoom in")
    wait_for_map_to_move()
    tab.focus(on_map("M15"))
    for _ in 0..13 { tab.press("right") }
    wait_for_map_to_move()
    expect is_focused_in_view(tab, "Z15")
  })
}

test "whichever key takes the focus to a square, it's in view at any zoom"
    with scenarios, test_tabs {
  browser_only()
  set_time_limit(3m)
  (zoom_steps, (columns, rows)) = (each(0, 1, 2), each((26, 30), (10, 8)))
  play(() => {
    Society { organizer, ann, .. } = society()
    tab = ann.open_tab("/fields/{add_field(organizer, "Glebe", columns, rows)}?square=A1")
    for _ in 0..zoom_steps { tab.press_in("Zoom in", "enter") }
    (key_from, key) = each(("Zoom in", "shift+tab"), ("Claim A1", "escape"))
    tab.press_in(key_from, key)
    wait_for_map_to_move()
    expect is_focused_in_view(tab, "A1")

    last = grid.column_letter(columns - 1)
    for (arrow, presses, corner) in [
      ("right", columns, "{last}1"),
      ("down", rows, "{last}{rows}"),
      ("left", columns, "A{rows}"),
    ] {
      for _ in 0..presses { tab.press(arrow) }
      wait_for_map_to_move()
      expect is_focused_in_view(tab, corner) and fills_frame(tab)
    }
  })
}

// Random steps need Chromium, so this runs with `stet test --browser`.
test "no screen of a field fails, whatever is pressed" with scenarios, test_tabs {
  browser_only()
  set_time_limit(2m)
  play(() => {
    Society { organizer, bo, acre, .. } = half_walked()
    tab = each(organizer, bo).open_tab("/fields/{acre}{each("?square=A1", "?square=Z99", "/log")}")
    tab.run_random_steps(40)
  })
}
