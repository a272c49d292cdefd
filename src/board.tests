import test_tabs { BrowserTab, css }
import server/scenarios { becomes_true }
import ./main { play }
import ./walking { Society, claim_it, society, walk }

// Walks the society's field until it looks like this, where a number is a count of finds:
//
//        A                B                 C        D
//     1  4 + 3            one clear look    empty    held by Bo
//     2  no clear look    2, seen poorly    -        -
//     3  -                -                 12       no clear look
pub fn half_walked() -> Society {
  everyone = society()
  Society { ann, bo, acre, .. } = everyone
  walk(ann, acre, "A1", 4, :good)
  walk(bo, acre, "A1", 3, :poor)
  walk(ann, acre, "B1", 0, :good)
  walk(ann, acre, "C1", 0, :good)
  walk(bo, acre, "C1", 0, :good)
  claim_it(bo, acre, "D1")
  walk(bo, acre, "A2", 0, :poor)
  walk(bo, acre, "B2", 2, :poor)
  walk(ann, acre, "C3", 12, :good)
  walk(ann, acre, "D3", 0, :poor)
  everyone
}

// The target for a square on the map.
pub fn on_map(name: Str) -> Text { css(".tile[aria-label^=\"{name}:\"]") }

// Checks what a square says to a screen reader, and that it's drawn with the matching pattern.
fn expect_tile(tab: BrowserTab, label: Str, pattern: Str) {
  expect tab.count(css(".tile.{pattern}[aria-label=\"{label}\"]")) == 1
}

test "the map draws each kind of square, and its key counts them" with scenarios, test_tabs {
  play(() => {
    Society { ann, acre, .. } = half_walked()
    tab = ann.open_tab("/fields/{acre}")
    expect_tile(tab, "A1: Productive, 7 finds", "finds-3")
    expect_tile(tab, "B1: Poorly seen, one clear look", "half-cleared")
    expect_tile(tab, "C1: Empty", "cleared")
    expect_tile(tab, "D1: Unwalked, held by Bo", "furrowed")
    expect_tile(tab, "A2: Poorly seen", "hatched")
    expect_tile(tab, "B2: Productive, 2 finds", "finds-1")
    expect_tile(tab, "C3: Productive, 12 finds", "finds-4")
    expect tab.texts(css(".tile b")) == ["7", "2", "12"] and tab.count(css(".tile")) == 12
    expect tab.texts(css(".axis")) == ["A", "B", "C", "D", "1", "2", "3"]

    expect tab.texts(css(".legend dt")) == ["Productive", "Empty", "Poorly seen", "Unwalked"]
    expect tab.texts(css(".legend .tally")) == ["3", "1", "3", "5"]
    expect tab.is_visible("7 of 12 squares walked · 21 finds")
  })
}

test "the map follows what other people do" with scenarios, test_tabs {
  play(() => {
    Society { ann, bo, acre, .. } = society()
    tab = ann.open_tab("/fields/{acre}")
    expect tab.is_visible("0 of 12 squares walked · 0 finds")
    walk(bo, acre, "C2", 1, :good)
    expect becomes_true(5s, () => tab.is_visible("C2: Productive, 1 find"))
  })
}

test "the arrow keys move around the map, and stop at its edges" with scenarios, test_tabs {
  play(() => {
    Society { ann, acre, .. } = society()
    tab = ann.open_tab("/fields/{acre}")
    tab.focus(on_map("A1"))
    for key in ["left", "right", "down", "down", "down"] { tab.press(key) }
    expect tab.is_focused(on_map("B3"))
    tab.press("enter")
    expect tab.address() == "/fields/{acre}?square=B3"
  })
}
