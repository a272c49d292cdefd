// Pressing things on the page, and reading it back.
import csv
import test_tabs { BrowserTab, css }
import server/scenarios { TestClient, wait }

// A scene's presses take no time, so without this one might be taken for the second half of a
// double click or tap, and be dropped or zoom the map.
pub fn pause_between_presses() { wait(1s) }

// ## The map

// The target for a square on the map.
pub fn on_map(name: Str) -> Text { css(".tile[aria-label^=\"{name}:\"]") }

// Checks what a square says to a screen reader, and that it's drawn with the matching pattern.
pub fn expect_tile(tab: BrowserTab, label: Str, pattern: Str) {
  expect tab.count(css(".tile.{pattern}[aria-label=\"{label}\"]")) == 1
}

// ## A report's form

pub fn fill_report(tab: BrowserTab, finds: Str, answer: Str) {
  tab.type(css("input[inputmode=numeric]"), finds)
  tab.click(answer)
}

// The ways to leave A1's panel that don't say to throw away what's in it.
pub type Detour = another_square | close | escape | log | reload | new_tab

// Returns the tab in which A1's panel is open again.
pub fn leave_and_come_back(walker: TestClient, tab: BrowserTab, detour: Detour) -> BrowserTab {
  address = tab.address()
  match detour {
    :another_square => tab.click(on_map("B1"))
    :close => tab.click("Close")
    :escape => tab.press_in("Note (optional)", "escape")
    :log => {
      tab.click("Log")
      tab.click("Map")
    }
    :reload => tab.reload()
    :new_tab => {
      tab.close()
      return walker.open_tab(address)
    }
  }

  pause_between_presses()
  tab.click(on_map("A1"))
  tab
}

// ## Tables

// The cells of a column, counting from 1.
pub fn column(tab: BrowserTab, number: Int) -> List<Text> {
  tab.texts(css("tbody tr > :nth-child({number})"))
}

// Downloads a spreadsheet from the log. Each row's cells are joined by |.
pub fn download(tab: BrowserTab, choice: Str) -> List<Text> {
  tab.click("Download")
  tab.click(choice)
  file = tab.downloads().last() else panic("nothing was downloaded")
  csv.rows(file.text(), ',').map(row => row.join("|"))
}
