// A field's results as CSV, for the society's report or the county's records.
import csv
import ../../src/board { Board }
import ./entries { outcome }

pub fn squares(field: Board) -> Text {
  var sheet = csv.Writer.for_people(',')
  sheet.write_row([
    "Square",
    "Meters across from A1",
    "Meters down from A1",
    "Result",
    "Finds",
    "Clear looks",
  ])
  for tile in field.tiles {
    if tile.ground.is_left_out { continue }

    // A spreadsheet would take a 0 for evidence that nothing is there.
    finds = if tile.ground.status is :unwalked { "" } else { "{tile.ground.finds}" }
    sheet.write_row([
      tile.spot.name(),
      "{tile.spot.column * field.grid.meters}",
      "{tile.spot.row * field.grid.meters}",
      tile.ground.status.label,
      finds,
      "{tile.ground.clear_looks}",
    ])
  }

  finished(sheet)
}

pub fn searches(field: Board) -> Text {
  var sheet = csv.Writer.for_people(',', [:general, :words, :general, :general, :words])
  sheet.write_row([
    "Square", "Walker", "Finds", "Visibility", "Note", "Checked off", "Struck out", "Corrected",
    "First report",
  ])
  for tile in field.tiles {
    for entry in tile.entries {
      sheet.write_row([
        tile.spot.name(),
        entry.walker,
        "{entry.report.finds}",
        entry.report.visibility.name,
        entry.report.note,
        "{entry.at}",
        if entry.is_struck_out { "yes" } else { "no" },
        entry.corrected.map(it => "{it.at}") else "",
        entry.corrected.map(it => outcome(it.first_report)) else "",
      ])
    }
  }

  finished(sheet)
}

// Excel needs the mark at the start to read the text as UTF-8.
fn finished(take sheet: csv.Writer) -> Text { "\u{feff}{sheet.take_text()}" }
