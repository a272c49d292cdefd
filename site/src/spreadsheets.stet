// A field's results as CSV, for the society's report or the county's records.
import csv
import ../../share/periods { Kind }
import ../../src/board { Board, Entry }
import ./entries { outcome }
import ./sortings

pub fn squares(field: Board) -> Text {
  var sheet = csv.Writer.for_people(',')
  sheet.write_row(
    ["Square", "Meters across from A1", "Meters down from A1", "Result", "Finds", "Clear looks"]
      + sorting_headings()
  )
  for tile in field.tiles {
    if tile.ground.is_left_out { continue }

    // A spreadsheet would take a 0 for evidence that nothing is there.
    finds = if tile.ground.status is :unwalked { "" } else { "{tile.ground.finds}" }
    sheet.write_row(
      [
        tile.spot.name(),
        "{tile.spot.column * field.grid.meters}",
        "{tile.spot.row * field.grid.meters}",
        tile.ground.status.label,
        finds,
        "{tile.ground.clear_looks}",
      ] + sorting_cells(tile.entries.filter(entry => not entry.is_struck_out))
    )
  }

  finished(sheet)
}

pub fn searches(field: Board) -> Text {
  var sheet = csv.Writer.for_people(',', [:general, :words, :general, :general, :words])
  sheet.write_row(
    [
      "Square", "Walker", "Finds", "Visibility", "Note", "Checked off", "Struck out", "Corrected",
      "First report",
    ] + sorting_headings()
  )
  for tile in field.tiles {
    for entry in tile.entries {
      sheet.write_row(
        [
          tile.spot.name(),
          entry.walker,
          "{entry.report.finds}",
          entry.report.visibility.name,
          entry.report.note,
          "{entry.at}",
          if entry.is_struck_out { "yes" } else { "no" },
          entry.corrected.map(it => "{it.at}") else "",
          entry.corrected.map(it => outcome(it.first_report)) else "",
        ] + sorting_cells([copy entry])
      )
    }
  }

  finished(sheet)
}

fn sorting_headings() -> List<Text> { Kind.all.map(kind => Text(kind.label)) + ["Unsorted"] }

// A 0 isn't evidence if there has been no search, or while any find is unsorted.
fn sorting_cells(entries: [Entry]) -> List<Text> {
  if entries.is_empty() { return sorting_headings().map(_ => Text("")) }
  trays = entries.map(sortings.tray_of)
  unsorted = trays.sum(tray => tray.unsorted())
  sorted = Kind.all.map(kind => trays.sum(tray => tray.counts().sorted_as(kind)))
  sorted.map(count => if count == 0 and unsorted > 0 { "" } else { "{count}" }) + ["{unsorted}"]
}

// Excel needs the mark at the start to read the text as UTF-8.
fn finished(take sheet: csv.Writer) -> Text { "\u{feff}{sheet.take_text()}" }
