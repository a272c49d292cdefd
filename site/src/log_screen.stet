// Every search of a field, newest first.
import browser
import fields
import icons { Icon }
import locale
import extra/data_table { DataTable }
import widgets/menus
import ../../share/grid { Spot }
import ../../share/survey { Visibility }
import ../../src/board { Board }
import ./entries { History }
import ./field_layout { FieldLayout }
import ./spreadsheets

data Line {
  id: Text,
  spot: Spot,
  square: Text,
  walker_id: Text,
  walker: Text,
  finds: Int,
  visibility: Visibility,
  note: Text,
  at: Moment,
  corrected_at: Moment?,
  is_struck_out: Bool,
}

Line is fields.Fields

fn lines_of(field: Board) -> List<Line> {
  field.tiles.flat_map(tile => {
    tile.entries.map(entry => Line {
      id: "{tile.spot.name()} {entry.walker_id}",
      spot: tile.spot,
      square: tile.spot.name(),
      walker_id: entry.walker_id,
      walker: entry.walker,
      finds: entry.report.finds,
      visibility: entry.report.visibility,
      note: entry.report.note,
      at: entry.at,
      corrected_at: entry.corrected?.at,
      is_struck_out: entry.is_struck_out,
    })
  })
}

view LogScreen(id: Text) at "/fields/{id}/log" in FieldLayout {
  live field = await Server.board.of_field(id)
  live lines = lines_of(@field)
  live columns = [
    data_table.column("square", "Square"),
    data_table.column("walker", "Walker", filter: true),
    data_table.column("finds", "Finds"),
    data_table.column("visibility", "Visibility", filter: true),
    data_table.column("at", "Checked off"),
    data_table.column("note", "Note", sortable: false, cell_class: "wrap"),
  ]
  live table = data_table.table(@lines, line => line.id, @columns, default_sort: "-at")

  <title>"Log of {@field.details.name}"</title>
  <DataTable table={@table} label="Searches" empty="Nobody has searched this field yet.">
    view cell(line, column) {
      match column {
        "square" => {
          <a href="/fields/{id}?square={line.square}">{line.square}</a>
          if line.corrected_at is not none { " " <span class="badge">"Corrected"</span> }
          if line.is_struck_out { " " <span class="badge">"Struck out"</span> }
        }
        "finds" if line.is_struck_out => <del>"{line.finds}"</del>
        "at" => "{locale.date_time(line.at)}"
        "note" => {
          {line.note}
          if line.corrected_at is some(at) {
            <History field_id={id} spot={line.spot} walker_id={line.walker_id} corrected_at={at}/>
          }
        }
        else => "{@table.cell_text(line, column)}"
      }
    }
    view buttons() { <DownloadMenu field={@field}/> }
  </DataTable>
}

view DownloadMenu(field: Board) {
  fn download(what: Str, sheet: Str) {
    Files.download(File([sheet], "{field.details.name} {what}.csv"))
  }

  <menus.Menu>
    view label() { <Icon name={icons.download}/>"Download" }
    <menus.MenuItem on.click={download("squares", spreadsheets.squares(field))}>
      "A row for each square"
    </menus.MenuItem>
    <menus.MenuItem on.click={download("searches", spreadsheets.searches(field))}>
      "A row for each search"
    </menus.MenuItem>
  </menus.Menu>
}
