// Every search of a field, newest first.
import browser
import fields
import icons { Icon }
import locale
import extra/data_table { DataTable, Query }
import widgets/menus
import ../../share/grid { Spot }
import ../../share/survey { Visibility }
import ../../src/board { Board, Entry }
import ./entries { History }
import ./field_layout { FieldLayout }
import ./sortings { Breakdown, SortButton, SortingDialog }
import ./spreadsheets
import ./tiles { tile_at }

data LoggedSearch {
  id: Text,
  spot: Spot,
  square: Text,
  walker_id: Text,
  walker: Text,
  finds: Int,
  visibility: Visibility,
  note: Text,
  at: Moment,
  corrected_at: Moment?,
  is_struck_out: Bool,
  sorted_as: Text,
}

LoggedSearch is fields.Fields

fn needs_sorting(entry: Entry) -> Bool {
  not entry.is_struck_out and sortings.tray_of(entry).unsorted() > 0
}

fn searches_in(field: Board, only_unsorted: Bool) -> List<LoggedSearch> {
  field.tiles.flat_map(tile => {
    tile.entries
      .filter(entry => not only_unsorted or needs_sorting(entry))
      .map(entry => LoggedSearch {
        id: "{tile.spot.name()} {entry.walker_id}",
        spot: tile.spot,
        square: tile.spot.name(),
        walker_id: entry.walker_id,
        walker: entry.walker,
        finds: entry.report.finds,
        visibility: entry.report.visibility,
        note: entry.report.note,
        at: entry.at,
        corrected_at: entry.corrected?.at,
        is_struck_out: entry.is_struck_out,
        sorted_as: sortings.breakdown(entry),
      })
  })
}

fn entry_of(field: Board, search: LoggedSearch) -> Entry? {
  tile = try tile_at(field, search.spot)
  tile.entries.first_where(entry => entry.walker_id == search.walker_id)
}

view LogScreen(id: Text) at "/fields/{id}/log" in FieldLayout {
  live field = await Server.board.of_field(id)
  var query = Query {}
  var being_sorted: LoggedSearch? = none
  live only_unsorted = @query.filter_value("unsorted") == "yes"
  live searches = searches_in(@field, @only_unsorted)
  live columns = [
    data_table.column("square", "Square"),
    data_table.column("walker", "Walker", filter: true),
    data_table.column("finds", "Finds"),
    data_table.column("visibility", "Visibility", filter: true),
    data_table.column("at", "Checked off"),
    data_table.column("note", "Note", sortable: false, cell_class: "wrap"),
    data_table.column("sorted_as", "Sorted as", sortable: false, cell_class: "wrap"),
  ]
  live table = data_table.table(
    @searches,
    search => search.id,
    @columns,
    @query,
    default_sort: "-at",
    own_filters: ["unsorted"],
    on.query: @query = value,
  )

  <title>"Log of {@field.details.name}"</title>
  <DataTable table={@table} label="Searches" empty="Nobody has searched this field yet.">
    view cell(search, column) {
      match column {
        "square" => {
          <a href="/fields/{id}?square={search.square}">{search.square}</a>
          if search.corrected_at is not none { " " <span class="badge">"Corrected"</span> }
          if search.is_struck_out { " " <span class="badge">"Struck out"</span> }
        }
        "finds" if search.is_struck_out => <del>"{search.finds}"</del>
        "at" => "{locale.date_time(search.at)}"
        "note" => {
          {search.note}
          if search.corrected_at is some(at) {
            <History
              field_id={id}
              spot={search.spot}
              walker_id={search.walker_id}
              corrected_at={at}
            />
          }
        }
        "sorted_as" => if entry_of(@field, search) is some(entry)
            and (search.finds > 0 or entry.sorting is not none) {
          <div>
            <Breakdown entry={entry}/>
            if @field.may_organize and sortings.can_be_sorted(entry) {
              <SortButton spot={search.spot} entry={entry} on.click={@being_sorted = search}/>
            }
          </div>
        }
        else => "{@table.cell_text(search, column)}"
      }
    }
    view filters() {
      <label>
        <input
          type="checkbox"
          checked={@only_unsorted}
          on.change={@table.show(
            @query.with_filter_value("unsorted", if checked { "yes" } else { "" })
          )}
        />
        "With unsorted finds"
      </label>
    }
    view buttons() { <DownloadMenu field={@field}/> }
  </DataTable>

  // It's outside the table, since its row leaves a narrowed log if someone else sorts it first.
  if @being_sorted is some(search) and entry_of(@field, search) is some(entry) {
    <SortingDialog
      field_id={id}
      spot={search.spot}
      entry={entry}
      key={search.id}
      on.close={@being_sorted = none}
    />
  }
}

view DownloadMenu(field: Board) {
  fn download(what: Str, sheet: Str) {
    Files.download(File([sheet], "{field.details.name} {what}.csv"))
  }

  <menus.Menu>
    view label() { <Icon name={icons.download}/>"Download" }
    <menus.MenuItem on.click={download("squares", spreadsheets.squares(field))}>
      "A row for each square"
    </menus.MenuItem>
    <menus.MenuItem on.click={download("searches", spreadsheets.searches(field))}>
      "A row for each search"
    </menus.MenuItem>
  </menus.Menu>
}
