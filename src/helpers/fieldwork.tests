// What people do in a survey and what they're shown, by calls to the server. `name` is a square's,
// such as "B2".
import calls { Edit, Seen }
import server/scenarios { TestClient }
import ../../share/grid { Columns, Grid, Rows, spot }
import ../../share/periods { Counts, Tray }
import ../../share/survey { FieldDetails, FieldName, Finds, Report, Visibility }
import ../board { Entry, Tile }
import ../corrections
import ../fields { Plan }
import ../offers
import ../sorting
import ../walking

// Returns the new field's id.
pub fn add_field(
  organizer: TestClient,
  name: FieldName = "Long Acre",
  columns: Columns = 4,
  rows: Rows = 3,
) -> Text {
  details = FieldDetails { name, directions: "" }
  organizer.send(Server.fields.add(Plan { details, grid: Grid { columns, rows, meters: 20 } }))
}

pub fn claim_it(walker: TestClient, field_id: Str, name: Str) {
  walker.send(Server.walking.claim_square(field_id, spot(name)))
}

pub fn check_it(
  walker: TestClient,
  field_id: Str,
  name: Str,
  finds: Finds,
  visibility: Visibility,
) {
  walker.send(Server.walking.check_off(field_id, spot(name), Report {
    finds,
    visibility,
    note: "",
  }))
}

pub fn walk(walker: TestClient, field_id: Str, name: Str, finds: Finds, visibility: Visibility) {
  claim_it(walker, field_id, name)
  check_it(walker, field_id, name, finds, visibility)
}

// ## Changing a search
// Each of these goes by the search as it's saved. The one that ends in `_from` is told what the
// screen showed instead, which may be out of date.

pub fn correct(walker: TestClient, field_id: Str, name: Str, finds: Finds, visibility: Visibility) {
  was = tile_at(walker, field_id, name).entries.first_where(it => it.is_mine)?.report
    else panic("they haven't searched it")
  correct_from(walker, field_id, name, was, Report { ..was, finds, visibility })
}

pub fn correct_from(walker: TestClient, field_id: Str, name: Str, shown: Report, typed: Report) {
  _ = walker.send(Server.corrections.correct(field_id, spot(name), Edit.of(shown, typed)))
}

pub fn strike(organizer: TestClient, field_id: Str, name: Str, walker: Str, is_struck_out: Bool) {
  strike_from(organizer, field_id, name, entry_at(organizer, field_id, name, walker), is_struck_out)
}

pub fn strike_from(
  organizer: TestClient,
  field_id: Str,
  name: Str,
  shown: Entry,
  is_struck_out: Bool,
) {
  seen = Seen.of(shown.report)
  organizer.send(
    Server.corrections.set_struck_out(field_id, spot(name), shown.walker_id, seen, is_struck_out)
  )
}

pub fn sort_as(sorter: TestClient, field_id: Str, name: Str, walker: Str, counts: Counts) {
  sort_from(sorter, field_id, name, entry_at(sorter, field_id, name, walker), counts)
}

pub fn sort_from(sorter: TestClient, field_id: Str, name: Str, shown: Entry, counts: Counts) {
  sorter.send(Server.sorting.sort(field_id, spot(name), shown.walker_id, seen_in(shown), counts))
}

pub fn seen_in(entry: Entry) -> Seen<Tray> {
  Seen.of(Tray { finds: entry.report.finds, sorting: entry.sorting })
}

// ## What someone is shown

pub fn tile_at(viewer: TestClient, field_id: Str, name: Str) -> Tile {
  tiles = viewer.send(Server.board.of_field(field_id)).tiles
  copy (tiles.first_where(tile => tile.spot == spot(name)) else panic("there's no such square"))
}

pub fn entry_at(viewer: TestClient, field_id: Str, name: Str, walker: Str) -> Entry {
  entries = tile_at(viewer, field_id, name).entries
  copy (entries.first_where(it => it.walker == walker) else panic("there's no such search"))
}

pub fn offered_to(walker: TestClient, field_id: Str) -> List<Text> {
  walker.send(Server.offers.list(field_id)).map(offer => offer.spot.name())
}
