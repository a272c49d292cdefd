// Sorting a search's finds by period, once they've been washed.
import calls { Seen }
import server/backend { Staff, Tx }
import ../share/grid { Spot }
import ../share/periods { Counts, Tray }
import ./state { State }

// `seen` is what the form was opened on, which may since have been corrected or sorted.
export mutation sort(
  _: Staff,
  edit db: State,
  edit tx: Tx,
  field_id: Text,
  spot: Spot,
  walker_id: Text,
  seen: Seen<Tray>,
  counts: Counts,
) {
  db.sort_search(tx, field_id, spot, walker_id, seen, counts)
}
