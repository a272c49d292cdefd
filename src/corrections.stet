// Putting mistakes right: a slip in a count, a search that shouldn't stand, or a forgotten claim.
import calls { Edit, Seen }
import server/backend { Staff, Tx }
import ../share/grid { Spot }
import ../share/press { Press }
import ../share/survey { Report }
import ./state { State }

export mutation correct(
  edit db: State,
  edit tx: Tx,
  field_id: Text,
  spot: Spot,
  change: Edit<Report>,
  _press: Press? = none,
) -> Report {
  db.correct_search(tx, field_id, spot, change)
}

// `seen` is the report that the organizer was looking at, which its walker may since have
// corrected.
export mutation set_struck_out(
  _: Staff,
  edit db: State,
  edit tx: Tx,
  field_id: Text,
  spot: Spot,
  walker_id: Text,
  seen: Seen<Report>,
  is_struck_out: Bool,
  _press: Press? = none,
) {
  db.set_struck_out(tx, field_id, spot, walker_id, seen, is_struck_out)
}

export mutation free_square(
  _: Staff,
  edit db: State,
  edit tx: Tx,
  field_id: Text,
  spot: Spot,
  walker_id: Text,
  _press: Press? = none,
) {
  db.end_hold(tx, field_id, spot, walker_id)
}
