// What a walker does with a square.
import server/backend { Tx }
import ../share/grid { Line, Spot }
import ../share/press { Press }
import ../share/survey { Report }
import ./state { LineOutcome, State }

export mutation claim_square(
  edit db: State,
  edit tx: Tx,
  field_id: Text,
  spot: Spot,
  _press: Press? = none,
) {
  db.hold_square(tx, field_id, spot, tx.user_id)
}

// `named` are the squares that the walker has confirmed.
export mutation claim_line(
  edit db: State,
  edit tx: Tx,
  field_id: Text,
  line: Line,
  named: List<Spot>,
  _press: Press? = none,
) -> LineOutcome {
  db.hold_line(tx, field_id, line, named)
}

export mutation give_back(
  edit db: State,
  edit tx: Tx,
  field_id: Text,
  spot: Spot,
  _press: Press? = none,
) {
  db.end_hold(tx, field_id, spot, tx.user_id)
}

export mutation check_off(edit db: State, edit tx: Tx, field_id: Text, spot: Spot, report: Report) {
  db.check_off(tx, field_id, spot, report)
}
