// The society's fields.
import calls { Edit }
import server/backend { Tx, User }
import ../share/grid { Grid, Spot }
import ../share/survey { FieldDetails }
import ./state { State }

pub data FieldSummary { key id: Text, name: Text, grid: Grid, is_open: Bool }

// The newest field comes first.
export query list(user: User, db: State) -> List<FieldSummary> {
  db.all_fields(state.viewer(user)).map(((id, field)) => FieldSummary {
    id,
    name: field.details.name,
    grid: field.grid,
    is_open: field.is_open,
  })
}

pub data Plan { details: FieldDetails, grid: Grid }

// Returns the new field's id.
export mutation add(edit db: State, edit tx: Tx, plan: Plan) -> Text {
  db.add_field(edit tx, plan.details, plan.grid)
}

export mutation describe(
  edit db: State,
  edit tx: Tx,
  id: Text,
  change: Edit<FieldDetails>,
) -> FieldDetails {
  db.describe_field(tx, id, change)
}

export mutation set_open(edit db: State, edit tx: Tx, id: Text, is_open: Bool) {
  db.set_open(tx, id, is_open)
}

export mutation set_left_out(edit db: State, edit tx: Tx, id: Text, spot: Spot, is_left_out: Bool) {
  db.set_left_out(tx, id, spot, is_left_out)
}

export mutation delete(edit db: State, edit tx: Tx, id: Text) { db.delete_field(tx, id) }
