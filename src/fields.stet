// The society's fields.
import server/backend { Tx, User }
import ../share/grid { Grid }
import ../share/survey { FieldDetails }
import ./state { State }

pub data FieldSummary { key id: Text, name: Text, grid: Grid, is_open: Bool }

// The newest field comes first.
export query list(user: User, db: State) -> List<FieldSummary> {
  db.all_fields(state.viewer(user)).map(((id, field)) => FieldSummary {
    id,
    name: field.details.name,
    grid: field.grid,
    is_open: field.is_open,
  })
}

// Returns the new field's id.
export mutation add(edit db: State, edit tx: Tx, details: FieldDetails, layout: Grid) -> Text {
  db.add_field(edit tx, details, layout)
}
