// The society's fields.
import calls { Edit }
import server/backend { Now, Tx, User }
import ../share/grid { Grid, Spot }
import ../share/press { Press }
import ../share/survey { FieldDetails, Focus, Ground }
import ./roles { Role }
import ./state { Field, State, Viewer }

// `grounds` is in reading order, and `my_spots` are the squares that the user has yet to check off.
// `run_out_spots` are those of them whose claims have run out.
pub data FieldSummary {
  key id: Text,
  name: Text,
  grid: Grid,
  is_open: Bool,
  grounds: List<Ground>,
  my_spots: List<Spot>,
  run_out_spots: List<Spot>,
}

// Whether each square is called what the map of all finds calls it, and is in the same place.
spec fn FieldSummary.is_true_of(self, db: State) -> Bool {
  db.saved_field(@id)?.grid == @grid
    and @grounds.size == @grid.rows * @grid.columns
    and every spot: Spot {
      if db.has_square(@id, spot) {
        @grounds.get(@grid.position(spot)) == db.saved_square(@id, spot).ground(:all_finds)
      }
    }
}

// Whether it marks just the squares on which this walker's claim has run out, as the map does.
spec fn FieldSummary.marks_run_out(self, db: State, walker_id: Str, now: Moment) -> Bool {
  every spot: Spot {
    @run_out_spots.has(spot)
      == (db.has_square(@id, spot) and db.saved_square(@id, spot).has_run_out_for(walker_id, now))
  }
}

// The open fields come first, starting with the newest.
export query list(user: User, db: State, now: Now) -> List<FieldSummary> {
  claim succeeds == (user.role >= Role.walker.rank())
  claim if succeeds {
    every id: Text {
      (db.saved_field(id) is not none) == (any shown in result { shown.id == id })
    }
  }

  claim if succeeds {
    every shown in result {
      shown.is_true_of(db) and shown.marks_run_out(db, user.id, now)
    }
  }

  viewer = state.viewer(user)
  summaries = db.all_fields(viewer).map(((id, field)) => summary(db, viewer, now, id, field))
  summaries.sorted_by(field => not field.is_open)
}

fn summary(db: State, viewer: Viewer, now: Moment, id: Text, field: Field) -> FieldSummary {
  proved require db.saved_field(id) == field
  claim succeeds and result.id == id and result.is_true_of(db)
  claim succeeds and result.marks_run_out(db, viewer.id, now)

  plots = db.squares_of(viewer, id)
  mine = plots.filter(plot => plot.square.hold?.walker_id == viewer.id)
  run_out_spots = mine.filter(plot => plot.square.hold_at(now) is none).map(plot => plot.spot)
  prove every plot in plots {
    if plot.square.has_run_out_for(viewer.id, now) { run_out_spots.has(plot.spot) }
  }

  prove every spot in run_out_spots {
    db.has_square(id, spot) and db.saved_square(id, spot).has_run_out_for(viewer.id, now)
  }

  FieldSummary {
    id,
    name: field.details.name,
    grid: field.grid,
    is_open: field.is_open,
    grounds: plots.map(plot => plot.square.ground(:all_finds)),
    my_spots: mine.map(plot => plot.spot),
    run_out_spots,
  }
}

pub data Plan { details: FieldDetails, grid: Grid }

// Returns the new field's id.
export mutation add(edit db: State, edit tx: Tx, plan: Plan) -> Text {
  db.add_field(edit tx, plan.details, plan.grid)
}

export mutation describe(
  edit db: State,
  edit tx: Tx,
  id: Text,
  change: Edit<FieldDetails>,
  _press: Press? = none,
) -> FieldDetails {
  db.describe_field(tx, id, change)
}

export mutation set_open(
  edit db: State,
  edit tx: Tx,
  id: Text,
  is_open: Bool,
  _press: Press? = none,
) {
  db.set_open(tx, id, is_open)
}

export mutation set_looking_for(
  edit db: State,
  edit tx: Tx,
  id: Text,
  looking_for: Focus,
  _press: Press? = none,
) {
  db.set_looking_for(tx, id, looking_for)
}

export mutation set_left_out(
  edit db: State,
  edit tx: Tx,
  id: Text,
  spot: Spot,
  is_left_out: Bool,
  _press: Press? = none,
) {
  db.set_left_out(tx, id, spot, is_left_out)
}

export mutation delete(edit db: State, edit tx: Tx, id: Text) { db.delete_field(tx, id) }
