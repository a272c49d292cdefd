// A field as one person sees it, with all that's known about each square.
import calls
import server/backend { Now, User }
import ../share/grid { Grid, Spot }
import ../share/periods { Sorting }
import ../share/survey { FieldDetails, Focus, Ground, Report, SavedReport }
import ./leads
import ./roles { Role }
import ./square { Search, Square }
import ./state { Field, State, Viewer }

pub data Claim { walker_id: Text, walker: Text, until: Moment, is_mine: Bool, has_run_out: Bool }

// `at` is when a search was last corrected.
pub data Correction { at: Moment, first_report: Report }

// `sorter` is the name of whoever made the sorting.
pub data Entry {
  key walker_id: Text,
  walker: Text,
  report: Report,
  at: Moment,
  corrected: Correction?,
  sorting: Sorting?,
  sorter: Text?,
  is_struck_out: Bool,
  is_mine: Bool,
}

// `ground` counts all finds. `in_period` is there if the board is for one period.
// `may_claim_in_line` goes by what the field is looking for, whatever the view.
pub data Tile {
  key spot: Spot,
  ground: Ground,
  in_period: Ground?,
  held: Claim?,
  entries: List<Entry>,
  may_claim: Bool,
  may_claim_in_line: Bool,
}

// There's a tile for each square, in reading order. `focus` is the view that was asked for, or else
// what the field is looking for.
pub data Board {
  id: Text,
  details: FieldDetails,
  grid: Grid,
  is_open: Bool,
  looking_for: Focus,
  focus: Focus,
  may_organize: Bool,
  tiles: List<Tile>,
}

export query of_field(
  user: User,
  db: State,
  now: Now,
  field_id: Text,
  asked: Focus? = none,
) -> Board {
  claim succeeds == (user.role >= Role.walker.rank() and db.saved_field(field_id) is not none)

  claim if succeeds {
    db.saved_field(field_id)?.looking_for == result.looking_for
      and result.focus == (asked else result.looking_for)
  }

  // Each of the field's squares has a tile, in the place where the page looks for it.
  claim if succeeds {
    db.saved_field(field_id)?.grid == result.grid
      and (every index, shown in result.tiles { result.grid.position(shown.spot) == index })
      and (every spot: Spot {
        db.has_square(field_id, spot) == (any shown in result.tiles { shown.spot == spot })
      })
  }

  // It shows its own square, and can be claimed exactly when `hold_square` would agree.
  claim if succeeds {
    every shown in result.tiles {
      saved = db.saved_square(field_id, shown.spot)
      shown.ground == saved.ground(:all_finds)
        and (shown.in_period else shown.ground) == saved.ground(result.focus)
        and shown.may_claim
          == (db.saved_field(field_id)?.is_open == true and saved.is_free_for(user.id, now))
    }
  }

  // It's marked for its row and its column exactly when `hold_line` would take it.
  claim if succeeds {
    every shown in result.tiles {
      shown.may_claim_in_line
        == (shown.may_claim
          and leads.needs_walking(db.saved_square(field_id, shown.spot), result.looking_for))
    }
  }

  // A claim is marked as run out exactly when it has, and only for its own walker.
  claim if succeeds {
    every shown in result.tiles {
      (shown.held?.has_run_out == true)
        == db.saved_square(field_id, shown.spot).has_run_out_for(user.id, now)
    }
  }

  viewer = state.viewer(user)
  field = db.field(viewer, field_id)
  focus = asked else field.looking_for
  Board {
    id: field_id,
    details: field.details,
    grid: field.grid,
    is_open: field.is_open,
    looking_for: field.looking_for,
    focus,
    may_organize: viewer.is_organizer,
    tiles: db.squares_of(viewer, field_id)
      .map(plot => tile(db, viewer, now, field, focus, plot.spot, plot.square)),
  }
}

fn tile(
  db: State,
  viewer: Viewer,
  now: Moment,
  field: Field,
  focus: Focus,
  spot: Spot,
  saved: Square,
) -> Tile {
  may_claim = field.is_open and saved.obstacle(viewer.id, now) is none
  Tile {
    spot,
    ground: saved.ground(:all_finds),
    in_period: if focus is :all_finds { none } else { saved.ground(focus) },
    held: shown_claim(db, viewer, now, saved),
    entries: entries(db, viewer, saved),
    may_claim,
    may_claim_in_line: may_claim and leads.needs_walking(saved, field.looking_for),
  }
}

// A claim that has run out is only shown to its walker. To everyone else the square is free.
fn shown_claim(db: State, viewer: Viewer, now: Moment, saved: Square) -> Claim? {
  hold = try saved.hold
  (is_mine, has_run_out) = (hold.walker_id == viewer.id, saved.hold_at(now) is none)
  if has_run_out and not is_mine { return none }
  Claim {
    walker_id: hold.walker_id,
    walker: db.name_of(hold.walker_id),
    until: hold.until,
    is_mine,
    has_run_out,
  }
}

fn entries(db: State, viewer: Viewer, saved: Square) -> List<Entry> {
  saved.searches.map((walker_id, search) => Entry {
    walker_id,
    walker: db.name_of(walker_id),
    report: search.report,
    at: search.at,
    corrected: correction(search),
    sorting: search.sorting,
    sorter: search.sorting.map(it => db.name_of(it.sorter_id)),
    is_struck_out: search.is_struck_out,
    is_mine: walker_id == viewer.id,
  })
}

fn correction(search: Search) -> Correction? {
  Correction { at: try search.corrected_at, first_report: (try search.earlier.first()).report }
}

// The reports that a search's corrections have replaced, oldest first. They're only sent when
// someone asks, since they could make a board 21 times as large.
export query earlier_reports(
  user: User,
  db: State,
  field_id: Text,
  spot: Spot,
  walker_id: Text,
) -> List<SavedReport> {
  spec saved = db.saved_square(field_id, spot).searches.get(walker_id)
  claim succeeds == (user.role >= Role.walker.rank() and saved is not none)
  claim if succeeds { saved?.earlier == result }

  db.square_at(state.viewer(user), field_id, spot).searches.get(walker_id)?.earlier
    else fail calls.not_found("They haven't searched {spot.name()}.")
}
