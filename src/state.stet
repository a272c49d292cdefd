// What the server saves. The survey's tables are private to this module, so everything else reads
// and changes them through its parts.
part access, field_changes, rules, square_changes

import calls { Edit, Seen }
import unicode
import server/backend { User }
import server/members
import server/saved_state { Tx }
import server/store
import ../share/grid { Column, Grid, Line, Row, Spot }
import ../share/periods { Counts, Sorting, Tray }
import ../share/survey { FieldDetails, Focus, Report, SavedReport }
import ./leads
import ./roles { Role }
import ./square { Hold, Plot, Search, Square }

pub type UserName = Text
  where not it.is_blank() and it.char_count() <= 100, "Enter a name of up to 100 characters."

pub data Field {
  details: FieldDetails,
  grid: Grid,
  is_open: Bool = true,
  looking_for: Focus = :all_finds,
}

// A field's id comes first, so that its squares are next to each other.
type SquareKey = (Text, Row, Column)

fn key_of(field_id: Text, spot: Spot) -> SquareKey {
  // No two squares share a key.
  claim result.0 == field_id and spot_of(result) == spot

  (field_id, spot.row, spot.column)
}

fn spot_of(key: SquareKey) -> Spot { Spot { row: key.1, column: key.2 } }

pub type State {
  // By user id. Show these to others, and not email addresses.
  pub names: store.Table<Text, UserName> = store.Table(),

  // The id of whoever sent an invitee's latest link, by the invitee's id, until they accept. An
  // invitation from before senders were kept has no row.
  pub invited_by: store.Table<Text, Text> = store.Table(),
  fields: store.Table<Text, Field> = store.Table(),  // by id

  // A square that nobody has touched has no row.
  squares: store.Table<SquareKey, Square> = store.Table(),
}

pub State is store.Tables

pub fn State.name_of(self, user_id: Str) -> Text { @names.get(user_id) else "" }

// It's blank if it has no row. This tests neither the caller nor that the field has such a square.
fn State.square_or_blank(self, field_id: Text, spot: Spot) -> Square {
  @squares.get(key_of(field_id, spot)) else Square {}
}

// ## For claims
// These never run, so they don't let other modules read the tables.

pub spec fn State.saved_field(self, id: Text) -> Field? { @fields.row(id) }

pub spec fn State.has_square(self, field_id: Text, spot: Spot) -> Bool {
  @saved_field(field_id) is some(field)
    and spot.row < field.grid.rows
    and spot.column < field.grid.columns
}

pub spec fn State.saved_square(self, field_id: Text, spot: Spot) -> Square {
  @squares.row(key_of(field_id, spot)) else Square {}
}

// Whether `plots` has every spot of this field once, in reading order, each with its own square.
pub spec fn State.is_laid_out_as(self, field_id: Text, plots: [Plot]) -> Bool {
  square.is_in_reading_order(plots)
    and (every spot: Spot {
      @has_square(field_id, spot) == (any plot in plots { plot.spot == spot })
    })
    and (every plot in plots { identical(plot.square, @saved_square(field_id, plot.spot)) })
}

// Whether this is `before` with one square replaced by `square`, and nothing else changed.
pub spec fn State.replaces_square(
  self,
  before: State,
  field_id: Text,
  spot: Spot,
  square: Square,
) -> Bool {
  identical(@saved_square(field_id, spot), square)
    and @squares.differs_only_at(before.squares, key_of(field_id, spot))
    and identical(self, State { ..before, squares: @squares })
}

// ## The store

pub const database = saved_state.Database<State>.new()

// Users sign in with an email address that they've shown is theirs. Their session is in a cookie.
pub const store_options: saved_state.Options = saved_state.Options {
  members: members.Options {
    token_transport: :cookie,
    names: :confirmed_emails,
    // So that an organizer who leaves can be removed by another.
    top_role: Role.organizer.rank(),
  },
}
