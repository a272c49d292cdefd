// What the server saves. The survey's tables are private to this module, so everything else reads
// and changes them through its parts.
part access, rules

import calls
import server/backend { User }
import server/members
import server/saved_state { Tx }
import server/store
import ../share/grid { Grid, Spot }
import ../share/survey { FieldDetails }
import ./roles { Role }
import ./square { Square }

pub type UserName = Text
  where not it.is_blank() and it.char_count() <= 100, "Enter a name of up to 100 characters."

pub data Field { details: FieldDetails, grid: Grid, is_open: Bool = true }

pub type State {
  // By user id. Show these to others, and not email addresses.
  pub names: store.Table<Text, UserName> = store.Table(),
  fields: store.Table<Text, Field> = store.Table(),  // by id

  // By field id and spot. A square that nobody has touched has no row.
  squares: store.Table<(Text, Spot), Square> = store.Table(),
}

pub State is store.Tables

pub const database = saved_state.Database<State>.new()

// Users sign in with an email address that they've shown is theirs. Their session is in a cookie.
pub const store_options: saved_state.Options = saved_state.Options {
  members: members.Options {
    token_transport: :cookie,
    names: :confirmed_emails,
    // So that an organizer who leaves can be removed by another.
    top_role: Role.organizer.rank(),
  },
}
