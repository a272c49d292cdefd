// Proves that a newcomer who is waiting to be let in learns nothing from the survey's queries, not
// even from how they're refused. Nothing calls this code. Add a case to Query for each new one.
import calls { CallError }
import server/backend { Now, User }
import ../share/grid { Spot }
import ../share/survey { Focus }
import ./board
import ./fields
import ./offers
import ./roles { Role }
import ./state { State }

pub type Query =
  | list_fields
  | board_of(field_id: Text, focus: Focus?)
  | offers_in(field_id: Text)
  | earlier_reports(field_id: Text, spot: Spot, walker_id: Text)

// Each query is refused, and in the same way whatever has been saved.
pub fn tells_newcomer_nothing(user: User, now: Now, asked: Query, one: State, other: State) -> Bool
    fails nothing {
  claim result

  if user.role >= Role.walker.rank() { return true }
  refused = refusal(user, one, now, asked)
  refused is not none and refused == refusal(user, other, now, asked)
}

fn refusal(user: User, db: State, now: Now, asked: Query) -> CallError? {
  ask(user, db, now, asked) catch failure {
    return match failure {
      CallError(refused) => refused
      else => none
    }
  }

  none
}

fn ask(user: User, db: State, now: Now, asked: Query) {
  match asked {
    :list_fields => _ = fields.list(user, db, now)
    :board_of(field_id, focus) => _ = board.of_field(user, db, now, field_id, focus)
    :offers_in(field_id) => _ = offers.list(user, db, now, field_id)
    :earlier_reports(field_id, spot, walker_id) =>
      _ = board.earlier_reports(user, db, field_id, spot, walker_id)
  }
}
