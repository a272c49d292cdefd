// The organizers' list of squares that are worth a second look.
import calls
import server/backend { Staff, Tx, User }
import ../share/grid { Spot }
import ../share/press { Press }
import ../share/survey { Focus }
import ./leads
import ./people
import ./roles { Role }
import ./state { State }

pub data SecondLook { spot: Spot, finds_around: Int }

export query list(
  staff: Staff,
  db: State,
  field_id: Text,
  asked: Focus? = none,
) -> List<SecondLook> {
  claim succeeds
    == (User.of_staff(staff).role >= Role.walker.rank() and db.saved_field(field_id) is not none)

  // It's the whole list, for this field, in the view that was asked for or else the field's own.
  claim if succeeds {
    db.saved_field(field_id) is some(saved) and {
      plots = db.squares_of(state.viewer(User.of_staff(staff)), field_id)
      ranked = leads.second_looks(plots, asked else saved.looking_for)
      result.size == ranked.size and every index, look in result {
        look.spot == ranked[index].spot and look.finds_around == ranked[index].finds_around
      }
    }
  }

  viewer = state.viewer(User.of_staff(staff))
  focus = asked else db.field(viewer, field_id).looking_for
  leads.second_looks(db.squares_of(viewer, field_id), focus)
    .map(lead => SecondLook { spot: lead.spot, finds_around: lead.finds_around })
}

// Claims a square on a walker's behalf.
export mutation hand_over(
  _: Staff,
  edit db: State,
  edit tx: Tx,
  field_id: Text,
  spot: Spot,
  walker_id: Text,
  _press: Press? = none,
) {
  if not (tx.members.get(walker_id) is some(member) and people.can_walk(member)) {
    fail calls.invalid("That person isn't one of the society's walkers.")
  }

  db.hold_square(tx, field_id, spot, walker_id)
}
