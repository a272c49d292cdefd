// The few squares that the app suggests to a walker.
import server/backend { Now, User }
import ../share/grid { Spot }
import ../share/survey { Ground }
import ./leads
import ./square { Plot }
import ./state { State }

const most_second_looks = 3
const most_first_looks = 2

pub data Offer { key spot: Spot, ground: Ground, finds_around: Int }

// The second looks come first. A closed field has no offers.
export query list(user: User, db: State, now: Now, field_id: Text) -> List<Offer> {
  viewer = state.viewer(user)
  if not db.field(viewer, field_id).is_open { return [] }
  offers_for(db.squares_of(viewer, field_id), viewer.id, now)
}

fn offers_for(field: [Plot], walker_id: Str, now: Moment) -> List<Offer> {
  // Nobody is offered a square that they've searched, or one that someone holds.
  claim every offer in result {
    any plot in field {
      plot.spot == offer.spot
        and not plot.square.searches.has(walker_id)
        and plot.square.hold_at(now) is none
    }
  }

  var second = leads.open_to(leads.second_looks(field), walker_id, now)
  var first = leads.open_to(leads.first_looks(field), walker_id, now)
  second.truncate(most_second_looks)
  first.truncate(most_first_looks)
  chosen = second + first
  prove every lead in chosen {
    lead.is_from(field)
      and not lead.square.searches.has(walker_id)
      and lead.square.hold_at(now) is none
  }

  chosen.map(lead => Offer {
    spot: lead.spot,
    ground: lead.square.ground(),
    finds_around: lead.finds_around,
  })
}
