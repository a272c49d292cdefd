// The few squares that the app suggests to a walker.
import server/backend { Now, User }
import ../share/grid { Spot }
import ../share/survey { Focus, Ground }
import ./leads
import ./leads { Lead }
import ./roles { Role }
import ./square { Plot }
import ./state { State }

const most_second_looks = 3
const most_first_looks = 2

pub data Offer { key spot: Spot, ground: Ground, finds_around: Int }

// The second looks come first. A closed field has no offers.
export query list(user: User, db: State, now: Now, field_id: Text) -> List<Offer> {
  claim succeeds == (user.role >= Role.walker.rank() and db.saved_field(field_id) is not none)

  // They're for this field, what it's looking for, this walker and this moment.
  claim if succeeds {
    if db.saved_field(field_id) is some(saved) and saved.is_open {
      result
        == offers_for(db.squares_of(state.viewer(user), field_id), saved.looking_for, user.id, now)
    } else {
      result.is_empty()
    }
  }

  // Nobody is offered a square that they'd be refused.
  claim if succeeds {
    every offer in result {
      db.has_square(field_id, offer.spot)
        and db.saved_square(field_id, offer.spot).is_free_for(user.id, now)
    }
  }

  viewer = state.viewer(user)
  field = db.field(viewer, field_id)
  if not field.is_open { return [] }
  offers_for(db.squares_of(viewer, field_id), field.looking_for, viewer.id, now)
}

fn offers_for(field: [Plot], focus: Focus, walker_id: Str, now: Moment) -> List<Offer> {
  spec best = best_free(leads.second_looks(field, focus), 3, walker_id, now)
    + best_free(leads.first_looks(field, focus), 2, walker_id, now)
  claim result.size == best.size
  claim every index, offer in result {
    offer.spot == best[index].spot
      and offer.ground == best[index].square.ground(focus)
      and offer.finds_around == best[index].finds_around
  }

  // Nobody is told that there's nothing for them while a square that they could take needs walking.
  claim every plot in field {
    if plot.square.is_free_for(walker_id, now)
        and (plot.square.status(focus) is :unwalked
          or leads.needs_second_look(plot.square, focus)) {
      not result.is_empty()
    }
  }

  // Nobody is offered a square that they've searched, or one that someone holds.
  claim every offer in result {
    any plot in field {
      plot.spot == offer.spot and plot.square.is_free_for(walker_id, now)
    }
  }

  var second = leads.open_to(leads.second_looks(field, focus), walker_id, now)
  var first = leads.open_to(leads.first_looks(field, focus), walker_id, now)
  second.truncate(most_second_looks)
  first.truncate(most_first_looks)
  chosen = second + first
  prove every lead in chosen {
    lead.is_from(field) and lead.square.is_free_for(walker_id, now)
  }

  chosen.map(lead => Offer {
    spot: lead.spot,
    ground: lead.square.ground(focus),
    finds_around: lead.finds_around,
  })
}

// The first `most` of the leads that are free for this walker.
spec fn best_free(ranked: [Lead], most: Int, walker_id: Str, now: Moment) -> [Lead] {
  free = ranked.filter(lead => lead.square.is_free_for(walker_id, now))
  free[..min(most, free.size)]
}
