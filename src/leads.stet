// Which squares are worth walking next, and in what order, counting the finds that are in `focus`.
import ../share/grid { Spot }
import ../share/survey { Focus }
import ./square { Plot, Square, is_in_reading_order }

// `finds_around` is the total of the finds in the squares that border this one.
pub data Lead { spot: Spot, square: Square, finds_around: Int }

fn Lead.new(plot: Plot, field: [Plot], focus: Focus) -> Lead {
  claim result.spot == plot.spot and identical(result.square, plot.square)
  claim result.finds_around == finds_bordering(plot.spot, field, focus)

  var finds_around = 0
  for other in field {
    if other.spot.borders(plot.spot) { finds_around += other.square.finds(focus) }
  }

  Lead { spot: plot.spot, square: plot.square, finds_around }
}

spec fn finds_bordering(spot: Spot, field: [Plot], focus: Focus) -> Int {
  field.filter(other => other.spot.borders(spot)).sum(other => other.square.finds(focus))
}

pub spec fn Lead.is_from(self, field: [Plot]) -> Bool {
  any plot in field { plot.spot == @spot and identical(plot.square, @square) }
}

spec fn lists(leads: [Lead], plot: Plot) -> Bool {
  any lead in leads {
    lead.spot == plot.spot and identical(lead.square, plot.square)
  }
}

// More finds around a square put it first, and a tie goes by reading order.
spec fn Lead.outranks(self, other: Lead) -> Bool {
  @finds_around > other.finds_around
    or (@finds_around == other.finds_around and @spot.is_read_before(other.spot))
}

spec fn is_ranked(leads: [Lead]) -> Bool {
  every later in 0..leads.size {
    every earlier in 0..later { leads[earlier].outranks(leads[later]) }
  }
}

pub spec fn needs_second_look(square: Square, focus: Focus) -> Bool {
  square.status(focus) is :poorly_seen
    or (square.status(focus) is :productive | :not_sorted and square.clear_looks() == 0)
}

fn is_doubtful(square: Square, focus: Focus) -> Bool { square.status(focus) is :poorly_seen }

// It has finds, but there are probably more, since nobody has seen its soil clearly.
fn is_undercounted(square: Square, focus: Focus) -> Bool {
  square.status(focus) is :productive | :not_sorted and square.clear_looks() == 0
}

// Whether it's unwalked or worth a second look.
pub fn needs_walking(square: Square, focus: Focus) -> Bool {
  claim result == (square.status(focus) is :unwalked or needs_second_look(square, focus))

  // Nobody is sent to a square that two people have already seen clearly.
  claim if result { square.clear_looks() < 2 }

  square.status(focus) is :unwalked or is_doubtful(square, focus) or is_undercounted(square, focus)
}

// The squares that pass `is_wanted`, starting with those that have the most finds around them. Ties
// stay in the order of `field`.
fn ranked(field: [Plot], focus: Focus, is_wanted: fn(Square) -> Bool) -> List<Lead> {
  claim every lead in result { is_wanted(lead.square) and lead.is_from(field) }
  claim every plot in field {
    if is_wanted(plot.square) { lists(result, plot) }
  }

  claim if is_in_reading_order(field) { is_ranked(result) }

  var leads = field.filter(plot => is_wanted(plot.square)).map(plot => Lead(plot, field, focus))
  leads.sort_by(lead => -lead.finds_around)
  leads
}

// The organizer's list.
pub fn second_looks(field: [Plot], focus: Focus) -> List<Lead> {
  claim every lead in result { lead.is_from(field) }
  claim every lead in result {
    lead.finds_around == finds_bordering(lead.spot, field, focus)
  }

  // No square is missed, and nobody is sent back to one that's settled or unwalked.
  claim every plot in field {
    if needs_second_look(plot.square, focus) { lists(result, plot) }
  }

  claim every lead in result { needs_second_look(lead.square, focus) }

  // The doubtful ones come first, starting with those whose neighbors are the most productive.
  claim every later in 1..result.size {
    if result[later].square.status(focus) is :poorly_seen {
      result[later - 1].square.status(focus) is :poorly_seen
        and result[later - 1].finds_around >= result[later].finds_around
    }
  }

  // Both kinds go by the same ranking, which settles every tie.
  claim if is_in_reading_order(field) {
    every later in 0..result.size {
      every earlier in 0..later {
        (result[earlier].square.status(focus) is :poorly_seen)
            != (result[later].square.status(focus) is :poorly_seen)
          or result[earlier].outranks(result[later])
      }
    }
  }

  // No square is listed twice.
  claim if is_in_reading_order(field) {
    every later in 0..result.size {
      every earlier in 0..later { result[earlier].spot != result[later].spot }
    }
  }

  ranked(field, focus, square => is_doubtful(square, focus))
    + ranked(field, focus, square => is_undercounted(square, focus))
}

// The unwalked squares, starting with the most promising.
pub fn first_looks(field: [Plot], focus: Focus) -> List<Lead> {
  claim every lead in result {
    lead.is_from(field) and lead.square.status(focus) is :unwalked
  }

  claim every lead in result {
    lead.finds_around == finds_bordering(lead.spot, field, focus)
  }

  claim every plot in field {
    if plot.square.status(focus) is :unwalked { lists(result, plot) }
  }

  claim if is_in_reading_order(field) { is_ranked(result) }

  ranked(field, focus, square => square.status(focus) is :unwalked)
}

// The leads that this walker could claim now.
pub fn open_to(leads: [Lead], walker_id: Str, now: Moment) -> List<Lead> {
  claim identical(result, leads.filter(lead => lead.square.is_free_for(walker_id, now)))

  // Nobody is offered their own square, or one that someone holds.
  claim every lead in result {
    not lead.square.searches.has(walker_id) and lead.square.hold_at(now) is none
  }

  leads.filter(lead => lead.square.obstacle(walker_id, now) is none)
}
