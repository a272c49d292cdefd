// The changes that people make to squares. Each tests its caller, and says why if it refuses.
// rules.stet has the last word. Its rules would all hold if every change were refused, so the
// claims here say exactly when each one works, and what it saves.
part of state

// Claims a square for the caller, or hands it to someone else.
pub fn State.hold_square(edit self, tx: Tx, field_id: Text, spot: Spot, walker_id: Text) {
  spec was = old @saved_square(field_id, spot)
  claim succeeds
    == (may_act_for(tx, walker_id)
      and old @has_square(field_id, spot)
      and old @saved_field(field_id)?.is_open == true
      and was.is_free_for(walker_id, tx.now))

  claim if succeeds {
    @replaces_square(old self, field_id, spot, Square {
      ..was,
      hold: Hold { walker_id, until: tx.now + 48h },
    })
  }

  // Whatever else is allowed, nobody ends up holding a square that they've searched.
  claim if succeeds {
    @squares.row(key_of(field_id, spot)) is some(saved)
      and saved.hold?.walker_id == walker_id
      and not saved.searches.has(walker_id)
  }

  if walker_id != tx.user_id { check_organizer(tx.role) }
  var changed = @square_to_change(tx, field_id, spot)
  if not @find_field(field_id).is_open {
    fail calls.invalid("This field is closed, so its squares can't be claimed.")
  }

  if changed.obstacle(walker_id, tx.now) is some(obstacle) {
    fail calls.invalid(match obstacle {
      :left_out => "{spot.name()} has been left out of the survey."
      :searched_by_them =>
        "A second look at {spot.name()} has to be by someone who hasn't searched it."
      :held => "{@name_of(changed.hold?.walker_id else "")} already has {spot.name()}."
    })
  }

  changed.hold = Hold { walker_id, until: tx.now + square.hold_time }
  @squares.put(key_of(field_id, spot), changed)
}

// Both lists are in reading order. A walker may already have a square that they were asked about,
// if it was handed to them meanwhile or they claimed it in another tab.
pub data LineOutcome { got: List<Spot>, already_had: List<Spot> }

// Claims for the caller those of the `named` squares that are in this line, need walking and are
// free for them.
pub fn State.hold_line(
  edit self,
  tx: Tx,
  field_id: Text,
  line: Line,
  named: [Spot],
) -> LineOutcome {
  claim succeeds
    == (tx.role >= Role.walker.rank()
      and old @saved_field(field_id) is some(saved)
      and saved.is_open
      and saved.grid.has_line(line))

  claim if succeeds {
    old @saved_field(field_id) is some(saved) and every spot: Spot {
      was = old @saved_square(field_id, spot)
      is_asked = old @has_square(field_id, spot) and line.has(spot) and named.has(spot)
      result.got.has(spot)
          == (is_asked
            and leads.needs_walking(was, saved.looking_for)
            and was.is_free_for(tx.user_id, tx.now))
        and result.already_had.has(spot)
          == (is_asked and was.hold_at(tx.now)?.walker_id == tx.user_id)
    }
  }

  // What they're told that they got is just what's saved.
  claim if succeeds { @adds_holds(old self, tx, field_id, result.got) }

  // No search changes in any field, nor what a square is called, nor a claim that's running.
  claim if succeeds {
    every id: Text {
      every spot: Spot {
        (was, now) = (old @saved_square(id, spot), @saved_square(id, spot))
        identical(now.searches, was.searches)
          and (every focus: Focus { now.ground(focus) == was.ground(focus) })
          and (was.hold_at(tx.now) is none or now.hold == was.hold)
      }
    }
  }

  check_let_in(tx.role)
  field = @find_field(field_id)
  if not field.grid.has_line(line) { fail calls.not_found("This field has no {line.name()}.") }
  if not field.is_open {
    fail calls.invalid("This field is closed, so you got none of {line.name()}.")
  }

  asked = field.grid.spots().filter(spot => line.has(spot) and named.has(spot))
  already_had = asked.filter(spot => {
    @square_or_blank(field_id, spot).hold_at(tx.now)?.walker_id == tx.user_id
  })

  got = asked.filter(spot => {
    saved = @square_or_blank(field_id, spot)
    leads.needs_walking(saved, field.looking_for) and saved.obstacle(tx.user_id, tx.now) is none
  })

  // No square comes twice, so each is still free when its turn comes.
  prove every later in 0..got.size {
    every earlier in 0..later { got[earlier].is_read_before(got[later]) }
  }

  for done, spot in got {
    invariant @adds_holds(old self, tx, field_id, got[..done])

    prove not got[..done].has(spot)
    prove identical(@saved_square(field_id, spot), old @saved_square(field_id, spot))

    @hold_square(tx, field_id, spot, tx.user_id)
  }

  LineOutcome { got, already_had }
}

// Naming the walker keeps a screen that's out of date from ending someone else's newer claim.
pub fn State.end_hold(edit self, tx: Tx, field_id: Text, spot: Spot, walker_id: Text) {
  spec was = old @saved_square(field_id, spot)
  claim succeeds
    == (may_act_for(tx, walker_id)
      and old @has_square(field_id, spot)
      and was.hold?.walker_id == walker_id)
  claim if succeeds {
    @replaces_square(old self, field_id, spot, Square { ..was, hold: none })
  }

  if walker_id != tx.user_id { check_organizer(tx.role) }
  var changed = @square_to_change(tx, field_id, spot)
  if changed.hold?.walker_id != walker_id {
    fail calls.invalid("That claim on {spot.name()} has already ended.")
  }

  changed.hold = none
  @squares.put(key_of(field_id, spot), changed)
}

pub fn State.check_off(edit self, tx: Tx, field_id: Text, spot: Spot, report: Report) {
  // It doesn't matter if the claim has run out, or the field has been closed.
  spec was = old @saved_square(field_id, spot)
  claim succeeds
    == (tx.role >= Role.walker.rank()
      and old @has_square(field_id, spot)
      and was.hold?.walker_id == tx.user_id)

  // What's saved is what the walker reported.
  claim if succeeds {
    @saves_search(old self, field_id, spot, tx.user_id, Search { report, at: tx.now }, hold: none)
  }

  var changed = @square_to_change(tx, field_id, spot)
  if changed.searches.has(tx.user_id) {
    fail calls.invalid("You've already checked {spot.name()} off.")
  }

  if changed.hold?.walker_id != tx.user_id {
    fail calls.invalid("You don't hold {spot.name()}, so you can't check it off.")
  }

  changed.hold = none
  changed.searches[tx.user_id] = Search { report, at: tx.now }
  @squares.put(key_of(field_id, spot), changed)
}

// Replaces the caller's own report, keeping the old one, and returns it as it's saved.
pub fn State.correct_search(
  edit self,
  tx: Tx,
  field_id: Text,
  spot: Spot,
  change: Edit<Report>,
) -> Report {
  spec was = old @saved_square(field_id, spot)
  claim succeeds
    == (tx.role >= Role.walker.rank()
      and old @has_square(field_id, spot)
      and was.searches.get(tx.user_id) is some(own)
      and not own.is_struck_out
      and change.over(own.report) returns typed
      and typed.finds >= own.tray().counts().total()
      and (typed == own.report or own.earlier.size < 20))

  claim if succeeds {
    was.searches.get(tx.user_id) is some(own)
      and change.over(own.report) returns typed
      and result == typed
      and @saves_search(
        old self,
        field_id,
        spot,
        tx.user_id,
        if typed == own.report {
          own
        } else {
          Search { ..own, report: typed, earlier: own.reports(), corrected_at: tx.now }
        },
        hold: was.hold,
      )
  }

  var changed = @square_to_change(tx, field_id, spot)
  edit search = changed.searches.get(tx.user_id)
    else fail calls.not_found("You haven't searched {spot.name()}.")
  if search.is_struck_out {
    fail calls.invalid("Your search has been struck out. Ask an organizer to restore it first.")
  }

  report = change.over(search.report)
  if report == search.report { return report }
  if search.earlier.size >= square.max_corrections {
    fail calls.invalid(
      "This search has been corrected {square.max_corrections} times, which is the most allowed."
    )
  }

  sorted = search.tray().counts().total()
  if report.finds < sorted {
    fail calls.invalid(
      "{sorted.with_noun("find has", "finds have")} been sorted, so the count can't be lower. Ask an organizer to change the sorting."
    )
  }

  search.earlier = search.reports()
  search.report = report
  search.corrected_at = tx.now
  @squares.put(key_of(field_id, spot), changed)
  report
}

pub fn State.set_struck_out(
  edit self,
  tx: Tx,
  field_id: Text,
  spot: Spot,
  walker_id: Text,
  seen: Seen<Report>,
  is_struck_out: Bool,
) {
  spec was = old @saved_square(field_id, spot)
  claim succeeds
    == (tx.role >= Role.organizer.rank()
      and old @has_square(field_id, spot)
      and was.searches.get(walker_id)?.report == seen.value)

  claim if succeeds {
    was.searches.get(walker_id) is some(theirs)
      and @saves_search(
        old self,
        field_id,
        spot,
        walker_id,
        Search { ..theirs, is_struck_out },
        hold: was.hold,
      )
  }

  check_organizer(tx.role)
  var changed = @square_to_change(tx, field_id, spot)
  edit search = changed.searches.get(walker_id)
    else fail calls.not_found("They haven't searched {spot.name()}.")
  seen.check_unchanged(search.report)
  search.is_struck_out = is_struck_out
  @squares.put(key_of(field_id, spot), changed)
}

// Replaces the sorting of a search's finds. It doesn't matter if the field has been closed.
pub fn State.sort_search(
  edit self,
  tx: Tx,
  field_id: Text,
  spot: Spot,
  walker_id: Text,
  seen: Seen<Tray>,
  counts: Counts,
) {
  spec was = old @saved_square(field_id, spot)
  claim succeeds
    == (tx.role >= Role.organizer.rank()
      and old @has_square(field_id, spot)
      and was.searches.get(walker_id) is some(theirs)
      and not theirs.is_struck_out
      and seen.value == Tray { finds: theirs.report.finds, sorting: theirs.sorting }
      and counts.prehistoric + counts.roman + counts.medieval + counts.later + counts.undatable
        <= theirs.report.finds)

  claim if succeeds {
    was.searches.get(walker_id) is some(theirs)
      and @saves_search(
        old self,
        field_id,
        spot,
        walker_id,
        Search { ..theirs, sorting: Sorting { counts, sorter_id: tx.user_id, at: tx.now } },
        hold: was.hold,
      )
  }

  // Nobody who looks at all finds can tell. This has all that a square is ranked by, too.
  claim if succeeds {
    @saved_square(field_id, spot).ground(:all_finds) == was.ground(:all_finds)
  }

  check_organizer(tx.role)
  var changed = @square_to_change(tx, field_id, spot)
  edit search = changed.searches.get(walker_id)
    else fail calls.not_found("They haven't searched {spot.name()}.")
  if search.is_struck_out {
    fail calls.invalid("This search has been struck out. Restore it before you sort it.")
  }

  finds = search.report.finds.with_noun("find", "finds")
  seen.check_unchanged(
    search.tray(),
    "Not saved, since this search was corrected or sorted after you opened the form. It has {finds}.",
  )
  if counts.total() > search.report.finds {
    fail calls.invalid("That adds up to {counts.total()}, but this search has {finds}.")
  }

  search.sorting = Sorting { counts, sorter_id: tx.user_id, at: tx.now }
  @squares.put(key_of(field_id, spot), changed)
}

// Refuses a newcomer, and a square that the field doesn't have.
fn State.square_to_change(self, tx: Tx, field_id: Text, spot: Spot) -> Square {
  check_let_in(tx.role)
  if not @find_field(field_id).grid.has(spot) {
    fail calls.not_found("This field has no square {spot.name()}.")
  }

  @square_or_blank(field_id, spot)
}

spec fn may_act_for(tx: Tx, walker_id: Text) -> Bool {
  tx.role >= (if walker_id == tx.user_id { Role.walker } else { Role.organizer }).rank()
}

// Whether this is `before` with these squares held by the caller from now, and nothing else
// changed.
spec fn State.adds_holds(self, before: State, tx: Tx, field_id: Text, spots: [Spot]) -> Bool {
  identical(self, State { ..before, squares: @squares }) and every key: SquareKey {
    if key.0 == field_id and spots.has(spot_of(key)) {
      @squares.row(key) is some(now) and identical(now, Square {
        ..before.saved_square(field_id, spot_of(key)),
        hold: Hold { walker_id: tx.user_id, until: tx.now + 48h },
      })
    } else {
      identical(@squares.row(key), before.squares.row(key))
    }
  }
}

// Whether this is `before` with one walker's search of a square saved, and that square's hold as
// given.
spec fn State.saves_search(
  self,
  before: State,
  field_id: Text,
  spot: Spot,
  walker_id: Text,
  search: Search,
  hold: Hold?,
) -> Bool {
  (was, now) = (before.saved_square(field_id, spot), @saved_square(field_id, spot))
  now.searches.get(walker_id) == search
    and (every other: Text {
      other == walker_id or now.searches.get(other) == was.searches.get(other)
    })
    and now.hold == hold
    and now.is_left_out == was.is_left_out
    and @replaces_square(before, field_id, spot, now)
}
