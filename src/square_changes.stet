// The changes that people make to squares. Each tests its caller, and says why if it refuses.
// rules.stet has the last word.
part of state

// Claims a square for the caller, or hands it to someone else.
pub fn State.hold_square(edit self, tx: Tx, field_id: Text, spot: Spot, walker_id: Text) {
  // The rules would all hold if every claim were refused, so this says exactly when one works.
  claim succeeds
    == (tx.role >= (if walker_id == tx.user_id { Role.walker } else { Role.organizer }).rank()
      and old @fields.row(field_id) is some(field)
      and field.is_open
      and field.grid.has(spot)
      and or_blank(old @squares.row(key_of(field_id, spot))).obstacle(walker_id, tx.now) is none)

  // Whatever else is allowed, nobody ends up holding a square that they've searched.
  claim if succeeds {
    @squares.row(key_of(field_id, spot)) is some(saved)
      and saved.hold?.walker_id == walker_id
      and not saved.searches.has(walker_id)
  }

  if walker_id != tx.user_id { check_organizer(tx.role) }
  var changed = @square_to_change(tx, field_id, spot)
  if not @find_field(field_id).is_open {
    fail calls.invalid("This field is closed, so its squares can't be claimed.")
  }

  if changed.obstacle(walker_id, tx.now) is some(obstacle) {
    fail calls.invalid(match obstacle {
      :left_out => "{spot.name()} has been left out of the survey."
      :searched_by_them =>
        "A second look at {spot.name()} has to be by someone who hasn't searched it."
      :held => "{@name_of(changed.hold?.walker_id else "")} already has {spot.name()}."
    })
  }

  changed.hold = Hold { walker_id, until: tx.now + square.hold_time }
  @squares.put(key_of(field_id, spot), changed)
}

// Naming the walker keeps a screen that's out of date from ending someone else's newer claim.
pub fn State.end_hold(edit self, tx: Tx, field_id: Text, spot: Spot, walker_id: Text) {
  if walker_id != tx.user_id { check_organizer(tx.role) }
  var changed = @square_to_change(tx, field_id, spot)
  if changed.hold?.walker_id != walker_id {
    fail calls.invalid("That claim on {spot.name()} has already ended.")
  }

  changed.hold = none
  @squares.put(key_of(field_id, spot), changed)
}

pub fn State.check_off(edit self, tx: Tx, field_id: Text, spot: Spot, report: Report) {
  // What's saved is what the walker reported.
  claim if succeeds {
    @squares.row(key_of(field_id, spot)) is some(saved)
      and saved.hold is none
      and saved.searches.get(tx.user_id) == Search { report, at: tx.now }
  }

  var changed = @square_to_change(tx, field_id, spot)
  if changed.searches.has(tx.user_id) {
    fail calls.invalid("You've already checked {spot.name()} off.")
  }

  if changed.hold?.walker_id != tx.user_id {
    fail calls.invalid("You don't hold {spot.name()}, so you can't check it off.")
  }

  changed.hold = none
  changed.searches[tx.user_id] = Search { report, at: tx.now }
  @squares.put(key_of(field_id, spot), changed)
}

// Changes the caller's own report, and returns it as it's saved.
pub fn State.correct_search(
  edit self,
  tx: Tx,
  field_id: Text,
  spot: Spot,
  change: Edit<Report>,
) -> Report {
  var changed = @square_to_change(tx, field_id, spot)
  search = changed.searches.get(tx.user_id)
    else fail calls.not_found("You haven't searched {spot.name()}.")
  if search.is_struck_out {
    fail calls.invalid("Your search has been struck out. Ask an organizer to restore it first.")
  }

  report = change.over(search.report)
  changed.searches[tx.user_id] = Search { ..search, report }
  @squares.put(key_of(field_id, spot), changed)
  report
}

pub fn State.set_struck_out(
  edit self,
  tx: Tx,
  field_id: Text,
  spot: Spot,
  walker_id: Text,
  seen: Seen<Report>,
  is_struck_out: Bool,
) {
  check_organizer(tx.role)
  var changed = @square_to_change(tx, field_id, spot)
  search = changed.searches.get(walker_id)
    else fail calls.not_found("They haven't searched {spot.name()}.")
  seen.check_unchanged(search.report)
  changed.searches[walker_id] = Search { ..search, is_struck_out }
  @squares.put(key_of(field_id, spot), changed)
}

fn State.square_to_change(self, tx: Tx, field_id: Text, spot: Spot) -> Square {
  check_let_in(tx.role)
  if not @find_field(field_id).grid.has(spot) {
    fail calls.not_found("This field has no square {spot.name()}.")
  }

  or_blank(@squares.get(key_of(field_id, spot)))
}
