// The changes that organizers make to fields. Each tests its caller, and says why if it refuses.
part of state

pub fn State.add_field(edit self, edit tx: Tx, details: FieldDetails, layout: Grid) -> Text {
  claim succeeds == (old tx.role >= Role.organizer.rank())
  claim if succeeds {
    old @saved_field(result) is none and @replaces_field(old self, result, Field {
      details,
      grid: layout,
      is_open: true,
      looking_for: :all_finds,
    })
  }

  check_organizer(tx.role)
  id = tx.new_id()
  @fields.insert(id, Field { details, grid: layout })
  id
}

// Returns the details as they're saved.
pub fn State.describe_field(
  edit self,
  tx: Tx,
  id: Text,
  change: Edit<FieldDetails>,
) -> FieldDetails {
  claim succeeds
    == (tx.role >= Role.organizer.rank()
      and old @saved_field(id) is some(was)
      and change.over(was.details) returns _)
  claim if succeeds {
    old @saved_field(id) is some(was)
      and change.over(was.details) returns typed
      and result == typed
      and @replaces_field(old self, id, Field { ..was, details: typed })
  }

  check_organizer(tx.role)
  field = @find_field(id)
  details = change.over(field.details)
  @fields.put(id, Field { ..field, details })
  details
}

pub fn State.set_open(edit self, tx: Tx, id: Text, is_open: Bool) {
  claim succeeds == (tx.role >= Role.organizer.rank() and old @saved_field(id) is not none)
  claim if succeeds {
    old @saved_field(id) is some(was) and @replaces_field(old self, id, Field { ..was, is_open })
  }

  check_organizer(tx.role)
  @fields.put(id, Field { ..@find_field(id), is_open })
}

pub fn State.set_looking_for(edit self, tx: Tx, id: Text, looking_for: Focus) {
  claim succeeds == (tx.role >= Role.organizer.rank() and old @saved_field(id) is not none)
  claim if succeeds {
    old @saved_field(id) is some(was)
      and @replaces_field(old self, id, Field { ..was, looking_for })
  }

  check_organizer(tx.role)
  @fields.put(id, Field { ..@find_field(id), looking_for })
}

pub fn State.set_left_out(edit self, tx: Tx, field_id: Text, spot: Spot, is_left_out: Bool) {
  spec was = old @saved_square(field_id, spot)
  spec is_in_use = not was.searches.is_empty() or (was.hold is some(hold) and tx.now < hold.until)
  claim succeeds
    == (tx.role >= Role.organizer.rank()
      and old @has_square(field_id, spot)
      and not (is_left_out and is_in_use))
  claim if succeeds {
    @replaces_square(
      old self,
      field_id,
      spot,
      if was.is_left_out == is_left_out { was } else { Square { is_left_out } },
    )
  }

  check_organizer(tx.role)
  saved = @square_to_change(tx, field_id, spot)
  if saved.is_left_out == is_left_out { return }
  if not saved.searches.is_empty() {
    fail calls.invalid("{spot.name()} has been searched, so it can't be left out.")
  }

  if saved.hold_at(tx.now) is some(hold) {
    fail calls.invalid("{@name_of(hold.walker_id)} has {spot.name()}, so it can't be left out.")
  }

  @squares.put(key_of(field_id, spot), Square { is_left_out })
}

pub fn State.delete_field(edit self, tx: Tx, id: Text) {
  spec is_unsearched = every spot: Spot { old @saved_square(id, spot).searches.is_empty() }
  spec is_unheld = every spot: Spot {
    old @saved_square(id, spot).hold is not some(hold) or tx.now >= hold.until
  }

  claim succeeds == (tx.role >= Role.organizer.rank() and is_unsearched and is_unheld)
  claim if succeeds {
    @saved_field(id) is none and @fields.differs_only_at(old @fields, id)
  }

  // Nobody loses a claim in another field.
  claim every key: SquareKey {
    key.0 == id or identical(@squares.row(key), old @squares.row(key))
  }

  check_organizer(tx.role)
  rows = @squares.all().under(id).to_list()
  if rows.first_where(((_, saved)) => not saved.searches.is_empty()) is some((key, _)) {
    prove not @saved_square(id, spot_of(key)).searches.is_empty()
    fail calls.invalid("This field has been searched, so it can't be deleted. Close it instead.")
  }

  for (key, saved) in rows {
    hold = saved.hold_at(tx.now) else continue
    prove @saved_square(id, spot_of(key)).hold == hold
    fail calls.invalid(
      "{@name_of(hold.walker_id)} has {spot_of(key).name()}, so this field can't be deleted."
    )
  }

  _ = @squares.remove_range(:under(id))
  @fields.remove(id)
}

// Whether this is `before` with one field added or replaced, and nothing else changed.
spec fn State.replaces_field(self, before: State, id: Text, field: Field) -> Bool {
  @saved_field(id) == field
    and @fields.differs_only_at(before.fields, id)
    and identical(self, State { ..before, fields: @fields })
}
