// The changes that organizers make to fields. Each tests its caller, and says why if it refuses.
part of state

pub fn State.add_field(edit self, edit tx: Tx, details: FieldDetails, layout: Grid) -> Text {
  check_organizer(tx.role)
  id = tx.new_id()
  @fields.insert(id, Field { details, grid: layout })
  id
}

// Returns the details as they're saved.
pub fn State.describe_field(
  edit self,
  tx: Tx,
  id: Text,
  change: Edit<FieldDetails>,
) -> FieldDetails {
  check_organizer(tx.role)
  field = @find_field(id)
  details = change.over(field.details)
  @fields.put(id, Field { ..field, details })
  details
}

pub fn State.set_open(edit self, tx: Tx, id: Text, is_open: Bool) {
  check_organizer(tx.role)
  @fields.put(id, Field { ..@find_field(id), is_open })
}

pub fn State.set_left_out(edit self, tx: Tx, field_id: Text, spot: Spot, is_left_out: Bool) {
  check_organizer(tx.role)
  saved = @square_to_change(tx, field_id, spot)
  if saved.is_left_out == is_left_out { return }
  if not saved.searches.is_empty() {
    fail calls.invalid("{spot.name()} has been searched, so it can't be left out.")
  }

  if saved.hold_at(tx.now) is some(hold) {
    fail calls.invalid("{@name_of(hold.walker_id)} has {spot.name()}, so it can't be left out.")
  }

  @squares.put(key_of(field_id, spot), Square { is_left_out })
}

pub fn State.delete_field(edit self, tx: Tx, id: Text) {
  check_organizer(tx.role)
  keys = @squares.keys_in(:under(id))
  for done, key in keys {
    invariant @squares.count_in(:under(id)) == keys.size - done
    invariant every later in done..keys.size { @squares.row(keys[later]) is not none }

    if not or_blank(@squares.get(key)).searches.is_empty() {
      fail calls.invalid("This field has been searched, so it can't be deleted. Close it instead.")
    }

    @squares.remove(key)
  }

  @fields.remove(id)
}
