// Who may see and do what. Queries read the survey through these functions, which take a Viewer.
// Mutations call square_changes.stet and field_changes.stet instead, where each change tests its
// caller with the two checks here, and gets its square from `square_to_change`.
part of state

// Someone who has been let in. Only this module can make one, so a query can't skip the check.
pub check Viewer { pub readonly id: Text, pub readonly is_organizer: Bool }

pub fn viewer(user: User) -> Viewer {
  claim succeeds == (user.role >= Role.walker.rank())
  claim if succeeds {
    result.id == user.id and result.is_organizer == (user.role >= Role.organizer.rank())
  }

  check_let_in(user.role)
  Viewer { id: user.id, is_organizer: user.role >= Role.organizer.rank() }
}

fn check_let_in(rank: Int) {
  if rank < Role.walker.rank() {
    fail calls.forbidden("An organizer has to let you in first.").with_code("waiting")
  }
}

fn check_organizer(rank: Int) {
  if rank < Role.organizer.rank() { fail calls.forbidden("Only an organizer can do that.") }
}

// Every field with its id, newest first.
pub fn State.all_fields(self, _viewer: Viewer) -> List<(Text, Field)> {
  @fields.all().reversed().to_list()
}

pub fn State.field(self, _viewer: Viewer, id: Str) -> Field { @find_field(id) }

fn State.find_field(self, id: Str) -> Field {
  @fields.get(id) else fail calls.not_found("That field isn't here. It may have been deleted.")
}

// It's blank if there's no such square.
pub fn State.square_at(self, _viewer: Viewer, field_id: Text, spot: Spot) -> Square {
  claim identical(result, @saved_square(field_id, spot))

  @square_or_blank(field_id, spot)
}

// Every square of a field, in reading order.
pub fn State.squares_of(self, _viewer: Viewer, field_id: Text) -> List<Plot> {
  claim succeeds == (@saved_field(field_id) is not none)
  claim if succeeds { @is_laid_out_as(field_id, result) }

  @find_field(field_id).grid
    .spots()
    .map(spot => Plot { spot, square: @square_or_blank(field_id, spot) })
}
