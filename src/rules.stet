// The rules that every change has to follow, whichever mutation made it. If one is broken, nothing
// is saved. Each `proved require` has `stet prove` show that no mutation can break that rule.
//
// In each rule, `was` is something as it was before the change, and `changed` is how it is after.
// The rules repeat what the mutations test, on purpose, so that one slip isn't in both.
part of state

pub State is saved_state.Stored {
  keeps_members = true
  keeps_jobs = true
  staff_role = Role.organizer.rank()

  fn rules(before: State, after: State, edit tx: Tx) {
    // A new table won't compile until it's listed here, as a reminder to give it rules.
    State { names: _, invited_by: _, fields: _, squares: _ } = after

    // Accounts
    only_organizers_rename_others(before, after, edit tx)
    names_do_not_clash(before, after, edit tx)
    invitations_keep_their_senders(before, after, edit tx)
    senders_are_organizers(after, edit tx)

    // Fields
    only_organizers_change_fields(before, after, edit tx)
    grids_never_change(before, after, edit tx)

    // Squares. One proved rule has to stay here, since a function only passes its helpers' proofs
    // on to its callers, the mutations, if it has a `proved require` of its own.
    kept = tx.keeps_rule(
      "only someone who has been let in can change a square",
      all_square_changes(before, after, (_, _, _) => tx.role >= Role.walker.rank()),
    )
    proved require kept
    only_organizers_leave_out(before, after, edit tx)

    // Claims
    claims_are_not_taken_over(before, after, edit tx)
    held_squares_stay_in_survey(before, after, edit tx)
    claims_need_an_open_field(before, after, edit tx)
    claims_last_48_hours(before, after, edit tx)
    only_walkers_are_handed_squares(before, after, edit tx)

    // Searches
    only_holders_check_off(before, after, edit tx)
    searches_are_not_tampered_with(before, after, edit tx)
    searches_keep_their_times(before, after, edit tx)
    struck_out_searches_are_not_corrected(before, after, edit tx)
    reports_are_kept(before, after, edit tx)
    only_organizers_sort(before, after, edit tx)
  }

  // A release also tests these on the rows that it starts with.
  fn invariants(before: State, after: State, edit checks: saved_state.Checks) {
    State { fields, squares, .. } = after

    kept_inside = checks.keeps_rule(
      "a square lies inside its field",
      squares.all_changes(before.squares, (key, _, changed) => {
        changed is none or (fields.get(key.0) is some(field) and field.grid.has(spot_of(key)))
      }),
    )
    proved require kept_inside

    kept_tidy = checks.keeps_rule(
      "a deleted field leaves no squares behind",
      fields.all_changes(before.fields, (id, _, changed) => {
        changed is not none or squares.count_under(id) == 0
      }),
    )
    proved require kept_tidy
  }
}

fn is_by_organizer(tx: Tx) -> Bool { tx.role >= Role.organizer.rank() }

// ## Accounts

fn only_organizers_rename_others(before: State, after: State, edit tx: Tx) {
  is_own = after.names.all_changes(before.names, (member_id, _, _) => member_id == tx.user_id)
  tx.guard_rule("only an organizer can set someone else's name", is_own or is_by_organizer(tx))
}

// Rules can't see an account's old role, so this misses a newcomer who is let in under the name
// that they had.
fn names_do_not_clash(before: State, after: State, edit tx: Tx) {
  holds = after.names.all_changes(before.names, (member_id, _, changed) => {
    changed is not some(name) or not after.shares_name(tx.members, member_id, name)
  })

  tx.guard_rule("nobody in the society is given another's name", holds)
}

fn State.shares_name(self, everyone: members.Members, member_id: Str, name: Str) -> Bool {
  wanted = unicode.name_key(name)
  everyone.get(member_id) is some(member)
    and roles.is_in_society(member)
    and everyone.list().items.any(other => {
      other.id != member_id
        and roles.is_in_society(other)
        and unicode.name_key(@name_of(other.id)) == wanted
    })
}

fn invitations_keep_their_senders(before: State, after: State, edit tx: Tx) {
  holds = after.invited_by.all_changes(before.invited_by, (invitee_id, _, changed) => {
    if changed is some(sender_id) {
      sender_id == tx.user_id
    } else {
      tx.members.get(invitee_id)?.invited != true
    }
  })

  tx.guard_rule("an invitation is its sender's until it's accepted or withdrawn", holds)
}

// This reads every row, since disabling or demoting a sender changes none.
fn senders_are_organizers(after: State, edit tx: Tx) {
  holds = after.invited_by.all().values().all(sender_id => {
    tx.members.get(sender_id) is some(sender)
      and sender.role >= Role.organizer.rank()
      and not sender.disabled
  })

  tx.guard_rule(
    "an invitation lasts only while its sender is an organizer who isn't disabled",
    holds,
  )
}

// ## Fields

fn only_organizers_change_fields(before: State, after: State, edit tx: Tx) {
  kept = tx.keeps_rule(
    "only an organizer can add, change or delete a field",
    after.fields.all_changes(before.fields, (_, _, _) => is_by_organizer(tx)),
  )
  proved require kept
}

fn grids_never_change(before: State, after: State, edit tx: Tx) {
  kept = tx.keeps_rule(
    "a field's grid never changes",
    after.fields.all_changes(before.fields, (_, was, changed) => {
      was is none or changed is none or was?.grid == changed?.grid
    }),
  )
  proved require kept
}

// ## Squares

// Whether `rule(field_id, was, changed)` is true of each square that has changed. One that has no
// row counts as blank.
inline fn all_square_changes(
  before: State,
  after: State,
  rule: fn(Str, Square, Square) -> Bool,
) -> Bool {
  blank = Square {}
  after.squares.all_changes(before.squares, (key, was, changed) => {
    rule(key.0, was else blank, changed else blank)
  })
}

fn only_organizers_leave_out(before: State, after: State, edit tx: Tx) {
  kept = tx.keeps_rule(
    "only an organizer leaves a square out, or brings it back",
    all_square_changes(before, after, (_, was, changed) => {
      is_by_organizer(tx) or was.is_left_out == changed.is_left_out
    }),
  )
  proved require kept
}

// ## Claims

// Only its walker or an organizer ends a hold, and another can't replace it until it has run out.
fn claims_are_not_taken_over(before: State, after: State, edit tx: Tx) {
  kept = tx.keeps_rule(
    "nobody takes over a square that someone holds",
    all_square_changes(before, after, (_, was, changed) => {
      hold = was.hold else return true
      if changed.hold is none { return hold.walker_id == tx.user_id or is_by_organizer(tx) }
      changed.hold == hold or tx.now >= hold.until
    }),
  )
  proved require kept
}

fn held_squares_stay_in_survey(before: State, after: State, edit tx: Tx) {
  kept = tx.keeps_rule(
    "a square isn't taken out of the survey while someone holds it",
    all_square_changes(before, after, (field_id, was, changed) => {
      hold = was.hold else return true
      tx.now >= hold.until or (after.fields.has(field_id) and not changed.is_left_out)
    }),
  )
  proved require kept
}

fn claims_need_an_open_field(before: State, after: State, edit tx: Tx) {
  kept = tx.keeps_rule(
    "a square is claimed in an open field, by its walker or an organizer",
    all_square_changes(before, after, (field_id, was, changed) => {
      hold = new_hold(was, changed) else return true
      (hold.walker_id == tx.user_id or is_by_organizer(tx))
        and after.fields.get(field_id)?.is_open == true
    }),
  )
  proved require kept
}

// This doesn't use `hold_time`, so that a slip there breaks the rule.
fn claims_last_48_hours(before: State, after: State, edit tx: Tx) {
  kept = tx.keeps_rule(
    "a claim lasts 48 hours, however it's made",
    all_square_changes(before, after, (_, was, changed) => {
      new_hold(was, changed) is not some(hold) or hold.until == tx.now + 48h
    }),
  )
  proved require kept
}

fn only_walkers_are_handed_squares(before: State, after: State, edit tx: Tx) {
  kept = tx.keeps_rule(
    "a square is only handed to someone who has been let in and can sign in",
    all_square_changes(before, after, (_, was, changed) => {
      hold = new_hold(was, changed) else return true
      if hold.walker_id == tx.user_id { return true }
      member = tx.members.get(hold.walker_id) else return false
      member.role >= Role.walker.rank() and not (member.disabled or member.invited)
    }),
  )
  proved require kept
}

// The hold that a change has made or renewed, if it has.
fn new_hold(was: Square, changed: Square) -> Hold? {
  if changed.hold == was.hold { none } else { changed.hold }
}

// ## Searches

// Whether `rule(was, changed)` is true of each search that a changed square is left with. `was` is
// none for a new one.
inline fn all_searches(
  before: State,
  after: State,
  rule: fn(read Search?, Search) -> Bool,
) -> Bool {
  all_square_changes(before, after, (_, was, changed) => {
    changed.searches.all((walker_id, search) => rule(was.searches.get(walker_id), search))
  })
}

fn only_holders_check_off(before: State, after: State, edit tx: Tx) {
  kept = tx.keeps_rule(
    "only its holder checks a square off, and in their own name",
    all_square_changes(before, after, (_, was, changed) => changed.searches.all((walker_id, _) => {
      was.searches.has(walker_id) or (walker_id == tx.user_id and was.hold?.walker_id == tx.user_id)
    })),
  )
  proved require kept
}

fn searches_are_not_tampered_with(before: State, after: State, edit tx: Tx) {
  kept = tx.keeps_rule(
    "a search is never erased, is corrected only by its walker, and is struck out only by an organizer",
    all_square_changes(before, after, (_, was, changed) => {
      was.searches.all((walker_id, old_search) => {
        changed.searches.get(walker_id) is some(new_search)
          and (new_search.report == old_search.report or walker_id == tx.user_id)
          and (new_search.is_struck_out == old_search.is_struck_out or is_by_organizer(tx))
      })
    }),
  )
  proved require kept
}

fn searches_keep_their_times(before: State, after: State, edit tx: Tx) {
  kept = tx.keeps_rule(
    "a search keeps the time at which it was checked off",
    all_searches(before, after, (was, changed) => changed.at == (was?.at else tx.now)),
  )
  proved require kept
}

fn struck_out_searches_are_not_corrected(before: State, after: State, edit tx: Tx) {
  kept = tx.keeps_rule(
    "a search counts when it's made, and isn't corrected while it's struck out",
    all_searches(before, after, (was, changed) => {
      saved = was else return not changed.is_struck_out
      not saved.is_struck_out or changed.report == saved.report
    }),
  )
  proved require kept
}

// A search starts with one report, and all that can happen to its reports is that a different one
// is added at the end.
fn reports_are_kept(before: State, after: State, edit tx: Tx) {
  kept = tx.keeps_rule(
    "every report is kept as it was saved, with its time",
    all_searches(before, after, (was, changed) => {
      added = SavedReport { report: changed.report, at: tx.now }
      saved = was else return changed.reports() == [added]
      if changed.report == saved.report { return changed.reports() == saved.reports() }
      changed.reports() == saved.reports() + [added]
    }),
  )
  proved require kept
}

// A search starts unsorted. That no more is sorted than was found is part of the type Search.
fn only_organizers_sort(before: State, after: State, edit tx: Tx) {
  kept = tx.keeps_rule(
    "only an organizer sorts a search that counts, in their own name, and that changes nothing else",
    all_searches(before, after, (was, changed) => {
      saved = was else return changed.sorting is none
      if changed.sorting == saved.sorting { return true }
      is_by_organizer(tx)
        and changed.sorting is some(sorting)
        and sorting.sorter_id == tx.user_id
        and sorting.at == tx.now
        and not (saved.is_struck_out or changed.is_struck_out)
        and changed.report == saved.report
    }),
  )
  proved require kept
}
