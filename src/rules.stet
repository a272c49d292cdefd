// The rules that every change has to follow, whichever mutation made it. If one is broken, nothing
// is saved. Each `proved require` has `stet prove` show that no mutation can break that rule.
part of state

pub State is saved_state.Stored {
  keeps_members = true
  keeps_jobs = true
  staff_role = Role.organizer.rank()

  fn rules(before: State, after: State, edit tx: Tx) {
    State { names, invited_by, fields, squares } = after
    is_organizer = tx.role >= Role.organizer.rank()

    only_own_name = names.all_changes(before.names, (member_id, _, _) => member_id == tx.user_id)
    tx.guard_rule("only an organizer can set someone else's name", only_own_name or is_organizer)

    // Rules can't see an account's old role, so this misses a newcomer who is let in under the name
    // that they had.
    has_own_names = names.all_changes(before.names, (member_id, _, now) => {
      now is not some(name) or not after.shares_name(tx.members, member_id, name)
    })

    tx.guard_rule("nobody in the society is given another's name", has_own_names)

    has_true_senders = invited_by.all_changes(before.invited_by, (invitee_id, _, now) => {
      if now is some(sender_id) {
        sender_id == tx.user_id
      } else {
        tx.members.get(invitee_id)?.invited != true
      }
    })

    tx.guard_rule(
      "an invitation is its sender's until it's accepted or withdrawn",
      has_true_senders,
    )

    // This reads every row, since disabling or demoting a sender changes none.
    has_organizers = invited_by.all().values().all(sender_id => {
      tx.members.get(sender_id) is some(sender)
        and sender.role >= Role.organizer.rank()
        and not sender.disabled
    })

    tx.guard_rule(
      "an invitation lasts only while its sender is an organizer who isn't disabled",
      has_organizers,
    )

    kept_fields = tx.keeps_rule(
      "only an organizer can add, change or delete a field",
      fields.all_changes(before.fields, (_, _, _) => is_organizer),
    )
    proved require kept_fields

    kept_grids = tx.keeps_rule(
      "a field's grid never changes",
      fields.all_changes(before.fields, (_, was, now) => {
        was is none or now is none or was?.grid == now?.grid
      }),
    )
    proved require kept_grids

    kept_members = tx.keeps_rule(
      "only someone who has been let in can change a square",
      squares.all_changes(before.squares, (_, _, _) => tx.role >= Role.walker.rank()),
    )
    proved require kept_members

    kept_holds = tx.keeps_rule(
      "nobody takes over a square that someone holds",
      squares.all_changes(before.squares, (_, was, now) => {
        respects_hold(or_blank(was), or_blank(now), tx.user_id, is_organizer, tx.now)
      }),
    )
    proved require kept_holds

    kept_ground = tx.keeps_rule(
      "a square isn't taken out of the survey while someone holds it",
      squares.all_changes(before.squares, (key, was, now) => {
        hold = or_blank(was).hold else return true
        tx.now >= hold.until or (fields.has(key.0) and not or_blank(now).is_left_out)
      }),
    )
    proved require kept_ground

    kept_claims = tx.keeps_rule(
      "a square is claimed in an open field, by its walker or an organizer",
      squares.all_changes(before.squares, (key, was, now) => {
        hold = new_hold(or_blank(was), or_blank(now)) else return true
        (hold.walker_id == tx.user_id or is_organizer) and fields.get(key.0)?.is_open == true
      }),
    )
    proved require kept_claims

    // This doesn't use `hold_time`, so that a slip there breaks the rule.
    kept_terms = tx.keeps_rule(
      "a claim lasts 48 hours, however it's made",
      squares.all_changes(before.squares, (_, was, now) => {
        new_hold(or_blank(was), or_blank(now)) is not some(hold) or hold.until == tx.now + 48h
      }),
    )
    proved require kept_terms

    kept_hand_overs = tx.keeps_rule(
      "a square is only handed to someone who has been let in and can sign in",
      squares.all_changes(before.squares, (_, was, now) => {
        hold = new_hold(or_blank(was), or_blank(now)) else return true
        if hold.walker_id == tx.user_id { return true }
        member = tx.members.get(hold.walker_id) else return false
        member.role >= Role.walker.rank() and not (member.disabled or member.invited)
      }),
    )
    proved require kept_hand_overs

    kept_check_offs = tx.keeps_rule(
      "only its holder checks a square off, and in their own name",
      squares.all_changes(before.squares, (_, was, now) => {
        adds_only_holders_search(or_blank(was), or_blank(now), tx.user_id)
      }),
    )
    proved require kept_check_offs

    kept_searches = tx.keeps_rule(
      "a search is never erased, is corrected only by its walker, and is struck out only by an organizer",
      squares.all_changes(before.squares, (_, was, now) => {
        respects_searches(or_blank(was), or_blank(now), tx.user_id, is_organizer)
      }),
    )
    proved require kept_searches

    kept_times = tx.keeps_rule(
      "a search keeps the time at which it was checked off",
      squares.all_changes(before.squares, (_, was, now) => {
        has_true_times(or_blank(was), or_blank(now), tx.now)
      }),
    )
    proved require kept_times

    kept_strikes = tx.keeps_rule(
      "a search counts when it's made, and isn't corrected while it's struck out",
      squares.all_changes(before.squares, (_, was, now) => {
        respects_strikes(or_blank(was), or_blank(now))
      }),
    )
    proved require kept_strikes

    kept_reports = tx.keeps_rule(
      "every report is kept as it was saved, with its time",
      squares.all_changes(before.squares, (_, was, now) => {
        keeps_reports(or_blank(was), or_blank(now), tx.now)
      }),
    )
    proved require kept_reports

    kept_sortings = tx.keeps_rule(
      "only an organizer sorts a search that counts, in their own name, and that changes nothing else",
      squares.all_changes(before.squares, (_, was, now) => {
        respects_sortings(or_blank(was), or_blank(now), tx.user_id, is_organizer, tx.now)
      }),
    )
    proved require kept_sortings

    kept_outline = tx.keeps_rule(
      "only an organizer leaves a square out, or brings it back",
      squares.all_changes(before.squares, (_, was, now) => {
        is_organizer or or_blank(was).is_left_out == or_blank(now).is_left_out
      }),
    )
    proved require kept_outline
  }

  // A release also tests these on the rows that it starts with.
  fn invariants(before: State, after: State, edit checks: saved_state.Checks) {
    State { fields, squares, .. } = after

    kept_inside = checks.keeps_rule(
      "a square lies inside its field",
      squares.all_changes(before.squares, (key, _, now) => {
        now is none or (fields.get(key.0) is some(field) and field.grid.has(spot_of(key)))
      }),
    )
    proved require kept_inside

    kept_tidy = checks.keeps_rule(
      "a deleted field leaves no squares behind",
      fields.all_changes(before.fields, (id, _, now) => {
        now is not none or squares.count_under(id) == 0
      }),
    )
    proved require kept_tidy
  }
}

fn State.shares_name(self, everyone: members.Members, member_id: Str, name: Str) -> Bool {
  wanted = unicode.name_key(name)
  everyone.get(member_id) is some(member)
    and roles.is_in_society(member)
    and everyone.list().items.any(other => {
      other.id != member_id
        and roles.is_in_society(other)
        and unicode.name_key(@name_of(other.id)) == wanted
    })
}

// The hold that a change has made or renewed, if it has.
fn new_hold(was: Square, now: Square) -> Hold? {
  if now.hold == was.hold { none } else { now.hold }
}

// Only its walker or an organizer ends a hold, and another can't replace it until it has run out.
fn respects_hold(was: Square, now: Square, user_id: Str, is_organizer: Bool, time: Moment) -> Bool {
  hold = was.hold else return true
  if now.hold is none { return hold.walker_id == user_id or is_organizer }
  now.hold == hold or time >= hold.until
}

fn adds_only_holders_search(was: Square, now: Square, user_id: Str) -> Bool {
  now.searches.all((walker_id, _) => {
    was.searches.has(walker_id) or (walker_id == user_id and was.hold?.walker_id == user_id)
  })
}

fn respects_searches(was: Square, now: Square, user_id: Str, is_organizer: Bool) -> Bool {
  was.searches.all((walker_id, earlier) => {
    now.searches.get(walker_id) is some(later)
      and (later.report == earlier.report or walker_id == user_id)
      and (later.is_struck_out == earlier.is_struck_out or is_organizer)
  })
}

fn has_true_times(was: Square, now: Square, time: Moment) -> Bool {
  now.searches.all((walker_id, search) => search.at == (was.searches.get(walker_id)?.at else time))
}

fn respects_strikes(was: Square, now: Square) -> Bool {
  now.searches.all((walker_id, later) => match was.searches.get(walker_id) {
    some(earlier) => not earlier.is_struck_out or later.report == earlier.report
    none => not later.is_struck_out
  })
}

// A search starts with one report, and all that can happen to its reports is that a different one
// is added at the end.
fn keeps_reports(was: Square, now: Square, time: Moment) -> Bool {
  now.searches.all((walker_id, search) => {
    added = SavedReport { report: search.report, at: time }
    saved = was.searches.get(walker_id) else return search.reports() == [added]
    if search.report == saved.report { return search.reports() == saved.reports() }
    search.reports() == saved.reports() + [added]
  })
}

// A search starts unsorted. That no more is sorted than was found is part of the type Search.
fn respects_sortings(
  was: Square,
  now: Square,
  user_id: Str,
  is_organizer: Bool,
  time: Moment,
) -> Bool {
  now.searches.all((walker_id, search) => {
    saved = was.searches.get(walker_id) else return search.sorting is none
    if search.sorting == saved.sorting { return true }
    is_organizer
      and search.sorting is some(sorting)
      and sorting.sorter_id == user_id
      and sorting.at == time
      and not (saved.is_struck_out or search.is_struck_out)
      and search.report == saved.report
  })
}
