// The rules that every change has to follow, whichever mutation made it. If one is broken, nothing
// is saved. Each `proved require` has `stet prove` show that no mutation can break that rule.
part of state

pub State is saved_state.Stored {
  keeps_members = true
  keeps_jobs = true
  staff_role = Role.organizer.rank()

  fn rules(before: State, after: State, edit tx: Tx) {
    State { names, fields } = after
    is_organizer = tx.role >= Role.organizer.rank()

    only_own_name = names.all_changes(before.names, (member_id, _, _) => member_id == tx.user_id)
    tx.guard_rule("only an organizer can set someone else's name", only_own_name or is_organizer)

    kept_fields = tx.keeps_rule(
      "only an organizer can add, change or delete a field",
      fields.all_changes(before.fields, (_, _, _) => is_organizer),
    )
    proved require kept_fields

    kept_grids = tx.keeps_rule(
      "a field's grid never changes",
      fields.all_changes(before.fields, (_, was, now) => {
        was is none or now is none or was?.grid == now?.grid
      }),
    )
    proved require kept_grids
  }
}
