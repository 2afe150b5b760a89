// What only a manager may change.
part of state

// These four are only checked, since a proof can't tell a caller's role from its type.
inline fn check_roles(before: State, after: State, by: Person, edit tx: Tx) {
  tx.guard_rule(
    "only a manager changes a dish",
    by.is_manager
      or (keeps_dishes(before, after)
        and all_pan_edits(before, after, (was, pan) => pan.dish == was.dish)),
  )

  tx.guard_rule(
    "only a manager changes a lunch",
    by.is_manager or (keeps_menus(before, after) and keeps_lunches(before, after)),
  )

  tx.guard_rule(
    "only a manager changes the usual headcount",
    by.is_manager or after.usual_diners == before.usual_diners,
  )

  tx.guard_rule(
    "only a manager stops or resumes a pan",
    by.is_manager or stops_or_resumes_none(before, after),
  )
}

inline fn keeps_dishes(before: State, after: State) -> Bool {
  after.dishes.all_changes(before.dishes, (_, _, _) => false)
}

inline fn keeps_lunches(before: State, after: State) -> Bool {
  after.lunches.all_changes(before.lunches, (_, _, _) => false)
}

inline fn keeps_menus(before: State, after: State) -> Bool {
  after.pans.all_changes(before.pans, (_, was, row) => was is not none and row is not none)
}
