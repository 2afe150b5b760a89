// The rules about headcounts.
part of state

inline fn check_headcounts(before: State, after: State, edit tx: Tx) {
  usual_never_cleared = tx.keeps_rule(
    "the usual headcount is never cleared",
    after.usual_diners is not none or before.usual_diners is none,
  )
  proved require usual_never_cleared

  usual_comes_first = tx.keeps_rule(
    "no lunch has a headcount until there's a usual one",
    after.lunches.all_changes(before.lunches, (_, was, lunch) => {
      after.usual_diners is not none or has_headcount(was) or not has_headcount(lunch)
    }),
  )
  proved require usual_comes_first

  headcount_only_replans = tx.keeps_rule(
    "setting a headcount changes no batch, correction or started job",
    keeps_headcounts(before, after)
      or all_pan_edits(before, after, (was, pan) => is_only_replanned(was, pan)),
  )
  proved require headcount_only_replans
}

fn has_headcount(lunch: Lunch?) -> Bool {
  lunch?.turnout.expected_diners is not none or lunch?.turnout.actual_diners is not none
}

// Lunches may be added or canceled, but none is edited.
inline fn keeps_headcounts(before: State, after: State) -> Bool {
  after.usual_diners == before.usual_diners
    and after.lunches.all_changes(before.lunches, (_, was, lunch) => was is none or lunch is none)
}
