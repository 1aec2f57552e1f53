// These run after every change, whichever route or job made it. If one is broken, nothing is saved.
part of state

pub State is saved_state.Stored {
  keeps_members = true

  fn rules(before: State, after: State, edit tx: Tx) {
    State { staff, bays, charts: _, samples, reviews: _ } = after

    by_admin = staff.all_changes(before.staff, (_, _, _) => tx.role >= roles.admin_level)
    tx.guard_rule("only the administrator appoints staff", by_admin)

    keeps_shape =
      bays.all_changes(before.bays, (_, was, now) => was is none or was?.grid == now?.grid)
    tx.guard_rule("a bay keeps its shape", keeps_shape)

    role = before.staff.get(tx.user_id)
    by_laboratory = samples.all_changes(before.samples, (_, _, _) => role == :laboratory)
    tx.guard_rule("only the laboratory enters or voids a count", by_laboratory)

    counts_kept =
      samples.all_changes(before.samples, (_, was, now) => is_entry_or_voiding(was, now))
    tx.guard_rule("no count is altered or removed", counts_kept)
  }
}

fn is_entry_or_voiding(was: Sample?, now: Sample?) -> Bool {
  earlier = was else return true
  earlier.voided is none and now is some(later) and Sample { ..later, voided: none } == earlier
}
