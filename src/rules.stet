// These run after every change, whichever route or job made it. If one is broken, nothing is saved.
part of state

pub State is saved_state.Stored {
  keeps_members = true

  fn rules(before: State, after: State, edit tx: Tx) {
    State { staff, bays, charts: _ } = after

    by_admin = staff.all_changes(before.staff, (_, _, _) => tx.role >= roles.admin_level)
    tx.guard_rule("only the administrator appoints staff", by_admin)

    keeps_shape =
      bays.all_changes(before.bays, (_, was, now) => was is none or was?.grid == now?.grid)
    tx.guard_rule("a bay keeps its shape", keeps_shape)
  }
}
