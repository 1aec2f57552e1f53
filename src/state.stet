// The stored data, and the rules that every change to it has to pass.
import server/saved_state { Tx }
import server/store
import ./roles { Role }

pub type State {
  pub staff: store.Table<Text, Role> = store.Table(),  // by member id
}

pub State is store.Tables

pub const database = saved_state.Database<State>.new()

pub State is saved_state.Stored {
  keeps_members = true

  fn rules(before: State, after: State, edit tx: Tx) {
    State { staff } = after

    by_admin = staff.all_changes(before.staff, (_, _, _) => tx.role >= roles.admin_level)
    tx.guard_rule("only the administrator appoints staff", by_admin)
  }
}
