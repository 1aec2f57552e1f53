// Keeps each bay's chart in step with its evidence. Every change to a bay goes through `change`.
import server/saved_state { Tx }
import ./bay { Bay, name_taken }
import ./chart { Chart, History }
import ./roles { Action }
import ./state { State }

pub fn add_bay(edit state: State, tx: Tx, name: Str, take bay: Bay) {
  state.permit(tx.user_id, :set_up_bay)
  if state.bays.has(name) { fail name_taken() }
  state.charts.insert(name, Chart(bay.grid))
  state.bays.insert(name, bay)
}

// Makes an edit if the caller's role allows `action`, and redraws the chart in the same change.
pub fn change<R, E>(
  edit state: State,
  tx: Tx,
  bay: Str,
  action: Action,
  make_edit: fn(edit State) -> R fails E,
) -> R {
  state.permit(tx.user_id, action)
  chart = state.saved_chart(bay)
  outcome = make_edit(edit state)
  state.charts.put(bay, state.redraw(bay, chart, tx.now))
  outcome
}

// A `change` that needs nothing but the Bay.
pub fn change_layout<E>(
  edit state: State,
  tx: Tx,
  bay: Str,
  action: Action,
  make_edit: fn(edit Bay) fails E,
) {
  change(edit state, tx, bay, action, current => current.edit_bay(bay, make_edit))
}
