// Declaring, ending and withdrawing an emergency.
import error
import /src/alarm { replace_alarm }
import /src/bay { bay_full }
import /src/emergency { Emergency, Ending, Terms, Withdrawal, max_declared_at_once }
import /src/roles { Stamp }
import /src/state { State }
import ./dates { is_credible }

pub fn declare(edit state: State, bay: Str, id: Str, terms: Terms, declared: Stamp) {
  is_in_water = state.bay(bay).grid.has_water_at(terms.at)
  error.check(is_in_water, "an emergency has to be in water", code: "not_in_water")
  error.check(
    is_credible(terms.began_at, declared),
    "it can't begin in the future",
    code: "in_future",
  )
  if state.emergencies.count_by(it => it.limited, bay) >= max_declared_at_once { fail bay_full() }

  state.emergencies.insert((bay, id), Emergency { terms, declared })
}

pub fn end(edit state: State, bay: Str, id: Str, ending: Ending) {
  found = error.found(state.emergencies.get((bay, id)))
  match found.stage() {
    :active => {}
    :waiting | :cleared => fail error.conflict("it has already ended", code: "already_ended")
    :withdrawn => fail already_withdrawn()
  }

  error.check(is_credible(ending.at, ending.by), "it can't end in the future", code: "in_future")
  error.check(
    ending.at >= found.terms.began_at,
    "it can't end before it began",
    code: "before_start",
  )
  state.emergencies.put((bay, id), Emergency { ..found, ending })
}

// If it's an alarm and some of its counts are left, they get the new alarm `new_id`.
pub fn withdraw(edit state: State, bay: Str, id: Str, withdrawal: Withdrawal, new_id: Str) {
  found = error.found(state.emergencies.get((bay, id)))
  match found.stage() {
    :active | :waiting => {}
    :cleared => fail error.conflict("it has already been cleared", code: "already_cleared")
    :withdrawn => fail already_withdrawn()
  }

  state.emergencies.put((bay, id), Emergency { ..found, withdrawal })
  replace_alarm(edit state.emergencies, edit state.alarm_counts, state.samples, bay, id, new_id)
}

fn already_withdrawn() -> error.Error {
  error.conflict("it has already been withdrawn", code: "already_withdrawn")
}
