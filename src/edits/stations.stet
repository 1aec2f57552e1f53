// Adding and removing a station. Unlike a line or a lease, that depends on more than the layout.
import error
import /src/bay { Station, name_taken }
import /src/emergency { spills }
import /src/reach { water_within }
import /src/sample { was_ever_sampled }
import /src/state { State }

pub fn add_station(edit state: State, bay: Str, station: Station) {
  // A new station mustn't inherit the history of one that was removed.
  if was_ever_sampled(state.samples, bay, station.name) { fail name_taken() }
  state.edit_bay(bay, it => it.add_station(station))
}

pub fn remove_station(edit state: State, bay: Str, name: Str) {
  // Otherwise its water could reopen without ever being found clean.
  if state.saved_chart(bay).is_failing(name) {
    fail error.conflict("a failing station can't be removed", code: "station_failing")
  }

  layout = state.bay(bay)
  station = error.found(layout.stations.first_where(it => it.name == name))
  closed = water_within(layout.grid, spills(state.emergencies, bay, layout.grid))
  if closed[layout.grid.cell_at(station.at)] {
    fail error.conflict("an emergency needs that station's samples", code: "station_needed")
  }

  state.edit_bay(bay, it => it.remove_station(name))
}
