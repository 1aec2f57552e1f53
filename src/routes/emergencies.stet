// Field officers and agency heads declare emergencies and end them, and any role may read them.
import error
import format
import json { Json }
import server/http { Request, Response, SignedIn }
import server/verbs { Verbs }
import /src/bay { Bay, bay_full }
import /src/boundaries
import /src/emergency { Emergency, Stage, Terms, max_uncleared }
import /src/roles { Stamp }
import /src/state { database, stamp }
import ./dates { is_credible }
import ./paging { Wanted }

pub fn add_routes(edit router: http.Router<Text>) {
  router.write("POST /bays/:bay/emergencies", declare)
  router.read("GET /bays/:bay/emergencies", list)
  router.read("GET /bays/:bay/emergencies/:id", show)
}

data EmergencyView is Json {
  id: Text,
  terms: format.Flat<Terms>,
  stage: Stage,
  declared: Stamp,
  waiting_for: List<Text>,
}

fn view(layout: Bay, id: Str, found: Emergency) -> EmergencyView {
  water = found.terms.water(layout.grid)
  needed = layout.stations.filter(station => water[layout.grid.cell_at(station.at)])
  EmergencyView {
    id,
    terms: format.Flat { value: found.terms },
    stage: :active,
    declared: found.declared,
    waiting_for: needed.map(station => station.name).sorted(),
  }
}

fn declare(caller: SignedIn<Text>, request: Request, bay: Str, terms: Terms) -> Response {
  database.write(request, caller, (state, tx) => {
    tx.allow_when_full()  // It closes water.
    (id, new) = (tx.new_id(), Emergency { terms, declared: stamp(tx) })
    boundaries.change(edit state, edit tx, bay, :handle_emergencies, current => {
      is_in_water = current.bay(bay).grid.has_water_at(terms.at)
      error.check(is_in_water, "an emergency has to be in water", code: "not_in_water")
      error.check(
        is_credible(terms.began_at, new.declared),
        "it can't begin in the future",
        code: "in_future",
      )
      if current.emergencies.count_by(it => it.uncleared, bay) >= max_uncleared { fail bay_full() }

      current.emergencies.insert((bay, id), new)
    })

    http.json_of(201, view(state.bay(bay), id, new))
  })
}

fn show(caller: SignedIn<Text>, request: Request, bay: Str, id: Str) -> EmergencyView {
  database.read(request, state => {
    state.permit(caller.id, :see_records)
    view(state.bay(bay), id, error.found(state.emergencies.get((bay, id))))
  })
}

data EmergencyList is Json { emergencies: List<EmergencyView>, next: Text? }

fn list(caller: SignedIn<Text>, request: Request, bay: Str, wanted: Wanted) -> EmergencyList {
  database.read(request, state => {
    state.permit(caller.id, :see_records)
    layout = state.bay(bay)
    newest_first = state.emergencies.all().under(bay).reversed()
    page = newest_first.page(wanted.from, wanted.limit, ((_, id), found) => view(layout, id, found))
    EmergencyList { emergencies: page.items, next: page.next }
  })
}
