// Field officers and agency heads declare emergencies and end them. An agency head withdraws a
// mistaken one, and any role may read them.
import error
import format
import json { Json }
import server/http { Request, Response, SignedIn }
import server/verbs { Verbs }
import /src/bay { Words }
import /src/boundaries
import /src/clearing { records_of, waiting_for }
import /src/edits/emergencies as edits
import /src/emergency { Ending, Stage, Terms, Withdrawal }
import /src/roles { Stamp }
import /src/state { State, database, stamp }
import ./inputs { Reason, Wanted }

pub fn add_routes(edit router: http.Router<Text>) {
  router.write("POST /bays/:bay/emergencies", declare)
  router.write("POST /bays/:bay/emergencies/:id/end", end)
  router.write("POST /bays/:bay/emergencies/:id/withdraw", withdraw)
  router.read("GET /bays/:bay/emergencies", list)
  router.read("GET /bays/:bay/emergencies/:id", show)
}

data EmergencyView is Json {
  id: Text,
  terms: format.Flat<Terms>,
  ended_at: Moment?,
  stage: Stage,
  declared: Stamp,
  ended: Stamp?,
  withdrawn: Stamp?,
  withdrawn_reason: Words?,
  waiting_for: List<Text>,
  cleared_on: List<Text>?,
}

fn views(state: State, bay: Str, ids: [Text]) -> List<EmergencyView> {
  layout = state.bay(bay)
  records = records_of(state.samples, bay, layout)
  ids.map(id => {
    found = error.found(state.emergencies.get((bay, id)))
    EmergencyView {
      id,
      terms: format.Flat { value: found.terms },
      ended_at: found.ending?.at,
      stage: found.stage(),
      declared: found.declared,
      ended: found.ending?.by,
      withdrawn: found.withdrawal?.by,
      withdrawn_reason: found.withdrawal?.reason,
      waiting_for: waiting_for(found, layout, records),
      cleared_on: state.clearings.get((bay, id)),
    }
  })
}

fn view(state: State, bay: Str, id: Str) -> EmergencyView { views(state, bay, [id])[0] }

fn declare(caller: SignedIn<Text>, request: Request, bay: Str, terms: Terms) -> Response {
  database.write(request, caller, (state, tx) => {
    tx.allow_when_full()  // It closes water.
    (id, declared) = (tx.new_id(), stamp(tx))
    boundaries.change(edit state, edit tx, bay, :handle_emergencies, current => {
      edits.declare(edit current, bay, id, terms, declared)
    })

    http.json_of(201, view(state, bay, id))
  })
}

data End is Json { ended_at: Moment }

fn end(caller: SignedIn<Text>, request: Request, bay: Str, id: Str, given: End) -> Response {
  database.write(request, caller, (state, tx) => {
    ending = Ending { at: given.ended_at, by: stamp(tx) }
    boundaries.change(edit state, edit tx, bay, :handle_emergencies, current => {
      edits.end(edit current, bay, id, ending)
    })

    http.json_of(200, view(state, bay, id))
  })
}

fn withdraw(
  caller: SignedIn<Text>,
  request: Request,
  bay: Str,
  id: Str,
  given: Reason,
) -> Response {
  database.write(request, caller, (state, tx) => {
    (withdrawal, new_id) = (Withdrawal { reason: given.reason, by: stamp(tx) }, tx.new_id())
    boundaries.change(edit state, edit tx, bay, :withdraw_emergencies, current => {
      edits.withdraw(edit current, bay, id, withdrawal, new_id)
    })

    http.json_of(200, view(state, bay, id))
  })
}

fn show(caller: SignedIn<Text>, request: Request, bay: Str, id: Str) -> EmergencyView {
  database.read(request, state => {
    state.permit(caller.id, :see_records)
    view(state, bay, id)
  })
}

data EmergencyList is Json { emergencies: List<EmergencyView>, next: Text? }

fn list(caller: SignedIn<Text>, request: Request, bay: Str, wanted: Wanted) -> EmergencyList {
  database.read(request, state => {
    state.permit(caller.id, :see_records)
    newest_first = state.emergencies.all().under(bay).reversed()
    page = newest_first.page(wanted.from, wanted.limit, ((_, id), _) => id)
    EmergencyList { emergencies: views(state, bay, page.items), next: page.next }
  })
}
