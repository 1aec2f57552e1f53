// Field officers and agency heads read each change of boundaries, and sign it or send it back.
import error
import format
import json { Json }
import server/http { Request, Response, SignedIn }
import server/verbs { Verbs }
import /src/boundaries
import /src/chart { Report }
import /src/quality { Limits }
import /src/review { Affected, Change, Kind, Objection, Review, Stage }
import /src/roles { Stamp }
import /src/state { State, database }
import ./inputs { Reason, Wanted }

pub fn add_routes(edit router: http.Router<Text>) {
  router.read("GET /bays/:bay/reviews", list)
  router.read("GET /bays/:bay/reviews/:id", show)
  router.read("GET /bays/:bay/proposal", show_proposal)
  router.write("POST /bays/:bay/reviews/:id/sign", sign)
  router.write("POST /bays/:bay/reviews/:id/send-back", send_back)
}

data Summary is Json {
  id: Text,
  kind: Kind,
  stage: Stage,
  cells: Size,
  made_at: Moment,
  field: Stamp?,
  agency: Stamp?,
  objection: Objection?,
}

fn summarize(state: State, id: Str, review: Review) -> Summary {
  Summary {
    id,
    kind: review.kind,
    stage: review.stage_given(state.first_role(review)),
    cells: review.cells,
    made_at: review.made_at,
    field: review.field,
    agency: review.agency,
    objection: review.objection,
  }
}

// `rows` is the resulting map, and `changed` has a "*" for each cell that the review is about.
data Details is Json {
  summary: format.Flat<Summary>,
  rows: List<Text>,
  changed: List<Text>,
  affected: List<Affected>,
  stations: List<Report>,
  limits: Limits,
}

fn detail(state: State, bay: Str, id: Str, review: Review) -> Details {
  Change { region, chart, affected, limits, .. } = state.change_of((bay, id))
  changed =
    region.chunks(chart.width).map(row => row.map(is_in => if is_in { "*" } else { "-" }).join(""))
  Details {
    summary: format.Flat { value: summarize(state, id, review) },
    rows: chart.rows(),
    changed,
    affected,
    stations: chart.reports,
    limits,
  }
}

data ReviewList is Json { reviews: List<Summary>, next: Text? }

fn list(caller: SignedIn<Text>, request: Request, bay: Str, wanted: Wanted) -> ReviewList {
  database.read(request, state => {
    state.permit(caller.id, :see_records)
    if not state.bays.has(bay) { fail error.not_found() }
    newest_first = state.reviews.all().under(bay).reversed()
    page = newest_first.page(
      wanted.from,
      wanted.limit,
      ((_, id), review) => summarize(state, id, review),
    )
    ReviewList { reviews: page.items, next: page.next }
  })
}

fn show(caller: SignedIn<Text>, request: Request, bay: Str, id: Str) -> Details {
  database.read(request, state => {
    state.permit(caller.id, :see_records)
    detail(state, bay, id, error.found(state.reviews.get((bay, id))))
  })
}

fn show_proposal(caller: SignedIn<Text>, request: Request, bay: Str) -> Details {
  database.read(request, state => {
    state.permit(caller.id, :see_records)
    ((_, id), review) = error.found(state.reviews.find(it => it.proposal, bay))
    detail(state, bay, id, review)
  })
}

fn sign(caller: SignedIn<Text>, request: Request, bay: Str, id: Str) -> Response {
  database.write(request, caller, (state, tx) => {
    signed = boundaries.sign(edit state, edit tx, bay, id)
    http.json_of(200, summarize(state, id, signed))
  })
}

fn send_back(
  caller: SignedIn<Text>,
  request: Request,
  bay: Str,
  id: Str,
  given: Reason,
) -> Response {
  database.write(request, caller, (state, tx) => {
    ended = boundaries.send_back(edit state, edit tx, bay, id, given.reason)
    http.json_of(200, summarize(state, id, ended))
  })
}
