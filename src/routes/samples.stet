// The laboratory enters counts, and voids those that it no longer stands behind.
import error
import json { Json }
import server/http { Request, Response, SignedIn }
import server/verbs { Verbs }
import /src/boundaries
import /src/edits/samples as edits { NewSample }
import /src/quality { Count }
import /src/roles { Stamp }
import /src/sample { Sample, Voiding, was_ever_sampled }
import /src/state { database, stamp }
import ./inputs { Reason, Wanted }

pub fn add_routes(edit router: http.Router<Text>) {
  router.write("POST /bays/:bay/samples", enter_batch)
  router.write("POST /bays/:bay/samples/:id/void", void)
  router.read("GET /bays/:bay/stations/:name/samples", list)
}

data SampleView is Json {
  id: Text,
  station: Text,
  taken_at: Moment,
  count: Count,
  entered: Stamp,
  voided: Voiding?,
}

data SampleList is Json { samples: List<SampleView>, next: Text? = none }

fn view(id: Str, sample: Sample) -> SampleView {
  Sample { station, taken_at, count, entered, voided } = sample
  SampleView { id, station, taken_at, count, entered, voided }
}

type NewSamples = List<NewSample> where 1 <= it.size <= 1_000
data Batch is Json { samples: NewSamples }

// A batch is saved whole or not at all, and the stations are judged once it's all in.
fn enter_batch(caller: SignedIn<Text>, request: Request, bay: Str, batch: Batch) -> Response {
  database.write(request, caller, (state, tx) => {
    tx.allow_when_full()  // A closure may depend on it.
    entered = stamp(tx)
    ids = batch.samples.map(_ => tx.new_id())
    alarm_ids = batch.samples.map(_ => tx.new_id())
    entries = boundaries.change(edit state, edit tx, bay, :record_samples, current => {
      edits.enter_batch(edit current, bay, batch.samples, entered, ids, alarm_ids)
    })

    http.json_of(201, SampleList { samples: entries.map(entry => view(entry.id, entry.sample)) })
  })
}

fn void(caller: SignedIn<Text>, request: Request, bay: Str, id: Str, given: Reason) -> Response {
  database.write(request, caller, (state, tx) => {
    tx.allow_when_full()  // A closure may depend on it.
    voiding = Voiding { reason: given.reason, by: stamp(tx) }
    voided = boundaries.change(edit state, edit tx, bay, :record_samples, current => {
      edits.void(edit current, bay, id, voiding)
    })

    http.json_of(200, view(id, voided.sample))
  })
}

fn list(
  caller: SignedIn<Text>,
  request: Request,
  bay: Str,
  name: Str,
  wanted: Wanted,
) -> SampleList {
  database.read(request, state => {
    state.permit(caller.id, :see_records)
    if not state.bay(bay).has_station(name) and not was_ever_sampled(state.samples, bay, name) {
      fail error.not_found()
    }

    newest_first = state.samples.all_by(it => it.taken).under((bay, name)).reversed()
    page = newest_first.page(wanted.from, wanted.limit, ((_, id), sample) => view(id, sample))
    SampleList { samples: page.items, next: page.next }
  })
}
