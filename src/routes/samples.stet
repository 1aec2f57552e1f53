// The laboratory enters counts, and voids those that it no longer stands behind.
import error
import json { Json }
import server/http { Request, Response, SignedIn }
import server/verbs { Verbs }
import /src/alarm { raise_alarms }
import /src/bay { Name, Words }
import /src/boundaries
import /src/clearing { undo_clearings }
import /src/quality { Count }
import /src/roles { Stamp }
import /src/sample { Entry, Sample, Samples, Voiding, was_ever_sampled }
import /src/state { State, database, stamp }
import ./dates { is_credible }
import ./paging { Wanted }

pub fn add_routes(edit router: http.Router<Text>) {
  router.write("POST /bays/:bay/samples", enter_batch)
  router.write("POST /bays/:bay/samples/:id/void", void)
  router.read("GET /bays/:bay/stations/:name/samples", list)
}

data SampleView is Json {
  id: Text,
  station: Text,
  taken_at: Moment,
  count: Count,
  entered: Stamp,
  voided: Voiding?,
}

data SampleList is Json { samples: List<SampleView>, next: Text? = none }

fn view(id: Str, sample: Sample) -> SampleView {
  Sample { station, taken_at, count, entered, voided } = sample
  SampleView { id, station, taken_at, count, entered, voided }
}

data NewSample { station: Name, taken_at: Moment, count: Count }
type NewSamples = List<NewSample> where 1 <= it.size <= 1_000
data Batch is Json { samples: NewSamples }

fn NewSample.stamped(self, entered: Stamp) -> Sample {
  Sample { station: @station, taken_at: @taken_at, count: @count, entered }
}

spec fn NewSample.is_saved_as(self, row: Sample?) -> Bool {
  row is some(saved)
    and saved.voided is none
    and saved.station == @station
    and saved.taken_at == @taken_at
    and saved.count == @count
}

// Whether all that's new is samples of this bay, which aren't dated too far ahead of `time`.
spec fn only_adds(was: Samples, now: Samples, bay: Str, time: Moment) -> Bool {
  now.has_same_origin(was) and every key: (Text, Text) {
    now.row(key) == was.row(key)
      or (key.0 == bay
        and was.row(key) is none
        and now.row(key) is some(added)
        and added.taken_at.round_down(1ms) <= time + 5m)
  }
}

// A batch is saved whole or not at all, and the stations are judged once it's all in.
fn enter_batch(caller: SignedIn<Text>, request: Request, bay: Str, batch: Batch) -> Response {
  database.write(request, caller, (state, tx) => {
    tx.allow_when_full()  // A closure may depend on it.
    entered = stamp(tx)
    ids = batch.samples.map(_ => tx.new_id())
    alarm_ids = batch.samples.map(_ => tx.new_id())
    samples = boundaries.change(edit state, edit tx, bay, :record_samples, current => {
      spec had = current.samples
      views = enter_all(edit current, bay, ids, batch.samples, entered)
      layout = current.bay(bay)
      saved = List.filled_by(ids.size, at => {
        Entry { id: ids[at], sample: batch.samples[at].stamped(entered) }
      })

      raise_alarms(
        edit current.emergencies,
        edit current.alarm_counts,
        bay,
        layout,
        saved,
        alarm_ids,
      )

      // This comes second, so that no count joins an alarm that was cleared when it was entered.
      highs =
        batch.samples.map(new => new.stamped(entered)).filter(it => it.count > layout.limits.high)
      prove every key: (Text, Text) {
        if had.row(key) is none
            and current.samples.row(key) is some(added)
            and added.count > layout.limits.high {
          highs.has(added)
        }
      }

      undo_clearings(
        edit current.emergencies,
        edit current.clearings,
        current.samples,
        bay,
        :high_counts(highs),
      )
      views
    })

    http.json_of(201, SampleList { samples })
  })
}

fn enter_all(
  edit state: State,
  bay: Str,
  ids: [Text],
  batch: [NewSample],
  entered: Stamp,
) -> List<SampleView> {
  require ids.size == batch.size
  claim identical(state, State { ..old state, samples: state.samples })
  claim if succeeds {
    every at, new in batch { new.is_saved_as(state.samples.row((bay, ids[at]))) }
  }

  claim only_adds(old state.samples, state.samples, bay, entered.at)
  claim every key: (Text, Text) {
    if (old state).samples.row(key) is none and state.samples.row(key) is some(added) {
      any new in batch { added == new.stamped(entered) }
    }
  }

  var views = List<SampleView>()
  for at, new in batch { views.push(enter(edit state, bay, ids[at], new, entered)) }

  views
}

fn enter(edit state: State, bay: Str, id: Str, new: NewSample, entered: Stamp) -> SampleView {
  // However high a count is, that's never a reason to refuse it.
  claim succeeds
    == (old state.bays.row(bay) is some(layout)
      and layout.has_station(new.station)
      and new.taken_at.round_down(1ms) <= entered.at + 5m
      and not (old state).samples.has_conflict((bay, id), Sample {
        station: new.station,
        taken_at: new.taken_at,
        count: new.count,
        entered,
      }))

  is_known = state.bays.read(bay, layout => layout.has_station(new.station)) == true
  error.check(is_known, "the bay has no such station", code: "unknown_station")
  error.check(
    is_credible(new.taken_at, entered),
    "a sample can't be from the future",
    code: "in_future",
  )
  sample = new.stamped(entered)
  if state.samples.has_conflict((bay, id), sample) {
    fail error.conflict("the station already has a sample from that time", code: "duplicate_sample")
  }

  state.samples.insert((bay, id), sample)
  view(id, sample)
}

data Reason is Json { reason: Words }

fn void(caller: SignedIn<Text>, request: Request, bay: Str, id: Str, given: Reason) -> Response {
  database.write(request, caller, (state, tx) => {
    tx.allow_when_full()  // A closure may depend on it.
    voiding = Voiding { reason: given.reason, by: stamp(tx) }
    boundaries.change(edit state, edit tx, bay, :record_samples, current => {
      var sample = error.found(current.samples.get((bay, id)))
      if sample.voided is not none {
        fail error.conflict("it's already void", code: "already_void")
      }

      sample.voided = voiding
      current.samples.put((bay, id), sample)
      undo_clearings(
        edit current.emergencies,
        edit current.clearings,
        current.samples,
        bay,
        :voiding(Entry { id, sample }),
      )
      http.json_of(200, view(id, sample))
    })
  })
}

fn list(
  caller: SignedIn<Text>,
  request: Request,
  bay: Str,
  name: Str,
  wanted: Wanted,
) -> SampleList {
  database.read(request, state => {
    state.permit(caller.id, :see_records)
    if not state.bay(bay).has_station(name) and not was_ever_sampled(state.samples, bay, name) {
      fail error.not_found()
    }

    newest_first = state.samples.all_by(it => it.taken).under((bay, name)).reversed()
    page = newest_first.page(wanted.from, wanted.limit, ((_, id), sample) => view(id, sample))
    SampleList { samples: page.items, next: page.next }
  })
}
