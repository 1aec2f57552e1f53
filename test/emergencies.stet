// Takes the most emergencies through the built server, each over all of the largest bay. They're
// cleared at once on the most samples, judged again at once after late counts and voidings, and
// read back after a kill. Then an alarm of 10,000 counts and a declared one are withdrawn.
import exec
import json
import web
import ./crowding { add_station, water }
import ./harness { Crew, Point, Sample, hire_crew, post, start, stop, withdraw }

const side = 256
const stations = 200

data Emergency { id: Text, stage: Text, waiting_for: List<Text>, cleared_on: List<Text> = [] }
data Page is json.Json { emergencies: List<Emergency>, next: Text? }

fn terms() -> json.Writer {
  json.object().put("reach", 65_535).put("wait_hours", 24).put("clean_samples", 10)
}

fn lay_out(crew: Crew) {
  limits = json.object()
    .put("typical", 14)
    .put("high", 43)
    .put("max_percent_high", 10)
    .put("min_samples", 15)
    .put("max_samples", 30)
    .put("max_age_days", 365)
    .object("alarm", terms().put("count", 1_000))

  bay = json.object().put("name", "big").put("rows", water(side)).object("limits", limits)
  post(crew.head, "/bays", bay.finish())
  for x in 0..stations { add_station(crew, "big", x) }
}

fn declare(crew: Crew, x: Int, began_at: Moment) -> Int? {
  body =
    terms().put("reason", "a sewer broke").put("at", Point { x, y: 0 }).put("began_at", began_at)
  request = web.Request { method: "POST", body: :json(body.finish()) }
  crew.field.send("/bays/big/emergencies", request).status()
}

// One batch, of five counts at each station.
fn count_everywhere(crew: Crew, count: Int, latest: Moment, apart: Duration) {
  crew.enter_counts("big", List.filled_by(5 * stations, at => {
    Sample { station: "s{at % stations}", taken_at: latest - apart * (at / stations), count }
  }))
}

fn list(crew: Crew) -> List<Emergency> {
  var all = List<Emergency>(), from = ""
  loop {
    page = crew.lab.get_json<Page>("/bays/big/emergencies?limit=200&from={from}")
    all.append(page.emergencies)
    from = page.next else return all
  }
}

// Checks that all 300 are alike, and returns the newest.
fn check_all(crew: Crew, stage: Str, waiting_for: Size, cleared_on: Size) -> Emergency {
  all = list(crew)
  alike = all.count(it => {
    it.stage == stage and it.waiting_for.size == waiting_for and it.cleared_on.size == cleared_on
  })

  if all.size != 300 or alike != 300 { panic("the emergencies aren't as they should be") }
  all[0]
}

fn void(crew: Crew, id: Str) {
  post(crew.lab, "/bays/big/samples/{id}/void", json.object().put("reason", "warm").finish())
}

// One batch, with a high count among each station's clean ones but the first's, and a newer one
// that takes it out of the latest ten.
fn count_late(crew: Crew, now: Moment) {
  crew.enter_counts("big", List.filled_by(2 * (stations - 1), at => {
    (taken_at, count) = if at % 2 == 0 { (now - 510s, 44) } else { (now + 1s, 2) }
    Sample { station: "s{1 + at / 2}", taken_at, count }
  }))
}

fn main() {
  var server = start()
  (crew, now) = (hire_crew(), Clock.now())
  lay_out(crew)
  for x in 0..100 {
    if declare(crew, x, now - 240h) != 201 { panic("the bay should take 100") }
  }

  if declare(crew, 100, now - 240h) != 409 { panic("the bay should be full") }
  for active in list(crew) {
    ending = json.object().put("ended_at", now - 216h).finish()
    post(crew.head, "/bays/big/emergencies/{active.id}/end", ending)
  }

  count_everywhere(crew, 9_000, now - 25h, 24h)
  _ = check_all(crew, "waiting", waiting_for: stations, cleared_on: 0)

  crew.enter_counts("big", [Sample { station: "s0", taken_at: now - 30m, count: 2 }])  // a spare
  for latest in [now - 5m, now] { count_everywhere(crew, 2, latest, 1m) }
  first_grounds = check_all(crew, "cleared", waiting_for: 0, cleared_on: 2_000).cleared_on
  count_late(crew, now)
  if list(crew).any(it => it.cleared_on == first_grounds) { panic("each should be judged again") }
  for _ in 0..2 {
    void(crew, check_all(crew, "cleared", waiting_for: 0, cleared_on: 2_000).cleared_on[0])
  }

  _ = exec.stop(server, :kill, 0s)
  server = start()
  _ = check_all(crew, "waiting", waiting_for: 1, cleared_on: 0)

  joining = List.filled_by(9_995, at => {
    Sample { station: "s{stations - 1}", taken_at: now - 200h - 1s * at, count: 9_000 }
  })

  for batch in joining.chunks(1_000) { crew.enter_counts("big", batch) }
  all = list(crew)
  mistaken: List<Text> = [all[0].id, all[299].id]
  for id in mistaken { withdraw(crew.head, "big", id) }
  withdrawn = list(crew).filter(it => it.stage == "withdrawn").map(it => it.id)
  if withdrawn != mistaken { panic("just those two should be withdrawn") }
  if list(crew).size != 301 { panic("the alarm's other counts should have a new one") }
  stop(server)
}
