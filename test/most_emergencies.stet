// Takes the most emergencies through the built server, each over all of the largest bay. They're
// cleared at once on the most samples, judged again at once after late counts and voidings, and
// read back after a kill. Then an alarm of 10,000 counts and a declared one are withdrawn.
import json
import ./harness {
  Alarm, Crew, Emergency, Limits, Point, Sample, Terms, hire_crew, kill, square, start, stop,
  try_post,
}

const side = 256
const stations = 200

const alarm = Alarm { count: 1_000, reach: 65_535, wait_hours: 24, clean_samples: 10 }

fn lay_out(crew: Crew) {
  limits = Limits { min_samples: 15, max_samples: 30, max_age_days: 365, alarm }
  crew.add_bay("big", square(side), limits)
  for x in 0..stations { crew.add_station("big", x) }
}

// It's as wide as an alarm, and as hard to clear. Returns the reply's status.
fn try_declare(crew: Crew, x: Int, began_at: Moment) -> Int? {
  Alarm { reach, wait_hours, clean_samples, .. } = alarm
  terms = Terms { at: Point { x, y: 0 }, reach, began_at, wait_hours, clean_samples }
  try_post(crew.field, "/bays/big/emergencies", json.encode(terms))
}

// One batch, of five counts at each station.
fn count_everywhere(crew: Crew, count: Int, latest: Moment, apart: Duration) {
  crew.enter_counts("big", List.filled_by(5 * stations, at => {
    Sample { station: "s{at % stations}", taken_at: latest - apart * (at / stations), count }
  }))
}

// Checks that all 300 are alike, and returns the newest.
fn check_all(crew: Crew, stage: Str, waiting_for: Size, cleared_on: Size) -> Emergency {
  all = crew.emergencies("big")
  alike = all.count(it => {
    it.stage == stage and it.waiting_for.size == waiting_for and it.cleared_on.size == cleared_on
  })

  if all.size != 300 or alike != 300 { panic("the emergencies aren't as they should be") }
  all[0]
}

// One batch, with a high count among each station's clean ones but the first's, and a newer one
// that takes it out of the latest ten.
fn count_late(crew: Crew, now: Moment) {
  crew.enter_counts("big", List.filled_by(2 * (stations - 1), at => {
    (taken_at, count) = if at % 2 == 0 { (now - 510s, 44) } else { (now + 1s, 2) }
    Sample { station: "s{1 + at / 2}", taken_at, count }
  }))
}

fn main() {
  var server = start()
  (crew, now) = (hire_crew(), Clock.now())
  lay_out(crew)
  for x in 0..100 {
    if try_declare(crew, x, now - 240h) != 201 { panic("the bay should take 100") }
  }

  if try_declare(crew, 100, now - 240h) != 409 { panic("the bay should be full") }
  for active in crew.emergencies("big") { crew.end("big", active.id, now - 216h) }

  count_everywhere(crew, 9_000, now - 25h, 24h)
  _ = check_all(crew, "waiting", waiting_for: stations, cleared_on: 0)

  crew.enter_counts("big", [Sample { station: "s0", taken_at: now - 30m, count: 2 }])  // a spare
  for latest in [now - 5m, now] { count_everywhere(crew, 2, latest, 1m) }
  first_grounds = check_all(crew, "cleared", waiting_for: 0, cleared_on: 2_000).cleared_on
  count_late(crew, now)
  if crew.emergencies("big").any(it => it.cleared_on == first_grounds) {
    panic("each should be judged again")
  }

  for _ in 0..2 {
    crew.void("big", check_all(crew, "cleared", waiting_for: 0, cleared_on: 2_000).cleared_on[0])
  }

  kill(server)
  server = start()
  _ = check_all(crew, "waiting", waiting_for: 1, cleared_on: 0)

  joining = List.filled_by(9_995, at => {
    Sample { station: "s{stations - 1}", taken_at: now - 200h - 1s * at, count: 9_000 }
  })

  for batch in joining.chunks(1_000) { crew.enter_counts("big", batch) }
  all = crew.emergencies("big")
  mistaken: List<Text> = [all[0].id, all[299].id]
  for id in mistaken { crew.withdraw("big", id) }
  withdrawn = crew.emergencies("big").filter(it => it.stage == "withdrawn").map(it => it.id)
  if withdrawn != mistaken { panic("just those two should be withdrawn") }
  if crew.emergencies("big").size != 301 { panic("the alarm's other counts should have a new one") }
  stop(server)
}
