// What the scenes in this folder share. A scene runs the real server on a simulated network, disk
// and clock. Its bay is named "cove", whichever shape it has.
import json
import server/scenarios { Reply, TestClient, anonymous, as_user, day, wait }
import /src/emergency { Terms }
import /src/fixtures { usual }
import /src/grid { Point }
import /src/main
import /src/quality { Alarm, Limits, Tenths }

pub fn with_server(scene: fn()) {
  scenarios.run(main.main, settings: ["ADMIN_NAME=root", "ADMIN_PASSWORD=root of the bay"], scene)
}

pub fn expect_refusal(reply: Reply, status: Int, code: Str) {
  expect reply.status() == status and reply.text_at("error") == code
}

pub fn expect_conflict(reply: Reply, code: Str) { expect_refusal(reply, 409, code) }

// For generated steps. They have few values, so that steps often meet.
pub type DaysAgo = Int where 0 <= it <= 3
pub type Back = u8 where it <= 3  // which of several samples or emergencies

// Staff

fn signed_in(path: Str, name: Str) -> TestClient {
  as_user(name).with_login(anonymous().post(path, "name={name}&password={name}+of+the+bay", :form))
}

pub fn join(name: Str) -> TestClient { signed_in("/join", name) }
pub fn log_in(name: Str) -> TestClient { signed_in("/login", name) }

pub fn appoint(admin: TestClient, name: Str, role: Str) -> Reply {
  admin.put("/staff/{name}", json.object().put("role", role).finish())
}

pub fn hire(admin: TestClient, name: Str, role: Str) -> TestClient {
  member = join(name)
  expect appoint(admin, name, role).status() == 200
  member
}

// The staff of a scene. `now` is when they were hired, and the scene's times count back from it.
pub data Crew {
  admin: TestClient,
  lab: TestClient,
  field: TestClient,
  head: TestClient,
  now: Moment,
}

pub fn hire_crew() -> Crew {
  admin = log_in("root")
  Crew {
    admin,
    lab: hire(admin, "lab", "laboratory"),
    field: hire(admin, "fay", "field_officer"),
    head: hire(admin, "hal", "agency_head"),
    now: Clock.now(),
  }
}

// Bays

pub fn new_bay(name: Str, rows: List<Text>, limits: Limits) -> Text {
  json.object().put("name", name).put("rows", rows).put("limits", limits).finish()
}

pub fn Crew.add_bay(self, rows: List<Text>, limits: Limits) {
  expect @head.post("/bays", new_bay("cove", rows, limits)).status() == 201
}

pub fn Crew.set_limits(self, limits: Limits) {
  expect @head.put("/bays/cove/limits", json.encode(limits)).status() == 200
}

pub fn Crew.add_station(self, name: Str, x: Int, y: Int = 0) {
  station = json.object().put("name", name).put("at", Point { x, y }).finish()
  expect @field.post("/bays/cove/stations", station).status() == 201
}

// The northern row of the public map.
pub fn shown() -> Text { anonymous().get("/bays/cove/map").text_at("rows.0") }

// Samples

pub data Reading is json.Json { station: Text, taken_at: Moment, count: Tenths }

pub fn send_batch(lab: TestClient, readings: List<Reading>, bay: Str = "cove") -> Reply {
  lab.post("/bays/{bay}/samples", json.object().put("samples", readings).finish())
}

// A count that was taken `ago`, by the clock as it reads now.
pub fn reading(station: Str, count: Tenths, ago: Duration) -> Reading {
  Reading { station, taken_at: Clock.now() - ago, count }
}

// Waits while the counts are taken, a second apart. The first is the latest.
pub fn just_taken(station: Str, counts: [Tenths]) -> List<Reading> {
  wait(1s * counts.size)
  List.filled_by(counts.size, at => reading(station, counts[at], 1s * at))
}

// Sends a batch that has to be accepted, and returns the samples' ids.
pub fn Crew.enter_batch(self, readings: List<Reading>) -> List<Text> {
  reply = send_batch(@lab, readings)
  expect reply.status() == 201
  List.filled_by(readings.size, at => reply.text_at("samples.{at}.id"))
}

// Each count comes with how long before `now` it was taken.
pub fn Crew.enter(self, station: Str, counts: [(Tenths, Duration)]) -> List<Text> {
  @enter_batch(counts.map(((count, ago)) => Reading { station, taken_at: @now - ago, count }))
}

pub fn Crew.enter_fresh(self, station: Str, counts: [Tenths]) -> List<Text> {
  @enter_batch(just_taken(station, counts))
}

pub fn Crew.samples(self, station: Str) -> Reply {
  @lab.get("/bays/cove/stations/{station}/samples")
}

pub fn Crew.void(self, id: Str) -> Reply {
  @lab.post("/bays/cove/samples/{id}/void", `{"reason":"it arrived warm"}`)
}

// Reviews

pub fn Crew.proposal(self) -> Text { @field.get("/bays/cove/proposal").text_at("id") }
pub fn Crew.review(self, id: Str) -> Reply { @field.get("/bays/cove/reviews/{id}") }
pub fn Crew.reviews(self) -> Reply { @head.get("/bays/cove/reviews") }

// The northern row of each closure's cells, oldest first.
pub fn Crew.closures(self) -> List<Text> {
  listed = @head.get("/bays/cove/reviews?limit=200")
  var closures = List<Text>()
  for at in reverse 0..listed.int_at("reviews.size") {
    if listed.text_at("reviews.{at}.kind") == "closure" {
      closures.push(@review(listed.text_at("reviews.{at}.id")).text_at("changed.0"))
    }
  }

  closures
}

pub fn sign(signer: TestClient, id: Str) -> Reply {
  signer.post("/bays/cove/reviews/{id}/sign", "")
}

// Gives the proposal both signatures, which has to open the whole northern row.
pub fn Crew.sign_open(self) {
  (id, width) = (@proposal(), shown().size)
  expect sign(@field, id).status() == 200 and sign(@head, id).status() == 200
  expect shown() == ".".repeat(width)
}

// Emergencies

// It began ten days before `now`, and reaches the five western cells of the channel.
pub fn spill(now: Moment) -> Terms {
  Terms {
    reason: "a sewer broke",
    at: Point { x: 1, y: 0 },
    reach: 3,
    began_at: now - day * 10,
    wait_hours: 48,
    clean_samples: 2,
  }
}

pub fn declare(officer: TestClient, terms: Terms) -> Reply {
  officer.post("/bays/cove/emergencies", json.encode(terms))
}

pub fn Crew.declare_spill(self) -> Text { declare(@field, spill(@now)).text_at("id") }

pub fn ending(time: Moment) -> Text { json.object().put("ended_at", time).finish() }

pub fn Crew.end(self, id: Str, ago: Duration) -> Reply {
  @head.post("/bays/cove/emergencies/{id}/end", ending(@now - ago))
}

pub fn withdraw(officer: TestClient, id: Str, reason: Str = "wrong creek") -> Reply {
  officer.post("/bays/cove/emergencies/{id}/withdraw", json.object().put("reason", reason).finish())
}

pub fn Crew.withdraw(self, id: Str) {
  expect withdraw(@head, id).status() == 200
  @expect_stage(id, "withdrawn", [])
}

pub fn Crew.emergency(self, id: Str) -> Reply { @lab.get("/bays/cove/emergencies/{id}") }

// The ids of the cove's emergencies, newest first.
pub fn Crew.emergencies(self) -> List<Text> {
  listed = @lab.get("/bays/cove/emergencies?limit=200")
  List.filled_by(listed.int_at("emergencies.size"), at => listed.text_at("emergencies.{at}.id"))
}

pub fn Crew.expect_stage(self, id: Str, stage: Str, waiting_for: List<Text>) {
  found = @emergency(id)
  expect found.text_at("stage") == stage
    and found.json_at("waiting_for") == json.encode(waiting_for)
  expect found.contains("cleared_on") == (stage == "cleared")
}

pub fn Crew.expect_cleared_on(self, id: Str, samples: [Text]) {
  @expect_stage(id, "cleared", [])
  expect json.decode<List<Text>>(@emergency(id).json_at("cleared_on")).sorted() == samples.sorted()
}

pub fn Crew.expect_times(self, id: Str, began: Duration, ended: Duration) {
  expect @emergency(id).json_at("began_at") == json.encode(@now - began)
  expect @emergency(id).json_at("ended_at") == json.encode(@now - ended)
}

pub const usual_alarm = Alarm { count: 1_000, reach: 1, wait_hours: 24, clean_samples: 1 }

// The bays that scenes start from

pub const bar_line = `{"name":"bar","points":[{"x":2,"y":0},{"x":2,"y":1}]}`
pub const east_lease = `{"name":"east","grower":"Eve","from":{"x":4,"y":0},"to":{"x":4,"y":0}}`

// Lays out a cove, with a creek in the west, a line at its mouth and the sound in the east.
pub fn set_up_cove() -> Crew {
  crew = hire_crew()
  crew.add_bay([".....", "#...#"], usual)
  crew.add_station("creek", 0)
  crew.add_station("mouth", 2)
  for (kind, body) in [
    ("lines", bar_line),
    ("leases", `{"name":"west","grower":"Wes","from":{"x":0,"y":0},"to":{"x":1,"y":1}}`),
    ("leases", east_lease),
  ] {
    expect crew.field.post("/bays/cove/{kind}", body).status() == 201
  }

  crew
}

// Gives both of the cove's stations enough clean samples.
pub fn Crew.sample_well(self) {
  for station in ["creek", "mouth"] { _ = @enter_fresh(station, [2, 2, 2]) }
}

// Samples the cove, and returns its reopening once the field officer has signed.
pub fn Crew.half_sign(self) -> Text {
  @sample_well()
  id = @proposal()
  expect sign(@field, id).text_at("stage") == "awaiting_agency"
  id
}

pub fn open_cove() -> Crew {
  crew = set_up_cove()
  expect sign(crew.head, crew.half_sign()).text_at("stage") == "approved"
  expect shown() == "....."
  crew
}

pub const strip_limits = Limits { ..usual, min_samples: 1 }
pub const latest_count_limits = Limits { ..strip_limits, max_samples: 1, max_age_days: 30 }

// Under these, only the alarm closes water.
pub const loose_limits = Limits {
  ..strip_limits,
  typical: 100_000,
  max_percent_high: 100,
  alarm: usual_alarm,
}

// A row of three cells, with the station a at its western end.
pub fn set_up_strip(limits: Limits = strip_limits) -> Crew {
  crew = hire_crew()
  crew.add_bay(["..."], limits)
  crew.add_station("a", 0)
  crew
}

pub const channel_limits = Limits { ..usual, min_samples: 15 }

// A row of seven cells, with the stations a and b at its ends. g guards a line in the middle.
pub fn set_up_channel() -> Crew {
  crew = hire_crew()
  crew.add_bay(["......."], channel_limits)
  for (name, x) in [("a", 0), ("g", 3), ("b", 6)] {
    crew.add_station(name, x)
    _ = crew.enter(name, List.filled_by(29, at => (2, day * (40 + at))))
  }

  line = `{"name":"bar","points":[{"x":3,"y":0},{"x":3,"y":0}]}`
  expect crew.field.post("/bays/cove/lines", line).status() == 201
  expect shown() == "RRRRRRR"
  crew
}

pub fn open_channel() -> Crew {
  crew = set_up_channel()
  lease = `{"name":"west","grower":"Wes","from":{"x":1,"y":0},"to":{"x":2,"y":0}}`
  expect crew.field.post("/bays/cove/leases", lease).status() == 201
  crew.sign_open()
  crew
}

pub fn Crew.set_alarm(self, alarm: Alarm = usual_alarm) {
  @set_limits(Limits { ..channel_limits, alarm })
}

// The spill has closed the open channel, and that's the newest review.
pub fn Crew.expect_closure_by_spill(self) {
  expect shown() == "!!!!!.."
  newest = @review(@reviews().text_at("reviews.0.id"))
  expect newest.text_at("kind") == "closure" and newest.int_at("cells") == 5
  expect newest.json_at("affected") == `[{"grower":"Wes","lease":"west","cells":2}]`
}

// The ids of an emergency, and of its stations' samples, oldest first.
pub data Cleared { id: Text, a: List<Text>, g: List<Text> }

// Ends the channel's spill, and clears it after some samples that aren't good enough.
pub fn Crew.clear(self, id: Str) -> Cleared {
  expect @end(id, day * 9).text_at("stage") == "waiting"
  a = @enter("a", [(2, day * 7), (43, day * 6)])
  var g = @enter("g", [(2, day * 7 + 1s), (2, day * 6)])
  for (count, ago) in [(44, day * 5), (2, day * 4), (2, day * 3)] {
    @expect_stage(id, "waiting", ["g"])
    g += @enter("g", [(Tenths(count), ago)])
  }

  @expect_cleared_on(id, a + g[3..])
  Cleared { id, a, g }
}
