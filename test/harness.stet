// What the scripts here and in slow/ share: starting the built server, and calling it as its staff.
import exec
import io
import json { Json }
import settings
import web

// The server

// Starts the server, and waits until it says that it's ready.
pub fn start(memory: Setting = "512M", admin: Setting = "root") -> exec.Child {
  program = settings.program("PROGRAM") else panic("PROGRAM isn't set")
  options = exec.Start {
    output: :pipe,
    error: :inherit,
    settings: [
      exec.EnvVar { name: "ADMIN_NAME", value: admin },
      exec.EnvVar { name: "ADMIN_PASSWORD", value: "a long password" },
      exec.EnvVar { name: "STET_MEMORY", value: memory },
    ],
    overrides: exec.any_environment(),
  }

  :started(server) = exec.start(program, options) else panic("the server didn't start")
  if Exec.stream(server, :output)?.next() is none { panic("the server didn't start") }
  server
}

pub fn stop(take server: exec.Child) {
  if exec.stop(server, :term, 30s) is not :exited(0) { panic("the server didn't stop cleanly") }
}

pub fn kill(take server: exec.Child) { _ = exec.stop(server, :kill, 0s) }

// Puts the files that an earlier build saved where the server will find them.
pub fn unpack(saved: [(Str, [u8])]) {
  io.make_folders("data")
  for (name, bytes) in saved { io.save("data/{name}", bytes) }
}

// Requests. Each of these fails if it's refused, apart from `try_post`.

pub fn post(client: web.Client, path: Url, body: json.Whole) {
  _ = client.post_json<json.RawJson>(path, body)
}

// Returns the reply's status, if there was one.
pub fn try_post(client: web.Client, path: Url, body: json.Whole) -> Int? {
  client.send(path, web.Request { method: "POST", body: :json(body) }).status()
}

fn put(client: web.Client, path: Url, body: json.Whole) {
  _ = client.request(path, web.Request { method: "PUT", body: :json(body) })
}

pub fn delete(client: web.Client, path: Url) {
  _ = client.request(path, web.Request { method: "DELETE" })
}

fn longest_reason() -> Text { json.object().put("reason", "x".repeat(200)).finish() }

// Staff

data Session is Json { token: Text }

fn signed_in(path: Url, name: Str) -> web.Client {
  url = settings.url("URL") else panic("URL isn't set")
  var client = web.Client { site: web.site(url) }
  login = json.object().put("name", name).put("password", "a long password").finish()
  token = client.post_json<Session>(path, login).token
  client.auth = web.bearer_from_secret(copy token, url)
  client
}

pub fn log_in(name: Str) -> web.Client { signed_in("/login", name) }

pub fn is_admin(member: web.Client) -> Bool {
  member.send("/staff", web.Request { method: "GET" }).status() == 200
}

// Each member is named after their role.
pub data Crew { lab: web.Client, field: web.Client, head: web.Client }

fn hire(admin: web.Client, role: Str) -> web.Client {
  member = signed_in("/join", role)
  put(admin, "/staff/{role}", json.object().put("role", role).finish())
  member
}

pub fn hire_crew() -> Crew {
  admin = log_in("root")
  Crew {
    lab: hire(admin, "laboratory"),
    field: hire(admin, "field_officer"),
    head: hire(admin, "agency_head"),
  }
}

// The crew that's in an earlier build's data.
pub fn log_in_crew() -> Crew {
  Crew { lab: log_in("laboratory"), field: log_in("field_officer"), head: log_in("agency_head") }
}

// Bays

pub data Point is Json { x: Int, y: Int }
pub data Lease is Json { name: Text, grower: Text, from: Point, to: Point }
pub data Alarm { count: Int, reach: Int, wait_hours: Int, clean_samples: Int }

// By default, a station is judged on its latest count.
pub data Limits is Json {
  typical: Int = 14,
  high: Int = 43,
  max_percent_high: Int = 10,
  min_samples: Int = 1,
  max_samples: Int = 1,
  max_age_days: Int = 30,
  alarm: Alarm? = none,
}

// The rows of a square bay, or of its map, whose cells are all alike.
pub fn square(side: Size, symbol: Str = ".") -> List<Text> {
  List.filled(side, symbol.repeat(side))
}

pub fn new_bay(name: Str, rows: List<Text>, limits: Limits = Limits {}) -> Text {
  json.object().put("name", name).put("rows", rows).put("limits", limits).finish()
}

pub fn Crew.add_bay(self, bay: Str, rows: List<Text>, limits: Limits = Limits {}) {
  post(@head, "/bays", new_bay(bay, rows, limits))
}

pub fn Crew.set_limits(self, bay: Str, limits: Limits) {
  put(@head, "/bays/{bay}/limits", json.encode(limits))
}

// It's named after its column, as in "s0".
pub fn Crew.add_station(self, bay: Str, x: Int, y: Int = 0) {
  station = json.object().put("name", "s{x}").put("at", Point { x, y })
  post(@field, "/bays/{bay}/stations", station.finish())
}

pub fn Crew.add_line(self, bay: Str, name: Str, points: List<Point>) {
  post(@field, "/bays/{bay}/lines", json.object().put("name", name).put("points", points).finish())
}

pub fn Crew.add_lease(self, bay: Str, lease: Lease) {
  post(@field, "/bays/{bay}/leases", json.encode(lease))
}

data Rows is Json { rows: List<Text> }

pub fn Crew.rows(self, bay: Str) -> List<Text> { @lab.get_json<Rows>("/bays/{bay}/map").rows }

// Samples

pub data Sample is Json { station: Text, taken_at: Moment, count: Int }

pub fn Crew.enter_counts(self, bay: Str, samples: List<Sample>) {
  post(@lab, "/bays/{bay}/samples", json.object().put("samples", samples).finish())
}

// Enters one count, which has just been taken.
pub fn Crew.count(self, bay: Str, count: Int, station: Str = "s0") {
  @enter_counts(bay, [Sample { station, taken_at: Clock.now(), count }])
}

pub fn Crew.void(self, bay: Str, id: Str) {
  post(@lab, "/bays/{bay}/samples/{id}/void", longest_reason())
}

// Reviews

pub data Review is Json { id: Text, cells: Int }
data ReviewPage is Json { reviews: List<Review>, next: Text? }

// All of them, newest first.
pub fn Crew.reviews(self, bay: Str) -> List<Review> {
  var all = List<Review>(), from = ""
  loop {
    page = @head.get_json<ReviewPage>("/bays/{bay}/reviews?limit=200&from={from}")
    all.append(page.reviews)
    from = page.next else return all
  }
}

// A review's details and its picture, as they're sent.
pub fn Crew.read_review(self, bay: Str, id: Str) -> (List<u8>, List<u8>) {
  (@head.get("/bays/{bay}/reviews/{id}").body, @head.get("/bays/{bay}/reviews/{id}/map.svg").body)
}

pub fn Crew.proposal(self, bay: Str) -> Review { @field.get_json<Review>("/bays/{bay}/proposal") }

pub fn sign(signer: web.Client, bay: Str, id: Str) {
  post(signer, "/bays/{bay}/reviews/{id}/sign", json.object().finish())
}

// Gives the bay's proposal both signatures, and returns it.
pub fn Crew.approve(self, bay: Str) -> Review {
  proposal = @proposal(bay)
  sign(@field, bay, proposal.id)
  sign(@head, bay, proposal.id)
  proposal
}

// Returns the id of the proposal that it sent back.
pub fn Crew.send_back(self, bay: Str) -> Text {
  id = @proposal(bay).id
  post(@field, "/bays/{bay}/reviews/{id}/send-back", longest_reason())
  id
}

// Emergencies

// By default, it reaches all the water that it can, and any later clean count clears it.
pub data Terms is Json {
  reason: Text = "a sewer broke",
  at: Point = Point { x: 0, y: 0 },
  reach: Int = 65_535,
  began_at: Moment,
  wait_hours: Int = 0,
  clean_samples: Int = 1,
}

pub data Emergency is Json {
  id: Text,
  stage: Text,
  waiting_for: List<Text>,
  cleared_on: List<Text> = [],
}

data EmergencyPage is Json { emergencies: List<Emergency>, next: Text? }

// All of them, newest first.
pub fn Crew.emergencies(self, bay: Str) -> List<Emergency> {
  var all = List<Emergency>(), from = ""
  loop {
    page = @lab.get_json<EmergencyPage>("/bays/{bay}/emergencies?limit=200&from={from}")
    all.append(page.emergencies)
    from = page.next else return all
  }
}

// Returns its id.
pub fn Crew.declare(self, bay: Str, terms: Terms) -> Text {
  @field.post_json<Emergency>("/bays/{bay}/emergencies", json.encode(terms)).id
}

pub fn Crew.end(self, bay: Str, id: Str, ended_at: Moment) {
  post(@head, "/bays/{bay}/emergencies/{id}/end", json.object().put("ended_at", ended_at).finish())
}

pub fn Crew.withdraw(self, bay: Str, id: Str) {
  post(@head, "/bays/{bay}/emergencies/{id}/withdraw", longest_reason())
}
