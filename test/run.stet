// Takes the largest bay that the limits allow through the built server: it's opened, closed by one
// count, and read back after a kill.
import exec
import json
import settings
import web

const side = 256
const stations = 200
const samples_each = 100

// Starts the server, and waits until it says that it's ready.
fn start() -> exec.Child {
  program = settings.program("PROGRAM") else panic("PROGRAM isn't set")
  options = exec.Start {
    output: :pipe,
    error: :inherit,
    settings: [
      exec.EnvVar { name: "ADMIN_NAME", value: "root" },
      exec.EnvVar { name: "ADMIN_PASSWORD", value: "a long password" },
    ],
    overrides: exec.any_environment(),
  }

  :started(server) = exec.start(program, options) else panic("the server didn't start")
  if Exec.stream(server, :output)?.next() is none { panic("the server didn't start") }
  server
}

fn enter(path: Url, name: Str) -> web.Client {
  url = settings.url("URL") else panic("URL isn't set")
  var client = web.Client { site: web.site(url) }
  login = json.object().put("name", name).put("password", "a long password").finish()
  token = client.post_json<Session>(path, login).token
  client.auth = web.bearer_from_secret(copy token, url)
  client
}

data Session is json.Json { token: Text }
data Review is json.Json { id: Text, cells: Int }
data Rows is json.Json { rows: List<Text> }
data Point is json.Json { x: Int, y: Int }
data Sample is json.Json { station: Text, taken_at: Moment, count: Int }

fn hire(admin: web.Client, role: Str) -> web.Client {
  member = enter("/join", role)
  body = json.object().put("role", role).finish()
  _ = admin.request("/staff/{role}", web.Request { method: "PUT", body: :json(body) })
  member
}

fn post(client: web.Client, path: Url, body: json.Whole) {
  _ = client.post_json<json.RawJson>(path, body)
}

fn lay_out(head: web.Client, field: web.Client) {
  limits = json.object()
    .put("typical", 999_999_999)
    .put("high", 999_999_999)
    .put("max_percent_high", 0)
    .put("min_samples", samples_each)
    .put("max_samples", samples_each)
    .put("max_age_days", 3_660)

  rows = List.filled(side, ".".repeat(side))
  post(
    head,
    "/bays",
    json.object().put("name", "big").put("rows", rows).object("limits", limits).finish(),
  )
  for x in 0..stations {
    post(
      field,
      "/bays/big/stations",
      json.object().put("name", "s{x}").put("at", Point { x, y: 9 }).finish(),
    )
  }

  // Each line runs down its column and back twice, which is 1,021 cells.
  for x in 100..stations {
    points = List.filled_by(5, corner => Point { x, y: (corner % 2) * (side - 1) })
    post(field, "/bays/big/lines", json.object().put("name", "l{x}").put("points", points).finish())
  }

  for number in 0..1_000 {
    lease = json.object()
      .put("name", "g{number}")
      .put("grower", "g".repeat(200))
      .put("from", Point { x: 0, y: 0 })
      .put("to", Point { x: side - 1, y: side - 1 })

    post(field, "/bays/big/leases", lease.finish())
  }
}

fn enter_counts(lab: web.Client, samples: List<Sample>) {
  post(lab, "/bays/big/samples", json.object().put("samples", samples).finish())
}

fn main() {
  var server = start()
  admin = enter("/login", "root")
  (lab, field, head) =
    (hire(admin, "laboratory"), hire(admin, "field_officer"), hire(admin, "agency_head"))
  lay_out(head, field)

  now = Clock.now()
  history = List.filled_by(stations * samples_each, at => {
    Sample {
      station: "s{at % stations}",
      taken_at: now - 24h * (1 + at / stations),
      count: 999_999_999,
    }
  })

  for batch in history.chunks(1_000) { enter_counts(lab, batch) }

  proposal = field.get_json<Review>("/bays/big/proposal")
  if proposal.cells != side * side { panic("the whole bay should be proposed") }
  post(field, "/bays/big/reviews/{proposal.id}/sign", json.object().finish())
  post(head, "/bays/big/reviews/{proposal.id}/sign", json.object().finish())
  enter_counts(lab, [Sample { station: "s0", taken_at: now, count: 1_000_000_000 }])

  _ = exec.stop(server, :kill, 0s)
  server = start()
  if lab.get_json<Rows>("/bays/big/map").rows
      != List.filled(side, "X".repeat(101) + ".".repeat(155)) {
    panic("the closure should reach the first line, and outlast a kill")
  }

  _ = head.get("/bays/big")
  _ = head.get("/bays/big/map.svg")
  _ = head.get("/bays/big/cells/255/255")
  _ = head.get("/bays/big/reviews?limit=200")
  _ = head.get("/bays/big/reviews/{proposal.id}/map.svg")
  _ = head.get("/bays/big/stations/s0/samples?limit=200")
  if exec.stop(server, :term, 10s) is not :exited(0) { panic("the server didn't stop cleanly") }
}
