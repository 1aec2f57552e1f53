// What the scripts here and in slow/ share: starting the built server, and calling it as its staff.
import exec
import json { Json }
import settings
import web

// Starts the server, and waits until it says that it's ready.
pub fn start(memory: Setting = "512M", admin: Setting = "root") -> exec.Child {
  program = settings.program("PROGRAM") else panic("PROGRAM isn't set")
  options = exec.Start {
    output: :pipe,
    error: :inherit,
    settings: [
      exec.EnvVar { name: "ADMIN_NAME", value: admin },
      exec.EnvVar { name: "ADMIN_PASSWORD", value: "a long password" },
      exec.EnvVar { name: "STET_MEMORY", value: memory },
    ],
    overrides: exec.any_environment(),
  }

  :started(server) = exec.start(program, options) else panic("the server didn't start")
  if Exec.stream(server, :output)?.next() is none { panic("the server didn't start") }
  server
}

pub fn stop(take server: exec.Child) {
  if exec.stop(server, :term, 30s) is not :exited(0) { panic("the server didn't stop cleanly") }
}

data Session is Json { token: Text }
pub data Review is Json { id: Text, cells: Int }
pub data Rows is Json { rows: List<Text> }
pub data Point is Json { x: Int, y: Int }
pub data Sample is Json { station: Text, taken_at: Moment, count: Int }

pub fn enter(path: Url, name: Str) -> web.Client {
  url = settings.url("URL") else panic("URL isn't set")
  var client = web.Client { site: web.site(url) }
  login = json.object().put("name", name).put("password", "a long password").finish()
  token = client.post_json<Session>(path, login).token
  client.auth = web.bearer_from_secret(copy token, url)
  client
}

pub fn post(client: web.Client, path: Url, body: json.Whole) {
  _ = client.post_json<json.RawJson>(path, body)
}

pub fn put(client: web.Client, path: Url, body: json.Whole) {
  _ = client.request(path, web.Request { method: "PUT", body: :json(body) })
}

pub fn is_admin(member: web.Client) -> Bool {
  member.send("/staff", web.Request { method: "GET" }).status() == 200
}

fn hire(admin: web.Client, role: Str) -> web.Client {
  member = enter("/join", role)
  put(admin, "/staff/{role}", json.object().put("role", role).finish())
  member
}

pub data Crew { lab: web.Client, field: web.Client, head: web.Client }

pub fn hire_crew() -> Crew {
  admin = enter("/login", "root")
  Crew {
    lab: hire(admin, "laboratory"),
    field: hire(admin, "field_officer"),
    head: hire(admin, "agency_head"),
  }
}

pub fn Crew.enter_counts(self, bay: Str, samples: List<Sample>) {
  post(@lab, "/bays/{bay}/samples", json.object().put("samples", samples).finish())
}

pub fn Crew.proposal(self, bay: Str) -> Review { @field.get_json<Review>("/bays/{bay}/proposal") }

pub fn sign(signer: web.Client, bay: Str, id: Str) {
  post(signer, "/bays/{bay}/reviews/{id}/sign", json.object().finish())
}

pub fn withdraw(head: web.Client, bay: Str, id: Str) {
  longest_reason = json.object().put("reason", "x".repeat(200)).finish()
  post(head, "/bays/{bay}/emergencies/{id}/withdraw", longest_reason)
}

// Gives the bay's proposal both signatures, and returns it.
pub fn Crew.approve(self, bay: Str) -> Review {
  proposal = @proposal(bay)
  sign(@field, bay, proposal.id)
  sign(@head, bay, proposal.id)
  proposal
}

pub fn Crew.rows(self, bay: Str) -> List<Text> { @lab.get_json<Rows>("/bays/{bay}/map").rows }
