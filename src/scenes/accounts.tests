// Joining, logging in, and who may appoint staff.
import json
import server/scenarios { Reply, TestClient, anonymous, start }
import ./helpers {
  appoint, expect_conflict, expect_refusal, join, log_in, set_up_cove, set_up_strip, sign,
  with_server,
}

with scenarios

test "only the administrator appoints and dismisses staff" {
  with_server(() => {
    (admin, ann) = (log_in("root"), join("ann"))
    expect appoint(ann, "ann", "agency_head").status() == 403
    expect appoint(admin, "nobody", "laboratory").status() == 404
    expect appoint(admin, "ann", "queen").status() == 400
    expect appoint(admin, "ann", "laboratory").status() == 200
    expect admin.get("/staff").json_at("staff") == `[{"name":"ann","role":"laboratory"}]`
    expect ann.delete("/staff/ann").status() == 403
    expect admin.delete("/staff/ann").status() == 204
    expect admin.get("/staff").int_at("staff.size") == 0
  })
}

test "logging out ends just that session" {
  with_server(() => {
    _ = set_up_strip()
    (first, second) = (log_in("fay"), log_in("fay"))
    expect first.post("/logout", "").status() == 204
    expect first.get("/bays/cove").status() == 401
    expect second.get("/bays/cove").status() == 200
  })
}

fn send_login(path: Str, name: Str) -> Reply {
  anonymous()
    .post(path, json.object().put("name", name).put("password", "a long password").finish())
}

test "names that differ only in case are the same" {
  with_server(() => {
    _ = join("fay")
    expect_conflict(send_login("/join", "FAY"), "taken")
  })
}

test "nobody can join with an email address" {
  with_server(() => {
    for name in ["fay@agency.gov", "fay@lab", "@fay"] {
      for refusal in [
        send_login("/join", name),
        anonymous().post("/join", "name={name.percent_encode()}&password=a+long+password", :form),
      ] {
        expect_refusal(refusal, 400, "bad_name")
        expect refusal.contains("email address")
      }

      expect send_login("/login", name).status() == 401
    }
  })
}

fn expect_appointable(admin: TestClient, name: Str) {
  expect appoint(admin, name.percent_encode(), "laboratory").status() == 200
  expect admin.get("/staff").int_at("staff.size") == 1
  expect admin.delete("/staff/{name.percent_encode()}").status() == 204
  expect admin.get("/staff").int_at("staff.size") == 0
}

test "a name may have spaces, dots and accents" {
  with_server(() => {
    admin = log_in("root")
    for name in ["Fay Smith", "fay.smith", "zoë"] {
      expect send_login("/join", name).status() == 200
      expect_appointable(admin, name)
    }
  })
}

type Piece = Text where it is "fay" | "Ë" | "." | "@" | "＠" | " " | "/" | "%" | "?" | "#" | "+"
type Pieces = List<Piece> where it.size <= 4

test "whoever can join can be appointed and dismissed" (names: [Pieces; 6]) {
  set_time_limit(5m)
  with_server(() => {
    admin = log_in("root")
    for name in names.map(pieces => pieces.join("")) {
      if send_login("/join", name).status() == 200 { expect_appointable(admin, name) }
    }
  })
}

fn start_with_admin(name: Str) {
  start(["ADMIN_NAME={name}", "ADMIN_PASSWORD={name} of the bay"])
}

// The statuses of listing the staff, appointing the laboratory and dismissing it.
fn try_staffing(member: TestClient) -> List<Int> {
  [member.get("/staff"), appoint(member, "lab", "laboratory"), member.delete("/staff/lab")].map(
    reply => Int(reply.status())
  )
}

test "starting with a new name replaces the administrator, for good" {
  with_server(() => {
    crew = set_up_cove()
    expect appoint(crew.admin, "root", "laboratory").status() == 200
    (id, staff) = (crew.half_sign(), crew.admin.get("/staff").body)
    start_with_admin("root2")
    successor = log_in("root2")
    expect successor.get("/staff").body == staff
    expect sign(crew.head, id).text_at("stage") == "approved"
    expect crew.admin.get("/bays/cove").status() == 200

    for name in ["root2", "root", "fay", ""] {
      start_with_admin(name)
      expect try_staffing(successor) == [200, 200, 204]
      for other in [crew.admin, log_in("root"), crew.field] {
        expect try_staffing(other) == [403, 403, 403]
      }
    }
  })
}

type Person = root | ann | bob | cat
type Turn = start_as(Person) | start_without_password(Person) | start_without_name | join(Person)
type Turns = List<Turn> where it.size <= 6

test "only the last new name that the server started with has any power" (turns: Turns) {
  set_time_limit(5m)
  with_server(() => {
    _ = join("lab")
    var accounts = Map.of_pairs([(Person.root, log_in("root"))]), admin = Person.root
    for turn in turns {
      match turn {
        :start_as(person) => {
          start_with_admin(person.name)
          if not accounts.has(person) {
            accounts[person] = log_in(person.name)
            admin = person
          }
        }
        :start_without_password(person) => start(["ADMIN_NAME={person.name}", "ADMIN_PASSWORD="])
        :start_without_name => start_with_admin("")
        :join(person) => if not accounts.has(person) { accounts[person] = join(person.name) }
      }

      for person, member in accounts {
        expect try_staffing(member)
          == if person == admin { [200, 200, 204] } else { [403, 403, 403] }
      }
    }
  })
}

test "whatever fails, there's just one administrator" {
  with_server(() => {
    (first, _) = (log_in("root"), join("lab"))
    simulate(() => start_with_admin("root2"))
    start_with_admin("")
    is_replaced =
      anonymous().post("/login", "name=root2&password=root2+of+the+bay", :form).status() == 200
    expect first.get("/staff").status() == if is_replaced { 403 } else { 200 }

    start_with_admin("root2")
    expect try_staffing(first) == [403, 403, 403]
    expect try_staffing(log_in("root2")) == [200, 200, 204]
  })
}
