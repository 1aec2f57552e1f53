// Who may call each route, and what the public can learn.
import json
import server/access_test { Customer }
import server/request_search
import server/scenarios { anonymous, day }
import server/two_worlds
import /src/emergency { Terms }
import /src/fixtures { usual }
import /src/grid { Point }
import /src/quality { Limits }
import ./helpers {
  declare, east_lease, ending, hire, join, just_taken, log_in, new_bay, reading, send_batch,
  set_up_cove, sign, spill, usual_alarm, with_server, withdraw,
}

with scenarios

// Passes through a closure to a half-signed reopening, so that the next two tests reach every
// route. There's one agency, whose staff share all of its bays.
fn set_up_staff(name: Str) -> Customer {
  admin = log_in("root")
  lab = hire(admin, "{name}lab", "laboratory")
  field = hire(admin, "{name}field", "field_officer")
  head = hire(admin, "{name}head", "agency_head")
  dismissed = hire(admin, "{name}gone", "agency_head")
  expect admin.delete("/staff/{name}gone").status() == 204

  bay = "/bays/{name}"
  expect head.post("/bays", new_bay(name, ["...", "..."], usual)).status() == 201
  expect head.put("{bay}/limits", json.encode(Limits { ..usual, alarm: usual_alarm })).status()
    == 200
  for (kind, body) in [
    ("stations", `{"name":"creek","at":{"x":0,"y":0}}`),
    ("lines", `{"name":"bar","points":[{"x":1,"y":0},{"x":1,"y":1}]}`),
    ("leases", `{"name":"west","grower":"Wes","from":{"x":0,"y":0},"to":{"x":1,"y":1}}`),
  ] {
    expect field.post("{bay}/{kind}", body).status() == 201
  }

  expect field.post("{bay}/leases", east_lease.replace("4", "2")).status() == 201
  expect field.delete("{bay}/leases/east").status() == 204

  corner = Terms { ..spill(Clock.now()), at: Point { x: 2, y: 1 }, reach: 0 }
  expect field.post("{bay}/emergencies", json.encode(corner)).status() == 201
  bad = send_batch(lab, just_taken("creek", [900, 2, 2, 2]), name).text_at("samples.0.id")
  expect lab.post("{bay}/samples/{bad}/void", `{"reason":"warm"}`).status() == 200
  raised = send_batch(lab, [reading("creek", 1_001, day * 2)], name).text_at("samples.0.id")
  expect lab.post("{bay}/samples/{raised}/void", `{"reason":"warm"}`).status() == 200
  cleared = head.post("{bay}/emergencies", json.encode(spill(Clock.now()))).text_at("id")
  expect field.post("{bay}/emergencies/{cleared}/end", ending(Clock.now() - day * 9))
      .text_at("stage")
    == "cleared"
  mistaken = field.post("{bay}/emergencies", json.encode(corner)).text_at("id")
  expect head.post("{bay}/emergencies/{mistaken}/withdraw", `{"reason":"wrong creek"}`).status()
    == 200
  id = field.get("{bay}/proposal").text_at("id")
  expect field.post("{bay}/reviews/{id}/sign", "").status() == 200

  Customer {
    people: [admin, head, field, lab, dismissed],
    refused: [
      (admin, "POST PUT DELETE /bays/*"),
      (dismissed, "POST PUT DELETE /bays/*"),
      (dismissed, "GET /bays/* except /bays /bays/:bay/map /bays/:bay/map.svg /bays/:bay/cells/*"),
      (lab, "POST PUT DELETE /bays/* except /bays/:bay/samples/*"),
      (field, "POST /bays"),
      (field, "/bays/:bay/limits"),
      (field, "/bays/:bay/samples/*"),
      (field, "/bays/:bay/emergencies/:id/withdraw"),
      (
        head,
        "POST PUT DELETE /bays/* except /bays /bays/:bay/limits /bays/:bay/reviews/* /bays/:bay/emergencies/*",
      ),
      (head, "/staff/*"),
    ],
  }
}

test "each route refuses the roles that it isn't for" {
  set_time_limit(5m)
  access_test.run(with_server, set_up_staff, [:shared("/*"), :shared_reply("GET /bays")])
}

test "no sequence of requests breaks a rule" (seed: request_search.Seed) {
  set_time_limit(5m)
  request_search.run(with_server, seed, set_up_staff)
}

test "the public learns nothing of counts, growers, reviews or emergencies beyond the map" {
  set_time_limit(5m)
  two_worlds.run(with_server, worlds => {
    crew = set_up_cove()
    crew.sample_well()
    terms = Terms { ..spill(Clock.now()), reach: 0 }
    declared = declare(crew.field, terms).text_at("id")
    (id, outsiders) = (crew.proposal(), [join("ann"), anonymous()])
    harmless = just_taken("creek", [7])
    lease = `{"name":"new","grower":"Ned","from":{"x":3,"y":0},"to":{"x":3,"y":0}}`
    _ = worlds.secretly(owner: crew.head, outsiders: outsiders, () => {
      expect crew.field.post("/bays/cove/leases", lease).status() == 201
      expect sign(crew.field, crew.proposal()).status() == 200
      expect declare(crew.head, terms).status() == 201
      expect crew.head.post("/bays/cove/emergencies/{declared}/end", ending(terms.began_at))
          .status()
        == 200
      expect withdraw(crew.head, declare(crew.head, terms).text_at("id")).status() == 200
      send_batch(crew.lab, harmless)
    })

    for outsider in outsiders { _ = sign(outsider, id) }  // The lease has superseded it.
    worlds.also_get(["/bays/cove/cells/3/0"])
  })
}
