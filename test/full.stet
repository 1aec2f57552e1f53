// Once the store is too full for new work, whatever closes a small bay is still accepted, and the
// administrator can still be replaced.
import json
import web
import ./crowding {
  Limits, add_bay, add_station, close_two_bays, count, new_bay, open_two_bays, water,
}
import ./harness { Crew, Point, enter, hire_crew, is_admin, post, put, start, stop }

// A bay whose failing corner is kept from the rest by one guarded line.
fn fence_in(crew: Crew) {
  add_bay(crew, "fenced", water(8))
  add_station(crew, "fenced", 1)
  line =
    json.object().put("name", "bar").put("points", [Point { x: 1, y: 0 }, Point { x: 1, y: 7 }])
  post(crew.field, "/bays/fenced/lines", line.finish())
  count(crew, "fenced", 900)
  count(crew, "fenced", 2, "s1")
  _ = crew.approve("fenced")
}

// Adds bays, the largest first, until even the smallest is refused.
fn fill(crew: Crew) {
  var number = 0
  for side in [256, 32, 1] {
    loop {
      number += 1
      body = new_bay("filler-{number}", water(side))
      match crew.head.send("/bays", web.Request { method: "POST", body: :json(body) }).status() {
        some(201) => {}
        some(503) => _ = Timer.sleep(100ms)  // It's short of memory only for the moment.
        some(507) => break
        else => panic("adding a bay failed for some other reason")
      }
    }
  }
}

// None of its water is open, so it doesn't get a closure's preference.
fn declare_spill(crew: Crew) {
  terms = json.object()
    .put("reason", "a sewer broke")
    .put("at", Point { x: 0, y: 0 })
    .put("reach", 14)
    .put("began_at", Clock.now())
    .put("wait_hours", 48)
    .put("clean_samples", 2)

  post(crew.field, "/bays/spilled/emergencies", terms.finish())
  if crew.rows("spilled") != List.filled(8, "!!!!!!!!") { panic("the spill should be shown") }
}

fn main() {
  server = start("128M")
  crew = hire_crew()
  open_two_bays(crew, 8)
  fence_in(crew)
  add_bay(crew, "spilled", water(8))
  fill(crew)

  put(crew.head, "/bays/limited/limits", json.encode(Limits { typical: 13 }))  // It closes nothing.
  close_two_bays(crew, 8)
  _ = crew.field.request("/bays/fenced/lines/bar", web.Request { method: "DELETE" })
  if crew.rows("fenced") != List.filled(8, "XXXXXXXX") { panic("the closure should have spread") }
  declare_spill(crew)
  stop(server)

  restarted = start("128M", admin: "root2")
  if is_admin(enter("/login", "root")) or not is_admin(enter("/login", "root2")) {
    panic("the administrator should have been replaced")
  }

  stop(restarted)
}
