// Once the store is too full for new work, whatever closes a small bay is still accepted, and the
// administrator can still be replaced.
import ./crowding { add_watched_bay, close_two_bays, open_two_bays }
import ./harness {
  Crew, Limits, Point, Terms, delete, hire_crew, is_admin, log_in, new_bay, square, start, stop,
  try_post,
}

// A bay whose failing corner is kept from the rest by one guarded line.
fn fence_in(crew: Crew) {
  add_watched_bay(crew, "fenced", square(8))
  crew.add_station("fenced", 1)
  crew.add_line("fenced", "bar", [Point { x: 1, y: 0 }, Point { x: 1, y: 7 }])
  crew.count("fenced", 900)
  crew.count("fenced", 2, "s1")
  _ = crew.approve("fenced")
}

// Adds bays, the largest first, until even the smallest is refused.
fn fill(crew: Crew) {
  var number = 0
  for side in [256, 32, 1] {
    loop {
      number += 1
      match try_post(crew.head, "/bays", new_bay("filler-{number}", square(side))) {
        some(201) => {}
        some(503) => _ = Timer.sleep(100ms)  // It's short of memory only for the moment.
        some(507) => break
        else => panic("adding a bay failed for some other reason")
      }
    }
  }
}

// None of its water is open, so it doesn't get a closure's preference.
fn declare_spill(crew: Crew) {
  _ = crew.declare("spilled", Terms { reach: 14, began_at: Clock.now() })
  if crew.rows("spilled") != square(8, "!") { panic("the spill should be shown") }
}

fn main() {
  server = start("128M")
  crew = hire_crew()
  open_two_bays(crew, 8)
  fence_in(crew)
  add_watched_bay(crew, "spilled", square(8))
  fill(crew)

  crew.set_limits("limited", Limits { typical: 13 })  // It closes nothing.
  close_two_bays(crew, 8)
  delete(crew.field, "/bays/fenced/lines/bar")
  if crew.rows("fenced") != square(8, "X") { panic("the closure should have spread") }
  declare_spill(crew)
  stop(server)

  restarted = start("128M", admin: "root2")
  if is_admin(log_in("root")) or not is_admin(log_in("root2")) {
    panic("the administrator should have been replaced")
  }

  stop(restarted)
}
