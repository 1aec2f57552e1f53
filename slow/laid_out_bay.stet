// With 512 MB, a fully laid-out bay keeps 2,000 reviews, and other water can still be closed.
import json
import ../test/crowding {
  add_bay, add_leases, add_station, count, outlast_reviews, send_back, water,
}
import ../test/harness { Crew, Point, post }

fn lay_out(crew: Crew) {
  add_bay(crew, "big", water(256))
  for x in 1..200 { add_station(crew, "big", x) }

  // Each line runs down one column and up the next, which is 512 cells.
  for x in 0..200 by 2 {
    points = [(x, 0), (x, 255), (x + 1, 255), (x + 1, 0)].map(at => Point { x: at.0, y: at.1 })
    line = json.object().put("name", "l{x}").put("points", points)
    post(crew.field, "/bays/big/lines", line.finish())
  }

  add_leases(crew, "big", 1_000)
  for x in 0..200 { count(crew, "big", 2, "s{x}") }
}

fn main() {
  outlast_reviews(
    "512M",
    rounds: 2_000,
    kept: 2_001,  // One is still pending.
    set_up: lay_out,
    end_review: crew => send_back(crew, "big"),
  )
}
