// With 512 MB, a fully laid-out bay keeps 2,000 reviews, and other water can still be closed.
import ../test/crowding { add_leases, add_watched_bay, outlast_reviews }
import ../test/harness { Crew, Point, square }

fn lay_out(crew: Crew) {
  add_watched_bay(crew, "big", square(256))
  for x in 1..200 { crew.add_station("big", x) }

  // Each line runs down one column and up the next, which is 512 cells.
  for x in 0..200 by 2 {
    points = [(x, 0), (x, 255), (x + 1, 255), (x + 1, 0)].map(at => Point { x: at.0, y: at.1 })
    crew.add_line("big", "l{x}", points)
  }

  add_leases(crew, "big", 1_000)
  for x in 0..200 { crew.count("big", 2, "s{x}") }
}

fn main() {
  outlast_reviews(
    "512M",
    rounds: 2_000,
    kept: 2_001,  // One is still pending.
    set_up: lay_out,
    end_review: crew => crew.send_back("big"),
  )
}
