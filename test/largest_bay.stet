// Takes the largest bay that the limits allow through the built server: it's opened, closed by one
// count, and read back after a kill.
import ./harness { Crew, Lease, Limits, Point, Sample, hire_crew, kill, square, start, stop }

const side = 256
const stations = 200
const samples_each = 100

fn lay_out(crew: Crew) {
  crew.add_bay("big", square(side), Limits {
    typical: 999_999_999,
    high: 999_999_999,
    max_percent_high: 0,
    min_samples: samples_each,
    max_samples: samples_each,
    max_age_days: 3_660,
  })

  for x in 0..stations { crew.add_station("big", x, y: 9) }

  // Each line runs down its column and back twice, which is 1,021 cells.
  for x in 100..stations {
    points = List.filled_by(5, corner => Point { x, y: (corner % 2) * (side - 1) })
    crew.add_line("big", "l{x}", points)
  }

  (from, to) = (Point { x: 0, y: 0 }, Point { x: side - 1, y: side - 1 })
  for number in 0..1_000 {
    crew.add_lease("big", Lease { name: "g{number}", grower: "g".repeat(200), from, to })
  }
}

fn main() {
  var server = start()
  crew = hire_crew()
  lay_out(crew)

  now = Clock.now()
  history = List.filled_by(stations * samples_each, at => {
    Sample {
      station: "s{at % stations}",
      taken_at: now - 24h * (1 + at / stations),
      count: 999_999_999,
    }
  })

  for batch in history.chunks(1_000) { crew.enter_counts("big", batch) }

  proposal = crew.approve("big")
  if proposal.cells != side * side { panic("the whole bay should be proposed") }
  crew.enter_counts("big", [Sample { station: "s0", taken_at: now, count: 1_000_000_000 }])

  kill(server)
  server = start()
  if crew.rows("big") != List.filled(side, "X".repeat(101) + ".".repeat(155)) {
    panic("the closure should reach the first line, and outlast a kill")
  }

  _ = crew.head.get("/bays/big")
  _ = crew.head.get("/bays/big/map.svg")
  _ = crew.head.get("/bays/big/cells/255/255")
  _ = crew.head.get("/bays/big/reviews?limit=200")
  _ = crew.head.get("/bays/big/reviews/{proposal.id}/map.svg")
  _ = crew.head.get("/bays/big/stations/s0/samples?limit=200")
  stop(server)
}
