// A count can be voided even if 4,000 emergencies over the largest grid were cleared on it.
import json
import ../test/crowding { add_watched_bay }
import ../test/harness { Point, Terms, hire_crew, square, start, stop }

data Entered { id: Text }
data SamplePage is json.Json { samples: List<Entered> }

fn main() {
  server = start()
  (crew, yesterday) = (hire_crew(), Clock.now() - 24h)
  add_watched_bay(crew, "big", square(256))
  for _ in 0..2 { crew.count("big", 2) }
  for number in 0..4_000 {
    at = Point { x: number % 256, y: number / 256 }
    crew.end("big", crew.declare("big", Terms { at, began_at: yesterday }), yesterday)
  }

  _ = crew.approve("big")

  // They all clear again on the older count, and then have none.
  samples = crew.lab.get_json<SamplePage>("/bays/big/stations/s0/samples").samples
  for at, symbol in [".", "!"] {
    crew.void("big", samples[at].id)
    if crew.rows("big") != square(256, symbol) { panic("the map is wrong") }
  }

  stop(server)
}
