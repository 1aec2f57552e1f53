// A count can be voided even if 4,000 emergencies over the largest grid were cleared on it.
import json
import ../test/crowding { add_bay, count, water }
import ../test/harness { Point, hire_crew, post, start, stop }

data Saved is json.Json { id: Text }
data Page is json.Json { samples: List<Saved> }

fn main() {
  server = start()
  (crew, yesterday) = (hire_crew(), Clock.now() - 24h)
  add_bay(crew, "big", water(256))
  for _ in 0..2 { count(crew, "big", 2) }
  for number in 0..4_000 {
    terms = json.object()
      .put("reason", "a sewer broke")
      .put("at", Point { x: number % 256, y: number / 256 })
      .put("reach", 65_535)
      .put("began_at", yesterday)
      .put("wait_hours", 0)
      .put("clean_samples", 1)

    id = crew.field.post_json<Saved>("/bays/big/emergencies", terms.finish()).id
    post(
      crew.field,
      "/bays/big/emergencies/{id}/end",
      json.object().put("ended_at", yesterday).finish(),
    )
  }

  _ = crew.approve("big")

  // They all clear again on the older count, and then have none.
  samples = crew.lab.get_json<Page>("/bays/big/stations/s0/samples").samples
  for at, symbol in [".", "!"] {
    post(
      crew.lab,
      "/bays/big/samples/{samples[at].id}/void",
      json.object().put("reason", "warm").finish(),
    )
    if crew.rows("big") != List.filled(256, symbol.repeat(256)) { panic("the map is wrong") }
  }

  stop(server)
}
