// Withdrawing an alarm, and the new one that its other counts get.
import json
import tasks
import server/scenarios { day, kill, start }
import /src/emergency { Terms }
import /src/grid { Point }
import /src/quality { Alarm, Limits, Tenths }
import ./helpers {
  Back, Crew, DaysAgo, channel_limits, expect_conflict, loose_limits, open_channel, set_up_channel,
  set_up_strip, shown, with_server, withdraw,
}

with scenarios

test "a withdrawn alarm never clears or moves, and the next count raises a new one" {
  with_server(() => {
    crew = set_up_channel()
    crew.set_alarm()
    _ = crew.enter("b", [(4_500, day * 5)])
    expect shown() == "RRRRR!!"
    first = crew.emergencies()[0]
    crew.withdraw(first)
    expect shown() == "RRRRRRR"
    counts = crew.samples("b")
    expect counts.json_at("samples.0.count") == "4500.0" and not counts.contains("voided")

    _ = crew.enter("b", [(2, day * 3)])
    crew.expect_stage(first, "withdrawn", [])
    _ = crew.enter("b", [(2_000, day * 2)])
    expect shown() == "RRRRR!!" and crew.emergencies().size == 2
    crew.expect_stage(crew.emergencies()[0], "waiting", ["b"])
    crew.expect_times(first, day * 5, day * 5)
    expect_conflict(crew.end(first, day), "already_withdrawn")
  })
}

test "once the newest alarm is withdrawn, a count doesn't move an older one" {
  with_server(() => {
    crew = set_up_channel()
    crew.set_alarm()
    clean = crew.enter("b", [(2, day * 7), (5_000, day * 9)])[0]
    _ = crew.enter("b", [(5_000, day * 5)])
    expect crew.void(clean).status() == 200
    crew.withdraw(crew.emergencies()[0])
    expect shown() == "RRRRR!!"

    _ = crew.enter("b", [(5_000, day * 6)])
    [third, _, first] = crew.emergencies() else panic("there should be three")
    crew.expect_times(first, day * 9, day * 9)
    crew.expect_times(third, day * 6, day * 6)
  })
}

// Withdraws the newest emergency, and returns the alarm that takes its place.
fn Crew.replace_newest(self) -> Text {
  earlier = @emergencies()
  reply = withdraw(@head, earlier[0])
  expect reply.status() == 200 and reply.body == @emergency(earlier[0]).body
  expect reply.text_at("stage") == "withdrawn"

  listed = @emergencies()
  expect listed[1..] == earlier
  expect @emergency(listed[0]).text_at("reason") == "alarm"
  listed[0]
}

test "a true count keeps its closure when the mistaken alarm that it joined is withdrawn" {
  with_server(() => {
    crew = open_channel()
    crew.set_alarm()
    expect crew.void(crew.enter("b", [(4_500, day * 5)])[0]).status() == 200
    _ = crew.enter("b", [(4.5, day * 5)])
    _ = crew.enter("b", [(1_600_000, 2h)])
    expect crew.emergencies().size == 1
    reviews = crew.reviews().body
    kill()
    start([])

    second = crew.replace_newest()
    expect shown() == ".....!!" and crew.reviews().body == reviews
    expect crew.field.get("/bays/cove/proposal").status() == 404
    crew.expect_stage(second, "waiting", ["b"])
    crew.expect_times(second, 2h, 2h)

    crew.withdraw(second)
    expect shown() == ".....RR" and crew.emergencies().size == 2
  })
}

test "with no void count, each withdrawal takes back just the one that declared the alarm" {
  with_server(() => {
    crew = open_channel()
    crew.set_alarm()
    for (count, ago) in [(2_000, day * 5), (3_000, day * 8), (4_000, day * 6)] {
      _ = crew.enter("b", [(Tenths(count), ago)])
    }

    other = Alarm { count: 9_000, reach: 5, wait_hours: 1, clean_samples: 3 }
    crew.set_limits(Limits { ..channel_limits, alarm: each(none, some(other)) })
    for began in [day * 8, day * 6] {
      expect shown() == ".....!!"
      id = crew.replace_newest()
      expect json.decode<Terms>(crew.emergency(id).body) == Terms {
        reason: "alarm",
        at: Point { x: 6, y: 0 },
        reach: 1,
        began_at: crew.now - began,
        wait_hours: 24,
        clean_samples: 1,
      }

      crew.expect_times(id, began, day * 6)
      expect crew.emergency(id).text_at("declared.name") == "lab"
    }

    expect shown() == ".....!!" and crew.emergencies().size == 3
  })
}

test "the alarm that takes a withdrawn one's place is judged at once" {
  with_server(() => {
    crew = open_channel()
    crew.set_alarm()
    _ = crew.enter("b", [(4_500, day * 9)])
    expect crew.void(crew.enter("b", [(4_500, 1h)])[0]).status() == 200
    clean = crew.enter("b", [(2, day * 3)])
    crew.expect_stage(crew.emergencies()[0], "waiting", ["b"])

    second = crew.replace_newest()
    crew.expect_times(second, day * 9, day * 9)
    crew.expect_cleared_on(second, clean)
    expect shown() == ".....RR"
  })
}

test "the counts that a withdrawal leaves get their alarm, even once they're too old" {
  with_server(() => {
    crew = set_up_strip(loose_limits)
    _ = crew.enter("a", [(2_000, day * 9), (2_000, day * 8)])
    crew.set_limits(Limits { ..loose_limits, max_age_days: 2 })

    second = crew.replace_newest()
    crew.expect_stage(second, "waiting", ["a"])
    crew.expect_times(second, day * 8, day * 8)
    expect shown() == "!!?"

    crew.expect_cleared_on(second, crew.enter("a", [(2, day * 5)]))
    expect shown() == "???"
  })
}

type Mishap = count(DaysAgo) | void(Back) | withdraw(Back)
type Mishaps = List<Mishap> where it.size <= 12

data Listed { stage: Text, ended_at: Moment }
data Listing is json.Json { emergencies: List<Listed> }

// No sample here is clean, so a count can only lose its closure if it's void, or its own alarm is
// withdrawn.
test "no count over the alarm loses its closure because another is taken back" (mishaps: Mishaps) {
  set_time_limit(5m)
  with_server(() => {
    crew = open_channel()
    crew.set_alarm()
    var standing = List<(Text, Moment)>()
    for at, mishap in [Mishap.count(1)] + mishaps + [Mishap.withdraw(0)] {
      match mishap {
        :count(days_ago) => {
          ago = day * days_ago + 1s * at
          standing.push((crew.enter("b", [(1_001, ago)])[0], crew.now - ago))
        }
        :void(back) => if not standing.is_empty() {
          expect crew.void(standing.remove(back % standing.size).0).status() == 200
        }
        :withdraw(back) => {
          ids = crew.emergencies()
          reply = withdraw(crew.head, ids[back % ids.size])
          if reply.status() == 200 {
            standing.retain(((_, taken_at)) => taken_at != json.decode<Terms>(reply.body).began_at)
          }
        }
      }

      alarms = json.decode<Listing>(crew.lab.get("/bays/cove/emergencies").body).emergencies
      for (_, taken_at) in standing {
        expect alarms.any(alarm => alarm.stage == "waiting" and alarm.ended_at >= taken_at)
        expect shown().ends_with("!!") or shown().ends_with("XX")
      }
    }
  })
}

test "an older alarm's counts get the newest one, even once their station is removed" {
  with_server(() => {
    crew = open_channel()
    crew.set_alarm()
    _ = crew.enter("b", [(5_000, day * 8), (5_000, day * 9)])
    (first, clean) = (crew.emergencies()[0], crew.enter("b", [(2, day * 6)])[0])
    _ = crew.enter("b", [(5_000, day * 20)])
    expect crew.field.delete("/bays/cove/stations/b").status() == 204
    expect crew.void(clean).status() == 200

    crew.withdraw(first)
    [third, second, _] = crew.emergencies() else panic("there should be three")
    crew.expect_times(third, day * 8, day * 8)
    crew.withdraw(second)
    expect shown() == ".....!!"
  })
}

test "a true count that races a withdrawal keeps its water closed" {
  with_server(() => {
    crew = open_channel()
    crew.set_alarm()
    expect crew.void(crew.enter("b", [(4_500, day * 5)])[0]).status() == 200
    id = crew.emergencies()[0]
    _ = simulate(only: [], () => tasks.map_index(3, turn => {
      if turn == 0 { crew.withdraw(id) } else { _ = crew.enter("b", [(9_000, 1h * turn)]) }
    }))

    [second, _] = crew.emergencies() else panic("there should be two")
    expect crew.emergency(second).json_at("ended_at") == json.encode(crew.now - 1h)
    _ = crew.replace_newest()
    expect shown() == ".....!!"
  })
}

test "whatever fails, a withdrawal is saved together with its new alarm, and only once" {
  with_server(() => {
    crew = open_channel()
    crew.set_alarm()
    _ = crew.enter("b", [(4_500, day * 5), (9_000, 2h)])
    (head, id) = (crew.head.with_header("idempotency-key", "k"), crew.emergencies()[0])
    _ = simulate(() => withdraw(head, id))
    expect shown() == ".....!!"
    expect withdraw(head, id).status() == 200
    expect shown() == ".....!!" and crew.emergencies().size == 2
  })
}
