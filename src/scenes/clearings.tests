// Clearing an emergency, and the voidings and late counts that undo a clearing.
import tasks
import server/scenarios { day, kill, start }
import /src/emergency { Terms }
import /src/fixtures { usual }
import /src/grid { Point }
import /src/quality { Alarm, CountLimit, Limits, Tenths }
import ./helpers {
  Cleared, Crew, declare, expect_conflict, open_channel, shown, sign, spill, usual_alarm,
  with_server,
}

with scenarios

test "fresh, clean samples at each station clear an emergency, and two signatures open its water" {
  with_server(() => {
    crew = open_channel()
    _ = crew.clear(crew.declare_spill())
    expect shown() == "RRRRR.."
    crew.sign_open()
    expect crew.field.delete("/bays/cove/stations/g").status() == 204
  })
}

test "where emergencies overlap, each has to clear" {
  with_server(() => {
    crew = open_channel()
    (field, terms, first) = (crew.field, spill(crew.now), crew.declare_spill())
    expect declare(field, Terms { ..terms, at: Point { x: 5, y: 0 }, reach: 1 }).status() == 201
    expect shown() == "!!!!!!!"
    _ = crew.clear(first)
    expect shown() == "RRRR!!!"

    reopening = crew.proposal()
    expect sign(field, reopening).status() == 200
    expect declare(field, Terms { ..terms, at: Point { x: 0, y: 0 }, reach: 0 }).status() == 201
    expect crew.review(reopening).text_at("stage") == "superseded"
    expect shown() == "!RRR!!!"
    _ = crew.enter("b", List.filled_by(4, at => (900, day * at)))
    expect shown() == "!RRXXXX"
  })
}

test "an emergency is judged on the present stations and limits, until it's cleared" {
  with_server(() => {
    crew = open_channel()
    id = crew.declare_spill()
    expect crew.end(id, day * 9).status() == 200
    crew.add_station("c", 4)
    crew.expect_stage(id, "waiting", ["a", "c", "g"])

    // Each station passes on its latest count alone, but the emergency asks for two.
    latest_only = Limits { ..usual, min_samples: 1, max_samples: 1 }
    crew.set_limits(latest_only)
    samples = [("a", 2), ("g", 2), ("c", 50)].flat_map(((station, count)) => {
      crew.enter(station, [(Tenths(count), day * 2), (2, day)])
    })

    crew.expect_stage(id, "waiting", ["c"])
    expect_conflict(crew.field.delete("/bays/cove/stations/c"), "station_needed")
    crew.set_limits(Limits { ..latest_only, high: 50 })
    crew.expect_cleared_on(id, samples)

    crew.set_limits(latest_only)
    crew.add_station("d", 2)
    crew.expect_cleared_on(id, samples)
    expect shown() == "????R.."
  })
}

test "voiding a sample that an emergency was cleared on closes its water again" {
  with_server(() => {
    crew = open_channel()
    Cleared { id, a, g } = crew.clear(crew.declare_spill())
    crew.sign_open()
    expect crew.void(g[2]).status() == 200
    high = crew.enter("a", [(100, day)])
    expect crew.void(g[0]).status() == 200
    crew.expect_cleared_on(id, a + g[3..])
    expect shown() == "......."

    if each(false, true) {
      kill()
      start([])
    }

    expect crew.void(g[4]).status() == 200
    crew.expect_stage(id, "waiting", ["a"])
    crew.expect_closure_by_spill()

    expect crew.void(high[0]).status() == 200
    expect shown() == "RRRRR.."
  })
}

test "water stays open after a voiding, if its emergency clears on the samples that are left" {
  with_server(() => {
    crew = open_channel()
    Cleared { id, a, g } = crew.clear(crew.declare_spill())
    crew.sign_open()
    reviews = crew.reviews().body
    for sample in [g[2], g[4]] { expect crew.void(sample).status() == 200 }
    crew.expect_cleared_on(id, a + [g[1], g[3]])
    expect shown() == "......." and crew.reviews().body == reviews
  })
}

test "a removed station's sample can undo a clearing, which a new station then holds up" {
  with_server(() => {
    crew = open_channel()
    Cleared { id, a, .. } = crew.clear(crew.declare_spill())
    expect crew.field.delete("/bays/cove/stations/a").status() == 204
    crew.add_station("c", 2)
    expect crew.void(a[0]).status() == 200
    crew.expect_stage(id, "waiting", ["c"])
  })
}

test "a voiding and a new emergency that race the last signature leave their water closed" {
  with_server(() => {
    crew = open_channel()
    cleared = crew.clear(crew.declare_spill())
    id = crew.proposal()
    expect sign(crew.field, id).status() == 200
    east = Terms { ..spill(crew.now), at: Point { x: 6, y: 0 }, reach: 0 }
    statuses = simulate(only: [], () => tasks.map_index(3, turn => match turn {
      0 => crew.void(cleared.a[0]).status()
      1 => declare(crew.field, east).status()
      else => sign(crew.head, id).status()
    }))

    expect statuses
      == [200, 201, if crew.review(id).text_at("stage") == "approved" { 200 } else { 409 }]
    expect shown() == "!!!!!.!"
    expect crew.field.get("/bays/cove/proposal").status() == 404
  })
}

// Declares the spill, clears it on counts of 2 from these days ago, and signs its water open.
fn Crew.reopen_spill(self, days_at_a: [Int], days_at_g: [Int]) -> Cleared {
  id = @declare_spill()
  expect @end(id, day * 9).status() == 200
  a = @enter("a", days_at_a.map(days => (2, day * days)))
  g = @enter("g", days_at_g.map(days => (2, day * days)))
  @expect_cleared_on(id, a + g)
  @sign_open()
  Cleared { id, a, g }
}

test "a high count that's entered late undoes the clearing that it was taken among" {
  with_server(() => {
    crew = open_channel()
    Cleared { id, a, g } = crew.reopen_spill([3, 1], [3, 1])
    _ = crew.enter("a", [(900, day * 2)])
    crew.expect_stage(id, "waiting", ["a"])
    crew.expect_closure_by_spill()
    expect crew.closures() == ["*****--", "*****--"]

    fresh = crew.enter("a", [(2, 1h)])
    crew.expect_cleared_on(id, a[1..] + fresh + g)
    expect shown() == "RRRRR.."
  })
}

test "a late count undoes no clearing unless it's high, and was taken among its samples" {
  with_server(() => {
    crew = open_channel()
    Cleared { id, a, g } = crew.reopen_spill([5, 4], [3, 1])
    for (station, count, ago) in [
      ("a", 900, day * 6),
      ("g", 900, day * 4),
      ("g", 43, day * 2),
      ("b", 900, day * 2),
      ("g", 900, 1h),
    ] {
      _ = crew.enter(station, [(Tenths(count), ago)])
      crew.expect_cleared_on(id, a + g)
      expect shown() == "......."
    }

    // The latest sample of any station ends the span, and is within it.
    _ = crew.enter("a", [(44, each(day * 2, day))])
    crew.expect_stage(id, "waiting", ["a", "g"])
    expect shown() == "!!!!!.."
  })
}

test "a late count is measured against the present high limit, however old it is" {
  with_server(() => {
    crew = open_channel()
    id = crew.reopen_spill([3, 1], [3, 1]).id
    high = each(Int(39), 40)
    crew.set_limits(Limits { ..usual, high: CountLimit(high), min_samples: 1, max_age_days: 1 })
    _ = crew.enter("a", [(40, day * 2)])
    expect shown() == if high < 40 { "!!!!!.." } else { "......." }
    expect crew.emergency(id).text_at("stage") == if high < 40 { "waiting" } else { "cleared" }
  })
}

test "water stays open after a late count, if the same batch clears its emergency again" {
  with_server(() => {
    crew = open_channel()
    Cleared { id, a, g } = crew.reopen_spill([3, 1], [3, 1])
    reviews = crew.reviews().body
    entered = crew.enter("a", [(900, day * 2), (2, 1h)])
    crew.expect_cleared_on(id, a[1..] + entered[1..] + g)
    expect shown() == "......." and crew.reviews().body == reviews
  })
}

test "a late count over the alarm declares its own, beside the one whose clearing it undoes" {
  with_server(() => {
    crew = open_channel()
    crew.set_alarm(Alarm { ..usual_alarm, clean_samples: 2 })
    _ = crew.enter("b", [(5_000, day * 9), (2, day * 3), (2, day)])
    _ = crew.enter("b", [(5_000, day * 2)])
    [second, first] = crew.emergencies() else panic("there should be two")
    for id in [first, second] { crew.expect_stage(id, "waiting", ["b"]) }
    crew.expect_times(first, day * 9, day * 9)
    crew.expect_times(second, day * 2, day * 2)
  })
}
