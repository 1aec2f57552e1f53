// Declaring, ending and listing emergencies.
import json
import server/scenarios { anonymous, day, kill, start, wait }
import /src/emergency { Terms }
import /src/grid { Point }
import ./helpers {
  channel_limits, declare, expect_conflict, expect_refusal, hire_crew, open_channel, shown, spill,
  with_server,
}

with scenarios

test "an emergency closes its water at once, whatever the counts are" {
  with_server(() => {
    crew = open_channel()
    expect declare(crew.lab, spill(crew.now)).status() == 403
    declared = declare(crew.field, spill(crew.now))
    expect declared.status() == 201 and declared.text_at("stage") == "active"
    expect json.decode<Terms>(declared.body) == spill(crew.now)
    expect declared.text_at("declared.name") == "fay"
    crew.expect_closure_by_spill()

    id = declared.text_at("id")
    for station in ["a", "g"] { _ = crew.enter(station, [(2, day * 2), (2, day)]) }
    if each(false, true) {
      kill()
      start([])
    }

    crew.expect_closure_by_spill()
    expect anonymous().get("/bays/cove/cells/4/0").body
      == `{"status":"closed_emergency","may_harvest":false}`
    crew.expect_stage(id, "active", ["a", "g"])
    expect_conflict(crew.field.delete("/bays/cove/stations/g"), "station_needed")

    ended = crew.end(id, day * 9)
    expect ended.status() == 200 and ended.text_at("stage") == "cleared"
    expect ended.text_at("ended.name") == "hal"
    expect ended.json_at("ended_at") == json.encode(crew.now - day * 9)
    expect shown() == "RRRRR.."
  })
}

test "an emergency needs only the stations in its water" {
  with_server(() => {
    crew = open_channel()
    _ = crew.declare_spill()
    _ = crew.enter("a", List.filled_by(4, at => (900, day * at)))
    expect shown() == "XXXX!.."
    expect_conflict(crew.field.delete("/bays/cove/stations/a"), "station_failing")
    expect_conflict(crew.field.delete("/bays/cove/stations/g"), "station_needed")
    expect crew.field.delete("/bays/cove/stations/b").status() == 204
  })
}

test "an emergency's terms have limits" {
  with_server(() => {
    head = open_channel().head
    terms = spill(Clock.now())
    expect_refusal(declare(head, Terms { ..terms, at: Point { x: 7, y: 0 } }), 400, "not_in_water")
    expect_refusal(
      declare(head, Terms { ..terms, began_at: Clock.now() + 5m + 1s }),
      400,
      "in_future",
    )
    for (good, bad) in [
      (`"reach":3`, `"reach":-1`),
      (`"reach":3`, `"reach":65536`),
      (`"wait_hours":48`, `"wait_hours":-1`),
      (`"wait_hours":48`, `"wait_hours":2161`),
      (`"clean_samples":2`, `"clean_samples":0`),
      (`"clean_samples":2`, `"clean_samples":11`),
    ] {
      expect head.post("/bays/cove/emergencies", json.encode(terms).replace(good, bad)).status()
        == 400
    }

    expect shown() == "......."
    most = Terms {
      ..terms,
      reach: 65_535,
      began_at: Clock.now() + 5m,
      wait_hours: 2_160,
      clean_samples: 10,
    }

    expect declare(head, most).status() == 201 and shown() == "!!!!!!!"
  })
}

test "emergencies are listed newest first, in pages" {
  with_server(() => {
    crew = open_channel()
    (lab, ids) = (crew.lab, List.filled_by(3, _ => crew.declare_spill()))
    first = lab.get("/bays/cove/emergencies?limit=2")
    expect first.json_at("emergencies.0") == crew.emergency(ids[2]).body
    second = lab.get("/bays/cove/emergencies?from={first.text_at("next")}")
    expect second.int_at("emergencies.size") == 1 and second.text_at("emergencies.0.id") == ids[0]
    expect lab.get("/bays/sea/emergencies").status() == 404
    expect crew.emergency("other").status() == 404
  })
}

test "an emergency goes around land, ends once, and isn't cleared without a station" {
  with_server(() => {
    crew = hire_crew()
    crew.add_bay([".#.", ".#.", "..."], channel_limits)
    expect_refusal(declare(crew.field, spill(crew.now)), 400, "not_in_water")
    id = declare(crew.field, Terms { ..spill(crew.now), at: Point { x: 0, y: 0 } }).text_at("id")
    closed = `{"rows":["!#?","!#?","!!?"]}`
    expect anonymous().get("/bays/cove/map").body == closed
    expect crew.reviews().int_at("reviews.size") == 0

    for (ago, code) in [(day * 11, "before_start"), (-1h, "in_future")] {
      expect_refusal(crew.end(id, ago), 400, code)
    }

    expect crew.end("other", day).status() == 404
    expect crew.end(id, each(day * 9, day * 10, -5m)).status() == 200
    expect_conflict(crew.end(id, day * 9), "already_ended")
    wait(day * 3)
    crew.expect_stage(id, "waiting", [])
    expect anonymous().get("/bays/cove/map").body == closed
  })
}

test "a bay's limit on emergencies leaves out alarms and those that are cleared" {
  with_server(() => {
    crew = open_channel()
    crew.set_alarm()
    cleared = crew.clear(crew.declare_spill())
    _ = crew.enter("b", [(5_000, day)])
    for _ in 0..100 { _ = crew.declare_spill() }
    expect_conflict(declare(crew.field, Terms { ..spill(crew.now), reason: "alarm" }), "bay_full")

    _ = crew.enter("a", [(5_000, day)])
    expect crew.void(cleared.a[0]).status() == 200
    crew.expect_stage(cleared.id, "waiting", ["a"])
    expect_conflict(declare(crew.field, spill(crew.now)), "bay_full")
    expect crew.emergencies().size == 103
  })
}
