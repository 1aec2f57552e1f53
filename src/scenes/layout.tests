// Setting up a bay, and laying it out.
import json
import server/scenarios { Reply, anonymous, day }
import /src/fixtures { usual }
import /src/grid { Point }
import /src/quality { Limits }
import ./helpers {
  Crew, expect_conflict, expect_refusal, hire_crew, join, new_bay, open_cove, reading, send_batch,
  set_up_cove, set_up_strip, shown, strip_limits, with_server,
}

with scenarios

test "anyone can see that a new bay is closed, and staff can see its layout" {
  with_server(() => {
    crew = set_up_cove()
    expect anonymous().get("/bays").body == `{"bays":["cove"]}`
    expect anonymous().get("/bays/cove/map").body == `{"rows":["?????","#???#"]}`
    expect anonymous().get("/bays/cove/cells/1/0").body
      == `{"status":"closed_unsampled","may_harvest":false}`
    expect anonymous().get("/bays/cove/cells/0/1").text_at("status") == "land"
    for path in ["cove/cells/5/0", "cove/cells/0/2", "sea/map"] {
      expect anonymous().get("/bays/{path}").status() == 404
    }

    expect crew.lab.get("/bays/cove").json_at("lines.0")
      == `{"name":"bar","is_guarded":false,"guards":["mouth"],"cells":[{"x":2,"y":0},{"x":2,"y":1}]}`
    expect join("ann").get("/bays/cove").status() == 403
  })
}

test "a bay needs a name of its own, a rectangle and limits that can be met" {
  with_server(() => {
    crew = set_up_cove()
    expect_conflict(crew.head.post("/bays", new_bay("cove", ["."], usual)), "name_taken")
    expect crew.head.post("/bays", new_bay("a/b", ["."], usual)).status() == 400
    expect crew.head.post("/bays", new_bay("sea", [".", ".."], usual)).status() == 400
    for least in [0, 31] {
      limits = json.encode(usual).replace(`"min_samples":3`, "\"min_samples\":{least}")
      expect crew.head.put("/bays/cove/limits", limits).status() == 400
    }
  })
}

test "a field officer removes stations, lines and leases" {
  with_server(() => {
    crew = set_up_cove()
    for path in ["stations/creek", "lines/bar", "leases/west"] {
      expect crew.field.delete("/bays/cove/{path}").status() == 204
      expect crew.field.delete("/bays/cove/{path}").status() == 404
    }

    expect shown() == "?????"
  })
}

test "a bay takes 100 lines and 1,000 leases, and another once one is removed" {
  set_time_limit(2m)
  (kind, most, body) = each(
    ("lines", 100, `{"name":"NAME","points":[{"x":1,"y":0},{"x":2,"y":0}]}`),
    ("leases", 1_000, `{"name":"NAME","grower":"Wes","from":{"x":1,"y":0},"to":{"x":2,"y":0}}`),
  )

  with_server(() => {
    (field, path) = (set_up_strip().field, "/bays/cove/{kind}")
    for number in 0..most {
      expect field.post(path, body.replace("NAME", "{number}")).status() == 201
    }

    another = body.replace("NAME", "another")
    expect_conflict(field.post(path, another), "bay_full")
    expect field.delete("{path}/0").status() == 204
    expect field.post(path, another).status() == 201
  })
}

fn Crew.send_line(self, name: Str, corners: [(Int, Int)]) -> Reply {
  points = corners.map(((x, y)) => Point { x, y })
  @field.post("/bays/cove/lines", json.object().put("name", name).put("points", points).finish())
}

test "a line may have 1,024 cells, and no more" {
  with_server(() => {
    crew = hire_crew()
    crew.add_bay([".".repeat(256)], strip_limits)
    laps: List<(Int, Int)> = [(0, 0), (255, 0), (0, 0), (255, 0), (0, 0)]
    expect crew.send_line("longest", laps + [(3, 0)]).status() == 201
    expect_refusal(crew.send_line("longer", laps + [(4, 0)]), 400, "too_long")
  })
}

test "a diagonal line's cells depend on which end comes first" {
  with_server(() => {
    crew = hire_crew()
    crew.add_bay([".#", ".."], strip_limits)
    expect crew.send_line("down", [(0, 0), (1, 1)]).status() == 201
    expect crew.field.get("/bays/cove").json_at("lines.0.cells")
      == `[{"x":0,"y":0},{"x":0,"y":1},{"x":1,"y":1}]`
    expect_refusal(crew.send_line("up", [(1, 1), (0, 0)]), 400, "not_in_water")
  })
}

test "a failing station can't be removed, and a history can't be moved" {
  with_server(() => {
    crew = set_up_cove()
    crew.sample_well()
    _ = crew.enter_fresh("creek", [900])
    expect_conflict(crew.field.delete("/bays/cove/stations/creek"), "station_failing")
    expect crew.field.delete("/bays/cove/stations/mouth").status() == 204
    expect shown() == "XXXXX"
    expect_conflict(
      crew.field.post("/bays/cove/stations", `{"name":"mouth","at":{"x":1,"y":0}}`),
      "name_taken",
    )
  })
}

test "a removed station keeps its samples, and keeps its name only if it has any" {
  with_server(() => {
    crew = set_up_strip()
    crew.add_station("b", 2)
    id = crew.enter("a", [(2, day * 2)])[0]
    for name in ["a", "b"] {
      expect crew.field.delete("/bays/cove/stations/{name}").status() == 204
    }

    kept = crew.samples("a")
    expect kept.int_at("samples.size") == 1 and kept.text_at("samples.0.id") == id
    expect crew.samples("b").status() == 404
    expect_refusal(send_batch(crew.lab, [reading("a", 9_000, 0s)]), 400, "unknown_station")
    expect_conflict(
      crew.field.post("/bays/cove/stations", `{"name":"a","at":{"x":0,"y":0}}`),
      "name_taken",
    )
    crew.add_station("b", 2)
  })
}

test "tighter limits or a removed line close water at once" {
  with_server(() => {
    crew = open_cove()
    _ = crew.enter_fresh("creek", [40])
    expect shown() == "....."
    crew.set_limits(Limits { ..usual, high: 30 })
    expect shown() == "XXX.."
    expect crew.field.delete("/bays/cove/lines/bar").status() == 204
    expect shown() == "XXXXX"
  })
}
