// Setting up a bay, and laying it out.
import json
import server/scenarios { anonymous }
import /src/fixtures { usual }
import /src/quality { Limits }
import ./helpers { expect_conflict, join, new_bay, open_cove, set_up_cove, shown, with_server }

with scenarios

test "anyone can see that a new bay is closed, and staff can see its layout" {
  with_server(() => {
    crew = set_up_cove()
    expect anonymous().get("/bays").body == `{"bays":["cove"]}`
    expect anonymous().get("/bays/cove/map").body == `{"rows":["?????","#???#"]}`
    expect anonymous().get("/bays/cove/cells/1/0").body
      == `{"status":"closed_unsampled","may_harvest":false}`
    expect anonymous().get("/bays/cove/cells/0/1").text_at("status") == "land"
    for path in ["cove/cells/5/0", "cove/cells/0/2", "sea/map"] {
      expect anonymous().get("/bays/{path}").status() == 404
    }

    expect crew.lab.get("/bays/cove").json_at("lines.0")
      == `{"name":"bar","is_guarded":false,"guards":["mouth"],"cells":[{"x":2,"y":0},{"x":2,"y":1}]}`
    expect join("ann").get("/bays/cove").status() == 403
  })
}

test "a bay needs a name of its own, a rectangle and limits that can be met" {
  with_server(() => {
    crew = set_up_cove()
    expect_conflict(crew.head.post("/bays", new_bay("cove", ["."], usual)), "name_taken")
    expect crew.head.post("/bays", new_bay("a/b", ["."], usual)).status() == 400
    expect crew.head.post("/bays", new_bay("sea", [".", ".."], usual)).status() == 400
    for least in [0, 31] {
      limits = json.encode(usual).replace(`"min_samples":3`, "\"min_samples\":{least}")
      expect crew.head.put("/bays/cove/limits", limits).status() == 400
    }
  })
}

test "a field officer removes stations, lines and leases" {
  with_server(() => {
    crew = set_up_cove()
    for path in ["stations/creek", "lines/bar", "leases/west"] {
      expect crew.field.delete("/bays/cove/{path}").status() == 204
      expect crew.field.delete("/bays/cove/{path}").status() == 404
    }

    expect shown() == "?????"
  })
}

test "a failing station can't be removed, and a history can't be moved" {
  with_server(() => {
    crew = set_up_cove()
    crew.sample_well()
    _ = crew.enter_fresh("creek", [900])
    expect_conflict(crew.field.delete("/bays/cove/stations/creek"), "station_failing")
    expect crew.field.delete("/bays/cove/stations/mouth").status() == 204
    expect shown() == "XXXXX"
    expect_conflict(
      crew.field.post("/bays/cove/stations", `{"name":"mouth","at":{"x":1,"y":0}}`),
      "name_taken",
    )
  })
}

test "tighter limits or a removed line close water at once" {
  with_server(() => {
    crew = open_cove()
    _ = crew.enter_fresh("creek", [40])
    expect shown() == "....."
    crew.set_limits(Limits { ..usual, high: 30 })
    expect shown() == "XXX.."
    expect crew.field.delete("/bays/cove/lines/bar").status() == 204
    expect shown() == "XXXXX"
  })
}
