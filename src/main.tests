// These tests run the real server on a simulated network, disk and clock.
import json
import server/scenarios { Reply, TestClient, anonymous, as_user }

fn with_server(scene: fn()) {
  scenarios.run(main, settings: ["ADMIN_NAME=root", "ADMIN_PASSWORD=root of the bay"], scene)
}

fn enter(path: Str, name: Str) -> TestClient {
  as_user(name).with_login(anonymous().post(path, "name={name}&password={name}+of+the+bay", :form))
}

fn appoint(admin: TestClient, name: Str, role: Str) -> Reply {
  admin.put("/staff/{name}", json.object().put("role", role).finish())
}

test "only the administrator appoints and dismisses staff" with scenarios {
  with_server(() => {
    (admin, ann) = (enter("/login", "root"), enter("/join", "ann"))
    expect appoint(ann, "ann", "agency_head").status() == 403
    expect appoint(admin, "nobody", "laboratory").status() == 404
    expect appoint(admin, "ann", "queen").status() == 400
    expect appoint(admin, "ann", "laboratory").status() == 200
    expect admin.get("/staff").json_at("staff") == `[{"name":"ann","role":"laboratory"}]`
    expect ann.delete("/staff/ann").status() == 403
    expect admin.delete("/staff/ann").status() == 204
    expect admin.get("/staff").int_at("staff.size") == 0
  })
}
