// Reviews of closures and reopenings, and their signatures.
import json
import tasks
import server/scenarios { anonymous, day }
import /src/fixtures { usual }
import /src/quality { Limits }
import ./helpers {
  appoint, east_lease, expect_conflict, hire, just_taken, latest_count_limits, open_cove,
  send_batch, set_up_cove, set_up_strip, shown, sign, with_server,
}

with scenarios

test "a closure applies before it's reviewed, and its review can't undo it" {
  with_server(() => {
    crew = open_cove()
    _ = crew.enter_fresh("creek", [900])
    expect shown() == "XXX.."
    id = crew.reviews().text_at("reviews.0.id")
    closure = crew.review(id)
    expect closure.text_at("kind") == "closure"
    expect closure.json_at("changed") == `["***--","-**--"]`
    expect closure.json_at("affected") == `[{"grower":"Wes","lease":"west","cells":3}]`
    expect_conflict(
      crew.head.post("/bays/cove/reviews/{id}/send-back", `{"reason":"no"}`),
      "not_a_reopening",
    )

    // Even once the water is clean again, signing the closure doesn't reopen it.
    _ = crew.enter_fresh("creek", List.filled(6, 2))
    expect sign(crew.field, id).status() == 200 and sign(crew.head, id).status() == 200
    expect shown() == "RRR.."
  })
}

test "clean water reopens on the second signature" {
  with_server(() => {
    crew = set_up_cove()
    expect crew.field.get("/bays/cove/proposal").status() == 404
    crew.sample_well()
    id = crew.proposal()
    expect crew.review(id).json_at("rows") == `[".....","#...#"]`
    expect_conflict(sign(crew.head, id), "field_first")
    expect sign(crew.field, id).status() == 200
    crew.sample_well()  // More good samples don't restart the review.
    expect shown() == "RRRRR"
    expect sign(crew.head, id).text_at("agency.name") == "hal"
    expect anonymous().get("/bays/cove/cells/0/0").body == `{"status":"open","may_harvest":true}`
  })
}

test "a reopening goes on showing the figures from when it was proposed" {
  with_server(() => {
    crew = set_up_strip()
    _ = crew.enter("a", [(2, day * 2)])
    expect sign(crew.field, crew.proposal()).status() == 200
    signed = crew.head.get("/bays/cove/proposal").body
    _ = crew.enter("a", [(8, day)])

    proposal = crew.head.get("/bays/cove/proposal")
    expect proposal.body == signed and proposal.text_at("stage") == "awaiting_agency"
    for (reply, samples, mean) in [
      (proposal, 1, "2.00"),
      (crew.head.get("/bays/cove"), 2, "4.00"),
    ] {
      expect reply.text_at("stations.0.station.name") == "a"
      expect reply.int_at("stations.0.finding.samples") == samples
      expect reply.json_at("stations.0.finding.geometric_mean") == mean
    }
  })
}

test "a signature doesn't carry over to a different decision" {
  with_server(() => {
    crew = set_up_cove()
    id = crew.half_sign()
    lease = `{"name":"new","grower":"Ned","from":{"x":3,"y":0},"to":{"x":3,"y":0}}`
    upset = match each(0..5) {
      0 => crew.void(crew.enter_fresh("creek", [900])[0])
      1 => crew.field.post("/bays/cove/leases", lease)
      2 => crew.head.put("/bays/cove/limits", json.encode(Limits { ..usual, high: 99 }))
      3 => crew.field.delete("/bays/cove/lines/bar")
      else => crew.field.post("/bays/cove/reviews/{id}/send-back", `{"reason":"a sewer burst"}`)
    }

    expect upset.status() < 300
    expect_conflict(sign(crew.head, id), "not_pending")
    expect_conflict(sign(crew.head, crew.proposal()), "field_first")
    expect shown() == "RRRRR"
  })
}

test "the agency head can't sign on the word of a station that has been removed" {
  with_server(() => {
    crew = set_up_cove()
    id = crew.half_sign()
    expect crew.field.delete("/bays/cove/stations/creek").status() == 204
    expect_conflict(sign(crew.head, id), "not_pending")
    expect crew.review(crew.proposal()).int_at("stations.size") == 1
    expect shown() == "RRRRR"
  })
}

test "entering leases while a reopening waits doesn't save a map for each" {
  with_server(() => {
    crew = set_up_cove()
    signed = crew.half_sign()
    var draft = ""
    for number in 0..5 {
      draft = crew.proposal()
      lease = east_lease.replace("east", "plot-{number}")
      expect crew.field.post("/bays/cove/leases", lease).status() == 201
    }

    kept = crew.reviews()
    expect kept.int_at("reviews.size") == 2
    expect kept.text_at("reviews.0.id") == crew.proposal()
    expect crew.review(signed).text_at("stage") == "superseded"
    expect sign(crew.field, draft).status() == 404
  })
}

test "a draft that's replaced takes its id with it" {
  with_server(() => {
    crew = set_up_strip(latest_count_limits)
    _ = crew.enter_fresh("a", [2])
    draft = crew.proposal()
    lease = `{"name":"new","grower":"Ned","from":{"x":1,"y":0},"to":{"x":1,"y":0}}`
    expect crew.field.post("/bays/cove/leases", lease).status() == 201
    expect crew.proposal() != draft
    expect crew.review(crew.proposal()).text_at("affected.0.lease") == "new"
    expect sign(crew.field, draft).status() == 404
  })
}

test "a field officer who is promoted can't give both signatures" {
  with_server(() => {
    crew = set_up_cove()
    id = crew.half_sign()
    expect appoint(crew.admin, "fay", "agency_head").status() == 200
    for signer in [crew.field, crew.head] { expect_conflict(sign(signer, id), "field_first") }
    expect sign(hire(crew.admin, "flo", "field_officer"), id).status() == 200
    expect sign(crew.head, id).text_at("field.name") == "flo"
  })
}

test "a review whose signature has lapsed asks for a field officer again" {
  with_server(() => {
    crew = set_up_cove()
    id = crew.half_sign()
    expect crew.admin.delete("/staff/fay").status() == 204
    expect crew.head.get("/bays/cove/proposal").text_at("stage") == "awaiting_field"
    expect crew.head.get("/bays/cove/reviews/{id}").text_at("stage") == "awaiting_field"
    expect crew.reviews().text_at("reviews.0.stage") == "awaiting_field"

    expect appoint(crew.admin, "fay", "field_officer").status() == 200
    expect crew.review(id).text_at("stage") == "awaiting_agency"
    expect sign(crew.head, id).status() == 200
    expect crew.admin.delete("/staff/fay").status() == 204
    expect crew.head.get("/bays/cove/reviews/{id}").text_at("stage") == "approved"
  })
}

test "a bad count that races the last signature leaves its water closed" {
  with_server(() => {
    crew = set_up_cove()
    (id, bad) = (crew.half_sign(), just_taken("creek", [900]))
    statuses = simulate(only: [], () => tasks.map_index(3, turn => {
      if turn == 0 { send_batch(crew.lab, bad).status() } else { sign(crew.head, id).status() }
    }))

    outcome = (statuses.sorted(), shown())
    expect outcome == ([200, 201, 409], "XXX..") or outcome == ([201, 409, 409], "XXXRR")
  })
}
