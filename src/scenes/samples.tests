// Entering, voiding and listing counts.
import json
import server/scenarios { day }
import ./helpers {
  Reading, expect_conflict, expect_refusal, just_taken, latest_count_limits, open_cove, reading,
  send_batch, set_up_cove, set_up_strip, shown, with_server,
}

with scenarios

test "counts and voidings redraw the map as they're entered" {
  with_server(() => {
    crew = set_up_cove()
    bad = crew.enter_fresh("creek", [900, 2, 2, 2])[0]
    expect shown() == "XXXXX"
    needed = crew.enter_fresh("mouth", [2, 2, 2])[0]
    expect shown() == "XXXRR"
    expect crew.void(needed).text_at("voided.by.name") == "lab"
    expect shown() == "XXXXX"
    expect_conflict(crew.void(needed), "already_void")
    expect crew.void(bad).status() == 200
    expect shown() == "?????"
  })
}

test "a batch that has one bad sample saves none" {
  with_server(() => {
    crew = set_up_cove()
    good = reading("creek", 2, 1h)
    for (bad, status) in [
      (good, 409),
      (Reading { ..good, station: "reef" }, 400),
      (Reading { ..good, taken_at: Clock.now() + 5m + 1s }, 400),
      (Reading { ..good, station: "mouth", count: -1 }, 400),
    ] {
      expect send_batch(crew.lab, [good, bad]).status() == status
    }

    expect crew.samples("creek").int_at("samples.size") == 0
  })
}

test "a batch has 1 to 1,000 counts, each in tenths and at most a billion" {
  with_server(() => {
    crew = set_up_strip()
    too_many = List.filled_by(1_001, at => reading("a", 2, 1s * at))
    too_fine = json.encode(reading("a", 4.5, day)).replace(`"count":4.5`, `"count":4.55`)
    for refusal in [
      send_batch(crew.lab, []),
      send_batch(crew.lab, too_many),
      crew.lab.post("/bays/cove/samples", "\{\"samples\":[{too_fine}]}"),
      send_batch(crew.lab, [reading("a", 1_000_000_000.1, day)]),
    ] {
      expect refusal.status() == 400
    }

    expect crew.samples("a").int_at("samples.size") == 0 and shown() == "???"
  })
}

test "a count closes water even if the server's clock is behind the laboratory's" {
  with_server(() => {
    crew = open_cove()
    _ = crew.enter_batch([reading("creek", 900, -5m)])
    expect shown() == "XXX.."
  })
}

test "a sample may be dated five minutes ahead, and no more" {
  with_server(() => {
    crew = set_up_strip(latest_count_limits)
    for ahead in [23h, 5m + 1s] {
      expect_refusal(send_batch(crew.lab, [reading("a", 2, -ahead)]), 400, "in_future")
      expect shown() == "???"
    }

    _ = crew.enter_batch([reading("a", 2, -5m)])
    expect shown() == "RRR"
  })
}

test "a misdated count can't hide a bad one, and none of its batch is saved" {
  with_server(() => {
    crew = set_up_strip(latest_count_limits)
    _ = crew.enter("a", [(2, day)])
    crew.sign_open()
    expect_refusal(
      send_batch(crew.lab, [reading("a", 9_000, 0s), reading("a", 2, -1h)]),
      400,
      "in_future",
    )
    expect crew.samples("a").int_at("samples.size") == 1
    _ = crew.enter_fresh("a", [9_000])
    expect shown() == "XXX"
  })
}

test "a station's samples are listed newest first, in pages" {
  with_server(() => {
    crew = set_up_cove()
    _ = crew.enter_fresh("creek", [3, 2, 1])
    first = crew.field.get("/bays/cove/stations/creek/samples?limit=2")
    expect first.json_at("samples.0.count") == "3.0"
    second = crew.field.get("/bays/cove/stations/creek/samples?from={first.text_at("next")}")
    expect second.int_at("samples.size") == 1 and second.json_at("samples.0.count") == "1.0"
    expect crew.field.get("/bays/cove/stations/reef/samples").status() == 404
  })
}

test "a page of samples, reviews or emergencies has 1 to 200" {
  with_server(() => {
    lab = set_up_strip().lab
    for list in ["stations/a/samples", "reviews", "emergencies"] {
      for (limit, status) in [(0, 400), (1, 200), (200, 200), (201, 400)] {
        expect lab.get("/bays/cove/{list}?limit={limit}").status() == status
      }
    }
  })
}

test "whatever fails, a count is saved together with its closure, and only once" {
  with_server(() => {
    crew = open_cove()
    (lab, bad) = (crew.lab.with_header("idempotency-key", "k"), just_taken("creek", [900]))
    reply = simulate(() => send_batch(lab, bad))
    is_saved = crew.samples("creek").int_at("samples.size") == 4
    expect is_saved or reply.end is not :status(201)
    expect shown() == if is_saved { "XXX.." } else { "....." }

    expect send_batch(lab, bad).status() == 201
    expect shown() == "XXX.."
    expect crew.samples("creek").int_at("samples.size") == 4
  })
}
