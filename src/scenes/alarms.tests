// The emergencies that a count declares. alarm_withdrawals.tests has those that are withdrawn.
import json
import server/scenarios { day }
import /src/emergency { Terms }
import /src/grid { Point }
import /src/quality { Alarm, Limits }
import ./helpers {
  channel_limits, declare, expect_conflict, just_taken, loose_limits, open_channel, send_batch,
  set_up_strip, shown, usual_alarm, with_server,
}

with scenarios

test "a count over the alarm declares an emergency, and later ones move its end" {
  with_server(() => {
    crew = open_channel()
    crew.set_alarm()
    _ = crew.enter("b", [(1_000, day * 6)])
    expect crew.emergencies().is_empty() and shown() == "......."
    _ = crew.enter("b", [(1_600_000, day * 5)])
    expect shown() == ".....!!"
    expect crew.lab.get("/bays/cove").text_at("stations.2.finding.verdict") == "passing"

    id = crew.emergencies()[0]
    raised = crew.emergency(id)
    expect raised.text_at("reason") == "alarm"
    expect raised.text_at("declared.name") == "lab" and raised.text_at("ended.name") == "lab"
    expect_conflict(crew.end(id, day), "already_ended")
    for ago in [day * 3, day * 4] {
      later = crew.enter("b", [(2_000, ago)])
      crew.expect_times(id, day * 5, day * 3)
      expect crew.void(later[0]).status() == 200
      crew.expect_times(id, day * 5, day * 3)
      expect crew.emergencies() == [id]
    }

    _ = crew.enter("b", [(2, 60h)])
    crew.expect_stage(id, "waiting", ["b"])
    _ = crew.enter("b", [(2, 48h)])
    expect shown() == ".....RR"
  })
}

test "an alarm ignores earlier and old counts, and closes nothing if its batch clears it" {
  with_server(() => {
    crew = open_channel()
    reviews = crew.reviews().body
    _ = crew.enter("a", [(1_600_000, day)])
    crew.set_alarm()
    _ = crew.enter("b", [(5_000, day * 400)])
    expect crew.emergencies().is_empty()

    samples = crew.enter("b", [(2, day * 10), (5_000, day * 20)])
    expect crew.emergencies().size == 1
    crew.expect_cleared_on(crew.emergencies()[0], samples[..1])
    expect shown() == "......." and crew.reviews().body == reviews
  })
}

test "alarms are raised oldest first, and only a station's newest is moved" {
  with_server(() => {
    crew = open_channel()
    crew.set_alarm()
    clean = crew.enter("b", [(2, day * 7), (5_000, day * 8), (5_000, day * 9)])[0]
    _ = crew.enter("b", [(5_000, day * 6)])
    expect crew.void(clean).status() == 200

    crew.set_alarm(Alarm { ..usual_alarm, reach: 9 })
    _ = crew.enter("b", [(5_000, day * 5)])
    [second, first] = crew.emergencies() else panic("there should be two")
    crew.expect_stage(first, "waiting", ["b"])
    crew.expect_times(first, day * 9, day * 8)
    crew.expect_times(second, day * 6, day * 5)
    expect crew.emergency(second).int_at("reach") == 1
  })
}

test "an emergency that's declared by hand isn't an alarm, whatever its reason says" {
  with_server(() => {
    crew = set_up_strip(loose_limits)
    _ = crew.enter("a", [(2, day * 20)])
    terms = Terms {
      reason: "alarm",
      at: Point { x: 0, y: 0 },
      reach: 1,
      began_at: crew.now - day * 5,
      wait_hours: 24,
      clean_samples: 1,
    }

    by_hand = declare(crew.field, terms).text_at("id")
    expect crew.end(by_hand, day * 5).status() == 200
    _ = crew.enter("a", [(2_000, day * 3)])
    expect crew.emergencies().size == 2
    crew.expect_times(by_hand, day * 5, day * 5)

    crew.withdraw(by_hand)
    expect crew.emergencies().size == 2 and shown() == "!!R"
  })
}

test "an alarm's count is at least the high limit" {
  with_server(() => {
    crew = open_channel()
    limits = Limits { ..channel_limits, alarm: Alarm { ..usual_alarm, count: 43 } }
    crew.set_limits(limits)
    lower = json.encode(limits).replace(`"count":43.0`, `"count":42.9`)
    expect crew.head.put("/bays/cove/limits", lower).status() == 400
    expect crew.lab.get("/bays/cove").json_at("limits") == json.encode(limits)
  })
}

test "whatever fails, a count is saved together with its alarm, and only once" {
  with_server(() => {
    crew = open_channel()
    crew.set_alarm()
    (lab, bad) = (crew.lab.with_header("idempotency-key", "k"), just_taken("b", [5_000]))
    reply = simulate(() => send_batch(lab, bad))
    is_saved = crew.samples("b").int_at("samples.size") == 30
    expect is_saved or reply.end is not :status(201)
    expect shown() == if is_saved { ".....!!" } else { "......." }

    expect send_batch(lab, bad).status() == 201
    expect shown() == ".....!!" and crew.emergencies().size == 1
  })
}
