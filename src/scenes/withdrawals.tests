// Withdrawing a mistaken emergency.
import json
import tasks
import server/scenarios { day, kill, start, wait }
import /src/emergency { Terms }
import /src/grid { Point }
import ./helpers {
  channel_limits, declare, expect_conflict, hire, hire_crew, open_channel, set_up_channel, shown,
  sign, spill, with_server, withdraw,
}

with scenarios

test "the agency head withdraws an emergency, for good and on the record" {
  with_server(() => {
    crew = set_up_channel()
    id = crew.declare_spill()
    for other in [crew.lab, crew.field, crew.admin] { expect withdraw(other, id).status() == 403 }
    for reason in ["", " ", "x".repeat(201)] {
      expect withdraw(crew.head, id, reason).status() == 400
    }

    expect withdraw(crew.head, "other").status() == 404
    expect shown() == "!!!!!RR" and not crew.emergency(id).contains("withdrawn")

    wait(1h)
    asked_at = Clock.now().round_down(1ms)
    reply = withdraw(crew.head, id)
    expect reply.status() == 200 and reply.text_at("withdrawn.name") == "hal"
    expect asked_at <= json.decode<Moment>(reply.json_at("withdrawn.at")) <= Clock.now()
    expect reply.text_at("withdrawn_reason") == "wrong creek"
    expect json.decode<Terms>(reply.body) == spill(crew.now) and not reply.contains("ended")
    if each(false, true) {
      kill()
      start([])
    }

    expect_conflict(withdraw(crew.head, id, "another reason"), "already_withdrawn")
    expect_conflict(crew.end(id, day * 9), "already_withdrawn")
    crew.expect_stage(id, "withdrawn", [])
    expect crew.emergency(id).body == reply.body
    expect shown() == "RRRRRRR" and crew.review(crew.proposal()).int_at("cells") == 7
  })
}

test "after a withdrawal, only the other emergencies hold water and stations" {
  with_server(() => {
    crew = set_up_channel()
    (field, first) = (crew.field, crew.declare_spill())
    east = Terms { ..spill(crew.now), at: Point { x: 5, y: 0 }, reach: 1 }
    expect declare(field, east).status() == 201 and shown() == "!!!!!!!"
    crew.withdraw(first)
    expect shown() == "RRRR!!!"
    expect_conflict(field.delete("/bays/cove/stations/b"), "station_needed")
    expect field.delete("/bays/cove/stations/a").status() == 204
  })
}

test "after a withdrawal, a failing station still closes its water" {
  with_server(() => {
    crew = set_up_channel()
    id = crew.declare_spill()
    _ = crew.enter("a", List.filled_by(4, at => (900, day * at)))
    expect shown() == "XXXX!RR"
    crew.withdraw(id)
    expect shown() == "XXXXRRR"
  })
}

test "after a withdrawal, water that was open still needs two signatures" {
  with_server(() => {
    crew = open_channel()
    crew.withdraw(crew.declare_spill())
    expect shown() == "RRRRR.." and crew.closures() == ["*****--"]
    expect_conflict(sign(crew.head, crew.proposal()), "field_first")
    crew.sign_open()
  })
}

test "after a withdrawal, water that was open still needs enough samples" {
  with_server(() => {
    crew = open_channel()
    crew.add_station("c", 1)
    expect shown() == "......."
    crew.withdraw(crew.declare_spill())
    expect shown() == "????R.."
  })
}

test "a cleared emergency can't be withdrawn, unless a voiding brings it back" {
  with_server(() => {
    crew = set_up_channel()
    id = crew.declare_spill()
    expect crew.end(id, day * 9).status() == 200
    a = crew.enter("a", [(2, day * 2), (2, day)])
    g = crew.enter("g", [(2, day * 2), (2, day)])
    expect_conflict(withdraw(crew.head, id), "already_cleared")
    crew.expect_cleared_on(id, a + g)

    expect crew.void(g[1]).status() == 200 and shown() == "!!!!!RR"
    crew.expect_stage(id, "waiting", ["g"])
    crew.withdraw(id)
    expect shown() == "RRRRRRR"
    withdrawn = crew.emergency(id).body
    expect crew.void(a[1]).status() == 200
    expect shown() == "RRRRRRR" and crew.emergency(id).body == withdrawn
  })
}

test "a withdrawn emergency stays listed, and leaves room for another" {
  with_server(() => {
    crew = hire_crew()
    crew.add_bay(["..."], channel_limits)
    ids = List.filled_by(100, _ => crew.declare_spill())
    expect_conflict(declare(crew.field, spill(crew.now)), "bay_full")
    crew.withdraw(ids[0])
    expect shown() == "!!!"

    another = declare(crew.field, spill(crew.now))
    expect another.status() == 201 and crew.emergencies().size == 101
    for id in ids[1..] { crew.withdraw(id) }
    crew.withdraw(another.text_at("id"))
    expect shown() == "???"
  })
}

test "of two withdrawals and a clearing that race, just one wins" {
  with_server(() => {
    crew = open_channel()
    id = crew.declare_spill()
    deputy = hire(crew.admin, "dee", "agency_head")
    for station in ["a", "g"] { _ = crew.enter(station, [(2, day * 2), (2, day)]) }
    replies = simulate(only: [], () => tasks.map_index(3, turn => match turn {
      0 => withdraw(crew.head, id)
      1 => withdraw(deputy, id, "a drill")
      else => crew.end(id, day * 9)
    }))

    saved = crew.emergency(id)
    expect replies.count(reply => reply.status() == 200) == 1
    for reply in replies {
      if reply.status() == 200 {
        expect reply.body == saved.body
      } else {
        expect_conflict(reply, "already_{saved.text_at("stage")}")
      }
    }

    expect shown() == "RRRRR.."
  })
}

test "whatever fails, a withdrawal is saved together with its map" {
  with_server(() => {
    crew = open_channel()
    (head, id) = (crew.head.with_header("idempotency-key", "k"), crew.declare_spill())
    reply = simulate(() => withdraw(head, id))
    is_saved = crew.emergency(id).text_at("stage") == "withdrawn"
    expect is_saved or reply.end is not :status(200)
    expect shown() == if is_saved { "RRRRR.." } else { "!!!!!.." }

    expect withdraw(head, id).status() == 200 and shown() == "RRRRR.."
  })
}
