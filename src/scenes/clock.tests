// Samples that grow too old, outages, and a clock that's put right.
import server/scenarios { anonymous, day, kill, move_clock, set_disk_fault, start, wait }
import /src/fixtures { usual }
import /src/quality { Limits }
import ./helpers {
  Crew, expect_conflict, just_taken, latest_count_limits, log_in, new_bay, open_cove, reading,
  send_batch, set_up_cove, set_up_strip, shown, sign, strip_limits, with_server,
}

with scenarios

fn Crew.keep_samples_for_ten_days(self) { @set_limits(Limits { ..usual, max_age_days: 10 }) }

// Closes the creek five days after the mouth's guard was last sampled.
fn cove_with_aging_guard() -> Crew {
  crew = open_cove()
  crew.keep_samples_for_ten_days()
  wait(day * 5)
  _ = crew.enter_fresh("creek", [900])
  wait(day * 5)
  expect shown() == "XXX.."
  crew
}

test "a closure spreads by itself when its guard's samples grow too old" {
  with_server(() => {
    crew = cove_with_aging_guard()
    wait(day)
    expect shown() == "XXXXX"
    latest = crew.reviews().text_at("reviews.0.id")
    expect crew.review(latest).json_at("affected") == `[{"grower":"Eve","lease":"east","cells":1}]`
  })
}

test "the map shows a closure that old samples cause, even if it can't be saved" {
  with_server(() => {
    crew = cove_with_aging_guard()
    saved = crew.reviews().body
    set_disk_fault(:full)
    wait(15h)
    expect shown() == "XXXXX"
    expect anonymous().get("/bays/cove/cells/4/0").json_at("may_harvest") == "false"
    expect crew.reviews().body == saved
    set_disk_fault(:ok)
  })
}

test "the server starts on a full disk, and shows the closure that old samples cause" {
  with_server(() => {
    _ = cove_with_aging_guard()
    kill()
    wait(day)
    set_disk_fault(:full)
    start([])
    expect shown() == "XXXXX"
    set_disk_fault(:ok)
  })
}

test "a reopening can't be signed once its samples are too old" {
  with_server(() => {
    crew = set_up_cove()
    crew.keep_samples_for_ten_days()
    id = crew.half_sign()
    wait(day * 11)
    expect_conflict(sign(crew.head, id), "not_pending")
    expect shown() == "?????"
  })
}

test "a failure that came and went while the server was down still needs signatures" {
  with_server(() => {
    crew = open_cove()
    crew.keep_samples_for_ten_days()
    _ = crew.enter_fresh("creek", List.filled(10, 2))
    wait(day)
    _ = crew.enter_fresh("creek", [50])  // It's outweighed until the earlier ones grow old.
    wait(day)
    crew.sample_well()
    expect shown() == "....."
    kill()
    wait(day * 10)
    start([])
    expect shown() == "RRR.."
  })
}

test "however long an outage was, the first request after it is answered" {
  set_time_limit(5m)
  with_server(() => {
    crew = set_up_cove()
    limits = Limits { ..usual, max_percent_high: 0, max_samples: 100, max_age_days: 100 }
    expect crew.head.post("/bays", new_bay("sea", List.filled(256, ".".repeat(256)), limits))
        .status()
      == 201
    expect crew.field.post("/bays/sea/stations", `{"name":"buoy","at":{"x":0,"y":0}}`).status()
      == 201
    daily = List.filled_by(100, at => reading("buoy", 2, day * at))
    expect send_batch(crew.lab, daily, "sea").status() == 201

    // A sample grows too old on each day, and each calls for a redraw.
    days = each(1, 90, 400)
    kill()
    wait(day * days)
    bad = just_taken("buoy", [900])
    set_disk_fault(:slow(100ms))  // so that the job is still at work as the requests arrive
    start([])
    if each(true, false) {
      expect anonymous().get("/bays/sea/cells/9/9").text_at("status")
        == if days < 100 { "closed_in_review" } else { "closed_unsampled" }
    }

    expect send_batch(log_in("lab"), bad, "sea").status() == 201
    expect anonymous().get("/bays/sea/cells/9/9").text_at("status") == "closed_polluted"
    set_disk_fault(:ok)
  })
}

// Jumps the clock ten days ahead, where a bad count is too old, and signs the water open.
fn open_on_fast_clock() -> Crew {
  crew = set_up_strip(Limits { ..strip_limits, max_age_days: 30 })
  _ = crew.enter("a", [(900, day * 25), (2, day)])
  expect shown() == "XXX"
  move_clock(day * 10)
  expect shown() == "RRR"
  wait(5s)
  crew.sign_open()
  crew
}

fn Crew.expect_closure_of_strip(self) {
  newest = @head.get("/bays/cove/reviews?limit=1")
  expect newest.text_at("reviews.0.kind") == "closure" and newest.int_at("reviews.0.cells") == 3
  expect shown() == "XXX"
}

test "water that opened on a fast clock closes by itself once the clock is put right" {
  with_server(() => {
    crew = open_on_fast_clock()
    move_clock(day * -10)
    wait(1m)
    crew.expect_closure_of_strip()
  })
}

test "if the clock is put right in an outage, the water closes before the first request" {
  with_server(() => {
    crew = open_on_fast_clock()
    kill()
    move_clock(day * -10)
    set_disk_fault(:slow(100ms))  // so that a job would still be at work as the request arrives
    start([])
    crew.expect_closure_of_strip()
    set_disk_fault(:ok)
  })
}

test "the map follows a clock that's put right at once, even if that can't be saved" {
  with_server(() => {
    crew = open_on_fast_clock()
    set_disk_fault(:full)
    move_clock(day * -10)
    expect shown() == "XXX"
    expect anonymous().get("/bays/cove/cells/0/0").json_at("may_harvest") == "false"
    wait(10m)
    set_disk_fault(:ok)
    wait(2m)
    crew.expect_closure_of_strip()
  })
}

test "water that was shown closed on a fast clock needs signatures once the clock is put right" {
  with_server(() => {
    crew = set_up_strip(latest_count_limits)
    _ = crew.enter("a", [(2, day)])
    crew.sign_open()
    move_clock(day * 40)
    expect shown() == "???"

    is_stopped = each(false, true)
    if is_stopped { kill() }
    move_clock(day * -40)
    if is_stopped { start([]) }
    expect shown() == "RRR"
  })
}
