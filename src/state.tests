// These break each rule on purpose. The routes never do, so nothing else would notice a weakened
// one.
import ./bay { Station }
import ./emergency { Ending, Terms, Withdrawal }
import ./fixtures { at, bay_of }
import ./quality { Count }
import ./sample { Voiding }

const now = Moment.epoch()

fn by(name: Str) -> Stamp { Stamp { member_id: name, name, at: now } }

fn State.put_count(edit self, number: Int, count: Count, voided: Voiding? = none) {
  sample = Sample { station: "s", taken_at: now - 1s * number, count, entered: by("lab"), voided }
  @samples.put(("cove", "{number}"), sample)
}

fn State.save_redraw(edit self) {
  @charts.put("cove", @redraw("cove", @saved_chart("cove"), now))
}

fn State.open_cell(edit self) { @charts.put("cove", @saved_chart("cove").reopened([true])) }

fn State.approve(edit self, name: Str) {
  var signed = error.found(@reviews.get(("cove", "r")))
  signed.sign(by(name), :agency_head, :field_officer)
  @save_review(("cove", "r"), signed)
}

// One clean cell, whose reopening has a field officer's signature.
fn half_signed() -> State {
  var state = State {}, layout = bay_of(["."])
  state.staff.put("lab", :laboratory)
  state.staff.put("fay", :field_officer)
  state.staff.put("hal", :agency_head)
  layout.add_station(Station { name: "s", at: at(0, 0) })
  state.bays.put("cove", layout)
  state.charts.put("cove", Chart(layout.grid))
  for number in 0..4 { state.put_count(number, 2) }
  state.save_redraw()
  change = review.reopening(layout, state.saved_chart("cove")) else panic("it's clean")
  var proposal = Review(change, now)
  proposal.sign(by("fay"), :field_officer, none)
  state.reviews.put(("cove", "r"), proposal)
  state
}

// The name of the rule that this edit breaks, or "".
fn broken<E>(user_id: Str, make_edit: fn(edit State) fails E) -> Text {
  broken_from(half_signed(), user_id, make_edit)
}

fn broken_from<E>(before: State, user_id: Str, make_edit: fn(edit State) fails E) -> Text {
  var after = copy before, tx = saved_state.fake_tx(user_id, now)
  make_edit(edit after)
  saved_state.run_rules(before, after, edit tx)
  if tx.broken_rule is some(rule) { "{rule.text()}" } else { "" }
}

test "only the administrator appoints staff" {
  expect broken("hal", state => state.staff.remove("fay")).contains("administrator")
}

test "a bay keeps its shape" {
  expect broken("hal", state => state.bays.put("cove", bay_of(["#"]))).contains("shape")
}

test "only the laboratory enters or voids a count" {
  user = each("lab", "fay", "hal", "")
  rule = broken(user, state => {
    if each(true, false) {
      state.put_count(9, 2)
    } else {
      state.put_count(0, 2, Voiding { reason: "warm", by: by(user) })
    }

    state.save_redraw()
  })

  expect if user == "lab" { rule == "" } else { rule.contains("laboratory") }
}

test "no count is altered or removed" {
  expect broken("lab", state => state.put_count(0, 3)).contains("altered")
  expect broken("lab", state => state.samples.remove(("cove", "0"))).contains("altered")
}

test "a voiding is final, and can't hide an altered count" {
  voiding = Voiding { reason: "warm", by: by("lab") }
  expect broken("lab", state => state.put_count(0, 3, voiding)).contains("altered")

  var before = half_signed()
  before.put_count(0, 2, voiding)
  instead = each(none, some(Voiding { ..voiding, reason: "late" }))
  expect broken_from(before, "lab", state => state.put_count(0, 2, instead)).contains("altered")
}

test "no new sample is dated ahead, and one that was saved can still be voided" {
  expect broken("lab", state => state.put_count(-300, 2)) == ""
  expect broken("lab", state => state.put_count(-301, 2)).contains("ahead")

  var before = half_signed()
  before.put_count(-80_000, 2)
  voiding = Voiding { reason: "misdated", by: by("lab") }
  expect broken_from(before, "lab", state => state.put_count(-80_000, 2, voiding)) == ""
}

test "nobody signs for another, or outside their role" {
  expect broken("hal", state => state.approve("hilda")).contains("themselves")
  expect broken("lab", state => state.approve("lab")).contains("own role")
}

test "a signed review can't be swapped for another" {
  rule = broken("fay", state => {
    var swapped = Review(Change { ..state.change_of(("cove", "r")), region: [false] }, now)
    swapped.sign(by("fay"), :field_officer, none)
    state.reviews.put(("cove", "r"), swapped)
  })

  expect rule.contains("never changes")
}

test "a draft can't be swapped for another, since an officer may be about to sign it" {
  var before = half_signed()
  change = before.change_of(("cove", "r"))
  before.reviews.put(("cove", "r"), Review(change, now))
  swapped = Review(review.Change { ..change, region: [false] }, now)
  rule = broken_from(before, "fay", state => state.reviews.put(("cove", "r"), swapped))
  expect rule.contains("never changes")
}

test "a dropped draft's id is remembered, and never used again" {
  key: (Text, Text) = ("cove", "r")
  var before = half_signed()
  draft = Review(before.change_of(key), now)
  before.reviews.put(key, draft)
  expect broken_from(before, "fay", state => state.reviews.remove(key)).contains("used again")

  before.reviews.remove(key)
  before.dropped.put(key, now)
  expect broken_from(before, "fay", state => state.reviews.put(key, draft)).contains("used again")
  expect broken_from(before, "fay", state => state.dropped.remove(key)).contains("used again")
  expect broken_from(before, "fay", state => state.reviews.put(("cove", "s"), draft)) == ""
}

test "a closure, or a reopening that somebody has acted on, can't be removed" {
  var before = half_signed()
  signed = error.found(before.reviews.get(("cove", "r")))
  change = before.change_of(("cove", "r"))
  var sent_back = Review(change, now)
  sent_back.send_back(review.Objection { reason: "a sewer burst", by: by("fay") })
  closure = Review(review.Change { ..change, kind: :closure }, now)
  (kept, rule) = each((signed, "themselves"), (sent_back, "removed"), (closure, "removed"))
  before.reviews.put(("cove", "r"), kept)
  expect broken_from(before, "fay", state => state.reviews.remove(("cove", "r"))).contains(rule)
}

test "a review that has ended is filed, as it was, and for good" {
  key: (Text, Text) = ("cove", "r")
  var approved = half_signed()
  change = approved.change_of(key)
  other = Change { ..change, region: [false] }
  approved.approve("hal")
  expect approved.reviews.get(key)?.change is none and approved.change_of(key) == change

  expect broken("hal", state => {
    expect state.reviews.update(key, it => it.sign(by("hal"), :agency_head, :field_officer))
  }).contains("in memory")

  expect broken("hal", state => {
    state.approve("hal")
    state.filed.put(key, other)
  }).contains("never changes")

  expect broken_from(approved, "hal", state => state.filed.put(key, other)).contains("altered")
  expect broken_from(approved, "hal", state => state.filed.remove(key)).contains("removed")
}

test "a closure can't be saved without its map" {
  rule = broken("lab", state => {
    var closure = Review(Change { ..state.change_of(("cove", "r")), kind: :closure }, now)
    _ = closure.take_for_filing()
    state.reviews.put(("cove", "c"), closure)
  })

  expect rule.contains("with its map")
}

test "a cell opens only on its second signature" {
  expect broken("hal", state => state.open_cell()).contains("second signature")
  expect broken("hal", state => {
    state.approve("hal")
    state.open_cell()
  }) == ""
}

test "a cell doesn't open on a signature that has lapsed" {
  var before = half_signed()
  before.staff.remove("fay")
  rule = broken_from(before, "hal", state => {
    state.approve("hal")
    state.open_cell()
  })

  expect rule.contains("second signature")
}

test "a chart that doesn't say when it was drawn is redrawn before it's used" {
  var state = half_signed()
  state.charts.put("cove", Chart(state.bay("cove").grid))
  expect state.chart_at("cove", now).rows() == ["R"]
}

fn spill() -> Emergency {
  terms = Terms {
    reason: "a sewer broke",
    at: at(0, 0),
    reach: 1,
    began_at: now - 9h,
    wait_hours: 1,
    clean_samples: 1,
  }

  Emergency { terms, declared: by("fay") }
}

test "no emergency is altered or removed" {
  key: (Text, Text) = ("cove", "e")
  var before = half_signed(), shrunk = spill()
  before.emergencies.put(key, spill())
  shrunk.terms.reach = 0
  expect broken_from(before, "fay", state => state.emergencies.put(key, shrunk)).contains("altered")
  expect broken_from(before, "fay", state => state.emergencies.remove(key)).contains("removed")
}

test "only an alarm's end moves, and only later" {
  key: (Text, Text) = ("cove", "e")
  (is_alarm, shift) = (each(false, true), each(1s, -1s))
  var before = half_signed(), ended = spill()
  if is_alarm { ended.alarm_station = "s" }
  ended.ending = Ending { at: now, by: by("lab") }
  before.emergencies.put(key, ended)
  ended.ending = Ending { at: now + shift, by: by("lab") }
  rule = broken_from(before, "lab", state => state.emergencies.put(key, ended))
  expect if is_alarm and shift > 0s { rule == "" } else { rule.contains("altered") }
}

fn withdrawn_by(mark: Stamp) -> Emergency {
  Emergency { ..spill(), withdrawal: Withdrawal { reason: "wrong creek", by: mark } }
}

test "only an agency head withdraws, with their own stamp" {
  key: (Text, Text) = ("cove", "e")
  var before = half_signed()
  if each(false, true) { before.emergencies.put(key, spill()) }
  user_id = each("hal", "fay", "lab", "")
  mark = Stamp { ..by(each("hal", "fay", "lab", "")), at: now - each(0s, 1s) }
  rule = broken_from(before, user_id, state => state.emergencies.put(key, withdrawn_by(mark)))
  expect if user_id == "hal" and mark == by("hal") {
    rule == ""
  } else {
    rule.contains("withdraws")
  }
}

test "a withdrawal is final" {
  key: (Text, Text) = ("cove", "e")
  withdrawn = withdrawn_by(by("hal"))
  var before = half_signed()
  before.emergencies.put(key, withdrawn)
  for altered in [
    spill(),
    withdrawn_by(by("fay")),
    Emergency { ..withdrawn, withdrawal: Withdrawal { reason: "a typo", by: by("hal") } },
    Emergency { ..withdrawn, ending: Ending { at: now, by: by("hal") } },
  ] {
    expect broken_from(before, "hal", state => state.emergencies.put(key, altered))
      .contains("final")
  }
}

test "no count leaves its alarm" {
  key: (Text, Text, Text) = ("cove", "e", "0")
  var before = half_signed()
  before.alarm_counts.put(key, :joined)
  expect broken_from(before, "lab", state => state.alarm_counts.remove(key)).contains("its alarm")
  expect broken_from(before, "lab", state => state.alarm_counts.put(key, :declared))
    .contains("its alarm")
}
