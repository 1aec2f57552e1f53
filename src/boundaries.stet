// Keeps each bay's chart in step with its evidence. Every change to a bay goes through `change`.
import error
import server/saved_state { Tx }
import ./bay { Bay, Words, name_taken }
import ./chart { Chart }
import ./clearing { clear_waiting }
import ./review { Change, Objection, Refusal, Review }
import ./roles { Action }
import ./state { State, keeps_no_old_drafts, proposal_at, signs_nothing, stamp }

pub fn add_bay(edit state: State, edit tx: Tx, name: Str, take bay: Bay) {
  state.permit(tx.user_id, :set_up_bay)
  if state.bays.has(name) { fail name_taken() }
  state.charts.insert(name, Chart(bay.grid))
  state.bays.insert(name, bay)
  publish(edit state, edit tx, name, tx.now)
}

// Makes an edit if the caller's role allows `action`. In the same change, it clears whichever
// emergencies it then can, and redraws the chart.
pub fn change<R, E>(
  edit state: State,
  edit tx: Tx,
  bay: Str,
  action: Action,
  make_edit: fn(edit State) -> R fails E,
) -> R {
  state.permit(tx.user_id, action)

  // The jobs may be late, and nobody may sign on a chart from another day.
  catch_up(edit state, edit tx, bay)
  outcome = make_edit(edit state)
  if action is not :sign {  // A reviewer changes no evidence.
    layout = state.bay(bay)
    clear_waiting(edit state.emergencies, edit state.clearings, state.samples, bay, layout)
  }

  publish(edit state, edit tx, bay, tx.now)
  outcome
}

// A `change` that needs nothing but the Bay.
pub fn change_layout<E>(
  edit state: State,
  edit tx: Tx,
  bay: Str,
  action: Action,
  make_edit: fn(edit Bay) fails E,
) {
  change(edit state, edit tx, bay, action, current => current.edit_bay(bay, make_edit))
}

// Brings the chart to the present, whichever way the clock has moved since it was drawn.
pub fn catch_up(edit state: State, edit tx: Tx, bay: Str) {
  claim state.is_redrawn_from(old state, bay)
  claim if succeeds {
    identical(state, old state) or state.has_chart_for_today_or_earlier(bay, tx.now)
  }

  claim if succeeds and (old state).has_chart_for_some_day(bay) {
    state.has_chart_for_this_moment(bay, tx.now)
  }

  claim if succeeds and (old state).proposes_rightly(bay) { state.proposes_rightly(bay) }

  while state.saved_chart(bay).is_stale(tx.now) {
    invariant state.is_redrawn_from(old state, bay)
    invariant identical(state, old state) or state.has_chart_for_today_or_earlier(bay, tx.now)
    invariant if (old state).proposes_rightly(bay) { state.proposes_rightly(bay) }

    age(edit state, edit tx, bay)
  }

  if state.saved_chart(bay).is_ahead_of(tx.now) {
    tx.allow_when_full()
    publish(edit state, edit tx, bay, tx.now)
  }
}

// Redraws the chart for the moment at which it went stale. Taking each such moment in turn means
// that a failure which came and went while the server was down still leaves its water closed.
pub fn age(edit state: State, edit tx: Tx, bay: Str) {
  tx.allow_when_full()
  time = state.saved_chart(bay).stale_at else panic("only a stale chart is aged")
  if time > tx.now { return }  // The clock has been set back, and the job will try again.
  publish(edit state, edit tx, bay, time)
}

// Redraws the chart for `time` and puts it into force, with a review of whatever it closes and a
// proposal for what could reopen.
fn publish(edit state: State, edit tx: Tx, bay: Str, time: Moment) {
  claim state.is_redrawn_from(old state, bay)
  claim if succeeds { state.has_chart_for_this_moment(bay, time) }
  claim if succeeds { state.proposes_rightly(bay) }
  claim if succeeds
      and state.charts.row(bay) is some(chart)
      and chart.statuses.has(:closed_in_review) {
    state.has_proposal(bay)
  }

  // Whatever it closes gets a new review.
  claim if succeeds
      and (old state).charts.row(bay) is some(was)
      and state.charts.row(bay) is some(chart)
      and state.bays.row(bay) is some(layout)
      and not was.opens_nothing_since(chart) {
    any key: (Text, Text) {
      key.0 == bay
        and (old state).reviews.row(key) is none
        and state.reviews.row(key) is some(added)
        and added.kind is :closure
        and state.filed.row(key) is some(closed)
        and closed.is_closure_of(layout, was, chart)
    }
  }

  // Whatever the cause of a closure, it comes first when room is short.
  claim if succeeds
      and (old state).charts.row(bay) is some(was)
      and state.charts.row(bay) is some(chart)
      and not was.opens_nothing_since(chart) {
    Tx.allow_when_full called
  }

  (layout, saved) = (state.bay(bay), state.saved_chart(bay))
  chart = state.redraw(bay, saved, time)
  if review.closure(layout, saved, chart) is some(closed) {
    tx.allow_when_full()
    add_review(edit state, edit tx, bay, closed)
  }

  propose(edit state, edit tx, bay, review.reopening(layout, chart))
  state.charts.put(bay, chart)
}

// Makes `wanted` the bay's one pending reopening. One that differs is superseded, signatures and
// all.
fn propose(edit state: State, edit tx: Tx, bay: Str, wanted: Change?) {
  claim state.differs_only_in_reviews(old state)
  claim signs_nothing(old state, state, bay)
  claim if keeps_no_old_drafts(old state.reviews) { keeps_no_old_drafts(state.reviews) }
  claim if wanted?.kind == :reopening { state.has_proposal(bay) }
  claim every key: (Text, Text) {
    if key.0 == bay and proposal_at(state.reviews, key) is some(pending) {
      wanted is some(next) and next.is_same_decision(pending)
    }
  }

  if state.reviews.find(it => it.proposal, bay) is some((key, pending)) {
    shown = pending.change else panic("a proposal is never filed")
    if wanted is some(next) and next.is_same_decision(shown) { return }
    if pending.is_draft() {
      state.reviews.remove(key)  // Each has a whole map, and records no decision.
      state.dropped.insert(key, tx.now)
    } else {
      var outdated = pending
      outdated.supersede()
      state.save_review(key, outdated)
    }
  }

  if wanted is some(next) { add_review(edit state, edit tx, bay, next) }
}

fn add_review(edit state: State, edit tx: Tx, bay: Str, take change: Change) {
  key = (copy bay, tx.new_id())
  if state.reviews.has(key) or state.dropped.has(key) { panic("an id came twice") }
  state.save_review(key, Review(change, tx.now))
}

// Adds the caller's signature. The second one on a reopening opens its cells.
pub fn sign(edit state: State, edit tx: Tx, bay: Str, id: Str) -> Review {
  signature = stamp(tx)
  spec before = state
  change(edit state, edit tx, bay, :sign, current => {
    var signed = error.found(current.reviews.get((bay, id)))
    role = current.staff.get(signature.member_id) else panic("only staff are permitted")
    first_role = current.first_role(signed)
    signed.sign(signature, role, first_role) catch refusal { fail explain(refusal) }
    current.save_review((bay, id), signed)
    if signed.stage() is :approved and signed.kind is :reopening {
      approved = signed.change else panic("a proposal is never filed")

      // It was already the bay's proposal, since catching up signs nothing.
      prove before.reviews.row((bay, id)) is some(was)
        and was.is_pending()
        and was.change == signed.change

      current.charts.put(bay, current.saved_chart(bay).reopened(approved.region))
    }

    signed
  })
}

// Ends a reopening. If its water is still clean, a new one starts with no signatures.
pub fn send_back(edit state: State, edit tx: Tx, bay: Str, id: Str, reason: Words) -> Review {
  objection = Objection { reason, by: stamp(tx) }
  change(edit state, edit tx, bay, :sign, current => {
    var ended = error.found(current.reviews.get((bay, id)))
    ended.send_back(objection) catch refusal { fail explain(refusal) }
    current.save_review((bay, id), ended)
    ended
  })
}

fn explain(refusal: Refusal) -> error.Error {
  match refusal {
    :not_pending => error.conflict("the review has ended", code: "not_pending")
    :not_a_reviewer => error.forbidden("your role doesn't sign", code: "wrong_role")
    :already_signed => error.conflict("a field officer has signed", code: "already_signed")
    :needs_field_signature => error.conflict("a field officer signs first", code: "field_first")
    :same_person => error.conflict("one person can't give both signatures", code: "same_person")
    :not_a_reopening => error.conflict("a closure can't be sent back", code: "not_a_reopening")
  }
}
