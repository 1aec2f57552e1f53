// What every change has to keep, whichever route or job makes it.
part of state

pub State is saved_state.Stored {
  keeps_members = true

  fn rules(before: State, after: State, edit tx: Tx) {
    State {
      staff,
      bays,
      charts,
      samples,
      reviews,
      filed,
      dropped,
      emergencies,
      clearings,
      alarm_counts,
    } = after

    by_admin = staff.all_changes(before.staff, (_, _, _) => tx.role >= roles.admin_level)
    kept_by_admin = tx.keeps_rule("only the administrator appoints staff", by_admin)
    proved require kept_by_admin

    keeps_shape =
      bays.all_changes(before.bays, (_, was, now) => was is none or was?.grid == now?.grid)
    kept_shape = tx.keeps_rule("a bay keeps its shape", keeps_shape)
    proved require kept_shape

    role = before.staff.get(tx.user_id)
    by_laboratory = samples.all_changes(before.samples, (_, _, _) => role == :laboratory)
    kept_by_laboratory = tx.keeps_rule("only the laboratory enters or voids a count", by_laboratory)
    proved require kept_by_laboratory

    counts_last =
      samples.all_changes(before.samples, (_, was, now) => is_entry_or_voiding(was, now))
    kept_counts = tx.keeps_rule("no count is altered or removed", counts_last)
    proved require kept_counts

    // `tx.now` is in whole milliseconds.
    not_ahead = samples.all_changes(before.samples, (_, was, now) => {
      was is not none or (now is some(sample) and sample.taken_at.round_down(1ms) <= tx.now + 5m)
    })

    kept_not_ahead = tx.keeps_rule("no new sample is dated over five minutes ahead", not_ahead)
    proved require kept_not_ahead

    truly_signed = reviews.all_changes(before.reviews, (_, was, now) => {
      is_kept_or_own(was?.field, now?.field, tx.user_id, role == :field_officer)
        and is_kept_or_own(was?.agency, now?.agency, tx.user_id, role == :agency_head)
    })

    kept_truly_signed = tx.keeps_rule("people sign for themselves, in their own role", truly_signed)
    proved require kept_truly_signed

    on_record = reviews.all_changes(before.reviews, (key, was, now) => {
      was is none or was?.is_draft() == true or after.keeps_subject(key, was, now)
    })

    kept_on_record = tx.keeps_rule("only a draft can be removed or replaced", on_record)
    proved require kept_on_record

    same_subject = reviews.all_changes(
      before.reviews,
      (key, was, now) => was is none or now is none or after.keeps_subject(key, was, now),
    )

    kept_subject = tx.keeps_rule("what a review is about never changes", same_subject)
    proved require kept_subject

    // So an officer who was shown a draft can't later sign something else by its id.
    ids_are_new = dropped.all_old_rows(before.dropped, _ => false)
      and reviews.all_changes(before.reviews, (key, was, now) => {
        if now is none { dropped.has(key) } else { was is not none or not before.dropped.has(key) }
      })

    kept_new_ids = tx.keeps_rule("a dropped draft's id is never used again", ids_are_new)
    proved require kept_new_ids

    is_whole = reviews.all_changes(before.reviews, (key, was, now) => {
      was is not none or now?.change is not none or filed.has(key)
    })

    kept_whole = tx.keeps_rule("a new review is saved with its map", is_whole)
    proved require kept_whole

    stays_filed = filed.all_old_rows(before.filed, _ => false)
    kept_filed = tx.keeps_rule("what's filed is never altered or removed", stays_filed)
    proved require kept_filed

    leaves_room = reviews.all_changes(before.reviews, (_, _, now) => now?.needs_filing() != true)
    kept_room = tx.keeps_rule("only a proposal keeps its map in memory", leaves_room)
    proved require kept_room

    only_approved = charts.all_changes(before.charts, (bay, was, now) => {
      now is some(chart) and opens_only(was, chart, newly_approved(before, after, bay))
    })

    kept_only_approved = tx.keeps_rule("a cell opens only on its second signature", only_approved)
    proved require kept_only_approved

    emergencies_last =
      emergencies.all_changes(before.emergencies, (_, was, now) => keeps_terms(was, now))
    kept_emergencies = tx.keeps_rule("no emergency is altered or removed", emergencies_last)
    proved require kept_emergencies

    by_head = emergencies.all_changes(before.emergencies, (_, was, now) => {
      withdrawal = now?.withdrawal else return true
      was?.withdrawal is not none
        or (role == :agency_head
          and withdrawal.by.member_id == tx.user_id
          and withdrawal.by.at == tx.now)
    })

    kept_by_head = tx.keeps_rule("only an agency head withdraws, with their own stamp", by_head)
    proved require kept_by_head

    is_final = emergencies.all_changes(
      before.emergencies,
      (_, was, now) => was?.withdrawal is none or now == was,
    )
    kept_final = tx.keeps_rule("a withdrawal is final", is_final)
    proved require kept_final

    counts_stay = alarm_counts.all_old_rows(before.alarm_counts, _ => false)
    kept_in_alarm = tx.keeps_rule("no count leaves its alarm", counts_stay)
    proved require kept_in_alarm

    // These never run, so they can't turn away the count that would close a bed.
    if not tx.skips_proof {
      proved require every bay: Text { follows_evidence(before, after, bay, tx.now) }
      proved require every bay: Text {
        if before.is_in_step(bay) { opens_only_clean(before, after, bay, tx.now) }
      }

      proved require every bay: Text {
        if before.proposes_rightly(bay) { after.proposes_rightly(bay) }
      }

      proved require if keeps_no_old_drafts(before.reviews) { keeps_no_old_drafts(reviews) }
      proved require every key: (Text, Text) { clears_rightly(before, after, key) }
      proved require every key: (Text, Text) { hands_on_counts(before, after, key) }
      proved require if clearings_stand(before.emergencies, before.clearings, before.samples) {
        clearings_stand(emergencies, clearings, samples)
      }

      proved require if clearings_stand(before.emergencies, before.clearings, before.samples) {
        every key: (Text, Text) { heeds_late_counts(before, after, key) }
      }
    }
  }
}

fn is_entry_or_voiding(was: Sample?, now: Sample?) -> Bool {
  earlier = was else return true
  earlier.voided is none and now is some(later) and Sample { ..later, voided: none } == earlier
}

fn keeps_terms(was: Emergency?, now: Emergency?) -> Bool {
  (earlier, later) = (was else return true, now else return false)
  later.terms == earlier.terms
    and later.declared == earlier.declared
    and later.alarm_station == earlier.alarm_station
    and keeps_ending(earlier, later)
}

// Only an alarm's end can move, and never earlier, so no wait is cut short.
fn keeps_ending(earlier: Emergency, later: Emergency) -> Bool {
  (was, now) = (earlier.ending else return true, later.ending else return false)
  now == was or (earlier.alarm_station is not none and now.by == was.by and now.at > was.at)
}

// Whether a review is about just what it was, though that may since have been filed.
fn State.keeps_subject(self, key: (Text, Text), was: Review?, now: Review?) -> Bool {
  (earlier, later) = (was else return false, now else return false)
  later.kind == earlier.kind
    and later.cells == earlier.cells
    and (later.change == earlier.change
      or (later.change is none and @filed.get(key) == earlier.change))
}

fn is_kept_or_own(was: Stamp?, now: Stamp?, member_id: Str, holds_role: Bool) -> Bool {
  now == was or (holds_role and now is some(signature) and signature.member_id == member_id)
}

// The cells of the reopening that this change has approved, if both of its signers hold their
// posts.
fn newly_approved(before: State, after: State, bay: Str) -> List<Bool>? {
  (key, proposal) = try before.reviews.find(it => it.proposal, bay)
  review = try after.reviews.get(key)
  (first, second) = (try review.field, try review.agency)
  has_both = before.staff.get(first.member_id) == :field_officer
    and before.staff.get(second.member_id) == :agency_head
  if has_both and review.stage() is :approved { proposal.change?.region } else { none }
}

fn opens_only(was: Chart?, now: Chart, approved: List<Bool>?) -> Bool {
  every cell, status in now.statuses {
    status is not :open
      or (was is some(earlier) and earlier.statuses.get(cell) == :open)
      or (approved is some(region) and region.get(cell) == true)
  }
}

spec fn has_same_evidence(before: State, after: State, bay: Str) -> Bool {
  after.bays.row(bay) == before.bays.row(bay)
    and agree_on(before.samples, after.samples, bay)
    and has_same_emergencies(before.emergencies, after.emergencies, bay)
}

// A change to a bay's evidence leaves its chart right for `now`. Any other change to the chart
// leaves it right for that moment or an earlier one, from which a reader catches up.
spec fn follows_evidence(before: State, after: State, bay: Str, now: Moment) -> Bool {
  if has_same_evidence(before, after, bay) {
    after.charts.row(bay) == before.charts.row(bay) or after.is_drawn_by(bay, now)
  } else {
    after.is_up_to_date(bay, now)
  }
}

// Each cell that opens is clean on a chart that's right at `now`.
spec fn opens_only_clean(before: State, after: State, bay: Str, now: Moment) -> Bool {
  before.charts.row(bay) is some(was)
    and after.charts.row(bay) is some(chart)
    and (chart.opens_nothing_since(was) or any basis: Chart {
      after.supports(bay, basis, now) and every cell in 0..chart.statuses.size {
        if chart.is_open(cell) {
          was.is_open(cell) or basis.statuses.get(cell) == :closed_in_review
        }
      }
    })
}

// If the emergency is cleared, either it already was on the same samples, or they're enough now.
spec fn clears_rightly(before: State, after: State, key: (Text, Text)) -> Bool {
  found = after.emergencies.row(key) else return true
  found.cleared_through is none
    or (before.emergencies.row(key) == found
      and before.clearings.row(key) == after.clearings.row(key))
    or after.has_grounds_for(key)
}

// Whether the samples that the emergency is cleared on are enough, as the evidence stands.
spec fn State.has_grounds_for(self, key: (Text, Text)) -> Bool {
  @emergencies.row(key) is some(found)
    and @bays.row(key.0) is some(layout)
    and @clearings.row(key) is some(ids)
    and is_cleared_by(found.terms, found.ending, ids, @samples, key.0, layout)
}

// A new high count that was taken among the samples that cleared an emergency has it judged again.
spec fn heeds_late_counts(before: State, after: State, key: (Text, Text)) -> Bool {
  every late_key: (Text, Text) {
    if late_key.0 == key.0
        and before.samples.row(late_key) is none
        and after.samples.row(late_key) is some(late)
        and before.clearings.row(key) is some(ids)
        and after.bays.row(key.0) is some(layout)
        and is_high_among(late, ids, after.samples, key.0, layout.limits) {
      after.clearings.row(key) is none or after.has_grounds_for(key)
    }
  }
}

// If this change withdraws the alarm, each count that it doesn't take back is in another.
spec fn hands_on_counts(before: State, after: State, key: (Text, Text)) -> Bool {
  was = before.emergencies.row(key) else return true
  now = after.emergencies.row(key) else return true
  was.withdrawal is not none or now.withdrawal is none or any heir: Text {
    every id: Text {
      if is_left(before.alarm_counts, before.samples, key.0, key.1, id) {
        after.alarm_counts.row((key.0, heir, id)) is not none
          and takes_over(after.emergencies.row((key.0, heir)), was, before.samples.row((key.0, id)))
      }
    }
  }
}

// A new store has no bays, so by this each bay is always in step, however the clock moves.
pub proof fn bays_stay_in_step(before: State, after: State, bay: Str, now: Moment) {
  require follows_evidence(before, after, bay, now)
  require before.bays.row(bay) is none or before.is_in_step(bay)
  claim after.bays.row(bay) is none or after.is_in_step(bay)
}
