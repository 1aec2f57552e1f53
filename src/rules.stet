// What every change has to keep, whichever route or job makes it. `rules` lists it all. Each rule
// that has a function here is both proved and checked on every change. The rest are only proved,
// and proved_rules.stet says what they mean.
part of state

pub State is saved_state.Stored {
  keeps_members = true

  fn rules(before: State, after: State, edit tx: Tx) {
    // Staff and bays
    only_admin_appoints(before, after, edit tx)
    bays_keep_their_shape(before, after, edit tx)

    // Samples
    only_laboratory_counts(before, after, edit tx)
    counts_are_kept(before, after, edit tx)
    samples_are_not_ahead(before, after, edit tx)

    // Reviews
    people_sign_for_themselves(before, after, edit tx)
    only_drafts_are_removed(before, after, edit tx)
    reviews_keep_their_subject(before, after, edit tx)
    dropped_ids_are_not_reused(before, after, edit tx)
    reviews_come_with_maps(before, after, edit tx)
    filed_maps_are_kept(before, after, edit tx)
    only_proposals_hold_maps(before, after, edit tx)
    opening_takes_two_signatures(before, after, edit tx)

    // Emergencies
    emergencies_are_kept(before, after, edit tx)
    only_agency_head_withdraws(before, after, edit tx)
    withdrawals_are_final(before, after, edit tx)
    counts_stay_in_their_alarm(before, after, edit tx)

    // These never run, so they can't turn away the count that would close a bed.
    if not tx.skips_proof {
      // The map follows the evidence, and only clean water opens.
      proved require every bay: Text { follows_evidence(before, after, bay, tx.now) }
      proved require every bay: Text {
        if before.has_chart_for_some_day(bay) { opens_only_clean(before, after, bay, tx.now) }
      }

      // A reopening that can be signed matches the map, and drafts don't pile up.
      proved require every bay: Text {
        if before.proposes_rightly(bay) { after.proposes_rightly(bay) }
      }

      proved require if keeps_no_old_drafts(before.reviews) { keeps_no_old_drafts(after.reviews) }

      // An emergency clears only on enough samples, and a voiding or a late count has it judged
      // again.
      proved require every key: (Text, Text) { clears_rightly(before, after, key) }
      proved require if clearings_stand(before.emergencies, before.clearings, before.samples) {
        clearings_stand(after.emergencies, after.clearings, after.samples)
      }

      proved require if clearings_stand(before.emergencies, before.clearings, before.samples) {
        every key: (Text, Text) { heeds_late_counts(before, after, key) }
      }

      // A withdrawal takes back no more of an alarm's counts than it should.
      proved require every key: (Text, Text) { hands_on_counts(before, after, key) }
    }
  }
}

fn only_admin_appoints(before: State, after: State, edit tx: Tx) {
  kept = tx.keeps_rule(
    "only the administrator appoints staff",
    after.staff.all_changes(before.staff, (_, _, _) => tx.role >= roles.admin_level),
  )
  proved require kept
}

fn bays_keep_their_shape(before: State, after: State, edit tx: Tx) {
  kept = tx.keeps_rule(
    "a bay keeps its shape",
    after.bays.all_changes(before.bays, (_, was, now) => was is none or was?.grid == now?.grid),
  )
  proved require kept
}

fn only_laboratory_counts(before: State, after: State, edit tx: Tx) {
  role = before.staff.get(tx.user_id)
  kept = tx.keeps_rule(
    "only the laboratory enters or voids a count",
    after.samples.all_changes(before.samples, (_, _, _) => role == :laboratory),
  )
  proved require kept
}

fn counts_are_kept(before: State, after: State, edit tx: Tx) {
  kept = tx.keeps_rule(
    "no count is altered or removed",
    after.samples.all_changes(before.samples, (_, was, now) => is_entry_or_voiding(was, now)),
  )
  proved require kept
}

// `tx.now` is in whole milliseconds.
fn samples_are_not_ahead(before: State, after: State, edit tx: Tx) {
  kept = tx.keeps_rule(
    "no new sample is dated over five minutes ahead",
    after.samples.all_changes(before.samples, (_, was, now) => {
      was is not none or (now is some(sample) and sample.taken_at.round_down(1ms) <= tx.now + 5m)
    }),
  )
  proved require kept
}

fn is_entry_or_voiding(was: Sample?, now: Sample?) -> Bool {
  earlier = was else return true
  earlier.voided is none and now is some(later) and Sample { ..later, voided: none } == earlier
}

fn people_sign_for_themselves(before: State, after: State, edit tx: Tx) {
  role = before.staff.get(tx.user_id)
  kept = tx.keeps_rule(
    "people sign for themselves, in their own role",
    after.reviews.all_changes(before.reviews, (_, was, now) => {
      is_kept_or_own(was?.field, now?.field, tx.user_id, role == :field_officer)
        and is_kept_or_own(was?.agency, now?.agency, tx.user_id, role == :agency_head)
    }),
  )
  proved require kept
}

fn only_drafts_are_removed(before: State, after: State, edit tx: Tx) {
  kept = tx.keeps_rule(
    "only a draft can be removed",
    after.reviews.all_changes(before.reviews, (_, was, now) => {
      was is none or now is not none or was?.is_draft() == true
    }),
  )
  proved require kept
}

fn reviews_keep_their_subject(before: State, after: State, edit tx: Tx) {
  kept = tx.keeps_rule(
    "what a review is about never changes",
    after.reviews.all_changes(before.reviews, (key, was, now) => {
      was is none or now is none or after.keeps_subject(key, was, now)
    }),
  )
  proved require kept
}

// So an officer who was shown a draft can't later sign something else by its id.
fn dropped_ids_are_not_reused(before: State, after: State, edit tx: Tx) {
  kept = tx.keeps_rule(
    "a dropped draft's id is never used again",
    after.dropped.all_old_rows(before.dropped, _ => false)
      and after.reviews.all_changes(before.reviews, (key, was, now) => {
        if now is none {
          after.dropped.has(key)
        } else {
          was is not none or not before.dropped.has(key)
        }
      }),
  )
  proved require kept
}

fn is_kept_or_own(was: Stamp?, now: Stamp?, member_id: Str, holds_role: Bool) -> Bool {
  now == was or (holds_role and now is some(signature) and signature.member_id == member_id)
}

// Whether a review is about just what it was, though that may since have been filed.
fn State.keeps_subject(self, key: (Text, Text), was: Review?, now: Review?) -> Bool {
  (earlier, later) = (was else return false, now else return false)
  later.kind == earlier.kind
    and later.cells == earlier.cells
    and (later.change == earlier.change
      or (later.change is none and @filed.get(key) == earlier.change))
}

fn reviews_come_with_maps(before: State, after: State, edit tx: Tx) {
  kept = tx.keeps_rule(
    "a new review is saved with its map",
    after.reviews.all_changes(before.reviews, (key, was, now) => {
      was is not none or now?.change is not none or after.filed.has(key)
    }),
  )
  proved require kept
}

fn filed_maps_are_kept(before: State, after: State, edit tx: Tx) {
  kept = tx.keeps_rule(
    "what's filed is never altered or removed",
    after.filed.all_old_rows(before.filed, _ => false),
  )
  proved require kept
}

fn only_proposals_hold_maps(before: State, after: State, edit tx: Tx) {
  kept = tx.keeps_rule(
    "only a proposal keeps its map in memory",
    after.reviews.all_changes(before.reviews, (_, _, now) => now?.needs_filing() != true),
  )
  proved require kept
}

fn opening_takes_two_signatures(before: State, after: State, edit tx: Tx) {
  kept = tx.keeps_rule(
    "a cell opens only on its second signature",
    after.charts.all_changes(before.charts, (bay, was, now) => {
      now is some(chart) and opens_only(was, chart, newly_approved(before, after, bay))
    }),
  )
  proved require kept
}

// The cells of the reopening that this change has approved, if both of its signers hold their
// posts.
fn newly_approved(before: State, after: State, bay: Str) -> List<Bool>? {
  (key, proposal) = try before.reviews.find(it => it.proposal, bay)
  review = try after.reviews.get(key)
  (first, second) = (try review.field, try review.agency)
  has_both = before.staff.get(first.member_id) == :field_officer
    and before.staff.get(second.member_id) == :agency_head
  if has_both and review.stage() is :approved { proposal.change?.region } else { none }
}

fn opens_only(was: Chart?, now: Chart, approved: List<Bool>?) -> Bool {
  every cell, status in now.statuses {
    status is not :open
      or (was is some(earlier) and earlier.statuses.get(cell) == :open)
      or (approved is some(region) and region.get(cell) == true)
  }
}

fn emergencies_are_kept(before: State, after: State, edit tx: Tx) {
  kept = tx.keeps_rule(
    "no emergency is altered or removed",
    after.emergencies.all_changes(before.emergencies, (_, was, now) => keeps_terms(was, now)),
  )
  proved require kept
}

fn only_agency_head_withdraws(before: State, after: State, edit tx: Tx) {
  role = before.staff.get(tx.user_id)
  kept = tx.keeps_rule(
    "only an agency head withdraws, with their own stamp",
    after.emergencies.all_changes(before.emergencies, (_, was, now) => {
      withdrawal = now?.withdrawal else return true
      was?.withdrawal is not none
        or (role == :agency_head
          and withdrawal.by.member_id == tx.user_id
          and withdrawal.by.at == tx.now)
    }),
  )
  proved require kept
}

fn withdrawals_are_final(before: State, after: State, edit tx: Tx) {
  kept = tx.keeps_rule(
    "a withdrawal is final",
    after.emergencies.all_changes(before.emergencies, (_, was, now) => {
      was?.withdrawal is none or now == was
    }),
  )
  proved require kept
}

fn counts_stay_in_their_alarm(before: State, after: State, edit tx: Tx) {
  kept = tx.keeps_rule(
    "no count leaves its alarm",
    after.alarm_counts.all_old_rows(before.alarm_counts, _ => false),
  )
  proved require kept
}

fn keeps_terms(was: Emergency?, now: Emergency?) -> Bool {
  (earlier, later) = (was else return true, now else return false)
  later.terms == earlier.terms
    and later.declared == earlier.declared
    and later.alarm_station == earlier.alarm_station
    and keeps_ending(earlier, later)
}

// Only an alarm's end can move, and never earlier, so no wait is cut short.
fn keeps_ending(earlier: Emergency, later: Emergency) -> Bool {
  (was, now) = (earlier.ending else return true, later.ending else return false)
  now == was or (earlier.alarm_station is not none and now.by == was.by and now.at > was.at)
}
