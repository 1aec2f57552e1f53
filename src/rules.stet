// These run after every change, whichever route or job made it. If one is broken, nothing is saved.
part of state

pub State is saved_state.Stored {
  keeps_members = true

  fn rules(before: State, after: State, edit tx: Tx) {
    State { staff, bays, charts, samples, reviews } = after

    by_admin = staff.all_changes(before.staff, (_, _, _) => tx.role >= roles.admin_level)
    kept_by_admin = tx.keeps_rule("only the administrator appoints staff", by_admin)
    proved require kept_by_admin

    keeps_shape =
      bays.all_changes(before.bays, (_, was, now) => was is none or was?.grid == now?.grid)
    kept_shape = tx.keeps_rule("a bay keeps its shape", keeps_shape)
    proved require kept_shape

    role = before.staff.get(tx.user_id)
    by_laboratory = samples.all_changes(before.samples, (_, _, _) => role == :laboratory)
    kept_by_laboratory = tx.keeps_rule("only the laboratory enters or voids a count", by_laboratory)
    proved require kept_by_laboratory

    counts_last =
      samples.all_changes(before.samples, (_, was, now) => is_entry_or_voiding(was, now))
    kept_counts = tx.keeps_rule("no count is altered or removed", counts_last)
    proved require kept_counts

    truly_signed = reviews.all_changes(before.reviews, (_, was, now) => {
      is_kept_or_own(was?.field, now?.field, tx.user_id, role == :field_officer)
        and is_kept_or_own(was?.agency, now?.agency, tx.user_id, role == :agency_head)
    })

    kept_truly_signed = tx.keeps_rule("people sign for themselves, in their own role", truly_signed)
    proved require kept_truly_signed

    same_subject = reviews.all_changes(
      before.reviews,
      (_, was, now) => was is none or was?.change == now?.change,
    )
    kept_subject = tx.keeps_rule("what a review is about never changes", same_subject)
    proved require kept_subject

    only_approved = charts.all_changes(before.charts, (bay, was, now) => {
      now is some(chart) and opens_only(was, chart, newly_approved(before, after, bay))
    })

    kept_only_approved = tx.keeps_rule("a cell opens only on its second signature", only_approved)
    proved require kept_only_approved
    tx.guard_rule("the map follows the evidence", follows_evidence(before, after, tx.now))
  }
}

fn is_entry_or_voiding(was: Sample?, now: Sample?) -> Bool {
  earlier = was else return true
  earlier.voided is none and now is some(later) and Sample { ..later, voided: none } == earlier
}

fn is_kept_or_own(was: Stamp?, now: Stamp?, member_id: Str, holds_role: Bool) -> Bool {
  now == was or (holds_role and now is some(signature) and signature.member_id == member_id)
}

// The cells of the reopening that this change has approved, if both of its signers hold their
// posts.
fn newly_approved(before: State, after: State, bay: Str) -> List<Bool>? {
  (key, _) = try before.reviews.find(it => it.proposal, bay)
  review = try after.reviews.get(key)
  (first, second) = (try review.field, try review.agency)
  has_both = before.staff.get(first.member_id) == :field_officer
    and before.staff.get(second.member_id) == :agency_head
  if has_both and review.stage() is :approved { review.change.region } else { none }
}

fn opens_only(was: Chart?, now: Chart, approved: List<Bool>?) -> Bool {
  every cell, status in now.statuses {
    status is not :open
      or (was is some(earlier) and earlier.statuses.get(cell) == :open)
      or (approved is some(region) and region.get(cell) == true)
  }
}

// Whether a redraw would change nothing, in each bay that this change has touched.
fn follows_evidence(before: State, after: State, now: Moment) -> Bool {
  var touched = Set<Text>()
  _ = after.bays.all_changes(before.bays, (bay, _, _) => {
    touched.add(bay)
    true
  })

  _ = after.samples.all_changes(before.samples, ((bay, _), _, _) => {
    touched.add(bay)
    true
  })

  _ = after.charts.all_changes(before.charts, (bay, _, chart) => {
    is_catching_up = chart?.stale_at is some(time) and time <= now
    if not is_catching_up { touched.add(bay) }
    true
  })

  touched.all(
    bay => after.charts.get(bay) is some(chart) and after.redraw(bay, chart, now) == chart
  )
}
