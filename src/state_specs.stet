// How the claims describe a State. None of this runs.
part of state

// These two are about any chart, saved or not.

// Whether `chart` is right at `now`, given the bay's saved samples, layout and emergencies.
pub spec fn State.is_right_at(self, bay: Str, chart: Chart, now: Moment) -> Bool {
  @bays.row(bay) is some(layout)
    and follows(chart, @samples, bay, layout, now)
    and heeds(chart, @emergencies, bay, layout.grid)
}

// Whether `chart` has taken in all that's saved, so that only the clock can have put it out of
// date. One that doesn't say when it was drawn is always redrawn before it's used.
pub spec fn State.was_right_when_drawn(self, bay: Str, chart: Chart) -> Bool {
  if chart.drawn_on is some(day) { @is_right_at(bay, chart, day) } else { true }
}

// These three are about the bay's saved chart, and each says more than the one before.

// It was right on the day that it was drawn for, which a fast clock may have put in the future.
pub spec fn State.has_chart_for_some_day(self, bay: Str) -> Bool {
  @charts.row(bay) is some(chart) and @was_right_when_drawn(bay, chart)
}

// That day has come, so a reader only has to bring the chart forward.
pub spec fn State.has_chart_for_today_or_earlier(self, bay: Str, now: Moment) -> Bool {
  @has_chart_for_some_day(bay) and @charts.row(bay) is some(chart) and not chart.is_ahead_of(now)
}

// It's still right.
pub spec fn State.has_chart_for_this_moment(self, bay: Str, now: Moment) -> Bool {
  @has_chart_for_today_or_earlier(bay, now)
    and @charts.row(bay) is some(chart)
    and @is_right_at(bay, chart, now)
}

// The change that the review at `key` asks for, if that's a reopening and it can still be signed.
pub spec fn proposal_at(reviews: Reviews, key: (Text, Text)) -> Change? {
  found = try reviews.row(key)
  if found.is_proposal() { found.change } else { none }
}

// Whether any reopening that can be signed is about just the water that's waiting now, and the
// leases that are on it now.
pub spec fn State.proposes_rightly(self, bay: Str) -> Bool {
  every key: (Text, Text) {
    if key.0 == bay and proposal_at(@reviews, key) is some(change) {
      @bays.row(bay) is some(layout)
        and @charts.row(bay) is some(chart)
        and change.is_reopening_of(layout, chart)
    }
  }
}

pub spec fn State.has_proposal(self, bay: Str) -> Bool {
  any key: (Text, Text) { key.0 == bay and proposal_at(@reviews, key) is not none }
}

// Whether each reopening that's saved is the bay's pending one, or records what somebody decided.
// So they can't pile up as samples and leases are entered.
pub spec fn keeps_no_old_drafts(reviews: Reviews) -> Bool {
  opaque
  every key: (Text, Text) {
    if reviews.row(key) is some(found) and found.kind is :reopening {
      found.is_pending() or found.field is not none or found.objection is not none
    }
  }
}

// Whether all that has happened since `was` is that this bay's chart was redrawn.
pub spec fn State.is_redrawn_from(self, was: State, bay: Str) -> Bool {
  identical(self, State {
    ..was,
    charts: @charts,
    reviews: @reviews,
    filed: @filed,
    dropped: @dropped,
  })
    and @charts.differs_only_at(was.charts, bay)
    and (not keeps_no_old_drafts(was.reviews) or keeps_no_old_drafts(@reviews))
    and signs_nothing(was, self, bay)
    and match (was.charts.row(bay), @charts.row(bay)) {
      (some(earlier), some(chart)) => chart.opens_nothing_since(earlier)
      (earlier, chart) => earlier == chart
    }
}

pub spec fn State.differs_only_in_reviews(self, was: State) -> Bool {
  identical(self, State { ..was, reviews: @reviews, filed: @filed, dropped: @dropped })
}

// Whether reviews have only been superseded, added with no signatures or dropped as drafts, and
// only in this bay.
pub spec fn signs_nothing(was: State, now: State, bay: Str) -> Bool {
  now.reviews.has_same_origin(was.reviews)
    and now.filed.has_same_origin(was.filed)
    and now.dropped.has_same_origin(was.dropped)
    and (every key: (Text, Text) {
      was.dropped.row(key) is none or now.dropped.row(key) == was.dropped.row(key)
    })
    and (every key: (Text, Text) {
      was.filed.row(key) is none or now.filed.row(key) == was.filed.row(key)
    })
    and every key: (Text, Text) {
      match (was.reviews.row(key), now.reviews.row(key)) {
        (none, none) => true
        (none, some(added)) =>
          key.0 == bay and was.dropped.row(key) is none and now.is_newly_saved(key, added)
        (some(earlier), some(later)) => later == earlier
          or (key.0 == bay
            and earlier.is_proposal()
            and later.is_superseded_form_of(earlier)
            and later.change is none
            and now.filed.row(key) == earlier.change)
        (some(earlier), none) =>
          key.0 == bay and earlier.is_draft() and now.dropped.row(key) is not none
      }
    }
}

// Whether it has no signatures, and its map is where it belongs.
spec fn State.is_newly_saved(self, key: (Text, Text), added: Review) -> Bool {
  added.field is none
    and added.agency is none
    and not added.needs_filing()
    and (added.change is not none or @filed.row(key) is not none)
}
