// The stored data. rules.stet has what every change to it has to pass.
part rules, proved_rules, state_specs

import error
import server/saved_state { Tx }
import server/store
import ./alarm { AlarmCounts, is_left, takes_over }
import ./bay { Bay }
import ./chart { Chart }
import ./clearing { Clearings, clearings_stand, is_cleared_by, is_high_among }
import ./emergency { Emergencies, Emergency, spills }
import ./evidence { agree_on, follows, has_same_emergencies, heeds, right_all_day }
import ./review { Change, Review }
import ./roles { Action, Role, Stamp }
import ./sample { Sample, Samples, recent_history }

pub data ChartIndexes { stale: store.Due }

pub ChartIndexes is store.Indexes<Text, Chart> {
  fn add_keys(edit self, _bay: Text, chart: Chart) { @stale.add(chart.stale_at) }
}

// `proposal` finds a bay's pending reopening, of which there's at most one. `unfiled` finds those
// of its other reviews whose maps an earlier build left in memory.
pub data ReviewIndexes { proposal: store.Index<Text>, unfiled: store.Index<Text> }

pub ReviewIndexes is store.Indexes<(Text, Text), Review> {
  fn add_keys(edit self, key: (Text, Text), review: Review) {
    if review.is_proposal() { @proposal.add_unique(key.0) }
    if review.needs_filing() { @unfiled.add(key.0) }
  }
}

// By bay and id.
pub type Reviews = store.Table<(Text, Text), Review, store.InMemory, ReviewIndexes>

pub type State {
  pub staff: store.Table<Text, Role> = store.Table(),  // by member id
  pub bays: store.Table<Text, Bay> = store.Table(),  // by name
  pub charts: store.Table<Text, Chart, store.InMemory, ChartIndexes> = store.Table(),  // by bay
  pub samples: Samples = store.Table(),
  pub reviews: Reviews = store.Table(),
  pub filed: store.Table<(Text, Text), Change, store.OnDisk> = store.Table(),  // keyed as `reviews`

  // When each draft was dropped. Its key is kept so that no other review can be given it.
  pub dropped: store.Table<(Text, Text), Moment, store.OnDisk> = store.Table(),
  pub emergencies: Emergencies = store.Table(),
  pub clearings: Clearings = store.Table(),
  pub alarm_counts: AlarmCounts = store.Table(),
}

pub State is store.Tables

pub const database = saved_state.Database<State>.new()

fn State.allows(self, member_id: Str, action: Action) -> Bool {
  @staff.get(member_id) is some(role) and roles.may(role, action)
}

pub fn State.permit(self, member_id: Str, action: Action) {
  if not @allows(member_id, action) {
    fail error.forbidden("your role doesn't allow that", code: "wrong_role")
  }
}

// The role that's held now by whoever gave this review its first signature.
pub fn State.first_role(self, signed: Review) -> Role? { @staff.get((try signed.field).member_id) }

pub fn State.bay(self, name: Str) -> Bay { error.found(@bays.get(name)) }
pub fn State.saved_chart(self, bay: Str) -> Chart { error.found(@charts.get(bay)) }

pub fn State.edit_bay<E>(edit self, name: Str, make_edit: fn(edit Bay) fails E) {
  if not @bays.update(name, make_edit) { fail error.not_found() }
}

// Only a bay's proposal keeps its map in memory. The rest are filed on disk, where they can't take
// the room that a count needs.
pub fn State.save_review(edit self, key: (Text, Text), take review: Review) {
  if review.take_for_filing() is some(change) { @filed.insert(key, change) }
  @reviews.put(key, review)
}

// What the review at `key` is about, wherever that's kept.
pub fn State.change_of(self, key: (Text, Text)) -> Change {
  error.found(@reviews.get(key)).change else @filed.get(key) else panic("it was filed")
}

// The chart that follows `chart`, on the evidence as it stands at `now`.
pub fn State.redraw(self, bay: Str, chart: Chart, now: Moment) -> Chart {
  claim @is_right_at(bay, result, now)
  claim @was_right_when_drawn(bay, result) and not result.is_ahead_of(now)
  claim result.is_current(now)
  claim result.opens_nothing_since(chart)

  layout = @bays.get(bay) else panic("every chart has a bay")
  histories =
    layout.stations.map(station => recent_history(@samples, bay, station.name, layout.limits, now))
  redrawn =
    chart.redrawn(layout, histories, spills(@emergencies, bay, layout.grid), now.round_down(24h))
  proof right_all_day(redrawn, @samples, bay, layout, now)
  redrawn
}

// The chart that's in force. It doesn't depend on the jobs that save it as the clock moves.
pub fn State.chart_at(self, bay: Str, now: Moment) -> Chart {
  claim if succeeds and result.stale_at is some(time) { now < time }
  claim succeeds == @charts.has(bay)
  claim if succeeds {
    @charts.row(bay) is some(saved) and result.opens_nothing_since(saved)
  }

  claim if succeeds and @has_chart_for_some_day(bay) { @is_right_at(bay, result, now) }

  var chart = @saved_chart(bay)
  while chart.stale_at is some(time) and time <= now {
    invariant if @has_chart_for_some_day(bay) { @was_right_when_drawn(bay, chart) }

    chart = @redraw(bay, chart, time)
  }

  if chart.is_ahead_of(now) { @redraw(bay, chart, now) } else { chart }
}

// The mark of the signed-in member who is making this change.
pub fn stamp(tx: Tx) -> Stamp {
  member = tx.members.get(tx.user_id) else panic("accounts are never removed")
  Stamp { member_id: tx.user_id, name: member.name, at: tx.now }
}
