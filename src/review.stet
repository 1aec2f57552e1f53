// A change to the harvest boundaries, and the two signatures that it collects.
import server/store
import ./bay { Bay, Lease, Words }
import ./chart { Chart }
import ./grid { Grid }
import ./quality { Limits }
import ./roles { Role, Stamp }

pub type Kind = closure | reopening

pub data Affected { grower: Text, lease: Text, cells: Size }

// What the reviewers are shown. `region` is the cells that change, and `chart` is the resulting
// map.
pub data Change {
  kind: Kind,
  region: List<Bool>,
  chart: Chart,
  affected: List<Affected>,
  limits: Limits,
}

// Whether it names each lease that has a cell in its region, and no other, with its grower and the
// number of those cells.
pub spec fn Change.names_affected(self, bay: Bay) -> Bool {
  (every lease in bay.leases {
    if lease.touches(bay.grid, @region) {
      any named in @affected { named.is_for(lease, bay.grid, @region) }
    }
  })
    and every named in @affected {
      any lease in bay.leases {
        lease.touches(bay.grid, @region) and named.is_for(lease, bay.grid, @region)
      }
    }
}

spec fn Affected.is_for(self, lease: Lease, grid: Grid, region: [Bool]) -> Bool {
  @lease == lease.name and @grower == lease.grower and @cells == lease.area_in(grid, region)
}

// Whether its cells are exactly those that were open and no longer are, and its map is `after`.
pub spec fn Change.is_closure_of(self, bay: Bay, before: Chart, after: Chart) -> Bool {
  opaque
  @kind is :closure
    and @limits == bay.limits
    and @names_affected(bay)
    and @chart == after
    and @region.size == after.statuses.size
    and every cell, is_in in @region { is_in == (before.is_open(cell) and not after.is_open(cell)) }
}

// Returns none if no open water was closed.
pub fn closure(bay: Bay, before: Chart, after: Chart) -> Change? {
  require before.statuses.size == after.statuses.size
  claim (result is not none)
    == any cell, status in after.statuses { before.statuses[cell] is :open and status is not :open }
  claim if result is some(change) { change.is_closure_of(bay, before, after) }

  region = List.filled_by(after.statuses.size, cell => {
    before.statuses[cell] is :open and after.statuses[cell] is not :open
  })

  describe(:closure, bay, region, after)
}

// Whether its cells are exactly those that wait for signatures on `chart`, and its map is that one
// with just those cells opened. So it shows the same stations, verdicts and guarded lines.
pub spec fn Change.is_reopening_of(self, bay: Bay, chart: Chart) -> Bool {
  opaque
  @kind is :reopening
    and @limits == bay.limits
    and @names_affected(bay)
    and @region.size == chart.statuses.size
    and @chart.statuses.size == chart.statuses.size
    and @chart.guarded_lines == chart.guarded_lines
    and @chart.reports.size == chart.reports.size
    and (every at, shown in @chart.reports {
      shown.station == chart.reports[at].station
        and shown.finding.verdict == chart.reports[at].finding.verdict
    })
    and every cell, status in chart.statuses {
      @region[cell] == (status is :closed_in_review)
        and @chart.statuses[cell] == if @region[cell] { :open } else { status }
    }
}

// Returns none if no water is ready to reopen.
pub fn reopening(bay: Bay, chart: Chart) -> Change? {
  claim (result is not none) == chart.statuses.has(:closed_in_review)
  claim if result is some(change) { change.is_reopening_of(bay, chart) }

  region = chart.region(:closed_in_review)
  describe(:reopening, bay, region, chart.reopened(region))
}

fn describe(kind: Kind, bay: Bay, region: [Bool], chart: Chart) -> Change? {
  claim (result is not none) == region.has(true)
  claim if result is some(change) {
    change.kind == kind
      and change.region == region
      and change.chart == chart
      and change.limits == bay.limits
  }

  claim if result is some(change) { change.names_affected(bay) }

  if not region.has(true) { return none }
  affected = bay.leases
    .map(lease => Affected {
      grower: lease.grower,
      lease: lease.name,
      cells: lease.cells_in(bay.grid, region),
    })
    .filter(lease => lease.cells > 0)

  Change { kind, region, chart, affected, limits: bay.limits }
}

// Whether a signature on one stands for the other. Routine samples change only the stations'
// figures, and mustn't keep restarting a review.
pub fn Change.is_same_decision(self, other: Change) -> Bool {
  claim every bay: Bay {
    every chart: Chart {
      if result and other.kind is :reopening and @is_reopening_of(bay, chart) {
        other.is_reopening_of(bay, chart)
      }
    }
  }

  @region == other.region
    and @chart.looks_like(other.chart)
    and @affected == other.affected
    and @limits == other.limits
}

pub data Objection { reason: Words, by: Stamp }

pub type Stage = awaiting_field | awaiting_agency | approved | superseded | sent_back

// `change` has a whole map, so it's only here until the review is filed (see `State.save_review`).
pub type Review {
  pub readonly kind: Kind,
  pub readonly cells: Size,
  pub readonly change: Change?,
  pub readonly made_at: Moment,
  pub readonly field: Stamp? = none,
  pub readonly agency: Stamp? = none,
  pub readonly is_superseded: Bool = false,
  pub readonly objection: Objection? = none,
}
  // The agency's signature always follows somebody else's.
  claim if @agency is some(second) {
    @field is some(first) and first.member_id != second.member_id
  }
  // A reopening isn't filed while it can be signed.
  claim match @change {
    some(held) => held.kind == @kind
    none => @kind is :closure or @is_superseded or @objection is not none or @agency is not none
  }

pub Review is store.Row {
  version = 2
  fn upgrade(take old: ReviewV1) -> Review {
    ReviewV1 { change, made_at, field, agency, is_superseded, objection } = take old
    Review { ..Review(change, made_at), field, agency, is_superseded, objection }
  }
}

// A review as it was saved before any were filed.
type ReviewV1 {
  change: Change,
  made_at: Moment,
  field: Stamp? = none,
  agency: Stamp? = none,
  is_superseded: Bool = false,
  objection: Objection? = none,
}
  claim if @agency is some(second) {
    @field is some(first) and first.member_id != second.member_id
  }

pub ReviewV1 is store.Row

pub fn Review.new(take change: Change, made_at: Moment) -> Review {
  Review { kind: change.kind, cells: change.region.count(is_in => is_in), change, made_at }
}

pub fn Review.stage(self) -> Stage {
  if @is_superseded { return :superseded }
  if @objection is not none { return :sent_back }
  if @field is none {
    :awaiting_field
  } else if @agency is none {
    :awaiting_agency
  } else {
    :approved
  }
}

// The stage to show, given the role that the field signer holds now.
pub fn Review.stage_given(self, first_role: Role?) -> Stage {
  has_lapsed = @stage() is :awaiting_agency and first_role != :field_officer
  if has_lapsed { :awaiting_field } else { @stage() }
}

pub fn Review.is_pending(self) -> Bool { @stage() is :awaiting_field | :awaiting_agency }

// Whether it's a reopening that can still be signed.
pub fn Review.is_proposal(self) -> Bool { @kind is :reopening and @is_pending() }

// Whether it still has a map that no decision will need.
pub fn Review.needs_filing(self) -> Bool { @change is not none and not @is_proposal() }

pub fn Review.take_for_filing(edit self) -> Change? {
  if @is_proposal() { none } else { @change.take() }
}

// Whether it's a proposal that nobody has acted on, so that it records no decision.
pub fn Review.is_draft(self) -> Bool { @kind is :reopening and @stage() is :awaiting_field }

pub type Refusal =
  | not_pending
  | not_a_reviewer
  | already_signed
  | needs_field_signature
  | same_person
  | not_a_reopening

// `role` is the signer's, and `first_role` is the role that the field signer holds now. A signature
// lapses if its officer leaves the post, and another officer may then give theirs.
pub fn Review.sign(edit self, take signature: Stamp, role: Role, first_role: Role?) {
  claim @change == old @change and @kind == old @kind and @cells == old @cells
  claim if fails { self == old self }
  claim if succeeds { (old self).is_pending() }
  claim if @field != old @field { role is :field_officer and @field == old signature }
  claim if @agency != old @agency {
    role is :agency_head and first_role == :field_officer and @agency == old signature
  }

  claim if succeeds and @stage() is :approved {
    role is :agency_head
      and first_role == :field_officer
      and @field == old @field
      and @agency == old signature
  }

  // The right people can always sign.
  claim if (old self).is_pending() {
    match old @field {
      none => role is not :field_officer or succeeds
      some(first) => role is not :agency_head
        or first_role != :field_officer
        or first.member_id == old signature.member_id
        or succeeds
    }
  }

  if not @is_pending() { fail Refusal.not_pending }
  standing = if first_role == :field_officer { @field } else { none }
  match role {
    :laboratory => fail Refusal.not_a_reviewer
    :field_officer => {
      if standing is not none { fail Refusal.already_signed }
      @field = signature
    }
    :agency_head => {
      first = standing else fail Refusal.needs_field_signature
      if first.member_id == signature.member_id { fail Refusal.same_person }
      @agency = signature
    }
  }
}

// Nobody can overrule a closure.
pub fn Review.send_back(edit self, take objection: Objection) {
  if @kind is :closure { fail Refusal.not_a_reopening }
  if not @is_pending() { fail Refusal.not_pending }
  @objection = objection
}

pub spec fn Review.is_superseded_form_of(self, earlier: Review) -> Bool {
  @is_superseded
    and @kind == earlier.kind
    and @cells == earlier.cells
    and @field == earlier.field
    and @agency == earlier.agency
}

pub fn Review.supersede(edit self) {
  require @is_pending()

  @is_superseded = true
}
