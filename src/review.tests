import ./bay { Lease, Station }
import ./chart { History }
import ./fixtures { at, bay_of, today }

fn two_ponds() -> Bay {
  var bay = bay_of(["..#."])
  bay.add_station(Station { name: "west", at: at(0, 0) })
  bay.add_lease(Lease { name: "both", grower: "Bo", from: at(1, 0), to: at(3, 0) })
  bay.add_lease(Lease { name: "east", grower: "Eve", from: at(3, 0), to: at(3, 0) })
  bay
}

fn clean_chart() -> Chart {
  Chart(two_ponds().grid).redrawn(two_ponds(), [History { counts: [2, 2, 2] }], [], today)
}

fn proposed() -> Review {
  Review(reopening(two_ponds(), clean_chart()) else panic("it's clean"), Moment.epoch())
}

fn by(name: Str) -> Stamp { Stamp { member_id: name, name, at: Moment.epoch() } }

test "a change has the resulting map, and just the leases that it touches" {
  opening = proposed().change else panic("it isn't filed")
  expect opening.chart.rows() == ["..#?"]
  expect opening.affected == [Affected { grower: "Bo", lease: "both", cells: 1 }]
  expect reopening(two_ponds(), opening.chart) is none

  polluted = opening.chart.redrawn(two_ponds(), [History { counts: [900] }], [], today)
  expect closure(two_ponds(), opening.chart, polluted)?.affected == opening.affected
  expect closure(two_ponds(), clean_chart(), polluted) is none
}

test "a field officer signs, and then an agency head who is somebody else" {
  var review = proposed()
  expect review.sign(by("lab"), :laboratory, none) fails :not_a_reviewer
  expect review.sign(by("hal"), :agency_head, none) fails :needs_field_signature
  review.sign(by("fay"), :field_officer, none)
  expect review.sign(by("flo"), :field_officer, :field_officer) fails :already_signed
  expect review.sign(by("fay"), :agency_head, :field_officer) fails :same_person
  review.sign(by("hal"), :agency_head, :field_officer)
  expect review.stage() == :approved
  expect review.sign(by("flo"), :field_officer, none) fails :not_pending
}

test "a signature lapses when its officer leaves the post" {
  var review = proposed()
  review.sign(by("fay"), :field_officer, none)
  expect review.sign(by("hal"), :agency_head, none) fails :needs_field_signature
  review.sign(by("flo"), :field_officer, none)
  expect review.field == by("flo")
}

test "a review that was superseded or sent back can't be signed" {
  var review = proposed()
  review.sign(by("fay"), :field_officer, none)
  if each(true, false) {
    review.supersede()
  } else {
    review.send_back(Objection { reason: "a sewer has burst", by: by("fay") })
  }

  expect review.sign(by("hal"), :agency_head, :field_officer) fails :not_pending
}
