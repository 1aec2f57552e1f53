// For the scripts that crowd the store, and then try to close water.
import ./harness { Crew, Lease, Limits, Point, hire_crew, square, start, stop }

// Adds a bay with one station, "s0", in its north-west corner.
pub fn add_watched_bay(crew: Crew, bay: Str, rows: List<Text>) {
  crew.add_bay(bay, rows)
  crew.add_station(bay, 0)
}

// They're along the northern edge, and their names and growers are as long as they may be.
pub fn add_leases(crew: Crew, bay: Str, total: Size) {
  for number in 0..total {
    at = Point { x: number % 100, y: 0 }
    crew.add_lease(bay, Lease {
      name: number.zero_pad(60),
      grower: number.zero_pad(200),
      from: at,
      to: at,
    })
  }
}

// Opens the bay and closes it again. Returns the id of the reopening.
pub fn open_and_close(crew: Crew, bay: Str) -> Text {
  crew.count(bay, 2)
  id = crew.approve(bay).id
  crew.count(bay, 900)
  id
}

pub fn open_two_bays(crew: Crew, side: Size) {
  for bay in ["counted", "limited"] {
    add_watched_bay(crew, bay, square(side))
    crew.count(bay, 10)
    _ = crew.approve(bay)
  }
}

// Closes one by a count, and the other by tighter limits.
pub fn close_two_bays(crew: Crew, side: Size) {
  crew.count("counted", 9_000)
  crew.set_limits("limited", Limits { typical: 5 })
  for bay in ["counted", "limited"] {
    if crew.rows(bay) != square(side, "X") { panic("a bay is still open") }
  }
}

// Sets up the bay "big", and has `end_review` end its proposal so many times. Other water must then
// still close, and after a restart the bay must have `kept` reviews, with the first as it was.
pub fn outlast_reviews<E>(
  memory: Setting,
  rounds: Size,
  kept: Size,
  set_up: fn(Crew) fails E,
  end_review: fn(Crew) -> Text fails E,
) {
  var server = start(memory)
  crew = hire_crew()
  open_two_bays(crew, 64)
  set_up(crew)
  first = end_review(crew)
  as_it_was = crew.read_review("big", first)
  for _ in 1..rounds { _ = end_review(crew) }
  close_two_bays(crew, 64)

  stop(server)
  server = start(memory)
  if crew.read_review("big", first) != as_it_was { panic("the first review has changed") }
  if crew.reviews("big").size != kept { panic("a review is missing, or a draft was kept") }
  stop(server)
}
