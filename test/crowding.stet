// For scripts that crowd the store, and then try to close water. Every bay has a station "s0" in
// its north-west corner, which is judged on its latest count.
import json
import web
import ./harness { Crew, Point, Sample, post, put, start, stop }

pub data Limits is json.Json {
  typical: Int = 14,
  high: Int = 43,
  max_percent_high: Int = 10,
  min_samples: Int = 1,
  max_samples: Int = 1,
  max_age_days: Int = 30,
}

pub fn water(side: Size) -> List<Text> { List.filled(side, ".".repeat(side)) }

pub fn new_bay(name: Str, rows: List<Text>) -> Text {
  json.object().put("name", name).put("rows", rows).put("limits", Limits {}).finish()
}

pub fn add_bay(crew: Crew, bay: Str, rows: List<Text>) {
  post(crew.head, "/bays", new_bay(bay, rows))
  add_station(crew, bay, 0)
}

pub fn add_station(crew: Crew, bay: Str, x: Int) {
  station = json.object().put("name", "s{x}").put("at", Point { x, y: 0 })
  post(crew.field, "/bays/{bay}/stations", station.finish())
}

// They're along the northern edge, and their names and growers are as long as they may be.
pub fn add_leases(crew: Crew, bay: Str, total: Size) {
  for number in 0..total {
    at = Point { x: number % 100, y: 0 }
    lease = json.object()
      .put("name", number.zero_pad(60))
      .put("grower", number.zero_pad(200))
      .put("from", at)
      .put("to", at)

    post(crew.field, "/bays/{bay}/leases", lease.finish())
  }
}

pub fn count(crew: Crew, bay: Str, count: Int, station: Str = "s0") {
  crew.enter_counts(bay, [Sample { station, taken_at: Clock.now(), count }])
}

// Returns the id of the proposal that it sent back.
pub fn send_back(crew: Crew, bay: Str) -> Text {
  id = crew.proposal(bay).id
  reason = json.object().put("reason", "a sewer burst").finish()
  post(crew.field, "/bays/{bay}/reviews/{id}/send-back", reason)
  id
}

// Opens the bay and closes it again. Returns the id of the reopening.
pub fn open_and_close(crew: Crew, bay: Str) -> Text {
  count(crew, bay, 2)
  id = crew.approve(bay).id
  count(crew, bay, 900)
  id
}

pub fn open_two_bays(crew: Crew, side: Size) {
  for bay in ["counted", "limited"] {
    add_bay(crew, bay, water(side))
    count(crew, bay, 10)
    _ = crew.approve(bay)
  }
}

// Closes one by a count, and the other by tighter limits.
pub fn close_two_bays(crew: Crew, side: Size) {
  count(crew, "counted", 9_000)
  put(crew.head, "/bays/limited/limits", json.encode(Limits { typical: 5 }))
  for bay in ["counted", "limited"] {
    if crew.rows(bay) != List.filled(side, "X".repeat(side)) { panic("a bay is still open") }
  }
}

// A review's details and its picture.
fn read_review(reader: web.Client, id: Str) -> (List<u8>, List<u8>) {
  (reader.get("/bays/big/reviews/{id}").body, reader.get("/bays/big/reviews/{id}/map.svg").body)
}

data Page is json.Json { reviews: List<harness.Review>, next: Text? }

fn count_reviews(reader: web.Client) -> Size {
  var total: Size = 0, from = ""
  loop {
    page = reader.get_json<Page>("/bays/big/reviews?limit=200&from={from}")
    total += page.reviews.size
    from = page.next else return total
  }
}

// Sets up the bay "big", and has `end_review` end its proposal so many times. Other water must then
// still close, and after a restart the bay must have `kept` reviews, with the first as it was.
pub fn outlast_reviews<E>(
  memory: Setting,
  rounds: Size,
  kept: Size,
  set_up: fn(Crew) fails E,
  end_review: fn(Crew) -> Text fails E,
) {
  var server = start(memory)
  crew = harness.hire_crew()
  open_two_bays(crew, 64)
  set_up(crew)
  first = end_review(crew)
  as_it_was = read_review(crew.head, first)
  for _ in 1..rounds { _ = end_review(crew) }
  close_two_bays(crew, 64)

  stop(server)
  server = start(memory)
  if read_review(crew.head, first) != as_it_was { panic("the first review has changed") }
  if count_reviews(crew.head) != kept { panic("a review is missing, or a draft was kept") }
  stop(server)
}
