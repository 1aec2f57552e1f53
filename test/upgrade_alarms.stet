// Opens data from the last build that didn't record an alarm's counts. It has two administrators,
// and an account that's named by an address. A spill at a was cleared on counts from 3 and 5
// January 2027, and an alarm at b is waiting on two counts. They all count until the end of 2036.
import time
import ./harness { Crew, Sample, is_admin, log_in, log_in_crew, start, stop, unpack }

const saved = embed "version-3/data/"

fn count_on_the_fourth(crew: Crew, station: Str, count: Int) {
  taken_at = time.parse("2027-01-04T12:00:00Z") else panic("it's a time")
  crew.enter_counts("cove", [Sample { station, taken_at, count }])
}

fn main() {
  unpack(saved)
  var server = start()
  crew = log_in_crew()
  if crew.rows("cove") != [".....!!"] { panic("the map has changed") }
  count_on_the_fourth(crew, "a", 900)
  if crew.rows("cove") != ["!!...!!"] { panic("the late count should undo the clearing") }

  // Only the count that joins the alarm now is on record.
  count_on_the_fourth(crew, "b", 9_000)
  for row in ["!!...!!", "!!...RR"] {
    crew.withdraw("cove", crew.emergencies("cove")[0].id)
    if crew.rows("cove") != [row] { panic("the map should be {row}") }
  }

  _ = log_in("fay@agency.gov")
  earlier = [log_in("root"), log_in("root2")]
  if not earlier.all(admin => is_admin(admin)) {
    panic("a name that's taken should change nothing")
  }

  stop(server)

  server = start(admin: "root3")
  if earlier.any(admin => is_admin(admin)) or not is_admin(log_in("root3")) {
    panic("both administrators should have been replaced")
  }

  stop(server)
}
