// Opens data from the last build that didn't record an alarm's counts. It has two administrators,
// and an account that's named by an address. A spill at a was cleared on counts from 3 and 5
// January 2027, and an alarm at b is waiting on two counts. They all count until the end of 2036.
import io
import json
import time
import ./harness { Crew, Sample, enter, is_admin, start, stop, withdraw }

const saved = embed "version-3/data/"

data Emergency { id: Text }
data Page is json.Json { emergencies: List<Emergency> }

fn count_on_the_fourth(crew: Crew, station: Str, count: Int) {
  taken_at = time.parse("2027-01-04T12:00:00Z") else panic("it's a time")
  crew.enter_counts("cove", [Sample { station, taken_at, count }])
}

fn main() {
  io.make_folders("data")
  for (name, bytes) in saved { io.save("data/{name}", bytes) }

  var server = start()
  crew = Crew {
    lab: enter("/login", "laboratory"),
    field: enter("/login", "field_officer"),
    head: enter("/login", "agency_head"),
  }

  if crew.rows("cove") != [".....!!"] { panic("the map has changed") }
  count_on_the_fourth(crew, "a", 900)
  if crew.rows("cove") != ["!!...!!"] { panic("the late count should undo the clearing") }

  // Only the count that joins the alarm now is on record.
  count_on_the_fourth(crew, "b", 9_000)
  for row in ["!!...!!", "!!...RR"] {
    withdraw(
      crew.head,
      "cove",
      crew.head.get_json<Page>("/bays/cove/emergencies").emergencies[0].id,
    )
    if crew.rows("cove") != [row] { panic("the map should be {row}") }
  }

  _ = enter("/login", "fay@agency.gov")
  earlier = [enter("/login", "root"), enter("/login", "root2")]
  if not earlier.all(admin => is_admin(admin)) {
    panic("a name that's taken should change nothing")
  }

  stop(server)

  server = start(admin: "root3")
  if earlier.any(admin => is_admin(admin)) or not is_admin(enter("/login", "root3")) {
    panic("both administrators should have been replaced")
  }

  stop(server)
}
