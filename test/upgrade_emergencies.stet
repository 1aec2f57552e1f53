// Opens data from the last build that couldn't withdraw an emergency. It has a waiting alarm, an
// active emergency and a cleared one, on samples that count until the end of 2036.
// emergencies.json is what that build showed of them.
import ./harness { kill, log_in_crew, start, stop, unpack }

const saved = embed "version-2/data/"
const listed: [u8] = embed "version-2/emergencies.json"

fn main() {
  unpack(saved)
  var server = start()
  crew = log_in_crew()
  if crew.head.get("/bays/cove/emergencies").body != listed {
    panic("the emergencies have changed")
  }

  if crew.rows("cove") != ["RR!RR!!"] { panic("the map has changed") }

  emergencies = crew.emergencies("cove")
  for at, row in ["RR!RRRR", "RRRRRRR"] {
    crew.withdraw("cove", emergencies[at].id)
    if crew.rows("cove")[0] != row { panic("the map should be {row}") }
  }

  kill(server)
  server = start()
  stages = crew.emergencies("cove").map(it => it.stage)
  if stages != ["withdrawn", "withdrawn", "cleared"] { panic("the withdrawals should be saved") }
  stop(server)
}
