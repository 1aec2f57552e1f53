// Opens data from the last build that couldn't withdraw an emergency. It has a waiting alarm, an
// active emergency and a cleared one, on samples that count until the end of 2036.
// emergencies.json is what that build showed of them.
import exec
import io
import json
import ./harness { Rows, enter, start, stop, withdraw }

const saved = embed "version-2/data/"
const listed: [u8] = embed "version-2/emergencies.json"

data Emergency { id: Text, stage: Text }
data Page is json.Json { emergencies: List<Emergency> }

fn main() {
  io.make_folders("data")
  for (name, bytes) in saved { io.save("data/{name}", bytes) }

  var server = start()
  head = enter("/login", "agency_head")
  if head.get("/bays/cove/emergencies").body != listed { panic("the emergencies have changed") }
  if head.get_json<Rows>("/bays/cove/map").rows != ["RR!RR!!"] { panic("the map has changed") }

  emergencies = json.decode<Page>(listed).emergencies
  for at, row in ["RR!RRRR", "RRRRRRR"] {
    withdraw(head, "cove", emergencies[at].id)
    if head.get_json<Rows>("/bays/cove/map").rows[0] != row { panic("the map should be {row}") }
  }

  _ = exec.stop(server, :kill, 0s)
  server = start()
  stages = head.get_json<Page>("/bays/cove/emergencies").emergencies.map(it => it.stage)
  if stages != ["withdrawn", "withdrawn", "cleared"] { panic("the withdrawals should be saved") }
  stop(server)
}
