// However its reviews end, a bay's record mustn't take the room that a closure needs. In each way
// of ending, the maps alone would fill the store.
import json
import random
import web
import ./crowding { add_bay, add_leases, count, open_and_close, outlast_reviews, send_back }
import ./harness { Crew, Point, post, sign }

// A quarter of it is scattered land, so that its maps don't pack into less room.
fn marsh() -> List<Text> {
  var rng = random.new(1)
  List.filled_by(100, y => {
    List.filled_by(100, _ => if y > 0 and rng.below(4) == 0 { "#" } else { "." }).join("")
  })
}

// A lease comes and goes, which supersedes the signed proposal and then a draft.
fn supersede(crew: Crew) {
  sign(crew.field, "big", crew.proposal("big").id)
  at = Point { x: 0, y: 0 }
  lease = json.object().put("name", "plot").put("grower", "Wes").put("from", at).put("to", at)
  post(crew.field, "/bays/big/leases", lease.finish())
  _ = crew.field.request("/bays/big/leases/plot", web.Request { method: "DELETE" })
}

fn end_in_each_way(crew: Crew) -> Text {
  count(crew, "big", 2)
  id = send_back(crew, "big")
  supersede(crew)
  _ = open_and_close(crew, "big")
  id
}

fn main() {
  outlast_reviews(
    "64M",
    rounds: 160,
    kept: 640,
    set_up: crew => {
      add_bay(crew, "big", marsh())
      add_leases(crew, "big", 999)
    },
    end_review: end_in_each_way,
  )
}
