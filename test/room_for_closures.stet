// However its reviews end, a bay's record mustn't take the room that a closure needs. In each way
// of ending, the maps alone would fill the store.
import random
import ./crowding { add_leases, add_watched_bay, open_and_close, outlast_reviews }
import ./harness { Crew, Lease, Point, delete, sign }

// A quarter of it is scattered land, so that its maps don't pack into less room.
fn marsh() -> List<Text> {
  var rng = random.new(1)
  List.filled_by(100, y => {
    List.filled_by(100, _ => if y > 0 and rng.below(4) == 0 { "#" } else { "." }).join("")
  })
}

// A lease comes and goes, which supersedes the signed proposal and then a draft.
fn supersede(crew: Crew) {
  sign(crew.field, "big", crew.proposal("big").id)
  at = Point { x: 0, y: 0 }
  crew.add_lease("big", Lease { name: "plot", grower: "Wes", from: at, to: at })
  delete(crew.field, "/bays/big/leases/plot")
}

fn end_in_each_way(crew: Crew) -> Text {
  crew.count("big", 2)
  id = crew.send_back("big")
  supersede(crew)
  _ = open_and_close(crew, "big")
  id
}

fn main() {
  outlast_reviews(
    "64M",
    rounds: 160,
    kept: 640,
    set_up: crew => {
      add_watched_bay(crew, "big", marsh())
      add_leases(crew, "big", 999)
    },
    end_review: end_in_each_way,
  )
}
