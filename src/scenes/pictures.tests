// The pictures that the server sends. picture.tests has more on what they show.
import server/scenarios { anonymous, day }
import /src/canvas { Canvas }
import /src/quality { Alarm, Limits }
import /src/reach { Reach }
import ./helpers { channel_limits, hire_crew, set_up_cove, shown, usual_alarm, with_server }

with scenarios

test "the map and each review have a picture, and no map is cached" {
  with_server(() => {
    crew = set_up_cove()
    id = crew.half_sign()
    map = anonymous().get("/bays/cove/map.svg")
    expect map.header("content-type").starts_with("image/svg+xml")
    expect map.body.contains("<path fill='#f3cd62' d='M0 0h320v64h-320zM64 64h192v64h-192z'/>")
    proposed = crew.head.get("/bays/cove/reviews/{id}/map.svg")
    expect proposed.body.contains("<path fill='#a8d8f0' d='M0 0h320v64h-320zM64 64h192v64h-192z'/>")
    for path in ["map", "map.svg", "cells/0/0"] {
      expect anonymous().get("/bays/cove/{path}").header("cache-control") == "no-store"
    }
  })
}

test "both pictures of the largest bay show a small closure at a passing station" {
  set_time_limit(2m)
  with_server(() => {
    (crew, reach) = (hire_crew(), each(Reach(1), 0))
    limits = Limits { ..channel_limits, alarm: Alarm { ..usual_alarm, reach } }
    crew.add_bay(List.filled(256, ".".repeat(256)), limits)
    crew.add_station("b", 50, 50)
    _ = crew.enter("b", List.filled_by(29, at => (2, day * (40 + at))))
    crew.sign_open()

    _ = crew.enter("b", [(1_600_000, 1h)])
    closed = [(50, 50), (49, 50), (51, 50), (50, 49), (50, 51)].first_items(1 + 4 * reach)
    expect anonymous().get("/bays/cove/map").body.count("!") == closed.size
    public = Canvas(anonymous().get("/bays/cove/map.svg").body)
    closure = crew.reviews().text_at("reviews.0.id")
    reviewed = Canvas(crew.head.get("/bays/cove/reviews/{closure}/map.svg").body)
    for (x, y) in closed {
      expect public.share("#b07fd6", canvas.cell(x, y, 3)) == 1.0
      expect reviewed.share("#b07fd6", canvas.cell(x, y, 3)) > 0.75
      expect reviewed.share(canvas.hatch, canvas.cell(x, y, 3)) > 0.05
    }

    for shown in [public, reviewed] {
      expect shown.share("#0b6fb8", canvas.around(50, 50, 3)) > 0.1
    }
  })
}
