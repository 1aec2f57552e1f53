import ./fixtures { at, bay_of, today }

const good = History { counts: [2, 2, 2] }
const bad = History { counts: [2, 2, 900] }
const few = History { counts: [2] }

// A creek, a line at its mouth, the sound beyond, and a pond that has no station.
fn creek() -> Bay {
  var bay = bay_of([".....#."])
  bay.add_station(Station { name: "creek", at: at(0, 0) })
  bay.add_station(Station { name: "mouth", at: at(2, 0) })
  bay.add_line("mouth", [at(2, 0), at(2, 0)])
  bay
}

fn Chart.all_signed(self) -> Chart { @reopened(List.filled(@statuses.size, true)) }

fn opened() -> Chart {
  Chart(creek().grid).redrawn(creek(), [good, good], [], today).all_signed()
}

test "a new bay is closed until it's sampled and signed for" {
  new = Chart(creek().grid)
  expect new.all_signed().rows() == ["?????#?"]
  expect new.redrawn(creek(), [good, good], [], today).rows() == ["RRRRR#?"]
  expect opened().rows() == [".....#?"]
}

test "a failure closes water at once, and good samples alone don't reopen it" {
  closed = opened().redrawn(creek(), [bad, good], [], today)
  expect closed.rows() == ["XXX..#?"]
  expect closed.all_signed().rows() == ["XXX..#?"]
  expect closed.redrawn(creek(), [good, good], [], today).rows() == ["RRR..#?"]
}

test "a closure spreads when its guard runs short of samples, even if its own are gone" {
  closed = opened().redrawn(creek(), [bad, good], [], today)
  spread_out = closed.redrawn(creek(), [each(bad, few), few], [], today)
  expect closed.guarded_lines.size == 1 and spread_out.guarded_lines.is_empty()
  expect spread_out.rows() == ["XXXXX#?"]
}

test "too few samples keep closed water closed, and close open water once no station passes" {
  expect Chart(creek().grid).redrawn(creek(), [few, good], [], today).all_signed().rows()
    == ["???..#?"]
  expect opened().redrawn(creek(), [few, good], [], today).rows() == [".....#?"]
  expect opened().redrawn(creek(), [few, few], [], today).rows() == ["?????#?"]
}

test "an emergency passes a guarded line, and only pollution outranks it" {
  spills: List<Source> = [Source { cell: 1, reach: 2 }, Source { cell: 6, reach: 9 }]
  closed = opened().redrawn(creek(), [good, good], spills, today)
  expect closed.all_signed().rows() == ["!!!!.#!"]
  expect closed.reports == opened().reports and closed.guarded_lines == opened().guarded_lines
  expect closed.redrawn(creek(), [bad, good], spills, today).rows() == ["XXX!.#!"]
  expect closed.redrawn(creek(), [few, few], spills, today).rows() == ["!!!!?#!"]
  expect closed.redrawn(creek(), [good, good], [], today).rows() == ["RRRR.#?"]
}
