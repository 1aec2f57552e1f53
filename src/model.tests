// A plain model of one cove, written from SPEC.md and NOTES.md. It shares no code with the server.
//
// The cove has five columns, and all the water in a column has the same status. It has a station
// at each end, and one on the line down the middle.
pub table Post | column: Int {
  creek        | 0
  mouth        | 2
  sound        | 4
}

// `murky` is over the typical limit, and only `foul` is high.
pub table Level | count: Int {
  clear         | 2
  murky         | 40
  foul          | 50
}

pub const least = 2
pub const most = 3
pub const last_day = 2

data Taken { post: Post, count: Int, day: Int, is_void: Bool = false }

pub type Cove {
  pub has_line: Bool = true,
  pub has_east_lease: Bool = true,
  pub today: Int = 0,
  pub is_half_signed: Bool = false,
  pub readonly symbols: List<Text> = ["?", "?", "?", "?", "?"],
  pub readonly closures: List<Text> = [],  // the columns of each, oldest first
  taken: List<Taken> = [],
  verdicts: List<Verdict> = [:few, :few, :few],
  decision: Text = "",
}

type Verdict = passes | fouled | few

pub fn Cove.new() -> Cove { Cove {} }

pub fn Cove.enter(edit self, post: Post, level: Level, days_ago: Int) {
  @taken.push(Taken { post, count: level.count, day: @today - days_ago })
}

// Returns false if it was already void.
pub fn Cove.void(edit self, number: Size) -> Bool { not replace(edit @taken[number].is_void, true) }

fn Cove.verdict(self, post: Post) -> Verdict {
  valid = @taken
    .filter(
      sample => sample.post == post and not sample.is_void and @today - sample.day <= last_day
    )
    .sorted_by(sample => sample.day)

  recent = valid.last_items(most)
  var product = 1
  for sample in recent { product *= sample.count }
  if product > Int(14).pow(recent.size)
      or recent.count(sample => sample.count > 43) * 3 > recent.size {
    return :fouled
  }

  if recent.size >= least { return :passes }
  if @verdicts[Int(post)] is :fouled { :fouled } else { :few }
}

fn Cove.is_guarded(self) -> Bool { @has_line and @verdicts[Int(Post.mouth)] is :passes }

fn Cove.is_reached(self, column: Int, verdict: Verdict) -> Bool {
  Post.all.any(post => {
    is_across = (post.column - 2) * (column - 2) < 0
    @verdicts[Int(post)] == verdict and not (@is_guarded() and is_across)
  })
}

// A "*" for each column that's waiting for signatures.
pub fn Cove.waiting(self) -> Text {
  @symbols.map(symbol => if symbol == "R" { "*" } else { "-" }).join("")
}

// Call this after each change.
pub fn Cove.settle(edit self) {
  @verdicts = Post.all.map(post => @verdict(post))
  var closed = ""
  for column in 0..5 {
    was_open = @symbols[column] == "."
    @symbols[column] = if @is_reached(column, :fouled) {
      "X"
    } else if not @verdicts.has(:passes) {
      "?"
    } else if was_open {
      "."
    } else if @is_reached(column, :few) {
      "?"
    } else {
      "R"
    }

    closed.add(if was_open and @symbols[column] != "." { "*" } else { "-" })
  }

  if closed.contains("*") { @closures.push(closed) }
  decision = "{@symbols} {@verdicts} {@is_guarded()} {@growers()}"
  if decision != @decision { @is_half_signed = false }
  @decision = decision
}

// Those who have a lease on the water that's waiting.
pub fn Cove.growers(self) -> List<Text> {
  var growers = List<Text>()
  if @symbols[0] == "R" or @symbols[1] == "R" { growers.push("Wes") }
  if @symbols[4] == "R" and @has_east_lease { growers.push("Eve") }
  growers
}

// These two return whether the signature is accepted.
pub fn Cove.sign_in_field(edit self) -> Bool {
  @symbols.has("R") and not replace(edit @is_half_signed, true)
}

pub fn Cove.sign_at_agency(edit self) -> Bool {
  if not replace(edit @is_half_signed, false) { return false }
  @symbols = @symbols.map(symbol => symbol.replace("R", "."))
  true
}
