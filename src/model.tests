// A plain model of one cove, written from its rules. It shares no code with the server.
//
// The cove has five columns, and all the water in a column has the same status. It has a station
// at each end, and one on the line down the middle.
pub table Post | column: Int {
  creek        | 0
  mouth        | 2
  sound        | 4
}

// `murky` is over the typical limit, and only `foul` is high.
pub table Level | count: Int {
  clear         | 2
  murky         | 40
  foul          | 50
}

pub const least = 2
pub const most = 3
pub const last_day = 2

// Emergencies whose water is whole columns, from `west` to `east`.
pub table Patch | x: Int | y: Int | reach: Int | west: Int | east: Int {
  in_creek      | 0      | 0      | 0          | 0         | 0
  middle        | 2      | 1      | 2          | 1         | 3
  in_sound      | 4      | 0      | 0          | 4         | 4
  whole         | 0      | 0      | 4          | 0         | 4
}

// A day, and the number of samples that had been entered, which orders the times within it.
type Time = (Int, Size)

pub data Spill {
  patch: Patch,
  wait_days: Int,
  needed: Size,
  ended: Time? = none,
  alarm_at: Post? = none,
  counts: List<Size> = [],      // an alarm's samples, by number, and first the one that declared it
  cleared_on: List<Size> = [],  // the samples' numbers
  is_withdrawn: Bool = false,
}

pub fn Spill.stage(self) -> Text {
  if @is_withdrawn { return "withdrawn" }
  if @ended is none { "active" } else if @cleared_on.is_empty() { "waiting" } else { "cleared" }
}

fn Spill.is_over(self) -> Bool { @stage() is "cleared" | "withdrawn" }
fn Spill.has(self, column: Int) -> Bool { @patch.west <= column <= @patch.east }

data Taken { number: Size, post: Post, count: Int, day: Int, is_void: Bool = false }

pub type Cove {
  pub has_line: Bool = true,
  pub has_east_lease: Bool = true,
  pub has_alarm: Bool = false,
  pub today: Int = 0,
  pub is_half_signed: Bool = false,
  pub readonly symbols: List<Text> = ["?", "?", "?", "?", "?"],
  pub readonly closures: List<Text> = [],  // the columns of each, oldest first
  pub readonly spills: List<Spill> = [],
  taken: List<Taken> = [],
  verdicts: List<Verdict> = [:few, :few, :few],
  decision: Text = "",
}

type Verdict = passes | fouled | few

pub fn Cove.new() -> Cove { Cove {} }

pub fn Cove.enter(edit self, post: Post, level: Level, days_ago: Int) {
  (day, number) = (@today - days_ago, @taken.size)
  @taken.push(Taken { number, post, count: level.count, day })
  if @has_alarm and level is :foul and days_ago <= last_day { @raise_alarm(post, (day, number)) }
  if level is :foul { @undo_clearings(post, (day, number)) }
}

fn Cove.raise_alarm(edit self, post: Post, time: Time) {
  if @spills.find_last_where(spill => spill.alarm_at == post) is some(newest)
      and @spills[newest].stage() == "waiting" {
    if @spills[newest].ended is some(ended) and ended < time { @spills[newest].ended = time }
    @spills[newest].counts.push(time.1)
  } else {
    @spills.push(alarm(post, [time]))
  }
}

fn Cove.undo_clearings(edit self, post: Post, time: Time) {
  for edit spill in @spills {
    used = spill.cleared_on.map(number => @taken[number])
    earliest = used.filter(it => it.post == post).map(it => (it.day, it.number)).min() else continue
    latest = used.map(it => (it.day, it.number)).max() else continue
    if earliest < time <= latest { spill.cleared_on = [] }
  }
}

// The times are in order.
fn alarm(post: Post, times: [Time]) -> Spill {
  counts = times.map(time => time.1)
  Spill { patch: :whole, wait_days: 0, needed: 1, ended: times.last(), alarm_at: post, counts }
}

pub fn Cove.declare(edit self, patch: Patch) {
  @spills.push(Spill { patch, wait_days: 1, needed: 2 })
}

// Returns false if it had already ended, or been withdrawn.
pub fn Cove.end(edit self, number: Size, days_ago: Int) -> Bool {
  if @spills[number].stage() != "active" { return false }
  @spills[number].ended = (@today - days_ago, @taken.size)
  true
}

// Returns false if it had already been cleared or withdrawn.
pub fn Cove.withdraw(edit self, number: Size) -> Bool {
  if @spills[number].is_over() { return false }
  @spills[number].is_withdrawn = true
  if @spills[number].alarm_at is some(post) {
    var left = @spills[number].counts.map(count => @taken[count])
    if left.any(it => it.is_void) { left.retain(it => not it.is_void) } else { _ = left.remove(0) }
    times = left.map(it => (it.day, it.number)).sorted()
    if not times.is_empty() { @spills.push(alarm(post, times)) }
  }

  true
}

// The samples that satisfy a station, or none at all.
fn Cove.satisfying(self, spill: Spill, post: Post) -> List<Size> {
  (day, number) = spill.ended else return []
  fresh = @taken
    .filter(
      it => it.post == post
        and not it.is_void
        and (it.day, it.number) >= (day + spill.wait_days, number)
    )
    .sorted_by(it => it.day)

  latest = fresh.last_items(spill.needed)
  if latest.count(it => it.count <= 43) == spill.needed { latest.map(it => it.number) } else { [] }
}

pub fn Cove.waiting_for(self, spill: Spill) -> List<Post> {
  if spill.is_over() { return [] }
  Post.all.filter(post => spill.has(post.column) and @satisfying(spill, post).is_empty())
}

fn Cove.clear_spills(edit self) {
  for number, spill in copy @spills {
    if spill.stage() == "waiting" and @waiting_for(spill).is_empty() {
      posts = Post.all.filter(post => spill.has(post.column))
      @spills[number].cleared_on = posts.flat_map(post => @satisfying(spill, post))
    }
  }
}

// Returns false if it was already void.
pub fn Cove.void(edit self, number: Size) -> Bool {
  for edit spill in @spills {
    if spill.cleared_on.has(number) { spill.cleared_on = [] }
  }

  not replace(edit @taken[number].is_void, true)
}

fn Cove.verdict(self, post: Post) -> Verdict {
  valid = @taken
    .filter(
      sample => sample.post == post and not sample.is_void and @today - sample.day <= last_day
    )
    .sorted_by(sample => sample.day)

  recent = valid.last_items(most)
  var product = 1
  for sample in recent { product *= sample.count }
  if product > Int(14).pow(recent.size)
      or recent.count(sample => sample.count > 43) * 3 > recent.size {
    return :fouled
  }

  if recent.size >= least { return :passes }
  if @verdicts[Int(post)] is :fouled { :fouled } else { :few }
}

fn Cove.is_guarded(self) -> Bool { @has_line and @verdicts[Int(Post.mouth)] is :passes }

fn Cove.is_reached(self, column: Int, verdict: Verdict) -> Bool {
  Post.all.any(post => {
    is_across = (post.column - 2) * (column - 2) < 0
    @verdicts[Int(post)] == verdict and not (@is_guarded() and is_across)
  })
}

// A "*" for each column that's waiting for signatures.
pub fn Cove.waiting(self) -> Text {
  @symbols.map(symbol => if symbol == "R" { "*" } else { "-" }).join("")
}

// Call this after each change.
pub fn Cove.settle(edit self) {
  @verdicts = Post.all.map(post => @verdict(post))
  @clear_spills()
  var closed = ""
  for column in 0..5 {
    was_open = @symbols[column] == "."
    @symbols[column] = if @is_reached(column, :fouled) {
      "X"
    } else if @spills.any(spill => spill.has(column) and not spill.is_over()) {
      "!"
    } else if not @verdicts.has(:passes) {
      "?"
    } else if was_open {
      "."
    } else if @is_reached(column, :few) {
      "?"
    } else {
      "R"
    }

    closed.add(if was_open and @symbols[column] != "." { "*" } else { "-" })
  }

  if closed.contains("*") { @closures.push(closed) }
  decision = "{@symbols} {@verdicts} {@is_guarded()} {@growers()} {@has_alarm}"
  if decision != @decision { @is_half_signed = false }
  @decision = decision
}

// Those who have a lease on the water that's waiting.
pub fn Cove.growers(self) -> List<Text> {
  var growers = List<Text>()
  if @symbols[0] == "R" or @symbols[1] == "R" { growers.push("Wes") }
  if @symbols[4] == "R" and @has_east_lease { growers.push("Eve") }
  growers
}

// These two return whether the signature is accepted.
pub fn Cove.sign_in_field(edit self) -> Bool {
  @symbols.has("R") and not replace(edit @is_half_signed, true)
}

pub fn Cove.sign_at_agency(edit self) -> Bool {
  if not replace(edit @is_half_signed, false) { return false }
  @symbols = @symbols.map(symbol => symbol.replace("R", "."))
  true
}
