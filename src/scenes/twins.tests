// The whole server is compared with the plain model in model.tests.
import json
import server/scenarios { anonymous, day, kill, move_clock, start, wait }
import /src/emergency { Terms }
import /src/fixtures { usual }
import /src/grid { Point }
import /src/model { Cove, Level, Patch, Post }
import /src/quality { Alarm, Limits, Tenths }
import ./helpers {
  Back, Crew, DaysAgo, bar_line, declare, east_lease, ending, hire, reading, set_up_cove, shown,
  sign, spill, with_server, withdraw,
}

with scenarios

type Step =
  | count(Post, Level, DaysAgo)
  | clean_up(Post)
  | void(u8)
  | sign_in_field
  | sign_at_agency
  | send_back
  | replace_officer
  | toggle_line
  | toggle_lease
  | next_day
  | outage(DaysAgo)
  | set_back(DaysAgo)
  | set_back_in_outage(DaysAgo)
  | declare(Patch)
  | end(u8, DaysAgo)
  | withdraw(u8)
  | toggle_alarm

type Steps = List<Step> where it.size <= 24

const model_limits = Limits {
  ..usual,
  max_percent_high: 34,
  min_samples: model.least,
  max_samples: model.most,
  max_age_days: model.last_day,
}

// The server and the model, side by side.
type Twins { crew: Crew, cove: Cove, officer: Text = "fay", sample_ids: List<Text> = [] }

fn Twins.enter(edit self, post: Post, level: Level, days_ago: Int) {
  wait(1s)
  @sample_ids += @crew.enter_batch([reading(post.name, Tenths(level.count), day * days_ago)])
  @cove.enter(post, level, days_ago)
  @cove.settle()
}

fn Crew.toggle(self, edit is_there: Bool, kind: Str, name: Str, body: Str) {
  if is_there {
    expect @field.delete("/bays/cove/{kind}/{name}").status() == 204
  } else {
    expect @field.post("/bays/cove/{kind}", body).status() == 201
  }

  is_there = not is_there
}

fn Twins.follow(edit self, step: Step) {
  is_proposed = @cove.symbols.has("R")
  match step {
    :count(post, level, days_ago) => @enter(post, level, days_ago)
    :clean_up(post) => for _ in 0..model.least { @enter(post, :clear, 0) }
    :void(back) => {
      number = @sample_ids.size - 1 - back % @sample_ids.size
      expect @crew.void(@sample_ids[number]).status() == if @cove.void(number) { 200 } else { 409 }
    }
    :sign_in_field => if is_proposed {
      expect sign(@crew.field, @crew.proposal()).status()
        == if @cove.sign_in_field() { 200 } else { 409 }
    }
    :sign_at_agency => if is_proposed {
      expect sign(@crew.head, @crew.proposal()).status()
        == if @cove.sign_at_agency() { 200 } else { 409 }
    }
    :send_back => if is_proposed {
      path = "/bays/cove/reviews/{@crew.proposal()}/send-back"
      expect @crew.head.post(path, `{"reason":"a sewer burst"}`).status() == 200
      @cove.is_half_signed = false
    }
    :replace_officer => {
      expect @crew.admin.delete("/staff/{@officer}").status() == 204
      @officer.add("x")
      @crew.field = hire(@crew.admin, @officer, "field_officer")
      @cove.is_half_signed = false
    }
    :toggle_line => @crew.toggle(edit @cove.has_line, "lines", "bar", bar_line)
    :toggle_lease => @crew.toggle(edit @cove.has_east_lease, "leases", "east", east_lease)
    :next_day => {
      wait(day)
      @cove.today += 1
    }
    :outage(days) => {
      kill()
      wait(day * days)
      start([])
      for _ in 0..days {
        @cove.today += 1
        @cove.settle()
      }
    }
    :set_back(days) => {
      move_clock(day * -days)
      wait(1m)
      @cove.today -= days
    }
    :set_back_in_outage(days) => {
      kill()
      move_clock(day * -days)
      start([])
      @cove.today -= days
    }
    :declare(patch) => {
      at = Point { x: patch.x, y: patch.y }
      terms = Terms { ..spill(Moment.epoch()), at, reach: patch.reach, wait_hours: 24 }
      expect declare(@crew.field, terms).status() == 201
      @cove.declare(patch)
    }
    :end(choice, days_ago) => if not @cove.spills.is_empty() {
      wait(1s)
      back = choice % @cove.spills.size
      id = @crew.lab.get("/bays/cove/emergencies").text_at("emergencies.{back}.id")
      reply =
        @crew.field.post("/bays/cove/emergencies/{id}/end", ending(Clock.now() - day * days_ago))
      expect reply.status()
        == if @cove.end(@cove.spills.size - 1 - back, days_ago) { 200 } else { 409 }
    }
    :withdraw(choice) => if not @cove.spills.is_empty() {
      back = choice % @cove.spills.size
      id = @crew.lab.get("/bays/cove/emergencies").text_at("emergencies.{back}.id")
      expect withdraw(@crew.head, id).status()
        == if @cove.withdraw(@cove.spills.size - 1 - back) { 200 } else { 409 }
    }
    :toggle_alarm => {
      @cove.has_alarm = not @cove.has_alarm
      var limits = model_limits
      if @cove.has_alarm {
        limits.alarm = Alarm { count: 43, reach: 4, wait_hours: 0, clean_samples: 1 }
      }

      @crew.set_limits(limits)
    }
  }

  @cove.settle()
}

fn Twins.compare_emergencies(self) {
  listed = @crew.lab.get("/bays/cove/emergencies")
  expect listed.int_at("emergencies.size") == @cove.spills.size
  for at, modeled in @cove.spills.reversed() {
    expect listed.text_at("emergencies.{at}.stage") == modeled.stage()
    expect listed.json_at("emergencies.{at}.waiting_for")
      == json.encode(@cove.waiting_for(modeled).map(post => "{post.name}"))
    if modeled.stage() == "cleared" {
      expect json.decode<List<Text>>(listed.json_at("emergencies.{at}.cleared_on")).sorted()
        == modeled.cleared_on.map(number => @sample_ids[number]).sorted()
    }
  }
}

fn Twins.compare(self) {
  expect shown() == @cove.symbols.join("")
  @compare_emergencies()
  for x in [0, 4] {
    expect anonymous().get("/bays/cove/cells/{x}/0").json_at("may_harvest")
      == "{@cove.symbols[x] == "."}"
  }

  proposal = @crew.head.get("/bays/cove/proposal")
  expect proposal.status() == if @cove.symbols.has("R") { 200 } else { 404 }
  if proposal.status() == 200 {
    expect proposal.text_at("stage")
      == if @cove.is_half_signed { "awaiting_agency" } else { "awaiting_field" }
    expect proposal.text_at("changed.0") == @cove.waiting()
    expect proposal.text_at("rows.0") == @cove.symbols.join("").replace("R", ".")
    named = List.filled_by(
      proposal.int_at("affected.size"),
      at => proposal.text_at("affected.{at}.grower"),
    )
    expect named == @cove.growers()
  }
}

// Opens the cove, and then takes each step on both the server and the model.
fn check_against_model(steps: [Step]) {
  var twins = Twins { crew: set_up_cove(), cove: Cove() }
  twins.crew.set_limits(model_limits)
  twins.crew.add_station("sound", 4)
  for post in Post.all { twins.follow(:clean_up(post)) }
  twins.follow(:sign_in_field)
  twins.follow(:sign_at_agency)
  expect shown() == "....."

  for step in steps {
    twins.follow(step)
    twins.compare()
  }

  expect twins.crew.closures() == twins.cove.closures
}

test "the server agrees with a plain model" (steps: Steps) {
  set_time_limit(5m)
  with_server(() => check_against_model(steps))
}

type AlarmStep = count(DaysAgo) | clean(DaysAgo) | void(Back) | withdraw(Back)
type AlarmSteps = List<AlarmStep> where it.size <= 12

// Among all the steps, several counts seldom meet in one alarm.
test "the server and the model agree on one station's alarms" (steps: AlarmSteps) {
  set_time_limit(5m)
  drawn = steps.map(step => match step {
    :count(days_ago) => Step.count(:creek, :foul, days_ago)
    :clean(days_ago) => Step.count(:creek, :clear, days_ago)
    :void(back) => Step.void(back)
    :withdraw(back) => Step.withdraw(back)
  })

  start_with: List<Step> = [:toggle_alarm, :count(:creek, :foul, 1)]
  with_server(() => check_against_model(start_with + drawn + [:withdraw(0)]))
}

type LateCounts = List<(Post, Level, DaysAgo)> where it.size <= 10

// Each station's clean samples are from different days, so that a later count can fall among them.
test "the server and the model agree on counts that are entered after a clearing" (
  patch: Patch,
  has_alarm: Bool,
  counts: LateCounts,
) {
  set_time_limit(5m)
  var steps: List<Step> = [:outage(3), :declare(patch), :end(0, 3)]
  if has_alarm { steps.push(:toggle_alarm) }
  for (post, earlier, later) in [(Post.creek, 2, 2), (Post.mouth, 2, 1), (Post.sound, 1, 0)] {
    steps.extend([:count(post, :clear, earlier), :count(post, :clear, later)])
  }

  steps.append(counts.map(((post, level, days_ago)) => Step.count(post, level, days_ago)))
  with_server(() => check_against_model(steps))
}

test "the server and the model agree through a closure, new proposals, a reopening and an outage" {
  with_server(() => check_against_model([
    :count(:creek, :foul, 0),
    :count(:creek, :foul, 0),
    :toggle_line,
    :toggle_line,
    :sign_in_field,
    :toggle_lease,
    :sign_at_agency,
    :sign_in_field,
    :clean_up(:creek),
    :sign_at_agency,
    :sign_in_field,
    :send_back,
    :sign_in_field,
    :replace_officer,
    :sign_at_agency,
    :sign_in_field,
    :next_day,
    :clean_up(:mouth),
    :sign_at_agency,
    :count(:sound, :murky, 0),
    :outage(3),
    :clean_up(:sound),
    :void(0),
    :clean_up(:mouth),
  ]))
}

test "the server and the model agree as the clock goes back over a bad count, and over a reopening" {
  with_server(() => check_against_model([
    :count(:creek, :foul, 0),
    :count(:creek, :foul, 0),
    :outage(3),
    :clean_up(:mouth),
    :clean_up(:sound),
    :count(:creek, :clear, 0),
    :count(:creek, :murky, 1),
    :sign_in_field,
    :sign_at_agency,
    each(Step.set_back(1), Step.set_back_in_outage(3)),
    :next_day,
    :sign_in_field,
    :set_back(1),
    :sign_at_agency,
  ]))
}

test "the server and the model agree as emergencies and alarms overlap, clear and come back" {
  with_server(() => check_against_model([
    :declare(each(Patch.all)),
    :toggle_alarm,
    :count(:sound, :foul, 3),
    :count(:creek, :foul, 0),
    :count(:creek, :foul, 1),
    :end(1, 0),
    :clean_up(:creek),
    :outage(1),
    :clean_up(:creek),
    :clean_up(:mouth),
    :clean_up(:sound),
    :sign_in_field,
    :sign_at_agency,
    :set_back(1),
    :void(each(0, 2, 4)),
    :count(:creek, :foul, 0),
    :outage(3),
  ]))
}

test "the server and the model agree as emergencies and alarms are withdrawn" {
  with_server(() => check_against_model([
    :declare(each(Patch.all)),
    :toggle_alarm,
    :count(:creek, :foul, 1),
    :withdraw(each(0, 1)),
    :end(1, 2),
    :count(:creek, :foul, 0),
    :clean_up(:creek),
    :clean_up(:mouth),
    :withdraw(0),
    :withdraw(1),
    :sign_in_field,
    :sign_at_agency,
    :void(0),
    :set_back(1),
    :count(:creek, :foul, 0),
    :withdraw(0),
    :outage(3),
  ]))
}
