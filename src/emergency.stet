// An emergency, such as a broken sewer, which closes the water around it until it's cleared or
// withdrawn.
import json { Json }
import server/store
import ./bay { Words }
import ./grid { Grid, Point }
import ./quality { CleanSamples, WaitHours }
import ./reach { Reach, Source, any_reaches, is_within, water_within }
import ./roles { Stamp }

// The most emergencies that staff may have declared in a bay, and that are still active or waiting.
// Alarms don't count.
pub const max_declared_at_once = 100

pub data Terms is Json {
  reason: Words,
  at: Point,
  reach: Reach,
  began_at: Moment,
  wait_hours: WaitHours,
  clean_samples: CleanSamples,
}

pub type Stage = active | waiting | cleared | withdrawn

pub data Ending { at: Moment, by: Stamp }
pub data Withdrawal { reason: Words, by: Stamp }

pub data Emergency {
  terms: Terms,
  declared: Stamp,
  alarm_station: Text? = none,  // whose count raised it, if it's an alarm
  ending: Ending? = none,
  cleared_through: Moment? = none,  // when the newest sample that it's cleared on was taken
  withdrawal: Withdrawal? = none,
} where withdrawal is none or cleared_through is none

pub fn Emergency.stage(self) -> Stage {
  if @withdrawal is not none { return :withdrawn }
  if @cleared_through is not none { :cleared } else if @ending is none { :active } else { :waiting }
}

pub fn Emergency.holds_water(self) -> Bool { @stage() is :active | :waiting }

pub fn Emergency.is_after_wait(self, time: Moment) -> Bool {
  @ending is some(ending) and time - ending.at >= 1h * @terms.wait_hours
}

// Each is by bay. `cleared` is then by `cleared_through`, and `alarms` by station. `limited` has
// those that count toward `max_declared_at_once`.
pub data EmergencyIndexes {
  holding: store.Index<Text>,
  waiting: store.Index<Text>,
  cleared: store.Index<(Text, Moment)>,
  alarms: store.Index<(Text, Text)>,
  limited: store.Index<Text>,
}

pub EmergencyIndexes is store.Indexes<(Text, Text), Emergency> {
  fn add_keys(edit self, key: (Text, Text), emergency: Emergency) {
    if emergency.holds_water() { @holding.add(key.0) }
    if emergency.stage() is :waiting { @waiting.add(key.0) }
    if emergency.cleared_through is some(time) { @cleared.add((key.0, time)) }
    if emergency.alarm_station is some(station) {
      @alarms.add((key.0, station))
    } else if emergency.holds_water() {
      @limited.add(key.0)
    }
  }
}

// By bay and id.
pub type Emergencies = store.Table<(Text, Text), Emergency, store.InMemory, EmergencyIndexes>

pub spec fn Terms.reaches(self, grid: Grid, cell: Int) -> Bool {
  is_within(grid, @at.y * grid.width + @at.x, @reach, cell)
}

// Whether one of the bay's emergencies reaches the cell, and isn't cleared or withdrawn.
pub spec fn is_in_emergency(emergencies: Emergencies, bay: Str, grid: Grid, cell: Int) -> Bool {
  any key: (Text, Text) {
    key.0 == bay
      and emergencies.row(key) is some(found)
      and found.cleared_through is none
      and found.withdrawal is none
      and found.terms.reaches(grid, cell)
  }
}

fn Terms.source(self, grid: Grid) -> Source { Source { cell: grid.cell_at(@at), reach: @reach } }

pub fn Terms.water(self, grid: Grid) -> List<Bool> {
  claim result.size == grid.size()
  claim every cell, is_in in result { is_in == @reaches(grid, cell) }

  water_within(grid, [@source(grid)])
}

// Where each of the bay's active or waiting emergencies is, and how far it reaches.
pub fn spills(emergencies: Emergencies, bay: Str, grid: Grid) -> List<Source> {
  claim every cell in 0..grid.size() {
    any_reaches(grid, result, cell) == is_in_emergency(emergencies, bay, grid, cell)
  }

  holding = emergencies.all_with_key(it => it.holding, bay).values()
  holding.map(emergency => emergency.terms.source(grid))
}
