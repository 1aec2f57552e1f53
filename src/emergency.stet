// An emergency, such as a broken sewer, which closes the water around it until it's cleared.
import json { Json }
import server/store
import ./bay { Words }
import ./grid { Grid, Point }
import ./quality { CleanSamples, WaitHours }
import ./reach { Reach, Source, water_within }
import ./roles { Stamp }

pub const max_uncleared = 100

pub data Terms is Json {
  reason: Words,
  at: Point,
  reach: Reach,
  began_at: Moment,
  wait_hours: WaitHours,
  clean_samples: CleanSamples,
}

pub type Stage = active | waiting | cleared

pub data Emergency { terms: Terms, declared: Stamp }

// Each is by bay.
pub data EmergencyIndexes { uncleared: store.Index<Text> }

pub EmergencyIndexes is store.Indexes<(Text, Text), Emergency> {
  fn add_keys(edit self, key: (Text, Text), _emergency: Emergency) { @uncleared.add(key.0) }
}

// By bay and id.
pub type Emergencies = store.Table<(Text, Text), Emergency, store.InMemory, EmergencyIndexes>

fn Terms.source(self, grid: Grid) -> Source { Source { cell: grid.cell_at(@at), reach: @reach } }

pub fn Terms.water(self, grid: Grid) -> List<Bool> { water_within(grid, [@source(grid)]) }

// Where each of the bay's uncleared emergencies is, and how far it reaches.
pub fn spills(emergencies: Emergencies, bay: Str, grid: Grid) -> List<Source> {
  uncleared = emergencies.all_with_key(it => it.uncleared, bay).values()
  uncleared.map(emergency => emergency.terms.source(grid))
}
