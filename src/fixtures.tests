// Values that several test files share.
import ./bay { Bay }
import ./grid { Coordinate, Grid, Point }
import ./quality { Limits }

pub const usual = Limits {
  typical: 14,
  high: 43,
  max_percent_high: 10,
  min_samples: 3,
  max_samples: 30,
  max_age_days: 365,
}

pub const today = Moment.epoch()

pub fn at(x: Coordinate, y: Coordinate) -> Point { Point { x, y } }

pub fn bay_of(rows: [Text]) -> Bay { Bay(Grid.parse(rows) else panic("bad grid"), usual) }
