import /src/roles { Stamp }

// Clocks differ a little. Any later date is a mistake, and a sample's would hide the counts that
// are taken before it.
const clock_allowance = 5m

// Whether `time` can have come when it was `reported`. A stamp's time is in whole milliseconds.
pub fn is_credible(time: Moment, reported: Stamp) -> Bool {
  time.round_down(1ms) <= reported.at + clock_allowance
}
