// When the sky over a viewing spot is expected to be clear.
import json { Json }
import sql { Row }

// The years 0 to 9999 in UTC. A time zone's offset can put a time outside them, and it then
// couldn't be shown as it was sent.
pub type CalendarTime = Moment where -62_167_219_200 <= it.seconds() < 253_402_300_800

pub data Gap is Json, Row { starts_at: CalendarTime, ends_at: CalendarTime }
  where starts_at < ends_at, "has to end after it starts"

// The gaps in the clouds are in order and don't overlap, so no minute is counted twice.
pub data Forecast { gaps: List<Gap> }
  where every at in 1..gaps.size { gaps[at - 1].ends_at <= gaps[at].starts_at }

// The forecasts over some viewing spots, by each one's id.
pub data Skies { by_spot: Map<Int, Forecast> }

// No gaps are read for a place that's no longer a viewing spot.
pub fn Skies.over(self, spot_id: Int) -> Forecast {
  @by_spot.get(spot_id) else Forecast { gaps: [] }
}

// It's none if two of the gaps overlap.
pub fn forecast_of(unsorted: [Gap]) -> Forecast? {
  claim if result is some(forecast) { is_permutation(forecast.gaps, unsorted) }

  gaps = unsorted.sorted_by(gap => gap.starts_at)
  for at in 1..gaps.size {
    if gaps[at].starts_at < gaps[at - 1].ends_at { return none }
  }

  Forecast { gaps }
}

// The whole minutes of clear sky during a stay. There are none unless it ends after it starts.
pub fn Forecast.clear_minutes(self, from: Moment, until: Moment) -> Int {
  claim 0 <= result <= max((until - from) / 1m, 0)
  claim result == clear_micros(@gaps, from.micros(), until.micros()) / 1m.micros()

  var clear = 0s
  for at, gap in @gaps {
    invariant clear == 0s or (at > 0 and clear <= @gaps[at - 1].ends_at - from)
    invariant clear.micros() == clear_micros(@gaps[..at], from.micros(), until.micros())

    proof next_gap_adds_its_part(self, at, from.micros(), until.micros())
    (first, last) = (max(gap.starts_at, from), min(gap.ends_at, until))
    if first < last { clear += last - first }
  }

  clear / 1m
}

// ## The rule
// Only claims use these. Their times are in microseconds, which is as fine as a Moment goes.

spec fn is_clear_at(gaps: [Gap], time: Int) -> Bool {
  any gap in gaps { gap.starts_at.micros() <= time < gap.ends_at.micros() }
}

// Looks at the sky in each microsecond of a stay, and counts the clear ones.
pub spec fn clear_micros(gaps: [Gap], from: Int, until: Int) -> Int {
  decreases until - from
  claim 0 <= result <= max(until - from, 0)

  if until <= from { return 0 }
  clear_micros(gaps, from, until - 1) + Int(is_clear_at(gaps, until - 1))
}

pub proof fn longer_stay_sees_no_less(
  gaps: [Gap],
  earlier: Int,
  from: Int,
  until: Int,
  later: Int,
) {
  require earlier <= from, until <= later
  decreases later - earlier
  claim clear_micros(gaps, from, until) <= clear_micros(gaps, earlier, later)

  if from < until {
    longer_stay_sees_no_less(gaps, earlier, from, min(until, later - 1), later - 1)
  }
}

// Whether two lists of gaps say the same of the sky between these times.
pub spec fn agree_during(one: [Gap], other: [Gap], from: Int, until: Int) -> Bool {
  every time in from..until { is_clear_at(one, time) == is_clear_at(other, time) }
}

pub proof fn only_the_stay_counts(one: [Gap], other: [Gap], from: Int, until: Int) {
  require agree_during(one, other, from, until)
  decreases until - from
  claim clear_micros(one, from, until) == clear_micros(other, from, until)

  if from < until { only_the_stay_counts(one, other, from, until - 1) }
}

// ## Why adding up the gaps follows the rule

proof fn next_gap_adds_its_part(forecast: Forecast, at: Int, from: Int, until: Int) {
  require 0 <= at < forecast.gaps.size
  decreases until - from

  spec gap = forecast.gaps[at]
  claim clear_micros(forecast.gaps[..at + 1], from, until)
    == clear_micros(forecast.gaps[..at], from, until)
      + max(min(gap.ends_at.micros(), until) - max(gap.starts_at.micros(), from), 0)

  if from < until { next_gap_adds_its_part(forecast, at, from, until - 1) }
}
