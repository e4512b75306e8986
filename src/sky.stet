// When the sky over a viewing spot is expected to be clear.
import json { Json }
import sql { Row }

// The years 0 to 9999 in UTC. A time zone's offset can put a time outside them, and it then
// couldn't be shown as it was sent.
type CalendarTime = Moment where -62_167_219_200 <= it.seconds() < 253_402_300_800

pub data Gap is Json, Row { starts_at: CalendarTime, ends_at: CalendarTime }
  where starts_at < ends_at, "has to end after it starts"

// The gaps in the clouds are in order and don't overlap, so no minute is counted twice.
pub data Forecast { gaps: List<Gap> }
  where every at in 1..gaps.size { gaps[at - 1].ends_at <= gaps[at].starts_at }

// It's none if two of the gaps overlap.
pub fn forecast_of(unsorted: [Gap]) -> Forecast? {
  gaps = unsorted.sorted_by(gap => gap.starts_at)
  for at in 1..gaps.size {
    if gaps[at].starts_at < gaps[at - 1].ends_at { return none }
  }

  Forecast { gaps }
}

// The whole minutes of clear sky during a stay.
pub fn Forecast.clear_minutes(self, from: Moment, until: Moment) -> Int {
  require from <= until
  claim 0 <= result <= (until - from) / 1m

  var clear = 0s
  for at, gap in @gaps {
    invariant clear == 0s or (at > 0 and clear <= @gaps[at - 1].ends_at - from)

    (first, last) = (max(gap.starts_at, from), min(gap.ends_at, until))
    if first < last { clear += last - first }
  }

  clear / 1m
}
