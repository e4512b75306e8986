// A slow version of the rules, written from SPEC.md, which calls nothing of the program's. It tries
// every route, and looks at every half minute of a trail and every minute of a stay.
import random

pub data PlainTrail { ends: (Int, Int), minutes: Int, is_open: Bool }

// A gap's times are minutes after the departure.
pub data PlainPlace { has_open_hut: Bool, gaps: List<(Int, Int)> }

pub data World { places: List<PlainPlace>, trails: List<PlainTrail>, limit: Int }
pub data Choice { spot: Int, clear_minutes: Int, travel_minutes: Int }

// The length of each route from `from` to `to` that visits no place twice.
fn route_lengths(trails: [PlainTrail], from: Int, to: Int) -> List<Int> {
  if from == to { return [0] }
  onward = trails.filter(trail => trail.ends.0 != from and trail.ends.1 != from)
  var lengths = List<Int>()
  for trail in trails {
    for (here, next) in [trail.ends, (trail.ends.1, trail.ends.0)] {
      if here != from or next == from or not trail.is_open { continue }
      for rest in route_lengths(onward, next, to) { lengths.push(trail.minutes + rest) }
    }
  }

  lengths
}

fn World.rides_to_huts(self, from: Int) -> List<Int> {
  var lengths = List<Int>()
  for hut, place in @places {
    if place.has_open_hut { lengths.append(route_lengths(@trails, from, hut)) }
  }

  lengths
}

pub fn World.is_near_hut(self, place: Int) -> Bool {
  @rides_to_huts(place).any(minutes => minutes <= @limit)
}

pub fn World.may_ride(self, trail: PlainTrail) -> Bool {
  (back, onward) = (@rides_to_huts(trail.ends.0), @rides_to_huts(trail.ends.1))
  for halves in 0..=2 * trail.minutes {
    can_turn_back = back.any(minutes => halves + 2 * minutes <= 2 * @limit)
    can_ride_on = onward.any(minutes => 2 * (trail.minutes + minutes) - halves <= 2 * @limit)
    if not can_turn_back and not can_ride_on { return false }
  }

  trail.is_open
}

// The way out and the way home are chosen separately.
pub fn World.best_outing(self, start: Int, tour_minutes: Int, least_clear: Int) -> Choice? {
  if not @is_near_hut(start) { return none }
  allowed = @trails.filter(trail => @may_ride(trail))
  var choices = List<Choice>()
  for spot, place in @places {
    if place.gaps.is_empty() { continue }
    for out in route_lengths(allowed, start, spot) {
      for home in route_lengths(allowed, spot, start) {
        var clear_minutes = 0
        for minute in 0..tour_minutes {
          is_clear = place.gaps.any(((opens, closes)) => opens <= minute < closes)
          if out <= minute < tour_minutes - home and is_clear { clear_minutes += 1 }
        }

        if clear_minutes >= least_clear {
          choices.push(Choice { spot, clear_minutes, travel_minutes: out + home })
        }
      }
    }
  }

  copy choices.min_by(choice => (-choice.clear_minutes, choice.travel_minutes, choice.spot))
}

pub data PlainWayBack { is_home: Bool, to: Int, minutes: Int }

// The limit plays no part in a way to shelter. It's none if the group is cut off.
pub fn World.best_way_back(self, from: Int, start: Int, tries_home: Bool) -> PlainWayBack? {
  if tries_home and @is_near_hut(from) and @is_near_hut(start) {
    allowed = @trails.filter(trail => @may_ride(trail))
    if route_lengths(allowed, from, start).min() is some(minutes) {
      return PlainWayBack { is_home: true, to: start, minutes }
    }
  }

  var choices = List<PlainWayBack>()
  for to, place in @places {
    if not place.has_open_hut { continue }
    for minutes in route_lengths(@trails, from, to) {
      choices.push(PlainWayBack { is_home: false, to, minutes })
    }
  }

  least = try choices.map(choice => choice.minutes).min()
  nearest = choices.filter(choice => choice.minutes == least)
  nearest.first_where(choice => choice.to == start) else nearest[0]
}

// Up to three, in no order. They may touch, and may reach past either end of a tour.
pub fn random_gaps(edit rng: random.Rng) -> List<(Int, Int)> {
  count = max(rng.below(5) - 1, 0)
  var gaps = List<(Int, Int)>(), opens = rng.below(30) - 5
  for _ in 0..count {
    closes = opens + 1 + rng.below(30 / count)
    gaps.push((opens, closes))
    opens = closes + rng.below(6)
  }

  rng.shuffle(edit gaps)
  gaps
}

// Short trails and limits make ties and exact fits common.
pub fn random_world(edit rng: random.Rng) -> World {
  places = List.filled_by(6, _ => PlainPlace {
    has_open_hut: rng.below(5) < 2,
    gaps: random_gaps(edit rng),
  })

  trails = List.filled_by(rng.below(11), _ => PlainTrail {
    ends: (rng.below(6), rng.below(6)),
    minutes: 1 + rng.below(8),
    is_open: rng.below(5) > 0,
  })

  World { places, trails, limit: 1 + rng.below(10) }
}
