import random
import ../cold { Band, Celsius }
import ../plain_model { PlainWayBack, World, random_world }
import ../sample_maps { closed, map_of, map_of_world, open }
import ../terrain { Trail }

const limits = Limits { bands: [Band { down_to_celsius: -20, minutes: 30 }] }

fn tour_from(start: Size, celsius: Celsius) -> Tour {
  Tour { start, departs_at: Moment.epoch(), minutes: 120, celsius, group_limit_minutes: none }
}

// The goal, and each place along the way.
fn places_passed(
  huts: [Int],
  trails: [Trail],
  from: Size,
  wanted: Goal = :home,
  start: Size = 0,
  celsius: Celsius = -20,
  group_limit_minutes: Minutes? = none,
) -> (Goal, List<Int>)? {
  tour = Tour { ..tour_from(start, celsius), group_limit_minutes }
  way = try find(Shelter.new(map_of(huts, trails)), limits, tour, from, wanted)
  (way.goal, [Int(way.from)] + way.legs.map(leg => Int(leg.to)))
}

test "home is the quickest way that stays within the limit, however long it is" {
  round_by_a_hut = [open(1, 2, 60), open(2, 0, 60)]
  expect places_passed([0, 1, 2], round_by_a_hut + [open(0, 1, 60)], 1) == (:home, [1, 0])
  expect places_passed([0, 1, 2], round_by_a_hut + [open(0, 1, 61)], 1) == (:home, [1, 2, 0])
  expect places_passed([0, 1, 2], round_by_a_hut + [closed(0, 1, 5)], 1) == (:home, [1, 2, 0])
}

test "a way home stays within the group's limit, and the table's" {
  (huts, trails) = ([0, 1, 2], [open(0, 1, 61), open(1, 2, 40), open(2, 0, 40)])
  expect places_passed(huts, trails, 1, group_limit_minutes: 19) == (:shelter, [1])
  for limit in [20, 1440] {
    expect places_passed(huts, trails, 1, group_limit_minutes: limit) == (:home, [1, 2, 0])
    expect places_passed(huts, trails, 1, celsius: -21, group_limit_minutes: limit)
      == (:shelter, [1])
  }
}

test "a group that's at the start is only home if that's within the limit" {
  expect places_passed(huts: [1], [open(0, 1, 30)], 0) == (:home, [0])
  expect places_passed(huts: [1], [open(0, 1, 31)], 0) == (:shelter, [0, 1])
}

test "a group is sent to shelter if it asks, or it's too cold for any limit" {
  trails = [open(0, 1, 20), open(1, 2, 5)]
  expect places_passed(huts: [0, 2], trails, 1) == (:home, [1, 0])
  expect places_passed(huts: [0, 2], trails, 1, wanted: :shelter) == (:shelter, [1, 2])
  expect places_passed(huts: [0, 2], trails, 1, celsius: -21) == (:shelter, [1, 2])
}

test "of equally near huts the start wins, and then the first" {
  trails = [open(3, 2, 10), open(3, 1, 10), open(3, 0, 11)]
  for (start, hut) in [(0, 1), (1, 1), (2, 2), (3, 1)] {
    expect places_passed(huts: [0, 1, 2], trails, 3, :shelter, start) == (:shelter, [3, hut])
  }
}

test "a group is only cut off if no open trails lead to an open hut" {
  expect places_passed(huts: [0], [open(0, 1, 2880)], 1) == (:shelter, [1, 0])
  expect places_passed(huts: [0], [closed(0, 1, 1)], 1) is none
  expect places_passed(huts: [], [open(0, 1, 1)], 1) is none
}

// ## Against the plain model

// Rides the way that's found, and expects each leg to be allowed.
fn way_back_in(world: World, from: Size, tour: Tour, wanted: Goal) -> PlainWayBack? {
  one_band = Limits { bands: [Band { down_to_celsius: -20, minutes: world.limit }] }
  way = try find(Shelter.new(map_of_world(world)), one_band, tour, from, wanted)
  var here = from, minutes = 0
  for leg in way.legs {
    trail = world.trails[leg.trail]
    expect leg.from == here and (trail.ends == (here, leg.to) or trail.ends == (leg.to, here))
    expect trail.is_open and (way.goal is :shelter or world.may_ride(trail))
    here = leg.to
    minutes += trail.minutes
  }

  expect way.from == from and way.to == here
  PlainWayBack { is_home: way.goal is :home, to: here, minutes }
}

test "the best way back is found whenever there is one" {
  var rng = random.new(3), long_ways_home = 0, long_ways_to_shelter = 0, cut_off = 0
  for _ in 0..20_000 {
    world = random_world(edit rng)
    (from, start) = (rng.below(6), rng.below(6))
    (wanted, is_too_cold) = (Goal.all[rng.below(2)], rng.below(8) == 0)
    best = world.best_way_back(from, start, tries_home: wanted is :home and not is_too_cold)
    tour = tour_from(start, if is_too_cold { -21 } else { -20 })
    expect way_back_in(world, from, tour, wanted) == best
    match best {
      none => cut_off += 1
      some(way) => if way.minutes > 8 {
        if way.is_home { long_ways_home += 1 } else { long_ways_to_shelter += 1 }
      }
    }
  }

  // The worlds have to include each kind, or agreeing would show little.
  expect long_ways_home > 50 and long_ways_to_shelter > 50 and cut_off > 500
}
