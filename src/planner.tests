import random
import ./cold { Band }
import ./plain_model { Choice, World, random_world }
import ./sample_maps { closed, map_of, map_of_world, open }
import ./sky { Gap }
import ./terrain { Trail }

const limits = Limits {
  bands: [Band { down_to_celsius: -20, minutes: 30 }, Band { down_to_celsius: -30, minutes: 15 }],
}

const two_hours = Tour {
  start: 0,
  departs_at: Moment.epoch(),
  minutes: 120,
  celsius: -20,
  group_limit_minutes: none,
}

// A spot that's clear between two times, in minutes after the departure.
fn clear(place: Size, from: Int = 0, until: Int = 1440) -> Spot { clear_in(place, [(from, until)]) }

fn clear_in(place: Size, times: [(Int, Int)]) -> Spot {
  gaps = times.sorted().map(((from, until)) => Gap {
    starts_at: Moment.epoch() + from * 1m,
    ends_at: Moment.epoch() + until * 1m,
  })

  Spot { place, forecast: Forecast { gaps } }
}

fn offer(
  huts: [Int],
  trails: [Trail],
  spots: [Spot],
  tour: Tour = two_hours,
  least: Minutes = 1,
) -> Offer {
  plan(Shelter.new(map_of(huts, trails)), limits, spots, tour, least)
}

test "an offer has a way out, a turnaround time and a way home" {
  trails = [open(0, 1, 10), open(2, 1, 15)]
  found = offer(huts: [0], trails, [clear(2, from: 60)])
  expect found.outing.way_out()
    == [Leg { trail: 0, from: 0, to: 1 }, Leg { trail: 1, from: 1, to: 2 }]
  expect found.outing.way_home
    == [Leg { trail: 1, from: 2, to: 1 }, Leg { trail: 0, from: 1, to: 0 }]
  expect found.outing.turnaround_at(map_of(huts: [0], trails)) == Moment.epoch() + 95m
  expect found.outing.viewing_minutes == 70 and found.clear_minutes == 35
}

test "in the cold, the route goes the long way round by a hut" {
  trails = [open(0, 1, 40), open(0, 2, 25), open(2, 1, 25)]
  expect offer(huts: [0, 1, 2], trails, [clear(1)]).outing.way_home.size == 1
  colder = Tour { ..two_hours, celsius: -21 }
  expect offer(huts: [0, 1, 2], trails, [clear(1)], colder).outing.way_home.size == 2
  expect offer(huts: [0, 1], trails, [clear(1)], colder) fails :no_clear_sky_in_reach
}

test "a hut behind a closed trail shelters nobody" {
  expect offer(huts: [0, 2], [open(0, 1, 40), open(1, 2, 5)], [clear(1)]).outing.spot == 1
  expect offer(
    huts: [0, 2],
    [open(0, 1, 40), closed(1, 2, 5)],
    [clear(1)],
  ) fails :no_clear_sky_in_reach
}

test "the most clear sky wins, then the nearer spot, then the first" {
  trails = [open(0, 1, 20), open(0, 2, 10), open(0, 3, 10)]
  expect offer(huts: [0], trails, [clear(1, 50, 61), clear(2, 50, 60)]).outing.spot == 1
  expect offer(huts: [0], trails, [clear(1, 50, 60), clear(2, 50, 60)]).outing.spot == 2
  expect offer(huts: [0], trails, [clear(2), clear(3)]).outing.spot == 2
}

test "the ride has to leave enough clear minutes" {
  trails = [open(0, 1, 50)]
  expect offer(huts: [0, 1], trails, [clear(1)], least: 20).clear_minutes == 20
  expect offer(huts: [0, 1], trails, [clear(1)], least: 21) fails :no_clear_sky_in_reach
  expect offer(huts: [0, 1], trails, [clear(1, until: 50)]) fails :no_clear_sky_in_reach
  expect offer(huts: [0, 1], [open(0, 1, 60)], [clear(1)]) fails :no_clear_sky_in_reach
}

test "viewing from the start needs no trail, but still needs a hut" {
  expect offer(huts: [1], [open(0, 1, 30)], [clear(0)]).outing.way_home.is_empty()
  expect offer(huts: [1], [open(0, 1, 31)], [clear(0)]) fails :start_too_far_from_hut
}

test "nobody goes out below the coldest band" {
  expect offer(huts: [0], [], [clear(0)], Tour { ..two_hours, celsius: -31 }) fails :too_cold
}

test "a group's own limit tightens the table's, and never loosens it" {
  (family, hardy) =
    (Tour { ..two_hours, group_limit_minutes: 20 }, Tour { ..two_hours, group_limit_minutes: 1440 })
  for (tour, limit) in [(family, 20), (hardy, 30), (Tour { ..family, celsius: -21 }, 15)] {
    expect offer(huts: [0], [open(0, 1, limit)], [clear(1)], tour).outing.spot == 1
    too_long = [open(0, 1, limit + 1)]
    expect offer(huts: [0], too_long, [clear(1)], tour) fails :no_clear_sky_in_reach
    expect offer(huts: [1], too_long, [clear(0)], tour) fails :start_too_far_from_hut
    expect offer(huts: [0], [], [clear(0)], Tour { ..tour, celsius: -31 }) fails :too_cold
  }
}

// ## Against the plain model

fn planned_in(world: World, tour: Tour, least: Minutes) -> Choice? {
  map = map_of_world(world)
  spots = List.filled_by(world.places.size, at => clear_in(at, world.places[at].gaps))
  one_band = Limits { bands: [Band { down_to_celsius: tour.celsius, minutes: world.limit }] }
  found = plan(Shelter.new(map), one_band, spots, tour, least) catch _ { return none }
  Choice {
    spot: found.outing.spot,
    clear_minutes: found.clear_minutes,
    travel_minutes: 2 * found.outing.ride_minutes(map),
  }
}

test "the planner finds the best outing whenever there is one" {
  var rng = random.new(1), long_rides = 0, refusals = 0
  for _ in 0..20_000 {
    world = random_world(edit rng)
    (tour, least) = (Tour { ..two_hours, minutes: 1 + rng.below(50) }, 1 + rng.below(8))
    best = world.best_outing(tour.start, tour.minutes, least)
    expect planned_in(world, tour, least) == best
    if best is none { refusals += 1 }
    if best is some(choice) and choice.travel_minutes > 16 { long_rides += 1 }
  }

  // The worlds have to include both kinds, or agreeing would show little.
  expect refusals > 500 and long_rides > 50
}
