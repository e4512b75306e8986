// Finds a way home, or to the nearest hut, for a group that's already out.
import json { Json }
import sql { Row }
import ../cold { Limits }
import ../outing { Leg, Tour, in_reverse, is_route, minutes_along }
import ../search { is_safe_way, no_way_is_a_shortcut }
import ../shelter { Shelter, reaches_hut, reaches_no_hut }
import ../terrain { Minutes, Ride, Terrain, is_no_shortcut }

pub type Goal = home | shelter
pub Goal is Json
pub Goal is Row

pub data WayBack { goal: Goal, from: Size, to: Size, legs: List<Leg> }

// A group that can't get home safely is sent to shelter. It's none if they're cut off.
pub fn find(shelter: Shelter, limits: Limits, tour: Tour, from: Size, wanted: Goal) -> WayBack? {
  require tour.start < shelter.map.places.size, from < shelter.map.places.size
  spec map = shelter.map
  spec tour_limit = tour.limit(limits)

  // It starts where the group is, and never takes a closed trail.
  claim if result is some(way) { way.is_open_from(map, from) }

  // A group that wants to go home is given the quickest safe way, whenever there is one.
  claim if wanted is :home and tour_limit is some(limit) {
    every other: WayBack {
      if other.is_safe_home(map, limit, from, tour.start) {
        result is some(way) and way.goal is :home and way.minutes(map) <= other.minutes(map)
      }
    }
  }

  claim if result is some(way) and way.goal is :home {
    wanted is :home and tour_limit is some(limit) and way.is_safe_home(map, limit, from, tour.start)
  }

  // Otherwise it's given the nearest open hut, and it's only cut off if there's no way to any.
  claim if result is some(way) and way.goal is :shelter { way.is_to_hut(map, from) }
  claim every other: WayBack {
    if other.is_to_hut(map, from) {
      result is some(way) and (way.goal is :home or not other.is_nearer(way, map, tour.start))
    }
  }

  // A group that's refused has the warning `cut_off`.
  claim if result is none { reaches_no_hut(map, from) }

  if wanted is :home
      and tour.limit(limits) is some(limit)
      and safe_way_home(shelter, limit, from, tour.start) is some(way) {
    return way
  }

  way_to_nearest_hut(shelter.map, from, tour.start)
}

fn safe_way_home(shelter: Shelter, limit: Minutes, from: Size, start: Size) -> WayBack? {
  require start < shelter.map.places.size, from < shelter.map.places.size
  claim if result is some(way) {
    way.goal is :home and way.is_safe_home(shelter.map, limit, from, start)
  }

  claim every other: WayBack {
    if other.is_safe_home(shelter.map, limit, from, start) {
      result is some(way) and way.minutes(shelter.map) <= other.minutes(shelter.map)
    }
  }

  // A way with no legs has no trail to vouch for its end.
  if not shelter.covers_place(start, limit) { return none }

  map = shelter.map
  from_start = search.along_acceptable_trails(shelter, limit, start)
  rides = from_start.rides
  prove every other: WayBack {
    if other.is_safe_home(map, limit, from, start) {
      rides[from] is some(ride) and ride.minutes <= other.minutes(map)
    }
  } by {
    no_way_is_a_shortcut(map, rides, other.legs, from, start)
  }

  if rides[from] is none { return none }
  WayBack { goal: :home, from, to: start, legs: from_start.legs_to_source(map, from) }
}

// This searches from the group, since Shelter's search from the huts breaks ties in any way.
fn way_to_nearest_hut(map: Terrain, from: Size, start: Size) -> WayBack? {
  require from < map.places.size
  claim if result is some(way) { way.goal is :shelter and way.is_to_hut(map, from) }
  claim every other: WayBack {
    if other.is_to_hut(map, from) { result is some(way) and not other.is_nearer(way, map, start) }
  }

  claim if result is none { reaches_no_hut(map, from) }

  from_group = search.along_open_trails(map, from)
  rides = from_group.rides
  prove every seconds: Int {
    if reaches_hut(map, from, seconds) { has_ride_to_hut(map, rides) }
  } by {
    search_finds_a_hut(map, rides, from, seconds)
  }

  prove every other: WayBack {
    if other.is_to_hut(map, from) {
      rides[other.to] is some(ride) and ride.minutes <= other.minutes(map)
    }
  } by {
    no_way_is_a_shortcut(map, rides, other.legs, from, other.to)
  }

  hut = try nearest_hut(map, rides, start)
  legs = in_reverse(from_group.legs_to_source(map, hut))
  WayBack { goal: :shelter, from, to: hut, legs }
}

// A tie goes to the start, and then to the hut that's listed first.
fn nearest_hut(map: Terrain, rides: [Ride?], start: Size) -> Size? {
  require rides.size == map.places.size
  claim if result is some(hut) {
    hut < rides.size and map.places[hut].has_open_hut and rides[hut] is not none
  }

  claim every at, place in map.places {
    if place.has_open_hut and rides[at] is some(ride) {
      result is some(hut)
        and rides[hut] is some(best)
        and not comes_first(ride.minutes, at, best.minutes, hut, start)
    }
  }

  var nearest: Size? = none, least = 0
  for at, place in map.places {
    invariant if nearest is some(hut) {
      hut < at and map.places[hut].has_open_hut and rides[hut]?.minutes == least
    }

    if not place.has_open_hut { continue }
    minutes = rides[at]?.minutes else continue
    if nearest is none or minutes < least or (minutes == least and at == start) {
      nearest = at
      least = minutes
    }
  }

  nearest
}

// ## The rules
// Only claims use these. They set the way that's found against every other, with no search.

spec fn WayBack.minutes(self, map: Terrain) -> Int { minutes_along(map, @legs) }

// Whether it leads from `from` to its end along open trails, with no jumps.
pub spec fn WayBack.is_open_from(self, map: Terrain, from: Int) -> Bool {
  @from == from
    and @to < map.places.size
    and is_route(map, @legs, from, @to)
    and every leg in @legs {
      leg.trail < map.trails.size and map.trails[leg.trail].is_open
    }
}

// Whether it leads to `start`, and every point, both ends included, is within the limit.
spec fn WayBack.is_safe_home(self, map: Terrain, limit: Int, from: Int, start: Int) -> Bool {
  @from == from
    and @to == start
    and reaches_hut(map, start, 60 * limit)
    and is_safe_way(map, limit, @legs, from, start)
}

spec fn WayBack.is_to_hut(self, map: Terrain, from: Int) -> Bool {
  @is_open_from(map, from) and map.places[@to].has_open_hut
}

spec fn WayBack.is_nearer(self, other: WayBack, map: Terrain, start: Int) -> Bool {
  comes_first(@minutes(map), @to, other.minutes(map), other.to, start)
}

// The quicker ride wins. A tie goes to the start, and then to the hut that's listed first.
spec fn comes_first(
  minutes: Int,
  hut: Int,
  other_minutes: Int,
  other_hut: Int,
  start: Int,
) -> Bool {
  if minutes != other_minutes { return minutes < other_minutes }
  other_hut != start and (hut == start or hut < other_hut)
}

// ## Why a group that's refused is cut off

spec fn has_ride_to_hut(map: Terrain, rides: [Ride?]) -> Bool {
  any at, place in map.places {
    place.has_open_hut and at < rides.size and rides[at] is not none
  }
}

proof fn search_finds_a_hut(map: Terrain, rides: [Ride?], place: Int, seconds: Int) {
  require rides.size == map.places.size, 0 <= place < rides.size
  require every trail in map.trails {
    if trail.is_open { is_no_shortcut(trail, rides) }
  }

  decreases seconds
  claim if rides[place] is not none and reaches_hut(map, place, seconds) {
    has_ride_to_hut(map, rides)
  }

  prove every trail in map.trails {
    left = seconds - 60 * trail.minutes
    if left >= 0
        and ((rides[trail.from] is not none and reaches_hut(map, trail.from, left))
          or (rides[trail.to] is not none and reaches_hut(map, trail.to, left))) {
      has_ride_to_hut(map, rides)
    }
  } by {
    if seconds >= 60 * trail.minutes {
      search_finds_a_hut(map, rides, trail.from, seconds - 60 * trail.minutes)
      search_finds_a_hut(map, rides, trail.to, seconds - 60 * trail.minutes)
    }
  }
}
