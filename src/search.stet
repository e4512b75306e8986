// The search that finds both an offer and a way back: the quickest rides between one place and
// every other, along the trails that may be used.
import ./outing { Leg, is_route, minutes_along }
import ./shelter { Shelter, is_acceptable }
import ./terrain { Minutes, Ride, Terrain, is_no_shortcut }

// Each place has its ride to `source`, unless no usable trails lead there.
pub data Search { source: Size, is_usable: List<Bool>, rides: List<Ride?> }

// Uses only the trails that are open, and within `limit` of an open hut at every point.
pub fn along_acceptable_trails(shelter: Shelter, limit: Minutes, source: Size) -> Search {
  require source < shelter.map.places.size
  claim result.source == source, result.is_of(shelter.map)
  claim every at, trail in shelter.map.trails {
    result.is_usable[at] == is_acceptable(shelter.map, trail, limit)
  }

  is_usable = List.filled_by(shelter.map.trails.size, at => shelter.covers_trail(at, limit))
  along(shelter.map, is_usable, source)
}

pub fn along_open_trails(map: Terrain, source: Size) -> Search {
  require source < map.places.size
  claim result.source == source, result.is_of(map)
  claim every at, trail in map.trails { result.is_usable[at] == trail.is_open }

  along(map, map.trails.map(trail => trail.is_open), source)
}

fn along(map: Terrain, take is_usable: List<Bool>, source: Size) -> Search {
  require source < map.places.size, is_usable.size == map.trails.size
  claim result.source == source, result.is_usable == old is_usable, result.is_of(map)

  rides = map.quickest_rides([Int(source)], is_usable)
  Search { source, is_usable, rides }
}

// The legs of the quickest ride from `from` to the source.
pub fn Search.legs_to_source(self, map: Terrain, from: Size) -> List<Leg> {
  proved require @is_of(map), from < @rides.size and @rides[from] is not none
  claim is_route(map, result, from, @source)
  claim every leg in result { leg.trail < @is_usable.size and @is_usable[leg.trail] }
  claim @rides[from] is some(whole) and minutes_along(map, result) == whole.minutes

  var legs = List<Leg>(), place = from
  while @rides[place]?.first_trail is some(trail) {
    invariant place < @rides.size and is_route(map, legs, from, place)
    invariant @rides[from] is some(whole)
      and @rides[place] is some(rest)
      and minutes_along(map, legs) + rest.minutes == whole.minutes

    to = map.trails[trail].other_end(place)
    legs.push(Leg { trail, from: place, to })
    place = to
  }

  legs
}

// ## The rules
// Only claims use these.

// Whether every ride leads to the source along usable trails of `map`, none of which is a shortcut.
pub spec fn Search.is_of(self, map: Terrain) -> Bool {
  @rides.size == map.places.size
    and @is_usable.size == map.trails.size
    and @source < @rides.size
    and @rides[@source]?.minutes == 0
    and (every place in 0..@rides.size { map.leads_on(@rides, place, [Int(@source)], @is_usable) })
    and every at, trail in map.trails {
      if @is_usable[at] { is_no_shortcut(trail, @rides) }
    }
}

// Whether the legs lead from `from` to `to` along acceptable trails.
pub spec fn is_safe_way(map: Terrain, limit: Int, legs: [Leg], from: Int, to: Int) -> Bool {
  is_route(map, legs, from, to) and every leg in legs {
    leg.trail < map.trails.size and is_acceptable(map, map.trails[leg.trail], limit)
  }
}

// If none of a way's trails is a shortcut on the rides, then nor is the whole way.
pub proof fn no_way_is_a_shortcut(map: Terrain, rides: [Ride?], legs: [Leg], from: Int, to: Int) {
  require rides.size == map.places.size, is_route(map, legs, from, to)
  require every leg in legs { is_no_shortcut(map.trails[leg.trail], rides) }
  require 0 <= from < rides.size, 0 <= to < rides.size
  decreases legs.size
  claim match (rides[from], rides[to]) {
    (some(first), some(last)) => (first.minutes - last.minutes).abs() <= minutes_along(map, legs)
    (none, none) => true
    else => false
  }

  if legs.last() is some(leg) {
    no_way_is_a_shortcut(map, rides, legs[..legs.size - 1], from, leg.from)
  }
}
