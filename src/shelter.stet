// Works outward from the open huts, to find the places and trails where guests may be.
import ./terrain { Minutes, Ride, Terrain, Trail, is_no_shortcut }

// ## The rule
// These state it without any search, and only claims use them.

// Whether open trails lead from `place` to an open hut within `seconds`.
pub spec fn reaches_hut(map: Terrain, place: Int, seconds: Int) -> Bool {
  decreases seconds

  if seconds < 0 or not 0 <= place < map.places.size { return false }
  map.places[place].has_open_hut or any trail in map.trails {
    left = seconds - 60 * trail.minutes
    trail.is_open
      and left >= 0
      and ((trail.from == place and reaches_hut(map, trail.to, left))
        or (trail.to == place and reaches_hut(map, trail.from, left)))
  }
}

// Whether a guest who is `along` seconds down the trail can turn back or ride on, and be at an open
// hut within `limit` minutes.
pub spec fn is_point_sheltered(map: Terrain, trail: Trail, along: Int, limit: Int) -> Bool {
  reaches_hut(map, trail.from, 60 * limit - along)
    or reaches_hut(map, trail.to, 60 * limit - (60 * trail.minutes - along))
}

// Whether the trail is open, and sheltered at every second of the ride.
pub spec fn is_acceptable(map: Terrain, trail: Trail, limit: Int) -> Bool {
  trail.is_open
    and every along in 0..=60 * trail.minutes { is_point_sheltered(map, trail, along, limit) }
}

// Whether no open trails lead from `place` to an open hut, however long the ride.
pub spec fn reaches_no_hut(map: Terrain, place: Int) -> Bool {
  opaque

  every seconds: Int { not reaches_hut(map, place, seconds) }
}

// ## The search

// How far each place is from an open hut. It's worked out once, and answers for any limit.
pub type Shelter { pub readonly map: Terrain, rides: List<Ride?> }
  claim are_rides_to_huts(@map, @rides)

pub fn Shelter.new(take map: Terrain) -> Shelter {
  claim result.map == old map

  var huts = List<Int>()
  for at, place in map.places {
    invariant every done in 0..at {
      if map.places[done].has_open_hut { huts.has(done) }
    }

    if place.has_open_hut { huts.push(at) }
  }

  rides = map.quickest_rides(huts, map.trails.map(trail => trail.is_open))
  Shelter { map, rides }
}

pub fn Shelter.covers_place(self, place: Size, limit: Minutes) -> Bool {
  require place < @map.places.size
  claim result == reaches_hut(@map, place, 60 * limit)

  proof rides_are_exact(@map, @rides, place, 60 * limit)
  @rides[place] is some(ride) and ride.minutes <= limit
}

pub fn Shelter.is_cut_off(self, place: Size) -> Bool {
  require place < @map.places.size
  claim result == reaches_no_hut(@map, place)

  prove every seconds: Int {
    reaches_hut(@map, place, seconds)
      == (@rides[place] is some(ride) and 60 * ride.minutes <= seconds)
  } by {
    rides_are_exact(@map, @rides, place, seconds)
  }

  prove if @rides[place] is some(ride) { reaches_hut(@map, place, 60 * ride.minutes) }
  @rides[place] is none
}

pub fn Shelter.covers_trail(self, at: Size, limit: Minutes) -> Bool {
  require at < @map.trails.size
  claim result == is_acceptable(@map, @map.trails[at], limit)

  proof farthest_point_decides(@map, @rides, at, limit)
  trail = @map.trails[at]
  (some(from), some(to)) = (@rides[trail.from], @rides[trail.to]) else return false

  // The farthest point is where turning back and riding on take equally long, which is half of the
  // ride from one end's hut, along the trail, to the other end's.
  trail.is_open and from.minutes + trail.minutes + to.minutes <= 2 * limit
}

// What's within a limit is within any larger one.
pub proof fn Shelter.larger_limit_covers_it(self, limit: Int, larger: Int) {
  require limit <= larger
  claim every place in 0..@map.places.size {
    if reaches_hut(@map, place, 60 * limit) { reaches_hut(@map, place, 60 * larger) }
  } by {
    rides_are_exact(@map, @rides, place, 60 * limit)
  }

  claim every at, trail in @map.trails {
    if is_acceptable(@map, trail, limit) { is_acceptable(@map, trail, larger) }
  } by {
    farthest_point_decides(@map, @rides, at, limit)
  }
}

// ## Why the search follows the rule

spec fn are_rides_to_huts(map: Terrain, rides: [Ride?]) -> Bool {
  rides.size == map.places.size
    and (every place in 0..rides.size { is_ride_to_hut(map, rides, place) })
    and every trail in map.trails {
      if trail.is_open { is_no_shortcut(trail, rides) }
    }
}

spec fn is_ride_to_hut(map: Terrain, rides: [Ride?], place: Int) -> Bool {
  ride = rides[place] else return not map.places[place].has_open_hut
  if map.places[place].has_open_hut { return ride.minutes == 0 }
  ride.first_trail is some(at)
    and at < map.trails.size
    and map.trails[at].is_open
    and map.trails[at].touches(place)
    and rides[map.trails[at].other_end(place)] is some(rest)
    and ride.minutes == map.trails[at].minutes + rest.minutes
}

proof fn rides_are_exact(map: Terrain, rides: [Ride?], place: Int, seconds: Int) {
  require are_rides_to_huts(map, rides), 0 <= place < map.places.size
  decreases seconds
  claim reaches_hut(map, place, seconds)
    == (rides[place] is some(ride) and 60 * ride.minutes <= seconds)

  prove every trail in map.trails {
    left = seconds - 60 * trail.minutes
    if left >= 0 {
      reaches_hut(map, trail.from, left)
          == (rides[trail.from] is some(ride) and 60 * ride.minutes <= left)
        and reaches_hut(map, trail.to, left)
          == (rides[trail.to] is some(ride) and 60 * ride.minutes <= left)
    }
  } by {
    if seconds >= 60 * trail.minutes {
      rides_are_exact(map, rides, trail.from, seconds - 60 * trail.minutes)
      rides_are_exact(map, rides, trail.to, seconds - 60 * trail.minutes)
    }
  }
}

proof fn farthest_point_decides(map: Terrain, rides: [Ride?], at: Int, limit: Int) {
  require are_rides_to_huts(map, rides), 0 <= at < map.trails.size

  spec trail = map.trails[at]
  claim is_acceptable(map, trail, limit)
    == (trail.is_open
      and rides[trail.from] is some(from)
      and rides[trail.to] is some(to)
      and from.minutes + trail.minutes + to.minutes <= 2 * limit)

  prove every along in 0..=60 * trail.minutes {
    is_point_sheltered(map, trail, along, limit)
      == ((rides[trail.from] is some(from) and 60 * from.minutes + along <= 60 * limit)
        or (rides[trail.to] is some(to)
          and 60 * (to.minutes + trail.minutes) - along <= 60 * limit))
  } by {
    rides_are_exact(map, rides, trail.from, 60 * limit - along)
  }

  // Turning back and riding on take equally long at this second, and no other is farther from a
  // hut.
  if trail.is_open and rides[trail.from] is some(from) and rides[trail.to] is some(to) {
    spec farthest = 30 * (to.minutes + trail.minutes - from.minutes)
    prove is_point_sheltered(map, trail, farthest, limit)
      == (from.minutes + trail.minutes + to.minutes <= 2 * limit)
  }
}
