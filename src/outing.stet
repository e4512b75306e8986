// An outing: a ride to a viewing spot, a stay there, and the same trails home.
import ./cold { Celsius, Limits }
import ./shelter { is_acceptable, reaches_hut }
import ./sky { CalendarTime }
import ./terrain { Minutes, Terrain }

// What a guide asks for.
pub data Tour {
  start: Size,
  departs_at: CalendarTime,
  minutes: Minutes,
  celsius: Celsius,
  group_limit_minutes: Minutes?,
}

pub fn Tour.ends_at(self) -> Moment { @departs_at + @minutes * 1m }

// How far this group may be from an open hut. It's none if it's too cold for anyone to go out. The
// group's own limit can only tighten the table's, since only a manager may say what the cold
// allows.
pub fn Tour.limit(self, limits: Limits) -> Minutes? {
  claim (result is none) == (limits.at(@celsius) is none)
  claim result == limits.at(@celsius) or result == @group_limit_minutes
  claim if result is some(limit) and limits.at(@celsius) is some(table) { limit <= table }
  claim if result is some(limit) and @group_limit_minutes is some(own) { limit <= own }

  for_cold = try limits.at(@celsius)
  min(for_cold, @group_limit_minutes else for_cold)
}

pub proof fn colder_never_lets_a_group_go_farther(limits: Limits, tour: Tour, colder: Celsius) {
  require colder <= tour.celsius
  claim if Tour { ..tour, celsius: colder }.limit(limits) is some(minutes) {
    tour.limit(limits) is some(more) and minutes <= more
  }
}

// One trail, ridden in one direction.
pub data Leg { trail: Size, from: Size, to: Size }

pub data Outing { tour: Tour, spot: Size, way_home: List<Leg>, viewing_minutes: Minutes }

pub fn Outing.way_out(self) -> List<Leg> { in_reverse(@way_home) }

// The same trails, ridden from the other end.
pub fn in_reverse(legs: [Leg]) -> List<Leg> {
  claim result.size == legs.size
  claim every at, leg in result {
    back = legs[result.size - 1 - at]
    leg.trail == back.trail and leg.from == back.to and leg.to == back.from
  }

  legs.reversed().map(leg => Leg { trail: leg.trail, from: leg.to, to: leg.from })
}

// The minutes that the ride takes in one direction, on `map`.
pub fn Outing.ride_minutes(self, map: Terrain) -> Int { minutes_to_ride(map, @way_home) }

pub fn minutes_to_ride(map: Terrain, legs: [Leg]) -> Int {
  require every leg in legs { leg.trail < map.trails.size }
  claim result == minutes_along(map, legs)

  legs.sum(leg => Int(map.trails[leg.trail].minutes))
}

// The last moment at which the group can leave the spot, and still be home when the tour ends.
pub fn Outing.turnaround_at(self, map: Terrain) -> Moment {
  require every leg in @way_home { leg.trail < map.trails.size }

  // A Moment's arithmetic is only exact within 18,000 years of 1970. This allows a ride of 2,000.
  claim if minutes_along(map, @way_home) <= 1 << 30 {
    result.micros() - @tour.departs_at.micros()
      == (@tour.minutes - minutes_along(map, @way_home)) * 1m.micros()
  }

  @tour.ends_at() - @ride_minutes(map) * 1m
}

// ## The rules
// Only claims use these.

pub spec fn minutes_along(map: Terrain, legs: [Leg]) -> Int {
  legs.sum(leg => if leg.trail < map.trails.size { Int(map.trails[leg.trail].minutes) } else { 0 })
}

// Whether the legs follow the map's trails from `from` to `to`, with no jumps.
pub spec fn is_route(map: Terrain, legs: [Leg], from: Int, to: Int) -> Bool {
  if legs.is_empty() { return from == to }
  legs[0].from == from
    and legs[legs.size - 1].to == to
    and (every at in 1..legs.size { legs[at - 1].to == legs[at].from })
    and every leg in legs { follows_trail(map, leg) }
}

spec fn follows_trail(map: Terrain, leg: Leg) -> Bool {
  trail = map.trails.get(leg.trail) else return false
  (trail.from == leg.from and trail.to == leg.to) or (trail.from == leg.to and trail.to == leg.from)
}

// Whether every trail is open, and every point is within the limit of an open hut. The start is
// named too, since an outing that views from there has no trails.
pub spec fn stays_near_shelter(map: Terrain, limits: Limits, outing: Outing) -> Bool {
  limit = outing.tour.limit(limits) else return false
  reaches_hut(map, outing.tour.start, 60 * limit) and every leg in outing.way_home {
    leg.trail < map.trails.size and is_acceptable(map, map.trails[leg.trail], limit)
  }
}

// Whether the ride out, the viewing and the ride home fit in the tour's length.
pub spec fn fits_tour(map: Terrain, outing: Outing) -> Bool {
  2 * minutes_along(map, outing.way_home) + outing.viewing_minutes <= outing.tour.minutes
}
