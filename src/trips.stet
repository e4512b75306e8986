// Every trip that a guide could make, with no search. Only claims use this module: they set the
// planner's offer against each of these.
import ./outing { Leg, Tour, minutes_along }
import ./planner { Spot }
import ./search { is_safe_way, no_way_is_a_shortcut }
import ./shelter { is_acceptable }
import ./sky { clear_micros }
import ./terrain { Ride, Terrain, is_no_shortcut }

// `spot` is a position in the list of spots. Unlike an offer's, the two ways are chosen separately,
// and may wander.
pub data Trip { spot: Size, way_out: List<Leg>, way_home: List<Leg> }

// Whether the trip goes from `start` to its spot and back, along acceptable trails.
pub spec fn Trip.is_safe(self, map: Terrain, limit: Int, spots: [Spot], start: Int) -> Bool {
  spot = spots.get(@spot) else return false
  is_safe_way(map, limit, @way_out, start, spot.place)
    and is_safe_way(map, limit, @way_home, spot.place, start)
}

// What a trip gives the guests. `spot` is a position in the list of spots.
pub spec data Merit { clear_minutes: Int, travel_minutes: Int, spot: Int }

pub spec fn Trip.merit(self, map: Terrain, spots: [Spot], tour: Tour) -> Merit {
  merit_of(spots, @spot, tour, minutes_along(map, @way_out), minutes_along(map, @way_home))
}

// The group rides `out` minutes to the spot, and stays until it has to ride `home` minutes back.
pub spec fn merit_of(spots: [Spot], at: Int, tour: Tour, out: Int, home: Int) -> Merit {
  arrives = tour.departs_at.micros() + out * 1m.micros()
  leaves = tour.departs_at.micros() + (tour.minutes - home) * 1m.micros()
  clear = if spots.get(at) is some(spot) {
    clear_micros(spot.forecast.gaps, arrives, leaves)
  } else {
    0
  }

  Merit { clear_minutes: clear / 1m.micros(), travel_minutes: out + home, spot: at }
}

// More clear minutes win. A tie goes to the shorter ride, and then to the spot that's listed first.
pub spec fn Merit.beats(self, other: Merit) -> Bool {
  if @clear_minutes != other.clear_minutes { return @clear_minutes > other.clear_minutes }
  if @travel_minutes != other.travel_minutes { return @travel_minutes < other.travel_minutes }
  @spot < other.spot
}

// ## Why the quickest rides are enough

// Whether no acceptable trail is a shortcut on `rides`, which lead to `start`.
pub spec fn are_quickest(map: Terrain, limit: Int, rides: [Ride?], start: Int) -> Bool {
  rides.size == map.places.size
    and 0 <= start < rides.size
    and rides[start]?.minutes == 0
    and every trail in map.trails {
      if is_acceptable(map, trail, limit) { is_no_shortcut(trail, rides) }
    }
}

// The quickest ride arrives first and leaves last, so no other way to a spot sees more clear sky.
pub proof fn quickest_ride_is_best(
  trip: Trip,
  map: Terrain,
  limit: Int,
  rides: [Ride?],
  spots: [Spot],
  tour: Tour,
) {
  require are_quickest(map, limit, rides, tour.start)
  require every spot in spots { spot.place < rides.size }
  require trip.is_safe(map, limit, spots, tour.start)
  claim rides[spots[trip.spot].place] is some(ride)
    and not trip.merit(map, spots, tour)
      .beats(merit_of(spots, trip.spot, tour, ride.minutes, ride.minutes))

  spec spot = spots[trip.spot]
  no_way_is_a_shortcut(map, rides, trip.way_out, tour.start, spot.place)
  no_way_is_a_shortcut(map, rides, trip.way_home, spot.place, tour.start)

  // So the trip's stay lies within the one that the quickest ride allows.
  if rides[spot.place] is some(ride) {
    spec (departs, minute) = (tour.departs_at.micros(), 1m.micros())
    sky.longer_stay_sees_no_less(
      spot.forecast.gaps,
      departs + ride.minutes * minute,
      departs + minutes_along(map, trip.way_out) * minute,
      departs + (tour.minutes - minutes_along(map, trip.way_home)) * minute,
      departs + (tour.minutes - ride.minutes) * minute,
    )
  }
}
