// Searches the acceptable trails for a viewing spot and a way home.
import ./cold { Limits }
import ./outing { Leg, Outing, Tour, fits_tour, is_route, minutes_along, stays_near_shelter }
import ./search
import ./shelter { Shelter, reaches_hut }
import ./sky { Forecast }
import ./terrain { Minutes, Ride }
import ./trips { Merit, Trip, merit_of, quickest_ride_is_best }

pub data Spot { place: Size, forecast: Forecast }
pub data Offer { outing: Outing, clear_minutes: Minutes }
pub type Refusal = too_cold | start_too_far_from_hut | no_clear_sky_in_reach

// Offers the spot with the most clear minutes, if it has at least `least_clear_minutes`.
pub fn plan(
  shelter: Shelter,
  limits: Limits,
  spots: [Spot],
  tour: Tour,
  least_clear_minutes: Minutes,
) -> Offer {
  require tour.start < shelter.map.places.size
  require every spot in spots { spot.place < shelter.map.places.size }

  // A refusal gives the first reason that applies.
  claim match tour.limit(limits) {
    none => fails Refusal.too_cold
    some(limit) => if reaches_hut(shelter.map, tour.start, 60 * limit) {
      succeeds or fails Refusal.no_clear_sky_in_reach
    } else {
      fails Refusal.start_too_far_from_hut
    }
  }

  claim if succeeds { result.outing.tour == tour }
  claim if succeeds {
    is_route(shelter.map, result.outing.way_home, result.outing.spot, tour.start)
  }

  claim if succeeds { stays_near_shelter(shelter.map, limits, result.outing) }
  claim if succeeds { fits_tour(shelter.map, result.outing) }
  claim if succeeds {
    least_clear_minutes <= result.clear_minutes <= result.outing.viewing_minutes
  }

  // The clear minutes are those of the stay, and no safe trip is better.
  claim if succeeds and tour.limit(limits) is some(limit) {
    any at, spot in spots {
      ride = minutes_along(shelter.map, result.outing.way_home)
      offered = merit_of(spots, at, tour, ride, ride)
      spot.place == result.outing.spot
        and result.clear_minutes == offered.clear_minutes
        and result.outing.viewing_minutes == tour.minutes - 2 * ride
        and every trip: Trip {
          not trip.is_safe(shelter.map, limit, spots, tour.start)
            or not trip.merit(shelter.map, spots, tour).beats(offered)
        }
    }
  }

  // Nobody is kept home while a safe trip would see enough clear sky.
  claim if fails Refusal.no_clear_sky_in_reach and tour.limit(limits) is some(limit) {
    every trip: Trip {
      not trip.is_safe(shelter.map, limit, spots, tour.start)
        or trip.merit(shelter.map, spots, tour).clear_minutes < least_clear_minutes
    }
  }

  map = shelter.map
  limit = tour.limit(limits) else fail Refusal.too_cold
  if not shelter.covers_place(tour.start, limit) { fail Refusal.start_too_far_from_hut }

  from_start = search.along_acceptable_trails(shelter, limit, tour.start)
  rides = from_start.rides
  prove every trip: Trip {
    if trip.is_safe(map, limit, spots, tour.start) {
      rides[spots[trip.spot].place] is some(ride)
        and not trip.merit(map, spots, tour)
          .beats(merit_of(spots, trip.spot, tour, ride.minutes, ride.minutes))
    }
  } by {
    quickest_ride_is_best(trip, map, limit, rides, spots, tour)
  }

  stay = best_stay(spots, rides, tour) else fail Refusal.no_clear_sky_in_reach
  if stay.clear_minutes < least_clear_minutes { fail Refusal.no_clear_sky_in_reach }

  way_home = from_start.legs_to_source(map, stay.place)
  Offer {
    outing: Outing { tour, spot: stay.place, way_home, viewing_minutes: stay.viewing_minutes },
    clear_minutes: stay.clear_minutes,
  }
}

data Stay { place: Size, viewing_minutes: Minutes, clear_minutes: Int }

// A tie goes to the nearer spot, and then to the one that's listed first.
fn best_stay(spots: [Spot], rides: [Ride?], tour: Tour) -> Stay? {
  require every spot in spots { spot.place < rides.size }
  claim if result is some(stay) { is_stay_after_ride(stay, rides, tour) }
  claim if result is none {
    every at in 0..spots.size { merit_by_ride(spots, at, rides, tour).clear_minutes == 0 }
  }

  claim if result is some(stay) {
    any best, spot in spots {
      merit = merit_by_ride(spots, best, rides, tour)
      spot.place == stay.place
        and merit.clear_minutes == stay.clear_minutes
        and every at in 0..spots.size { not merit_by_ride(spots, at, rides, tour).beats(merit) }
    }
  }

  stays = spots.map(spot => stay_at(spot, try rides[spot.place], tour))
  stays[try stays.find_min_by(stay => rank(stay))]
}

// The lowest is best. Every stay has some viewing minutes, so it comes before having none.
fn rank(stay: Stay?) -> (Int, Int) {
  found = stay else return (0, 0)
  (-found.clear_minutes, -found.viewing_minutes)
}

// It's none if the ride there and back leaves no time to stay.
fn stay_at(spot: Spot, ride: Ride, tour: Tour) -> Stay? {
  viewing_minutes = try Minutes.of(tour.minutes - 2 * ride.minutes)
  arrives_at = tour.departs_at + ride.minutes * 1m
  clear_minutes = spot.forecast.clear_minutes(arrives_at, arrives_at + viewing_minutes * 1m)
  Stay { place: spot.place, viewing_minutes, clear_minutes }
}

// A spot that has no ride counts as one whose ride takes the whole tour.
spec fn merit_by_ride(spots: [Spot], at: Int, rides: [Ride?], tour: Tour) -> Merit {
  minutes = rides[spots[at].place]?.minutes else tour.minutes
  merit_of(spots, at, tour, minutes, minutes)
}

spec fn is_stay_after_ride(stay: Stay, rides: [Ride?], tour: Tour) -> Bool {
  stay.place < rides.size
    and rides[stay.place] is some(ride)
    and 2 * ride.minutes + stay.viewing_minutes == tour.minutes
    and stay.clear_minutes <= stay.viewing_minutes
}
