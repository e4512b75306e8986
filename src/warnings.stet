// What has spoiled an outing since it was offered. Once the group has turned back, that's what is
// wrong with its way back, and with the offered route for as long as that's still watched.
import json { Json }
import ./cold { Limits }
import ./conditions { Conditions }
import ./outing { Leg, Outing, Tour, fits_tour, minutes_along, stays_near_shelter }
import ./shelter { Shelter, is_acceptable, reaches_hut }
import ./terrain { Minutes, Terrain }
import ./turn_back/saved_turn_back { TimedWay }
import ./turn_back/way_back { WayBack }

pub data OnTrail { trail_id: Int }
pub data AtPlace { place_id: Int }
pub data Overrun { minutes: Int }

pub type Warning =
  | trail_closed(OnTrail)
  | too_far_from_hut(OnTrail)
  | start_too_far_from_hut
  | too_cold
  | hut_closed(AtPlace)
  | cut_off(AtPlace)
  | over_time(Overrun)
  | view_lost
  | no_time_at_spot

pub Warning is Json { tag = :member("type") }

// The clear sky during the stay as it's now forecast, and the least that the guide would go out
// for.
pub data Outlook { clear_minutes: Int, least_clear_minutes: Minutes }

// All of an outing's warnings, in the order that they're sent. OutingView.new claims that they're
// just the ones that are true.
pub fn for_outing(
  now: Conditions,
  offer: Outing,
  outlook: Outlook,
  way_back: TimedWay?,
  cut_off_place_id: Int?,
) -> List<Warning> {
  of_offer = for_offer(now.shelter, now.limits, offer, outlook)
  var found = match way_back {
    none => of_offer
    some(timed) => {
      of_way_back = for_way_back(now.shelter, now.limits, offer.tour, timed.way, timed.arrives_at)
      if is_offer_watched(offer.tour.departs_at, timed.leaves_at, now.time) {
        with_exposure(of_way_back, of_offer)
      } else {
        of_way_back
      }
    }
  }

  if cut_off_place_id is some(place_id) and now.shelter.is_cut_off(now.place_at[place_id]) {
    found.push(:cut_off(AtPlace { place_id }))
  }

  found
}

// Whether a group that has a way back may still ride the offered route. If that way leaves before
// the departure, the group may yet set out after it.
fn is_offer_watched(departs_at: Moment, leaves_at: Moment, time: Moment) -> Bool {
  time < leaves_at or leaves_at < departs_at
}

pub fn for_offer(
  shelter: Shelter,
  limits: Limits,
  outing: Outing,
  outlook: Outlook,
) -> List<Warning> {
  require outing.tour.start < shelter.map.places.size
  require every leg in outing.way_home { leg.trail < shelter.map.trails.size }
  spec is_safe = stays_near_shelter(shelter.map, limits, outing) and fits_tour(shelter.map, outing)
  claim result.is_empty() == (is_safe and outlook.clear_minutes >= outlook.least_clear_minutes)
  claim result.any(warning => warning.is_about_safety()) == not is_safe
  claim result.any(warning => warning.is_about_exposure())
    == not stays_near_shelter(shelter.map, limits, outing)

  claim every warning: Warning {
    result.has(warning) == is_due_on_offer(warning, shelter.map, limits, outing, outlook)
  }

  limit = outing.tour.limit(limits)
  var warnings = for_route(shelter, limit, outing.way_home, home: outing.tour.start)
  travel_minutes = 2 * outing.ride_minutes(shelter.map)
  overrun = travel_minutes + outing.viewing_minutes - outing.tour.minutes
  if overrun > 0 { warnings.push(:over_time(Overrun { minutes: overrun })) }
  if outlook.clear_minutes < outlook.least_clear_minutes { warnings.push(:view_lost) }
  if travel_minutes >= outing.tour.minutes { warnings.push(:no_time_at_spot) }
  warnings
}

pub fn for_way_back(
  shelter: Shelter,
  limits: Limits,
  tour: Tour,
  way: WayBack,
  arrives_at: Moment,
) -> List<Warning> {
  require tour.start < shelter.map.places.size, way.to < shelter.map.places.size
  require every leg in way.legs { leg.trail < shelter.map.trails.size }
  claim every warning: Warning {
    result.has(warning) == is_due_on_way_back(warning, shelter.map, limits, tour, way, arrives_at)
  }

  // Silence means that the way is safe, and ends at home in time or at an open hut.
  claim result.is_empty()
    == (tour.limit(limits) is some(minutes)
      and (every leg in way.legs {
        is_acceptable(shelter.map, shelter.map.trails[leg.trail], minutes)
      })
      and match way.goal {
        :home => reaches_hut(shelter.map, tour.start, 60 * minutes) and arrives_at <= tour.ends_at()
        :shelter => shelter.map.places[way.to].has_open_hut
      })

  home: Size? = if way.goal is :home { tour.start } else { none }
  var warnings = for_route(shelter, tour.limit(limits), way.legs, home)
  match way.goal {
    :home => {
      overrun = (arrives_at - tour.ends_at()).micros().ceil_div(1m.micros())
      if overrun > 0 { warnings.push(:over_time(Overrun { minutes: overrun })) }
    }
    :shelter => {
      end = shelter.map.places[way.to]
      if not end.has_open_hut { warnings.push(:hut_closed(AtPlace { place_id: end.id })) }
    }
  }

  warnings
}

// A way back's warnings, and those of the offer that are still to be given beside them. A set finds
// the repeats, since the two may have thousands.
fn with_exposure(of_way_back: [Warning], of_offer: [Warning]) -> List<Warning> {
  claim every warning: Warning {
    result.has(warning)
      == (of_way_back.has(warning) or (of_offer.has(warning) and warning.is_about_exposure()))
  }

  claim result.is_empty()
    == (of_way_back.is_empty() and not of_offer.any(warning => warning.is_about_exposure()))
  claim every at, warning in result { not result[..at].has(warning) }

  // This repeats the list in `is_about_exposure` on purpose. The claims check this code by that
  // function, so if the code called it too, one slip would change both and still be proved.
  var found = Set.of(of_way_back)
  found.extend(of_offer.filter(warning => {
    warning is :trail_closed(_) | :too_far_from_hut(_) | :start_too_far_from_hut | :too_cold
  }))

  found.into_list()
}

// Checks the trails, then the cold, and then the outing's start if the route leads `home` to it.
// The whole route is judged, since the service doesn't know how far along it the group is.
fn for_route(shelter: Shelter, limit: Minutes?, legs: [Leg], home: Size?) -> List<Warning> {
  var warnings = legs.filter_map(leg => for_trail(shelter, leg.trail, limit))
  match limit {
    none => warnings.push(:too_cold)
    some(minutes) => if home is some(start) and not shelter.covers_place(start, minutes) {
      warnings.push(:start_too_far_from_hut)
    }
  }

  warnings
}

// Without a limit only a closure is reported, since the whole outing is then too cold.
fn for_trail(shelter: Shelter, at: Size, limit: Minutes?) -> Warning? {
  trail = shelter.map.trails[at]
  if not trail.is_open { return :trail_closed(OnTrail { trail_id: trail.id }) }
  if shelter.covers_trail(at, try limit) { return none }
  :too_far_from_hut(OnTrail { trail_id: trail.id })
}

// ## The rules
// Only claims use these.

// `view_lost` and `no_time_at_spot` only say that the ride would be wasted.
pub spec fn Warning.is_about_safety(self) -> Bool { self is not (:view_lost | :no_time_at_spot) }

// Whether it says that the route is closed or beyond the limit, or that there's no limit.
pub spec fn Warning.is_about_exposure(self) -> Bool {
  self is :too_far_from_hut(_) | :start_too_far_from_hut | :trail_closed(_) | :too_cold
}

// Whether what `warning` says of the offer is true. A closed trail is only reported as closed, and
// without a limit nothing is too far.
pub spec fn is_due_on_offer(
  warning: Warning,
  map: Terrain,
  limits: Limits,
  outing: Outing,
  outlook: Outlook,
) -> Bool {
  limit = outing.tour.limit(limits)
  match warning {
    :trail_closed(named) => takes_closed_trail(map, outing.way_home, named)
    :too_far_from_hut(named) =>
      limit is some(minutes) and takes_exposed_trail(map, outing.way_home, named, minutes)
    :start_too_far_from_hut =>
      limit is some(minutes) and not reaches_hut(map, outing.tour.start, 60 * minutes)
    :too_cold => limit is none
    :hut_closed(_) | :cut_off(_) => false
    :over_time(overrun) => overrun.minutes > 0
      and 2 * minutes_along(map, outing.way_home) + outing.viewing_minutes
        == outing.tour.minutes + overrun.minutes
    :view_lost => outlook.clear_minutes < outlook.least_clear_minutes
    :no_time_at_spot => 2 * minutes_along(map, outing.way_home) >= outing.tour.minutes
  }
}

// Whether what `warning` says of the way back is true. Lateness is rounded up to a whole minute.
pub spec fn is_due_on_way_back(
  warning: Warning,
  map: Terrain,
  limits: Limits,
  tour: Tour,
  way: WayBack,
  arrives_at: Moment,
) -> Bool {
  limit = tour.limit(limits)
  match warning {
    :trail_closed(named) => takes_closed_trail(map, way.legs, named)
    :too_far_from_hut(named) =>
      limit is some(minutes) and takes_exposed_trail(map, way.legs, named, minutes)
    :start_too_far_from_hut => way.goal is :home
      and limit is some(minutes)
      and not reaches_hut(map, tour.start, 60 * minutes)
    :too_cold => limit is none
    :hut_closed(named) => way.goal is :shelter
      and map.places.get(way.to) is some(end)
      and end.id == named.place_id
      and not end.has_open_hut
    :over_time(overrun) => {
      late = arrives_at.micros() - tour.ends_at().micros()
      way.goal is :home
        and late > 0
        and (overrun.minutes - 1) * 1m.micros() < late <= overrun.minutes * 1m.micros()
    }
    :cut_off(_) | :view_lost | :no_time_at_spot => false
  }
}

spec fn takes_closed_trail(map: Terrain, legs: [Leg], named: OnTrail) -> Bool {
  any leg in legs {
    map.trails.get(leg.trail) is some(trail) and trail.id == named.trail_id and not trail.is_open
  }
}

spec fn takes_exposed_trail(map: Terrain, legs: [Leg], named: OnTrail, limit: Int) -> Bool {
  any leg in legs {
    map.trails.get(leg.trail) is some(trail)
      and trail.id == named.trail_id
      and trail.is_open
      and not is_acceptable(map, trail, limit)
  }
}
