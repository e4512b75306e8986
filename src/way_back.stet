// Finds a way home, or to the nearest hut, for a group that's already out.
import json { Json }
import sql { Row }
import ./cold { Limits }
import ./outing { Leg, Tour, turned_around }
import ./planner { trace_home }
import ./shelter { Shelter }
import ./terrain { Minutes, Ride, Terrain }

pub type Goal = home | shelter
pub Goal is Json
pub Goal is Row

pub data WayBack { goal: Goal, from: Size, to: Size, legs: List<Leg> }

// A group that can't get home safely is sent to shelter. It's none if they're cut off.
pub fn find(shelter: Shelter, limits: Limits, tour: Tour, from: Size, wanted: Goal) -> WayBack? {
  require tour.start < shelter.map.places.size, from < shelter.map.places.size

  if wanted is :home
      and limits.at(tour.celsius) is some(limit)
      and safe_way_home(shelter, limit, from, tour.start) is some(way) {
    return way
  }

  way_to_nearest_hut(shelter.map, from, tour.start)
}

fn safe_way_home(shelter: Shelter, limit: Minutes, from: Size, start: Size) -> WayBack? {
  // A way with no legs has no trail to vouch for its end.
  if not shelter.covers_place(start, limit) { return none }

  map = shelter.map
  is_acceptable = List.filled_by(map.trails.size, at => shelter.covers_trail(at, limit))
  rides = map.quickest_rides([Int(start)], is_acceptable)
  if rides[from] is none { return none }
  WayBack { goal: :home, from, to: start, legs: trace_home(map, rides, from, start, is_acceptable) }
}

// This searches from the group, since Shelter's search from the huts breaks ties in any way.
fn way_to_nearest_hut(map: Terrain, from: Size, start: Size) -> WayBack? {
  is_open = map.trails.map(trail => trail.is_open)
  rides = map.quickest_rides([Int(from)], is_open)
  hut = try nearest_hut(map, rides, start)
  legs = turned_around(trace_home(map, rides, hut, from, is_open))
  WayBack { goal: :shelter, from, to: hut, legs }
}

// A tie goes to the start, and then to the hut that's listed first.
fn nearest_hut(map: Terrain, rides: [Ride?], start: Size) -> Size? {
  var nearest: Size? = none, least = 0
  for at, place in map.places {
    if not place.has_open_hut { continue }
    minutes = rides[at]?.minutes else continue
    if nearest is none or minutes < least or (minutes == least and at == start) {
      nearest = at
      least = minutes
    }
  }

  nearest
}
