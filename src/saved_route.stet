// A route is saved as the ids of its trails, whether it's an offer's or a way back's. This finds
// its legs on the current map, and shows them.
import ./conditions { Conditions }
import ./outing { Leg, is_route }
import ./shelter { is_acceptable }
import ./terrain { Terrain }

pub fn legs_along(now: Conditions, first: Size, trail_ids: [Int]) -> List<Leg> {
  claim is_read_back(result, now, first, trail_ids)

  var legs = List<Leg>(), from = first
  for id in trail_ids {
    trail = now.trail_at[id]
    to = now.shelter.map.trails[trail].other_end(from)
    legs.push(Leg { trail, from, to })
    from = to
  }

  legs
}

pub data LegView { trail_id: Int, from_id: Int, to_id: Int, minutes: Int }

pub fn view_of(leg: Leg, map: Terrain) -> LegView {
  LegView {
    trail_id: map.trails[leg.trail].id,
    from_id: map.places[leg.from].id,
    to_id: map.places[leg.to].id,
    minutes: map.trails[leg.trail].minutes,
  }
}

// ## The rules for the legs that a guide is sent
// Only claims use these.

// Whether the legs have the trails and the places of a route on `map`.
pub spec fn show_route(legs: [LegView], route: [Leg], map: Terrain) -> Bool {
  legs.size == route.size and every at, leg in route {
    legs[at].trail_id == map.trails[leg.trail].id
      and legs[at].from_id == map.places[leg.from].id
      and legs[at].to_id == map.places[leg.to].id
  }
}

// Whether the legs follow the map's trails from one place to the other, with no jumps.
pub spec fn is_way(now: Conditions, legs: [LegView], from_id: Int, to_id: Int) -> Bool {
  if legs.is_empty() { return from_id == to_id }
  legs[0].from_id == from_id
    and legs[legs.size - 1].to_id == to_id
    and (every at in 1..legs.size { legs[at - 1].to_id == legs[at].from_id })
    and every leg in legs { now.joins(leg.trail_id, leg.from_id, leg.to_id) }
}

pub spec fn are_within(now: Conditions, legs: [LegView], limit: Int) -> Bool {
  every leg in legs {
    now.trail(leg.trail_id) is some(trail) and is_acceptable(now.shelter.map, trail, limit)
  }
}

pub spec fn is_later_by(from: Moment, until: Moment, minutes: Int) -> Bool {
  until.micros() - from.micros() == minutes * 1m.micros()
}

// ## Why a saved route is read back as the same route

// Whether the legs take these trails in turn, beginning at `first`.
pub spec fn is_read_back(legs: [Leg], now: Conditions, first: Int, trail_ids: [Int]) -> Bool {
  legs.size == trail_ids.size and every at, leg in legs {
    now.trail_at.get(trail_ids[at]) == leg.trail
      and leg.from == (if at == 0 { first } else { legs[at - 1].to })
      and leg.to == now.shelter.map.trails[leg.trail].other_end(leg.from)
  }
}

pub spec fn is_same_leg(offered: Leg, then: Terrain, found: Leg, map: Terrain) -> Bool {
  offered.trail < then.trails.size
    and offered.from < then.places.size
    and offered.to < then.places.size
    and map.trails.get(found.trail)?.id == then.trails[offered.trail].id
    and map.places.get(found.from)?.id == then.places[offered.from].id
    and map.places.get(found.to)?.id == then.places[offered.to].id
}

// Only the trails' ids are saved, so each leg's direction follows from where the one before it
// ends.
pub proof fn leg_is_found_again(
  route: [Leg],
  then: Terrain,
  from: Int,
  to: Int,
  found: [Leg],
  now: Conditions,
  at: Int,
) {
  require 0 <= from < then.places.size, is_route(then, route, from, to), now.has_trails_of(then)
  require now.place_at.get(then.places[from].id) is some(first)
    and is_read_back(found, now, first, route.map(leg => then.trails[leg.trail].id))
  require 0 <= at < found.size
  decreases at
  claim is_same_leg(route[at], then, found[at], now.shelter.map)

  if at > 0 {
    leg_is_found_again(route, then, from, to, found, now, at - 1)
  }
}

pub proof fn shown_route_is_a_way(
  route: [Leg],
  then: Terrain,
  from: Int,
  to: Int,
  legs: [LegView],
  now: Conditions,
) {
  require 0 <= from < then.places.size, 0 <= to < then.places.size
  require is_route(then, route, from, to), now.has_trails_of(then), show_route(legs, route, then)
  claim is_way(now, legs, then.places[from].id, then.places[to].id)
}
