// Why a route that's saved as a list of ids is read back as the same route.
part of saved_outing

// Whether the legs take these trails in turn, beginning at `first`.
spec fn is_read_back(legs: [Leg], now: Conditions, first: Int, trail_ids: [Int]) -> Bool {
  legs.size == trail_ids.size and every at, leg in legs {
    now.trail_at.get(trail_ids[at]) == leg.trail
      and leg.from == (if at == 0 { first } else { legs[at - 1].to })
      and leg.to == now.shelter.map.trails[leg.trail].other_end(leg.from)
  }
}

spec fn is_same_leg(offered: Leg, then: Terrain, found: Leg, map: Terrain) -> Bool {
  offered.trail < then.trails.size
    and offered.from < then.places.size
    and offered.to < then.places.size
    and map.trails.get(found.trail)?.id == then.trails[offered.trail].id
    and map.places.get(found.from)?.id == then.places[offered.from].id
    and map.places.get(found.to)?.id == then.places[offered.to].id
}

// Only the trails' ids are saved, so each leg's direction follows from where the one before it
// ends.
proof fn leg_is_found_again(
  route: [Leg],
  then: Terrain,
  from: Int,
  to: Int,
  found: [Leg],
  now: Conditions,
  at: Int,
) {
  require 0 <= from < then.places.size, is_route(then, route, from, to), now.has_trails_of(then)
  require now.place_at.get(then.places[from].id) is some(first)
    and is_read_back(found, now, first, route.map(leg => then.trails[leg.trail].id))
  require 0 <= at < found.size
  decreases at
  claim is_same_leg(route[at], then, found[at], now.shelter.map)

  if at > 0 {
    leg_is_found_again(route, then, from, to, found, now, at - 1)
  }
}

proof fn shown_route_is_a_way(
  route: [Leg],
  then: Terrain,
  from: Int,
  to: Int,
  legs: [LegView],
  now: Conditions,
) {
  require 0 <= from < then.places.size, 0 <= to < then.places.size
  require is_route(then, route, from, to), now.has_trails_of(then), show_route(legs, route, then)
  claim is_way(now, legs, then.places[from].id, then.places[to].id)
}

// The rules say the same of the legs that are sent, both ways, as of the planned way home.
proof fn sent_legs_are_judged_alike(sent: OutingView, planned: Outing, now: Conditions) {
  spec (map, size) = (now.shelter.map, planned.way_home.size)

  require sent.limit_minutes == planned.tour.limit(now.limits)
  require now.place_at.get(sent.start_id) == planned.tour.start
  require sent.way_home.size == size, sent.way_out.size == size
  require every at, leg in sent.way_home {
    now.trail_at.get(leg.trail_id) == planned.way_home[at].trail
  }

  require every at, leg in sent.way_out { leg.trail_id == sent.way_home[size - 1 - at].trail_id }

  claim sent.is_offer_sheltered(now) == stays_near_shelter(map, now.limits, planned)
}
