// Why a route that's saved as a list of ids is read back as the same route.
part of saved_outing

spec fn is_same_leg(offered: Leg, then: Terrain, found: Leg, map: Terrain) -> Bool {
  offered.trail < then.trails.size
    and offered.from < then.places.size
    and offered.to < then.places.size
    and map.trails.get(found.trail)?.id == then.trails[offered.trail].id
    and map.places.get(found.from)?.id == then.places[offered.from].id
    and map.places.get(found.to)?.id == then.places[offered.to].id
}

// Only the trails' ids are saved, so each leg's direction follows from where the one before it
// ends.
proof fn leg_is_found_again(
  offer: Offer,
  then: Terrain,
  plan: Plan,
  now: Conditions,
  planned: Outing,
  at: Int,
) {
  require offer.outing.spot < then.places.size, offer.outing.tour.start < then.places.size
  require is_route(then, offer.outing.way_home, offer.outing.spot, offer.outing.tour.start)
  require plan == Plan { ..plan_of(offer, then, plan.least_clear_minutes), celsius: plan.celsius }
  require now.has_trails_of(then), plan.outing(now) == planned
  require 0 <= at < planned.way_home.size
  decreases at
  claim is_same_leg(offer.outing.way_home[at], then, planned.way_home[at], now.shelter.map)

  if at > 0 { leg_is_found_again(offer, then, plan, now, planned, at - 1) }
}

proof fn offered_route_is_a_way(offer: Offer, then: Terrain, now: Conditions, sent: OutingView) {
  require offer.outing.spot < then.places.size, offer.outing.tour.start < then.places.size
  require is_route(then, offer.outing.way_home, offer.outing.spot, offer.outing.tour.start)
  require now.has_trails_of(then), sent.is_of(offer, then)
  claim is_way(now, sent.way_home, sent.spot_id, sent.start_id)
}

// The rules say the same of the legs that are sent, both ways, as of the planned way home.
proof fn sent_legs_are_judged_alike(sent: OutingView, planned: Outing, now: Conditions) {
  spec (map, size) = (now.shelter.map, planned.way_home.size)

  require sent.limit_minutes == now.limits.at(planned.tour.celsius)
  require now.place_at.get(sent.start_id) == planned.tour.start
  require sent.way_home.size == size, sent.way_out.size == size
  require every at, leg in sent.way_home {
    now.trail_at.get(leg.trail_id) == planned.way_home[at].trail
  }

  require every at, leg in sent.way_out { leg.trail_id == sent.way_home[size - 1 - at].trail_id }

  claim sent.keeps_rules(now)
    == (stays_near_shelter(map, now.limits, planned)
      and sent.travel_minutes + sent.viewing_minutes <= sent.tour_minutes)
}
