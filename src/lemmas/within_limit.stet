// Why an outing that isn't warned of exposure is within its limit, and so within any larger one.
part of saved_outing

proof fn warns_beyond_its_limit(
  saved: SavedOuting,
  now: Conditions,
  skies: Skies,
  sent: OutingView,
) {
  require saved.view(now, skies) == sent
  claim sent.warns_of_exposure()
    or (sent.limit_minutes is some(limit) and sent.stays_within(now, limit))

  prove sent.limit_minutes is not none or sent.warnings.has(:too_cold)

  if sent.limit_minutes is some(limit) {
    spec legs = sent.turn_back?.legs else sent.way_home
    prove every leg in legs {
      named = OnTrail { trail_id: leg.trail_id }
      (now.trail(leg.trail_id) is some(trail) and is_acceptable(now.shelter.map, trail, limit))
        or sent.warnings.has(:trail_closed(named))
        or sent.warnings.has(:too_far_from_hut(named))
    }

    prove (now.place_at.get(sent.start_id) is some(start)
        and reaches_hut(now.shelter.map, start, 60 * limit))
      or sent.turn_back?.goal == Goal.shelter
      or sent.warnings.has(:start_too_far_from_hut)
  }
}

proof fn its_limit_is_within_both(
  saved: SavedOuting,
  now: Conditions,
  skies: Skies,
  sent: OutingView,
) {
  require saved.view(now, skies) == sent
  claim if sent.limit_minutes is some(limit) and sent.stays_within(now, limit) {
    sent.keeps_both_limits(saved.plan, now)
  }

  if sent.limit_minutes is some(limit) and now.limits.at(saved.plan.celsius) is some(table) {
    stays_within_a_larger_limit(sent, now, limit, table)
    if saved.plan.group_limit_minutes is some(own) {
      // The outing's limit is no more than the group's, either.
      stays_within_a_larger_limit(sent, now, limit, own)
    }
  }
}

proof fn stays_within_a_larger_limit(sent: OutingView, now: Conditions, limit: Int, larger: Int) {
  require limit <= larger
  claim if sent.stays_within(now, limit) { sent.stays_within(now, larger) }

  now.shelter.larger_limit_covers_it(limit, larger)
}

// The rules say the same of the legs that are sent, both ways, as of the planned way home.
proof fn sent_legs_are_judged_alike(sent: OutingView, planned: Outing, now: Conditions) {
  spec (map, size) = (now.shelter.map, planned.way_home.size)

  require sent.limit_minutes == planned.tour.limit(now.limits)
  require now.place_at.get(sent.start_id) == planned.tour.start
  require sent.way_home.size == size, sent.way_out.size == size
  require every at, leg in sent.way_home {
    now.trail_at.get(leg.trail_id) == planned.way_home[at].trail
  }

  require every at, leg in sent.way_out { leg.trail_id == sent.way_home[size - 1 - at].trail_id }

  claim sent.is_offer_sheltered(now) == stays_near_shelter(map, now.limits, planned)
}
