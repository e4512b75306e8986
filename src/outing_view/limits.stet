// The theorem that a group is warned by both the table's limit and its own.
part of outing_view

// Whatever has been reported or corrected, a group that would go beyond either limit is warned, and
// not only about the time or the sky.
pub proof fn warns_beyond_either_limit(
  saved: SavedOuting,
  now: Conditions,
  skies: Skies,
  sent: OutingView,
) {
  require OutingView(saved, now, skies) == sent
  claim sent.keeps_both_limits(saved.plan, now) or sent.warns_of_exposure()

  warns_beyond_its_limit(saved, now, skies, sent)
  its_limit_is_within_both(saved, now, skies, sent)
}

// ## Why it holds
// An outing that isn't warned of exposure is within its limit, and so within any larger one.

proof fn warns_beyond_its_limit(
  saved: SavedOuting,
  now: Conditions,
  skies: Skies,
  sent: OutingView,
) {
  require OutingView(saved, now, skies) == sent
  claim sent.warns_of_exposure()
    or (sent.limit_minutes is some(limit) and sent.stays_within(now, limit))

  prove sent.limit_minutes is not none or sent.warnings.has(:too_cold)

  if sent.limit_minutes is some(limit) {
    spec legs = sent.turn_back?.legs else sent.way_home
    prove every leg in legs {
      named = OnTrail { trail_id: leg.trail_id }
      (now.trail(leg.trail_id) is some(trail) and is_acceptable(now.shelter.map, trail, limit))
        or sent.warnings.has(:trail_closed(named))
        or sent.warnings.has(:too_far_from_hut(named))
    }

    prove (now.place_at.get(sent.start_id) is some(start)
        and reaches_hut(now.shelter.map, start, 60 * limit))
      or sent.turn_back?.goal == Goal.shelter
      or sent.warnings.has(:start_too_far_from_hut)
  }
}

proof fn its_limit_is_within_both(
  saved: SavedOuting,
  now: Conditions,
  skies: Skies,
  sent: OutingView,
) {
  require OutingView(saved, now, skies) == sent
  claim if sent.limit_minutes is some(limit) and sent.stays_within(now, limit) {
    sent.keeps_both_limits(saved.plan, now)
  }

  if sent.limit_minutes is some(limit) and now.limits.at(saved.plan.celsius) is some(table) {
    stays_within_a_larger_limit(sent, now, limit, table)
    if saved.plan.group_limit_minutes is some(own) {
      // The outing's limit is no more than the group's, either.
      stays_within_a_larger_limit(sent, now, limit, own)
    }
  }
}

proof fn stays_within_a_larger_limit(sent: OutingView, now: Conditions, limit: Int, larger: Int) {
  require limit <= larger
  claim if sent.stays_within(now, limit) { sent.stays_within(now, larger) }

  now.shelter.larger_limit_covers_it(limit, larger)
}
