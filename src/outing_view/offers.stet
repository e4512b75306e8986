// Theorems that lead from the planner's offer to the reply.
part of outing_view

// Whatever has been reported or corrected since, a guide is sent the outing that was offered.
pub proof fn sends_the_offer(
  offer: Offer,
  then: Terrain,
  saved: SavedOuting,
  now: Conditions,
  skies: Skies,
  sent: OutingView,
) {
  require offer.outing.spot < then.places.size, offer.outing.tour.start < then.places.size
  require is_route(then, offer.outing.way_home, offer.outing.spot, offer.outing.tour.start)
  require saved.plan
    == Plan { ..plan_of(offer, then, saved.plan.least_clear_minutes), celsius: saved.plan.celsius }
  require now.has_trails_of(then)
  require OutingView(saved, now, skies) == sent
  claim sent.is_of(offer, then), sent.celsius == saved.plan.celsius
  claim is_way(now, sent.way_out, sent.start_id, sent.spot_id)
  claim is_way(now, sent.way_home, sent.spot_id, sent.start_id)

  spec planned = saved.plan.outing(now)
  prove every at in 0..planned.way_home.size {
    is_same_leg(offer.outing.way_home[at], then, planned.way_home[at], now.shelter.map)
  } by {
    leg_is_found_again(
      offer.outing.way_home, then, offer.outing.spot, offer.outing.tour.start, planned.way_home,
      now, at,
    )
  }

  shown_route_is_a_way(
    offer.outing.way_home, then, offer.outing.spot, offer.outing.tour.start, sent.way_home, now,
  )
}

// Until something is reported, what the planner offers is sent with no warning, and so keeps every
// rule.
pub proof fn sends_a_sound_offer(
  now: Conditions,
  skies: Skies,
  spots: [Spot],
  tour: Tour,
  least_clear_minutes: Minutes,
  offer: Offer,
  saved: SavedOuting,
  sent: OutingView,
) {
  require tour.start < now.shelter.map.places.size
  require every spot in spots { spot.place < now.shelter.map.places.size }
  require planner.plan(now.shelter, now.limits, spots, tour, least_clear_minutes) == offer

  // The planner was only given the gaps that touch the tour.
  require every spot in spots {
    sky.agree_during(
      spot.forecast.gaps,
      skies.over(now.shelter.map.places[spot.place].id).gaps,
      tour.departs_at.micros(),
      tour.ends_at().micros(),
    )
  }

  require plan_of(offer, now.shelter.map, least_clear_minutes) == saved.plan,
    saved.turn_back is none,
    saved.cut_off_place_id is none
  require OutingView(saved, now, skies) == sent
  claim sent.is_of(offer, now.shelter.map), sent.celsius == tour.celsius
  claim sent.clear_minutes_now == sent.clear_minutes
  claim sent.keeps_rules(now), sent.warnings.is_empty()
  claim sent.keeps_both_limits(saved.plan, now)
  claim sent.travel_minutes + sent.viewing_minutes == sent.tour_minutes
  claim is_later_by(sent.arrives_at, sent.turnaround_at, sent.viewing_minutes)

  sends_the_offer(offer, now.shelter.map, saved, now, skies, sent)
  warns_beyond_either_limit(saved, now, skies, sent)
  prove saved.plan.outing(now) == offer.outing
  spec (gaps, from, until) =
    (skies.over(sent.spot_id).gaps, sent.arrives_at.micros(), sent.turnaround_at.micros())
  prove every spot in spots {
    if spot.place == offer.outing.spot {
      clear_micros(spot.forecast.gaps, from, until) == clear_micros(gaps, from, until)
    }
  } by {
    sky.only_the_stay_counts(spot.forecast.gaps, gaps, from, until)
  }
}

// Until the group turns back, it's warned of a wasted ride, and that hides no warning about safety.
pub proof fn warns_of_a_wasted_ride(
  saved: SavedOuting,
  now: Conditions,
  skies: Skies,
  sent: OutingView,
) {
  require OutingView(saved, now, skies) == sent

  spec follows_offer = saved.turn_back is none
  claim if follows_offer {
    sent.warnings.any(warning => warning.is_about_safety())
      == (not sent.keeps_rules(now) or is_cut_off(saved, now))
  }

  // A guide is never left to find out that they'd have to turn around before they arrive.
  claim if sent.turnaround_at <= sent.arrives_at {
    sent.clear_minutes_now == 0 and (sent.warnings.has(:no_time_at_spot) or not follows_offer)
  }

  claim sent.warnings.has(:view_lost) == (follows_offer and sent.has_lost_view(saved.plan))
  claim sent.warnings.has(:no_time_at_spot)
    == (follows_offer and sent.travel_minutes >= sent.tour_minutes)

  spec offer = saved.plan.outing(now)
  spec outlook = Outlook {
    clear_minutes: sent.clear_minutes_now,
    least_clear_minutes: saved.plan.needed_clear_minutes(),
  }

  sent_legs_are_judged_alike(sent, offer, now)
  prove if follows_offer {
    sent.warnings.any(warning => warning.is_about_safety())
      == (warnings.for_offer(now.shelter, now.limits, offer, outlook)
          .any(warning => warning.is_about_safety())
        or is_cut_off(saved, now))
  }
}
