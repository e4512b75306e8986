// Theorems that lead from a way back, or from being cut off, to the reply.
part of outing_view

// Turning back, or being refused, changes nothing that's sent but `turn_back` and the warnings.
pub proof fn keeps_the_offer(saved: SavedOuting, now: Conditions, skies: Skies) {
  claim if OutingView(saved, now, skies) returns sent {
    as_planned = SavedOuting { ..saved, turn_back: none, cut_off_place_id: none }
    if OutingView(as_planned, now, skies) returns offered {
      offered == OutingView { ..sent, turn_back: none, warnings: offered.warnings }
    }
  }
}

// Until the time that the guide said they'd leave, asking for a way back hides no closure on the
// offered route, and no other warning that the route is exposed.
pub proof fn hides_nothing_before_leaving(
  saved: SavedOuting,
  now: Conditions,
  skies: Skies,
  sent: OutingView,
  offered: OutingView,
) {
  require saved.turn_back is some(way) and now.time < way.leaves_at
  require OutingView(saved, now, skies) == sent
  require OutingView(SavedOuting { ..saved, turn_back: none }, now, skies) == offered
  claim every leg in sent.way_home {
    if now.trail(leg.trail_id)?.is_open == false {
      sent.warnings.has(:trail_closed(OnTrail { trail_id: leg.trail_id }))
    }
  }

  claim every warning in offered.warnings {
    if warning.is_about_exposure() { sent.warnings.has(warning) }
  }
}

// Whatever else is saved, an outing says that it's cut off where the search would refuse it again.
pub proof fn says_that_it_is_cut_off(
  saved: SavedOuting,
  now: Conditions,
  skies: Skies,
  place_id: Int,
  from: Size,
  wanted: Goal,
  sent: OutingView,
) {
  require saved.cut_off_place_id == place_id, now.place_at.get(place_id) == from
  require way_back.find(now.shelter, now.limits, saved.plan.tour(now), from, wanted) is none
  require OutingView(saved, now, skies) == sent
  claim sent.warnings.has(:cut_off(AtPlace { place_id }))
}

// Whatever has been reported or corrected since, a guide is sent the way back that was found.
pub proof fn sends_the_way_back(
  found: WayBack,
  then: Terrain,
  leaves_at: CalendarTime,
  saved: SavedOuting,
  now: Conditions,
  skies: Skies,
  sent: OutingView,
) {
  require found.from < then.places.size, found.is_open_from(then, found.from)
  require saved.turn_back == turn_back_of(found, then, leaves_at)
  require now.has_trails_of(then)
  require OutingView(saved, now, skies) == sent
  claim sent.turn_back is some(way) and way.is_of(found, then) and way.leaves_at == leaves_at
  claim sent.turn_back is some(way) and is_way(now, way.legs, way.from_id, way.to_id)

  spec read = turn_back_of(found, then, leaves_at).way(now)
  prove every at in 0..read.legs.size {
    is_same_leg(found.legs[at], then, read.legs[at], now.shelter.map)
  } by {
    leg_is_found_again(found.legs, then, found.from, found.to, read.legs, now, at)
  }

  if sent.turn_back is some(way) {
    shown_route_is_a_way(found.legs, then, found.from, found.to, way.legs, now)
  }
}

// A way back has no warnings of its own just when it keeps every rule, as the guide reads it.
pub proof fn judges_the_way_as_sent(
  turned: TurnBack,
  now: Conditions,
  tour: Tour,
  way: TurnBackView,
  of_way: [Warning],
) {
  require TurnBackView(turned.timed(now), now.shelter.map, tour.ends_at()) == way
  require warnings.for_way_back(now.shelter, now.limits, tour, turned.way(now), way.arrives_at)
    == of_way
  claim now.shelter.map.places.get(tour.start) is some(start)
    and of_way.is_empty() == way.keeps_rules(now, tour.limit(now.limits), start.id, tour.ends_at())
}

// Until something is reported, a way home can only be late, and a way to shelter can only be too
// far from a hut or too cold. So neither is closed, and nor is its hut. That's apart from any
// warnings about the offered route.
pub proof fn sends_a_sound_way_back(
  now: Conditions,
  skies: Skies,
  from: Size,
  wanted: Goal,
  found: WayBack,
  leaves_at: CalendarTime,
  saved: SavedOuting,
  sent: OutingView,
) {
  require from < now.shelter.map.places.size
  require way_back.find(now.shelter, now.limits, saved.plan.tour(now), from, wanted) == found
  require saved.turn_back == turn_back_of(found, now.shelter.map, leaves_at)
  require OutingView(saved, now, skies) == sent
  claim sent.turn_back is some(way)
    and every warning in warnings.for_way_back(
      now.shelter,
      now.limits,
      saved.plan.tour(now),
      turn_back_of(found, now.shelter.map, leaves_at).way(now),
      way.arrives_at,
    ) {
      match found.goal {
        :home => warning is :over_time(_)
        :shelter => warning is :too_far_from_hut(_) | :too_cold
      }
    }

  claim if found.goal is :home { sent.turn_back?.to_id == sent.start_id }
  claim if found.goal is :home { sent.keeps_both_limits(saved.plan, now) }

  sends_the_way_back(found, now.shelter.map, leaves_at, saved, now, skies, sent)
  its_limit_is_within_both(saved, now, skies, sent)
  prove turn_back_of(found, now.shelter.map, leaves_at).way(now) == found
  prove if found.goal is :home {
    sent.limit_minutes is some(limit) and sent.stays_within(now, limit)
  }
}
