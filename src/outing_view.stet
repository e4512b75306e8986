// An outing as it's sent, under the current conditions. The parts have only what's needed to state
// and prove its claims.
part outing_view/rules, outing_view/offers, outing_view/limits, outing_view/ways_back

import json { Json }
import ./conditions { Conditions }
import ./outing { Outing, Tour, is_route, stays_near_shelter }
import ./planner { Offer, Spot }
import ./saved_outing { Plan, SavedOuting, plan_of }
import ./saved_route {
  LegView, are_within, is_later_by, is_same_leg, is_way, leg_is_found_again, show_route,
  shown_route_is_a_way, view_of,
}
import ./shelter { is_acceptable, reaches_hut, reaches_no_hut }
import ./sky { CalendarTime, Skies, clear_micros }
import ./terrain { Minutes, Terrain }
import ./turn_back/saved_turn_back { TurnBack, turn_back_of }
import ./turn_back/turn_back_view { TurnBackView }
import ./turn_back/way_back { Goal, WayBack }
import ./warnings { AtPlace, OnTrail, Outlook, Warning, is_due_on_offer, is_due_on_way_back }

// Its fields are private, so every outing that's sent comes from `new`.
pub type OutingView {
  id: Int,
  guide_id: Int,
  start_id: Int,
  spot_id: Int,
  celsius: Int,
  limit_minutes: Int?,
  group_limit_minutes: Int?,
  tour_minutes: Int,
  travel_minutes: Int,
  viewing_minutes: Int,
  clear_minutes: Int,
  clear_minutes_now: Int,
  departs_at: Moment,
  arrives_at: Moment,
  turnaround_at: Moment,
  ends_at: Moment,
  way_out: List<LegView>,
  way_home: List<LegView>,
  turn_back: TurnBackView?,
  pub readonly warnings: List<Warning>,
}

pub OutingView is Json

// The times follow the trails' current delays, so a guide never sees a turnaround that's too late.
pub fn OutingView.new(saved: SavedOuting, now: Conditions, skies: Skies) -> OutingView {
  claim result.id == saved.id, result.guide_id == saved.guide_id
  claim result.shows(saved.plan)
  claim result.keeps_time(now)
  claim if saved.plan.outing(now) returns planned {
    every at, leg in result.way_home { leg == view_of(planned.way_home[at], now.shelter.map) }
  }

  claim result.clear_minutes_now == result.clear_micros_of_stay(skies) / 1m.micros()
  claim result.limit_minutes == saved.plan.tour(now).limit(now.limits)
  claim result.shows_turn_back(saved, now)
  claim result.warnings.is_empty() == not result.is_spoiled(saved, now)
  claim every warning: Warning {
    result.warnings.has(warning) == result.is_due(warning, saved, now)
  }

  (map, planned) = (now.shelter.map, saved.plan.outing(now))
  ride_minutes = planned.ride_minutes(map)
  (arrives_at, turnaround_at) =
    (saved.plan.departs_at + ride_minutes * 1m, planned.turnaround_at(map))
  outlook = Outlook {
    clear_minutes: skies.over(saved.plan.spot_id).clear_minutes(arrives_at, turnaround_at),
    least_clear_minutes: saved.plan.needed_clear_minutes(),
  }

  way_back = saved.turn_back.map(turned => turned.timed(now))
  sent = OutingView {
    id: saved.id,
    guide_id: saved.guide_id,
    start_id: saved.plan.start_id,
    spot_id: saved.plan.spot_id,
    celsius: saved.plan.celsius,
    limit_minutes: planned.tour.limit(now.limits),
    group_limit_minutes: saved.plan.group_limit_minutes,
    tour_minutes: saved.plan.tour_minutes,
    travel_minutes: 2 * ride_minutes,
    viewing_minutes: saved.plan.viewing_minutes,
    clear_minutes: saved.plan.clear_minutes,
    clear_minutes_now: outlook.clear_minutes,
    departs_at: saved.plan.departs_at,
    arrives_at,
    turnaround_at,
    ends_at: planned.tour.ends_at(),
    way_out: planned.way_out().map(leg => view_of(leg, map)),
    way_home: planned.way_home.map(leg => view_of(leg, map)),
    turn_back: way_back.map(timed => TurnBackView(timed, map, planned.tour.ends_at())),
    warnings: warnings.for_outing(now, planned, outlook, way_back, saved.cut_off_place_id),
  }

  proof sent_legs_are_judged_alike(sent, planned, now)
  sent
}
