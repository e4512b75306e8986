// An outing as it's sent, under the current conditions. The parts have only what's needed to state
// and prove its claims.
part outing_view/rules, outing_view/offers, outing_view/limits, outing_view/ways_back

import json { Json }
import ./conditions { Conditions }
import ./outing { Leg, Outing, Tour, fits_tour, is_route, minutes_along, stays_near_shelter }
import ./planner { Offer, Spot }
import ./saved_outing { Plan, SavedOuting, plan_of }
import ./saved_route {
  LegView, are_within, is_later_by, is_same_leg, is_way, leg_is_found_again, legs_along, show_route,
  shown_route_is_a_way, view_of,
}
import ./shelter { is_acceptable, reaches_hut, reaches_no_hut }
import ./sky { CalendarTime, Skies, clear_micros }
import ./terrain { Minutes, Terrain }
import ./turn_back/saved_turn_back { TurnBack, TurnBackView, turn_back_of }
import ./warnings { AtPlace, OnTrail, Outlook, Warning, is_due_on_offer }
import ./turn_back/way_back { Goal, WayBack }

// Its fields are private, so every outing that a route sends comes from `view`.
pub type OutingView {
  id: Int,
  guide_id: Int,
  start_id: Int,
  spot_id: Int,
  celsius: Int,
  limit_minutes: Int?,
  group_limit_minutes: Int?,
  tour_minutes: Int,
  travel_minutes: Int,
  viewing_minutes: Int,
  clear_minutes: Int,
  clear_minutes_now: Int,
  departs_at: Moment,
  arrives_at: Moment,
  turnaround_at: Moment,
  ends_at: Moment,
  way_out: List<LegView>,
  way_home: List<LegView>,
  turn_back: TurnBackView?,
  pub readonly warnings: List<Warning>,
}

pub OutingView is Json

// The times follow the trails' current delays, so a guide never sees a turnaround that's too late.
pub fn OutingView.new(saved: SavedOuting, now: Conditions, skies: Skies) -> OutingView {
  claim result.id == saved.id, result.guide_id == saved.guide_id
  claim result.shows(saved.plan)
  claim result.keeps_time(now)
  claim if saved.plan.outing(now) returns planned {
    every at, leg in result.way_home { leg == view_of(planned.way_home[at], now.shelter.map) }
  }

  claim result.clear_minutes_now == result.clear_micros_of_stay(skies) / 1m.micros()
  claim result.limit_minutes == saved.plan.tour(now).limit(now.limits)
  claim result.warnings.is_empty() == not result.is_spoiled(saved, now)

  claim (result.turn_back is none) == (saved.turn_back is none)
  claim if saved.turn_back is some(turned) and result.turn_back is some(way) {
    turned.view(now, saved.plan.tour(now)).0 == way and way.keeps_time(now, result.ends_at)
  }

  spec follows_offer = saved.turn_back is none
  claim if follows_offer {
    result.warnings.any(warning => warning.is_about_safety())
      == (not result.keeps_rules(now) or is_cut_off(saved, now))
  }

  // A guide is never left to find out that they'd have to turn around before they arrive.
  claim if result.turnaround_at <= result.arrives_at {
    result.clear_minutes_now == 0 and (result.warnings.has(:no_time_at_spot) or not follows_offer)
  }

  claim result.warnings.has(:view_lost) == (follows_offer and result.has_lost_view(saved.plan))
  claim result.warnings.has(:no_time_at_spot)
    == (follows_offer and result.travel_minutes >= result.tour_minutes)

  // Once there's a way back, the offer's only warnings are of exposure, and only while it's
  // watched.
  claim every warning: Warning {
    outlook = Outlook {
      clear_minutes: result.clear_minutes_now,
      least_clear_minutes: saved.plan.needed_clear_minutes(),
    }

    is_of_offer =
      is_due_on_offer(warning, now.shelter.map, now.limits, saved.plan.outing(now), outlook)
    result.warnings.has(warning) == match saved.turn_back {
      _ if warning is :cut_off(named) =>
        saved.cut_off_place_id == named.place_id and is_cut_off(saved, now)
      none => is_of_offer
      some(turned) => turned.view(now, saved.plan.tour(now)).1.has(warning)
        or (is_of_offer and warning.is_about_exposure() and result.watches_offer(now))
    }
  }

  (map, planned) = (now.shelter.map, saved.plan.outing(now))
  ride_minutes = planned.ride_minutes(map)
  (arrives_at, turnaround_at) =
    (saved.plan.departs_at + ride_minutes * 1m, planned.turnaround_at(map))
  outlook = Outlook {
    clear_minutes: skies.over(saved.plan.spot_id).clear_minutes(arrives_at, turnaround_at),
    least_clear_minutes: saved.plan.needed_clear_minutes(),
  }

  of_offer = warnings.for_offer(now.shelter, now.limits, planned, outlook)
  spec offer_had = of_offer
  (turn_back, found): (TurnBackView?, List<Warning>) = match saved.turn_back {
    none => (none, of_offer)
    some(turned) => {
      (way, of_way) = turned.view(now, planned.tour)
      is_watched = turned.keeps_offer_watched(saved.plan.departs_at, now.time)
      (way, if is_watched { warnings.with_exposure(of_way, of_offer) } else { of_way })
    }
  }

  sent = OutingView {
    id: saved.id,
    guide_id: saved.guide_id,
    start_id: saved.plan.start_id,
    spot_id: saved.plan.spot_id,
    celsius: saved.plan.celsius,
    limit_minutes: planned.tour.limit(now.limits),
    group_limit_minutes: saved.plan.group_limit_minutes,
    tour_minutes: saved.plan.tour_minutes,
    travel_minutes: 2 * ride_minutes,
    viewing_minutes: saved.plan.viewing_minutes,
    clear_minutes: saved.plan.clear_minutes,
    clear_minutes_now: outlook.clear_minutes,
    departs_at: saved.plan.departs_at,
    arrives_at,
    turnaround_at,
    ends_at: planned.tour.ends_at(),
    way_out: planned.way_out().map(leg => view_of(leg, map)),
    way_home: planned.way_home.map(leg => view_of(leg, map)),
    turn_back,
    warnings: add_cut_off(saved, found, now),
  }

  proof sent_legs_are_judged_alike(sent, planned, now)
  prove offer_had.any(warning => warning.is_about_exposure()) == not sent.is_offer_sheltered(now)
  prove offer_had.is_empty() == (sent.keeps_rules(now) and not sent.has_lost_view(saved.plan))
  sent
}

fn add_cut_off(saved: SavedOuting, take others: List<Warning>, now: Conditions) -> List<Warning> {
  claim result.is_empty() == ((old others).is_empty() and not is_cut_off(saved, now))
  claim result.any(warning => warning.is_about_safety())
    == ((old others).any(warning => warning.is_about_safety()) or is_cut_off(saved, now))
  claim every warning: Warning {
    result.has(warning)
      == ((old others).has(warning)
        or (warning is :cut_off(named)
          and saved.cut_off_place_id == named.place_id
          and is_cut_off(saved, now)))
  }

  place_id = saved.cut_off_place_id else return others
  if not now.shelter.is_cut_off(now.place_at[place_id]) { return others }
  others + [:cut_off(AtPlace { place_id })]
}
