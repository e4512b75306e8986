// An outing as it's kept in the database, and as it's shown under the current conditions.
part lemmas/within_limit

import json { Json }
import sql { Row }
import ./cold { Celsius }
import ./conditions { Conditions }
import ./outing { Leg, Outing, Tour, fits_tour, is_route, minutes_along, stays_near_shelter }
import ./planner { Offer, Spot }
import ./saved_route {
  LegView, are_within, is_later_by, is_same_leg, is_way, leg_is_found_again, legs_along, show_route,
  shown_route_is_a_way, view_of,
}
import ./shelter { is_acceptable, reaches_hut, reaches_no_hut }
import ./sky { CalendarTime, Skies, clear_micros }
import ./terrain { Minutes, Terrain }
import ./turn_back/saved_turn_back { TurnBack, TurnBackView, turn_back_of }
import ./warnings { AtPlace, OnTrail, Outlook, Warning, is_due_on_offer }
import ./turn_back/way_back { Goal, WayBack }

// A trail takes at least a minute each way, so no tour has time for more.
type TrailIds = List<Int> where it.size <= 720

pub data Plan is Row {
  start_id: Int,
  spot_id: Int,
  departs_at: CalendarTime,
  tour_minutes: Minutes,
  celsius: Celsius,
  group_limit_minutes: Minutes?,
  viewing_minutes: Minutes,
  clear_minutes: Minutes,
  least_clear_minutes: Minutes?,  // Older builds didn't save it.
  trails_home: TrailIds,
}

pub data SavedOuting {
  id: Int,
  guide_id: Int,
  plan: Plan,
  turn_back: TurnBack?,
  cut_off_place_id: Int?,  // Where its guide was last refused as cut off.
}

pub fn plan_of(offer: Offer, map: Terrain, least_clear_minutes: Minutes?) -> Plan {
  (offered, tour) = (offer.outing, offer.outing.tour)
  Plan {
    start_id: map.places[tour.start].id,
    spot_id: map.places[offered.spot].id,
    departs_at: tour.departs_at,
    tour_minutes: tour.minutes,
    celsius: tour.celsius,
    group_limit_minutes: tour.group_limit_minutes,
    viewing_minutes: offered.viewing_minutes,
    clear_minutes: offer.clear_minutes,
    least_clear_minutes,
    trails_home: offered.way_home.map(leg => map.trails[leg.trail].id),
  }
}

// With fewer clear minutes than this, the view is lost.
fn Plan.needed_clear_minutes(self) -> Minutes { @least_clear_minutes else min(15, @clear_minutes) }

// Places and trails are never deleted, so every id is still on the map.
pub fn Plan.tour(self, now: Conditions) -> Tour {
  claim now.place_at.get(@start_id) == result.start, result.departs_at == @departs_at
  claim result.minutes == @tour_minutes, result.celsius == @celsius
  claim result.group_limit_minutes == @group_limit_minutes

  start = now.place_at[@start_id]
  Tour {
    start,
    departs_at: @departs_at,
    minutes: @tour_minutes,
    celsius: @celsius,
    group_limit_minutes: @group_limit_minutes,
  }
}

fn Plan.outing(self, now: Conditions) -> Outing {
  claim legs_along(now, result.spot, @trails_home) == result.way_home
  claim now.place_at.get(@spot_id) == result.spot
  claim result.tour == @tour(now), result.viewing_minutes == @viewing_minutes

  spot = now.place_at[@spot_id]
  way_home = legs_along(now, spot, @trails_home)
  Outing { tour: @tour(now), spot, way_home, viewing_minutes: @viewing_minutes }
}

// Its fields are private, so every outing that a route sends comes from `view`.
pub type OutingView {
  id: Int,
  guide_id: Int,
  start_id: Int,
  spot_id: Int,
  celsius: Int,
  limit_minutes: Int?,
  group_limit_minutes: Int?,
  tour_minutes: Int,
  travel_minutes: Int,
  viewing_minutes: Int,
  clear_minutes: Int,
  clear_minutes_now: Int,
  departs_at: Moment,
  arrives_at: Moment,
  turnaround_at: Moment,
  ends_at: Moment,
  way_out: List<LegView>,
  way_home: List<LegView>,
  turn_back: TurnBackView?,
  pub readonly warnings: List<Warning>,
}

pub OutingView is Json

// The times follow the trails' current delays, so a guide never sees a turnaround that's too late.
pub fn SavedOuting.view(self, now: Conditions, skies: Skies) -> OutingView {
  claim result.id == @id, result.guide_id == @guide_id
  claim result.shows(@plan)
  claim result.keeps_time(now)
  claim if @plan.outing(now) returns planned {
    every at, leg in result.way_home { leg == view_of(planned.way_home[at], now.shelter.map) }
  }

  claim result.clear_minutes_now == result.clear_micros_of_stay(skies) / 1m.micros()
  claim result.limit_minutes == @plan.tour(now).limit(now.limits)
  claim result.warnings.is_empty() == not result.is_spoiled(self, now)

  claim (result.turn_back is none) == (@turn_back is none)
  claim if @turn_back is some(saved) and result.turn_back is some(way) {
    saved.view(now, @plan.tour(now)).0 == way and way.keeps_time(now, result.ends_at)
  }

  spec follows_offer = @turn_back is none
  claim if follows_offer {
    result.warnings.any(warning => warning.is_about_safety())
      == (not result.keeps_rules(now) or @is_cut_off(now))
  }

  // A guide is never left to find out that they'd have to turn around before they arrive.
  claim if result.turnaround_at <= result.arrives_at {
    result.clear_minutes_now == 0 and (result.warnings.has(:no_time_at_spot) or not follows_offer)
  }

  claim result.warnings.has(:view_lost) == (follows_offer and result.has_lost_view(@plan))
  claim result.warnings.has(:no_time_at_spot)
    == (follows_offer and result.travel_minutes >= result.tour_minutes)

  // Once there's a way back, the offer's only warnings are of exposure, and only while it's
  // watched.
  claim every warning: Warning {
    outlook = Outlook {
      clear_minutes: result.clear_minutes_now,
      least_clear_minutes: @plan.needed_clear_minutes(),
    }

    is_of_offer = is_due_on_offer(warning, now.shelter.map, now.limits, @plan.outing(now), outlook)
    result.warnings.has(warning) == match @turn_back {
      _ if warning is :cut_off(named) => @cut_off_place_id == named.place_id and @is_cut_off(now)
      none => is_of_offer
      some(saved) => saved.view(now, @plan.tour(now)).1.has(warning)
        or (is_of_offer and warning.is_about_exposure() and result.watches_offer(now))
    }
  }

  (map, planned) = (now.shelter.map, @plan.outing(now))
  ride_minutes = planned.ride_minutes(map)
  (arrives_at, turnaround_at) = (@plan.departs_at + ride_minutes * 1m, planned.turnaround_at(map))
  outlook = Outlook {
    clear_minutes: skies.over(@plan.spot_id).clear_minutes(arrives_at, turnaround_at),
    least_clear_minutes: @plan.needed_clear_minutes(),
  }

  of_offer = warnings.for_offer(now.shelter, now.limits, planned, outlook)
  spec offer_had = of_offer
  (turn_back, found): (TurnBackView?, List<Warning>) = match @turn_back {
    none => (none, of_offer)
    some(saved) => {
      (way, of_way) = saved.view(now, planned.tour)
      is_watched = saved.keeps_offer_watched(@plan.departs_at, now.time)
      (way, if is_watched { warnings.with_exposure(of_way, of_offer) } else { of_way })
    }
  }

  sent = OutingView {
    id: @id,
    guide_id: @guide_id,
    start_id: @plan.start_id,
    spot_id: @plan.spot_id,
    celsius: @plan.celsius,
    limit_minutes: planned.tour.limit(now.limits),
    group_limit_minutes: @plan.group_limit_minutes,
    tour_minutes: @plan.tour_minutes,
    travel_minutes: 2 * ride_minutes,
    viewing_minutes: @plan.viewing_minutes,
    clear_minutes: @plan.clear_minutes,
    clear_minutes_now: outlook.clear_minutes,
    departs_at: @plan.departs_at,
    arrives_at,
    turnaround_at,
    ends_at: planned.tour.ends_at(),
    way_out: planned.way_out().map(leg => view_of(leg, map)),
    way_home: planned.way_home.map(leg => view_of(leg, map)),
    turn_back,
    warnings: @add_cut_off(found, now),
  }

  proof sent_legs_are_judged_alike(sent, planned, now)
  prove offer_had.any(warning => warning.is_about_exposure()) == not sent.is_offer_sheltered(now)
  prove offer_had.is_empty() == (sent.keeps_rules(now) and not sent.has_lost_view(@plan))
  sent
}

fn SavedOuting.add_cut_off(self, take others: List<Warning>, now: Conditions) -> List<Warning> {
  claim result.is_empty() == ((old others).is_empty() and not @is_cut_off(now))
  claim result.any(warning => warning.is_about_safety())
    == ((old others).any(warning => warning.is_about_safety()) or @is_cut_off(now))
  claim every warning: Warning {
    result.has(warning)
      == ((old others).has(warning)
        or (warning is :cut_off(named)
          and @cut_off_place_id == named.place_id
          and @is_cut_off(now)))
  }

  place_id = @cut_off_place_id else return others
  if not now.shelter.is_cut_off(now.place_at[place_id]) { return others }
  others + [:cut_off(AtPlace { place_id })]
}

// ## The rules for what a guide is sent
// Only claims use these. They go by the ids, minutes and times that the guide reads.

// Whether it has what was saved, and the way out is the way home in reverse.
spec fn OutingView.shows(self, plan: Plan) -> Bool {
  @start_id == plan.start_id
    and @spot_id == plan.spot_id
    and @celsius == plan.celsius
    and @group_limit_minutes == plan.group_limit_minutes
    and @departs_at == plan.departs_at
    and @tour_minutes == plan.tour_minutes
    and @viewing_minutes == plan.viewing_minutes
    and @clear_minutes == plan.clear_minutes
    and @way_home.size == plan.trails_home.size
    and (every at, leg in @way_home { leg.trail_id == plan.trails_home[at] })
    and @way_out.size == @way_home.size
    and every at, leg in @way_out {
      back = @way_home[@way_home.size - 1 - at]
      leg == LegView { ..back, from_id: back.to_id, to_id: back.from_id }
    }
}

// Whether a group that rides each trail in its current minutes arrives when it says, and is home as
// the tour ends if it leaves at the turnaround time.
spec fn OutingView.keeps_time(self, now: Conditions) -> Bool {
  (out, home) = (@way_out.sum(leg => leg.minutes), @way_home.sum(leg => leg.minutes))
  (every leg in @way_out + @way_home { now.trail(leg.trail_id)?.minutes == leg.minutes })
    and @travel_minutes == out + home
    and is_later_by(@departs_at, @arrives_at, out)
    and is_later_by(@turnaround_at, @ends_at, home)
    and is_later_by(@departs_at, @ends_at, @tour_minutes)
}

// The time between the arrival and the turnaround that's inside one of the spot's gaps.
spec fn OutingView.clear_micros_of_stay(self, skies: Skies) -> Int {
  forecast = skies.by_spot.get(@spot_id) else return 0
  clear_micros(forecast.gaps, @arrives_at.micros(), @turnaround_at.micros())
}

// Whether it has fewer clear minutes than the guide asked for. If that wasn't saved, it's whether
// it has fewer than 15, and fewer than were offered.
spec fn OutingView.has_lost_view(self, plan: Plan) -> Bool {
  match plan.least_clear_minutes {
    some(least) => @clear_minutes_now < least
    none => @clear_minutes_now < 15 and @clear_minutes_now < @clear_minutes
  }
}

// Whether both ways are open, and every point is within the limit of an open hut.
spec fn OutingView.is_offer_sheltered(self, now: Conditions) -> Bool {
  limit = @limit_minutes else return false
  start = now.place_at.get(@start_id) else return false
  reaches_hut(now.shelter.map, start, 60 * limit) and are_within(now, @way_out + @way_home, limit)
}

spec fn OutingView.keeps_rules(self, now: Conditions) -> Bool {
  @is_offer_sheltered(now) and @travel_minutes + @viewing_minutes <= @tour_minutes
}

// The offered route is watched unless the group has left by a way back, since the departure.
spec fn OutingView.watches_offer(self, now: Conditions) -> Bool {
  not (@turn_back is some(way) and @departs_at <= way.leaves_at <= now.time)
}

// Whether the group was refused at a place from which no open trails now lead to an open hut.
spec fn SavedOuting.is_cut_off(self, now: Conditions) -> Bool {
  @cut_off_place_id is some(id)
    and now.place_at.get(id) is some(place)
    and reaches_no_hut(now.shelter.map, place)
}

// Whether the group is cut off, or anything is wrong with the offer, or with the way back and a
// route that's still watched.
pub spec fn OutingView.is_spoiled(self, saved: SavedOuting, now: Conditions) -> Bool {
  saved.is_cut_off(now) or match @turn_back {
    none => not @keeps_rules(now) or @has_lost_view(saved.plan)
    some(way) => not way.keeps_rules(now, @limit_minutes, @start_id, @ends_at)
      or (@watches_offer(now) and not @is_offer_sheltered(now))
  }
}

// Whether the way back, or the offer's route if there's none, is open and within `limit` minutes of
// an open hut at every point.
spec fn OutingView.stays_within(self, now: Conditions, limit: Int) -> Bool {
  is_start_within =
    now.place_at.get(@start_id) is some(start) and reaches_hut(now.shelter.map, start, 60 * limit)
  match @turn_back {
    none => is_start_within and are_within(now, @way_out + @way_home, limit)
    some(way) => (is_start_within or way.goal is :shelter) and are_within(now, way.legs, limit)
  }
}

// Whether it stays within what the table allows for the cold, and within the group's own limit.
// This leaves out `limit_minutes`, so that it doesn't depend on how that's chosen.
spec fn OutingView.keeps_both_limits(self, plan: Plan, now: Conditions) -> Bool {
  now.limits.at(plan.celsius) is some(table)
    and @stays_within(now, table)
    and if plan.group_limit_minutes is some(own) { @stays_within(now, own) }
}

spec fn OutingView.warns_of_exposure(self) -> Bool {
  any warning in @warnings { warning.is_about_exposure() }
}

// Whether it has the route, the times, the minutes and the group's limit of an offer that was made
// on `map`.
spec fn OutingView.is_of(self, offer: Offer, map: Terrain) -> Bool {
  (offered, tour) = (offer.outing, offer.outing.tour)
  @start_id == map.places[tour.start].id
    and @spot_id == map.places[offered.spot].id
    and @departs_at == tour.departs_at
    and @tour_minutes == tour.minutes
    and @group_limit_minutes == tour.group_limit_minutes
    and @viewing_minutes == offered.viewing_minutes
    and @clear_minutes == offer.clear_minutes
    and show_route(@way_home, offered.way_home, map)
}

// ## The table's limit and the group's

// Whatever has been reported or corrected, a group that would go beyond either limit is warned, and
// not only about the time or the sky.
pub proof fn warns_beyond_either_limit(
  saved: SavedOuting,
  now: Conditions,
  skies: Skies,
  sent: OutingView,
) {
  require saved.view(now, skies) == sent
  claim sent.keeps_both_limits(saved.plan, now) or sent.warns_of_exposure()

  warns_beyond_its_limit(saved, now, skies, sent)
  its_limit_is_within_both(saved, now, skies, sent)
}

// ## From the offer to the reply

// Whatever has been reported or corrected since, a guide is sent the outing that was offered.
pub proof fn sends_the_offer(
  offer: Offer,
  then: Terrain,
  saved: SavedOuting,
  now: Conditions,
  skies: Skies,
  sent: OutingView,
) {
  require offer.outing.spot < then.places.size, offer.outing.tour.start < then.places.size
  require is_route(then, offer.outing.way_home, offer.outing.spot, offer.outing.tour.start)
  require saved.plan
    == Plan { ..plan_of(offer, then, saved.plan.least_clear_minutes), celsius: saved.plan.celsius }
  require now.has_trails_of(then)
  require saved.view(now, skies) == sent
  claim sent.is_of(offer, then), sent.celsius == saved.plan.celsius
  claim is_way(now, sent.way_out, sent.start_id, sent.spot_id)
  claim is_way(now, sent.way_home, sent.spot_id, sent.start_id)

  spec planned = saved.plan.outing(now)
  prove every at in 0..planned.way_home.size {
    is_same_leg(offer.outing.way_home[at], then, planned.way_home[at], now.shelter.map)
  } by {
    leg_is_found_again(
      offer.outing.way_home, then, offer.outing.spot, offer.outing.tour.start, planned.way_home,
      now, at,
    )
  }

  shown_route_is_a_way(
    offer.outing.way_home, then, offer.outing.spot, offer.outing.tour.start, sent.way_home, now,
  )
}

// Until something is reported, what the planner offers is sent with no warning, and so keeps every
// rule.
pub proof fn sends_a_sound_offer(
  now: Conditions,
  skies: Skies,
  spots: [Spot],
  tour: Tour,
  least_clear_minutes: Minutes,
  offer: Offer,
  saved: SavedOuting,
  sent: OutingView,
) {
  require tour.start < now.shelter.map.places.size
  require every spot in spots { spot.place < now.shelter.map.places.size }
  require planner.plan(now.shelter, now.limits, spots, tour, least_clear_minutes) == offer

  // The planner was only given the gaps that touch the tour.
  require every spot in spots {
    sky.agree_during(
      spot.forecast.gaps,
      skies.over(now.shelter.map.places[spot.place].id).gaps,
      tour.departs_at.micros(),
      tour.ends_at().micros(),
    )
  }

  require plan_of(offer, now.shelter.map, least_clear_minutes) == saved.plan,
    saved.turn_back is none,
    saved.cut_off_place_id is none
  require saved.view(now, skies) == sent
  claim sent.is_of(offer, now.shelter.map), sent.celsius == tour.celsius
  claim sent.clear_minutes_now == sent.clear_minutes
  claim sent.keeps_rules(now), sent.warnings.is_empty()
  claim sent.keeps_both_limits(saved.plan, now)
  claim sent.travel_minutes + sent.viewing_minutes == sent.tour_minutes
  claim is_later_by(sent.arrives_at, sent.turnaround_at, sent.viewing_minutes)

  sends_the_offer(offer, now.shelter.map, saved, now, skies, sent)
  warns_beyond_either_limit(saved, now, skies, sent)
  prove saved.plan.outing(now) == offer.outing
  spec (gaps, from, until) =
    (skies.over(sent.spot_id).gaps, sent.arrives_at.micros(), sent.turnaround_at.micros())
  prove every spot in spots {
    if spot.place == offer.outing.spot {
      clear_micros(spot.forecast.gaps, from, until) == clear_micros(gaps, from, until)
    }
  } by {
    sky.only_the_stay_counts(spot.forecast.gaps, gaps, from, until)
  }
}

// ## From the way back to the reply

// Turning back, or being refused, changes nothing that's sent but `turn_back` and the warnings.
pub proof fn keeps_the_offer(saved: SavedOuting, now: Conditions, skies: Skies) {
  claim if saved.view(now, skies) returns sent {
    as_planned = SavedOuting { ..saved, turn_back: none, cut_off_place_id: none }
    if as_planned.view(now, skies) returns offered {
      offered == OutingView { ..sent, turn_back: none, warnings: offered.warnings }
    }
  }
}

// Until the time that the guide said they'd leave, asking for a way back hides no closure on the
// offered route, and no other warning that the route is exposed.
pub proof fn hides_nothing_before_leaving(
  saved: SavedOuting,
  now: Conditions,
  skies: Skies,
  sent: OutingView,
  offered: OutingView,
) {
  require saved.turn_back is some(way) and now.time < way.leaves_at
  require saved.view(now, skies) == sent
  require SavedOuting { ..saved, turn_back: none }.view(now, skies) == offered
  claim every leg in sent.way_home {
    if now.trail(leg.trail_id)?.is_open == false {
      sent.warnings.has(:trail_closed(OnTrail { trail_id: leg.trail_id }))
    }
  }

  claim every warning in offered.warnings {
    if warning.is_about_exposure() { sent.warnings.has(warning) }
  }
}

// Whatever else is saved, an outing says that it's cut off where the search would refuse it again.
pub proof fn says_that_it_is_cut_off(
  saved: SavedOuting,
  now: Conditions,
  skies: Skies,
  place_id: Int,
  from: Size,
  wanted: Goal,
  sent: OutingView,
) {
  require saved.cut_off_place_id == place_id, now.place_at.get(place_id) == from
  require way_back.find(now.shelter, now.limits, saved.plan.tour(now), from, wanted) is none
  require saved.view(now, skies) == sent
  claim sent.warnings.has(:cut_off(AtPlace { place_id }))
}

// Whatever has been reported or corrected since, a guide is sent the way back that was found.
pub proof fn sends_the_way_back(
  found: WayBack,
  then: Terrain,
  leaves_at: CalendarTime,
  saved: SavedOuting,
  now: Conditions,
  skies: Skies,
  sent: OutingView,
) {
  require found.from < then.places.size, found.is_open_from(then, found.from)
  require saved.turn_back == turn_back_of(found, then, leaves_at)
  require now.has_trails_of(then)
  require saved.view(now, skies) == sent
  claim sent.turn_back is some(way) and way.is_of(found, then) and way.leaves_at == leaves_at
  claim sent.turn_back is some(way) and is_way(now, way.legs, way.from_id, way.to_id)

  spec read = turn_back_of(found, then, leaves_at).way(now)
  prove every at in 0..read.legs.size {
    is_same_leg(found.legs[at], then, read.legs[at], now.shelter.map)
  } by {
    leg_is_found_again(found.legs, then, found.from, found.to, read.legs, now, at)
  }

  if sent.turn_back is some(way) {
    shown_route_is_a_way(found.legs, then, found.from, found.to, way.legs, now)
  }
}

// Until something is reported, a way home can only be late, and a way to shelter can only be too
// far from a hut or too cold. So neither is closed, and nor is its hut. That's apart from any
// warnings about the offered route.
pub proof fn sends_a_sound_way_back(
  now: Conditions,
  skies: Skies,
  from: Size,
  wanted: Goal,
  found: WayBack,
  leaves_at: CalendarTime,
  saved: SavedOuting,
  sent: OutingView,
) {
  require from < now.shelter.map.places.size
  require way_back.find(now.shelter, now.limits, saved.plan.tour(now), from, wanted) == found
  require saved.turn_back == turn_back_of(found, now.shelter.map, leaves_at)
  require saved.view(now, skies) == sent
  claim every warning in turn_back_of(found, now.shelter.map, leaves_at)
      .view(now, saved.plan.tour(now)).1 {
    match found.goal {
      :home => warning is :over_time(_)
      :shelter => warning is :too_far_from_hut(_) | :too_cold
    }
  }

  claim if found.goal is :home { sent.turn_back?.to_id == sent.start_id }
  claim if found.goal is :home { sent.keeps_both_limits(saved.plan, now) }

  sends_the_way_back(found, now.shelter.map, leaves_at, saved, now, skies, sent)
  its_limit_is_within_both(saved, now, skies, sent)
  prove turn_back_of(found, now.shelter.map, leaves_at).way(now) == found
  prove if found.goal is :home {
    sent.limit_minutes is some(limit) and sent.stays_within(now, limit)
  }
}
