// The rules for what a guide is sent. Only claims use these. They go by the ids, minutes and times
// that the guide reads.
part of outing_view

// Whether it has what was saved, and the way out is the way home in reverse.
spec fn OutingView.shows(self, plan: Plan) -> Bool {
  @start_id == plan.start_id
    and @spot_id == plan.spot_id
    and @celsius == plan.celsius
    and @group_limit_minutes == plan.group_limit_minutes
    and @departs_at == plan.departs_at
    and @tour_minutes == plan.tour_minutes
    and @viewing_minutes == plan.viewing_minutes
    and @clear_minutes == plan.clear_minutes
    and @way_home.size == plan.trails_home.size
    and (every at, leg in @way_home { leg.trail_id == plan.trails_home[at] })
    and @way_out.size == @way_home.size
    and every at, leg in @way_out {
      back = @way_home[@way_home.size - 1 - at]
      leg == LegView { ..back, from_id: back.to_id, to_id: back.from_id }
    }
}

// Whether a group that rides each trail in its current minutes arrives when it says, and is home as
// the tour ends if it leaves at the turnaround time.
spec fn OutingView.keeps_time(self, now: Conditions) -> Bool {
  (out, home) = (@way_out.sum(leg => leg.minutes), @way_home.sum(leg => leg.minutes))
  (every leg in @way_out + @way_home { now.trail(leg.trail_id)?.minutes == leg.minutes })
    and @travel_minutes == out + home
    and is_later_by(@departs_at, @arrives_at, out)
    and is_later_by(@turnaround_at, @ends_at, home)
    and is_later_by(@departs_at, @ends_at, @tour_minutes)
}

// Whether it has the turn-back that was saved, if there is one, at its trails' current minutes.
spec fn OutingView.shows_turn_back(self, saved: SavedOuting, now: Conditions) -> Bool {
  turned = saved.turn_back else return @turn_back is none
  way = @turn_back else return false
  way.shows(turned)
    and way.keeps_time(now, @ends_at)
    and every at, leg in way.legs { leg == view_of(turned.way(now).legs[at], now.shelter.map) }
}

// The time between the arrival and the turnaround that's inside one of the spot's gaps.
spec fn OutingView.clear_micros_of_stay(self, skies: Skies) -> Int {
  forecast = skies.by_spot.get(@spot_id) else return 0
  clear_micros(forecast.gaps, @arrives_at.micros(), @turnaround_at.micros())
}

// Whether it has fewer clear minutes than the guide asked for. If that wasn't saved, it's whether
// it has fewer than 15, and fewer than were offered.
spec fn OutingView.has_lost_view(self, plan: Plan) -> Bool {
  match plan.least_clear_minutes {
    some(least) => @clear_minutes_now < least
    none => @clear_minutes_now < 15 and @clear_minutes_now < @clear_minutes
  }
}

// Whether both ways are open, and every point is within the limit of an open hut.
spec fn OutingView.is_offer_sheltered(self, now: Conditions) -> Bool {
  limit = @limit_minutes else return false
  start = now.place_at.get(@start_id) else return false
  reaches_hut(now.shelter.map, start, 60 * limit) and are_within(now, @way_out + @way_home, limit)
}

spec fn OutingView.keeps_rules(self, now: Conditions) -> Bool {
  @is_offer_sheltered(now) and @travel_minutes + @viewing_minutes <= @tour_minutes
}

// The offered route is watched unless the group has left by a way back, since the departure.
spec fn OutingView.watches_offer(self, now: Conditions) -> Bool {
  not (@turn_back is some(way) and @departs_at <= way.leaves_at <= now.time)
}

// Whether the group was refused at a place from which no open trails now lead to an open hut.
spec fn is_cut_off(saved: SavedOuting, now: Conditions) -> Bool {
  saved.cut_off_place_id is some(id)
    and now.place_at.get(id) is some(place)
    and reaches_no_hut(now.shelter.map, place)
}

// Whether the outing should have this warning. Once there's a way back, the offer's only warnings
// are of exposure, and only while it's watched.
spec fn OutingView.is_due(self, warning: Warning, saved: SavedOuting, now: Conditions) -> Bool {
  if warning is :cut_off(named) {
    return saved.cut_off_place_id == named.place_id and is_cut_off(saved, now)
  }

  (map, offer) = (now.shelter.map, saved.plan.outing(now))
  outlook = Outlook {
    clear_minutes: @clear_minutes_now,
    least_clear_minutes: saved.plan.needed_clear_minutes(),
  }

  is_of_offer = is_due_on_offer(warning, map, now.limits, offer, outlook)
  (some(turned), some(way)) = (saved.turn_back, @turn_back) else return is_of_offer
  is_due_on_way_back(warning, map, now.limits, offer.tour, turned.way(now), way.arrives_at)
    or (is_of_offer and warning.is_about_exposure() and @watches_offer(now))
}

// Whether the group is cut off, or anything is wrong with the offer, or with the way back and a
// route that's still watched.
pub spec fn OutingView.is_spoiled(self, saved: SavedOuting, now: Conditions) -> Bool {
  is_cut_off(saved, now) or match @turn_back {
    none => not @keeps_rules(now) or @has_lost_view(saved.plan)
    some(way) => not way.keeps_rules(now, @limit_minutes, @start_id, @ends_at)
      or (@watches_offer(now) and not @is_offer_sheltered(now))
  }
}

// Whether the way back, or the offer's route if there's none, is open and within `limit` minutes of
// an open hut at every point.
spec fn OutingView.stays_within(self, now: Conditions, limit: Int) -> Bool {
  is_start_within =
    now.place_at.get(@start_id) is some(start) and reaches_hut(now.shelter.map, start, 60 * limit)
  match @turn_back {
    none => is_start_within and are_within(now, @way_out + @way_home, limit)
    some(way) => (is_start_within or way.goal is :shelter) and are_within(now, way.legs, limit)
  }
}

// Whether it stays within what the table allows for the cold, and within the group's own limit.
// This leaves out `limit_minutes`, so that it doesn't depend on how that's chosen.
spec fn OutingView.keeps_both_limits(self, plan: Plan, now: Conditions) -> Bool {
  now.limits.at(plan.celsius) is some(table)
    and @stays_within(now, table)
    and if plan.group_limit_minutes is some(own) { @stays_within(now, own) }
}

spec fn OutingView.warns_of_exposure(self) -> Bool {
  any warning in @warnings { warning.is_about_exposure() }
}

// Whether it has the route, the times, the minutes and the group's limit of an offer that was made
// on `map`.
spec fn OutingView.is_of(self, offer: Offer, map: Terrain) -> Bool {
  (offered, tour) = (offer.outing, offer.outing.tour)
  @start_id == map.places[tour.start].id
    and @spot_id == map.places[offered.spot].id
    and @departs_at == tour.departs_at
    and @tour_minutes == tour.minutes
    and @group_limit_minutes == tour.group_limit_minutes
    and @viewing_minutes == offered.viewing_minutes
    and @clear_minutes == offer.clear_minutes
    and show_route(@way_home, offered.way_home, map)
}

// ## Why they agree with the warnings

// The rules say the same of the legs that are sent, both ways, as of the planned way home.
proof fn sent_legs_are_judged_alike(sent: OutingView, planned: Outing, now: Conditions) {
  spec (map, size) = (now.shelter.map, planned.way_home.size)

  require sent.limit_minutes == planned.tour.limit(now.limits)
  require now.place_at.get(sent.start_id) == planned.tour.start
  require sent.way_home.size == size, sent.way_out.size == size
  require every at, leg in sent.way_home {
    now.trail_at.get(leg.trail_id) == planned.way_home[at].trail
  }

  require every at, leg in sent.way_out { leg.trail_id == sent.way_home[size - 1 - at].trail_id }

  claim sent.is_offer_sheltered(now) == stays_near_shelter(map, now.limits, planned)
}
