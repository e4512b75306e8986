// A way back as it's kept in the database, and as it's shown under the current conditions.
import json { Json }
import sql { Row }
import ../conditions { Conditions }
import ../outing { Tour, minutes_to_ride }
import ../saved_route { LegView, is_later_by, legs_along, show_route, view_of }
import ../shelter { is_acceptable, reaches_hut }
import ../sky { CalendarTime }
import ../terrain { Terrain }
import ../warnings { Warning, is_due_on_way_back }
import ./way_back { Goal, WayBack }

pub data TurnBack is Row {
  goal: Goal,
  from_id: Int,
  to_id: Int,
  leaves_at: CalendarTime,
  trail_ids: List<Int>,
}

pub fn turn_back_of(way: WayBack, map: Terrain, leaves_at: CalendarTime) -> TurnBack {
  TurnBack {
    goal: way.goal,
    from_id: map.places[way.from].id,
    to_id: map.places[way.to].id,
    leaves_at,
    trail_ids: way.legs.map(leg => map.trails[leg.trail].id),
  }
}

pub fn TurnBack.way(self, now: Conditions) -> WayBack {
  (from, to) = (now.place_at[@from_id], now.place_at[@to_id])
  WayBack { goal: @goal, from, to, legs: legs_along(now, from, @trail_ids) }
}

// Whether the group may still ride the offered route. If this way leaves before the departure, the
// group may yet set out on that route after it.
pub fn TurnBack.keeps_offer_watched(self, departs_at: Moment, time: Moment) -> Bool {
  time < @leaves_at or @leaves_at < departs_at
}

pub data TurnBackView is Json {
  goal: Goal,
  from_id: Int,
  to_id: Int,
  legs: List<LegView>,
  minutes: Int,
  leaves_at: Moment,
  arrives_at: Moment,
  leave_by: Moment?,
}

// The way with its current minutes, and what's now wrong with it.
pub fn TurnBack.view(self, now: Conditions, tour: Tour) -> (TurnBackView, List<Warning>) {
  claim result.0.shows(self), result.0.keeps_time(now, tour.ends_at())
  claim if @way(now) returns way {
    every at, leg in result.0.legs { leg == view_of(way.legs[at], now.shelter.map) }
  }

  claim every warning: Warning {
    result.1.has(warning) == is_due_on_way_back(
      warning,
      now.shelter.map,
      now.limits,
      tour,
      @way(now),
      result.0.arrives_at,
    )
  }

  claim now.shelter.map.places.get(tour.start) is some(start)
    and result.1.is_empty()
      == result.0.keeps_rules(now, tour.limit(now.limits), start.id, tour.ends_at())

  (map, way) = (now.shelter.map, @way(now))
  minutes = minutes_to_ride(map, way.legs)
  sent = TurnBackView {
    goal: @goal,
    from_id: @from_id,
    to_id: @to_id,
    legs: way.legs.map(leg => view_of(leg, map)),
    minutes,
    leaves_at: @leaves_at,
    arrives_at: @leaves_at + minutes * 1m,
    leave_by: if @goal is :home { tour.ends_at() - minutes * 1m } else { none },
  }

  (sent, warnings.for_way_back(now.shelter, now.limits, tour, way, sent.arrives_at))
}

// ## The rules for what a guide is sent
// Only claims use these. They go by the ids, minutes and times that the guide reads.

spec fn TurnBackView.shows(self, saved: TurnBack) -> Bool {
  @goal == saved.goal
    and @from_id == saved.from_id
    and @to_id == saved.to_id
    and @leaves_at == saved.leaves_at
    and @legs.size == saved.trail_ids.size
    and every at, leg in @legs { leg.trail_id == saved.trail_ids[at] }
}

// Whether it has the goal, the ends and the legs of a way that was found on `map`.
pub spec fn TurnBackView.is_of(self, found: WayBack, map: Terrain) -> Bool {
  @goal == found.goal
    and @from_id == map.places[found.from].id
    and @to_id == map.places[found.to].id
    and show_route(@legs, found.legs, map)
}

// Whether a group that rides each trail in its current minutes arrives when it says, and is home as
// the tour ends if it leaves at `leave_by`.
pub spec fn TurnBackView.keeps_time(self, now: Conditions, ends_at: Moment) -> Bool {
  (every leg in @legs { now.trail(leg.trail_id)?.minutes == leg.minutes })
    and @minutes == @legs.sum(leg => leg.minutes)
    and (@leave_by is not none) == (@goal is :home)
    // A Moment's arithmetic is only exact within 18,000 years of 1970. This allows a ride of 2,000.
    and if @minutes <= 1 << 30 {
      is_later_by(@leaves_at, @arrives_at, @minutes)
        and if @leave_by is some(latest) { is_later_by(latest, ends_at, @minutes) }
    }
}

// Whether the way is open, every point is within the limit of an open hut, and it ends at home in
// time or at an open hut.
pub spec fn TurnBackView.keeps_rules(
  self,
  now: Conditions,
  limit_minutes: Int?,
  start_id: Int,
  ends_at: Moment,
) -> Bool {
  map = now.shelter.map
  limit = limit_minutes else return false
  ends_well = match @goal {
    :home => now.place_at.get(start_id) is some(start)
      and reaches_hut(map, start, 60 * limit)
      and @arrives_at <= ends_at
    :shelter => now.place_at.get(@to_id) is some(end) and map.places[end].has_open_hut
  }

  ends_well and every leg in @legs {
    now.trail(leg.trail_id) is some(trail) and is_acceptable(map, trail, limit)
  }
}
