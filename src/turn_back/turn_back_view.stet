// A turn-back as it's sent, under the current conditions.
import json { Json }
import ../conditions { Conditions }
import ../outing { minutes_along }
import ../saved_route { LegView, is_later_by, show_route, view_of }
import ../shelter { is_acceptable, reaches_hut }
import ../terrain { Terrain }
import ./saved_turn_back { TimedWay, TurnBack }
import ./way_back { Goal, WayBack }

pub data TurnBackView is Json {
  goal: Goal,
  from_id: Int,
  to_id: Int,
  legs: List<LegView>,
  minutes: Int,
  leaves_at: Moment,
  arrives_at: Moment,
  leave_by: Moment?,
}

pub fn TurnBackView.new(timed: TimedWay, map: Terrain, tour_ends_at: Moment) -> TurnBackView {
  claim result.legs.size == timed.way.legs.size
  claim every at, leg in result.legs { leg == view_of(timed.way.legs[at], map) }
  claim result.legs.sum(leg => leg.minutes) == minutes_along(map, timed.way.legs)

  way = timed.way
  TurnBackView {
    goal: way.goal,
    from_id: map.places[way.from].id,
    to_id: map.places[way.to].id,
    legs: way.legs.map(leg => view_of(leg, map)),
    minutes: timed.minutes,
    leaves_at: timed.leaves_at,
    arrives_at: timed.arrives_at,
    leave_by: if way.goal is :home { tour_ends_at - timed.minutes * 1m } else { none },
  }
}

// ## The rules for what a guide is sent
// Only claims use these. They go by the ids, minutes and times that the guide reads.

pub spec fn TurnBackView.shows(self, saved: TurnBack) -> Bool {
  @goal == saved.goal
    and @from_id == saved.from_id
    and @to_id == saved.to_id
    and @leaves_at == saved.leaves_at
    and @legs.size == saved.trail_ids.size
    and every at, leg in @legs { leg.trail_id == saved.trail_ids[at] }
}

// Whether it has the goal, the ends and the legs of a way that was found on `map`.
pub spec fn TurnBackView.is_of(self, found: WayBack, map: Terrain) -> Bool {
  @goal == found.goal
    and @from_id == map.places[found.from].id
    and @to_id == map.places[found.to].id
    and show_route(@legs, found.legs, map)
}

// Whether a group that rides each trail in its current minutes arrives when it says, and is home as
// the tour ends if it leaves at `leave_by`.
pub spec fn TurnBackView.keeps_time(self, now: Conditions, ends_at: Moment) -> Bool {
  (every leg in @legs { now.trail(leg.trail_id)?.minutes == leg.minutes })
    and @minutes == @legs.sum(leg => leg.minutes)
    and (@leave_by is not none) == (@goal is :home)
    // A Moment's arithmetic is only exact within 18,000 years of 1970. This allows a ride of 2,000.
    and if @minutes <= 1 << 30 {
      is_later_by(@leaves_at, @arrives_at, @minutes)
        and if @leave_by is some(latest) { is_later_by(latest, ends_at, @minutes) }
    }
}

// Whether the way is open, every point is within the limit of an open hut, and it ends at home in
// time or at an open hut.
pub spec fn TurnBackView.keeps_rules(
  self,
  now: Conditions,
  limit_minutes: Int?,
  start_id: Int,
  ends_at: Moment,
) -> Bool {
  map = now.shelter.map
  limit = limit_minutes else return false
  ends_well = match @goal {
    :home => now.place_at.get(start_id) is some(start)
      and reaches_hut(map, start, 60 * limit)
      and @arrives_at <= ends_at
    :shelter => now.place_at.get(@to_id) is some(end) and map.places[end].has_open_hut
  }

  ends_well and every leg in @legs {
    now.trail(leg.trail_id) is some(trail) and is_acceptable(map, trail, limit)
  }
}
