// A way back as it's kept in the database, and as it's shown under the current conditions.
import json { Json }
import sql { Row }
import ./conditions { Conditions }
import ./outing { Tour, minutes_to_ride }
import ./saved_outing { LegView, legs_along, view_of }
import ./sky { CalendarTime }
import ./terrain { Terrain }
import ./warnings { Warning }
import ./way_back { Goal, WayBack }

pub data TurnBack is Row {
  goal: Goal,
  from_id: Int,
  to_id: Int,
  leaves_at: CalendarTime,
  trail_ids: List<Int>,
}

pub fn turn_back_of(way: WayBack, map: Terrain, leaves_at: CalendarTime) -> TurnBack {
  TurnBack {
    goal: way.goal,
    from_id: map.places[way.from].id,
    to_id: map.places[way.to].id,
    leaves_at,
    trail_ids: way.legs.map(leg => map.trails[leg.trail].id),
  }
}

fn TurnBack.way(self, now: Conditions) -> WayBack {
  (from, to) = (now.place_at[@from_id], now.place_at[@to_id])
  WayBack { goal: @goal, from, to, legs: legs_along(now, from, @trail_ids) }
}

pub data TurnBackView is Json {
  goal: Goal,
  from_id: Int,
  to_id: Int,
  legs: List<LegView>,
  minutes: Int,
  leaves_at: Moment,
  arrives_at: Moment,
  leave_by: Moment?,
}

// The way with its current minutes, and what's now wrong with it.
pub fn TurnBack.view(self, now: Conditions, tour: Tour) -> (TurnBackView, List<Warning>) {
  (map, way) = (now.shelter.map, @way(now))
  minutes = minutes_to_ride(map, way.legs)
  sent = TurnBackView {
    goal: @goal,
    from_id: @from_id,
    to_id: @to_id,
    legs: way.legs.map(leg => view_of(leg, map)),
    minutes,
    leaves_at: @leaves_at,
    arrives_at: @leaves_at + minutes * 1m,
    leave_by: if @goal is :home { tour.ends_at() - minutes * 1m } else { none },
  }

  (sent, warnings.for_way_back(now.shelter, now.limits, tour, way, sent.arrives_at))
}
