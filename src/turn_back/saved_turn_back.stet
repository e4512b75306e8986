// A turn-back as it's kept in the database, and as it's found again on the current map.
import sql { Row }
import ../conditions { Conditions }
import ../outing { minutes_to_ride }
import ../saved_route { legs_along }
import ../sky { CalendarTime }
import ../terrain { Terrain }
import ./way_back { Goal, WayBack }

pub data TurnBack is Row {
  goal: Goal,
  from_id: Int,
  to_id: Int,
  leaves_at: CalendarTime,
  trail_ids: List<Int>,
}

pub fn turn_back_of(way: WayBack, map: Terrain, leaves_at: CalendarTime) -> TurnBack {
  TurnBack {
    goal: way.goal,
    from_id: map.places[way.from].id,
    to_id: map.places[way.to].id,
    leaves_at,
    trail_ids: way.legs.map(leg => map.trails[leg.trail].id),
  }
}

pub fn TurnBack.way(self, now: Conditions) -> WayBack {
  (from, to) = (now.place_at[@from_id], now.place_at[@to_id])
  WayBack { goal: @goal, from, to, legs: legs_along(now, from, @trail_ids) }
}

// A turn-back's way, timed by its trails' current minutes.
pub data TimedWay { way: WayBack, minutes: Int, leaves_at: Moment, arrives_at: Moment }

pub fn TurnBack.timed(self, now: Conditions) -> TimedWay {
  way = @way(now)
  minutes = minutes_to_ride(now.shelter.map, way.legs)
  TimedWay { way, minutes, leaves_at: @leaves_at, arrives_at: @leaves_at + minutes * 1m }
}
