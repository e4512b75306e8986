// An outing as it's kept in the database, and as it's found again on the current map.
import sql { Row }
import ./cold { Celsius }
import ./conditions { Conditions }
import ./outing { Outing, Tour }
import ./planner { Offer }
import ./saved_route { legs_along }
import ./sky { CalendarTime }
import ./terrain { Minutes, Terrain }
import ./turn_back/saved_turn_back { TurnBack }

// A trail takes at least a minute each way, so no tour has time for more.
type TrailIds = List<Int> where it.size <= 720

pub data Plan is Row {
  start_id: Int,
  spot_id: Int,
  departs_at: CalendarTime,
  tour_minutes: Minutes,
  celsius: Celsius,
  group_limit_minutes: Minutes?,
  viewing_minutes: Minutes,
  clear_minutes: Minutes,
  least_clear_minutes: Minutes?,  // Older builds didn't save it.
  trails_home: TrailIds,
}

pub data SavedOuting {
  id: Int,
  guide_id: Int,
  plan: Plan,
  turn_back: TurnBack?,
  cut_off_place_id: Int?,  // Where its guide was last refused as cut off.
}

pub fn plan_of(offer: Offer, map: Terrain, least_clear_minutes: Minutes?) -> Plan {
  (offered, tour) = (offer.outing, offer.outing.tour)
  Plan {
    start_id: map.places[tour.start].id,
    spot_id: map.places[offered.spot].id,
    departs_at: tour.departs_at,
    tour_minutes: tour.minutes,
    celsius: tour.celsius,
    group_limit_minutes: tour.group_limit_minutes,
    viewing_minutes: offered.viewing_minutes,
    clear_minutes: offer.clear_minutes,
    least_clear_minutes,
    trails_home: offered.way_home.map(leg => map.trails[leg.trail].id),
  }
}

// With fewer clear minutes than this, the view is lost.
pub fn Plan.needed_clear_minutes(self) -> Minutes {
  @least_clear_minutes else min(15, @clear_minutes)
}

// Places and trails are never deleted, so every id is still on the map.
pub fn Plan.tour(self, now: Conditions) -> Tour {
  claim now.place_at.get(@start_id) == result.start, result.departs_at == @departs_at
  claim result.minutes == @tour_minutes, result.celsius == @celsius
  claim result.group_limit_minutes == @group_limit_minutes

  start = now.place_at[@start_id]
  Tour {
    start,
    departs_at: @departs_at,
    minutes: @tour_minutes,
    celsius: @celsius,
    group_limit_minutes: @group_limit_minutes,
  }
}

pub fn Plan.outing(self, now: Conditions) -> Outing {
  claim legs_along(now, result.spot, @trails_home) == result.way_home
  claim now.place_at.get(@spot_id) == result.spot
  claim result.tour == @tour(now), result.viewing_minutes == @viewing_minutes

  spot = now.place_at[@spot_id]
  way_home = legs_along(now, spot, @trails_home)
  Outing { tour: @tour(now), spot, way_home, viewing_minutes: @viewing_minutes }
}
