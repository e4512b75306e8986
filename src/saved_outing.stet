// An outing as it's kept in the database, and as it's shown under the current conditions.
import json { Json }
import sql { Row }
import ./cold { Celsius }
import ./conditions { Conditions }
import ./outing { Leg, Outing, Tour }
import ./planner { Offer }
import ./sky { CalendarTime }
import ./terrain { Minutes, Terrain }
import ./warnings { Warning }

pub data Plan is Row {
  start_id: Int,
  spot_id: Int,
  departs_at: CalendarTime,
  tour_minutes: Minutes,
  celsius: Celsius,
  viewing_minutes: Minutes,
  clear_minutes: Minutes,
  trails_home: List<Int>,
}

pub data SavedOuting is Row { id: Int, guide_id: Int, plan: Plan }

pub fn plan_of(offer: Offer, map: Terrain) -> Plan {
  (offered, tour) = (offer.outing, offer.outing.tour)
  Plan {
    start_id: map.places[tour.start].id,
    spot_id: map.places[offered.spot].id,
    departs_at: tour.departs_at,
    tour_minutes: tour.minutes,
    celsius: tour.celsius,
    viewing_minutes: offered.viewing_minutes,
    clear_minutes: offer.clear_minutes,
    trails_home: offered.way_home.map(leg => map.trails[leg.trail].id),
  }
}

// Places and trails are never deleted, so every id is still on the map.
fn Plan.outing(self, now: Conditions) -> Outing {
  spot = now.place_at[@spot_id]
  var way_home = List<Leg>(), from = spot
  for id in @trails_home {
    trail = now.trail_at[id]
    to = now.shelter.map.trails[trail].other_end(from)
    way_home.push(Leg { trail, from, to })
    from = to
  }

  start = now.place_at[@start_id]
  tour = Tour { start, departs_at: @departs_at, minutes: @tour_minutes, celsius: @celsius }
  Outing { tour, spot, way_home, viewing_minutes: @viewing_minutes }
}

pub data LegView { trail_id: Int, from_id: Int, to_id: Int, minutes: Int }

pub data OutingView is Json {
  id: Int,
  guide_id: Int,
  start_id: Int,
  spot_id: Int,
  celsius: Int,
  limit_minutes: Int?,
  tour_minutes: Int,
  travel_minutes: Int,
  viewing_minutes: Int,
  clear_minutes: Int,
  departs_at: Moment,
  arrives_at: Moment,
  turnaround_at: Moment,
  ends_at: Moment,
  way_out: List<LegView>,
  way_home: List<LegView>,
  warnings: List<Warning>,
}

// The times follow the trails' current delays, so a guide never sees a turnaround that's too late.
pub fn SavedOuting.view(self, now: Conditions) -> OutingView {
  (map, planned) = (now.shelter.map, @plan.outing(now))
  ride_minutes = planned.ride_minutes(map)
  OutingView {
    id: @id,
    guide_id: @guide_id,
    start_id: @plan.start_id,
    spot_id: @plan.spot_id,
    celsius: @plan.celsius,
    limit_minutes: now.limits.at(@plan.celsius),
    tour_minutes: @plan.tour_minutes,
    travel_minutes: 2 * ride_minutes,
    viewing_minutes: @plan.viewing_minutes,
    clear_minutes: @plan.clear_minutes,
    departs_at: @plan.departs_at,
    arrives_at: @plan.departs_at + ride_minutes * 1m,
    turnaround_at: planned.turnaround_at(map),
    ends_at: planned.tour.ends_at(),
    way_out: planned.way_out().map(leg => view_of(leg, map)),
    way_home: planned.way_home.map(leg => view_of(leg, map)),
    warnings: warnings.for_outing(now.shelter, now.limits, planned),
  }
}

fn view_of(leg: Leg, map: Terrain) -> LegView {
  LegView {
    trail_id: map.trails[leg.trail].id,
    from_id: map.places[leg.from].id,
    to_id: map.places[leg.to].id,
    minutes: map.trails[leg.trail].minutes,
  }
}
