// An outing as it's kept in the database, and as it's shown under the current conditions.
import json { Json }
import sql { Row }
import ./cold { Celsius }
import ./conditions { Conditions }
import ./outing { Leg, Outing, Tour, minutes_along }
import ./planner { Offer }
import ./shelter { is_acceptable, reaches_hut }
import ./sky { CalendarTime }
import ./terrain { Minutes, Terrain }
import ./warnings { Warning, is_due }

// A trail takes at least a minute each way, so no tour has time for more.
type TrailIds = List<Int> where it.size <= 720

pub data Plan is Row {
  start_id: Int,
  spot_id: Int,
  departs_at: CalendarTime,
  tour_minutes: Minutes,
  celsius: Celsius,
  viewing_minutes: Minutes,
  clear_minutes: Minutes,
  trails_home: TrailIds,
}

pub data SavedOuting is Row { id: Int, guide_id: Int, plan: Plan }

pub fn plan_of(offer: Offer, map: Terrain) -> Plan {
  (offered, tour) = (offer.outing, offer.outing.tour)
  Plan {
    start_id: map.places[tour.start].id,
    spot_id: map.places[offered.spot].id,
    departs_at: tour.departs_at,
    tour_minutes: tour.minutes,
    celsius: tour.celsius,
    viewing_minutes: offered.viewing_minutes,
    clear_minutes: offer.clear_minutes,
    trails_home: offered.way_home.map(leg => map.trails[leg.trail].id),
  }
}

// Places and trails are never deleted, so every id is still on the map.
fn Plan.outing(self, now: Conditions) -> Outing {
  claim result.way_home.size == @trails_home.size
  claim now.place_at.get(@spot_id) == result.spot, now.place_at.get(@start_id) == result.tour.start
  claim result.tour.departs_at == @departs_at, result.tour.minutes == @tour_minutes
  claim result.tour.celsius == @celsius, result.viewing_minutes == @viewing_minutes
  claim every at, leg in result.way_home {
    now.trail_at.get(@trails_home[at]) == leg.trail
      and leg.from == (if at == 0 { result.spot } else { result.way_home[at - 1].to })
      and leg.to == now.shelter.map.trails[leg.trail].other_end(leg.from)
  }

  spot = now.place_at[@spot_id]
  var way_home = List<Leg>(), from = spot
  for id in @trails_home {
    trail = now.trail_at[id]
    to = now.shelter.map.trails[trail].other_end(from)
    way_home.push(Leg { trail, from, to })
    from = to
  }

  start = now.place_at[@start_id]
  tour = Tour { start, departs_at: @departs_at, minutes: @tour_minutes, celsius: @celsius }
  Outing { tour, spot, way_home, viewing_minutes: @viewing_minutes }
}

pub data LegView { trail_id: Int, from_id: Int, to_id: Int, minutes: Int }

// Its fields are private, so every outing that a route sends comes from `view`.
pub type OutingView {
  id: Int,
  guide_id: Int,
  start_id: Int,
  spot_id: Int,
  celsius: Int,
  limit_minutes: Int?,
  tour_minutes: Int,
  travel_minutes: Int,
  viewing_minutes: Int,
  clear_minutes: Int,
  departs_at: Moment,
  arrives_at: Moment,
  turnaround_at: Moment,
  ends_at: Moment,
  way_out: List<LegView>,
  way_home: List<LegView>,
  pub readonly warnings: List<Warning>,
}

pub OutingView is Json

// The times follow the trails' current delays, so a guide never sees a turnaround that's too late.
pub fn SavedOuting.view(self, now: Conditions) -> OutingView {
  claim result.id == @id, result.guide_id == @guide_id
  claim result.shows(@plan)
  claim result.keeps_time(now)
  claim result.limit_minutes == now.limits.at(@plan.celsius)
  claim result.warnings.is_empty() == result.keeps_rules(now)
  claim every warning: Warning {
    result.warnings.has(warning) == is_due(warning, now.shelter.map, now.limits, @plan.outing(now))
  }

  (map, planned) = (now.shelter.map, @plan.outing(now))
  ride_minutes = planned.ride_minutes(map)
  OutingView {
    id: @id,
    guide_id: @guide_id,
    start_id: @plan.start_id,
    spot_id: @plan.spot_id,
    celsius: @plan.celsius,
    limit_minutes: now.limits.at(@plan.celsius),
    tour_minutes: @plan.tour_minutes,
    travel_minutes: 2 * ride_minutes,
    viewing_minutes: @plan.viewing_minutes,
    clear_minutes: @plan.clear_minutes,
    departs_at: @plan.departs_at,
    arrives_at: @plan.departs_at + ride_minutes * 1m,
    turnaround_at: planned.turnaround_at(map),
    ends_at: planned.tour.ends_at(),
    way_out: planned.way_out().map(leg => view_of(leg, map)),
    way_home: planned.way_home.map(leg => view_of(leg, map)),
    warnings: warnings.for_outing(now.shelter, now.limits, planned),
  }
}

fn view_of(leg: Leg, map: Terrain) -> LegView {
  LegView {
    trail_id: map.trails[leg.trail].id,
    from_id: map.places[leg.from].id,
    to_id: map.places[leg.to].id,
    minutes: map.trails[leg.trail].minutes,
  }
}

// ## The rules for what a guide is sent
// Only claims use these. They go by the ids, minutes and times that the guide reads.

// Whether it has what was saved, and the way out is the way home in reverse.
spec fn OutingView.shows(self, plan: Plan) -> Bool {
  @start_id == plan.start_id
    and @spot_id == plan.spot_id
    and @celsius == plan.celsius
    and @departs_at == plan.departs_at
    and @tour_minutes == plan.tour_minutes
    and @viewing_minutes == plan.viewing_minutes
    and @clear_minutes == plan.clear_minutes
    and @way_home.size == plan.trails_home.size
    and (every at, leg in @way_home { leg.trail_id == plan.trails_home[at] })
    and @way_out.size == @way_home.size
    and every at, leg in @way_out {
      back = @way_home[@way_home.size - 1 - at]
      leg == LegView { ..back, from_id: back.to_id, to_id: back.from_id }
    }
}

// Whether a group that rides each trail in its current minutes arrives when it says, and is home as
// the tour ends if it leaves at the turnaround time.
spec fn OutingView.keeps_time(self, now: Conditions) -> Bool {
  (out, home) = (@way_out.sum(leg => leg.minutes), @way_home.sum(leg => leg.minutes))
  (every leg in @way_out + @way_home { now.trail(leg.trail_id)?.minutes == leg.minutes })
    and @travel_minutes == out + home
    and is_later_by(@departs_at, @arrives_at, out)
    and is_later_by(@turnaround_at, @ends_at, home)
    and is_later_by(@departs_at, @ends_at, @tour_minutes)
}

spec fn is_later_by(from: Moment, until: Moment, minutes: Int) -> Bool {
  until.micros() - from.micros() == minutes * 1m.micros()
}

// Whether both ways are open, every point is within the limit of an open hut, and travel and
// viewing fit the tour.
spec fn OutingView.keeps_rules(self, now: Conditions) -> Bool {
  limit = @limit_minutes else return false
  start = now.place_at.get(@start_id) else return false
  reaches_hut(now.shelter.map, start, 60 * limit)
    and @travel_minutes + @viewing_minutes <= @tour_minutes
    and every leg in @way_out + @way_home {
      now.trail(leg.trail_id) is some(trail) and is_acceptable(now.shelter.map, trail, limit)
    }
}
