// The plain model over time: what wardens and managers have told the service, and what a guide
// should then be sent. It's written from README.md and NOTES.md, and calls nothing of the
// program's.
import json { Json }
import random
import ./plain_model { PlainPlace, PlainTrail, PlainWayBack, World, random_gaps }

// Places and trails are known by their positions, and times are minutes after this one.
pub const evening = Moment.from_seconds(1_803_931_200)  // 2027-03-01 at 20:00

pub data Site {
  id: Int,
  has_hut: Bool = false,
  is_hut_open: Bool = false,
  is_viewing_spot: Bool = false,
  gaps: List<(Int, Int)> = [],
}

pub data Track { id: Int, ends: (Int, Int), minutes: Int, delay: Int = 0, is_open: Bool = false }

// Each band is its coldest temperature and its minutes. `clock` is in seconds after `evening`.
pub data Region {
  sites: List<Site> = [],
  tracks: List<Track> = [],
  bands: List<(Int, Int)> = [],
  clock: Int = 0,
}

pub type Change =
  | hut(place: Int, is_open: Bool)
  | details(place: Int, has_hut: Bool, is_viewing_spot: Bool)
  | sky(place: Int, gaps: List<(Int, Int)>)
  | condition(trail: Int, is_open: Bool, delay: Int)
  | length(trail: Int, minutes: Int)
  | limits(bands: List<(Int, Int)>)

// Returns the status of the reply.
pub fn Region.apply(edit self, change: Change) -> Int {
  match change {
    :hut(at, is_open) => {
      if not @sites[at].has_hut { return 404 }
      @sites[at].is_hut_open = is_open
    }
    :details(at, has_hut, is_viewing_spot) => {
      @sites[at] = Site { ..@sites[at], has_hut, is_viewing_spot }
      if not has_hut { @sites[at].is_hut_open = false }
    }
    :sky(at, gaps) => {
      if not @sites[at].is_viewing_spot { return 404 }
      if any_pair(gaps, (one, other) => one.0 <= other.0 < one.1) { return 400 }
      @sites[at].gaps = gaps
    }
    :condition(at, is_open, delay) => @tracks[at] = Track { ..@tracks[at], is_open, delay }
    :length(at, minutes) => @tracks[at].minutes = minutes
    :limits(bands) => {
      if any_pair(
        bands,
        (one, other) => one.0 == other.0 or (one.0 < other.0 and one.1 > other.1),
      ) {
        return 400
      }

      @bands = bands
    }
  }

  204
}

fn any_pair(items: [(Int, Int)], clash: fn((Int, Int), (Int, Int)) -> Bool) -> Bool {
  for at, one in items {
    for other_at, other in items {
      if at != other_at and clash(one, other) { return true }
    }
  }

  false
}

pub data Request {
  start: Int,
  departs: Int,
  minutes: Int,
  celsius: Int,
  least_clear: Int,
  group_limit: Int?,
}

// It's none if it's too cold to go out. A group goes by its own limit, unless the cold allows less.
pub fn Region.world_for(self, request: Request) -> World? {
  (_, limit) = try @bands.filter(band => band.0 <= request.celsius).max()
  if request.group_limit is some(own) and own <= limit { return @world_with(request, own) }
  @world_with(request, limit)
}

pub fn Region.best_way_back(self, request: Request, from: Int, wants_home: Bool) -> PlainWayBack? {
  match @world_for(request) {
    some(world) => world.best_way_back(from, request.start, tries_home: wants_home)
    none => @world_with(request, limit: 0).best_way_back(from, request.start, tries_home: false)
  }
}

fn Region.world_with(self, request: Request, limit: Int) -> World {
  places = @sites.map(site => PlainPlace {
    has_open_hut: site.is_hut_open,
    gaps: site.gaps
      .filter(_ => site.is_viewing_spot)
      .map(((opens, closes)) => (opens - request.departs, closes - request.departs)),
  })

  trails = @tracks.map(track => {
    PlainTrail { ends: track.ends, minutes: track.minutes + track.delay, is_open: track.is_open }
  })

  World { places, trails, limit }
}

// ## What a guide is sent

// An outing as it was offered, but with the last temperature that its guide gave in `request`.
// `route` has the trails of its way out, and `refused_at` is where it was last told that it's cut
// off.
pub data Booking {
  id: Int,
  guide_id: Int,
  request: Request,
  spot: Int,
  route: List<Int>,
  viewing_minutes: Int,
  clear_minutes: Int,
  turned: Turned? = none,
  refused_at: Int? = none,
}

// The last way back that a guide was given. It leaves this many seconds after the departure.
pub data Turned { is_home: Bool, from: Int, to: Int, route: List<Int>, leaves: Int }

pub data SentLeg { trail_id: Int, from_id: Int, to_id: Int, minutes: Int }

pub data SentWarning {
  kind: Text,
  trail_id: Int? = none,
  place_id: Int? = none,
  minutes: Int? = none,
}

pub SentWarning is Json { kind as "type" }

pub data SentTurnBack {
  goal: Text,
  from_id: Int,
  to_id: Int,
  legs: List<SentLeg>,
  minutes: Int,
  leaves_at: Moment,
  arrives_at: Moment,
  leave_by: Moment?,
}

pub data Sent is Json {
  id: Int,
  guide_id: Int,
  start_id: Int,
  spot_id: Int,
  celsius: Int,
  limit_minutes: Int?,
  group_limit_minutes: Int?,
  tour_minutes: Int,
  travel_minutes: Int,
  viewing_minutes: Int,
  clear_minutes: Int,
  clear_minutes_now: Int,
  departs_at: Moment,
  arrives_at: Moment,
  turnaround_at: Moment,
  ends_at: Moment,
  way_out: List<SentLeg>,
  way_home: List<SentLeg>,
  turn_back: SentTurnBack?,
  warnings: List<SentWarning>,
}

// No order is promised for warnings.
pub fn Sent.normalized(self) -> Sent {
  Sent { ..self, warnings: @warnings.sorted_by(warning => json.encode(warning)) }
}

pub fn Region.sent_for(self, booking: Booking) -> Sent {
  request = booking.request
  way_out = @legs(request.start, booking.route)
  way_home = @legs(booking.spot, booking.route.reversed())
  (out, home) = (way_out.sum(leg => leg.minutes), way_home.sum(leg => leg.minutes))
  clear_minutes_now =
    @clear_minutes(booking.spot, request.departs + out, request.departs + request.minutes - home)
  Sent {
    id: booking.id,
    guide_id: booking.guide_id,
    start_id: @sites[request.start].id,
    spot_id: @sites[booking.spot].id,
    celsius: request.celsius,
    limit_minutes: @world_for(request)?.limit,
    group_limit_minutes: request.group_limit,
    tour_minutes: request.minutes,
    travel_minutes: out + home,
    viewing_minutes: booking.viewing_minutes,
    clear_minutes: booking.clear_minutes,
    clear_minutes_now,
    departs_at: evening + request.departs * 1m,
    arrives_at: evening + (request.departs + out) * 1m,
    turnaround_at: evening + (request.departs + request.minutes - home) * 1m,
    ends_at: evening + (request.departs + request.minutes) * 1m,
    way_out,
    way_home,
    turn_back: booking.turned.map(turned => @turn_back(request, turned)),
    warnings: @warnings_if_cut_off(booking) + match booking.turned {
      none => @warnings(booking, travel_minutes: out + home, clear_minutes_now)
      some(turned) => {
        var found = @warnings_once_turned(request, turned)
        for warning in @warnings_of_offer(booking, turned) { found.push_unique(warning) }
        found
      }
    },
  }.normalized()
}

fn Region.turn_back(self, request: Request, turned: Turned) -> SentTurnBack {
  legs = @legs(turned.from, turned.route)
  minutes = legs.sum(leg => leg.minutes)
  departs_at = evening + request.departs * 1m
  SentTurnBack {
    goal: if turned.is_home { "home" } else { "shelter" },
    from_id: @sites[turned.from].id,
    to_id: @sites[turned.to].id,
    legs,
    minutes,
    leaves_at: departs_at + turned.leaves * 1s,
    arrives_at: departs_at + (turned.leaves + 60 * minutes) * 1s,
    leave_by: if turned.is_home { departs_at + (request.minutes - minutes) * 1m } else { none },
  }
}

// Looks at the sky in each minute of a stay.
fn Region.clear_minutes(self, spot: Int, arrives: Int, leaves: Int) -> Int {
  if leaves <= arrives or not @sites[spot].is_viewing_spot { return 0 }
  var clear = 0
  for minute in arrives..leaves {
    if @sites[spot].gaps.any(((opens, closes)) => opens <= minute < closes) { clear += 1 }
  }

  clear
}

fn Region.legs(self, from: Int, route: [Int]) -> List<SentLeg> {
  var here = from, legs = List<SentLeg>()
  for at in route {
    track = @tracks[at]
    expect here == track.ends.0 or here == track.ends.1
    next = track.ends.0 + track.ends.1 - here
    (from_id, to_id) = (@sites[here].id, @sites[next].id)
    legs.push(SentLeg { trail_id: track.id, from_id, to_id, minutes: track.minutes + track.delay })
    here = next
  }

  legs
}

fn Region.warnings(
  self,
  booking: Booking,
  travel_minutes: Int,
  clear_minutes_now: Int,
) -> List<SentWarning> {
  var found = @warnings_along(booking.request, booking.route, ends_at_start: true)
  late = travel_minutes + booking.viewing_minutes - booking.request.minutes
  if late > 0 { found.push(SentWarning { kind: "over_time", minutes: late }) }
  if clear_minutes_now < booking.request.least_clear {
    found.push(SentWarning { kind: "view_lost" })
  }

  if travel_minutes >= booking.request.minutes {
    found.push(SentWarning { kind: "no_time_at_spot" })
  }

  found
}

fn Region.warnings_if_cut_off(self, booking: Booking) -> List<SentWarning> {
  place = booking.refused_at else return []
  if @best_way_back(booking.request, place, wants_home: false) is not none { return [] }
  [SentWarning { kind: "cut_off", place_id: @sites[place].id }]
}

// What the offered route adds to the warnings about a way back.
pub fn Region.warnings_of_offer(self, booking: Booking, turned: Turned) -> List<SentWarning> {
  has_left = @clock >= 60 * booking.request.departs + turned.leaves
  if has_left and turned.leaves >= 0 { return [] }
  @warnings_along(booking.request, booking.route, ends_at_start: true)
}

pub fn Region.warnings_once_turned(self, request: Request, turned: Turned) -> List<SentWarning> {
  var found = @warnings_along(request, turned.route, ends_at_start: turned.is_home)
  if turned.is_home {
    arrives = turned.leaves + 60 * @legs(turned.from, turned.route).sum(leg => leg.minutes)
    var late = 0
    while 60 * (request.minutes + late) < arrives { late += 1 }
    if late > 0 { found.push(SentWarning { kind: "over_time", minutes: late }) }
  } else if not @sites[turned.to].is_hut_open {
    found.push(SentWarning { kind: "hut_closed", place_id: @sites[turned.to].id })
  }

  found
}

fn Region.warnings_along(
  self,
  request: Request,
  route: [Int],
  ends_at_start: Bool,
) -> List<SentWarning> {
  (open, closed) =
    (route.filter(at => @tracks[at].is_open), route.filter(at => not @tracks[at].is_open))
  var found = closed.map(at => SentWarning { kind: "trail_closed", trail_id: @tracks[at].id })
  world = @world_for(request) else return found + [SentWarning { kind: "too_cold" }]
  if ends_at_start and not world.is_near_hut(request.start) {
    found.push(SentWarning { kind: "start_too_far_from_hut" })
  }

  exposed = open.filter(at => not world.may_ride(world.trails[at]))
  found + exposed.map(at => SentWarning { kind: "too_far_from_hut", trail_id: @tracks[at].id })
}

// ## Random steps
// Most leave things open and within reach, so that there are outings for the rest to spoil.

pub fn Region.random_change(self, edit rng: random.Rng) -> Change {
  (place, trail) = (rng.below(@sites.size), rng.below(@tracks.size))
  match rng.below(12) {
    0 | 1 | 2 => :hut(place, rng.below(4) > 0)
    3 => :details(place, rng.below(4) > 0, rng.below(3) > 0)
    4 | 5 => :sky(place, random_gaps(edit rng) + if rng.below(8) == 0 { [(10, 20)] } else { [] })
    6 | 7 | 8 | 9 => :condition(trail, rng.below(5) > 0, random_delay(edit rng))
    10 => :length(trail, 1 + rng.below(6))
    else => :limits(List.filled_by(1 + rng.below(3), at => {
      (-10 * at - 10 - rng.below(11), 8 - 3 * at + rng.below(5) - 1)
    }))
  }
}

// A few are long enough to leave no time at the spot.
fn random_delay(edit rng: random.Rng) -> Int {
  if rng.below(10) == 0 { rng.below(30) } else { max(rng.below(7) - 3, 0) }
}

pub fn Region.random_request(self, edit rng: random.Rng) -> Request {
  Request {
    start: rng.below(@sites.size),
    departs: rng.below(10),
    minutes: 20 + rng.below(40),
    celsius: -5 - rng.below(25),
    least_clear: 1 + rng.below(10),
    group_limit: if rng.below(2) == 0 { 1 + rng.below(10) } else { none },
  }
}
