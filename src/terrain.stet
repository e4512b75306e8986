// The trail map as it stands at one moment, and the quickest rides across it. Here a place or a
// trail is known by its position in the map's lists, and `id` is its row in the database.
import graph

// No tour, limit, trail or delay is longer than a day.
pub type Minutes = Int where 1 <= it <= 1440

// A trail's usual minutes, plus the delay that a warden has reported.
pub type RideMinutes = Int where 1 <= it <= 2880

pub data Place { id: Int, has_open_hut: Bool }
pub data Trail { id: Int, from: Size, to: Size, minutes: RideMinutes, is_open: Bool }

pub data Terrain { places: List<Place>, trails: List<Trail> }
  where every trail in trails { trail.from < places.size and trail.to < places.size }

pub fn Trail.touches(self, place: Int) -> Bool { @from == place or @to == place }

pub fn Trail.other_end(self, place: Int) -> Size {
  if @from == place { @to } else { @from }
}

// The quickest ride between a place and the nearest source. It leaves the place by `first_trail`,
// which is none at a source.
pub data Ride { minutes: Size, first_trail: Size? }

// Whether the ride from `place` is at a source, or takes a usable trail and then the ride from its
// other end.
pub spec fn Terrain.leads_on(
  self,
  rides: [Ride?],
  place: Int,
  sources: [Int],
  is_usable: [Bool],
) -> Bool {
  ride = rides[place] else return true
  at = ride.first_trail else return ride.minutes == 0 and sources.has(place)
  at < @trails.size
    and is_usable[at]
    and @trails[at].touches(place)
    and rides[@trails[at].other_end(place)] is some(rest)
    and ride.minutes == @trails[at].minutes + rest.minutes
}

// Whether taking `trail` is no quicker than the rides from its two ends.
pub spec fn is_no_shortcut(trail: Trail, rides: [Ride?]) -> Bool {
  match (rides[trail.from], rides[trail.to]) {
    (some(from), some(to)) => (from.minutes - to.minutes).abs() <= trail.minutes
    (none, none) => true
    else => false
  }
}

// Works outward from `sources` along the usable trails. A place that they don't reach has no ride.
pub fn Terrain.quickest_rides(self, sources: [Int], is_usable: [Bool]) -> List<Ride?> {
  require is_usable.size == @trails.size
  require every source in sources { 0 <= source < @places.size }
  claim result.size == @places.size
  claim every source in sources { result[source] is some(ride) and ride.minutes == 0 }
  claim every place in 0..@places.size { @leads_on(result, place, sources, is_usable) }
  claim every at, trail in @trails {
    if is_usable[at] { is_no_shortcut(trail, result) }
  }

  // An unusable trail becomes a loop, which leads nowhere. So edges and trails share their numbers.
  edges: List<(Int, Int)> = List.filled_by(@trails.size, at => {
    trail = @trails[at]
    (Int(trail.from), Int(if is_usable[at] { trail.to } else { trail.from }))
  })

  network = graph.Network.undirected(@places.size, edges) else panic("the map is within its quotas")
  paths = network.shortest_paths(sources, @trails.map(trail => u32(trail.minutes)))
  var rides = List<Ride?>()
  for place in 0..@places.size {
    invariant rides.size == place
    invariant every done in 0..place { rides[done]?.minutes == paths.cost(done) }
    invariant every done in 0..place { starts_as_found(rides[done], paths.last_step(done)) }

    rides.push(ride_from(paths, place))
  }

  prove every at, trail in @trails {
    if is_usable[at] {
      network.has_numbered_edge(trail.from, trail.to, at)
        and network.has_numbered_edge(trail.to, trail.from, at)
    }
  }

  rides
}

fn ride_from(paths: graph.ShortestPaths, place: Size) -> Ride? {
  minutes = Size(try paths.cost(place))
  if minutes == 0 { return Ride { minutes, first_trail: none } }
  (_, edge) = paths.last_step(place) else panic("a path that takes time has a last step")
  Ride { minutes, first_trail: Size(edge) }
}

spec fn starts_as_found(found: Ride?, last_step: (u32, u32)?) -> Bool {
  ride = found else return true
  at = ride.first_trail else return ride.minutes == 0
  ride.minutes > 0 and last_step is some((_, edge)) and edge == at
}
