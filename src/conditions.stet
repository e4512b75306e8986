// Reads the map and the limits as they are now. Nothing is cached, so every plan and every warning
// rests on the latest reports.
import sql { Row }
import server/db { Tx }
import ./access
import ./cold { Limits }
import ./limits
import ./shelter { Shelter }
import ./terrain { Place, RideMinutes, Terrain, Trail }

// `time` is when they were read. The two Maps give the position in `shelter.map` of each id.
pub type Conditions {
  pub readonly time: Moment,
  pub readonly shelter: Shelter,
  pub readonly limits: Limits,
  pub readonly place_at: Map<Int, Size>,
  pub readonly trail_at: Map<Int, Size>,
}
  claim every at, place in @shelter.map.places { @place_at.get(place.id) == at }
  claim every at, trail in @shelter.map.trails { @trail_at.get(trail.id) == at }
  claim every id, at in @place_at { @shelter.map.places.get(at)?.id == id }
  claim every id, at in @trail_at { @shelter.map.trails.get(at)?.id == id }

pub spec fn Conditions.trail(self, id: Int) -> Trail? { @shelter.map.trails[try @trail_at.get(id)] }

// Whether the map has a trail with this id between these two places, in either direction.
pub spec fn Conditions.joins(self, trail_id: Int, from_id: Int, to_id: Int) -> Bool {
  trail = @trail(trail_id) else return false
  (one, other) = (@shelter.map.places[trail.from].id, @shelter.map.places[trail.to].id)
  (one == from_id and other == to_id) or (one == to_id and other == from_id)
}

// Whether each trail of an earlier map still joins the same places. Anything else may have changed,
// including the positions in the lists.
pub spec fn Conditions.has_trails_of(self, earlier: Terrain) -> Bool {
  every trail in earlier.trails {
    @joins(trail.id, earlier.places[trail.from].id, earlier.places[trail.to].id)
  }
}

data PlaceRow is Row { id: Int, is_hut_open: Bool }
data TrailRow is Row { id: Int, from_id: Int, to_id: Int, minutes: RideMinutes, is_open: Bool }

pub fn load(edit tx: Tx) -> Conditions {
  place_rows = tx.all<PlaceRow>("select id, is_hut_open from {access.places()} order by id")
  trail_rows = tx.all<TrailRow>("""
    select id, from_id, to_id, minutes + delay_minutes as minutes, is_open
    from {access.trails()} order by id
    """)

  from_rows(place_rows, trail_rows, limits.load(edit tx), Clock.now())
}

fn from_rows(
  place_rows: [PlaceRow],
  trail_rows: [TrailRow],
  take table: Limits,
  time: Moment,
) -> Conditions {
  // The map says just what the rows do.
  claim result.limits == old table, result.time == time
  claim result.shelter.map.places.size == place_rows.size
  claim result.shelter.map.trails.size == trail_rows.size
  claim every at, place in result.shelter.map.places {
    place_rows[at] == PlaceRow { id: place.id, is_hut_open: place.has_open_hut }
  }

  claim every at, trail in result.shelter.map.trails {
    trail_rows[at] == TrailRow {
      id: trail.id,
      from_id: place_rows[trail.from].id,
      to_id: place_rows[trail.to].id,
      minutes: trail.minutes,
      is_open: trail.is_open,
    }
  }

  place_at = positions(place_rows.map(place => place.id))
  places = place_rows.map(place => Place { id: place.id, has_open_hut: place.is_hut_open })
  trails = trail_rows.map(trail => Trail {
    id: trail.id,
    from: place_at[trail.from_id],
    to: place_at[trail.to_id],
    minutes: trail.minutes,
    is_open: trail.is_open,
  })

  // allow(slow-guard): one more pass over the trails costs little beside reading them.
  map = Terrain { places, trails }
  Conditions {
    time,
    shelter: Shelter.new(map),
    limits: table,
    place_at,
    trail_at: positions(trail_rows.map(trail => trail.id)),
  }
}

fn positions(ids: [Int]) -> Map<Int, Size> {
  claim every at, id in ids { result.get(id) == at }
  claim every id, at in result { ids.get(at) == id }

  var found = Map<Int, Size>()
  for at, id in ids {
    if found.put(id, at) is not none { panic("an id is a primary key") }
  }

  found
}
