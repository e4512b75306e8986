// Reads the map and the limits as they are now. Nothing is cached, so every plan and every warning
// rests on the latest reports.
import sql { Row }
import server/db { Tx }
import ./access
import ./cold { Limits }
import ./limits
import ./shelter { Shelter }
import ./terrain { Place, RideMinutes, Terrain, Trail }

// The two Maps give the position in `shelter.map` of each id.
pub data Conditions {
  shelter: Shelter,
  limits: Limits,
  place_at: Map<Int, Size>,
  trail_at: Map<Int, Size>,
}

data PlaceRow is Row { id: Int, is_hut_open: Bool }
data TrailRow is Row { id: Int, from_id: Int, to_id: Int, minutes: RideMinutes, is_open: Bool }

pub fn load(edit tx: Tx) -> Conditions {
  place_rows = tx.all<PlaceRow>("select id, is_hut_open from {access.places()} order by id")
  trail_rows = tx.all<TrailRow>("""
    select id, from_id, to_id, minutes + delay_minutes as minutes, is_open
    from {access.trails()} order by id
    """)

  place_at = positions(place_rows.map(place => place.id))
  places = place_rows.map(place => Place { id: place.id, has_open_hut: place.is_hut_open })
  trails = trail_rows.map(trail => Trail {
    id: trail.id,
    from: place_at[trail.from_id],
    to: place_at[trail.to_id],
    minutes: trail.minutes,
    is_open: trail.is_open,
  })

  // allow(slow-guard): one more pass over the trails costs little beside reading them.
  map = Terrain { places, trails }
  Conditions {
    shelter: Shelter.new(map),
    limits: limits.load(edit tx),
    place_at,
    trail_at: positions(trail_rows.map(trail => trail.id)),
  }
}

fn positions(ids: [Int]) -> Map<Int, Size> {
  var found = Map<Int, Size>()
  for at, id in ids { found[id] = at }
  found
}
