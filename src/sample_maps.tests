// Small maps for tests.
import ./plain_model { World }
import ./terrain { Place, RideMinutes, Terrain, Trail }

pub fn open(from: Size, to: Size, minutes: RideMinutes) -> Trail {
  Trail { id: 0, from, to, minutes, is_open: true }
}

pub fn closed(from: Size, to: Size, minutes: RideMinutes) -> Trail {
  Trail { ..open(from, to, minutes), is_open: false }
}

// The map has every place up to the highest that's mentioned. Each id is the same as its position.
pub fn map_of(huts: [Int], trails: [Trail]) -> Terrain {
  var last = huts.max() else 0
  for trail in trails { last = max(last, max(trail.from, trail.to)) }
  Terrain {
    places: List.filled_by(last + 1, id => Place { id, has_open_hut: huts.has(id) }),
    trails: List.filled_by(trails.size, id => Trail { ..trails[id], id }),
  }
}

pub fn map_of_world(world: World) -> Terrain {
  Terrain {
    places: world.places.map(place => Place { id: 0, has_open_hut: place.has_open_hut }),
    trails: world.trails.map(trail => {
      Trail { ..open(trail.ends.0, trail.ends.1, trail.minutes), is_open: trail.is_open }
    }),
  }
}
