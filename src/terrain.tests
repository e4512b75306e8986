import ./sample_maps { closed, map_of, open }

test "each place gets the quickest ride to its nearest source" {
  terrain = map_of(huts: [], [open(0, 1, 30), open(0, 2, 5), open(2, 1, 5), open(3, 4, 7)])
  expect terrain.quickest_rides([0, 4], [true, true, true, true]) == [
    Ride { minutes: 0, first_trail: none },
    Ride { minutes: 10, first_trail: 2 },
    Ride { minutes: 5, first_trail: 1 },
    Ride { minutes: 7, first_trail: 3 },
    Ride { minutes: 0, first_trail: none },
  ]
}

test "a place behind an unusable trail has no ride" {
  terrain = map_of(huts: [], [closed(0, 1, 5), open(1, 2, 5)])
  rides = terrain.quickest_rides([0], [false, true])
  expect rides[1] is none and rides[2] is none
}

test "without a source nothing has a ride" {
  expect map_of(huts: [], [open(0, 1, 5)]).quickest_rides([], [true]).all(ride => ride is none)
  expect Terrain { places: [], trails: [] }.quickest_rides([], []).is_empty()
}
