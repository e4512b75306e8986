import ./sample_maps { closed, map_of, open }

fn shelter_of(huts: [Int], trails: [Trail]) -> Shelter { Shelter.new(map_of(huts, trails)) }

test "the middle of a trail can be too far, though there's a hut at each end" {
  shelter = shelter_of(huts: [0, 1], [open(0, 1, 40), open(0, 1, 41)])
  expect shelter.covers_place(0, 20) and shelter.covers_place(1, 20)
  expect shelter.covers_trail(0, 20)
  expect not shelter.covers_trail(1, 20) and shelter.covers_trail(1, 21)
}

test "the farthest point needn't be halfway" {
  shelter = shelter_of(huts: [0, 2], [open(0, 1, 10), open(1, 2, 30)])
  expect shelter.covers_trail(1, 20) and not shelter.covers_trail(1, 19)
}

test "a dead end is as far as its last point" {
  shelter = shelter_of(huts: [0], [open(0, 1, 20)])
  expect shelter.covers_trail(0, 20) and not shelter.covers_trail(0, 19)
  expect shelter.covers_place(1, 20) and not shelter.covers_place(1, 19)
}

test "a closed trail is neither acceptable nor a way to a hut" {
  shelter = shelter_of(huts: [0], [closed(0, 1, 1), open(1, 2, 1), open(0, 3, 50), open(3, 1, 50)])
  expect not shelter.covers_trail(0, 1440)
  expect not shelter.covers_place(1, 99) and shelter.covers_place(1, 100)
  expect not shelter.covers_trail(1, 100) and shelter.covers_trail(1, 101)
}

test "without an open hut nothing is covered" {
  shelter = shelter_of(huts: [], [open(0, 1, 1)])
  expect not shelter.covers_place(0, 1440) and not shelter.covers_trail(0, 1440)
}
