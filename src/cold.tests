fn band(down_to_celsius: Celsius, minutes: Minutes) -> Band { Band { down_to_celsius, minutes } }

test "a band includes its own coldest temperature, whatever the order" {
  limits = Limits { bands: [band(-20, 30), band(-30, 15), band(-10, 60)] }
  expect limits.at(100) == 60 and limits.at(-10) == 60
  expect limits.at(-11) == 30 and limits.at(-20) == 30
  expect limits.at(-21) == 15 and limits.at(-30) == 15
  expect limits.at(-31) is none
}

expect Limits { bands: [] }.at(0) is none

expect is_consistent([band(-20, 30), band(-10, 30)])
expect not is_consistent([band(-20, 31), band(-10, 30)])
expect not is_consistent([band(-20, 30), band(-20, 30)])
