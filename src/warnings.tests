import ./cold { Band, Celsius }
import ./outing { Leg, Tour }
import ./sample_maps { closed, map_of, open }
import ./terrain { Trail }

const limits = Limits { bands: [Band { down_to_celsius: -20, minutes: 30 }] }

// The outing rides trail 0, from place 0 to place 1, and has 80 minutes for the two rides.
fn warnings_on(
  huts: [Int],
  trails: [Trail],
  celsius: Celsius = -20,
  clear_minutes: Int = 30,
  group_limit_minutes: Minutes? = none,
) -> List<Warning> {
  tour = Tour { start: 0, departs_at: Moment.epoch(), minutes: 120, celsius, group_limit_minutes }
  way_home: List<Leg> = [Leg { trail: 0, from: 1, to: 0 }]
  planned = Outing { tour, spot: 1, way_home, viewing_minutes: 40 }
  for_offer(Shelter.new(map_of(huts, trails)), limits, planned, Outlook {
    clear_minutes,
    least_clear_minutes: 30,
  })
}

const ridden = OnTrail { trail_id: 0 }

test "a closure that the outing doesn't depend on gives no warning" {
  expect warnings_on(huts: [0, 2], [open(0, 1, 40), open(1, 2, 5), closed(0, 2, 5)]).is_empty()
}

test "a closed trail on the route is named" {
  expect warnings_on(huts: [0, 1], [closed(0, 1, 40)]) == [:trail_closed(ridden)]
}

test "a closure off the route spoils it by cutting off a hut" {
  expect warnings_on(huts: [0, 2], [open(0, 1, 40), closed(1, 2, 5)]) == [:too_far_from_hut(ridden)]
}

test "a closed hut can leave the start exposed too" {
  expect warnings_on(huts: [1], [open(0, 1, 40)])
    == [:too_far_from_hut(ridden), :start_too_far_from_hut]
}

test "a trail is too far if it's beyond the group's limit, or the table's" {
  trails = [open(0, 1, 40)]
  expect warnings_on(huts: [0, 1], trails, group_limit_minutes: 20).is_empty()
  expect warnings_on(huts: [0, 1], trails, group_limit_minutes: 19) == [:too_far_from_hut(ridden)]
  expect warnings_on(huts: [0], trails, group_limit_minutes: 40) == [:too_far_from_hut(ridden)]
  expect warnings_on(huts: [0, 1], trails, -21, group_limit_minutes: 19) == [:too_cold]
}

test "a slower trail costs its delay in both directions" {
  expect warnings_on(huts: [0, 1], [open(0, 1, 43)]) == [:over_time(Overrun { minutes: 6 })]
}

test "a ride that takes the whole tour leaves no time at the spot" {
  expect not warnings_on(huts: [0, 1], [open(0, 1, 59)]).has(:no_time_at_spot)
  expect warnings_on(huts: [0, 1], [open(0, 1, 60)])
    == [:over_time(Overrun { minutes: 40 }), :no_time_at_spot]
}

test "a lost view comes after the warnings about safety, and hides none" {
  expect warnings_on(huts: [0, 1], [open(0, 1, 40)], clear_minutes: 29) == [:view_lost]
  expect warnings_on(huts: [0, 1], [closed(0, 1, 60)], -21, clear_minutes: 0) == [
    :trail_closed(ridden),
    :too_cold,
    :over_time(Overrun { minutes: 40 }),
    :view_lost,
    :no_time_at_spot,
  ]
}

test "a closure is still named when it's too cold" {
  expect warnings_on(huts: [0, 1], [closed(0, 1, 40)], -21) == [:trail_closed(ridden), :too_cold]
}
