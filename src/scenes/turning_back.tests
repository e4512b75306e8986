// Turning back: the way that a group is given, when it may leave, and what it's then warned of.
import sql
import tasks
import server/db
import server/scenarios { Reply, TestClient, anonymous, kill, start, wait }
import server/test_db
import /src/access { Role }
import ./helpers/ids {
  cabin, cabin_lodge, fell, fell_cabin, fell_lodge, lake, lake_fell, lodge, lodge_lake,
}
import ./helpers/maps {
  lake_map_rows, round_wish, with_group_out, with_noon_outing, with_round_outing, with_two_spots,
}
import ./helpers/replies {
  cut_off, expect_limits, expect_refusal, expect_way, hut_closed, leg, over_time,
  start_too_far_from_hut, too_cold, too_far_from_hut, trail_closed, warnings_for, warnings_in,
}
import ./helpers/requests {
  Wish, add_place, correct_place, correct_temperature, plan, report_hut, report_sky, report_trail,
  set_limits, take_back, turn_back,
}
import ./helpers/setup {
  add_account, before_group_limits, before_temperature_corrections, before_turning_back, manager,
  moment_of, set_clock, today_at, with_upgrade,
}

with scenarios

fn ask_for_shelter_now(guide: TestClient, from_id: Int = fell) -> Reply {
  turn_back(guide, from_id, leaves_at: none, goal: "shelter")
}

fn ask_ahead_for_shelter(guide: TestClient, from_id: Int = fell, id: Int = 1) -> Reply {
  turn_back(guide, from_id, today_at("19:30"), "shelter", id)
}

fn set_lake_trails(is_open: Bool) {
  for id in [lodge_lake, lake_fell] { expect report_trail(id, is_open).status() == 204 }
}

// ## The way that's given

test "a group that turns back is sent home the safe way, and the offer stays as it was" {
  with_group_out((guide, offer) => {
    expect not offer.contains("turn_back")
    _ = report_trail(lake_fell, false)
    spoiled = guide.get("/outings/1")
    expect warnings_for(guide) == [trail_closed(lake_fell)]
    sent = guide.put("/outings/1/turn-back", `{"from_id":4,"leaves_at":"2027-03-01T19:00:00Z"}`)
    expect_way(sent, "home", lodge, [fell_cabin, cabin_lodge], 40)
    expect sent.int_at("turn_back.from_id") == fell
    expect sent.json_at("turn_back.legs")
      == "[{leg(fell_cabin, fell, cabin, 10)},{leg(cabin_lodge, cabin, lodge, 30)}]"
    expect sent.text_at("turn_back.leaves_at") == today_at("19:00")
    expect sent.text_at("turn_back.arrives_at") == today_at("19:40")
    expect sent.text_at("turn_back.leave_by") == today_at("19:20")
    expect sent.json_at("way_home") == offer.json_at("way_home")
    expect sent.int_at("way_home.0.to_id") == lake
    expect sent.text_at("turnaround_at") == today_at("19:35")

    expect warnings_for(guide).is_empty()

    kill()
    start([])
    expect warnings_for(guide).is_empty()
    for reader in [guide, manager()] {
      expect reader.get("/outings/1").body == sent.body
      expect reader.get("/outings").json_at("items") == "[{sent.body}]"
    }

    expect take_back(guide).status() == 204 and guide.get("/outings/1").body == spoiled.body
    expect warnings_for(guide) == [trail_closed(lake_fell)]
  })
}

test "a group with no safe way home is sent to shelter, and warned if that closes" {
  with_group_out((guide, _) => {
    _ = correct_temperature(guide, -25)
    expect_way(turn_back(guide), "shelter", cabin, [fell_cabin], 10)
    expect warnings_for(guide).is_empty()
    _ = report_hut(cabin, false)
    expect warnings_for(guide) == [too_far_from_hut(fell_cabin), hut_closed(cabin)]

    expect_way(turn_back(guide), "shelter", lodge, [lake_fell, lodge_lake], 25)
    expect warnings_for(guide) == [too_far_from_hut(lake_fell)]
    _ = correct_temperature(guide, -31)
    expect_way(turn_back(guide), "shelter", lodge, [lake_fell, lodge_lake], 25)
    expect warnings_for(guide) == [too_cold]
  })
}

test "a way may have no legs, and shelter is the nearest hut, or the start in a tie" {
  with_group_out((guide, _) => {
    already_home = turn_back(guide, lodge)
    expect_way(already_home, "home", lodge, [], 0)
    expect already_home.text_at("turn_back.leave_by") == today_at("20:00")
    expect warnings_for(guide).is_empty()
    _ = report_hut(lodge, false)
    expect warnings_for(guide) == [start_too_far_from_hut]
    _ = report_hut(lodge, true)

    expect_way(turn_back(guide, cabin, goal: "shelter"), "shelter", cabin, [], 0)
    expect_way(turn_back(guide, goal: "shelter"), "shelter", cabin, [fell_cabin], 10)
    _ = report_trail(fell_cabin, true, delay: 15)
    tied = turn_back(guide, leaves_at: today_at("23:00"), goal: "shelter")
    expect_way(tied, "shelter", lodge, [lake_fell, lodge_lake], 25)
    expect warnings_for(guide) == [too_far_from_hut(lake_fell)]
  })
}

test "a way home may be longer than any offer's" {
  with_round_outing((guide, _) => {
    // Through the routes, these would be 2,400 calls.
    with db.Pool = db.new_pool(), db.Db = test_db.of_scene() {
      db.transaction(tx => {
        tx.execute("""
          insert into place (id, name, is_viewing_spot, has_hut)
          select n, 'Post ' || n, false, false from generate_series(5, 804) n
          """)
        tx.execute("""
          insert into trail (id, name, from_id, to_id, minutes, is_open)
          select n + 1, 'Line', case n when 5 then 2 else n - 1 end, n, 1, true
          from generate_series(5, 804) n
          """)
      })
    }

    _ = set_limits([(-30, 1440)])
    expect_way(turn_back(guide, 804), "home", lodge, List.filled_by(800, at => 805 - at), 800)
    expect warnings_for(guide) == [over_time(740)]
  })
}

test "a group turns back within its own limit" {
  with_two_spots(guide => {
    _ = plan(guide, Wish { group_limit_minutes: 17 })
    usual_id = plan(guide).int_at("id")
    set_clock(today_at("19:00"))
    home = turn_back(guide)
    expect_way(home, "home", lodge, [fell_cabin, cabin_lodge], 40)
    expect_limits(home, 17, group: 17)
    expect warnings_for(guide).is_empty()

    _ = report_trail(cabin_lodge, true, delay: 5)
    expect warnings_for(guide) == [too_far_from_hut(cabin_lodge)]
    expect_way(turn_back(guide), "shelter", cabin, [fell_cabin], 10)
    expect warnings_for(guide).is_empty()

    usual = turn_back(guide, id: usual_id)
    expect_way(usual, "home", lodge, [lake_fell, lodge_lake], 25)
  })
}

test "an outing from before an upgrade can turn back" {
  rows: List<Sql> = [
    lake_map_rows,
    "insert into band values (-10, 200)",
    "insert into outing values (1, 1, 2, 3, '2027-03-01T18:00:00Z', 120, -8, 70, 60, array[1])",
  ]

  older_build = each(before_temperature_corrections, before_turning_back, before_group_limits)
  with_upgrade(older_build, rows, () => {
    sent = manager().get("/outings/1")
    expect not sent.contains("turn_back")
    expect_limits(sent, 200, group: none)
    expect_way(turn_back(manager(), lake), "home", lodge, [lodge_lake], 25)
  })
}

// ## Its warnings, and the offer's beside them

test "lateness is rounded up, and a way stays until the guide asks again" {
  with_group_out((guide, _) => {
    _ = report_trail(lake_fell, false)
    cases: List<(Text, List<Text>)> = [
      ("19:20", []),
      ("19:20:01", [over_time(1)]),
      ("19:35", [over_time(15)]),
    ]

    for (at, expected) in cases {
      expect warnings_in(turn_back(guide, leaves_at: today_at(at))) == expected
      expect warnings_for(guide) == expected
    }

    expect_way(correct_temperature(guide, -8), "home", lodge, [fell_cabin, cabin_lodge], 40)
    again = turn_back(guide, leaves_at: today_at("19:20"))
    expect_way(again, "home", lodge, [fell_lodge], 34)
    expect again.text_at("turn_back.leave_by") == today_at("19:26")
    expect warnings_for(guide).is_empty()
  })
}

test "a way home follows the reports on its trails, and not the sky" {
  with_group_out((guide, _) => {
    _ = report_trail(lake_fell, false)
    _ = turn_back(guide)
    _ = report_sky(fell, [])
    expect warnings_for(guide).is_empty()

    _ = report_trail(cabin_lodge, true, delay: 10)
    slower = guide.get("/outings/1")
    expect_way(slower, "home", lodge, [fell_cabin, cabin_lodge], 50)
    expect slower.text_at("turn_back.leave_by") == today_at("19:10")
    expect warnings_for(guide).is_empty()
    _ = report_trail(cabin_lodge, true, delay: 11)
    expect warnings_for(guide) == [too_far_from_hut(cabin_lodge)]
    _ = report_trail(cabin_lodge, true, delay: 25)
    expect warnings_for(guide) == [too_far_from_hut(cabin_lodge), over_time(5)]

    _ = report_trail(cabin_lodge, false)
    expect warnings_for(guide) == [trail_closed(cabin_lodge)]
    expect_way(guide.get("/outings/1"), "home", lodge, [fell_cabin, cabin_lodge], 40)
    expect_way(turn_back(guide), "shelter", cabin, [fell_cabin], 10)
    expect warnings_for(guide).is_empty()
  })
}

test "the offered route is watched until the group leaves by its way back" {
  with_noon_outing(guide => {
    sent = ask_ahead_for_shelter(guide)
    expect_way(sent, "shelter", cabin, [fell_cabin], 10)
    expect warnings_for(guide).is_empty()
    _ = report_trail(lodge_lake, false)
    expect warnings_for(guide) == [trail_closed(lodge_lake)]

    // The offer is over time now too, which isn't said.
    _ = report_trail(lodge_lake, true, delay: 20)
    expect warnings_for(guide) == [too_far_from_hut(lodge_lake)]
    set_clock(today_at("19:29"))
    expect warnings_for(guide) == [too_far_from_hut(lodge_lake)]
    set_clock(today_at("19:30"))
    expect warnings_for(guide).is_empty()
  })
}

test "a trail that's on both the offered route and the way back is listed once" {
  with_noon_outing(guide => {
    expect_way(turn_back(guide), "home", lodge, [lake_fell, lodge_lake], 25)
    _ = report_trail(lake_fell, false)
    expect warnings_for(guide) == [trail_closed(lake_fell)]
    expect_way(turn_back(guide), "home", lodge, [fell_lodge], 34)
    expect warnings_for(guide) == [trail_closed(lake_fell)]
    set_clock(today_at("19:00"))
    expect warnings_for(guide).is_empty()
  })
}

test "the warnings of a way back, of the offer and of being cut off come in that order" {
  with_noon_outing(guide => {
    expect_way(ask_ahead_for_shelter(guide), "shelter", cabin, [fell_cabin], 10)
    set_lake_trails(is_open: false)
    expect_refusal(ask_ahead_for_shelter(guide, lake), "cut_off")
    _ = report_hut(cabin, false)
    others: List<Text> = [
      hut_closed(cabin),
      trail_closed(lake_fell),
      trail_closed(lodge_lake),
      cut_off(lake),
    ]
    expect warnings_for(guide) == [too_far_from_hut(fell_cabin)] + others
    _ = correct_temperature(guide, -31)
    expect warnings_for(guide) == [too_cold] + others
  })
}

test "each page of outings has its own outing's way back and cut_off" {
  with_noon_outing(guide => {
    (second, third) = (plan(guide).int_at("id"), plan(guide).int_at("id"))
    expect ask_ahead_for_shelter(guide, id: second).status() == 200
    island = add_place("Island")
    expect_refusal(ask_ahead_for_shelter(guide, island, id: third), "cut_off")

    outings: List<(Int, Bool, List<Text>)> = [
      (1, false, []),
      (second, true, []),
      (third, false, [cut_off(island)]),
    ]
    for reader in [guide, manager()] {
      var page = reader.get("/outings?limit=1")
      for (id, has_way, expected) in outings {
        expect page.int_at("items.size") == 1 and page.int_at("items.0.id") == id
        expect page.contains("turn_back") == has_way
        expect warnings_in(page, "items.0.warnings") == expected
        if id != third {
          page = reader.get("/outings?limit=1&after={page.text_at("next")}")
        }
      }
    }
  })
}

// ## Who may ask, and for when

test "only its guide turns a group back, from a mapped place at a possible time" {
  with_round_outing((guide, offer) => {
    too_early = today_at("07:59")
    path = "/outings/1/turn-back"
    for role in Role.all {
      other = add_account(role.name, role.name)
      refusal = turn_back(other)
      expect refusal.status() == 404 and refusal.body == turn_back(other, id: 99).body
      expect turn_back(other, from_id: 99, leaves_at: too_early).body == refusal.body
    }

    expect turn_back(manager()).status() == 404 and turn_back(anonymous()).status() == 401
    for (reply, code) in [
      (turn_back(guide, from_id: 99), "unknown_place"),
      (turn_back(guide, from_id: 99, leaves_at: too_early), "unknown_place"),
      (turn_back(guide, leaves_at: too_early), "bad_time"),
      (turn_back(guide, leaves_at: "0000-01-01T00:00:00+23:00"), "bad_time"),
      (turn_back(guide, leaves_at: "2028-03-01T12:01:00Z"), "bad_time"),
      (turn_back(guide, leaves_at: "9999-12-31T23:59:59-23:00"), "bad_time"),
    ] {
      expect_refusal(reply, code, 400)
    }

    expect turn_back(guide, goal: "spot").status() == 400
    expect guide.put(path, `{"leaves_at":"2027-03-01T19:00:00Z"}`).status() == 400
    expect guide.get("/outings/1").body == offer.body

    for at in ["17:59:59", "18:00"] {
      expect turn_back(guide, leaves_at: today_at(at)).status() == 200
    }

    expect guide.put(path, `{"from_id":4}`).status() == 200
    expect turn_back(guide, leaves_at: "2028-03-01T12:00:00Z").status() == 200
    expect guide.delete("/outings/1").status() == 204 and turn_back(guide).status() == 404
  })
}

test "only its guide takes a turn-back back, and only that outing's" {
  with_round_outing((guide, offer) => {
    other = turn_back(guide, id: plan(guide, round_wish).int_at("id"))
    sent = turn_back(guide)
    for role in Role.all {
      stranger = add_account(role.name, role.name)
      refusal = take_back(stranger)
      expect refusal.status() == 404 and refusal.body == take_back(stranger, id: 99).body
    }

    expect take_back(manager()).status() == 404 and take_back(anonymous()).status() == 401
    expect guide.get("/outings/1").body == sent.body
    for _ in 0..2 {
      expect take_back(guide).status() == 204 and guide.get("/outings/1").body == offer.body
    }

    expect guide.get("/outings/2").body == other.body
    expect guide.delete("/outings/2").status() == 204 and take_back(guide, id: 2).status() == 404
  })
}

test "a group leaves now unless it says otherwise, and may have left already" {
  with_round_outing((guide, _) => {
    set_clock(today_at("19:00"))
    sent = guide.put("/outings/1/turn-back", `{"from_id":4}`)
    expect sent.text_at("turn_back.leaves_at").starts_with("2027-03-01T19:00")
    set_clock("2028-04-05T19:00:00Z")
    expect guide.get("/outings/1").body == sent.body
    expect turn_back(guide, leaves_at: today_at("18:30")).text_at("turn_back.arrives_at")
      == today_at("18:55")
  })
}

test "a group that set out early is given shelter, and its offered route stays watched" {
  with_noon_outing(guide => {
    // The calls take a little time, so this is 17:50 to the nearest second.
    set_clock(today_at("17:49:59"))
    refusal = turn_back(guide, leaves_at: today_at("16:49"))
    expect_refusal(refusal, "bad_time", 400)
    for at in ["16:50", "17:45", "17:55"] {
      expect turn_back(guide, leaves_at: today_at(at)).text_at("turn_back.leaves_at")
        == today_at(at)
    }

    set_clock(today_at("17:50"))
    sent = ask_for_shelter_now(guide)
    expect_way(sent, "shelter", cabin, [fell_cabin], 10)
    expect sent.text_at("turn_back.leaves_at").starts_with("2027-03-01T17:50:00")
    expect sent.text_at("turn_back.arrives_at").starts_with("2027-03-01T18:00:00")

    _ = report_trail(lodge_lake, false)
    expect warnings_for(guide) == [trail_closed(lodge_lake)]
    set_clock(today_at("19:00"))
    expect warnings_for(guide) == [trail_closed(lodge_lake)]
    expect warnings_in(ask_for_shelter_now(guide)).is_empty()
    expect warnings_for(guide).is_empty()
  })
}

test "whatever the time, a group may leave now, within the last hour or since the departure" {
  with_noon_outing(guide => {
    departure = moment_of(today_at("18:00"))
    quarters = List.filled_by(17, at => departure + (at - 8) * 15m)

    // Just before or just after each quarter, so that the hour's edge is tried from both sides.
    offset = each(0s - 5s, 5s)
    for quarter in quarters {
      clock = quarter + offset
      set_clock("{clock}")
      expect ask_for_shelter_now(guide).is_time_near("turn_back.leaves_at", 0s)
      for leaves_at in quarters {
        reply = turn_back(guide, leaves_at: "{leaves_at}")
        if leaves_at < departure and clock - leaves_at > 1h {
          expect_refusal(reply, "bad_time", 400)
        } else {
          expect reply.text_at("turn_back.leaves_at") == "{leaves_at}"
        }
      }
    }
  })
}

// ## A group that's cut off

// At 19:00 the group has a way from the fell to the cabin, and both of the lake's trails are
// closed.
fn with_lake_cut_off(scene: fn(TestClient)) {
  with_noon_outing(guide => {
    set_clock(today_at("19:00"))
    _ = ask_for_shelter_now(guide)
    set_lake_trails(is_open: false)
    scene(guide)
  })
}

fn expect_cut_off(guide: TestClient) {
  before = guide.get("/outings/1")
  for goal in ["home", "shelter"] {
    reply = turn_back(guide, leaves_at: today_at("19:10"), goal: goal)
    expect_refusal(reply, "cut_off")
  }

  after = guide.get("/outings/1")
  expect after.body == before.body.replace(before.json_at("warnings"), after.json_at("warnings"))
}

test "a group that's cut off keeps its last way" {
  with_round_outing((guide, _) => {
    expect_way(turn_back(guide), "home", lodge, [lake_fell, lodge_lake], 25)
    fell_trails = [lake_fell, fell_cabin, fell_lodge]
    for id in fell_trails { _ = report_trail(id, false) }
    expect_cut_off(guide)
    expect warnings_for(guide) == [trail_closed(lake_fell), cut_off(fell)]

    for id in fell_trails { _ = report_trail(id, true) }
    for id in [cabin, lodge] { _ = report_hut(id, false) }
    exposed = warnings_for(guide)
    expect_cut_off(guide)
    expect warnings_for(guide) == exposed
  })
}

test "a group that's refused as cut off is warned while that's true, until it's given a way" {
  with_noon_outing(guide => {
    set_clock(today_at("19:00"))
    way = ask_for_shelter_now(guide).json_at("turn_back")
    set_lake_trails(is_open: false)
    expect warnings_for(guide).is_empty()

    expect_refusal(ask_for_shelter_now(guide, lake), "cut_off")
    expect_way(guide.get("/outings/1"), "shelter", cabin, [fell_cabin], 10)
    expect guide.get("/outings/1").json_at("turn_back") == way
    expect warnings_for(guide) == [cut_off(lake)]
    expect warnings_in(manager().get("/outings/1")) == [cut_off(lake)]
    kill()
    start([])
    expect warnings_for(guide) == [cut_off(lake)]

    _ = report_trail(lake_fell, true)
    expect warnings_for(guide).is_empty()
    _ = report_trail(lake_fell, false)
    expect warnings_for(guide) == [cut_off(lake)]
    expect warnings_in(ask_for_shelter_now(guide)).is_empty()
    expect warnings_for(guide).is_empty()
  })
}

test "a group with no way back is warned that it's cut off too, until the guide takes that back" {
  with_noon_outing(guide => {
    set_clock(today_at("18:10"))
    set_lake_trails(is_open: false)
    closed: List<Text> = [trail_closed(lake_fell), trail_closed(lodge_lake)]
    expect ask_for_shelter_now(add_account("eero", "guide"), lake).status() == 404
    expect warnings_for(guide) == closed

    expect_refusal(ask_for_shelter_now(guide, lake), "cut_off")
    all_three = closed + [cut_off(lake)]
    expect warnings_for(guide) == all_three
    expect not guide.get("/outings/1").contains("turn_back")

    expect_refusal(ask_for_shelter_now(guide, 99), "unknown_place", 400)
    expect_refusal(turn_back(guide, leaves_at: today_at("12:00")), "bad_time", 400)
    expect take_back(manager()).status() == 404
    expect warnings_for(guide) == all_three
    expect take_back(guide).status() == 204
    expect warnings_for(guide) == closed
  })
}

test "a later cut_off replaces the place, and ending the outing leaves nothing behind" {
  with_lake_cut_off(guide => {
    island = add_place("Island")
    for place in [lake, island, lake] {
      expect_refusal(ask_for_shelter_now(guide, place), "cut_off")
      expect warnings_for(guide) == [cut_off(place)]
    }

    expect guide.delete("/outings/1").status() == 204
    expect test_db.rows("select outing_id from cut_off").is_empty()
  })
}

test "a cut_off ends while the place has an open hut of its own" {
  with_noon_outing(guide => {
    set_lake_trails(is_open: false)
    expect_refusal(ask_ahead_for_shelter(guide, lake), "cut_off")
    closed: List<Text> = [trail_closed(lake_fell), trail_closed(lodge_lake)]
    _ = correct_place(lake, "Lake", has_hut: true, is_viewing_spot: true)
    expect warnings_for(guide) == closed + [cut_off(lake)]
    _ = report_hut(lake, true, add_account("ville", "warden"))
    expect warnings_for(guide) == closed
    _ = correct_place(lake, "Lake", has_hut: false, is_viewing_spot: true)
    expect warnings_for(guide) == closed + [cut_off(lake)]
  })
}

// ## Repeats, races and failures

test "a repeated turn-back doesn't undo what came later, and shows the outing as it is now" {
  with_round_outing((guide, offer) => {
    retrying = guide.with_header("idempotency-key", "k")
    expect turn_back(retrying).int_at("turn_back.from_id") == fell
    later = turn_back(guide, lake)
    expect later.int_at("turn_back.from_id") == lake and turn_back(retrying).body == later.body
    _ = take_back(guide)
    expect turn_back(retrying).body == offer.body
  })
}

test "a key is used up by the first request that's given a way, and only a repeat says so" {
  with_noon_outing(guide => {
    retrying = guide.with_header("idempotency-key", "k")
    expect_refusal(ask_ahead_for_shelter(retrying, 999), "unknown_place", 400)
    (first, repeat) = (ask_ahead_for_shelter(retrying), ask_ahead_for_shelter(retrying))
    expect first.status() == 200 and not first.contains("x-already-done")
    expect repeat.status() == 200 and repeat.header("x-already-done") == "1"
    expect_refusal(ask_ahead_for_shelter(retrying, lake), "key_reused")
  })
}

test "a cut_off doesn't use up its idempotency key, and a repeated way doesn't forget one" {
  with_lake_cut_off(guide => {
    retrying = guide.with_header("idempotency-key", "k")
    for _ in 0..2 {
      expect_refusal(ask_for_shelter_now(retrying, lake), "cut_off")
      expect warnings_for(guide) == [cut_off(lake)]
      expect warnings_in(ask_for_shelter_now(guide)).is_empty()
    }

    set_lake_trails(is_open: true)
    expect_way(ask_for_shelter_now(retrying, lake), "shelter", lodge, [lodge_lake], 10)
    expect_refusal(ask_for_shelter_now(retrying, fell), "key_reused")
    expect retrying.put("/outings/1/turn-back", "\{}").status() == 400

    island = add_place("Island")
    expect_refusal(ask_for_shelter_now(guide, island), "cut_off")
    expect warnings_in(ask_for_shelter_now(retrying, lake)) == [cut_off(island)]
    _ = guide.delete("/outings/1")
    gone = ask_for_shelter_now(retrying, lake)
    expect_refusal(gone, "already_done")
    expect gone.header("x-already-done") == "1"
  })
}

test "turn-backs that race each other and a closure leave one whole way, and its warnings" {
  set_time_limit(120s)
  with_group_out((guide, _) => {
    // Few orders save the way home last and before the closure, so some runs hold those two back.
    lag = each(0s, 1s)
    statuses = simulate(only: [], () => {
      tasks.map_index(3, at => match at {
        0 => {
          wait(lag)
          turn_back(guide).status()
        }
        1 => turn_back(guide, lake, leaves_at: today_at("19:10"), goal: "shelter").status()
        else => {
          wait(lag * 2)
          report_trail(lake_fell, false).status()
        }
      })
    })

    expect statuses == [200, 200, 204]
    sent = guide.get("/outings/1")
    if sent.text_at("turn_back.leaves_at") == today_at("19:10") {
      expect_way(sent, "shelter", lodge, [lodge_lake], 10)
      expect warnings_for(guide).is_empty()
    } else if sent.int_at("turn_back.minutes") == 25 {
      expect_way(sent, "home", lodge, [lake_fell, lodge_lake], 25)
      expect warnings_for(guide) == [trail_closed(lake_fell)]
    } else {
      expect_way(sent, "home", lodge, [fell_cabin, cabin_lodge], 40)
      expect warnings_for(guide).is_empty()
    }
  })
}

test "guides who turn back at the same time each get their own way" {
  set_time_limit(120s)
  with_round_outing((aino, _) => {
    guides = [aino, add_account("eero", "guide")]
    _ = plan(guides[1], round_wish)
    places = [fell, lake]
    replies = simulate(
      only: [],
      () => tasks.map_index(2, at => turn_back(guides[at], places[at], id: at + 1)),
    )
    expect_way(replies[0], "home", lodge, [lake_fell, lodge_lake], 25)
    expect_way(replies[1], "home", lodge, [lodge_lake], 10)
    expect manager().get("/outings").json_at("items") == "[{replies[0].body},{replies[1].body}]"
  })
}

test "a request that races a reopening is given a way, or else remembered as cut off" {
  set_time_limit(120s)
  with_lake_cut_off(guide => {
    statuses = simulate(only: [], () => {
      tasks.map_index(2, at => if at == 0 {
        ask_for_shelter_now(guide, lake).status()
      } else {
        report_trail(lodge_lake, true).status()
      })
    })

    expect statuses[0] is 200 | 409 and statuses[1] == 204
    _ = report_trail(lodge_lake, false)
    expect warnings_for(guide)
      == if statuses[0] == 200 { [trail_closed(lodge_lake)] } else { [cut_off(lake)] }
  })
}

test "a turn-back that races the end of its outing leaves nothing behind" {
  with_round_outing((guide, _) => {
    replies = simulate(only: [], () => {
      tasks.map_index(2, at => if at == 0 { turn_back(guide) } else { guide.delete("/outings/1") })
    })

    // If it's saved first, there may be no outing left to show.
    expect replies[0].status() is 200 | 404 or replies[0].text_at("code") == "already_done"
    expect replies[1].status() == 204 and guide.get("/outings/1").status() == 404
    expect test_db.rows("select outing_id from turn_back").is_empty()
  })
}

test "a cut_off that races the end of its outing leaves nothing behind" {
  with_lake_cut_off(guide => {
    statuses = simulate(only: [], () => {
      tasks.map_index(2, at => if at == 0 {
        ask_for_shelter_now(guide, lake).status()
      } else {
        guide.delete("/outings/1").status()
      })
    })

    expect statuses[0] is 404 | 409 and statuses[1] == 204
    expect test_db.rows("select outing_id from cut_off").is_empty()
  })
}

test "whatever fails, a turn-back that was acknowledged is watched" {
  set_time_limit(120s)
  with_round_outing((guide, _) => {
    reply = simulate(() => turn_back(guide, leaves_at: today_at("19:40")))
    if reply.end is :status(200) { expect warnings_for(guide) == [over_time(5)] }
  })
}

test "whatever fails, a group that was refused as cut off is warned" {
  set_time_limit(120s)
  with_lake_cut_off(guide => {
    reply = simulate(() => ask_for_shelter_now(guide, lake))
    if reply.end is :status(409) { expect warnings_for(guide) == [cut_off(lake)] }
  })
}
