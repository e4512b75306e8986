// The manager's table of limits, and a group's own limit.
import json
import tasks
import server/db
import server/scenarios { kill, start }
import server/test_db
import ./helpers/ids { cabin, cabin_lodge, fell, fell_cabin, lake, lake_fell, lodge_lake }
import ./helpers/maps { with_two_spots }
import ./helpers/replies {
  expect_limits, expect_refusal, expect_route, expect_way, over_time, too_cold, too_far_from_hut,
  warnings_for, warnings_in,
}
import ./helpers/requests {
  Wish, correct_temperature, limits_body, plan, report_trail, set_limits, turn_back, update_outing,
}
import ./helpers/setup { add_account, manager, with_server }

with scenarios

// ## The table

test "only a manager sets the limits, and never looser for colder weather" {
  with_server(() => {
    warden = add_account("ville", "warden")
    expect set_limits([(-30, 15), (-10, 60)]).status() == 204
    expect warden.put("/limits", limits_body([(-30, 99)])).status() == 403
    expect set_limits([(-30, 61), (-10, 60)]).status() == 400
    expect set_limits([(-10, 60), (-10, 60)]).status() == 400
    expect warden.get("/limits").body == limits_body([(-10, 60), (-30, 15)])

    expect set_limits([]).status() == 204
    expect warden.get("/limits").body == limits_body([])
  })
}

test "tables that are set at the same time don't mix" {
  with_server(() => {
    tables = [[(-10, 20), (-20, 10)], [(-30, 90), (-40, 80)]]
    expect tasks.map_index(2, at => set_limits(tables[at]).status()) == [204, 204]
    saved = manager().get("/limits").body
    expect tables.any(bands => saved == limits_body(bands))
  })
}

// ## A group's own limit

test "a group is offered the best outing within its own limit" {
  with_two_spots(guide => {
    usual = plan(guide)
    expect_route(usual, fell, [lodge_lake, lake_fell], travel: 50, clear: 60)
    expect_limits(usual, 25, group: none)

    offers: List<(Int, Int, List<Int>, Int, Int)> = [
      (18, fell, [lodge_lake, lake_fell], 50, 60),
      (17, fell, [cabin_lodge, fell_cabin], 80, 40),
      (15, fell, [cabin_lodge, fell_cabin], 80, 40),
      (14, lake, [lodge_lake], 20, 20),
      (10, lake, [lodge_lake], 20, 20),
    ]

    for (limit, spot_id, trail_ids, travel, clear) in offers {
      offer = plan(guide, Wish { group_limit_minutes: limit })
      expect_route(offer, spot_id, trail_ids, travel, clear)
      expect_limits(offer, limit, group: limit)
    }

    expect_refusal(plan(guide, Wish { group_limit_minutes: 9 }), "no_clear_sky_in_reach")
    expect guide.get("/outings/1").body == usual.body
    expect guide.get("/limits").body == limits_body([(-10, 25), (-20, 20), (-30, 12)])
  })
}

test "the start has to be within the group's limit" {
  with_two_spots(guide => {
    expect_route(
      plan(guide, Wish { start_id: lake, group_limit_minutes: 10 }),
      lake,
      [],
      travel: 0,
      clear: 30,
    )
    expect_refusal(
      plan(guide, Wish { start_id: lake, group_limit_minutes: 9 }),
      "start_too_far_from_hut",
    )
    expect_refusal(
      plan(guide, Wish { start_id: lake, celsius: -31, group_limit_minutes: 9 }),
      "too_cold",
    )
  })
}

test "each outing is warned by its own limit" {
  with_two_spots(guide => {
    for limit in [some(15), some(17), none] { _ = plan(guide, Wish { group_limit_minutes: limit }) }
    _ = report_trail(cabin_lodge, true, delay: 1)
    sent = [1, 2, 3].map(id => guide.get("/outings/{id}"))
    expect warnings_in(sent[0]) == [too_far_from_hut(cabin_lodge), over_time(2)]
    expect warnings_in(sent[1]) == [over_time(2)] and warnings_in(sent[2]).is_empty()
    expect guide.get("/warnings").json_at("outings") == "[{sent[0].body},{sent[1].body}]"
  })
}

test "a group's limit can't be edited, and outlasts a correction, a new table and a restart" {
  with_two_spots(guide => {
    _ = plan(guide, Wish { group_limit_minutes: 15 })
    expect_limits(correct_temperature(guide, -18), 15, group: 15)
    expect guide.put("/outings/1/temperature", `{"celsius":-18,"group_limit_minutes":20}`).status()
      == 400
    with db.Pool = db.new_pool(), db.Db = test_db.of_scene() {
      expect update_outing("group_limit_minutes = 20") fails _
      expect update_outing("group_limit_minutes = null") fails _
    }

    _ = set_limits([(-30, 60)])
    sent = guide.get("/outings/1")
    expect_limits(sent, 15, group: 15)

    kill()
    start([])
    for reader in [guide, manager()] {
      expect reader.get("/outings/1").body == sent.body
      expect reader.get("/outings").json_at("items") == "[{sent.body}]"
    }

    expect_limits(plan(guide), 60, group: none)
  })
}

test "a group's limit is a whole number from a minute to a day" {
  with_two_spots(guide => {
    wish = json.encode(Wish { group_limit_minutes: 777 })
    for limit in ["0", "-1", "1441", "12.5", `"15"`, "true", "1e30"] {
      expect guide.post("/outings", wish.replace("777", limit)).status() == 400
    }

    expect guide.get("/outings").int_at("items.size") == 0
    expect_refusal(plan(guide, Wish { group_limit_minutes: 1 }), "no_clear_sky_in_reach")
    expect plan(guide, Wish { group_limit_minutes: 1440 }).int_at("group_limit_minutes") == 1440
    expect_limits(guide.post("/outings", wish.replace("777", "null")), 25, group: none)
  })
}

test "a group's limit never takes it farther than the cold allows" {
  with_two_spots(guide => {
    offer = plan(guide, Wish { celsius: -25, group_limit_minutes: 1440 })
    expect_route(offer, lake, [lodge_lake], travel: 20, clear: 20)
    expect_limits(offer, 12, group: 1440)
    expect_way(turn_back(guide), "shelter", cabin, [fell_cabin], 10)
    expect_refusal(plan(guide, Wish { celsius: -31, group_limit_minutes: 1440 }), "too_cold")
  })
}

test "a group with its own limit is still warned of a cold snap, or a stricter table" {
  with_two_spots(guide => {
    offer = plan(guide, Wish { group_limit_minutes: 18 })
    expect_limits(correct_temperature(guide, -25), 12, group: 18)
    expect warnings_for(guide) == [too_far_from_hut(lake_fell)]
    expect_limits(correct_temperature(guide, -31), none, group: 18)
    expect warnings_for(guide) == [too_cold]
    expect correct_temperature(guide, -8).body == offer.body

    _ = set_limits([(-10, 17)])
    expect_limits(guide.get("/outings/1"), 17, group: 18)
    expect warnings_for(guide) == [too_far_from_hut(lake_fell)]
  })
}
