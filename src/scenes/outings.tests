// Planning outings, listing them and ending them.
import sql
import tasks
import server/db
import server/scenarios
import server/test_db
import ./helpers/ids { cabin, fell, lake, lake_fell, lodge, lodge_lake }
import ./helpers/maps {
  lake_map_rows, valley_wish, with_lake_outing, with_noon_outing, with_valley,
}
import ./helpers/replies { expect_refusal, leg, warnings_for, warnings_in }
import ./helpers/requests {
  OutingChange, Wish, add_place, correct_place, gap, plan, post_trail, report_sky, report_trail,
  update_outing,
}
import ./helpers/setup { add_account, before_tallies, manager, today_at, with_upgrade }

with scenarios

// ## Offers and refusals

test "a guide gets a route and a turnaround time" {
  with_valley(() => {
    offer = plan(add_account("aino", "guide"), valley_wish)
    expect offer.status() == 201 and offer.int_at("spot_id") == fell
    expect offer.json_at("way_out")
      == "[{leg(lodge_lake, lodge, lake, 20)},{leg(lake_fell, lake, fell, 20)}]"
    expect offer.json_at("way_home")
      == "[{leg(lake_fell, fell, lake, 20)},{leg(lodge_lake, lake, lodge, 20)}]"
    expect offer.text_at("arrives_at") == today_at("20:40")
    expect offer.text_at("turnaround_at") == today_at("22:20")
    expect offer.text_at("ends_at") == today_at("23:00")
    expect offer.int_at("travel_minutes") == 80 and offer.int_at("viewing_minutes") == 100
    expect offer.int_at("clear_minutes") == 80 and offer.int_at("limit_minutes") == 30
  })
}

test "a fresh offer has no warnings, and all of its clear minutes" {
  with_lake_outing((guide, offer) => {
    expect offer.text_at("arrives_at") == today_at("18:25")
    expect offer.text_at("turnaround_at") == today_at("19:35")
    expect offer.int_at("viewing_minutes") == 70 and offer.int_at("limit_minutes") == 200
    expect offer.int_at("clear_minutes") == 60 and offer.int_at("clear_minutes_now") == 60
    expect warnings_in(offer).is_empty() and warnings_for(guide).is_empty()
  })
}

test "a refusal says why" {
  with_valley(() => {
    guide = add_account("aino", "guide")
    for (wish, code, status) in [
      (Wish { ..valley_wish, celsius: -31 }, "too_cold", 409),
      (Wish { ..valley_wish, celsius: -21, start_id: lake }, "start_too_far_from_hut", 409),
      (Wish { ..valley_wish, celsius: -21 }, "no_clear_sky_in_reach", 409),
      (Wish { ..valley_wish, departs_at: today_at("12:00") }, "no_clear_sky_in_reach", 409),
      (Wish { ..valley_wish, start_id: 99 }, "unknown_start", 400),
      (Wish { ..valley_wish, departs_at: today_at("08:59") }, "bad_departure", 400),
      (Wish { ..valley_wish, departs_at: "9999-12-31T23:00:00Z" }, "bad_departure", 400),
    ] {
      expect_refusal(plan(guide, wish), code, status)
    }

    _ = correct_place(fell, "Fell", is_viewing_spot: false)
    expect_refusal(plan(guide, valley_wish), "no_clear_sky_in_reach")
  })
}

test "a tie goes to the spot that was mapped first, whichever was reported first" {
  with_valley(() => {
    twin = add_place("Twin", is_viewing_spot: true)
    for (from, minutes) in [(lake, 20), (cabin, 5)] {
      _ = report_trail(post_trail(from, twin, minutes).int_at("id"), true)
    }

    for spot in [twin, fell] { _ = report_sky(spot, [gap("21:00", "22:00")]) }
    expect plan(manager(), valley_wish).int_at("spot_id") == fell
    _ = report_sky(twin, [gap("21:00", "22:01")])
    expect plan(manager(), valley_wish).int_at("spot_id") == twin
  })
}

test "without a departure time, the outing leaves now" {
  with_valley(() => {
    _ = report_sky(fell, [gap("09:00", "12:00")])
    offer = manager().post("/outings", `{"start_id":2,"tour_minutes":95,"celsius":-15}`)
    expect offer.text_at("departs_at").starts_with("2027-03-01T09:00")
    expect manager().post("/outings", `{"start_id":2,"tour_minutes":94,"celsius":-15}`).status()
      == 409
  })
}

test "a departure may be up to 366 days ahead" {
  with_noon_outing(guide => {
    expect_refusal(
      plan(guide, Wish { departs_at: "2028-03-01T11:59:00Z" }),
      "no_clear_sky_in_reach",
    )
    expect_refusal(plan(guide, Wish { departs_at: "2028-03-01T12:01:00Z" }), "bad_departure", 400)
  })
}

// ## Listing and ending

test "an outing is shown only to its guide and to managers" {
  with_valley(() => {
    guide = add_account("aino", "guide")
    offer = plan(guide, valley_wish)
    path = "/outings/{offer.int_at("id")}"
    expect guide.get(path).body == offer.body and manager().get(path).body == offer.body
    for role in ["guide", "warden"] { expect add_account(role, role).get(path).status() == 404 }
  })
}

test "only its guide ends an outing" {
  with_valley(() => {
    (aino, eero) = (add_account("aino", "guide"), add_account("eero", "guide"))
    path = "/outings/{plan(aino, valley_wish).int_at("id")}"
    expect eero.get("/outings").int_at("items.size") == 0
    expect eero.delete(path).status() == 404 and manager().delete(path).status() == 404
    expect manager().get("/outings").int_at("items.size") == 1
    expect aino.delete(path).status() == 204 and aino.get(path).status() == 404
  })
}

test "a guide keeps at most 100 outings, even when they're planned at the same time" {
  set_time_limit(120s)
  with_valley(() => {
    guide = add_account("aino", "guide")
    for _ in 0..99 { expect plan(guide, valley_wish).status() == 201 }
    expect tasks.map_index(3, _ => plan(guide, valley_wish).status()).sorted() == [201, 409, 409]
    expect_refusal(plan(guide, valley_wish), "too_many_outings")
    expect plan(manager(), valley_wish).status() == 201

    // Ending an outing makes room for one, and a refusal takes up none.
    expect guide.delete("/outings/1").status() == 204
    expect_refusal(plan(guide, Wish { ..valley_wish, celsius: -31 }), "too_cold")
    expect plan(guide, valley_wish).status() == 201
    expect_refusal(plan(guide, valley_wish), "too_many_outings")
  })
}

test "outings from before an upgrade count toward the quota" {
  rows: List<Sql> = [
    lake_map_rows,
    "insert into outing select n, 1, 2, 2, now(), 60, 0, 60, 60, '\{}' from generate_series(1, 100) n",
  ]

  with_upgrade(before_tallies, rows, () => {
    expect_refusal(plan(manager(), valley_wish), "too_many_outings")
    expect manager().delete("/outings/1").status() == 204
    expect_refusal(plan(manager(), valley_wish), "too_cold")
  })
}

// ## Races and retries

// A transaction that conflicts is run again from the top, and a plan's search is costly. An attempt
// that's rolled back uses up an id, so a gap in the ids gives it away.
test "guides who plan at the same time never make each other start again" {
  set_time_limit(120s)
  with_valley(() => {
    guides = ["aino", "eero", "liisa"].map(name => add_account(name, "guide"))
    ids = simulate(
      only: [],
      () => tasks.map_index(3, at => plan(guides[at], valley_wish).int_at("id")),
    )
    expect ids.sorted() == [1, 2, 3]
  })
}

test "a retry doesn't plan twice, even if a reply is lost" {
  set_time_limit(120s)
  with_valley(() => {
    guide = add_account("aino", "guide").with_header("idempotency-key", "k")
    _ = simulate(only: [:lost_reply], () => plan(guide, valley_wish))
    expect plan(guide, valley_wish).status() == 201
    expect guide.get("/outings").int_at("items.size") == 1
  })
}

// ## What the database keeps

test "the database refuses a change that would turn a saved route into another" {
  with_valley(() => {
    offer = plan(manager(), valley_wish)
    _ = add_account("aino", "guide")
    with db.Pool = db.new_pool(), db.Db = test_db.of_scene() {
      expect db.transaction(tx => tx.execute("update trail set name = 'River'")) succeeds
      expect db.transaction(tx => tx.execute("update trail set to_id = 4 where id = 1")) fails _
      expect db.transaction(tx => tx.execute("update trail set from_id = 4 where id = 1")) fails _
      expect db.transaction(tx => tx.execute("update trail set id = 9 where id = 1")) fails _
      expect db.transaction(tx => tx.execute("delete from trail where id = 1")) fails _

      // Only an outing's temperature may change, and that lets nothing else through with it.
      expect update_outing("id = id") succeeds
      changes: List<sql.Fragment<OutingChange>> = [
        "id = 9",
        "guide_id = 2",
        "start_id = 3",
        "spot_id = 3",
        "departs_at = now()",
        "tour_minutes = 1",
        "viewing_minutes = 1",
        "clear_minutes = 1",
        "least_clear_minutes = 1",
        "least_clear_minutes = null",
        "group_limit_minutes = 1",
        "trails_home = array[3]",
      ]

      for change in changes { expect update_outing(change) fails _ }
    }

    expect manager().get("/outings/{offer.int_at("id")}").body
      == offer.body.replace(`"celsius":-15`, `"celsius":-16`)
  })
}
