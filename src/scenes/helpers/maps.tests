// The three maps that scenes are played on, and the outings that they start with.
import sql
import server/scenarios { Reply, TestClient }
import ./ids { cabin, fell, lake, lake_fell, lodge, lodge_lake }
import ./replies { expect_route }
import ./requests {
  Wish, add_place, correct_place, gap, plan, post_trail, report_hut, report_sky, report_trail,
  set_limits,
}
import ./setup { add_account, set_clock, today_at, with_rows, with_server }

// The cabin and the lodge have open huts. Each trail is its two ends and its minutes, and is open.
fn draw_map(trails: [(Int, Int, Int)]) {
  for name in ["Cabin", "Lodge"] { _ = report_hut(add_place(name, has_hut: true), true) }
  _ = add_place("Lake")
  _ = add_place("Fell", is_viewing_spot: true)
  for (from, to, minutes) in trails {
    _ = report_trail(post_trail(from, to, minutes).int_at("id"), true)
  }
}

// ## The valley

// lodge (hut) --20-- lake --20-- fell (viewing spot) --5-- cabin (hut)
pub fn with_valley(scene: fn()) {
  with_server(() => {
    draw_map([(lodge, lake, 20), (fell, lake, 20), (fell, cabin, 5)])
    _ = report_sky(fell, [gap("21:00", "23:00")])
    _ = set_limits([(-10, 60), (-20, 30), (-30, 15)])
    scene()
  })
}

// In the valley, this is offered the fell.
pub const valley_wish = Wish { departs_at: today_at("20:00"), tour_minutes: 180, celsius: -15 }

// ## The lake

// lodge (hut) --25-- lake (viewing spot). As rows, it suits an older build's database too, and it
// keeps each run of a simulation short.
pub const lake_map_rows: Sql = """
  insert into place (name, is_viewing_spot, has_hut, is_hut_open)
  values ('Cabin', false, true, true), ('Lodge', false, true, true), ('Lake', true, false, false);
  insert into trail (name, from_id, to_id, minutes, is_open) values ('Track', 2, 3, 25, true)
  """

// The scene is given the guide, and the offer of outing 1.
pub fn with_lake_outing(scene: fn(TestClient, Reply)) {
  rows: List<Sql> = [
    lake_map_rows,
    "insert into band values (-10, 200), (-20, 30), (-30, 15)",
    "insert into gap values (3, '2027-03-01T18:30:00Z', '2027-03-01T19:30:00Z')",
  ]

  with_rows(rows, () => {
    guide = add_account("aino", "guide")
    scene(guide, plan(guide, Wish { least_clear_minutes: 30 }))
  })
}

// ## The round

// lodge (hut) --10-- lake --15-- fell (viewing spot) --10-- cabin (hut) --30-- lodge --34-- fell
// It's mapped and reported at noon, and the scene is given a guide.
pub fn with_round_map(scene: fn(TestClient)) {
  with_server(() => {
    set_clock(today_at("12:00"))
    draw_map([
      (lodge, lake, 10),
      (lake, fell, 15),
      (fell, cabin, 10),
      (cabin, lodge, 30),
      (fell, lodge, 34),
    ])

    _ = report_sky(fell, [gap("18:30", "19:30")])
    _ = set_limits([(-10, 25), (-20, 20), (-30, 12)])
    scene(add_account("aino", "guide"))
  })
}

// At this temperature, the trail from the fell straight to the lodge is beyond the limit.
pub const round_wish = Wish { celsius: -18 }

// The scene is given the guide, and the offer of outing 1, which goes by the lake.
pub fn with_round_outing(scene: fn(TestClient, Reply)) {
  with_round_map(guide => scene(guide, plan(guide, round_wish)))
}

// The round outing at 23:30. By then the group has left by any way back that a scene asks for, so
// only that way is watched.
pub fn with_group_out(scene: fn(TestClient, Reply)) {
  with_round_outing((guide, offer) => {
    set_clock(today_at("23:30"))
    scene(guide, offer)
  })
}

// The round map, where the lake is a viewing spot too.
pub fn with_two_spots(scene: fn(TestClient)) {
  with_round_map(guide => {
    _ = correct_place(lake, "Lake", is_viewing_spot: true)
    _ = report_sky(lake, [gap("18:00", "18:30")])
    scene(guide)
  })
}

// At noon, the guide is offered outing 1, which goes by the lake to the fell at 18:00.
pub fn with_noon_outing(scene: fn(TestClient)) {
  with_two_spots(guide => {
    expect_route(plan(guide), fell, [lodge_lake, lake_fell], travel: 50, clear: 60)
    scene(guide)
  })
}
