// The warnings of an outing that hasn't turned back.
import sql
import tasks
import server/scenarios { TestClient, kill, start, wait }
import ./helpers/ids { cabin, fell_cabin, lake, lake_fell, lodge_lake }
import ./helpers/maps { lake_map_rows, valley_wish, with_lake_outing, with_valley }
import ./helpers/replies {
  no_time_at_spot, over_time, too_cold, too_far_from_hut, trail_closed, view_lost, warnings_for,
  warnings_in,
}
import ./helpers/requests {
  correct_place, correct_temperature, gap, plan, report_hut, report_sky, report_trail, set_limits,
}
import ./helpers/setup {
  add_account, before_temperature_corrections, manager, set_clock, today_at, with_upgrade,
}

with scenarios

// ## Closures and delays

test "each kind of closure warns the guide, until it's lifted" {
  with_valley(() => {
    guide = add_account("aino", "guide")
    expect warnings_in(plan(guide, valley_wish)).is_empty() and warnings_for(guide).is_empty()

    _ = report_trail(lodge_lake, false)
    expect warnings_for(guide) == [trail_closed(lodge_lake)]
    expect manager().get("/warnings").int_at("outings.size") == 0
    expect warnings_in(manager().get("/outings"), "items.0.warnings") == warnings_for(guide)
    _ = report_trail(lodge_lake, true)

    _ = report_trail(fell_cabin, false)
    expect warnings_for(guide) == [too_far_from_hut(lake_fell)]
      and plan(guide, valley_wish).status() == 409
    _ = report_trail(fell_cabin, true)

    _ = report_hut(cabin, false)
    expect warnings_for(guide) == [too_far_from_hut(lake_fell)]
    _ = report_hut(cabin, true)
    expect warnings_for(guide).is_empty()
  })
}

test "a delay brings the turnaround forward" {
  with_valley(() => {
    guide = add_account("aino", "guide")
    _ = plan(guide, valley_wish)
    _ = report_trail(lodge_lake, true, delay: 7)
    expect warnings_for(guide) == [over_time(14)]
    expect guide.get("/warnings").text_at("outings.0.turnaround_at") == today_at("22:13")
  })
}

test "an outing is judged by the current limits" {
  with_valley(() => {
    guide = add_account("aino", "guide")
    _ = plan(guide, valley_wish)
    _ = set_limits([(-20, 22)])
    expect warnings_for(guide) == [too_far_from_hut(lake_fell)]
    _ = set_limits([(-14, 60)])
    expect warnings_for(guide) == [too_cold]
  })
}

test "a group that's overdue is still warned, after a restart" {
  with_valley(() => {
    guide = add_account("aino", "guide")
    _ = plan(guide, valley_wish)
    _ = report_hut(cabin, false)
    kill()
    wait(48h)
    start([])
    expect warnings_for(guide) == [too_far_from_hut(lake_fell)]
  })
}

test "a repeated request shows the closures since the first" {
  with_valley(() => {
    guide = add_account("aino", "guide").with_header("idempotency-key", "k")
    _ = plan(guide, valley_wish)
    _ = report_hut(cabin, false)
    expect warnings_in(plan(guide, valley_wish)) == [too_far_from_hut(lake_fell)]
  })
}

test "an outing that's planned during a closure is refused or warned" {
  with_valley(() => {
    guides = [add_account("aino", "guide"), add_account("eero", "guide")]
    replies = simulate(only: [], () => {
      tasks.map_index(3, at => if at < 2 {
        plan(guides[at], valley_wish)
      } else {
        report_hut(cabin, false)
      })
    })

    expect replies[2].status() == 204
    for at, guide in guides {
      if replies[at].status() == 201 {
        expect warnings_for(guide, replies[at].int_at("id")) == [too_far_from_hut(lake_fell)]
      } else {
        expect replies[at].status() == 409 and guide.get("/warnings").int_at("outings.size") == 0
      }
    }
  })
}

test "whatever fails, a closure that was acknowledged gives a warning" {
  set_time_limit(120s)
  with_valley(() => {
    guide = add_account("aino", "guide")
    _ = plan(guide, valley_wish)
    reply = simulate(() => report_hut(cabin, false))
    if reply.end is :status(204) { expect warnings_for(guide) == [too_far_from_hut(lake_fell)] }
  })
}

// ## The view

fn clear_minutes_now(guide: TestClient) -> Int {
  guide.get("/outings/1").int_at("clear_minutes_now")
}

test "the view is lost below the least clear minutes, which are added up and then rounded down" {
  with_lake_outing((guide, _) => {
    reports: List<(List<Text>, Int, List<Text>)> = [
      ([gap("18:30", "19:00")], 30, []),
      ([gap("18:30", "18:59:59")], 29, [view_lost]),
      ([gap("18:00", "18:40:30"), gap("19:20:30", "21:00")], 30, []),
      ([], 0, [view_lost]),
      ([gap("00:00", "23:00")], 70, []),
    ]

    for (gaps, clear_minutes, expected) in reports {
      expect report_sky(lake, gaps).status() == 204
      expect clear_minutes_now(guide) == clear_minutes and warnings_for(guide) == expected
      expect guide.get("/outings/1").int_at("clear_minutes") == 60
    }
  })
}

test "a part of the stay that has passed still counts" {
  with_lake_outing((guide, offer) => {
    set_clock(today_at("19:00"))
    expect guide.get("/outings/1").body == offer.body
    set_clock("2027-03-02T19:00:00Z")
    expect guide.get("/outings/1").body == offer.body
  })
}

test "a place that's no longer a viewing spot loses the view, until it's one again" {
  with_lake_outing((guide, offer) => {
    _ = correct_place(lake, "Lake", is_viewing_spot: false)
    expect clear_minutes_now(guide) == 0 and warnings_for(guide) == [view_lost]
    _ = report_trail(lodge_lake, false)
    expect warnings_for(guide) == [trail_closed(lodge_lake), view_lost]
    _ = report_trail(lodge_lake, true)
    _ = correct_place(lake, "Lake", is_viewing_spot: true)
    expect guide.get("/outings/1").body == offer.body
  })
}

test "an outing from before an upgrade needs 15 clear minutes, or as many as it was offered" {
  rows: List<Sql> = [
    lake_map_rows,
    "insert into band values (-10, 200), (-30, 15)",
    """
      insert into outing
      select id, 1, 2, 3, '2027-03-01T18:00:00Z', 120, -8, 70, clear_minutes, array[1]
      from (values (1, 60), (2, 10)) offered (id, clear_minutes)
      """,
  ]

  with_upgrade(before_temperature_corrections, rows, () => {
    for (id, least) in [(1, 15), (2, 10)] {
      cases: List<(Int, List<Text>)> = [(least - 1, [view_lost]), (least, [])]
      for (minutes, expected) in cases {
        expect report_sky(lake, [gap("19:00", "19:{minutes.zero_pad(2)}")]).status() == 204
        sent = manager().get("/outings/{id}")
        expect sent.int_at("clear_minutes_now") == minutes and warnings_in(sent) == expected
      }

      expect warnings_in(correct_temperature(manager(), -21, id)) == [too_far_from_hut(lodge_lake)]
    }
  })
}

test "a delay that leaves no time at the spot says so, beside the overrun" {
  with_lake_outing((guide, _) => {
    cases: List<(Int, Int, List<Text>)> = [
      (20, 30, [over_time(40)]),
      (34, 2, [over_time(68), view_lost]),
      (35, 0, [over_time(70), view_lost, no_time_at_spot]),
      (100, 0, [over_time(200), view_lost, no_time_at_spot]),
    ]

    for (delay, clear_minutes, expected) in cases {
      _ = report_trail(lodge_lake, true, delay)
      expect clear_minutes_now(guide) == clear_minutes and warnings_for(guide) == expected
    }

    expect guide.get("/outings/1").text_at("turnaround_at") == today_at("17:55")
  })
}
