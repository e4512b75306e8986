// Reports of the gaps in the clouds.
import tasks
import server/scenarios
import ./helpers/ids { fell }
import ./helpers/maps { with_round_map }
import ./helpers/requests { add_place, gap, gap_between, report_sky, sky_body }
import ./helpers/setup { add_account, manager, with_server }

with scenarios

test "a warden's report replaces a viewing spot's gaps" {
  with_server(() => {
    (warden, guide) = (add_account("ville", "warden"), add_account("aino", "guide"))
    (spot, fork) = (add_place("Fell", is_viewing_spot: true), add_place("Fork"))
    (early, late) = (gap("20:00", "21:00"), gap("21:00", "23:00"))
    expect report_sky(spot, [gap("19:00", "22:00")], warden).status() == 204
    expect report_sky(spot, [late, early], warden).status() == 204

    expect report_sky(spot, [], guide).status() == 403
    expect report_sky(fork, [early], warden).status() == 404
    expect report_sky(spot, [early, gap("20:59", "22:00")], warden).status() == 400
    expect report_sky(spot, [gap("21:00", "21:00")], warden).status() == 400
    expect guide.get("/places/{spot}/sky").body == sky_body([early, late])
  })
}

test "a report has at most 24 gaps" {
  with_round_map(_ => {
    gaps = List.filled_by(25, at => gap("20:{at.zero_pad(2)}", "20:{at.zero_pad(2)}:30"))
    expect report_sky(fell, gaps[..24]).status() == 204
    expect report_sky(fell, gaps).status() == 400
  })
}

test "forecasts that are reported at the same time don't mix" {
  with_server(() => {
    spot = add_place("Fell", is_viewing_spot: true)
    gaps = [gap("20:00", "22:00"), gap("21:00", "23:00")]
    statuses =
      simulate(only: [], () => tasks.map_index(2, at => report_sky(spot, [gaps[at]]).status()))
    saved = manager().get("/places/{spot}/sky").body
    expect statuses == [204, 204] and gaps.any(one => saved == sky_body([one]))
  })
}

test "a gap may reach to the ends of the calendar" {
  with_server(() => {
    spot = add_place("Fell", is_viewing_spot: true)
    always_clear = gap_between("0000-01-01T00:00:00.000Z", "9999-12-31T23:59:59.999Z")
    expect report_sky(spot, [always_clear]).status() == 204
    expect manager().get("/places/{spot}/sky").body == sky_body([always_clear])

    past_the_end = gap_between("2027-01-01T00:00:00Z", "9999-12-31T23:59:59-23:00")
    expect report_sky(spot, [past_the_end]).status() == 400
  })
}
