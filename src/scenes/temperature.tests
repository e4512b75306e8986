// Correcting an outing's temperature.
import tasks
import server/scenarios { anonymous, kill, start }
import /src/access { Role }
import ./helpers/ids { lodge_lake }
import ./helpers/maps { with_lake_outing }
import ./helpers/replies { too_cold, too_far_from_hut, trail_closed, warnings_for, warnings_in }
import ./helpers/requests { correct_temperature, report_trail }
import ./helpers/setup { add_account, manager }

with scenarios

test "the limit and the warnings go by a corrected temperature, colder or warmer" {
  with_lake_outing((guide, offer) => {
    cold = correct_temperature(guide, -20)
    expect cold.status() == 200 and cold.body == guide.get("/outings/1").body
    expect cold.int_at("limit_minutes") == 30 and warnings_in(cold).is_empty()

    colder = correct_temperature(guide, -21)
    expect colder.int_at("limit_minutes") == 15
      and warnings_in(colder) == [too_far_from_hut(lodge_lake)]
    expect guide.get("/warnings").int_at("outings.0.celsius") == -21
    kill()
    start([])
    expect guide.get("/warnings").json_at("outings") == "[{colder.body}]"

    coldest = correct_temperature(guide, -31)
    expect coldest.status() == 200 and not coldest.contains("limit_minutes")
    expect warnings_in(coldest) == [too_cold]
    expect correct_temperature(guide, -8).body == offer.body
  })
}

test "only its guide corrects an outing's temperature, and only to one that a plan could have" {
  with_lake_outing((guide, offer) => {
    for role in Role.all {
      other = add_account(role.name, role.name)
      refusal = correct_temperature(other, -25)
      expect refusal.status() == 404
        and refusal.body == correct_temperature(other, -25, id: 99).body
    }

    expect correct_temperature(manager(), -25).status() == 404
      and correct_temperature(anonymous(), -25).status() == 401
    for body in [
      `{"celsius":-20.5}`,
      `{"celsius":101}`,
      `{"celsius":-101}`,
      `{}`,
      `{"celsius":-25,"tour_minutes":60}`,
    ] {
      expect guide.put("/outings/1/temperature", body).status() == 400
    }

    expect guide.get("/outings/1").body == offer.body
    for celsius in [-100, 100] {
      expect correct_temperature(guide, celsius).int_at("celsius") == celsius
    }

    expect guide.delete("/outings/1").status() == 204
      and correct_temperature(guide, -25).status() == 404
  })
}

test "a repeated correction doesn't undo a later one, and shows the outing as it is now" {
  with_lake_outing((guide, _) => {
    retrying = guide.with_header("idempotency-key", "k")
    expect correct_temperature(retrying, -5).int_at("celsius") == -5
    later = correct_temperature(guide, -25)
    expect correct_temperature(retrying, -5).body == later.body
      and guide.get("/outings/1").body == later.body
  })
}

test "corrections that race each other and a closure leave one temperature, and its warnings" {
  with_lake_outing((guide, _) => {
    statuses = simulate(only: [], () => {
      tasks.map_index(3, at => match at {
        0 => correct_temperature(guide, -21).status()
        1 => correct_temperature(guide, -31).status()
        else => report_trail(lodge_lake, false).status()
      })
    })

    expect statuses == [200, 200, 204]
    celsius = guide.get("/outings/1").int_at("celsius")
    expect celsius is -21 | -31
    expect warnings_for(guide)
      == if celsius == -21 {
        [trail_closed(lodge_lake)]
      } else {
        [trail_closed(lodge_lake), too_cold]
      }
  })
}

test "whatever fails, a cold snap that was acknowledged gives a warning" {
  set_time_limit(120s)
  with_lake_outing((guide, _) => {
    reply = simulate(() => correct_temperature(guide, -21))
    if reply.end is :status(200) { expect warnings_for(guide) == [too_far_from_hut(lodge_lake)] }
  })
}
