// Who may see and change what, on every route.
import server/access_test { Customer }
import server/scenarios { TestClient, anonymous }
import server/two_worlds
import /src/access { Role }
import ./helpers/ids { cabin, fell, lake, lodge_lake }
import ./helpers/maps { valley_wish, with_valley }
import ./helpers/requests {
  Wish, add_place, correct_temperature, plan, report_hut, report_trail, turn_back,
}
import ./helpers/setup { add_account, manager }

with scenarios

fn set_up_guide(name: Str) -> Customer {
  guide = add_account(name, "guide")

  // The first outing is spoiled, so that there's a warning to leak.
  _ = report_hut(cabin, true)
  _ = plan(guide, valley_wish)
  _ = report_hut(cabin, false)
  second = plan(guide, Wish { ..valley_wish, celsius: -5 }).int_at("id")
  _ = correct_temperature(guide, -6, second)
  _ = turn_back(guide, fell, id: second)
  _ = turn_back(guide, add_place("{name}'s island"), id: second)  // It's cut off there.
  _ = guide.get("/outings?after={guide.get("/outings?limit=1").text_at("next")}")
  Customer { people: [guide], staff: [manager()], staff_only: ["/accounts/*"] }
}

// This finds each route by itself, and fails if one guide can see or change another's data.
test "each route keeps guides apart" {
  set_time_limit(5m)
  access_test.run(with_valley, set_up_guide, [
    :shared("/places/*"),
    :shared("/trails/*"),
    :shared("/limits"),
    :shared_input("POST /outings", "start_id"),
    :shared_input("PUT /outings/:id/turn-back", "from_id"),
  ])
}

fn status_of(caller: TestClient, method: Str, path: Str, body: Str) -> Int {
  if method == "PUT" { caller.put(path, body).status() } else { caller.post(path, body).status() }
}

test "each change is open to its role and those above it, and to nobody else" {
  with_valley(() => {
    callers = Role.all.map(role => add_account(role.name, role.name))
    for (least, method, path, body) in [
      (Role.warden, "PUT", "/places/{cabin}/hut", `{"is_open":false}`),
      (Role.warden, "PUT", "/places/{fell}/sky", `{"gaps":[]}`),
      (Role.warden, "PUT", "/trails/{lodge_lake}/condition", `{"is_open":false}`),
      (Role.manager, "PUT", "/limits", `{"bands":[]}`),
      (Role.manager, "POST", "/places", `{"name":"Fork","has_hut":true,"is_viewing_spot":true}`),
      (
        Role.manager,
        "PUT",
        "/places/{lake}",
        `{"name":"Bay","has_hut":true,"is_viewing_spot":true}`,
      ),
      (Role.manager, "POST", "/trails", `{"name":"Track","from_id":1,"to_id":3,"minutes":1}`),
      (Role.manager, "PUT", "/trails/{lodge_lake}", `{"name":"Track","minutes":1}`),
      (Role.manager, "POST", "/accounts", `{"name":"Olli","role":"manager"}`),
      (Role.manager, "POST", "/accounts/5/token", ""),
    ] {
      expect status_of(anonymous(), method, path, body) == 401
      for role in Role.all {
        allowed = if method == "PUT" { 204 } else { 201 }
        expect status_of(callers[Int(role)], method, path, body)
          == if Int(role) < Int(least) { 403 } else { allowed }
      }
    }
  })
}

test "no reply tells another guide or a warden of an outing" {
  set_time_limit(5m)
  two_worlds.run(with_valley, worlds => {
    (aino, eero, ville) =
      (add_account("aino", "guide"), add_account("eero", "guide"), add_account("ville", "warden"))
    _ = plan(eero, valley_wish)

    // Ids count every outing that was ever planned (README.md), so both worlds use one up.
    _ = worlds.secretly_either(
      owner: aino,
      outsiders: [eero, ville, anonymous()],
      () => plan(aino, valley_wish),
      () => {
        ended = plan(aino, Wish { ..valley_wish, celsius: -5, start_id: cabin })
        _ = aino.delete("/outings/{ended.int_at("id")}")
        ended
      },
    )

    // Both outings are spoiled, so that there's a warning to leak.
    _ = report_trail(lodge_lake, true, delay: 1)

    for outsider in [eero, ville] {
      for id in [1, 2] { _ = turn_back(outsider, fell, id: id) }
    }

    worlds.also_get(["/outings?limit=1"])
  })
}
