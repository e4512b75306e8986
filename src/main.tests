// These tests run the real server beside an empty database, on a simulated network and clock.
import json
import keys { FakeKeys }
import tasks
import server/db { Schema }
import server/scenarios { Reply, TestClient, anonymous, as_user }
import server/test_db

with scenarios

const admin_token: Str = "the admin's token for tests"

// The test database accepts any client, so its password is empty.
with Keys, KeyChecks =
  FakeKeys.with_keys([("DATABASE_URL", "".bytes), ("ADMIN_TOKEN", admin_token.bytes)])

fn with_server(scene: fn()) { test_db.run(main, database.Migrations.steps, scene) }

fn with_token(name: Str, token: Str) -> TestClient {
  as_user(name).with_header("authorization", "Bearer {token}")
}

fn manager() -> TestClient { with_token("admin", admin_token) }

fn add_account(name: Str, role: Str) -> TestClient {
  id = manager()
    .post("/accounts", json.object().text("name", name).text("role", role).finish())
    .int_at("id")
  with_token(name, manager().post("/accounts/{id}/token", "").text_at("token"))
}

// ## Accounts

test "a manager adds accounts, and a stranger can't" {
  with_server(() => {
    body = `{"name":"Aino","role":"guide"}`
    expect manager().post("/accounts", body).int_at("id") == 2
    expect manager().post("/accounts", `{"name":"Aino","role":"guest"}`).status() == 400
    expect anonymous().post("/accounts", body).status() == 401
  })
}

test "only managers hand out tokens, and a new token ends the last one" {
  with_server(() => {
    (olli, aino) = (add_account("olli", "manager"), add_account("aino", "guide"))
    expect olli.get("/accounts").text_at("items.2.role") == "guide"
    expect aino.post("/accounts/2/token", "").status() == 403
    expect manager().post("/accounts/9/token", "").status() == 404
    expect manager().post("/accounts/2/token", "").status() == 201
    expect olli.get("/accounts").status() == 401
  })
}

// ## Places

fn place_body(name: Str, has_hut: Bool = false, is_viewing_spot: Bool = false) -> Text {
  json.object()
    .put("name", name)
    .put("has_hut", has_hut)
    .put("is_viewing_spot", is_viewing_spot)
    .finish()
}

fn add_place(name: Str, has_hut: Bool = false, is_viewing_spot: Bool = false) -> Int {
  manager().post("/places", place_body(name, has_hut, is_viewing_spot)).int_at("id")
}

fn report_hut(id: Int, is_open: Bool, warden: TestClient = manager()) -> Reply {
  warden.put("/places/{id}/hut", json.object().put("is_open", is_open).finish())
}

fn is_first_hut_open() -> Bool {
  manager().get("/places").json_at("items.0.is_hut_open") == "true"
}

test "a hut is closed until a warden reports it open" {
  with_server(() => {
    (warden, guide) = (add_account("ville", "warden"), add_account("aino", "guide"))
    (hut, fork) = (add_place("Kota", has_hut: true), add_place("Fork"))
    expect report_hut(hut, true, guide).status() == 403 and not is_first_hut_open()
    expect report_hut(hut, true, warden).status() == 204 and is_first_hut_open()
    expect report_hut(hut, false, warden).status() == 204 and not is_first_hut_open()
    expect report_hut(fork, true, warden).status() == 404
    expect warden.post("/places", place_body("Lake")).status() == 403
    expect manager().post("/places", place_body("Kota")).status() == 409
  })
}

test "renaming a place leaves its hut open, and removing the hut closes it" {
  with_server(() => {
    hut = add_place("Kota", has_hut: true)
    _ = report_hut(hut, true)
    expect manager().put("/places/{hut}", place_body("Laavu", has_hut: true)).status() == 204
    expect is_first_hut_open() and manager().get("/places").text_at("items.0.name") == "Laavu"
    for has_hut in [false, true] {
      expect manager().put("/places/{hut}", place_body("Laavu", has_hut)).status() == 204
      expect not is_first_hut_open()
    }

    expect manager().put("/places/{add_place("Fork")}", place_body("Laavu")).status() == 409
  })
}

// ## Trails

fn post_trail(from_id: Int, to_id: Int, minutes: Int) -> Reply {
  ends = json.object().put("from_id", from_id).put("to_id", to_id)
  manager().post("/trails", ends.put("name", "Track").put("minutes", minutes).finish())
}

fn report_trail(id: Int, is_open: Bool, delay: Int = 0, warden: TestClient = manager()) -> Reply {
  body = json.object().put("is_open", is_open).put("delay_minutes", delay).finish()
  warden.put("/trails/{id}/condition", body)
}

test "a trail joins two places, and takes from a minute to a day" {
  with_server(() => {
    (lodge, lake) = (add_place("Lodge"), add_place("Lake"))
    for minutes in [1, 1440] { expect post_trail(lodge, lake, minutes).status() == 201 }
    for minutes in [0, 1441] { expect post_trail(lodge, lake, minutes).status() == 400 }
    for end in [lodge, 99] { expect post_trail(lodge, end, 10).status() == 400 }
    expect manager().get("/trails").int_at("items.size") == 2
  })
}

test "a trail is closed until it's reported open, and a correction keeps its condition" {
  with_server(() => {
    (warden, guide) = (add_account("ville", "warden"), add_account("aino", "guide"))
    id = post_trail(add_place("Lodge"), add_place("Lake"), 10).int_at("id")
    expect report_trail(id, true, 0, guide).status() == 403
    expect report_trail(id, true, -1, warden).status() == 400
    expect report_trail(99, true, 0, warden).status() == 404
    expect guide.get("/trails").json_at("items.0.is_open") == "false"

    expect report_trail(id, true, 5, warden).status() == 204
    correction = `{"name":"River","minutes":12}`
    expect warden.put("/trails/{id}", correction).status() == 403
    expect manager().put("/trails/{id}", correction).status() == 204
    listed = guide.get("/trails")
    expect listed.json_at("items.0.is_open") == "true"
    expect listed.int_at("items.0.minutes") == 12 and listed.int_at("items.0.delay_minutes") == 5
  })
}

// ## Limits

// Each band is its coldest temperature and its minutes.
fn limits_body(bands: [(Int, Int)]) -> Text {
  items = bands.map(((celsius, minutes)) => {
    json.object().put("down_to_celsius", celsius).put("minutes", minutes).finish()
  })

  "\{\"bands\":[{items.join(",")}]}"
}

fn set_limits(bands: [(Int, Int)]) -> Reply { manager().put("/limits", limits_body(bands)) }

test "only a manager sets the limits, and never looser for colder weather" {
  with_server(() => {
    warden = add_account("ville", "warden")
    expect set_limits([(-30, 15), (-10, 60)]).status() == 204
    expect warden.put("/limits", limits_body([(-30, 99)])).status() == 403
    expect set_limits([(-30, 61), (-10, 60)]).status() == 400
    expect set_limits([(-10, 60), (-10, 60)]).status() == 400
    expect warden.get("/limits").body == limits_body([(-10, 60), (-30, 15)])

    expect set_limits([]).status() == 204
    expect warden.get("/limits").body == limits_body([])
  })
}

test "tables that are set at the same time don't mix" {
  with_server(() => {
    tables = [[(-10, 20), (-20, 10)], [(-30, 90), (-40, 80)]]
    expect tasks.map_index(2, at => set_limits(tables[at]).status()) == [204, 204]
    saved = manager().get("/limits").body
    expect tables.any(bands => saved == limits_body(bands))
  })
}

// ## Forecasts

// A scene starts at 09:00 on this day.
fn today_at(clock: Str) -> Text { "2027-03-01T{clock}:00.000Z" }

fn gap(from: Str, until: Str) -> Text { gap_between(today_at(from), today_at(until)) }

fn gap_between(starts_at: Str, ends_at: Str) -> Text {
  json.object().put("starts_at", starts_at).put("ends_at", ends_at).finish()
}

fn sky_body(gaps: [Text]) -> Text { "\{\"gaps\":[{gaps.join(",")}]}" }

fn report_sky(id: Int, gaps: [Text], warden: TestClient = manager()) -> Reply {
  warden.put("/places/{id}/sky", sky_body(gaps))
}

test "a warden's report replaces a viewing spot's gaps" {
  with_server(() => {
    (warden, guide) = (add_account("ville", "warden"), add_account("aino", "guide"))
    (fell, fork) = (add_place("Fell", is_viewing_spot: true), add_place("Fork"))
    (early, late) = (gap("20:00", "21:00"), gap("21:00", "23:00"))
    expect report_sky(fell, [gap("19:00", "22:00")], warden).status() == 204
    expect report_sky(fell, [late, early], warden).status() == 204

    expect report_sky(fell, [], guide).status() == 403
    expect report_sky(fork, [early], warden).status() == 404
    expect report_sky(fell, [early, gap("20:59", "22:00")], warden).status() == 400
    expect report_sky(fell, [gap("21:00", "21:00")], warden).status() == 400
    expect guide.get("/places/{fell}/sky").body == sky_body([early, late])
  })
}

test "a gap may reach to the ends of the calendar" {
  with_server(() => {
    fell = add_place("Fell", is_viewing_spot: true)
    always_clear = gap_between("0000-01-01T00:00:00.000Z", "9999-12-31T23:59:59.999Z")
    expect report_sky(fell, [always_clear]).status() == 204
    expect manager().get("/places/{fell}/sky").body == sky_body([always_clear])

    past_the_end = gap_between("2027-01-01T00:00:00Z", "9999-12-31T23:59:59-23:00")
    expect report_sky(fell, [past_the_end]).status() == 400
  })
}
