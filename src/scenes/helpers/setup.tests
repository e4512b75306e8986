// Each scene runs the real server beside a database of its own, on a simulated network and clock.
import json
import sql
import time
import server/scenarios { TestClient, as_user }
import server/test_db
import /src/database
import /src/main

// ## The server

const admin_token: Str = "the admin's token for tests"

// The database is empty.
pub fn with_server(scene: fn()) { with_rows([], scene) }

pub fn with_rows(rows: [Sql], scene: fn()) {
  with_upgrade(database.Migrations.steps.size, rows, scene)
}

// How many of the migrations each older build had.
pub const before_places = 3
pub const before_admin_token_rule = 11
pub const before_tallies = 12
pub const before_temperature_corrections = 13
pub const before_turning_back = 17
pub const before_group_limits = 18
pub const before_cut_offs = 20

// The server starts on the database that an older build left, with these rows.
pub fn with_upgrade(older_build: Int, rows: [Sql], scene: fn()) {
  test_db.run(
    main.main,
    database.Migrations.steps[..older_build],
    settings: ["ADMIN_TOKEN={admin_token}"],
    inserts: rows,
    scene,
  )
}

// ## Its callers

pub fn with_token(name: Str, token: Str) -> TestClient {
  as_user(name).with_header("authorization", "Bearer {token}")
}

pub fn manager() -> TestClient { with_token("admin", admin_token) }

pub fn add_account(name: Str, role: Str) -> TestClient {
  id = manager()
    .post("/accounts", json.object().text("name", name).text("role", role).finish())
    .int_at("id")
  with_token(name, manager().post("/accounts/{id}/token", "").text_at("token"))
}

// ## Its clock

// A time such as "18:30" or "18:30:15" on the day of every scene, as the server writes it. A scene
// starts at 09:00.
pub fn today_at(clock: Str) -> Text {
  seconds = if clock.count(":") == 1 { ":00" } else { "" }
  "2027-03-01T{clock}{seconds}.000Z"
}

pub fn moment_of(text: Str) -> Moment { time.parse(text) else panic("a time") }

// Changes the server's date, without letting any time pass.
pub fn set_clock(to: Str) { scenarios.move_clock(moment_of(to) - Clock.now()) }
