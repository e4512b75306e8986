// These tests run the real server beside an empty database, on a simulated network and clock.
import json
import keys { FakeKeys }
import server/db { Schema }
import server/scenarios { TestClient, anonymous, as_user }
import server/test_db

with scenarios

const admin_token: Str = "the admin's token for tests"

// The test database accepts any client, so its password is empty.
with Keys, KeyChecks =
  FakeKeys.with_keys([("DATABASE_URL", "".bytes), ("ADMIN_TOKEN", admin_token.bytes)])

fn with_server(scene: fn()) { test_db.run(main, database.Migrations.steps, scene) }

fn with_token(name: Str, token: Str) -> TestClient {
  as_user(name).with_header("authorization", "Bearer {token}")
}

fn manager() -> TestClient { with_token("admin", admin_token) }

fn add_account(name: Str, role: Str) -> TestClient {
  id = manager()
    .post("/accounts", json.object().text("name", name).text("role", role).finish())
    .int_at("id")
  with_token(name, manager().post("/accounts/{id}/token", "").text_at("token"))
}

// ## Accounts

test "a manager adds accounts, and a stranger can't" {
  with_server(() => {
    body = `{"name":"Aino","role":"guide"}`
    expect manager().post("/accounts", body).int_at("id") == 2
    expect manager().post("/accounts", `{"name":"Aino","role":"guest"}`).status() == 400
    expect anonymous().post("/accounts", body).status() == 401
  })
}

test "only managers hand out tokens, and a new token ends the last one" {
  with_server(() => {
    (olli, aino) = (add_account("olli", "manager"), add_account("aino", "guide"))
    expect olli.get("/accounts").text_at("items.2.role") == "guide"
    expect aino.post("/accounts/2/token", "").status() == 403
    expect manager().post("/accounts/9/token", "").status() == 404
    expect manager().post("/accounts/2/token", "").status() == 201
    expect olli.get("/accounts").status() == 401
  })
}
