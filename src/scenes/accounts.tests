// Accounts and their tokens.
import sql
import tasks
import server/scenarios { TestClient, anonymous, wait }
import /src/access { Role }
import ./helpers/maps { with_valley }
import ./helpers/replies { expect_refusal }
import ./helpers/setup {
  add_account, before_admin_token_rule, manager, with_server, with_token, with_upgrade,
}

with scenarios

test "a manager adds accounts, and a stranger can't" {
  with_server(() => {
    body = `{"name":"Aino","role":"guide"}`
    expect manager().post("/accounts", body).int_at("id") == 2
    expect manager().post("/accounts", `{"name":"Aino","role":"guest"}`).status() == 400
    expect anonymous().post("/accounts", body).status() == 401
  })
}

test "only managers hand out tokens, and a new token ends the last one" {
  with_server(() => {
    (olli, aino) = (add_account("olli", "manager"), add_account("aino", "guide"))
    expect olli.get("/accounts").text_at("items.2.role") == "guide"
    expect aino.post("/accounts/2/token", "").status() == 403
    expect manager().post("/accounts/9/token", "").status() == 404
    expect manager().post("/accounts/2/token", "").status() == 201
    expect olli.get("/accounts").status() == 401
  })
}

test "the admin isn't given a second token, which ADMIN_TOKEN wouldn't end" {
  with_server(() => {
    reply = add_account("olli", "manager").post("/accounts/1/token", "")
    expect_refusal(reply, "token_is_a_setting")
  })
}

test "an upgrade ends a token that was stored for the admin, and keeps the others" {
  rows: List<Sql> = [
    "update account set token_hash = sha256('stored for the admin')",
    "insert into account (name, role, token_hash) values ('aino', 'guide', sha256('her own token'))",
  ]

  with_upgrade(before_admin_token_rule, rows, () => {
    expect with_token("thief", "stored for the admin").get("/limits").status() == 401
    expect with_token("aino", "her own token").get("/limits").status() == 200
    expect manager().get("/limits").status() == 200
  })
}

type AccountId = Int where 1 <= it <= 4

test "each account has one token that works, and it's the last that it was given" (
  renewals: [AccountId; 4],
) {
  with_server(() => {
    var latest = [manager()] + Role.all.map(role => add_account(role.name, role.name))
    var ended = List<TestClient>()
    for id in renewals {
      reply = manager().post("/accounts/{id}/token", "")
      if reply.status() == 201 {
        ended.push(replace(edit latest[id - 1], with_token("renewed", reply.text_at("token"))))
      }

      for caller in latest { expect caller.get("/limits").status() == 200 }
      for caller in ended { expect caller.get("/limits").status() == 401 }
    }
  })
}

// ## A token that ends while it's in use

// Ends the account's token after the request's headers have arrived, and before its body has.
fn status_if_shut_out(caller: TestClient, account_id: Int, method: Str, path: Str) -> Int {
  statuses = tasks.map_index(2, at => {
    if at == 0 {
      return caller.with_slow_body(2s).call(method, path, "\{}").status()
    }

    wait(500ms)
    manager().post("/accounts/{account_id}/token", "").status()
  })

  expect statuses[1] == 201
  statuses[0]
}

test "a manager who's shut out can't get back in by a request that they'd already begun" {
  with_server(() => {
    expect status_if_shut_out(add_account("olli", "manager"), 2, "POST", "/accounts/2/token") == 401
  })
}

test "a manager who races to renew their own token is still shut out" {
  with_server(() => {
    callers = [add_account("olli", "manager"), manager()]
    replies =
      simulate(only: [], () => tasks.map_index(2, at => callers[at].post("/accounts/2/token", "")))
    expect replies[0].status() is 201 | 401
    expect with_token("admin's copy", replies[1].text_at("token")).get("/limits").status() == 200
    if replies[0].status() == 201 {
      expect with_token("olli", replies[0].text_at("token")).get("/limits").status() == 401
    }
  })
}

// This finds each route by itself. The caller is refused before the body is looked at.
test "no route serves a token that's ended while the request is on its way" {
  with_valley(() => {
    _ = add_account("olli", "manager")
    not_refused = scenarios.served_routes().filter(((method, pattern)) => {
      olli = with_token("olli", manager().post("/accounts/2/token", "").text_at("token"))
      status_if_shut_out(olli, 2, method, pattern.replace(":id", "2")) != 401
    })

    expect not_refused == [("GET", "/healthz")]
  })
}
