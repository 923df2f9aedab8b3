// Who gets a token, and when it stops working.
import tasks
import server/scenarios { wait }
import server/test_db
import ../main { with_server }
import ./clinic {
  add_account, add_caseworker, add_client, admin, enter_revision_and_three_notices, issue_token,
}

with main

// ## Issuing

test "only lawyers hand out tokens, and a new token ends the last one" {
  with_server(() => {
    (ann, lee) = (add_caseworker("ann"), add_account("lee", "lawyer"))
    expect ann.post("/accounts", `{"name":"eve","role":"lawyer"}`).status() == 403
    expect ann.post("/accounts/2/token", "").status() == 403
    expect lee.post("/accounts/2/token", "").status() == 201
    expect ann.post("/clients", `{"name":"Rosa Diaz"}`).status() == 401
  })
}

test "the admin's token is a setting, so a lawyer can't revoke it or get another" {
  with_server(() => {
    lee = add_account("lee", "lawyer")
    expect lee.delete("/accounts/1/token").status() == 409
    expect lee.post("/accounts/1/token", "").status() == 409
  })
}

// ## Revoking and replacing

test "someone whose token is revoked is shut out" {
  with_server(() => {
    ann = add_caseworker("ann")
    expect admin().get("/accounts").json_at("items.1")
      == `{"id":2,"name":"ann","role":"caseworker"}`
    expect ann.get("/accounts").status() == 403
    expect ann.delete("/accounts/2/token").status() == 403
    expect admin().delete("/accounts/2/token").status() == 204
    expect ann.get("/clients").status() == 401
  })
}

test "whoever a token is for, it stops working exactly when we say that it's revoked or replaced" {
  (method, at) = (each("DELETE", "POST"), each(0..3))
  with_server(() => {
    users = [admin(), add_account("lee", "lawyer"), add_caseworker("ann")]
    is_done = users[1].call(method, "/accounts/{at + 1}/token", "").status() < 300
    for i, user in users {
      expect user.get("/clients").status() == if is_done and i == at { 401 } else { 200 }
    }
  })
}

// ## A request that is on its way

test "a lawyer who's revoked can't get a new token by a request that was already on its way" {
  with_server(() => {
    lee = add_account("lee", "lawyer")
    statuses = tasks.map_index(2, i => {
      if i == 0 {
        return lee.with_slow_body(400ms).post("/accounts/2/token", "\{}").status()
      }

      wait(100ms)
      admin().delete("/accounts/2/token").status()
    })

    expect statuses == [401, 204]
    expect test_db.rows("select id from account where token_hash is not null").is_empty()
  })
}

// This finds each route by itself, including any that's added later.
test "no route serves a request whose token was revoked or replaced while it was on its way" {
  set_time_limit(120s)
  ending = each("DELETE", "POST")
  with_server(() => {
    enter_revision_and_three_notices(add_client(admin()))
    _ = add_account("lee", "lawyer")
    routes = scenarios.served_routes().filter(route => route.1 != "/healthz")
    expect not routes.is_empty()

    for (method, pattern) in routes {
      lee = issue_token("lee", 2)
      path =
        pattern.split('/').map(part => if part.starts_with(":") { "1" } else { part }).join("/")
      replies = tasks.map_index(2, i => {
        if i == 0 { return lee.with_slow_body(400ms).call(method, path, "\{}") }
        wait(100ms)
        admin().call(ending, "/accounts/2/token", "")
      })

      expect (method, pattern, replies[0].status()) == (method, pattern, 401)
    }
  })
}
