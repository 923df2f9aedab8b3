// These tests run the real server beside an empty database, on a simulated network and clock.
import json
import keys { FakeKeys }
import tasks
import server/db { Schema }
import server/scenarios {
  Reply, TestClient, anonymous, as_user, becomes_true, day, kill, start, wait,
}
import server/test_db

with scenarios

const admin_token: Str = "the admin's token for tests"

// The test database accepts any client, so its password is empty.
with Keys, KeyChecks =
  FakeKeys.with_keys([("DATABASE_URL", "".bytes), ("ADMIN_TOKEN", admin_token.bytes)])

fn with_server(scene: fn()) { test_db.run(main, database.Migrations.steps, scene) }

fn with_token(name: Str, token: Str) -> TestClient {
  as_user(name).with_header("authorization", "Bearer {token}")
}

fn admin() -> TestClient { with_token("admin", admin_token) }

fn add_account(name: Str, role: Str) -> TestClient {
  body = json.object().text("name", name).text("role", role).finish()
  id = admin().post("/accounts", body).int_at("id")
  with_token(name, admin().post("/accounts/{id}/token", "").text_at("token"))
}

fn add_caseworker(name: Str) -> TestClient { add_account(name, "caseworker") }

// Returns the client's path.
fn add_client(user: TestClient, name: Str = "Rosa Diaz") -> Text {
  reply = user.post("/clients", json.object().text("name", name).finish())
  "/clients/{reply.int_at("id")}"
}

test "only lawyers hand out tokens, and a new token ends the last one" {
  with_server(() => {
    (ann, lee) = (add_caseworker("ann"), add_account("lee", "lawyer"))
    expect ann.post("/accounts", `{"name":"eve","role":"lawyer"}`).status() == 403
    expect ann.post("/accounts/2/token", "").status() == 403
    expect lee.post("/accounts/2/token", "").status() == 201
    expect ann.post("/clients", `{"name":"Rosa Diaz"}`).status() == 401
  })
}

test "a client is assigned to whoever adds them" {
  with_server(() => {
    ann = add_caseworker("ann")
    expect add_client(ann) == "/clients/1"
    expect ann.post("/clients", `{"name":" "}`).status() == 400
    expect anonymous().post("/clients", `{"name":"Rosa Diaz"}`).status() == 401
    expect test_db.rows("select name, caseworker_id from client") == [["Rosa Diaz", "2"]]
  })
}
