// These tests run the real server beside an empty database, on a simulated network and clock. The
// clock starts on 2027-03-01, just after 09:00 UTC.
import json
import keys { FakeKeys }
import server/db { Schema }
import server/scenarios { TestClient, anonymous, as_user }
import server/test_db

with scenarios

const admin_token: Str = "the admin's token for tests"

// The test database accepts any client, so its password is empty.
with Keys, KeyChecks =
  FakeKeys.with_keys([("DATABASE_URL", "".bytes), ("ADMIN_TOKEN", admin_token.bytes)])

fn with_server(scene: fn()) { test_db.run(main, database.Migrations.steps, scene) }

// ## Accounts

fn with_token(name: Str, token: Str) -> TestClient {
  as_user(name).with_header("authorization", "Bearer {token}")
}

fn admin() -> TestClient { with_token("admin", admin_token) }

fn hire(role: Role) -> TestClient {
  body = json.object().put("name", role.name).put("role", role).finish()
  id = admin().post("/accounts", body).int_at("id")
  with_token(role.name, admin().post("/accounts/{id}/token", "").text_at("token"))
}

test "only admins manage accounts" {
  with_server(() => {
    clerk = hire(:clerk)
    expect admin().get("/accounts").json_at("items.1") == `{"id":2,"name":"clerk","role":"clerk"}`
    expect anonymous().get("/accounts").status() == 401
    expect clerk.get("/accounts").status() == 403
    expect clerk.post("/accounts", `{"name":"me","role":"admin"}`).status() == 403
    expect clerk.post("/accounts/1/token", "").status() == 403
    expect clerk.delete("/accounts/1/token").status() == 403
  })
}

test "a token stops working once it's replaced or revoked" {
  with_server(() => {
    first = hire(:admin)
    second = with_token("second", first.post("/accounts/2/token", "").text_at("token"))
    expect first.get("/accounts").status() == 401
    expect second.get("/accounts").status() == 200
    expect admin().delete("/accounts/2/token").status() == 204
    expect second.get("/accounts").status() == 401
    expect admin().delete("/accounts/3/token").status() == 404
  })
}
