// These tests run the real server beside an empty database, on a simulated network and clock. The
// clock starts on 2027-03-01, just after 09:00 UTC.
import json
import keys { FakeKeys }
import time
import server/db { Schema }
import server/scenarios { TestClient, anonymous, as_user, move_clock }
import server/test_db

with scenarios

const admin_token: Str = "the admin's token for tests"

// The test database accepts any client, so its password is empty.
with Keys, KeyChecks =
  FakeKeys.with_keys([("DATABASE_URL", "".bytes), ("ADMIN_TOKEN", admin_token.bytes)])

fn with_server(scene: fn()) { test_db.run(main, database.Migrations.steps, scene) }

// ## Accounts

fn with_token(name: Str, token: Str) -> TestClient {
  as_user(name).with_header("authorization", "Bearer {token}")
}

fn admin() -> TestClient { with_token("admin", admin_token) }

fn hire(role: Role) -> TestClient {
  body = json.object().put("name", role.name).put("role", role).finish()
  id = admin().post("/accounts", body).int_at("id")
  with_token(role.name, admin().post("/accounts/{id}/token", "").text_at("token"))
}

test "only admins manage accounts" {
  with_server(() => {
    clerk = hire(:clerk)
    expect admin().get("/accounts").json_at("items.1") == `{"id":2,"name":"clerk","role":"clerk"}`
    expect anonymous().get("/accounts").status() == 401
    expect clerk.get("/accounts").status() == 403
    expect clerk.post("/accounts", `{"name":"me","role":"admin"}`).status() == 403
    expect clerk.post("/accounts/1/token", "").status() == 403
    expect clerk.delete("/accounts/1/token").status() == 403
  })
}

test "a token stops working once it's replaced or revoked" {
  with_server(() => {
    first = hire(:admin)
    second = with_token("second", first.post("/accounts/2/token", "").text_at("token"))
    expect first.get("/accounts").status() == 401
    expect second.get("/accounts").status() == 200
    expect admin().delete("/accounts/2/token").status() == 204
    expect second.get("/accounts").status() == 401
    expect admin().delete("/accounts/3/token").status() == 404
  })
}

// ## Wordings

// Turns a day of 2027, such as "02-14", into its first moment. Any other text is left as it is.
fn moment(text: Str) -> Text {
  if text.size == 5 { "2027-{text}T00:00:00Z" } else { text }
}

fn wording(from: Str, purposes: [Text] = ["news"], is_substantial: Bool = false) -> Text {
  json.object()
    .put("text", "May we write to you?")
    .put("purposes", purposes)
    .put("is_substantial", is_substantial)
    .put("effective_at", moment(from))
    .finish()
}

// Sends a write that has to succeed, and returns when it was recorded.
fn enter(path: Str, body: Str) -> Text {
  reply = admin().post(path, body)
  expect reply.status() == 201
  reply.text_at("recorded_at")
}

test "wordings are listed in the order that they take effect" {
  with_server(() => {
    _ = enter("/wordings", wording("06-01", ["news", "offers"]))
    _ = enter("/wordings", wording("01-01"))
    auditor = hire(:auditor)
    expect auditor.get("/wordings").int_at("items.0.id") == 2
    expect auditor.get("/wordings/1").json_at("purposes") == `["news","offers"]`
    expect auditor.get("/wordings/3").status() == 404
    expect auditor.post("/wordings", wording("02-01")).status() == 403
    expect admin().post("/wordings", wording("01-01")).text_at("code") == "moment_taken"
    expect admin().post("/wordings", wording("02-01", [])).status() == 400
    expect admin().post("/wordings", wording("02-01", ["News"])).status() == 400
    expect admin().post("/wordings", wording("02-30")).status() == 400
  })
}

fn parsed(text: Str) -> Moment { time.parse(text) else panic("the server sends valid times") }

test "each entry is recorded later than the last, even if the clock is set back" {
  with_server(() => {
    first = enter("/wordings", wording("now"))
    move_clock(-1h)
    expect parsed(enter("/wordings", wording("now"))) == parsed(first) + 1us
  })
}
