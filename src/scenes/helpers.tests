// What the scenes of more than one subject use. Each is defined before it's used.
import json
import keys { FakeKeys }
import sql
import time
import server/db { Db }
import server/scenarios { Reply, TestClient, as_user }
import server/test_db
import /src/access { Role }
import /src/main { with_server }

// ## Staff

pub const admin_token: Str = "the admin's token for tests"

// The test database accepts any client, so its password is empty.
pub fn fake_keys() -> FakeKeys {
  FakeKeys.with_keys([("DATABASE_URL", "".bytes), ("ADMIN_TOKEN", admin_token.bytes)])
}

pub fn with_token(name: Str, token: Str) -> TestClient {
  as_user(name).with_header("authorization", "Bearer {token}")
}

pub fn admin() -> TestClient { with_token("admin", admin_token) }

pub fn hire(role: Role) -> TestClient {
  body = json.object().put("name", role.name).put("role", role).finish()
  id = admin().post("/accounts", body).int_at("id")
  with_token(role.name, admin().post("/accounts/{id}/token", "").text_at("token"))
}

// ## Times

pub const in_february: Str = "2026-02-01T10:00:00Z"
pub const in_september: Str = "2026-09-01T00:00:00Z"
pub const in_october: Str = "2026-10-01T00:00:00Z"
pub const in_2036: Str = "2036-01-01T00:00:00Z"

// Turns a day of 2027, such as "02-14", into its first moment. Any other text is left as it is.
pub fn moment(text: Str) -> Text {
  if text.size == 5 { "2027-{text}T00:00:00Z" } else { text }
}

pub fn parsed(text: Str) -> Moment { time.parse(text) else panic("the server sends valid times") }

pub fn just_before(recorded_at: Str) -> Text { time.format(parsed(recorded_at) - 1us) }

// ## The bodies of requests

pub fn with_field(body: Str, name: Str, value: Str) -> Text {
  "{body.trim_suffix("}")},{json.quote(name)}:{value}}"
}

pub fn wording(from: Str, purposes: [Text] = ["news"], is_substantial: Bool = false) -> Text {
  json.object()
    .put("text", "May we write to you?")
    .put("purposes", purposes)
    .put("is_substantial", is_substantial)
    .put("effective_at", moment(from))
    .finish()
}

pub fn grant(
  customer: Str,
  on: Str,
  until: Str = "12-01",
  purpose: Str = "news",
  channel: Str = "email",
  wording_id: Int = 1,
) -> Text {
  json.object()
    .put("customer", customer)
    .put("purpose", purpose)
    .put("channel", channel)
    .put("wording_id", wording_id)
    .put("made_at", moment(on))
    .put("expires_at", moment(until))
    .put("evidence", "form 7")
    .finish()
}

pub fn withdrawal(
  customer: Str,
  on: Str,
  purpose: Text? = "news",
  channel: Text? = "email",
) -> Text {
  json.object()
    .put("customer", customer)
    .put("purpose", purpose)
    .put("channel", channel)
    .put("made_at", moment(on))
    .finish()
}

pub fn letter(customer: Str, on: Str, offset: Str = "Z") -> Text {
  json.object().put("customer", customer).put("made_on", on).put("utc_offset", offset).finish()
}

pub fn sent(
  customers: [Text],
  on: Str,
  campaign: Str = "spring",
  purpose: Str = "news",
  channel: Str = "email",
) -> Text {
  json.object()
    .put("campaign", campaign)
    .put("purpose", purpose)
    .put("channel", channel)
    .put("sent_at", moment(on))
    .put("customers", customers)
    .finish()
}

pub fn correction(kind: Str, ids: [Int], reason: Str = "a mistake") -> Text {
  json.object().put("kind", kind).put("ids", ids).put("reason", reason).finish()
}

pub fn replacing(kind: Str, id: Int, replacement: Str) -> Text {
  with_field(correction(kind, [id]), "replacement", replacement)
}

pub fn reclassifying(id: Int, is_substantial: Bool) -> Text {
  with_field(correction("wording", [id]), "is_substantial", "{is_substantial}")
}

// ## Writes

// Sends a write that has to succeed, and returns when it was recorded.
pub fn enter(path: Str, body: Str) -> Text {
  reply = admin().post(path, body)
  expect reply.status() == 201
  reply.text_at("recorded_at")
}

pub fn refusal(path: Str, body: Str) -> Text {
  reply = admin().post(path, body)
  expect reply.status() == 422
  reply.text_at("code")
}

pub fn enter_change(from: Str, purposes: [Text]) {
  _ = enter("/wordings", wording(from, purposes, is_substantial: true))
}

// Enters a withdrawal, and returns how many grants it covers.
pub fn covered_by(body: Str) -> Int {
  reply = admin().post("/withdrawals", body)
  expect reply.status() == 201
  reply.int_at("grants_covered")
}

// Replaces a withdrawal, and returns the replacement as it reads back.
pub fn replace_withdrawal(id: Int, body: Str, grants_covered: Int) -> Reply {
  reply = admin().post("/corrections", replacing("withdrawal", id, body))
  expect reply.int_at("replacement.grants_covered") == grants_covered
  shown = admin().get("/withdrawals/{reply.int_at("replacement.id")}")
  expect shown.text_at("recorded_at") == reply.text_at("recorded_at")
  shown
}

// ## Where a scene starts

pub const news_and_offers: List<Text> = ["news", "offers"]

// Starts with wording 1, which has covered `purposes` since 2026 began. Each of `granted_by` has
// agreed to news by email, from that February until 2036.
pub fn with_wording(purposes: [Text] = ["news"], granted_by: [Str] = [], scene: fn()) {
  with_server(() => {
    _ = enter("/wordings", wording("2026-01-01T00:00:00Z", purposes))
    for customer in granted_by { _ = enter("/grants", grant(customer, in_february, in_2036)) }
    scene()
  })
}

// ## Questions

pub fn ask(
  customer: Str,
  at: Str = "now",
  known_at: Str = "now",
  purpose: Str = "news",
  channel: Str = "email",
) -> Reply {
  question = json.object()
    .put("customer", customer)
    .put("purpose", purpose)
    .put("channel", channel)
    .put("at", moment(at))
    .put("known_at", moment(known_at))
    .finish()
  admin().post("/decisions", question)
}

pub fn outcome(customer: Str, at: Str = "now", known_at: Str = "now") -> Text {
  ask(customer, at, known_at).text_at("decision.outcome")
}

// Returns the decisions as "news | offers". Each is its outcome, and then any new wording's id.
pub fn both_outcomes(customer: Str, at: Str = "now", known_at: Str = "now") -> Text {
  ["news", "offers"]
    .map(purpose => {
      reply = ask(customer, at, known_at, purpose)
      outcome = reply.text_at("decision.outcome")
      if reply.contains("new_wording_id") {
        "{outcome} {reply.int_at("decision.new_wording_id")}"
      } else {
        outcome
      }
    })
    .join(" | ")
}

pub fn list(
  at: Str,
  known_at: Str = "now",
  purpose: Str = "news",
  channel: Str = "email",
  limit: Int = 100,
) -> Reply {
  question = json.object()
    .put("purpose", purpose)
    .put("channel", channel)
    .put("at", moment(at))
    .put("known_at", moment(known_at))
    .put("limit", limit)
    .finish()
  admin().post("/recipient-lists", question)
}

data Named is json.Json { customer: Text }

pub fn names(reply: Reply) -> Text {
  json.decode<List<Named>>(reply.json_at("recipients")).map(each => each.customer).join(" ")
}

// Returns the recipients as "news | offers".
pub fn both_lists() -> Text {
  "{names(list("now"))} | {names(list("now", purpose: "offers"))}"
}

pub fn is_repeatable(earlier: Reply) -> Bool {
  list(earlier.text_at("at"), known_at: earlier.text_at("known_at")).body == earlier.body
}

pub fn audit(question: Str = `{}`) -> Reply { admin().post("/audits", question) }

pub fn audit_as_of(known_at: Str) -> Reply {
  audit(json.object().put("known_at", known_at).finish())
}

data Audited is json.Json { message: Named }

// Returns the customers in each group, as "permitted | forbidden | forbidden in hindsight".
pub fn groups(reply: Reply) -> Text {
  ["permitted", "forbidden", "forbidden_in_hindsight"]
    .map(group => {
      json.decode<List<Audited>>(reply.json_at(group)).map(each => each.message.customer).join(" ")
    })
    .join(" | ")
}

data Continued is json.Json { next: json.RawJson? }

// Returns the first page and all that follow it.
pub fn all_pages(path: Str, take first: Reply) -> List<Reply> {
  var pages: List<Reply> = [first]
  while json.decode<Continued>(pages[pages.size - 1].body).next is some(next) {
    pages.push(admin().post(path, next.text()))
  }

  pages
}

// ## Plain SQL

// Runs the statements as one transaction, and returns why it was refused.
pub fn refusal_of(statements: [Sql]) -> Text? {
  with db.Pool = db.new_pool(), Db = test_db.of_scene() {
    db.transaction(tx => {
      for statement in statements { _ = tx.execute(db.unchecked(statement)) }
    }) catch e {
      return "{e} {e.code}"
    }
  }

  none
}

// An error has this rule by its triggers' code, and not by a name.
pub const must_move_clock: Str = "CLOCK"

pub fn breaks(rule: Str, statements: [Sql]) -> Bool {
  refusal_of(statements) is some(reason) and reason.contains(rule)
}

// Returns an insert into a table of facts, whose time of recording is the clock's plus `offset`.
pub fn insert_into(table_name: Str, offset: Duration = 0s) -> Sql {
  stamp: Sql = "(select settled_at + {offset} from ledger_clock), 1"
  match table_name {
    "wording" => """
      insert into wording (text, purposes, is_substantial, effective_at, recorded_at, recorded_by)
      values ('News?', array['news'], true, '2027-02-01Z', {stamp})
      """
    "consent_grant" => """
      insert into consent_grant
        (customer, purpose, channel, wording_id, made_at, expires_at, recorded_at, recorded_by)
      values ('bo', 'news', 'email', 1, '2027-01-10Z', '2027-12-01Z', {stamp})
      """
    "withdrawal" => """
      insert into withdrawal (customer, made_at, recorded_at, recorded_by)
      values ('ann', '2027-01-20Z', {stamp})
      """
    "message" => """
      insert into message (campaign, customer, purpose, channel, sent_at, recorded_at, recorded_by)
      values ('spring', 'ann', 'news', 'email', '2027-02-01Z', {stamp})
      """
    "correction" => """
      insert into correction (kind, ids, reason, recorded_at, recorded_by)
      values ('grant', array[1], 'typo', {stamp})
      """
    "strike" => """
      insert into strike (kind, entry_id, customer, recorded_at, correction_id)
      values ('grant', 1, 'ann', {stamp})
      """
    else => panic("each table of facts needs an insert here")
  }
}
