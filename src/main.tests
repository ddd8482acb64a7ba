// These tests run the real server beside an empty database, on a simulated network and clock. The
// clock starts on 2027-03-01, just after 09:00 UTC.
import json
import keys { FakeKeys }
import sql
import tasks
import time
import server/db { Schema }
import server/scenarios { Reply, TestClient, anonymous, as_user, kill, move_clock, start }
import server/test_db

with scenarios

const admin_token: Str = "the admin's token for tests"

// The test database accepts any client, so its password is empty.
with Keys, KeyChecks =
  FakeKeys.with_keys([("DATABASE_URL", "".bytes), ("ADMIN_TOKEN", admin_token.bytes)])

fn with_server(scene: fn()) { test_db.run(main, database.Migrations.steps, scene) }

// ## Accounts

fn with_token(name: Str, token: Str) -> TestClient {
  as_user(name).with_header("authorization", "Bearer {token}")
}

fn admin() -> TestClient { with_token("admin", admin_token) }

fn hire(role: Role) -> TestClient {
  body = json.object().put("name", role.name).put("role", role).finish()
  id = admin().post("/accounts", body).int_at("id")
  with_token(role.name, admin().post("/accounts/{id}/token", "").text_at("token"))
}

test "only admins manage accounts" {
  with_server(() => {
    clerk = hire(:clerk)
    expect admin().get("/accounts").json_at("items.1") == `{"id":2,"name":"clerk","role":"clerk"}`
    expect anonymous().get("/accounts").status() == 401
    expect clerk.get("/accounts").status() == 403
    expect clerk.post("/accounts", `{"name":"me","role":"admin"}`).status() == 403
    expect clerk.post("/accounts/1/token", "").status() == 403
    expect clerk.delete("/accounts/1/token").status() == 403
  })
}

test "a token stops working once it's replaced or revoked" {
  with_server(() => {
    first = hire(:admin)
    second = with_token("second", first.post("/accounts/2/token", "").text_at("token"))
    expect first.get("/accounts").status() == 401
    expect second.get("/accounts").status() == 200
    expect admin().delete("/accounts/2/token").status() == 204
    expect second.get("/accounts").status() == 401
    expect admin().delete("/accounts/3/token").status() == 404
  })
}

// ## Wordings

// Turns a day of 2027, such as "02-14", into its first moment. Any other text is left as it is.
fn moment(text: Str) -> Text {
  if text.size == 5 { "2027-{text}T00:00:00Z" } else { text }
}

fn wording(from: Str, purposes: [Text] = ["news"], is_substantial: Bool = false) -> Text {
  json.object()
    .put("text", "May we write to you?")
    .put("purposes", purposes)
    .put("is_substantial", is_substantial)
    .put("effective_at", moment(from))
    .finish()
}

// Sends a write that has to succeed, and returns when it was recorded.
fn enter(path: Str, body: Str) -> Text {
  reply = admin().post(path, body)
  expect reply.status() == 201
  reply.text_at("recorded_at")
}

test "wordings are listed in the order that they take effect" {
  with_server(() => {
    _ = enter("/wordings", wording("06-01", ["news", "offers"]))
    _ = enter("/wordings", wording("01-01"))
    auditor = hire(:auditor)
    expect auditor.get("/wordings").int_at("items.0.id") == 2
    expect auditor.get("/wordings/1").json_at("purposes") == `["news","offers"]`
    expect auditor.get("/wordings/3").status() == 404
    expect auditor.post("/wordings", wording("02-01")).status() == 403
    expect admin().post("/wordings", wording("01-01")).text_at("code") == "moment_taken"
    expect admin().post("/wordings", wording("02-01", [])).status() == 400
    expect admin().post("/wordings", wording("02-01", ["News"])).status() == 400
    expect admin().post("/wordings", wording("02-30")).status() == 400
  })
}

fn parsed(text: Str) -> Moment { time.parse(text) else panic("the server sends valid times") }

test "each entry is recorded later than the last, even if the clock is set back" {
  with_server(() => {
    first = enter("/wordings", wording("now"))
    move_clock(-1h)
    expect parsed(enter("/wordings", wording("now"))) == parsed(first) + 1us
  })
}

// ## Grants and withdrawals

// Starts with wording 1, which has covered news since the first of January.
fn with_wording(scene: fn()) {
  with_server(() => {
    _ = enter("/wordings", wording("01-01"))
    scene()
  })
}

fn grant(
  customer: Str,
  on: Str,
  until: Str = "12-01",
  purpose: Str = "news",
  channel: Str = "email",
  wording_id: Int = 1,
) -> Text {
  json.object()
    .put("customer", customer)
    .put("purpose", purpose)
    .put("channel", channel)
    .put("wording_id", wording_id)
    .put("made_at", moment(on))
    .put("expires_at", moment(until))
    .put("evidence", "form 7")
    .finish()
}

fn refusal(path: Str, body: Str) -> Text {
  reply = admin().post(path, body)
  expect reply.status() == 422
  reply.text_at("code")
}

test "a grant is kept with both of its times, its evidence and who entered it" {
  with_wording(() => {
    clerk = hire(:clerk)
    receipt = clerk.post("/grants", grant("ann", on: "2027-01-10T01:00:00+01:00"))
    _ = enter("/grants", grant("bo", on: "now"))

    shown = clerk.get("/grants/{receipt.int_at("id")}")
    expect shown.text_at("made_at") == "2027-01-10T00:00:00.000Z"
    expect shown.text_at("recorded_at") == receipt.text_at("recorded_at")
    expect shown.is_time_near("recorded_at", 0s)
    expect shown.text_at("evidence") == "form 7" and shown.int_at("recorded_by") == 2
    expect clerk.get("/grants?customer=ann").json_at("items") == "[{shown.body}]"
  })
}

test "a grant that can't have been made is refused" {
  with_wording(() => {
    _ = enter("/wordings", wording("06-01", ["news", "offers"]))
    expect refusal("/grants", grant("ann", on: "01-10", wording_id: 9)) == "unknown_wording"
    expect refusal("/grants", grant("ann", on: "01-10", purpose: "offers")) == "not_in_wording"
    expect refusal("/grants", grant("ann", on: "01-10", wording_id: 2)) == "before_wording"
    expect refusal("/grants", grant("ann", on: "01-10", until: "01-10")) == "expires_too_soon"
    expect refusal("/grants", grant("ann", on: "03-02")) == "in_future"
    expect admin().post("/grants", grant("ann ", on: "01-10")).status() == 400
    expect admin().post("/grants", grant("ann", on: "01-10", channel: "fax")).status() == 400
    expect admin().get("/grants?customer=ann").int_at("items.size") == 0

    // A customer may agree to wording that's published, before it takes effect.
    _ = enter("/grants", grant("ann", on: "now", wording_id: 2))
  })
}

fn withdrawal(customer: Str, on: Str, purpose: Text? = "news", channel: Text? = "email") -> Text {
  json.object()
    .put("customer", customer)
    .put("purpose", purpose)
    .put("channel", channel)
    .put("made_at", moment(on))
    .finish()
}

test "a withdrawal needs its date and a real purpose, but no grant" {
  with_wording(() => {
    expect refusal("/withdrawals", withdrawal("ann", on: "01-20", purpose: "nwes"))
      == "unknown_purpose"
    expect refusal("/withdrawals", withdrawal("ann", on: "03-02")) == "in_future"
    expect admin().post("/withdrawals", `{"customer":"ann"}`).status() == 400

    _ = enter("/withdrawals", withdrawal("ann", on: "01-20"))
    _ = enter("/withdrawals", `{"customer":"bo","made_at":"now"}`)
    shown = admin().get("/withdrawals/1")
    expect shown.text_at("made_at") == "2027-01-20T00:00:00.000Z"
    expect admin().get("/withdrawals?customer=ann").json_at("items") == "[{shown.body}]"
  })
}

// ## Decisions

fn ask(customer: Str, at: Str = "now", known_at: Str = "now") -> Reply {
  question = json.object()
    .put("customer", customer)
    .put("purpose", "news")
    .put("channel", "email")
    .put("at", moment(at))
    .put("known_at", moment(known_at))
    .finish()
  admin().post("/decisions", question)
}

fn outcome(customer: Str, at: Str = "now", known_at: Str = "now") -> Text {
  ask(customer, at, known_at).text_at("decision.outcome")
}

test "a paper withdrawal changes what was true, and not what staff knew" {
  with_wording(() => {
    granted = enter("/grants", grant("ann", on: "01-10"))
    expect ask("ann").json_at("decision") == `{"outcome":"permitted","grant_id":1}`
    expect outcome("bo") == "no_grant"

    withdrawn = enter("/withdrawals", withdrawal("ann", on: "01-20", purpose: none, channel: none))
    expect ask("ann", at: "02-01").json_at("decision")
      == `{"outcome":"withdrawn","grant_id":1,"withdrawal_id":1}`
    expect outcome("ann", at: "01-15") == "permitted"
    expect outcome("ann", known_at: granted) == "permitted"
    expect outcome("ann", known_at: withdrawn) == "withdrawn"
    expect outcome("ann", known_at: "02-01") == "no_grant"
  })
}

test "a question may be about any time, but can't use knowledge from the future" {
  with_wording(() => {
    (first, last) = ("0000-01-01T00:00:00Z", "9999-12-31T23:59:59.999999Z")
    _ = enter("/grants", grant("ann", on: "01-10", until: last))
    _ = enter("/withdrawals", withdrawal("ann", on: first))
    expect outcome("ann", at: "9999-12-31T00:00:00Z") == "permitted"
    expect outcome("ann", at: last) == "expired"
    expect outcome("ann", at: first, known_at: first) == "no_grant"
    expect ask("ann", known_at: "03-02").text_at("code") == "in_future"
  })
}

test "a withdrawal takes effect at once, even if the clock is set back" {
  with_wording(() => {
    _ = enter("/grants", grant("ann", on: "now"))
    move_clock(-1h)
    expect outcome("ann") == "permitted"
    _ = enter("/withdrawals", withdrawal("ann", on: "now"))
    expect outcome("ann") == "withdrawn"
  })
}

// ## Recipient lists

fn list(at: Str, known_at: Str = "now", purpose: Str = "news", limit: Int = 100) -> Reply {
  question = json.object()
    .put("purpose", purpose)
    .put("channel", "email")
    .put("at", moment(at))
    .put("known_at", moment(known_at))
    .put("limit", limit)
    .finish()
  admin().post("/recipient-lists", question)
}

data Named is json.Json { customer: Text }

fn names(reply: Reply) -> Text {
  json.decode<List<Named>>(reply.json_at("recipients")).map(each => each.customer).join(" ")
}

test "a list has those whose grants will be good on the planned date" {
  with_wording(() => {
    _ = enter("/withdrawals", withdrawal("cy", on: "02-01"))
    for name in ["cy", "ann", "ann"] { _ = enter("/grants", grant(name, on: "01-10")) }
    _ = enter("/grants", grant("bo", on: "01-10", until: "04-01"))
    _ = enter("/grants", grant("di", on: "01-10", channel: "sms"))
    expect names(list("01-15")) == "ann bo cy"
    expect names(list("03-15")) == "ann bo"
    expect list("04-01").json_at("recipients") == `[{"customer":"ann","grant_id":3}]`
  })
}

test "a new purpose and a substantial change each need a fresh agreement" {
  with_wording(() => {
    for name in ["ann", "bo"] { _ = enter("/grants", grant(name, on: "01-10")) }
    _ = enter("/wordings", wording("02-01", ["news", "offers"]))
    _ = enter("/grants", grant("bo", on: "02-10", purpose: "offers", wording_id: 2))
    expect names(list("03-15", purpose: "offers")) == "bo"

    _ = enter("/wordings", wording("06-01", ["news", "offers"], is_substantial: true))
    _ = enter("/grants", grant("ann", on: "now", wording_id: 3))
    expect names(list("05-31")) == "ann bo"
    expect names(list("06-01")) == "ann"
    expect names(list("06-01", purpose: "offers")) == ""
  })
}

test "a list's later pages keep to what was known at its first" {
  with_wording(() => {
    for name in ["a", "b", "c", "e"] { _ = enter("/grants", grant(name, on: "01-10")) }
    for name in ["a", "b"] { _ = enter("/withdrawals", withdrawal(name, on: "01-20")) }
    first = list("now", limit: 2)
    expect names(first) == ""

    _ = enter("/withdrawals", withdrawal("c", on: "01-20"))
    _ = enter("/grants", grant("d", on: "01-10"))
    second = admin().post("/recipient-lists", first.json_at("next"))
    expect names(second) == "c e" and not second.contains("next")
  })
}

fn is_repeatable(earlier: Reply) -> Bool {
  list(earlier.text_at("at"), known_at: earlier.text_at("known_at")).body == earlier.body
}

test "a past list outlasts late news, a restart and a clock that's set back" {
  with_wording(() => {
    _ = enter("/grants", grant("ann", on: "01-10"))
    move_clock(2h)
    earlier = list("04-01", known_at: "2027-03-01T10:00:00Z")
    expect names(earlier) == "ann"

    kill()
    move_clock(-2h)
    start([])
    _ = enter("/grants", grant("bo", on: "01-10"))
    _ = enter("/withdrawals", withdrawal("ann", on: "01-20"))
    expect names(list("04-01")) == "bo"
    _ = enter("/wordings", wording("02-01", is_substantial: true))
    expect names(list("04-01")) == ""
    expect is_repeatable(earlier)
  })
}

fn send_late_news(index: Int) -> Reply {
  client = admin().with_header("idempotency-key", "news-{index}")
  if index == 0 {
    return client.post("/withdrawals", withdrawal("ann", on: "01-20"))
  }

  client.post("/grants", grant("bo", on: "01-10"))
}

test "whatever fails or races, a list can be repeated, and a retry records its news once" {
  set_time_limit(10m)
  with_wording(() => {
    _ = enter("/grants", grant("ann", on: "01-10"))
    replies = simulate(() => tasks.map_index(3, index => {
      if index == 1 { list("04-01") } else { send_late_news(index) }
    }))

    for index in [0, 2] {
      retry = send_late_news(index)
      expect retry.status() == 201
      if replies[index].end is :status(201) { expect retry.body == replies[index].body }
    }

    if replies[1].end is :status(200) { expect is_repeatable(replies[1]) }
    expect names(list("04-01")) == "bo"
    expect admin().get("/withdrawals?customer=ann").int_at("items.size") == 1
    expect admin().get("/grants?customer=bo").int_at("items.size") == 1
  })
}

// ## Messages

fn sent(
  customers: [Text],
  on: Str,
  campaign: Str = "spring",
  purpose: Str = "news",
  channel: Str = "email",
) -> Text {
  json.object()
    .put("campaign", campaign)
    .put("purpose", purpose)
    .put("channel", channel)
    .put("sent_at", moment(on))
    .put("customers", customers)
    .finish()
}

test "messages are recorded with or without permission, all of a report or none" {
  with_server(() => {
    expect hire(:marketer).post("/messages", sent(["ann", "bo"], on: "02-01")).int_at("count") == 2
    expect refusal("/messages", sent(["cy"], on: "03-02")) == "in_future"
    expect admin().post("/messages", sent(["cy", ""], on: "02-01")).status() == 400
    expect admin().post("/messages", sent([], on: "02-01")).status() == 400
    expect test_db.rows("select customer from message order by id") == [["ann"], ["bo"]]
  })
}

// ## The database's own rules
// These send the statements that a later route, or an operator, might.

// Runs the statements as one transaction, and returns why it was refused.
fn refusal_of(statements: [Sql]) -> Text? {
  with db.Pool = db.new_pool(), Db = test_db.of_scene() {
    db.transaction(tx => {
      for statement in statements { _ = tx.execute(db.unchecked(statement)) }
    }) catch e {
      return "{e} {e.code}"
    }
  }

  none
}

// An error has this rule by its triggers' code, and not by a name.
const must_move_clock: Str = "CLOCK"

fn breaks(rule: Str, statements: [Sql]) -> Bool {
  refusal_of(statements) is some(reason) and reason.contains(rule)
}

test "the database refuses to rewrite the past" {
  with_wording(() => {
    _ = enter("/grants", grant("ann", on: "01-10"))
    _ = enter("/withdrawals", withdrawal("ann", on: "01-20"))
    _ = enter("/messages", sent(["ann"], on: "02-01"))
    _ = enter("/wordings", wording("02-01"))

    attempts: List<(Str, Sql)> = [
      ("clock_never_goes_back", "update ledger_clock set settled_at = 'epoch'"),
      ("wording_is_final", "update wording set purposes = array['news', 'offers']"),
      ("wording_is_kept", "delete from wording where id = 2"),
      ("consent_grant_is_final", "update consent_grant set customer = 'bo'"),
      ("consent_grant_is_kept", "delete from consent_grant"),
      ("withdrawal_is_final", "update withdrawal set customer = 'bo'"),
      ("withdrawal_is_kept", "delete from withdrawal"),
      ("message_is_final", "update message set customer = 'bo'"),
      ("message_is_kept", "delete from message"),
    ]

    for (rule, statement) in attempts { expect breaks(rule, [statement]) }
  })
}

test "the database refuses to replace its clock" {
  with_server(() => {
    new_clock: Sql = "insert into ledger_clock (id, settled_at) values (1, 'epoch')"
    expect breaks("clock_is_kept", ["delete from ledger_clock", new_clock])
    expect breaks("55000", ["truncate ledger_clock", new_clock])  // db_rules' code for a truncate
  })
}

// Returns each table of facts, with an insert whose time of recording is the clock's plus `offset`.
fn inserts(offset: Duration) -> List<(Text, Sql)> {
  stamp: Sql = "(select settled_at + {offset} from ledger_clock), 1"
  [
    (
      "wording",
      """
        insert into wording (text, purposes, is_substantial, effective_at, recorded_at, recorded_by)
        values ('News?', array['news'], true, '2027-02-01Z', {stamp})
        """,
    ),
    (
      "consent_grant",
      """
        insert into consent_grant
          (customer, purpose, channel, wording_id, made_at, expires_at, recorded_at, recorded_by)
        values ('bo', 'news', 'email', 1, '2027-01-10Z', '2027-12-01Z', {stamp})
        """,
    ),
    (
      "withdrawal",
      """
        insert into withdrawal (customer, made_at, recorded_at, recorded_by)
        values ('ann', '2027-01-20Z', {stamp})
        """,
    ),
    (
      "message",
      """
        insert into message (campaign, customer, purpose, channel, sent_at, recorded_at, recorded_by)
        values ('spring', 'ann', 'news', 'email', '2027-02-01Z', {stamp})
        """,
    ),
  ]
}

test "the database takes a fact only at a time that its own transaction moved the clock on to" {
  with_wording(() => {
    _ = enter("/grants", grant("ann", on: "01-10"))
    earlier = list("04-01")

    forward: Sql = "update ledger_clock set settled_at = settled_at + {1us}"
    back: Sql = "update ledger_clock set settled_at = settled_at - {1us}"
    for (table_name, insert) in inserts(-1us) + inserts(1us) {
      expect breaks("{table_name}_is_not_backdated", [forward, insert])
    }

    for (_, insert) in inserts(0s) {
      expect breaks(must_move_clock, [insert])
      expect breaks(must_move_clock, ["update ledger_clock set settled_at = settled_at", insert])
      expect breaks(must_move_clock, [
        "update ledger_clock set moved_in = pg_current_xact_id()",
        insert,
      ])
      expect breaks(must_move_clock, [insert, forward])
      expect breaks("clock_never_goes_back", [back, forward, insert])
      expect breaks("clock_never_goes_back", [forward, back, insert])
      expect refusal_of([forward, insert]) is none
    }

    expect names(earlier) == "ann" and names(list("04-01")) == ""
    expect is_repeatable(earlier)
  })
}

test "a database from before the clock noted who moved it keeps its facts, and takes new ones" {
  old_facts: Sql = """
    with clock as (update ledger_clock set settled_at = '2027-02-01Z' returning settled_at)
    insert into withdrawal (customer, made_at, recorded_at, recorded_by)
    select 'ann', '2027-01-20Z', settled_at, 1 from clock
    """
  first_release = database.Migrations.steps[..21]
  test_db.run(main, first_release, inserts: [old_facts], () => {
    (_, unstamped) = inserts(0s)[2]
    expect breaks(must_move_clock, [unstamped])

    _ = enter("/wordings", wording("01-01"))
    _ = enter("/grants", grant("ann", on: "01-10"))
    expect outcome("ann") == "withdrawn"
  })
}

// ## Audits

data Audited is json.Json { message: Named }

// Returns the customers in each group, as "permitted | forbidden | forbidden in hindsight".
fn groups(reply: Reply) -> Text {
  ["permitted", "forbidden", "forbidden_in_hindsight"]
    .map(group => {
      json.decode<List<Audited>>(reply.json_at(group)).map(each => each.message.customer).join(" ")
    })
    .join(" | ")
}

fn audit(question: Str = `{}`) -> Reply { admin().post("/audits", question) }

test "an audit tells what staff knew from what they learned weeks later" {
  with_wording(() => {
    for name in ["ann", "bo", "cy", "di"] { _ = enter("/grants", grant(name, on: "01-10")) }
    _ = enter("/withdrawals", withdrawal("bo", on: "02-20"))
    _ = enter("/messages", sent(["ann", "bo", "cy", "di", "ed", "flo"], on: "now"))
    earlier = audit()
    expect groups(earlier) == "ann cy di | bo ed flo | "

    move_clock(24h * 21)
    _ = enter("/withdrawals", withdrawal("cy", on: "02-25"))  // Before the message.
    _ = enter("/withdrawals", withdrawal("di", on: "03-05"))  // After it.
    _ = enter("/grants", grant("ed", on: "02-25"))
    _ = enter("/grants", grant("flo", on: "03-05"))
    later = audit()
    expect groups(later) == "ann di ed | bo flo | cy"
    expect later.json_at("forbidden_in_hindsight.0.as_known_when_sent")
      == `{"outcome":"permitted","grant_id":3}`
    expect later.json_at("forbidden_in_hindsight.0.in_hindsight")
      == `{"outcome":"withdrawn","grant_id":3,"withdrawal_id":2}`
    expect later.text_at("permitted.2.as_known_when_sent.outcome") == "no_grant"

    // A message that's reported late is still judged by what was known when it was sent.
    _ = enter("/messages", sent(["cy"], on: "03-10", campaign: "late"))
    expect groups(audit(`{"campaign":"late"}`)) == " |  | cy"
    expect audit(json.object().put("known_at", earlier.text_at("known_at")).finish()).body
      == earlier.body
  })
}

test "an audit judges each of a customer's messages by its own purpose and channel" {
  with_server(() => {
    _ = enter("/wordings", wording("01-01", ["news", "offers"]))
    _ = enter("/withdrawals", withdrawal("ann", on: "01-20", purpose: none, channel: "sms"))
    _ = enter("/withdrawals", withdrawal("ann", on: "01-20", purpose: "news", channel: none))
    for (purpose, channel) in [("news", "email"), ("offers", "email"), ("offers", "sms")] {
      _ = enter("/grants", grant("ann", on: "01-10", purpose: purpose, channel: channel))
      _ = enter("/messages", sent(["ann"], on: "now", purpose: purpose, channel: channel))
    }

    found = audit()
    expect groups(found) == "ann | ann ann | " and found.int_at("permitted.0.message.id") == 2
  })
}

test "an audit can be narrowed, and its pages keep to what was known at the first" {
  with_wording(() => {
    _ = enter("/messages", sent(["c", "d"], on: "02-02", campaign: "second"))
    _ = enter("/messages", sent(["a", "b"], on: "02-01"))
    expect groups(audit(`{"customer":"b"}`)) == " | b | "
    expect groups(audit(`{"sent_from":"2027-02-02T00:00:00Z"}`)) == " | c d | "
    expect groups(audit(`{"sent_before":"2027-02-02T00:00:00Z"}`)) == " | a b | "
    expect audit(`{"after":"nonsense"}`).status() == 400

    first = audit(`{"limit":3}`)
    expect groups(first) == " | a b c | "
    _ = enter("/grants", grant("d", on: "01-10"))
    _ = enter("/messages", sent(["e"], on: "02-03"))
    second = audit(first.json_at("next"))
    expect groups(second) == " | d | " and not second.contains("next")
  })
}

test "each role may do its own work, and nobody else's" {
  with_wording(() => {
    work: List<(Text, Text, List<Role>)> = [
      ("/wordings", wording("02-01"), [:admin]),
      ("/grants", grant("ann", on: "01-10"), [:admin, :clerk]),
      ("/withdrawals", withdrawal("ann", on: "01-20"), [:admin, :clerk]),
      ("/messages", sent(["ann"], on: "02-01"), [:admin, :marketer]),
      ("/audits", `{}`, [:admin, :auditor]),
      ("/decisions", `{"customer":"ann","purpose":"news","channel":"sms"}`, copy Role.all),
      ("/recipient-lists", `{"purpose":"news","channel":"sms","at":"now"}`, copy Role.all),
    ]

    for role in Role.all {
      client = hire(role)
      for (path, body, allowed) in work {
        status = client.post(path, body).status()
        if allowed.has(role) { expect status is 200 | 201 } else { expect status == 403 }
      }
    }

    for (path, body, _) in work { expect anonymous().post(path, body).status() == 401 }
  })
}

// ## A plain model
// It has no times of recording. What was known is just the entries so far, and it replays those a
// day at a time. There are few of each value, so that entries overlap and tie.

type Day = Int where 1 <= it <= 5
type Person = ann | bo
type Topic = news | offers
type Medium = email | sms

data Yes { person: Person, topic: Topic, medium: Medium, on: Day, days: Day, form: Day }
data No { person: Person, topic: Topic?, medium: Medium?, on: Day }
data Form { on: Day, is_substantial: Bool, has_offers: Bool }
type Entry = yes(Yes) | no(No) | form(Form)
type Entries = List<Entry> where it.size <= 12

fn date(day: Int) -> Text { "02-{day.zero_pad(2)}" }

fn model_permits(entries: [Entry], person: Person, topic: Topic, at: Int) -> Bool {
  var held = List<Yes>(), oldest_good_form = 0
  for today in 1..=at {
    for entry in entries {
      if entry is :yes(yes) and yes.on == today { held.push(yes) }
      if entry is :form(form) and form.on == today and form.is_substantial {
        oldest_good_form = today
      }
    }

    for entry in entries {
      if entry is :no(no) and no.on == today {
        held.retain(
          yes => (yes.person, yes.topic, yes.medium)
            != (no.person, no.topic else yes.topic, no.medium else yes.medium)
        )
      }
    }

    held.retain(yes => today < yes.on + yes.days and yes.form >= oldest_good_form)
  }

  held.any(yes => yes.person == person and yes.topic == topic and yes.medium == :email)
}

// Enters it and returns true, unless it couldn't have happened. A form goes by its day.
fn try_to_enter(entry: Entry, earlier: [Entry]) -> Bool {
  forms = earlier.filter_map(each => if each is :form(form) { some(form) } else { none })
  match entry {
    :form(form) => {
      if forms.any(other => other.on == form.on) { return false }
      purposes: List<Text> = if form.has_offers { ["news", "offers"] } else { ["news"] }
      _ = enter("/wordings", wording(date(form.on), purposes, form.is_substantial))
    }
    :yes(yes) => {
      index = forms.find_where(form => form.on == yes.form) else return false
      if yes.on < yes.form or (yes.topic == :offers and not forms[index].has_offers) {
        return false
      }

      _ = enter(
        "/grants",
        grant(
          yes.person.name,
          date(yes.on),
          date(yes.on + yes.days),
          yes.topic.name,
          yes.medium.name,
          wording_id: index + 1,
        ),
      )
    }
    :no(no) => {
      body = json.object()
        .put("customer", no.person.name)
        .put("purpose", no.topic?.name)
        .put("channel", no.medium?.name)
        .put("made_at", moment(date(no.on)))
        .finish()
      _ = enter("/withdrawals", body)
    }
  }

  true
}

// These come first, so that the generated entries have something to end.
const opening: List<Entry> = [
  :form(Form { on: 1, is_substantial: false, has_offers: true }),
  :yes(Yes { person: :ann, topic: :news, medium: :email, on: 2, days: 4, form: 1 }),
  :yes(Yes { person: :bo, topic: :offers, medium: :email, on: 1, days: 4, form: 1 }),
]

test "lists and audits agree with the model, as known after each entry" (generated: Entries) {
  set_time_limit(10m)
  compare_with_model(generated)
}

test "the model agrees about every kind of withdrawal" {
  topic: Topic? = each(none, some(Topic.news), some(Topic.offers))
  medium: Medium? = each(none, some(Medium.email), some(Medium.sms))
  compare_with_model([:no(No { person: :ann, topic, medium, on: 3 })])
}

fn compare_with_model(later_entries: [Entry]) {
  with_server(() => {
    var entries = List<Entry>(), moments = List<Text>()
    for entry in opening + later_entries {
      if not try_to_enter(entry, entries) { continue }
      entries.push(entry)
      moments.push(ask("ann").text_at("known_at"))
    }

    for topic in Topic.all {
      for at in 1..=5 { compare_day(entries, moments, topic, at) }
    }
  })
}

// `moments` has a time just after each entry.
fn compare_day(entries: [Entry], moments: [Text], topic: Topic, at: Int) {
  for index, known_at in moments {
    permitted = Person.all.filter(person => model_permits(entries[..index + 1], person, topic, at))
    expect names(list(date(at), known_at, topic.name)) == spaced(permitted)
  }

  // Nothing had been entered by February, so staff knew of no grant.
  campaign = "{topic.name} {at}"
  _ = enter("/messages", sent(["ann", "bo"], date(at), campaign, topic.name))
  allowed = Person.all.filter(person => model_permits(entries, person, topic, at))
  refused = Person.all.filter(person => not allowed.has(person))
  found = audit(json.object().put("campaign", campaign).finish())
  expect groups(found) == "{spaced(allowed)} | {spaced(refused)} | "
}

fn spaced(people: [Person]) -> Text { people.map(person => person.name).join(" ") }
