// These tests run the real server beside an empty database, on a simulated network and clock. The
// clock starts on 2027-03-01, just after 09:00 UTC.
import json
import keys { KeyChecks }
import sql
import tasks
import server/db { Schema }
import server/scenarios { Reply, anonymous, kill, move_clock, start }
import server/test_db
import ./scenes/helpers {
  admin, all_pages, ask, audit, audit_as_of, both_lists, both_outcomes, breaks, correction,
  covered_by, enter, fake_keys, grant, groups, hire, in_2036, in_february, in_october, inserts,
  is_repeatable, just_before, letter, list, moment, must_move_clock, names, outcome, parsed,
  reclassifying, refusal, refusal_of, replace_withdrawal, replacing, sent, with_field, with_token,
  with_wording, withdrawal, wording,
}

with scenarios
with Keys, KeyChecks = fake_keys()

pub fn with_server(scene: fn()) { test_db.run(main, database.Migrations.steps, scene) }

// ## The database's own rules
// These send the statements that a later route, or an operator, might.

// The tests below cover each of these, so they fail for a new table until it has the same rules.
fn tables_of_facts() -> List<Text> {
  test_db.rows("""
    select table_name::text from information_schema.columns
    where table_schema = current_schema() and column_name = 'recorded_at'
    """)
    .filter_map(row => row[0])
}

test "the database refuses to rewrite the past" {
  with_wording(() => {
    _ = enter("/grants", grant("ann", on: "01-10"))
    _ = enter("/withdrawals", withdrawal("ann", on: "01-20"))
    _ = enter("/messages", sent(["ann"], on: "02-01"))
    _ = enter("/wordings", wording("02-01"))
    _ = enter("/corrections", correction("grant", [1]))

    // No strike refers to this correction, so only its own rule keeps it.
    (_, unused) = inserts(0s)[4]
    expect refusal_of(["update ledger_clock set settled_at = settled_at + {1us}", unused]) is none

    attempts: List<(Str, Sql)> = [
      ("clock_never_goes_back", "update ledger_clock set settled_at = 'epoch'"),
      ("wording_is_final", "update wording set purposes = array['news', 'offers']"),
      ("wording_is_kept", "delete from wording where id = 2"),
      ("consent_grant_is_final", "update consent_grant set customer = 'bo'"),
      ("consent_grant_is_kept", "delete from consent_grant"),
      ("withdrawal_is_final", "update withdrawal set customer = 'bo'"),
      ("withdrawal_is_kept", "delete from withdrawal"),
      ("message_is_final", "update message set customer = 'bo'"),
      ("message_is_kept", "delete from message"),
      ("correction_is_final", "update correction set reason = 'none'"),
      ("correction_is_kept", "delete from correction where id = 2"),
      ("strike_is_final", "update strike set entry_id = 2"),
      ("strike_is_kept", "delete from strike"),
    ]

    for (rule, statement) in attempts { expect breaks(rule, [statement]) }
    for name in tables_of_facts() {
      for rule in ["{name}_is_final", "{name}_is_kept"] {
        expect attempts.any(((tried, _)) => tried == rule)
      }
    }
  })
}

test "the database refuses to replace its clock" {
  with_server(() => {
    new_clock: Sql = "insert into ledger_clock (id, settled_at) values (1, 'epoch')"
    expect breaks("clock_is_kept", ["delete from ledger_clock", new_clock])
    expect breaks("55000", ["truncate ledger_clock", new_clock])  // db_rules' code for a truncate
  })
}

test "the database takes a fact only at a time that its own transaction moved the clock on to" {
  with_wording(() => {
    _ = enter("/grants", grant("ann", on: "01-10"))
    _ = enter("/grants", grant("cy", on: "01-10"))
    _ = enter("/corrections", correction("grant", [2]))
    earlier = list("04-01")
    expect inserts(0s).map(((name, _)) => name).sorted() == tables_of_facts().sorted()

    forward: Sql = "update ledger_clock set settled_at = settled_at + {1us}"
    back: Sql = "update ledger_clock set settled_at = settled_at - {1us}"
    for (table_name, insert) in inserts(-1us) + inserts(1us) {
      expect breaks("{table_name}_is_not_backdated", [forward, insert])
    }

    for (_, insert) in inserts(0s) {
      expect breaks(must_move_clock, [insert])
      expect breaks(must_move_clock, ["update ledger_clock set settled_at = settled_at", insert])
      expect breaks(must_move_clock, [
        "update ledger_clock set moved_in = pg_current_xact_id()",
        insert,
      ])
      expect breaks(must_move_clock, [insert, forward])
      expect breaks("clock_never_goes_back", [back, forward, insert])
      expect breaks("clock_never_goes_back", [forward, back, insert])
      expect refusal_of([forward, insert]) is none
    }

    expect names(earlier) == "ann" and names(list("04-01")) == ""
    expect is_repeatable(earlier)
  })
}

test "a database from before the clock noted who moved it keeps its facts, and takes new ones" {
  old_facts: Sql = """
    with clock as (update ledger_clock set settled_at = '2027-02-01Z' returning settled_at)
    insert into withdrawal (customer, made_at, recorded_at, recorded_by)
    select 'ann', '2027-01-20Z', settled_at, 1 from clock
    """
  first_release = database.Migrations.steps[..21]
  test_db.run(main, first_release, inserts: [old_facts], () => {
    (_, unstamped) = inserts(0s)[2]
    expect breaks(must_move_clock, [unstamped])

    _ = enter("/wordings", wording("01-01"))
    _ = enter("/grants", grant("ann", on: "01-10"))
    expect outcome("ann") == "withdrawn"
  })
}

test "a token that an older build stored for the first admin ends, and no other does" {
  old_tokens: Sql = """
    with first as (update account set token_hash = sha256('first'))
    insert into account (name, role, token_hash) values ('second', 'admin', sha256('second'))
    """
  second_release = database.Migrations.steps[..27]
  test_db.run(main, second_release, inserts: [old_tokens], () => {
    expect with_token("first", "first").get("/accounts").status() == 401
    expect with_token("second", "second").get("/accounts").status() == 200

    // An error has a check by Postgres's code for one, and not by its name.
    expect breaks("23514", ["update account set token_hash = sha256('again') where id = 1"])
  })
}

// ## Corrections

test "once a grant is struck out, a decision falls back on the rest, and it's still listed" {
  with_wording(granted_by: ["hal"], () => {
    _ = enter("/withdrawals", withdrawal("hal", on: "2026-05-01T00:00:00Z"))
    _ = enter("/grants", grant("hal", on: "2026-07-01T00:00:00Z", until: in_2036))
    entered = admin().get("/grants/2").body
    expect ask("hal").json_at("decision") == `{"outcome":"permitted","grant_id":2}`

    corrected = enter("/corrections", correction("grant", [2]))
    expect ask("hal", known_at: corrected).json_at("decision")
      == `{"outcome":"withdrawn","grant_id":1,"withdrawal_id":1}`
    expect outcome("hal", known_at: just_before(corrected)) == "permitted"
    expect covered_by(withdrawal("hal", on: "now")) == 1

    (first, second) = (admin().get("/grants/1"), admin().get("/grants/2"))
    expect not first.contains("correction_id")
    expect second.body == entered.trim_suffix("}") + `,"correction_id":1}`
    expect admin().get("/grants?customer=hal").json_at("items") == "[{first.body},{second.body}]"
  })
}

test "a correction of several grants changes later lists, and no page of an earlier one" {
  with_wording(granted_by: ["a", "b", "b", "c", "d"], () => {
    earlier = list("now", limit: 2)
    _ = enter("/corrections", correction("grant", [5, 1, 3]))
    expect list("now").json_at("recipients")
      == `[{"customer":"b","grant_id":2},{"customer":"c","grant_id":4}]`
    expect list(earlier.text_at("at"), earlier.text_at("known_at"), limit: 2).body == earlier.body
    expect names(admin().post("/recipient-lists", earlier.json_at("next"))) == "c d"
  })
}

test "a grant is struck out once, an unknown id is refused first, and the fact can be re-entered" {
  with_wording(granted_by: ["ann", "bo"], () => {
    _ = enter("/corrections", correction("grant", [1]))
    again = admin().post("/corrections", correction("grant", [2, 1]))
    expect again.status() == 409 and again.text_at("code") == "already_corrected"
    for unknown in [3, 0, Int.min_value(), Int.max_value()] {
      expect refusal("/corrections", correction("grant", [1, 2, unknown])) == "unknown_entry"
    }

    expect names(list("now")) == "bo"
    _ = enter("/grants", grant("ann", in_february, in_2036))
    expect names(list("now")) == "ann bo"
  })
}

test "a correction's ids and reason are taken at their limits, and refused just past them" {
  with_wording(granted_by: ["ann"], () => {
    expect refusal("/corrections", correction("grant", List.filled_by(1000, n => n)))
      == "unknown_entry"
    malformed = [
      correction("grant", List.filled_by(1001, n => n)),
      correction("grant", [9], reason: "é".repeat(2001)),
      correction("grant", [9], reason: "a\0b"),
      correction("account", [1]),
    ]

    for body in malformed { expect admin().post("/corrections", body).status() == 400 }
    _ = enter("/corrections", correction("grant", [1], reason: "é".repeat(2000)))
  })
}

test "any staff can read corrections back, in order of entry and in pages" {
  with_wording(granted_by: ["ann", "bo", "cy"], () => {
    receipt = hire(:clerk).post("/corrections", correction("grant", [3, 2], reason: "form 7"))
    _ = enter("/corrections", correction("grant", [1]))
    recorded_at = receipt.json_at("recorded_at")
    expect receipt.body == `{"id":1,"recorded_at":` + recorded_at + "}"

    for role in Role.all {
      client = hire(role)
      shown = client.get("/corrections/1").body
      expect shown
        == `{"id":1,"kind":"grant","ids":[2,3],"reason":"form 7","recorded_at":`
          + recorded_at
          + `,"recorded_by":2}`

      first = client.get("/corrections?limit=1")
      second = client.get("/corrections?after={first.text_at("next")}")
      expect first.json_at("items") == "[{shown}]"
      expect second.json_at("items") == "[{client.get("/corrections/2").body}]"
    }

    expect admin().get("/corrections/3").status() == 404
    expect anonymous().get(each("/corrections", "/corrections/1")).status() == 401
  })
}

test "a customer's entries come in pages, and only a struck-out one has its correction's id" {
  with_wording(() => {
    for name in ["gus", "hal", "gus", "gus"] {
      _ = enter("/grants", grant(name, in_february, in_2036))
      _ = enter("/withdrawals", withdrawal(name, on: "now"))
    }

    for kind in ["grant", "withdrawal"] { _ = enter("/corrections", correction(kind, [3])) }
    for (path, correction_id) in [("/grants", 1), ("/withdrawals", 2)] {
      first = admin().get("{path}?customer=gus&limit=2")
      expect first.int_at("items.size") == 2
      expect first.int_at("items.0.id") == 1 and first.int_at("items.1.id") == 3
      expect not first.json_at("items.0").contains("correction_id")
      expect first.int_at("items.1.correction_id") == correction_id

      second = admin().get("{path}?customer=gus&limit=2&after={first.text_at("next")}")
      expect second.int_at("items.size") == 1 and second.int_at("items.0.id") == 4
      expect not second.contains("correction_id") and not second.contains("next")
    }
  })
}

test "an admin strikes out somebody else's withdrawal, and a retry gets the first reply" {
  with_wording(granted_by: ["bo"], () => {
    _ = enter("/withdrawals", withdrawal("bo", on: "2026-06-01T00:00:00Z"))
    _ = enter("/messages", sent(["bo"], on: "now"))
    entered = admin().get("/withdrawals/1").body
    expect groups(audit()) == " | bo | "

    body = correction("withdrawal", [1])
    expect hire(:clerk).post("/corrections", body).status() == 403
    client = admin().with_header("idempotency-key", "k")
    first = client.post("/corrections", body)
    expect first.status() == 201
    expect ask("bo").json_at("decision") == `{"outcome":"permitted","grant_id":1}`
    expect groups(audit()) == "bo |  | "
    expect audit().text_at("permitted.0.as_known_when_sent.outcome") == "withdrawn"
    expect groups(audit_as_of(just_before(first.text_at("recorded_at")))) == " | bo | "

    (again, unkeyed) = (client.post("/corrections", body), admin().post("/corrections", body))
    expect again.status() == 201 and again.body == first.body
    expect unkeyed.status() == 409 and unkeyed.text_at("code") == "already_corrected"

    shown = admin().get("/withdrawals/1").body
    expect shown == entered.trim_suffix("}") + `,"correction_id":1}`
    expect admin().get("/withdrawals?customer=bo").json_at("items") == "[{shown}]"
  })
}

test "a grant for the wrong customer is replaced, and staff aren't blamed for having trusted it" {
  with_wording(granted_by: ["ann"], () => {
    expect names(list("now")) == "ann"
    _ = enter("/messages", sent(["ann"], on: "now"))
    body = replacing("grant", 1, grant("anne", in_february, in_2036))
    reply = hire(:clerk).post("/corrections", body)
    expect reply.status() == 201
    corrected = reply.text_at("recorded_at")
    expect reply.json_at("replacement")
      == json.object().put("id", 2).put("recorded_at", corrected).finish()

    expect list("now").json_at("recipients") == `[{"customer":"anne","grant_id":2}]`
    expect names(list("now", known_at: corrected)) == "anne"
    expect list("now", known_at: just_before(corrected)).json_at("recipients")
      == `[{"customer":"ann","grant_id":1}]`
    for at in ["now", "2026-06-01T00:00:00Z"] {
      expect ask("ann", at).json_at("decision") == `{"outcome":"no_grant"}`
    }

    _ = enter("/messages", sent(["ann"], on: "now"))
    found = audit()
    expect groups(found) == " | ann | ann" and found.int_at("forbidden.0.message.id") == 2
    expect found.text_at("forbidden_in_hindsight.0.as_known_when_sent.outcome") == "permitted"
    expect found.text_at("forbidden_in_hindsight.0.in_hindsight.outcome") == "no_grant"

    expect admin().get("/grants/1").int_at("correction_id") == 1
    expect admin().get("/corrections/1").int_at("replacement_id") == 2
    added = admin().get("/grants/2")
    expect added.text_at("recorded_at") == corrected and added.int_at("recorded_by") == 2
    expect not added.contains("correction_id")
    expect covered_by(withdrawal("ann", on: "now")) == 0
  })
}

test "a replacement gets its own route's refusal, after a bad id unless it's malformed" {
  with_wording(granted_by: ["ann", "bo"], () => {
    for name in ["cy", "di"] { _ = enter("/withdrawals", withdrawal(name, on: "01-20")) }
    for kind in ["grant", "withdrawal"] { _ = enter("/corrections", correction(kind, [2])) }
    refused: List<(Str, Text, Int)> = [
      ("grant", grant("ann", on: "01-10", wording_id: 9), 422),
      ("grant", grant("ann", on: "01-10", purpose: "offers"), 422),
      ("grant", grant("ann", on: "2025-01-01T00:00:00Z"), 422),
      ("grant", grant("ann", on: "03-02"), 422),
      ("grant", grant("ann ", on: "01-10"), 400),
      ("grant", with_field(grant("ann", on: "01-10"), "color", "1"), 400),
      ("grant", withdrawal("ann", on: "01-20"), 400),
      ("withdrawal", withdrawal("ann", on: "01-20", purpose: "nwes"), 422),
      ("withdrawal", letter("ann", on: "2027-03-03"), 422),
      ("withdrawal", `{"customer":"ann","made_on":"2026-12-01"}`, 400),
      ("withdrawal", `{"customer":"ann"}`, 400),
      ("withdrawal", grant("ann", on: "01-10"), 400),
    ]

    for (kind, body, status) in refused {
      replies = [1, 2, 3].map(id => admin().post("/corrections", replacing(kind, id, body)))
      if status == 400 {
        expect replies.all(reply => reply.status() == 400)
      } else {
        expect replies.map(reply => reply.status()) == [422, 409, 422]
        expect replies.map(reply => reply.text_at("code"))
          == [refusal("/{kind}s", body), "already_corrected", "unknown_entry"]
      }
    }

    expect test_db.rows("""
      select (select count(*) from consent_grant), (select count(*) from withdrawal),
        (select count(*) from correction), (select count(*) from strike)
      """)
      == [["2", "2", "2", "2"]]
  })
}

test "of two corrections of a grant at once, only one is saved, with its replacement" {
  with_wording(granted_by: ["kim"], () => {
    clerks = [hire(:clerk), hire(:clerk)]
    body = replacing("grant", 1, grant("kim", in_february, in_2036))
    replies = tasks
      .map_index(2, index => clerks[index].post("/corrections", body))
      .sorted_by(reply => reply.status())
    expect replies.map(reply => reply.status()) == [201, 409]
    expect replies[1].text_at("code") == "already_corrected"
    expect admin().get("/grants?customer=kim").int_at("items.size") == 2
    expect outcome("kim") == "permitted"
    expect ask("kim").int_at("decision.grant_id") == replies[0].int_at("replacement.id")
  })
}

test "a report that was entered twice is struck out, and its messages stay in the audit" {
  with_wording(granted_by: ["flo"], () => {
    for _ in 0..2 { _ = enter("/messages", sent(["flo", "gus"], on: "now")) }
    earlier = audit()
    expect groups(earlier) == "flo flo | gus gus | "

    body = correction("message", [3, 4])
    expect hire(:marketer).post("/corrections", body).status() == 403
    corrected = enter("/corrections", body)
    later = audit_as_of(corrected)
    expect groups(later) == "flo | gus | " and later.int_at("struck_out.size") == 2
    for index, group in ["permitted", "forbidden"] {
      expect later.json_at("{group}.0") == earlier.json_at("{group}.0")
      (struck, was) = ("struck_out.{index}", "{group}.1")
      expect later.json_at("{struck}.message")
        == with_field(earlier.json_at("{was}.message"), "correction_id", "1")
      for part in ["as_known_when_sent", "in_hindsight"] {
        expect later.json_at("{struck}.{part}") == earlier.json_at("{was}.{part}")
      }
    }

    pages = all_pages("/audits", audit(`{"limit":1}`))
    expect pages.map(groups) == ["flo |  | ", " | gus | ", " |  | ", " |  | "]
    expect pages.map(page => page.json_at("struck_out"))
      == ["[]", "[]", "[{later.json_at("struck_out.0")}]", "[{later.json_at("struck_out.1")}]"]

    before = audit_as_of(just_before(corrected))
    for group in ["permitted", "forbidden"] {
      expect before.json_at(group) == earlier.json_at(group)
    }

    expect before.json_at("struck_out") == "[]" and not before.contains("correction_id")
    expect admin().post("/corrections", correction("message", [1, 4])).status() == 409
    expect refusal("/corrections", correction("message", [5])) == "unknown_entry"
  })
}

test "a correction reaches no entry of another kind that has the same id" {
  kind = each("grant", "withdrawal", "message", "wording")
  with_wording(granted_by: ["ann"], () => {
    _ = enter("/withdrawals", withdrawal("ann", on: "01-20"))
    _ = enter("/messages", sent(["ann"], on: "now"))
    body = if kind == "wording" { reclassifying(1, true) } else { correction(kind, [1]) }
    _ = enter("/corrections", body)
    expect admin().get("/wordings/1").contains("correction_id") == (kind == "wording")
    expect admin().get("/grants/1").contains("correction_id") == (kind == "grant")
    expect admin().get("/withdrawals/1").contains("correction_id") == (kind == "withdrawal")
    expect audit().contains("correction_id") == (kind == "message")
    expect outcome("ann") == match kind {
      "grant" => "no_grant"
      "withdrawal" => "permitted"
      else => "withdrawn"
    }

    expect covered_by(withdrawal("ann", on: "now")) == if kind == "grant" { 0 } else { 1 }
  })
}

test "a wording's latest correction stands, and each earlier list stays as it was" {
  with_wording(granted_by: ["di"], () => {
    _ = enter("/wordings", wording("2026-09-01T00:00:00Z", is_substantial: true))
    _ = enter("/grants", grant("ed", "2026-10-01T00:00:00Z", in_2036, wording_id: 2))
    entered = admin().get("/wordings/2").body
    first = list("now")
    expect names(first) == "ed"
    expect admin().post("/corrections", reclassifying(2, true)).status() == 409
    expect refusal("/corrections", reclassifying(3, true)) == "unknown_entry"

    corrected = enter("/corrections", reclassifying(2, is_substantial: false))
    expect admin().get("/wordings/2").body
      == with_field(entered.replace("true", "false"), "correction_id", "1")
    expect admin().get("/corrections/1").json_at("is_substantial") == "false"
    second = list("now", known_at: corrected)
    expect names(second) == "di ed" and names(list("now", just_before(corrected))) == "ed"
    _ = enter("/messages", sent(["di"], on: "now"))
    again = admin().post("/corrections", reclassifying(2, is_substantial: false))
    expect again.status() == 409 and again.text_at("code") == "already_corrected"

    _ = enter("/corrections", reclassifying(2, is_substantial: true))
    expect admin().get("/wordings").json_at("items.1") == with_field(entered, "correction_id", "2")
    third = list("now")
    expect names(third) == "ed"
    expect ask("di").json_at("decision")
      == `{"outcome":"wording_changed","grant_id":1,"new_wording_id":2}`
    expect groups(audit()) == " |  | di"
    expect [first, second, third].all(is_repeatable)

    // A corrected wording still takes a grant from before its correction.
    _ = enter("/grants", grant("di", "2026-10-01T00:00:00Z", in_2036, wording_id: 2))
    expect names(list("now")) == "di ed"
  })
}

test "a refused correction saves nothing" {
  with_wording(granted_by: ["ivy", "jo"], () => {
    expect refusal("/corrections", correction("grant", [1, 99])) == "unknown_entry"
    too_short = grant("ivy", in_february, until: "2026-01-15T00:00:00Z")
    expect refusal("/corrections", replacing("grant", 1, too_short)) == "expires_too_soon"

    good = grant("ivy", in_february, in_2036)
    malformed = [
      correction("grant", [1], reason: " \n"),
      correction("grant", []),
      correction("grant", [1, 1]),
      with_field(correction("grant", [1, 2]), "replacement", good),
      with_field(correction("grant", [1]), "is_substantial", "true"),
      correction("wording", [1]),
      with_field(reclassifying(1, is_substantial: true), "replacement", good),
      with_field(correction("wording", [1, 2]), "is_substantial", "true"),
      with_field(correction("withdrawal", [1, 2]), "replacement", withdrawal("ivy", on: "now")),
      with_field(correction("withdrawal", [1]), "is_substantial", "false"),
      with_field(correction("message", [1]), "is_substantial", "null"),
      replacing("message", 1, sent(["ivy"], on: "now")),
      `{"ids":[1],"reason":"no kind"}`,
      `{"kind":"grant","ids":[1]}`,
    ]

    for body in malformed { expect admin().post("/corrections", body).status() == 400 }
    expect admin().get("/corrections").json_at("items") == "[]"
    expect list("now").json_at("recipients")
      == `[{"customer":"ivy","grant_id":1},{"customer":"jo","grant_id":2}]`

    // The kind needn't be the first field.
    _ = enter("/corrections", `{"reason":"typo","ids":[1],"kind":"grant"}`)
  })
}

test "a clerk's 403 comes after a malformed field, but before a replacement's missing date" {
  with_wording(() => {
    clerk = hire(:clerk)
    refused: List<(Text, Int, Int)> = [
      (correction("withdrawal", [99]), 403, 422),
      (correction("withdrawal", [99], reason: " "), 400, 400),
      (replacing("withdrawal", 99, `{"customer":"ann"}`), 403, 400),
    ]

    for (body, for_clerk, for_admin) in refused {
      expect clerk.post("/corrections", body).status() == for_clerk
      expect admin().post("/corrections", body).status() == for_admin
    }

    expect admin().get("/corrections").json_at("items") == "[]"
  })
}

fn send_replacement() -> Reply {
  admin()
    .with_header("idempotency-key", "fix")
    .post("/corrections", replacing("grant", 1, grant("anne", in_february, in_2036)))
}

test "whatever fails or races, a correction counts all at once, and a retry saves it once" {
  set_time_limit(10m)
  with_wording(granted_by: ["ann"], () => {
    (first, listed) = simulate(() => tasks.all(() => send_replacement(), () => list("04-01")))
    expect names(list("04-01")) is "ann" | "anne"

    retry = send_replacement()
    expect retry.status() == 201
    if first.end is :status(201) { expect retry.body == first.body }
    if listed.end is :status(200) {
      is_known = parsed(retry.text_at("recorded_at")) <= parsed(listed.text_at("known_at"))
      expect names(listed) == if is_known { "anne" } else { "ann" }
      expect is_repeatable(listed)
    }

    expect names(list("04-01")) == "anne"
    expect admin().get("/grants?customer=anne").int_at("items.size") == 1
    expect admin().get("/corrections").int_at("items.size") == 1
  })
}

test "a database from before corrections keeps its facts, and they can be corrected" {
  old_facts: Sql = """
    with clock as (update ledger_clock set settled_at = '2027-02-01Z' returning settled_at),
      first as (
        insert into wording (text, purposes, is_substantial, effective_at, recorded_at, recorded_by)
        select 'News?', array['news'], false, '2027-01-01Z', settled_at, 1 from clock returning *)
    insert into consent_grant
      (customer, purpose, channel, wording_id, made_at, expires_at, recorded_at, recorded_by)
    select 'ann', 'news', 'email', id, '2027-01-10Z', '2027-12-01Z', recorded_at, 1 from first
    """
  third_release = database.Migrations.steps[..28]
  test_db.run(main, third_release, inserts: [old_facts], () => {
    expect outcome("ann") == "permitted"
    _ = enter("/corrections", correction("grant", [1]))
    expect outcome("ann") == "no_grant" and outcome("ann", known_at: "02-01") == "permitted"
  })
}

// ## Correcting a letter

fn clock_moved_to(at: Moment) -> Sql {
  "clock as (update ledger_clock set settled_at = {at} returning settled_at)"
}

test "a letter that an older build moved keeps its date, until it's replaced once more" {
  at = List.filled_by(5, hour => parsed("2027-02-10T00:00:00Z") + 1h * (10 + hour))
  clock = at.map(clock_moved_to)
  old_facts: List<Sql> = [
    """
      with {clock[0]}, first as (
        insert into wording (text, purposes, is_substantial, effective_at, recorded_at, recorded_by)
        select 'News?', array['news'], false, '2026-01-01Z', settled_at, 1 from clock returning *)
      insert into consent_grant
        (customer, purpose, channel, wording_id, made_at, expires_at, recorded_at, recorded_by)
      select 'ann', 'news', 'email', id, '2026-02-01T10:00Z', '2036-01-01Z', recorded_at, 1 from first
      """,
    """
      with {clock[1]}
      insert into withdrawal (customer, channel, made_at, recorded_at, recorded_by)
      select 'ann', 'email', settled_at, settled_at, 1 from clock
      """,
    """
      with {clock[2]}
      insert into message (campaign, customer, purpose, channel, sent_at, recorded_at, recorded_by)
      select 'spring', 'ann', 'news', 'email', settled_at, settled_at, 1 from clock
      """,
    """
      with {clock[3]}
      insert into consent_grant
        (customer, purpose, channel, wording_id, made_at, expires_at, recorded_at, recorded_by)
      select 'ann', 'news', 'email', 1, settled_at, '2036-01-01Z', settled_at, 1 from clock
      """,
    """
      with {clock[4]},
        added as (
          insert into withdrawal (customer, made_at, recorded_at, recorded_by)
          select 'ann', settled_at, settled_at, 1 from clock returning *),
        corrected as (
          insert into correction (kind, ids, reason, replacement_id, recorded_at, recorded_by)
          select 'withdrawal', array[1], 'all channels', id, recorded_at, 1 from added returning *)
      insert into strike (kind, entry_id, customer, correction_id, recorded_at)
      select 'withdrawal', 1, 'ann', id, recorded_at from corrected
      """,
  ]

  fifth_release = database.Migrations.steps[..36]
  test_db.run(main, fifth_release, inserts: old_facts, () => {
    expect parsed(admin().get("/withdrawals/2").text_at("made_at")) == at[4]
    earlier = list("now")
    expect names(earlier) == "" and groups(audit()) == "ann |  | "

    shown = replace_withdrawal(2, letter("ann", "2027-02-10"), grants_covered: 1)
    expect parsed(shown.text_at("made_at")) == at[1]
    expect names(list("now")) == "ann" and groups(audit()) == " | ann | "
    expect is_repeatable(earlier)
  })
}

// ## Which grants a substantial change ends

// Starts on a database from when a substantial change ended every grant. Gus has both grants, and
// wording 2 is a substantial change for offers. The old build has answered for `known_at`s up to
// `last_answered`.
fn with_old_database(last_answered: Str, more: [Sql] = [], scene: fn()) {
  old_facts: Sql = """
    with clock as (update ledger_clock set settled_at = '2027-02-01Z' returning settled_at),
      added as (
        insert into wording (text, purposes, is_substantial, effective_at, recorded_at, recorded_by)
        select 'May we?', purposes, is_substantial, effective_at::timestamptz, settled_at, 1
        from clock, (values
          (array['news', 'offers'], false, '2026-01-01Z'), (array['offers'], true, '2026-09-01Z')
          ) as given (purposes, is_substantial, effective_at)
        returning *)
    insert into consent_grant
      (customer, purpose, channel, wording_id, made_at, expires_at, recorded_at, recorded_by)
    select 'gus', unnest(purposes), 'email', id, '2026-02-01T10:00Z', '2036-01-01Z', recorded_at, 1
    from added where id = 1
    """
  answered: Sql = "update ledger_clock set settled_at = {parsed(moment(last_answered))}"
  fourth_release = database.Migrations.steps[..35]
  test_db.run(main, fourth_release, inserts: [old_facts] + more + [answered], scene)
}

test "an upgrade brings back the customers whom a change for another purpose had cut off" {
  with_old_database(last_answered: "02-01", () => {
    expect list("now").json_at("recipients") == `[{"customer":"gus","grant_id":1}]`
    expect both_lists() == "gus | "
    expect both_outcomes("gus", at: in_october) == "permitted | wording_changed 2"
  })
}

test "an upgrade changes no earlier answer, even if the clock has been set back" {
  last_answered: Str = each("02-20", "03-20")
  with_old_database(last_answered, () => {
    first = list("now")
    expect names(first) == "gus"
    expect names(list("now", known_at: last_answered)) == ""
    expect both_outcomes("gus", known_at: last_answered) == "wording_changed 2 | wording_changed 2"

    // Nor does a restart, or a correction of the old wording, move the upgrade.
    kill()
    start([])
    _ = enter("/corrections", reclassifying(2, is_substantial: false))
    _ = enter("/corrections", reclassifying(2, is_substantial: true))
    expect both_lists() == "gus | " and is_repeatable(first)
    expect names(list("now", known_at: last_answered)) == ""
  })
}

test "an upgrade keeps what staff knew of a wording that had been corrected" {
  corrected: Sql = """
    with clock as (update ledger_clock set settled_at = settled_at + {24h} returning settled_at)
    insert into correction (kind, ids, reason, is_substantial, recorded_at, recorded_by)
    select 'wording', array[2], 'a mistake',
      (select count(*) = 1 from correction), settled_at, 1 from clock
    """
  with_old_database(last_answered: "02-20", more: [corrected, corrected], () => {
    expect both_outcomes("gus", known_at: "02-02") == "permitted | permitted"
    expect both_outcomes("gus", known_at: "02-03") == "wording_changed 2 | wording_changed 2"
    expect both_outcomes("gus") == "permitted | wording_changed 2"
  })
}

test "a message from before an upgrade is judged by the new rule, beside what staff were told" {
  message: Sql = """
    with clock as (update ledger_clock set settled_at = '2027-02-10Z' returning settled_at)
    insert into message (campaign, customer, purpose, channel, sent_at, recorded_at, recorded_by)
    select 'spring', 'gus', 'news', 'email', settled_at, settled_at, 1 from clock
    """
  with_old_database(last_answered: "02-20", more: [message], () => {
    expect groups(audit_as_of(moment("02-20"))) == " | gus | "
    found = audit()
    expect groups(found) == "gus |  | "
    expect found.text_at("permitted.0.as_known_when_sent.outcome") == "wording_changed"
  })
}

// ## A plain model
// It has no times of recording. What was known is just the entries so far, and it replays those a
// day at a time. A correction rewrites those entries, as if they had been right from the start.
// There are few of each value, so that entries overlap and tie.
//
// The scene starts on day 0. Things happen, and messages are sent, as a day begins. Staff make
// their entries later in the day. A withdrawal that's dated by its day comes after that day's
// messages.

type Day = Int where 1 <= it <= 5
type OfficeDay = Int where 0 <= it <= 6
type Person = ann | bo
type Topic = news | offers
type Medium = email | sms

// A form goes by the day that it takes effect. With no topic, it names both.
data Yes { person: Person, topic: Topic, medium: Medium, on: Day, days: Day, form: Day }
data No { person: Person, topic: Topic?, medium: Medium?, on: Day, is_by_day: Bool = false }
data Form { on: Day, is_substantial: Bool, topic: Topic? }
type News = yes(Yes) | no(No) | form(Form)

data Letter { news: News, arrives: OfficeDay }
type Letters = List<Letter> where it.size <= 12

// A fix picks one of the entries or messages so far, counting around. `undo` strikes an entry out,
// or reverses whether a form is substantial.
type Pick = Int where 0 <= it <= 39
type Mend = undo | replace_yes(Yes) | replace_no(No) | unsend
data Fix { mend: Mend, pick: Pick, arrives: OfficeDay }
type Fixes = List<Fix> where it.size <= 6

data Entry { news: News, day: Int, id: Int }

// What staff believed at some moment.
data Belief { known_at: Text, entries: List<Entry>, unsent: List<Int> }

data Mailing { topic: Topic, medium: Medium, on: Int }

fn date(day: Int) -> Text { "03-{(day + 1).zero_pad(2)}" }

// Only a form can be entered ahead of its day.
fn Letter.day_entered(self) -> Int {
  match @news {
    :yes(yes) => max(@arrives, yes.on)
    :no(no) => max(@arrives, no.on)
    :form(_) => @arrives
  }
}

fn Fix.day_entered(self) -> Int {
  match @mend {
    :replace_yes(yes) => max(@arrives, yes.on)
    :replace_no(no) => max(@arrives, no.on)
    :undo | :unsend => @arrives
  }
}

// Returns the id of the newest grant that the person holds for the mailing.
fn model_grant(entries: [Entry], person: Person, mailing: Mailing) -> Int? {
  var held = List<(Int, Yes)>(), oldest_good_form = 0
  for today in 1..=mailing.on {
    for entry in entries {
      if entry.news is :yes(yes) and yes.on == today { held.push((entry.id, yes)) }
      if entry.news is :form(form) and form.on == today and form.is_substantial {
        if form.names(mailing.topic) { oldest_good_form = today }
      }
    }

    for entry in entries {
      if entry.news is :no(no) and no.on == today and not (no.is_by_day and today == mailing.on) {
        held.retain(((_, yes)) => not no.is_about(yes))
      }
    }

    held.retain(((_, yes)) => today < yes.on + yes.days and yes.form >= oldest_good_form)
  }

  (id, _) = try held.last_where(
    ((_, yes)) => (yes.person, yes.topic, yes.medium) == (person, mailing.topic, mailing.medium)
      and yes.form <= mailing.on
  )
  id
}

// Counts the grants so far that a withdrawal covers, whatever has become of them.
fn model_covered(earlier: [Entry], no: No) -> Int {
  earlier.count(entry => entry.news is :yes(yes) and no.is_about(yes) and yes.on <= no.on)
}

fn No.is_about(self, yes: Yes) -> Bool {
  (yes.person, yes.topic, yes.medium) == (@person, @topic else yes.topic, @medium else yes.medium)
}

fn Form.names(self, topic: Topic) -> Bool { topic == (@topic else topic) }

fn find_form(entries: [Entry], on: Int) -> (Entry, Form)? {
  for entry in entries {
    if entry.news is :form(form) and form.on == on { return (entry, form) }
  }

  none
}

fn could_have_happened(news: News, earlier: [Entry]) -> Bool {
  match news {
    :form(form) => find_form(earlier, form.on) is none
    :no(_) => true
    :yes(yes) => find_form(earlier, yes.form) is some((entry, form))
      and (form.on <= yes.on or entry.day < yes.on)
      and form.names(yes.topic)
  }
}

// Returns the route that takes the news, and its body.
fn as_request(news: News, earlier: [Entry]) -> (Text, Text) {
  match news {
    :form(form) => {
      purposes: List<Text> = if form.topic is some(topic) {
        [topic.name]
      } else {
        ["news", "offers"]
      }

      ("/wordings", wording(date(form.on), purposes, form.is_substantial))
    }
    :yes(yes) => {
      wording_id = if find_form(earlier, yes.form) is some((entry, _)) { entry.id } else { 0 }
      (on, until) = (date(yes.on), date(yes.on + yes.days))
      body = grant(yes.person.name, on, until, yes.topic.name, yes.medium.name, wording_id)
      ("/grants", body)
    }
    :no(no) => {
      body = json.object()
        .put("customer", no.person.name)
        .put("purpose", no.topic?.name)
        .put("channel", no.medium?.name)
      dated = if no.is_by_day {
        body.put("made_on", "2027-{date(no.on)}").put("utc_offset", "Z")
      } else {
        body.put("made_at", moment(date(no.on)))
      }

      ("/withdrawals", dated.finish())
    }
  }
}

fn News.kind(self) -> Str {
  match self {
    :yes(_) => "grant"
    :no(_) => "withdrawal"
    :form(_) => "wording"
  }
}

// Enters the news, by itself or in place of an earlier entry, unless it can't have happened.
fn Belief.learn(edit self, news: News, day: Int, instead_of: Entry? = none) {
  (path, body) = as_request(news, @entries)
  (reply, prefix) = match instead_of {
    none => (admin().post(path, body), "")
    some(mistake) =>
      (admin().post("/corrections", replacing(news.kind(), mistake.id, body)), "replacement.")
  }

  if not could_have_happened(news, @entries) {
    expect reply.status() == if news is :form(_) { 409 } else { 422 }
    return
  }

  if news is :no(no) {
    expect reply.int_at("{prefix}grants_covered") == model_covered(@entries, no)
  }

  @entries.retain(entry => entry != instead_of)
  @entries.push(Entry { news, day, id: reply.int_at("{prefix}id") })
  @known_at = reply.text_at("recorded_at")
}

// Does nothing if there's nothing to pick.
fn Belief.fix(edit self, fix: Fix, messages_sent: Int) {
  match fix.mend {
    :undo => if not @entries.is_empty() { @undo(fix.pick % @entries.size) }
    :replace_yes(yes) => @replace(fix, :yes(yes))
    :replace_no(no) => @replace(fix, :no(no))
    :unsend => if messages_sent > 0 {
      id = 1 + fix.pick % messages_sent
      reply = admin().post("/corrections", correction("message", [id]))
      expect reply.status() == if @unsent.has(id) { 409 } else { 201 }
      @unsent.push(id)
    }
  }
}

fn Belief.undo(edit self, index: Int) {
  mistake = copy @entries[index]
  if mistake.news is :form(form) {
    @known_at = enter("/corrections", reclassifying(mistake.id, not form.is_substantial))
    @entries[index].news = :form(Form { ..form, is_substantial: not form.is_substantial })
  } else {
    @known_at = enter("/corrections", correction(mistake.news.kind(), [mistake.id]))
    _ = @entries.remove(index)
  }
}

fn Belief.replace(edit self, fix: Fix, news: News) {
  alike = @entries.filter(entry => entry.news.kind() == news.kind())
  if not alike.is_empty() {
    @learn(news, fix.day_entered(), instead_of: alike[fix.pick % alike.size])
  }
}

fn prompt_yes(person: Person, topic: Topic, medium: Medium, on: Day) -> Letter {
  Letter { news: :yes(Yes { person, topic, medium, on, days: 4, form: 1 }), arrives: 0 }
}

// These give the generated letters something to end, and a list a second page.
const opening: List<Letter> = [
  Letter { news: :form(Form { on: 1, is_substantial: false, topic: none }), arrives: 0 },
  prompt_yes(:ann, :news, :email, on: 2),
  prompt_yes(:bo, :offers, :email, on: 1),
  prompt_yes(:ann, :offers, :sms, on: 1),
  prompt_yes(:bo, :offers, :sms, on: 2),
]

test "decisions, lists and audits agree with the model" (letters: Letters, fixes: Fixes) {
  set_time_limit(20m)
  _ = compare_with_model(letters, fixes)
}

test "the model agrees about every kind of withdrawal, entered promptly or late" {
  set_time_limit(2m)
  topic: Topic? = each(none, some(Topic.news), some(Topic.offers))
  medium: Medium? = each(none, some(Medium.email), some(Medium.sms))
  arrives = each(3, 6)
  no = No { person: :ann, topic, medium, on: 3 }

  // Ann holds news by email until day 5, and offers by SMS until day 4. Day 3's messages go out
  // before even a prompt entry.
  emails = if topic != :offers and medium != :sms {
    if arrives == 3 { 1 } else { 3 }
  } else {
    0
  }

  texts = if topic != :news and medium != :email {
    if arrives == 3 { 1 } else { 2 }
  } else {
    0
  }

  expect compare_with_model([Letter { news: :no(no), arrives }]) == emails + texts
}

test "the model agrees about a substantial change that's entered early or late" {
  // All four of the opening grants would have been good on day 4, and two of them on day 5.
  (arrives, in_hindsight) = each((0, 0), (6, 4 + 2))
  change = Form { on: 4, is_substantial: true, topic: none }
  fresh = Yes { person: :ann, topic: :news, medium: :email, on: 3, days: 5, form: 4 }
  letters = [Letter { news: :form(change), arrives }, Letter { news: :yes(fresh), arrives }]
  expect compare_with_model(letters) == in_hindsight
}

test "the model agrees about a change for one purpose, and a later one for the other" {
  set_time_limit(2m)

  // Ann's grant for news would have been good on days 3 to 5. Of the three for offers, all would
  // have been good on days 3 and 4, and one on day 5.
  (first, second, if_late) =
    each((Topic.news, Topic.offers, 3 + 1), (Topic.offers, Topic.news, 1 + 7))
  (arrives, in_hindsight) = each((0, 0), (6, if_late))
  letters = [
    Letter { news: :form(Form { on: 3, is_substantial: true, topic: first }), arrives },
    Letter { news: :form(Form { on: 5, is_substantial: true, topic: second }), arrives },
  ]
  expect compare_with_model(letters) == in_hindsight
}

test "the model agrees about every kind of correction, made promptly or late" {
  set_time_limit(2m)
  no = No { person: :ann, topic: none, medium: :sms, on: 2 }
  letters = [
    Letter { news: :form(Form { on: 4, is_substantial: true, topic: none }), arrives: 0 },
    Letter { news: :no(no), arrives: 2 },
  ]
  for_bo = Yes { person: :bo, topic: :news, medium: :email, on: 2, days: 4, form: 1 }

  // By day 2, the entries are two forms, four grants and the withdrawal, in that order. Only a
  // correction that ends Bo's first grant leaves messages forbidden in hindsight. Staff trusted it
  // from day 2 until the correction, or until the substantial form of day 4.
  (mend, pick, if_prompt, if_late) = each(
    (Mend.undo, 1, 0, 0),
    (Mend.undo, 2, 1, 2),
    (Mend.undo, 6, 0, 0),
    (Mend.replace_yes(for_bo), 0, 1, 2),
    (Mend.replace_no(No { ..no, person: :bo, medium: :email }), 0, 1, 2),
    (Mend.unsend, 5, 0, 0),
  )
  (arrives, in_hindsight) = each((2, if_prompt), (6, if_late))

  // Ann's SMS of day 2 went out before her withdrawal was entered.
  by_withdrawal = if mend is :replace_no(_) or pick == 6 { 0 } else { 1 }
  expect compare_with_model(letters, [Fix { mend, pick, arrives }]) == in_hindsight + by_withdrawal
}

fn mailings() -> List<Mailing> {
  var all = List<Mailing>()
  for on in 1..=5 {
    for topic in Topic.all {
      for medium in Medium.all { all.push(Mailing { topic, medium, on }) }
    }
  }

  all
}

// Sends every mailing to everybody, and enters each letter and fix on its day. Then it asks about
// each earlier state of knowledge. Returns how many messages end up forbidden in hindsight.
fn compare_with_model(letters: [Letter], fixes: [Fix] = []) -> Int {
  var in_hindsight = 0
  with_server(() => {
    var belief = Belief { known_at: ask("ann").text_at("known_at"), entries: [], unsent: [] }
    var beliefs = List<Belief>(), evenings = List<Belief>()
    for day in 0..=6 {
      for mailing in mailings().filter(mailing => mailing.on == day) {
        report = sent(["ann", "bo"], date(day), "spring", mailing.topic.name, mailing.medium.name)
        _ = enter("/messages", report)
      }

      for letter in (opening + letters).filter(letter => letter.day_entered() == day) {
        belief.learn(letter.news, day)
        beliefs.push(belief)
      }

      for fix in fixes.filter(fix => fix.day_entered() == day) {
        belief.fix(fix, messages_sent: 2 * mailings().count(mailing => mailing.on <= day))
        beliefs.push(belief)
      }

      evenings.push(Belief { ..belief, known_at: ask("ann").text_at("known_at") })
      move_clock(24h)
    }

    for mailing in mailings() {
      for past in beliefs { compare_list(past.entries, mailing, past.known_at, limit: 2) }
      compare_list(belief.entries, mailing, known_at: "now", limit: 1)
      compare_decisions(belief.entries, mailing)
    }

    for day in 0..evenings.size { in_hindsight = compare_audit(evenings, day) }
  })

  in_hindsight
}

data Listed is json.Json { customer: Text, grant_id: Int }

fn compare_list(known: [Entry], mailing: Mailing, known_at: Str, limit: Int) {
  first = list(date(mailing.on), known_at, mailing.topic.name, mailing.medium.name, limit)
  listed = all_pages("/recipient-lists", first)
    .flat_map(page => json.decode<List<Listed>>(page.json_at("recipients")))
  expect listed == Person.all.filter_map(person => {
    Listed { customer: person.name, grant_id: try model_grant(known, person, mailing) }
  })
}

data Decided is json.Json { outcome: Text, grant_id: Int? }

fn Decided.permitted_by(self) -> Int? {
  if @outcome == "permitted" { @grant_id } else { none }
}

fn compare_decisions(known: [Entry], mailing: Mailing) {
  for person in Person.all {
    reply = ask(person.name, date(mailing.on), "now", mailing.topic.name, mailing.medium.name)
    expect json.decode<Decided>(reply.json_at("decision")).permitted_by()
      == model_grant(known, person, mailing)
  }
}

data Sent is json.Json { customer: Text, purpose: Text, channel: Text, sent_at: Moment }
data Found is json.Json { message: Sent, as_known_when_sent: Decided, in_hindsight: Decided }

// Audits as known on the evening of `day`, and returns how many are forbidden in hindsight.
fn compare_audit(evenings: [Belief], day: Int) -> Int {
  var expected = List<(Text, Sent, Int?, Int?)>()
  for mailing in mailings().filter(mailing => mailing.on <= day) {
    for person in Person.all {
      then = model_grant(evenings[mailing.on - 1].entries, person, mailing)
      later = model_grant(evenings[day].entries, person, mailing)

      // The messages were given their ids in this order.
      group = if evenings[day].unsent.has(expected.size + 1) {
        "struck_out"
      } else if later is not none {
        "permitted"
      } else if then is none {
        "forbidden"
      } else {
        "forbidden_in_hindsight"
      }

      message = Sent {
        customer: person.name,
        purpose: mailing.topic.name,
        channel: mailing.medium.name,
        sent_at: parsed(moment(date(mailing.on))),
      }

      expected.push((group, message, then, later))
    }
  }

  // Pages of seven end in the middle of a report, and mix days, purposes and channels.
  first = audit(json.object().put("known_at", evenings[day].known_at).put("limit", 7).finish())
  pages = all_pages("/audits", first)
  for group in ["permitted", "forbidden", "forbidden_in_hindsight", "struck_out"] {
    found = pages
      .flat_map(page => json.decode<List<Found>>(page.json_at(group)))
      .map(
        each => (
          copy group,
          each.message,
          each.as_known_when_sent.permitted_by(),
          each.in_hindsight.permitted_by(),
        )
      )
    expect found == expected.filter(each => each.0 == group)
  }

  expected.count(each => each.0 == "forbidden_in_hindsight")
}
