// Putting mistaken entries right. The corrections of letters are in letters.tests.
import json
import keys { KeyChecks }
import tasks
import server/scenarios { Reply, anonymous }
import server/test_db
import /src/access { Role }
import ./helpers {
  admin, all_pages, ask, audit, audit_as_of, correction, covered_by, enter, fake_keys, grant,
  groups, hire, in_2036, in_february, is_repeatable, just_before, letter, list, names, outcome,
  parsed, reclassifying, refusal, replacing, sent, with_field, with_wording, withdrawal, wording,
}

with scenarios
with Keys, KeyChecks = fake_keys()

// ## Striking out

test "once a grant is struck out, a decision falls back on the rest, and it's still listed" {
  with_wording(granted_by: ["hal"], () => {
    _ = enter("/withdrawals", withdrawal("hal", on: "2026-05-01T00:00:00Z"))
    _ = enter("/grants", grant("hal", on: "2026-07-01T00:00:00Z", until: in_2036))
    entered = admin().get("/grants/2").body
    expect ask("hal").json_at("decision") == `{"outcome":"permitted","grant_id":2}`

    corrected = enter("/corrections", correction("grant", [2]))
    expect ask("hal", known_at: corrected).json_at("decision")
      == `{"outcome":"withdrawn","grant_id":1,"withdrawal_id":1}`
    expect outcome("hal", known_at: just_before(corrected)) == "permitted"
    expect covered_by(withdrawal("hal", on: "now")) == 1

    (first, second) = (admin().get("/grants/1"), admin().get("/grants/2"))
    expect not first.contains("correction_id")
    expect second.body == entered.trim_suffix("}") + `,"correction_id":1}`
    expect admin().get("/grants?customer=hal").json_at("items") == "[{first.body},{second.body}]"
  })
}

test "a correction of several grants changes later lists, and no page of an earlier one" {
  with_wording(granted_by: ["a", "b", "b", "c", "d"], () => {
    earlier = list("now", limit: 2)
    _ = enter("/corrections", correction("grant", [5, 1, 3]))
    expect list("now").json_at("recipients")
      == `[{"customer":"b","grant_id":2},{"customer":"c","grant_id":4}]`
    expect list(earlier.text_at("at"), earlier.text_at("known_at"), limit: 2).body == earlier.body
    expect names(admin().post("/recipient-lists", earlier.json_at("next"))) == "c d"
  })
}

test "a grant is struck out once, an unknown id is refused first, and the fact can be re-entered" {
  with_wording(granted_by: ["ann", "bo"], () => {
    _ = enter("/corrections", correction("grant", [1]))
    again = admin().post("/corrections", correction("grant", [2, 1]))
    expect again.status() == 409 and again.text_at("code") == "already_corrected"
    for unknown in [3, 0, Int.min_value(), Int.max_value()] {
      expect refusal("/corrections", correction("grant", [1, 2, unknown])) == "unknown_entry"
    }

    expect names(list("now")) == "bo"
    _ = enter("/grants", grant("ann", in_february, in_2036))
    expect names(list("now")) == "ann bo"
  })
}

test "an admin strikes out somebody else's withdrawal, and a retry gets the first reply" {
  with_wording(granted_by: ["bo"], () => {
    _ = enter("/withdrawals", withdrawal("bo", on: "2026-06-01T00:00:00Z"))
    _ = enter("/messages", sent(["bo"], on: "now"))
    entered = admin().get("/withdrawals/1").body
    expect groups(audit()) == " | bo | "

    body = correction("withdrawal", [1])
    expect hire(:clerk).post("/corrections", body).status() == 403
    client = admin().with_header("idempotency-key", "k")
    first = client.post("/corrections", body)
    expect first.status() == 201
    expect ask("bo").json_at("decision") == `{"outcome":"permitted","grant_id":1}`
    expect groups(audit()) == "bo |  | "
    expect audit().text_at("permitted.0.as_known_when_sent.outcome") == "withdrawn"
    expect groups(audit_as_of(just_before(first.text_at("recorded_at")))) == " | bo | "

    (again, unkeyed) = (client.post("/corrections", body), admin().post("/corrections", body))
    expect again.status() == 201 and again.body == first.body
    expect unkeyed.status() == 409 and unkeyed.text_at("code") == "already_corrected"

    shown = admin().get("/withdrawals/1").body
    expect shown == entered.trim_suffix("}") + `,"correction_id":1}`
    expect admin().get("/withdrawals?customer=bo").json_at("items") == "[{shown}]"
  })
}

test "a report that was entered twice is struck out, and its messages stay in the audit" {
  with_wording(granted_by: ["flo"], () => {
    for _ in 0..2 { _ = enter("/messages", sent(["flo", "gus"], on: "now")) }
    earlier = audit()
    expect groups(earlier) == "flo flo | gus gus | "

    body = correction("message", [3, 4])
    expect hire(:marketer).post("/corrections", body).status() == 403
    corrected = enter("/corrections", body)
    later = audit_as_of(corrected)
    expect groups(later) == "flo | gus | " and later.int_at("struck_out.size") == 2
    for index, group in ["permitted", "forbidden"] {
      expect later.json_at("{group}.0") == earlier.json_at("{group}.0")
      (struck, was) = ("struck_out.{index}", "{group}.1")
      expect later.json_at("{struck}.message")
        == with_field(earlier.json_at("{was}.message"), "correction_id", "1")
      for part in ["as_known_when_sent", "in_hindsight"] {
        expect later.json_at("{struck}.{part}") == earlier.json_at("{was}.{part}")
      }
    }

    pages = all_pages("/audits", audit(`{"limit":1}`))
    expect pages.map(groups) == ["flo |  | ", " | gus | ", " |  | ", " |  | "]
    expect pages.map(page => page.json_at("struck_out"))
      == ["[]", "[]", "[{later.json_at("struck_out.0")}]", "[{later.json_at("struck_out.1")}]"]

    before = audit_as_of(just_before(corrected))
    for group in ["permitted", "forbidden"] {
      expect before.json_at(group) == earlier.json_at(group)
    }

    expect before.json_at("struck_out") == "[]" and not before.contains("correction_id")
    expect admin().post("/corrections", correction("message", [1, 4])).status() == 409
    expect refusal("/corrections", correction("message", [5])) == "unknown_entry"
  })
}

test "a correction reaches no entry of another kind that has the same id" {
  kind = each("grant", "withdrawal", "message", "wording")
  with_wording(granted_by: ["ann"], () => {
    _ = enter("/withdrawals", withdrawal("ann", on: "01-20"))
    _ = enter("/messages", sent(["ann"], on: "now"))
    body = if kind == "wording" { reclassifying(1, true) } else { correction(kind, [1]) }
    _ = enter("/corrections", body)
    expect admin().get("/wordings/1").contains("correction_id") == (kind == "wording")
    expect admin().get("/grants/1").contains("correction_id") == (kind == "grant")
    expect admin().get("/withdrawals/1").contains("correction_id") == (kind == "withdrawal")
    expect audit().contains("correction_id") == (kind == "message")
    expect outcome("ann") == match kind {
      "grant" => "no_grant"
      "withdrawal" => "permitted"
      else => "withdrawn"
    }

    expect covered_by(withdrawal("ann", on: "now")) == if kind == "grant" { 0 } else { 1 }
  })
}

// ## Replacing

test "a grant for the wrong customer is replaced, and staff aren't blamed for having trusted it" {
  with_wording(granted_by: ["ann"], () => {
    expect names(list("now")) == "ann"
    _ = enter("/messages", sent(["ann"], on: "now"))
    body = replacing("grant", 1, grant("anne", in_february, in_2036))
    reply = hire(:clerk).post("/corrections", body)
    expect reply.status() == 201
    corrected = reply.text_at("recorded_at")
    expect reply.json_at("replacement")
      == json.object().put("id", 2).put("recorded_at", corrected).finish()

    expect list("now").json_at("recipients") == `[{"customer":"anne","grant_id":2}]`
    expect names(list("now", known_at: corrected)) == "anne"
    expect list("now", known_at: just_before(corrected)).json_at("recipients")
      == `[{"customer":"ann","grant_id":1}]`
    for at in ["now", "2026-06-01T00:00:00Z"] {
      expect ask("ann", at).json_at("decision") == `{"outcome":"no_grant"}`
    }

    _ = enter("/messages", sent(["ann"], on: "now"))
    found = audit()
    expect groups(found) == " | ann | ann" and found.int_at("forbidden.0.message.id") == 2
    expect found.text_at("forbidden_in_hindsight.0.as_known_when_sent.outcome") == "permitted"
    expect found.text_at("forbidden_in_hindsight.0.in_hindsight.outcome") == "no_grant"

    expect admin().get("/grants/1").int_at("correction_id") == 1
    expect admin().get("/corrections/1").int_at("replacement_id") == 2
    added = admin().get("/grants/2")
    expect added.text_at("recorded_at") == corrected and added.int_at("recorded_by") == 2
    expect not added.contains("correction_id")
    expect covered_by(withdrawal("ann", on: "now")) == 0
  })
}

test "of two corrections of a grant at once, only one is saved, with its replacement" {
  with_wording(granted_by: ["kim"], () => {
    clerks = [hire(:clerk), hire(:clerk)]
    body = replacing("grant", 1, grant("kim", in_february, in_2036))
    replies = tasks
      .map_index(2, index => clerks[index].post("/corrections", body))
      .sorted_by(reply => reply.status())
    expect replies.map(reply => reply.status()) == [201, 409]
    expect replies[1].text_at("code") == "already_corrected"
    expect admin().get("/grants?customer=kim").int_at("items.size") == 2
    expect outcome("kim") == "permitted"
    expect ask("kim").int_at("decision.grant_id") == replies[0].int_at("replacement.id")
  })
}

fn send_replacement() -> Reply {
  admin()
    .with_header("idempotency-key", "fix")
    .post("/corrections", replacing("grant", 1, grant("anne", in_february, in_2036)))
}

test "whatever fails or races, a correction counts all at once, and a retry saves it once" {
  set_time_limit(10m)
  with_wording(granted_by: ["ann"], () => {
    (first, listed) = simulate(() => tasks.all(() => send_replacement(), () => list("04-01")))
    expect names(list("04-01")) is "ann" | "anne"

    retry = send_replacement()
    expect retry.status() == 201
    if first.end is :status(201) { expect retry.body == first.body }
    if listed.end is :status(200) {
      is_known = parsed(retry.text_at("recorded_at")) <= parsed(listed.text_at("known_at"))
      expect names(listed) == if is_known { "anne" } else { "ann" }
      expect is_repeatable(listed)
    }

    expect names(list("04-01")) == "anne"
    expect admin().get("/grants?customer=anne").int_at("items.size") == 1
    expect admin().get("/corrections").int_at("items.size") == 1
  })
}

// ## Correcting a wording

test "a wording's latest correction stands, and each earlier list stays as it was" {
  with_wording(granted_by: ["di"], () => {
    _ = enter("/wordings", wording("2026-09-01T00:00:00Z", is_substantial: true))
    _ = enter("/grants", grant("ed", "2026-10-01T00:00:00Z", in_2036, wording_id: 2))
    entered = admin().get("/wordings/2").body
    first = list("now")
    expect names(first) == "ed"
    expect admin().post("/corrections", reclassifying(2, true)).status() == 409
    expect refusal("/corrections", reclassifying(3, true)) == "unknown_entry"

    corrected = enter("/corrections", reclassifying(2, is_substantial: false))
    expect admin().get("/wordings/2").body
      == with_field(entered.replace("true", "false"), "correction_id", "1")
    expect admin().get("/corrections/1").json_at("is_substantial") == "false"
    second = list("now", known_at: corrected)
    expect names(second) == "di ed" and names(list("now", just_before(corrected))) == "ed"
    _ = enter("/messages", sent(["di"], on: "now"))
    again = admin().post("/corrections", reclassifying(2, is_substantial: false))
    expect again.status() == 409 and again.text_at("code") == "already_corrected"

    _ = enter("/corrections", reclassifying(2, is_substantial: true))
    expect admin().get("/wordings").json_at("items.1") == with_field(entered, "correction_id", "2")
    third = list("now")
    expect names(third) == "ed"
    expect ask("di").json_at("decision")
      == `{"outcome":"wording_changed","grant_id":1,"new_wording_id":2}`
    expect groups(audit()) == " |  | di"
    expect [first, second, third].all(is_repeatable)

    // A corrected wording still takes a grant from before its correction.
    _ = enter("/grants", grant("di", "2026-10-01T00:00:00Z", in_2036, wording_id: 2))
    expect names(list("now")) == "di ed"
  })
}

// ## Refusals

test "a correction's ids and reason are taken at their limits, and refused just past them" {
  with_wording(granted_by: ["ann"], () => {
    expect refusal("/corrections", correction("grant", List.filled_by(1000, n => n)))
      == "unknown_entry"
    malformed = [
      correction("grant", List.filled_by(1001, n => n)),
      correction("grant", [9], reason: "é".repeat(2001)),
      correction("grant", [9], reason: "a\0b"),
      correction("account", [1]),
    ]

    for body in malformed { expect admin().post("/corrections", body).status() == 400 }
    _ = enter("/corrections", correction("grant", [1], reason: "é".repeat(2000)))
  })
}

test "a replacement gets its own route's refusal, after a bad id unless it's malformed" {
  with_wording(granted_by: ["ann", "bo"], () => {
    for name in ["cy", "di"] { _ = enter("/withdrawals", withdrawal(name, on: "01-20")) }
    for kind in ["grant", "withdrawal"] { _ = enter("/corrections", correction(kind, [2])) }
    refused: List<(Str, Text, Int)> = [
      ("grant", grant("ann", on: "01-10", wording_id: 9), 422),
      ("grant", grant("ann", on: "01-10", purpose: "offers"), 422),
      ("grant", grant("ann", on: "2025-01-01T00:00:00Z"), 422),
      ("grant", grant("ann", on: "03-02"), 422),
      ("grant", grant("ann ", on: "01-10"), 400),
      ("grant", with_field(grant("ann", on: "01-10"), "color", "1"), 400),
      ("grant", withdrawal("ann", on: "01-20"), 400),
      ("withdrawal", withdrawal("ann", on: "01-20", purpose: "nwes"), 422),
      ("withdrawal", letter("ann", on: "2027-03-03"), 422),
      ("withdrawal", `{"customer":"ann","made_on":"2026-12-01"}`, 400),
      ("withdrawal", `{"customer":"ann"}`, 400),
      ("withdrawal", grant("ann", on: "01-10"), 400),
    ]

    for (kind, body, status) in refused {
      replies = [1, 2, 3].map(id => admin().post("/corrections", replacing(kind, id, body)))
      if status == 400 {
        expect replies.all(reply => reply.status() == 400)
      } else {
        expect replies.map(reply => reply.status()) == [422, 409, 422]
        expect replies.map(reply => reply.text_at("code"))
          == [refusal("/{kind}s", body), "already_corrected", "unknown_entry"]
      }
    }

    expect test_db.rows("""
      select (select count(*) from consent_grant), (select count(*) from withdrawal),
        (select count(*) from correction), (select count(*) from strike)
      """)
      == [["2", "2", "2", "2"]]
  })
}

test "a refused correction saves nothing" {
  with_wording(granted_by: ["ivy", "jo"], () => {
    expect refusal("/corrections", correction("grant", [1, 99])) == "unknown_entry"
    too_short = grant("ivy", in_february, until: "2026-01-15T00:00:00Z")
    expect refusal("/corrections", replacing("grant", 1, too_short)) == "expires_too_soon"

    good = grant("ivy", in_february, in_2036)
    malformed = [
      correction("grant", [1], reason: " \n"),
      correction("grant", []),
      correction("grant", [1, 1]),
      with_field(correction("grant", [1, 2]), "replacement", good),
      with_field(correction("grant", [1]), "is_substantial", "true"),
      correction("wording", [1]),
      with_field(reclassifying(1, is_substantial: true), "replacement", good),
      with_field(correction("wording", [1, 2]), "is_substantial", "true"),
      with_field(correction("withdrawal", [1, 2]), "replacement", withdrawal("ivy", on: "now")),
      with_field(correction("withdrawal", [1]), "is_substantial", "false"),
      with_field(correction("message", [1]), "is_substantial", "null"),
      replacing("message", 1, sent(["ivy"], on: "now")),
      `{"ids":[1],"reason":"no kind"}`,
      `{"kind":"grant","ids":[1]}`,
    ]

    for body in malformed { expect admin().post("/corrections", body).status() == 400 }
    expect admin().get("/corrections").json_at("items") == "[]"
    expect list("now").json_at("recipients")
      == `[{"customer":"ivy","grant_id":1},{"customer":"jo","grant_id":2}]`

    // The kind needn't be the first field.
    _ = enter("/corrections", `{"reason":"typo","ids":[1],"kind":"grant"}`)
  })
}

test "a clerk's 403 comes after a malformed field, but before a replacement's missing date" {
  with_wording(() => {
    clerk = hire(:clerk)
    refused: List<(Text, Int, Int)> = [
      (correction("withdrawal", [99]), 403, 422),
      (correction("withdrawal", [99], reason: " "), 400, 400),
      (replacing("withdrawal", 99, `{"customer":"ann"}`), 403, 400),
    ]

    for (body, for_clerk, for_admin) in refused {
      expect clerk.post("/corrections", body).status() == for_clerk
      expect admin().post("/corrections", body).status() == for_admin
    }

    expect admin().get("/corrections").json_at("items") == "[]"
  })
}

// ## Reading back

test "any staff can read corrections back, in order of entry and in pages" {
  with_wording(granted_by: ["ann", "bo", "cy"], () => {
    receipt = hire(:clerk).post("/corrections", correction("grant", [3, 2], reason: "form 7"))
    _ = enter("/corrections", correction("grant", [1]))
    recorded_at = receipt.json_at("recorded_at")
    expect receipt.body == `{"id":1,"recorded_at":` + recorded_at + "}"

    for role in Role.all {
      client = hire(role)
      shown = client.get("/corrections/1").body
      expect shown
        == `{"id":1,"kind":"grant","ids":[2,3],"reason":"form 7","recorded_at":`
          + recorded_at
          + `,"recorded_by":2}`

      first = client.get("/corrections?limit=1")
      second = client.get("/corrections?after={first.text_at("next")}")
      expect first.json_at("items") == "[{shown}]"
      expect second.json_at("items") == "[{client.get("/corrections/2").body}]"
    }

    expect admin().get("/corrections/3").status() == 404
    expect anonymous().get(each("/corrections", "/corrections/1")).status() == 401
  })
}

test "a customer's entries come in pages, and only a struck-out one has its correction's id" {
  with_wording(() => {
    for name in ["gus", "hal", "gus", "gus"] {
      _ = enter("/grants", grant(name, in_february, in_2036))
      _ = enter("/withdrawals", withdrawal(name, on: "now"))
    }

    for kind in ["grant", "withdrawal"] { _ = enter("/corrections", correction(kind, [3])) }
    for (path, correction_id) in [("/grants", 1), ("/withdrawals", 2)] {
      first = admin().get("{path}?customer=gus&limit=2")
      expect first.int_at("items.size") == 2
      expect first.int_at("items.0.id") == 1 and first.int_at("items.1.id") == 3
      expect not first.json_at("items.0").contains("correction_id")
      expect first.int_at("items.1.correction_id") == correction_id

      second = admin().get("{path}?customer=gus&limit=2&after={first.text_at("next")}")
      expect second.int_at("items.size") == 1 and second.int_at("items.0.id") == 4
      expect not second.contains("correction_id") and not second.contains("next")
    }
  })
}
