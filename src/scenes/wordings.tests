// Wordings, and which grants each one covers or ends.
import keys { KeyChecks }
import server/scenarios
import /src/main { with_server }
import ./helpers {
  admin, ask, audit, both_lists, both_outcomes, enter, enter_change, fake_keys, grant, groups, hire,
  in_2036, in_february, in_october, in_september, list, names, news_and_offers, reclassifying, sent,
  with_wording, withdrawal, wording,
}

with scenarios
with Keys, KeyChecks = fake_keys()

test "wordings are listed in the order that they take effect" {
  with_server(() => {
    _ = enter("/wordings", wording("06-01", ["news", "offers"]))
    _ = enter("/wordings", wording("01-01"))
    auditor = hire(:auditor)
    expect auditor.get("/wordings").int_at("items.0.id") == 2
    expect auditor.get("/wordings/1").json_at("purposes") == `["news","offers"]`
    expect auditor.get("/wordings/3").status() == 404
    expect auditor.post("/wordings", wording("02-01")).status() == 403
    expect admin().post("/wordings", wording("01-01")).text_at("code") == "moment_taken"
    expect admin().post("/wordings", wording("02-01", [])).status() == 400
    expect admin().post("/wordings", wording("02-01", ["News"])).status() == 400
    expect admin().post("/wordings", wording("02-30")).status() == 400
  })
}

test "a grant on wording that's still to take effect counts from that microsecond" {
  with_wording(() => {
    _ = enter("/wordings", wording("2030-01-01T00:00:00Z"))
    _ = enter("/grants", grant("bo", on: "now", until: in_2036, wording_id: 2))
    too_early = `{"outcome":"not_in_wording","grant_id":1}`
    expect ask("bo").json_at("decision") == too_early
    expect names(list("2029-12-31T23:59:59.999999Z")) == ""
    expect names(list("2030-01-01T00:00:00Z")) == "bo"

    _ = enter("/messages", sent(["bo"], on: "now"))
    found = audit()
    expect groups(found) == " | bo | "
    for part in ["as_known_when_sent", "in_hindsight"] {
      expect found.json_at("forbidden.0.{part}") == too_early
    }
  })
}

test "a new purpose and a substantial change each need a fresh agreement" {
  with_wording(() => {
    for name in ["ann", "bo"] { _ = enter("/grants", grant(name, on: "01-10")) }
    _ = enter("/wordings", wording("02-01", ["news", "offers"]))
    _ = enter("/grants", grant("bo", on: "02-10", purpose: "offers", wording_id: 2))
    expect names(list("03-15", purpose: "offers")) == "bo"

    _ = enter("/wordings", wording("06-01", ["news", "offers"], is_substantial: true))
    _ = enter("/grants", grant("ann", on: "now", wording_id: 3))
    expect names(list("05-31")) == "ann bo"
    expect names(list("06-01")) == "ann"
    expect names(list("06-01", purpose: "offers")) == ""
  })
}

test "a wording that drops a purpose ends no grant, and still lets it be withdrawn" {
  with_wording(() => {
    for name in ["ann", "bo"] { _ = enter("/grants", grant(name, on: "01-10")) }
    _ = enter("/wordings", wording("02-01", ["offers"]))
    _ = enter("/withdrawals", withdrawal("bo", on: "02-10"))
    expect names(list("now")) == "ann"
  })
}

// ## Which grants a substantial change ends

const in_november: Str = "2026-11-01T00:00:00Z"

fn enter_both_grants(customer: Str, on: Str = in_february) {
  for purpose in ["news", "offers"] { _ = enter("/grants", grant(customer, on, in_2036, purpose)) }
}

test "a substantial change ends the grants for its own purpose, and no others" {
  with_wording(news_and_offers, () => {
    enter_both_grants("ann")
    enter_change(in_september, ["offers"])
    expect list("now").json_at("recipients") == `[{"customer":"ann","grant_id":1}]`
    expect both_lists() == "ann | "
    expect both_outcomes("ann") == "permitted | wording_changed 2"
    expect both_outcomes("ann", at: "2026-08-31T23:59:59Z") == "permitted | permitted"

    _ = enter("/grants", grant("ann", in_october, in_2036, "offers", wording_id: 2))
    expect list("now", purpose: "offers").json_at("recipients")
      == `[{"customer":"ann","grant_id":3}]`
  })
}

test "each purpose has its own latest change, and another's brings no grant back" {
  with_wording(news_and_offers, () => {
    enter_both_grants("bo")
    enter_change(in_september, ["offers"])
    enter_change(in_november, ["news"])
    expect both_outcomes("bo") == "wording_changed 3 | wording_changed 2"
    expect both_outcomes("bo", at: in_october) == "permitted | wording_changed 2"
  })
}

test "a grant on the older wording counts for another purpose, even if it's made after the change" {
  with_wording(news_and_offers, () => {
    enter_change(in_september, ["offers"])
    enter_both_grants("cy", on: in_october)
    expect both_outcomes("cy") == "permitted | wording_changed 2"
  })
}

test "an audit forbids only the messages for a purpose whose wording changed" {
  with_wording(news_and_offers, () => {
    enter_both_grants("di")
    enter_change(in_september, ["offers"])
    for purpose in ["news", "offers"] {
      _ = enter("/messages", sent(["di"], on: "now", purpose: purpose))
    }

    found = audit()
    expect groups(found) == "di | di | "
    expect found.text_at("permitted.0.message.purpose") == "news"
    expect found.text_at("forbidden.0.message.purpose") == "offers"
    for decision in ["as_known_when_sent", "in_hindsight"] {
      expect found.text_at("permitted.0.{decision}.outcome") == "permitted"
      expect found.text_at("forbidden.0.{decision}.outcome") == "wording_changed"
    }
  })
}

test "a wording that's substantial by a correction ends only its own purposes' grants" {
  with_wording(news_and_offers, () => {
    enter_both_grants("ed")
    _ = enter("/wordings", wording(in_september, ["offers"]))
    expect both_lists() == "ed | ed"
    _ = enter("/corrections", reclassifying(2, is_substantial: true))
    expect both_lists() == "ed | "
    _ = enter("/corrections", reclassifying(2, is_substantial: false))
    expect both_lists() == "ed | ed"
  })
}

test "a change for a new purpose ends no grant, and one that names every purpose ends them all" {
  with_wording(news_and_offers, () => {
    enter_both_grants("flo")
    enter_change(in_september, ["survey"])
    expect both_outcomes("flo") == "permitted | permitted"
    enter_change(in_november, ["news", "offers", "survey"])
    expect both_outcomes("flo") == "wording_changed 3 | wording_changed 3"
  })
}

test "each message on an audit's page finds its own purpose, in wordings that name the most" {
  with_server(() => {
    purposes = List.filled_by(200, number => "p{number}")
    _ = enter("/wordings", wording("01-01", purposes))
    enter_change("02-01", purposes[100..])
    for purpose in ["p0", "p99", "p100", "p199"] {
      _ = enter("/grants", grant(purpose, on: "01-10", purpose: purpose))
      _ = enter("/messages", sent([copy purpose], on: "now", purpose: purpose))
    }

    expect groups(audit()) == "p0 p99 | p100 p199 | "
  })
}
