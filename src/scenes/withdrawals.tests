// Entering withdrawals, and reading them back. Those that have only a day are in letters.tests.
import keys { KeyChecks }
import server/scenarios
import ./helpers {
  admin, ask, covered_by, enter, fake_keys, grant, hire, in_2036, news_and_offers, outcome, refusal,
  with_wording, withdrawal, wording,
}

with scenarios
with Keys, KeyChecks = fake_keys()

test "a withdrawal needs its date and a real purpose, but no grant" {
  with_wording(() => {
    expect refusal("/withdrawals", withdrawal("ann", on: "01-20", purpose: "nwes"))
      == "unknown_purpose"
    expect refusal("/withdrawals", withdrawal("ann", on: "03-02")) == "in_future"
    expect admin().post("/withdrawals", `{"customer":"ann"}`).status() == 400

    _ = enter("/withdrawals", withdrawal("ann", on: "01-20"))
    _ = enter("/withdrawals", `{"customer":"bo","made_at":"now"}`)
    shown = admin().get("/withdrawals/1")
    expect shown.text_at("made_at") == "2027-01-20T00:00:00.000Z"
    expect admin().get("/withdrawals?customer=ann").json_at("items") == "[{shown.body}]"
  })
}

test "a withdrawal is kept with its evidence and who entered it" {
  with_wording(() => {
    (_, clerk) = (hire(:clerk), hire(:clerk))
    body = `{"customer":"Ann","channel":"post","made_at":"now","evidence":"letter 17"}`
    shown = clerk.get("/withdrawals/{clerk.post("/withdrawals", body).int_at("id")}")
    expect shown.text_at("customer") == "Ann" and shown.text_at("channel") == "post"
    expect shown.text_at("evidence") == "letter 17" and shown.int_at("recorded_by") == 3
    expect shown.text_at("made_at") == shown.text_at("recorded_at")
  })
}

// ## What a withdrawal covers

test "a withdrawal says how many grants it covers, even expired or withdrawn ones" {
  with_wording(news_and_offers, () => {
    _ = enter("/grants", grant("ann", on: "2026-02-01T10:00:00Z", until: "2026-08-01T00:00:00Z"))
    _ = enter("/grants", grant("ann", "2026-03-01T10:00:00Z", in_2036, "offers", "sms"))
    _ = enter("/grants", grant("ann", on: "2026-12-15T10:00:00Z", until: in_2036))

    on = "2026-12-01T00:00:00Z"
    expect covered_by(withdrawal("Ann", on, purpose: none, channel: none)) == 0
    expect covered_by(withdrawal("ann", on, purpose: "news", channel: none)) == 1
    expect covered_by(withdrawal("ann", on, purpose: none, channel: none)) == 2
    expect ask("ann").json_at("decision") == `{"outcome":"permitted","grant_id":3}`
  })
}

test "only the reply to a withdrawal has its count" {
  with_wording(() => {
    _ = enter("/withdrawals", withdrawal("ann", on: "01-20"))
    replies = [
      admin().post("/wordings", wording("02-01")),
      admin().post("/grants", grant("ann", on: "01-10")),
      admin().get("/withdrawals/1"),
      admin().get("/withdrawals?customer=ann"),
    ]

    for reply in replies {
      expect reply.status() is 200 | 201 and not reply.contains("grants_covered")
    }
  })
}

test "a repeated withdrawal gets its first count, though it beats a grant that was entered since" {
  with_wording(news_and_offers, () => {
    client = admin().with_header("idempotency-key", "letter-17")
    body = withdrawal("di", on: "2026-12-01T00:00:00Z")
    first = client.post("/withdrawals", body)
    expect first.int_at("grants_covered") == 0

    _ = enter("/grants", grant("di", on: "2026-06-01T00:00:00Z", until: in_2036))
    again = client.post("/withdrawals", body)
    expect again.status() == 201 and again.body == first.body
    expect outcome("di") == "withdrawn"
  })
}
