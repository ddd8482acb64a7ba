// The limits on what a request may hold.
import json
import keys { KeyChecks }
import server/scenarios
import ./helpers {
  admin, ask, audit, fake_keys, grant, list, sent, with_wording, withdrawal, wording,
}

with scenarios
with Keys, KeyChecks = fake_keys()

test "each input is taken at its limit, and refused just past it" {
  with_wording(() => {
    past = each(0, 1)
    status = if past == 0 { 201 } else { 400 }
    evidence = json.object()
      .put("customer", "ann")
      .put("made_at", "now")
      .put("evidence", "é".repeat(2000 + past))
      .finish()
    requests: List<(Text, Text)> = [
      ("/grants", grant("c".repeat(200 + past), on: "01-10")),
      ("/wordings", wording("02-01", ["p".repeat(64 + past)])),
      ("/wordings", wording("02-02", List.filled_by(200 + past, number => "p{number}"))),
      ("/withdrawals", evidence),
      ("/messages", sent(["ann"], on: "02-01", campaign: "é".repeat(200 + past))),
    ]

    for (path, body) in requests { expect admin().post(path, body).status() == status }
    expect list("now", limit: 1000 + past).status() == if past == 0 { 200 } else { 400 }
    expect admin().post("/wordings", wording("02-03").pad_end((512 << 10) + past)).status()
      == if past == 0 { 201 } else { 413 }
  })
}

test "every field takes a time exactly if it's in the years 0 to 9999 in UTC" {
  set_time_limit(2m)
  (given, is_in_range) = each(
    ("0000-01-01T01:00:00+01:00", true),
    ("0000-01-01T00:59:59.999999+01:00", false),
    ("9999-12-31T18:59:59.999999-05:00", true),
    ("9999-12-31T19:00:00-05:00", false),
  )
  with_wording(() => {
    replies = [
      ("effective_at", admin().post("/wordings", wording(given))),
      ("a grant's made_at", admin().post("/grants", grant("ann", on: given))),
      ("expires_at", admin().post("/grants", grant("ann", on: "01-10", until: given))),
      ("a withdrawal's made_at", admin().post("/withdrawals", withdrawal("ann", on: given))),
      ("sent_at", admin().post("/messages", sent(["ann"], on: given))),
      ("a decision's at", ask("ann", at: given)),
      ("a decision's known_at", ask("ann", known_at: given)),
      ("a list's at", list(given)),
      ("a list's known_at", list("now", known_at: given)),
      ("an audit's known_at", audit(json.object().put("known_at", given).finish())),
      ("sent_from", audit(json.object().put("sent_from", given).finish())),
      ("sent_before", audit(json.object().put("sent_before", given).finish())),
    ]

    // A time that's in range may still be an impossible one, which gets 422.
    wrong = replies.filter(((_, reply)) => {
      if is_in_range { reply.status() is not 200 | 201 | 422 } else { reply.status() != 400 }
    })

    expect wrong.map(((field, _)) => field) == []
  })
}
