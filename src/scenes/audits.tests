// Reporting the messages that were sent, and auditing them.
import json
import keys { KeyChecks }
import server/scenarios { move_clock }
import server/test_db
import /src/main { with_server }
import ./helpers {
  admin, all_pages, audit, correction, enter, fake_keys, grant, groups, hire, in_2036, just_before,
  moment, parsed, refusal, sent, with_field, with_wording, withdrawal, wording,
}

with scenarios
with Keys, KeyChecks = fake_keys()

test "messages are recorded with or without permission, all of a report or none" {
  with_server(() => {
    expect hire(:marketer).post("/messages", sent(["ann", "bo"], on: "02-01")).int_at("count") == 2
    expect refusal("/messages", sent(["cy"], on: "03-02")) == "in_future"
    expect admin().post("/messages", sent(["cy", ""], on: "02-01")).status() == 400
    expect admin().post("/messages", sent([], on: "02-01")).status() == 400
    expect test_db.rows("select customer from message order by id") == [["ann"], ["bo"]]
  })
}

test "an audit tells what staff knew from what they learned weeks later" {
  with_wording(() => {
    for name in ["ann", "bo", "cy", "di"] { _ = enter("/grants", grant(name, on: "01-10")) }
    _ = enter("/withdrawals", withdrawal("bo", on: "02-20"))
    _ = enter("/messages", sent(["ann", "bo", "cy", "di", "ed", "flo"], on: "now"))
    earlier = audit()
    expect groups(earlier) == "ann cy di | bo ed flo | "

    move_clock(24h * 21)
    _ = enter("/withdrawals", withdrawal("cy", on: "02-25"))  // Before the message.
    _ = enter("/withdrawals", withdrawal("di", on: "03-05"))  // After it.
    _ = enter("/grants", grant("ed", on: "02-25"))
    _ = enter("/grants", grant("flo", on: "03-05"))
    later = audit()
    expect groups(later) == "ann di ed | bo flo | cy"
    expect later.json_at("forbidden_in_hindsight.0.as_known_when_sent")
      == `{"outcome":"permitted","grant_id":3}`
    expect later.json_at("forbidden_in_hindsight.0.in_hindsight")
      == `{"outcome":"withdrawn","grant_id":3,"withdrawal_id":2}`
    expect later.text_at("permitted.2.as_known_when_sent.outcome") == "no_grant"

    // A message that's reported late is still judged by what was known when it was sent.
    _ = enter("/messages", sent(["cy"], on: "03-10", campaign: "late"))
    expect groups(audit(`{"campaign":"late"}`)) == " |  | cy"
    expect audit(json.object().put("known_at", earlier.text_at("known_at")).finish()).body
      == earlier.body
  })
}

test "an audit judges each of a customer's messages by its own purpose and channel" {
  with_server(() => {
    _ = enter("/wordings", wording("01-01", ["news", "offers"]))
    _ = enter("/withdrawals", withdrawal("ann", on: "01-20", purpose: none, channel: "sms"))
    _ = enter("/withdrawals", withdrawal("ann", on: "01-20", purpose: "news", channel: none))
    for (purpose, channel) in [("news", "email"), ("offers", "email"), ("offers", "sms")] {
      _ = enter("/grants", grant("ann", on: "01-10", purpose: purpose, channel: channel))
      _ = enter("/messages", sent(["ann"], on: "now", purpose: purpose, channel: channel))
    }

    found = audit()
    expect groups(found) == "ann | ann ann | " and found.int_at("permitted.0.message.id") == 2
  })
}

test "an audit can be narrowed, and its pages keep to what was known at the first" {
  with_wording(() => {
    _ = enter("/messages", sent(["c", "d"], on: "02-02", campaign: "second"))
    _ = enter("/messages", sent(["a", "b"], on: "02-01"))
    expect groups(audit(`{"customer":"b"}`)) == " | b | "
    expect groups(audit(`{"sent_from":"2027-02-02T00:00:00Z"}`)) == " | c d | "
    expect groups(audit(`{"sent_before":"2027-02-02T00:00:00Z"}`)) == " | a b | "
    expect audit(`{"after":"nonsense"}`).status() == 400

    first = audit(`{"limit":3}`)
    expect groups(first) == " | a b c | "
    _ = enter("/grants", grant("d", on: "01-10"))
    _ = enter("/messages", sent(["e"], on: "02-03"))
    second = audit(first.json_at("next"))
    expect groups(second) == " | d | " and not second.contains("next")
  })
}

test "an audit's later pages keep to its filters" {
  with_wording(() => {
    _ = enter("/messages", sent(["a", "a", "b"], on: "02-01"))
    _ = enter("/messages", sent(["a"], on: "02-02", campaign: "other"))
    _ = enter("/messages", sent(["a"], on: "02-03"))
    question = `{"campaign":"spring","customer":"a","sent_before":"2027-02-03T00:00:00Z","limit":1}`
    expect all_pages("/audits", audit(question)).map(groups) == [" | a | ", " | a | "]
  })
}

test "a message is known from the moment that it's recorded" {
  with_wording(() => {
    recorded = parsed(enter("/messages", sent(["ann"], on: "02-01")))
    expect groups(audit(json.object().put("known_at", recorded).finish())) == " | ann | "
    expect groups(audit(json.object().put("known_at", recorded - 1us).finish())) == " |  | "
  })
}

// ## An unknown campaign

test "an audit of a campaign that nobody had reported is refused, after any other refusal" {
  with_wording(() => {
    recorded = enter("/messages", sent(["ed"], on: "now", campaign: "x"))
    (known, misspelled) = (`{"campaign":"x"}`, `{"campaign":"X"}`)
    expect groups(audit(known)) == " | ed | "
    expect refusal("/audits", misspelled) == "unknown_campaign"
    expect refusal("/audits", with_field(known, "known_at", json.quote(just_before(recorded))))
      == "unknown_campaign"

    expect hire(:marketer).post("/audits", misspelled).status() == 403
    expect audit(with_field(misspelled, "after", `"nonsense"`)).status() == 400
    expect refusal("/audits", with_field(misspelled, "known_at", json.quote(in_2036)))
      == "in_future"

    for question in [`{"campaign":"x","customer":"flo"}`, `{"customer":"flo"}`] {
      found = audit(question)
      expect groups(found) == " |  | " and found.json_at("struck_out") == "[]"
    }

    _ = enter("/corrections", correction("message", [1]))
    expect audit(known).text_at("struck_out.0.message.customer") == "ed"
  })
}

// A campaign's name can be misspelled by case, a space, a cut, a wildcard or how an accent is
// written.
const spellings: List<Text> = ["été", "Été", "été ", "ét", "ét_", "e\u{301}te\u{301}"]
type Spelling = Int where 0 <= it <= 5
data Dispatch { spelling: Spelling, is_struck_out: Bool }
type Dispatches = List<Dispatch> where it.size <= 3
type Narrowing = whole | by_customer | by_start | by_end

test "an audit is answered exactly if its campaign had been reported, whatever else it asks" (
  dispatches: Dispatches,
  narrowing: Narrowing,
) {
  set_time_limit(5m)
  with_wording(() => {
    // Each moment comes with how many reports had been recorded by then.
    var moments: List<(Text, Int)> = [("now", dispatches.size)]
    for index, dispatch in dispatches {
      recorded =
        enter("/messages", sent(["ed"], on: "02-01", campaign: spellings[dispatch.spelling]))
      moments += [(just_before(recorded), index), (recorded, index + 1)]
      if dispatch.is_struck_out {
        _ = enter("/corrections", correction("message", [index + 1]))
      }
    }

    for (known_at, count) in moments {
      for spelling, campaign in spellings {
        whole = json.object().put("campaign", campaign).put("known_at", known_at).finish()

        // None of these filters matches a message.
        question = match narrowing {
          :whole => whole
          :by_customer => with_field(whole, "customer", `"flo"`)
          :by_start => with_field(whole, "sent_from", json.quote(moment("02-02")))
          :by_end => with_field(whole, "sent_before", json.quote(moment("02-01")))
        }

        reports = dispatches[..count].count(dispatch => dispatch.spelling == spelling)
        if reports == 0 {
          expect refusal("/audits", question) == "unknown_campaign"
        } else {
          found = audit(question)
          expect found.int_at("forbidden.size") + found.int_at("struck_out.size")
            == if narrowing == :whole { reports } else { 0 }
        }
      }
    }
  })
}
