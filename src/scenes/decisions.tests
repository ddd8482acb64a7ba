// Asking whether one customer could be contacted, and why.
import keys { KeyChecks }
import sql
import server/scenarios
import ./helpers {
  ask, correction, enter, enter_change, fake_keys, grant, in_2036, in_february, in_october, list,
  outcome, reclassifying, refusal_of, replacing, with_wording, withdrawal,
}

with scenarios
with Keys, KeyChecks = fake_keys()

test "a paper withdrawal changes what was true, and not what staff knew" {
  with_wording(() => {
    granted = enter("/grants", grant("ann", on: "01-10"))
    expect ask("ann").json_at("decision") == `{"outcome":"permitted","grant_id":1}`
    expect outcome("bo") == "no_grant"

    withdrawn = enter("/withdrawals", withdrawal("ann", on: "01-20", purpose: none, channel: none))
    expect ask("ann", at: "02-01").json_at("decision")
      == `{"outcome":"withdrawn","grant_id":1,"withdrawal_id":1}`
    expect outcome("ann", at: "01-15") == "permitted"
    expect outcome("ann", known_at: granted) == "permitted"
    expect outcome("ann", known_at: withdrawn) == "withdrawn"
    expect outcome("ann", known_at: "02-01") == "no_grant"
  })
}

test "a question may be about any time, but can't use knowledge from the future" {
  with_wording(() => {
    (first, last) = ("0000-01-01T00:00:00Z", "9999-12-31T23:59:59.999999Z")
    _ = enter("/grants", grant("ann", on: "01-10", until: last))
    _ = enter("/withdrawals", withdrawal("ann", on: first))
    expect outcome("ann", at: "9999-12-31T00:00:00Z") == "permitted"
    expect outcome("ann", at: last) == "expired"
    expect outcome("ann", at: first, known_at: first) == "no_grant"
    expect ask("ann", known_at: "03-02").text_at("code") == "in_future"
  })
}

test "a decision gives a withdrawal as its reason first, then expiry, and then the wording" {
  with_wording(() => {
    _ = enter("/grants", grant("ann", in_february, until: "2026-08-01T00:00:00Z"))
    _ = enter("/withdrawals", withdrawal("ann", on: in_october))
    enter_change("2026-06-01T00:00:00Z", ["news"])
    expect ask("ann").json_at("decision")
      == `{"outcome":"withdrawn","grant_id":1,"withdrawal_id":1}`

    _ = enter("/corrections", correction("withdrawal", [1]))
    expect ask("ann").json_at("decision") == `{"outcome":"expired","grant_id":1}`

    _ = enter("/corrections", replacing("grant", 1, grant("ann", in_february, in_2036)))
    expect ask("ann").json_at("decision")
      == `{"outcome":"wording_changed","grant_id":2,"new_wording_id":2}`

    _ = enter("/corrections", reclassifying(2, is_substantial: false))
    expect ask("ann").json_at("decision") == `{"outcome":"permitted","grant_id":2}`
  })
}

// Each table has 1,500 rows that decide nothing on either side of the one that does, so a query
// that's cut short at either end gives another answer.
test "a long history is read to both of its ends" {
  with_wording(() => {
    numbers: Sql = """
      ledger_clock, generate_series(1, 3001) as n,
      lateral (select '2027-01-02Z'::timestamptz + n * interval '1 second' as at) as early
      """
    expect refusal_of([
      "update ledger_clock set settled_at = settled_at + {1us}",
      """
        insert into wording (text, purposes, is_substantial, effective_at, recorded_at, recorded_by)
        select 'News?', array['news'], n = 1501,
          case n when 1501 then '2027-02-10Z' else at end, settled_at, 1
        from {numbers} order by n
        """,
      """
        insert into consent_grant
          (customer, purpose, channel, wording_id, made_at, expires_at, recorded_at, recorded_by)
        select 'ann', 'news', 'email', 1,
          case n when 1501 then '2027-01-10Z' else at end, '2027-12-01Z', settled_at, 1
        from {numbers} order by n
        """,
      """
        insert into withdrawal (customer, made_at, recorded_at, recorded_by)
        select 'ann', case n when 1501 then '2027-02-20Z' else at end, settled_at, 1
        from {numbers} order by n
        """,
    ]) is none

    expect list("02-01").json_at("recipients") == `[{"customer":"ann","grant_id":1501}]`
    expect ask("ann", at: "02-10").json_at("decision")
      == `{"outcome":"wording_changed","grant_id":1501,"new_wording_id":1502}`
    expect ask("ann", at: "02-20").json_at("decision")
      == `{"outcome":"withdrawn","grant_id":1501,"withdrawal_id":1501}`
  })
}
