// A letter is a withdrawal that has only a day.
import json
import keys { KeyChecks }
import time
import server/scenarios { move_clock }
import server/test_db
import ./helpers {
  admin, ask, audit, correction, covered_by, enter, fake_keys, grant, groups, in_2036, in_february,
  just_before, letter, list, names, news_and_offers, outcome, parsed, refusal, replace_withdrawal,
  replacing, sent, with_field, with_wording, withdrawal,
}

with scenarios
with Keys, KeyChecks = fake_keys()

// ## Entering a letter

test "a letter beats the grants of its day, and forbids none of that day's earlier messages" {
  with_wording(news_and_offers, () => {
    _ = enter("/grants", grant("bo", on: "2026-12-01T09:00:00Z", until: in_2036))
    _ = enter("/messages", sent(["bo"], on: "2026-12-01T15:00:00Z"))
    expect covered_by(letter("bo", on: "2026-12-01", offset: "+01:00")) == 1
    expect admin().get("/withdrawals/1").text_at("made_at") == "2026-12-01T22:59:59.999999Z"
    expect outcome("bo") == "withdrawn"
    expect groups(audit()) == "bo |  | "

    _ = enter("/grants", grant("bo", on: "2026-12-01T23:00:00Z", until: in_2036))
    expect ask("bo").json_at("decision") == `{"outcome":"permitted","grant_id":2}`
  })
}

test "a letter of today counts as made when it's entered" {
  with_wording(news_and_offers, () => {
    _ = enter("/grants", grant("cy", on: "now", until: in_2036))
    move_clock(each(0s, -1h))
    expect covered_by(letter("cy", on: "2027-03-01")) == 1
    shown = admin().get("/withdrawals/1")
    expect shown.text_at("made_at") == shown.text_at("recorded_at")
    expect outcome("cy") == "withdrawn"

    _ = enter("/grants", grant("cy", on: "now", until: in_2036))
    expect outcome("cy") == "permitted"
    expect refusal("/withdrawals", letter("cy", on: "2027-03-03")) == "in_future"
  })
}

test "a letter beats a grant from its day's last microsecond at any offset, and none after" {
  with_wording(news_and_offers, () => {
    offsets = ["Z", "-00:00", "+05:45", "-00:30", "-03:30", "+23:59", "-23:59"]
    for index, offset in offsets {
      customer = "c{index}"
      _ = enter("/grants", grant(customer, on: "2026-12-31T23:59:59.999999{offset}"))
      expect covered_by(letter(customer, "2026-12-31", offset)) == 1
      expect outcome(customer) == "withdrawn"

      _ = enter("/grants", grant(customer, on: "2027-01-01T00:00:00{offset}"))
      expect covered_by(letter(customer, "2026-12-31", offset)) == 1
      expect outcome(customer) == "permitted"
    }
  })
}

test "a day has begun or not by its own offset, however far off it is" {
  with_wording(() => {
    _ = enter("/withdrawals", letter("ann", on: "0000-01-01", offset: "+23:59"))
    expect admin().get("/withdrawals/1").text_at("made_at") == "0000-01-01T00:00:59.999999Z"

    _ = enter("/withdrawals", letter("ann", on: "2027-03-02", offset: "+15:00"))
    _ = enter("/withdrawals", letter("ann", on: "2027-03-01", offset: "-09:00"))
    early = [("2027-03-02", "+14:00"), ("2027-03-01", "-10:00"), ("9999-12-31", "-23:59")]
    for (on, offset) in early {
      expect refusal("/withdrawals", letter("ann", on, offset)) == "in_future"
    }
  })
}

test "a withdrawal takes a moment, or a day with its offset, and no other route takes a day" {
  with_wording(() => {
    malformed: List<Text> = [
      letter("ann", on: "2026-02-30"),
      letter("ann", on: "2026-12-01T00:00:00Z"),
      letter("ann", on: "now"),
      letter("ann", on: "2026-12-01", offset: "+24:00"),
      letter("ann", on: "2026-12-01", offset: "+0100"),
      letter("ann", on: "2026-12-01", offset: ""),
      `{"customer":"ann","made_on":20000,"utc_offset":"Z"}`,
      `{"customer":"ann","made_on":"2026-12-01","utc_offset":60}`,
      `{"customer":"ann","made_on":"2026-12-01"}`,
      `{"customer":"ann","made_on":"2026-12-01","utc_offset":"Z","made_at":"now"}`,
      `{"customer":"ann","made_on":"2026-12-01","made_at":"now"}`,
      `{"customer":"ann","made_at":"2026-12-01T00:00:00Z","utc_offset":"Z"}`,
      `{"customer":"ann","made_at":"2026-12-01"}`,
      `{"customer":"ann","utc_offset":"Z"}`,
      `{"customer":"ann"}`,
      `{"customer":"ann","purpose":"nwes"}`,
    ]

    for body in malformed { expect admin().post("/withdrawals", body).status() == 400 }
    expect test_db.rows("select id from withdrawal").is_empty()

    by_day =
      grant("ann", on: "now").replace(`"made_at":"now"`, `"made_on":"2027-01-10","utc_offset":"Z"`)
    expect admin().post("/grants", by_day).status() == 400
  })
}

// ## Correcting a letter

test "a withdrawal with the wrong date is replaced by one that has only a day" {
  with_wording(granted_by: ["cy"], () => {
    _ = enter("/withdrawals", withdrawal("cy", on: "2026-12-10T00:00:00Z"))
    reply = admin().post("/corrections", replacing("withdrawal", 1, letter("cy", "2026-12-01")))
    corrected = reply.text_at("recorded_at")
    expect reply.json_at("replacement")
      == json.object().put("id", 2).put("recorded_at", corrected).put("grants_covered", 1).finish()

    expect ask("cy", known_at: corrected).json_at("decision")
      == `{"outcome":"withdrawn","grant_id":1,"withdrawal_id":2}`
    expect ask("cy", known_at: just_before(corrected)).json_at("decision")
      == `{"outcome":"withdrawn","grant_id":1,"withdrawal_id":1}`
    expect outcome("cy", "2026-12-05T12:00:00Z", corrected) == "withdrawn"
    expect outcome("cy", "2026-12-05T12:00:00Z", just_before(corrected)) == "permitted"
  })
}

const first_day: Str = "2027-03-01"

fn send_and_agree_again(customer: Text) {
  _ = enter("/messages", sent([customer], on: "now"))
  _ = enter("/grants", grant(customer, on: "now", until: in_2036))
}

test "a letter that's corrected on its day, and again later, keeps its moment" {
  with_wording(granted_by: ["ann"], () => {
    entered = enter("/withdrawals", with_field(letter("ann", first_day), "channel", `"email"`))
    send_and_agree_again("ann")

    bodies = [letter("ann", first_day), with_field(letter("ann", first_day), "evidence", `"no. 7"`)]
    for index, body in bodies {
      shown = replace_withdrawal(index + 1, body, grants_covered: 1)
      expect shown.text_at("made_at") == entered

      found = audit()
      expect groups(found) == " | ann | "
      for (part, id) in [("as_known_when_sent", 1), ("in_hindsight", shown.int_at("id"))] {
        expect found.text_at("forbidden.0.{part}.outcome") == "withdrawn"
        expect found.int_at("forbidden.0.{part}.withdrawal_id") == id
      }

      expect ask("ann").json_at("decision") == `{"outcome":"permitted","grant_id":2}`
      expect names(list("now")) == "ann"
      move_clock(24h)
    }
  })
}

test "a letter that was entered for the wrong customer counts from when it was first entered" {
  with_wording(granted_by: ["bob"], () => {
    entered = enter("/withdrawals", letter("bo", first_day))
    send_and_agree_again("bob")
    expect replace_withdrawal(1, letter("bob", first_day), grants_covered: 1).text_at("made_at")
      == entered
    expect groups(audit()) == " |  | bob"
    expect ask("bob").json_at("decision") == `{"outcome":"permitted","grant_id":2}`
  })
}

test "a letter that's moved to another day goes by its entries within that day" {
  with_wording(() => {
    for name in ["cy", "di"] { _ = enter("/withdrawals", letter(name, first_day)) }
    expect replace_withdrawal(1, letter("cy", "2026-12-01"), grants_covered: 0).text_at("made_at")
      == "2026-12-01T23:59:59.999999Z"

    next_day = letter("di", "2027-03-02")
    expect refusal("/corrections", replacing("withdrawal", 2, next_day)) == "in_future"
    move_clock(24h)
    moved = replace_withdrawal(2, next_day, grants_covered: 0)
    expect moved.text_at("made_at") == moved.text_at("recorded_at")

    move_clock(24h)
    expect replace_withdrawal(moved.int_at("id"), next_day, grants_covered: 0).text_at("made_at")
      == moved.text_at("recorded_at")
  })
}

test "a letter that's struck out and entered again replaces nothing, so it has a new moment" {
  with_wording(granted_by: ["cy"], () => {
    _ = enter("/withdrawals", letter("cy", first_day))
    _ = enter("/grants", grant("cy", on: "now", until: in_2036))
    expect ask("cy").json_at("decision") == `{"outcome":"permitted","grant_id":2}`

    _ = enter("/corrections", correction("withdrawal", [1]))
    expect covered_by(letter("cy", first_day)) == 2
    shown = admin().get("/withdrawals/2")
    expect shown.text_at("made_at") == shown.text_at("recorded_at")
    expect ask("cy").json_at("decision") == `{"outcome":"withdrawn","grant_id":2,"withdrawal_id":2}`
  })
}

type Slip = customer | purpose | channel | evidence | day
type Hours = Int where 1 <= it <= 24
type Sequel = agree | send | pass(Hours) | miscorrect(Slip)
type Sequels = List<Sequel> where it.size <= 8
type Zone = Int where -12 <= it <= 14

fn with_slip(slip: Slip, on: Str, offset: Str) -> Text {
  match slip {
    :customer => letter("somebody", on, offset)
    :purpose => with_field(letter("mended", on, offset), "purpose", `"offers"`)
    :channel => with_field(letter("mended", on, offset), "channel", `"sms"`)
    :evidence => with_field(letter("mended", on, offset), "evidence", `"another's"`)
    :day => letter("mended", "2026-12-01", offset)
  }
}

// Two customers send the same letter, and all that follows happens to both. Only one's letter is
// entered right the first time.
test "a corrected letter gives the same answers as one that was right from the start" (
  slip: Slip,
  sequels: Sequels,
  zone: Zone,
  is_late: Bool,
) {
  set_time_limit(5m)
  with_wording(news_and_offers, () => {
    twins: List<Text> = ["mended", "right"]
    for name in twins { _ = enter("/grants", grant(name, in_february, in_2036)) }

    offset = "{if zone < 0 { "-" } else { "+" }}{zone.abs().zero_pad(2)}:00"
    local_time = parsed(ask("right").text_at("at")) + 1h * zone - if is_late { 24h } else { 0s }
    on = copy time.format(local_time)[..10]
    _ = enter("/withdrawals", letter("right", on, offset))
    var id = admin().post("/withdrawals", with_slip(slip, on, offset)).int_at("id")

    var moments = List<Text>()
    for sequel in sequels {
      match sequel {
        :agree => for name in twins { _ = enter("/grants", grant(name, "now", in_2036)) }
        :send => _ = enter("/messages", sent(twins, on: "now"))
        :pass(hours) => move_clock(1h * hours)
        :miscorrect(next) => {
          body = replacing("withdrawal", id, with_slip(next, on, offset))
          id = admin().post("/corrections", body).int_at("replacement.id")
        }
      }

      moments.push(ask("right").text_at("at"))
    }

    _ = enter("/corrections", replacing("withdrawal", id, letter("mended", on, offset)))
    for at in moments + ["now"] {
      expect outcome("mended", at) == outcome("right", at)
      expect names(list(at))
        == if outcome("right", at) == "permitted" { "mended right" } else { "" }
    }

    expect audit(`{"customer":"mended"}`).int_at("permitted.size")
      == audit(`{"customer":"right"}`).int_at("permitted.size")
  })
}

test "a replacement goes by its own offset, and by no other kind's corrections" {
  with_wording(granted_by: ["ann"], () => {
    _ = enter("/withdrawals", letter("bo", first_day))
    entered = enter("/withdrawals", withdrawal("ann", on: "01-20"))

    // Grant 2 replaces grant 1, but withdrawal 2 replaces nothing.
    _ = enter("/corrections", replacing("grant", 1, grant("ann", in_february, in_2036)))
    move_clock(24h)

    // It was entered just after 09:00 UTC, when these places' days had just begun or ended.
    (on, offset, made_at) = each(
      ("2027-03-01", "-09:00", entered),
      ("2027-03-01", "+14:59", entered),
      ("2027-03-02", "+15:00", entered),
      ("2027-03-01", "+15:00", "2027-03-01T08:59:59.999999Z"),
      ("2027-03-01", "-09:01", "now"),
    )
    shown = replace_withdrawal(2, letter("ann", on, offset), grants_covered: 1)
    expect shown.text_at("made_at")
      == if made_at == "now" { shown.text_at("recorded_at") } else { made_at }
  })
}
