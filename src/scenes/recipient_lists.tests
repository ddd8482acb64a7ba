// Who is on a list, its pages, and asking for it again.
import keys { KeyChecks }
import tasks
import server/scenarios { Reply, kill, move_clock, start }
import ./helpers {
  admin, enter, fake_keys, grant, is_repeatable, list, names, with_wording, withdrawal, wording,
}

with scenarios
with Keys, KeyChecks = fake_keys()

test "a list has those whose grants will be good on the planned date" {
  with_wording(() => {
    _ = enter("/withdrawals", withdrawal("cy", on: "02-01"))
    for name in ["cy", "ann", "ann"] { _ = enter("/grants", grant(name, on: "01-10")) }
    _ = enter("/grants", grant("bo", on: "01-10", until: "04-01"))
    _ = enter("/grants", grant("di", on: "01-10", channel: "sms"))
    expect names(list("01-15")) == "ann bo cy"
    expect names(list("03-15")) == "ann bo"
    expect list("04-01").json_at("recipients") == `[{"customer":"ann","grant_id":3}]`
  })
}

test "capitals make another customer, and every channel has its own list" {
  with_wording(() => {
    channels = ["email", "sms", "phone", "post", "push"]
    for channel in channels {
      for name in ["ann", "Ann", channel] {
        _ = enter("/grants", grant(name, on: "01-10", channel: channel))
      }
    }

    _ = enter("/withdrawals", withdrawal("Ann", on: "01-20", channel: none))
    for channel in channels {
      expect names(list("now", channel: channel)) == "ann {channel}"
    }
  })
}

test "a list's later pages keep to what was known at its first" {
  with_wording(() => {
    for name in ["a", "b", "c", "e"] { _ = enter("/grants", grant(name, on: "01-10")) }
    for name in ["a", "b"] { _ = enter("/withdrawals", withdrawal(name, on: "01-20")) }
    first = list("now", limit: 2)
    expect names(first) == ""

    _ = enter("/withdrawals", withdrawal("c", on: "01-20"))
    _ = enter("/grants", grant("d", on: "01-10"))
    second = admin().post("/recipient-lists", first.json_at("next"))
    expect names(second) == "c e" and not second.contains("next")
  })
}

test "a list's later pages keep to the planned moment of its first" {
  with_wording(() => {
    for name in ["a", "b"] {
      _ = enter("/grants", grant(name, on: "01-10", until: "03-02"))
    }

    first = list("now", limit: 1)
    move_clock(24h)
    second = admin().post("/recipient-lists", first.json_at("next"))
    expect names(second) == "b" and second.text_at("at") == first.text_at("at")
  })
}

test "a past list outlasts late news, a restart and a clock that's set back" {
  with_wording(() => {
    _ = enter("/grants", grant("ann", on: "01-10"))
    move_clock(2h)
    earlier = list("04-01", known_at: "2027-03-01T10:00:00Z")
    expect names(earlier) == "ann"

    kill()
    move_clock(-2h)
    start([])
    _ = enter("/grants", grant("bo", on: "01-10"))
    _ = enter("/withdrawals", withdrawal("ann", on: "01-20"))
    expect names(list("04-01")) == "bo"
    _ = enter("/wordings", wording("02-01", is_substantial: true))
    expect names(list("04-01")) == ""
    expect is_repeatable(earlier)
  })
}

fn send_late_news(index: Int) -> Reply {
  client = admin().with_header("idempotency-key", "news-{index}")
  if index == 0 {
    return client.post("/withdrawals", withdrawal("ann", on: "01-20"))
  }

  client.post("/grants", grant("bo", on: "01-10"))
}

test "whatever fails or races, a list can be repeated, and a retry records its news once" {
  set_time_limit(10m)
  with_wording(() => {
    _ = enter("/grants", grant("ann", on: "01-10"))
    replies = simulate(() => tasks.map_index(3, index => {
      if index == 1 { list("04-01") } else { send_late_news(index) }
    }))

    for index in [0, 2] {
      retry = send_late_news(index)
      expect retry.status() == 201
      if replies[index].end is :status(201) { expect retry.body == replies[index].body }
    }

    if replies[1].end is :status(200) { expect is_repeatable(replies[1]) }
    expect names(list("04-01")) == "bo"
    expect admin().get("/withdrawals?customer=ann").int_at("items.size") == 1
    expect admin().get("/grants?customer=bo").int_at("items.size") == 1
  })
}
