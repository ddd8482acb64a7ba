// What the service takes for the present, whatever the machine's clock does.
import json
import keys { KeyChecks }
import time
import server/scenarios { move_clock }
import /src/main { with_server }
import ./helpers {
  ask, enter, fake_keys, grant, list, names, outcome, parsed, refusal, sent, with_wording,
  withdrawal, wording,
}

with scenarios
with Keys, KeyChecks = fake_keys()

test "each entry is recorded later than the last, even if the clock is set back" {
  with_server(() => {
    first = enter("/wordings", wording("now"))
    move_clock(-1h)
    expect parsed(enter("/wordings", wording("now"))) == parsed(first) + 1us
  })
}

test "a withdrawal takes effect at once, even if the clock is set back" {
  with_wording(() => {
    _ = enter("/grants", grant("ann", on: "now"))
    move_clock(-1h)
    expect outcome("ann") == "permitted"
    _ = enter("/withdrawals", withdrawal("ann", on: "now"))
    expect outcome("ann") == "withdrawn"
  })
}

test "the future begins a microsecond after the present" {
  with_wording(() => {
    // The service's "now" stands still while the clock is behind.
    present = parsed(ask("ann").text_at("known_at"))
    move_clock(-1h)
    expect ask("ann", known_at: time.format(present)).status() == 200

    soon = time.format(present + 1us)
    expect ask("ann", known_at: soon).text_at("code") == "in_future"
    expect list("now", known_at: soon).text_at("code") == "in_future"
    expect refusal("/audits", json.object().put("known_at", soon).finish()) == "in_future"

    // An entry moves the present on by a microsecond.
    too_soon = time.format(present + 2us)
    expect refusal("/grants", grant("ann", on: too_soon)) == "in_future"
    expect refusal("/withdrawals", withdrawal("ann", on: too_soon)) == "in_future"
    expect refusal("/messages", sent(["ann"], on: too_soon)) == "in_future"
    expect enter("/grants", grant("ann", on: soon)) == soon
  })
}

test "a contact now is at the present, whichever moment's knowledge is used" {
  with_wording(() => {
    granted = enter("/grants", grant("ann", on: "01-10", until: "03-02"))
    move_clock(24h)
    expect outcome("ann", known_at: granted) == "expired"
    expect names(list("now", known_at: granted)) == ""

    present = ask("ann")
    expect present.text_at("at") == present.text_at("known_at")
  })
}

test "a grant expires even if nothing has been entered or asked since it was made" {
  with_wording(() => {
    _ = enter("/grants", grant("ann", on: "01-10", until: "03-02"))
    move_clock(24h)
    if each(true, false) {
      expect outcome("ann") == "expired"
    } else {
      expect names(list("now")) == ""
    }
  })
}
