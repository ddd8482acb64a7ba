fn day(number: Int) -> Moment { Moment.epoch() + 24h * number }

fn wording(id: Int, on: Int, is_substantial: Bool = false) -> Wording {
  Wording { id, purposes: ["news"], is_substantial, effective_at: day(on), recorded_at: day(0) }
}

// Ann agrees to news by email, for 100 days.
fn grant(id: Int, on: Int, wording_id: Int = 1) -> Grant {
  Grant {
    id,
    customer: "ann",
    purpose: "news",
    channel: :email,
    wording_id,
    made_at: day(on),
    expires_at: day(on + 100),
    recorded_at: day(on),
  }
}

fn withdrawal(id: Int, on: Int) -> Withdrawal {
  Withdrawal {
    id,
    customer: "ann",
    purpose: "news",
    channel: :email,
    made_at: day(on),
    recorded_at: day(on),
  }
}

fn news(on: Int) -> Contact {
  Contact { customer: "ann", purpose: "news", channel: :email, at: day(on) }
}

const first_wording: List<Wording> = [wording(1, on: 0)]
const much_later = day(1000)

fn outcome(history: History, contact: Contact, known_at: Moment = much_later) -> Outcome {
  decide(first_wording, history, contact, known_at).outcome
}

test "a grant runs from the moment it's made until just before it expires" {
  history = History { grants: [grant(1, on: 10)] }
  expect outcome(history, Contact { ..news(10), at: day(10) - 1us }) == :no_grant
  expect outcome(history, news(10)) == :permitted
  expect outcome(history, Contact { ..news(110), at: day(110) - 1us }) == :permitted
  expect outcome(history, news(110)) == :expired
}

test "a grant is for one customer, one purpose and one channel" {
  history = History { grants: [grant(1, on: 10)] }
  expect outcome(history, Contact { ..news(20), customer: "bo" }) == :no_grant
  expect outcome(history, Contact { ..news(20), purpose: "offers" }) == :no_grant
  expect outcome(history, Contact { ..news(20), channel: :sms }) == :no_grant
}

test "a withdrawal beats an earlier grant that was entered after it, and wins a tie" {
  late_grant = Grant { ..grant(1, on: each(10, 20)), recorded_at: day(50) }
  history = History {
    grants: [late_grant],
    withdrawals: [withdrawal(7, on: 20), withdrawal(8, on: 5)],
  }

  expect decide(first_wording, history, news(20), much_later)
    == Decision { outcome: :withdrawn, grant_id: 1, withdrawal_id: 7 }
}

test "a withdrawal leaves alone earlier contacts and later grants" {
  history = History {
    grants: [grant(2, on: 30), grant(1, on: 10)],
    withdrawals: [withdrawal(1, on: 20)],
  }

  expect outcome(history, news(19)) == :permitted
  expect outcome(history, news(29)) == :withdrawn
  expect decide(first_wording, history, news(30), much_later)
    == Decision { outcome: :permitted, grant_id: 2 }
  expect decide(first_wording, history, news(130), much_later)
    == Decision { outcome: :expired, grant_id: 2 }
}

fn outcome_after(withdrawn: Withdrawal) -> Outcome {
  outcome(History { grants: [grant(1, on: 10)], withdrawals: [withdrawn] }, news(30))
}

test "a withdrawal reaches what it names, and everything that it leaves open" {
  usual = withdrawal(1, on: 20)
  expect outcome_after(Withdrawal { ..usual, purpose: none }) == :withdrawn
  expect outcome_after(Withdrawal { ..usual, channel: none }) == :withdrawn
  expect outcome_after(Withdrawal { ..usual, purpose: none, channel: :sms }) == :permitted
  expect outcome_after(Withdrawal { ..usual, purpose: "offers", channel: none }) == :permitted
  expect outcome_after(Withdrawal { ..usual, customer: "bo" }) == :permitted
}

test "a late withdrawal changes what was true, but not what was known" {
  paper = Withdrawal { ..withdrawal(1, on: 20), recorded_at: day(50) }
  history = History { grants: [grant(1, on: 10)], withdrawals: [paper] }
  expect outcome(history, news(30), known_at: day(50) - 1us) == :permitted
  expect outcome(history, news(30), known_at: day(50)) == :withdrawn
}

test "a struck-out grant counts until its correction is known, whatever moment is asked about" {
  history = History { grants: [Grant { ..grant(1, on: 10), corrected_at: day(50) }] }
  contact = news(each(30, 60))
  expect outcome(history, contact, known_at: day(50) - 1us) == :permitted
  expect outcome(history, contact, known_at: day(50)) == :no_grant
}

test "a shorter grant doesn't cut an earlier one short" {
  history = History {
    grants: [grant(1, on: 10), Grant { ..grant(2, on: 20), expires_at: day(25) }],
  }

  expect decide(first_wording, history, news(30), much_later)
    == Decision { outcome: :permitted, grant_id: 1 }
}

test "only a substantial change needs a fresh agreement, and an old form isn't one" {
  wordings = [
    wording(4, on: 60),
    wording(3, on: 40, is_substantial: true),
    wording(2, on: 20),
    wording(1, on: 0),
  ]
  var history = History { grants: [grant(1, on: 10), grant(2, on: 45, wording_id: 2)] }
  expect decide(wordings, history, news(39), much_later).outcome == :permitted
  expect decide(wordings, history, news(40), much_later).outcome == :wording_changed
  expect decide(wordings, history, news(70), much_later)
    == Decision { outcome: :wording_changed, grant_id: 2, new_wording_id: 3 }

  history.grants.push(grant(3, on: 50, wording_id: 3))
  expect decide(wordings, history, news(70), much_later).outcome == :permitted
}

test "a change from before the upgrade ends other purposes' grants only for a known_at before it" {
  change = Wording {
    ..wording(2, on: 20, is_substantial: true),
    purposes: ["offers"],
    ends_all_until: day(50),
  }

  wordings = [wording(1, on: 0), change]
  history = History { grants: [grant(1, on: 10)] }
  contact = news(each(30, 60))
  expect decide(wordings, history, contact, known_at: day(50) - 1us)
    == Decision { outcome: :wording_changed, grant_id: 1, new_wording_id: 2 }
  expect decide(wordings, history, contact, known_at: day(50))
    == Decision { outcome: :permitted, grant_id: 1 }
}

test "a purpose is covered only by wording that names it, once that takes effect" {
  wordings = [wording(1, on: 0), Wording { ..wording(2, on: 20), purposes: ["news", "offers"] }]
  on_old = History { grants: [Grant { ..grant(1, on: 10), purpose: "offers" }] }
  on_new = History { grants: [Grant { ..grant(1, on: 10, wording_id: 2), purpose: "offers" }] }
  offers = Contact { ..news(20), purpose: "offers" }
  expect decide(wordings, on_old, offers, much_later).outcome == :not_in_wording
  expect decide(wordings, on_new, offers, much_later).outcome == :permitted
  expect decide(wordings, on_new, Contact { ..offers, at: day(19) }, much_later).outcome
    == :not_in_wording
}

test "of facts from one moment, a decision names the highest id, whatever their order" {
  (first, second) = each((1, 2), (2, 1))
  var history = History { grants: [grant(first, on: 10), grant(second, on: 10)] }
  expect decide(first_wording, history, news(30), much_later)
    == Decision { outcome: :permitted, grant_id: 2 }

  history.withdrawals = [withdrawal(first, on: 20), withdrawal(second, on: 20)]
  expect decide(first_wording, history, news(30), much_later)
    == Decision { outcome: :withdrawn, grant_id: 2, withdrawal_id: 2 }
}
