// Proofs of what a correction does.
part of rules

// `then` is `now` without the entries and corrections that were recorded after that moment.
pub spec fn is_rewound(then: Facts, now: Facts, moment: Moment) -> Bool {
  then.wordings == now.wordings
      .filter(fact => fact.recorded_at <= moment)
      .map(fact => Wording { ..fact, corrected_at: if_by(fact.corrected_at, moment) })
    and then.loaded.grants
      == now.loaded.grants
        .filter(fact => fact.recorded_at <= moment)
        .map(fact => Grant { ..fact, corrected_at: if_by(fact.corrected_at, moment) })
    and then.loaded.withdrawals
      == now.loaded.withdrawals
        .filter(fact => fact.recorded_at <= moment)
        .map(fact => Withdrawal { ..fact, corrected_at: if_by(fact.corrected_at, moment) })
}

spec fn if_by(corrected_at: Moment?, moment: Moment) -> Moment? {
  if is_corrected(corrected_at, moment) { corrected_at } else { none }
}

// So they give the same decisions and lists, by the two proofs of repeating above.
pub proof fn a_correction_changes_nothing_before_it(
  then: Facts,
  now: Facts,
  moment: Moment,
  contact: Contact,
  known_at: Moment,
) {
  require is_rewound(then, now, moment), known_at <= moment

  claim know_the_same(then.wordings, then.loaded, now.wordings, now.loaded, contact, known_at)
}

// `ideal` has none of the mistakes that were corrected by `known_at`, and has the rest from
// `start`.
pub proof fn corrected_facts_are_as_if_right_from_the_start(
  facts: Facts,
  ideal: Facts,
  start: Moment,
  contact: Contact,
  known_at: Moment,
) {
  require start <= known_at
  require ideal.wordings
    == facts.wordings
      .filter(fact => stands(fact.recorded_at, fact.corrected_at, known_at))
      .map(fact => Wording { ..fact, recorded_at: start, corrected_at: none })
  require ideal.loaded.grants
    == facts.loaded.grants
      .filter(fact => stands(fact.recorded_at, fact.corrected_at, known_at))
      .map(fact => Grant { ..fact, recorded_at: start, corrected_at: none })
  require ideal.loaded.withdrawals
    == facts.loaded.withdrawals
      .filter(fact => stands(fact.recorded_at, fact.corrected_at, known_at))
      .map(fact => Withdrawal { ..fact, recorded_at: start, corrected_at: none })

  claim know_the_same(facts.wordings, facts.loaded, ideal.wordings, ideal.loaded, contact, known_at)
}

pub proof fn no_decision_rests_on_a_known_mistake(
  facts: Facts,
  contact: Contact,
  known_at: Moment,
) {
  spec decision = facts.decide(contact, known_at)

  claim if decision.grant_id is some(id) {
    any grant in facts.loaded.grants {
      grant.id == id and not is_corrected(grant.corrected_at, known_at)
    }
  }

  claim if decision.withdrawal_id is some(id) {
    any no in facts.loaded.withdrawals {
      no.id == id and not is_corrected(no.corrected_at, known_at)
    }
  }

  claim if decision.new_wording_id is some(id) {
    any change in facts.wordings {
      change.id == id and change.is_substantial and not is_corrected(change.corrected_at, known_at)
    }
  }
}

pub proof fn staff_are_never_blamed_for_trusting_a_mistake(
  then: Facts,
  now: Facts,
  sent: Contact,
  known_at: Moment,
) {
  require is_rewound(then, now, sent.at)
  require then.decide(sent, known_at: sent.at).outcome == :permitted

  claim now.review(sent, known_at).verdict != :forbidden

  a_correction_changes_nothing_before_it(then, now, sent.at, sent, known_at: sent.at)
  later_news_is_never_blamed_on_staff(then, now, sent, known_at)
}
