// What permission means, in the specification's words, and what follows from that. None of this
// runs, and it shares no function with the code in consent.stet, which is proved to agree with it.

import ./consent {
  Contact, Decision, Facts, Grant, History, Plan, Recipient, Verdict, Withdrawal, Wording,
}

pub spec fn may_contact(facts: Facts, contact: Contact, known_at: Moment) -> Bool {
  is_permitted(facts.wordings, facts.loaded, contact, known_at)
}

pub spec fn is_permitted(
  wordings: [Wording],
  history: History,
  contact: Contact,
  known_at: Moment,
) -> Bool {
  any grant in history.grants {
    allows(grant, wordings, history.withdrawals, contact, known_at)
  }
}

pub spec fn allows(
  grant: Grant,
  wordings: [Wording],
  withdrawals: [Withdrawal],
  contact: Contact,
  known_at: Moment,
) -> Bool {
  agrees_to(grant, contact, known_at)
    and contact.at < grant.expires_at
    and not is_withdrawn(grant, withdrawals, contact, known_at)
    and has_good_wording(grant, wordings, contact, known_at)
}

// A fact counts from when it's recorded until a correction of it is.
spec fn stands(recorded_at: Moment, corrected_at: Moment?, known_at: Moment) -> Bool {
  match corrected_at {
    none => recorded_at <= known_at
    some(corrected) => recorded_at <= known_at < corrected
  }
}

pub spec fn agrees_to(grant: Grant, contact: Contact, known_at: Moment) -> Bool {
  stands(grant.recorded_at, grant.corrected_at, known_at)
    and grant.made_at <= contact.at
    and grant.customer == contact.customer
    and grant.purpose == contact.purpose
    and grant.channel == contact.channel
}

spec fn is_withdrawn(
  grant: Grant,
  withdrawals: [Withdrawal],
  contact: Contact,
  known_at: Moment,
) -> Bool {
  any withdrawal in withdrawals {
    objects_to(withdrawal, contact, known_at) and grant.made_at <= withdrawal.made_at
  }
}

pub spec fn objects_to(withdrawal: Withdrawal, contact: Contact, known_at: Moment) -> Bool {
  stands(withdrawal.recorded_at, withdrawal.corrected_at, known_at)
    and withdrawal.made_at <= contact.at
    and withdrawal.customer == contact.customer
    and (if withdrawal.purpose is some(purpose) { purpose == contact.purpose } else { true })
    and (if withdrawal.channel is some(channel) { channel == contact.channel } else { true })
}

spec fn has_good_wording(
  grant: Grant,
  wordings: [Wording],
  contact: Contact,
  known_at: Moment,
) -> Bool {
  any wording in wordings {
    backs(wording, grant, contact.at, known_at)
      and not is_superseded(wording, wordings, contact, known_at)
  }
}

pub spec fn backs(wording: Wording, grant: Grant, at: Moment, known_at: Moment) -> Bool {
  wording.id == grant.wording_id
    and wording.purposes.has(grant.purpose)
    and has_begun(wording, at, known_at)
}

spec fn is_superseded(
  wording: Wording,
  wordings: [Wording],
  contact: Contact,
  known_at: Moment,
) -> Bool {
  any newer in wordings {
    is_change_for(newer, contact, known_at) and wording.effective_at < newer.effective_at
  }
}

// It's a substantial change that's in effect, for the contact's purpose.
pub spec fn is_change_for(wording: Wording, contact: Contact, known_at: Moment) -> Bool {
  wording.is_substantial
    and has_begun(wording, contact.at, known_at)
    and (wording.purposes.has(contact.purpose) or is_under_the_old_rule(wording, known_at))
}

// The knowledge is from when a substantial change applied to every purpose.
spec fn is_under_the_old_rule(wording: Wording, known_at: Moment) -> Bool {
  wording.ends_all_until is some(upgraded_at) and known_at < upgraded_at
}

pub spec fn has_begun(wording: Wording, at: Moment, known_at: Moment) -> Bool {
  stands(wording.recorded_at, wording.corrected_at, known_at) and wording.effective_at <= at
}

// ## What a decision says

// The outcome is the right one, and so is everything that's given as its evidence.
pub spec fn is_right(
  decision: Decision,
  wordings: [Wording],
  history: History,
  contact: Contact,
  known_at: Moment,
) -> Bool {
  (decision.outcome == :permitted) == is_permitted(wordings, history, contact, known_at)
    and if decision.outcome == :no_grant {
      decision == Decision { outcome: :no_grant }
        and every grant in history.grants { not agrees_to(grant, contact, known_at) }
    } else {
      any grant in history.grants {
        agrees_to(grant, contact, known_at)
          and is_true_of(decision, grant, wordings, history.withdrawals, contact, known_at)
          and is_last_candidate(grant, wordings, history, contact, known_at)
      }
    }
}

// No later grant could be named in its place. One that allows the contact can only give way to
// another that does.
pub spec fn is_last_candidate(
  grant: Grant,
  wordings: [Wording],
  history: History,
  contact: Contact,
  known_at: Moment,
) -> Bool {
  every other in history.grants {
    if agrees_to(other, contact, known_at)
        and (other.made_at, other.id) > (grant.made_at, grant.id) {
      allows(grant, wordings, history.withdrawals, contact, known_at)
        and not allows(other, wordings, history.withdrawals, contact, known_at)
    }
  }
}

// The decision names this grant, says what became of it, and names whatever ended it. If several
// things did, a withdrawal comes first, and then expiry.
pub spec fn is_true_of(
  decision: Decision,
  grant: Grant,
  wordings: [Wording],
  withdrawals: [Withdrawal],
  contact: Contact,
  known_at: Moment,
) -> Bool {
  decision.grant_id == grant.id
    and (decision.outcome == :withdrawn) == is_withdrawn(grant, withdrawals, contact, known_at)
    and (decision.outcome is :withdrawn | :expired or contact.at < grant.expires_at)
    and (decision.outcome == :withdrawn or decision.withdrawal_id is none)
    and (decision.outcome == :wording_changed or decision.new_wording_id is none)
    and match decision.outcome {
      :permitted => allows(grant, wordings, withdrawals, contact, known_at)
      :no_grant => false
      :withdrawn => any withdrawal in withdrawals {
        decision.withdrawal_id == withdrawal.id
          and is_last_objection(withdrawal, withdrawals, contact, known_at)
          and grant.made_at <= withdrawal.made_at
      }
      :expired => grant.expires_at <= contact.at
      :not_in_wording => every wording in wordings {
        not backs(wording, grant, contact.at, known_at)
      }
      :wording_changed => any newer in wordings {
        decision.new_wording_id == newer.id
          and is_last_change(newer, wordings, contact, known_at)
          and any agreed in wordings {
            backs(agreed, grant, contact.at, known_at) and agreed.effective_at < newer.effective_at
          }
      }
    }
}

pub spec fn is_last_objection(
  withdrawal: Withdrawal,
  withdrawals: [Withdrawal],
  contact: Contact,
  known_at: Moment,
) -> Bool {
  objects_to(withdrawal, contact, known_at) and every other in withdrawals {
    if objects_to(other, contact, known_at) {
      (other.made_at, other.id) <= (withdrawal.made_at, withdrawal.id)
    }
  }
}

pub spec fn is_last_change(
  wording: Wording,
  wordings: [Wording],
  contact: Contact,
  known_at: Moment,
) -> Bool {
  is_change_for(wording, contact, known_at) and every other in wordings {
    if is_change_for(other, contact, known_at) {
      (other.effective_at, other.id) <= (wording.effective_at, wording.id)
    }
  }
}

// ## What a list says

// It has exactly those of `customers` who may be contacted, in order, each with their evidence.
pub spec fn is_the_list(
  recipients: [Recipient],
  facts: Facts,
  customers: [Text],
  plan: Plan,
  known_at: Moment,
) -> Bool {
  recipients.map(recipient => recipient.customer)
      == customers.filter(customer => may_contact(facts, planned(plan, customer), known_at))
    and every recipient in recipients { has_evidence(recipient, facts, plan, known_at) }
}

// It names the latest grant that allows the contact.
pub spec fn has_evidence(recipient: Recipient, facts: Facts, plan: Plan, known_at: Moment) -> Bool {
  contact = planned(plan, recipient.customer)
  any grant in facts.loaded.grants {
    grant.id == recipient.grant_id
      and allows(grant, facts.wordings, facts.loaded.withdrawals, contact, known_at)
      and is_last_candidate(grant, facts.wordings, facts.loaded, contact, known_at)
  }
}

pub spec fn planned(plan: Plan, customer: Text) -> Contact {
  Contact { customer, purpose: plan.purpose, channel: plan.channel, at: plan.at }
}

// ## What an audit says

pub spec fn due_verdict(facts: Facts, sent: Contact, known_at: Moment) -> Verdict {
  if may_contact(facts, sent, known_at) {
    :permitted
  } else if may_contact(facts, sent, known_at: sent.at) {
    :forbidden_in_hindsight
  } else {
    :forbidden
  }
}

// ## Harm that never happens

// The decision gives this grant as its evidence, and it's the customer's own for such a contact.
spec fn rests_on(decision: Decision, grant: Grant, contact: Contact) -> Bool {
  decision.grant_id == grant.id
    and (grant.customer, grant.purpose, grant.channel)
      == (contact.customer, contact.purpose, contact.channel)
}

// Nothing here says when the grants were entered, or where they are in the list.
pub proof fn no_means_no(facts: Facts, contact: Contact, known_at: Moment, no: Withdrawal) {
  spec decision = facts.decide(contact, known_at)

  require facts.loaded.withdrawals.has(no), no.recorded_at <= known_at, no.made_at <= contact.at
  require not is_corrected(no.corrected_at, known_at)
  require no.customer == contact.customer
  require no.purpose is none or no.purpose == contact.purpose
  require no.channel is none or no.channel == contact.channel

  claim if decision.outcome == :permitted {
    any grant in facts.loaded.grants {
      rests_on(decision, grant, contact) and no.made_at < grant.made_at
    }
  }
}

pub proof fn an_expired_grant_permits_nothing(facts: Facts, contact: Contact, known_at: Moment) {
  spec decision = facts.decide(contact, known_at)

  claim if decision.outcome == :permitted {
    any grant in facts.loaded.grants {
      rests_on(decision, grant, contact) and grant.made_at <= contact.at < grant.expires_at
    }
  }
}

pub proof fn old_wording_never_covers_a_new_purpose(
  facts: Facts,
  contact: Contact,
  known_at: Moment,
) {
  spec decision = facts.decide(contact, known_at)

  claim if decision.outcome == :permitted {
    any grant in facts.loaded.grants {
      rests_on(decision, grant, contact) and any agreed in facts.wordings {
        agreed.id == grant.wording_id and agreed.purposes.has(contact.purpose)
      }
    }
  }
}

// Nothing here says what the other wordings are, so no later one brings an ended grant back.
pub proof fn a_substantial_change_needs_a_fresh_agreement(
  facts: Facts,
  contact: Contact,
  known_at: Moment,
  change: Wording,
) {
  spec decision = facts.decide(contact, known_at)

  require facts.wordings.has(change), change.is_substantial
  require change.purposes.has(contact.purpose) or is_under_the_old_rule(change, known_at)
  require change.recorded_at <= known_at, change.effective_at <= contact.at
  require not is_corrected(change.corrected_at, known_at)

  claim if decision.outcome == :permitted {
    any grant in facts.loaded.grants {
      rests_on(decision, grant, contact) and any agreed in facts.wordings {
        agreed.id == grant.wording_id and change.effective_at <= agreed.effective_at
      }
    }
  }
}

// The wordings that leave a purpose out might as well not be there. They end no grant for it, bring
// none back, and are never given as the reason.
pub proof fn a_wording_affects_only_its_own_purposes(
  facts: Facts,
  without: Facts,
  contact: Contact,
  known_at: Moment,
) {
  require without.wordings
    == facts.wordings.filter(wording => wording.purposes.has(contact.purpose))
  require without.loaded.grants == facts.loaded.grants
  require without.loaded.withdrawals == facts.loaded.withdrawals
  require has_unique_ids(facts.loaded.grants)
  require every wording in facts.wordings {
    if wording.ends_all_until is some(upgraded_at) { upgraded_at <= known_at }
  }

  claim facts.decide(contact, known_at) == without.decide(contact, known_at)

  prove every grant in facts.loaded.grants {
    if agrees_to(grant, contact, known_at) {
      has_good_wording(grant, facts.wordings, contact, known_at)
        == has_good_wording(grant, without.wordings, contact, known_at)
    }
  }
}

// Whatever is entered afterward, a message that was permitted by all that staff knew when they sent
// it is never held against them.
pub proof fn later_news_is_never_blamed_on_staff(
  then: Facts,
  now: Facts,
  sent: Contact,
  known_at: Moment,
) {
  require know_the_same(
    then.wordings,
    then.loaded,
    now.wordings,
    now.loaded,
    sent,
    known_at: sent.at,
  )
  require then.decide(sent, known_at: sent.at).outcome == :permitted

  claim now.review(sent, known_at).verdict != :forbidden

  only_what_was_known_matters(then.wordings, then.loaded, now.wordings, now.loaded, sent, sent.at)
}

// ## The same question gets the same answer

// The two have the same facts that bear on this contact and stand at `known_at`. They may differ in
// their order, in when each was recorded or will be corrected, in anything that was recorded later
// or had been corrected, and in other contacts' facts.
pub spec fn know_the_same(
  wordings: [Wording],
  history: History,
  other_wordings: [Wording],
  other_history: History,
  contact: Contact,
  known_at: Moment,
) -> Bool {
  is_known_to(wordings, history, other_wordings, other_history, contact, known_at)
    and is_known_to(other_wordings, other_history, wordings, history, contact, known_at)
}

spec fn is_known_to(
  wordings: [Wording],
  history: History,
  other_wordings: [Wording],
  other_history: History,
  contact: Contact,
  known_at: Moment,
) -> Bool {
  every fact in wordings {
    if has_begun(fact, contact.at, known_at) {
      any other in other_wordings {
        has_begun(other, contact.at, known_at) and is_same_wording(fact, other)
      }
    }
  }
    and every fact in history.grants {
      if agrees_to(fact, contact, known_at) {
        any other in other_history.grants {
          agrees_to(other, contact, known_at) and is_same_grant(fact, other)
        }
      }
    }
    and every fact in history.withdrawals {
      if objects_to(fact, contact, known_at) {
        any other in other_history.withdrawals {
          objects_to(other, contact, known_at) and is_same_withdrawal(fact, other)
        }
      }
    }
}

// These three compare what happened, and not when staff believed it.
spec fn is_same_wording(a: Wording, b: Wording) -> Bool {
  a == Wording { ..b, recorded_at: a.recorded_at, corrected_at: a.corrected_at }
}

spec fn is_same_grant(a: Grant, b: Grant) -> Bool {
  a == Grant { ..b, recorded_at: a.recorded_at, corrected_at: a.corrected_at }
}

spec fn is_same_withdrawal(a: Withdrawal, b: Withdrawal) -> Bool {
  a == Withdrawal { ..b, recorded_at: a.recorded_at, corrected_at: a.corrected_at }
}

pub proof fn only_what_was_known_matters(
  wordings: [Wording],
  history: History,
  other_wordings: [Wording],
  other_history: History,
  contact: Contact,
  known_at: Moment,
) {
  require know_the_same(wordings, history, other_wordings, other_history, contact, known_at)

  claim is_permitted(wordings, history, contact, known_at)
    == is_permitted(other_wordings, other_history, contact, known_at)
}

pub proof fn stays_right(
  decision: Decision,
  wordings: [Wording],
  history: History,
  other_wordings: [Wording],
  other_history: History,
  contact: Contact,
  known_at: Moment,
) {
  require know_the_same(wordings, history, other_wordings, other_history, contact, known_at)
  require is_right(decision, wordings, history, contact, known_at)

  claim is_right(decision, other_wordings, other_history, contact, known_at)
}

// The reason and the evidence don't change either.
pub proof fn a_decision_can_be_repeated(
  facts: Facts,
  other: Facts,
  contact: Contact,
  known_at: Moment,
) {
  require know_the_same(
    facts.wordings, facts.loaded, other.wordings, other.loaded, contact, known_at,
  )
  require has_unique_ids(facts.loaded.grants)

  claim facts.decide(contact, known_at) == other.decide(contact, known_at)

  again = other.decide(contact, known_at)
  stays_right(again, other.wordings, other.loaded, facts.wordings, facts.loaded, contact, known_at)
}

// It has the same recipients in the same order, and the same grant for each.
pub proof fn a_list_can_be_repeated(
  facts: Facts,
  other: Facts,
  customers: [Text],
  plan: Plan,
  known_at: Moment,
) {
  require every customer in customers {
    know_the_same(
      facts.wordings,
      facts.loaded,
      other.wordings,
      other.loaded,
      planned(plan, customer),
      known_at,
    )
  }

  claim facts.recipients(customers, plan, known_at) == other.recipients(customers, plan, known_at)

  first = facts.recipients(customers, plan, known_at)
  second = other.recipients(customers, plan, known_at)
  prove every customer in customers {
    may_contact(facts, planned(plan, customer), known_at)
      == may_contact(other, planned(plan, customer), known_at)
  } by {
    only_what_was_known_matters(
      facts.wordings,
      facts.loaded,
      other.wordings,
      other.loaded,
      planned(plan, customer),
      known_at,
    )
  }

  prove first.map(recipient => recipient.customer) == second.map(recipient => recipient.customer)
  prove every index in 0..first.size { first[index] == second[index] } by {
    evidence_is_unique(first[index], facts, second[index], other, plan, known_at)
  }
}

proof fn evidence_is_unique(
  recipient: Recipient,
  facts: Facts,
  again: Recipient,
  other: Facts,
  plan: Plan,
  known_at: Moment,
) {
  spec contact = planned(plan, recipient.customer)

  require recipient.customer == again.customer
  require know_the_same(
    facts.wordings, facts.loaded, other.wordings, other.loaded, contact, known_at,
  )
  require has_evidence(recipient, facts, plan, known_at), has_evidence(again, other, plan, known_at)

  claim recipient == again

  prove every grant: Grant {
    allows(grant, facts.wordings, facts.loaded.withdrawals, contact, known_at)
      == allows(grant, other.wordings, other.loaded.withdrawals, contact, known_at)
  }
}

// The table's primary key sees to this.
pub spec fn has_unique_ids(grants: [Grant]) -> Bool {
  every a in grants {
    every b in grants {
      if a.id == b.id { a == b }
    }
  }
}

// ## What a correction does

pub spec fn is_corrected(corrected_at: Moment?, known_at: Moment) -> Bool {
  corrected_at is some(corrected) and corrected <= known_at
}

// `then` is `now` without the entries and corrections that were recorded after that moment.
pub spec fn is_rewound(then: Facts, now: Facts, moment: Moment) -> Bool {
  then.wordings == now.wordings
      .filter(fact => fact.recorded_at <= moment)
      .map(fact => Wording { ..fact, corrected_at: if_by(fact.corrected_at, moment) })
    and then.loaded.grants
      == now.loaded.grants
        .filter(fact => fact.recorded_at <= moment)
        .map(fact => Grant { ..fact, corrected_at: if_by(fact.corrected_at, moment) })
    and then.loaded.withdrawals
      == now.loaded.withdrawals
        .filter(fact => fact.recorded_at <= moment)
        .map(fact => Withdrawal { ..fact, corrected_at: if_by(fact.corrected_at, moment) })
}

spec fn if_by(corrected_at: Moment?, moment: Moment) -> Moment? {
  if is_corrected(corrected_at, moment) { corrected_at } else { none }
}

// So they give the same decisions and lists, by the two proofs of repeating above.
pub proof fn a_correction_changes_nothing_before_it(
  then: Facts,
  now: Facts,
  moment: Moment,
  contact: Contact,
  known_at: Moment,
) {
  require is_rewound(then, now, moment), known_at <= moment

  claim know_the_same(then.wordings, then.loaded, now.wordings, now.loaded, contact, known_at)
}

// `ideal` has none of the mistakes that were corrected by `known_at`, and has the rest from
// `start`.
pub proof fn corrected_facts_are_as_if_right_from_the_start(
  facts: Facts,
  ideal: Facts,
  start: Moment,
  contact: Contact,
  known_at: Moment,
) {
  require start <= known_at
  require ideal.wordings
    == facts.wordings
      .filter(
        fact => fact.recorded_at <= known_at and not is_corrected(fact.corrected_at, known_at)
      )
      .map(fact => Wording { ..fact, recorded_at: start, corrected_at: none })
  require ideal.loaded.grants
    == facts.loaded.grants
      .filter(
        fact => fact.recorded_at <= known_at and not is_corrected(fact.corrected_at, known_at)
      )
      .map(fact => Grant { ..fact, recorded_at: start, corrected_at: none })
  require ideal.loaded.withdrawals
    == facts.loaded.withdrawals
      .filter(
        fact => fact.recorded_at <= known_at and not is_corrected(fact.corrected_at, known_at)
      )
      .map(fact => Withdrawal { ..fact, recorded_at: start, corrected_at: none })

  claim know_the_same(facts.wordings, facts.loaded, ideal.wordings, ideal.loaded, contact, known_at)
}

pub proof fn no_decision_rests_on_a_known_mistake(
  facts: Facts,
  contact: Contact,
  known_at: Moment,
) {
  spec decision = facts.decide(contact, known_at)

  claim if decision.grant_id is some(id) {
    any grant in facts.loaded.grants {
      grant.id == id and not is_corrected(grant.corrected_at, known_at)
    }
  }

  claim if decision.withdrawal_id is some(id) {
    any no in facts.loaded.withdrawals {
      no.id == id and not is_corrected(no.corrected_at, known_at)
    }
  }

  claim if decision.new_wording_id is some(id) {
    any change in facts.wordings {
      change.id == id and change.is_substantial and not is_corrected(change.corrected_at, known_at)
    }
  }
}

pub proof fn staff_are_never_blamed_for_trusting_a_mistake(
  then: Facts,
  now: Facts,
  sent: Contact,
  known_at: Moment,
) {
  require is_rewound(then, now, sent.at)
  require then.decide(sent, known_at: sent.at).outcome == :permitted

  claim now.review(sent, known_at).verdict != :forbidden

  a_correction_changes_nothing_before_it(then, now, sent.at, sent, known_at: sent.at)
  later_news_is_never_blamed_on_staff(then, now, sent, known_at)
}
