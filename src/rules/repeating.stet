// Proofs that the same question gets the same answer.
part of rules

// The two have the same facts that bear on this contact and stand at `known_at`. They may differ in
// their order, in when each was recorded or will be corrected, in anything that was recorded later
// or had been corrected, and in other contacts' facts.
pub spec fn know_the_same(
  wordings: [Wording],
  history: History,
  other_wordings: [Wording],
  other_history: History,
  contact: Contact,
  known_at: Moment,
) -> Bool {
  is_known_to(wordings, history, other_wordings, other_history, contact, known_at)
    and is_known_to(other_wordings, other_history, wordings, history, contact, known_at)
}

spec fn is_known_to(
  wordings: [Wording],
  history: History,
  other_wordings: [Wording],
  other_history: History,
  contact: Contact,
  known_at: Moment,
) -> Bool {
  every fact in wordings {
    if has_begun(fact, contact.at, known_at) {
      any other in other_wordings {
        has_begun(other, contact.at, known_at) and is_same_wording(fact, other)
      }
    }
  }
    and every fact in history.grants {
      if agrees_to(fact, contact, known_at) {
        any other in other_history.grants {
          agrees_to(other, contact, known_at) and is_same_grant(fact, other)
        }
      }
    }
    and every fact in history.withdrawals {
      if objects_to(fact, contact, known_at) {
        any other in other_history.withdrawals {
          objects_to(other, contact, known_at) and is_same_withdrawal(fact, other)
        }
      }
    }
}

// These three compare what happened, and not when staff believed it.
spec fn is_same_wording(a: Wording, b: Wording) -> Bool {
  a == Wording { ..b, recorded_at: a.recorded_at, corrected_at: a.corrected_at }
}

spec fn is_same_grant(a: Grant, b: Grant) -> Bool {
  a == Grant { ..b, recorded_at: a.recorded_at, corrected_at: a.corrected_at }
}

spec fn is_same_withdrawal(a: Withdrawal, b: Withdrawal) -> Bool {
  a == Withdrawal { ..b, recorded_at: a.recorded_at, corrected_at: a.corrected_at }
}

pub proof fn only_what_was_known_matters(
  wordings: [Wording],
  history: History,
  other_wordings: [Wording],
  other_history: History,
  contact: Contact,
  known_at: Moment,
) {
  require know_the_same(wordings, history, other_wordings, other_history, contact, known_at)

  claim is_permitted(wordings, history, contact, known_at)
    == is_permitted(other_wordings, other_history, contact, known_at)
}

pub proof fn stays_right(
  decision: Decision,
  wordings: [Wording],
  history: History,
  other_wordings: [Wording],
  other_history: History,
  contact: Contact,
  known_at: Moment,
) {
  require know_the_same(wordings, history, other_wordings, other_history, contact, known_at)
  require is_right(decision, wordings, history, contact, known_at)

  claim is_right(decision, other_wordings, other_history, contact, known_at)
}

// The reason and the evidence don't change either.
pub proof fn a_decision_can_be_repeated(
  facts: Facts,
  other: Facts,
  contact: Contact,
  known_at: Moment,
) {
  require know_the_same(
    facts.wordings, facts.loaded, other.wordings, other.loaded, contact, known_at,
  )
  require has_unique_ids(facts.loaded.grants)

  claim facts.decide(contact, known_at) == other.decide(contact, known_at)

  again = other.decide(contact, known_at)
  stays_right(again, other.wordings, other.loaded, facts.wordings, facts.loaded, contact, known_at)
}

// It has the same recipients in the same order, and the same grant for each.
pub proof fn a_list_can_be_repeated(
  facts: Facts,
  other: Facts,
  customers: [Text],
  plan: Plan,
  known_at: Moment,
) {
  require every customer in customers {
    know_the_same(
      facts.wordings,
      facts.loaded,
      other.wordings,
      other.loaded,
      planned(plan, customer),
      known_at,
    )
  }

  claim facts.recipients(customers, plan, known_at) == other.recipients(customers, plan, known_at)

  first = facts.recipients(customers, plan, known_at)
  second = other.recipients(customers, plan, known_at)
  prove every customer in customers {
    may_contact(facts, planned(plan, customer), known_at)
      == may_contact(other, planned(plan, customer), known_at)
  } by {
    only_what_was_known_matters(
      facts.wordings,
      facts.loaded,
      other.wordings,
      other.loaded,
      planned(plan, customer),
      known_at,
    )
  }

  prove first.map(recipient => recipient.customer) == second.map(recipient => recipient.customer)
  prove every index in 0..first.size { first[index] == second[index] } by {
    evidence_is_unique(first[index], facts, second[index], other, plan, known_at)
  }
}

proof fn evidence_is_unique(
  recipient: Recipient,
  facts: Facts,
  again: Recipient,
  other: Facts,
  plan: Plan,
  known_at: Moment,
) {
  spec contact = planned(plan, recipient.customer)

  require recipient.customer == again.customer
  require know_the_same(
    facts.wordings, facts.loaded, other.wordings, other.loaded, contact, known_at,
  )
  require has_evidence(recipient, facts, plan, known_at), has_evidence(again, other, plan, known_at)

  claim recipient == again

  prove every grant: Grant {
    allows(grant, facts.wordings, facts.loaded.withdrawals, contact, known_at)
      == allows(grant, other.wordings, other.loaded.withdrawals, contact, known_at)
  }
}

// The table's primary key sees to this.
pub spec fn has_unique_ids(grants: [Grant]) -> Bool {
  every a in grants {
    every b in grants {
      if a.id == b.id { a == b }
    }
  }
}
