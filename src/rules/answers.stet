// What a decision, a list and an audit have to say, given what permission means.
part of rules

// ## What a decision says

// The outcome is the right one, and so is everything that's given as its evidence.
pub spec fn is_right(
  decision: Decision,
  wordings: [Wording],
  history: History,
  contact: Contact,
  known_at: Moment,
) -> Bool {
  (decision.outcome == :permitted) == is_permitted(wordings, history, contact, known_at)
    and if decision.outcome == :no_grant {
      decision == Decision { outcome: :no_grant }
        and every grant in history.grants { not agrees_to(grant, contact, known_at) }
    } else {
      any grant in history.grants {
        agrees_to(grant, contact, known_at)
          and is_true_of(decision, grant, wordings, history.withdrawals, contact, known_at)
          and is_last_candidate(grant, wordings, history, contact, known_at)
      }
    }
}

// No later grant could be named in its place. One that allows the contact can only give way to
// another that does.
pub spec fn is_last_candidate(
  grant: Grant,
  wordings: [Wording],
  history: History,
  contact: Contact,
  known_at: Moment,
) -> Bool {
  every other in history.grants {
    if agrees_to(other, contact, known_at)
        and (other.made_at, other.id) > (grant.made_at, grant.id) {
      allows(grant, wordings, history.withdrawals, contact, known_at)
        and not allows(other, wordings, history.withdrawals, contact, known_at)
    }
  }
}

// The decision names this grant, says what became of it, and names whatever ended it. If several
// things did, a withdrawal comes first, and then expiry.
pub spec fn is_true_of(
  decision: Decision,
  grant: Grant,
  wordings: [Wording],
  withdrawals: [Withdrawal],
  contact: Contact,
  known_at: Moment,
) -> Bool {
  decision.grant_id == grant.id
    and (decision.outcome == :withdrawn) == is_withdrawn(grant, withdrawals, contact, known_at)
    and (decision.outcome is :withdrawn | :expired or contact.at < grant.expires_at)
    and (decision.outcome == :withdrawn or decision.withdrawal_id is none)
    and (decision.outcome == :wording_changed or decision.new_wording_id is none)
    and match decision.outcome {
      :permitted => allows(grant, wordings, withdrawals, contact, known_at)
      :no_grant => false
      :withdrawn => any withdrawal in withdrawals {
        decision.withdrawal_id == withdrawal.id
          and is_last_objection(withdrawal, withdrawals, contact, known_at)
          and grant.made_at <= withdrawal.made_at
      }
      :expired => grant.expires_at <= contact.at
      :not_in_wording => every wording in wordings {
        not backs(wording, grant, contact.at, known_at)
      }
      :wording_changed => any newer in wordings {
        decision.new_wording_id == newer.id
          and is_last_change(newer, wordings, contact, known_at)
          and any agreed in wordings {
            backs(agreed, grant, contact.at, known_at) and agreed.effective_at < newer.effective_at
          }
      }
    }
}

pub spec fn is_last_objection(
  withdrawal: Withdrawal,
  withdrawals: [Withdrawal],
  contact: Contact,
  known_at: Moment,
) -> Bool {
  objects_to(withdrawal, contact, known_at) and every other in withdrawals {
    if objects_to(other, contact, known_at) {
      (other.made_at, other.id) <= (withdrawal.made_at, withdrawal.id)
    }
  }
}

pub spec fn is_last_change(
  wording: Wording,
  wordings: [Wording],
  contact: Contact,
  known_at: Moment,
) -> Bool {
  is_change_for(wording, contact, known_at) and every other in wordings {
    if is_change_for(other, contact, known_at) {
      (other.effective_at, other.id) <= (wording.effective_at, wording.id)
    }
  }
}

// ## What a list says

// It has exactly those of `customers` who may be contacted, in order, each with their evidence.
pub spec fn is_the_list(
  recipients: [Recipient],
  facts: Facts,
  customers: [Text],
  plan: Plan,
  known_at: Moment,
) -> Bool {
  recipients.map(recipient => recipient.customer)
      == customers.filter(customer => may_contact(facts, planned(plan, customer), known_at))
    and every recipient in recipients { has_evidence(recipient, facts, plan, known_at) }
}

// It names the latest grant that allows the contact.
pub spec fn has_evidence(recipient: Recipient, facts: Facts, plan: Plan, known_at: Moment) -> Bool {
  contact = planned(plan, recipient.customer)
  any grant in facts.loaded.grants {
    grant.id == recipient.grant_id
      and allows(grant, facts.wordings, facts.loaded.withdrawals, contact, known_at)
      and is_last_candidate(grant, facts.wordings, facts.loaded, contact, known_at)
  }
}

pub spec fn planned(plan: Plan, customer: Text) -> Contact {
  Contact { customer, purpose: plan.purpose, channel: plan.channel, at: plan.at }
}

// ## What an audit says

pub spec fn due_verdict(facts: Facts, sent: Contact, known_at: Moment) -> Verdict {
  if may_contact(facts, sent, known_at) {
    :permitted
  } else if may_contact(facts, sent, known_at: sent.at) {
    :forbidden_in_hindsight
  } else {
    :forbidden
  }
}
