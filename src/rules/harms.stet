// Proofs of the harm that never happens.
part of rules

// The decision gives this grant as its evidence, and it's the customer's own for such a contact.
spec fn rests_on(decision: Decision, grant: Grant, contact: Contact) -> Bool {
  decision.grant_id == grant.id
    and (grant.customer, grant.purpose, grant.channel)
      == (contact.customer, contact.purpose, contact.channel)
}

// Nothing here says when the grants were entered, or where they are in the list.
pub proof fn no_means_no(facts: Facts, contact: Contact, known_at: Moment, no: Withdrawal) {
  spec decision = facts.decide(contact, known_at)

  require facts.loaded.withdrawals.has(no), no.made_at <= contact.at
  require stands(no.recorded_at, no.corrected_at, known_at)
  require no.customer == contact.customer
  require no.purpose is none or no.purpose == contact.purpose
  require no.channel is none or no.channel == contact.channel

  claim if decision.outcome == :permitted {
    any grant in facts.loaded.grants {
      rests_on(decision, grant, contact) and no.made_at < grant.made_at
    }
  }
}

pub proof fn an_expired_grant_permits_nothing(facts: Facts, contact: Contact, known_at: Moment) {
  spec decision = facts.decide(contact, known_at)

  claim if decision.outcome == :permitted {
    any grant in facts.loaded.grants {
      rests_on(decision, grant, contact) and grant.made_at <= contact.at < grant.expires_at
    }
  }
}

pub proof fn old_wording_never_covers_a_new_purpose(
  facts: Facts,
  contact: Contact,
  known_at: Moment,
) {
  spec decision = facts.decide(contact, known_at)

  claim if decision.outcome == :permitted {
    any grant in facts.loaded.grants {
      rests_on(decision, grant, contact) and any agreed in facts.wordings {
        agreed.id == grant.wording_id and agreed.purposes.has(contact.purpose)
      }
    }
  }
}

// Nothing here says what the other wordings are, so no later one brings an ended grant back.
pub proof fn a_substantial_change_needs_a_fresh_agreement(
  facts: Facts,
  contact: Contact,
  known_at: Moment,
  change: Wording,
) {
  spec decision = facts.decide(contact, known_at)

  require facts.wordings.has(change), change.is_substantial
  require change.purposes.has(contact.purpose) or is_under_the_old_rule(change, known_at)
  require stands(change.recorded_at, change.corrected_at, known_at)
  require change.effective_at <= contact.at

  claim if decision.outcome == :permitted {
    any grant in facts.loaded.grants {
      rests_on(decision, grant, contact) and any agreed in facts.wordings {
        agreed.id == grant.wording_id and change.effective_at <= agreed.effective_at
      }
    }
  }
}

// The wordings that leave a purpose out might as well not be there. They end no grant for it, bring
// none back, and are never given as the reason.
pub proof fn a_wording_affects_only_its_own_purposes(
  facts: Facts,
  without: Facts,
  contact: Contact,
  known_at: Moment,
) {
  require without.wordings
    == facts.wordings.filter(wording => wording.purposes.has(contact.purpose))
  require without.loaded.grants == facts.loaded.grants
  require without.loaded.withdrawals == facts.loaded.withdrawals
  require has_unique_ids(facts.loaded.grants)
  require every wording in facts.wordings {
    if wording.ends_all_until is some(upgraded_at) { upgraded_at <= known_at }
  }

  claim facts.decide(contact, known_at) == without.decide(contact, known_at)

  prove every grant in facts.loaded.grants {
    if agrees_to(grant, contact, known_at) {
      has_good_wording(grant, facts.wordings, contact, known_at)
        == has_good_wording(grant, without.wordings, contact, known_at)
    }
  }
}

// Whatever is entered afterward, a message that was permitted by all that staff knew when they sent
// it is never held against them.
pub proof fn later_news_is_never_blamed_on_staff(
  then: Facts,
  now: Facts,
  sent: Contact,
  known_at: Moment,
) {
  require know_the_same(
    then.wordings,
    then.loaded,
    now.wordings,
    now.loaded,
    sent,
    known_at: sent.at,
  )
  require then.decide(sent, known_at: sent.at).outcome == :permitted

  claim now.review(sent, known_at).verdict != :forbidden

  only_what_was_known_matters(then.wordings, then.loaded, now.wordings, now.loaded, sent, sent.at)
}
