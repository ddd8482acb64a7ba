// What permission means, in the specification's words. None of this runs, and it shares no function
// with the code in consent.stet, which is proved to agree with it.
//
// This file is the definition. rules/answers.stet says what each kind of answer has to hold, and
// the other parts prove what follows.
part rules/answers, rules/harms, rules/repeating, rules/correcting

import ./consent {
  Contact, Decision, Facts, Grant, History, Plan, Recipient, Verdict, Withdrawal, Wording,
}

pub spec fn may_contact(facts: Facts, contact: Contact, known_at: Moment) -> Bool {
  is_permitted(facts.wordings, facts.loaded, contact, known_at)
}

pub spec fn is_permitted(
  wordings: [Wording],
  history: History,
  contact: Contact,
  known_at: Moment,
) -> Bool {
  any grant in history.grants {
    allows(grant, wordings, history.withdrawals, contact, known_at)
  }
}

pub spec fn allows(
  grant: Grant,
  wordings: [Wording],
  withdrawals: [Withdrawal],
  contact: Contact,
  known_at: Moment,
) -> Bool {
  agrees_to(grant, contact, known_at)
    and contact.at < grant.expires_at
    and not is_withdrawn(grant, withdrawals, contact, known_at)
    and has_good_wording(grant, wordings, contact, known_at)
}

// A fact counts from when it's recorded until a correction of it is.
spec fn stands(recorded_at: Moment, corrected_at: Moment?, known_at: Moment) -> Bool {
  recorded_at <= known_at and not is_corrected(corrected_at, known_at)
}

spec fn is_corrected(corrected_at: Moment?, known_at: Moment) -> Bool {
  corrected_at is some(corrected) and corrected <= known_at
}

pub spec fn agrees_to(grant: Grant, contact: Contact, known_at: Moment) -> Bool {
  stands(grant.recorded_at, grant.corrected_at, known_at)
    and grant.made_at <= contact.at
    and grant.customer == contact.customer
    and grant.purpose == contact.purpose
    and grant.channel == contact.channel
}

spec fn is_withdrawn(
  grant: Grant,
  withdrawals: [Withdrawal],
  contact: Contact,
  known_at: Moment,
) -> Bool {
  any withdrawal in withdrawals {
    objects_to(withdrawal, contact, known_at) and grant.made_at <= withdrawal.made_at
  }
}

pub spec fn objects_to(withdrawal: Withdrawal, contact: Contact, known_at: Moment) -> Bool {
  stands(withdrawal.recorded_at, withdrawal.corrected_at, known_at)
    and withdrawal.made_at <= contact.at
    and withdrawal.customer == contact.customer
    and (if withdrawal.purpose is some(purpose) { purpose == contact.purpose } else { true })
    and (if withdrawal.channel is some(channel) { channel == contact.channel } else { true })
}

spec fn has_good_wording(
  grant: Grant,
  wordings: [Wording],
  contact: Contact,
  known_at: Moment,
) -> Bool {
  any wording in wordings {
    backs(wording, grant, contact.at, known_at)
      and not is_superseded(wording, wordings, contact, known_at)
  }
}

pub spec fn backs(wording: Wording, grant: Grant, at: Moment, known_at: Moment) -> Bool {
  wording.id == grant.wording_id
    and wording.purposes.has(grant.purpose)
    and has_begun(wording, at, known_at)
}

spec fn is_superseded(
  wording: Wording,
  wordings: [Wording],
  contact: Contact,
  known_at: Moment,
) -> Bool {
  any newer in wordings {
    is_change_for(newer, contact, known_at) and wording.effective_at < newer.effective_at
  }
}

// It's a substantial change that's in effect, for the contact's purpose.
pub spec fn is_change_for(wording: Wording, contact: Contact, known_at: Moment) -> Bool {
  wording.is_substantial
    and has_begun(wording, contact.at, known_at)
    and (wording.purposes.has(contact.purpose) or is_under_the_old_rule(wording, known_at))
}

// The knowledge is from when a substantial change applied to every purpose.
spec fn is_under_the_old_rule(wording: Wording, known_at: Moment) -> Bool {
  wording.ends_all_until is some(upgraded_at) and known_at < upgraded_at
}

pub spec fn has_begun(wording: Wording, at: Moment, known_at: Moment) -> Bool {
  stands(wording.recorded_at, wording.corrected_at, known_at) and wording.effective_at <= at
}
