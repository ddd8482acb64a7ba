// The rules of consent, as functions of plain values.
//
// Every fact has two times: when it happened (`made_at` or `effective_at`), and when staff entered
// it (`recorded_at`). Every question has two as well: the moment of the contact (`at`), and the
// moment whose knowledge is to be used (`known_at`). A fact that was a mistake also has the time
// that its correction was recorded (`corrected_at`), and only counts for a `known_at` before that.

import json { Json }
import sql { Row }
import ./rules

pub type Channel = email | sms | phone | post | push
pub Channel is Json
pub Channel is Row

// A wording that has been corrected is several of these, one for each `is_substantial` that it has
// had. Each is recorded at the moment that the one before it is corrected.
pub data Wording is Row {
  id: Int,
  purposes: List<Text>,
  is_substantial: Bool,
  effective_at: Moment,
  recorded_at: Moment,
  corrected_at: Moment? = none,

  // A substantial wording used to end the grants for every purpose. One that was entered in those
  // days still does for a `known_at` before this, so that the lists of that time can be repeated.
  ends_all_until: Moment? = none,
}

pub data Grant is Row {
  id: Int,
  customer: Text,
  purpose: Text,
  channel: Channel,
  wording_id: Int,
  made_at: Moment,
  expires_at: Moment,
  recorded_at: Moment,
  corrected_at: Moment? = none,
}

// A withdrawal with no purpose is for every purpose, and likewise for its channel.
pub data Withdrawal is Row {
  id: Int,
  customer: Text,
  purpose: Text?,
  channel: Channel?,
  made_at: Moment,
  recorded_at: Moment,
  corrected_at: Moment? = none,
}

// What a customer has granted and withdrawn, in any order.
pub data History { grants: List<Grant> = [], withdrawals: List<Withdrawal> = [] }

// A message that was sent, or that might be.
pub data Contact { customer: Text, purpose: Text, channel: Channel, at: Moment }

pub type Outcome = permitted | no_grant | withdrawn | expired | wording_changed | not_in_wording

// `grant_id` is the latest grant that permits the contact, or else the latest that might have. The
// other ids name what ended that grant. Of two facts from one moment, the higher id is the later.
pub data Decision is Json {
  outcome: Outcome,
  grant_id: Int? = none,
  withdrawal_id: Int? = none,
  new_wording_id: Int? = none,
}

// A grant that permits the contact outranks one that doesn't, and then the later one does.
type Rank = (Bool, Moment, Int)

// Decides whether the contact is permitted, going by the facts that were recorded by `known_at`.
pub fn decide(
  wordings: [Wording],
  history: History,
  contact: Contact,
  known_at: Moment,
) -> Decision {
  claim rules.is_right(result, wordings, history, contact, known_at)

  withdrawal = last_withdrawal(history.withdrawals, contact, known_at)
  change = last_substantial_change(wordings, contact, known_at)

  // An audit comes here twice for each message, so the grants aren't copied or sorted.
  var decision = Decision { outcome: :no_grant }
  var best: Rank? = none
  for index, grant in history.grants {
    invariant match best {
      none => decision == Decision { outcome: :no_grant }
      some(rank) => any named in history.grants {
        rank == (decision.outcome == :permitted, named.made_at, named.id)
          and rules.agrees_to(named, contact, known_at)
          and rules.is_true_of(decision, named, wordings, history.withdrawals, contact, known_at)
      }
    }

    invariant every earlier in history.grants[..index] {
      if rules.agrees_to(earlier, contact, known_at) {
        allows = rules.allows(earlier, wordings, history.withdrawals, contact, known_at)
        best is some(rank) and (allows, earlier.made_at, earlier.id) <= rank
      }
    }

    if not grant.bears_on(contact, known_at) { continue }

    agreed = agreed_wording(wordings, grant, contact.at, known_at)
    next = judge(grant, contact.at, agreed, withdrawal, change)
    rank = (next.outcome == :permitted, grant.made_at, grant.id)
    if best is some(highest) and rank < highest { continue }

    decision = next
    best = rank
  }

  decision
}

// Every wording, and the grants and withdrawals of some customers.
pub type Facts {
  pub readonly wordings: List<Wording>,

  // The claims are about these, just as they were loaded. The code finds them in `histories`.
  pub readonly loaded: ProofOnly<History>,

  // A customer who has done nothing has no entry.
  histories: Map<Text, History>,
}
  claim are_filed(@loaded.grants, @loaded.withdrawals, @histories)

// Each customer's history has all of their facts, and no fact that wasn't loaded.
spec fn are_filed(
  grants: [Grant],
  withdrawals: [Withdrawal],
  histories: Map<Text, History>,
) -> Bool {
  every fact: Grant {
    grants.has(fact) == (histories.get(fact.customer) is some(own) and own.grants.has(fact))
  }
    and every fact: Withdrawal {
      withdrawals.has(fact)
        == (histories.get(fact.customer) is some(own) and own.withdrawals.has(fact))
    }
}

pub fn Facts.new(
  take wordings: List<Wording>,
  take grants: List<Grant>,
  take withdrawals: List<Withdrawal>,
) -> Facts {
  claim result.wordings == wordings
  claim result.loaded.grants == grants and result.loaded.withdrawals == withdrawals

  spec loaded = History { grants, withdrawals }
  var histories = Map<Text, History>()
  for index, grant in take grants {
    invariant are_filed(loaded.grants[..index], [], histories)

    histories.get_or_insert(grant.customer, History {}).grants.push(grant)
  }

  for index, withdrawal in take withdrawals {
    invariant are_filed(loaded.grants, loaded.withdrawals[..index], histories)

    histories.get_or_insert(withdrawal.customer, History {}).withdrawals.push(withdrawal)
  }

  Facts { wordings, loaded: proof_only(loaded), histories }
}

pub fn Facts.decide(self, contact: Contact, known_at: Moment) -> Decision {
  claim rules.is_right(result, @wordings, @loaded, contact, known_at)

  history = @histories.get(contact.customer) else return Decision { outcome: :no_grant }
  decision = decide(@wordings, history, contact, known_at)
  proof rules.stays_right(decision, @wordings, history, @wordings, @loaded, contact, known_at)
  decision
}

// A message that's to go to everyone who may get it.
pub data Plan { purpose: Text, channel: Channel, at: Moment }

pub fn Plan.contact(self, customer: Str) -> Contact {
  Contact { customer, purpose: @purpose, channel: @channel, at: @at }
}

pub data Recipient is Json { customer: Text, grant_id: Int }

// Returns those of `customers` who may be contacted, in the same order.
pub fn Facts.recipients(self, customers: [Text], plan: Plan, known_at: Moment) -> List<Recipient> {
  claim rules.is_the_list(result, self, customers, plan, known_at)

  var recipients = List<Recipient>()
  for customer in customers {
    decision = @decide(plan.contact(customer), known_at)
    if decision.outcome is :permitted {
      grant_id = decision.grant_id else panic("a permitted contact has a grant")
      recipients.push(Recipient { customer, grant_id })
    }
  }

  recipients
}

pub type Verdict = permitted | forbidden | forbidden_in_hindsight

table verdict(seemed_permitted: Bool, was_permitted: Bool) -> Verdict {
  _     | true  => :permitted
  false | false => :forbidden
  true  | false => :forbidden_in_hindsight
}

pub data Review { verdict: Verdict, as_known_when_sent: Decision, in_hindsight: Decision }

// Judges a sent message twice: by what staff knew as it went out, and by what's known at
// `known_at`.
pub fn Facts.review(self, sent: Contact, known_at: Moment) -> Review {
  claim result.verdict == rules.due_verdict(self, sent, known_at)
  claim rules.is_right(result.as_known_when_sent, @wordings, @loaded, sent, known_at: sent.at)
  claim rules.is_right(result.in_hindsight, @wordings, @loaded, sent, known_at)

  claim (result.verdict == :permitted) == rules.may_contact(self, sent, known_at)

  // Staff aren't blamed for later news, and a message that they knew to be forbidden is never put
  // down to hindsight. It can still turn out to be permitted, if a grant is entered late.
  claim if rules.may_contact(self, sent, known_at: sent.at) {
    result.verdict != :forbidden
  } else {
    result.verdict != :forbidden_in_hindsight
  }

  as_known_when_sent = @decide(sent, known_at: sent.at)
  in_hindsight = @decide(sent, known_at)
  Review {
    verdict: verdict(as_known_when_sent.outcome is :permitted, in_hindsight.outcome is :permitted),
    as_known_when_sent,
    in_hindsight,
  }
}

// A withdrawal or a wording, by its id and the moment that it took effect.
data Event { id: Int, at: Moment }

// Says whether one grant is still good at the moment `at`.
fn judge(grant: Grant, at: Moment, agreed: Event?, withdrawal: Event?, change: Event?) -> Decision {
  grant_id = grant.id
  if withdrawal is some(last) and grant.made_at <= last.at {
    return Decision { outcome: :withdrawn, grant_id, withdrawal_id: last.id }
  }

  if grant.expires_at <= at { return Decision { outcome: :expired, grant_id } }

  wording = agreed else return Decision { outcome: :not_in_wording, grant_id }
  if change is some(last) and wording.at < last.at {
    return Decision { outcome: :wording_changed, grant_id, new_wording_id: last.id }
  }

  Decision { outcome: :permitted, grant_id }
}

fn last_withdrawal(withdrawals: [Withdrawal], contact: Contact, known_at: Moment) -> Event? {
  claim every withdrawal in withdrawals {
    if rules.objects_to(withdrawal, contact, known_at) {
      result is some(found) and (withdrawal.made_at, withdrawal.id) <= (found.at, found.id)
    }
  }

  claim if result is some(found) {
    any withdrawal in withdrawals {
      rules.objects_to(withdrawal, contact, known_at)
        and found == Event { id: withdrawal.id, at: withdrawal.made_at }
    }
  }

  var last: Event? = none
  for withdrawal in withdrawals {
    if withdrawal.bears_on(contact, known_at) {
      last = later(last, Event { id: withdrawal.id, at: withdrawal.made_at })
    }
  }

  last
}

fn last_substantial_change(wordings: [Wording], contact: Contact, known_at: Moment) -> Event? {
  claim every wording in wordings {
    if rules.is_change_for(wording, contact, known_at) {
      result is some(found) and (wording.effective_at, wording.id) <= (found.at, found.id)
    }
  }

  claim if result is some(found) {
    any wording in wordings {
      rules.is_change_for(wording, contact, known_at)
        and found == Event { id: wording.id, at: wording.effective_at }
    }
  }

  var last: Event? = none
  for wording in wordings {
    if wording.has_taken_effect(contact.at, known_at) and wording.ends(contact.purpose, known_at) {
      last = later(last, Event { id: wording.id, at: wording.effective_at })
    }
  }

  last
}

// Returns the wording that the grant agreed to, if that names its purpose and has taken effect.
fn agreed_wording(wordings: [Wording], grant: Grant, at: Moment, known_at: Moment) -> Event? {
  claim every wording in wordings {
    if rules.backs(wording, grant, at, known_at) {
      result is some(found) and wording.effective_at <= found.at
    }
  }

  claim if result is some(found) {
    any wording in wordings {
      rules.backs(wording, grant, at, known_at) and wording.effective_at == found.at
    }
  }

  var last: Event? = none
  for wording in wordings {
    if wording.covers(grant) and wording.has_taken_effect(at, known_at) {
      last = later(last, Event { id: wording.id, at: wording.effective_at })
    }
  }

  last
}

fn later(first: Event?, second: Event) -> Event {
  if first is some(event) and (second.at, second.id) < (event.at, event.id) {
    event
  } else {
    second
  }
}

fn is_believed(recorded_at: Moment, corrected_at: Moment?, known_at: Moment) -> Bool {
  recorded_at <= known_at and not (corrected_at is some(corrected) and corrected <= known_at)
}

fn Grant.bears_on(self, contact: Contact, known_at: Moment) -> Bool {
  is_believed(@recorded_at, @corrected_at, known_at)
    and @made_at <= contact.at
    and @customer == contact.customer
    and @purpose == contact.purpose
    and @channel == contact.channel
}

fn Withdrawal.bears_on(self, contact: Contact, known_at: Moment) -> Bool {
  is_believed(@recorded_at, @corrected_at, known_at)
    and @made_at <= contact.at
    and @customer == contact.customer
    and (@purpose is none or @purpose == contact.purpose)
    and (@channel is none or @channel == contact.channel)
}

fn Wording.has_taken_effect(self, at: Moment, known_at: Moment) -> Bool {
  is_believed(@recorded_at, @corrected_at, known_at) and @effective_at <= at
}

// Whether it ends this purpose's grants on older wording, once it has taken effect.
fn Wording.ends(self, purpose: Text, known_at: Moment) -> Bool {
  @is_substantial
    and (@purposes.has(purpose) or (@ends_all_until is some(until) and known_at < until))
}

fn Wording.covers(self, grant: Grant) -> Bool {
  @id == grant.wording_id and @purposes.has(grant.purpose)
}
