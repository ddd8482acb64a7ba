// Puts each of an audit's messages in its group, given the facts that bear on it.
import json { Json }
import /src/consent { Channel, Contact, Decision, Facts, Verdict }
import /src/rules

pub data Message is Json {
  id: Int,
  campaign: Text,
  customer: Text,
  purpose: Text,
  channel: Channel,
  sent_at: Moment,
  recorded_at: Moment,
  recorded_by: Int,

  // The correction that struck it out, if that was recorded by the audit's `known_at`.
  correction_id: Int?,
}

pub fn Message.contact(self) -> Contact {
  Contact { customer: @customer, purpose: @purpose, channel: @channel, at: @sent_at }
}

pub data Finding is Json { message: Message, as_known_when_sent: Decision, in_hindsight: Decision }

pub data Findings is Json {
  permitted: List<Finding> = [],
  forbidden: List<Finding> = [],
  forbidden_in_hindsight: List<Finding> = [],
  struck_out: List<Finding> = [],
}

pub fn group_messages(messages: [Message], loaded: Facts, known_at: Moment) -> Findings {
  claim is_group(result.permitted, :permitted, messages, loaded, known_at)
  claim is_group(result.forbidden, :forbidden, messages, loaded, known_at)
  claim is_group(result.forbidden_in_hindsight, :forbidden_in_hindsight, messages, loaded, known_at)
  claim is_group(result.struck_out, none, messages, loaded, known_at)

  // No message goes missing, or is counted twice.
  claim result.permitted.size
      + result.forbidden.size
      + result.forbidden_in_hindsight.size
      + result.struck_out.size
    == messages.size

  var groups = Findings {}
  for message in messages {
    review = loaded.review(message.contact(), known_at)
    finding = Finding {
      message,
      as_known_when_sent: review.as_known_when_sent,
      in_hindsight: review.in_hindsight,
    }

    match review.verdict {
      _ if message.correction_id is not none => groups.struck_out.push(finding)
      :permitted => groups.permitted.push(finding)
      :forbidden => groups.forbidden.push(finding)
      :forbidden_in_hindsight => groups.forbidden_in_hindsight.push(finding)
    }
  }

  groups
}

pub fn merge(first: Findings, second: Findings) -> Findings {
  claim is_merged(result.permitted, first.permitted, second.permitted)
  claim is_merged(result.forbidden, first.forbidden, second.forbidden)
  claim is_merged(
    result.forbidden_in_hindsight, first.forbidden_in_hindsight, second.forbidden_in_hindsight,
  )
  claim is_merged(result.struck_out, first.struck_out, second.struck_out)

  Findings {
    permitted: merge_by_time(first.permitted, second.permitted),
    forbidden: merge_by_time(first.forbidden, second.forbidden),
    forbidden_in_hindsight: merge_by_time(
      first.forbidden_in_hindsight, second.forbidden_in_hindsight,
    ),
    struck_out: merge_by_time(first.struck_out, second.struck_out),
  }
}

fn merge_by_time(first: [Finding], second: [Finding]) -> List<Finding> {
  claim is_merged(result, first, second)

  (first + second).sorted_by(finding => (finding.message.sent_at, finding.message.id))
}

// ## What the claims mean

// The findings are for exactly the messages that are due this verdict, in order, and each has the
// right two decisions.
spec fn is_group(
  findings: [Finding],
  verdict: Verdict?,
  messages: [Message],
  facts: Facts,
  known_at: Moment,
) -> Bool {
  findings.map(finding => finding.message)
      == messages.filter(message => due_verdict(message, facts, known_at) == verdict)
    and every finding in findings { has_right_decisions(finding, facts, known_at) }
}

// A message that's struck out was never sent, so it's due no verdict.
spec fn due_verdict(message: Message, facts: Facts, known_at: Moment) -> Verdict? {
  if message.correction_id is none {
    rules.due_verdict(facts, as_sent(message), known_at)
  } else {
    none
  }
}

spec fn has_right_decisions(finding: Finding, facts: Facts, known_at: Moment) -> Bool {
  sent = as_sent(finding.message)
  rules.is_right(finding.as_known_when_sent, facts.wordings, facts.loaded, sent, known_at: sent.at)
    and rules.is_right(finding.in_hindsight, facts.wordings, facts.loaded, sent, known_at)
}

// The claims don't use Message.contact, so that they would notice a slip in it.
spec fn as_sent(message: Message) -> Contact {
  Contact {
    customer: message.customer,
    purpose: message.purpose,
    channel: message.channel,
    at: message.sent_at,
  }
}

spec fn is_merged(merged: [Finding], first: [Finding], second: [Finding]) -> Bool {
  merged.size == first.size + second.size and every finding: Finding {
    merged.has(finding) == (first.has(finding) or second.has(finding))
  }
}
