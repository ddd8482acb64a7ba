// Auditors sort past messages by whether they were permitted, and whether staff could have known.
import error
import json { Json }
import sql { Row }
import time { Timestamp }
import server/db
import server/http
import server/verbs { Verbs }
import ./access { Auditor, Login }
import ./consent { Channel, Contact, Decision, Facts, Verdict }
import ./facts
import ./inputs { Campaign, Customer, PageSize, When }
import ./ledger { Settled }
import ./rules

pub fn add_routes(edit router: http.Router<Login>) { router.write("POST /audits", audit) }

data Question is Json {
  campaign: Campaign? = none,
  customer: Customer? = none,
  sent_from: Timestamp? = none,
  sent_before: Timestamp? = none,
  known_at: When = :now,
  after: Text? = none,
  limit: PageSize = inputs.max_page_size,
}

data Message is Json, Row {
  id: Int,
  campaign: Text,
  customer: Text,
  purpose: Text,
  channel: Channel,
  sent_at: Moment,
  recorded_at: Moment,
  recorded_by: Int,

  // The correction that struck it out, if that was recorded by the audit's `known_at`.
  correction_id: Int?,
}

data Finding is Json { message: Message, as_known_when_sent: Decision, in_hindsight: Decision }

// `next` is the whole question for the next page, so that every page has the same `known_at`.
data AuditPage is Json {
  known_at: Moment,
  permitted: List<Finding> = [],
  forbidden: List<Finding> = [],
  forbidden_in_hindsight: List<Finding> = [],
  struck_out: List<Finding> = [],
  next: Question? = none,
}

fn audit(auditor: Auditor, request: http.Request, question: Question) -> AuditPage {
  known = ledger.settle(question.known_at)
  var messages = find_messages(auditor, question, known)

  // A misspelled campaign would look clean.
  if messages.items.is_empty() and question.campaign is some(campaign) {
    if not is_reported(auditor, campaign, known) {
      fail error.new(
        422,
        "No message had been reported for that campaign.",
        code: "unknown_campaign",
      )
    }
  }

  (loaded, loaded_count) = facts.load(messages.items.map(message => message.contact()), known)

  // Only the database library can make a shorter page's cursor. It finds the same messages again,
  // since `known` is settled.
  count = count_to_review(messages.items[..loaded_count], loaded)
  if count < messages.items.size {
    messages = find_messages(auditor, Question { ..question, limit: count }, known)
  }

  var page = request.compute(() => sort_messages(messages.items, loaded, known.at))
  if messages.next is some(after) {
    page.next = Question { ..question, known_at: :at(known.at), after }
  }

  page
}

fn find_messages(auditor: Auditor, question: Question, known: Settled) -> db.Page<Message> {
  var rows: sql.Rows<Message> = """
    select *, null::bigint as correction_id from {access.messages(auditor)}
    where recorded_at <= {known.at}
    """
  if question.campaign is some(campaign) { rows = rows.where("campaign = {campaign}") }
  if question.customer is some(customer) { rows = rows.where("customer = {customer}") }
  if question.sent_from is some(from) { rows = rows.where("sent_at >= {from.moment()}") }
  if question.sent_before is some(before) { rows = rows.where("sent_at < {before.moment()}") }
  var page = db.page<Message>(rows, "sent_at, id", db.PageRequest {
    after: question.after,
    limit: question.limit,
  })

  // In a join, Postgres may go through every campaign's strikes again for each message.
  corrections = find_corrections(page.items.map(message => message.id), known)
  for edit message in page.items { message.correction_id = corrections.get(message.id) }
  page
}

data StruckMessage is Row { entry_id: Int, correction_id: Int }

// Returns the correction's id for each of these messages that had been struck out.
fn find_corrections(ids: [Int], known: Settled) -> Map<Int, Int> {
  strikes = db.all<StruckMessage>("""
    select entry_id, correction_id from {access.strikes()}
    where entry_id = any({ids}) and kind = 'message' and recorded_at <= {known.at}
    """)
  Map.of(strikes, strike => (strike.entry_id, strike.correction_id))
}

// The range and the order keep Postgres on the campaigns' index. With `=`, it would expect to come
// on a large campaign soon, and read the table from its start.
fn is_reported(auditor: Auditor, campaign: Str, known: Settled) -> Bool {
  db.one<Int>("""
    select id from {access.messages(auditor)}
    where campaign between {campaign} and {campaign} and recorded_at <= {known.at}
    order by campaign limit 1
    """)
    is not none
}

// A customer's history is loaded once, but gone through for each of their messages. This many facts
// take about a second.
const max_reviewed_facts = 2_000_000

// Returns how many of the messages, from the first, a page has time for.
fn count_to_review(messages: [Message], loaded: Facts) -> Size {
  claim min(messages.size, 1) <= result <= messages.size

  var reviewed = 0
  for index, message in messages {
    reviewed += loaded.history_size(message.customer)
    if reviewed > max_reviewed_facts { return max(index, 1) }
  }

  messages.size
}

fn sort_messages(messages: [Message], loaded: Facts, known_at: Moment) -> AuditPage {
  claim result.known_at == known_at and result.next is none
  claim is_group(result.permitted, :permitted, messages, loaded, known_at)
  claim is_group(result.forbidden, :forbidden, messages, loaded, known_at)
  claim is_group(result.forbidden_in_hindsight, :forbidden_in_hindsight, messages, loaded, known_at)
  claim is_group(result.struck_out, none, messages, loaded, known_at)

  // No message goes missing, or is counted twice.
  claim result.permitted.size
      + result.forbidden.size
      + result.forbidden_in_hindsight.size
      + result.struck_out.size
    == messages.size

  var page = AuditPage { known_at }
  for message in messages {
    review = loaded.review(message.contact(), known_at)
    finding = Finding {
      message,
      as_known_when_sent: review.as_known_when_sent,
      in_hindsight: review.in_hindsight,
    }

    match review.verdict {
      _ if message.correction_id is not none => page.struck_out.push(finding)
      :permitted => page.permitted.push(finding)
      :forbidden => page.forbidden.push(finding)
      :forbidden_in_hindsight => page.forbidden_in_hindsight.push(finding)
    }
  }

  page
}

fn Message.contact(self) -> Contact {
  Contact { customer: @customer, purpose: @purpose, channel: @channel, at: @sent_at }
}

// The findings are for exactly the messages that are due this verdict, in order, and each has the
// right two decisions.
spec fn is_group(
  findings: [Finding],
  verdict: Verdict?,
  messages: [Message],
  facts: Facts,
  known_at: Moment,
) -> Bool {
  findings.map(finding => finding.message)
      == messages.filter(message => due_verdict(message, facts, known_at) == verdict)
    and every finding in findings { has_right_decisions(finding, facts, known_at) }
}

// A message that's struck out was never sent, so it's due no verdict.
spec fn due_verdict(message: Message, facts: Facts, known_at: Moment) -> Verdict? {
  if message.correction_id is none {
    rules.due_verdict(facts, as_sent(message), known_at)
  } else {
    none
  }
}

spec fn has_right_decisions(finding: Finding, facts: Facts, known_at: Moment) -> Bool {
  sent = as_sent(finding.message)
  rules.is_right(finding.as_known_when_sent, facts.wordings, facts.loaded, sent, known_at: sent.at)
    and rules.is_right(finding.in_hindsight, facts.wordings, facts.loaded, sent, known_at)
}

// The claims don't use Message.contact, so that they would notice a slip in it.
spec fn as_sent(message: Message) -> Contact {
  Contact {
    customer: message.customer,
    purpose: message.purpose,
    channel: message.channel,
    at: message.sent_at,
  }
}
