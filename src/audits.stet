// Auditors sort past messages by whether they were permitted, and whether staff could have known.
import error
import json { Json }
import sql { Row }
import time { Timestamp }
import server/db
import server/http
import server/verbs { Verbs }
import ./access { Auditor, Login }
import ./capacity
import ./consent { Channel, Contact, Decision, Facts, Verdict }
import ./facts { Sizes }
import ./inputs { Campaign, Customer, PageSize, When }
import ./ledger { Settled }
import ./rules

pub fn add_routes(edit router: http.Router<Login>) { router.write("POST /audits", audit) }

data Question is Json {
  campaign: Campaign? = none,
  customer: Customer? = none,
  sent_from: Timestamp? = none,
  sent_before: Timestamp? = none,
  known_at: When = :now,
  after: Text? = none,
  limit: PageSize = inputs.max_page_size,
}

data Message is Json, Row {
  id: Int,
  campaign: Text,
  customer: Text,
  purpose: Text,
  channel: Channel,
  sent_at: Moment,
  recorded_at: Moment,
  recorded_by: Int,

  // The correction that struck it out, if that was recorded by the audit's `known_at`.
  correction_id: Int?,
}

data Finding is Json { message: Message, as_known_when_sent: Decision, in_hindsight: Decision }

// `next` is the whole question for the next page, so that every page has the same `known_at`.
data AuditPage is Json {
  known_at: Moment,
  permitted: List<Finding> = [],
  forbidden: List<Finding> = [],
  forbidden_in_hindsight: List<Finding> = [],
  struck_out: List<Finding> = [],
  next: Question? = none,
}

fn audit(auditor: Auditor, request: http.Request, question: Question) -> AuditPage {
  known = ledger.settle(question.known_at)
  var messages = find_messages(auditor, question, known)

  // A misspelled campaign would look clean.
  if messages.items.is_empty() and question.campaign is some(campaign) {
    if not is_reported(auditor, campaign, known) {
      fail error.new(
        422,
        "No message had been reported for that campaign.",
        code: "unknown_campaign",
      )
    }
  }

  var page = review_at_once(request, messages.items, known) else {
    (sizes, count) = measure_page(messages.items, known)

    // Only the database library can make a shorter page's cursor. It finds the same messages again,
    // since `known` is settled.
    if count < messages.items.size {
      messages = find_messages(auditor, Question { ..question, limit: count }, known)
    }

    review_in_batches(request, messages.items, sizes, known)
  }

  if messages.next is some(after) {
    page.next = Question { ..question, known_at: :at(known.at), after }
  }

  page
}

fn find_messages(auditor: Auditor, question: Question, known: Settled) -> db.Page<Message> {
  var rows: sql.Rows<Message> = """
    select *, null::bigint as correction_id from {access.messages(auditor)}
    where recorded_at <= {known.at}
    """
  if question.campaign is some(campaign) { rows = rows.where("campaign = {campaign}") }
  if question.customer is some(customer) { rows = rows.where("customer = {customer}") }
  if question.sent_from is some(from) { rows = rows.where("sent_at >= {from.moment()}") }
  if question.sent_before is some(before) { rows = rows.where("sent_at < {before.moment()}") }
  var page = db.page<Message>(rows, "sent_at, id", db.PageRequest {
    after: question.after,
    limit: question.limit,
  })

  // In a join, Postgres may go through every campaign's strikes again for each message.
  corrections = find_corrections(page.items.map(message => message.id), known)
  for edit message in page.items { message.correction_id = corrections.get(message.id) }
  page
}

data StruckMessage is Row { entry_id: Int, correction_id: Int }

// Returns the correction's id for each of these messages that had been struck out.
fn find_corrections(ids: [Int], known: Settled) -> Map<Int, Int> {
  strikes = db.all<StruckMessage>("""
    select entry_id, correction_id from {access.strikes()}
    where entry_id = any({ids}) and kind = 'message' and recorded_at <= {known.at}
    """)
  Map.of(strikes, strike => (strike.entry_id, strike.correction_id))
}

// The range and the order keep Postgres on the campaigns' index. With `=`, it would expect to come
// on a large campaign soon, and read the table from its start.
fn is_reported(auditor: Auditor, campaign: Str, known: Settled) -> Bool {
  db.one<Int>("""
    select id from {access.messages(auditor)}
    where campaign between {campaign} and {campaign} and recorded_at <= {known.at}
    order by campaign limit 1
    """)
    is not none
}

// Returns none unless the histories are short enough that the page is sure to have the memory and
// the time. Measuring them first would slow down every ordinary page.
fn review_at_once(request: http.Request, messages: [Message], known: Settled) -> AuditPage? {
  repeats = messages.group_by(message => message.customer).values().map(own => own.size).max()
  room = min(capacity.max_held, capacity.max_reviewed / (repeats else 1))
  loaded = try facts.load_within(contacts_of(messages), known, room)
  request.compute(() => sort_messages(messages, loaded, known.at))
}

// Returns the sizes of the histories, and how many of the messages, from the first, a page has time
// for. That's never none, so pages always advance.
fn measure_page(messages: [Message], known: Settled) -> (Sizes, Size) {
  claim if succeeds { min(messages.size, 1) <= result.1 <= messages.size }

  contacts = contacts_of(messages)
  (sizes, measured) = capacity.shrink_to_fit(
    contacts.size,
    within_limit: count => facts.measure_within(contacts[..count], known, capacity.max_loaded),
    without_limit: count => facts.measure_whole(contacts[..count], known),
  )
  count = count_to_review(messages[..measured], sizes)
  (sizes, count)
}

fn count_to_review(messages: [Message], sizes: Sizes) -> Size {
  claim min(messages.size, 1) <= result <= messages.size

  var reviewed = 0
  for index, message in messages {
    reviewed += sizes.of_customer(message.customer)

    // A history that may not fit in memory shouldn't take the earlier messages down with it.
    part = part_for(message, sizes)
    is_at_risk = part.size > capacity.max_history and part != part_for(messages[0], sizes)
    if reviewed > capacity.max_reviewed or is_at_risk { return max(index, 1) }
  }

  messages.size
}

// Facts that are loaded together: all that a page needs of one customer's, or if those are too
// many, just those for one purpose and channel.
data Part { customer: Text, only: (Text, Channel)?, size: Int }

fn part_for(message: Message, sizes: Sizes) -> Part {
  customer = message.customer
  size = sizes.of_customer(customer)
  if size <= capacity.max_history { return Part { customer, only: none, size } }
  Part {
    customer,
    only: (message.purpose, message.channel),
    size: sizes.of_history(message.contact()),
  }
}

// Each part is loaded once, however many messages need it, and whatever comes between them.
fn review_in_batches(
  request: http.Request,
  messages: [Message],
  sizes: Sizes,
  known: Settled,
) -> AuditPage {
  var page = AuditPage { known_at: known.at }
  var rest = messages.list()
  while not rest.is_empty() {
    (batch, later) = next_batch(rest, sizes)
    loaded = facts.load_whole(contacts_of(batch), known)
    page = merge(page, request.compute(() => sort_messages(batch, loaded, known.at)))
    rest = later
  }

  page
}

// Returns the messages for as many parts as fit in memory together, and then the others.
fn next_batch(messages: [Message], sizes: Sizes) -> (List<Message>, List<Message>) {
  claim result.0.size >= min(messages.size, 1)
  claim result.0.size + result.1.size == messages.size
  claim every message: Message {
    messages.has(message) == (result.0.has(message) or result.1.has(message))
  }

  var batch = List<Message>()
  var later = List<Message>()
  var parts = Set<Part>()
  var size = 0
  for message in messages {
    part = part_for(message, sizes)
    if parts.has(part) {
      batch.push(message)
    } else if batch.is_empty() or size + part.size <= capacity.max_held {
      batch.push(message)
      parts.add(part)
      size += part.size
    } else {
      later.push(message)
    }
  }

  (batch, later)
}

fn merge(first: AuditPage, second: AuditPage) -> AuditPage {
  claim result.known_at == first.known_at and result.next is none
  claim is_merged(result.permitted, first.permitted, second.permitted)
  claim is_merged(result.forbidden, first.forbidden, second.forbidden)
  claim is_merged(
    result.forbidden_in_hindsight, first.forbidden_in_hindsight, second.forbidden_in_hindsight,
  )
  claim is_merged(result.struck_out, first.struck_out, second.struck_out)

  AuditPage {
    known_at: first.known_at,
    permitted: in_order(first.permitted, second.permitted),
    forbidden: in_order(first.forbidden, second.forbidden),
    forbidden_in_hindsight: in_order(first.forbidden_in_hindsight, second.forbidden_in_hindsight),
    struck_out: in_order(first.struck_out, second.struck_out),
  }
}

fn in_order(first: [Finding], second: [Finding]) -> List<Finding> {
  claim is_merged(result, first, second)

  (first + second).sorted_by(finding => (finding.message.sent_at, finding.message.id))
}

fn sort_messages(messages: [Message], loaded: Facts, known_at: Moment) -> AuditPage {
  claim result.known_at == known_at and result.next is none
  claim is_group(result.permitted, :permitted, messages, loaded, known_at)
  claim is_group(result.forbidden, :forbidden, messages, loaded, known_at)
  claim is_group(result.forbidden_in_hindsight, :forbidden_in_hindsight, messages, loaded, known_at)
  claim is_group(result.struck_out, none, messages, loaded, known_at)

  // No message goes missing, or is counted twice.
  claim result.permitted.size
      + result.forbidden.size
      + result.forbidden_in_hindsight.size
      + result.struck_out.size
    == messages.size

  var page = AuditPage { known_at }
  for message in messages {
    review = loaded.review(message.contact(), known_at)
    finding = Finding {
      message,
      as_known_when_sent: review.as_known_when_sent,
      in_hindsight: review.in_hindsight,
    }

    match review.verdict {
      _ if message.correction_id is not none => page.struck_out.push(finding)
      :permitted => page.permitted.push(finding)
      :forbidden => page.forbidden.push(finding)
      :forbidden_in_hindsight => page.forbidden_in_hindsight.push(finding)
    }
  }

  page
}

fn contacts_of(messages: [Message]) -> List<Contact> { messages.map(message => message.contact()) }

fn Message.contact(self) -> Contact {
  Contact { customer: @customer, purpose: @purpose, channel: @channel, at: @sent_at }
}

// The findings are for exactly the messages that are due this verdict, in order, and each has the
// right two decisions.
spec fn is_group(
  findings: [Finding],
  verdict: Verdict?,
  messages: [Message],
  facts: Facts,
  known_at: Moment,
) -> Bool {
  findings.map(finding => finding.message)
      == messages.filter(message => due_verdict(message, facts, known_at) == verdict)
    and every finding in findings { has_right_decisions(finding, facts, known_at) }
}

// A message that's struck out was never sent, so it's due no verdict.
spec fn due_verdict(message: Message, facts: Facts, known_at: Moment) -> Verdict? {
  if message.correction_id is none {
    rules.due_verdict(facts, as_sent(message), known_at)
  } else {
    none
  }
}

spec fn has_right_decisions(finding: Finding, facts: Facts, known_at: Moment) -> Bool {
  sent = as_sent(finding.message)
  rules.is_right(finding.as_known_when_sent, facts.wordings, facts.loaded, sent, known_at: sent.at)
    and rules.is_right(finding.in_hindsight, facts.wordings, facts.loaded, sent, known_at)
}

// The claims don't use Message.contact, so that they would notice a slip in it.
spec fn as_sent(message: Message) -> Contact {
  Contact {
    customer: message.customer,
    purpose: message.purpose,
    channel: message.channel,
    at: message.sent_at,
  }
}

spec fn is_merged(merged: [Finding], first: [Finding], second: [Finding]) -> Bool {
  merged.size == first.size + second.size and every finding: Finding {
    merged.has(finding) == (first.has(finding) or second.has(finding))
  }
}
