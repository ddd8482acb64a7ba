// What an audit asks for, and the SQL that finds those messages.
import json { Json }
import sql { Row }
import time { Timestamp }
import server/db { Page }
import /src/access { Auditor }
import /src/consent { Channel }
import /src/inputs { Campaign, Customer, PageSize, When }
import /src/ledger { Settled }
import ./findings { Message }

pub data Question is Json {
  campaign: Campaign? = none,
  customer: Customer? = none,
  sent_from: Timestamp? = none,
  sent_before: Timestamp? = none,
  known_at: When = :now,
  after: Text? = none,
  limit: PageSize = inputs.max_page_size,
}

data MessageRow is Row {
  id: Int,
  campaign: Text,
  customer: Text,
  purpose: Text,
  channel: Channel,
  sent_at: Moment,
  recorded_at: Moment,
  recorded_by: Int,
}

pub fn find_messages(auditor: Auditor, question: Question, known: Settled) -> Page<Message> {
  var rows = access.messages(auditor).where("recorded_at <= {known.at}")
  if question.campaign is some(campaign) { rows = rows.where("campaign = {campaign}") }
  if question.customer is some(customer) { rows = rows.where("customer = {customer}") }
  if question.sent_from is some(from) { rows = rows.where("sent_at >= {from.moment()}") }
  if question.sent_before is some(before) { rows = rows.where("sent_at < {before.moment()}") }
  page = db.page<MessageRow>(rows, "sent_at, id", db.PageRequest {
    after: question.after,
    limit: question.limit,
  })

  // In a join, Postgres may go through every campaign's strikes again for each message.
  corrections = find_corrections(page.items.map(row => row.id), known)
  Page {
    items: page.items.map(row => row.with_correction(corrections.get(row.id))),
    next: page.next,
  }
}

fn MessageRow.with_correction(self, correction_id: Int?) -> Message {
  Message {
    id: @id,
    campaign: @campaign,
    customer: @customer,
    purpose: @purpose,
    channel: @channel,
    sent_at: @sent_at,
    recorded_at: @recorded_at,
    recorded_by: @recorded_by,
    correction_id,
  }
}

data StruckMessage is Row { entry_id: Int, correction_id: Int }

// Returns the correction's id for each of these messages that had been struck out.
fn find_corrections(ids: [Int], known: Settled) -> Map<Int, Int> {
  strikes = db.all<StruckMessage>("""
    select entry_id, correction_id from {access.strikes()}
    where entry_id = any({ids}) and kind = 'message' and recorded_at <= {known.at}
    """)
  Map.of(strikes, strike => (strike.entry_id, strike.correction_id))
}

// The range and the order keep Postgres on the campaigns' index. With `=`, it would expect to come
// on a large campaign soon, and read the table from its start.
pub fn is_reported(auditor: Auditor, campaign: Str, known: Settled) -> Bool {
  db.one<Int>("""
    select id from {access.messages(auditor)}
    where campaign between {campaign} and {campaign} and recorded_at <= {known.at}
    order by campaign limit 1
    """)
    is not none
}
