// Marketers report the messages that they've sent. The service sends none itself.
import json { Json }
import sql { Row }
import server/db { Tx }
import server/http { Created }
import server/verbs { Verbs }
import ./access { Login, Marketer }
import ./consent { Channel }
import ./inputs { Campaign, Customer, Purpose, When }
import ./ledger

pub fn add_routes(edit router: http.Router<Login>) {
  router.change("POST /messages", record_messages)
}

// A page of a recipient list fits in one report.
type Addressees = List<Customer> where 1 <= it.size <= inputs.max_page_size

data Report is Json {
  campaign: Campaign,
  purpose: Purpose,
  channel: Channel,
  sent_at: When,
  customers: Addressees,
}

data Recorded is Json { count: Int, recorded_at: Moment }

data NewMessage is Row {
  campaign: Text,
  customer: Text,
  purpose: Text,
  channel: Channel,
  sent_at: Moment,
  recorded_at: Moment,
  recorded_by: Int,
}

// Permission isn't checked, since the forbidden messages are the ones that auditors need to find.
fn record_messages(marketer: Marketer, edit tx: Tx, report: Report) -> Created<Recorded> {
  stamp = ledger.stamp(edit tx, marketer.caller)
  sent_at = stamp.past_moment(report.sent_at)
  messages = report.customers.map(customer => NewMessage {
    campaign: report.campaign,
    customer,
    purpose: report.purpose,
    channel: report.channel,
    sent_at,
    recorded_at: stamp.recorded_at,
    recorded_by: stamp.recorded_by,
  })

  count = tx.insert_all(access.messages_to_add(marketer), messages)
  Created(Recorded { count, recorded_at: stamp.recorded_at })
}
