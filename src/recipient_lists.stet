// Who may be contacted at a planned time. Lists aren't stored, since asking again with the same
// `known_at` gives the same one.
import json { Json }
import server/db
import server/http
import server/verbs { Verbs }
import ./access { Employee, Login }
import ./consent { Channel, Plan, Recipient }
import ./facts
import ./inputs { Customer, PageSize, Purpose, When }
import ./ledger { Settled }

pub fn add_routes(edit router: http.Router<Login>) {
  router.write("POST /recipient-lists", build_list)
}

data Question is Json {
  purpose: Purpose,
  channel: Channel,
  at: When,
  known_at: When = :now,
  after: Customer? = none,
  limit: PageSize = inputs.max_page_size,
}

// `next` is the whole question for the next page, so that every page has the same two moments.
data ListPage is Json { at: Moment, known_at: Moment, recipients: List<Recipient>, next: Question? }

// `limit` counts the customers who are considered, which bounds the work however few are permitted.
// A page stops short of that if their histories are long.
fn build_list(_: Employee, request: http.Request, question: Question) -> ListPage {
  (at, known) = ledger.settle_question(question.at, question.known_at)
  ahead = candidates(question, known, count: question.limit + 1)

  plan = Plan { purpose: question.purpose, channel: question.channel, at }
  contacts = ahead.first_items(question.limit).map(customer => plan.contact(customer))
  (loaded, count) = facts.load(contacts, known)
  customers = ahead[..count]

  var next: Question? = none
  if count < ahead.size {
    next = Question { ..question, at: :at(at), known_at: :at(known.at), after: customers.last() }
  }

  recipients = request.compute(() => loaded.recipients(customers, plan, known.at))
  ListPage { at, known_at: known.at, recipients, next }
}

// Returns the next customers who were known to have ever granted this purpose and channel.
fn candidates(question: Question, known: Settled, count: Int) -> List<Customer> {
  db.all<Customer>("""
    select distinct customer from {access.grants()}
    where purpose = {question.purpose} and channel = {question.channel}
      and recorded_at <= {known.at} and customer > {question.after else ""}
    order by customer limit {count}
    """)
}
