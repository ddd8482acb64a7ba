// Any of the staff may ask whether one customer could be contacted, and why.
import json { Json }
import server/http
import server/verbs { Verbs }
import ./access { Employee, Login }
import ./consent { Channel, Contact, Decision }
import ./facts
import ./inputs { Customer, Purpose, When }
import ./ledger

// A question is a `write`, since settling its moment may move the ledger's clock.
pub fn add_routes(edit router: http.Router<Login>) { router.write("POST /decisions", decide) }

data Question is Json {
  customer: Customer,
  purpose: Purpose,
  channel: Channel,
  at: When = :now,
  known_at: When = :now,
}

data Answer is Json { at: Moment, known_at: Moment, decision: Decision }

fn decide(_: Employee, question: Question) -> Answer {
  (at, known) = ledger.settle_question(question.at, question.known_at)
  contact = Contact {
    customer: question.customer,
    purpose: question.purpose,
    channel: question.channel,
    at,
  }

  (loaded, _) = facts.load([contact], known)
  decision = loaded.decide(contact, known.at)
  Answer { at, known_at: known.at, decision }
}
