// Auditors sort past messages by whether they were permitted, and whether staff could have known.
import error
import format { Flat }
import json { Json }
import server/db { Page }
import server/http
import server/verbs { Verbs }
import ./access { Auditor, Login }
import ./audits/findings { Findings, Message }
import ./audits/review
import ./audits/search { Question }
import ./ledger { Settled }

pub fn add_routes(edit router: http.Router<Login>) { router.write("POST /audits", audit) }

// `next` is the whole question for the next page, so that every page has the same `known_at`.
data AuditPage is Json { known_at: Moment, groups: Flat<Findings>, next: Question? }

fn audit(auditor: Auditor, request: http.Request, question: Question) -> AuditPage {
  known = ledger.settle(question.known_at)
  messages = search.find_messages(auditor, question, known)
  if messages.items.is_empty() { refuse_unknown_campaign(auditor, question, known) }

  groups = review.at_once(request, messages.items, known)
    else return audit_long_histories(auditor, request, question, known, messages)
  to_page(groups, question, known, after: messages.next)
}

// A misspelled campaign would look clean.
fn refuse_unknown_campaign(auditor: Auditor, question: Question, known: Settled) {
  if question.campaign is some(campaign) and not search.is_reported(auditor, campaign, known) {
    fail error.new(422, "No message had been reported for that campaign.", code: "unknown_campaign")
  }
}

// Ends the page after as many of the messages as there's time for.
fn audit_long_histories(
  auditor: Auditor,
  request: http.Request,
  question: Question,
  known: Settled,
  found: Page<Message>,
) -> AuditPage {
  (sizes, count) = review.measure_page(found.items, known)

  // Only the database library can make a shorter page's cursor. It finds the same messages again,
  // since `known` is settled.
  messages = if count < found.items.size {
    search.find_messages(auditor, Question { ..question, limit: count }, known)
  } else {
    found
  }

  groups = review.in_batches(request, messages.items, sizes, known)
  to_page(groups, question, known, after: messages.next)
}

fn to_page(take groups: Findings, question: Question, known: Settled, after: Text?) -> AuditPage {
  claim result.known_at == known.at and result.groups.value == groups
  claim (result.next is none) == (after is none)

  AuditPage {
    known_at: known.at,
    groups: Flat(groups),
    next: after.map(cursor => Question { ..question, known_at: :at(known.at), after: cursor }),
  }
}
