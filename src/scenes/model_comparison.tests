// Plays a week of late news and corrections to both the server and the model in model.tests, and
// compares their decisions, lists and audits.
import json
import keys { KeyChecks }
import server/scenarios { move_clock }
import /src/main { with_server }
import ./helpers {
  admin, all_pages, ask, audit, correction, enter, fake_keys, grant, list, moment, parsed,
  reclassifying, replacing, sent, wording,
}
import ./model {
  Day, Entry, Form, Mailing, Medium, News, No, Person, Topic, Yes, could_have_happened, find_form,
  model_covered, model_grant,
}

with scenarios
with Keys, KeyChecks = fake_keys()

// ## What reaches the office

type OfficeDay = Int where 0 <= it <= 6

// A piece of news, and the day that it reaches the office.
data Delivery { news: News, arrives: OfficeDay }
type Deliveries = List<Delivery> where it.size <= 12

// A fix picks one of the entries or messages so far, counting around. `undo` strikes an entry out,
// or reverses whether a form is substantial.
type Pick = Int where 0 <= it <= 39
type Mend = undo | replace_yes(Yes) | replace_no(No) | unsend
data Fix { mend: Mend, pick: Pick, arrives: OfficeDay }
type Fixes = List<Fix> where it.size <= 6

// Only a form can be entered ahead of its day.
fn Delivery.day_entered(self) -> Int {
  match @news {
    :yes(yes) => max(@arrives, yes.on)
    :no(no) => max(@arrives, no.on)
    :form(_) => @arrives
  }
}

fn Fix.day_entered(self) -> Int {
  match @mend {
    :replace_yes(yes) => max(@arrives, yes.on)
    :replace_no(no) => max(@arrives, no.on)
    :undo | :unsend => @arrives
  }
}

fn prompt_yes(person: Person, topic: Topic, medium: Medium, on: Day) -> Delivery {
  Delivery { news: :yes(Yes { person, topic, medium, on, days: 4, form: 1 }), arrives: 0 }
}

// These give the generated deliveries something to end, and a list a second page.
const opening: List<Delivery> = [
  Delivery { news: :form(Form { on: 1, is_substantial: false, topic: none }), arrives: 0 },
  prompt_yes(:ann, :news, :email, on: 2),
  prompt_yes(:bo, :offers, :email, on: 1),
  prompt_yes(:ann, :offers, :sms, on: 1),
  prompt_yes(:bo, :offers, :sms, on: 2),
]

fn mailings() -> List<Mailing> {
  var all = List<Mailing>()
  for on in 1..=5 {
    for topic in Topic.all {
      for medium in Medium.all { all.push(Mailing { topic, medium, on }) }
    }
  }

  all
}

// ## Entering it in both

fn date(day: Int) -> Text { "03-{(day + 1).zero_pad(2)}" }

// What staff believed at some moment.
data Belief { known_at: Text, entries: List<Entry>, unsent: List<Int> }

// Returns the route that takes the news, and its body.
fn as_request(news: News, earlier: [Entry]) -> (Text, Text) {
  match news {
    :form(form) => {
      purposes: List<Text> = if form.topic is some(topic) {
        [topic.name]
      } else {
        ["news", "offers"]
      }

      ("/wordings", wording(date(form.on), purposes, form.is_substantial))
    }
    :yes(yes) => {
      wording_id = if find_form(earlier, yes.form) is some((entry, _)) { entry.id } else { 0 }
      (on, until) = (date(yes.on), date(yes.on + yes.days))
      body = grant(yes.person.name, on, until, yes.topic.name, yes.medium.name, wording_id)
      ("/grants", body)
    }
    :no(no) => {
      body = json.object()
        .put("customer", no.person.name)
        .put("purpose", no.topic?.name)
        .put("channel", no.medium?.name)
      dated = if no.is_by_day {
        body.put("made_on", "2027-{date(no.on)}").put("utc_offset", "Z")
      } else {
        body.put("made_at", moment(date(no.on)))
      }

      ("/withdrawals", dated.finish())
    }
  }
}

fn News.kind(self) -> Str {
  match self {
    :yes(_) => "grant"
    :no(_) => "withdrawal"
    :form(_) => "wording"
  }
}

// Enters the news, by itself or in place of an earlier entry, unless it can't have happened.
fn Belief.learn(edit self, news: News, day: Int, instead_of: Entry? = none) {
  (path, body) = as_request(news, @entries)
  (reply, prefix) = match instead_of {
    none => (admin().post(path, body), "")
    some(mistake) =>
      (admin().post("/corrections", replacing(news.kind(), mistake.id, body)), "replacement.")
  }

  if not could_have_happened(news, @entries) {
    expect reply.status() == if news is :form(_) { 409 } else { 422 }
    return
  }

  if news is :no(no) {
    expect reply.int_at("{prefix}grants_covered") == model_covered(@entries, no)
  }

  @entries.retain(entry => entry != instead_of)
  @entries.push(Entry { news, day, id: reply.int_at("{prefix}id") })
  @known_at = reply.text_at("recorded_at")
}

// Does nothing if there's nothing to pick.
fn Belief.fix(edit self, fix: Fix, messages_sent: Int) {
  match fix.mend {
    :undo => if not @entries.is_empty() { @undo(fix.pick % @entries.size) }
    :replace_yes(yes) => @replace(fix, :yes(yes))
    :replace_no(no) => @replace(fix, :no(no))
    :unsend => if messages_sent > 0 {
      id = 1 + fix.pick % messages_sent
      reply = admin().post("/corrections", correction("message", [id]))
      expect reply.status() == if @unsent.has(id) { 409 } else { 201 }
      @unsent.push(id)
    }
  }
}

fn Belief.undo(edit self, index: Int) {
  mistake = copy @entries[index]
  if mistake.news is :form(form) {
    @known_at = enter("/corrections", reclassifying(mistake.id, not form.is_substantial))
    @entries[index].news = :form(Form { ..form, is_substantial: not form.is_substantial })
  } else {
    @known_at = enter("/corrections", correction(mistake.news.kind(), [mistake.id]))
    _ = @entries.remove(index)
  }
}

fn Belief.replace(edit self, fix: Fix, news: News) {
  alike = @entries.filter(entry => entry.news.kind() == news.kind())
  if not alike.is_empty() {
    @learn(news, fix.day_entered(), instead_of: alike[fix.pick % alike.size])
  }
}

// ## Comparing their answers

data Listed is json.Json { customer: Text, grant_id: Int }

fn compare_list(known: [Entry], mailing: Mailing, known_at: Str, limit: Int) {
  first = list(date(mailing.on), known_at, mailing.topic.name, mailing.medium.name, limit)
  listed = all_pages("/recipient-lists", first)
    .flat_map(page => json.decode<List<Listed>>(page.json_at("recipients")))
  expect listed == Person.all.filter_map(person => {
    Listed { customer: person.name, grant_id: try model_grant(known, person, mailing) }
  })
}

data Decided is json.Json { outcome: Text, grant_id: Int? }

fn Decided.permitted_by(self) -> Int? {
  if @outcome == "permitted" { @grant_id } else { none }
}

fn compare_decisions(known: [Entry], mailing: Mailing) {
  for person in Person.all {
    reply = ask(person.name, date(mailing.on), "now", mailing.topic.name, mailing.medium.name)
    expect json.decode<Decided>(reply.json_at("decision")).permitted_by()
      == model_grant(known, person, mailing)
  }
}

data Sent is json.Json { customer: Text, purpose: Text, channel: Text, sent_at: Moment }
data Found is json.Json { message: Sent, as_known_when_sent: Decided, in_hindsight: Decided }

// Audits as known on the evening of `day`, and returns how many are forbidden in hindsight.
fn compare_audit(evenings: [Belief], day: Int) -> Int {
  var expected = List<(Text, Sent, Int?, Int?)>()
  for mailing in mailings().filter(mailing => mailing.on <= day) {
    for person in Person.all {
      then = model_grant(evenings[mailing.on - 1].entries, person, mailing)
      later = model_grant(evenings[day].entries, person, mailing)

      // The messages were given their ids in this order.
      group = if evenings[day].unsent.has(expected.size + 1) {
        "struck_out"
      } else if later is not none {
        "permitted"
      } else if then is none {
        "forbidden"
      } else {
        "forbidden_in_hindsight"
      }

      message = Sent {
        customer: person.name,
        purpose: mailing.topic.name,
        channel: mailing.medium.name,
        sent_at: parsed(moment(date(mailing.on))),
      }

      expected.push((group, message, then, later))
    }
  }

  // Pages of seven end in the middle of a report, and mix days, purposes and channels.
  first = audit(json.object().put("known_at", evenings[day].known_at).put("limit", 7).finish())
  pages = all_pages("/audits", first)
  for group in ["permitted", "forbidden", "forbidden_in_hindsight", "struck_out"] {
    found = pages
      .flat_map(page => json.decode<List<Found>>(page.json_at(group)))
      .map(
        each => (
          copy group,
          each.message,
          each.as_known_when_sent.permitted_by(),
          each.in_hindsight.permitted_by(),
        )
      )
    expect found == expected.filter(each => each.0 == group)
  }

  expected.count(each => each.0 == "forbidden_in_hindsight")
}

// Sends every mailing to everybody, and enters each delivery and fix on its day. Then it asks about
// each earlier state of knowledge. Returns how many messages end up forbidden in hindsight.
fn compare_with_model(deliveries: [Delivery], fixes: [Fix] = []) -> Int {
  var in_hindsight = 0
  with_server(() => {
    var belief = Belief { known_at: ask("ann").text_at("known_at"), entries: [], unsent: [] }
    var beliefs = List<Belief>(), evenings = List<Belief>()
    for day in 0..=6 {
      for mailing in mailings().filter(mailing => mailing.on == day) {
        report = sent(["ann", "bo"], date(day), "spring", mailing.topic.name, mailing.medium.name)
        _ = enter("/messages", report)
      }

      for delivery in (opening + deliveries).filter(delivery => delivery.day_entered() == day) {
        belief.learn(delivery.news, day)
        beliefs.push(belief)
      }

      for fix in fixes.filter(fix => fix.day_entered() == day) {
        belief.fix(fix, messages_sent: 2 * mailings().count(mailing => mailing.on <= day))
        beliefs.push(belief)
      }

      evenings.push(Belief { ..belief, known_at: ask("ann").text_at("known_at") })
      move_clock(24h)
    }

    for mailing in mailings() {
      for past in beliefs { compare_list(past.entries, mailing, past.known_at, limit: 2) }
      compare_list(belief.entries, mailing, known_at: "now", limit: 1)
      compare_decisions(belief.entries, mailing)
    }

    for day in 0..evenings.size { in_hindsight = compare_audit(evenings, day) }
  })

  in_hindsight
}

// ## The weeks that are played

test "decisions, lists and audits agree with the model" (deliveries: Deliveries, fixes: Fixes) {
  set_time_limit(20m)
  _ = compare_with_model(deliveries, fixes)
}

test "the model agrees about every kind of withdrawal, entered promptly or late" {
  set_time_limit(2m)
  topic: Topic? = each(none, some(Topic.news), some(Topic.offers))
  medium: Medium? = each(none, some(Medium.email), some(Medium.sms))
  arrives = each(3, 6)
  no = No { person: :ann, topic, medium, on: 3 }

  // Ann holds news by email until day 5, and offers by SMS until day 4. Day 3's messages go out
  // before even a prompt entry.
  emails = if topic != :offers and medium != :sms {
    if arrives == 3 { 1 } else { 3 }
  } else {
    0
  }

  texts = if topic != :news and medium != :email {
    if arrives == 3 { 1 } else { 2 }
  } else {
    0
  }

  expect compare_with_model([Delivery { news: :no(no), arrives }]) == emails + texts
}

test "the model agrees about a substantial change that's entered early or late" {
  // All four of the opening grants would have been good on day 4, and two of them on day 5.
  (arrives, in_hindsight) = each((0, 0), (6, 4 + 2))
  change = Form { on: 4, is_substantial: true, topic: none }
  fresh = Yes { person: :ann, topic: :news, medium: :email, on: 3, days: 5, form: 4 }
  deliveries = [Delivery { news: :form(change), arrives }, Delivery { news: :yes(fresh), arrives }]
  expect compare_with_model(deliveries) == in_hindsight
}

test "the model agrees about a change for one purpose, and a later one for the other" {
  set_time_limit(2m)

  // Ann's grant for news would have been good on days 3 to 5. Of the three for offers, all would
  // have been good on days 3 and 4, and one on day 5.
  (first, second, if_late) =
    each((Topic.news, Topic.offers, 3 + 1), (Topic.offers, Topic.news, 1 + 7))
  (arrives, in_hindsight) = each((0, 0), (6, if_late))
  deliveries = [
    Delivery { news: :form(Form { on: 3, is_substantial: true, topic: first }), arrives },
    Delivery { news: :form(Form { on: 5, is_substantial: true, topic: second }), arrives },
  ]
  expect compare_with_model(deliveries) == in_hindsight
}

test "the model agrees about every kind of correction, made promptly or late" {
  set_time_limit(2m)
  no = No { person: :ann, topic: none, medium: :sms, on: 2 }
  deliveries = [
    Delivery { news: :form(Form { on: 4, is_substantial: true, topic: none }), arrives: 0 },
    Delivery { news: :no(no), arrives: 2 },
  ]
  for_bo = Yes { person: :bo, topic: :news, medium: :email, on: 2, days: 4, form: 1 }

  // By day 2, the entries are two forms, four grants and the withdrawal, in that order. Only a
  // correction that ends Bo's first grant leaves messages forbidden in hindsight. Staff trusted it
  // from day 2 until the correction, or until the substantial form of day 4.
  (mend, pick, if_prompt, if_late) = each(
    (Mend.undo, 1, 0, 0),
    (Mend.undo, 2, 1, 2),
    (Mend.undo, 6, 0, 0),
    (Mend.replace_yes(for_bo), 0, 1, 2),
    (Mend.replace_no(No { ..no, person: :bo, medium: :email }), 0, 1, 2),
    (Mend.unsend, 5, 0, 0),
  )
  (arrives, in_hindsight) = each((2, if_prompt), (6, if_late))

  // Ann's SMS of day 2 went out before her withdrawal was entered.
  by_withdrawal = if mend is :replace_no(_) or pick == 6 { 0 } else { 1 }
  expect compare_with_model(deliveries, [Fix { mend, pick, arrives }])
    == in_hindsight + by_withdrawal
}
