// A plain model of the service, which shares no code with it. model_comparison.tests compares them.
//
// It has no times of recording. What was known is just the entries so far, and it replays those a
// day at a time. A correction rewrites those entries, as if they had been right from the start.
// There are few of each value, so that entries overlap and tie.
//
// A scene starts on day 0. Things happen, and messages are sent, as a day begins. Staff make their
// entries later in the day. A withdrawal that's dated by its day comes after that day's messages.

pub type Day = Int where 1 <= it <= 5
pub type Person = ann | bo
pub type Topic = news | offers
pub type Medium = email | sms

// A form goes by the day that it takes effect. With no topic, it names both.
pub data Yes { person: Person, topic: Topic, medium: Medium, on: Day, days: Day, form: Day }
pub data No { person: Person, topic: Topic?, medium: Medium?, on: Day, is_by_day: Bool = false }
pub data Form { on: Day, is_substantial: Bool, topic: Topic? }
pub type News = yes(Yes) | no(No) | form(Form)

pub data Entry { news: News, day: Int, id: Int }

pub data Mailing { topic: Topic, medium: Medium, on: Int }

// Returns the id of the newest grant that the person holds for the mailing.
pub fn model_grant(entries: [Entry], person: Person, mailing: Mailing) -> Int? {
  var held = List<(Int, Yes)>(), oldest_good_form = 0
  for today in 1..=mailing.on {
    for entry in entries {
      if entry.news is :yes(yes) and yes.on == today { held.push((entry.id, yes)) }
      if entry.news is :form(form) and form.on == today and form.is_substantial {
        if form.names(mailing.topic) { oldest_good_form = today }
      }
    }

    for entry in entries {
      if entry.news is :no(no) and no.on == today and not (no.is_by_day and today == mailing.on) {
        held.retain(((_, yes)) => not no.is_about(yes))
      }
    }

    held.retain(((_, yes)) => today < yes.on + yes.days and yes.form >= oldest_good_form)
  }

  (id, _) = try held.last_where(
    ((_, yes)) => (yes.person, yes.topic, yes.medium) == (person, mailing.topic, mailing.medium)
      and yes.form <= mailing.on
  )
  id
}

// Counts the grants so far that a withdrawal covers, whatever has become of them.
pub fn model_covered(earlier: [Entry], no: No) -> Int {
  earlier.count(entry => entry.news is :yes(yes) and no.is_about(yes) and yes.on <= no.on)
}

fn No.is_about(self, yes: Yes) -> Bool {
  (yes.person, yes.topic, yes.medium) == (@person, @topic else yes.topic, @medium else yes.medium)
}

fn Form.names(self, topic: Topic) -> Bool { topic == (@topic else topic) }

pub fn find_form(entries: [Entry], on: Int) -> (Entry, Form)? {
  for entry in entries {
    if entry.news is :form(form) and form.on == on { return (entry, form) }
  }

  none
}

pub fn could_have_happened(news: News, earlier: [Entry]) -> Bool {
  match news {
    :form(form) => find_form(earlier, form.on) is none
    :no(_) => true
    :yes(yes) => find_form(earlier, yes.form) is some((entry, form))
      and (form.on <= yes.on or entry.day < yes.on)
      and form.names(yes.topic)
  }
}
