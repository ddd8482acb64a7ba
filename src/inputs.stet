// The values that several kinds of request have.
import time
import server/http

// The caller's own id for a customer. It's compared exactly, so it can't hold anything invisible.
pub type Customer = Text where is_customer(it), "must be 1 to 200 ASCII characters, with no spaces"

fn is_customer(text: Str) -> Bool {
  1 <= text.size <= 200 and text.bytes.all(byte => byte is '!'..='~')
}

pub data OfCustomer { customer: Customer }
pub OfCustomer is http.Query

// Where to find the customer's own words, such as a form's number.
pub type Evidence = Text where it.char_count() <= 2000

// Only one spelling is allowed, so that a withdrawal can't miss its grant by a capital or a space.
pub type Purpose = Text where is_purpose(it), "must be 1 to 64 of a-z, 0-9, _ and -"

fn is_purpose(text: Str) -> Bool {
  1 <= text.size <= 64 and text.bytes.all(byte => byte is 'a'..='z' | '0'..='9' | '_' | '-')
}

pub type Campaign = Text where 1 <= it.char_count() <= 200

pub const max_page_size = 1000
pub type PageSize = Int where 1 <= it <= max_page_size

// "now" is for a client whose clock may be ahead of ours. It's never a default, since a paper form
// that was entered without its date would then be taken for today's.
pub type When = now | at(Moment)

pub When is Shown {
  fn text(self) -> Text {
    match self {
      :now => "now"
      :at(moment) => time.format(moment)
    }
  }
}

pub When is FromText {
  misfit = "must be a time such as 2027-03-01T09:00:00Z, or now"

  fn read(text: Str) -> When? {
    if text == "now" { When.now } else { When.at(try time.parse(text)) }
  }
}

pub fn When.moment(self, now: Moment) -> Moment {
  match self {
    :now => now
    :at(moment) => moment
  }
}

expect is_customer("CRM/1001")
expect not is_customer(each("", "ann ", "ann\n", "ann\u{a0}"))
expect is_purpose("partner-offers_2")
expect not is_purpose(each("", "News", "news ", "né"))
expect When.read("2027-03-01T10:00:00+01:00") == When.read("2027-03-01T09:00:00Z")
expect When.read(each("", "2027-03-01", "2027-03-01T09:00:00")) is none
