// The values that several kinds of request have.
import time
import server/http

// The caller's own id for a customer. It's compared exactly, so it can't hold anything invisible.
pub type Customer = Text where is_customer(it), "must be 1 to 200 ASCII characters, with no spaces"

fn is_customer(text: Str) -> Bool {
  1 <= text.size <= 200 and text.bytes.all(byte => byte is '!'..='~')
}

pub data OfCustomer { customer: Customer }
pub OfCustomer is http.Query

// Where to find the customer's own words, such as a form's number.
pub type Evidence = Text where it.char_count() <= 2000

// Only one spelling is allowed, so that a withdrawal can't miss its grant by a capital or a space.
pub type Purpose = Text where is_purpose(it), "must be 1 to 64 of a-z, 0-9, _ and -"

fn is_purpose(text: Str) -> Bool {
  1 <= text.size <= 64 and text.bytes.all(byte => byte is 'a'..='z' | '0'..='9' | '_' | '-')
}

pub type Campaign = Text where 1 <= it.char_count() <= 200

pub const max_page_size = 1000
pub type PageSize = Int where 1 <= it <= max_page_size

// "now" is for a client whose clock may be ahead of ours. A question may default to it, but an
// entry never does, since a paper form that was entered without its date would be taken for
// today's.
pub type When = now | at(Moment)

pub When is Shown {
  fn text(self) -> Text {
    match self {
      :now => "now"
      :at(moment) => time.format(moment)
    }
  }
}

pub When is FromText {
  misfit = "must be a time such as 2027-03-01T09:00:00Z, or now"

  fn read(text: Str) -> When? {
    if text == "now" { When.now } else { When.at(try time.parse(text)) }
  }
}

pub fn When.moment(self, now: Moment) -> Moment {
  match self {
    :now => now
    :at(moment) => moment
  }
}

// How far a place's clocks are ahead of UTC.
pub data UtcOffset { minutes: time.Offset }

pub UtcOffset is Shown {
  fn text(self) -> Text {
    sign = if @minutes < 0 { "-" } else { "+" }
    "{sign}{(@minutes.abs() / 60).zero_pad(2)}:{(@minutes.abs() % 60).zero_pad(2)}"
  }
}

pub UtcOffset is FromText {
  misfit = "must be Z, or an offset such as +01:00"

  fn read(text: Str) -> UtcOffset? {
    // The library's parser would also take +01, +0100, or a fraction of a second in front.
    if text.bytes is not ['Z' | 'z'] | ['+' | '-', _, _, ':', _, _] { return none }
    (_, minutes) = time.Timestamp.parse_zoned("2000-01-01T00:00:00{text}") catch _ { return none }
    UtcOffset { minutes }
  }
}

// A date as the clocks of some place have it, such as the one on a letter.
pub data LocalDay { date: time.Date, offset: UtcOffset }

expect is_customer("CRM/1001")
expect not is_customer(each("", "ann ", "ann\n", "ann\u{a0}"))
expect is_purpose("partner-offers_2")
expect not is_purpose(each("", "News", "news ", "né"))
expect When.read("2027-03-01T10:00:00+01:00") == When.read("2027-03-01T09:00:00Z")
expect When.read(each("", "2027-03-01", "2027-03-01T09:00:00")) is none
expect UtcOffset.read(each("Z", "z", "+00:00", "-00:00"))?.minutes == 0
expect UtcOffset.read("-03:30")?.minutes == -210

expect UtcOffset.read(each("", "UTC", "+01", "+0100", "01:00", "+24:00", "+01:60", ".1234Z"))
  is none

test "every offset is read back from its text" (offset: UtcOffset) {
  expect UtcOffset.read("{offset}") == offset
}
