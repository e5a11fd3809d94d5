// The time that `check --since` is given.
import time

pub data Cutoff { moment: Moment }

pub Cutoff is Shown {
  fn text(self) -> Text { time.format(@moment) }
}

pub Cutoff is FromText {
  misfit =
    "must be a date such as 2027-01-05, or an RFC 3339 timestamp such as 2027-01-05T10:00:00+01:00"

  fn read(text: Str) -> Cutoff? {
    if time.Date.parse(text) is some(date) { return Cutoff { moment: date.start_of_day() } }
    Cutoff { moment: try parse_rfc3339(text) }
  }
}

// time.parse also takes a space for the T, and offsets such as +01 and +0100.
fn parse_rfc3339(text: Str) -> Moment? {
  moment = try time.parse(text)
  has_t = text.has('T') or text.has('t')
  has_whole_offset = text.bytes is [.., 'Z' | 'z'] | [.., ':', _, _]
  if has_t and has_whole_offset { moment } else { none }
}
