// The times of records and snapshots.
import time

const earliest_micros = time.min_millis * 1000
const latest_micros = time.max_millis * 1000 + 999

// Microseconds since 1970 in UTC, within the years 0 to 9999, so that every Time can be written.
pub type Time = distinct Int where earliest_micros <= Int(it) <= latest_micros

// Whether RFC 3339 text names this microsecond.
pub spec fn Time.is_written_as(self, text: [u8]) -> Bool {
  time.parsed_timestamp(text) is some((seconds, nanos, _))
    and seconds * 1_000_000 + nanos / 1000 == Int(self)
}

pub Time is Shown {
  fn text(self) -> Text {
    claim @is_written_as(result)

    time.format(Moment.checked_from_micros(Int(self)) else panic("a Moment's range is wider"))
  }
}

pub Time is FromText {
  misfit = "must be a time such as 2027-01-07T10:00:00.250Z"

  // A time that can't be held exactly is refused. Rounding a fraction, or folding a leap second
  // into the next second, could put a record before a snapshot that it really follows.
  fn read(text: Str) -> Time? {
    claim if result is some(found) { found.is_written_as(text) }

    moment = try time.parse(text)
    if is_leap_second(text) or is_finer_than_microseconds(text) { return none }
    Time.of(moment.micros())
  }
}

fn is_leap_second(timestamp: Str) -> Bool { timestamp.slice(17, 19) == "60" }

const digits = ascii_set("0123456789")

fn is_finer_than_microseconds(timestamp: Str) -> Bool {
  (_, some(rest)) = timestamp.cut('.') else return false
  digit_count = rest.skip(0, digits)
  digit_count > 6 and rest.bytes[6..digit_count].any(digit => digit != '0')
}

pub fn Time.earliest() -> Time { Time(earliest_micros) }

// Returns none if that's outside the years 0 to 9999.
pub fn Time.plus(self, duration: Duration) -> Time? { Time.of(Int(self) + duration.micros()) }
