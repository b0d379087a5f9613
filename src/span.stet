// Times and stretches of time. Antennas are scheduled and billed in whole seconds.
import json { Json }
import time

// Seconds since 1970 in UTC, in the years 0 to 9999. It's read and written as RFC 3339 text.
pub type Instant = distinct Int where -62_167_219_200 <= it <= 253_402_300_799

// A length of time. The limit is the distance from the first Instant to the last.
pub type Seconds = Int where 0 <= it <= 315_569_519_999

fn Instant.moment(self) -> Moment { Moment.from_seconds(Int(self)) }

pub Instant is Shown {
  fn text(self) -> Text { time.Timestamp.of(@moment()).format_fixed(0) }
}

pub Instant is FromText {
  misfit = "must be a time in whole seconds, such as 2027-01-08T10:00:00Z"

  // A fraction is refused, since rounding it could carry a shift across a tolerance.
  fn read(text: Str) -> Instant? {
    moment = try time.parse(text)
    if has_fraction(text) { return none }
    Instant.of(moment.seconds())
  }
}

// This looks at the text of a valid time, since parsing drops the finest digits.
fn has_fraction(text: Str) -> Bool {
  after_point = text.cut('.').1 else return false
  after_point.get(after_point.skip(0, "0")) is some(byte) and byte.is_digit()
}

pub fn Instant.month(self) -> time.YearMonth { time.date(@moment()).year_month() }

pub proof fn months_are_in_order(earlier: Instant, later: Instant) {
  require earlier <= later

  claim earlier.month() <= later.month()
}

// This is negative if `to` comes first.
pub fn seconds_between(from: Instant, to: Instant) -> Int { Int(to) - Int(from) }

pub data Span is Json { start: Instant, end: Instant } where start < end, "must end after it starts"

pub fn Span.seconds(self) -> Seconds { seconds_between(@start, @end) }

// Whether at least `gap` seconds pass between the end of this span and the start of `next`.
pub fn Span.precedes(self, next: Span, gap: Seconds) -> Bool {
  seconds_between(@end, next.start) >= gap
}

pub fn Span.covers(self, other: Span) -> Bool { @start <= other.start and @end >= other.end }

// How far a pass moved, measured at whichever end moved further. If only the start counted, a
// customer could cancel most of a contact for free by moving its end.
pub fn Span.shift_to(self, revised: Span) -> Seconds {
  max(seconds_between(@start, revised.start).abs(), seconds_between(@end, revised.end).abs())
}
