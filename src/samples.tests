// Short ways to write the values that tests need.
import ./span { Instant, Span }

// Tests count seconds from 2027-01-08T00:00:00Z.
pub fn at(second: Int) -> Instant { Instant(1_799_366_400 + second) }

pub fn between(start: Int, end: Int) -> Span { Span { start: at(start), end: at(end) } }
