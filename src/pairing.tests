import ./fixtures/samples { at, between }

// Pairs ten-minute passes that start at these seconds. In the result, -1 stands for no partner.
fn partners(
  booked: [Int],
  revised: [Int],
  tolerance: Seconds = 60,
  window: Seconds = 2700,
  now: Int = -7200,
) -> List<Int> {
  bookings = passes(booked).map(time => booking_at(time))
  pair(bookings, passes(revised), tolerance, window, at(now)).map(partner => partner else -1)
}

fn booking_at(time: Span, whole_time: Span? = none) -> Contact {
  Contact { id: "b", customer: "polar", antenna: "north", time, whole_time }
}

fn passes(starts: [Int]) -> List<Span> { starts.map(start => between(start, start + 600)) }

test "a pass that's dropped or added doesn't upset the others" {
  expect partners([0, 5700, 11_400], [5730, 11_440, 17_150]) == [-1, 0, 1]
  expect partners([5700], [0, 5900, 11_400]) == [1]
  expect partners([0], []) == [-1]
  expect partners([], [0]).is_empty()
}

test "the window includes its limit" {
  expect partners([0], [each(-2700, 2700)]) == [0]
  expect partners([0], [each(-2701, 2701)]) == [-1]
}

test "a shift within tolerance is paired however narrow the window is" {
  expect partners([0], [60], window: 0) == [0]
}

test "free shifts come before more pairs" {
  expect partners([0, 5700, 11_400], [5730, 11_440, 17_150], window: 6000) == [-1, 0, 1]
}

test "the nearest pass is given up if that makes two shifts free" {
  expect partners([0, 1000], [700, 1700], tolerance: 700) == [0, 1]
}

test "a tie goes to the earlier pass or booking" {
  expect partners([1000], [0, 2000]) == [0]
  expect partners([0, 2000], [1000]) == [0, -1]
}

test "a booking that has begun is only paired with a pass that has too, or that it overlaps" {
  expect partners([0], [600], now: -1) == [0]
  expect partners([0], [600], now: each(0, 599)) == [-1]
  expect partners([0], [600], now: 600) == [0]
  expect partners([0], [599], now: 0) == [0]
}

test "a pass may be near the whole time, however far that is from the booked time" {
  whole = each(between(-9000, 600), between(0, 9000))
  booked = [booking_at(between(0, 600), whole)]
  expect pair(booked, [whole], 0, 0, at(-9999)) == [some(0)]
  expect pair(booked, [between(0, 600)], 0, 0, at(-9999)) == [some(0)]
  expect pair(booked, [between(-4000, 4000)], 60, 2700, at(-9999)) == [none]
}

test "whole times don't let passes be paired out of order" {
  booked = [
    booking_at(between(0, 10), between(0, 1000)),
    booking_at(between(20, 30), between(-1000, 30)),
  ]
  expect pair(booked, [between(-1000, 10), between(10, 1000)], 60, 60, at(-7200)) == [some(1), none]
}

type Small = Int where 0 <= it <= 6
type Steps = List<(Small, Small)> where it.size <= 6
type Score = (Int, Int, Int)
type Rules { tolerance: Int, window: Int, now: Instant }

// Each step is a gap and a length.
fn spans(steps: Steps) -> List<Span> {
  var built = List<Span>(), now = 0
  for (gap, length) in steps {
    built.push(between(now + gap, now + gap + length + 1))
    now += gap + length + 1
  }

  built
}

// Each cut is how far a booking's whole time reaches before it and after it.
fn bookings_at(times: [Span], cuts: Steps) -> List<Contact> {
  var bookings = List<Contact>()
  for index, time in times {
    bookings.push(booking_at(time, cuts.get(index).map(((before, after)) => Span {
      start: Instant(Int(time.start) - 3 * before),
      end: Instant(Int(time.end) + 3 * after),
    })))
  }

  bookings
}

fn distance(a: Span, b: Span) -> Int {
  max((Int(a.start) - Int(b.start)).abs(), (Int(a.end) - Int(b.end)).abs())
}

// Returns none if the two can't be paired.
fn add_pair(score: Score, booking: Contact, pass: Span, rules: Rules) -> Score? {
  Rules { tolerance, window, now } = rules
  was = booking.time
  if was.start <= now < pass.start and was.end <= pass.start { return none }

  shift = min(distance(was, pass), distance(booking.whole_time else was, pass))
  if shift <= tolerance { return (score.0 + 1, score.1 + 1, score.2 - shift) }
  if shift <= window { (score.0, score.1 + 1, score.2 - shift) } else { none }
}

fn best_score(booked: [Contact], revised: [Span], rules: Rules) -> Score {
  if booked.is_empty() { return (0, 0, 0) }

  var best = best_score(booked[1..], revised, rules)
  for index, pass in revised {
    rest = best_score(booked[1..], revised[index + 1..], rules)
    score = add_pair(rest, booked[0], pass, rules) else continue
    if score > best { best = score }
  }

  best
}

test "the pairs are in order, and no other pairing is better" (
  booked_steps: Steps,
  revised_steps: Steps,
  cuts: Steps,
  tolerance: Small,
  half_window: Small,
) {
  booked = bookings_at(spans(booked_steps), each([], cuts))
  revised = spans(revised_steps)
  window = 2 * half_window
  now = at(each(-1, 3, 10, 20))
  rules = Rules { tolerance, window, now }

  var score: Score = (0, 0, 0), previous = -1
  for booking, partner in pair(booked, revised, tolerance, window, now) {
    pass = partner else continue
    expect pass > previous
    previous = pass
    score = add_pair(score, booked[booking], revised[pass], rules)
      else panic("this pair is too far apart")
  }

  expect score == best_score(booked, revised, rules)
}
