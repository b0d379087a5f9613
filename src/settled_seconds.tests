// Settled seconds, which keep a least billed length from billing for time that was paid for or
// waived.
import random
import ./billing { Charges }
import ./change { Outcome, Slot }
import ./contract { CancellationTier, Money }
import ./fixtures/morning {
  b1_settled, c1, campus, clock, morning, on_north, polar, shortened, span, w1,
}
import ./fixtures/plain { length }
import ./fixtures/random_stations { random_request }
import ./fixtures/results { canceled, charges, outcomes, reassigned }
import ./fixtures/series { following, next_request }
import ./problem { Problem }
import ./reconciliation { reconcile }
import ./request { Request }
import ./span as spans { Span }
import ./timeline { Contact, Id }

test "a line's paid seconds come off the least length" {
  (percent, charged) = each(
    (100, Charges { airtime: 12, cancellation_fee: 48, paid_seconds: 480 }),
    (35, Charges { airtime: 13.20, cancellation_fee: 16.80, paid_seconds: 168 }),
    (25, Charges { airtime: 30, change_fee: 15 }),
  )
  time = span("10:00:00", "10:02:00")
  var request = morning([time], reservations: [], least_billed: 300)
  request.contracts[polar].cancellation = [
    CancellationTier { notice_under_seconds: 86_400, percent },
  ]
  result = reconcile(request)
  expect outcomes(result) == [:paid_move(Slot { antenna: "north", time })]
  expect charges(result) == [charged]
}

test "time that the station takes from a booking comes off the least length" {
  (least, airtime) = each<(Int, Money)>((300, 27), (181, 15.10), (180, 15), (160, 15))
  pass = span("10:00:30", "10:03:30")
  var request = morning([pass], "10:03:00", [w1("10:05:00")], shortest: 60, least_billed: least)
  expect charges(reconcile(request)) == [Charges { airtime, waived_seconds: 30 }]

  request.contracts[polar].shortest_contact_seconds = none
  expect charges(reconcile(request)) == [Charges { waived_seconds: 180 }]
}

test "time that the station takes from a reservation comes off the least length" {
  (end, airtime) = each<(Str, Money)>(("10:07:00", 10.50), ("10:09:00", 10.50), ("10:09:10", 11))
  pass = span("10:00:30", "10:03:30")
  var request = morning([pass], "10:03:00", [c1("10:05:00", end)], shortest: 60, least_billed: 300)
  request.contracts[campus].shortest_contact_seconds = 60
  request.contracts[campus].least_billed_seconds = 240
  expect charges(reconcile(request))[1] == Charges { airtime, credit: 0.75, waived_seconds: 30 }
}

test "beyond tolerance, a shortened booking is billed for all of the least length" {
  pass = span("10:01:30", "10:04:30")
  result = reconcile(morning([pass], "10:03:00", [w1("10:05:00")], shortest: 60, least_billed: 300))
  expect outcomes(result) is [:shortened(_)]
  expect charges(result) == [Charges { airtime: 30, change_fee: 15 }]
}

// An earlier revision has cut B1 to 150 s from a pass of 180 s, and billed it 27.00.
fn cut_by_30_seconds(pass: Span) -> Request {
  var request = morning([pass], "10:03:00", [w1("10:05:00")], shortest: 60, least_billed: 300)
  request.revision.bookings[0].time = span("10:00:30", "10:03:00")
  request.revision.bookings[0].whole_time = span("10:00:30", "10:03:30")
  request
}

test "settled seconds that are left out are what the contact lacks of its whole time" {
  (given, airtime) = each<(Int?, Money)>((none, 27), (0, 30), (500, 15), (Int.max_value(), 15))
  var request = cut_by_30_seconds(span("10:00:30", "10:03:30"))
  if given is some(seconds) { request.revision.bookings[0].settled_seconds = seconds }
  result = reconcile(request)
  expect outcomes(result) == [:kept]
  expect charges(result) == [Charges { airtime }]
  expect b1_settled(result) == (given else 30)
}

test "a later revision doesn't bill for what the station took from a booking" {
  (end, now, outcome) = each(
    ("10:03:30", "06:00:00", Outcome.kept),
    ("10:03:30", "10:01:00", Outcome.too_late),
    ("10:03:00", "06:00:00", Outcome.unchanged),
  )
  var request = cut_by_30_seconds(span("10:00:30", end))
  request.revision.received_at = clock(now)
  result = reconcile(request)
  expect outcomes(result) == [outcome]
  expect charges(result) == [Charges { airtime: 27 }]
}

test "a second cut comes off with the first, however long the pass is now" {
  result = reconcile(cut_by_30_seconds(span("10:00:50", each("10:03:50", "10:04:00", "10:03:40"))))
  expect charges(result) == [Charges { airtime: 25, waived_seconds: 20 }]
}

test "an earlier cut still comes off after a whole move or a paid one, unless it's won back" {
  (pass, charged) = each(
    (span("10:00:00", "10:03:00"), Charges { airtime: 30 }),
    (span("10:00:40", "10:02:40"), Charges { airtime: 27 }),
    (span("09:58:00", "10:00:30"), Charges { airtime: 27, change_fee: 15 }),
    (span("10:02:00", "10:05:00"), Charges { airtime: 27, change_fee: 15 }),
  )
  expect charges(reconcile(cut_by_30_seconds(pass))) == [charged]
}

test "a later revision doesn't bill for what the station took from a reservation" {
  cut = Contact { ..c1("10:05:00", "10:07:00"), whole_time: span("10:05:00", "10:07:20") }
  pass = span("10:00:30", "10:03:30")
  var request = morning([pass], "10:03:00", [cut], shortest: 60, least_billed: 300)
  request.contracts[campus].shortest_contact_seconds = 60
  request.contracts[campus].least_billed_seconds = 240
  expect charges(reconcile(request))[1]
    == Charges { airtime: 9.50, credit: 0.75, waived_seconds: 30 }

  request.contracts[campus].antennas = ["south"]
  expect charges(reconcile(request))[1] == Charges { airtime: 11 }
}

test "seconds that a fee paid for aren't billed when the same pass is sent again" {
  (percent, airtime, cancellation_fee, paid_seconds, shortfall) =
    each<(Int, Money, Money, Int, Int)>((100, 12, 48, 480, 3000), (35, 13.20, 16.80, 168, 3312))
  slot = on_north("10:00:00", "10:02:00")
  var request = morning([slot.time], "10:10:00", [], shortest: 60, least_billed: 300)
  request.contracts[polar].cancellation = [
    CancellationTier { notice_under_seconds: 86_400, percent },
  ]
  first = reconcile(request)
  expect outcomes(first) == [:paid_move(slot)]
  expect charges(first) == [Charges { airtime, cancellation_fee, paid_seconds }]
  expect b1_settled(first) == paid_seconds

  second = reconcile(following(request, "polar", [slot.time]))
  expect outcomes(second) == [:unchanged]
  expect charges(second) == [Charges { airtime }]
  expect b1_settled(second) == paid_seconds
  expect second.statements[0].shortfall_seconds == shortfall
}

test "seconds that a fee paid for aren't billed when the contact gives way" {
  pass = span("10:00:00", "10:02:00")
  var request =
    morning([pass], "10:10:00", [w1("09:48:00", "09:58:00")], shortest: 60, least_billed: 300)
  request = following(request, "weather", [span("09:48:30", "09:58:30")])
  cut = reconcile(request)
  expect outcomes(cut)[1] == shortened("north", "10:00:30", "10:02:00", "W1")
  expect charges(cut)[1] == Charges { airtime: 9, waived_seconds: 30 }
  expect b1_settled(cut) == 510

  request.contracts[polar].antennas = ["south"]
  moved = reconcile(request)
  expect outcomes(moved)[1] == reassigned("W1", "south")
  expect charges(moved)[1] == Charges { airtime: 12 }
  expect b1_settled(moved) == 480
}

test "time that the station took stays off the bill until the contact grows" {
  first_pass = span("10:00:30", "10:03:30")
  request = morning([first_pass], "10:03:00", [w1("10:05:00")], shortest: 60, least_billed: 300)
  first = reconcile(request)
  expect outcomes(first) == [shortened("north", "10:00:30", "10:03:00")]
  expect charges(first) == [Charges { airtime: 27, waived_seconds: 30 }]
  expect b1_settled(first) == 30

  (pass, outcome, charged, settled) = each(
    (
      span("10:00:31", "10:03:01"),
      shortened("north", "10:00:31", "10:03:00"),
      Charges { airtime: 26.90, waived_seconds: 1 },
      31,
    ),
    (
      span("10:00:31", "10:03:00"),
      Outcome.free_shift(on_north("10:00:31", "10:03:00")),
      Charges { airtime: 27 },
      30,
    ),
    (
      span("10:00:20", "10:03:00"),
      Outcome.free_shift(on_north("10:00:20", "10:03:00")),
      Charges { airtime: 28 },
      20,
    ),
    (
      span("09:59:50", "10:03:00"),
      Outcome.free_shift(on_north("09:59:50", "10:03:00")),
      Charges { airtime: 30 },
      0,
    ),
    (
      span("09:50:00", "09:52:30"),
      Outcome.paid_move(on_north("09:50:00", "09:52:30")),
      Charges { airtime: 27, change_fee: 15 },
      30,
    ),
  )
  second = reconcile(following(request, "polar", [pass]))
  expect outcomes(second) == [outcome]
  expect charges(second) == [charged]
  expect b1_settled(second) == settled
  expect second.statements[0].waived_seconds == 30 + charged.waived_seconds
}

test "growth uses up settled seconds, even if it only undoes the customer's own shrinking" {
  pass = span("10:00:30", "10:03:30")
  var request = morning([pass], "10:03:00", [w1("10:05:00")], shortest: 60, least_billed: 300)
  expect outcomes(reconcile(request)) == [shortened("north", "10:00:30", "10:03:00")]
  expect charges(reconcile(request)) == [Charges { airtime: 27, waived_seconds: 30 }]

  request = following(request, "polar", [span("10:00:30", "10:02:30")])
  shrunk = reconcile(request)
  expect outcomes(shrunk) == [:free_shift(on_north("10:00:30", "10:02:30"))]
  expect charges(shrunk) == [Charges { airtime: 27 }]
  expect b1_settled(shrunk) == 30

  regrown = reconcile(following(request, "polar", [span("10:00:30", "10:03:00")]))
  expect outcomes(regrown) == [:free_shift(on_north("10:00:30", "10:03:00"))]
  expect charges(regrown) == [Charges { airtime: 30 }]
  expect b1_settled(regrown) == 0
}

test "a contact that had nothing waived or paid for stays at its least billed length" {
  (neighbor, pass, outcome, charged) = each(
    (
      w1("10:07:00"),
      span("10:02:00", "10:07:00"),
      shortened("north", "10:02:00", "10:05:00"),
      Charges { airtime: 30, change_fee: 15 },
    ),
    (
      w1("10:05:10"),
      span("10:00:10", "10:04:00"),
      shortened("north", "10:00:10", "10:03:10"),
      Charges { airtime: 30 },
    ),
  )
  request = morning([pass], "10:03:00", [neighbor], shortest: 60, least_billed: 300)
  first = reconcile(request)
  expect outcomes(first) == [outcome]
  expect charges(first) == [charged]
  expect b1_settled(first) == 0

  second = reconcile(following(request, "polar", [pass]))
  expect outcomes(second) == [:kept]
  expect charges(second) == [Charges { airtime: 30 }]
}

test "settled seconds that would overflow are refused" {
  pass = span("10:00:00", "10:02:00")
  var request = morning([pass], "10:10:00", [], shortest: 60, least_billed: 300)
  request.revision.bookings[0].settled_seconds = Int.max_value() - 480
  expect b1_settled(reconcile(request)) == Int.max_value()

  request.revision.bookings[0].settled_seconds = Int.max_value() - 479
  expect reconcile(request) fails Problem.settled_too_large("B1")
}

test "settled seconds that would overflow are refused, even if the move finds no room" {
  var request = morning([span("10:12:00", "10:14:00")])
  request.revision.bookings[0].settled_seconds = Int.max_value() - 480
  expect outcomes(reconcile(request)) == [canceled(:no_room)]

  request.revision.bookings[0].settled_seconds = Int.max_value() - 479
  expect reconcile(request) fails Problem.settled_too_large("B1")
}

test "over many revisions, airtime only rises if the contact gets longer" (seed: u64) {
  var rng = random.new(seed), request = random_request(seed), prices = Map<Id, Money>()
  for _ in 0..6 {
    result = reconcile(request)
    for line in result.lines {
      was = line.change.booked
      airtime = line.charges.airtime
      if prices.get(was.id) is some(price) and line.change.slot() is some(slot) {
        if length(slot.time) == length(was.time) { expect airtime == price }
        if length(slot.time) < length(was.time) { expect airtime <= price }
      }

      prices[was.id] = airtime
    }

    request = next_request(edit rng, request, result)
  }
}
