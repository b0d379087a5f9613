// Contacts that are under their contracts' least billed length.
import ./billing { Charges }
import ./change { Outcome, Slot }
import ./contract { CancellationTier, Money }
import ./fixtures/morning { c1, campus, clock, morning, polar, span, w1 }
import ./fixtures/random_stations { random_request }
import ./fixtures/results { canceled, charges, displaced, outcomes, reassigned }
import ./reconciliation { Reconciliation, reconcile }
import ./request { Request }
import ./span as spans { Span }
import ./timeline { Contact }

test "a contact is billed for its real length or the least length, whichever is longer" {
  (least, airtime) = each<(Int, Money)>((300, 30), (181, 18.10), (180, 18), (0, 18))
  result = reconcile(morning([span("10:00:00", "10:03:00")], "10:03:00", [], least_billed: least))
  expect outcomes(result) == [:unchanged]
  expect charges(result) == [Charges { airtime }]
  expect result.statements[0].shortfall_seconds == 3420
}

test "a free shift is billed for the least length, which is rounded once" {
  (rate, airtime) = each<(Money, Money)>((6, 30), (6.01, 30.05))
  time = span("10:00:30", "10:03:00")
  var request = morning([time], "10:03:00", [], least_billed: 300)
  request.contracts[polar].rate_per_minute = rate
  result = reconcile(request)
  expect outcomes(result) == [:free_shift(Slot { antenna: "north", time })]
  expect charges(result) == [Charges { airtime }]
  expect result.statements[0].shortfall_seconds == 3450
}

test "a change fee comes on top of the least length" {
  (end, airtime) = each<(Str, Money)>(("10:05:00", 30), ("10:08:00", 36))
  time = span("10:02:00", end)
  result = reconcile(morning([time], "10:03:00", [], least_billed: 300))
  expect outcomes(result) == [:paid_move(Slot { antenna: "north", time })]
  expect charges(result) == [Charges { airtime, change_fee: 15 }]
}

test "a cancellation goes by real seconds, unless it's too late" {
  var request = morning([], "10:03:00", [], least_billed: 300)
  expect outcomes(reconcile(request)) == [canceled(:no_pass)]
  expect charges(reconcile(request)) == [Charges { cancellation_fee: 18, paid_seconds: 180 }]

  request.revision.received_at = clock("10:01:00")
  expect outcomes(reconcile(request)) == [:too_late]
  expect charges(reconcile(request)) == [Charges { airtime: 30 }]
}

test "a line's paid seconds come off the least length" {
  (percent, charged) = each(
    (100, Charges { airtime: 12, cancellation_fee: 48, paid_seconds: 480 }),
    (35, Charges { airtime: 13.20, cancellation_fee: 16.80, paid_seconds: 168 }),
    (25, Charges { airtime: 30, change_fee: 15 }),
  )
  time = span("10:00:00", "10:02:00")
  var request = morning([time], reservations: [], least_billed: 300)
  request.contracts[polar].cancellation = [
    CancellationTier { notice_under_seconds: 86_400, percent },
  ]
  result = reconcile(request)
  expect outcomes(result) == [:paid_move(Slot { antenna: "north", time })]
  expect charges(result) == [charged]
}

test "the extra seconds hold no antenna" {
  pass = span("10:00:00", "10:03:30")
  result = reconcile(morning([pass], "10:03:00", [w1("10:05:00")], least_billed: 300))
  expect outcomes(result) == [:kept]
  expect charges(result) == [Charges { airtime: 30 }]
}

test "a reservation is billed for its own least length, unless it's displaced" {
  slot = Slot { antenna: "north", time: span("10:00:30", "10:03:30") }
  var request = morning([slot.time], "10:03:00", [c1("10:05:00", "10:07:00")], least_billed: 300)
  request.contracts[campus].least_billed_seconds = 240
  lost = reconcile(request)
  expect outcomes(lost) == [:free_shift(slot), displaced("B1")]
  expect charges(lost) == [Charges { airtime: 30 }, Charges { credit: 3, waived_seconds: 120 }]

  request.contracts[campus].antennas = ["south"]
  moved = reconcile(request)
  expect outcomes(moved) == [:free_shift(slot), reassigned("B1", "south")]
  expect charges(moved) == [Charges { airtime: 30 }, Charges { airtime: 12 }]
}

test "time that the station takes from a booking comes off the least length" {
  (least, airtime) = each<(Int, Money)>((300, 27), (181, 15.10), (180, 15), (160, 15))
  pass = span("10:00:30", "10:03:30")
  var request = morning([pass], "10:03:00", [w1("10:05:00")], shortest: 60, least_billed: least)
  expect charges(reconcile(request)) == [Charges { airtime, waived_seconds: 30 }]

  request.contracts[polar].shortest_contact_seconds = none
  expect charges(reconcile(request)) == [Charges { waived_seconds: 180 }]
}

test "time that the station takes from a reservation comes off the least length" {
  (end, airtime) = each<(Str, Money)>(("10:07:00", 10.50), ("10:09:00", 10.50), ("10:09:10", 11))
  pass = span("10:00:30", "10:03:30")
  var request = morning([pass], "10:03:00", [c1("10:05:00", end)], shortest: 60, least_billed: 300)
  request.contracts[campus].shortest_contact_seconds = 60
  request.contracts[campus].least_billed_seconds = 240
  expect charges(reconcile(request))[1] == Charges { airtime, credit: 0.75, waived_seconds: 30 }
}

test "beyond tolerance, a shortened booking is billed for all of the least length" {
  pass = span("10:01:30", "10:04:30")
  result = reconcile(morning([pass], "10:03:00", [w1("10:05:00")], shortest: 60, least_billed: 300))
  expect outcomes(result) is [:shortened(_)]
  expect charges(result) == [Charges { airtime: 30, change_fee: 15 }]
}

// An earlier revision has cut B1 to 150 s from a pass of 180 s, and billed it 27.00.
fn cut_by_30_seconds(pass: Span) -> Request {
  var request = morning([pass], "10:03:00", [w1("10:05:00")], shortest: 60, least_billed: 300)
  request.revision.bookings[0].time = span("10:00:30", "10:03:00")
  request.revision.bookings[0].whole_time = span("10:00:30", "10:03:30")
  request
}

test "a later revision doesn't bill for what the station took from a booking" {
  (end, now, outcome) = each(
    ("10:03:30", "06:00:00", Outcome.kept),
    ("10:03:30", "10:01:00", Outcome.too_late),
    ("10:03:00", "06:00:00", Outcome.unchanged),
  )
  var request = cut_by_30_seconds(span("10:00:30", end))
  request.revision.received_at = clock(now)
  result = reconcile(request)
  expect outcomes(result) == [outcome]
  expect charges(result) == [Charges { airtime: 27 }]
}

test "a second cut comes off with the first, however long the pass is now" {
  result = reconcile(cut_by_30_seconds(span("10:00:50", each("10:03:50", "10:04:00", "10:03:40"))))
  expect charges(result) == [Charges { airtime: 25, waived_seconds: 20 }]
}

test "an earlier cut still comes off after a whole move or a paid one, unless it's won back" {
  (pass, charged) = each(
    (span("10:00:00", "10:03:00"), Charges { airtime: 30 }),
    (span("10:00:40", "10:02:40"), Charges { airtime: 27 }),
    (span("09:58:00", "10:00:30"), Charges { airtime: 27, change_fee: 15 }),
    (span("10:02:00", "10:05:00"), Charges { airtime: 27, change_fee: 15 }),
  )
  expect charges(reconcile(cut_by_30_seconds(pass))) == [charged]
}

test "a later revision doesn't bill for what the station took from a reservation" {
  cut = Contact { ..c1("10:05:00", "10:07:00"), whole_time: span("10:05:00", "10:07:20") }
  pass = span("10:00:30", "10:03:30")
  var request = morning([pass], "10:03:00", [cut], shortest: 60, least_billed: 300)
  request.contracts[campus].shortest_contact_seconds = 60
  request.contracts[campus].least_billed_seconds = 240
  expect charges(reconcile(request))[1]
    == Charges { airtime: 9.50, credit: 0.75, waived_seconds: 30 }

  request.contracts[campus].antennas = ["south"]
  expect charges(reconcile(request))[1] == Charges { airtime: 11 }
}

fn without_airtime(take result: Reconciliation) -> Reconciliation {
  for edit line in result.lines { line.charges.airtime = 0 }
  result
}

test "a least billed length changes nothing but airtime" (seed: u64) {
  var request = random_request(seed)
  billed = without_airtime(reconcile(request))
  least = each(0, 86_400)
  for edit terms in request.contracts { terms.least_billed_seconds = least }
  expect without_airtime(reconcile(request)) == billed
}
