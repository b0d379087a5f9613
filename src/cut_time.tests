// What a booking pays when its pass gets shorter.
import ./billing { Charges }
import ./change { Slot }
import ./fixtures/morning { clock, morning, polar, span }
import ./fixtures/random_stations { random_request }
import ./fixtures/results { charges, outcomes }
import ./fixtures/samples { at, between }
import ./reconciliation { reconcile }
import ./span as spans { Instant }

test "cutting a pass to a second costs as much as canceling it" {
  expect charges(reconcile(morning([]))) == [Charges { cancellation_fee: 60, paid_seconds: 600 }]

  cut = span("10:00:00", "10:00:01")
  result = reconcile(morning([cut]))
  expect outcomes(result) == [:paid_move(Slot { antenna: "north", time: cut })]
  expect charges(result) == [Charges { airtime: 0.10, cancellation_fee: 59.90, paid_seconds: 599 }]
  expect result.statements[0].shortfall_seconds == 3000
}

test "a cut is free within tolerance, and beyond it pays the greater fee" {
  (end, is_free, charged) = each(
    ("10:09:00", true, Charges { airtime: 54 }),
    ("10:07:31", false, Charges { airtime: 45.10, change_fee: 15 }),
    ("10:07:30", false, Charges { airtime: 45, cancellation_fee: 15, paid_seconds: 150 }),
  )
  slot = Slot { antenna: "north", time: span("10:00:00", end) }
  result = reconcile(morning([slot.time]))
  expect outcomes(result) == [if is_free { :free_shift(slot) } else { :paid_move(slot) }]
  expect charges(result) == [charged]
}

test "a shift within tolerance has no fee, however much it cuts" {
  var request = morning([span("10:00:00", "10:00:01")])
  request.contracts[polar].tolerance_seconds = 599
  expect charges(reconcile(request)) == [Charges { airtime: 0.10 }]
}

test "cut time is priced by the booking's notice, and its paid share is rounded up" {
  cut = span("10:03:00", "10:05:59")
  var request = morning([cut])
  request.revision.received_at = Instant(Int(clock("10:00:00")) - 2 * 86_400)
  result = reconcile(request)
  expect outcomes(result) == [:paid_move(Slot { antenna: "north", time: cut })]
  expect charges(result) == [Charges { airtime: 17.90, cancellation_fee: 21.05, paid_seconds: 211 }]
  expect result.statements[0].shortfall_seconds == 3210

  // The pass is more than a day off, but the booking isn't.
  request.revision.received_at = Instant(Int(clock("10:00:00")) - 86_399)
  expect charges(reconcile(request))
    == [Charges { airtime: 17.90, cancellation_fee: 42.10, paid_seconds: 421 }]
}

test "paid cut time counts in the booking's month, and the new time in its own" {
  february = 24 * 86_400
  var request = morning([between(february + 10, february + 70)])
  request.revision.bookings[0].time = between(february - 300, february + 300)
  request.revision.received_at = at(february - 3600)
  rows = reconcile(request).statements.filter(row => row.customer == "polar")
  expect rows.map(row => (row.month.month, row.scheduled_seconds, row.paid_seconds, row.fees.units))
    == [(1, 0, 540, 5400), (2, 60, 0, 0)]
}

test "a paid move costs no less than canceling would have, but for a cent" (seed: u64) {
  request = random_request(seed)
  var canceling = copy request
  canceling.revision.passes = []
  canceled = reconcile(canceling).lines
  for index, line in reconcile(request).lines {
    if line.change.outcome is not :paid_move(_) { continue }
    Charges { airtime, change_fee, cancellation_fee, .. } = line.charges
    expect airtime + change_fee + cancellation_fee + 0.01
      >= canceled[index].charges.cancellation_fee
  }
}
