// Contacts that are under their contracts' least billed length.
import ./billing { Charges }
import ./change { Slot }
import ./contract { Money }
import ./fixtures/morning { c1, campus, clock, morning, polar, span, w1 }
import ./fixtures/random_stations { random_request }
import ./fixtures/results { canceled, charges, displaced, outcomes, reassigned }
import ./reconciliation { Reconciliation, reconcile }

test "a contact is billed for its real length or the least length, whichever is longer" {
  (least, airtime) = each<(Int, Money)>((300, 30), (181, 18.10), (180, 18), (0, 18))
  result = reconcile(morning([span("10:00:00", "10:03:00")], "10:03:00", [], least_billed: least))
  expect outcomes(result) == [:unchanged]
  expect charges(result) == [Charges { airtime }]
  expect result.statements[0].shortfall_seconds == 3420
}

test "a free shift is billed for the least length, which is rounded once" {
  (rate, airtime) = each<(Money, Money)>((6, 30), (6.01, 30.05))
  time = span("10:00:30", "10:03:00")
  var request = morning([time], "10:03:00", [], least_billed: 300)
  request.contracts[polar].rate_per_minute = rate
  result = reconcile(request)
  expect outcomes(result) == [:free_shift(Slot { antenna: "north", time })]
  expect charges(result) == [Charges { airtime }]
  expect result.statements[0].shortfall_seconds == 3450
}

test "a change fee comes on top of the least length" {
  (end, airtime) = each<(Str, Money)>(("10:05:00", 30), ("10:08:00", 36))
  time = span("10:02:00", end)
  result = reconcile(morning([time], "10:03:00", [], least_billed: 300))
  expect outcomes(result) == [:paid_move(Slot { antenna: "north", time })]
  expect charges(result) == [Charges { airtime, change_fee: 15 }]
}

test "a cancellation goes by real seconds, unless it's too late" {
  var request = morning([], "10:03:00", [], least_billed: 300)
  expect outcomes(reconcile(request)) == [canceled(:no_pass)]
  expect charges(reconcile(request)) == [Charges { cancellation_fee: 18, paid_seconds: 180 }]

  request.revision.received_at = clock("10:01:00")
  expect outcomes(reconcile(request)) == [:too_late]
  expect charges(reconcile(request)) == [Charges { airtime: 30 }]
}

test "the extra seconds hold no antenna" {
  pass = span("10:00:00", "10:03:30")
  result = reconcile(morning([pass], "10:03:00", [w1("10:05:00")], least_billed: 300))
  expect outcomes(result) == [:kept]
  expect charges(result) == [Charges { airtime: 30 }]
}

test "a reservation is billed for its own least length, unless it's displaced" {
  slot = Slot { antenna: "north", time: span("10:00:30", "10:03:30") }
  var request = morning([slot.time], "10:03:00", [c1("10:05:00", "10:07:00")], least_billed: 300)
  request.contracts[campus].least_billed_seconds = 240
  lost = reconcile(request)
  expect outcomes(lost) == [:free_shift(slot), displaced("B1")]
  expect charges(lost) == [Charges { airtime: 30 }, Charges { credit: 3, waived_seconds: 120 }]

  request.contracts[campus].antennas = ["south"]
  moved = reconcile(request)
  expect outcomes(moved) == [:free_shift(slot), reassigned("B1", "south")]
  expect charges(moved) == [Charges { airtime: 30 }, Charges { airtime: 12 }]
}

fn without_airtime(take result: Reconciliation) -> Reconciliation {
  for edit line in result.lines { line.charges.airtime = 0 }
  result
}

test "a least billed length changes nothing but airtime" (seed: u64) {
  var request = random_request(seed)
  billed = without_airtime(reconcile(request))
  least = each(0, 86_400)
  for edit terms in request.contracts { terms.least_billed_seconds = least }
  expect without_airtime(reconcile(request)) == billed
}
