// Results that are carried into the next request.
import ./billing { Charges }
import ./change { Outcome, Slot }
import ./contract { CancellationTier, Money }
import ./fixtures/morning { b1_settled, clock, morning, on_north, polar, shortened, span, w1 }
import ./fixtures/results { charges, outcomes, reassigned, scheduled }
import ./fixtures/series { following }
import ./problem { Problem }
import ./reconciliation { reconcile }
import ./request { Booking, Request }

test "seconds that a fee paid for aren't billed when the same pass is sent again" {
  (percent, airtime, cancellation_fee, paid_seconds, shortfall) =
    each<(Int, Money, Money, Int, Int)>((100, 12, 48, 480, 3000), (35, 13.20, 16.80, 168, 3312))
  slot = on_north("10:00:00", "10:02:00")
  var request = morning([slot.time], "10:10:00", [], shortest: 60, least_billed: 300)
  request.contracts[polar].cancellation = [
    CancellationTier { notice_under_seconds: 86_400, percent },
  ]
  first = reconcile(request)
  expect outcomes(first) == [:paid_move(slot)]
  expect charges(first) == [Charges { airtime, cancellation_fee, paid_seconds }]
  expect b1_settled(first) == paid_seconds

  second = reconcile(following(request, "polar", [slot.time]))
  expect outcomes(second) == [:unchanged]
  expect charges(second) == [Charges { airtime }]
  expect b1_settled(second) == paid_seconds
  expect second.statements[0].shortfall_seconds == shortfall
}

test "seconds that a fee paid for aren't billed when the contact gives way" {
  pass = span("10:00:00", "10:02:00")
  var request =
    morning([pass], "10:10:00", [w1("09:48:00", "09:58:00")], shortest: 60, least_billed: 300)
  request = following(request, "weather", [span("09:48:30", "09:58:30")])
  cut = reconcile(request)
  expect outcomes(cut)[1] == shortened("north", "10:00:30", "10:02:00", "W1")
  expect charges(cut)[1] == Charges { airtime: 9, waived_seconds: 30 }
  expect b1_settled(cut) == 510

  request.contracts[polar].antennas = ["south"]
  moved = reconcile(request)
  expect outcomes(moved)[1] == reassigned("W1", "south")
  expect charges(moved)[1] == Charges { airtime: 12 }
  expect b1_settled(moved) == 480
}

test "time that the station took stays off the bill until the contact grows" {
  first_pass = span("10:00:30", "10:03:30")
  request = morning([first_pass], "10:03:00", [w1("10:05:00")], shortest: 60, least_billed: 300)
  first = reconcile(request)
  expect outcomes(first) == [shortened("north", "10:00:30", "10:03:00")]
  expect charges(first) == [Charges { airtime: 27, waived_seconds: 30 }]
  expect b1_settled(first) == 30

  (pass, outcome, charged, figure) = each(
    (
      span("10:00:31", "10:03:01"),
      shortened("north", "10:00:31", "10:03:00"),
      Charges { airtime: 26.90, waived_seconds: 1 },
      31,
    ),
    (
      span("10:00:31", "10:03:00"),
      Outcome.free_shift(on_north("10:00:31", "10:03:00")),
      Charges { airtime: 27 },
      30,
    ),
    (
      span("10:00:20", "10:03:00"),
      Outcome.free_shift(on_north("10:00:20", "10:03:00")),
      Charges { airtime: 28 },
      20,
    ),
    (
      span("09:59:50", "10:03:00"),
      Outcome.free_shift(on_north("09:59:50", "10:03:00")),
      Charges { airtime: 30 },
      0,
    ),
    (
      span("09:50:00", "09:52:30"),
      Outcome.paid_move(on_north("09:50:00", "09:52:30")),
      Charges { airtime: 27, change_fee: 15 },
      30,
    ),
  )
  second = reconcile(following(request, "polar", [pass]))
  expect outcomes(second) == [outcome]
  expect charges(second) == [charged]
  expect b1_settled(second) == figure
  expect second.statements[0].waived_seconds == 30 + charged.waived_seconds
}

test "a contact that had nothing waived or paid for stays at its least billed length" {
  (neighbor, pass, outcome, charged) = each(
    (
      w1("10:07:00"),
      span("10:02:00", "10:07:00"),
      shortened("north", "10:02:00", "10:05:00"),
      Charges { airtime: 30, change_fee: 15 },
    ),
    (
      w1("10:05:10"),
      span("10:00:10", "10:04:00"),
      shortened("north", "10:00:10", "10:03:10"),
      Charges { airtime: 30 },
    ),
  )
  request = morning([pass], "10:03:00", [neighbor], shortest: 60, least_billed: 300)
  first = reconcile(request)
  expect outcomes(first) == [outcome]
  expect charges(first) == [charged]
  expect b1_settled(first) == 0

  second = reconcile(following(request, "polar", [pass]))
  expect outcomes(second) == [:kept]
  expect charges(second) == [Charges { airtime: 30 }]
}

test "settled seconds that are left out are what the contact lacks of its whole time" {
  (given, airtime) = each<(Int?, Money)>((none, 27), (0, 30), (500, 15), (Int.max_value(), 15))
  pass = span("10:00:30", "10:03:30")
  var request = morning([pass], "10:03:00", [w1("10:05:00")], shortest: 60, least_billed: 300)
  request.revision.bookings[0].time = span("10:00:30", "10:03:00")
  request.revision.bookings[0].whole_time = pass
  if given is some(seconds) { request.revision.bookings[0].settled_seconds = seconds }
  result = reconcile(request)
  expect outcomes(result) == [:kept]
  expect charges(result) == [Charges { airtime }]
  expect b1_settled(result) == (given else 30)
}

test "settled seconds that would overflow are refused" {
  pass = span("10:00:00", "10:02:00")
  var request = morning([pass], "10:10:00", [], shortest: 60, least_billed: 300)
  request.revision.bookings[0].settled_seconds = Int.max_value() - 480
  expect b1_settled(reconcile(request)) == Int.max_value()

  request.revision.bookings[0].settled_seconds = Int.max_value() - 479
  expect reconcile(request) fails Problem.settled_too_large("B1")
}

test "a shift that would have been free is still free after the station's cut" {
  pass = span("10:00:00", "10:10:00")
  var request =
    morning([pass], "10:10:00", [w1("09:48:00", "09:58:00")], shortest: 60, least_billed: 300)
  request = following(request, "weather", [span("09:49:00", "09:59:00")])
  cut = reconcile(request)
  expect outcomes(cut)[1] == shortened("north", "10:01:00", "10:10:00", "W1")
  expect b1_settled(cut) == 60

  slipped = span("10:00:40", "10:10:40")
  request = following(request, "polar", [slipped])
  kept = reconcile(request)
  expect outcomes(kept) == [:kept]
  expect charges(kept) == [Charges { airtime: 54 }]
  expect b1_settled(kept) == 60

  (slot, is_free) =
    each((on_north("10:01:20", "10:11:20"), true), (on_north("10:01:41", "10:11:41"), false))
  moved = reconcile(following(request, "polar", [slot.time]))
  expect charges(moved) == [Charges { airtime: 60, change_fee: if is_free { 0 } else { 15 } }]
  expect outcomes(moved) == [if is_free { :free_shift(slot) } else { :paid_move(slot) }]
  expect scheduled(kept, "B1").whole_time == slipped
}

test "a kept booking takes its pass as its whole time, if that's within tolerance" {
  (pass, is_free) =
    each((span("10:00:00", "10:04:00"), true), (span("10:00:00", "10:04:01"), false))
  var request = morning([pass], "10:03:00", [w1("10:05:00")], shortest: 60, least_billed: 300)
  if each(false, true) { request.contracts[polar].shortest_contact_seconds = none }
  kept = reconcile(request)
  expect outcomes(kept) == [:kept]
  expect charges(kept) == [Charges { airtime: 30 }]
  expect b1_settled(kept) == 0

  slot = on_north("10:00:00", "10:04:30")
  moved = reconcile(Request { ..following(request, "polar", [slot.time]), reservations: [] })
  expect charges(moved) == [Charges { airtime: 30, change_fee: if is_free { 0 } else { 15 } }]
  expect outcomes(moved) == [if is_free { :free_shift(slot) } else { :paid_move(slot) }]
  expect scheduled(kept, "B1").whole_time == if is_free { some(pass) } else { none }
}

test "a booking that's kept for a pass beyond tolerance keeps the whole time that it had" {
  whole_time = span("10:00:00", "10:03:30")
  pass = span("10:00:00", "10:04:31")
  var request = morning([pass], "10:03:00", [w1("10:05:00")], shortest: 60, least_billed: 300)
  request.revision.bookings[0].whole_time = whole_time
  result = reconcile(request)
  expect outcomes(result) == [:kept]
  expect scheduled(result, "B1").whole_time == whole_time
}

test "a booking that's too late, and overlaps the next one, is sent back as a reservation" {
  slot = Slot { antenna: "south", time: span("10:09:30", "10:19:30") }
  passes = [span("09:59:30", "10:09:30"), slot.time]
  var request = morning(passes, reservations: [])
  request.revision.received_at = clock("10:01:00")
  request.revision.bookings.push(Booking {
    id: "B2",
    antenna: "south",
    time: span("10:10:00", "10:20:00"),
  })

  first = reconcile(request)
  expect outcomes(first) == [:too_late, :free_shift(slot)]
  expect charges(first) == [Charges { airtime: 60 }, Charges { airtime: 60 }]
  expect reconcile(following(request, "polar", passes)) fails Problem.bookings_overlap("B1", "B2")

  request = following(request, "polar", [slot.time])
  request.revision.bookings.retain(booking => booking.id != "B1")
  request.reservations.push(scheduled(first, "B1"))
  second = reconcile(request)
  expect outcomes(second) == [:unchanged]
  expect second.statements[0].shortfall_seconds == 2400
}
