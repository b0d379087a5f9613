// Contacts that almost fit.
import ./billing { Charges }
import ./change { Outcome, Shortening }
import ./contract { ShortestSeconds }
import ./fixtures/morning { c1, campus, morning, polar, shortened, span }
import ./fixtures/results { canceled, charges, displaced, outcomes, reassigned, scheduled }
import ./fixtures/samples { between }
import ./reconciliation { reconcile }
import ./request { Booking, Pass }
import ./timeline { Contact }

test "a pass that slips toward a neighbor is shortened, if its contract allows that length" {
  var request = morning([span("10:00:30", "10:10:30")], shortest: each<ShortestSeconds>(300, 570))
  result = reconcile(request)
  expect outcomes(result) == [shortened("north", "10:00:30", "10:10:00")]
  expect charges(result) == [Charges { airtime: 57, waived_seconds: 30 }]
  expect scheduled(result, "B1").whole_time == span("10:00:30", "10:10:30")
  expect result.statements[0].shortfall_seconds == 3000

  request.contracts[polar].shortest_contact_seconds = if each(true, false) { 571 } else { none }
  expect outcomes(reconcile(request)) == [:refused]
  expect charges(reconcile(request)) == [Charges { waived_seconds: 600 }]
}

test "time that the pass itself lost isn't waived" {
  result = reconcile(morning([span("10:00:50", "10:10:10")], shortest: 300))
  expect outcomes(result) == [shortened("north", "10:00:50", "10:10:00")]
  expect charges(result) == [Charges { airtime: 55, waived_seconds: 10 }]
  expect result.statements[0].shortfall_seconds == 3040
}

test "beyond tolerance, a shortened booking is billed as a paid move" {
  (pass, outcome, charged, shortfall) = each(
    (
      span("10:01:30", "10:11:30"),
      shortened("north", "10:01:30", "10:10:00"),
      Charges { airtime: 51, change_fee: 15 },
      3090,
    ),
    (
      span("10:04:00", "10:14:00"),
      shortened("north", "10:04:00", "10:10:00"),
      Charges { airtime: 36, cancellation_fee: 24, paid_seconds: 240 },
      3000,
    ),
    (
      span("10:05:01", "10:15:01"),
      canceled(:no_room),
      Charges { cancellation_fee: 60, paid_seconds: 600 },
      3000,
    ),
  )
  result = reconcile(morning([pass], shortest: 300))
  expect outcomes(result) == [outcome]
  expect charges(result) == [charged]
  expect result.statements[0].shortfall_seconds == shortfall
}

test "the longest stretch may be on another antenna, but a tie stays on the booked one" {
  (end, outcome, charged) = each(
    (
      "09:58:40",
      shortened("south", "10:00:40", "10:10:30"),
      Charges { airtime: 59, waived_seconds: 10 },
    ),
    (
      "09:59:00",
      shortened("north", "10:00:30", "10:10:00"),
      Charges { airtime: 57, waived_seconds: 30 },
    ),
  )
  var request = morning([span("10:00:30", "10:10:30")], shortest: 300)
  request.contracts[polar].antennas = ["south"]
  request.reservations.push(Contact {
    id: "W2",
    customer: "weather",
    antenna: "south",
    time: span("09:50:00", end),
  })

  result = reconcile(request)
  expect outcomes(result) == [outcome]
  expect charges(result) == [charged]
}

test "of two equal stretches, the earlier is taken" {
  var request = morning([span("10:05:00", "10:27:00")], shortest: 300)
  expect outcomes(reconcile(request)) == [shortened("north", "10:05:00", "10:10:00")]
  request.revision.passes[0].time = span("10:05:00", "10:27:01")
  expect outcomes(reconcile(request)) == [shortened("north", "10:22:00", "10:27:01")]
}

test "the shortest doesn't limit a whole pass" {
  pass = span("10:00:00", "10:00:01")
  expect outcomes(reconcile(morning([pass], shortest: 300)))
    == [:paid_move(Slot { antenna: "north", time: pass })]
}

test "a reservation that gives way is shortened, unless it can be reassigned whole" {
  reserved = c1("10:12:00", "10:22:00")
  var request = morning([span("10:00:30", "10:10:30")], reservations: [reserved], shortest: 300)
  request.contracts[campus].shortest_contact_seconds = 240
  shift = Outcome.free_shift(Slot { antenna: "north", time: span("10:00:30", "10:10:30") })
  cut = reconcile(request)
  expect outcomes(cut) == [shift, shortened("north", "10:12:30", "10:22:00", "B1")]
  expect charges(cut)
    == [Charges { airtime: 60 }, Charges { airtime: 28.50, credit: 0.75, waived_seconds: 30 }]
  expect scheduled(cut, "C1").whole_time == reserved.time

  request.contracts[campus].antennas = ["north", "south"]
  whole = reconcile(request)
  expect outcomes(whole) == [shift, reassigned("B1", "south")]
  expect charges(whole) == [Charges { airtime: 60 }, Charges { airtime: 30 }]
}

test "a booking is shortened before a reservation can be reassigned into its time" {
  shifted = span("09:40:30", "09:50:30")
  var request = morning([span("10:00:30", "10:10:30")], shortest: 300)
  request.revision.bookings.push(Booking {
    id: "B0",
    antenna: "south",
    time: span("09:40:00", "09:50:00"),
  })

  request.revision.passes.push(Pass { id: "P0", time: shifted })
  request.reservations.push(c1("09:52:00", "10:02:00", "south"))
  request.contracts[campus].antennas = ["north"]
  request.contracts[campus].shortest_contact_seconds = 240
  result = reconcile(request)
  expect outcomes(result) == [
    :free_shift(Slot { antenna: "south", time: shifted }),
    shortened("north", "10:00:30", "10:10:00"),
    shortened("south", "09:52:30", "10:02:00", "B0"),
  ]
  expect charges(result) == [
    Charges { airtime: 60 },
    Charges { airtime: 57, waived_seconds: 30 },
    Charges { airtime: 28.50, credit: 0.75, waived_seconds: 30 },
  ]
}

// These seconds count from the start of February.
fn month_end(start: Int, end: Int) -> Span { between(24 * 86_400 + start, 24 * 86_400 + end) }

test "a reservation isn't shortened into the next month" {
  (start, outcome, charged) = each(
    (
      -721,
      Outcome.shortened(Shortening { antenna: "north", time: month_end(-1, 600), by: "B1" }),
      Charges { airtime: 30.05, credit: 7.48, waived_seconds: 299 },
    ),
    (-720, displaced("B1"), Charges { credit: 22.50, waived_seconds: 900 }),
  )
  pass = month_end(start, start + 600)
  reserved = Contact { id: "C1", customer: "campus", antenna: "north", time: month_end(-300, 600) }
  var request = morning([pass], reservations: [reserved], shortest: 300)
  request.contracts[campus].shortest_contact_seconds = 240
  request.revision.received_at = month_end(-18 * 3600, 0).start
  request.revision.bookings[0].time = month_end(-1020, -420)
  result = reconcile(request)
  expect outcomes(result) == [:paid_move(Slot { antenna: "north", time: pass }), outcome]
  expect charges(result) == [Charges { airtime: 60, change_fee: 15 }, charged]
}

// W1 and its turnaround leave one stretch, which starts 30 s into February.
test "a booking is only shortened into the next month if it or its pass starts there" {
  (booked, pass, time) = each<(Span, Span, Span?)>(
    (month_end(-1500, -900), month_end(-1, 600), none),
    (month_end(-1500, -900), month_end(0, 600), month_end(30, 600)),
    (month_end(30, 630), month_end(-1, 600), month_end(30, 600)),
  )
  var request = morning([pass], shortest: 300)
  request.revision.bookings[0].time = booked
  request.reservations[0].time = month_end(-600, -90)
  expect reconcile(request).lines[0].change.slot()?.time == time
}
