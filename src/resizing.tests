// Passes that get longer or shorter than their bookings.
import ./billing { Charges }
import ./change { Outcome, Slot }
import ./fixtures/model { check_against_model }
import ./fixtures/morning { c1, campus, clock, morning, polar, span }
import ./fixtures/plain { booked, covers, in_the_way }
import ./fixtures/random_stations { kind, random_request, widened_request }
import ./fixtures/results { canceled, charges, contacts_of, displaced, outcomes }
import ./fixtures/samples { at, between }
import ./reconciliation { reconcile }
import ./request { Booking }
import ./span as spans { Instant }
import ./timeline { Contact }

fn booked_b1() -> Contact {
  Contact { id: "B1", customer: "polar", antenna: "north", time: span("10:00:00", "10:10:00") }
}

test "a booking stands if there's no room for its longer pass" {
  near = span("10:00:00", "10:10:01")
  (pass, b1) = each(
    (near, Contact { ..booked_b1(), whole_time: near, settled_seconds: 0 }),
    (span("09:58:59", "10:11:01"), booked_b1()),
  )
  result = reconcile(morning([pass]))
  expect result.schedule.timelines[0].contacts.has(b1)
  expect outcomes(result) == [:kept]
  expect charges(result) == [Charges { airtime: 60 }]
  expect result.statements[0].scheduled_seconds == 600
  expect result.statements[0].shortfall_seconds == 3000
}

test "a booking stands if its longer pass has begun" {
  var request = morning([span("09:58:00", "10:10:00")])
  request.revision.received_at = clock("09:59:00")
  result = reconcile(request)
  expect result.schedule.timelines[0].contacts.has(booked_b1())
  expect outcomes(result) == [:too_late]
  expect charges(result) == [Charges { airtime: 60 }]
}

test "a pass that leaves out a booked second doesn't keep its booking" {
  result = reconcile(morning([span("10:00:01", "10:10:01")]))
  expect outcomes(result) == [:refused]
  expect charges(result) == [Charges { waived_seconds: 600 }]

  var begun = morning([span("09:58:00", "10:09:59")])
  begun.revision.received_at = clock("09:59:00")
  expect outcomes(reconcile(begun)) == [canceled(:pass_has_begun)]
}

test "the whole pass is tried first, on another antenna or by priority" {
  longer = span("10:00:00", "10:10:01")
  var request = morning([longer])
  request.contracts[polar].antennas = ["south"]
  expect outcomes(reconcile(request)) == [:free_shift(Slot { antenna: "south", time: longer })]

  request = morning([longer])
  request.contracts[polar].priority = 4
  expect outcomes(reconcile(request))
    == [:free_shift(Slot { antenna: "north", time: longer }), displaced("B1")]
}

test "a booking is kept before a reservation can be reassigned into its time" {
  shifted = span("09:40:30", "09:50:30")
  var request = morning([shifted, span("10:00:00", "10:10:01")])
  request.revision.bookings.push(Booking {
    id: "B0",
    antenna: "south",
    time: span("09:40:00", "09:50:00"),
  })

  request.reservations.push(c1("09:52:00", "10:02:00", "south"))
  request.contracts[campus].antennas = ["north"]

  result = reconcile(request)
  expect outcomes(result)
    == [:free_shift(Slot { antenna: "south", time: shifted }), :kept, displaced("B0")]
  expect charges(result) == [
    Charges { airtime: 60 },
    Charges { airtime: 60 },
    Charges { credit: 15, waived_seconds: 600 },
  ]
}

test "a booking isn't kept if another pass has moved into its turnaround" {
  shifted = span("09:48:30", "09:58:30")
  (end, outcome, charged) = each(
    ("10:10:01", Outcome.refused, Charges { waived_seconds: 600 }),
    ("10:11:01", canceled(:no_room), Charges { cancellation_fee: 60, paid_seconds: 600 }),
  )
  var request = morning([shifted, span("10:00:00", end)])
  request.revision.bookings.push(Booking {
    id: "B0",
    antenna: "north",
    time: span("09:48:00", "09:58:00"),
  })

  result = reconcile(request)
  expect outcomes(result) == [:free_shift(Slot { antenna: "north", time: shifted }), outcome]
  expect charges(result) == [Charges { airtime: 60 }, charged]
}

test "a pass that has widened past the pairing window isn't the booking's pass" {
  var request = morning([span("09:58:59", "10:11:01")])
  request.revision.pairing_window_seconds = 60
  result = reconcile(request)
  expect outcomes(result) == [canceled(:no_pass)]
  expect result.unpaired_passes == request.revision.passes
}

test "cutting a pass to a second costs as much as canceling it" {
  expect charges(reconcile(morning([]))) == [Charges { cancellation_fee: 60, paid_seconds: 600 }]

  cut = span("10:00:00", "10:00:01")
  result = reconcile(morning([cut]))
  expect outcomes(result) == [:paid_move(Slot { antenna: "north", time: cut })]
  expect charges(result) == [Charges { airtime: 0.10, cancellation_fee: 59.90, paid_seconds: 599 }]
  expect result.statements[0].shortfall_seconds == 3000
}

test "a cut is free within tolerance, and beyond it pays the greater fee" {
  (end, is_free, charged) = each(
    ("10:09:00", true, Charges { airtime: 54 }),
    ("10:07:31", false, Charges { airtime: 45.10, change_fee: 15 }),
    ("10:07:30", false, Charges { airtime: 45, cancellation_fee: 15, paid_seconds: 150 }),
  )
  slot = Slot { antenna: "north", time: span("10:00:00", end) }
  result = reconcile(morning([slot.time]))
  expect outcomes(result) == [if is_free { :free_shift(slot) } else { :paid_move(slot) }]
  expect charges(result) == [charged]
}

test "a shift within tolerance has no fee, however much it cuts" {
  var request = morning([span("10:00:00", "10:00:01")])
  request.contracts[polar].tolerance_seconds = 599
  expect charges(reconcile(request)) == [Charges { airtime: 0.10 }]
}

test "cut time is priced by the booking's notice, and its paid share is rounded up" {
  cut = span("10:03:00", "10:05:59")
  var request = morning([cut])
  request.revision.received_at = Instant(Int(clock("10:00:00")) - 2 * 86_400)
  result = reconcile(request)
  expect outcomes(result) == [:paid_move(Slot { antenna: "north", time: cut })]
  expect charges(result) == [Charges { airtime: 17.90, cancellation_fee: 21.05, paid_seconds: 211 }]
  expect result.statements[0].shortfall_seconds == 3210

  // The pass is more than a day off, but the booking isn't.
  request.revision.received_at = Instant(Int(clock("10:00:00")) - 86_399)
  expect charges(reconcile(request))
    == [Charges { airtime: 17.90, cancellation_fee: 42.10, paid_seconds: 421 }]
}

test "paid cut time counts in the booking's month, and the new time in its own" {
  february = 24 * 86_400
  var request = morning([between(february + 10, february + 70)])
  request.revision.bookings[0].time = between(february - 300, february + 300)
  request.revision.received_at = at(february - 3600)
  rows = reconcile(request).statements.filter(row => row.customer == "polar")
  expect rows.map(row => (row.month.month, row.scheduled_seconds, row.paid_seconds, row.fees.units))
    == [(1, 0, 540, 5400), (2, 60, 0, 0)]
}

test "a covered booking only loses time to another of the revised passes" (seed: u64) {
  request = widened_request(seed, each(false, true))
  result = check_against_model(request)
  after = contacts_of(result)
  before = booked(request)
  moved = after.filter(now => before.any(was => was.id == now.id and was.time != now.time))
  for line in result.lines {
    was = line.change.booked
    if line.change.pass is some(pass) and covers(pass.time, was.time) {
      expect after.any(now => now.id == was.id and covers(now.time, was.time))
        or not in_the_way(request, moved, was.antenna, was.time).is_empty()
    }
  }
}

test "the widened passes reach every outcome of a covered booking" {
  var seen = Set<Text>()
  for seed in 0..500 {
    lines = [false, true].flat_map(
      may_shorten => check_against_model(widened_request(u64(seed), may_shorten)).lines
    )
    for line in lines {
      if line.change.pass is some(pass) and covers(pass.time, line.change.booked.time) {
        seen.add(kind(line.change.outcome))
      }
    }
  }

  no_room = kind(canceled(:no_room))
  expect seen == Set.of([
    "unchanged",
    "too_late",
    "kept",
    "free shift",
    "paid move",
    "refused",
    "shortened",
    no_room,
  ])
}

test "a paid move costs no less than canceling would have, but for a cent" (seed: u64) {
  request = random_request(seed)
  var canceling = copy request
  canceling.revision.passes = []
  canceled = reconcile(canceling).lines
  for index, line in reconcile(request).lines {
    if line.change.outcome is not :paid_move(_) { continue }
    Charges { airtime, change_fee, cancellation_fee, .. } = line.charges
    expect airtime + change_fee + cancellation_fee + 0.01
      >= canceled[index].charges.cancellation_fee
  }
}
