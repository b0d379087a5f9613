// Bookings whose passes have got longer, and so still cover them.
import ./billing { Charges }
import ./change { Outcome, Slot }
import ./fixtures/model { check_against_model }
import ./fixtures/morning { c1, campus, clock, morning, polar, span }
import ./fixtures/plain { booked, covers, in_the_way }
import ./fixtures/random_stations { kind, widened_request }
import ./fixtures/results { canceled, charges, contacts_of, displaced, outcomes, scheduled }
import ./reconciliation { reconcile }
import ./request { Booking }
import ./timeline { Contact }

fn booked_b1() -> Contact {
  Contact { id: "B1", customer: "polar", antenna: "north", time: span("10:00:00", "10:10:00") }
}

test "a booking stands if there's no room for its longer pass" {
  near = span("10:00:00", "10:10:01")
  (pass, b1) = each(
    (near, Contact { ..booked_b1(), whole_time: near, settled_seconds: 0 }),
    (span("09:58:59", "10:11:01"), booked_b1()),
  )
  result = reconcile(morning([pass]))
  expect result.schedule.timelines[0].contacts.has(b1)
  expect outcomes(result) == [:kept]
  expect charges(result) == [Charges { airtime: 60 }]
  expect result.statements[0].scheduled_seconds == 600
  expect result.statements[0].shortfall_seconds == 3000
}

test "a booking stands if its longer pass has begun" {
  var request = morning([span("09:58:00", "10:10:00")])
  request.revision.received_at = clock("09:59:00")
  result = reconcile(request)
  expect result.schedule.timelines[0].contacts.has(booked_b1())
  expect outcomes(result) == [:too_late]
  expect charges(result) == [Charges { airtime: 60 }]
}

test "a pass that leaves out a booked second doesn't keep its booking" {
  result = reconcile(morning([span("10:00:01", "10:10:01")]))
  expect outcomes(result) == [:refused]
  expect charges(result) == [Charges { waived_seconds: 600 }]

  var begun = morning([span("09:58:00", "10:09:59")])
  begun.revision.received_at = clock("09:59:00")
  expect outcomes(reconcile(begun)) == [canceled(:pass_has_begun)]
}

test "the whole pass is tried first, on another antenna or by priority" {
  longer = span("10:00:00", "10:10:01")
  var request = morning([longer])
  request.contracts[polar].antennas = ["south"]
  expect outcomes(reconcile(request)) == [:free_shift(Slot { antenna: "south", time: longer })]

  request = morning([longer])
  request.contracts[polar].priority = 4
  expect outcomes(reconcile(request))
    == [:free_shift(Slot { antenna: "north", time: longer }), displaced("B1")]
}

test "a booking is kept before a reservation can be reassigned into its time" {
  shifted = span("09:40:30", "09:50:30")
  var request = morning([shifted, span("10:00:00", "10:10:01")])
  request.revision.bookings.push(Booking {
    id: "B0",
    antenna: "south",
    time: span("09:40:00", "09:50:00"),
  })

  request.reservations.push(c1("09:52:00", "10:02:00", "south"))
  request.contracts[campus].antennas = ["north"]

  result = reconcile(request)
  expect outcomes(result)
    == [:free_shift(Slot { antenna: "south", time: shifted }), :kept, displaced("B0")]
  expect charges(result) == [
    Charges { airtime: 60 },
    Charges { airtime: 60 },
    Charges { credit: 15, waived_seconds: 600 },
  ]
}

test "a booking isn't kept if another pass has moved into its turnaround" {
  shifted = span("09:48:30", "09:58:30")
  (end, outcome, charged) = each(
    ("10:10:01", Outcome.refused, Charges { waived_seconds: 600 }),
    ("10:11:01", canceled(:no_room), Charges { cancellation_fee: 60, paid_seconds: 600 }),
  )
  var request = morning([shifted, span("10:00:00", end)])
  request.revision.bookings.push(Booking {
    id: "B0",
    antenna: "north",
    time: span("09:48:00", "09:58:00"),
  })

  result = reconcile(request)
  expect outcomes(result) == [:free_shift(Slot { antenna: "north", time: shifted }), outcome]
  expect charges(result) == [Charges { airtime: 60 }, charged]
}

test "a pass that has widened past the pairing window isn't the booking's pass" {
  var request = morning([span("09:58:59", "10:11:01")])
  request.revision.pairing_window_seconds = 60
  result = reconcile(request)
  expect outcomes(result) == [canceled(:no_pass)]
  expect result.unpaired_passes == request.revision.passes
}

test "a covered booking is kept, though a longer stretch is free" {
  pass = span("09:59:10", "10:10:10")
  result = reconcile(morning([pass], shortest: 300))
  expect outcomes(result) == [:kept]
  expect charges(result) == [Charges { airtime: 60 }]
  expect scheduled(result, "B1").whole_time == pass
}

test "a covered booking only loses time to another of the revised passes" (seed: u64) {
  request = widened_request(seed, each(false, true))
  result = check_against_model(request)
  after = contacts_of(result)
  before = booked(request)
  moved = after.filter(now => before.any(was => was.id == now.id and was.time != now.time))
  for line in result.lines {
    was = line.change.booked
    if line.change.pass is some(pass) and covers(pass.time, was.time) {
      expect after.any(now => now.id == was.id and covers(now.time, was.time))
        or not in_the_way(request, moved, was.antenna, was.time).is_empty()
    }
  }
}

test "the widened passes reach every outcome of a covered booking" {
  var seen = Set<Text>()
  for seed in 0..500 {
    lines = [false, true].flat_map(
      may_shorten => check_against_model(widened_request(u64(seed), may_shorten)).lines
    )
    for line in lines {
      if line.change.pass is some(pass) and covers(pass.time, line.change.booked.time) {
        seen.add(kind(line.change.outcome))
      }
    }
  }

  no_room = kind(canceled(:no_room))
  expect seen == Set.of([
    "unchanged",
    "too_late",
    "kept",
    "free shift",
    "paid move",
    "refused",
    "shortened",
    no_room,
  ])
}
