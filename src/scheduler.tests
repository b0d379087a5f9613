// What a scheduler sees over a series of revisions, as it carries each result into the next.
import random
import time { YearMonth }
import ./billing { Charges }
import ./change { Outcome, Slot }
import ./contract { Money }
import ./fixtures/model { check_against_model }
import ./fixtures/morning { c1, clock, morning, on_north, polar, shortened, span, w1 }
import ./fixtures/plain { booked, in_the_way, length }
import ./fixtures/random_stations { is_in, months, random_request }
import ./fixtures/results { charges, contacts_of, displaced, outcomes, reassigned, scheduled }
import ./fixtures/samples { at, reservation, revising }
import ./fixtures/series { as_booking, following, may_drop, next_request, running_totals }
import ./problem { Problem }
import ./reconciliation { Reconciliation, reconcile }
import ./request { Booking, EarlierTime, Request }
import ./timeline { Contact, Id }

test "time that was taken stays waived through a revision of another month" {
  february = 30 * 86_400
  neighbor = reservation("r", "low", "north", february + 660, february + 1260)
  first = reconcile(revising([february], [february + 1], [neighbor]))
  second =
    reconcile(Request { ..revising([0], [1], contacts_of(first)), earlier: running_totals(first) })
  third = reconcile(Request {
    ..revising([february + 6000], [february + 6001], contacts_of(second)),
    earlier: running_totals(second),
  })

  for result in [first, third] {
    expect result.statements
        .filter(row => row.customer == "low" and row.month.month == 2)
        .map(row => (row.waived_seconds, row.shortfall_seconds))
      == [(600, 2400)]
  }
}

test "time that was waived stays waived when the whole pass is won back" {
  var request = revising([0], [30], [reservation("r", "peer", "north", 660, 1200)])
  request.contracts[0].shortest_contact_seconds = 300
  first = reconcile(request)
  request.revision.bookings = [as_booking(contacts_of(first)[0])]
  second = reconcile(Request { ..request, reservations: [], earlier: running_totals(first) })
  expect [first.statements[0], second.statements[0]].map(
    row => (row.scheduled_seconds, row.waived_seconds)
  ) == [(570, 30), (600, 30)]
}

test "paid time that's won back counts twice toward the minimum" {
  slot = on_north("10:04:00", "10:14:00")
  request = morning([slot.time], shortest: 60, least_billed: 300)
  first = reconcile(request)
  expect outcomes(first) == [shortened("north", "10:04:00", "10:10:00")]
  expect charges(first) == [Charges { airtime: 36, cancellation_fee: 24, paid_seconds: 240 }]

  second = reconcile(Request { ..following(request, "polar", [slot.time]), reservations: [] })
  expect outcomes(second) == [:free_shift(slot)]
  expect charges(second) == [Charges { airtime: 60 }]
  expect second.statements[0].paid_seconds == 240
  expect second.statements[0].shortfall_seconds == 2760
}

test "a customer can pile up waived time by shifting to and fro" {
  later = span("10:01:00", "10:11:00")
  back = on_north("10:00:00", "10:10:00")
  var request = morning([later], shortest: 60, least_billed: 300)
  for (cut_shortfall, whole_shortfall, waived) in [(3000, 2940, 60), (2940, 2880, 120)] {
    cut = reconcile(request)
    expect outcomes(cut) == [shortened("north", "10:01:00", "10:10:00")]
    expect charges(cut) == [Charges { airtime: 54, waived_seconds: 60 }]
    expect cut.statements[0].shortfall_seconds == cut_shortfall

    request = following(request, "polar", [back.time])
    whole = reconcile(request)
    expect outcomes(whole) == [:free_shift(back)]
    expect charges(whole) == [Charges { airtime: 60 }]
    expect whole.statements[0].shortfall_seconds == whole_shortfall
    expect whole.statements[0].waived_seconds == waived

    request = following(request, "polar", [later])
  }
}

test "winning back a cut of one second uses priority" {
  booked = span("10:00:00", "10:10:00")
  neighbors = [w1("09:48:00", "09:58:00"), c1("10:00:00", "10:10:00", "south")]
  var request = morning([booked], "10:10:00", neighbors, shortest: 60, least_billed: 300)
  request.contracts[polar].antennas = ["south"]
  request = following(request, "weather", [span("09:48:01", "09:58:01")])
  cut = reconcile(request)
  expect outcomes(cut)[1..] == [shortened("north", "10:00:01", "10:10:00", "W1")]
  expect charges(cut)[1] == Charges { airtime: 59.90, waived_seconds: 1 }

  whole = reconcile(following(request, "polar", [booked]))
  expect outcomes(whole) == [:free_shift(Slot { antenna: "south", time: booked }), displaced("B1")]
  expect charges(whole) == [Charges { airtime: 60 }, Charges { credit: 15, waived_seconds: 600 }]
}

test "a reassigned contact only goes back to its first antenna if its contract lists that" {
  pass = span("10:02:00", "10:12:00")
  (antennas, outcome, airtime) = each<(List<Id>, Outcome, Money)>(
    (["south"], shortened("south", "10:02:00", "10:10:00"), 48),
    (["south", "north"], :paid_move(Slot { antenna: "north", time: pass }), 60),
  )
  booked = span("10:00:00", "10:10:00")
  var request =
    morning([booked], "10:10:00", [w1("09:48:00", "09:58:00")], shortest: 60, least_billed: 300)
  request.contracts[polar].antennas = antennas
  request = following(request, "weather", [span("09:48:30", "09:58:30")])
  request.reservations.push(Contact { ..w1("10:12:00"), id: "W2", antenna: "south" })
  expect outcomes(reconcile(request))[1..] == [reassigned("W1", "south")]

  moved = reconcile(following(request, "polar", [pass]))
  expect outcomes(moved) == [outcome]
  expect charges(moved) == [Charges { airtime, change_fee: 15 }]
}

test "new terms apply to an old booking and an old month that are still in the request" {
  booked = span("10:00:00", "10:10:00")
  var request = morning([booked], "10:10:00", [], shortest: 60, least_billed: 300)
  january = reconcile(request)
  expect outcomes(january) == [:unchanged]
  expect charges(january) == [Charges { airtime: 60 }]
  expect january.statements[0].shortfall_seconds == 3000

  request = following(request, "polar", [booked])
  request.revision.received_at = at(24 * 86_400 + 6 * 3600)
  request.contracts[polar].rate_per_minute = 9
  request.contracts[polar].monthly_minimum_seconds = 7200
  february = reconcile(request)
  expect outcomes(february) == [:unchanged]
  expect charges(february) == [Charges { airtime: 90 }]
  expect february.statements
      .filter(row => row.customer == "polar")
      .map(row => (row.month.month, row.shortfall_seconds))
    == [(1, 6600), (2, 7200)]
}

test "no pass is moved into the turnaround of a contact that has just ended" {
  var request = revising([300], [59], [reservation("r", "peer", "north", -600, 0)])
  request.revision.received_at = at(each(0, 58))
  request.reservations = request.reservations.filter(contact => not may_drop(request, contact))
  expect reconcile(request).lines[0].change.slot() is none
}

test "a booking that's too late, and overlaps the next one, is sent back as a reservation" {
  slot = Slot { antenna: "south", time: span("10:09:30", "10:19:30") }
  passes = [span("09:59:30", "10:09:30"), slot.time]
  var request = morning(passes, reservations: [])
  request.revision.received_at = clock("10:01:00")
  request.revision.bookings.push(Booking {
    id: "B2",
    antenna: "south",
    time: span("10:10:00", "10:20:00"),
  })

  first = reconcile(request)
  expect outcomes(first) == [:too_late, :free_shift(slot)]
  expect charges(first) == [Charges { airtime: 60 }, Charges { airtime: 60 }]
  expect reconcile(following(request, "polar", passes)) fails Problem.bookings_overlap("B1", "B2")

  request = following(request, "polar", [slot.time])
  request.revision.bookings.retain(booking => booking.id != "B1")
  request.reservations.push(scheduled(first, "B1"))
  second = reconcile(request)
  expect outcomes(second) == [:unchanged]
  expect second.statements[0].shortfall_seconds == 2400
}

// The time that counts toward a minimum, by the scheduler's own records.
fn progress(contacts: [Contact], earlier: [EarlierTime], customer: Id, month: YearMonth) -> Int {
  contacts.filter(contact => is_in(contact, customer, month)).sum(contact => length(contact.time))
    + earlier
      .filter(row => row.customer == customer and row.month == month)
      .sum(row => row.paid_seconds + row.waived_seconds)
}

// The time that a customer's own changes give up, or add if it's negative.
fn given_up(result: Reconciliation, customer: Id, month: YearMonth) -> Int {
  var seconds = 0
  for line in result.lines {
    was = line.change.booked
    is_own_change = line.change.outcome is :free_shift(_) | :paid_move(_) | :canceled(_)
      or (line.change.outcome is :shortened(_) and line.change.pass is not none)
    if not is_own_change { continue }
    if is_in(was, customer, month) {
      seconds += length(was.time) - line.charges.paid_seconds - line.charges.waived_seconds
    }

    if line.change.slot() is some(slot)
        and is_in(Contact { ..was, time: slot.time }, customer, month) {
      seconds -= length(slot.time)
    }
  }

  seconds
}

test "over many revisions, only a customer's own changes alter its progress" (seed: u64) {
  var rng = random.new(seed), request = random_request(seed)
  var expected = Map<(Id, YearMonth), Int>()
  for terms in request.contracts {
    for month in months {
      expected[(terms.customer, month)] =
        progress(request.reservations + booked(request), request.earlier, terms.customer, month)
    }
  }

  for _ in 0..6 {
    result = check_against_model(request)
    for (customer, month) in expected.keys() {
      expected[(customer, month)] -= given_up(result, customer, month)
      expect progress(contacts_of(result), running_totals(result), customer, month)
        == expected[(customer, month)]
    }

    request = next_request(edit rng, request, result)
  }
}

// Compares each schedule with the contacts that have been dropped, as well as with itself.
fn check_turnarounds(seed: u64) {
  var rng = random.new(seed), request = random_request(seed), dropped = List<Contact>()
  for _ in 0..6 {
    result = reconcile(request)
    contacts = contacts_of(result)
    history = dropped + contacts
    for contact in contacts {
      expect in_the_way(request, history, contact.antenna, contact.time) == [contact]
    }

    request = next_request(edit rng, request, result)
    kept = request.reservations + booked(request)
    dropped += contacts.filter(contact => not kept.has(contact))
  }
}

// Only one series in a few hundred moves a pass next to a dropped contact, so this tries many.
test "over many revisions, no contact overlaps another, even one that was dropped" {
  for seed in 0..1000 { check_turnarounds(u64(seed)) }
}
