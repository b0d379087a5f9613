// A contact's whole_time, which keeps the station's cut from looking like the customer's shift.
import ./billing { Charges }
import ./change { Slot }
import ./fixtures/morning {
  b1_settled, c1, campus, clock, morning, on_north, polar, shortened, span, w1,
}
import ./fixtures/plain { is_near }
import ./fixtures/random_stations { widened_request }
import ./fixtures/results { canceled, charges, contacts_of, outcomes, scheduled }
import ./fixtures/samples { between, reservation, revising }
import ./fixtures/series { as_booking, following }
import ./problem { Problem }
import ./reconciliation { reconcile }
import ./request { Request }
import ./span as spans { Instant, Span }
import ./timeline { Contact }

test "a whole move drops a whole time, and a contact that keeps its time keeps it" {
  var request = revising(
    [-9000, 0, 6000, 12_000],
    [0, 6001, 12_100],
    [reservation("r", "low", "north", 6660, 7200)],
  )
  whole = between(-9000, 20_000)
  for edit booking in request.revision.bookings { booking.whole_time = whole }
  request.reservations[0].whole_time = whole
  request.contracts[1].antennas = ["south"]
  contacts = contacts_of(reconcile(request))
  expect contacts.map(contact => (contact.id, contact.whole_time)) == [
    ("b-9000", some(whole)),
    ("b0", some(whole)),
    ("b6000", none),
    ("b12000", none),
    ("r", some(whole)),
  ]
}

test "a reservation that's shortened again keeps its whole time, but gets none of it back" {
  whole_time = span("10:11:00", "10:30:00")
  reservation = Contact { ..c1("10:12:00", "10:22:00"), whole_time }
  var request = morning([span("10:00:30", "10:10:30")], reservations: [reservation], shortest: 300)
  request.contracts[campus].shortest_contact_seconds = 240
  result = reconcile(request)
  expect scheduled(result, "C1") == Contact { ..reservation, time: span("10:12:30", "10:22:00") }
  expect charges(result)[1] == Charges { airtime: 28.50, credit: 0.75, waived_seconds: 30 }
}

test "a kept booking takes its pass as its whole time, if that's within tolerance" {
  (pass, is_free) =
    each((span("10:00:00", "10:04:00"), true), (span("10:00:00", "10:04:01"), false))
  var request = morning([pass], "10:03:00", [w1("10:05:00")], shortest: 60, least_billed: 300)
  if each(false, true) { request.contracts[polar].shortest_contact_seconds = none }
  kept = reconcile(request)
  expect outcomes(kept) == [:kept]
  expect charges(kept) == [Charges { airtime: 30 }]
  expect b1_settled(kept) == 0

  slot = on_north("10:00:00", "10:04:30")
  moved = reconcile(Request { ..following(request, "polar", [slot.time]), reservations: [] })
  expect charges(moved) == [Charges { airtime: 30, change_fee: if is_free { 0 } else { 15 } }]
  expect outcomes(moved) == [if is_free { :free_shift(slot) } else { :paid_move(slot) }]
  expect scheduled(kept, "B1").whole_time == if is_free { some(pass) } else { none }
}

test "a booking that's kept for a pass beyond tolerance keeps the whole time that it had" {
  whole_time = span("10:00:00", "10:03:30")
  pass = span("10:00:00", "10:04:31")
  var request = morning([pass], "10:03:00", [w1("10:05:00")], shortest: 60, least_billed: 300)
  request.revision.bookings[0].whole_time = whole_time
  result = reconcile(request)
  expect outcomes(result) == [:kept]
  expect scheduled(result, "B1").whole_time == whole_time
}

fn whole_pass() -> Span { span("10:04:00", "10:14:00") }

// An earlier revision has shortened B1 to the first six minutes of its pass.
fn cut_to_six_minutes(pass: Span) -> Request {
  var request = morning([pass], shortest: 300)
  request.revision.bookings[0].time = span("10:04:00", "10:10:00")
  request.revision.bookings[0].whole_time = whole_pass()
  request
}

test "sending the whole pass again keeps the booking, or wins the pass back for free" {
  var request = cut_to_six_minutes(whole_pass())
  blocked = reconcile(request)
  expect outcomes(blocked) == [:kept]
  expect charges(blocked) == [Charges { airtime: 36 }]
  expect scheduled(blocked, "B1").whole_time == whole_pass()

  request.reservations = []
  clear = reconcile(request)
  expect outcomes(clear) == [:free_shift(Slot { antenna: "north", time: whole_pass() })]
  expect charges(clear) == [Charges { airtime: 60 }]
  expect scheduled(clear, "B1").whole_time is none
}

test "a pass that's near the whole time is shortened again with no fee" {
  pass = span("10:04:20", "10:14:20")
  result = reconcile(cut_to_six_minutes(pass))
  expect outcomes(result) == [shortened("north", "10:04:20", "10:10:00")]
  expect charges(result) == [Charges { airtime: 34, waived_seconds: 20 }]
  expect scheduled(result, "B1").whole_time == pass
}

test "a pass that's near the shortened time is a free shift too" {
  pass = span("10:04:20", "10:09:50")
  result = reconcile(cut_to_six_minutes(pass))
  expect outcomes(result) == [:free_shift(Slot { antenna: "north", time: pass })]
  expect charges(result) == [Charges { airtime: 33 }]
  expect scheduled(result, "B1").whole_time is none
}

test "a pass that's near neither time pays, and its cut time goes by the shortened time" {
  pass = span("10:04:00", "10:06:00")
  result = reconcile(cut_to_six_minutes(pass))
  expect outcomes(result) == [:paid_move(Slot { antenna: "north", time: pass })]
  expect charges(result) == [Charges { airtime: 12, cancellation_fee: 24, paid_seconds: 240 }]
}

test "notice goes by the shortened time" {
  var request = cut_to_six_minutes(span("12:00:00", "12:10:00"))
  request.revision.bookings[0].whole_time = span("10:00:00", "10:10:00")
  request.revision.received_at = Instant(Int(clock("10:04:00")) - 86_400)
  result = reconcile(request)
  expect outcomes(result) == [canceled(:no_pass)]
  expect charges(result) == [Charges { cancellation_fee: 18, paid_seconds: 180 }]
}

test "a whole time that leaves out a booked second is refused" {
  var request = cut_to_six_minutes(whole_pass())
  request.revision.bookings[0].whole_time = span("10:04:01", "10:14:00")
  expect reconcile(request) fails Problem.outside_whole_time("B1")
}

test "a shift that would have been free is still free after the station's cut" {
  pass = span("10:00:00", "10:10:00")
  var request =
    morning([pass], "10:10:00", [w1("09:48:00", "09:58:00")], shortest: 60, least_billed: 300)
  request = following(request, "weather", [span("09:49:00", "09:59:00")])
  cut = reconcile(request)
  expect outcomes(cut)[1] == shortened("north", "10:01:00", "10:10:00", "W1")
  expect b1_settled(cut) == 60

  slipped = span("10:00:40", "10:10:40")
  request = following(request, "polar", [slipped])
  kept = reconcile(request)
  expect outcomes(kept) == [:kept]
  expect charges(kept) == [Charges { airtime: 54 }]
  expect b1_settled(kept) == 60

  (slot, is_free) =
    each((on_north("10:01:20", "10:11:20"), true), (on_north("10:01:41", "10:11:41"), false))
  moved = reconcile(following(request, "polar", [slot.time]))
  expect charges(moved) == [Charges { airtime: 60, change_fee: if is_free { 0 } else { 15 } }]
  expect outcomes(moved) == [if is_free { :free_shift(slot) } else { :paid_move(slot) }]
  expect scheduled(kept, "B1").whole_time == slipped
}

test "a pass that's only near a whole time that was replaced is a paid move" {
  booked = span("10:00:00", "10:10:00")
  var request =
    morning([booked], "10:10:00", [w1("09:48:00", "09:58:00")], shortest: 60, least_billed: 300)
  request = following(request, "weather", [span("09:49:00", "09:59:00")])
  expect outcomes(reconcile(request))[1] == shortened("north", "10:01:00", "10:10:00", "W1")

  was_kept = each(true, false)
  if was_kept {
    request = following(request, "polar", [span("10:00:40", "10:10:40")])
    expect outcomes(reconcile(request)) == [:kept]
  }

  slot = on_north("09:59:30", "10:09:30")
  moved = reconcile(Request { ..following(request, "polar", [slot.time]), reservations: [] })
  expect outcomes(moved) == [if was_kept { :paid_move(slot) } else { :free_shift(slot) }]
  expect charges(moved) == [Charges { airtime: 60, change_fee: if was_kept { 15 } else { 0 } }]
}

test "a booking that's too late forgets its pass, so two small slips can cancel it" {
  var request =
    morning([span("09:59:20", "10:09:20")], "10:10:00", [], shortest: 60, least_billed: 300)
  request.revision.received_at = clock("09:59:30")
  first = reconcile(request)
  expect outcomes(first) == [:too_late]
  expect charges(first) == [Charges { airtime: 60 }]
  expect scheduled(first, "B1").whole_time is none

  request = following(request, "polar", [span("09:58:40", "10:08:40")])
  request.revision.received_at = clock("09:59:40")
  second = reconcile(request)
  expect outcomes(second) == [canceled(:pass_has_begun)]
  expect charges(second) == [Charges { cancellation_fee: 60, paid_seconds: 600 }]
}

test "a booking that had no room for a free shift pays nothing for the next one" (seed: u64) {
  request = widened_request(seed, each(false, true))
  tolerance = request.contracts.filter(terms => terms.customer == "c0")[0].tolerance_seconds
  result = reconcile(request)
  for line in result.lines {
    was = line.change.booked
    pass = line.change.pass?.time else continue
    if line.change.outcome is not :kept | :shortened(_) { continue }
    if not [was.time, was.whole_time else was.time].any(time => is_near(time, pass, tolerance)) {
      continue
    }

    // It's sent alone, so that no other booking can be paired with its pass.
    for shift in [-tolerance, tolerance] {
      slipped = Span {
        start: Instant(Int(pass.start) + shift),
        end: Instant(Int(pass.end) + shift),
      }

      var next = following(request, "c0", [slipped])
      next.revision.bookings = contacts_of(result).filter(now => now.id == was.id).map(as_booking)
      charges = reconcile(next).lines[0].charges
      expect charges.change_fee == 0 and charges.cancellation_fee == 0
    }
  }
}
