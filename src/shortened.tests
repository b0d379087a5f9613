// Contacts that almost fit, and the revisions after them, on the morning of resizing.tests.
import ./billing { Charges }
import ./change { Cancellation, Slot }
import ./problem { Problem }
import ./reconciliation { Reconciliation, reconcile }
import ./request { Request }
import ./resizing { charges, clock, morning, outcomes, span }
import ./span as spans { Instant, Span }
import ./timeline { Contact, Id }

fn scheduled(result: Reconciliation, id: Id) -> Contact {
  result.schedule.timelines.flat_map(line => line.contacts).filter(found => found.id == id)[0]
}

fn whole_pass() -> Span { span("10:04:00", "10:14:00") }

// An earlier revision has shortened B1 to the first six minutes of its pass.
fn after_a_cut(pass: Span) -> Request {
  var request = morning([pass])
  request.revision.bookings[0].time = span("10:04:00", "10:10:00")
  request.revision.bookings[0].whole_time = whole_pass()
  request
}

test "sending the whole pass again keeps the booking, or wins the pass back for free" {
  var request = after_a_cut(whole_pass())
  blocked = reconcile(request)
  expect outcomes(blocked) == [:kept]
  expect charges(blocked) == [Charges { airtime: 36 }]
  expect scheduled(blocked, "B1").whole_time == whole_pass()

  request.reservations = []
  clear = reconcile(request)
  expect outcomes(clear) == [:free_shift(Slot { antenna: "north", time: whole_pass() })]
  expect charges(clear) == [Charges { airtime: 60 }]
  expect scheduled(clear, "B1").whole_time is none
}

test "a pass that's near the shortened time is a free shift too" {
  pass = span("10:04:20", "10:09:50")
  result = reconcile(after_a_cut(pass))
  expect outcomes(result) == [:free_shift(Slot { antenna: "north", time: pass })]
  expect charges(result) == [Charges { airtime: 33 }]
  expect scheduled(result, "B1").whole_time is none
}

test "a pass that's near neither time pays, and its cut time goes by the shortened time" {
  pass = span("10:04:00", "10:06:00")
  result = reconcile(after_a_cut(pass))
  expect outcomes(result) == [:paid_move(Slot { antenna: "north", time: pass })]
  expect charges(result) == [Charges { airtime: 12, cancellation_fee: 24, paid_seconds: 240 }]
}

test "notice goes by the shortened time" {
  var request = after_a_cut(span("12:00:00", "12:10:00"))
  request.revision.bookings[0].whole_time = span("10:00:00", "10:10:00")
  request.revision.received_at = Instant(Int(clock("10:04:00")) - 86_400)
  result = reconcile(request)
  expect outcomes(result) == [:canceled(Cancellation { reason: :no_pass })]
  expect charges(result) == [Charges { cancellation_fee: 18, paid_seconds: 180 }]
}

test "a whole time that leaves out a booked second is refused" {
  var request = after_a_cut(whole_pass())
  request.revision.bookings[0].whole_time = span("10:04:01", "10:14:00")
  expect reconcile(request) fails Problem.outside_whole_time("B1")
}
