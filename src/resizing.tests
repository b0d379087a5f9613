// Passes that get longer or shorter than their bookings, on one morning at a small station.
import ./billing { Charges }
import ./contract { CancellationTier, Contract }
import ./reconciliation { Reconciliation, reconcile }
import ./request { Booking, Pass, Request, Revision }
import ./samples { at, terms }
import ./span { Instant, Span }
import ./timeline { Antenna, Contact }

fn clock(time: Str) -> Instant { Instant.read("2027-01-08T{time}Z") else panic("not a time") }

fn span(start: Str, end: Str) -> Span { Span { start: clock(start), end: clock(end) } }

fn booked_time() -> Span { span("10:00:00", "10:10:00") }

// polar has B1 on north, and weather, which outranks it, starts there one turnaround later.
fn morning(passes: [Span]) -> Request {
  polar = Contract {
    ..terms("polar", 2),
    cancellation: [
      CancellationTier { notice_under_seconds: 86_400, percent: 100 },
      CancellationTier { notice_under_seconds: 259_200, percent: 50 },
    ],
    monthly_minimum_seconds: 3600,
  }

  campus = Contract {
    ..terms("campus", 1),
    rate_per_minute: 3,
    displacement_credit_percent: 50,
    antennas: ["north"],
  }

  Request {
    antennas: ["north", "south"].map(id => Antenna { id, turnaround_seconds: 120 }),
    contracts: [polar, terms("weather", 3), campus],
    revision: Revision {
      customer: "polar",
      received_at: clock("06:00:00"),
      bookings: [Booking { id: "B1", antenna: "north", time: booked_time() }],
      passes: passes.map(time => Pass { id: "{time.start}", time }),
    },
    reservations: [
      Contact {
        id: "W1",
        customer: "weather",
        antenna: "north",
        time: span("10:12:00", "10:20:00"),
      },
    ],
  }
}

fn charges(result: Reconciliation) -> List<Charges> { result.lines.map(line => line.charges) }

fn has_b1_as_booked(result: Reconciliation) -> Bool {
  b1 = Contact { id: "B1", customer: "polar", antenna: "north", time: booked_time() }
  result.schedule.timelines[0].contacts.has(b1)
}

test "a booking stands if there's no room for its longer pass" {
  result = reconcile(morning([each(span("10:00:00", "10:10:01"), span("09:58:59", "10:11:01"))]))
  expect has_b1_as_booked(result)
  expect charges(result) == [Charges { airtime: 60 }]
  expect result.statements[0].scheduled_seconds == 600
  expect result.statements[0].shortfall_seconds == 3000
}

test "a booking stands if its longer pass has begun" {
  var request = morning([span("09:58:00", "10:10:00")])
  request.revision.received_at = clock("09:59:00")
  result = reconcile(request)
  expect has_b1_as_booked(result)
  expect result.lines[0].change.outcome == :too_late
  expect charges(result) == [Charges { airtime: 60 }]
}
