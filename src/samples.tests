// Short ways to write the values that tests need.
import ./contract { CancellationTier, Contract }
import ./request { Booking, Pass, Request, Revision }
import ./span { Instant, Span }
import ./timeline { Antenna, Contact, Id }

// Tests count seconds from 2027-01-08T00:00:00Z.
pub fn at(second: Int) -> Instant { Instant(1_799_366_400 + second) }

pub fn between(start: Int, end: Int) -> Span { Span { start: at(start), end: at(end) } }

// A second costs 0.10, so a pass of ten minutes costs 60.00.
pub fn terms(customer: Id, priority: Int = 1) -> Contract {
  Contract {
    customer,
    priority,
    rate_per_minute: 6,
    tolerance_seconds: 60,
    change_fee: 15,
    cancellation: [
      CancellationTier { notice_under_seconds: 86_400, percent: 50 },
      CancellationTier { notice_under_seconds: 3600, percent: 100 },
    ],
    displacement_credit_percent: 25,
    monthly_minimum_seconds: 3000,
  }
}

pub fn antennas() -> List<Antenna> {
  ["north", "south", "west"].map(id => Antenna { id, turnaround_seconds: 60 })
}

pub fn reservation(id: Id, customer: Id, antenna: Id, start: Int, end: Int) -> Contact {
  Contact { id, customer, antenna, time: between(start, end) }
}

// The customer polar has booked ten minutes on north at each start in `booked`, and sends passes of
// ten minutes at each start in `revised`. Its news comes two hours before second 0.
pub fn revising(booked: [Int], revised: [Int], reservations: [Contact] = []) -> Request {
  Request {
    antennas: antennas(),
    contracts: [terms("polar"), terms("low", 0), terms("peer", 1), terms("high", 2)],
    revision: Revision {
      customer: "polar",
      received_at: at(-7200),
      bookings: booked.map(start => Booking {
        id: "b{start}",
        antenna: "north",
        time: between(start, start + 600),
      }),
      passes: revised.map(start => Pass { id: "p{start}", time: between(start, start + 600) }),
    },
    reservations: copy reservations,
  }
}
