// What the scheduler supplies.
import json { Json }
import time { YearMonth }
import ./contract { Contract }
import ./problem { Problem }
import ./promises { booked_contacts, contract_for, is_within_whole_time, old_contacts }
import ./span { Instant, Seconds, Span }
import ./timeline { Antenna, Contact, Id, SettledSeconds }

// `whole_time` and `settled_seconds` are its Contact's, as the last schedule gave them.
pub data Booking is Json {
  id: Id,
  antenna: Id,
  time: Span,
  whole_time: Span? = none,
  settled_seconds: SettledSeconds? = none,
}

pub data Pass is Json { id: Id, time: Span }

// New pass times for one satellite, and the bookings that they replace. Neither has to be in order.
pub data Revision is Json {
  customer: Id,
  received_at: Instant,
  bookings: List<Booking>,
  passes: List<Pass>,
  // The furthest that a pass can move and still be the same pass. This is half of a low orbit.
  pairing_window_seconds: Seconds = 2700,
}

// Time that counts toward a month's minimum, but isn't among the bookings or the reservations.
pub data EarlierTime is Json {
  customer: Id,
  month: YearMonth,
  paid_seconds: Seconds = 0,    // contacts that are over, and paid cancellations
  waived_seconds: Seconds = 0,  // time that the station took away
}

pub data Request is Json {
  antennas: List<Antenna>,
  contracts: List<Contract>,
  revision: Revision,
  // Every other contact on the antennas. It's required, since leaving it out would double-book
  // them.
  reservations: List<Contact>,
  earlier: List<EarlierTime> = [],
}

internal fn Revision.contacts_in_order(self) -> List<Contact> {
  claim every contact in result { contact.customer == @customer }
  claim is_permutation(result, booked_contacts(self))

  @bookings
    .map(Booking { id, antenna, time, whole_time, settled_seconds } => Contact {
      id,
      customer: @customer,
      antenna,
      time,
      whole_time,
      settled_seconds,
    })
    .sorted_by(contact => contact.time.start)
}

internal fn Revision.passes_in_order(self) -> List<Pass> {
  @passes.sorted_by(pass => pass.time.start)
}

internal fn Request.contract_of(self, customer: Id) -> read Contract {
  claim if succeeds { contract_for(self, customer) == result }

  @contracts.first_where(terms => terms.customer == customer)
    else fail Problem.unknown_customer(customer)
}

// Checks the customers, the ids and the revision. `Station.new` checks the schedule.
internal fn Request.validate(self) {
  claim if succeeds { old_contacts(self).all_distinct(contact => contact.id) }
  claim if succeeds { @contracts.all_distinct(terms => terms.customer) }
  claim if succeeds { @revision.passes.all_distinct(pass => pass.id) }
  claim if succeeds {
    old_contacts(self).all(contact => is_within_whole_time(contact))
  }

  if first_repeat(@contracts.map(terms => terms.customer)) is some(id) {
    fail Problem.repeated_customer(id)
  }

  _ = @contract_of(@revision.customer)
  for contact in @reservations {
    _ = @contract_of(contact.customer)
    validate_whole_time(contact.id, contact.time, contact.whole_time)
  }

  for row in @earlier { _ = @contract_of(row.customer) }
  if first_repeat(@earlier.map(row => (row.customer, row.month))) is some((id, month)) {
    fail Problem.repeated_month(id, month)
  }

  // A mistake here would otherwise only show on the day that someone has to be moved.
  for id in @contracts.flat_map(terms => terms.antennas) {
    if not @antennas.any(antenna => antenna.id == id) { fail Problem.unknown_antenna(id) }
  }

  ids = @reservations.map(contact => contact.id) + @revision.bookings.map(booking => booking.id)
  if first_repeat(ids) is some(id) { fail Problem.repeated_contact(id) }
  @revision.validate()
}

// Pairing is one to one, so a second booking of the same pass would be billed as a cancellation.
fn Revision.validate(self) {
  if first_repeat(@passes.map(pass => pass.id)) is some(id) { fail Problem.repeated_pass(id) }
  for booking in @bookings {
    validate_whole_time(booking.id, booking.time, booking.whole_time)
  }

  if first_overlap(@bookings.map(booking => (booking.id, booking.time))) is some((a, b)) {
    fail Problem.bookings_overlap(a, b)
  }

  if first_overlap(@passes.map(pass => (pass.id, pass.time))) is some((a, b)) {
    fail Problem.passes_overlap(a, b)
  }
}

fn validate_whole_time(id: Id, time: Span, whole_time: Span?) {
  if whole_time is some(whole) and not whole.covers(time) { fail Problem.outside_whole_time(id) }
}

fn first_repeat<T: Key + Copy + Owned>(ids: [T]) -> T? {
  claim if result is none { ids.all_distinct(id => id) }

  var seen = Set<T>()
  for id in ids {
    if seen.has(id) { return id }
    seen.add(id)
  }

  none
}

fn first_overlap(spans: [(Id, Span)]) -> (Id, Id)? {
  in_order = spans.sorted_by(((_, time)) => time.start)
  for index in 1..in_order.size {
    (earlier, earlier_time) = in_order[index - 1]
    (later, later_time) = in_order[index]
    if later_time.start < earlier_time.end { return (earlier, later) }
  }

  none
}
