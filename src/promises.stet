// The words in which the rules of NOTES.md are claimed. This file has the basic ones, and promises/
// has a file for each subject. None of them is built. Apart from `Instant.month`, they call none of
// the code that they judge, so a slip there can't change a rule.
import ./billing { Line }
import ./change { Change, Slot }
import ./contract { Contract }
import ./request { Request, Revision }
import ./span { Span }
import ./timeline { Contact, Id }

pub spec fn length(time: Span) -> Int { Int(time.end) - Int(time.start) }

pub spec fn contains(outer: Span, inner: Span) -> Bool {
  outer.start <= inner.start and inner.end <= outer.end
}

pub spec fn is_within_whole_time(contact: Contact) -> Bool {
  contains(contact.whole_time else contact.time, contact.time)
}

// A valid request has just one contract for each customer.
pub spec fn contract_for(request: Request, customer: Id) -> Contract? {
  request.contracts.first_where(terms => terms.customer == customer)
}

pub spec fn booked_contacts(revision: Revision) -> [Contact] {
  revision.bookings.map(booking => Contact {
    id: booking.id,
    customer: revision.customer,
    antenna: booking.antenna,
    time: booking.time,
    whole_time: booking.whole_time,
    settled_seconds: booking.settled_seconds,
  })
}

// The schedule as it was before the revision.
pub spec fn old_contacts(request: Request) -> [Contact] {
  request.reservations + booked_contacts(request.revision)
}

pub spec fn changes_of(lines: [Line]) -> [Change] { lines.map(line => line.change) }

// A booking's pass, or a reservation's reserved time.
pub spec fn wanted_time(change: Change) -> Span {
  if change.pass is some(pass) { pass.time } else { change.booked.time }
}

// Where and when a change says that its contact is now.
pub spec fn new_slot(change: Change) -> Slot? {
  match change.outcome {
    :unchanged | :too_late | :kept => Slot {
      antenna: change.booked.antenna,
      time: change.booked.time,
    }
    :free_shift(slot) | :paid_move(slot) => slot
    :reassigned(move) => Slot { antenna: move.antenna, time: change.booked.time }
    :shortened(part) => Slot { antenna: part.antenna, time: part.time }
    :canceled(_) | :refused | :displaced(_) => none
  }
}

pub spec fn new_length(change: Change) -> Int {
  if new_slot(change) is some(slot) { length(slot.time) } else { 0 }
}
