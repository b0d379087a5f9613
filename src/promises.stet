// The words in which the rules of NOTES.md are claimed. None of this is built. Apart from
// `Instant.month`, it calls none of the code that it judges, so a slip there can't change a rule.
import time { YearMonth }
import ./billing { Line }
import ./change { Change }
import ./contract { Contract }
import ./request { Request, Revision }
import ./span { Span }
import ./station { Station }
import ./timeline { Contact, Id }

pub spec fn length(time: Span) -> Int { Int(time.end) - Int(time.start) }

// A valid request has just one contract for each customer.
pub spec fn contract_for(request: Request, customer: Id) -> Contract? {
  request.contracts.first_where(terms => terms.customer == customer)
}

pub spec fn booked_contacts(revision: Revision) -> [Contact] {
  revision.bookings.map(booking => Contact {
    id: booking.id,
    customer: revision.customer,
    antenna: booking.antenna,
    time: booking.time,
  })
}

// The schedule as it was before the revision.
pub spec fn old_contacts(request: Request) -> [Contact] {
  request.reservations + booked_contacts(request.revision)
}

// What a change says is on the schedule in place of its booked contact.
pub spec fn new_contact(change: Change) -> Contact? {
  match change.outcome {
    :unchanged | :too_late => change.booked
    :free_shift(slot) | :paid_move(slot) => Contact {
      ..change.booked,
      antenna: slot.antenna,
      time: slot.time,
    }
    :reassigned(move) => Contact { ..change.booked, antenna: move.antenna }
    :canceled(_) | :refused | :displaced(_) => none
  }
}

pub spec fn changes_of(lines: [Line]) -> [Change] { lines.map(line => line.change) }

// How many of these changes are to the contact, and how many leave it on the schedule.
pub spec fn times_changed(changes: [Change], contact: Contact) -> Int {
  changes.count(change => change.booked == contact)
}

pub spec fn times_placed(changes: [Change], contact: Contact) -> Int {
  changes.count(change => new_contact(change) == contact)
}

// The schedule is the old one, less each contact that was changed, plus what it was changed to.
pub spec fn explains_schedule(request: Request, changes: [Change], schedule: Station) -> Bool {
  every contact: Contact {
    schedule.count_of(contact)
      == old_contacts(request).count_of(contact)
        - times_changed(changes, contact)
        + times_placed(changes, contact)
  }
}

// Each booking has one change. Any other change is the only one to another customer's reservation.
pub spec fn changes_each_once(request: Request, changes: [Change]) -> Bool {
  every contact: Contact {
    if contact.customer == request.revision.customer {
      times_changed(changes, contact) == booked_contacts(request.revision).count_of(contact)
    } else {
      times_changed(changes, contact) <= request.reservations.count_of(contact)
    }
  }
}

// The schedule has what the change says it has, and nothing else with that id.
pub spec fn is_true_of(schedule: Station, change: Change) -> Bool {
  every contact: Contact {
    if contact.id == change.booked.id {
      (schedule.count_of(contact) > 0) == (new_contact(change) == contact)
    }
  }
}

pub spec fn is_within_tolerance(request: Request, change: Change) -> Bool {
  contract_for(request, request.revision.customer) is some(terms)
    and change.pass is some(pass)
    and (Int(pass.time.start) - Int(change.booked.time.start)).abs() <= terms.tolerance_seconds
    and (Int(pass.time.end) - Int(change.booked.time.end)).abs() <= terms.tolerance_seconds
}

pub spec fn is_taken_away(change: Change) -> Bool { change.outcome is :refused | :displaced(_) }

// The reviser outranks the contact's customer, and the contact isn't about to start.
pub spec fn must_give_way(request: Request, contact: Contact) -> Bool {
  contract_for(request, contact.customer) is some(holder)
    and contract_for(request, request.revision.customer) is some(reviser)
    and holder.priority < reviser.priority
    and Int(contact.time.start) > Int(request.revision.received_at) + holder.protection_seconds
}

// Only the reviser's bookings are charged for or refused, and never charged within tolerance.
pub spec fn is_fair(request: Request, change: Change) -> Bool {
  match change.outcome {
    :paid_move(_) | :canceled(_) => change.booked.customer == request.revision.customer
      and not is_within_tolerance(request, change)
    :unchanged | :too_late | :free_shift(_) | :refused =>
      change.booked.customer == request.revision.customer
    :reassigned(_) | :displaced(_) => must_give_way(request, change.booked)
  }
}

pub spec fn has_no_fee(line: Line) -> Bool {
  line.charges.change_fee == 0 and line.charges.cancellation_fee == 0
}

// A percentage of a contact's price, to the nearest cent.
pub spec fn cents(terms: Contract, time: Span, percent: Int) -> Int {
  (terms.rate_per_minute.units * length(time) * percent + 3000) / 6000
}

pub spec fn taken_from(change: Change) -> Int {
  if is_taken_away(change) { length(change.booked.time) } else { 0 }
}

pub spec fn seconds_taken(lines: [Line], customer: Id, month: YearMonth) -> Int {
  lines
    .filter(
      line => line.change.booked.customer == customer
        and line.change.booked.time.start.month() == month
    )
    .sum(line => taken_from(line.change))
}

pub spec fn waives_what_was_taken(line: Line) -> Bool {
  line.charges.waived_seconds == taken_from(line.change)
}

// What a line may cost under these terms, given its outcome.
pub spec fn is_billed_by(terms: Contract, line: Line) -> Bool {
  time = line.change.booked.time
  (has_no_fee(line) or line.change.outcome is :paid_move(_) | :canceled(_))
    and line.charges.cancellation_fee.units <= cents(terms, time, 100)
    and waives_what_was_taken(line)
    and (if is_taken_away(line.change) { line.charges.airtime == 0 })
    and (if line.change.outcome is :displaced(_) {
      line.charges.credit.units == cents(terms, time, terms.displacement_credit_percent)
    })
}
