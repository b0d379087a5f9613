// Promises about statements, and progress toward monthly minimums.
import time { YearMonth }
import ../billing { Line }
import ../change { Change }
import ../contract { Contract }
import ../promises { contract_for, length, new_slot, old_contacts }
import ../request { EarlierTime, Request }
import ../statement { Statement }
import ../station { Station }
import ../timeline { Contact, Id, Timeline }
import ./money { taken_from }

pub spec fn belongs_to(contact: Contact, customer: Id, month: YearMonth) -> Bool {
  contact.customer == customer and contact.time.start.month() == month
}

pub spec fn lines_of(lines: [Line], customer: Id, month: YearMonth) -> [Line] {
  lines.filter(line => belongs_to(line.change.booked, customer, month))
}

pub spec fn earlier_of(earlier: [EarlierTime], customer: Id, month: YearMonth) -> [EarlierTime] {
  earlier.filter(row => row.customer == customer and row.month == month)
}

pub spec fn contacts_on(timelines: [Timeline]) -> [Contact] {
  timelines.flat_map(line => line.contacts)
}

// What a contact adds to a customer's month.
pub spec fn seconds_for(contact: Contact, customer: Id, month: YearMonth) -> Int {
  if belongs_to(contact, customer, month) { length(contact.time) } else { 0 }
}

pub spec fn seconds_in(contacts: [Contact], customer: Id, month: YearMonth) -> Int {
  contacts.sum(contact => seconds_for(contact, customer, month))
}

pub spec fn seconds_taken(lines: [Line], terms: Contract, month: YearMonth) -> Int {
  lines_of(lines, terms.customer, month).sum(line => taken_from(terms, line.change))
}

pub spec fn waives_what_was_taken(terms: Contract, line: Line) -> Bool {
  line.charges.waived_seconds == taken_from(terms, line.change)
}

// Each of this customer's lines waives just what was taken.
pub spec fn waives_all_that_was_taken(terms: Contract, lines: [Line]) -> Bool {
  every line in lines {
    if line.change.booked.customer == terms.customer { waives_what_was_taken(terms, line) }
  }
}

// Every figure on a statement, from the contract, the contacts, the lines and the earlier time.
pub spec fn has_right_totals(
  terms: Contract,
  contacts: [Contact],
  lines: [Line],
  earlier: [EarlierTime],
  row: Statement,
) -> Bool {
  own = lines_of(lines, row.customer, row.month)
  before = earlier_of(earlier, row.customer, row.month)
  row.minimum_seconds == terms.monthly_minimum_seconds
    and row.scheduled_seconds == seconds_in(contacts, row.customer, row.month)
    and row.paid_seconds
      == before.sum(time => time.paid_seconds) + own.sum(line => line.charges.paid_seconds)
    and row.waived_seconds
      == before.sum(time => time.waived_seconds) + seconds_taken(lines, terms, row.month)
    and row.shortfall_seconds
      == max(0, row.minimum_seconds - row.scheduled_seconds - row.paid_seconds - row.waived_seconds)
    and row.fees.units
      == own.sum(line => line.charges.change_fee.units + line.charges.cancellation_fee.units)
    and row.credits.units == own.sum(line => line.charges.credit.units)
}

pub spec fn adds_up(request: Request, schedule: Station, lines: [Line], row: Statement) -> Bool {
  contract_for(request, row.customer) is some(terms)
    and has_right_totals(terms, contacts_on(schedule.timelines), lines, request.earlier, row)
}

// The revision arrived in this month, it has earlier time, or a line's contact was or is in it.
pub spec fn is_due(request: Request, lines: [Line], month: YearMonth) -> Bool {
  request.revision.received_at.month() == month
    or (any row in request.earlier { row.month == month })
    or any line in lines {
      line.change.booked.time.start.month() == month
        or (new_slot(line.change) is some(slot) and slot.time.start.month() == month)
    }
}

pub spec fn has_statement(rows: [Statement], customer: Id, month: YearMonth) -> Bool {
  any row in rows { row.customer == customer and row.month == month }
}

pub spec fn leaves_none_out(request: Request, lines: [Line], rows: [Statement]) -> Bool {
  every terms in request.contracts {
    every month: YearMonth {
      if is_due(request, lines, month) { has_statement(rows, terms.customer, month) }
    }
  }
}

// How far short of its minimum a customer was before the revision. It's negative if it was past it.
pub spec fn old_shortfall(request: Request, terms: Contract, month: YearMonth) -> Int {
  earlier = earlier_of(request.earlier, terms.customer, month)
  terms.monthly_minimum_seconds
    - seconds_in(old_contacts(request), terms.customer, month)
    - earlier.sum(row => row.paid_seconds)
    - earlier.sum(row => row.waived_seconds)
}

// What a line takes off the schedule for a customer's month, less what it puts there.
pub spec fn seconds_lost(change: Change, customer: Id, month: YearMonth) -> Int {
  seconds_for(change.booked, customer, month)
    - if new_slot(change) is some(slot) {
      seconds_for(Contact { ..change.booked, time: slot.time }, customer, month)
    } else {
      0
    }
}

// The time that a customer gives up by its own move or cancellation, and doesn't pay for. Of a
// shortened booking, that's what isn't waived.
pub spec fn seconds_given_up(line: Line, customer: Id, month: YearMonth) -> Int {
  if line.change.outcome is not :free_shift(_) | :paid_move(_) | :canceled(_)
      and not (line.change.outcome is :shortened(part) and part.by is none) {
    return 0
  }

  seconds_lost(line.change, customer, month)
    - if belongs_to(line.change.booked, customer, month) {
      line.charges.paid_seconds + line.charges.waived_seconds
    } else {
      0
    }
}
