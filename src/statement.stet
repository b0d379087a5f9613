// Each customer's progress toward its monthly minimum. A contact belongs to the UTC month in which
// it starts, and a fee, a credit or waived time to the month of the original booking.
part proofs/statement

import json { Json }
import time { YearMonth }
import ./billing { Line }
import ./contract { AmountTooLarge, Contract, Money }
import ./promises { contract_for }
import ./promises/minimums {
  adds_up, contacts_on, has_right_totals, has_statement, is_due, leaves_none_out, lines_of,
  seconds_in, waives_all_that_was_taken,
}
import ./promises/money { taken_from }
import ./request { EarlierTime, Request }
import ./station { Station }
import ./timeline { Contact, Id, Timeline }

pub data Statement is Json {
  customer: Id,
  month: YearMonth,
  minimum_seconds: Int,
  scheduled_seconds: Int,
  paid_seconds: Int,    // paid for, but not on the schedule
  waived_seconds: Int,  // taken away by the station
  shortfall_seconds: Int,
  fees: Money,  // from this revision only, as are the credits
  credits: Money,
}

// Returns a statement for every customer, for each month that the revision touches or that has
// earlier time.
pub fn statements(request: Request, schedule: Station, lines: [Line]) -> List<Statement> {
  proved require every terms in request.contracts { waives_all_that_was_taken(terms, lines) }
  proved require request.contracts.all_distinct(terms => terms.customer)

  claim if succeeds {
    every row in result { adds_up(request, schedule, lines, row) }
  }

  claim if succeeds { leaves_none_out(request, lines, result) }

  months = months_to_report(request, lines)
  var all = List<Statement>()
  for terms in request.contracts {
    all += statements_for(request, schedule, lines, terms, months)
  }

  all
}

fn statements_for(
  request: Request,
  schedule: Station,
  lines: [Line],
  terms: Contract,
  months: [YearMonth],
) -> List<Statement> {
  proved require waives_all_that_was_taken(terms, lines)
  proved require contract_for(request, terms.customer) == terms

  claim if succeeds {
    every row in result { adds_up(request, schedule, lines, row) }
  }

  claim if succeeds {
    every month in months { has_statement(result, terms.customer, month) }
  }

  contacts = schedule.timelines.flat_map(
    timeline => timeline.contacts.filter(contact => contact.customer == terms.customer)
  )
  var rows = List<Statement>()
  for month in months {
    proof own_contacts_suffice(schedule.timelines, terms.customer, month)
    rows.push(Statement(terms, month, contacts, lines, request.earlier))
  }

  rows
}

fn Statement.new(
  terms: Contract,
  month: YearMonth,
  own_contacts: [Contact],
  lines: [Line],
  earlier: [EarlierTime],
) -> Statement {
  proved require waives_all_that_was_taken(terms, lines)
  proved require every contact in own_contacts { contact.customer == terms.customer }

  claim if succeeds {
    result.customer == terms.customer
      and result.month == month
      and has_right_totals(terms, own_contacts, lines, earlier, result)
  }

  customer = terms.customer
  own_lines = lines.filter(
    line => line.change.booked.customer == customer
      and line.change.booked.time.start.month() == month
  )
  own_earlier = earlier.filter(row => row.customer == customer and row.month == month)

  scheduled_seconds = own_contacts.sum(contact => if contact.time.start.month() == month {
    contact.time.seconds()
  } else {
    0
  })

  paid_seconds =
    own_earlier.sum(row => row.paid_seconds) + own_lines.sum(line => line.charges.paid_seconds)
  waived_seconds =
    own_earlier.sum(row => row.waived_seconds) + own_lines.sum(line => line.charges.waived_seconds)

  // What these lines waive is just what was taken from them.
  proof sum_same(
    own_lines,
    line => line.charges.waived_seconds,
    line => taken_from(terms, line.change),
  )

  prove own_lines == lines_of(lines, customer, month)
  prove scheduled_seconds == seconds_in(own_contacts, customer, month)
  proof fees_add_up(own_lines)

  met_seconds = scheduled_seconds + paid_seconds + waived_seconds

  Statement {
    customer,
    month,
    minimum_seconds: terms.monthly_minimum_seconds,
    scheduled_seconds,
    paid_seconds,
    waived_seconds,
    shortfall_seconds: max(terms.monthly_minimum_seconds - met_seconds, 0),
    fees: total(own_lines.flat_map(line => [
      line.charges.change_fee,
      line.charges.cancellation_fee,
    ])),
    credits: total(own_lines.map(line => line.charges.credit)),
  }
}

// The month in which the revision arrived, and each that a line's contact was in or is in now. The
// statements become the next revision's `earlier`, so a month that's left out of them would lose
// its waived time.
fn months_to_report(request: Request, lines: [Line]) -> List<YearMonth> {
  claim every month: YearMonth {
    if is_due(request, lines, month) { result.has(month) }
  }

  var months = Set.of([request.revision.received_at.month()])
  for row in request.earlier { months.add(row.month) }
  for at, line in lines {
    invariant every month: YearMonth {
      if is_due(request, lines[..at], month) { months.has(month) }
    }

    months.add(line.change.booked.time.start.month())
    if line.change.slot() is some(slot) { months.add(slot.time.start.month()) }
  }

  months.keys().sorted()
}

fn total(amounts: [Money]) -> Money {
  claim if succeeds { result.units == amounts.sum(amount => amount.units) }

  var sum: Money = 0
  for amount in amounts { sum = sum.checked_add(amount) else fail AmountTooLarge {} }
  sum
}
