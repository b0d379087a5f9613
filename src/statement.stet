// Each customer's progress toward its monthly minimum. A contact belongs to the UTC month in which
// it starts, and a fee, a credit or waived time to the month of the original booking.
import json { Json }
import time { YearMonth }
import ./billing { Line }
import ./contract { AmountTooLarge, Contract, Money }
import ./promises { seconds_taken, taken_from, waives_what_was_taken }
import ./request { EarlierTime, Request }
import ./station { Station }
import ./timeline { Contact, Id }

pub data Statement is Json {
  customer: Id,
  month: YearMonth,
  minimum_seconds: Int,
  scheduled_seconds: Int,
  paid_seconds: Int,    // paid for, but not on the schedule
  waived_seconds: Int,  // taken away by the station
  shortfall_seconds: Int,
  fees: Money,  // from this revision only, as are the credits
  credits: Money,
}

pub spec fn Statement.allows_for(self, lines: [Line]) -> Bool {
  @shortfall_seconds <= max(
    0,
    @minimum_seconds - @scheduled_seconds - @paid_seconds - seconds_taken(lines, @customer, @month),
  )
}

// Returns a statement for every customer, for each month that the revision touches or that has
// earlier time.
pub fn statements(request: Request, schedule: Station, lines: [Line]) -> List<Statement> {
  proved require every line in lines { waives_what_was_taken(line) }

  claim if succeeds {
    every row in result { row.allows_for(lines) }
  }

  months = months_to_report(request, lines)
  var all = List<Statement>()
  for terms in request.contracts {
    contacts = schedule.timelines.flat_map(
      timeline => timeline.contacts.filter(contact => contact.customer == terms.customer)
    )
    for month in months {
      all.push(Statement(terms, month, contacts, lines, request.earlier))
    }
  }

  all
}

fn Statement.new(
  terms: Contract,
  month: YearMonth,
  own_contacts: [Contact],
  lines: [Line],
  earlier: [EarlierTime],
) -> Statement {
  proved require every line in lines { waives_what_was_taken(line) }

  claim if succeeds { result.allows_for(lines) }

  customer = terms.customer
  own_lines = lines.filter(
    line => line.change.booked.customer == customer
      and line.change.booked.time.start.month() == month
  )
  own_earlier = earlier.filter(row => row.customer == customer and row.month == month)

  scheduled_seconds = own_contacts.sum(contact => if contact.time.start.month() == month {
    contact.time.seconds()
  } else {
    0
  })

  paid_seconds =
    own_earlier.sum(row => row.paid_seconds) + own_lines.sum(line => line.charges.paid_seconds)
  waived_seconds =
    own_earlier.sum(row => row.waived_seconds) + own_lines.sum(line => line.charges.waived_seconds)

  // Earlier time can only add to what these lines waive, which is just what was taken from them.
  prove own_earlier.sum(row => row.waived_seconds) >= 0
  proof sum_same(own_lines, line => line.charges.waived_seconds, line => taken_from(line.change))

  met_seconds = scheduled_seconds + paid_seconds + waived_seconds

  Statement {
    customer,
    month,
    minimum_seconds: terms.monthly_minimum_seconds,
    scheduled_seconds,
    paid_seconds,
    waived_seconds,
    shortfall_seconds: max(terms.monthly_minimum_seconds - met_seconds, 0),
    fees: total(own_lines.flat_map(line => [
      line.charges.change_fee,
      line.charges.cancellation_fee,
    ])),
    credits: total(own_lines.map(line => line.charges.credit)),
  }
}

// The month in which the revision arrived, and each that a line's contact was in or is in now. The
// statements become the next revision's `earlier`, so a month that's left out of them would lose
// its waived time.
fn months_to_report(request: Request, lines: [Line]) -> List<YearMonth> {
  var months = Set.of([request.revision.received_at.month()])
  for row in request.earlier { months.add(row.month) }
  for line in lines {
    months.add(line.change.booked.time.start.month())
    if line.change.slot() is some(slot) { months.add(slot.time.start.month()) }
  }

  months.keys().sorted()
}

fn total(amounts: [Money]) -> Money {
  var sum: Money = 0
  for amount in amounts { sum = sum.checked_add(amount) else fail AmountTooLarge {} }
  sum
}
