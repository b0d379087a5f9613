// What follows from counting each contact on the old schedule, in the changes and on the new one.
part of guarantees

proof fn listed_once(contacts: [Contact], contact: Contact) {
  require contacts.all_distinct(each => each.id)

  claim contacts.count_of(contact) <= 1
}

proof fn each_change_is_true(request: Request, changes: [Change], schedule: Station, index: Int) {
  require old_contacts(request).all_distinct(contact => contact.id)
  require explains_schedule(request, changes, schedule), changes_each_once(request, changes)
  require 0 <= index < changes.size

  claim is_true_of(request, schedule, changes[index])

  was = old_contacts(request)
  booked = changes[index].booked
  prove every change in changes { was.has(change.booked) }

  // Ids are unique, so no other change has this one's.
  listed_once(was, booked)
  prove every at, other in changes {
    if other.booked.id == booked.id { at == index }
  }

  prove every contact: Contact {
    if contact.id == booked.id { was.count_of(contact) == times_changed(changes, contact) }
  }
}

proof fn intact_or_taken(request: Request, changes: [Change], schedule: Station, contact: Contact) {
  require old_contacts(request).all_distinct(each => each.id)
  require explains_schedule(request, changes, schedule), changes_each_once(request, changes)
  require every change in changes { is_fair(request, change) }
  require request.reservations.has(contact)

  claim is_intact(schedule, contact) or any change in changes {
    change.booked == contact
      and change.outcome is :displaced(_) | :shortened(_)
      and blamed_by(change) is not none
  }

  listed_once(old_contacts(request), contact)
  if changes.find_where(change => change.booked == contact) is some(index) {
    each_change_is_true(request, changes, schedule, index)
  }
}

proof fn counts_by_timeline(timelines: [Timeline], contact: Contact) {
  claim contacts_on(timelines).count_of(contact)
    == timelines.sum(line => line.contacts.count_of(contact))
}

spec fn booked_in(changes: [Change]) -> [Contact] { changes.map(change => change.booked) }

spec fn placed_by(request: Request, changes: [Change]) -> [Contact] {
  last = changes.last() else return []
  others = placed_by(request, changes[..changes.size - 1])
  if new_contact(request, last) is some(contact) { others + [contact] } else { others }
}

proof fn counts_by_change(request: Request, changes: [Change], contact: Contact) {
  claim booked_in(changes).count_of(contact) == times_changed(changes, contact)
  claim placed_by(request, changes).count_of(contact) == times_placed(request, changes, contact)
}

proof fn seconds_by_change(request: Request, changes: [Change], customer: Id, month: YearMonth) {
  claim seconds_in(booked_in(changes), customer, month)
      - seconds_in(placed_by(request, changes), customer, month)
    == changes.sum(change => seconds_lost(change, customer, month))
}

proof fn seconds_are_conserved(
  request: Request,
  changes: [Change],
  schedule: Station,
  customer: Id,
  month: YearMonth,
) {
  require explains_schedule(request, changes, schedule)

  claim seconds_in(contacts_on(schedule.timelines), customer, month)
    == seconds_in(old_contacts(request), customer, month)
      - changes.sum(change => seconds_lost(change, customer, month))

  after = contacts_on(schedule.timelines) + booked_in(changes)
  before = old_contacts(request) + placed_by(request, changes)
  prove every contact: Contact { after.count_of(contact) == before.count_of(contact) } by {
    counts_by_timeline(schedule.timelines, contact)
    counts_by_change(request, changes, contact)
  }

  // The two lists have the same contacts, and so the same seconds.
  permutation_sum(after, before, contact => seconds_for(contact, customer, month))
  seconds_by_change(request, changes, customer, month)
}

// Each second that leaves the schedule is waived, paid for or given up.
spec fn is_explained(line: Line, terms: Contract, month: YearMonth) -> Bool {
  seconds_lost(line.change, terms.customer, month)
    == seconds_given_up(line, terms.customer, month)
      + if belongs_to(line.change.booked, terms.customer, month) {
        taken_from(terms, line.change) + line.charges.paid_seconds
      } else {
        0
      }
}

proof fn line_is_explained(request: Request, line: Line, terms: Contract, month: YearMonth) {
  require is_fair(request, line.change)
  require if line.change.booked.customer == terms.customer {
    is_billed_by(terms, request.revision.received_at, line)
  }

  claim is_explained(line, terms, month)

  // A shortened reservation stays in its month.
  if line.change.outcome is :shortened(part) {
    months_are_in_order(wanted_time(line.change).start, part.time.start)
  }
}

proof fn lost_seconds_are_explained(lines: [Line], terms: Contract, month: YearMonth) {
  require every line in lines { is_explained(line, terms, month) }

  claim changes_of(lines).sum(change => seconds_lost(change, terms.customer, month))
    == seconds_taken(lines, terms, month)
      + lines_of(lines, terms.customer, month).sum(line => line.charges.paid_seconds)
      + lines.sum(line => seconds_given_up(line, terms.customer, month))
}
