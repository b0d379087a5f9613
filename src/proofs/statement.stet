// The sums that a statement's code takes are the ones that its claims describe.
part of statement

spec fn own_contacts_on(timelines: [Timeline], customer: Id) -> [Contact] {
  timelines.flat_map(timeline => timeline.contacts.filter(contact => contact.customer == customer))
}

proof fn own_contacts_suffice(timelines: [Timeline], customer: Id, month: YearMonth) {
  claim seconds_in(own_contacts_on(timelines, customer), customer, month)
    == seconds_in(contacts_on(timelines), customer, month)

  if not timelines.is_empty() {
    own_contacts_suffice(timelines[..timelines.size - 1], customer, month)
  }
}

proof fn fees_add_up(lines: [Line]) {
  claim lines
      .flat_map(line => [line.charges.change_fee, line.charges.cancellation_fee])
      .sum(amount => amount.units)
    == lines.sum(line => line.charges.change_fee.units + line.charges.cancellation_fee.units)
}
