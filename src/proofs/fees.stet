// Why giving up a booking in two parts saves no more than a cent, and why the schedule's settled
// seconds agree with the lines.
part of guarantees

// Time that's used costs its whole price, which is at least what canceling it would.
proof fn parts_cost_no_less(terms: Contract, used: Int, cut: Int, booked: Int, percent: Int) {
  require used >= 0, cut >= 0, used + cut >= booked >= 0, 0 <= percent <= 100

  claim cents_for(terms, used, 100) + cents_for(terms, cut, percent) + 1
    >= cents_for(terms, booked, percent)
}

// A contact is placed before its line is billed, with the same settled seconds as the line.
proof fn settled_seconds_agree(request: Request, terms: Contract, line: Line) {
  require contract_for(request, line.change.booked.customer) == terms
  require is_fair(request, line.change), is_within_whole_time(line.change.booked)
  require is_billed_by(terms, request.revision.received_at, line), settled_seconds_fit(line)

  claim if new_contact(request, line.change) is some(contact) {
    settled(contact) == settled_after(line)
  }

  if new_contact(request, line.change) is some(contact) {
    unfold settled_seconds_field(
      request, line.change.booked, line.change.pass, contact.time, contact.whole_time,
    )
  }
}
