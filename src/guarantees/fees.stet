// When a change is free, and what it costs if it isn't.
part of guarantees

// Rule 7. A shift within tolerance has no fee, whether or not it finds room. Nor does a bystander
// pay one.
pub proof fn a_shift_within_tolerance_is_free(request: Request) {
  claim if reconcile(request) returns result {
    every line in result.lines {
      if is_within_tolerance(request, line.change)
          or line.change.booked.customer != request.revision.customer {
        has_no_fee(line)
      }
    }
  }
}

// Rule 7. The station's own cut is never charged for as a shift.
pub proof fn the_whole_pass_is_still_free(request: Request, line: Line) {
  claim if reconcile(request) returns result
      and result.lines.has(line)
      and contract_for(request, line.change.booked.customer) is some(terms)
      and line.change.booked.whole_time is some(whole)
      and line.change.pass is some(pass)
      and is_near(whole, pass.time, terms.tolerance_seconds) {
    has_no_fee(line)
  }
}

// Rule 7. A booking that's kept or shortened for a pass within tolerance has no fee if its next
// paired pass is within tolerance of that one. It may have given way to other customers in between,
// which leaves its whole time as it was.
pub proof fn the_next_shift_is_still_free(
  a: Request,
  b: Request,
  in_a: Line,
  in_b: Line,
  contact: Contact,
) {
  require in_a.change.outcome is :kept | :shortened(_), is_within_tolerance(a, in_a.change)
  require contact.id == in_a.change.booked.id, in_b.change.booked.whole_time == contact.whole_time

  claim if reconcile(a) returns first
      and reconcile(b) returns second
      and first.lines.has(in_a)
      and first.schedule.count_of(contact) > 0
      and second.lines.has(in_b)
      and contract_for(b, in_b.change.booked.customer) is some(terms)
      and in_a.change.pass is some(last)
      and in_b.change.pass is some(next)
      and is_near(last.time, next.time, terms.tolerance_seconds) {
    has_no_fee(in_b)
  }

  each_line_is_true(a)
  if reconcile(a) returns first and first.lines.has(in_a) and first.schedule.count_of(contact) > 0 {
    prove is_true_of(a, first.schedule, in_a.change)
    prove contact.whole_time == in_a.change.pass?.time
  }

  the_whole_pass_is_still_free(b, in_b)
}

// A booking has no fee while a pass within its tolerance goes unpaired, or is charged for, unless
// a whole time has put that pass out of order with another free shift.
pub proof fn no_fee_while_a_free_pass_is_left(request: Request, line: Line, pass: Pass) {
  require request.revision.passes.has(pass)

  claim if reconcile(request) returns result
      and result.lines.has(line)
      and not has_no_fee(line)
      and contract_for(request, request.revision.customer) is some(terms)
      and is_near_booking(line.change.booked, pass.time, terms.tolerance_seconds)
      and not would_overtake(request, changes_of(result.lines), line.change.booked, pass) {
    not result.unpaired_passes.has(pass)
      and any other in result.lines { other.change.pass == pass and has_no_fee(other) }
  }

  a_shift_within_tolerance_is_free(request)
  if reconcile(request) returns result and result.lines.has(line) {
    prove changes_of(result.lines).has(line.change)

    // Only a booking that hasn't begun is charged, and no pass is out of its reach.
    prove has_no_fee(line) or not has_begun(request, line.change.booked.time)
  }
}

// Rule 8. By a customer's own contract, a cancellation fee is never more than the booking's price.
pub proof fn canceling_costs_no_more_than_the_booking(request: Request) {
  claim if reconcile(request) returns result {
    every line in result.lines {
      contract_for(request, line.change.booked.customer) is some(terms)
        and line.charges.cancellation_fee.units <= cents(terms, line.change.booked.time, 100)
    }
  }
}

// Rule 9. Beyond tolerance, nothing that a customer sends costs less than canceling, but for
// rounding.
pub proof fn nothing_undercuts_canceling(request: Request, line: Line) {
  claim if reconcile(request) returns result
      and result.lines.has(line)
      and line.change.booked.customer == request.revision.customer
      and not is_within_tolerance(request, line.change) {
    contract_for(request, request.revision.customer) is some(terms)
      and total_cost(line) + 1
        >= cost_to_cancel(terms, request.revision.received_at, line.change.booked.time)
  }

  if contract_for(request, request.revision.customer) is some(terms)
      and new_slot(line.change) is some(slot) {
    booked = line.change.booked.time
    notice = Int(booked.start) - Int(request.revision.received_at)
    cut = max(length(booked) - length(slot.time), 0)
    parts_cost_no_less(
      terms,
      length(slot.time) + extra_seconds(terms, line),
      cut,
      length(booked),
      tier_percent(terms.cancellation, notice),
    )
  }
}

// Rule 10. A paid move has a change fee or pays to cancel its cut time, but not both.
pub proof fn no_line_has_both_fees(request: Request) {
  claim if reconcile(request) returns result {
    every line in result.lines {
      line.charges.change_fee == 0 or line.charges.cancellation_fee == 0
    }
  }
}
