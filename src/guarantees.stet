// What a customer can count on. These follow from the claims of `reconcile`, but start from the
// request and the new schedule, so that a line that's missing or mislabeled can't satisfy them.
part of reconciliation

// Each contact is still on the schedule as it was, or has a line.
pub proof fn no_booking_vanishes(request: Request, contact: Contact) {
  require old_contacts(request).has(contact)

  claim if reconcile(request) returns result {
    result.schedule.count_of(contact) > 0
      or any line in result.lines { line.change.booked == contact }
  }

  if reconcile(request) returns result {
    prove result.schedule.count_of(contact) > 0
      or times_changed(changes_of(result.lines), contact) > 0
  }
}

// Each line tells just where its contact is now, if anywhere.
pub proof fn each_line_is_true(request: Request) {
  claim if reconcile(request) returns result {
    every line in result.lines { is_true_of(request, result.schedule, line.change) }
  }

  if reconcile(request) returns result {
    prove every index, line in result.lines {
      is_true_of(request, result.schedule, line.change)
    } by {
      each_change_is_true(request, changes_of(result.lines), result.schedule, index)
    }
  }
}

// A booking has no fee while a pass within its tolerance goes unpaired, or is charged for, unless
// a whole time has put that pass out of order with another free shift.
pub proof fn no_fee_while_a_free_pass_is_left(request: Request, line: Line, pass: Pass) {
  require request.revision.passes.has(pass)

  claim if reconcile(request) returns result
      and result.lines.has(line)
      and not has_no_fee(line)
      and contract_for(request, request.revision.customer) is some(terms)
      and is_near_booking(line.change.booked, pass.time, terms.tolerance_seconds)
      and not would_overtake(request, changes_of(result.lines), line.change.booked, pass) {
    not result.unpaired_passes.has(pass)
      and any other in result.lines { other.change.pass == pass and has_no_fee(other) }
  }

  if reconcile(request) returns result and result.lines.has(line) {
    prove changes_of(result.lines).has(line.change)

    // Only a booking that hasn't begun is charged, and no pass is out of its reach.
    prove has_no_fee(line) or not has_begun(request, line.change.booked.time)
  }
}

// Beyond tolerance, nothing that a customer sends costs less than canceling, but for rounding.
pub proof fn nothing_undercuts_canceling(request: Request, line: Line) {
  claim if reconcile(request) returns result
      and result.lines.has(line)
      and line.change.booked.customer == request.revision.customer
      and not is_within_tolerance(request, line.change) {
    contract_for(request, request.revision.customer) is some(terms)
      and total_cost(line) + 1
        >= cost_to_cancel(terms, request.revision.received_at, line.change.booked.time)
  }

  if contract_for(request, request.revision.customer) is some(terms)
      and new_slot(line.change) is some(slot) {
    booked = line.change.booked.time
    notice = Int(booked.start) - Int(request.revision.received_at)
    cut = max(length(booked) - length(slot.time), 0)
    parts_cost_no_less(
      terms,
      length(slot.time) + extra_seconds(terms, line),
      cut,
      length(booked),
      tier_percent(terms.cancellation, notice),
    )
  }
}

// A pass that's still to come is never used up by a booking that can't have any of it.
pub proof fn no_coming_pass_is_lost(request: Request, pass: Pass) {
  require request.revision.passes.has(pass), not has_begun(request, pass.time)

  claim if reconcile(request) returns result {
    result.unpaired_passes.has(pass) or any line in result.lines { answers_for(line.change, pass) }
  }
}

// A booking that its pass still covers loses no time, unless another revised pass has taken its
// place.
pub proof fn a_covered_booking_keeps_its_time(request: Request) {
  claim if reconcile(request) returns result {
    every line in result.lines {
      if is_covered(line.change) {
        has_all_its_time(result.schedule, line.change.booked)
          or is_crowded_out(request.antennas, changes_of(result.lines), line.change.booked)
      }
    }
  }

  each_line_is_true(request)
}

// Whatever the station takes, all of a contact or a part, has no fee and is waived. The airtime is
// only for what's left, and a least billed length doesn't bring the rest back.
pub proof fn taken_time_is_never_billed(request: Request, line: Line) {
  claim if reconcile(request) returns result and result.lines.has(line) {
    contract_for(request, line.change.booked.customer) is some(terms)
      and if taken_from(terms, line.change) > 0 {
        taken = taken_from(terms, line.change)
        left = new_length(line.change)
        has_no_fee(line)
          and line.charges.waived_seconds == taken
          and if left == 0 {
            line.charges.airtime == 0
          } else {
            line.charges.airtime.units
              <= cents_for(terms, max(left, terms.least_billed_seconds - taken), 100)
          }
      }
  }

  no_second_is_billed_again(request, line)
}

// If a booking shifts within tolerance and leaves the schedule, the station took that time.
pub proof fn a_lost_shift_is_written_off(request: Request) {
  claim if reconcile(request) returns result {
    every line in result.lines {
      if is_within_tolerance(request, line.change)
          and not has_id(result.schedule, line.change.booked.id) {
        is_written_off(line)
      }
    }
  }

  each_line_is_true(request)
}

// A reservation only loses time to a higher priority, and what it loses is written off and
// credited.
pub proof fn a_lost_reservation_is_made_good(request: Request, contact: Contact) {
  require request.reservations.has(contact)

  claim if reconcile(request) returns result and not is_intact(result.schedule, contact) {
    must_give_way(request, contact)
      and contract_for(request, contact.customer) is some(terms)
      and any line in result.lines { line.change.booked == contact and is_made_good(terms, line) }
  }

  if reconcile(request) returns result {
    intact_or_taken(request, changes_of(result.lines), result.schedule, contact)

    // So what the station has taken in all includes what this line waives.
    prove is_within_whole_time(contact) and every line in result.lines {
      if line.change.booked == contact
          and line.change.outcome is :displaced(_) | :shortened(_)
          and blamed_by(line.change) is not none {
        contract_for(request, contact.customer) is some(terms) and is_made_good(terms, line)
      }
    }
  }
}

// A shortfall only changes by what the customer's own moves and cancellations give up.
pub proof fn taken_time_never_counts(request: Request, row: Statement) {
  claim if reconcile(request) returns result and result.statements.has(row) {
    contract_for(request, row.customer) is some(terms)
      and row.shortfall_seconds == max(
        0,
        old_shortfall(request, terms, row.month)
          + result.lines.sum(line => seconds_given_up(line, row.customer, row.month)),
      )
  }

  if reconcile(request) returns result
      and result.statements.has(row)
      and contract_for(request, row.customer) is some(terms) {
    seconds_are_conserved(
      request,
      changes_of(result.lines),
      result.schedule,
      row.customer,
      row.month,
    )
    prove every line in result.lines { is_explained(line, terms, row.month) } by {
      line_is_explained(request, line, terms, row.month)
    }

    lost_seconds_are_explained(result.lines, terms, row.month)
  }
}

// So another customer's revision leaves it just as it was.
pub proof fn a_bystander_keeps_its_progress(request: Request, row: Statement) {
  require row.customer != request.revision.customer

  claim if reconcile(request) returns result and result.statements.has(row) {
    contract_for(request, row.customer) is some(terms)
      and row.shortfall_seconds == max(0, old_shortfall(request, terms, row.month))
  }

  taken_time_never_counts(request, row)
  if reconcile(request) returns result {
    prove every line in result.lines { seconds_given_up(line, row.customer, row.month) == 0 }
  }
}

// A shortened contact is on the schedule for a part of its pass or its reserved time that its
// contract allows, and nobody gave way to it.
pub proof fn a_shortened_contact_stays_in_bounds(request: Request, line: Line, contact: Contact) {
  require line.change.outcome is :shortened(_), contact.id == line.change.booked.id

  claim if reconcile(request) returns result
      and result.lines.has(line)
      and result.schedule.count_of(contact) > 0 {
    contains(wanted_time(line.change), contact.time)
      and contract_for(request, contact.customer) is some(terms)
      and terms.shortest_contact_seconds is some(shortest)
      and length(contact.time) >= shortest
  }

  claim if reconcile(request) returns result and result.lines.has(line) {
    every other in result.lines { blamed_by(other.change) != contact.id }
  }

  each_line_is_true(request)
}

// The station's own cut is never charged for as a shift.
pub proof fn the_whole_pass_is_still_free(request: Request, line: Line) {
  claim if reconcile(request) returns result
      and result.lines.has(line)
      and contract_for(request, line.change.booked.customer) is some(terms)
      and line.change.booked.whole_time is some(whole)
      and line.change.pass is some(pass)
      and is_near(whole, pass.time, terms.tolerance_seconds) {
    has_no_fee(line)
  }
}

// Within tolerance, being shortened adds no more to any month's shortfall than the whole move
// would.
pub proof fn a_cut_adds_to_no_shortfall(request: Request, line: Line, month: YearMonth) {
  require line.change.outcome is :shortened(_), is_within_tolerance(request, line.change)

  claim if reconcile(request) returns result and result.lines.has(line) {
    booked = line.change.booked
    whole = Contact { ..booked, time: wanted_time(line.change) }
    seconds_given_up(line, booked.customer, month) <= max(
      seconds_for(booked, booked.customer, month) - seconds_for(whole, booked.customer, month),
      0,
    )
  }

  if line.change.outcome is :shortened(part) and wanted_time(line.change).start <= part.time.start {
    months_are_in_order(wanted_time(line.change).start, part.time.start)
  }
}

// A contact's airtime is at least the price of its real length, and at most the price of that or
// the least billed length. One that's off the schedule has none.
pub proof fn airtime_stays_in_bounds(request: Request, line: Line, contact: Contact) {
  require contact.id == line.change.booked.id

  claim if reconcile(request) returns result
      and result.lines.has(line)
      and result.schedule.count_of(contact) > 0 {
    contract_for(request, contact.customer) is some(terms)
      and cents(terms, contact.time, 100) <= line.charges.airtime.units
      and line.charges.airtime.units
        <= cents_for(terms, max(length(contact.time), terms.least_billed_seconds), 100)
  }

  claim if reconcile(request) returns result
      and result.lines.has(line)
      and not has_id(result.schedule, contact.id) {
    line.charges.airtime == 0
  }

  each_line_is_true(request)
  settled_seconds_are_carried(request, line, contact)
  if reconcile(request) returns result
      and result.lines.has(line)
      and result.schedule.count_of(contact) > 0 {
    prove settled(contact) >= 0
  }
}

// A line adds its paid and waived seconds to its contact's settled ones, and takes off any growth.
// The contact has those on the new schedule, and just those come off its least billed length.
pub proof fn settled_seconds_are_carried(request: Request, line: Line, contact: Contact) {
  require contact.id == line.change.booked.id

  claim if reconcile(request) returns result
      and result.lines.has(line)
      and result.schedule.count_of(contact) > 0 {
    settled(contact) == settled_after(line)
      and contract_for(request, contact.customer) is some(terms)
      and line.charges.airtime.units == cents_for(
        terms,
        max(length(contact.time), terms.least_billed_seconds - settled(contact)),
        100,
      )
  }

  each_line_is_true(request)
  if reconcile(request) returns result and result.lines.has(line) {
    prove times_changed(changes_of(result.lines), line.change.booked) > 0
    prove old_contacts(request).has(line.change.booked)
    prove is_within_whole_time(line.change.booked)
    if contract_for(request, line.change.booked.customer) is some(terms) {
      settled_seconds_agree(request, terms, line)
    }
  }
}

// A least billed length never bills for seconds that the line waives, or that its fee pays for.
pub proof fn no_second_is_billed_again(request: Request, line: Line) {
  spec own = line.charges.waived_seconds + line.charges.paid_seconds

  claim if reconcile(request) returns result and result.lines.has(line) {
    contract_for(request, line.change.booked.customer) is some(terms)
      and line.charges.airtime.units
        <= cents_for(terms, max(new_length(line.change), terms.least_billed_seconds - own), 100)
  }

  if reconcile(request) returns result
      and result.lines.has(line)
      and contract_for(request, line.change.booked.customer) is some(terms) {
    prove times_changed(changes_of(result.lines), line.change.booked) > 0
    prove old_contacts(request).has(line.change.booked)
    prove is_within_whole_time(line.change.booked)
    prove new_length(line.change) + extra_seconds(terms, line)
      <= max(new_length(line.change), terms.least_billed_seconds - own)
  }
}

// Whatever the least billed length, the same change has the same charges, but for its airtime.
pub proof fn a_least_length_only_adds_airtime(a: Request, b: Request, in_a: Line, in_b: Line) {
  require in_a.change == in_b.change, a.revision == b.revision

  claim if reconcile(a) returns first
      and reconcile(b) returns second
      and first.lines.has(in_a)
      and second.lines.has(in_b)
      and contract_for(a, in_a.change.booked.customer) is some(terms)
      and contract_for(b, in_b.change.booked.customer) is some(other)
      and Contract { ..terms, least_billed_seconds: other.least_billed_seconds } == other {
    Charges { ..in_a.charges, airtime: in_b.charges.airtime } == in_b.charges
  }
}

// Under the same contract, a contact's airtime stays the same from one line to its next if it keeps
// its length, and only rises if it gets longer. Revisions that give it no line may come in between.
pub proof fn airtime_only_rises_with_length(a: Request, b: Request, in_a: Line, in_b: Line) {
  spec contact = in_b.change.booked

  require contact.id == in_a.change.booked.id
  require contract_for(a, contact.customer) == contract_for(b, contact.customer)

  claim if reconcile(a) returns first
      and reconcile(b) returns second
      and first.lines.has(in_a)
      and first.schedule.count_of(contact) > 0
      and second.lines.has(in_b) {
    (in_b.charges.airtime <= in_a.charges.airtime or new_length(in_b.change) > length(contact.time))
      and if new_length(in_b.change) == length(contact.time) {
        in_b.charges.airtime == in_a.charges.airtime
      }
  }

  settled_seconds_are_carried(a, in_a, contact)
}

// A booking that's kept or shortened for a pass within tolerance has no fee if its next paired pass
// is within tolerance of that one. It may have given way to other customers in between, which
// leaves its whole time as it was.
pub proof fn the_next_shift_is_still_free(
  a: Request,
  b: Request,
  in_a: Line,
  in_b: Line,
  contact: Contact,
) {
  require in_a.change.outcome is :kept | :shortened(_), is_within_tolerance(a, in_a.change)
  require contact.id == in_a.change.booked.id, in_b.change.booked.whole_time == contact.whole_time

  claim if reconcile(a) returns first
      and reconcile(b) returns second
      and first.lines.has(in_a)
      and first.schedule.count_of(contact) > 0
      and second.lines.has(in_b)
      and contract_for(b, in_b.change.booked.customer) is some(terms)
      and in_a.change.pass is some(last)
      and in_b.change.pass is some(next)
      and is_near(last.time, next.time, terms.tolerance_seconds) {
    has_no_fee(in_b)
  }

  each_line_is_true(a)
  if reconcile(a) returns first and first.lines.has(in_a) and first.schedule.count_of(contact) > 0 {
    prove is_true_of(a, first.schedule, in_a.change)
    prove contact.whole_time == in_a.change.pass?.time
  }

  the_whole_pass_is_still_free(b, in_b)
}
