// Who has which antenna, and when.
part of guarantees

// Rule 1. No other contact is in a contact's way, by the turnarounds that the request gives.
pub proof fn no_contacts_overlap(request: Request, contact: Contact, other: Contact) {
  require obstructs(request.antennas, other, contact.antenna, contact.time)

  claim if reconcile(request) returns result
      and result.schedule.count_of(contact) > 0
      and result.schedule.count_of(other) > 0 {
    other == contact
  }
}

// Rule 2. Each contact is still on the schedule as it was, or has a line.
pub proof fn no_booking_vanishes(request: Request, contact: Contact) {
  require old_contacts(request).has(contact)

  claim if reconcile(request) returns result {
    result.schedule.count_of(contact) > 0
      or any line in result.lines { line.change.booked == contact }
  }

  if reconcile(request) returns result {
    prove result.schedule.count_of(contact) > 0
      or times_changed(changes_of(result.lines), contact) > 0
  }
}

// Rule 2. Each line tells just where its contact is now, if anywhere.
pub proof fn each_line_is_true(request: Request) {
  claim if reconcile(request) returns result {
    every line in result.lines { is_true_of(request, result.schedule, line.change) }
  }

  if reconcile(request) returns result {
    prove every index, line in result.lines {
      is_true_of(request, result.schedule, line.change)
    } by {
      each_change_is_true(request, changes_of(result.lines), result.schedule, index)
    }
  }
}

// A pass that's still to come is never used up by a booking that can't have any of it.
pub proof fn no_coming_pass_is_lost(request: Request, pass: Pass) {
  require request.revision.passes.has(pass), not has_begun(request, pass.time)

  claim if reconcile(request) returns result {
    result.unpaired_passes.has(pass) or any line in result.lines { answers_for(line.change, pass) }
  }
}

// Rule 3. A booking that its pass still covers loses no time, unless another revised pass has taken
// its place.
pub proof fn a_covered_booking_keeps_its_time(request: Request) {
  claim if reconcile(request) returns result {
    every line in result.lines {
      if is_covered(line.change) {
        has_all_its_time(result.schedule, line.change.booked)
          or is_crowded_out(request.antennas, changes_of(result.lines), line.change.booked)
      }
    }
  }

  each_line_is_true(request)
}

// Rule 4. Another customer only gives way to a higher priority, and a displacement earns the credit
// in its own contract.
pub proof fn only_a_lower_priority_gives_way(request: Request) {
  claim if reconcile(request) returns result {
    every line in result.lines {
      if line.change.booked.customer != request.revision.customer {
        must_give_way(request, line.change.booked)
      }
    }
  }

  claim if reconcile(request) returns result {
    every line in result.lines {
      if line.change.outcome is :displaced(_) {
        contract_for(request, line.change.booked.customer) is some(terms)
          and line.charges.credit.units
            == cents(terms, line.change.booked.time, terms.displacement_credit_percent)
      }
    }
  }
}

// Rule 4. A reservation only loses time to a higher priority, and what it loses is written off and
// credited.
pub proof fn a_lost_reservation_is_made_good(request: Request, contact: Contact) {
  require request.reservations.has(contact)

  claim if reconcile(request) returns result and not is_intact(result.schedule, contact) {
    must_give_way(request, contact)
      and contract_for(request, contact.customer) is some(terms)
      and any line in result.lines { line.change.booked == contact and is_made_good(terms, line) }
  }

  if reconcile(request) returns result {
    intact_or_taken(request, changes_of(result.lines), result.schedule, contact)

    // So what the station has taken in all includes what this line waives.
    prove is_within_whole_time(contact) and every line in result.lines {
      if line.change.booked == contact
          and line.change.outcome is :displaced(_) | :shortened(_)
          and blamed_by(line.change) is not none {
        contract_for(request, contact.customer) is some(terms) and is_made_good(terms, line)
      }
    }
  }
}

// Rule 5. A shortened contact is on the schedule for a part of its pass or its reserved time that
// its contract allows, and nobody gave way to it.
pub proof fn a_shortened_contact_stays_in_bounds(request: Request, line: Line, contact: Contact) {
  require line.change.outcome is :shortened(_), contact.id == line.change.booked.id

  claim if reconcile(request) returns result
      and result.lines.has(line)
      and result.schedule.count_of(contact) > 0 {
    contains(wanted_time(line.change), contact.time)
      and contract_for(request, contact.customer) is some(terms)
      and terms.shortest_contact_seconds is some(shortest)
      and length(contact.time) >= shortest
  }

  claim if reconcile(request) returns result and result.lines.has(line) {
    every other in result.lines { blamed_by(other.change) != contact.id }
  }

  each_line_is_true(request)
}

// Rule 6. If a contact is lost for lack of room, each time that it could have been shortened to is
// taken, on each antenna that it may use.
pub proof fn no_usable_stretch_is_left(request: Request, line: Line, antenna: Id, time: Span) {
  require is_lost_for_room(line.change)
  require may_use(request, line.change.booked, antenna), may_shorten_to(request, line.change, time)

  claim if reconcile(request) returns result and result.lines.has(line) {
    is_busy(request.antennas, result.schedule, antenna, time)
  }
}
