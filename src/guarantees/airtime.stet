// What a contact's time is billed at.
part of guarantees

// Rule 11. Whatever the station takes, all of a contact or a part, has no fee and is waived. The
// airtime is only for what's left, and a least billed length doesn't bring the rest back.
pub proof fn taken_time_is_never_billed(request: Request, line: Line) {
  claim if reconcile(request) returns result and result.lines.has(line) {
    contract_for(request, line.change.booked.customer) is some(terms)
      and if taken_from(terms, line.change) > 0 {
        taken = taken_from(terms, line.change)
        left = new_length(line.change)
        has_no_fee(line)
          and line.charges.waived_seconds == taken
          and if left == 0 {
            line.charges.airtime == 0
          } else {
            line.charges.airtime.units
              <= cents_for(terms, max(left, terms.least_billed_seconds - taken), 100)
          }
      }
  }

  no_second_is_billed_again(request, line)
}

// Rule 11. If a booking shifts within tolerance and leaves the schedule, the station took that
// time.
pub proof fn a_lost_shift_is_written_off(request: Request) {
  claim if reconcile(request) returns result {
    every line in result.lines {
      if is_within_tolerance(request, line.change)
          and not has_id(result.schedule, line.change.booked.id) {
        is_written_off(line)
      }
    }
  }

  each_line_is_true(request)
}

// Rule 11. A least billed length never bills for seconds that the line waives, or that its fee pays
// for.
pub proof fn no_second_is_billed_again(request: Request, line: Line) {
  spec own = line.charges.waived_seconds + line.charges.paid_seconds

  claim if reconcile(request) returns result and result.lines.has(line) {
    contract_for(request, line.change.booked.customer) is some(terms)
      and line.charges.airtime.units
        <= cents_for(terms, max(new_length(line.change), terms.least_billed_seconds - own), 100)
  }

  if reconcile(request) returns result
      and result.lines.has(line)
      and contract_for(request, line.change.booked.customer) is some(terms) {
    prove times_changed(changes_of(result.lines), line.change.booked) > 0
    prove old_contacts(request).has(line.change.booked)
    prove is_within_whole_time(line.change.booked)
    prove new_length(line.change) + extra_seconds(terms, line)
      <= max(new_length(line.change), terms.least_billed_seconds - own)
  }
}

// Rule 12. Whatever the least billed length, the same change has the same charges, but for its
// airtime.
pub proof fn a_least_length_only_adds_airtime(a: Request, b: Request, in_a: Line, in_b: Line) {
  require in_a.change == in_b.change, a.revision == b.revision

  claim if reconcile(a) returns first
      and reconcile(b) returns second
      and first.lines.has(in_a)
      and second.lines.has(in_b)
      and contract_for(a, in_a.change.booked.customer) is some(terms)
      and contract_for(b, in_b.change.booked.customer) is some(other)
      and Contract { ..terms, least_billed_seconds: other.least_billed_seconds } == other {
    Charges { ..in_a.charges, airtime: in_b.charges.airtime } == in_b.charges
  }
}

// Rule 12. A contact's airtime is at least the price of its real length, and at most the price of
// that or the least billed length. One that's off the schedule has none.
pub proof fn airtime_stays_in_bounds(request: Request, line: Line, contact: Contact) {
  require contact.id == line.change.booked.id

  claim if reconcile(request) returns result
      and result.lines.has(line)
      and result.schedule.count_of(contact) > 0 {
    contract_for(request, contact.customer) is some(terms)
      and cents(terms, contact.time, 100) <= line.charges.airtime.units
      and line.charges.airtime.units
        <= cents_for(terms, max(length(contact.time), terms.least_billed_seconds), 100)
  }

  claim if reconcile(request) returns result
      and result.lines.has(line)
      and not has_id(result.schedule, contact.id) {
    line.charges.airtime == 0
  }

  each_line_is_true(request)
  settled_seconds_are_carried(request, line, contact)
  if reconcile(request) returns result
      and result.lines.has(line)
      and result.schedule.count_of(contact) > 0 {
    prove settled(contact) >= 0
  }
}

// A line adds its paid and waived seconds to its contact's settled ones, and takes off any growth.
// The contact has those on the new schedule, and just those come off its least billed length.
pub proof fn settled_seconds_are_carried(request: Request, line: Line, contact: Contact) {
  require contact.id == line.change.booked.id

  claim if reconcile(request) returns result
      and result.lines.has(line)
      and result.schedule.count_of(contact) > 0 {
    settled(contact) == settled_after(line)
      and contract_for(request, contact.customer) is some(terms)
      and line.charges.airtime.units == cents_for(
        terms,
        max(length(contact.time), terms.least_billed_seconds - settled(contact)),
        100,
      )
  }

  each_line_is_true(request)
  if reconcile(request) returns result and result.lines.has(line) {
    prove old_contacts(request).has(line.change.booked)
    if contract_for(request, line.change.booked.customer) is some(terms) {
      settled_seconds_agree(request, terms, line)
    }
  }
}

// Rule 13. Under the same contract, a contact's airtime stays the same from one line to its next if
// it keeps its length, and only rises if it gets longer. Revisions that give it no line may come in
// between.
pub proof fn airtime_only_rises_with_length(a: Request, b: Request, in_a: Line, in_b: Line) {
  spec contact = in_b.change.booked

  require contact.id == in_a.change.booked.id
  require contract_for(a, contact.customer) == contract_for(b, contact.customer)

  claim if reconcile(a) returns first
      and reconcile(b) returns second
      and first.lines.has(in_a)
      and first.schedule.count_of(contact) > 0
      and second.lines.has(in_b) {
    (in_b.charges.airtime <= in_a.charges.airtime or new_length(in_b.change) > length(contact.time))
      and if new_length(in_b.change) == length(contact.time) {
        in_b.charges.airtime == in_a.charges.airtime
      }
  }

  settled_seconds_are_carried(a, in_a, contact)
}
