// Promises about which pass is paired with which booking, and how far it has shifted.
import ../change { Change }
import ../promises { contains, contract_for }
import ../request { Pass, Request }
import ../span { Instant, Span }
import ../timeline { Contact }

// Neither end of the time moved by more than the tolerance.
pub spec fn is_near(was: Span, now: Span, tolerance: Int) -> Bool {
  (Int(now.start) - Int(was.start)).abs() <= tolerance
    and (Int(now.end) - Int(was.end)).abs() <= tolerance
}

// The pass is near the booked time, or the booking's whole time.
pub spec fn is_near_booking(booked: Contact, pass: Span, tolerance: Int) -> Bool {
  is_near(booked.time, pass, tolerance)
    or (booked.whole_time is some(whole) and is_near(whole, pass, tolerance))
}

pub spec fn is_within_tolerance(request: Request, change: Change) -> Bool {
  contract_for(request, request.revision.customer) is some(terms)
    and change.pass is some(pass)
    and is_near_booking(change.booked, pass.time, terms.tolerance_seconds)
}

// The booking's paired pass is overhead for all of its booked time.
pub spec fn is_covered(change: Change) -> Bool {
  change.pass is some(pass) and contains(pass.time, change.booked.time)
}

// The booking has begun, so it can't move, and it has no part of this pass that's still to come.
pub spec fn is_out_of_reach(booked: Span, pass: Span, now: Instant) -> Bool {
  booked.start <= now < pass.start and booked.end <= pass.start
}

pub spec fn is_free_pair(booked: Contact, pass: Span, tolerance: Int, now: Instant) -> Bool {
  is_near_booking(booked, pass, tolerance) and not is_out_of_reach(booked.time, pass, now)
}

pub spec fn has_free_booking(request: Request, changes: [Change], pass: Pass) -> Bool {
  any change in changes { change.pass == pass and is_within_tolerance(request, change) }
}

// These two pairs have their passes the other way round. Two free shifts that do could trade
// passes and still be free, unless one of the bookings has a whole time.
pub spec fn are_tangled(a: Contact, a_pass: Span, b: Contact, b_pass: Span) -> Bool {
  (a.whole_time is not none or b.whole_time is not none)
    and ((a.time.start < b.time.start and a_pass.start > b_pass.start)
      or (a.time.start > b.time.start and a_pass.start < b_pass.start))
}

pub spec fn would_overtake(
  request: Request,
  changes: [Change],
  booked: Contact,
  pass: Pass,
) -> Bool {
  any change in changes {
    is_within_tolerance(request, change)
      and change.pass is some(other)
      and are_tangled(booked, pass.time, change.booked, other.time)
  }
}

// A booking only goes without a pass within its tolerance and its reach if each such pass is
// another's free shift, or is out of order with one.
pub spec fn misses_no_free_shift(request: Request, changes: [Change]) -> Bool {
  now = request.revision.received_at
  contract_for(request, request.revision.customer) is some(terms) and every change in changes {
    if change.booked.customer == request.revision.customer
        and not is_within_tolerance(request, change) {
      every pass in request.revision.passes {
        if is_free_pair(change.booked, pass.time, terms.tolerance_seconds, now) {
          has_free_booking(request, changes, pass)
            or would_overtake(request, changes, change.booked, pass)
        }
      }
    }
  }
}

// Each pass that a change names is the revision's, and comes after those of the changes before it.
pub spec fn names_passes_in_order(request: Request, changes: [Change]) -> Bool {
  every later, change in changes {
    if change.pass is some(pass) {
      request.revision.passes.has(pass) and every earlier in 0..later {
        if changes[earlier].pass is some(other) { other.time.end <= pass.time.start }
      }
    }
  }
}
