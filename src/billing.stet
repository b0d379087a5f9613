// What each change costs or earns the customer whose contact it was.
import json { Json }
import ./change { Change }
import ./contract { Contract, Money }
import ./problem { Problem }
import ./promises {
  cents, figure_fits, is_billed_by, is_charged_by, cents_for, pays_for_cut, tier_percent,
  new_figure, new_length, settled_with,
}
import ./request { Request }
import ./span { Instant, Seconds, Span, seconds_between }
import ./timeline { Contact, SettledSeconds }

pub data Charges {
  airtime: Money = 0,  // the contact's whole price now, which replaces its old one
  change_fee: Money = 0,
  cancellation_fee: Money = 0,
  credit: Money = 0,
  paid_seconds: Seconds = 0,    // the share of canceled or cut time that its fee pays for
  waived_seconds: Seconds = 0,  // time that the station took, which comes off the minimum
}

pub data Line is Json { change: Change, charges: Charges }

pub fn bill(take change: Change, terms: Contract, now: Instant) -> Line {
  claim if succeeds {
    result.change == old change and is_billed_by(terms, now, result) and figure_fits(result)
  }

  claim if succeeds {
    result.charges.cancellation_fee.units <= cents(terms, result.change.booked.time, 100)
  }

  claim if succeeds {
    result.charges.change_fee == 0 or result.charges.cancellation_fee == 0
  }

  seconds = change.booked.time.seconds()
  notice = seconds_between(now, change.booked.time.start)
  var charges = match change.outcome {
    :unchanged | :too_late | :kept | :reassigned(_) | :free_shift(_) => Charges {}
    :paid_move(slot) => move_charges(terms, seconds - slot.time.seconds(), notice)
    :canceled(_) => cancellation_charges(terms, seconds, notice)
    :refused => Charges { waived_seconds: seconds }
    :displaced(_) => displacement_charges(terms, seconds)
    :shortened(part) => new_time_charges(terms, change, part.time.seconds(), notice)
  }

  // Every amount is right by now, but for the airtime.
  prove is_charged_by(terms, now, change, charges)
  if change.slot() is some(slot) {
    // The least length mustn't bill for seconds that a fee has paid for, or that the station took.
    least = terms.least_billed_seconds - settle(change.booked, slot.time, charges)
    prove slot.time.seconds() == new_length(change)
    charges.airtime = terms.price(max(slot.time.seconds(), least))
  }

  Line { change, charges }
}

// Returns the contact for the new schedule, if the change gives it this time: all or a part of its
// pass or its reserved time.
pub fn retimed(request: Request, change: Change, time: Span, whole_time: Span?) -> Contact {
  claim if succeeds {
    result == Contact {
      ..change.booked,
      time,
      whole_time,
      settled_seconds: new_figure(request, change.booked, change.pass, time, whole_time),
    }
  }

  terms = request.contract_of(change.booked.customer)
  notice = seconds_between(request.revision.received_at, change.booked.time.start)
  settled = settle(change.booked, time, new_time_charges(terms, change, time.seconds(), notice))
  var contact = Contact { ..change.booked, time, whole_time, settled_seconds: none }
  if contact.settled() != settled { contact.settled_seconds = settled }
  contact
}

// Returns a contact's settled seconds, once a line with these charges has given it this time.
fn settle(booked: Contact, time: Span, charges: Charges) -> SettledSeconds {
  claim if succeeds {
    result == settled_with(booked, time.seconds(), charges.paid_seconds + charges.waived_seconds)
  }

  growth = max(time.seconds() - booked.time.seconds(), 0)
  total = booked.settled().checked_add(charges.paid_seconds + charges.waived_seconds - growth)
    else fail Problem.settled_too_large(booked.id)
  max(total, 0)
}

// A reservation, which has no pass, is credited for the time that it lost. Beyond tolerance, a
// booking's loss is its customer's doing. Within it, the station can't have taken more than was
// booked, or than the pass still had.
fn new_time_charges(terms: Contract, change: Change, new_seconds: Seconds, notice: Int) -> Charges {
  seconds = change.booked.time.seconds()
  pass = change.pass?.time else return displacement_charges(terms, seconds - new_seconds)
  if change.booked.shift_to(pass) > terms.tolerance_seconds {
    return move_charges(terms, seconds - new_seconds, notice)
  }

  Charges { waived_seconds: max(min(seconds, pass.seconds()) - new_seconds, 0) }
}

// A move that cuts time pays to cancel that time, unless the change fee is greater.
fn move_charges(terms: Contract, cut_seconds: Int, notice: Int) -> Charges {
  spec percent = tier_percent(terms.cancellation, notice)

  claim if succeeds {
    result.airtime == 0
      and result.credit == 0
      and result.waived_seconds == 0
      and if pays_for_cut(terms, cut_seconds, percent) {
        result.change_fee == 0
          and result.cancellation_fee.units == cents_for(terms, cut_seconds, percent)
          and result.paid_seconds == (cut_seconds * percent + 99) / 100
      } else {
        result == Charges { change_fee: terms.change_fee }
      }
  }

  if cut_seconds > 0 {
    cut = cancellation_charges(terms, cut_seconds, notice)
    if cut.cancellation_fee >= terms.change_fee { return cut }
  }

  Charges { change_fee: terms.change_fee }
}

fn displacement_charges(terms: Contract, seconds: Seconds) -> Charges {
  Charges { credit: terms.displacement_credit(seconds), waived_seconds: seconds }
}

fn cancellation_charges(terms: Contract, seconds: Seconds, notice: Int) -> Charges {
  Charges {
    cancellation_fee: terms.cancellation_fee(seconds, notice),
    paid_seconds: (seconds * terms.cancellation_percent(notice)).ceil_div(100),
  }
}
