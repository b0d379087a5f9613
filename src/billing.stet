// What each change costs or earns the customer whose contact it was.
import json { Json }
import ./change { Change, Shortening, Slot }
import ./contract { Contract, Money }
import ./problem { Problem }
import ./promises { new_slot }
import ./promises/money {
  cents, cents_for, is_billed_by, is_charged_by, pays_for_cut, tier_percent,
}
import ./promises/settling { settled_after, settled_seconds_fit }
import ./span { Instant, Seconds, seconds_between }
import ./timeline { SettledSeconds }

pub data Charges {
  airtime: Money = 0,  // the contact's whole price now, which replaces its old one
  change_fee: Money = 0,
  cancellation_fee: Money = 0,
  credit: Money = 0,
  paid_seconds: Seconds = 0,    // the share of canceled or cut time that its fee pays for
  waived_seconds: Seconds = 0,  // time that the station took, which comes off the minimum
}

pub data Line is Json { change: Change, charges: Charges }

// What a change comes to, with no airtime yet. A contact that's gone has no settled seconds.
pub data Settlement { charges: Charges, settled_seconds: SettledSeconds }

pub fn bill(take change: Change, terms: Contract, now: Instant) -> Line {
  claim if succeeds {
    result.change == old change and is_billed_by(terms, now, result) and settled_seconds_fit(result)
  }

  claim if succeeds {
    result.charges.cancellation_fee.units <= cents(terms, result.change.booked.time, 100)
  }

  claim if succeeds {
    result.charges.change_fee == 0 or result.charges.cancellation_fee == 0
  }

  Settlement { charges, settled_seconds } = settle(change, terms, now)
  airtime: Money = if change.slot() is some(slot) {
    // The least length mustn't bill for seconds that a fee has paid for, or that the station took.
    terms.price(max(slot.time.seconds(), terms.least_billed_seconds - settled_seconds))
  } else {
    0
  }

  Line { change, charges: Charges { ..charges, airtime } }
}

// Works out every amount but the airtime, and the contact's new settled seconds.
//
// A contact with a new time comes here twice, with the same outcome. It's put on the schedule, with
// its settled seconds, while others are still being moved. Its line is only billed after all the
// moves, since until then a contact that has no room may still find some.
pub fn settle(change: Change, terms: Contract, now: Instant) -> Settlement {
  claim if succeeds { is_charged_by(terms, now, change, result.charges) }
  claim if succeeds and new_slot(change) is not none {
    result.settled_seconds == settled_after(Line { change, charges: result.charges })
  }

  charges = outcome_charges(change, terms, now)
  slot = change.slot() else return Settlement { charges, settled_seconds: 0 }
  booked = change.booked
  growth = max(slot.time.seconds() - booked.time.seconds(), 0)
  total = booked.settled().checked_add(charges.paid_seconds + charges.waived_seconds - growth)
    else fail Problem.settled_too_large(booked.id)
  Settlement { charges, settled_seconds: max(total, 0) }
}

fn outcome_charges(change: Change, terms: Contract, now: Instant) -> Charges {
  claim if succeeds { is_charged_by(terms, now, change, result) }

  seconds = change.booked.time.seconds()
  notice = seconds_between(now, change.booked.time.start)
  match change.outcome {
    :unchanged | :too_late | :kept | :reassigned(_) | :free_shift(_) => Charges {}
    :canceled(_) => cancellation_charges(terms, seconds, notice)
    :refused => Charges { waived_seconds: seconds }
    :displaced(_) => displacement_charges(terms, seconds)

    // Only a reservation has no pass. It's credited for the time that it lost.
    :shortened(part) if change.pass is none =>
      displacement_charges(terms, seconds - part.time.seconds())

    // The station can't have taken more than was booked, or than the pass still had.
    :shortened(part) if change.is_within(terms.tolerance_seconds) => Charges {
      waived_seconds: max(min(seconds, change.wanted_time().seconds()) - part.time.seconds(), 0),
    }

    // Beyond tolerance, any time that a booking loses is its customer's doing.
    :paid_move(Slot { time, .. }) | :shortened(Shortening { time, .. }) =>
      move_charges(terms, seconds - time.seconds(), notice)
  }
}

// A move that cuts time pays to cancel that time, unless the change fee is greater.
fn move_charges(terms: Contract, cut_seconds: Int, notice: Int) -> Charges {
  spec percent = tier_percent(terms.cancellation, notice)

  claim if succeeds {
    result.airtime == 0
      and result.credit == 0
      and result.waived_seconds == 0
      and if pays_for_cut(terms, cut_seconds, percent) {
        result.change_fee == 0
          and result.cancellation_fee.units == cents_for(terms, cut_seconds, percent)
          and result.paid_seconds == (cut_seconds * percent + 99) / 100
      } else {
        result == Charges { change_fee: terms.change_fee }
      }
  }

  if cut_seconds > 0 {
    cut = cancellation_charges(terms, cut_seconds, notice)
    if cut.cancellation_fee >= terms.change_fee { return cut }
  }

  Charges { change_fee: terms.change_fee }
}

fn displacement_charges(terms: Contract, seconds: Seconds) -> Charges {
  Charges { credit: terms.displacement_credit(seconds), waived_seconds: seconds }
}

fn cancellation_charges(terms: Contract, seconds: Seconds, notice: Int) -> Charges {
  Charges {
    cancellation_fee: terms.cancellation_fee(seconds, notice),
    paid_seconds: (seconds * terms.cancellation_percent(notice)).ceil_div(100),
  }
}
