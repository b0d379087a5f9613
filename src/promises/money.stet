// Promises about the amounts on a line.
import ../billing { Charges, Line }
import ../change { Change }
import ../contract { CancellationTier, Contract }
import ../promises { length, new_length, new_slot, wanted_time }
import ../span { Instant, Span }
import ./fairness { is_taken_away }
import ./pairs { is_near_booking }
import ./settling { settled, settled_after }

// A percentage of the price of so many seconds, to the nearest cent.
pub spec fn cents_for(terms: Contract, seconds: Int, percent: Int) -> Int {
  (terms.rate_per_minute.units * seconds * percent + 3000) / 6000
}

pub spec fn cents(terms: Contract, time: Span, percent: Int) -> Int {
  cents_for(terms, length(time), percent)
}

// The highest percent of the tiers that this much notice falls under.
pub spec fn tier_percent(tiers: [CancellationTier], notice: Int) -> Int {
  claim 0 <= result <= 100

  tier = tiers.last() else return 0
  others = tier_percent(tiers[..tiers.size - 1], notice)
  if notice < tier.notice_under_seconds { max(others, tier.percent) } else { others }
}

// What the customer would pay to cancel this time outright.
pub spec fn cost_to_cancel(terms: Contract, now: Instant, time: Span) -> Int {
  cents(terms, time, tier_percent(terms.cancellation, Int(time.start) - Int(now)))
}

// A paid move pays to cancel its cut time, in place of the change fee.
pub spec fn pays_for_cut(terms: Contract, cut: Int, percent: Int) -> Bool {
  cut > 0 and cents_for(terms, cut, percent) >= terms.change_fee.units
}

// The booking moved beyond tolerance, for all of its pass or a part.
pub spec fn is_paid_move(terms: Contract, change: Change) -> Bool {
  change.outcome is :paid_move(_)
    or (change.outcome is :shortened(_)
      and change.pass is some(pass)
      and not is_near_booking(change.booked, pass.time, terms.tolerance_seconds))
}

// The seconds that the station takes. Beyond tolerance, what a booking loses is its own doing.
pub spec fn taken_from(terms: Contract, change: Change) -> Int {
  booked = length(change.booked.time)
  if is_taken_away(change) { return booked }
  if change.outcome is not :shortened(_) or is_paid_move(terms, change) { return 0 }
  max(min(booked, length(wanted_time(change))) - new_length(change), 0)
}

// Every amount but the airtime.
pub spec fn is_charged_by(terms: Contract, now: Instant, change: Change, charges: Charges) -> Bool {
  time = change.booked.time
  percent = tier_percent(terms.cancellation, Int(time.start) - Int(now))
  cut = if is_paid_move(terms, change) { length(time) - new_length(change) } else { 0 }
  is_cut_paid = pays_for_cut(terms, cut, percent)
  canceled_seconds = match change.outcome {
    :canceled(_) => length(time)
    :paid_move(_) | :shortened(_) if is_cut_paid => cut
    else => 0
  }

  credited_seconds = match change.outcome {
    :displaced(_) => length(time)
    :shortened(_) if change.pass is none => length(time) - new_length(change)
    else => 0
  }

  charges.change_fee.units
      == (if is_paid_move(terms, change) and not is_cut_paid { terms.change_fee.units } else { 0 })
    and charges.cancellation_fee.units == cents_for(terms, canceled_seconds, percent)
    and charges.paid_seconds == (canceled_seconds * percent + 99) / 100
    and charges.credit.units
      == cents_for(terms, credited_seconds, terms.displacement_credit_percent)
    and charges.waived_seconds == taken_from(terms, change)
}

// What the least billed length adds to a contact's real length.
pub spec fn extra_seconds(terms: Contract, line: Line) -> Int {
  if new_slot(line.change) is none { return 0 }
  max(terms.least_billed_seconds - settled_after(line) - new_length(line.change), 0)
}

// Every amount on a line, under these terms, for a revision that's received at `now`.
pub spec fn is_billed_by(terms: Contract, now: Instant, line: Line) -> Bool {
  seconds = new_length(line.change) + extra_seconds(terms, line)
  line.charges.airtime.units == cents_for(terms, seconds, 100)
    and is_charged_by(terms, now, line.change, line.charges)
}

pub spec fn has_no_fee(line: Line) -> Bool {
  line.charges.change_fee == 0 and line.charges.cancellation_fee == 0
}

pub spec fn total_cost(line: Line) -> Int {
  line.charges.airtime.units + line.charges.change_fee.units + line.charges.cancellation_fee.units
}

// The line bills nothing for a contact, and takes all of its time off the minimum.
pub spec fn is_written_off(line: Line) -> Bool {
  has_no_fee(line)
    and line.charges.airtime == 0
    and line.charges.waived_seconds == length(line.change.booked.time)
}

// The line bills the time that's left, and waives and credits the rest. A least billed length adds
// just what it did before the cut, and nothing to a contact that's gone.
pub spec fn is_made_good(terms: Contract, line: Line) -> Bool {
  left = new_length(line.change)
  lost = length(line.change.booked.time) - left
  uncut = length(line.change.booked.time) + settled(line.change.booked)
  extra = if left > 0 { max(terms.least_billed_seconds - uncut, 0) } else { 0 }
  has_no_fee(line)
    and line.charges.airtime.units == cents_for(terms, left + extra, 100)
    and line.charges.waived_seconds == lost
    and line.charges.credit.units == cents_for(terms, lost, terms.displacement_credit_percent)
}
