// The words in which the rules of NOTES.md are claimed. None of this is built. Apart from
// `Instant.month`, it calls none of the code that it judges, so a slip there can't change a rule.
import time { YearMonth }
import ./billing { Charges, Line }
import ./change { Change, Slot }
import ./contract { CancellationTier, Contract }
import ./request { EarlierTime, Pass, Request, Revision }
import ./span { Instant, Span }
import ./statement { Statement }
import ./station { Station }
import ./timeline { Antenna, Contact, Id, SettledSeconds, Timeline }

pub spec fn length(time: Span) -> Int { Int(time.end) - Int(time.start) }

// A valid request has just one contract for each customer.
pub spec fn contract_for(request: Request, customer: Id) -> Contract? {
  request.contracts.first_where(terms => terms.customer == customer)
}

pub spec fn booked_contacts(revision: Revision) -> [Contact] {
  revision.bookings.map(booking => Contact {
    id: booking.id,
    customer: revision.customer,
    antenna: booking.antenna,
    time: booking.time,
    whole_time: booking.whole_time,
    settled_seconds: booking.settled_seconds,
  })
}

// The schedule as it was before the revision.
pub spec fn old_contacts(request: Request) -> [Contact] {
  request.reservations + booked_contacts(request.revision)
}

pub spec fn settled(contact: Contact) -> Int {
  contact.settled_seconds else (length(contact.whole_time else contact.time) - length(contact.time))
}

// A contact's settled seconds, once it has this length and so many more are paid for or waived.
pub spec fn settled_with(booked: Contact, left: Int, more: Int) -> Int {
  max(settled(booked) + more - max(left - length(booked.time), 0), 0)
}

pub spec fn settled_after(line: Line) -> Int {
  more = line.charges.paid_seconds + line.charges.waived_seconds
  settled_with(line.change.booked, new_length(line.change), more)
}

// The new settled seconds fit in 64 bits, unless the contact is gone and so has none.
pub spec fn settled_seconds_fit(line: Line) -> Bool {
  new_slot(line.change) is none or settled_after(line) <= Int.max_value()
}

// What a line will pay for or waive, if it leaves its contact this many seconds.
pub spec fn seconds_to_settle(
  terms: Contract,
  now: Instant,
  booked: Contact,
  pass: Pass?,
  left: Int,
) -> Int {
  wanted = pass?.time else return length(booked.time) - left
  if is_near_booking(booked, wanted, terms.tolerance_seconds) {
    return max(min(length(booked.time), length(wanted)) - left, 0)
  }

  cut = length(booked.time) - left
  percent = tier_percent(terms.cancellation, Int(booked.time.start) - Int(now))
  if pays_for_cut(terms, cut, percent) { (cut * percent + 99) / 100 } else { 0 }
}

// The settled_seconds of a contact with a new time. It's left out where that means the same.
pub spec fn settled_seconds_field(
  request: Request,
  booked: Contact,
  pass: Pass?,
  time: Span,
  whole_time: Span?,
) -> SettledSeconds? {
  opaque

  terms = try contract_for(request, booked.customer)
  more = seconds_to_settle(terms, request.revision.received_at, booked, pass, length(time))
  seconds = settled_with(booked, length(time), more)
  if seconds == length(whole_time else time) - length(time) or seconds > Int.max_value() {
    return none
  }

  seconds
}

pub spec fn placed_at(request: Request, change: Change, slot: Slot, whole_time: Span?) -> Contact {
  Contact {
    ..change.booked,
    antenna: slot.antenna,
    time: slot.time,
    whole_time,
    settled_seconds: settled_seconds_field(
      request, change.booked, change.pass, slot.time, whole_time,
    ),
  }
}

// A contact that has its whole pass is no longer shortened from anything.
pub spec fn moved_to(request: Request, change: Change, slot: Slot) -> Contact {
  placed_at(request, change, slot, none)
}

// Where and when a change says that its contact is now.
pub spec fn new_slot(change: Change) -> Slot? {
  match change.outcome {
    :unchanged | :too_late | :kept => Slot {
      antenna: change.booked.antenna,
      time: change.booked.time,
    }
    :free_shift(slot) | :paid_move(slot) => slot
    :reassigned(move) => Slot { antenna: move.antenna, time: change.booked.time }
    :shortened(part) => Slot { antenna: part.antenna, time: part.time }
    :canceled(_) | :refused | :displaced(_) => none
  }
}

// What a change says is on the schedule in place of its booked contact.
pub spec fn new_contact(request: Request, change: Change) -> Contact? {
  slot = try new_slot(change)
  match change.outcome {
    :free_shift(_) | :paid_move(_) => moved_to(request, change, slot)
    :kept if is_within_tolerance(request, change) =>
      placed_at(request, change, slot, wanted_time(change))
    :shortened(_) => placed_at(
      request,
      change,
      slot,
      change.pass?.time else change.booked.whole_time else change.booked.time,
    )
    else => Contact { ..change.booked, antenna: slot.antenna }
  }
}

pub spec fn changes_of(lines: [Line]) -> [Change] { lines.map(line => line.change) }

// How many of these changes are to the contact, and how many leave it on the schedule.
pub spec fn times_changed(changes: [Change], contact: Contact) -> Int {
  changes.count(change => change.booked == contact)
}

pub spec fn times_placed(request: Request, changes: [Change], contact: Contact) -> Int {
  changes.count(change => new_contact(request, change) == contact)
}

// The schedule is the old one, less each contact that was changed, plus what it was changed to.
pub spec fn explains_schedule(request: Request, changes: [Change], schedule: Station) -> Bool {
  every contact: Contact {
    schedule.count_of(contact)
      == old_contacts(request).count_of(contact)
        - times_changed(changes, contact)
        + times_placed(request, changes, contact)
  }
}

// Each booking has one change. Any other change is the only one to another customer's reservation.
pub spec fn changes_each_once(request: Request, changes: [Change]) -> Bool {
  every contact: Contact {
    if contact.customer == request.revision.customer {
      times_changed(changes, contact) == booked_contacts(request.revision).count_of(contact)
    } else {
      times_changed(changes, contact) <= request.reservations.count_of(contact)
    }
  }
}

// The schedule has what the change says it has, and nothing else with that id.
pub spec fn is_true_of(request: Request, schedule: Station, change: Change) -> Bool {
  claim if result {
    has_id(schedule, change.booked.id) == (new_slot(change) is not none)
  } by {
    if new_contact(request, change) is some(contact) {
      prove if result { schedule.count_of(contact) > 0 }
    }
  }

  every contact: Contact {
    if contact.id == change.booked.id {
      (schedule.count_of(contact) > 0) == (new_contact(request, change) == contact)
    }
  }
}

// Neither end of the time moved by more than the tolerance.
pub spec fn is_near(was: Span, now: Span, tolerance: Int) -> Bool {
  (Int(now.start) - Int(was.start)).abs() <= tolerance
    and (Int(now.end) - Int(was.end)).abs() <= tolerance
}

// The pass is near the booked time, or the booking's whole time.
pub spec fn is_near_booking(booked: Contact, pass: Span, tolerance: Int) -> Bool {
  is_near(booked.time, pass, tolerance)
    or (booked.whole_time is some(whole) and is_near(whole, pass, tolerance))
}

pub spec fn contains(outer: Span, inner: Span) -> Bool {
  outer.start <= inner.start and inner.end <= outer.end
}

pub spec fn is_within_whole_time(contact: Contact) -> Bool {
  contains(contact.whole_time else contact.time, contact.time)
}

// The booking has begun, so it can't move, and it has no part of this pass that's still to come.
pub spec fn is_out_of_reach(booked: Span, pass: Span, now: Instant) -> Bool {
  booked.start <= now < pass.start and booked.end <= pass.start
}

pub spec fn is_free_pair(booked: Contact, pass: Span, tolerance: Int, now: Instant) -> Bool {
  is_near_booking(booked, pass, tolerance) and not is_out_of_reach(booked.time, pass, now)
}

pub spec fn is_within_tolerance(request: Request, change: Change) -> Bool {
  contract_for(request, request.revision.customer) is some(terms)
    and change.pass is some(pass)
    and is_near_booking(change.booked, pass.time, terms.tolerance_seconds)
}

pub spec fn has_free_booking(request: Request, changes: [Change], pass: Pass) -> Bool {
  any change in changes { change.pass == pass and is_within_tolerance(request, change) }
}

// These two pairs have their passes the other way round. Two free shifts that do could trade
// passes and still be free, unless one of the bookings has a whole time.
pub spec fn are_tangled(a: Contact, a_pass: Span, b: Contact, b_pass: Span) -> Bool {
  (a.whole_time is not none or b.whole_time is not none)
    and ((a.time.start < b.time.start and a_pass.start > b_pass.start)
      or (a.time.start > b.time.start and a_pass.start < b_pass.start))
}

pub spec fn would_overtake(
  request: Request,
  changes: [Change],
  booked: Contact,
  pass: Pass,
) -> Bool {
  any change in changes {
    is_within_tolerance(request, change)
      and change.pass is some(other)
      and are_tangled(booked, pass.time, change.booked, other.time)
  }
}

// A booking only goes without a pass within its tolerance and its reach if each such pass is
// another's free shift, or is out of order with one.
pub spec fn misses_no_free_shift(request: Request, changes: [Change]) -> Bool {
  now = request.revision.received_at
  contract_for(request, request.revision.customer) is some(terms) and every change in changes {
    if change.booked.customer == request.revision.customer
        and not is_within_tolerance(request, change) {
      every pass in request.revision.passes {
        if is_free_pair(change.booked, pass.time, terms.tolerance_seconds, now) {
          has_free_booking(request, changes, pass)
            or would_overtake(request, changes, change.booked, pass)
        }
      }
    }
  }
}

// Each pass that a change names is the revision's, and comes after those of the changes before it.
pub spec fn names_passes_in_order(request: Request, changes: [Change]) -> Bool {
  every later, change in changes {
    if change.pass is some(pass) {
      request.revision.passes.has(pass) and every earlier in 0..later {
        if changes[earlier].pass is some(other) { other.time.end <= pass.time.start }
      }
    }
  }
}

// The booking has an antenna for some of this pass, or was turned down for lack of room.
pub spec fn answers_for(change: Change, pass: Pass) -> Bool {
  change.pass == pass and match new_slot(change) {
    some(slot) => slot.time.start < pass.time.end and pass.time.start < slot.time.end
    none => found_no_room(change)
  }
}

pub spec fn found_no_room(change: Change) -> Bool {
  change.outcome is :kept | :refused
    or (change.outcome is :shortened(part) and part.by is none)
    or (change.outcome is :canceled(why) and why.reason is :no_room)
}

pub spec fn is_lost_for_room(change: Change) -> Bool {
  is_taken_away(change) or (change.outcome is :canceled(why) and why.reason is :no_room)
}

pub spec fn is_taken_away(change: Change) -> Bool { change.outcome is :refused | :displaced(_) }

pub spec fn has_id(schedule: Station, id: Id) -> Bool {
  any contact: Contact { contact.id == id and schedule.count_of(contact) > 0 }
}

// The contact is on the schedule just as it was, but perhaps on another antenna.
pub spec fn is_intact(schedule: Station, contact: Contact) -> Bool {
  any antenna: Id { schedule.count_of(Contact { ..contact, antenna }) > 0 }
}

// The reviser outranks the contact's customer, and the contact isn't about to start.
pub spec fn must_give_way(request: Request, contact: Contact) -> Bool {
  contract_for(request, contact.customer) is some(holder)
    and contract_for(request, request.revision.customer) is some(reviser)
    and holder.priority < reviser.priority
    and Int(contact.time.start) > Int(request.revision.received_at) + holder.protection_seconds
}

pub spec fn has_begun(request: Request, time: Span) -> Bool {
  Int(time.start) <= Int(request.revision.received_at)
}

// The outcome fits the facts. Only the reviser's bookings are charged for or refused, and they're
// never charged within tolerance. A contact only goes to an antenna that it may use.
pub spec fn is_fair(request: Request, change: Change) -> Bool {
  is_own = change.booked.customer == request.revision.customer
  is_free = is_within_tolerance(request, change)
  may_change = is_own and not has_begun(request, change.booked.time)
  may_move = may_change and change.pass is some(pass) and not has_begun(request, pass.time)
  if change.pass?.time == change.booked.time { return is_own and change.outcome is :unchanged }
  if new_slot(change) is some(slot) and not may_use(request, change.booked, slot.antenna) {
    return false
  }

  match change.outcome {
    :unchanged => false
    :too_late => is_own
      and (not may_change or ((is_free or is_covered(change)) and not may_move))
      and if change.pass is some(pass) {
        not is_out_of_reach(change.booked.time, pass.time, request.revision.received_at)
      }
    :kept => may_move and is_covered(change)
    :free_shift(slot) => may_move and is_free and change.pass?.time == slot.time
    :paid_move(slot) => may_move and not is_free and change.pass?.time == slot.time
    :refused => may_move and is_free
    :shortened(part) => may_shorten_to(request, change, part.time)
      and if part.by is none {
        may_move
      } else {
        must_give_way(request, change.booked) and change.pass is none
      }
    :canceled(why) => may_change
      and not is_free
      and (may_move or not is_covered(change))
      and (why.reason is :no_room) == may_move
      and (why.reason is :no_pass) == (change.pass is none)
    :reassigned(_) | :displaced(_) => must_give_way(request, change.booked) and change.pass is none
  }
}

// A booking's pass, or a reservation's reserved time.
pub spec fn wanted_time(change: Change) -> Span {
  if change.pass is some(pass) { pass.time } else { change.booked.time }
}

// The contract allows a contact of this length, and the time is a part of the wanted time that
// doesn't start in a later month than both that and the booked time.
pub spec fn may_shorten_to(request: Request, change: Change, time: Span) -> Bool {
  contract_for(request, change.booked.customer) is some(terms)
    and terms.shortest_contact_seconds is some(shortest)
    and length(time) >= shortest
    and contains(wanted_time(change), time)
    and (time.start.month() <= change.booked.time.start.month()
      or time.start.month() <= wanted_time(change).start.month())
}

// The contact was booked on this antenna, or its customer's contract lists it.
pub spec fn may_use(request: Request, contact: Contact, antenna: Id) -> Bool {
  antenna == contact.antenna
    or (contract_for(request, contact.customer) is some(terms) and terms.antennas.has(antenna))
}

pub spec fn are_too_close(a: Span, b: Span, gap: Int) -> Bool {
  Int(a.start) < Int(b.end) + gap and Int(b.start) < Int(a.end) + gap
}

// The contact is in the way of this time on this antenna, counting the turnaround.
pub spec fn obstructs(antennas: [Antenna], contact: Contact, id: Id, time: Span) -> Bool {
  contact.antenna == id and any antenna in antennas {
    antenna.id == id and are_too_close(contact.time, time, antenna.turnaround_seconds)
  }
}

// The booking's paired pass is overhead for all of its booked time.
pub spec fn is_covered(change: Change) -> Bool {
  change.pass is some(pass) and contains(pass.time, change.booked.time)
}

// The contact is on the schedule for at least its booked time, on one antenna or another.
pub spec fn has_all_its_time(schedule: Station, booked: Contact) -> Bool {
  any contact: Contact {
    schedule.count_of(contact) > 0
      and contact.id == booked.id
      and contains(contact.time, booked.time)
  }
}

// One of the revised passes has moved to within a turnaround of this contact, on its antenna.
pub spec fn is_crowded_out(antennas: [Antenna], changes: [Change], booked: Contact) -> Bool {
  any change in changes {
    change.outcome is :free_shift(slot) | :paid_move(slot)
      and obstructs(antennas, booked, slot.antenna, slot.time)
  }
}

pub spec fn is_lost_or_shortened(change: Change) -> Bool {
  new_slot(change) is none or change.outcome is :shortened(_)
}

// A covered booking is only shortened, or leaves the schedule, if it's crowded out.
pub spec fn keeps_covered_bookings(antennas: [Antenna], changes: [Change]) -> Bool {
  every change in changes {
    if is_covered(change) and is_lost_or_shortened(change) {
      is_crowded_out(antennas, changes, change.booked)
    }
  }
}

// Something that needn't give way to the reviser has this time on this antenna.
pub spec fn is_held(request: Request, schedule: Station, antenna: Id, time: Span) -> Bool {
  any contact: Contact {
    schedule.count_of(contact) > 0
      and obstructs(request.antennas, contact, antenna, time)
      and not must_give_way(request, contact)
  }
}

// The booking's pass is held on every antenna that the booking may use.
pub spec fn is_shut_out(request: Request, schedule: Station, change: Change) -> Bool {
  change.pass is some(pass) and every antenna: Id {
    if may_use(request, change.booked, antenna) { is_held(request, schedule, antenna, pass.time) }
  }
}

// Whatever needn't give way is still on the schedule.
pub spec fn keeps_holders(request: Request, before: Station, after: Station) -> Bool {
  every contact: Contact {
    if not must_give_way(request, contact) { after.count_of(contact) >= before.count_of(contact) }
  }
}

// The booking that a reservation's change names.
pub spec fn blamed_by(change: Change) -> Id? {
  match change.outcome {
    :displaced(why) => why.by
    :reassigned(move) => move.by
    :shortened(part) => part.by
    else => none
  }
}

// The change names the booking that it gave way to, and was in the way of that one's new place.
// That booking wasn't shortened, or it would have a whole time.
pub spec fn gave_way_to(request: Request, change: Change, mover: Contact) -> Bool {
  obstructs(request.antennas, change.booked, mover.antenna, mover.time)
    and mover.customer == request.revision.customer
    and mover.whole_time is none
    and blamed_by(change) == mover.id
}

pub spec fn had_to_go(request: Request, schedule: Station, change: Change) -> Bool {
  any mover: Contact {
    schedule.count_of(mover) > 0 and gave_way_to(request, change, mover)
  }
}

pub spec fn is_busy(antennas: [Antenna], schedule: Station, id: Id, time: Span) -> Bool {
  any contact: Contact {
    schedule.count_of(contact) > 0 and obstructs(antennas, contact, id, time)
  }
}

// The contact's time is taken on every antenna that it may use.
pub spec fn has_nowhere_to_go(request: Request, schedule: Station, contact: Contact) -> Bool {
  every antenna: Id {
    if may_use(request, contact, antenna) {
      is_busy(request.antennas, schedule, antenna, contact.time)
    }
  }
}

// Another contact is in the way of the wanted time, on every antenna that this one may use. For a
// booking, it's one that can't be displaced.
pub spec fn cannot_be_whole(request: Request, schedule: Station, change: Change) -> Bool {
  every antenna: Id {
    if may_use(request, change.booked, antenna) {
      any contact: Contact {
        schedule.count_of(contact) > Int(new_contact(request, change) == contact)
          and obstructs(request.antennas, contact, antenna, wanted_time(change))
          and (change.pass is none or not must_give_way(request, contact))
      }
    }
  }
}

// Each time that the contact could be shortened to is taken, on every antenna that it may use.
pub spec fn has_no_stretch(request: Request, schedule: Station, change: Change) -> Bool {
  every antenna: Id {
    every time: Span {
      if may_use(request, change.booked, antenna) and may_shorten_to(request, change, time) {
        is_busy(request.antennas, schedule, antenna, time)
      }
    }
  }
}

// All that has happened to the change, if anything, is that a contact with no room got a stretch.
pub spec fn is_same_or_shortened(was: Change, now: Change) -> Bool {
  now == was
    or (is_lost_for_room(was)
      and now.outcome is :shortened(part)
      and now.booked == was.booked
      and now.pass == was.pass
      and part.by == blamed_by(was))
}

pub spec fn gives_way_for_cause(request: Request, schedule: Station, change: Change) -> Bool {
  match change.outcome {
    :reassigned(_) => had_to_go(request, schedule, change)
    :shortened(part) if part.by is not none => had_to_go(request, schedule, change)
    :displaced(_) =>
      had_to_go(request, schedule, change) and has_nowhere_to_go(request, schedule, change.booked)
    else => true
  }
}

pub spec fn has_no_fee(line: Line) -> Bool {
  line.charges.change_fee == 0 and line.charges.cancellation_fee == 0
}

// A percentage of the price of so many seconds, to the nearest cent.
pub spec fn cents_for(terms: Contract, seconds: Int, percent: Int) -> Int {
  (terms.rate_per_minute.units * seconds * percent + 3000) / 6000
}

pub spec fn cents(terms: Contract, time: Span, percent: Int) -> Int {
  cents_for(terms, length(time), percent)
}

// The booking moved beyond tolerance, for all of its pass or a part.
pub spec fn is_paid_move(terms: Contract, change: Change) -> Bool {
  change.outcome is :paid_move(_)
    or (change.outcome is :shortened(_)
      and change.pass is some(pass)
      and not is_near_booking(change.booked, pass.time, terms.tolerance_seconds))
}

pub spec fn new_length(change: Change) -> Int {
  if new_slot(change) is some(slot) { length(slot.time) } else { 0 }
}

// The seconds that the station takes. Beyond tolerance, what a booking loses is its own doing.
pub spec fn taken_from(terms: Contract, change: Change) -> Int {
  booked = length(change.booked.time)
  if is_taken_away(change) { return booked }
  if change.outcome is not :shortened(_) or is_paid_move(terms, change) { return 0 }
  max(min(booked, length(wanted_time(change))) - new_length(change), 0)
}

pub spec fn belongs_to(contact: Contact, customer: Id, month: YearMonth) -> Bool {
  contact.customer == customer and contact.time.start.month() == month
}

pub spec fn lines_of(lines: [Line], customer: Id, month: YearMonth) -> [Line] {
  lines.filter(line => belongs_to(line.change.booked, customer, month))
}

pub spec fn seconds_taken(lines: [Line], terms: Contract, month: YearMonth) -> Int {
  lines_of(lines, terms.customer, month).sum(line => taken_from(terms, line.change))
}

pub spec fn waives_what_was_taken(terms: Contract, line: Line) -> Bool {
  line.charges.waived_seconds == taken_from(terms, line.change)
}

// Each of this customer's lines waives just what was taken.
pub spec fn waives_all_that_was_taken(terms: Contract, lines: [Line]) -> Bool {
  every line in lines {
    if line.change.booked.customer == terms.customer { waives_what_was_taken(terms, line) }
  }
}

// The highest percent of the tiers that this much notice falls under.
pub spec fn tier_percent(tiers: [CancellationTier], notice: Int) -> Int {
  claim 0 <= result <= 100

  tier = tiers.last() else return 0
  others = tier_percent(tiers[..tiers.size - 1], notice)
  if notice < tier.notice_under_seconds { max(others, tier.percent) } else { others }
}

// What the customer would pay to cancel this time outright.
pub spec fn cost_to_cancel(terms: Contract, now: Instant, time: Span) -> Int {
  cents(terms, time, tier_percent(terms.cancellation, Int(time.start) - Int(now)))
}

pub spec fn total_cost(line: Line) -> Int {
  line.charges.airtime.units + line.charges.change_fee.units + line.charges.cancellation_fee.units
}

// What the least billed length adds to a contact's real length.
pub spec fn extra_seconds(terms: Contract, line: Line) -> Int {
  if new_slot(line.change) is none { return 0 }
  max(terms.least_billed_seconds - settled_after(line) - new_length(line.change), 0)
}

// A paid move pays to cancel its cut time, in place of the change fee.
pub spec fn pays_for_cut(terms: Contract, cut: Int, percent: Int) -> Bool {
  cut > 0 and cents_for(terms, cut, percent) >= terms.change_fee.units
}

// Every amount on a line, under these terms, for a revision that's received at `now`.
pub spec fn is_billed_by(terms: Contract, now: Instant, line: Line) -> Bool {
  seconds = new_length(line.change) + extra_seconds(terms, line)
  line.charges.airtime.units == cents_for(terms, seconds, 100)
    and is_charged_by(terms, now, line.change, line.charges)
}

// Every amount but the airtime.
pub spec fn is_charged_by(terms: Contract, now: Instant, change: Change, charges: Charges) -> Bool {
  time = change.booked.time
  percent = tier_percent(terms.cancellation, Int(time.start) - Int(now))
  cut = if is_paid_move(terms, change) { length(time) - new_length(change) } else { 0 }
  is_cut_paid = pays_for_cut(terms, cut, percent)
  canceled_seconds = match change.outcome {
    :canceled(_) => length(time)
    :paid_move(_) | :shortened(_) if is_cut_paid => cut
    else => 0
  }

  credited_seconds = match change.outcome {
    :displaced(_) => length(time)
    :shortened(_) if change.pass is none => length(time) - new_length(change)
    else => 0
  }

  charges.change_fee.units
      == (if is_paid_move(terms, change) and not is_cut_paid { terms.change_fee.units } else { 0 })
    and charges.cancellation_fee.units == cents_for(terms, canceled_seconds, percent)
    and charges.paid_seconds == (canceled_seconds * percent + 99) / 100
    and charges.credit.units
      == cents_for(terms, credited_seconds, terms.displacement_credit_percent)
    and charges.waived_seconds == taken_from(terms, change)
}

// The line bills nothing for a contact, and takes all of its time off the minimum.
pub spec fn is_written_off(line: Line) -> Bool {
  has_no_fee(line)
    and line.charges.airtime == 0
    and line.charges.waived_seconds == length(line.change.booked.time)
}

// The line bills the time that's left, and waives and credits the rest. A least billed length adds
// just what it did before the cut, and nothing to a contact that's gone.
pub spec fn is_made_good(terms: Contract, line: Line) -> Bool {
  left = new_length(line.change)
  lost = length(line.change.booked.time) - left
  uncut = length(line.change.booked.time) + settled(line.change.booked)
  extra = if left > 0 { max(terms.least_billed_seconds - uncut, 0) } else { 0 }
  has_no_fee(line)
    and line.charges.airtime.units == cents_for(terms, left + extra, 100)
    and line.charges.waived_seconds == lost
    and line.charges.credit.units == cents_for(terms, lost, terms.displacement_credit_percent)
}

// What a contact adds to a customer's month.
pub spec fn seconds_for(contact: Contact, customer: Id, month: YearMonth) -> Int {
  if belongs_to(contact, customer, month) { length(contact.time) } else { 0 }
}

pub spec fn seconds_in(contacts: [Contact], customer: Id, month: YearMonth) -> Int {
  contacts.sum(contact => seconds_for(contact, customer, month))
}

pub spec fn contacts_on(timelines: [Timeline]) -> [Contact] {
  timelines.flat_map(line => line.contacts)
}

pub spec fn earlier_of(earlier: [EarlierTime], customer: Id, month: YearMonth) -> [EarlierTime] {
  earlier.filter(row => row.customer == customer and row.month == month)
}

// Every figure on a statement, from the contract, the contacts, the lines and the earlier time.
pub spec fn has_right_totals(
  terms: Contract,
  contacts: [Contact],
  lines: [Line],
  earlier: [EarlierTime],
  row: Statement,
) -> Bool {
  own = lines_of(lines, row.customer, row.month)
  before = earlier_of(earlier, row.customer, row.month)
  row.minimum_seconds == terms.monthly_minimum_seconds
    and row.scheduled_seconds == seconds_in(contacts, row.customer, row.month)
    and row.paid_seconds
      == before.sum(time => time.paid_seconds) + own.sum(line => line.charges.paid_seconds)
    and row.waived_seconds
      == before.sum(time => time.waived_seconds) + seconds_taken(lines, terms, row.month)
    and row.shortfall_seconds
      == max(0, row.minimum_seconds - row.scheduled_seconds - row.paid_seconds - row.waived_seconds)
    and row.fees.units
      == own.sum(line => line.charges.change_fee.units + line.charges.cancellation_fee.units)
    and row.credits.units == own.sum(line => line.charges.credit.units)
}

pub spec fn adds_up(request: Request, schedule: Station, lines: [Line], row: Statement) -> Bool {
  contract_for(request, row.customer) is some(terms)
    and has_right_totals(terms, contacts_on(schedule.timelines), lines, request.earlier, row)
}

// The revision arrived in this month, it has earlier time, or a line's contact was or is in it.
pub spec fn is_due(request: Request, lines: [Line], month: YearMonth) -> Bool {
  request.revision.received_at.month() == month
    or (any row in request.earlier { row.month == month })
    or any line in lines {
      line.change.booked.time.start.month() == month
        or (new_slot(line.change) is some(slot) and slot.time.start.month() == month)
    }
}

pub spec fn has_statement(rows: [Statement], customer: Id, month: YearMonth) -> Bool {
  any row in rows { row.customer == customer and row.month == month }
}

pub spec fn leaves_none_out(request: Request, lines: [Line], rows: [Statement]) -> Bool {
  every terms in request.contracts {
    every month: YearMonth {
      if is_due(request, lines, month) { has_statement(rows, terms.customer, month) }
    }
  }
}

// How far short of its minimum a customer was before the revision. It's negative if it was past it.
pub spec fn old_shortfall(request: Request, terms: Contract, month: YearMonth) -> Int {
  earlier = earlier_of(request.earlier, terms.customer, month)
  terms.monthly_minimum_seconds
    - seconds_in(old_contacts(request), terms.customer, month)
    - earlier.sum(row => row.paid_seconds)
    - earlier.sum(row => row.waived_seconds)
}

// What a line takes off the schedule for a customer's month, less what it puts there.
pub spec fn seconds_lost(change: Change, customer: Id, month: YearMonth) -> Int {
  seconds_for(change.booked, customer, month)
    - if new_slot(change) is some(slot) {
      seconds_for(Contact { ..change.booked, time: slot.time }, customer, month)
    } else {
      0
    }
}

// The time that a customer gives up by its own move or cancellation, and doesn't pay for. Of a
// shortened booking, that's what isn't waived.
pub spec fn seconds_given_up(line: Line, customer: Id, month: YearMonth) -> Int {
  if line.change.outcome is not :free_shift(_) | :paid_move(_) | :canceled(_)
      and not (line.change.outcome is :shortened(part) and part.by is none) {
    return 0
  }

  seconds_lost(line.change, customer, month)
    - if belongs_to(line.change.booked, customer, month) {
      line.charges.paid_seconds + line.charges.waived_seconds
    } else {
      0
    }
}
