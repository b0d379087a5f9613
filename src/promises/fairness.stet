// Promises about which outcomes the facts and the contracts allow.
import ../change { Change }
import ../promises { contains, contract_for, length, new_slot, wanted_time }
import ../request { Pass, Request }
import ../span { Span }
import ../timeline { Contact, Id }
import ./pairs { is_covered, is_out_of_reach, is_within_tolerance }

pub spec fn found_no_room(change: Change) -> Bool {
  change.outcome is :kept | :refused
    or (change.outcome is :shortened(part) and part.by is none)
    or (change.outcome is :canceled(why) and why.reason is :no_room)
}

pub spec fn is_taken_away(change: Change) -> Bool { change.outcome is :refused | :displaced(_) }

pub spec fn is_lost_for_room(change: Change) -> Bool {
  is_taken_away(change) or (change.outcome is :canceled(why) and why.reason is :no_room)
}

pub spec fn is_lost_or_shortened(change: Change) -> Bool {
  new_slot(change) is none or change.outcome is :shortened(_)
}

// The booking that a reservation's change names.
pub spec fn blamed_by(change: Change) -> Id? {
  match change.outcome {
    :displaced(why) => why.by
    :reassigned(move) => move.by
    :shortened(part) => part.by
    else => none
  }
}

// All that has happened to the change, if anything, is that a contact with no room got a stretch.
pub spec fn is_same_or_shortened(was: Change, now: Change) -> Bool {
  now == was
    or (is_lost_for_room(was)
      and now.outcome is :shortened(part)
      and now.booked == was.booked
      and now.pass == was.pass
      and part.by == blamed_by(was))
}

// The booking has an antenna for some of this pass, or was turned down for lack of room.
pub spec fn answers_for(change: Change, pass: Pass) -> Bool {
  change.pass == pass and match new_slot(change) {
    some(slot) => slot.time.start < pass.time.end and pass.time.start < slot.time.end
    none => found_no_room(change)
  }
}

pub spec fn has_begun(request: Request, time: Span) -> Bool {
  Int(time.start) <= Int(request.revision.received_at)
}

// The reviser outranks the contact's customer, and the contact isn't about to start.
pub spec fn must_give_way(request: Request, contact: Contact) -> Bool {
  contract_for(request, contact.customer) is some(holder)
    and contract_for(request, request.revision.customer) is some(reviser)
    and holder.priority < reviser.priority
    and Int(contact.time.start) > Int(request.revision.received_at) + holder.protection_seconds
}

// The contact was booked on this antenna, or its customer's contract lists it.
pub spec fn may_use(request: Request, contact: Contact, antenna: Id) -> Bool {
  antenna == contact.antenna
    or (contract_for(request, contact.customer) is some(terms) and terms.antennas.has(antenna))
}

// The contract allows a contact of this length, and the time is a part of the wanted time that
// doesn't start in a later month than both that and the booked time.
pub spec fn may_shorten_to(request: Request, change: Change, time: Span) -> Bool {
  contract_for(request, change.booked.customer) is some(terms)
    and terms.shortest_contact_seconds is some(shortest)
    and length(time) >= shortest
    and contains(wanted_time(change), time)
    and (time.start.month() <= change.booked.time.start.month()
      or time.start.month() <= wanted_time(change).start.month())
}

// The outcome fits the facts. Only the reviser's bookings are charged for or refused, and they're
// never charged within tolerance. A contact only goes to an antenna that it may use.
pub spec fn is_fair(request: Request, change: Change) -> Bool {
  is_own = change.booked.customer == request.revision.customer
  is_free = is_within_tolerance(request, change)
  may_change = is_own and not has_begun(request, change.booked.time)
  may_move = may_change and change.pass is some(pass) and not has_begun(request, pass.time)
  if change.pass?.time == change.booked.time { return is_own and change.outcome is :unchanged }
  if new_slot(change) is some(slot) and not may_use(request, change.booked, slot.antenna) {
    return false
  }

  match change.outcome {
    :unchanged => false
    :too_late => is_own
      and (not may_change or ((is_free or is_covered(change)) and not may_move))
      and if change.pass is some(pass) {
        not is_out_of_reach(change.booked.time, pass.time, request.revision.received_at)
      }
    :kept => may_move and is_covered(change)
    :free_shift(slot) => may_move and is_free and change.pass?.time == slot.time
    :paid_move(slot) => may_move and not is_free and change.pass?.time == slot.time
    :refused => may_move and is_free
    :shortened(part) => may_shorten_to(request, change, part.time)
      and if part.by is none {
        may_move
      } else {
        must_give_way(request, change.booked) and change.pass is none
      }
    :canceled(why) => may_change
      and not is_free
      and (may_move or not is_covered(change))
      and (why.reason is :no_room) == may_move
      and (why.reason is :no_pass) == (change.pass is none)
    :reassigned(_) | :displaced(_) => must_give_way(request, change.booked) and change.pass is none
  }
}
