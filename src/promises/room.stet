// Promises about who is in whose way, and when there's really no room.
import ../change { Change }
import ../promises { wanted_time }
import ../request { Request }
import ../span { Span }
import ../station { Station }
import ../timeline { Antenna, Contact, Id }
import ./fairness { blamed_by, is_lost_or_shortened, may_shorten_to, may_use, must_give_way }
import ./ledger { new_contact }
import ./pairs { is_covered }

pub spec fn are_too_close(a: Span, b: Span, gap: Int) -> Bool {
  Int(a.start) < Int(b.end) + gap and Int(b.start) < Int(a.end) + gap
}

// The contact is in the way of this time on this antenna, counting the turnaround.
pub spec fn obstructs(antennas: [Antenna], contact: Contact, id: Id, time: Span) -> Bool {
  contact.antenna == id and any antenna in antennas {
    antenna.id == id and are_too_close(contact.time, time, antenna.turnaround_seconds)
  }
}

pub spec fn is_busy(antennas: [Antenna], schedule: Station, id: Id, time: Span) -> Bool {
  any contact: Contact {
    schedule.count_of(contact) > 0 and obstructs(antennas, contact, id, time)
  }
}

// Something that needn't give way to the reviser has this time on this antenna.
pub spec fn is_held(request: Request, schedule: Station, antenna: Id, time: Span) -> Bool {
  any contact: Contact {
    schedule.count_of(contact) > 0
      and obstructs(request.antennas, contact, antenna, time)
      and not must_give_way(request, contact)
  }
}

// The booking's pass is held on every antenna that the booking may use.
pub spec fn is_shut_out(request: Request, schedule: Station, change: Change) -> Bool {
  change.pass is some(pass) and every antenna: Id {
    if may_use(request, change.booked, antenna) { is_held(request, schedule, antenna, pass.time) }
  }
}

// Whatever needn't give way is still on the schedule.
pub spec fn keeps_holders(request: Request, before: Station, after: Station) -> Bool {
  every contact: Contact {
    if not must_give_way(request, contact) { after.count_of(contact) >= before.count_of(contact) }
  }
}

// The contact's time is taken on every antenna that it may use.
pub spec fn has_nowhere_to_go(request: Request, schedule: Station, contact: Contact) -> Bool {
  every antenna: Id {
    if may_use(request, contact, antenna) {
      is_busy(request.antennas, schedule, antenna, contact.time)
    }
  }
}

// Another contact is in the way of the wanted time, on every antenna that this one may use. For a
// booking, it's one that can't be displaced.
pub spec fn cannot_be_whole(request: Request, schedule: Station, change: Change) -> Bool {
  every antenna: Id {
    if may_use(request, change.booked, antenna) {
      any contact: Contact {
        schedule.count_of(contact) > Int(new_contact(request, change) == contact)
          and obstructs(request.antennas, contact, antenna, wanted_time(change))
          and (change.pass is none or not must_give_way(request, contact))
      }
    }
  }
}

// Each time that the contact could be shortened to is taken, on every antenna that it may use.
pub spec fn has_no_stretch(request: Request, schedule: Station, change: Change) -> Bool {
  every antenna: Id {
    every time: Span {
      if may_use(request, change.booked, antenna) and may_shorten_to(request, change, time) {
        is_busy(request.antennas, schedule, antenna, time)
      }
    }
  }
}

// The change names the booking that it gave way to, and was in the way of that one's new place.
// That booking wasn't shortened, or it would have a whole time.
pub spec fn gave_way_to(request: Request, change: Change, mover: Contact) -> Bool {
  obstructs(request.antennas, change.booked, mover.antenna, mover.time)
    and mover.customer == request.revision.customer
    and mover.whole_time is none
    and blamed_by(change) == mover.id
}

pub spec fn had_to_go(request: Request, schedule: Station, change: Change) -> Bool {
  any mover: Contact {
    schedule.count_of(mover) > 0 and gave_way_to(request, change, mover)
  }
}

pub spec fn gives_way_for_cause(request: Request, schedule: Station, change: Change) -> Bool {
  match change.outcome {
    :reassigned(_) => had_to_go(request, schedule, change)
    :shortened(part) if part.by is not none => had_to_go(request, schedule, change)
    :displaced(_) =>
      had_to_go(request, schedule, change) and has_nowhere_to_go(request, schedule, change.booked)
    else => true
  }
}

// One of the revised passes has moved to within a turnaround of this contact, on its antenna.
pub spec fn is_crowded_out(antennas: [Antenna], changes: [Change], booked: Contact) -> Bool {
  any change in changes {
    change.outcome is :free_shift(slot) | :paid_move(slot)
      and obstructs(antennas, booked, slot.antenna, slot.time)
  }
}

// A covered booking is only shortened, or leaves the schedule, if it's crowded out.
pub spec fn keeps_covered_bookings(antennas: [Antenna], changes: [Change]) -> Bool {
  every change in changes {
    if is_covered(change) and is_lost_or_shortened(change) {
      is_crowded_out(antennas, changes, change.booked)
    }
  }
}
