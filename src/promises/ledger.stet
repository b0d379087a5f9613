// Promises that the changes account for every contact on the old schedule and the new one.
import ../change { Change, Slot }
import ../promises { booked_contacts, contains, new_slot, old_contacts, wanted_time }
import ../request { Request }
import ../span { Span }
import ../station { Station }
import ../timeline { Contact, Id }
import ./pairs { is_within_tolerance }
import ./settling { settled_seconds_field }

pub spec fn placed_at(request: Request, change: Change, slot: Slot, whole_time: Span?) -> Contact {
  Contact {
    ..change.booked,
    antenna: slot.antenna,
    time: slot.time,
    whole_time,
    settled_seconds: settled_seconds_field(
      request, change.booked, change.pass, slot.time, whole_time,
    ),
  }
}

// A contact that has its whole pass is no longer shortened from anything.
pub spec fn moved_to(request: Request, change: Change, slot: Slot) -> Contact {
  placed_at(request, change, slot, none)
}

// What a change says is on the schedule in place of its booked contact.
pub spec fn new_contact(request: Request, change: Change) -> Contact? {
  slot = try new_slot(change)
  match change.outcome {
    :free_shift(_) | :paid_move(_) => moved_to(request, change, slot)
    :kept if is_within_tolerance(request, change) =>
      placed_at(request, change, slot, wanted_time(change))
    :shortened(_) => placed_at(
      request,
      change,
      slot,
      change.pass?.time else change.booked.whole_time else change.booked.time,
    )
    else => Contact { ..change.booked, antenna: slot.antenna }
  }
}

// How many of these changes are to the contact, and how many leave it on the schedule.
pub spec fn times_changed(changes: [Change], contact: Contact) -> Int {
  changes.count(change => change.booked == contact)
}

pub spec fn times_placed(request: Request, changes: [Change], contact: Contact) -> Int {
  changes.count(change => new_contact(request, change) == contact)
}

// The schedule is the old one, less each contact that was changed, plus what it was changed to.
pub spec fn explains_schedule(request: Request, changes: [Change], schedule: Station) -> Bool {
  every contact: Contact {
    schedule.count_of(contact)
      == old_contacts(request).count_of(contact)
        - times_changed(changes, contact)
        + times_placed(request, changes, contact)
  }
}

// Each booking has one change. Any other change is the only one to another customer's reservation.
pub spec fn changes_each_once(request: Request, changes: [Change]) -> Bool {
  every contact: Contact {
    if contact.customer == request.revision.customer {
      times_changed(changes, contact) == booked_contacts(request.revision).count_of(contact)
    } else {
      times_changed(changes, contact) <= request.reservations.count_of(contact)
    }
  }
}

pub spec fn has_id(schedule: Station, id: Id) -> Bool {
  any contact: Contact { contact.id == id and schedule.count_of(contact) > 0 }
}

// The schedule has what the change says it has, and nothing else with that id.
pub spec fn is_true_of(request: Request, schedule: Station, change: Change) -> Bool {
  claim if result {
    has_id(schedule, change.booked.id) == (new_slot(change) is not none)
  } by {
    if new_contact(request, change) is some(contact) {
      prove if result { schedule.count_of(contact) > 0 }
    }
  }

  every contact: Contact {
    if contact.id == change.booked.id {
      (schedule.count_of(contact) > 0) == (new_contact(request, change) == contact)
    }
  }
}

// The contact is on the schedule just as it was, but perhaps on another antenna.
pub spec fn is_intact(schedule: Station, contact: Contact) -> Bool {
  any antenna: Id { schedule.count_of(Contact { ..contact, antenna }) > 0 }
}

// The contact is on the schedule for at least its booked time, on one antenna or another.
pub spec fn has_all_its_time(schedule: Station, booked: Contact) -> Bool {
  any contact: Contact {
    schedule.count_of(contact) > 0
      and contact.id == booked.id
      and contains(contact.time, booked.time)
  }
}
