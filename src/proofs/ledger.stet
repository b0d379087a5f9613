// What follows from counting each contact on the old schedule, in the changes and on the new one.
part of rebooking

proof fn listed_once(contacts: [Contact], contact: Contact) {
  require contacts.all_distinct(each => each.id)

  claim contacts.count_of(contact) <= 1
}

proof fn changed_twice(changes: [Change], a: Int, b: Int) {
  require 0 <= a < b < changes.size, changes[a].booked == changes[b].booked

  claim times_changed(changes, changes[a].booked) >= 2

  prove changes == changes[..b] + changes[b..]
  prove times_changed(changes[..b], changes[a].booked) >= 1
  prove times_changed(changes[b..], changes[a].booked) >= 1
}

proof fn each_change_is_true(request: Request, changes: [Change], schedule: Station, index: Int) {
  require old_contacts(request).all_distinct(contact => contact.id)
  require explains_schedule(request, changes, schedule), changes_each_once(request, changes)
  require 0 <= index < changes.size

  claim is_true_of(schedule, changes[index])

  was = old_contacts(request)
  booked = changes[index].booked
  prove every contact: Contact { times_changed(changes, contact) <= was.count_of(contact) }
  prove every change in changes { was.has(change.booked) } by {
    prove times_changed(changes, change.booked) > 0
  }

  listed_once(was, booked)
  prove every at, other in changes {
    if other.booked.id == booked.id { at == index }
  } by {
    prove other.booked == booked
    if at != index { changed_twice(changes, min(at, index), max(at, index)) }
  }

  prove every contact: Contact {
    if contact.id == booked.id { was.count_of(contact) == times_changed(changes, contact) }
  }

  prove every contact: Contact {
    if contact.id == booked.id {
      (times_placed(changes, contact) > 0) == (new_contact(changes[index]) == contact)
    }
  }
}

proof fn kept_or_displaced(
  request: Request,
  changes: [Change],
  schedule: Station,
  contact: Contact,
) {
  require old_contacts(request).all_distinct(each => each.id)
  require explains_schedule(request, changes, schedule), changes_each_once(request, changes)
  require every change in changes { is_fair(request, change) }
  require request.reservations.has(contact)

  claim is_kept(schedule, contact)
    or any change in changes { change.booked == contact and change.outcome is :displaced(_) }

  listed_once(old_contacts(request), contact)
  prove booked_contacts(request.revision).count_of(contact) == 0
  if changes.find_where(change => change.booked == contact) is some(index) {
    prove times_changed(changes, contact) > 0
    prove contact.customer != request.revision.customer
    each_change_is_true(request, changes, schedule, index)
    if changes[index].outcome is :reassigned(move) {
      prove schedule.count_of(Contact { ..contact, antenna: move.antenna }) > 0
    }
  } else {
    prove schedule.count_of(Contact { ..contact, antenna: contact.antenna }) > 0
  }
}
