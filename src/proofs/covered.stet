// Why only a move can keep a covered booking from its booked time.
part of reconciliation

internal proof fn listed_once(contacts: [Contact], contact: Contact) {
  require contacts.all_distinct(each => each.id)

  claim contacts.count_of(contact) <= 1
}

// A booking was clear of every other contact on the old schedule, so what's in its way is new.
proof fn only_a_move_is_in_the_way(
  request: Request,
  before: Station,
  after: Station,
  changes: [Change],
  index: Int,
) {
  require before.has_antennas(request.antennas)
  require every contact: Contact { before.count_of(contact) <= 1 }
  require every change in changes { change.outcome is not :reassigned(_) | :shortened(_) }
  require every contact: Contact { times_changed(changes, contact) <= before.count_of(contact) }
  require every contact: Contact {
    after.count_of(contact)
      <= before.count_of(contact)
        - times_changed(changes, contact)
        + times_placed(request, changes, contact)
  }

  require 0 <= index < changes.size, new_slot(changes[index]) is none
  require is_busy(
    request.antennas,
    after,
    changes[index].booked.antenna,
    changes[index].booked.time,
  )

  claim is_crowded_out(request.antennas, changes, changes[index].booked)

  booked = changes[index].booked
  prove every change in changes { before.count_of(change.booked) > 0 }
  prove every other: Contact {
    if before.count_of(other) > 0
        and obstructs(request.antennas, other, booked.antenna, booked.time) {
      other == booked
    }
  }

  prove every other: Contact {
    if after.count_of(other) > 0
        and obstructs(request.antennas, other, booked.antenna, booked.time) {
      any change in changes {
        new_contact(request, change) == other and change.outcome is :free_shift(_) | :paid_move(_)
      }
    }
  }
}

// Only a booking that had no time left is shortened, and the moves stay as they were.
proof fn shortening_crowds_nobody_out(antennas: [Antenna], before: [Change], after: [Change]) {
  require keeps_covered_bookings(antennas, before), before.size <= after.size
  require every index, change in after {
    if index < before.size {
      is_same_or_shortened(before[index], change)
    } else {
      change.pass is none
    }
  }

  claim keeps_covered_bookings(antennas, after)
}
