// Why only a move can keep a covered booking from its booked time.
part of reconciliation

// Once the covered bookings have been put back, any that wasn't has a move in its way.
proof fn only_moves_crowd_out(
  request: Request,
  before: Station,
  after: Station,
  changes: [Change],
) {
  require before.has_antennas(request.antennas)
  require old_contacts(request).all_distinct(contact => contact.id)
  require every contact: Contact {
    times_changed(changes, contact) <= before.count_of(contact)
      and before.count_of(contact) == old_contacts(request).count_of(contact)
  }

  require every contact: Contact {
    after.count_of(contact)
      <= before.count_of(contact)
        - times_changed(changes, contact)
        + times_placed(request, changes, contact)
  }

  require every change in changes { change.outcome is not :reassigned(_) | :shortened(_) }
  require every change in changes {
    if is_covered(change) and new_slot(change) is none {
      is_busy(request.antennas, after, change.booked.antenna, change.booked.time)
    }
  }

  claim keeps_covered_bookings(request.antennas, changes)

  prove every index, change in changes {
    if is_covered(change) and new_slot(change) is none {
      is_crowded_out(request.antennas, changes, change.booked)
    }
  } by {
    only_a_move_is_in_the_way(request, before, after, changes, index)
  }
}

// A booking was clear of every other contact on the old schedule, so what's in its way is new.
proof fn only_a_move_is_in_the_way(
  request: Request,
  before: Station,
  after: Station,
  changes: [Change],
  index: Int,
) {
  require before.has_antennas(request.antennas)
  require every contact: Contact { before.count_of(contact) <= 1 }
  require every change in changes { change.outcome is not :reassigned(_) | :shortened(_) }
  require every contact: Contact { times_changed(changes, contact) <= before.count_of(contact) }
  require every contact: Contact {
    after.count_of(contact)
      <= before.count_of(contact)
        - times_changed(changes, contact)
        + times_placed(request, changes, contact)
  }

  require 0 <= index < changes.size, new_slot(changes[index]) is none
  require is_busy(
    request.antennas,
    after,
    changes[index].booked.antenna,
    changes[index].booked.time,
  )

  claim is_crowded_out(request.antennas, changes, changes[index].booked)

  booked = changes[index].booked
  prove every change in changes { before.count_of(change.booked) > 0 }
  prove every other: Contact {
    if before.count_of(other) > 0
        and obstructs(request.antennas, other, booked.antenna, booked.time) {
      other == booked
    }
  }

  prove every other: Contact {
    if after.count_of(other) > 0
        and obstructs(request.antennas, other, booked.antenna, booked.time) {
      any change in changes {
        new_contact(request, change) == other and change.outcome is :free_shift(_) | :paid_move(_)
      }
    }
  }
}

// Only a booking that had no time left is shortened, and the moves stay as they were.
proof fn shortening_crowds_nobody_out(antennas: [Antenna], before: [Change], after: [Change]) {
  require keeps_covered_bookings(antennas, before), before.size <= after.size
  require every index, change in after {
    if index < before.size {
      is_same_or_shortened(before[index], change)
    } else {
      change.pass is none
    }
  }

  claim keeps_covered_bookings(antennas, after)
}
