// Why no contact is changed both as a booking and as a reservation.
part of reconciliation

// Only the reviser's contacts were placed, and only others' were displaced. So each of those was a
// reservation, and not a booking that had just moved.
proof fn only_reservations_are_displaced(
  request: Request,
  schedule: Station,
  changes: [Change],
  displaced: [Change],
) {
  require every change in changes { change.booked.customer == request.revision.customer }
  require every change in displaced { change.booked.customer != request.revision.customer }
  require every contact: Contact {
    schedule.count_of(contact)
      <= old_contacts(request).count_of(contact)
        - times_changed(displaced, contact)
        + times_placed(request, changes, contact)
  }

  claim every contact: Contact {
    if contact.customer == request.revision.customer {
      times_changed(displaced, contact) == 0
    } else {
      times_changed(changes, contact) == 0
        and times_changed(displaced, contact) <= request.reservations.count_of(contact)
    }
  }

  prove every contact: Contact {
    if contact.customer != request.revision.customer {
      times_placed(request, changes, contact) == 0
    }
  }
}
