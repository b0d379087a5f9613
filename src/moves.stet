// Moves contacts on the schedule.
part proofs/moves

import ./change { Cancellation, Change, Displacement, Outcome, Reassignment, Shortening, Slot }
import ./contract { Contract }
import ./placement { contact_after }
import ./priority
import ./promises { new_slot }
import ./promises/fairness { found_no_room, is_fair, is_lost_for_room, is_same_or_shortened }
import ./promises/ledger { new_contact, times_changed, times_placed }
import ./promises/pairs { is_covered }
import ./promises/room {
  cannot_be_whole, gave_way_to, had_to_go, has_no_stretch, has_nowhere_to_go, is_busy, is_shut_out,
  keeps_holders,
}
import ./request { Request }
import ./shortening
import ./station { Station }
import ./timeline { Contact, Id }

// Moves each booking that room can be found for, and returns the reservations that this displaces.
pub fn move_bookings(
  request: Request,
  edit schedule: Station,
  edit changes: List<Change>,
) -> List<Change> {
  proved require schedule.has_antennas(request.antennas)
  proved require every change in changes { is_fair(request, change) }
  proved require every change in changes {
    change.outcome is :unchanged | :too_late | :refused | :canceled(_)
  }

  proved require every contact: Contact {
    times_changed(changes, contact) <= schedule.count_of(contact)
  }

  claim every change in changes { is_fair(request, change) }
  claim every change in changes { change.outcome is not :shortened(_) }
  claim changes.size == old changes.size
  claim every index, change in changes {
    change.booked == (old changes)[index].booked and change.pass == (old changes)[index].pass
  }

  claim every contact: Contact {
    times_changed(changes, contact) == times_changed(old changes, contact)
  }

  claim if succeeds {
    every change in result { is_fair(request, change) and change.outcome is :displaced(_) }
  }

  claim if succeeds {
    every contact: Contact {
      schedule.count_of(contact)
        == (old schedule).count_of(contact)
          - times_changed(old changes, contact)
          - times_changed(result, contact)
          + times_placed(request, changes, contact)
    }
  }

  claim if succeeds {
    every change in changes {
      if found_no_room(change) { is_shut_out(request, schedule, change) }
    }
  }

  claim if succeeds {
    every change in result { had_to_go(request, schedule, change) }
  }

  // The old times are all freed first, so that no pass is blocked by a booking that's leaving.
  for at, change in changes {
    invariant every contact: Contact {
      schedule.count_of(contact)
        == (old schedule).count_of(contact)
          - times_changed(changes[..at], contact)
          + times_placed(request, changes[..at], contact)
    }

    if change.slot() is none { schedule.release(change.booked) }
  }

  // The contract promises the free shifts, so they choose before the paid moves.
  var displaced = List<Change>()
  for at, edit change in changes {
    invariant every index in 0..at {
      if changes[index].outcome is :refused { is_shut_out(request, schedule, changes[index]) }
    }

    if change.outcome is not :refused { continue }
    change.outcome = make_room(request, edit schedule, change, edit displaced) else continue
  }

  for at, edit change in changes {
    invariant every other in changes { other.outcome is not :kept | :shortened(_) }
    invariant every index, other in changes {
      if other.outcome is :refused or (index < at and found_no_room(other)) {
        is_shut_out(request, schedule, other)
      }
    }

    if change.outcome is not :canceled(Cancellation { reason: :no_room }) { continue }
    change.outcome = make_room(request, edit schedule, change, edit displaced) else continue
  }

  displaced
}

// Books the contact at its revised time, if it can, and returns its new outcome. It uses priority
// only if no antenna is free.
fn make_room(
  request: Request,
  edit schedule: Station,
  change: Change,
  edit displaced: List<Change>,
) -> Outcome? {
  proved require is_fair(request, change)
  proved require change.outcome is :refused | :canceled(Cancellation { reason: :no_room })
  proved require schedule.has_antennas(request.antennas)
  proved require every bumped in displaced { had_to_go(request, schedule, bumped) }
  proved require every bumped in displaced {
    is_fair(request, bumped) and bumped.outcome is :displaced(_)
  }

  claim every bumped in displaced { is_fair(request, bumped) and bumped.outcome is :displaced(_) }
  claim if succeeds and result is some(outcome) {
    outcome is :free_shift(_) | :paid_move(_) and is_fair(request, Change { ..change, outcome })
  }

  claim if succeeds {
    every contact: Contact {
      schedule.count_of(contact) + times_changed(displaced, contact)
        == (old schedule).count_of(contact)
          + times_changed(old displaced, contact)
          + Int(
            result is some(outcome)
              and new_contact(request, Change { ..change, outcome }) == contact
          )
    }
  }

  claim if succeeds {
    every bumped in displaced { had_to_go(request, schedule, bumped) }
  }

  claim if succeeds { keeps_holders(request, old schedule, schedule) }
  claim if succeeds and result is none { is_shut_out(request, schedule, change) }

  terms = request.contract_of(change.booked.customer)
  tolerance = terms.tolerance_seconds

  outcome = change.move_to(change.booked.antenna, tolerance)
  wanted = contact_after(request, terms, Change { ..change, outcome })

  // `place` may choose another antenna, and the rest of the contact doesn't depend on that.
  prove every antenna: Id {
    new_contact(request, Change { ..change, outcome: change.move_to(antenna, tolerance) })
      == Contact { ..wanted, antenna }
  }

  antennas = antennas_for(terms, wanted)
  if schedule.place(wanted, antennas) is some(antenna) { return change.move_to(antenna, tolerance) }

  clearance = try priority.choose_clearance(request, schedule, wanted.time, antennas)
  spec placed = Contact { ..wanted, antenna: clearance.antenna }
  for at, contact in clearance.contacts {
    invariant every other: Contact {
      schedule.count_of(other)
        == (old schedule).count_of(other) - clearance.contacts[..at].count_of(other)
    }

    invariant displaced.size == (old displaced).size + at and every index, bumped in displaced {
      if index < (old displaced).size {
        bumped == (old displaced)[index]
      } else {
        gave_way_to(request, bumped, placed)
      }
    }

    schedule.release(contact)
    displaced.push(Change {
      booked: contact,
      pass: none,
      outcome: :displaced(Displacement { by: wanted.id }),
    })
  }

  antenna = schedule.place(wanted, [clearance.antenna]) else panic("the antenna was just cleared")
  change.move_to(antenna, tolerance)
}

// Puts back each booking that its pass still covers, if that pass found no room and no move has
// taken the booked time.
pub fn keep_covered(request: Request, edit schedule: Station, edit changes: List<Change>) {
  proved require schedule.has_antennas(request.antennas)
  proved require every change in changes { is_fair(request, change) }

  claim if succeeds {
    every change in changes { is_fair(request, change) }
  }

  claim changes.size == old changes.size
  claim every index, change in changes {
    change == (old changes)[index]
      or (found_no_room((old changes)[index])
        and change == Change { ..(old changes)[index], outcome: :kept })
  }

  claim every contact: Contact {
    times_changed(changes, contact) == times_changed(old changes, contact)
  }

  claim if succeeds {
    every contact: Contact {
      schedule.count_of(contact) >= (old schedule).count_of(contact)
    }
  }

  claim if succeeds {
    every contact: Contact {
      schedule.count_of(contact) - times_placed(request, changes, contact)
        == (old schedule).count_of(contact) - times_placed(request, old changes, contact)
    }
  }

  claim if succeeds {
    every change in changes {
      if is_covered(change) and new_slot(change) is none {
        is_busy(request.antennas, schedule, change.booked.antenna, change.booked.time)
      }
    }
  }

  for at, edit change in changes {
    invariant every index in 0..at {
      if is_covered(changes[index]) and new_slot(changes[index]) is none {
        is_busy(
          request.antennas,
          schedule,
          changes[index].booked.antenna,
          changes[index].booked.time,
        )
      }
    }

    if change.slot() is not none or not change.is_covered() { continue }
    terms = request.contract_of(change.booked.customer)
    kept = contact_after(request, terms, Change { ..change, outcome: :kept })
    if schedule.place(kept, [kept.antenna]) is not none { change.outcome = :kept }
    prove schedule.antennas() == request.antennas
  }
}

// Gives each displaced reservation its time back on a free antenna, if there is one. The highest
// priority chooses first, and then the earliest. None of them displaces another.
pub fn reassign(request: Request, edit schedule: Station, displaced: [Change]) -> List<Change> {
  proved require schedule.has_antennas(request.antennas)
  proved require every change in displaced { had_to_go(request, schedule, change) }
  proved require every change in displaced {
    is_fair(request, change) and change.outcome is :displaced(_)
  }

  claim if succeeds {
    every change in result {
      is_fair(request, change) and change.outcome is :displaced(_) | :reassigned(_)
    }
  }

  claim if succeeds {
    every contact: Contact {
      times_changed(result, contact) == times_changed(displaced, contact)
    }
  }

  claim if succeeds {
    every contact: Contact {
      schedule.count_of(contact)
        == (old schedule).count_of(contact) + times_placed(request, result, contact)
    }
  }

  claim if succeeds {
    every change in result { had_to_go(request, schedule, change) }
  }

  claim if succeeds {
    every change in result {
      if change.outcome is :displaced(_) { has_nowhere_to_go(request, schedule, change.booked) }
    }
  }

  // ~ reverses the order as - would, but can't overflow.
  var changes = displaced.sorted_by(
    change => (~request.contract_of(change.booked.customer).priority, change.booked.time.start)
  )
  for at, edit change in changes {
    // The schedule only fills up, so one that found no antenna still has none.
    invariant every index in 0..at {
      if changes[index].outcome is :displaced(_) {
        has_nowhere_to_go(request, schedule, changes[index].booked)
      }
    }

    :displaced(Displacement { by }) = change.outcome else panic("these were all displaced")
    spec before = schedule
    terms = request.contract_of(change.booked.customer)
    found = schedule.place(change.booked, antennas_for(terms, change.booked))
    proof no_room_appears(request, before, schedule)
    prove schedule.antennas() == request.antennas

    antenna = found else continue
    change.outcome = :reassigned(Reassignment { by, antenna })
  }

  changes
}

// Shortens each contact that still has no room, if it can be. They choose in order, except that
// free shifts come before paid moves, as they did for their whole passes.
pub fn shorten(request: Request, edit schedule: Station, edit changes: List<Change>) {
  proved require schedule.has_antennas(request.antennas)
  proved require every change in changes { is_fair(request, change) }

  claim if succeeds {
    every change in changes { is_fair(request, change) }
  }

  claim changes.size == old changes.size
  claim if succeeds {
    every contact: Contact {
      times_changed(changes, contact) == times_changed(old changes, contact)
    }
  }

  claim if succeeds {
    every index, change in changes { is_same_or_shortened((old changes)[index], change) }
  }

  claim if succeeds {
    every contact: Contact {
      schedule.count_of(contact) >= (old schedule).count_of(contact)
    }
  }

  claim if succeeds {
    every contact: Contact {
      schedule.count_of(contact) - times_placed(request, changes, contact)
        == (old schedule).count_of(contact) - times_placed(request, old changes, contact)
    }
  }

  claim if succeeds {
    every change in changes {
      if is_lost_for_room(change) { has_no_stretch(request, schedule, change) }
    }
  }

  claim if succeeds {
    every index, change in changes {
      if cannot_be_whole(request, old schedule, (old changes)[index]) {
        cannot_be_whole(request, schedule, change)
      }
    }
  }

  for at, edit change in changes {
    invariant every index in 0..at {
      if changes[index].outcome is :refused | :displaced(_) {
        has_no_stretch(request, schedule, changes[index])
      }
    }

    if change.outcome is :refused | :displaced(_) {
      take_stretch(request, edit schedule, edit change)
    }
  }

  for at, edit change in changes {
    invariant every index, other in changes {
      if other.outcome is :refused | :displaced(_) or (index < at and is_lost_for_room(other)) {
        has_no_stretch(request, schedule, other)
      }
    }

    if change.outcome is :canceled(Cancellation { reason: :no_room }) {
      take_stretch(request, edit schedule, edit change)
    }
  }
}

// Books the contact for a part of its time, if it can. It displaces nobody.
fn take_stretch(request: Request, edit schedule: Station, edit change: Change) {
  proved require schedule.has_antennas(request.antennas)
  proved require is_fair(request, change) and is_lost_for_room(change)

  claim if succeeds {
    is_fair(request, change) and is_same_or_shortened(old change, change)
  }

  claim if succeeds and is_lost_for_room(change) { has_no_stretch(request, schedule, change) }
  claim if succeeds {
    every contact: Contact {
      schedule.count_of(contact)
        == (old schedule).count_of(contact) + Int(new_contact(request, change) == contact)
    }
  }

  claim if succeeds and cannot_be_whole(request, old schedule, old change) {
    cannot_be_whole(request, schedule, change)
  }

  // The schedule only fills up, so one that found no room still has none.
  claim if succeeds {
    every other: Change {
      if cannot_be_whole(request, old schedule, other) { cannot_be_whole(request, schedule, other) }
    }
  }

  claim if succeeds {
    every other: Change {
      if has_no_stretch(request, old schedule, other) { has_no_stretch(request, schedule, other) }
    }
  }

  terms = request.contract_of(change.booked.customer)
  antennas = antennas_for(terms, change.booked)
  Slot { antenna, time } =
    shortening.choose_stretch(request, schedule, change, antennas) else return
  by: Id? = if change.outcome is :displaced(why) { why.by } else { none }
  change.outcome = :shortened(Shortening { antenna, time, by })
  shortened = contact_after(request, terms, change)
  _ = schedule.place(shortened, [antenna]) else panic("the stretch is free")
}

// The antenna that was booked comes first, whether or not the contract lists it.
fn antennas_for(terms: Contract, contact: Contact) -> List<Id> {
  claim every antenna: Id {
    result.has(antenna) == (antenna == contact.antenna or terms.antennas.has(antenna))
  }

  [contact.antenna] + terms.antennas.filter(id => id != contact.antenna)
}
