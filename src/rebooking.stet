// The library's entry point: `reconcile` turns a Request into a Reconciliation. It uses no ports,
// so the same request always gets the same answer.
import json { Json }
import ./change { Cancellation, Change, Slot }
import ./contract { Contract }
import ./pairing
import ./request { Pass, Request, Revision }
import ./station { Station }
import ./timeline { Contact, Id }

pub data Reconciliation is Json {
  changes: List<Change>,        // each booking, in order of time
  unpaired_passes: List<Pass>,  // these aren't booked
  schedule: Station,
}

// Fails with a Problem if the request contradicts itself.
pub fn reconcile(request: Request) -> Reconciliation uses nothing {
  claim if succeeds { result.schedule.has_antennas(request.antennas) }

  request.validate()
  revision = request.revision
  terms = request.contract_of(revision.customer)
  var schedule = Station(request.antennas, request.reservations + revision.contacts_in_order())
  var changes = pair_bookings(revision, terms)
  move_bookings(edit schedule, edit changes, terms)

  paired = Set.of(changes.filter_map(change => change.pass?.id))
  unpaired_passes = revision.passes_in_order().filter(pass => not paired.has(pass.id))
  Reconciliation { changes, unpaired_passes, schedule }
}

fn pair_bookings(revision: Revision, terms: Contract) -> List<Change> {
  bookings = revision.contacts_in_order()
  passes = revision.passes_in_order()
  partners = pairing.pair(
    bookings.map(booking => booking.time),
    passes.map(pass => pass.time),
    terms.tolerance_seconds,
    revision.pairing_window_seconds,
  )

  var changes = List<Change>()
  for index, booking in bookings {
    pass = partners[index].map(partner => passes[partner])
    changes.push(Change(booking, pass, terms.tolerance_seconds, revision.received_at))
  }

  changes
}

fn move_bookings(edit schedule: Station, edit changes: List<Change>, terms: Contract) {
  // All the old times are freed first, so that no pass is blocked by a booking that's about to
  // move.
  for change in changes {
    if change.slot() is none { schedule.release(change.booked) }
  }

  // The contract promises the free shifts, so they choose before the paid moves.
  for edit change in changes {
    if change.outcome is :refused and find_room(edit schedule, change, terms) is some(slot) {
      change.outcome = :free_shift(slot)
    }
  }

  for edit change in changes {
    if change.outcome is :canceled(Cancellation { reason: :no_room })
        and find_room(edit schedule, change, terms) is some(slot) {
      change.outcome = :paid_move(slot)
    }
  }
}

// Books the contact at its revised time, if it can.
fn find_room(edit schedule: Station, change: Change, terms: Contract) -> Slot? {
  pass = change.pass else panic("only a paired booking is moved")
  wanted = Contact { ..change.booked, time: pass.time }
  antenna = try schedule.place(wanted, antennas_for(wanted, terms))
  Slot { antenna, time: pass.time }
}

// The antenna that was booked comes first, whether or not the contract lists it.
fn antennas_for(contact: Contact, terms: Contract) -> List<Id> {
  [contact.antenna] + terms.antennas.filter(antenna => antenna != contact.antenna)
}
