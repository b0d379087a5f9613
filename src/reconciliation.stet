// `reconcile` turns a Request into a Reconciliation. Its claims describe the result, and
// guarantees.stet proves the rules of NOTES.md from them.
part proofs/counts, proofs/covered, proofs/pairs

import json { Json }
import ./billing { Line }
import ./change { Change }
import ./moves
import ./pairing
import ./promises {
  booked_contacts, changes_of, contract_for, is_within_whole_time, new_slot, old_contacts,
}
import ./promises/fairness { found_no_room, is_fair, is_lost_for_room, is_same_or_shortened }
import ./promises/ledger {
  changes_each_once, explains_schedule, new_contact, times_changed, times_placed,
}
import ./promises/minimums { adds_up, leaves_none_out }
import ./promises/money { is_billed_by }
import ./promises/pairs {
  has_free_booking, is_covered, is_free_pair, is_within_tolerance, misses_no_free_shift,
  names_passes_in_order, would_overtake,
}
import ./promises/room {
  cannot_be_whole, gives_way_for_cause, has_no_stretch, is_busy, is_crowded_out, is_shut_out,
  keeps_covered_bookings, obstructs,
}
import ./promises/settling { settled_seconds_fit }
import ./request { Pass, Request, Revision }
import ./statement { Statement }
import ./station { Station }
import ./timeline { Antenna, Contact }

pub data Reconciliation is Json {
  lines: List<Line>,  // each booking in order of time, then each reservation that gave way
  unpaired_passes: List<Pass>,  // these aren't booked
  statements: List<Statement>,
  schedule: Station,
}

// Fails with a Problem if the request contradicts itself, or with AmountTooLarge.
pub fn reconcile(request: Request) -> Reconciliation uses nothing {
  // A request is refused if a whole time leaves out some of its contact.
  claim if succeeds {
    old_contacts(request).all(contact => is_within_whole_time(contact))
  }

  // A Station's own claims keep its contacts apart, and these are the turnarounds that they count.
  claim if succeeds { result.schedule.has_antennas(request.antennas) }

  // The new schedule differs from the old one by just what the lines say.
  claim if succeeds { old_contacts(request).all_distinct(contact => contact.id) }
  claim if succeeds {
    explains_schedule(request, changes_of(result.lines), result.schedule)
  }

  claim if succeeds { changes_each_once(request, changes_of(result.lines)) }

  // No pass goes to two bookings, and none that would have been free is passed over.
  claim if succeeds { names_passes_in_order(request, changes_of(result.lines)) }
  claim if succeeds { misses_no_free_shift(request, changes_of(result.lines)) }

  // The unpaired passes are just those that no line names, in order of time.
  claim if succeeds {
    every pass: Pass {
      result.unpaired_passes.has(pass)
        == (request.revision.passes.has(pass)
          and every line in result.lines { line.change.pass != pass })
    }
  }

  claim if succeeds {
    result.unpaired_passes.map(pass => pass.time.start).is_sorted()
  }

  // A pass that fits is moved. One that's turned down is held on every antenna that it may use.
  claim if succeeds {
    every line in result.lines {
      if found_no_room(line.change) { is_shut_out(request, result.schedule, line.change) }
    }
  }

  // A contact is only shortened if there's no room for all of it.
  claim if succeeds {
    every line in result.lines {
      if line.change.outcome is :shortened(_) {
        cannot_be_whole(request, result.schedule, line.change)
      }
    }
  }

  // A contact is only lost for lack of room if no stretch that it could be shortened to is free.
  claim if succeeds {
    every line in result.lines {
      if is_lost_for_room(line.change) { has_no_stretch(request, result.schedule, line.change) }
    }
  }

  // A reservation that gave way was in the way of the booking that its line names. It only loses
  // all its time if no antenna that it may use is free.
  claim if succeeds {
    every line in result.lines { gives_way_for_cause(request, result.schedule, line.change) }
  }

  // If its pass still covers it, a booking is only lost or shortened for another pass that has
  // moved.
  claim if succeeds {
    keeps_covered_bookings(request.antennas, changes_of(result.lines))
  }

  // Each outcome fits the facts, and each amount is what the customer's own contract says.
  claim if succeeds {
    every line in result.lines {
      is_fair(request, line.change)
        and contract_for(request, line.change.booked.customer) is some(terms)
        and is_billed_by(terms, request.revision.received_at, line)
    }
  }

  // A request is refused if a contact's new settled seconds wouldn't fit.
  claim if succeeds {
    every line in result.lines { settled_seconds_fit(line) }
  }

  // Every customer has a statement for each month that's due, and all of its figures are right.
  claim if succeeds { leaves_none_out(request, result.lines, result.statements) }
  claim if succeeds {
    every row in result.statements { adds_up(request, result.schedule, result.lines, row) }
  }

  request.validate()
  revision = request.revision
  (changes, schedule) = rebook(request)
  lines = changes.map(
    change => billing.bill(
      change,
      request.contract_of(change.booked.customer),
      revision.received_at,
    )
  )

  unpaired_passes = find_unpaired(revision, changes)
  statements = statement.statements(request, schedule, lines)
  Reconciliation { lines, unpaired_passes, statements, schedule }
}

// Returns what becomes of each contact that the revision affects, and the new schedule. Each step
// gets the room that the ones before it leave, so their order decides who gets what.
fn rebook(request: Request) -> (List<Change>, Station) {
  proved require old_contacts(request).all_distinct(contact => contact.id)

  claim if succeeds { result.1.has_antennas(request.antennas) }
  claim if succeeds {
    every change in result.0 { is_fair(request, change) }
  }

  claim if succeeds {
    every change in result.0 {
      if found_no_room(change) { is_shut_out(request, result.1, change) }
    }
  }

  claim if succeeds {
    every change in result.0 { gives_way_for_cause(request, result.1, change) }
  }

  claim if succeeds {
    every change in result.0 {
      if is_lost_for_room(change) { has_no_stretch(request, result.1, change) }
    }
  }

  claim if succeeds {
    every change in result.0 {
      if change.outcome is :shortened(_) { cannot_be_whole(request, result.1, change) }
    }
  }

  claim if succeeds { keeps_covered_bookings(request.antennas, result.0) }
  claim if succeeds { explains_schedule(request, result.0, result.1) }
  claim if succeeds { changes_each_once(request, result.0) }
  claim if succeeds {
    names_passes_in_order(request, result.0) and misses_no_free_shift(request, result.0)
  }

  var schedule =
    Station(request.antennas, request.reservations + request.revision.contacts_in_order())
  var changes = pair_bookings(request)
  spec before = schedule
  spec paired = changes

  // 1. Bookings move to their whole passes. This is the only step that displaces anyone.
  displaced = moves.move_bookings(request, edit schedule, edit changes)

  // 2. A booking whose pass found no room keeps its booked time, if that pass still covers it.
  moves.keep_covered(request, edit schedule, edit changes)
  proof only_moves_crowd_out(request, before, schedule, changes)
  spec moved = changes

  // 3. Bookings that still have no room take a part of their passes.
  moves.shorten(request, edit schedule, edit changes)
  proof only_reservations_are_displaced(request, schedule, changes, displaced)

  // 4. Displaced reservations take all of their time on another antenna.
  var gave_way = moves.reassign(request, edit schedule, displaced)

  // 5. Those that found none take a part of their time. `shorten` runs twice because step 4 has to
  // come between: a booking gets its part before a lower priority can be reassigned into that time,
  // and a reservation is only shortened if it can't be reassigned whole.
  moves.shorten(request, edit schedule, edit gave_way)

  proof pairs_still_hold(request, paired, changes + gave_way)
  proof shortening_crowds_nobody_out(request.antennas, moved, changes + gave_way)
  (changes + gave_way, schedule)
}

fn pair_bookings(request: Request) -> List<Change> {
  claim if succeeds {
    every change in result {
      is_fair(request, change)
        and change.outcome is :unchanged | :too_late | :refused | :canceled(_)
    }
  }

  claim if succeeds {
    every contact: Contact {
      times_changed(result, contact) == booked_contacts(request.revision).count_of(contact)
    }
  }

  claim if succeeds {
    names_passes_in_order(request, result) and misses_no_free_shift(request, result)
  }

  revision = request.revision
  now = revision.received_at
  terms = request.contract_of(revision.customer)
  bookings = revision.contacts_in_order()
  passes = revision.passes_in_order()
  revised_times = passes.map(pass => pass.time)
  partners = pairing.pair(
    bookings, revised_times, terms.tolerance_seconds, revision.pairing_window_seconds, now,
  )

  var changes = List<Change>()
  for index, booking in bookings {
    invariant changes.size == index and every at, change in changes {
      change.booked == bookings[at] and change.pass == partners[at].map(partner => passes[partner])
    }

    pass = partners[index].map(partner => passes[partner])
    changes.push(Change(booking, pass, terms.tolerance_seconds, now))
  }

  // The passes are in order and apart, so those that are paired are too.
  prove every later in 0..passes.size {
    every earlier in 0..later { passes[earlier].time.end <= passes[later].time.start }
  }

  prove every pass in passes { revision.passes.has(pass) }

  // This restates the claim of `pair` for the changes.
  prove every at, change in changes {
    every index, pass in passes {
      if is_free_pair(change.booked, pass.time, terms.tolerance_seconds, now) {
        is_within_tolerance(request, change)
          or has_free_booking(request, changes, pass)
          or would_overtake(request, changes, change.booked, pass)
      }
    }
  } by {
    prove is_free_pair(bookings[at], revised_times[index], terms.tolerance_seconds, now)
    prove every other, booking in bookings {
      if partners[other] == index
          and is_free_pair(booking, pass.time, terms.tolerance_seconds, now) {
        changes[other].pass == pass and is_within_tolerance(request, changes[other])
      }
    }
  }

  changes
}

fn find_unpaired(revision: Revision, changes: [Change]) -> List<Pass> {
  proved require revision.passes.all_distinct(pass => pass.id)
  proved require every change in changes {
    if change.pass is some(pass) { revision.passes.has(pass) }
  }

  claim every pass: Pass {
    result.has(pass)
      == (revision.passes.has(pass) and every change in changes { change.pass != pass })
  }

  claim result.map(pass => pass.time.start).is_sorted()

  paired = Set.of(changes.filter_map(change => change.pass?.id))
  prove every pass in revision.passes {
    paired.has(pass.id) == any change in changes { change.pass == pass }
  }

  revision.passes_in_order().filter(pass => not paired.has(pass.id))
}
