// The library's entry point: `reconcile` turns a Request into a Reconciliation. It uses no ports,
// so the same request always gets the same answer.
import json { Json }
import ./billing { Line }
import ./change { Change }
import ./contract { Contract }
import ./moves
import ./pairing
import ./request { Pass, Request, Revision }
import ./statement { Statement }
import ./station { Station }

pub data Reconciliation is Json {
  lines: List<Line>,  // each booking in order of time, then each reservation that gave way
  unpaired_passes: List<Pass>,  // these aren't booked
  statements: List<Statement>,
  schedule: Station,
}

// Fails with a Problem if the request contradicts itself, or with AmountTooLarge.
pub fn reconcile(request: Request) -> Reconciliation uses nothing {
  claim if succeeds { result.schedule.has_antennas(request.antennas) }

  request.validate()
  revision = request.revision
  terms = request.contract_of(revision.customer)
  var schedule = Station(request.antennas, request.reservations + revision.contacts_in_order())
  var changes = pair_bookings(revision, terms)
  displaced = moves.move_bookings(request, edit schedule, edit changes)
  changes += moves.reassign(request, edit schedule, displaced)
  lines = changes.map(
    change => billing.bill(
      change,
      request.contract_of(change.booked.customer),
      revision.received_at,
    )
  )

  paired = Set.of(changes.filter_map(change => change.pass?.id))
  unpaired_passes = revision.passes_in_order().filter(pass => not paired.has(pass.id))
  statements = statement.statements(request, schedule, lines)
  Reconciliation { lines, unpaired_passes, statements, schedule }
}

fn pair_bookings(revision: Revision, terms: Contract) -> List<Change> {
  bookings = revision.contacts_in_order()
  passes = revision.passes_in_order()
  partners = pairing.pair(
    bookings.map(booking => booking.time),
    passes.map(pass => pass.time),
    terms.tolerance_seconds,
    revision.pairing_window_seconds,
  )

  var changes = List<Change>()
  for index, booking in bookings {
    pass = partners[index].map(partner => passes[partner])
    changes.push(Change(booking, pass, terms.tolerance_seconds, revision.received_at))
  }

  changes
}
