// The contact that a change puts on the new schedule.
import ./billing
import ./change { Change, Slot }
import ./contract { Contract }
import ./promises { contract_for }
import ./promises/fairness { is_fair }
import ./promises/ledger { new_contact }
import ./request { Request }
import ./span { Span }
import ./timeline { Contact }

// `terms` is the contract of the contact's customer.
pub fn contact_after(request: Request, terms: Contract, change: Change) -> Contact {
  proved require contract_for(request, change.booked.customer) == terms, is_fair(request, change)

  claim if succeeds { new_contact(request, change) == result }

  booked = change.booked
  Slot { antenna, time } =
    change.slot() else panic("this change takes its contact off the schedule")

  // The whole time is what the contact would have had if there were room. Its next shift is
  // measured from there too, so that the station's cut doesn't look like the customer's shift.
  whole_time: Span? = match change.outcome {
    :free_shift(_) | :paid_move(_) => none
    :shortened(_) => change.pass?.time else booked.whole_time else booked.time

    // Beyond tolerance it would have paid to move, so that pass mustn't become a free one.
    :kept if change.is_within(terms.tolerance_seconds) => change.wanted_time()
    else => return Contact { ..booked, antenna }
  }

  // The settled seconds are left out where that means the same.
  settled = billing.settle(change, terms, request.revision.received_at).settled_seconds
  var contact = Contact { ..booked, antenna, time, whole_time, settled_seconds: none }
  if contact.settled() != settled { contact.settled_seconds = settled }
  contact
}
