// What a customer can count on. Each part has one subject, and its guarantees come in the order of
// the rules in NOTES.md, which they name. They follow from the claims of `reconcile`. Where they
// can, they start from the request and the new schedule, so that a line that's missing or
// mislabeled can't satisfy them.
part guarantees/schedule, guarantees/fees, guarantees/airtime, guarantees/minimums
part proofs/fees, proofs/ledger

import time { YearMonth }
import ./billing { Charges, Line }
import ./change { Change }
import ./contract { Contract }
import ./promises {
  changes_of, contains, contract_for, is_within_whole_time, length, new_length, new_slot,
  old_contacts, wanted_time,
}
import ./promises/fairness {
  answers_for, blamed_by, has_begun, is_fair, is_lost_for_room, may_shorten_to, may_use,
  must_give_way,
}
import ./promises/ledger {
  changes_each_once, explains_schedule, has_all_its_time, has_id, is_intact, is_true_of,
  new_contact, times_changed, times_placed,
}
import ./promises/minimums {
  belongs_to, contacts_on, lines_of, old_shortfall, seconds_for, seconds_given_up, seconds_in,
  seconds_lost, seconds_taken,
}
import ./promises/money {
  cents, cents_for, cost_to_cancel, extra_seconds, has_no_fee, is_billed_by, is_made_good,
  is_written_off, taken_from, tier_percent, total_cost,
}
import ./promises/pairs {
  is_covered, is_near, is_near_booking, is_within_tolerance, would_overtake,
}
import ./promises/room { is_busy, is_crowded_out, obstructs }
import ./promises/settling { settled, settled_after, settled_seconds_field, settled_seconds_fit }
import ./reconciliation { reconcile }
import ./request { Pass, Request }
import ./span { Span, months_are_in_order }
import ./statement { Statement }
import ./station { Station }
import ./timeline { Contact, Id, Timeline }
