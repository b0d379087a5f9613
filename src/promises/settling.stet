// Promises about settled seconds, which come off a least billed length.
import ../billing { Line }
import ../contract { Contract }
import ../promises { contract_for, length, new_length, new_slot }
import ../request { Pass, Request }
import ../span { Instant, Span }
import ../timeline { Contact, SettledSeconds }
import ./money { pays_for_cut, tier_percent }
import ./pairs { is_near_booking }

pub spec fn settled(contact: Contact) -> Int {
  contact.settled_seconds else (length(contact.whole_time else contact.time) - length(contact.time))
}

// A contact's settled seconds, once it has this length and so many more are paid for or waived.
pub spec fn settled_with(booked: Contact, left: Int, more: Int) -> Int {
  max(settled(booked) + more - max(left - length(booked.time), 0), 0)
}

pub spec fn settled_after(line: Line) -> Int {
  more = line.charges.paid_seconds + line.charges.waived_seconds
  settled_with(line.change.booked, new_length(line.change), more)
}

// The new settled seconds fit in 64 bits, unless the contact is gone and so has none.
pub spec fn settled_seconds_fit(line: Line) -> Bool {
  new_slot(line.change) is none or settled_after(line) <= Int.max_value()
}

// What a line will pay for or waive, if it leaves its contact this many seconds.
pub spec fn seconds_to_settle(
  terms: Contract,
  now: Instant,
  booked: Contact,
  pass: Pass?,
  left: Int,
) -> Int {
  wanted = pass?.time else return length(booked.time) - left
  if is_near_booking(booked, wanted, terms.tolerance_seconds) {
    return max(min(length(booked.time), length(wanted)) - left, 0)
  }

  cut = length(booked.time) - left
  percent = tier_percent(terms.cancellation, Int(booked.time.start) - Int(now))
  if pays_for_cut(terms, cut, percent) { (cut * percent + 99) / 100 } else { 0 }
}

// The settled_seconds of a contact with a new time. It's left out where that means the same.
pub spec fn settled_seconds_field(
  request: Request,
  booked: Contact,
  pass: Pass?,
  time: Span,
  whole_time: Span?,
) -> SettledSeconds? {
  opaque

  terms = try contract_for(request, booked.customer)
  more = seconds_to_settle(terms, request.revision.received_at, booked, pass, length(time))
  seconds = settled_with(booked, length(time), more)
  if seconds == length(whole_time else time) - length(time) or seconds > Int.max_value() {
    return none
  }

  seconds
}
