# Notes

## Open questions
None.

## Rules that must always hold
**The schedule**

1. No antenna has overlapping contacts, counting turnaround seconds.
2. No booking vanishes: it's on the new schedule, or I'm told what became of it.
3. If my pass still covers my booking, I don't lose that booking, unless another of my revised passes
   has moved into its turnaround.
4. Only a customer of higher priority can take my time, and then I get my contract's credit.
5. My shortened contact lies within my pass or my reserved time, is never under my contract's
   shortest, and displaces nobody.
6. If my contract allows shortening, I never lose a contact for lack of room while a stretch that I
   could use stays free.

**Fees**

7. I pay no fee if my paired pass is within my contract's tolerance of my booked time or its
   `whole_time`. So if my booking is kept or shortened for such a pass, a next one within tolerance of
   that pass is free too.
8. Canceling never costs me more than the booking would have.
9. A paid move, airtime and fee together, never costs less than canceling would have, but for one
   cent of rounding.
10. No line has both a change fee and a cancellation fee.

**Airtime**

11. I'm never billed for time that the station takes away.
12. A least billed length changes nothing in the result but airtime. That is never under the price of
    my contact's real length, and never over the price of that or the least length, whichever is longer.
13. From one revision to the next, under the same contract, my contact's airtime stays the same if it
    keeps its time, and only rises if it gets longer.

**Minimums**

14. Time that the station takes away never counts against my monthly minimum.

## Other rules
**Pairing**
- A pass is the same pass if it moved no more than the pairing window (45 minutes by default), or the
  tolerance if that's wider. With a `whole_time`, the lesser of the two shifts counts.
- Pairing is one to one, and keeps passes in order. It finds the most free shifts, then the most pairs,
  then the least shift in all, and a tie goes to the earlier pass or booking. So a booking can be
  charged though a pass matches it or covers it, if another booking has that pass, or if only its
  `whole_time` would make the other order free.
- A contact or a pass has begun if it starts at or before the moment that the revision is received. A
  booking that has begun isn't paired with a pass that's still to come, unless the two overlap.

**Finding room,** in this order
1. Free shifts and then paid moves try their whole passes, each group in order of time. A pass tries
   its booked antenna, and then its contract's in order, at no charge. If none is free, it clears the
   one with the lowest top priority in the way, and then the fewest seconds. It doesn't choose again if
   a later pass clears another. A reservation can't be displaced once it has begun, or within its
   contract's `protection_seconds` of its start.
2. A covered booking that found no room is kept, on its booked antenna only. It displaces nobody.
3. Bookings that still have no room are shortened, in the order of step 1.
4. Reservations that gave way take any free antenna that their contracts allow, highest priority first
   and then earliest. They displace nobody.
5. Those that are still displaced are shortened, in the order of step 4.

**Shortening**
- `shortest_contact_seconds` is at least 1, and doesn't limit a whole pass.
- The stretch may be on any antenna that the contact may use. A tie goes to the antenna that it tries
  first, and then to the earlier stretch. A stretch is passed over if it starts in a later UTC month
  than the booked time and any paired pass both do.

**`whole_time`**
- A booking that's shortened, or kept for a pass within tolerance, takes that pass as its `whole_time`.
  A shortened reservation keeps the one that it had, or else takes its reserved time. A move to a
  whole pass drops it, and nothing else changes it.
- It holds no antenna, and may overlap anything. Notice, covering and cut time go by `time`.

**Settled seconds**
- A line adds its paid and waived seconds to its contact's, and takes off any seconds by which the
  contact grew, never going below 0. They're counted even with no least billed length, and may be
  more than it.
- If they're left out, they're what the contact lacks of its `whole_time`, or 0 if it has none. The new
  schedule leaves them out of a contact that was moved, cut or kept within tolerance, where that means
  the same. A line's `booked` has them as they were sent.

**Money and months**
- A shift within tolerance that finds no room is time that the station took, even if the customer is
  in its own way. It earns no credit, and what's waived is never below zero.
- Notice runs from the revision's receipt to the booked start. Of the tiers that apply, the highest
  percent is charged. With no tier, canceling is free.
- Cut time is priced with the booking's notice. If that ties with the change fee, the line pays it as
  a cancellation fee.
- Time is priced by the second. Each amount is rounded once to the nearest cent, with half going up.
  The paid share of canceled or cut time is rounded up to a second.
- A contact belongs to the UTC month in which it starts. Fees, credits, and paid or waived time
  belong to the month of the original booking. A shortfall is reported in seconds, and isn't priced.
- Every customer gets a statement for the month of the revision's receipt, for each month that a
  line's contact was in or is in now, and for each month in `earlier`.

**A request is also refused if**
- its schedule already has an overlap, or its JSON has an unknown field.
- two of its passes overlap, or two of its bookings do, even on different antennas. For a pass that's
  booked on two antennas, send a revision for each antenna.
- a `whole_time` doesn't contain its contact's `time`, or `settled_seconds` or `least_billed_seconds`
  is negative.
- a move would make its fee or its settled seconds too large for 64 bits, even if it finds no room.
