# Notes

## Open questions
None.

## Rules that must always hold
**The schedule**

1. No antenna has overlapping contacts, counting turnaround seconds.
2. No booking vanishes: it's on the new schedule, or I'm told what became of it.
3. If my pass still covers my booking, I don't lose that booking, unless another of my revised passes
   has moved into its turnaround.
4. Only a customer of higher priority can take my time, and then I get my contract's credit.
5. My shortened contact lies within my pass or my reserved time, is never under my contract's
   shortest, and displaces nobody.
6. If my contract allows shortening, I never lose a contact for lack of room while a stretch that I
   could use stays free.

**Fees**

7. I pay no fee if my paired pass is within my contract's tolerance of my booked time or its
   `whole_time`. So if my booking is kept or shortened for such a pass, a next one within tolerance of
   that pass is free too.
8. Canceling never costs me more than the booking would have.
9. A paid move, airtime and fee together, never costs less than canceling would have, but for one
   cent of rounding.
10. No line has both a change fee and a cancellation fee.

**Airtime**

11. I'm never billed for time that the station takes away.
12. A least billed length changes nothing in the result but airtime. That is never under the price of
    my contact's real length, and never over the price of that or the least length, whichever is longer.
13. From one revision to the next, under the same contract, my contact's airtime stays the same if it
    keeps its time, and only rises if it gets longer.

**Minimums**

14. Time that the station takes away never counts against my monthly minimum.

## Other rules
- Pairing keeps passes in order. It finds the most free shifts, then the most pairs, then the least
  shift in all. A tie goes to the earlier pass or booking.
- Passes are always paired in order, even where a `whole_time` would make the other order free. Only
  one of the two bookings then gets its free shift, and the other may pay a fee.
- A pass goes to one booking. If two bookings have just one pass within tolerance, the other is
  charged as a move or a cancellation, even if it matches that pass exactly.
- Only a paired pass covers a booking. One with no paired pass is canceled, even if the satellite is
  overhead throughout.
- A revised pass with no booking isn't booked. It's reported, so that the scheduler can offer it.
- A booking that has begun isn't paired with a pass that's still to come, unless the two overlap.
- A pass is the same pass if it moved no more than the pairing window (45 minutes by default), or
  the tolerance if that's wider. A shift of exactly the tolerance is free.
- A shift is measured at whichever end of the pass moved further, against the booking as it stands.
  If the booking has a `whole_time`, the lesser of the two shifts counts, for pairing and for
  tolerance. Notice, covering and cut time go by `time`.
- A `whole_time` has to contain its contact's `time`. It holds no antenna, and may overlap anything.
  A whole move drops it. A contact that keeps its time keeps it, unless it's `kept` for a pass within
  tolerance, which then replaces it. A pass that's only near the replaced one is beyond tolerance.
- A revision's bookings can't overlap each other, even on different antennas, and nor can its
  passes. For a pass that's booked on two antennas, send a revision for each antenna.
- A request whose schedule already has an overlap is refused, as is JSON with an unknown field.
- A contact or a pass has begun if it starts at or before the moment that the revision is received.
- Free shifts choose their antennas before paid moves, and each group goes in order of time.
- Antennas are chosen a pass at a time. So a reservation may give way to one pass, though a later
  pass then clears an antenna that had room for both.
- A pass tries its booked antenna, and then its contract's antennas in order. With none listed, it
  never changes antenna. Changing antenna costs nothing.
- Priority is used only if no allowed antenna is free, by free shifts and paid moves alike. The
  antenna that's cleared has the lowest top priority in the way, and then the fewest seconds.
- A reservation can't be displaced once it has begun, or within its contract's `protection_seconds`
  of its start.
- A shift within tolerance that finds no room is time that the station took, whoever is in the way,
  even the customer itself. It's waived, and earns no credit. A longer shift that finds no room is a
  billable cancellation. Neither applies to a booking that's kept or shortened.
- A covered booking's whole pass is tried first, with other antennas and priority. If it finds no
  room, the booking is kept after all the moves, on its booked antenna only. It displaces nobody.
- Bookings that still have no room are then shortened, in the order in which the moves were tried.
- After that, reservations that gave way take any free antenna that their contracts allow,
  highest priority first and then earliest. They displace nobody, and earn no credit if they find one.
- Those that are still displaced are shortened last, in the same order. So what's left of one's
  time may already have gone to a shortened booking, or to a lower priority that was reassigned.
- A contact is only shortened if its contract gives `shortest_contact_seconds`, which is at least 1,
  and doesn't limit a whole pass.
- A shortened booking takes the longest free stretch of its pass, and a reservation of its reserved
  time, on any antenna that it may use. A tie goes to the antenna that it tries first, and then to
  the earlier stretch.
- A stretch is passed over if it's under the contract's shortest, or if it starts in a later UTC
  month than the booked time and any paired pass both do.
- A booking that's shortened within tolerance has no fee and no credit. What's waived is the length
  of its booking or its pass, whichever is less, minus the new length, and never below zero.
- A booking that's shortened beyond tolerance is billed as a paid move to the new time, with its cut
  time. Nothing is waived.
- A shortened reservation has the seconds that it lost waived, and earns its credit on those alone.
- A shortened booking's `whole_time` is its pass. A reservation's is the one that it had, or else
  its reserved time. Time that was waived stays waived, even if a later move wins it back.
- Notice runs from the revision's receipt to the booked start. Of the tiers that apply, the highest
  percent is charged. With no tier, canceling is free, and counts nothing toward the minimum.
- Cut time is priced as a cancellation of so many seconds, with the booking's notice. If that ties
  with the change fee, the line pays it as a cancellation fee.
- The share of canceled or cut time that a cancellation fee pays for counts toward the minimum, so
  that nobody pays for the same minutes as a fee and again as a shortfall.
- The new schedule leaves out a moved or cut contact's `settled_seconds` where that means the same.
  A line's `booked` has the figure as it was sent.
- `settled_seconds` may be more than the least billed length. A request is refused if a contact's
  new figure wouldn't fit in 64 bits.
- Time is priced by the second. Each amount is rounded once to the nearest cent, with half going up.
  The paid share of canceled or cut time is rounded up to a second.
- A contact belongs to the UTC month in which it starts. Fees, credits, and paid or waived time
  belong to the month of the original booking. A shortfall is reported in seconds, and isn't priced.
- Every customer gets a statement for the month of the revision's receipt, for each month that a
  line's contact was in or is in now, and for each month in `earlier`.
