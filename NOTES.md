# Notes

## Open questions
SPEC.md is a brief, so each of these is a decision that the owner may want to reverse.

1. **A revised pass finds no room. Did the station take that time away?** Yes if it shifted within
   tolerance, since the contract promised that shift: nothing is billed and the time is waived from
   the minimum, but there's no credit. No if it shifted further: that's a billable cancellation.
   It makes no difference whose contact is in the way, even if it's the customer's own. So a
   customer can cancel for free, and cut its minimum, by shifting a second toward a neighbor. The
   alternative is to bill it when only the customer's own contacts are in the way.
2. **How is a shift measured?** By whichever end of the pass moved further, against the booking as
   it stands now. So several small revisions can add up to more than the tolerance, all free.
   And cutting a pass to one second is a move, which may cost far less than canceling it.
3. **Should a pass that almost fits be shortened?** It isn't. A contact is placed or displaced whole.
   So a pass that grows by a second can lose its booking, though the booked time is still good.
4. **Does a revised pass with no booking get booked?** No. A customer may send every pass, and want
   only some. It's reported, so that the scheduler can offer it.
5. **Does a paid cancellation count toward the minimum?** The share that was paid for does, so that
   nobody pays for the same minutes as a fee and again as a shortfall.
6. **Two bookings have just one pass within tolerance. Is the other one charged?** Yes, as a move or
   a cancellation, since a pass goes to one booking. Pairing keeps the most bookings, so the one that
   pays may even match that pass exactly. The alternative is to give the pass to the nearer one, and
   cancel more. This takes bookings that start within twice the tolerance of each other.
7. **Should antennas be chosen for all the passes at once?** They're chosen a pass at a time. So a
   reservation may give way to one pass, though a later pass then clears an antenna that had room
   for both. A search over all the choices would displace fewer, but be harder to predict.

## Rules that must always hold
1. No antenna has overlapping contacts, counting turnaround seconds.
2. A pass that shifts within my contract's tolerance costs me no fee.
3. I'm never billed for time that the station takes away.
4. Time that the station takes away never counts against my monthly minimum.
5. Only a customer of higher priority can take my time, and then I get my contract's credit.
6. No booking vanishes: it's on the new schedule, or I'm told what became of it.
7. Canceling never costs me more than the booking would have.

## Other rules
- Pairing keeps passes in order. It finds the most free shifts, then the most pairs, then the least
  shift in all. A tie goes to the earlier pass or booking.
- A booking that has begun isn't paired with a pass that's still to come, unless the two overlap.
- A pass is the same pass if it moved no more than the pairing window (45 minutes by default), or
  the tolerance if that's wider. A shift of exactly the tolerance is free.
- A revision's bookings can't overlap each other, even on different antennas, and nor can its
  passes. For a pass that's booked on two antennas, send a revision for each antenna.
- A request whose schedule already has an overlap is refused, as is JSON with an unknown field.
- A contact or a pass has begun if it starts at or before the moment that the revision is received.
- Free shifts choose their antennas before paid moves, and each group goes in order of time.
- A pass tries its booked antenna, and then its contract's antennas in order. With none listed, it
  never changes antenna. Changing antenna costs nothing.
- Priority is used only if no allowed antenna is free, by free shifts and paid moves alike. The
  antenna that's cleared has the lowest top priority in the way, and then the fewest seconds.
- A reservation can't be displaced once it has begun, or within its contract's `protection_seconds`
  of its start.
- After all the moves, reservations that gave way take any free antenna that their contracts allow,
  highest priority first and then earliest. They displace nobody, and earn no credit if they find one.
- Notice runs from the revision's receipt to the booked start. Of the tiers that apply, the highest
  percent is charged. With no tier, canceling is free, and counts nothing toward the minimum.
- Time is priced by the second. Each amount is rounded once to the nearest cent, with half going up.
  A canceled booking's paid share is rounded up to a second.
- A contact belongs to the UTC month in which it starts. Fees, credits and waived time belong to the
  month of the original booking. A shortfall is reported in seconds, and isn't priced.
- Every customer gets a statement for the month of the revision's receipt, for each month that a
  line's contact was in or is in now, and for each month in `earlier`.
