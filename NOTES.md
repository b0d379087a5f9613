# Notes

## Open questions
1. **Should a pass that isn't paired with a booking keep it?** It doesn't. A booking with no paired
   pass is canceled, even if the satellite is overhead throughout. That happens if its pass widens
   past the pairing window, or if one long pass spans two bookings and goes to the other.

## Rules that must always hold
1. No antenna has overlapping contacts, counting turnaround seconds.
2. A pass that shifts within my contract's tolerance costs me no fee.
3. I'm never billed for time that the station takes away.
4. Time that the station takes away never counts against my monthly minimum.
5. Only a customer of higher priority can take my time, and then I get my contract's credit.
6. No booking vanishes: it's on the new schedule, or I'm told what became of it.
7. Canceling never costs me more than the booking would have.
8. If my pass still covers my booking, I don't lose that booking, unless another of my revised passes
   has moved into its turnaround.
9. A paid move, airtime and fee together, never costs less than canceling would have, but for one
   cent of rounding.
10. No line has both a change fee and a cancellation fee.

## Other rules
- Pairing keeps passes in order. It finds the most free shifts, then the most pairs, then the least
  shift in all. A tie goes to the earlier pass or booking.
- A pass goes to one booking. If two bookings have just one pass within tolerance, the other is
  charged as a move or a cancellation, even if it matches that pass exactly.
- A revised pass with no booking isn't booked. It's reported, so that the scheduler can offer it.
- A booking that has begun isn't paired with a pass that's still to come, unless the two overlap.
- A pass is the same pass if it moved no more than the pairing window (45 minutes by default), or
  the tolerance if that's wider. A shift of exactly the tolerance is free.
- A shift is measured at whichever end of the pass moved further, against the booking as it stands.
- A revision's bookings can't overlap each other, even on different antennas, and nor can its
  passes. For a pass that's booked on two antennas, send a revision for each antenna.
- A request whose schedule already has an overlap is refused, as is JSON with an unknown field.
- A contact or a pass has begun if it starts at or before the moment that the revision is received.
- Free shifts choose their antennas before paid moves, and each group goes in order of time.
- Antennas are chosen a pass at a time. So a reservation may give way to one pass, though a later
  pass then clears an antenna that had room for both.
- A contact is placed or displaced whole. A pass that almost fits isn't shortened.
- A pass tries its booked antenna, and then its contract's antennas in order. With none listed, it
  never changes antenna. Changing antenna costs nothing.
- Priority is used only if no allowed antenna is free, by free shifts and paid moves alike. The
  antenna that's cleared has the lowest top priority in the way, and then the fewest seconds.
- A reservation can't be displaced once it has begun, or within its contract's `protection_seconds`
  of its start.
- A shift within tolerance that finds no room is time that the station took, whoever is in the way,
  even the customer itself. It's waived, and earns no credit. A longer shift that finds no room is a
  billable cancellation. Neither applies to a booking that's kept.
- A covered booking's whole pass is tried first, with other antennas and priority. If it finds no
  room, the booking is kept after all the moves, on its booked antenna only. It displaces nobody.
- After that, reservations that gave way take any free antenna that their contracts allow,
  highest priority first and then earliest. They displace nobody, and earn no credit if they find one.
- Notice runs from the revision's receipt to the booked start. Of the tiers that apply, the highest
  percent is charged. With no tier, canceling is free, and counts nothing toward the minimum.
- Cut time is priced as a cancellation of so many seconds, with the booking's notice. If that ties
  with the change fee, the line pays it as a cancellation fee.
- The share of canceled or cut time that a cancellation fee pays for counts toward the minimum, so
  that nobody pays for the same minutes as a fee and again as a shortfall.
- Time is priced by the second. Each amount is rounded once to the nearest cent, with half going up.
  The paid share of canceled or cut time is rounded up to a second.
- A contact belongs to the UTC month in which it starts. Fees, credits, and paid or waived time
  belong to the month of the original booking. A shortfall is reported in seconds, and isn't priced.
- Every customer gets a statement for the month of the revision's receipt, for each month that a
  line's contact was in or is in now, and for each month in `earlier`.
