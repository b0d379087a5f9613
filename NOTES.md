# Notes

## Open questions
SPEC.md is a brief, so each of these is a decision that the owner may want to reverse.

1. **A revised pass finds no room. Did the station take that time away?** Yes if it shifted within
   tolerance, since the contract promised that shift: nothing is billed and the time is waived from
   the minimum, but there's no credit. No if it shifted further: that's a billable cancellation.
2. **How is a shift measured?** By whichever end of the pass moved further, against the booking as
   it stands now. So several small revisions can add up to more than the tolerance, all free.
3. **Should a pass that almost fits be shortened?** It isn't. A contact is placed or displaced whole.
4. **Does a revised pass with no booking get booked?** No. A customer may send every pass, and want
   only some. It's reported, so that the scheduler can offer it.
5. **Does a paid cancellation count toward the minimum?** The share that was paid for does, so that
   nobody pays for the same minutes as a fee and again as a shortfall.

## Rules that must always hold
1. No antenna has overlapping contacts, counting turnaround seconds.
2. A pass that shifts within my contract's tolerance costs me no fee.
3. I'm never billed for time that the station takes away.
4. Time that the station takes away never counts against my monthly minimum.
5. Only a customer of higher priority can take my time, and then I get my contract's credit.
6. No booking vanishes: it's on the new schedule, or I'm told what became of it.
7. Canceling never costs me more than the booking would have.
