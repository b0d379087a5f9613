# Satellite Passes Rebooked

A library that reconciles booked antenna time with a satellite's revised pass times, and a small
command that drives it. It pairs old passes with new, moves those that fit, applies priority
rights, and shortens those that almost fit. It returns the new schedule, fees, credits and progress
toward monthly minimums.

## The command

    stet build src/rebook/main.stet -o tmp/rebook
    tmp/rebook examples/orbit-raise.json           # tables for a person
    tmp/rebook --json < examples/orbit-raise.json  # everything, with the new schedule

The first table is:

    contact  customer  airtime    fee  credit  outcome
    B1       polar       60.00   0.00    0.00  free shift to 2027-01-08T10:00:25Z on north
    B2       polar        0.00   0.00    0.00  refused: no room within tolerance
    B3       polar       60.00  15.00    0.00  paid move to 2027-01-08T13:11:15Z on north
    B4       polar        0.00  18.00    0.00  canceled: no revised pass
    C1       campus      24.00   0.00    0.00  reassigned to south by B1
    C2       campus       0.00   0.00   12.00  displaced by B3

It exits with 1 for a bad request, 2 for a wrong option or an unreadable file, and 3 if output was lost.

## The library
Add it to your project with `stet add THIS_FOLDER station/rebooking`, and call `reconcile`. That reads
no clock or file, and keeps nothing between calls. rebooking.stet lists the types that go with it.
This program takes a request on standard input:

```stet
import io
import json
import station/rebooking { Request, reconcile }

fn main() {
  result = reconcile(json.decode_strict<Request>(io.read_stdin()))
  for row in result.statements {
    Console.print("{row.customer} is {row.shortfall_seconds} s short in {row.month}")
  }
}
```

A request has these parts. src/request.stet and src/contract.stet describe each field. Times are
RFC 3339, in whole seconds.

| Part | What it holds |
|-|-|
| `antennas` | Each antenna's turnaround |
| `contracts` | Each customer's priority, rate, tolerance, fees, credit, minimum, allowed antennas, shortest contact and least billed length |
| `revision` | One satellite's `bookings`, its revised `passes`, and when they were received |
| `reservations` | Every other contact, **including that satellite's bookings that the revision doesn't cover** |
| `earlier` | Optional: time that counts toward a minimum, but is in neither list of contacts |

The result has a line for each booking, and for each reservation that gave way:

| Outcome | When | Billed | Toward the minimum |
|-|-|-|-|
| `unchanged` | The pass didn't move | Airtime | Its time |
| `too_late` | The booking has begun, or its pass has, and covers it or is within tolerance | Airtime, as booked | Its time |
| `kept` | No room for a longer pass that covers the booking | Airtime, as booked | Its time |
| `free_shift` | Moved within tolerance | The new airtime | The new time |
| `paid_move` | Moved beyond tolerance | The new airtime, and the greater of the change fee and the cost of canceling any cut time | The new time, and any share of the cut time that's paid for |
| `canceled` | No revised pass, or one beyond tolerance that has begun or has no room | A share of the price, by notice | That share |
| `refused` | No room for a shift within tolerance | Nothing | Waived |
| `reassigned` | A reservation gave way, and kept its time on another antenna | Airtime | Its time |
| `displaced` | A reservation gave way, and lost its time | Nothing, and it earns a credit | Waived |
| `shortened` | A booking within tolerance only has room for a part of its pass | The new airtime | The new time, and the rest of the booking's or the pass's length, whichever is less, is waived |
| `shortened` | The same, beyond tolerance | As a `paid_move` to the new time | As a `paid_move` |
| `shortened`, with `by` | A reservation gave way, and kept a part of its time | The new airtime, and it earns a credit on the rest | The new time, and the rest is waived |

A pass *covers* the booking that it's paired with if it starts no later and ends no earlier. Such a
booking is only `canceled`, `refused` or `shortened` if another of the revised passes has moved to
within a turnaround of it, on its antenna.

*Cut time* is how much shorter a paid move is than its booking. A shift within tolerance has no fee,
however much it cuts. A shift is measured against the booking as it stands, so small revisions can
add up past the tolerance for free.

A contact that would be lost for lack of room is *shortened* if its contract gives
`shortest_contact_seconds`, and a stretch that long is free. It takes the longest, but never one that
starts in a later UTC month than its booked time and its pass both do. The table says
`shortened to 570 s from 2027-01-08T10:00:30Z on north`, and adds `by B1` for a reservation.

A shortened contact has a `whole_time` on the new schedule: its pass, or the time that was first
reserved. A booking that's `kept` for a pass within tolerance takes that pass as its `whole_time` too,
in place of any that it had, whether or not its contract allows shortening. **Pass that back with the
booking or the reservation,** or the station's cut will look like the customer's shift. A pass is
within tolerance if it's near either `time` or `whole_time`.

A contract may give `least_billed_seconds`, which is 0 if it's left out, and can't be negative. A
line's airtime is the price of its contact's real length, or of that least length less the contact's
`settled_seconds`, whichever is longer. That goes for a booking and a reservation alike.

*Settled seconds* are those that a contact has lost, and that a fee paid for or the station waived. A
line adds its own `paid_seconds` and `waived_seconds` to the figure, and takes off any seconds by which
its contact grew, never going below 0. The contact has the new figure on the new schedule, whether or
not its contract has a least length. **Pass that back too.** It can't be negative. If it's left out,
it's what the contact lacks of its `whole_time`, or 0 if it has none. Only airtime depends on it, so
time that was waived or paid for stays on the statement, even if it's won back.

So with a least of 300 s, a contact of 180 s is billed for 300 s, or for 270 s if the station takes
30 s of it. Only airtime changes. Fees, credits and statements go by real seconds, so the extra ones
don't count toward a minimum, and they hold no antenna.

A statement's `paid_seconds` and `waived_seconds` are running totals, so pass them as `earlier` with
the next revision. Every month in `earlier` gets statements again, until you drop it.

**Keep a contact in `reservations` until its antenna has turned around,** as of the revision's
`received_at`, or a pass could be moved too close to it. When you drop it, add its time to
`paid_seconds`.

**A revision's bookings can't overlap, even on different antennas, and a new schedule's may.** A
`too_late` booking stays where it was, so the satellite's next one can move to overlap it on another
antenna. Sending both again fails with "bookings B1 and B2 overlap". Send the `too_late` booking as a
reservation instead, and leave its pass out. It still holds its antenna, and counts toward the minimum.

NOTES.md has the finer rules, and any open question.

## Limits
The owner has decided that these stay as they are.
- Any growth uses up settled seconds, even if it only undoes the customer's own shrinking. So a least
  billed length can come to bill for time that was waived or paid for.
- Only the latest `whole_time` counts. A pass that's only near one that was replaced is beyond
  tolerance.
- A `too_late` booking forgets its pass, so two small slips can add up to a paid cancellation.
- Waived or paid time that's won back counts twice toward the minimum, and a customer can pile it up.
- Winning back a cut uses priority, however small the cut was. One second can cost another customer
  a whole contact.
- A reassigned contact only goes back to its first antenna if its contract lists that antenna.
- New terms apply to any old booking or month that's still in the request.
- The order of a customer's revisions can matter, since one satellite's booking may be in the way of
  another's pass until it has been revised too.
- Notice runs to the booking as it stands, so moving a booking later can make canceling it cheaper.

## What's proved
These hold for every result that `reconcile` returns. The main claims are in src/reconciliation.stet
and src/guarantees.stet. They share two limits:
- **Each is about one revision,** but for the two under "From one revision to the next". If a contact
  shrinks for free and then grows again, that uses up its settled seconds, so a later line can bill for
  time that an earlier one waived or charged a fee for.
- **Time that the station takes** means what a reservation, or a booking within tolerance, loses for
  lack of room. Beyond tolerance, that loss is the customer's own move or cancellation, so it can
  cost a fee and add to a shortfall.

**The schedule**
- No antenna has overlapping contacts, counting its turnaround.
- No booking vanishes. The new schedule is the old one with just the changes that the lines tell of.
  Each of the revision's bookings has one line, and no contact has two.
- A line tells where its contact is now. If it says that the contact is gone, it's gone.
- A booking only moves to one of the revised passes, or a part of one, and no pass goes to two
  bookings. One whose paired pass didn't move, or that has begun, stays as it is.
- A contact stays on its booked antenna, or goes to one that its own contract lists.
- A paired pass that fits is moved, unless it or its booking has begun. If a line says that there
  was no room, then on the new schedule each allowed antenna is held by a contact that can't be
  displaced. That may be one of the customer's own.
- A booking that its paired pass covers stays on the schedule for all of its booked time, unless
  another revised pass has moved to within a turnaround of that time, on its antenna.
- A shortened contact lies within its pass or its reserved time, and is never under its contract's
  shortest. Nobody gave way to it, and on each allowed antenna another contact is in the way of the
  whole pass or reserved time.
- If a contact is lost for lack of room, then on the new schedule no stretch is free that it could
  have been shortened to.
- A contact that's shortened, or kept for a pass within tolerance, has the `whole_time` that's
  described above. Otherwise that stays while the contact's time does, and is dropped when it moves to
  a whole pass.
- A line's contact has the `settled_seconds` that are described above, and any other keeps its own.
- The unpaired passes are just those that no line names, in order of time.
- A pass that's still to come is listed as unpaired, or its booking has an antenna for some of it,
  or its line says that there was no room.

**Fees and credits**
- A booking whose paired pass is within tolerance, of its `time` or its `whole_time`, has no change
  fee or cancellation fee, even if it finds no room. No other customer's line has either fee.
- If a booking has a fee, each pass within its tolerance was paired with another booking, which has
  no fee. The exception is where taking that pass would swap the order of two bookings, one of
  which has a `whole_time` (see NOTES.md).
- If a booking leaves the schedule though its paired pass is within tolerance, nothing is billed
  and all of its time is waived.
- A reservation only loses time or changes antenna if the revising customer has a higher priority,
  and it starts more than its contract's `protection_seconds` after the revision is received.
  Whatever time it loses isn't billed, is waived, and earns exactly its contract's credit.
- A reservation that gave way was in the way of the booking that its line names, where that booking
  is now. If it lost all its time, no antenna that it may use is free then.
- Every amount on a line is what the customer's contract gives for that outcome, to the cent.
- A line's airtime is never under the price of its contact's real length, and never over the price
  of that or the least billed length, whichever is longer. A contact that leaves the schedule has none.
- What comes off a least billed length is just the contact's settled seconds on the new schedule.
  Those include all that its line waives or pays for.
- For the same outcome, a least billed length changes nothing on a line but its airtime.
- No line has both a change fee and a cancellation fee.
- A paid move, whole or shortened, never costs less in airtime and fee than canceling that booking
  would have, but for one cent of rounding.
- A cancellation fee is never more than the booking's price, and more notice never raises its percent.

**Minimums**
- Every customer has a statement for each month that the revision touches or that's in `earlier`.
- Every figure on it is exact, from the contract, `earlier`, the new schedule and the lines.
- Time that the station takes never adds to a shortfall. A shortfall differs from what it was before
  the revision only by the customer's own moves and cancellations, so another customer's revision
  leaves it just as it was.
- Shortening a booking within tolerance only raises a month's shortfall if moving to the whole pass
  would have, and by no more. Where the whole pass would have lowered a shortfall, the shortened one
  may lower it by less.

**From one revision to the next,** if the contact is passed back as the new schedule had it
- Under the same contract, its airtime stays the same if it keeps its length, and only rises if it
  gets longer.
- If a booking is kept or shortened for a pass within tolerance, and its next paired pass is within
  tolerance of that one, it has no fee.

## What's only tested
The proofs stop at these:
- **That a valid request gets an answer, and the choices in it:** which of two passes gets the one
  free place, which antenna is used or cleared, who gives way, who is reassigned, who is shortened
  first and that it gets the longest stretch. Those are tested against a plain model on crowded
  random stations. They don't always displace the fewest.
- **Which passes beyond tolerance are paired,** and so whether such a booking is moved, kept or
  canceled. Tests check that the pairing is the best one, against a search of all pairings.
- **That a least billed length and settled seconds have no bearing on who moves where.** Tests compare
  whole results with and without a least length, on random stations and on the full year. The model
  places contacts without reading either.
- **Which month a time is in.** The claims and the code share `Instant.month`.
- **The rest of a series of revisions.** Tests play a scheduler that carries each result into the next
  revision, and check that no waived or paid time is lost, and that nothing is booked in the
  turnaround of a contact that was dropped.
- The order of the lines and the statements, and that no statement is extra or repeated.
- Refusing bad requests, the defaults of fields that are left out, and the command's text and JSON.
- A year of ten full antennas (438,000 contacts, of which 5,475 are revised), which takes about
  3 seconds and 390 MB.

## What's checked at run time
Overflow and indexes are checked on every call. So are the assumptions that pairing is given its
times in order and apart, each within any `whole_time`, and that an antenna has room once it's cleared
or a stretch is found there. If one failed, the call would panic, and return no answer. An amount of
money or of settled seconds that's too large for 64 bits is refused.
