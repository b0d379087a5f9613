# Satellite Passes Rebooked

A ground station sells time on its antennas for the minutes when a satellite is overhead, which are
called a *pass*. When a satellite's orbit is adjusted, its passes no longer match the times that its
customer has booked. This library is for the station's scheduler. It takes the bookings and the new
passes, and returns the new schedule, each customer's fees and credits, and how far each is from its
monthly minimum. A small command drives it.

## The words that it uses
- A *contact* is time on one antenna for one customer. After each contact, the antenna needs its
  *turnaround* before the next can start.
- A *revision* is one satellite's new passes. The contacts that it replaces are its *bookings*, and
  every other contact is a *reservation*.
- Each booking is *paired* with the new pass that is the same pass, if there is one. That pass
  *covers* the booking if it starts no later and ends no earlier.
- A customer's *tolerance* is how many seconds either end of a pass may move without a fee. It's
  measured from the booking as it stands, so small shifts can add up for free.
- A customer's *priority* decides who gives way when there's no room. A higher number can take time
  from a lower one, who then gets a *credit*.
- *Airtime* is the price of a contact's time.
- A customer's *minimum* is the time that it has promised to buy each month, and its *shortfall* is
  how much of that is missing. Time that the station takes away is *waived*, so it still counts.

## Running it
Build the command, and give it a request:

```sh
stet build src/rebook/main.stet -o tmp/rebook
tmp/rebook <<'END'
{
  "antennas": [{"id": "north", "turnaround_seconds": 120}],
  "contracts": [
    {"customer": "polar", "priority": 2, "rate_per_minute": 6.00, "tolerance_seconds": 60},
    {"customer": "campus", "priority": 1, "rate_per_minute": 3.00, "tolerance_seconds": 60,
     "displacement_credit_percent": 50, "monthly_minimum_seconds": 3600}
  ],
  "revision": {
    "customer": "polar",
    "received_at": "2027-01-08T06:00:00Z",
    "bookings": [{"id": "B1", "antenna": "north",
                  "time": {"start": "2027-01-08T10:00:00Z", "end": "2027-01-08T10:10:00Z"}}],
    "passes": [{"id": "P1", "time": {"start": "2027-01-08T10:00:30Z", "end": "2027-01-08T10:10:30Z"}}]
  },
  "reservations": [{"id": "C1", "customer": "campus", "antenna": "north",
                    "time": {"start": "2027-01-08T10:12:00Z", "end": "2027-01-08T10:20:00Z"}}]
}
END
```

It answers:

```text
contact  customer  airtime   fee  credit  outcome
B1       polar       60.00  0.00    0.00  free shift to 2027-01-08T10:00:30Z on north
C1       campus       0.00  0.00   12.00  displaced by B1

customer  month    minimum  scheduled   paid  waived  shortfall  fees  credits
polar     2027-01    0m00s     10m00s  0m00s   0m00s      0m00s  0.00     0.00
campus    2027-01   60m00s      0m00s  0m00s   8m00s     52m00s  0.00    12.00
```

The pass is 30 seconds later, which is within polar's tolerance, so B1 moves with no fee. That leaves
the antenna too little time to turn around for C1. campus has the lower priority, so it loses C1, is
credited half of its price, and has its eight minutes waived.

The command also takes a file's name, as in `tmp/rebook examples/orbit-raise.json`, which is a larger
example. With `--json` it prints the whole result, including the new schedule. It exits with 1 for a
bad request, 2 for a wrong option or an unreadable file, and 3 if output was lost.

To use the library, add it to your project with `stet add THIS_FOLDER station/rebooking`, and call
`reconcile`. That reads no clock or file, and keeps nothing between calls. rebooking.stet lists the
types that go with it. This program takes a request on standard input:

```stet
import io
import json
import station/rebooking { Request, reconcile }

fn main() {
  result = reconcile(json.decode_strict<Request>(io.read_stdin()))
  for row in result.statements {
    Console.print("{row.customer} is {row.shortfall_seconds} s short in {row.month}")
  }
}
```

## The request
src/request.stet and src/contract.stet describe each field. Times are RFC 3339, in whole seconds.

| Part | What it holds |
|-|-|
| `antennas` | Each antenna's turnaround |
| `contracts` | Each customer's priority, rate, tolerance, fees, credit and minimum, and the other antennas that it may use |
| `revision` | One satellite's `bookings`, its new `passes`, and when they were received |
| `reservations` | Every other contact, including that satellite's bookings that the revision leaves out |
| `earlier` | Optional: time that counts toward a minimum, but is in neither list of contacts |

A contract may also give two lengths:
- With `shortest_contact_seconds`, a contact that would be lost for lack of room is *shortened* to the
  longest free stretch of its time, if there's one at least that long.
- With `least_billed_seconds`, a shorter contact's airtime is the price of that length, less any
  *settled seconds*. Those are seconds that the contact has lost, and that a fee paid for or the
  station waived. So with a least of 300 s, a contact of 180 s is billed for 300 s, or for 270 s if the
  station takes 30 s of it.

## The result
The result has the new schedule, and a *statement* of each customer's month. It lists any pass that
has no booking, so that the scheduler can offer it. It also has a *line* for each booking, and for
each reservation that gave way, with one of these outcomes. *Cut time* is how much shorter a paid move
is than its booking.

| Outcome | When | Billed | Toward the minimum |
|-|-|-|-|
| `unchanged` | The pass didn't move | Airtime | Its time |
| `too_late` | The booking has begun, or its pass has, and covers it or is within tolerance | Airtime, as booked | Its time |
| `kept` | No room for a longer pass that covers the booking | Airtime, as booked | Its time |
| `free_shift` | Moved within tolerance, however much shorter it gets | The new airtime | The new time |
| `paid_move` | Moved beyond tolerance | The new airtime, and the greater of the change fee and the cost of canceling any cut time | The new time, and any share of the cut time that's paid for |
| `canceled` | No paired pass, or one beyond tolerance that has begun or has no room | A share of the price, by notice | That share |
| `refused` | No room for a shift within tolerance | Nothing | Waived |
| `reassigned` | A reservation gave way, and kept its time on another antenna | Airtime | Its time |
| `displaced` | A reservation gave way, and lost its time | Nothing, and it earns a credit | Waived |
| `shortened` | A booking within tolerance only has room for a part of its pass | The new airtime | The new time, and the rest of the booking's or the pass's length, whichever is less, is waived |
| `shortened` | The same, beyond tolerance | As a `paid_move` to the new time | As a `paid_move` |
| `shortened`, with `by` | A reservation gave way, and kept a part of its time | The new airtime, and it earns a credit on the rest | The new time, and the rest is waived |

## What to carry into the next revision
The library remembers nothing, so the scheduler has to build each request from the last result.

1. **Send each contact back as the new schedule has it,** whether as a booking or as a reservation.
   It may have gained two fields:
   - `whole_time` is the time that a shortened or kept contact had no room for. A pass is within
     tolerance if it's near either `time` or `whole_time`. Without this field, the station's cut would
     look like the customer's shift.
   - `settled_seconds` is the contact's settled seconds. Without this field, a least billed length
     could bill for them again.
2. **Send each statement's `paid_seconds` and `waived_seconds` as `earlier`,** since they are running
   totals. A month goes on getting statements until you drop it from there.
3. **Keep a contact in the request until its antenna has turned around,** as of the revision's
   `received_at`, or a pass could be moved too close to it. When you drop it, add its time to its
   month's `paid_seconds`.
4. **If a `too_late` booking overlaps the next booking, send it as a reservation,** and leave its pass
   out. This can happen on different antennas, since it stayed while the next one moved. A revision
   whose bookings overlap is refused, but a reservation still holds its antenna and counts toward the
   minimum.

## Limits
The owner has decided that these stay as they are.
- Any growth uses up settled seconds, even if it only undoes the customer's own shrinking. So a least
  billed length can come to bill for time that was waived or paid for.
- Only the latest `whole_time` counts. A pass that's only near one that was replaced is beyond
  tolerance.
- A `too_late` booking forgets its pass, so two small slips can add up to a paid cancellation.
- Waived or paid time that's won back counts twice toward the minimum, and a customer can pile it up.
- Winning back a cut uses priority, however small the cut was. One second can cost another customer
  a whole contact.
- A reassigned contact only goes back to its first antenna if its contract lists that antenna.
- New terms apply to any old booking or month that's still in the request.
- The order of a customer's revisions can matter, since one satellite's booking may be in the way of
  another's pass until it has been revised too.
- Notice runs to the booking as it stands, so moving a booking later can make canceling it cheaper.

NOTES.md has the finer rules.

## What's proved
These hold for every result that `reconcile` returns, and each is about one revision unless it says
otherwise. Time that the station takes means what a reservation, or a booking within tolerance, loses
for lack of room. Beyond tolerance, that loss is the customer's own move or cancellation. The exact
claims are in src/guarantees/ and on `reconcile` in src/reconciliation.stet.

- No antenna has overlapping contacts, counting its turnaround.
- No booking vanishes. Each has one line that says where it is now, and the schedule only changes as
  the lines say. No pass goes to two bookings.
- A pass is only turned down for lack of room if each antenna that it may use is held by a contact that
  can't be displaced. A contact is only lost that way if no stretch that it could be shortened to is
  free.
- A booking that its paired pass covers keeps all of its time, unless another of the new passes has
  moved to within a turnaround of it.
- A shortened contact lies within its pass or its reserved time, is never under its contract's
  shortest, and displaces nobody.
- A reservation only gives way to a higher priority, and earns its contract's credit on what it loses.
- A booking has no fee if its paired pass is within tolerance. If it's kept or shortened for that pass
  and is sent back as the schedule had it, a next paired pass within tolerance of that one is free too.
- A line waives any time that the station takes, and doesn't bill for it. That time never adds to a
  shortfall.
- Every amount on a line is what the contract gives for that outcome, to the cent, and every figure on
  a statement is exact.
- Canceling never costs more than the booking. A paid move's airtime and fee are never less than
  canceling would have cost, but for a cent of rounding. No line has both fees.
- Airtime is never under the price of the contact's real length, nor over the price of that or the
  least billed length, whichever is longer. If the contact is sent back as the schedule had it, under
  the same contract, its airtime stays the same at the same length, and only rises if it gets longer.

## What's only tested
- It's only tested that a valid request gets an answer, and that the right choices are made in it:
  which pass gets the one free place, which antenna is used, who gives way, and that a shortened
  contact gets the longest stretch. Tests compare those with a plain model, on crowded random stations.
  They don't always displace the fewest.
- Which passes beyond tolerance are paired is tested against a search of all pairings.
- Tests check that a least billed length and settled seconds have no bearing on who moves where.
- Which month a time is in is only tested, since the claims and the code share `Instant.month`.
- Longer series of revisions are tested by playing a scheduler that follows the steps above.
- Tests also cover the order of the lines and the statements, that no statement is extra, the refusal
  of bad requests, the defaults of fields, and the command's text and JSON.
- A script revises a year of ten full antennas, with 438,000 contacts. One such revision takes about
  3 seconds and 390 MB.

Some things are checked on every call instead: overflow, indexes, that pairing is given its times in
order, and that an antenna has room once it's cleared or a stretch is found there. If one of those
failed, the call would panic and return no answer. An amount of money or of settled seconds that's too
large for 64 bits is refused.

`stet prove --thorough` proves the claims, and `stet test --thorough --scripts` runs the tests.
