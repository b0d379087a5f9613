# Satellite Passes Rebooked

A library that reconciles booked antenna time with a satellite's revised pass times, and a small
command that drives it. It pairs old passes with new, moves those that fit and applies priority
rights. It returns the new schedule, fees, credits and progress toward monthly minimums.

## The command

    stet build
    tmp/main examples/orbit-raise.json           # tables for a person
    tmp/main --json < examples/orbit-raise.json  # everything, with the new schedule

The first table is:

    contact  customer  airtime    fee  credit  outcome
    B1       polar       60.00   0.00    0.00  free shift to 2027-01-08T10:00:25Z on north
    B2       polar        0.00   0.00    0.00  refused: no room within tolerance
    B3       polar       60.00  15.00    0.00  paid move to 2027-01-08T13:11:15Z on north
    B4       polar        0.00  18.00    0.00  canceled: no revised pass
    C1       campus      24.00   0.00    0.00  reassigned to south by B1
    C2       campus       0.00   0.00   12.00  displaced by B3

It exits with 1 for a bad request, 2 for a wrong option or an unreadable file, and 3 if output was lost.

## The library
Call `reconcile` in src/rebooking.stet. It reads no clock or file, and keeps nothing between calls.
This program goes in src/, and takes a request on standard input:

```stet
import io
import json
import ./rebooking { reconcile }
import ./request { Request }

fn main() {
  result = reconcile(json.decode_strict<Request>(io.read_stdin()))
  for row in result.statements {
    Console.print("{row.customer} is {row.shortfall_seconds} s short in {row.month}")
  }
}
```

A request has these parts. src/request.stet and src/contract.stet describe each field. Times are
RFC 3339, in whole seconds.

| Part | What it holds |
|-|-|
| `antennas` | Each antenna's turnaround |
| `contracts` | Each customer's priority, rate, tolerance, fees, credit, minimum and allowed antennas |
| `revision` | One satellite's `bookings`, its revised `passes`, and when they were received |
| `reservations` | Every other contact, **including that satellite's bookings that the revision doesn't cover** |
| `earlier` | Optional: time that counts toward a minimum, but is in neither list of contacts |

The result has a line for each booking, and for each reservation that gave way:

| Outcome | When | Billed | Toward the minimum |
|-|-|-|-|
| `unchanged` | The pass didn't move | Airtime | Its time |
| `too_late` | The booking has begun, or its pass has and is within tolerance | Airtime, as booked | Its time |
| `free_shift` | Moved within tolerance | The new airtime | The new time |
| `paid_move` | Moved beyond tolerance | The new airtime and the change fee | The new time |
| `canceled` | No revised pass, or one beyond tolerance that has begun or has no room | A share of the price, by notice | That share |
| `refused` | No room for a shift within tolerance | Nothing | Waived |
| `reassigned` | A reservation gave way, and kept its time on another antenna | Airtime | Its time |
| `displaced` | A reservation gave way, and lost its time | Nothing, and it earns a credit | Waived |

A statement's `paid_seconds` and `waived_seconds` are running totals, so pass them as `earlier` with
the next revision. Every month in `earlier` gets statements again, until you drop it. When you drop a
contact that's over from `reservations`, add its time to `paid_seconds`.

NOTES.md has the finer rules, and the questions that the brief leaves open.

## What's proved
For every result that `reconcile` returns:
- No antenna on the new schedule has overlapping contacts, counting its turnaround.
- A booking whose paired pass is within tolerance has no change fee or cancellation fee, even if it
  finds no room. No other customer's line has either fee.
- A refused or displaced contact's line bills nothing.
- A statement's shortfall is never more than its minimum, less its scheduled and paid time, less
  every second that the lines take from that customer in that month.
- Another customer only has a line if the reviser outranks it, and its contact is outside its
  protected time. A displaced contact's line has exactly its contract's credit.
- A cancellation fee is never more than the booking's price, and more notice never raises its percent.

## What's only tested
- That the pairing is the best one, against a search of all pairings.
- That a valid request gets an answer, each pass that fits is moved, the lines agree with the
  schedule and no booking vanishes. The exact airtime and fees on each line and the statements'
  other figures are tested with these, against a plain model on crowded random stations.
- Which month a time is in, and which statements are returned.
- Refusing bad requests, and the command's text and JSON.
- A year of ten full antennas (438,000 contacts, of which 5,475 are revised), which takes about
  2 seconds and 300 MB.

Overflow and indexes are checked at run time. An amount of money that's too large is refused.
