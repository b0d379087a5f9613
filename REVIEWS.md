# Reviews

## 2027-01-08, at dbe1b7b
One bug was found, and it takes two revisions to show. No single call broke a rule of NOTES.md, and
none panicked.

### What was tried
All of it went through the built command.
- 20,000 crowded random stations, with ties, month ends and extreme priorities, against a new model
  of NOTES.md's rules. Pairing, outcomes and schedules all agreed. Shuffling the contacts and passes
  changed nothing, and dropping the least length changed only airtime.
- Each of those results, passed back with the same passes, and a few longer series by hand.
- Odd times, amounts, months and ids, repeated JSON fields, and input that's cut short or doubled.
- A year of ten full antennas, shuffled, with 24 months of `earlier`: 5 s with 10 customers, 8 s with
  200 and 52 s with 2,000, each in about 380 MB. With a pairing window of a year, 5,475 passes took
  0.6 s. Each was timed once.

In the cases below, north and south turn around in 120 s. polar has priority 2, 6.00 a minute, a
tolerance of 60 s, a change fee of 15.00, cancellation of 100% under 86,400 s and a minimum of 3,600 s.
W1 belongs to weather, at priority 3. Unless a case says otherwise, contacts are on north on
2027-01-08, and the revision is received at 06:00. To *repeat* a revision is to send the same passes
with the new schedule, its `whole_time`s and its statements, as README.md says.

### Bug
**Sending the same pass again takes a contact under its least billed length, though the station took
no time from it.**
- **Input:** polar has `least_billed_seconds` 300 and `shortest_contact_seconds` 60. B1 is 10:00 to
  10:03, W1 is 10:07 to 10:20, and the pass is 10:02 to 10:07. B1 is `shortened` to 10:02 to 10:05,
  with airtime 30.00, a change fee of 15.00, and no seconds paid or waived. Repeat the revision.
- **Right answer:** B1 is `kept`, with airtime 30.00. The ticket bills a short contact for the least
  length. Rule 3 gives no reason for less: B1 is as long as it ever was, and nothing was waived.
- **What it did:** B1 is `kept`, with airtime **18.00**, which replaces the 30.00.
- **Within tolerance too:** if W1 starts at 10:05:10 and the pass is 10:00:10 to 10:04, B1 is
  `shortened` to 180 s for 30.00, with nothing waived. The repeat bills **25.00**.

NOTES.md's first open question admits this. It's listed as a bug because, whichever way that question
is decided, the two prices for the same contact can't both be right.

### For the owner to decide
Each of these follows the written rules, but could hurt someone. In 1 to 5, polar's shortest contact
is 60 s, and in 1 and 2 its least billed length is 300 s.
1. **A repeat bills again for seconds that a fee paid for** (NOTES.md's second open question). B1 is
   10:00 to 10:10, and the pass 10:00 to 10:02: airtime 12.00 and a fee of 48.00. On a repeat it's
   `unchanged`, with airtime 30.00. So a booking of 60.00 ends up costing 78.00. The ticket takes off
   only a line's own paid seconds, but also says that nobody should pay twice.
2. **A tiny free shift brings the station's cut back onto the bill.** B1 is 10:00 to 10:03, W1 starts
   at 10:05, and the pass is 10:00:30 to 10:03:30: 150 s for 27.00, with 30 s waived. If the next pass
   is 10:00:31 to 10:03, it's 149 s for 30.00, though the statement still waives the 30 s.
3. **Cut time that's won back is paid for twice.** B1 is 10:00 to 10:10, W1 starts at 10:12, and the
   pass is 10:04 to 10:14: airtime 36.00 and a fee of 24.00. Repeated without W1, it's a `free_shift`
   for 60.00. So 600 s cost 84.00 and count as 840 s. Had W1 gone first, they'd have cost 75.00.
4. **Waived time can be piled up for free.** With the same B1 and W1, send 10:01 to 10:11 and then
   10:00 to 10:10. Each round ends with the booking whole, no fee, and 60 s more off the minimum.
5. **The station's cut can leave a larger shortfall than the whole pass would.** B1 is 600 s from
   23:59:50 on January 31, and its pass is 30 s later. If it's cut to 570 s, the 30 s are waived in
   January, and February is 3,030 s short, not 3,000 s.
6. **A second past the tolerance, lack of room is the customer's loss.** With B1 and W1 as in 3, the
   pass 10:01:01 to 10:11:01 and cancellation of 50%, B1 is `canceled` for 30.00, and polar is 300 s
   further short. An earlier ticket decided this.
7. **A new schedule can be refused as the next revision's bookings.** B1 is 10:00 to 10:10, and B2 is
   10:10 to 10:20 on south. At 10:01, both passes move 30 s earlier. B1 is `too_late` and B2 moves, so
   polar pays for 30 s on both antennas. A repeat fails with "bookings B1 and B2 overlap".
8. **A booking that has begun can use up a pass that it barely touches.** B1 is 10:00 to 10:10, and at
   10:00 its pass becomes 10:09:59 to 10:19:59. It's `too_late` for 60.00, and the other 599 s of the
   pass are neither booked nor listed as unpaired.
9. **A booking can be paired with a pass that's over, while one is still to come.** B1 is 10:00 to
   10:10. At 09:30 the passes are 09:16 to 09:26 and 10:44:30 to 10:54:30. The first is 30 s nearer,
   so B1 is `canceled` for 60.00, and the second is left unpaired.

The gaps that the owner has already ruled on behave as NOTES.md says: a fee where passes are paired in
order, a covered booking with no paired pass, and a waiver where the customer is in its own way.
