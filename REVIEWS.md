# Reviews

## 2027-01-08, at dbe1b7b
One bug was found, and it takes two revisions to show. No single call broke a rule of NOTES.md, and
none panicked.

### What was tried
All of it went through the built command.
- 20,000 crowded random stations, with ties, month ends and extreme priorities, against a new model
  of NOTES.md's rules. Pairing, outcomes and schedules all agreed. Shuffling the contacts and passes
  changed nothing, and dropping the least length changed only airtime.
- Each of those results, passed back with the same passes, and a few longer series by hand.
- Odd times, amounts, months and ids, repeated JSON fields, and input that's cut short or doubled.
- A year of ten full antennas, shuffled, with 24 months of `earlier`: 5 s with 10 customers, 8 s with
  200 and 52 s with 2,000, each in about 380 MB. With a pairing window of a year, 5,475 passes took
  0.6 s. Each was timed once.

In the cases below, north and south turn around in 120 s. polar has priority 2, 6.00 a minute, a
tolerance of 60 s, a change fee of 15.00, cancellation of 100% under 86,400 s and a minimum of 3,600 s.
W1 belongs to weather, at priority 3. Unless a case says otherwise, contacts are on north on
2027-01-08, and the revision is received at 06:00. To *repeat* a revision is to send the same passes
with the new schedule, its `whole_time`s and its statements, as README.md says.

### Bug
**Sending the same pass again takes a contact under its least billed length, though the station took
no time from it.**
- **Input:** polar has `least_billed_seconds` 300 and `shortest_contact_seconds` 60. B1 is 10:00 to
  10:03, W1 is 10:07 to 10:20, and the pass is 10:02 to 10:07. B1 is `shortened` to 10:02 to 10:05,
  with airtime 30.00, a change fee of 15.00, and no seconds paid or waived. Repeat the revision.
- **Right answer:** B1 is `kept`, with airtime 30.00. The ticket bills a short contact for the least
  length. Rule 3 gives no reason for less: B1 is as long as it ever was, and nothing was waived.
- **What it did:** B1 is `kept`, with airtime **18.00**, which replaces the 30.00.
- **Within tolerance too:** if W1 starts at 10:05:10 and the pass is 10:00:10 to 10:04, B1 is
  `shortened` to 180 s for 30.00, with nothing waived. The repeat bills **25.00**.

NOTES.md's first open question admits this. It's listed as a bug because, whichever way that question
is decided, the two prices for the same contact can't both be right.

### For the owner to decide
Each of these follows the written rules, but could hurt someone. In 1 to 5, polar's shortest contact
is 60 s, and in 1 and 2 its least billed length is 300 s.
1. **A repeat bills again for seconds that a fee paid for** (NOTES.md's second open question). B1 is
   10:00 to 10:10, and the pass 10:00 to 10:02: airtime 12.00 and a fee of 48.00. On a repeat it's
   `unchanged`, with airtime 30.00. So a booking of 60.00 ends up costing 78.00. The ticket takes off
   only a line's own paid seconds, but also says that nobody should pay twice.
2. **A tiny free shift brings the station's cut back onto the bill.** B1 is 10:00 to 10:03, W1 starts
   at 10:05, and the pass is 10:00:30 to 10:03:30: 150 s for 27.00, with 30 s waived. If the next pass
   is 10:00:31 to 10:03, it's 149 s for 30.00, though the statement still waives the 30 s.
3. **Cut time that's won back is paid for twice.** B1 is 10:00 to 10:10, W1 starts at 10:12, and the
   pass is 10:04 to 10:14: airtime 36.00 and a fee of 24.00. Repeated without W1, it's a `free_shift`
   for 60.00. So 600 s cost 84.00 and count as 840 s. Had W1 gone first, they'd have cost 75.00.
4. **Waived time can be piled up for free.** With the same B1 and W1, send 10:01 to 10:11 and then
   10:00 to 10:10. Each round ends with the booking whole, no fee, and 60 s more off the minimum.
5. **The station's cut can leave a larger shortfall than the whole pass would.** B1 is 600 s from
   23:59:50 on January 31, and its pass is 30 s later. If it's cut to 570 s, the 30 s are waived in
   January, and February is 3,030 s short, not 3,000 s.
6. **A second past the tolerance, lack of room is the customer's loss.** With B1 and W1 as in 3, the
   pass 10:01:01 to 10:11:01 and cancellation of 50%, B1 is `canceled` for 30.00, and polar is 300 s
   further short. An earlier ticket decided this.
7. **A new schedule can be refused as the next revision's bookings.** B1 is 10:00 to 10:10, and B2 is
   10:10 to 10:20 on south. At 10:01, both passes move 30 s earlier. B1 is `too_late` and B2 moves, so
   polar pays for 30 s on both antennas. A repeat fails with "bookings B1 and B2 overlap".
8. **A booking that has begun can use up a pass that it barely touches.** B1 is 10:00 to 10:10, and at
   10:00 its pass becomes 10:09:59 to 10:19:59. It's `too_late` for 60.00, and the other 599 s of the
   pass are neither booked nor listed as unpaired.
9. **A booking can be paired with a pass that's over, while one is still to come.** B1 is 10:00 to
   10:10. At 09:30 the passes are 09:16 to 09:26 and 10:44:30 to 10:54:30. The first is 30 s nearer,
   so B1 is `canceled` for 60.00, and the second is left unpaired.

The gaps that the owner has already ruled on behave as NOTES.md says: a fee where passes are paired in
order, a covered booking with no paired pass, and a waiver where the customer is in its own way.

## 2027-01-08, a second review, at 9c74757
The code is the same as above, so that bug still stands. One more was found, a small one: a price
differs from README.md's. Nothing panicked, and no contact or waived time was lost.

### What was tried
- 18,000 revisions in 300 series, in which five customers' satellites drift and are revised in turn,
  across a month's end, a year's end or a leap day. Schedules, shortfalls and the totals of fees and
  credits all agreed with a ledger kept outside the program. Airtime agreed with README.md, but for
  the bug below. The figures in the tables always matched the JSON.
- The library, from another project: a request built in code, a failure caught, and a request and a
  result saved as JSON and read back. A saved schedule with an overlap is refused.
- Files: a link, a folder, a slow pipe, closed input and output, a byte order mark, UTF-16, and the
  command's own output. Ids with a newline or a terminal escape can't add a row to the table.
- Other large shapes, each timed once. A month of 150 antennas took 3 s, a year of 3-minute contacts
  on one antenna 6 s, 43,800 revised bookings 5 s, and 200 customers with ten years of `earlier` 1.4 s.

The cases use the terms and names of the first review. polar's shortest contact is 60 s in the bug
and in 1 to 4. C1 belongs to campus, at priority 1, 3.00 a minute and a credit of 50%. Each result is
carried into the next revision, as README.md says.

### Bug
**A booking that's shortened a second time is billed more than README.md says, if its pass got shorter.**
- **Input:** polar's least billed length is 300 s. B1 is 10:00 to 10:03, W1 is 10:05 to 10:20, and the
  pass is 10:00:30 to 10:03:30. B1 is `shortened` to 150 s for 27.00, with 30 s waived. The next pass
  is 10:00:31 to 10:03:01, so it's `shortened` to 149 s, with 1 s more waived.
- **Right answer, by README.md:** 26.90. What comes off the least length is "the line's
  `waived_seconds`, and any earlier cut that its `whole_time` shows, until it's moved whole or beyond
  tolerance". B1 was moved in neither way, so that's 300 - 1 - 30 s. NOTES.md's first open question
  says the same.
- **What it did:** **29.90**, so the contact got shorter and cost more. The statement waives all 31 s.

This showed on 125 lines of the random series, always as a higher price. It looks deliberate: a test
in src/least_billed.tests and one of NOTES.md's other rules agree with the program. So README.md may
be the one that's wrong. It's close to case 2 above, but README.md does give that case's price.

### For the owner to decide
Each of these follows the written rules, but could hurt someone.
1. **Another customer's revision can take my time and raise my bill.** polar's least billed length is
   300 s, and it has cut B1 from 600 s to 10:00 to 10:02, for 12.00 and a fee of 48.00. weather then
   shifts W1 to end at 09:58:30. B1 loses 30 s, and its airtime goes from 12.00 to **27.00**, or to
   30.00 if it's reassigned. This is NOTES.md's second open question, but here polar sent nothing.
2. **The station's cut can turn a free shift into a paid one.** B1 is 10:00 to 10:10, and its pass
   slips 40 s later, twice. Both shifts are free. But if weather has first taken B1's first minute,
   the first slip is `kept`, with the old `whole_time`, and the second costs 15.00.
3. **Winning back one second can cost a third customer its whole contact.** B1 is 10:00 to 10:10, and
   C1 has the same time on south, which polar lists. weather takes 1 s of B1, and C1 is left alone.
   When polar next sends its pass, which hasn't moved, B1 goes to south. C1 is `displaced`, and the
   station credits 15.00 to sell 0.10 more.
4. **Shortening can charge a fee where canceling was free.** B1 is 10:00 to 10:10, and W1 is 10:12 to
   10:20. With three days' notice, the pass becomes 10:09 to 10:19. polar gets 60 s for 6.00 and a fee
   of 15.00. With no shortest contact, it would pay nothing.
5. **A reassigned contact can't go back to its own antenna, unless its contract lists that.** polar
   lists only south, and weather pushes B1, 10:00 to 10:10, there from north. Its pass then moves 2
   minutes later, where north is free and south isn't. It's `canceled` for 60.00. Left on north, it
   would have moved for 15.00.
6. **A move and then a cancellation can dodge the fee.** Canceling B1 at 23.5 hours' notice costs
   60.00. Moving it 40 minutes later, and canceling a minute after that, costs 15.00 in all.
7. **The order of one customer's revisions can cost it a contact.** Two of polar's satellites have
   10:00 to 10:10 and 10:12 to 10:22, and both passes move 2 minutes later. If the later one is revised
   first, both move. Otherwise the earlier one is `canceled` for 60.00.
8. **New terms apply to the past.** If polar's rate and minimum go up to 9.00 and 7,200 s in February,
   a finished January booking that's still in the revision goes from 60.00 to 90.00, and January's
   shortfall grows by 3,600 s. A customer who joins in February is short by its whole minimum in January.
