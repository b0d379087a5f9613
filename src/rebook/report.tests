import rebooking { reconcile }
import ../fixtures/samples { between, reservation, revising }

// The outcomes that the example in main.tests doesn't have.
test "each outcome has its own words, and odd seconds are shown" {
  var request = revising(
    [-9000, -7190, 0, 6000],
    [-7300, 0, 6100],
    [reservation("r", "peer", "north", 6660, 6719)],
  )
  request.contracts.retain(terms => terms.priority == 1)
  expect render(reconcile(request)) == """
    contact  customer  airtime    fee  credit  outcome
    b-9000   polar       60.00   0.00    0.00  stands: too late to change
    b-7190   polar        0.00  60.00    0.00  canceled: its pass has begun
    b0       polar       60.00   0.00    0.00  unchanged
    b6000    polar        0.00  30.00    0.00  canceled: no room beyond tolerance

    customer  month    minimum  scheduled    paid  waived  shortfall   fees  credits
    polar     2027-01   50m00s     20m00s  15m00s   0m00s     15m00s  90.00     0.00
    peer      2027-01   50m00s      0m59s   0m00s   0m00s     49m01s   0.00     0.00

    """
}

test "a booking that's kept is said to stand" {
  var request = revising([0], [0], [reservation("r", "peer", "north", 660, 1200)])
  request.revision.passes[0].time = between(0, 601)
  expect render(reconcile(request)).lines()[1]
    == "b0       polar       60.00  0.00    0.00  stands: no room for the longer pass"
}

test "a shortened booking has its new length, start and antenna" {
  var request = revising([0], [30], [reservation("r", "peer", "north", 660, 1200)])
  request.contracts[0].shortest_contact_seconds = 300
  expect render(reconcile(request)).lines()[1]
    == "b0       polar       57.00  0.00    0.00  shortened to 570 s from 2027-01-08T00:00:30Z on north"
}

test "a shortened reservation names the booking that it gave way to" {
  var request = revising([0], [30], [reservation("r", "low", "north", 660, 1200)])
  request.contracts[1].shortest_contact_seconds = 300
  expect render(reconcile(request)).lines()[2]
    == "r        low         51.00  0.00    0.75  shortened to 510 s from 2027-01-08T00:11:30Z on north by b0"
}
