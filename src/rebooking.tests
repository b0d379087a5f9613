import ./change { Outcome, Reason }
import ./samples { at, between, reservation, revising }

fn outcomes(request: Request) -> List<Outcome> {
  reconcile(request).changes.map(change => change.outcome)
}

fn slot(antenna: Id, start: Int) -> Slot { Slot { antenna, time: between(start, start + 600) } }

fn canceled(reason: Reason) -> Outcome { :canceled(Cancellation { reason }) }

test "a shift is free up to the tolerance, in either direction" {
  sign = each(-1, 1)
  expect outcomes(revising([0], [0])) == [:unchanged]
  expect outcomes(revising([0], [60 * sign])) == [:free_shift(slot("north", 60 * sign))]
  expect outcomes(revising([0], [61 * sign])) == [:paid_move(slot("north", 61 * sign))]
}

test "a booking with no pass is canceled, and a pass with no booking isn't booked" {
  result = reconcile(revising([0], [6000]))
  expect result.changes.map(change => change.outcome) == [canceled(:no_pass)]
  expect result.unpaired_passes.map(pass => pass.id) == ["p6000"]
  expect result.schedule.timelines.all(line => line.contacts.is_empty())
}

test "with no room, a small shift is refused and a large one is canceled" {
  neighbor = reservation("r", each("polar", "peer", "high"), "north", 660, 1200)
  expect outcomes(revising([0], [1], [neighbor])) == [:refused]
  expect outcomes(revising([0], [61], [neighbor])) == [canceled(:no_room)]
}

test "a pass stays on its antenna if it can, and else takes the contract's first free one" {
  var request = revising([0, 6000], [30, 6030], [reservation("r", "peer", "north", 660, 1200)])
  request.contracts[0].antennas = ["west", "south", "north"]
  expect outcomes(request) == [:free_shift(slot("west", 30)), :free_shift(slot("north", 6030))]
}

test "a pass may move into time that the next booking leaves" {
  expect outcomes(revising([0, 660], [50, 710]))
    == [:free_shift(slot("north", 50)), :free_shift(slot("north", 710))]
}

test "a free shift chooses before an earlier paid move" {
  expect outcomes(revising([0, 1000], [380, 990]))
    == [canceled(:no_room), :free_shift(slot("north", 990))]
}

test "a booking that has begun stands" {
  var request = revising([-6000, 0], [each(10, 900)])
  request.revision.received_at = at(0)
  expect outcomes(request) == [:too_late, :too_late]
  expect reconcile(request).schedule.timelines[0].contacts == request.revision.contacts_in_order()
}

test "nothing is moved into the past" {
  expect outcomes(revising([-7190], [-7199])) == [:free_shift(slot("north", -7199))]
  expect outcomes(revising([-7190], [-7200])) == [:too_late]
  expect outcomes(revising([-7190], [-7300])) == [canceled(:pass_has_begun)]
}
