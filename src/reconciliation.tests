import ./change { Slot }
import ./fixtures/model { check_against_model }
import ./fixtures/plain { booked }
import ./fixtures/random_stations { kind, origin, random_request }
import ./fixtures/results { canceled, displaced, outcomes, reassigned }
import ./fixtures/samples { at, between, reservation, revising }
import ./timeline { Id }

fn slot(antenna: Id, start: Int) -> Slot { Slot { antenna, time: between(start, start + 600) } }

test "a shift is free up to the tolerance, in either direction" {
  sign = each(-1, 1)
  expect outcomes(reconcile(revising([0], [0]))) == [:unchanged]
  expect outcomes(reconcile(revising([0], [60 * sign]))) == [:free_shift(slot("north", 60 * sign))]
  expect outcomes(reconcile(revising([0], [61 * sign]))) == [:paid_move(slot("north", 61 * sign))]
}

test "a booking with no pass is canceled, and a pass with no booking isn't booked" {
  result = reconcile(revising([0], [6000]))
  expect outcomes(result) == [canceled(:no_pass)]
  expect result.unpaired_passes.map(pass => pass.id) == ["p6000"]
  expect result.schedule.timelines.all(line => line.contacts.is_empty())
}

test "the revision's window decides whether a pass moved or was dropped" {
  var request = revising([0], [300])
  request.revision.pairing_window_seconds = 300
  expect outcomes(reconcile(request)) == [:paid_move(slot("north", 300))]
  request.revision.pairing_window_seconds = 299
  expect outcomes(reconcile(request)) == [canceled(:no_pass)]
}

test "unpaired passes come in order of time" {
  expect reconcile(revising([0], [12_000, 0, -6000, 6000])).unpaired_passes.map(pass => pass.id)
    == ["p-6000", "p6000", "p12000"]
}

test "with no room, a small shift is refused and a large one is canceled" {
  neighbor = reservation("r", each("polar", "peer", "high"), "north", 660, 1200)
  expect outcomes(reconcile(revising([0], [1], [neighbor]))) == [:refused]
  expect outcomes(reconcile(revising([0], [61], [neighbor]))) == [canceled(:no_room)]
}

test "a pass stays on its antenna if it can, and else takes the contract's first free one" {
  var request = revising([0, 6000], [30, 6030], [reservation("r", "peer", "north", 660, 1200)])
  request.contracts[0].antennas = ["west", "south", "north"]
  expect outcomes(reconcile(request))
    == [:free_shift(slot("west", 30)), :free_shift(slot("north", 6030))]
}

test "a pass may move into time that the next booking leaves" {
  expect outcomes(reconcile(revising([0, 660], [50, 710])))
    == [:free_shift(slot("north", 50)), :free_shift(slot("north", 710))]
}

test "a free shift chooses before an earlier paid move" {
  expect outcomes(reconcile(revising([0, 1000], [380, 990])))
    == [canceled(:no_room), :free_shift(slot("north", 990))]
}

test "a booking that has begun stands" {
  var request = revising([-6000, 0], [each(10, 900)])
  request.revision.received_at = at(0)
  expect outcomes(reconcile(request)) == [:too_late, :too_late]
  expect reconcile(request).schedule.timelines[0].contacts == request.revision.contacts_in_order()
}

test "a pass that's still to come is reported if only a booking that's over is near it" {
  var request = revising([0], [1200])
  request.revision.received_at = at(700)
  expect outcomes(reconcile(request)) == [:too_late]
  expect reconcile(request).unpaired_passes == request.revision.passes
}

test "a booking that's over doesn't take the next one's pass" {
  var request = revising([0, 1500], [1600, 4000])
  request.revision.received_at = at(650)
  expect outcomes(reconcile(request)) == [:too_late, :paid_move(slot("north", 1600))]
}

test "a booking that's over doesn't cost the next one its free shift" {
  var request = revising([0, 1500], [700])
  request.revision.received_at = at(650)
  request.contracts[0].tolerance_seconds = 900
  expect outcomes(reconcile(request)) == [:too_late, :free_shift(slot("north", 700))]
}

test "nothing is moved into the past" {
  expect outcomes(reconcile(revising([-7190], [-7199]))) == [:free_shift(slot("north", -7199))]
  expect outcomes(reconcile(revising([-7190], [-7200]))) == [:too_late]
  expect outcomes(reconcile(revising([-7190], [-7300]))) == [canceled(:pass_has_begun)]
}

test "a lower priority gives way, even if only the turnaround is in the way" {
  request = revising([0], [1], [reservation("r", "low", "north", 660, 1200)])
  expect outcomes(reconcile(request)) == [:free_shift(slot("north", 1)), displaced("b0")]
}

test "a free antenna is used before anyone is displaced" {
  var request = revising([0], [1], [reservation("r", "low", "north", 660, 1200)])
  request.contracts[0].antennas = ["south"]
  expect outcomes(reconcile(request)) == [:free_shift(slot("south", 1))]
}

test "nobody is displaced unless everyone in the way can be" {
  request = revising(
    [0],
    [1000],
    [reservation("r1", "low", "north", 900, 1200), reservation("r2", "peer", "north", 1500, 1800)],
  )
  expect outcomes(reconcile(request)) == [canceled(:no_room)]
  expect reconcile(request).schedule.timelines[0].contacts == request.reservations
}

test "a reservation is protected just before it starts" {
  var request = revising([0], [1], [reservation("r", "low", "north", 660, 1200)])
  request.contracts[1].protection_seconds = 7860
  expect outcomes(reconcile(request)) == [:refused]
  request.contracts[1].protection_seconds = 7859
  expect outcomes(reconcile(request)) == [:free_shift(slot("north", 1)), displaced("b0")]
}

test "a reservation that's under way is never displaced" {
  request = revising([-6000], [-7000], [reservation("r", "low", "north", -7200, -6600)])
  expect outcomes(reconcile(request)) == [canceled(:no_room)]
}

test "with no protection in its contract, a reservation gives way until it begins" {
  request = revising([-6000], [-7000], [reservation("r", "low", "north", -7199, -6600)])
  expect outcomes(reconcile(request)) == [:paid_move(slot("north", -7000)), displaced("b-6000")]
}

test "the antenna that's cleared has the lowest priority in the way, then the fewest seconds" {
  var request = revising(
    [0],
    [1000],
    [
      reservation("short", "peer", "north", 1000, 1100),
      reservation("long", "low", "south", 1000, 1900),
      reservation("medium", "low", "west", 1000, 1500),
    ],
  )
  request.contracts[0].priority = 9
  request.contracts[0].antennas = ["south", "west"]
  expect outcomes(reconcile(request)) == [:paid_move(slot("west", 1000)), displaced("b0")]
}

test "the higher of two displaced customers gets the one free antenna" {
  var request = revising(
    [0],
    [1000],
    [reservation("r1", "low", "north", 900, 1200), reservation("r2", "peer", "north", 1260, 1800)],
  )
  request.antennas[1].turnaround_seconds = 61
  request.contracts[0].priority = 9
  request.contracts[1].priority = Int.min_value()
  request.contracts[1].antennas = ["south"]
  request.contracts[2].antennas = ["south"]
  expect reconcile(request).lines[1..].map(line => (line.change.booked.id, line.change.outcome))
    == [("r2", reassigned("b0", "south")), ("r1", displaced("b0"))]
}

test "of two displaced equals, the one that starts first gets the free antenna" {
  var request = revising(
    [0, 2000],
    [1000, 1700],
    [
      reservation("long", "low", "north", 1000, 1900),
      reservation("short", "low", "south", 1690, 1800),
    ],
  )
  request.revision.bookings[1].antenna = "south"
  request.contracts[1].antennas = ["west"]
  expect reconcile(request).lines[2..].map(line => (line.change.booked.id, line.change.outcome))
    == [("long", reassigned("b0", "west")), ("short", displaced("b2000"))]
}

test "if two bookings are near one pass, keeping both comes before an exact match" {
  var request = revising([0, 660], [660, 2500])
  request.contracts[0].tolerance_seconds = 700
  expect outcomes(reconcile(request))
    == [:free_shift(slot("north", 660)), :paid_move(slot("north", 2500))]
}

test "a pass doesn't choose again when a later one clears another antenna" {
  var request = revising(
    [0, 6000],
    [1, 6001],
    [
      reservation("short", "low", "north", 660, 1200),
      reservation("fixed", "peer", "north", 6660, 7200),
      reservation("long", "low", "south", 0, 7200),
    ],
  )
  request.contracts[0].antennas = ["south"]
  expect outcomes(reconcile(request)) == [
    :free_shift(slot("north", 1)),
    :free_shift(slot("south", 6001)),
    displaced("b6000"),
    displaced("b0"),
  ]
}

test "reconcile agrees with the model" (seed: u64) { _ = check_against_model(random_request(seed)) }

test "the random stations reach every outcome and every reason" {
  var seen = Set<Text>()
  for seed in 0..500 {
    for line in check_against_model(random_request(u64(seed))).lines {
      seen.add(kind(line.change.outcome))
    }
  }

  expect seen.size == 13
}

test "bookings that are over make no difference to passes that are still to come" (seed: u64) {
  var request = random_request(seed)
  now = at(origin + 100)
  request.revision.received_at = now
  request.revision.passes.retain(pass => pass.time.start > now)
  listed = check_against_model(request)

  request.reservations += booked(request).filter(contact => contact.time.end <= now)
  request.revision.bookings.retain(booking => booking.time.end > now)
  unlisted = check_against_model(request)
  expect listed.lines.filter(line => line.change.booked.time.end > now) == unlisted.lines
  expect listed.unpaired_passes == unlisted.unpaired_passes
}
