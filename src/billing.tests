import ./fixtures/results { charges }
import ./fixtures/samples { at, between, reservation, revising }
import ./reconciliation { reconcile }

test "only a move beyond the tolerance has a change fee" {
  expect charges(reconcile(revising([0], [each(-60, 0, 60)]))) == [Charges { airtime: 60 }]
  expect charges(reconcile(revising([0], [each(-61, 61)])))
    == [Charges { airtime: 60, change_fee: 15 }]
}

test "airtime follows the revised pass's length" {
  var request = revising([0], [0])
  request.revision.passes[0].time = between(20, 570)
  expect charges(reconcile(request)) == [Charges { airtime: 55 }]
}

test "each cancellation is billed by the notice before its own start" {
  expect charges(reconcile(revising([-6000, 0, 79_200], []))) == [
    Charges { cancellation_fee: 60, paid_seconds: 600 },
    Charges { cancellation_fee: 30, paid_seconds: 300 },
    Charges {},
  ]
}

test "a booking that stands is billed as booked, with no fee" {
  var request = revising([0], [])
  request.revision.received_at = at(10)
  expect charges(reconcile(request)) == [Charges { airtime: 60 }]
}

test "a shift that's refused costs nothing, and a move with no room is only a cancellation" {
  neighbor = reservation("r", "peer", "north", 660, 1200)
  expect charges(reconcile(revising([0], [60], [neighbor]))) == [Charges { waived_seconds: 600 }]
  expect charges(reconcile(revising([0], [61], [neighbor])))
    == [Charges { cancellation_fee: 30, paid_seconds: 300 }]
}

test "a displaced customer is credited by its own contract, unless it's reassigned" {
  var request = revising([0], [1], [reservation("r", "low", "north", 660, 1260)])
  request.contracts[1].rate_per_minute = 4
  request.contracts[1].displacement_credit_percent = 50
  expect charges(reconcile(request))
    == [Charges { airtime: 60 }, Charges { credit: 20, waived_seconds: 600 }]

  request.contracts[1].antennas = ["west"]
  expect charges(reconcile(request)) == [Charges { airtime: 60 }, Charges { airtime: 40 }]
}
