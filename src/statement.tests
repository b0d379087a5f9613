import ./fixtures/samples { at, reservation, revising }
import ./problem { Problem }
import ./reconciliation { reconcile }

const january = YearMonth { year: 2027, month: 1 }
const february = YearMonth { year: 2027, month: 2 }
const start_of_february = 24 * 86_400

fn statement_of(request: Request, customer: Id, month: YearMonth = january) -> Statement {
  reconcile(request).statements
      .first_where(found => found.customer == customer and found.month == month)
    else panic("there's no such statement")
}

test "a statement adds up contacts, paid cancellations, earlier time and fees" {
  var request = revising([0, 6000], [100], [reservation("r", "polar", "west", 0, 500)])
  request.earlier = [
    EarlierTime { customer: "polar", month: january, paid_seconds: 40, waived_seconds: 7 },
    EarlierTime { customer: "polar", month: february, paid_seconds: 1000 },
    EarlierTime { customer: "low", month: january, waived_seconds: 1000 },
  ]
  expect statement_of(request, "polar") == Statement {
    customer: "polar",
    month: january,
    minimum_seconds: 3000,
    scheduled_seconds: 1100,
    paid_seconds: 340,
    waived_seconds: 7,
    shortfall_seconds: 1553,
    fees: 45,
    credits: 0,
  }
}

test "being displaced or refused leaves the shortfall as it was" {
  neighbors = [
    reservation("r1", "low", "north", 660, 1260),
    reservation("r2", "peer", "north", 6660, 7260),
  ]
  before = revising([0, 6000], [0, 6000], neighbors)
  after = revising([0, 6000], [1, 6001], neighbors)
  customer = each("low", "polar")
  expect statement_of(after, customer).waived_seconds == 600
  expect statement_of(after, customer).shortfall_seconds
    == statement_of(before, customer).shortfall_seconds
  expect statement_of(after, "low").credits == 15
}

test "a minimum that's passed leaves no shortfall" {
  request = revising([], [], [reservation("r", "low", "west", 0, 3001)])
  expect statement_of(request, "low").shortfall_seconds == 0
  expect statement_of(request, "high").shortfall_seconds == 3000
}

test "a pass that moves into the next month takes its time along, and leaves its fee" {
  request = revising([start_of_february - 1], [start_of_february + 100])
  old_month = statement_of(request, "polar")
  new_month = statement_of(request, "polar", february)
  expect old_month.scheduled_seconds == 0 and old_month.fees == 15
  expect new_month.scheduled_seconds == 600 and new_month.fees == 0
}

test "earlier time needs a contract, and is listed once" {
  var request = revising([], [])
  row = EarlierTime { customer: "low", month: january }
  request.earlier = [row, row]
  expect reconcile(request) fails Problem.repeated_month("low", january)
  request.earlier = [EarlierTime { ..row, customer: "nobody" }]
  expect reconcile(request) fails Problem.unknown_customer("nobody")
}

test "a total that's too large is refused" {
  var request = revising([0, 6000], [100, 6100])
  request.contracts[0].change_fee = Money.units(Int.max_value())
  expect reconcile(request) fails AmountTooLarge {}
}
