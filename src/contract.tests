import ./fixtures/samples { terms }

test "time is priced by the second, and half a cent rounds up" {
  contract = Contract { ..terms("polar"), rate_per_minute: 0.01 }
  expect [29, 30, 89, 90].map(seconds => contract.price(seconds).units) == [0, 1, 1, 2]
  expect terms("polar").price(615) == 61.50
}

test "a tier applies only with less notice than it names, in whatever order they're listed" {
  var contract = terms("polar")
  if each(false, true) { contract.cancellation.reverse() }
  expect contract.cancellation_fee(600, 86_400) == 0
  expect contract.cancellation_fee(600, 86_399) == 30
  expect contract.cancellation_fee(600, 3600) == 30
  expect contract.cancellation_fee(600, 3599) == 60
}

test "with no tiers, canceling is free" {
  expect Contract { ..terms("polar"), cancellation: [] }.cancellation_fee(600, 1) == 0
}

test "a credit may be more than the price" {
  expect terms("polar").displacement_credit(600) == 15
  expect Contract { ..terms("polar"), displacement_credit_percent: 150 }.displacement_credit(600)
    == 90
}

test "an amount that's too large is refused" {
  costly = Contract { ..terms("polar"), rate_per_minute: Money.units(Int.max_value()) }
  expect costly.price(60).units == Int.max_value()
  expect costly.price(61) fails AmountTooLarge {}

  generous = Contract { ..terms("polar"), displacement_credit_percent: Int.max_value() }
  expect generous.displacement_credit(2) fails AmountTooLarge {}
}

test "a term that's left out costs nothing and grants nothing" {
  contract = json.decode_strict<Contract>(
    `{"customer": "polar", "priority": 1, "rate_per_minute": 6, "tolerance_seconds": 60}`
  )
  expect contract == Contract {
    customer: "polar",
    priority: 1,
    rate_per_minute: 6,
    tolerance_seconds: 60,
    change_fee: 0,
    cancellation: [],
    displacement_credit_percent: 0,
    protection_seconds: 0,
    monthly_minimum_seconds: 0,
    antennas: [],
    shortest_contact_seconds: none,
    least_billed_seconds: 0,
  }
}

test "a contract has to give its priority, its rate and its tolerance" {
  field = each("priority", "rate_per_minute", "tolerance_seconds")
  written = json.encode(terms("polar"))
  expect json.try_decode<Contract>(written) == terms("polar")
  expect json.try_decode<Contract>(written.replace(field, "other")) is none
}
