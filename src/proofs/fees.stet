// Why giving up a booking in two parts saves no more than a cent.
part of reconciliation

// Time that's used costs its whole price, which is at least what canceling it would.
proof fn parts_cost_no_less(terms: Contract, used: Int, cut: Int, booked: Int, percent: Int) {
  require used >= 0, cut >= 0, used + cut >= booked >= 0, 0 <= percent <= 100

  claim cents_for(terms, used, 100) + cents_for(terms, cut, percent) + 1
    >= cents_for(terms, booked, percent)
}
