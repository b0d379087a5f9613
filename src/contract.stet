// A customer's terms, and what they make a stretch of time cost.
import json { Json }
import ./promises/money { tier_percent }
import ./span { Seconds }
import ./timeline { Id }

// All contracts are in one currency.
pub type Money = Decimal(2)
pub type Price = Money where it >= 0, "can't be negative"
pub type Percent = Int where 0 <= it <= 100

// Compensation may be more than the time was worth.
pub type CreditPercent = Int where it >= 0, "can't be negative"

pub type ShortestSeconds = Seconds where it >= 1, "must be at least 1"

// Canceling with less than this much notice costs this share of the booking's price.
pub data CancellationTier is Json { notice_under_seconds: Seconds, percent: Percent }

pub data Contract is Json {
  customer: Id,
  priority: Int,  // a higher number may displace a lower one
  rate_per_minute: Price,
  tolerance_seconds: Seconds,  // how far a pass may shift for free
  change_fee: Price = 0,       // for a pass that's moved further, unless its cut time costs as much
  cancellation: List<CancellationTier> = [],
  displacement_credit_percent: CreditPercent = 0,
  protection_seconds: Seconds = 0,  // a contact that starts this soon can't be displaced
  monthly_minimum_seconds: Seconds = 0,
  antennas: List<Id> = [],  // where its contacts may be moved, in order of preference
  shortest_contact_seconds: ShortestSeconds? = none,  // without it, no contact is shortened
  least_billed_seconds: Seconds = 0,  // a shorter contact's airtime is priced at this length
}

// An amount doesn't fit in 64 bits.
pub data AmountTooLarge {}

internal fn Contract.price(self, seconds: Seconds) -> Money { @share_of_price(seconds, 100) }

// Returns the highest percent of the tiers that apply, so their order doesn't matter.
internal fn Contract.cancellation_percent(self, notice_seconds: Int) -> Percent {
  claim every tier in @cancellation {
    if notice_seconds < tier.notice_under_seconds { result >= tier.percent }
  }

  claim result == 0 or any tier in @cancellation {
    notice_seconds < tier.notice_under_seconds and result == tier.percent
  }

  claim result == tier_percent(@cancellation, notice_seconds)

  var percent: Percent = 0
  for tier in @cancellation {
    if notice_seconds < tier.notice_under_seconds { percent = max(percent, tier.percent) }
  }

  percent
}

internal fn Contract.cancellation_fee(self, seconds: Seconds, notice_seconds: Int) -> Money {
  // It's never more than the booking's price, to the nearest cent.
  claim if succeeds {
    0 <= result.units <= (@rate_per_minute.units * seconds + 30) / 60
  }

  @share_of_price(seconds, @cancellation_percent(notice_seconds))
}

internal fn Contract.displacement_credit(self, seconds: Seconds) -> Money {
  @share_of_price(seconds, @displacement_credit_percent)
}

// Rounds just once, to the nearest cent, with half a cent going up.
fn Contract.share_of_price(self, seconds: Seconds, percent: CreditPercent) -> Money {
  claim if succeeds {
    result.units == (@rate_per_minute.units * seconds * percent + 3000) / 6000
  }

  weighted_seconds = seconds.checked_mul(percent) else fail AmountTooLarge {}
  rate: Money = @rate_per_minute
  rate.mul_div(weighted_seconds, 60 * 100, :half_up) else fail AmountTooLarge {}
}

pub proof fn more_notice_never_costs_more(contract: Contract, less: Int, more: Int) {
  require less <= more

  claim contract.cancellation_percent(more) <= contract.cancellation_percent(less)
}
