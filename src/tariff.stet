// The facility's prices: hourly rates, and cancellation fees by notice.

pub type Money = Decimal(2)
pub type Rate = Money where it >= 0, "can't be negative"
pub type Percent = Int where 0 <= it <= 100

// The price of an hour.
pub data Rates { setup: Rate, running: Rate, idle: Rate }

// With fewer working days of notice than `notice_under`, the fee is `percent` of the idle rate.
pub data FeeTier { notice_under: Int, percent: Percent }
  where notice_under >= 1, "notice_under has to be at least 1"

// The tiers may be in any order. If several apply, the one for the shortest notice does.
pub type FeeScale = List<FeeTier>
  where is_falling(it), "a tier can't have a lower fee than one for the same or longer notice"

// How long the crew takes to put the test section back in order, after a group leaves.
pub type ChangeoverMinutes = Int where 0 <= it <= 1440

pub data Tariff {
  staffed: Rates,
  unstaffed: Rates,
  cancellation_fees: FeeScale,
  changeover_minutes: ChangeoverMinutes = 0,
}

fn is_falling(tiers: [FeeTier]) -> Bool {
  tiers.all(a => tiers.all(b => a.notice_under > b.notice_under or a.percent >= b.percent))
}

pub fn Tariff.rates(self, is_staffed: Bool) -> Rates {
  if is_staffed { @staffed } else { @unstaffed }
}

pub fn Tariff.fee_percent(self, notice_days: Int) -> Percent {
  claim every tier in @cancellation_fees {
    if notice_days < tier.notice_under { result >= tier.percent }
  }

  claim result == 0
    or any tier in @cancellation_fees { notice_days < tier.notice_under and result == tier.percent }

  // Of the tiers that fit, the one for the shortest notice applies.
  claim every tier in @cancellation_fees {
    is_shortest = every other in @cancellation_fees {
      other.notice_under <= notice_days or other.notice_under >= tier.notice_under
    }

    if notice_days < tier.notice_under and is_shortest { result == tier.percent }
  }

  var percent: Percent = 0
  for tier in @cancellation_fees {
    if notice_days < tier.notice_under { percent = max(percent, tier.percent) }
  }

  percent
}

pub proof fn more_notice_never_costs_more(tariff: Tariff, shorter: Int, longer: Int) {
  require shorter <= longer
  claim tariff.fee_percent(longer) <= tariff.fee_percent(shorter)
}

// Whether `amount` is `percent` of `minutes` at an hourly `rate`, to the nearest cent. Half a cent
// rounds up.
pub spec fn is_price(amount: Money, rate: Rate, minutes: Int, percent: Int) -> Bool {
  -3000 < amount.units * 6000 - rate.units * minutes * percent <= 3000
}

// Returns none if the price is too large for Money.
pub fn price(rate: Rate, minutes: Size, percent: Percent) -> Money? {
  claim if result is some(amount) { amount >= 0 and is_price(amount, rate, minutes, percent) }
  claim if rate.units * minutes <= Int.max_value() { result is not none }
  claim if result is none {
    (rate.units * minutes * percent + 3000) / 6000 > Int.max_value()
  }

  Money.units(try rate.units.mul_div(minutes * percent, 60 * 100, :half_up))
}
