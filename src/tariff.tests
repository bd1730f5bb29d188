import ./helpers { sample_tariff }

test "the fee falls at each tier's notice" {
  expect [0, 1, 2, 4, 5, 400].map(days => sample_tariff().fee_percent(days))
    == [100, 100, 50, 50, 0, 0]
}

test "with no tiers, canceling is free" {
  expect Tariff { ..sample_tariff(), cancellation_fees: [] }.fee_percent(0) == 0
}

test "a scale can't charge more for longer notice, or have two fees for one notice" {
  cheap = FeeTier { notice_under: each(2, 5), percent: 10 }
  expect not is_falling([cheap, FeeTier { notice_under: 5, percent: 50 }])
}

expect price(120.00, 90, 100) == 180.00
expect price(120.00, 90, 25) == 45.00
expect price(0.30, 1, 100) == 0.01
expect price(0.29, 1, 100) == 0.00
expect price(Money.units(Int.max_value()), 60, 100) == Money.units(Int.max_value())
expect price(Money.units(Int.max_value()), 61, 100) is none
