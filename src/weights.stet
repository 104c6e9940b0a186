// Weights are exact decimals. Both units count whole grams, so `units` is grams in either.

pub type Kilograms = Decimal(3)
pub type Tonnes = Decimal(6)
pub type Fraction = Decimal(4)

// The upper limits are far above any real load or quota, and keep the arithmetic in range.
pub type WetWeight = Kilograms where 0 <= it <= 100_000_000
pub type DryWeight = Tonnes where 0 <= it <= 100_000
pub type Cap = Tonnes where 0 <= it <= 100_000_000

// Seaweed is never all water, and a load that claimed to be would be charged nothing.
pub type WaterFraction = Fraction where 0 <= it < 1

// Removes the water's share, and rounds up to a whole gram.
pub fn dry_weight(wet: WetWeight, water: WaterFraction) -> DryWeight {
  claim never panics

  // It's never under the exact weight, and is less than a gram over.
  spec exact_times_10_000 = wet.units * 10_000 - wet.units * water.units
  claim result.units * 10_000 >= exact_times_10_000
  claim (result.units - 1) * 10_000 < exact_times_10_000

  // No load is free, and none is charged more than it weighed.
  claim (result > 0) == (wet > 0)
  claim result.units <= wet.units

  Tonnes.units((wet.units * (10_000 - water.units)).ceil_div(10_000))
}

// Nobody saves quota by declaring one load as two.
pub proof fn splitting_saves_nothing(
  whole: WetWeight,
  first: WetWeight,
  second: WetWeight,
  water: WaterFraction,
) {
  require first + second == whole
  claim dry_weight(first, water) + dry_weight(second, water) >= dry_weight(whole, water)
}

expect dry_weight(1000, 0.8) == 0.2
expect dry_weight(12.5, 0.8125) == 0.002344  // 2,343.75 g
expect dry_weight(0.001, 0.9999) == 0.000001
expect dry_weight(100_000_000, 0) == 100_000
expect dry_weight(0, 0.5) == 0
