// Weights are exact, so that no rounding error can put a bed below its floor.

// Kilograms, to the gram.
pub type Kg = Decimal(3)

// A trillion kilograms is far beyond any shore, and keeps the arithmetic from overflowing.
pub const max_weight: Kg = 1_000_000_000_000

pub type Weight = Kg where 0 <= it <= max_weight

// A change of weight in one day, which is negative where a bed dies back.
pub type Growth = Kg where -max_weight <= it <= max_weight
