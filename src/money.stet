// Amounts are whole cents, and rates are exact decimals.

// A billion dollars, which is the most that one order can come to.
pub const max_cents = 100_000_000_000

pub type Cents = Int where 0 <= it <= max_cents
pub type Price = Int where 0 <= it <= 10_000_000_000

pub type FourPlaces = Decimal(4)
pub type Percent = FourPlaces where 0 <= it <= 100
