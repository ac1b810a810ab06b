// Amounts are whole cents, and rates are exact decimals.

// A billion dollars, which is the most that one order can come to.
pub const max_cents = 100_000_000_000

pub type Cents = Int where 0 <= it <= max_cents
pub type Price = Int where 0 <= it <= 10_000_000_000

pub type FourPlaces = Decimal(4)
pub type Percent = FourPlaces where 0 <= it <= 100

// A Percent's units are millionths of what it's taken of.
pub const million = 1_000_000

pub type Count = Int where 0 <= it <= million
pub type Quantity = Int where 1 <= it <= million

// Whether `cents` is the nearest whole number to the fraction, with a half going up.
pub spec fn is_rounded(cents: Int, numerator: Int, denominator: Int) -> Bool {
  -denominator < 2 * (cents * denominator - numerator) <= denominator
}

pub spec fn rounded(numerator: Int, denominator: Quantity) -> Int {
  claim is_rounded(result, numerator, denominator)

  (2 * numerator + denominator).floor_div(2 * denominator)
}

// Returns `part` out of `whole` of an amount. All of the program's rounding is done here.
pub fn share(amount: Cents, part: Count, whole: Quantity) -> Cents {
  require part <= whole
  claim is_rounded(result, amount * part, whole)
  claim result <= amount

  (2 * amount * part + whole) / (2 * whole)
}

pub fn percent_of(amount: Cents, percent: Percent) -> Cents {
  share(amount, percent.units, million)
}
