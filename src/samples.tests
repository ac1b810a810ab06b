// Short ways to write the values that tests of the arithmetic need.
import time { Date }
import ./assessment { Item, Order }
import ./money { Percent, Price, Quantity }
import ./tax_table { Day, Membership, Period, Rate, TaxTable }

pub fn march(day: Int) -> Day { Date.of(2027, 3, day) else panic("March has that day") }

pub fn since(first: Int) -> Period { Period { starts_on: march(first) } }

pub fn during(first: Int, last: Int) -> Period {
  Period { starts_on: march(first), ends_on: march(last) }
}

// A district that has contained 10001, at one rate, since the 1st.
pub fn flat_table(district: Str, percent: Percent) -> TaxTable {
  TaxTable {
    district,
    memberships: [Membership { postal_code: "10001", period: since(1) }],
    rates: [Rate { percent, period: since(1) }],
  }
}

pub fn toys(price_cents: Price, quantity: Quantity = 1) -> Item {
  Item { category: "toys", price_cents, quantity }
}

// An order for 10001 on the 10th.
pub fn order_of(items: [Item]) -> Order {
  Order { postal_code: "10001", sold_on: march(10), items: copy items }
}
