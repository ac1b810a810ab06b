// Short ways to write the values that tests need.
import json
import time { Date }
import ./assessment { Item, Order }
import ./money { Percent, Price, Quantity }
import ./tax_table { Day, Membership, Period, Rate, TaxTable }

// A date is in 2026 unless it has a year, so it's written as "03-10" or "2027-03-10".
fn with_year(date: Str) -> Text {
  if date.size == 5 { "2026-{date}" } else { date }
}

pub fn day_of(date: Str) -> Day { Date.parse(with_year(date)) else panic("it's a date") }

// For a test that counts or draws its days.
pub fn march(day: Int) -> Text { "2026-03-{day.zero_pad(2)}" }

pub fn since(first: Str) -> Period { Period { starts_on: day_of(first) } }

pub fn during(first: Str, last: Str) -> Period { Period { ..since(first), ends_on: day_of(last) } }

// Every period that starts on this day of March, and ends by the 4th or never.
pub fn periods_from(first: Int) -> List<Period> {
  List.filled_by(5 - first, length => during(march(first), march(first + length)))
    + [since(march(first))]
}

// These two pass on a bad date too.
pub fn period_query(from: Str, through: Str) -> Text {
  "from={with_year(from)}&through={with_year(through)}"
}

pub fn period_body(from: Str, through: Str) -> Text {
  json.object().put("from", with_year(from)).put("through", with_year(through)).finish()
}

pub const all_year = period_query("01-01", "12-31")
pub const in_march = period_query("03-01", "03-31")
pub const all_of_march = period_body("03-01", "03-31")

// A district that has contained 10001, at one rate, since March 1.
pub fn flat_table(district: Str, percent: Percent) -> TaxTable {
  TaxTable {
    district,
    memberships: [Membership { postal_code: "10001", period: since("03-01") }],
    rates: [Rate { percent, period: since("03-01") }],
  }
}

pub fn toys(price_cents: Price, quantity: Quantity = 1) -> Item {
  Item { category: "toys", price_cents, quantity }
}

pub fn food(price_cents: money.Price) -> Item {
  Item { category: "food", price_cents, quantity: 1 }
}

// An order for 10001 on March 10.
pub fn order_of(items: [Item]) -> Order {
  Order { postal_code: "10001", sold_on: day_of("03-10"), items: copy items }
}
