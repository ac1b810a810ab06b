import ./samples { during, flat_table, food, order_of, since, toys }
import ./tax_table { Exemption }

test "overlapping districts each apply their own rate and exemptions" {
  var state = flat_table("FR", 6.25), former = flat_table("OLD", 3)
  state.exemptions.push(Exemption { category: "food", period: since("03-01") })
  former.memberships[0].period = during("03-01", "03-09")

  order = order_of([toys(1999, 3), Item { category: "food", price_cents: 450, quantity: 2 }])
  assessed = assess(order, [state, former, flat_table("BUS", 0.375)])
  expect assessed.districts.map(
    charged => (charged.district, charged.taxable_cents, charged.tax_cents)
  ) == [("FR", 5997, 375), ("BUS", 6897, 26)]
  expect assessed.tax_cents == 401
}

test "half a cent goes up, and less goes down" {
  expect assess(order_of([toys(10)]), [flat_table("FR", 5)]).tax_cents == 1
  expect assess(order_of([toys(10)]), [flat_table("FR", 4.9999)]).tax_cents == 0
}

test "many small items don't each round their tax away" {
  expect assess(order_of(List.filled(500, toys(10))), [flat_table("FR", 1)]).tax_cents == 50
}

test "an exempt item bears none of the cents that rounding moves between items" {
  var state = flat_table("FR", 5)
  state.exemptions.push(Exemption { category: "food", period: since("03-01") })
  order = order_of([toys(8), food(8), toys(8)])
  expect district_tax(order, state).items.map(item => (item.treatment, item.tax_cents))
    == [(:taxed, 0), (:exempt, 0), (:taxed, 1)]
}

test "a district with no rate yet is listed, and charges nothing" {
  assessed = assess(order_of([toys(1000)]), [TaxTable { ..flat_table("FR", 5), rates: [] }])
  expect assessed.districts.size == 1 and assessed.tax_cents == 0
}

test "the largest order can be taxed at the highest rate" {
  expect assess(order_of([toys(100_000, million)]), [flat_table("FR", 100)]).tax_cents
    == money.max_cents
  expect not is_within_limits([toys(100_000, million), toys(1)])
  expect not is_within_limits(List.filled(max_items, toys(10_000_000_000, million)))
}
