import ./samples { during, toys }

test "nothing is due to a district that has lost the postal code, or has no rate" {
  order = samples.order_of([toys(5000, 2)])
  var table = samples.flat_table("OLD", 5)
  sale = Sale {
    reference: "A",
    postal_code: order.postal_code,
    sold_on: order.sold_on,
    items: order.items,
    tax_cents: 500,
    districts: [assessment.district_tax(order, table)],
  }

  expect compare(sale, [1], table) is none

  if each(true, false) {
    table.memberships[0].period = during("03-01", "03-09")
  } else {
    table.rates = []
  }

  expect compare(sale, [1], table) is some(AffectedSale {
    due_cents: 0,
    shortfall_cents: -500,
    shortfall_after_returns_cents: -250,
    ..,
  })

  expect compare(Sale { ..sale, tax_cents: 0, districts: [] }, [1], table) is none
}
