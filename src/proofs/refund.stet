// What the claims in refund.stet come to, over the whole life of a sale.
part of refund

// However an order comes back, a district's refunds never pass what it collected, and reach that
// once all of it is back. `counts` has what had come back before each return and after the last,
// and `paid` has what each return refunded.
pub proof fn pieces_add_up(
  items: [Item],
  charged: DistrictTax,
  counts: [List<Count>],
  paid: [Int],
) {
  require counts.size == paid.size + 1, paid.size >= 1
  require every units in counts[0] { units == 0 }
  claim if every at, cents in paid {
    district_refund(items, charged, counts[at], counts[at + 1]) returns made
      and made.tax_cents == cents
  } {
    paid.sum() == refunded_so_far(items, charged, counts[paid.size])
      and paid.sum() <= collected(charged)
      and (not is_all_back(counts[paid.size], items) or paid.sum() == collected(charged))
  }

  if paid.size > 1 {
    pieces_add_up(items, charged, counts[..paid.size], paid[..paid.size - 1])
  }
}

// Whether the tax is within a cent and a half, for each item, of the rate on the price.
spec fn is_near(tax_cents: Int, price_cents: Int, percent: Percent, item_count: Int) -> Bool {
  2 * (tax_cents * million - price_cents * percent.units).abs() <= 3 * million * item_count
}

// A customer gets back the sale's rate on the taxed goods that came back, give or take rounding.
pub proof fn refund_is_near_the_rate(order: Order, table: TaxTable, returned: [Count]) {
  require fits(returned, order.items)
  claim if assessment.district_tax(order, table) returns charged {
    is_near(
      tax_on(returned, order.items, charged),
      taxed_price_of(returned, order.items, charged),
      charged.percent,
      order.items.size,
    )
  }

  if assessment.district_tax(order, table) returns charged {
    first_items_are_near(order.items, charged, returned, order.items.size)
  }
}

proof fn first_items_are_near(items: [Item], charged: DistrictTax, returned: [Count], count: Int) {
  require fits(returned, items), charged.items.size == items.size, 0 <= count <= items.size
  require every at, item in items {
    assessment.is_fair(
      charged.items[at].tax_cents,
      taxed_price(item, charged.items[at], item.quantity),
      charged.percent,
    )
  }

  claim is_near(
    range_list(0, count).sum(at => tax_share(items[at], charged.items[at], returned[at])),
    range_list(0, count).sum(at => taxed_price(items[at], charged.items[at], returned[at])),
    charged.percent,
    count,
  )

  if count > 0 {
    first_items_are_near(items, charged, returned, count - 1)
    item_is_near(items[count - 1], charged.items[count - 1], returned[count - 1], charged.percent)
  }
}

proof fn item_is_near(item: Item, tax: ItemTax, units: Count, percent: Percent) {
  require units <= item.quantity
  require assessment.is_fair(tax.tax_cents, taxed_price(item, tax, item.quantity), percent)
  claim is_near(tax_share(item, tax, units), taxed_price(item, tax, units), percent, 1)

  // The refund's error is its own rounding, plus its share of the error in the item's tax.
  error = tax_share(item, tax, units) * million - taxed_price(item, tax, units) * percent.units
  rounding = tax_share(item, tax, units) * item.quantity - tax.tax_cents * units
  item_error = tax.tax_cents * million - taxed_price(item, tax, item.quantity) * percent.units
  prove error * item.quantity == rounding * million + item_error * units
  prove -item.quantity <= 2 * rounding <= item.quantity
  prove -million * item.quantity <= item_error * units <= million * item.quantity
  prove -3 * million <= 2 * error <= 3 * million
}
