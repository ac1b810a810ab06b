// Lemmas about the amounts that refund.stet claims.
part of refund

// Whether the tax is within a cent and a half, for each item, of the rate on the price.
spec fn is_near(tax_cents: Int, price_cents: Int, percent: Percent, item_count: Int) -> Bool {
  2 * (tax_cents * million - price_cents * percent.units).abs() <= 3 * million * item_count
}

// A customer gets back the sale's rate on the taxed goods that came back, give or take rounding.
pub proof fn refund_is_near_the_rate(order: Order, table: TaxTable, returned: [Count]) {
  require fits(returned, order.items)
  claim if assessment.district_tax(order, table) returns charged {
    is_near(
      tax_on(returned, order.items, charged),
      taxed_price_of(returned, order.items, charged),
      charged.percent,
      order.items.size,
    )
  }

  if assessment.district_tax(order, table) returns charged {
    first_items_are_near(order.items, charged, returned, order.items.size)
  }
}

proof fn first_items_are_near(items: [Item], charged: DistrictTax, returned: [Count], count: Int) {
  require fits(returned, items), charged.items.size == items.size, 0 <= count <= items.size
  require every at, item in items {
    assessment.is_fair(
      charged.items[at].tax_cents,
      taxed_price(item, charged.items[at], item.quantity),
      charged.percent,
    )
  }

  claim is_near(
    range_list(0, count).sum(at => tax_share(items[at], charged.items[at], returned[at])),
    range_list(0, count).sum(at => taxed_price(items[at], charged.items[at], returned[at])),
    charged.percent,
    count,
  )

  if count > 0 {
    first_items_are_near(items, charged, returned, count - 1)
    item_is_near(items[count - 1], charged.items[count - 1], returned[count - 1], charged.percent)
  }
}

proof fn item_is_near(item: Item, tax: ItemTax, units: Count, percent: Percent) {
  require units <= item.quantity
  require assessment.is_fair(tax.tax_cents, taxed_price(item, tax, item.quantity), percent)
  claim is_near(tax_share(item, tax, units), taxed_price(item, tax, units), percent, 1)

  // The refund's error is its own rounding, plus its share of the error in the item's tax.
  error = tax_share(item, tax, units) * million - taxed_price(item, tax, units) * percent.units
  rounding = tax_share(item, tax, units) * item.quantity - tax.tax_cents * units
  item_error = tax.tax_cents * million - taxed_price(item, tax, item.quantity) * percent.units
  prove error * item.quantity == rounding * million + item_error * units
}

pub proof fn tax_on_is_bounded(units: [Int], items: [Item], charged: DistrictTax) {
  require charged.items.size == items.size, units.size == items.size
  require every at, item in items { 0 <= units[at] <= item.quantity }
  claim tax_on(units, items, charged) <= collected(charged)
  claim if (every count in units { count == 0 }) { tax_on(units, items, charged) == 0 }
  claim if (every at, item in items { units[at] == item.quantity }) {
    tax_on(units, items, charged) == collected(charged)
  }
}

// Only the counts matter, and not how the pieces are grouped or ordered.
pub proof fn units_add_alike(
  items: [Item],
  earlier: [Piece],
  grouped: [Piece],
  new: [Piece],
  reordered: [Piece],
) {
  require units_by_item(items, grouped) == units_by_item(items, earlier),
    is_permutation(new, reordered)
  claim units_by_item(items, earlier + new) == units_by_item(items, grouped + reordered)
}

// No return takes tax back from a customer, or has an amount too large to record.
proof fn refunds_only_grow(items: Items, charged: DistrictTax, before: [Count], after: [Count]) {
  require charged.is_for(items), fits(before, items), fits(after, items)
  require every at, units in before { units <= after[at] }
  claim 0 <= tax_on(before, items, charged) <= tax_on(after, items, charged) <= charged.tax_cents
  claim 0
    <= taxed_price_of(before, items, charged)
    <= taxed_price_of(after, items, charged)
    <= money.max_cents

  prove every at, item in items {
    0
      <= tax_share(item, charged.items[at], before[at])
      <= tax_share(item, charged.items[at], after[at])
  }

  prove every at, item in items {
    0
      <= taxed_price(item, charged.items[at], before[at])
      <= taxed_price(item, charged.items[at], after[at])
      <= item.price_cents * item.quantity
  }

  prove taxed_price_of(after, items, charged)
    <= range_list(0, items.size).sum(at => items[at].price_cents * items[at].quantity)
  prove range_list(0, items.size).sum(at => items[at].price_cents * items[at].quantity)
    == items.sum(item => item.price_cents * item.quantity)

  tax_on_is_bounded(after, items, charged)
}
