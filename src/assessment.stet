// Calculates an order's tax from the tax tables.
import json { Json }
import sql { Row }
import ./codes { Category, DistrictCode, PostalCode }
import ./money { Cents, Percent, Price, Quantity, million }
import ./tax_table { Day, TaxTable, Treatment }

pub const max_items = 500

// `price_cents` is for one unit, after any discount.
pub data Item is Json, Row { category: Category, price_cents: Price, quantity: Quantity }

pub type Items = List<Item>
  where is_within_limits(it), "must be 1 to 500 items that come to at most 100000000000 cents"

fn is_within_limits(items: [Item]) -> Bool {
  1 <= items.size <= max_items
    and items.sum(item => item.price_cents * item.quantity) <= money.max_cents
}

// All that an order's tax depends on.
pub data Order { postal_code: PostalCode, sold_on: Day, items: Items }

pub data ItemTax is Json, Row { treatment: Treatment, tax_cents: Cents }

// What one district charged. `items` has an entry for each of the order's items, in their order.
pub data DistrictTax is Json {
  district: DistrictCode,
  percent: Percent,
  taxable_cents: Cents,
  tax_cents: Cents,
  items: List<ItemTax>,
}

// Whether this has an amount for each of the items, and they come to its tax.
pub fn DistrictTax.is_for(self, items: [Item]) -> Bool {
  @items.size == items.size and @items.sum(item => Int(item.tax_cents)) == @tax_cents
}

pub data Assessment { tax_cents: Int, districts: List<DistrictTax> }

pub fn assess(order: Order, tables: [TaxTable]) -> Assessment {
  claim result.tax_cents == result.districts.sum(charged => charged.tax_cents)

  // No district is missed, none is counted twice, and none taxes a sale outside its boundary.
  claim every table in tables {
    if table.contains(order.postal_code, order.sold_on) {
      result.districts.has(district_tax(order, table))
    }
  }

  claim result.districts.size
    == tables.count(table => table.contains(order.postal_code, order.sold_on))

  claim every charged in result.districts {
    any table in tables {
      table.contains(order.postal_code, order.sold_on) and charged == district_tax(order, table)
    }
  }

  districts = tables
    .filter(table => table.contains(order.postal_code, order.sold_on))
    .map(table => district_tax(order, table))

  Assessment { tax_cents: districts.sum(charged => charged.tax_cents), districts }
}

spec fn taxable_part(item: Item, table: TaxTable, day: Day) -> Int {
  is_taxed = table.treatment(item.category, item.price_cents, day) is :taxed
  if is_taxed { item.price_cents * item.quantity } else { 0 }
}

// Whether an item's tax is less than a cent from exact. So an item that isn't taxed bears none.
pub spec fn is_fair(tax_cents: Int, taxable_cents: Int, percent: Percent) -> Bool {
  -million < tax_cents * million - taxable_cents * percent.units < million
}

// The district's tax is rounded once, on the whole order, and then shared out among the items.
pub fn district_tax(order: Order, table: TaxTable) -> DistrictTax {
  claim result.district == table.district
  claim result.percent == (table.rate_on(order.sold_on)?.percent else 0)
  claim result.taxable_cents == order.items.sum(item => taxable_part(item, table, order.sold_on))
  claim money.is_rounded(result.tax_cents, result.taxable_cents * result.percent.units, million)
  claim result.tax_cents == result.items.sum(item => item.tax_cents)
  claim result.is_for(order.items)
  claim result.items.size == order.items.size and every at, item in order.items {
    is_fair(result.items[at].tax_cents, taxable_part(item, table, order.sold_on), result.percent)
  }

  // Each item bears what it adds to the rounded running total.
  claim every count in 0..=order.items.size {
    money.is_rounded(
      result.items[..count].sum(item => item.tax_cents),
      order.items[..count].sum(item => taxable_part(item, table, order.sold_on))
        * result.percent.units,
      million,
    )
  }

  // Returns go by each item's treatment, long after the table has changed.
  claim every at, item in order.items {
    result.items[at].treatment == table.treatment(item.category, item.price_cents, order.sold_on)
  }

  claim every item in result.items { item.treatment is :taxed or item.tax_cents == 0 }

  // No order that the server accepts is too large or too odd to be taxed.
  claim never panics

  // A district charges nothing until it has a rate. If that comes late, it lists this sale.
  percent: Percent = table.rate_on(order.sold_on)?.percent else 0

  var taxable_cents: Cents = 0, tax_cents: Cents = 0, items = List<ItemTax>()
  for at, item in order.items {
    invariant taxable_cents <= order.items[..at].sum(each => each.price_cents * each.quantity)
    invariant money.is_rounded(tax_cents, taxable_cents * percent.units, million)

    prove order.items[..at + 1].sum(each => each.price_cents * each.quantity) <= money.max_cents
    treatment = table.treatment(item.category, item.price_cents, order.sold_on)
    if treatment is :taxed { taxable_cents += item.price_cents * item.quantity }
    tax_so_far = money.percent_of(taxable_cents, percent)
    items.push(ItemTax { treatment, tax_cents: tax_so_far - tax_cents })
    tax_cents = tax_so_far
  }

  DistrictTax { district: table.district, percent, taxable_cents, tax_cents, items }
}
