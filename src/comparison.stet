// Compares what recorded sales were charged with what a district's entries now give.
import json { Json }
import server/db { Page, Tx }
import ./assessment { DistrictTax, Order }
import ./codes { DistrictCode, PostalCode, Reference }
import ./lookup
import ./money { Cents, Count }
import ./refund
import ./returns
import ./sales { Sale, SaleRow }
import ./tax_table { Day, TaxTable }

// The amounts are for the list's district alone. A negative shortfall is tax that was overcharged.
pub data AffectedSale is Json {
  reference: Reference,
  postal_code: PostalCode,
  sold_on: Day,
  charged_cents: Cents,
  due_cents: Cents,
  shortfall_cents: Int,
  shortfall_after_returns_cents: Int,
}

pub fn compare_page(
  edit tx: Tx,
  district: DistrictCode,
  page: Page<SaleRow>,
) -> Page<AffectedSale> {
  // Only `compare` drops a sale from the page.
  claim if succeeds { compare.calls.size == sales.load.calls.size }
  claim if succeeds {
    every compare(_, _, _) returned found {
      if found is some(listed) { result.items.has(listed) }
    }
  }

  loaded = page.items.map(row => (row.id, sales.load(edit tx, row)))
  table = lookup.table_of(edit tx, district, loaded.map(((_, sale)) => sale.order()))

  items = loaded.filter_map(((sale_id, sale)) => {
    returned = refund.count_returned(
      sale.items,
      returns.returned_so_far(edit tx, sale_id),
    ) catch _ {
      panic("only what was bought has been returned")
    }

    compare(sale, returned, table)
  })

  Page { items, next: page.next }
}

// What a district still holds of this tax, once these units have come back.
spec fn kept(sale: Sale, tax: DistrictTax?, returned: [Count]) -> Int {
  charged = tax else return 0
  if charged.items.size != sale.items.size or returned.size != sale.items.size { return 0 }
  charged.tax_cents - refund.tax_on(returned, sale.items, charged)
}

// Returns none if the table makes no difference to the sale.
fn compare(sale: Sale, returned: [Count], table: TaxTable) -> AffectedSale? {
  require every charged in sale.districts { charged.is_for(sale.items) }
  require returned.size == sale.items.size
  require every at, item in sale.items { returned[at] <= item.quantity }

  spec order = Order { postal_code: sale.postal_code, sold_on: sale.sold_on, items: sale.items }
  spec now = if table.contains(sale.postal_code, sale.sold_on) {
    some(assessment.district_tax(order, table))
  } else {
    none
  }

  spec then = sale.districts.first_where(tax => tax.district == table.district)
  spec at_first = (now?.tax_cents else 0) - (then?.tax_cents else 0)
  spec after_returns = kept(sale, now, returned) - kept(sale, then, returned)

  claim never panics
  claim (result is none) == (at_first == 0 and after_returns == 0)
  claim if result is some(listed) {
    listed.reference == sale.reference
      and listed.postal_code == sale.postal_code
      and listed.sold_on == sale.sold_on
      and listed.charged_cents == (then?.tax_cents else 0)
      and listed.due_cents == (now?.tax_cents else 0)
      and listed.shortfall_cents == at_first
      and listed.shortfall_after_returns_cents == after_returns
  }

  // The seller is never told to settle tax on goods that are all back.
  claim if result is some(listed)
      and (every at, item in sale.items { returned[at] == item.quantity }) {
    listed.shortfall_after_returns_cents == 0
  }

  // Nor to pay a district that has no claim on the sale.
  claim if result is some(listed)
      and (not table.contains(sale.postal_code, sale.sold_on)
        or table.rate_on(sale.sold_on) is none) {
    listed.due_cents == 0 and listed.shortfall_cents <= 0
  }

  (due_cents, due_after_returns) = if table.contains(sale.postal_code, sale.sold_on) {
    due = assessment.district_tax(sale.order(), table)
    (due.tax_cents, unrefunded(sale, due, returned))
  } else {
    (0, 0)
  }

  recorded = sale.districts.first_where(tax => tax.district == table.district)
  (charged_cents, kept_cents) = match recorded {
    some(charged) => (charged.tax_cents, unrefunded(sale, charged, returned))
    none => (0, 0)  // Its postal area was added to the district late.
  }

  shortfall_cents = due_cents - charged_cents
  shortfall_after_returns_cents = due_after_returns - kept_cents
  if shortfall_cents == 0 and shortfall_after_returns_cents == 0 { return none }

  AffectedSale {
    reference: sale.reference,
    postal_code: sale.postal_code,
    sold_on: sale.sold_on,
    charged_cents,
    due_cents,
    shortfall_cents,
    shortfall_after_returns_cents,
  }
}

fn unrefunded(sale: Sale, tax: DistrictTax, returned: [Count]) -> Int {
  tax.tax_cents - refund.refunded_so_far(sale.items, tax, returned)
}
