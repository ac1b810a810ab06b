// Lists the sales that a rate applies to, but that were taxed without it.
//
// This compares what each sale was charged with the tables as they are now, and never the times at
// which the two were saved. So it finds a sale that raced with the rate's entry too.
import error
import json { Json }
import sql { Row }
import server/db { Page, Tx }
import server/http
import server/owned
import server/verbs { Verbs }
import ./access { Accountant }
import ./assessment { DistrictTax, Order }
import ./codes { DistrictCode, PostalCode, Reference }
import ./lookup
import ./money { Cents, Count, Percent }
import ./refund
import ./returns
import ./sales { Sale, SaleRow }
import ./tax_table { Day, Period, TaxTable }

pub fn add_routes(edit router: http.Router<access.Identity>) {
  router.query("GET /rates/:id/affected-sales", list_affected)
}

// The amounts are for the rate's district alone. A negative shortfall is tax that was overcharged.
data AffectedSale is Json {
  reference: Reference,
  postal_code: PostalCode,
  sold_on: Day,
  charged_cents: Cents,
  due_cents: Cents,
  shortfall_cents: Int,
  shortfall_after_returns_cents: Int,
}

data SavedRate is Row { id: Int, district: DistrictCode, percent: Percent, period: Period }

// A sale whose tax comes out the same is dropped from its page, so a page may be short, or even
// empty, and still have a `next`.
fn list_affected(
  _: Accountant,
  edit tx: Tx,
  id: Int,
  paging: owned.Wanted<100>,
) -> Page<AffectedSale> {
  // Only `compare` drops a sale from the page.
  claim if succeeds { compare.calls.size == sales.load.calls.size }
  claim if succeeds {
    every compare(_, _, _) returned found {
      if found is some(listed) { result.items.has(listed) }
    }
  }

  rate = error.found(tx.find<SavedRate>(access.rates(), id))
  page = tx.page<SaleRow>(sales_that_missed(rate), "sold_on, id", paging.page())
  missed = page.items.map(row => (row.id, sales.load(edit tx, row)))
  tables = lookup.tables_of(edit tx, [rate.district], missed.map(((_, sale)) => sale.order()))

  items = missed.filter_map(((sale_id, sale)) => {
    returned = refund.count_returned(
      sale.items,
      returns.returned_so_far(edit tx, sale_id),
    ) catch _ {
      panic("only what was bought has been returned")
    }

    compare(sale, returned, tables[0])
  })

  Page { items, next: page.next }
}

// The sales in the district on the days when this rate applies, less those taxed at its percent.
// This has to agree with `TaxTable.contains` and `TaxTable.rate_on`, and a test compares them.
fn sales_that_missed(rate: SavedRate) -> sql.Rows<access.Sales> {
  access.sales().read_only().where("""
    sale.sold_on between {rate.period.starts_on}
      and coalesce({rate.period.ends_on}::date, 'infinity')
    and exists (
      select 1 from {access.memberships()}
      where membership.district = {rate.district} and membership.postal_code = sale.postal_code
        and sale.sold_on between membership.starts_on and coalesce(membership.ends_on, 'infinity'))
    and not exists (
      select 1 from {access.rates()} later
      where later.district = {rate.district} and later.starts_on > {rate.period.starts_on}
        and sale.sold_on between later.starts_on and coalesce(later.ends_on, 'infinity'))
    and not exists (
      select 1 from {access.sale_districts()} charged
      where charged.sale_id = sale.id and charged.district = {rate.district}
        and charged.percent = {rate.percent})
    """)
}

// What a district still holds of this tax, once these units have come back.
spec fn kept(sale: Sale, tax: DistrictTax?, returned: [Count]) -> Int {
  charged = tax else return 0
  if charged.items.size != sale.items.size or returned.size != sale.items.size { return 0 }
  charged.tax_cents - refund.tax_on(returned, sale.items, charged)
}

// Returns none if the table makes no difference to the sale.
fn compare(sale: Sale, returned: [Count], table: TaxTable) -> AffectedSale? {
  require every charged in sale.districts { charged.is_for(sale.items) }
  require returned.size == sale.items.size
  require every at, item in sale.items { returned[at] <= item.quantity }

  spec order = Order { postal_code: sale.postal_code, sold_on: sale.sold_on, items: sale.items }
  spec now = if table.contains(sale.postal_code, sale.sold_on) {
    some(assessment.district_tax(order, table))
  } else {
    none
  }

  spec then = sale.districts.first_where(tax => tax.district == table.district)
  spec at_first = (now?.tax_cents else 0) - (then?.tax_cents else 0)
  spec after_returns = kept(sale, now, returned) - kept(sale, then, returned)

  claim never panics
  claim (result is none) == (at_first == 0 and after_returns == 0)
  claim if result is some(listed) {
    listed.reference == sale.reference
      and listed.postal_code == sale.postal_code
      and listed.sold_on == sale.sold_on
      and listed.charged_cents == (then?.tax_cents else 0)
      and listed.due_cents == (now?.tax_cents else 0)
      and listed.shortfall_cents == at_first
      and listed.shortfall_after_returns_cents == after_returns
  }

  // The seller is never told to settle tax on goods that are all back.
  claim if result is some(listed)
      and (every at, item in sale.items { returned[at] == item.quantity }) {
    listed.shortfall_after_returns_cents == 0
  }

  // Nor to pay a district that has no claim on the sale.
  claim if result is some(listed)
      and (not table.contains(sale.postal_code, sale.sold_on)
        or table.rate_on(sale.sold_on) is none) {
    listed.due_cents == 0 and listed.shortfall_cents <= 0
  }

  (due_cents, due_after_returns) = if table.contains(sale.postal_code, sale.sold_on) {
    due = assessment.district_tax(sale.order(), table)
    (due.tax_cents, unrefunded(sale, due, returned))
  } else {
    (0, 0)
  }

  recorded = sale.districts.first_where(tax => tax.district == table.district)
  (charged_cents, kept_cents) = match recorded {
    some(charged) => (charged.tax_cents, unrefunded(sale, charged, returned))
    none => (0, 0)  // Its postal area was added to the district late.
  }

  shortfall_cents = due_cents - charged_cents
  shortfall_after_returns_cents = due_after_returns - kept_cents
  if shortfall_cents == 0 and shortfall_after_returns_cents == 0 { return none }

  AffectedSale {
    reference: sale.reference,
    postal_code: sale.postal_code,
    sold_on: sale.sold_on,
    charged_cents,
    due_cents,
    shortfall_cents,
    shortfall_after_returns_cents,
  }
}

fn unrefunded(sale: Sale, tax: DistrictTax, returned: [Count]) -> Int {
  tax.tax_cents - refund.refunded_so_far(sale.items, tax, returned)
}
