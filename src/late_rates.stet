// Lists the sales that a rate applies to, but that were taxed without it, and those whose tax any
// late change to a district's entries would have altered.
//
// This compares what each sale was charged with the tables as they are now, and never the times at
// which the two were saved. So it finds a sale that raced with the rate's entry too.
import error
import json { Json }
import sql { Row }
import server/db { Page, PageRequest, Tx }
import server/http
import server/owned
import server/verbs { Verbs }
import ./access { Accountant }
import ./assessment { DistrictTax, Order }
import ./codes { DistrictCode, PostalCode, Reference }
import ./dates { Dates }
import ./districts
import ./lookup
import ./money { Cents, Count, Percent }
import ./queues { Queue }
import ./refund
import ./returns
import ./sales { Sale, SaleRow }
import ./shortfalls { ComparedSale }
import ./tax_table { Day, Period, TaxTable }

pub fn add_routes(edit router: http.Router<access.Identity>) {
  router.with(Queue.reports.options(), group => {
    group.read("GET /rates/:id/affected-sales", list_affected)
    group.read("GET /districts/:district/affected-sales", list_in_district)
  })
}

// The amounts are for the list's district alone. A negative shortfall is tax that was overcharged.
data AffectedSale is Json {
  reference: Reference,
  postal_code: PostalCode,
  sold_on: Day,
  charged_cents: Cents,
  due_cents: Cents,
  shortfall_cents: Int,
  shortfall_after_returns_cents: Int,
}

data SavedRate is Row { id: Int, district: DistrictCode, percent: Percent, period: Period }

fn list_affected(by: Accountant, id: Int, paging: owned.Wanted<100>) -> Page<AffectedSale> {
  Queue.reports.read(by, tx => page_for_rate(edit tx, id, paging.page()))
}

// A sale whose tax comes out the same is dropped from its page, so a page may be short, or even
// empty, and still have a `next`.
fn page_for_rate(edit tx: Tx, id: Int, wanted: PageRequest) -> Page<AffectedSale> {
  // Only `compare` drops a sale from the page.
  claim if succeeds { compare.calls.size == sales.load.calls.size }
  claim if succeeds {
    every compare(_, _, _) returned found {
      if found is some(listed) { result.items.has(listed) }
    }
  }

  rate = error.found(tx.find<SavedRate>(access.rates(), id))
  page = tx.page<SaleRow>(sales_that_missed(rate), "sold_on, id", wanted)
  compare_page(edit tx, rate.district, page)
}

fn list_in_district(
  by: Accountant,
  district: DistrictCode,
  dates: Dates,
  paging: owned.Wanted<100>,
) -> Page<AffectedSale> {
  dates.check_order()
  Queue.reports.read_for(district, by, tx => {
    page_for_district(by, edit tx, district, dates, paging.page())
  })
}

fn page_for_district(
  by: Accountant,
  edit tx: Tx,
  district: DistrictCode,
  dates: Dates,
  wanted: PageRequest,
) -> Page<AffectedSale> {
  // Only `compare` drops a sale from the page.
  claim if succeeds { compare.calls.size == sales.load.calls.size }
  claim if succeeds {
    every compare(_, _, _) returned found {
      if found is some(listed) { result.items.has(listed) }
    }
  }

  districts.check_exists(by, edit tx, district)
  page = page_that_differs(edit tx, district, dates, wanted)
  compare_page(edit tx, district, page)
}

fn compare_page(edit tx: Tx, district: DistrictCode, page: Page<SaleRow>) -> Page<AffectedSale> {
  // Only `compare` drops a sale from the page.
  claim if succeeds { compare.calls.size == sales.load.calls.size }
  claim if succeeds {
    every compare(_, _, _) returned found {
      if found is some(listed) { result.items.has(listed) }
    }
  }

  missed = page.items.map(row => (row.id, sales.load(edit tx, row)))
  table = lookup.table_of(edit tx, district, missed.map(((_, sale)) => sale.order()))

  items = missed.filter_map(((sale_id, sale)) => {
    returned = refund.count_returned(
      sale.items,
      returns.returned_so_far(edit tx, sale_id),
    ) catch _ {
      panic("only what was bought has been returned")
    }

    compare(sale, returned, table)
  })

  Page { items, next: page.next }
}

// The sales in the district on the days when this rate applies, less those taxed at its percent.
// This has to agree with `TaxTable.contains` and `TaxTable.rate_on`, and a test compares them.
fn sales_that_missed(rate: SavedRate) -> sql.Rows<access.Sales> {
  access.sales().read_only().where("""
    sale.sold_on between {rate.period.starts_on}
      and coalesce({rate.period.ends_on}::date, 'infinity')
    and exists (
      select 1 from {access.memberships()}
      where membership.district = {rate.district} and membership.postal_code = sale.postal_code
        and sale.sold_on between membership.starts_on and coalesce(membership.ends_on, 'infinity'))
    and not exists (
      select 1 from {access.rates()} later
      where later.district = {rate.district} and later.starts_on > {rate.period.starts_on}
        and sale.sold_on between later.starts_on and coalesce(later.ends_on, 'infinity'))
    and not exists (
      select 1 from {access.sale_districts()} charged
      where charged.sale_id = sale.id and charged.district = {rate.district}
        and charged.percent = {rate.percent})
    """)
}

// A search gathers all of its days' sales before it compares any. So this searches one day, and
// then twice as many each time, up to a year, until it has more than a page.
fn page_that_differs(
  edit tx: Tx,
  district: DistrictCode,
  dates: Dates,
  wanted: PageRequest,
) -> Page<SaleRow> {
  plan = shortfalls.plan_by_index(edit tx)
  var found = List<Int>(), length = 1, start = first_day_with_sales(edit tx, dates, wanted.after)
  while found.size <= wanted.limit and start is some(from) {
    through = min(from.plus_days(length - 1) else dates.through, dates.through)
    rows = shortfalls.sales_that_differ(plan, district, Dates { from, through })
    more = PageRequest { after: wanted.after, limit: wanted.limit + 1 }
    found.extend(tx.page<ComparedSale>(rows, "sold_on, id", more).items.map(sale => sale.id))

    rest = Dates { from: through.plus_days(1) else break, through: dates.through }
    start = first_day_with_sales(edit tx, rest, wanted.after)
    length = min(2 * length, 366)
  }

  tx.page<SaleRow>(access.sales().where("id = any({found})"), "sold_on, id", wanted)
}

fn first_day_with_sales(edit tx: Tx, dates: Dates, after: Text?) -> Day? {
  rows = access.sales().where("sold_on between {dates.from} and {dates.through}")
  tx.page<SaleRow>(rows, "sold_on, id", PageRequest { after, limit: 1 }).items.first()?.sold_on
}

// What a district still holds of this tax, once these units have come back.
spec fn kept(sale: Sale, tax: DistrictTax?, returned: [Count]) -> Int {
  charged = tax else return 0
  if charged.items.size != sale.items.size or returned.size != sale.items.size { return 0 }
  charged.tax_cents - refund.tax_on(returned, sale.items, charged)
}

// Returns none if the table makes no difference to the sale.
fn compare(sale: Sale, returned: [Count], table: TaxTable) -> AffectedSale? {
  require every charged in sale.districts { charged.is_for(sale.items) }
  require returned.size == sale.items.size
  require every at, item in sale.items { returned[at] <= item.quantity }

  spec order = Order { postal_code: sale.postal_code, sold_on: sale.sold_on, items: sale.items }
  spec now = if table.contains(sale.postal_code, sale.sold_on) {
    some(assessment.district_tax(order, table))
  } else {
    none
  }

  spec then = sale.districts.first_where(tax => tax.district == table.district)
  spec at_first = (now?.tax_cents else 0) - (then?.tax_cents else 0)
  spec after_returns = kept(sale, now, returned) - kept(sale, then, returned)

  claim never panics
  claim (result is none) == (at_first == 0 and after_returns == 0)
  claim if result is some(listed) {
    listed.reference == sale.reference
      and listed.postal_code == sale.postal_code
      and listed.sold_on == sale.sold_on
      and listed.charged_cents == (then?.tax_cents else 0)
      and listed.due_cents == (now?.tax_cents else 0)
      and listed.shortfall_cents == at_first
      and listed.shortfall_after_returns_cents == after_returns
  }

  // The seller is never told to settle tax on goods that are all back.
  claim if result is some(listed)
      and (every at, item in sale.items { returned[at] == item.quantity }) {
    listed.shortfall_after_returns_cents == 0
  }

  // Nor to pay a district that has no claim on the sale.
  claim if result is some(listed)
      and (not table.contains(sale.postal_code, sale.sold_on)
        or table.rate_on(sale.sold_on) is none) {
    listed.due_cents == 0 and listed.shortfall_cents <= 0
  }

  (due_cents, due_after_returns) = if table.contains(sale.postal_code, sale.sold_on) {
    due = assessment.district_tax(sale.order(), table)
    (due.tax_cents, unrefunded(sale, due, returned))
  } else {
    (0, 0)
  }

  recorded = sale.districts.first_where(tax => tax.district == table.district)
  (charged_cents, kept_cents) = match recorded {
    some(charged) => (charged.tax_cents, unrefunded(sale, charged, returned))
    none => (0, 0)  // Its postal area was added to the district late.
  }

  shortfall_cents = due_cents - charged_cents
  shortfall_after_returns_cents = due_after_returns - kept_cents
  if shortfall_cents == 0 and shortfall_after_returns_cents == 0 { return none }

  AffectedSale {
    reference: sale.reference,
    postal_code: sale.postal_code,
    sold_on: sale.sold_on,
    charged_cents,
    due_cents,
    shortfall_cents,
    shortfall_after_returns_cents,
  }
}

fn unrefunded(sale: Sale, tax: DistrictTax, returned: [Count]) -> Int {
  tax.tax_cents - refund.refunded_so_far(sale.items, tax, returned)
}
