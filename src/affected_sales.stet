// Accountants list the sales that missed a rate, and those whose tax any late change to a
// district's entries would have altered. SQL finds each page's sales, and `compare_page` gives
// their amounts.
//
// This compares what each sale was charged with the tables as they are now, and never the times at
// which the two were saved. So it finds a sale that raced with the rate's entry too.
import error
import sql { Row }
import server/db { Page, PageRequest, Tx }
import server/http
import server/owned
import server/verbs { Verbs }
import ./access { Accountant }
import ./codes { DistrictCode }
import ./comparison { AffectedSale }
import ./dates { Dates }
import ./districts
import ./money { Percent }
import ./queues { Queue }
import ./sales { SaleRow }
import ./shortfalls { ComparedSale }
import ./tax_table { Day, Period }

pub fn add_routes(edit router: http.Router<access.Identity>) {
  router.with(Queue.reports.options(), group => {
    group.read("GET /rates/:id/affected-sales", list_for_rate)
    group.read("GET /districts/:district/affected-sales", list_for_district)
  })
}

// ## A rate's list

data SavedRate is Row { id: Int, district: DistrictCode, percent: Percent, period: Period }

// A sale whose tax comes out the same is dropped from its page, so a page may be short, or even
// empty, and still have a `next`.
fn list_for_rate(by: Accountant, id: Int, paging: owned.Wanted<100>) -> Page<AffectedSale> {
  claim if succeeds { comparison.compare_page(_, _, _) returned result }

  Queue.reports.read(by, tx => {
    rate = error.found(tx.find<SavedRate>(access.rates(), id))
    page = tx.page<SaleRow>(sales_that_missed(rate), "sold_on, id", paging.page())
    comparison.compare_page(edit tx, rate.district, page)
  })
}

// The sales in the district on the days when this rate applies, less those taxed at its percent.
// This has to agree with `TaxTable.contains` and `TaxTable.rate_on`, and a test compares them.
fn sales_that_missed(rate: SavedRate) -> sql.Rows<access.Sales> {
  access.sales().read_only().where("""
    sale.sold_on between {rate.period.starts_on}
      and coalesce({rate.period.ends_on}::date, 'infinity')
    and exists (
      select 1 from {access.memberships()}
      where membership.district = {rate.district} and membership.postal_code = sale.postal_code
        and sale.sold_on between membership.starts_on and coalesce(membership.ends_on, 'infinity'))
    and not exists (
      select 1 from {access.rates()} later
      where later.district = {rate.district} and later.starts_on > {rate.period.starts_on}
        and sale.sold_on between later.starts_on and coalesce(later.ends_on, 'infinity'))
    and not exists (
      select 1 from {access.sale_districts()} charged
      where charged.sale_id = sale.id and charged.district = {rate.district}
        and charged.percent = {rate.percent})
    """)
}

// ## A district's list

fn list_for_district(
  by: Accountant,
  district: DistrictCode,
  dates: Dates,
  paging: owned.Wanted<100>,
) -> Page<AffectedSale> {
  claim if succeeds { comparison.compare_page(_, _, _) returned result }

  dates.check_order()
  Queue.reports.read_for(district, by, tx => {
    districts.check_exists(by, edit tx, district)
    page = page_that_differs(edit tx, district, dates, paging.page())
    comparison.compare_page(edit tx, district, page)
  })
}

// A search gathers all of its days' sales before it compares any. So this searches one day, and
// then twice as many each time, up to a year, until it has more than a page.
fn page_that_differs(
  edit tx: Tx,
  district: DistrictCode,
  dates: Dates,
  wanted: PageRequest,
) -> Page<SaleRow> {
  plan = shortfalls.plan_by_index(edit tx)
  var found = List<Int>(), length = 1, start = first_day_with_sales(edit tx, dates, wanted.after)
  while found.size <= wanted.limit and start is some(from) {
    through = min(from.plus_days(length - 1) else dates.through, dates.through)
    rows = shortfalls.sales_that_differ(plan, district, Dates { from, through })
    more = PageRequest { after: wanted.after, limit: wanted.limit + 1 }
    found.extend(tx.page<ComparedSale>(rows, "sold_on, id", more).items.map(sale => sale.id))

    rest = Dates { from: through.plus_days(1) else break, through: dates.through }
    start = first_day_with_sales(edit tx, rest, wanted.after)
    length = min(2 * length, 366)
  }

  tx.page<SaleRow>(access.sales().where("id = any({found})"), "sold_on, id", wanted)
}

fn first_day_with_sales(edit tx: Tx, dates: Dates, after: Text?) -> Day? {
  rows = access.sales().where("sold_on between {dates.from} and {dates.through}")
  tx.page<SaleRow>(rows, "sold_on, id", PageRequest { after, limit: 1 }).items.first()?.sold_on
}
