// Lists the sales that a rate applies to, but that were taxed without it, and those whose tax any
// late change to a district's entries would have altered.
//
// This compares what each sale was charged with the tables as they are now, and never the times at
// which the two were saved. So it finds a sale that raced with the rate's entry too.
import error
import json { Json }
import sql { Row }
import server/db { Page, PageRequest, Tx }
import server/http
import server/owned
import server/verbs { Verbs }
import ./access { Accountant }
import ./assessment { DistrictTax, Order }
import ./codes { DistrictCode, PostalCode, Reference }
import ./dates { Dates }
import ./districts
import ./lookup
import ./money { Cents, Count, Percent }
import ./queues { Queue }
import ./refund
import ./returns
import ./sales { Sale, SaleRow }
import ./tax_table { Day, Period, TaxTable, Treatment }

pub fn add_routes(edit router: http.Router<access.Identity>) {
  router.with(Queue.reports.options(), group => {
    group.read("GET /rates/:id/affected-sales", list_affected)
    group.read("GET /districts/:district/affected-sales", list_in_district)
  })
}

// The amounts are for the list's district alone. A negative shortfall is tax that was overcharged.
data AffectedSale is Json {
  reference: Reference,
  postal_code: PostalCode,
  sold_on: Day,
  charged_cents: Cents,
  due_cents: Cents,
  shortfall_cents: Int,
  shortfall_after_returns_cents: Int,
}

data SavedRate is Row { id: Int, district: DistrictCode, percent: Percent, period: Period }

fn list_affected(by: Accountant, id: Int, paging: owned.Wanted<100>) -> Page<AffectedSale> {
  Queue.reports.read(by, tx => page_for_rate(edit tx, id, paging.page()))
}

// A sale whose tax comes out the same is dropped from its page, so a page may be short, or even
// empty, and still have a `next`.
fn page_for_rate(edit tx: Tx, id: Int, wanted: PageRequest) -> Page<AffectedSale> {
  // Only `compare` drops a sale from the page.
  claim if succeeds { compare.calls.size == sales.load.calls.size }
  claim if succeeds {
    every compare(_, _, _) returned found {
      if found is some(listed) { result.items.has(listed) }
    }
  }

  rate = error.found(tx.find<SavedRate>(access.rates(), id))
  page = tx.page<SaleRow>(sales_that_missed(rate), "sold_on, id", wanted)
  compare_page(edit tx, rate.district, page)
}

fn list_in_district(
  by: Accountant,
  district: DistrictCode,
  dates: Dates,
  paging: owned.Wanted<100>,
) -> Page<AffectedSale> {
  dates.check_order()
  Queue.reports.read_for(district, by, tx => {
    page_for_district(by, edit tx, district, dates, paging.page())
  })
}

fn page_for_district(
  by: Accountant,
  edit tx: Tx,
  district: DistrictCode,
  dates: Dates,
  wanted: PageRequest,
) -> Page<AffectedSale> {
  // Only `compare` drops a sale from the page.
  claim if succeeds { compare.calls.size == sales.load.calls.size }
  claim if succeeds {
    every compare(_, _, _) returned found {
      if found is some(listed) { result.items.has(listed) }
    }
  }

  districts.check_exists(by, edit tx, district)
  page = page_that_differs(edit tx, district, dates, wanted)
  compare_page(edit tx, district, page)
}

fn compare_page(edit tx: Tx, district: DistrictCode, page: Page<SaleRow>) -> Page<AffectedSale> {
  // Only `compare` drops a sale from the page.
  claim if succeeds { compare.calls.size == sales.load.calls.size }
  claim if succeeds {
    every compare(_, _, _) returned found {
      if found is some(listed) { result.items.has(listed) }
    }
  }

  missed = page.items.map(row => (row.id, sales.load(edit tx, row)))
  table = lookup.table_of(edit tx, district, missed.map(((_, sale)) => sale.order()))

  items = missed.filter_map(((sale_id, sale)) => {
    returned = refund.count_returned(
      sale.items,
      returns.returned_so_far(edit tx, sale_id),
    ) catch _ {
      panic("only what was bought has been returned")
    }

    compare(sale, returned, table)
  })

  Page { items, next: page.next }
}

// The sales in the district on the days when this rate applies, less those taxed at its percent.
// This has to agree with `TaxTable.contains` and `TaxTable.rate_on`, and a test compares them.
fn sales_that_missed(rate: SavedRate) -> sql.Rows<access.Sales> {
  access.sales().read_only().where("""
    sale.sold_on between {rate.period.starts_on}
      and coalesce({rate.period.ends_on}::date, 'infinity')
    and exists (
      select 1 from {access.memberships()}
      where membership.district = {rate.district} and membership.postal_code = sale.postal_code
        and sale.sold_on between membership.starts_on and coalesce(membership.ends_on, 'infinity'))
    and not exists (
      select 1 from {access.rates()} later
      where later.district = {rate.district} and later.starts_on > {rate.period.starts_on}
        and sale.sold_on between later.starts_on and coalesce(later.ends_on, 'infinity'))
    and not exists (
      select 1 from {access.sale_districts()} charged
      where charged.sale_id = sale.id and charged.district = {rate.district}
        and charged.percent = {rate.percent})
    """)
}

// A search gathers all of its days' sales before it compares any. So this searches one day, and
// then twice as many each time, up to a year, until it has more than a page.
fn page_that_differs(
  edit tx: Tx,
  district: DistrictCode,
  dates: Dates,
  wanted: PageRequest,
) -> Page<SaleRow> {
  plan_by_index(edit tx)
  var found = List<Int>(), length = 1, start = first_day_with_sales(edit tx, dates, wanted.after)
  while found.size <= wanted.limit and start is some(from) {
    through = min(from.plus_days(length - 1) else dates.through, dates.through)
    rows = sales_that_differ(district, Dates { from, through })
    more = PageRequest { after: wanted.after, limit: wanted.limit + 1 }
    found.extend(tx.page<ComparedSale>(rows, "sold_on, id", more).items.map(sale => sale.id))

    rest = Dates { from: through.plus_days(1) else break, through: dates.through }
    start = first_day_with_sales(edit tx, rest, wanted.after)
    length = min(2 * length, 366)
  }

  tx.page<SaleRow>(access.sales().where("id = any({found})"), "sold_on, id", wanted)
}

fn first_day_with_sales(edit tx: Tx, dates: Dates, after: Text?) -> Day? {
  rows = access.sales().where("sold_on between {dates.from} and {dates.through}")
  tx.page<SaleRow>(rows, "sold_on, id", PageRequest { after, limit: 1 }).items.first()?.sold_on
}

// Just the sales that `compare` would list, so that no other takes up room on a page.
fn sales_that_differ(district: DistrictCode, dates: Dates) -> sql.Rows<ComparedSale> {
  compared_sales(district, dates, returns_through: none)
    .where("shortfall_after_returns_cents is not null")
}

// Call this before a statement that has `compared_sales`. Postgres can't tell how few sales a
// postal code has. So for a small town it would read every sale, and spend seconds compiling the
// statement.
pub fn plan_by_index(edit tx: Tx) {
  _ = tx.one<Text>(
    "select set_config('enable_seqscan', 'off', true) || set_config('jit', 'off', true)"
  )
}

// `is_inside` says whether the district now contains the postal code on the sale date. The other
// terms are those that it charged, if it was on the sale.
data ConcernedSale is Row {
  id: Int,
  sold_on: Day,
  is_inside: Bool,
  percent: Percent?,
  item_treatments: List<Treatment>?,
  item_tax_cents: List<Cents>?,
}

// The sales that were recorded with the district, and those that it now contains. Nothing was
// charged or is due on any other.
//
// Only the index by postal code suits a comparison of pairs, so Postgres can't go through all of a
// day's sales instead. Nor can it make a full join a nested loop, whatever its statistics say.
fn concerned_sales(district: DistrictCode, dates: Dates) -> sql.Rows<ConcernedSale> {
  """
    select id, sold_on, inside.id is not null as is_inside, percent, item_treatments, item_tax_cents
    from (
      select sale_id as id, sold_on, percent, item_treatments, item_tax_cents
      from {access.sale_districts()}
      where sale_district.district = {district} and sold_on between {dates.from} and {dates.through}
    ) charged
    full join (
      select sold.* from {access.memberships()}
      cross join lateral (
        select id, sold_on from {access.sales()}
        where (sale.postal_code, sale.sold_on)
          between (membership.postal_code, greatest(membership.starts_on, {dates.from}))
          and (membership.postal_code, least(membership.ends_on, {dates.through}))
        offset 0) sold
      where membership.district = {district}
    ) inside using (sold_on, id)
    order by sold_on, id offset 0
    """
}

// The shortfall is none if `compare` wouldn't list the sale.
pub data ComparedSale is Row { id: Int, sold_on: Day, shortfall_after_returns_cents: Int? }

// Does what `compare` does to each sale of these days that concerns the district, without loading
// any. That takes a second copy of the calculations, and a test compares the two.
//
// Most sales are ruled out by their terms, which is quicker than by their amounts: either no rate
// is involved, or the rate and the items that it taxes are the same.
pub fn compared_sales(
  district: DistrictCode,
  dates: Dates,
  returns_through: Day?,
) -> sql.Rows<ComparedSale> {
  """
    select sale.id, sale.sold_on,
      case when coalesce(sale.percent, 0) = 0 and coalesce(sale.due_percent, 0) = 0 then null
      else (
        with bought as not materialized (
          select item, price_cents, quantity,
            (((select map from {exempt_days(district, dates)} exempt) ->> category)::datemultirange
                @> sale.sold_on
              or price_cents <= ((select map from {holiday_limits(district, dates)} limits)
                -> (sale.sold_on || ' ' || category))::bigint
              or price_cents <= ((select map from {holiday_limits(district, dates)} limits)
                -> (sale.sold_on || ' '))::bigint) is not true as is_taxed
          from {access.sale_items()} where sale_item.sale_id = sale.id),
        running as (
          select item, quantity,
            div(coalesce(sale.due_percent, 0)
              * sum(case when is_taxed then price_cents * quantity else 0 end) over (order by item)
              + 50, 100) as due_so_far
          from bought),
        amounts as (
          select quantity, coalesce(sale.item_tax_cents[item + 1], 0) as charged_cents,
            due_so_far - coalesce(lag(due_so_far) over (order by item), 0) as due_cents,
            (select coalesce(sum(refund_item.quantity), 0) from {access.refund_items()}
              where refund_item.sale_id = sale.id and refund_item.item = running.item
                and ({returns_through}::date is null or {returns_through}::date >= (
                  select returned_on from {access.refunds()} where refund.id = refund_item.refund_id))
            ) as returned
          from running)
        select case
          when sale.percent = sale.due_percent and not exists (
            select 1 from bought where is_taxed <> (sale.item_treatments[item + 1] = 'taxed'))
          then null
          else (
            select case when at_first <> 0 or on_returned <> 0 then at_first - on_returned end
            from (
              select sum(due_cents) - sum(charged_cents) as at_first,
                sum(div(2 * due_cents * returned + quantity, 2 * quantity))
                  - sum(div(2 * charged_cents * returned + quantity, 2 * quantity)) as on_returned
              from amounts) shortfall) end) end as shortfall_after_returns_cents
    from (
      select *, case when is_inside
        then ((select map from {rates_by_day(district, dates)} rates) -> sold_on::text)::numeric
        end as due_percent
      from {concerned_sales(district, dates)} concerned offset 0) sale
    """
}

// A jsonb object, or none if it's empty. A statement builds it once, and each sale then finds its
// own terms by their key, however many other entries the district has.
data Lookup is Row { map: Text? }

// Its keys are days, and its values are the percents that apply.
fn rates_by_day(district: DistrictCode, dates: Dates) -> sql.Rows<Lookup> {
  """
    select jsonb_object_agg(day::date::text, percent) as map from (
      select distinct on (day) day, percent
      from {access.rates()} cross join generate_series({days_covered(dates)}) day
      where rate.district = {district} order by day, starts_on desc) applied
    """
}

// Each key is a day, a space, and a category if the holiday has one. Its value is the highest price
// that's spared.
fn holiday_limits(district: DistrictCode, dates: Dates) -> sql.Rows<Lookup> {
  """
    select jsonb_object_agg(day::date || ' ' || coalesce(category, ''), cents) as map from (
      select day, category, max(coalesce(max_price_cents, {money.max_cents})) as cents
      from {access.holidays()} cross join generate_series({days_covered(dates)}) day
      where holiday.district = {district} group by day, category) spared
    """
}

// Its keys are categories, and its values are the days when they're exempt. Those go by ranges,
// since a district may have thousands of exemptions on every day.
fn exempt_days(district: DistrictCode, dates: Dates) -> sql.Rows<Lookup> {
  """
    select jsonb_object_agg(category, days) as map from (
      select category, range_agg(daterange(starts_on, ends_on, '[]')) as days
      from {access.exemptions()}
      where exemption.district = {district}
        and starts_on <= {dates.through} and {dates.from} <= coalesce(ends_on, 'infinity')
      group by category) exempt
    """
}

// The bounds and the step for a series of those of these days that an entry's period covers.
fn days_covered(dates: Dates) -> sql.Fragment<Lookup> {
  """
    greatest(starts_on, {dates.from}::date)::timestamp,
    least(ends_on, {dates.through}::date)::timestamp, interval '1 day'
    """
}

// What a district still holds of this tax, once these units have come back.
spec fn kept(sale: Sale, tax: DistrictTax?, returned: [Count]) -> Int {
  charged = tax else return 0
  if charged.items.size != sale.items.size or returned.size != sale.items.size { return 0 }
  charged.tax_cents - refund.tax_on(returned, sale.items, charged)
}

// Returns none if the table makes no difference to the sale.
fn compare(sale: Sale, returned: [Count], table: TaxTable) -> AffectedSale? {
  require every charged in sale.districts { charged.is_for(sale.items) }
  require returned.size == sale.items.size
  require every at, item in sale.items { returned[at] <= item.quantity }

  spec order = Order { postal_code: sale.postal_code, sold_on: sale.sold_on, items: sale.items }
  spec now = if table.contains(sale.postal_code, sale.sold_on) {
    some(assessment.district_tax(order, table))
  } else {
    none
  }

  spec then = sale.districts.first_where(tax => tax.district == table.district)
  spec at_first = (now?.tax_cents else 0) - (then?.tax_cents else 0)
  spec after_returns = kept(sale, now, returned) - kept(sale, then, returned)

  claim never panics
  claim (result is none) == (at_first == 0 and after_returns == 0)
  claim if result is some(listed) {
    listed.reference == sale.reference
      and listed.postal_code == sale.postal_code
      and listed.sold_on == sale.sold_on
      and listed.charged_cents == (then?.tax_cents else 0)
      and listed.due_cents == (now?.tax_cents else 0)
      and listed.shortfall_cents == at_first
      and listed.shortfall_after_returns_cents == after_returns
  }

  // The seller is never told to settle tax on goods that are all back.
  claim if result is some(listed)
      and (every at, item in sale.items { returned[at] == item.quantity }) {
    listed.shortfall_after_returns_cents == 0
  }

  // Nor to pay a district that has no claim on the sale.
  claim if result is some(listed)
      and (not table.contains(sale.postal_code, sale.sold_on)
        or table.rate_on(sale.sold_on) is none) {
    listed.due_cents == 0 and listed.shortfall_cents <= 0
  }

  (due_cents, due_after_returns) = if table.contains(sale.postal_code, sale.sold_on) {
    due = assessment.district_tax(sale.order(), table)
    (due.tax_cents, unrefunded(sale, due, returned))
  } else {
    (0, 0)
  }

  recorded = sale.districts.first_where(tax => tax.district == table.district)
  (charged_cents, kept_cents) = match recorded {
    some(charged) => (charged.tax_cents, unrefunded(sale, charged, returned))
    none => (0, 0)  // Its postal area was added to the district late.
  }

  shortfall_cents = due_cents - charged_cents
  shortfall_after_returns_cents = due_after_returns - kept_cents
  if shortfall_cents == 0 and shortfall_after_returns_cents == 0 { return none }

  AffectedSale {
    reference: sale.reference,
    postal_code: sale.postal_code,
    sold_on: sale.sold_on,
    charged_cents,
    due_cents,
    shortfall_cents,
    shortfall_after_returns_cents,
  }
}

fn unrefunded(sale: Sale, tax: DistrictTax, returned: [Count]) -> Int {
  tax.tax_cents - refund.refunded_so_far(sale.items, tax, returned)
}
