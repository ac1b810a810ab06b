// Finds, saves and lists what's behind a filing. There can be millions of lines, so they stay in
// the database.
import error
import json { Json }
import sql { Row }
import server/db { Page, PageRequest, Tx }
import ./access { Accountant }
import ./codes { DistrictCode, Reference }
import ./dates { Dates }
import ./figures { Kind, Total }
import ./shortfalls { IndexPlan }
import ./tax_table { Day }

// A filing's lines go in order of `part`. `id` is a refund's own, and else the sale's.
data LineRow is Row {
  part: Int,
  kind: Kind,
  id: Int,
  dated_on: Day,
  gross_cents: Int,
  exempt_cents: Int,
  holiday_cents: Int,
  taxable_cents: Int,
  tax_cents: Int,
}

// Up to 1,000 lines share a row, since a row each is slow to write.
data Batch is Row { first_line: Int, total: Total, ids: List<Int>, line_tax_cents: List<Int> }

// The lines of the district's next filing, numbered from 1. They're one statement, so that they're
// of one moment even at read committed. Each part's columns come by name, in LineRow's order.
fn unfiled(
  by: Accountant,
  plan: IndexPlan,
  district: DistrictCode,
  period: Dates,
  reach: Dates,
) -> sql.Rows<Batch> {
  """
    select min(line) as first_line, kind, dated_on < {period.from} as is_late, count(*) as count,
      sum(gross_cents) as gross_cents, sum(exempt_cents) as exempt_cents,
      sum(holiday_cents) as holiday_cents, sum(taxable_cents) as taxable_cents,
      sum(tax_cents) as tax_cents,
      array_agg(id order by line) as ids, array_agg(tax_cents order by line) as line_tax_cents
    from (
      select *, row_number() over (order by part, dated_on, id) as line from (
        select * from {unfiled_sales(by, district, reach)} sales
        union all select * from {unfiled_refunds(by, district, reach)} refunds
        union all select * from {adjustments(by, plan, district, reach)} adjustments) found) lines
    group by (line - 1) / 1000, kind, is_late
    """
}

// A sale is taken because it has no line yet, and never by its id or its time, so one that commits
// during a filing is left for the next.
//
// `except` is never planned as a nested loop, as `not exists` can be when Postgres's statistics are
// out of date. `offset 0` is there for a like reason, and has a row looked up by its id.
fn unfiled_sales(by: Accountant, district: DistrictCode, reach: Dates) -> sql.Rows<LineRow> {
  """
    select 1 as part, 'sale' as kind, taken.id, charged.sold_on as dated_on,
      price.gross_cents, price.exempt_cents, price.holiday_cents,
      charged.taxable_cents, charged.tax_cents
    from (
      select sale_id as id from {access.sale_districts()}
      where sale_district.district = {district} and sold_on between {reach.from} and {reach.through}
      except select id from {filed(by, district, :sale)} filed) taken
    join lateral (
      select * from {access.sale_districts()} where sale_district.sale_id = taken.id offset 0
    ) charged on charged.district = {district}
    cross join lateral (
      select {price_by_treatment} from (
        select item, price_cents * quantity as cents from {access.sale_items()}
        where sale_item.sale_id = charged.sale_id) goods) price
    """
}

// These are taken just as the sales are. Their goods count as they were treated in their sale.
fn unfiled_refunds(by: Accountant, district: DistrictCode, reach: Dates) -> sql.Rows<LineRow> {
  """
    select 2 as part, 'refund' as kind, taken.id, refunded.returned_on as dated_on,
      price.gross_cents, price.exempt_cents, price.holiday_cents,
      refunded.taxable_cents, -refunded.tax_cents as tax_cents
    from (
      select refund_id as id from {access.refund_districts()}
      where refund_district.district = {district} and returned_on between {reach.from} and {reach.through}
      except select id from {filed(by, district, :refund)} filed) taken
    join lateral (
      select * from {access.refund_districts()} where refund_district.refund_id = taken.id offset 0
    ) refunded on refunded.district = {district}
    join lateral (
      select * from {access.sale_districts()} where sale_district.sale_id = refunded.sale_id offset 0
    ) charged on charged.district = {district}
    cross join lateral (
      select {price_by_treatment} from (
        select item, price_cents * refund_item.quantity as cents
        from {access.refund_items()} join {access.sale_items()} using (sale_id, item)
        where refund_item.refund_id = refunded.refund_id) goods) price
    """
}

// An adjustment brings what's been paid of a sale's shortfall to what that now is, even if the sale
// no longer concerns the district. Only such a sale's date has to be looked up.
fn adjustments(
  by: Accountant,
  plan: IndexPlan,
  district: DistrictCode,
  reach: Dates,
) -> sql.Rows<LineRow> {
  compared = shortfalls.compared_sales(plan, district, reach, returns_through: reach.through)

  """
    select 3 as part, 'adjustment' as kind, id,
      coalesce(max(sold_on), (select sold_on from {access.sales()} where sale.id = unpaid.id)) as dated_on,
      0 as gross_cents, 0 as exempt_cents, 0 as holiday_cents, 0 as taxable_cents,
      sum(cents)::bigint as tax_cents
    from (
      select id, sold_on, greatest(shortfall_after_returns_cents, 0) as cents from {compared} compared
      union all
      select id, null as sold_on, -tax_cents as cents from {filed(by, district, :adjustment)} filed
    ) unpaid
    group by id having sum(cents) <> 0
    """
}

data FiledLine is Row { id: Int, tax_cents: Int }

// A withdrawn filing's lines don't count.
fn filed(by: Accountant, district: DistrictCode, kind: Kind) -> sql.Rows<FiledLine> {
  """
    select unnest(ids) as id, unnest(line_tax_cents) as tax_cents from {access.filing_batches(by)}
    where filing_batch.district = {district} and filing_batch.kind = {kind}
      and filing_batch.filing_id not in (
        select filing.id from {access.filings(by)}
        where filing.district = {district} and filing.withdrawn)
    """
}

// Sums some goods' `cents` by how `charged` treated each `item`.
const price_by_treatment: Sql = """
  coalesce(sum(cents), 0) as gross_cents,
  coalesce(sum(cents) filter (where charged.item_treatments[item + 1] = 'exempt'), 0) as exempt_cents,
  coalesce(sum(cents) filter (where charged.item_treatments[item + 1] = 'holiday'), 0) as holiday_cents
  """

// Returns the totals that `save` would save.
pub fn unfiled_totals(
  by: Accountant,
  edit tx: Tx,
  district: DistrictCode,
  period: Dates,
  reach: Dates,
) -> List<Total> {
  plan = shortfalls.plan_by_index(edit tx)
  tx.all<Total>("select * from {unfiled(by, plan, district, period, reach)} batches")
}

pub fn saved_totals(by: Accountant, edit tx: Tx, filing_id: Int) -> List<Total> {
  tx.all<Total>("select * from {access.filing_batches(by)} where filing_id = {filing_id}")
}

// Saves the lines of the district's next filing.
pub fn save(
  by: Accountant,
  edit tx: Tx,
  filing_id: Int,
  district: DistrictCode,
  period: Dates,
  reach: Dates,
) {
  plan = shortfalls.plan_by_index(edit tx)
  _ = tx.execute_and_count("""
    insert into {access.filing_batches(by)} (filing_id, district, first_line, kind, is_late, count,
      gross_cents, exempt_cents, holiday_cents, taxable_cents, tax_cents, ids, line_tax_cents)
    select {filing_id}, {district}, first_line, kind, is_late, count,
      gross_cents, exempt_cents, holiday_cents, taxable_cents, tax_cents, ids, line_tax_cents
    from {unfiled(by, plan, district, period, reach)} batches
    """)
}

pub data Line is Json {
  kind: Kind,
  order: Reference,
  reference: Reference,
  date: Day,
  tax_cents: Int,
}

data NamedLine is Row {
  kind: Kind,
  sale_reference: Reference,
  refund_reference: Reference?,
  dated_on: Day,
  tax_cents: Int,
}

// A page's `next` is the number of its last line, so that only the next page's batches are
// unpacked.
pub fn page_of(by: Accountant, edit tx: Tx, filing_id: Int, wanted: PageRequest) -> Page<Line> {
  after = lines_before(wanted)
  rows = tx.all<NamedLine>("""
    select kind, sale.reference as sale_reference, refund.reference as refund_reference,
      coalesce(refund.returned_on, sale.sold_on) as dated_on, listed.tax_cents
    from (
      select first_line + place - 1 as line, kind, packed.id, packed.tax_cents
      from {access.filing_batches(by)}
      cross join unnest(ids, line_tax_cents) with ordinality packed (id, tax_cents, place)
      where filing_id = {filing_id} and first_line + place - 1 > {after}
        and {after} between first_line - 1 - {wanted.limit} and first_line + count - 2
      order by line limit {wanted.limit + 1}) listed
    left join {access.refunds()} on kind = 'refund' and refund.id = listed.id
    join {access.sales()} on sale.id = coalesce(refund.sale_id, listed.id)
    order by line
    """)

  items = rows[..min(rows.size, wanted.limit)].map(line => Line {
    kind: line.kind,
    order: line.sale_reference,
    reference: line.refund_reference else line.sale_reference,
    date: line.dated_on,
    tax_cents: line.tax_cents,
  })

  Page { items, next: if rows.size > wanted.limit { "{after + wanted.limit}" } else { none } }
}

fn lines_before(wanted: PageRequest) -> Int {
  after = wanted.after else return 0
  if after.to_int() is some(count) and count >= 0 { return count }
  fail error.bad_request("`after` has to be the `next` of an earlier page.")
}
