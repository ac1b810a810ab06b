// Finds, saves and lists what's behind a filing. There can be millions of lines, so they stay in
// the database.
import json { Json }
import sql { Row }
import server/db { Page, PageRequest, Tx }
import server/row
import ./access { Accountant }
import ./codes { DistrictCode, Reference }
import ./dates { Dates }
import ./figures { Kind, Total }
import ./late_rates
import ./tax_table { Day }

// `line` is its position in the filing, from 1.
data LineRow is Row {
  line: Int,
  kind: Kind,
  sale_id: Int,
  refund_id: Int?,
  dated_on: Day,
  gross_cents: Int,
  exempt_cents: Int,
  holiday_cents: Int,
  taxable_cents: Int,
  tax_cents: Int,
}

// The lines of the district's next filing. A sale or a return is taken because it has no line yet,
// and never by its id or its time, so one that commits during a filing is left for the next.
//
// An adjustment brings what's been paid of a sale's shortfall to what that now is.
//
// `not in` looks each one up in an index. `not exists` would be planned as a join, which took over
// a minute after a filing of 20,000 sales, until Postgres had statistics for their lines. The
// `offset 0` is there for a like reason, as in `compared_sales`.
fn unfiled(by: Accountant, district: DistrictCode, reach: Dates) -> sql.Rows<LineRow> {
  """
    select row_number() over (order by part, dated_on, refund_id, sale_id) as line, kind, sale_id,
      refund_id, dated_on, gross_cents, exempt_cents, holiday_cents, taxable_cents, tax_cents
    from (
      select 1 as part, 'sale' as kind, charged.sale_id, null::bigint as refund_id,
        charged.sold_on as dated_on, price.gross_cents, price.exempt_cents, price.holiday_cents,
        charged.taxable_cents, charged.tax_cents
      from {access.sale_districts()} charged
      cross join lateral (
        select {price_by_treatment} from (
          select item, price_cents * quantity as cents from {access.sale_items()}
          where sale_item.sale_id = charged.sale_id) goods) price
      where charged.district = {district} and charged.sold_on between {reach.from} and {reach.through}
        and charged.district not in (
          select filed.district from {access.filing_lines(by)} filed
          where filed.kind = 'sale' and filed.sale_id = charged.sale_id)
      union all
      select 2, 'refund', refunded.sale_id, refunded.refund_id, refunded.returned_on,
        price.gross_cents, price.exempt_cents, price.holiday_cents,
        refunded.taxable_cents, -refunded.tax_cents
      from {access.refund_districts()} refunded
      join lateral (
        select * from {access.sale_districts()} where sale_district.sale_id = refunded.sale_id offset 0
      ) charged on charged.district = {district}
      cross join lateral (
        select {price_by_treatment} from (
          select item, price_cents * refund_item.quantity as cents
          from {access.refund_items()} join {access.sale_items()} using (sale_id, item)
          where refund_item.refund_id = refunded.refund_id) goods) price
      where refunded.district = {district}
        and refunded.returned_on between {reach.from} and {reach.through}
        and refunded.district not in (
          select filed.district from {access.filing_lines(by)} filed
          where filed.refund_id = refunded.refund_id)
      union all
      select 3, 'adjustment', sale_id, null, sold_on, 0, 0, 0, 0, sum(cents)
      from (
        select id as sale_id, sold_on, greatest(shortfall_after_returns_cents, 0) as cents
        from {late_rates.compared_sales(district, reach, returns_through: reach.through)} compared
        union all
        select sale_id, dated_on, -tax_cents from {access.filing_lines(by)} filed
        where filed.kind = 'adjustment' and filed.district = {district}) unpaid
      group by sale_id, sold_on having sum(cents) <> 0
    ) found
    """
}

// Sums some goods' `cents` by how `charged` treated each `item`.
const price_by_treatment: Sql = """
  coalesce(sum(cents), 0) as gross_cents,
  coalesce(sum(cents) filter (where charged.item_treatments[item + 1] = 'exempt'), 0) as exempt_cents,
  coalesce(sum(cents) filter (where charged.item_treatments[item + 1] = 'holiday'), 0) as holiday_cents
  """

fn totals_of(lines: sql.Rows<LineRow>, period: Dates) -> sql.Rows<Total> {
  """
    select kind, is_late, count(*) as count, sum(gross_cents) as gross_cents,
      sum(exempt_cents) as exempt_cents, sum(holiday_cents) as holiday_cents,
      sum(taxable_cents) as taxable_cents, sum(tax_cents) as tax_cents
    from (select *, dated_on < {period.from} as is_late from {lines} lines) dated
    group by kind, is_late
    """
}

// Returns the totals that `save` would save.
pub fn unfiled_totals(
  by: Accountant,
  edit tx: Tx,
  district: DistrictCode,
  period: Dates,
  reach: Dates,
) -> List<Total> {
  tx.all<Total>("select * from {totals_of(unfiled(by, district, reach), period)} totals")
}

pub fn saved_totals(by: Accountant, edit tx: Tx, filing_id: Int) -> List<Total> {
  tx.all<Total>("select * from {access.filing_totals(by)} where filing_id = {filing_id}")
}

// Saves the next filing's lines, and returns the id for that filing. One statement finds them all,
// so they're of one moment even at read committed. Drawing an id counts as a write, so that's left
// until the first line needs it.
pub fn save(by: Accountant, edit tx: Tx, district: DistrictCode, reach: Dates) -> Int {
  count = tx.execute_and_count("""
    insert into {access.filing_lines(by)} (filing_id, district, line, kind, sale_id, refund_id,
      dated_on, gross_cents, exempt_cents, holiday_cents, taxable_cents, tax_cents)
    select (select nextval('filing_id_seq')), {district}, line, kind, sale_id, refund_id,
      dated_on, gross_cents, exempt_cents, holiday_cents, taxable_cents, tax_cents
    from {unfiled(by, district, reach)} taken
    """)

  row.required(
    tx.execute_one<Int>(
      "select case when {count} > 0 then currval('filing_id_seq') else nextval('filing_id_seq') end"
    )
  )
}

// They're summed from the saved lines, so the two agree whatever is recorded meanwhile.
pub fn save_totals(by: Accountant, edit tx: Tx, filing_id: Int, period: Dates) {
  saved: sql.Rows<LineRow> = "select * from {access.filing_lines(by)} where filing_id = {filing_id}"
  tx.execute("""
    insert into {access.filing_totals(by)} (filing_id, kind, is_late,
      count, gross_cents, exempt_cents, holiday_cents, taxable_cents, tax_cents)
    select {filing_id}, kind, is_late,
      count, gross_cents, exempt_cents, holiday_cents, taxable_cents, tax_cents
    from {totals_of(saved, period)} totals
    """)
}

pub data Line is Json {
  kind: Kind,
  order: Reference,
  reference: Reference,
  date: Day,
  tax_cents: Int,
}

data NamedLine is Row {
  line: Int,
  kind: Kind,
  sale_reference: Reference,
  refund_reference: Reference?,
  dated_on: Day,
  tax_cents: Int,
}

pub fn page_of(by: Accountant, edit tx: Tx, filing_id: Int, wanted: PageRequest) -> Page<Line> {
  rows: sql.Rows<NamedLine> = """
    select line, kind, sale.reference as sale_reference, refund.reference as refund_reference,
      dated_on, filing_line.tax_cents
    from {access.filing_lines(by)}
    join {access.sales()} on sale.id = filing_line.sale_id
    left join {access.refunds()} on refund.id = filing_line.refund_id
    where filing_line.filing_id = {filing_id}
    """

  page = tx.page<NamedLine>(rows, "line", wanted)
  items = page.items.map(line => Line {
    kind: line.kind,
    order: line.sale_reference,
    reference: line.refund_reference else line.sale_reference,
    date: line.dated_on,
    tax_cents: line.tax_cents,
  })

  Page { items, next: page.next }
}
