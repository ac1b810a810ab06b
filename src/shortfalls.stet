// Calculates sales' shortfalls in SQL, for a district's filings and for its list of affected sales.
// Those pass over far too many sales to load each one and `compare` it.
import sql { Row }
import server/db { Tx }
import ./access
import ./codes { DistrictCode }
import ./dates { Dates }
import ./money { Cents, Percent }
import ./tax_table { Day, Treatment }

// Shows that `plan_by_index` has been called, which these statements need.
pub check IndexPlan {}

// Postgres can't tell how few sales a postal code has. So for a small town it would read every
// sale, and spend seconds compiling the statement. This stops both, until the transaction ends.
pub fn plan_by_index(edit tx: Tx) -> IndexPlan {
  _ = tx.one<Text>(
    "select set_config('enable_seqscan', 'off', true) || set_config('jit', 'off', true)"
  )

  IndexPlan {}
}

// The shortfall is none if `compare` wouldn't list the sale.
pub data ComparedSale is Row { id: Int, sold_on: Day, shortfall_after_returns_cents: Int? }

// Does what `compare` does to each sale of these days that concerns the district, without loading
// any. That takes a second copy of the calculations, and a test compares the two.
//
// Most sales are ruled out by their terms, which is quicker than by their amounts: either no rate
// is involved, or the rate and the items that it taxes are the same.
pub fn compared_sales(
  _: IndexPlan,
  district: DistrictCode,
  dates: Dates,
  returns_through: Day?,
) -> sql.Rows<ComparedSale> {
  """
    select sale.id, sale.sold_on,
      case when coalesce(sale.percent, 0) = 0 and coalesce(sale.due_percent, 0) = 0 then null
      else (
        with bought as not materialized (
          select item, price_cents, quantity,
            (((select map from {exempt_days(district, dates)} exempt) ->> category)::datemultirange
                @> sale.sold_on
              or price_cents <= ((select map from {holiday_limits(district, dates)} limits)
                -> (sale.sold_on || ' ' || category))::bigint
              or price_cents <= ((select map from {holiday_limits(district, dates)} limits)
                -> (sale.sold_on || ' '))::bigint) is not true as is_taxed
          from {access.sale_items()} where sale_item.sale_id = sale.id),
        running as (
          select item, quantity,
            div(coalesce(sale.due_percent, 0)
              * sum(case when is_taxed then price_cents * quantity else 0 end) over (order by item)
              + 50, 100) as due_so_far
          from bought),
        amounts as (
          select quantity, coalesce(sale.item_tax_cents[item + 1], 0) as charged_cents,
            due_so_far - coalesce(lag(due_so_far) over (order by item), 0) as due_cents,
            (select coalesce(sum(refund_item.quantity), 0) from {access.refund_items()}
              where refund_item.sale_id = sale.id and refund_item.item = running.item
                and ({returns_through}::date is null or {returns_through}::date >= (
                  select returned_on from {access.refunds()} where refund.id = refund_item.refund_id))
            ) as returned
          from running)
        select case
          when sale.percent = sale.due_percent and not exists (
            select 1 from bought where is_taxed <> (sale.item_treatments[item + 1] = 'taxed'))
          then null
          else (
            select case when at_first <> 0 or on_returned <> 0 then at_first - on_returned end
            from (
              select sum(due_cents) - sum(charged_cents) as at_first,
                sum(div(2 * due_cents * returned + quantity, 2 * quantity))
                  - sum(div(2 * charged_cents * returned + quantity, 2 * quantity)) as on_returned
              from amounts) shortfall) end) end as shortfall_after_returns_cents
    from (
      select *, case when is_inside
        then ((select map from {rates_by_day(district, dates)} rates) -> sold_on::text)::numeric
        end as due_percent
      from {concerned_sales(district, dates)} concerned offset 0) sale
    """
}

// Just the sales that `compare` would list, so that no other takes up room on a page.
pub fn sales_that_differ(
  plan: IndexPlan,
  district: DistrictCode,
  dates: Dates,
) -> sql.Rows<ComparedSale> {
  compared_sales(plan, district, dates, returns_through: none)
    .where("shortfall_after_returns_cents is not null")
}

// `is_inside` says whether the district now contains the postal code on the sale date. The other
// terms are those that it charged, if it was on the sale.
data ConcernedSale is Row {
  id: Int,
  sold_on: Day,
  is_inside: Bool,
  percent: Percent?,
  item_treatments: List<Treatment>?,
  item_tax_cents: List<Cents>?,
}

// The sales that were recorded with the district, and those that it now contains. Nothing was
// charged or is due on any other.
//
// Only the index by postal code suits a comparison of pairs, so Postgres can't go through all of a
// day's sales instead. Nor can it make a full join a nested loop, whatever its statistics say.
fn concerned_sales(district: DistrictCode, dates: Dates) -> sql.Rows<ConcernedSale> {
  """
    select id, sold_on, inside.id is not null as is_inside, percent, item_treatments, item_tax_cents
    from (
      select sale_id as id, sold_on, percent, item_treatments, item_tax_cents
      from {access.sale_districts()}
      where sale_district.district = {district} and sold_on between {dates.from} and {dates.through}
    ) charged
    full join (
      select sold.* from {access.memberships()}
      cross join lateral (
        select id, sold_on from {access.sales()}
        where (sale.postal_code, sale.sold_on)
          between (membership.postal_code, greatest(membership.starts_on, {dates.from}))
          and (membership.postal_code, least(membership.ends_on, {dates.through}))
        offset 0) sold
      where membership.district = {district}
    ) inside using (sold_on, id)
    order by sold_on, id offset 0
    """
}

// ## The district's terms

// A jsonb object, or none if it's empty. A statement builds it once, and each sale then finds its
// own terms by their key, however many other entries the district has.
data TermsByKey is Row { map: Text? }

// Its keys are days, and its values are the percents that apply.
fn rates_by_day(district: DistrictCode, dates: Dates) -> sql.Rows<TermsByKey> {
  """
    select jsonb_object_agg(day::date::text, percent) as map from (
      select distinct on (day) day, percent
      from {access.rates()} cross join generate_series({days_covered(dates)}) day
      where rate.district = {district} order by day, starts_on desc) applied
    """
}

// Each key is a day, a space, and a category if the holiday has one. Its value is the highest price
// that's spared.
fn holiday_limits(district: DistrictCode, dates: Dates) -> sql.Rows<TermsByKey> {
  """
    select jsonb_object_agg(day::date || ' ' || coalesce(category, ''), cents) as map from (
      select day, category, max(coalesce(max_price_cents, {money.max_cents})) as cents
      from {access.holidays()} cross join generate_series({days_covered(dates)}) day
      where holiday.district = {district} group by day, category) spared
    """
}

// Its keys are categories, and its values are the days when they're exempt. Those go by ranges,
// since a district may have thousands of exemptions on every day.
fn exempt_days(district: DistrictCode, dates: Dates) -> sql.Rows<TermsByKey> {
  """
    select jsonb_object_agg(category, days) as map from (
      select category, range_agg(daterange(starts_on, ends_on, '[]')) as days
      from {access.exemptions()}
      where exemption.district = {district}
        and starts_on <= {dates.through} and {dates.from} <= coalesce(ends_on, 'infinity')
      group by category) exempt
    """
}

// The bounds and the step for a series of those of these days that an entry's period covers.
fn days_covered(dates: Dates) -> sql.Fragment<TermsByKey> {
  """
    greatest(starts_on, {dates.from}::date)::timestamp,
    least(ends_on, {dates.through}::date)::timestamp, interval '1 day'
    """
}
