// Loads the part of the tax tables that bears on some orders. The query ignores dates, so that
// tax_table.stet alone decides what applies on a day.
import sql { Row }
import server/db { Tx }
import server/row
import ./access
import ./assessment { Order }
import ./codes { Category, DistrictCode, PostalCode }
import ./money { Percent, Price }
import ./tax_table { Exemption, Holiday, Membership, Period, Rate, TaxTable }

// Returns a table for each district that the order's postal area is in at any time, by code.
pub fn tables_for(edit tx: Tx, order: Order) -> List<TaxTable> {
  districts: sql.Rows<Wanted> =
    "select district from {access.memberships()} where postal_code = {order.postal_code}"

  entries_of(edit tx, districts, [order])
    .chunks_by(entry => entry.district)
    .map(entries => table_from(entries[0].district, entries))
}

pub fn table_of(edit tx: Tx, district: DistrictCode, orders: [Order]) -> TaxTable {
  table_from(district, entries_of(edit tx, "select {district}::text as district", orders))
}

data Wanted is Row { district: DistrictCode }

type Kind = membership | rate | exemption | holiday
Kind is Row

// It only has the columns of its kind.
data Entry is Row {
  district: DistrictCode,
  kind: Kind,
  postal_code: PostalCode?,
  percent: Percent?,
  category: Category?,
  max_price_cents: Price?,
  period: Period,
}

// It's one statement, so that the entries are of one moment, even while accountants change them.
fn entries_of(edit tx: Tx, districts: sql.Rows<Wanted>, orders: [Order]) -> List<Entry> {
  postal_codes = orders.map(order => order.postal_code)
  categories = Set.of(orders.flat_map(order => order.items.map(item => item.category))).keys()

  tx.all<Entry>("""
    select wanted.district, entry.* from (select distinct district from {districts} named) wanted
    cross join lateral (
      select 'membership' as kind, postal_code, null::numeric as percent, null as category,
        null::bigint as max_price_cents, starts_on, ends_on
      from {access.memberships()}
      where membership.district = wanted.district and postal_code = any({postal_codes})
      union all
      select 'rate', null, percent, null, null, starts_on, ends_on from {access.rates()}
      where rate.district = wanted.district
      union all
      select 'exemption', null, null, category, null, starts_on, ends_on from {access.exemptions()}
      where exemption.district = wanted.district and category = any({categories})
      union all
      select 'holiday', null, null, category, max_price_cents, starts_on, ends_on
      from {access.holidays()}
      where holiday.district = wanted.district and (category is null or category = any({categories}))
    ) entry
    order by wanted.district
    """)
}

fn table_from(district: DistrictCode, entries: [Entry]) -> TaxTable {
  var table = TaxTable { district }
  for entry in entries {
    Entry { category, max_price_cents, period, .. } = entry
    match entry.kind {
      :membership =>
        table.memberships.push(Membership { postal_code: row.required(entry.postal_code), period })
      :rate => table.rates.push(Rate { percent: row.required(entry.percent), period })
      :exemption => table.exemptions.push(Exemption { category: row.required(category), period })
      :holiday => table.holidays.push(Holiday { category, max_price_cents, period })
    }
  }

  table
}
