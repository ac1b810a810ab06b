// Loads the part of the tax tables that bears on some orders. The queries ignore dates, so that
// tax_table.stet alone decides what applies on a day.
import sql { Row }
import server/db { Tx }
import ./access
import ./assessment { Order }
import ./codes { DistrictCode }
import ./tax_table { Exemption, Holiday, Membership, Rate, TaxTable }

// Returns a table for each district that the order's postal area is in at any time, by code.
pub fn tables_for(edit tx: Tx, order: Order) -> List<TaxTable> {
  districts = tx.all<DistrictCode>("""
    select distinct district from {access.memberships()}
    where postal_code = {order.postal_code} order by district
    """)

  tables_of(edit tx, districts, [order])
}

data InDistrict<T> { district: DistrictCode, terms: T }
InDistrict<T: Row> is Row

fn terms_of<T: Copy + Owned>(district: Str, entries: [InDistrict<T>]) -> List<T> {
  entries.filter(entry => entry.district == district).map(entry => entry.terms)
}

pub fn tables_of(edit tx: Tx, districts: [DistrictCode], orders: [Order]) -> List<TaxTable> {
  postal_codes = orders.map(order => order.postal_code)
  categories = Set.of(orders.flat_map(order => order.items.map(item => item.category))).keys()

  memberships = tx.all<InDistrict<Membership>>("""
    select * from {access.memberships()}
    where district = any({districts}) and postal_code = any({postal_codes})
    """)

  rates =
    tx.all<InDistrict<Rate>>("select * from {access.rates()} where district = any({districts})")

  exemptions = tx.all<InDistrict<Exemption>>("""
    select * from {access.exemptions()}
    where district = any({districts}) and category = any({categories})
    """)

  holidays = tx.all<InDistrict<Holiday>>("""
    select * from {access.holidays()}
    where district = any({districts}) and (category is null or category = any({categories}))
    """)

  districts.map(district => TaxTable {
    district,
    memberships: terms_of(district, memberships),
    rates: terms_of(district, rates),
    exemptions: terms_of(district, exemptions),
    holidays: terms_of(district, holidays),
  })
}
