// Saves and loads a sale: an order, with the terms under which it was taxed.
import error
import json { Json }
import sql { Row }
import server/db { Tx }
import ./access
import ./assessment { DistrictTax, Item, ItemTax, Items, Order }
import ./codes { DistrictCode, PostalCode, Reference }
import ./money { Cents, Percent }
import ./tax_table { Day, Treatment }

pub data Sale is Json {
  reference: Reference,
  postal_code: PostalCode,
  sold_on: Day,
  items: Items,
  tax_cents: Int,
  districts: List<DistrictTax>,
}

pub fn Sale.order(self) -> Order {
  Order { postal_code: @postal_code, sold_on: @sold_on, items: @items }
}

pub data SaleRow is Row {
  id: Int,
  reference: Reference,
  postal_code: PostalCode,
  sold_on: Day,
  tax_cents: Int,
}

data ItemRow is Row { sale_id: Int, item: Int, bought: Item }

// It repeats the sale's date, so that one index finds a district's sales in a period.
data DistrictRow is Row {
  sale_id: Int,
  sold_on: Day,
  district: DistrictCode,
  percent: Percent,
  taxable_cents: Cents,
  tax_cents: Cents,
  item_treatments: List<Treatment>,
  item_tax_cents: List<Cents>,
}

fn DistrictRow.new(sale_id: Int, sold_on: Day, charged: DistrictTax) -> DistrictRow {
  DistrictRow {
    sale_id,
    sold_on,
    district: charged.district,
    percent: charged.percent,
    taxable_cents: charged.taxable_cents,
    tax_cents: charged.tax_cents,
    item_treatments: charged.items.map(item => item.treatment),
    item_tax_cents: charged.items.map(item => item.tax_cents),
  }
}

fn DistrictRow.charged(self) -> DistrictTax {
  DistrictTax {
    district: @district,
    percent: @percent,
    taxable_cents: @taxable_cents,
    tax_cents: @tax_cents,
    items: List.filled_by(@item_tax_cents.size, at => {
      ItemTax { treatment: @item_treatments[at], tax_cents: @item_tax_cents[at] }
    }),
  }
}

// Returns false, and saves nothing, if the sale's reference is taken.
pub fn save(edit tx: Tx, sale: Sale) -> Bool {
  added = tx.execute_one<Int>("""
    insert into {access.sales()} (reference, postal_code, sold_on, tax_cents)
    values ({sale.reference}, {sale.postal_code}, {sale.sold_on}, {sale.tax_cents})
    on conflict (reference) do nothing returning id
    """)

  sale_id = added else return false
  items =
    List.filled_by(sale.items.size, item => ItemRow { sale_id, item, bought: sale.items[item] })
  _ = tx.insert_all(access.sale_items(), items)

  // For a row with a date, the plan of `insert_all` has a scan of the table. That never runs, but
  // once the table is large, its cost has Postgres compile the statement at every call.
  for charged in sale.districts {
    tx.insert(access.sale_districts(), DistrictRow(sale_id, sale.sold_on, charged))
  }

  true
}

// Returns the sale and its id, or fails with 404.
pub fn find(edit tx: Tx, reference: Reference) -> (Int, Sale) {
  row = error.found(tx.one<SaleRow>("select * from {access.sales()} where reference = {reference}"))
  (row.id, load(edit tx, row))
}

// Waits for the sale's other returns to end, and keeps any more waiting until this transaction has.
pub fn lock(edit tx: Tx, id: Int) {
  _ = tx.one<Int>("select id from {access.sales()} where id = {id} for update")
}

pub fn load(edit tx: Tx, row: SaleRow) -> Sale {
  SaleRow { id, reference, postal_code, sold_on, tax_cents } = row
  items = tx.all<Item>("select * from {access.sale_items()} where sale_id = {id} order by item")
  districts = tx.all<DistrictRow>(
    "select * from {access.sale_districts()} where sale_id = {id} order by district"
  ).map(district => district.charged())

  // allow(slow-guard): Checking the limits of the items costs much less than reading them did.
  Sale { reference, postal_code, sold_on, items, tax_cents, districts }
}
