// The report of what's owed to each district for a period.
import json { Json }
import sql { Row }
import server/db { Page }
import server/http
import server/owned
import server/verbs { Verbs }
import ./access { Accountant }
import ./codes { DistrictCode }
import ./dates { Dates }
import ./queues { Queue }

pub fn add_routes(edit router: http.Router<access.Identity>) {
  router.with(Queue.reports.options(), group => group.read("GET /reports/owed", list_owed))
}

data Owed is Json, Row {
  district: DistrictCode,
  taxable_sold_cents: Int,
  taxable_returned_cents: Int,
  collected_cents: Int,
  refunded_cents: Int,
  owed_cents: Int,
}

// A refund counts on the day of its return, so that it doesn't reopen the period of its sale.
fn list_owed(by: Accountant, dates: Dates, paging: owned.Wanted<100>) -> Page<Owed> {
  dates.check_order()

  rows: sql.Rows<Owed> = """
    select district.code as district,
      sold.taxable as taxable_sold_cents, returned.taxable as taxable_returned_cents,
      sold.tax as collected_cents, returned.tax as refunded_cents,
      sold.tax - returned.tax as owed_cents
    from {access.districts(by)}
    cross join lateral (
      select coalesce(sum(taxable_cents), 0) as taxable, coalesce(sum(tax_cents), 0) as tax
      from {access.sale_districts()}
      where sale_district.district = district.code
        and sold_on between {dates.from} and {dates.through}) sold
    cross join lateral (
      select coalesce(sum(taxable_cents), 0) as taxable, coalesce(sum(tax_cents), 0) as tax
      from {access.refund_districts()}
      where refund_district.district = district.code
        and returned_on between {dates.from} and {dates.through}) returned
    """

  Queue.reports.read(by, tx => tx.page<Owed>(rows, "district", paging.page()))
}
