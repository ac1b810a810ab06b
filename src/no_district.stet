// The report of the sales that were recorded with no district, as to a mistyped postal code.
import json { Json }
import sql { Row }
import server/db { Page }
import server/http
import server/owned
import server/verbs { Verbs }
import ./access { Accountant }
import ./codes { PostalCode }
import ./dates { Dates }
import ./queues { Queue }

pub fn add_routes(edit router: http.Router<access.Identity>) {
  router.with(Queue.reports.options(), group => {
    group.read("GET /reports/no-district", list_untaxed)
  })
}

data UntaxedArea is Json, Row { postal_code: PostalCode, sales: Int, sold_cents: Int }

// It reads only the sales' own rows, so no later entry or return changes it.
fn list_untaxed(by: Accountant, dates: Dates, paging: owned.Wanted<100>) -> Page<UntaxedArea> {
  dates.check_order()

  rows: sql.Rows<UntaxedArea> = """
    select postal_code, count(*) as sales,
      coalesce(sum((select sum(price_cents * quantity) from {access.sale_items()}
        where sale_item.sale_id = sale.id)), 0) as sold_cents
    from {access.sales()}
    where sold_on between {dates.from} and {dates.through}
      and not exists (select 1 from {access.sale_districts()} where sale_district.sale_id = sale.id)
    group by postal_code
    """

  Queue.reports.read(by, tx => tx.page<UntaxedArea>(rows, "postal_code", paging.page()))
}
