// Checkout clients submit orders, which are taxed and recorded.
import error
import json { Json }
import server/db { Tx }
import server/http { Created }
import server/verbs { Verbs }
import ./access { Checkout }
import ./assessment { Assessment, Items, Order }
import ./codes { PostalCode, Reference }
import ./lookup
import ./sales { Sale }
import ./tax_table { Day }

pub fn add_routes(edit router: http.Router<access.Identity>) {
  router.change("POST /orders", submit_order)
  router.query("GET /orders/:reference", show_order)
}

data NewOrder is Json { reference: Reference, postal_code: PostalCode, sold_on: Day, items: Items }

fn submit_order(_: Checkout, edit tx: Tx, new: NewOrder) -> Created<Sale> {
  // What's saved is the order that was sent, with its tax under the tables that were loaded for it.
  claim before sales.save(_, saved) {
    saved.reference == new.reference
      and saved.postal_code == new.postal_code
      and saved.sold_on == new.sold_on
      and saved.items == new.items
      and any lookup.tables_for(_, asked) returned tables {
        asked == saved.order()
          and assessment.assess(asked, tables)
            == Assessment { tax_cents: saved.tax_cents, districts: saved.districts }
      }
  }

  NewOrder { reference, postal_code, sold_on, items } = new
  order = Order { postal_code, sold_on, items }
  Assessment { tax_cents, districts } = assessment.assess(order, lookup.tables_for(edit tx, order))
  sale = Sale { reference, postal_code, sold_on, items, tax_cents, districts }
  if sales.save(edit tx, sale) { return Created(sale) }

  // A retry gets the first reply, even if the tables have changed since.
  (_, first) = sales.find(edit tx, reference)
  if first.order() != order {
    fail error.conflict("A different order has that reference.", code: "reference_taken")
  }

  Created(first)
}

fn show_order(_: Checkout, edit tx: Tx, reference: Reference) -> Sale {
  (_, sale) = sales.find(edit tx, reference)
  sale
}
