// Checkout clients submit orders, which are taxed and recorded.
import error
import json { Json }
import server/db { Tx }
import server/http { Created }
import server/verbs { Verbs }
import ./access { Checkout }
import ./assessment { Assessment, Items, Order }
import ./codes { PostalCode, Reference }
import ./lookup
import ./sales { Sale }
import ./tax_table { Day }

pub fn add_routes(edit router: http.Router<Text>) {
  router.change("POST /orders", submit_order)
  router.query("GET /orders/:reference", show_order)
}

data NewOrder is Json { reference: Reference, postal_code: PostalCode, sold_on: Day, items: Items }

fn submit_order(_: Checkout, edit tx: Tx, new: NewOrder) -> Created<Sale> {
  NewOrder { reference, postal_code, sold_on, items } = new
  order = Order { postal_code, sold_on, items }
  Assessment { tax_cents, districts } = assessment.assess(order, lookup.tables_for(edit tx, order))
  sale = Sale { reference, postal_code, sold_on, items, tax_cents, districts }
  if sales.save(edit tx, sale) { return Created(sale) }

  // A retry gets the first reply, even if the tables have changed since.
  (_, first) = sales.find(edit tx, reference)
  if first.order() != order {
    fail error.conflict("A different order has that reference.", code: "reference_taken")
  }

  Created(first)
}

fn show_order(_: Checkout, edit tx: Tx, reference: Reference) -> Sale {
  (_, sale) = sales.find(edit tx, reference)
  sale
}
