// Checkout clients return some or all of an order, and its tax is refunded.
part proofs/returns

import error
import json { Json }
import sql { Row }
import server/db { Page, Tx }
import server/http { Created }
import server/owned
import server/row
import server/verbs { Verbs }
import ./access { Checkout }
import ./assessment
import ./codes { Reference }
import ./refund { DistrictRefund, Piece, Refusal }
import ./sales { Sale }
import ./tax_table { Day }

pub fn add_routes(edit router: http.Router<access.Identity>) {
  router.change("POST /orders/:order/returns", submit_return)
  router.query("GET /orders/:order/returns", list_returns)
}

type Pieces = List<Piece> where is_each_once(it), "must name 1 to 500 items, each once"

fn is_each_once(pieces: [Piece]) -> Bool {
  1 <= pieces.size <= assessment.max_items
    and Set.of(pieces.map(piece => piece.item)).size == pieces.size
}

data NewReturn is Json { reference: Reference, returned_on: Day, items: Pieces }

data Return is Json {
  reference: Reference,
  returned_on: Day,
  items: List<Piece>,  // in the order's own order
  tax_cents: Int,
  districts: List<DistrictRefund>,
}

fn submit_return(_: Checkout, edit tx: Tx, order: Reference, new: NewReturn) -> Created<Return> {
  // What's saved was calculated from this order's sale and from its earlier returns.
  claim before save(_, saved_under, saved) {
    any sales.find(_, asked) returned found {
      asked == order and found.0 == saved_under and any returned_so_far(_, id) returned earlier {
        id == saved_under and any calculate(sale_used, pieces, request) returned reply {
          sale_used == found.1 and pieces == earlier and request == new and reply == saved
        }
      }
    }
  }

  claim save.calls.size <= 1

  // An order's returns go one at a time, so each is calculated from all of the ones before it.
  claim before returned_so_far(_, id) { sales.lock(_, id) called }
  claim before find(_, id, _) { sales.lock(_, id) called }

  (sale_id, sale) = sales.find(edit tx, order)
  sales.lock(edit tx, sale_id)

  // A retry gets the first reply.
  if find(edit tx, sale_id, new.reference) is some(first) {
    if first.returned_on == new.returned_on and first.items == new.sorted_items() {
      return Created(first)
    }

    fail error.conflict("A different return has that reference.", code: "reference_taken")
  }

  made = calculate(sale, returned_so_far(edit tx, sale_id), new)
  save(edit tx, sale_id, made)
  Created(made)
}

fn NewReturn.sorted_items(self) -> List<Piece> { @items.sorted_by(piece => piece.item) }

fn calculate(sale: Sale, earlier: List<Piece>, new: NewReturn) -> Return {
  require every charged in sale.districts { charged.is_for(sale.items) }

  // The total could only overflow with some 90 million districts.
  claim never panics except [prelude.Slice.sum]
  claim succeeds
    == (sale.sold_on <= new.returned_on and refund.were_bought(sale.items, earlier + new.items))
  claim if succeeds {
    result.tax_cents == result.districts.sum(district => district.tax_cents)
  }

  // It records what was asked for, since later returns are calculated from that.
  claim if succeeds {
    result.reference == new.reference
      and result.returned_on == new.returned_on
      and is_permutation(result.items, new.items)
  }

  // Each of the sale's districts refunds what these pieces add to the earlier ones, and no other
  // refunds anything.
  claim if succeeds {
    result.districts.size == sale.districts.size and every at, charged in sale.districts {
      refund.is_due(
        result.districts[at],
        sale.items,
        charged,
        refund.units_by_item(sale.items, earlier),
        refund.units_by_item(sale.items, earlier + new.items),
      )
    }
  }

  if new.returned_on < sale.sold_on {
    fail error.bad_request("A return can't be dated before its sale.", code: "before_sale")
  }

  (before, after) = (
    refund.count_returned(sale.items, earlier),
    refund.count_returned(sale.items, earlier + new.items),
  ) catch refusal {
    fail error_for(refusal)
  }

  var districts = List<DistrictRefund>()
  for charged in sale.districts {
    districts.push(refund.district_refund(sale.items, charged, before, after))
  }

  Return {
    reference: new.reference,
    returned_on: new.returned_on,
    items: new.sorted_items(),
    tax_cents: districts.sum(district => district.tax_cents),
    districts,
  }
}

fn error_for(refusal: Refusal) -> error.Error {
  match refusal {
    :no_such_item => error.bad_request("The order has no such item.", code: "{refusal}")
    :more_than_bought => error.conflict("That's more than is left to return.", code: "{refusal}")
  }
}

fn list_returns(
  _: Checkout,
  edit tx: Tx,
  order: Reference,
  paging: owned.Wanted<100>,
) -> Page<Return> {
  (sale_id, _) = sales.find(edit tx, order)
  page = tx.page<RefundRow>(access.refunds().where("sale_id = {sale_id}"), "id", paging.page())
  Page { items: page.items.map(saved => load(edit tx, saved)), next: page.next }
}

// ## Storage

data RefundRow is Row { id: Int, reference: Reference, returned_on: Day, tax_cents: Int }
data ItemRow is Row { refund_id: Int, sale_id: Int, piece: Piece }
data DistrictRow is Row { refund_id: Int, sale_id: Int, returned_on: Day, refunded: DistrictRefund }

// Returns one piece for each item that has come back, with all of its returned units.
pub fn returned_so_far(edit tx: Tx, sale_id: Int) -> List<Piece> {
  tx.all<Piece>("""
    select item, sum(quantity) as quantity from {access.refund_items()}
    where sale_id = {sale_id} group by item
    """)
}

fn save(edit tx: Tx, sale_id: Int, made: Return) {
  Return { reference, returned_on, items, tax_cents, districts } = made
  refund_id = row.required(tx.execute_one<Int>("""
    insert into {access.refunds()} (sale_id, reference, returned_on, tax_cents)
    values ({sale_id}, {reference}, {returned_on}, {tax_cents}) returning id
    """))

  item_rows = items.map(piece => ItemRow { refund_id, sale_id, piece })
  _ = tx.insert_all(access.refund_items(), item_rows)

  // These have a date, so they go one at a time, as in `sales.save`.
  for refunded in districts {
    tx.insert(access.refund_districts(), DistrictRow { refund_id, sale_id, returned_on, refunded })
  }
}

fn find(edit tx: Tx, sale_id: Int, reference: Reference) -> Return? {
  saved = try tx.one<RefundRow>(
    "select * from {access.refunds()} where sale_id = {sale_id} and reference = {reference}"
  )

  load(edit tx, saved)
}

fn load(edit tx: Tx, saved: RefundRow) -> Return {
  RefundRow { id, reference, returned_on, tax_cents } = saved
  items =
    tx.all<Piece>("select * from {access.refund_items()} where refund_id = {id} order by item")
  districts = tx.all<DistrictRefund>(
    "select * from {access.refund_districts()} where refund_id = {id} order by district"
  )

  Return { reference, returned_on, items, tax_cents, districts }
}
