// Calculates refunds from what a sale was charged. Nothing here reads a tax table.
//
// What has been refunded so far depends only on how many units of each item have come back, and a
// return refunds what it adds to that. So rounding can't build up, however an order is split.
import json { Json }
import sql { Row }
import ./assessment { DistrictTax, Item }
import ./codes { DistrictCode }
import ./money { Cents, Count, Quantity }

// `item` is a position in the order's items, from 0.
pub data Piece is Json, Row { item: Int, quantity: Quantity }

pub type Refusal = no_such_item | more_than_bought

// Whether `returned` has a count for each item, of no more units than were bought.
spec fn fits(returned: [Count], items: [Item]) -> Bool {
  returned.size == items.size and every at, item in items { returned[at] <= item.quantity }
}

spec fn units_of(at: Int, pieces: [Piece]) -> Int {
  pieces.sum(piece => if piece.item == at { piece.quantity } else { 0 })
}

// Returns how many units of each item these pieces come to.
pub fn count_returned(items: [Item], pieces: [Piece]) -> List<Count> {
  claim succeeds
    == ((every piece in pieces { 0 <= piece.item < items.size })
      and (every at, item in items { units_of(at, pieces) <= item.quantity }))

  claim if succeeds { fits(result, items) }
  claim if succeeds {
    every at, units in result { units == units_of(at, pieces) }
  }

  var returned = List<Count>.filled(items.size, 0)
  for piece in pieces {
    item = items.get(piece.item) else fail Refusal.no_such_item
    if returned[piece.item] + piece.quantity > item.quantity { fail Refusal.more_than_bought }
    returned[piece.item] += piece.quantity
  }

  returned
}

spec fn is_all_back(returned: [Count], items: [Item]) -> Bool {
  returned.size == items.size and every at, item in items { returned[at] == item.quantity }
}

spec fn collected(charged: DistrictTax) -> Int { charged.items.sum(item => item.tax_cents) }

// Returns the tax that a district has refunded in all, once these units have come back.
pub fn refunded_so_far(items: [Item], charged: DistrictTax, returned: [Count]) -> Int {
  require charged.items.size == items.size, returned.size == items.size
  claim 0 <= result <= collected(charged)
  claim if (every units in returned { units == 0 }) { result == 0 }
  claim if is_all_back(returned, items) { result == collected(charged) }

  var cents = 0
  for at, item in items {
    cents += money.share(charged.items[at].tax_cents, returned[at], item.quantity)
  }

  cents
}

fn taxable_returned(items: [Item], charged: DistrictTax, returned: [Count]) -> Int {
  var cents = 0
  for at, item in items {
    if charged.items[at].treatment is :taxed { cents += item.price_cents * returned[at] }
  }

  cents
}

pub data DistrictRefund is Json, Row {
  district: DistrictCode,
  taxable_cents: Cents,
  tax_cents: Cents,
}

// Returns what a district refunds for a return that takes the counts from `before` to `after`.
pub fn district_refund(
  items: [Item],
  charged: DistrictTax,
  before: [Count],
  after: [Count],
) -> DistrictRefund {
  claim refunded_so_far(items, charged, before) + result.tax_cents
    == refunded_so_far(items, charged, after)

  DistrictRefund {
    district: charged.district,
    taxable_cents: taxable_returned(items, charged, after)
      - taxable_returned(items, charged, before),
    tax_cents: refunded_so_far(items, charged, after) - refunded_so_far(items, charged, before),
  }
}

// However an order comes back, a district's refunds never pass what it collected, and reach that
// once all of it is back. `counts` has what had come back before each return and after the last,
// and `paid` has what each return refunded.
pub proof fn pieces_add_up(
  items: [Item],
  charged: DistrictTax,
  counts: [List<Count>],
  paid: [Int],
) {
  require counts.size == paid.size + 1, paid.size >= 1
  require every units in counts[0] { units == 0 }
  claim if every at, cents in paid {
    district_refund(items, charged, counts[at], counts[at + 1]) returns made
      and made.tax_cents == cents
  } {
    paid.sum() == refunded_so_far(items, charged, counts[paid.size])
      and paid.sum() <= collected(charged)
      and (not is_all_back(counts[paid.size], items) or paid.sum() == collected(charged))
  }

  if paid.size > 1 {
    pieces_add_up(items, charged, counts[..paid.size], paid[..paid.size - 1])
  }
}
