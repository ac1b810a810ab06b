// Calculates refunds from what a sale was charged. Nothing here reads a tax table.
//
// What has been refunded so far depends only on how many units of each item have come back, and a
// return refunds what it adds to that. So rounding can't build up, however an order is split.
part proofs/refund

import json { Json }
import sql { Row }
import ./assessment { DistrictTax, Item, ItemTax, Items, Order }
import ./codes { DistrictCode }
import ./money { Cents, Count, Percent, Quantity, million }
import ./tax_table { TaxTable }

// `item` is a position in the order's items, from 0.
pub data Piece is Json, Row { item: Int, quantity: Quantity }

pub type Refusal = no_such_item | more_than_bought

// Whether `returned` has a count for each item, of no more units than were bought.
spec fn fits(returned: [Count], items: [Item]) -> Bool {
  returned.size == items.size and every at, item in items { returned[at] <= item.quantity }
}

pub spec fn units_of(at: Int, pieces: [Piece]) -> Int {
  pieces.sum(piece => if piece.item == at { piece.quantity } else { 0 })
}

pub spec fn units_by_item(items: [Item], pieces: [Piece]) -> [Int] {
  range_list(0, items.size).map(at => units_of(at, pieces))
}

// Whether the pieces name the order's items, and come to no more than was bought.
pub spec fn were_bought(items: [Item], pieces: [Piece]) -> Bool {
  (every piece in pieces { 0 <= piece.item < items.size })
    and (every at, item in items { units_of(at, pieces) <= item.quantity })
}

// Returns how many units of each item these pieces come to.
pub fn count_returned(items: [Item], pieces: [Piece]) -> List<Count> {
  claim succeeds == were_bought(items, pieces)
  claim if succeeds { fits(result, items) }
  claim if succeeds { result == units_by_item(items, pieces) }

  var returned = List<Count>.filled(items.size, 0)
  for piece in pieces {
    item = items.get(piece.item) else fail Refusal.no_such_item
    if returned[piece.item] + piece.quantity > item.quantity { fail Refusal.more_than_bought }
    returned[piece.item] += piece.quantity
  }

  returned
}

spec fn is_all_back(returned: [Count], items: [Item]) -> Bool {
  returned.size == items.size and every at, item in items { returned[at] == item.quantity }
}

pub spec fn collected(charged: DistrictTax) -> Int { charged.items.sum(item => item.tax_cents) }

// k of an item's n units bear k/n of its tax, to the nearest cent.
spec fn tax_share(item: Item, tax: ItemTax, units: Int) -> Int {
  money.rounded(tax.tax_cents * units, item.quantity)
}

spec fn taxed_price(item: Item, tax: ItemTax, units: Int) -> Int {
  if tax.treatment is :taxed { item.price_cents * units } else { 0 }
}

// These two add those up over an order. `units` has a count for each item.
pub spec fn tax_on(units: [Int], items: [Item], charged: DistrictTax) -> Int {
  require charged.items.size == items.size, units.size == items.size

  range_list(0, items.size).sum(at => tax_share(items[at], charged.items[at], units[at]))
}

spec fn taxed_price_of(units: [Int], items: [Item], charged: DistrictTax) -> Int {
  require charged.items.size == items.size, units.size == items.size

  range_list(0, items.size).sum(at => taxed_price(items[at], charged.items[at], units[at]))
}

// Returns the tax that a district has refunded in all, once these units have come back.
pub fn refunded_so_far(items: Items, charged: DistrictTax, returned: [Count]) -> Int {
  require charged.items.size == items.size, returned.size == items.size
  require every at, item in items { returned[at] <= item.quantity }
  claim result == tax_on(returned, items, charged)
  claim 0 <= result <= collected(charged)
  claim if (every units in returned { units == 0 }) { result == 0 }
  claim if is_all_back(returned, items) { result == collected(charged) }
  claim never panics

  var cents = 0
  for at, item in items {
    cents += money.share(charged.items[at].tax_cents, returned[at], item.quantity)
  }

  cents
}

fn taxable_returned(items: Items, charged: DistrictTax, returned: [Count]) -> Int {
  require charged.items.size == items.size, returned.size == items.size
  claim result == taxed_price_of(returned, items, charged)
  claim never panics

  var cents = 0
  for at, item in items {
    invariant 0 <= cents <= at * 10_000_000_000 * million

    if charged.items[at].treatment is :taxed { cents += item.price_cents * returned[at] }
  }

  cents
}

pub data DistrictRefund is Json, Row {
  district: DistrictCode,
  taxable_cents: Cents,
  tax_cents: Cents,
}

// Whether this is what the district owes for a return that takes the counts from `before` to
// `after`.
pub spec fn is_due(
  made: DistrictRefund,
  items: [Item],
  charged: DistrictTax,
  before: [Int],
  after: [Int],
) -> Bool {
  charged.items.size == items.size
    and before.size == items.size
    and after.size == items.size
    and made.district == charged.district
    and made.tax_cents == tax_on(after, items, charged) - tax_on(before, items, charged)
    and made.taxable_cents
      == taxed_price_of(after, items, charged) - taxed_price_of(before, items, charged)
}

// Returns what a district refunds for a return that takes the counts from `before` to `after`.
pub fn district_refund(
  items: Items,
  charged: DistrictTax,
  before: [Count],
  after: [Count],
) -> DistrictRefund {
  require charged.is_for(items), before.size == items.size, after.size == items.size
  require every at, item in items { before[at] <= after[at] <= item.quantity }
  claim is_due(result, items, charged, before, after)
  claim never panics

  proof refunds_only_grow(items, charged, before, after)
  DistrictRefund {
    district: charged.district,
    taxable_cents: taxable_returned(items, charged, after)
      - taxable_returned(items, charged, before),
    tax_cents: refunded_so_far(items, charged, after) - refunded_so_far(items, charged, before),
  }
}
