import random
import ./samples { flat_table, food, order_of, since, toys }
import ./tax_table { Exemption, Holiday }

// Returns each piece in turn, and lists the tax that each one refunds.
fn refunds(items: Items, charged: DistrictTax, pieces: [Piece]) -> List<Int> {
  List.filled_by(pieces.size, at => {
    (before, after) = (count_returned(items, pieces[..at]), count_returned(items, pieces[..at + 1]))
    Int(district_refund(items, charged, before, after).tax_cents)
  })
}

test "three units share a tax that doesn't divide by three" {
  order = order_of([toys(333, 3)])
  charged = assessment.district_tax(order, flat_table("FR", 10))
  expect refunds(order.items, charged, [Piece { item: 0, quantity: 1 }; 3]) == [33, 34, 33]
}

test "only the items that a district taxed count as taxable when they come back" {
  var state = flat_table("FR", 10)
  state.exemptions.push(Exemption { category: "food", period: since("03-01") })
  state.holidays.push(Holiday { max_price_cents: 100, period: since("03-01") })
  order = order_of([toys(500, 4), toys(100), food(700)])
  expect district_refund(order.items, assessment.district_tax(order, state), [1, 0, 0], [3, 1, 1])
    == DistrictRefund { district: "FR", taxable_cents: 1000, tax_cents: 100 }
}

test "only what was bought can come back" {
  items = [toys(100, 3)]
  expect count_returned(items, [Piece { item: each(-1, 1), quantity: 1 }]) fails :no_such_item
  expect count_returned(items, [Piece { item: 0, quantity: 2 }; 2]) fails :more_than_bought
}

type Batches = List<u8> where 1 <= it.size <= 5
type Purchases = List<(u16, Batches)> where 1 <= it.size <= 6

test "any pieces, in any order, refund the tax collected" (
  bought: Purchases,
  percent: Percent,
  seed: u64,
) {
  var items = List<Item>(), pieces = List<Piece>()
  for at, (price, batches) in bought {
    items.push(toys(price, batches.sum(extra => 1 + Int(extra))))
    for extra in batches { pieces.push(Piece { item: at, quantity: 1 + Int(extra) }) }
  }

  var rng = random.new(seed)
  rng.shuffle(edit pieces)
  charged = assessment.district_tax(order_of(items), flat_table("FR", percent))
  expect refunds(items, charged, pieces).sum() == charged.tax_cents
}
