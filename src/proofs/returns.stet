// What the claims on `calculate` come to, over all of a sale's returns.
part of returns

spec fn units_back(sale: Sale, made: [Return]) -> [Int] {
  refund.units_by_item(sale.items, made.flat_map(one => one.items))
}

spec fn tax_refunded(made: [Return], district: Int) -> Int {
  made.sum(one => one.districts.get(district)?.tax_cents else 0)
}

// Whether a district's refunds are in proportion to what's back, no more than it collected, and all
// of that if everything is back. `district` is a position in the sale's districts.
spec fn adds_up(sale: Sale, district: Int, made: [Return]) -> Bool {
  charged = sale.districts.get(district) else return false
  (units, refunded) = (units_back(sale, made), tax_refunded(made, district))
  is_all_back = every at, item in sale.items { units[at] == item.quantity }

  charged.items.size == sale.items.size
    and (every at, item in sale.items { 0 <= units[at] <= item.quantity })
    and refunded == refund.tax_on(units, sale.items, charged)
    and refunded <= charged.tax_cents
    and (not is_all_back or refunded == charged.tax_cents)
}

// That holds however an order comes back. Each return in `made` was calculated from its request,
// and from the pieces in `loaded`, which have to come to the returns before it.
pub proof fn returns_add_up(
  sale: Sale,
  district: Int,
  requests: [NewReturn],
  loaded: [List<Piece>],
  made: [Return],
) {
  require 0 <= district < sale.districts.size
  require every charged in sale.districts { charged.is_for(sale.items) }
  require requests.size == made.size, loaded.size == made.size
  require every at, pieces in loaded {
    refund.units_by_item(sale.items, pieces) == units_back(sale, made[..at])
  }

  claim if every at, one in made {
    calculate(sale, loaded[at], requests[at]) returns reply and reply == one
  } {
    adds_up(sale, district, made)
  }

  if every at, one in made {
    calculate(sale, loaded[at], requests[at]) returns reply and reply == one
  } {
    if made.size > 0 {
      last = made.size - 1
      returns_add_up(sale, district, requests[..last], loaded[..last], made[..last])
      prove adds_up(sale, district, made[..last])
      history = made[..last].flat_map(one => one.items)
      prove made.flat_map(one => one.items) == history + made[last].items
      refund.units_add_alike(
        sale.items,
        history,
        loaded[last],
        made[last].items,
        requests[last].items,
      )
    }

    refund.tax_on_is_bounded(units_back(sale, made), sale.items, sale.districts[district])
  }
}
