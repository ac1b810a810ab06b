import keys
import tasks
import server/scenarios
import ./assessment { Item }
import ./samples { during, march, since, toys }
import ./scene { add_account, add_flat_district, admin, enter, give_back, sell, with_server }
import ./tax_table { Exemption, Rate }

with scenarios
with Keys, keys.KeyChecks = scene.secrets()

fn affected_by(rate: Str) -> List<AffectedSale> {
  json.decode<List<AffectedSale>>(admin().get("{rate}/affected-sales").json_at("items"))
}

fn shortfalls(rate: Str) -> List<Text> {
  affected_by(rate).map(sale => "{sale.reference} {sale.shortfall_cents}")
}

test "a late rate lists just the sales whose tax it would have changed" {
  with_server(() => {
    first = add_flat_district("FR", 5)
    _ = enter("FR", "rates", Rate { percent: 8, period: since(20) })
    _ = enter("FR", "exemptions", Exemption { category: "food", period: since(1) })
    for day in [9, 10, 19, 20] { _ = sell("A-{day}", day, [toys(1000, 4)]) }
    _ = sell("elsewhere", 12, [toys(1000)], "99999")
    _ = sell("exempt", 12, [Item { category: "food", price_cents: 1000, quantity: 1 }])
    _ = give_back("A-10", "R", 11, [(0, 1)])

    late = enter("FR", "rates", Rate { percent: 6, period: since(10) })
    _ = sell("afterward", 12, [toys(1000)])
    expect shortfalls(late) == ["A-10 40", "A-19 40"] and shortfalls(first).is_empty()
    expect affected_by(late)[0] == AffectedSale {
      reference: "A-10",
      postal_code: "10001",
      sold_on: march(10),
      charged_cents: 200,
      due_cents: 240,
      shortfall_cents: 40,
      shortfall_after_returns_cents: 30,
    }

    expect admin().get("/rates/99/affected-sales").status() == 404
    expect add_account("shop", "checkout").get("{late}/affected-sales").status() == 403
  })
}

test "a sale whose tax is the same at first is listed once a return makes it differ" {
  with_server(() => {
    _ = add_flat_district("FR", 5)
    _ = sell("A", 10, [toys(9), toys(11)])

    // The tax is a cent at either rate, but the late one moves it to the first item.
    late = enter("FR", "rates", Rate { percent: 6, period: since(5) })
    expect affected_by(late).is_empty()

    _ = give_back("A", "R1", 11, [(1, 1)])
    expect affected_by(late).map(sale => (sale.shortfall_cents, sale.shortfall_after_returns_cents))
      == [(0, 1)]

    _ = give_back("A", "R2", 11, [(0, 1)])
    expect affected_by(late).is_empty()
  })
}

test "a sale is listed even if its district wasn't in the tables yet" {
  with_server(() => {
    _ = sell("A", 10, [toys(1000)])
    expect shortfalls(add_flat_district("CITY", 2)) == ["A 20"]
  })
}

test "once a mistaken rate is deleted, the right one lists the overcharges" {
  with_server(() => {
    right = add_flat_district("FR", 5)
    wrong = enter("FR", "rates", Rate { percent: 50, period: during(5, 15) })
    _ = sell("A", 10, [toys(1000)])
    _ = admin().delete(wrong)
    expect shortfalls(right) == ["A -450"]
  })
}

test "a sale that races with a rate is either taxed at it or listed" {
  with_server(() => {
    _ = add_flat_district("FR", 5)
    replies = tasks.map_index(5, i => {
      if i != 2 { return sell("A-{i}", 10, [toys(1000)]) }
      admin().post("/districts/FR/rates", json.encode(Rate { percent: 6, period: since(5) }))
    })

    listed = shortfalls("/rates/{replies[2].int_at("id")}")
    for i in [0, 1, 3, 4] {
      expect replies[i].int_at("tax_cents") == if listed.has("A-{i} 10") { 50 } else { 60 }
    }
  })
}
