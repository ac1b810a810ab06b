import json
import keys
import random
import tasks
import server/scenarios
import server/test_db
import ./assessment { Item }
import ./codes { Reference }
import ./sales { Sale }
import ./samples { day_of, during, in_march, march, since, toys }
import ./scene {
  add_account, add_district, add_flat_district, admin, enter, post_order, return_one, sell,
  with_server,
}
import ./tax_table { Exemption, Holiday, Membership, Rate, TaxTable }

with scenarios
with Keys, keys.KeyChecks = scene.secrets()

fn affected_by(rate: Str) -> List<AffectedSale> {
  json.decode<List<AffectedSale>>(admin().get("{rate}/affected-sales").json_at("items"))
}

fn shortfalls_for(rate: Str) -> List<Text> {
  affected_by(rate).map(sale => "{sale.reference} {sale.shortfall_cents}")
}

test "a late rate lists just the sales whose tax it would have changed" {
  with_server(() => {
    first = add_flat_district("FR", 5)
    _ = enter("FR", "rates", Rate { percent: 8, period: since("03-20") })
    _ = enter("FR", "exemptions", Exemption { category: "food", period: since("03-01") })
    for day in [9, 10, 19, 20] { sell("A-{day}", march(day), [toys(1000, 4)]) }
    sell("elsewhere", "03-12", [toys(1000)], "99999")
    sell("exempt", "03-12", [Item { category: "food", price_cents: 1000, quantity: 1 }])
    return_one("A-10", "R", "03-11")

    late = enter("FR", "rates", Rate { percent: 6, period: since("03-10") })
    sell("afterward", "03-12", [toys(1000)])
    expect shortfalls_for(late) == ["A-10 40", "A-19 40"] and shortfalls_for(first).is_empty()
    expect affected_by(late)[0] == AffectedSale {
      reference: "A-10",
      postal_code: "10001",
      sold_on: day_of("03-10"),
      charged_cents: 200,
      due_cents: 240,
      shortfall_cents: 40,
      shortfall_after_returns_cents: 30,
    }

    expect admin().get("/rates/99/affected-sales").status() == 404
    expect add_account("shop", "checkout").get("{late}/affected-sales").status() == 403
  })
}

test "a sale whose tax is the same at first is listed once a return makes it differ" {
  with_server(() => {
    _ = add_flat_district("FR", 5)
    sell("A", "03-10", [toys(9), toys(11)])

    // The tax is a cent at either rate, but the late one moves it to the first item.
    late = enter("FR", "rates", Rate { percent: 6, period: since("03-05") })
    expect affected_by(late).is_empty()

    return_one("A", "R1", "03-11", item: 1)
    expect affected_by(late).map(sale => (sale.shortfall_cents, sale.shortfall_after_returns_cents))
      == [(0, 1)]

    return_one("A", "R2", "03-11")
    expect affected_by(late).is_empty()
  })
}

test "a sale is listed even if its district wasn't in the tables yet" {
  with_server(() => {
    sell("A", "03-10", [toys(1000)])
    expect shortfalls_for(add_flat_district("CITY", 2)) == ["A 20"]
  })
}

test "once a mistaken rate is deleted, the right one lists the overcharges" {
  with_server(() => {
    right = add_flat_district("FR", 5)
    wrong = enter("FR", "rates", Rate { percent: 50, period: during("03-05", "03-15") })
    sell("A", "03-10", [toys(1000)])
    _ = admin().delete(wrong)
    expect shortfalls_for(right) == ["A -450"]
  })
}

test "a sale that races with a rate is either taxed at it or listed" {
  with_server(() => {
    _ = add_flat_district("FR", 5)
    replies = tasks.map_index(5, i => {
      if i != 2 { return post_order("A-{i}", "03-10", [toys(1000)]) }
      admin().post("/districts/FR/rates", json.encode(Rate { percent: 6, period: since("03-05") }))
    })

    listed = shortfalls_for("/rates/{replies[2].int_at("id")}")
    for i in [0, 1, 3, 4] {
      expect replies[i].int_at("tax_cents") == if listed.has("A-{i} 10") { 50 } else { 60 }
    }
  })
}

// Every period that starts on this day, and ends by the 4th or never.
fn periods_from(first: Int) -> List<Period> {
  List.filled_by(5 - first, length => during(march(first), march(first + length)))
    + [since(march(first))]
}

// Each postal code has a period of its own, apart from one that leaves and rejoins.
fn every_membership() -> List<Membership> {
  var memberships = [during("03-02", "03-02"), since("03-04")].map(period => Membership {
    postal_code: "BACK",
    period,
  })

  for at, period in [2, 3, 4].flat_map(periods_from) {
    memberships.push(Membership { postal_code: "{at}", period })
  }

  memberships
}

fn sell_everywhere(batch: Str, postal_codes: [Text]) -> List<Sale> {
  var sold = List<Sale>()
  for postal_code in postal_codes {
    for day in 1..=5 {
      sold.push(
        json.decode<Sale>(
          post_order("{batch}-{postal_code}-{day}", march(day), [toys(100)], postal_code).body
        )
      )
    }
  }

  sold
}

fn found_by_sql(path: Str) -> List<Text> {
  id = path.trim_prefix("/rates/").to_int() else panic("a rate's path ends in its id")
  with db.Pool = db.new_pool(), db.Db = test_db.of_scene() {
    rate = error.found(db.one<SavedRate>("select * from {access.rates()} where id = {id}"))
    db.all<Text>("select reference from {sales_that_missed(rate)} order by id")
  }
}

fn found_by_table(table: TaxTable, rate: Rate, sold: [Sale]) -> List<Text> {
  sold
    .filter(
      sale => table.contains(sale.postal_code, sale.sold_on)
        and table.rate_on(sale.sold_on) == some(rate)
    )
    .filter(
      sale => not sale.districts.any(
        tax => tax.district == table.district and tax.percent == rate.percent
      )
    )
    .map(sale => sale.reference)
}

test "the SQL finds the sales that a tax table does, however three rates and a boundary overlap" {
  set_time_limit(2m)
  with_server(() => {
    var table = TaxTable { district: "FR", memberships: every_membership() }
    postal_codes = Set.of(table.memberships.map(area => Text(area.postal_code))).keys() + ["OUT"]

    // Another district's areas, rates and charges must make no difference.
    for code in ["FR", "BUS"] { add_district(code) }
    for postal_code in postal_codes {
      _ = enter("BUS", "memberships", Membership { postal_code, period: since("03-01") })
    }

    for first in [1, 5] {
      _ = enter("BUS", "rates", Rate { percent: 3, period: since(march(first)) })
    }

    // One batch is sold before FR has any areas, and one at the percent of one of its rates.
    var sold = sell_everywhere("A", postal_codes)
    for area in table.memberships { _ = enter("FR", "memberships", area) }
    mistake = enter("FR", "rates", Rate { percent: 2, period: since("03-01") })
    sold.append(sell_everywhere("B", postal_codes))
    _ = admin().delete(mistake)

    table.rates = [
      Rate { percent: 2, period: since("03-02") },
      Rate { percent: 3, period: since("03-03") },
      Rate { percent: 4, period: since("03-04") },
    ]
    paths = table.rates.map(rate => enter("FR", "rates", rate))
    for first in periods_from(2) {
      for second in periods_from(3) {
        for third in periods_from(4) {
          for at, period in [first, second, third] {
            expect admin().put("{paths[at]}/period", json.encode(period)).status() == 204
            table.rates[at].period = period
          }

          for at, rate in table.rates {
            expect found_by_sql(paths[at]) == found_by_table(table, rate, sold)
          }
        }
      }
    }
  })
}

// ## A district's list

fn list_of(district: Str) -> Text { "/districts/{district}/affected-sales?{in_march}" }

test "a district's list is for accountants, and refuses dates as the totals owed do" {
  with_server(() => {
    add_district("FR")
    expect add_account("ann", "accountant").get(list_of("FR")).status() == 200
    expect add_account("shop", "checkout").get(list_of("FR")).status() == 403
    expect admin().get(list_of("NOPE")).status() == 404
    scene.expect_bad_dates_refused("/districts/FR/affected-sales")
  })
}

// Each sale's reference, shortfall, and shortfall after returns.
fn shortfalls_in(district: Str) -> List<Text> {
  json.decode<List<AffectedSale>>(admin().get(list_of(district)).json_at("items"))
    .map(sale => "{sale.reference} {sale.shortfall_cents} {sale.shortfall_after_returns_cents}")
}

fn food(price_cents: money.Price) -> Item { Item { category: "food", price_cents, quantity: 1 } }

test "where a late exemption cancels a late rate, the sale is listed only while a return shows it" {
  with_server(() => {
    _ = add_flat_district("FR", 5)
    sell("A", "03-10", [food(1000), toys(1000)])
    _ = enter("FR", "rates", Rate { percent: 10, period: since("03-05") })
    _ = enter("FR", "exemptions", Exemption { category: "food", period: since("03-05") })
    expect shortfalls_in("FR").is_empty()

    return_one("A", "R1", "03-11")
    expect shortfalls_in("FR") == ["A 0 50"]
    return_one("A", "R2", "03-11", item: 1)
    expect shortfalls_in("FR").is_empty()
  })
}

test "sales whose terms have changed, but not their tax, take up no room on a page" {
  with_server(() => {
    _ = add_flat_district("FR", 5)
    _ = enter("FR", "exemptions", Exemption { category: "food", period: since("03-01") })
    for day in 10..=12 {
      sell("exempt-{day}", march(day), [food(1000)])
      sell("rounds-alike-{day}", march(day), [toys(9), toys(11)])
      sell("half-back-{day}", march(day), [toys(10, 2)])
      return_one("half-back-{day}", "R", march(day))  // half a cent at either rate
      sell("free-{day}", march(day), [toys(0)], "20002")
      sell("elsewhere-{day}", march(day), [toys(1000)], "99999")
    }

    sell("A", "03-13", [toys(1000)])
    _ = enter("FR", "rates", Rate { percent: 6, period: since("03-05") })
    _ = enter("FR", "memberships", Membership { postal_code: "20002", period: since("03-01") })

    page = admin().get("{list_of("FR")}&limit=1")
    expect page.text_at("items.0.reference") == "A" and not page.contains(`"next"`)
  })
}

// Prices are a few cents, so that halves are common, and different terms often come to one tax.
fn sell_and_return_some(edit rng: random.Rng, reference: Str) {
  var items = List<Item>()
  for _ in 0..=rng.below(3) {
    category: Text = if rng.below(2) == 0 { "food" } else { "toys" }
    items.push(Item { category, price_cents: 5 * rng.below(5), quantity: 1 + rng.below(4) })
  }

  sell(reference, march(1 + rng.below(4)), items, "1000{1 + rng.below(2)}")
  for at, item in items {
    for unit in 0..rng.below(item.quantity + 1) {
      return_one(reference, "R{at}-{unit}", "03-20", item: at)
    }
  }
}

// Any of these may be missing, and each covers just some of the days. Returns their paths.
fn enter_some(edit rng: random.Rng, district: Str) -> List<Text> {
  periods = [1, 2, 3].flat_map(periods_from)
  percents: [Percent] = [0, 5, 6, 10, 12.5, 100]
  var paths = List<Text>()
  for kind in 0..7 {
    if rng.below(5) == 0 { continue }
    period = periods[rng.below(periods.size)]
    percent = percents[rng.below(percents.size)]
    paths.push(match kind {
      0 => enter(district, "memberships", Membership {
        postal_code: "10001",
        period: since("03-01"),
      })
      1 => enter(district, "memberships", Membership { postal_code: "10002", period })
      2 => enter(district, "rates", Rate { percent, period: since("03-01") })
      3 => enter(district, "rates", Rate {
        percent,
        period: during("03-02", march(2 + rng.below(2))),
      })
      4 => enter(district, "exemptions", Exemption { category: "food", period })
      5 => enter(district, "holidays", Holiday { max_price_cents: 5 * rng.below(4), period })
      else => enter(district, "holidays", Holiday { category: "toys", period })
    })
  }

  paths
}

data Shortfall is Row { reference: Reference, cents: Int? }

fn shortfalls_by_sql(
  find: fn(shortfalls.IndexPlan) -> sql.Rows<ComparedSale>,
) -> List<(Reference, Int?)> {
  found = db.snapshot(tx => {
    compared = find(shortfalls.plan_by_index(edit tx))
    tx.all<Shortfall>("""
      select reference, shortfall_after_returns_cents as cents
      from {compared} compared join {access.sales()} using (id) order by id
      """)
  })

  found.map(sale => (sale.reference, sale.cents))
}

fn expect_sql_agrees_with_compare(district: DistrictCode) {
  with db.Pool = db.new_pool(), db.Db = test_db.of_scene() {
    dates = Dates { from: day_of("03-01"), through: day_of("03-04") }
    every_sale = db.page<SaleRow>(access.sales(), "id", db.PageRequest { limit: 100 })
    compared = db.snapshot(tx => comparison.compare_page(edit tx, district, every_sale))
    expect shortfalls_by_sql(plan => shortfalls.sales_that_differ(plan, district, dates))
        .map(((reference, _)) => reference)
      == compared.items.map(sale => sale.reference)

    // The returns are all on the 20th.
    for day in ["03-19", "03-20"] {
      short = shortfalls_by_sql(plan => {
        shortfalls.compared_sales(plan, district, dates, day_of(day))
          .where("shortfall_after_returns_cents <> 0")
      })

      expect short
        == compared.items
          .map(
            sale => (
              sale.reference,
              some(
                if day == "03-20" {
                  sale.shortfall_after_returns_cents
                } else {
                  sale.shortfall_cents
                }
              ),
            )
          )
          .filter(((_, cents)) => cents != some(0))
    }
  }
}

test "the SQL finds just the sales that the proved comparison lists, to the half cent" {
  set_time_limit(2m)
  var rng = random.new(each(0..4))
  with_server(() => {
    // Another district's entries and charges must make no difference.
    for code in ["FR", "BUS"] { add_district(code) }
    _ = enter_some(edit rng, "BUS")

    for round in 0..10 {
      paths = enter_some(edit rng, "FR")
      for at in 0..6 { sell_and_return_some(edit rng, "{round}-{at}") }
      expect_sql_agrees_with_compare("FR")

      // With one entry gone, the latest sales still have most of their terms.
      _ = admin().delete(paths[rng.below(paths.size)])
      expect_sql_agrees_with_compare("FR")
      for path in paths { _ = admin().delete(path) }
    }
  })
}
