// Compares the SQL with the proved `compare`, on generated tables, sales and returns.
import keys
import random
import server/scenarios
import server/test_db
import ./assessment { Item }
import ./codes { Reference }
import ./comparison
import ./sales { SaleRow }
import ./samples { day_of, during, march, periods_from, since }
import ./scene { add_district, admin, enter, return_one, sell, with_server }
import ./tax_table { Exemption, Holiday, Membership, Rate }

with scenarios
with Keys, keys.KeyChecks = scene.secrets()

// Prices are a few cents, so that halves are common, and different terms often come to one tax.
fn sell_and_return_some(edit rng: random.Rng, reference: Str) {
  var items = List<Item>()
  for _ in 0..=rng.below(3) {
    category: Text = if rng.below(2) == 0 { "food" } else { "toys" }
    items.push(Item { category, price_cents: 5 * rng.below(5), quantity: 1 + rng.below(4) })
  }

  sell(reference, march(1 + rng.below(4)), items, "1000{1 + rng.below(2)}")
  for at, item in items {
    for unit in 0..rng.below(item.quantity + 1) {
      return_one(reference, "R{at}-{unit}", "03-20", item: at)
    }
  }
}

// Any of these may be missing, and each covers just some of the days. Returns their paths.
fn enter_some(edit rng: random.Rng, district: Str) -> List<Text> {
  periods = [1, 2, 3].flat_map(periods_from)
  percents: [Percent] = [0, 5, 6, 10, 12.5, 100]
  var paths = List<Text>()
  for kind in 0..7 {
    if rng.below(5) == 0 { continue }
    period = periods[rng.below(periods.size)]
    percent = percents[rng.below(percents.size)]
    paths.push(match kind {
      0 => enter(district, "memberships", Membership {
        postal_code: "10001",
        period: since("03-01"),
      })
      1 => enter(district, "memberships", Membership { postal_code: "10002", period })
      2 => enter(district, "rates", Rate { percent, period: since("03-01") })
      3 => enter(district, "rates", Rate {
        percent,
        period: during("03-02", march(2 + rng.below(2))),
      })
      4 => enter(district, "exemptions", Exemption { category: "food", period })
      5 => enter(district, "holidays", Holiday { max_price_cents: 5 * rng.below(4), period })
      else => enter(district, "holidays", Holiday { category: "toys", period })
    })
  }

  paths
}

data Shortfall is Row { reference: Reference, cents: Int? }

fn shortfalls_by_sql(find: fn(IndexPlan) -> sql.Rows<ComparedSale>) -> List<(Reference, Int?)> {
  found = db.snapshot(tx => {
    compared = find(plan_by_index(edit tx))
    tx.all<Shortfall>("""
      select reference, shortfall_after_returns_cents as cents
      from {compared} compared join {access.sales()} using (id) order by id
      """)
  })

  found.map(sale => (sale.reference, sale.cents))
}

fn expect_sql_agrees_with_compare(district: DistrictCode) {
  with db.Pool = db.new_pool(), db.Db = test_db.of_scene() {
    dates = Dates { from: day_of("03-01"), through: day_of("03-04") }
    every_sale = db.page<SaleRow>(access.sales(), "id", db.PageRequest { limit: 100 })
    compared = db.snapshot(tx => comparison.compare_page(edit tx, district, every_sale))
    expect shortfalls_by_sql(plan => sales_that_differ(plan, district, dates))
        .map(((reference, _)) => reference)
      == compared.items.map(sale => sale.reference)

    // The returns are all on the 20th.
    for day in ["03-19", "03-20"] {
      short = shortfalls_by_sql(plan => {
        compared_sales(plan, district, dates, day_of(day))
          .where("shortfall_after_returns_cents <> 0")
      })

      expected = compared.items.map(sale => {
        cents = if day == "03-20" {
          sale.shortfall_after_returns_cents
        } else {
          sale.shortfall_cents
        }

        (sale.reference, some(cents))
      })

      expect short == expected.filter(((_, cents)) => cents != some(0))
    }
  }
}

test "the SQL finds just the sales that the proved comparison lists, to the half cent" {
  set_time_limit(2m)
  var rng = random.new(each(0..4))
  with_server(() => {
    // Another district's entries and charges must make no difference.
    for code in ["FR", "BUS"] { add_district(code) }
    _ = enter_some(edit rng, "BUS")

    for round in 0..10 {
      paths = enter_some(edit rng, "FR")
      for at in 0..6 { sell_and_return_some(edit rng, "{round}-{at}") }
      expect_sql_agrees_with_compare("FR")

      // With one entry gone, the latest sales still have most of their terms.
      _ = admin().delete(paths[rng.below(paths.size)])
      expect_sql_agrees_with_compare("FR")
      for path in paths { _ = admin().delete(path) }
    }
  })
}
