import json
import keys
import tasks
import server/scenarios
import server/test_db
import ./assessment { Item }
import ./codes
import ./sales { Sale }
import ./samples { all_year, day_of, during, food, in_march, march, periods_from, since, toys }
import ./scene {
  add_account, add_district, add_flat_district, admin, affected, amounts_in, enter, items_of,
  pages_of, post_order, return_one, sell, with_server,
}
import ./tax_table { Exemption, Holiday, Membership, Rate, TaxTable }

with scenarios
with Keys, keys.KeyChecks = scene.secrets()

// ## A rate's list

fn affected_by(rate: Str) -> List<AffectedSale> {
  json.decode<List<AffectedSale>>(admin().get("{rate}/affected-sales").json_at("items"))
}

fn shortfalls_for(rate: Str) -> List<Text> {
  affected_by(rate).map(sale => "{sale.reference} {sale.shortfall_cents}")
}

test "a late rate lists just the sales whose tax it would have changed" {
  with_server(() => {
    first = add_flat_district("FR", 5)
    _ = enter("FR", "rates", Rate { percent: 8, period: since("03-20") })
    _ = enter("FR", "exemptions", Exemption { category: "food", period: since("03-01") })
    for day in [9, 10, 19, 20] { sell("A-{day}", march(day), [toys(1000, 4)]) }
    sell("elsewhere", "03-12", [toys(1000)], "99999")
    sell("exempt", "03-12", [food(1000)])
    return_one("A-10", "R", "03-11")

    late = enter("FR", "rates", Rate { percent: 6, period: since("03-10") })
    sell("afterward", "03-12", [toys(1000)])
    expect shortfalls_for(late) == ["A-10 40", "A-19 40"] and shortfalls_for(first).is_empty()
    expect affected_by(late)[0] == AffectedSale {
      reference: "A-10",
      postal_code: "10001",
      sold_on: day_of("03-10"),
      charged_cents: 200,
      due_cents: 240,
      shortfall_cents: 40,
      shortfall_after_returns_cents: 30,
    }

    expect admin().get("/rates/99/affected-sales").status() == 404
    expect add_account("shop", "checkout").get("{late}/affected-sales").status() == 403
  })
}

test "a sale whose tax is the same at first is listed once a return makes it differ" {
  with_server(() => {
    _ = add_flat_district("FR", 5)
    sell("A", "03-10", [toys(9), toys(11)])

    // The tax is a cent at either rate, but the late one moves it to the first item.
    late = enter("FR", "rates", Rate { percent: 6, period: since("03-05") })
    expect affected_by(late).is_empty()

    return_one("A", "R1", "03-11", item: 1)
    expect affected_by(late).map(sale => (sale.shortfall_cents, sale.shortfall_after_returns_cents))
      == [(0, 1)]

    return_one("A", "R2", "03-11")
    expect affected_by(late).is_empty()
  })
}

test "a sale is listed even if its district wasn't in the tables yet" {
  with_server(() => {
    sell("A", "03-10", [toys(1000)])
    expect shortfalls_for(add_flat_district("CITY", 2)) == ["A 20"]
  })
}

test "once a mistaken rate is deleted, the right one lists the overcharges" {
  with_server(() => {
    right = add_flat_district("FR", 5)
    wrong = enter("FR", "rates", Rate { percent: 50, period: during("03-05", "03-15") })
    sell("A", "03-10", [toys(1000)])
    _ = admin().delete(wrong)
    expect shortfalls_for(right) == ["A -450"]
  })
}

test "a sale that races with a rate is either taxed at it or listed" {
  with_server(() => {
    _ = add_flat_district("FR", 5)
    replies = tasks.map_index(5, i => {
      if i != 2 { return post_order("A-{i}", "03-10", [toys(1000)]) }
      admin().post("/districts/FR/rates", json.encode(Rate { percent: 6, period: since("03-05") }))
    })

    listed = shortfalls_for("/rates/{replies[2].int_at("id")}")
    for i in [0, 1, 3, 4] {
      expect replies[i].int_at("tax_cents") == if listed.has("A-{i} 10") { 50 } else { 60 }
    }
  })
}

// Each postal code has a period of its own, apart from one that leaves and rejoins.
fn every_membership() -> List<Membership> {
  var memberships = [during("03-02", "03-02"), since("03-04")].map(period => Membership {
    postal_code: "BACK",
    period,
  })

  for at, period in [2, 3, 4].flat_map(periods_from) {
    memberships.push(Membership { postal_code: "{at}", period })
  }

  memberships
}

fn sell_everywhere(batch: Str, postal_codes: [Text]) -> List<Sale> {
  var sold = List<Sale>()
  for postal_code in postal_codes {
    for day in 1..=5 {
      sold.push(
        json.decode<Sale>(
          post_order("{batch}-{postal_code}-{day}", march(day), [toys(100)], postal_code).body
        )
      )
    }
  }

  sold
}

fn found_by_sql(path: Str) -> List<Text> {
  id = path.trim_prefix("/rates/").to_int() else panic("a rate's path ends in its id")
  with db.Pool = db.new_pool(), db.Db = test_db.of_scene() {
    rate = error.found(db.one<SavedRate>("select * from {access.rates()} where id = {id}"))
    db.all<Text>("select reference from {sales_that_missed(rate)} order by id")
  }
}

fn found_by_table(table: TaxTable, rate: Rate, sold: [Sale]) -> List<Text> {
  sold
    .filter(
      sale => table.contains(sale.postal_code, sale.sold_on)
        and table.rate_on(sale.sold_on) == some(rate)
    )
    .filter(
      sale => not sale.districts.any(
        tax => tax.district == table.district and tax.percent == rate.percent
      )
    )
    .map(sale => sale.reference)
}

test "the SQL finds the sales that a tax table does, however three rates and a boundary overlap" {
  set_time_limit(2m)
  with_server(() => {
    var table = TaxTable { district: "FR", memberships: every_membership() }
    postal_codes = Set.of(table.memberships.map(area => Text(area.postal_code))).keys() + ["OUT"]

    // Another district's areas, rates and charges must make no difference.
    for code in ["FR", "BUS"] { add_district(code) }
    for postal_code in postal_codes {
      _ = enter("BUS", "memberships", Membership { postal_code, period: since("03-01") })
    }

    for first in [1, 5] {
      _ = enter("BUS", "rates", Rate { percent: 3, period: since(march(first)) })
    }

    // One batch is sold before FR has any areas, and one at the percent of one of its rates.
    var sold = sell_everywhere("A", postal_codes)
    for area in table.memberships { _ = enter("FR", "memberships", area) }
    mistake = enter("FR", "rates", Rate { percent: 2, period: since("03-01") })
    sold.append(sell_everywhere("B", postal_codes))
    _ = admin().delete(mistake)

    table.rates = [
      Rate { percent: 2, period: since("03-02") },
      Rate { percent: 3, period: since("03-03") },
      Rate { percent: 4, period: since("03-04") },
    ]
    paths = table.rates.map(rate => enter("FR", "rates", rate))
    for first in periods_from(2) {
      for second in periods_from(3) {
        for third in periods_from(4) {
          for at, period in [first, second, third] {
            expect admin().put("{paths[at]}/period", json.encode(period)).status() == 204
            table.rates[at].period = period
          }

          for at, rate in table.rates {
            expect found_by_sql(paths[at]) == found_by_table(table, rate, sold)
          }
        }
      }
    }
  })
}

// ## A district's list

fn list_of(district: Str) -> Text { "/districts/{district}/affected-sales?{in_march}" }

test "a district's list is for accountants, and refuses dates as the totals owed do" {
  with_server(() => {
    add_district("FR")
    expect add_account("ann", "accountant").get(list_of("FR")).status() == 200
    expect add_account("shop", "checkout").get(list_of("FR")).status() == 403
    expect admin().get(list_of("NOPE")).status() == 404
    scene.expect_bad_dates_refused("/districts/FR/affected-sales")
  })
}

test "where a late exemption cancels a late rate, the sale is listed only while a return shows it" {
  with_server(() => {
    _ = add_flat_district("FR", 5)
    sell("A", "03-10", [food(1000), toys(1000)])
    _ = enter("FR", "rates", Rate { percent: 10, period: since("03-05") })
    _ = enter("FR", "exemptions", Exemption { category: "food", period: since("03-05") })
    expect affected("FR", in_march).is_empty()

    return_one("A", "R1", "03-11")
    expect affected("FR", in_march) == ["A: 100, 100, 0, 50"]
    return_one("A", "R2", "03-11", item: 1)
    expect affected("FR", in_march).is_empty()
  })
}

test "sales whose terms have changed, but not their tax, take up no room on a page" {
  with_server(() => {
    _ = add_flat_district("FR", 5)
    _ = enter("FR", "exemptions", Exemption { category: "food", period: since("03-01") })
    for day in 10..=12 {
      sell("exempt-{day}", march(day), [food(1000)])
      sell("rounds-alike-{day}", march(day), [toys(9), toys(11)])
      sell("half-back-{day}", march(day), [toys(10, 2)])
      return_one("half-back-{day}", "R", march(day))  // half a cent at either rate
      sell("free-{day}", march(day), [toys(0)], "20002")
      sell("elsewhere-{day}", march(day), [toys(1000)], "99999")
    }

    sell("A", "03-13", [toys(1000)])
    _ = enter("FR", "rates", Rate { percent: 6, period: since("03-05") })
    _ = enter("FR", "memberships", Membership { postal_code: "20002", period: since("03-01") })

    page = admin().get("{list_of("FR")}&limit=1")
    expect page.text_at("items.0.reference") == "A" and not page.contains(`"next"`)
  })
}

test "an exempt sale leaves a rate's page empty, but not the district's" {
  with_server(() => {
    _ = add_flat_district("ST", 5, "01-01")
    _ = enter("ST", "exemptions", Exemption { category: "food", period: since("01-01") })
    sell("D", "03-01", [food(1000)])
    sell("E", "03-02", [toys(1000)])
    late = enter("ST", "rates", Rate { percent: 6, period: since("03-01") })

    expect affected("ST", in_march) == ["E: 50, 60, 10, 10"]
    listed = items_of(list_of("ST"), limit: 100)
    expect pages_of("{late}/affected-sales", limit: 1) == [[], listed]
    expect pages_of(list_of("ST"), limit: 1) == [listed]
  })
}

test "a district's pages have each affected sale once, in order, however far apart they are" {
  days: [Str] = [
    "9999-12-31", "03-04", "03-01", "0001-01-01", "03-02", "03-02", "03-02", "03-03", "03-08",
    "2027-03-09", "12-31", "0001-01-01", "9999-12-30", "03-07",
  ]

  with_server(() => {
    add_district("ST")
    _ = enter("ST", "rates", Rate { percent: 5, period: since("0001-01-01") })
    for at, day in days {
      sell("S{at}", day, [toys(1000)])
      sell("elsewhere-{at}", day, [toys(1000)], "99999")
    }

    _ = enter("ST", "memberships", Membership { postal_code: "10001", period: since("0001-01-01") })
    expected =
      List.filled_by(days.size, at => at).sorted_by(at => day_of(days[at])).map(at => "S{at}")
    for limit in [1, 2, 3, 7, 14, 100] {
      pages = pages_of("/districts/ST/affected-sales?from=0001-01-01&through=9999-12-31", limit)
      expect pages.map(page => page.map(sale => json.parse(sale).at("reference").text()))
        == expected.chunks(limit).map(page => copy page)
    }

    expect admin()
        .get("/districts/ST/affected-sales?from=2020-01-01&through=2020-01-01&after=x")
        .status()
      == 400
  })
}

test "of many years' holidays, each spares just the sales of its own days" {
  with_server(() => {
    since_2016 = since("2016-01-01")
    add_district("ST")
    _ = enter("ST", "rates", Rate { percent: 5, period: since_2016 })
    _ = enter("ST", "memberships", Membership { postal_code: "10001", period: since_2016 })
    for (reference, day) in [("A", "08-06"), ("B", "08-07"), ("C", "08-09"), ("D", "08-10")] {
      sell(reference, day, [Item { category: "coats", price_cents: 10_000, quantity: 1 }])
    }

    for year in 2016..=2026 {
      period = during("{year}-08-07", "{year}-08-09")
      _ = enter("ST", "holidays", Holiday { category: "coats", max_price_cents: 10_000, period })
    }

    spared = ["A", "B", "C", "D"].map(reference => "{reference}: 500, 0, -500, -500")
    expect affected("ST", "from=2026-08-06&through=2026-08-07") == [spared[1]]
    expect affected("ST", "from=2026-08-09&through=2026-08-10") == [spared[2]]

    _ = enter("ST", "holidays", Holiday { period: since("2020-01-01") })
    expect affected("ST") == spared
  })
}

test "where holidays overlap, the highest limit counts, and no limit is higher than any" {
  limits: [money.Price?] = each([1000, 3000, 2000], [3000, none, 1000], [none, 1000, 2000])
  category: codes.Category? = each(some("toys"), none)
  with_server(() => {
    new_year = since("01-01")
    add_district("ST")
    _ = enter("ST", "rates", Rate { percent: 5, period: new_year })
    _ = enter("ST", "memberships", Membership { postal_code: "10001", period: new_year })
    for price in [3000, 3001, 10_000_000_000] { sell("P{price}", "03-10", [toys(price)]) }

    for max_price_cents in limits {
      _ = enter("ST", "holidays", Holiday { category, max_price_cents, period: new_year })
    }

    expect affected("ST").size == if limits.has(none) { 3 } else { 1 }
  })
}

// ## An accountant's year of late changes, beside the reports

fn no_district(dates: Str = all_year) -> List<Text> {
  amounts_in("/reports/no-district?{dates}", "postal_code", ["sales", "sold_cents"])
}

fn owed() -> List<Text> {
  amounts_in("/reports/owed?{all_year}", "district", [
    "collected_cents", "refunded_cents", "owed_cents",
  ])
}

test "each late change shows on the districts' lists, and none alters what was recorded" {
  with_server(() => {
    new_year = since("01-01")
    for code in ["OLD", "NEW"] { add_district(code) }
    old_rate = enter("OLD", "rates", Rate { percent: 5, period: new_year })
    old_area = enter("OLD", "memberships", Membership { postal_code: "10001", period: new_year })
    _ = enter("NEW", "rates", Rate { percent: 8, period: new_year })
    sell("A", "03-10", [toys(5000, 2)])
    return_one("A", "R", "04-02")
    sell("B", "02-10", [food(2000), toys(1000)])
    expect affected("OLD").is_empty() and affected("NEW").is_empty()
    totals: List<Text> = ["NEW: 0, 0, 0", "OLD: 650, 250, 400"]
    expect owed() == totals

    // The postal code moves.
    ended = during("01-01", "02-28")
    expect admin().put("{old_area}/period", json.encode(ended)).status() == 204
    _ = enter("NEW", "memberships", Membership { postal_code: "10001", period: since("03-01") })

    (overcharged, short) = ("A: 500, 0, -500, -250", "A: 0, 800, 800, 400")
    expect affected("OLD") == [overcharged] and affected("NEW") == [short]
    expect affected("OLD", "from=2026-03-10&through=2026-03-10") == [overcharged]

    // An exemption comes and goes.
    exemption = enter("OLD", "exemptions", Exemption { category: "food", period: since("02-01") })

    expect affected("OLD") == ["B: 150, 50, -100, -100", overcharged]
    expect affected("OLD", "from=2026-02-11&through=2026-12-31") == [overcharged]
    expect admin().delete(exemption).status() == 204
    expect affected("OLD") == [overcharged]

    // A holiday is added, and the rate is deleted.
    one_day = during("02-10", "02-10")
    _ = enter("OLD", "holidays", Holiday { max_price_cents: 1000, period: one_day })
    expect affected("OLD") == ["B: 150, 100, -50, -50", overcharged]
    expect admin().delete(old_rate).status() == 204
    expect affected("OLD") == ["B: 150, 0, -150, -150", overcharged]
    expect owed() == totals

    // Three sales have no district, and one has a district that charges nothing.
    sell("C", "03-10", [toys(1999, 3)], "100011234")
    sell("D", "03-31", [toys(1000)], "100011234")
    sell("E", "03-15", [toys(500)], "7870")
    return_one("E", "R", "03-15")
    sell("F", "02-20", [toys(700)])
    untaxed: List<Text> = ["100011234: 2, 6997", "7870: 1, 500"]
    expect no_district() == untaxed
    expect no_district("from=2026-01-01&through=2026-03-30")
      == ["100011234: 1, 5997", "7870: 1, 500"]

    // The mistyped postal code is given a district.
    _ = enter("NEW", "memberships", Membership { postal_code: "100011234", period: new_year })
    expect affected("NEW") == [short, "C: 0, 480, 480, 480", "D: 0, 80, 80, 80"]
    expect no_district() == untaxed
  })
}
