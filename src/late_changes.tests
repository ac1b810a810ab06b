// An accountant's year of late changes, through both lists of sales and the totals owed.
import json
import keys
import server/scenarios
import ./assessment { Item }
import ./codes
import ./money
import ./samples { during, since, toys }
import ./scene { add_district, admin, enter, return_one, sell, with_server }
import ./tax_table { Exemption, Holiday, Membership, Rate }

with scenarios
with Keys, keys.KeyChecks = scene.secrets()

const all_year: Str = "from=2026-01-01&through=2026-12-31"

// Each row of a list is its name, and then these amounts.
fn rows(path: Str, name: Str, amounts: [Str]) -> List<Text> {
  page = json.parse(admin().get(path).body)
  expect page.at("next").opt_text() is none
  page.at("items").items().map(row => {
    "{row.at(name).text()}: {amounts.map(amount => "{row.at(amount).int()}").join(", ")}"
  })
}

fn affected(district: Str, dates: Str = all_year) -> List<Text> {
  rows("/districts/{district}/affected-sales?{dates}", "reference", [
    "charged_cents", "due_cents", "shortfall_cents", "shortfall_after_returns_cents",
  ])
}

fn no_district(dates: Str = all_year) -> List<Text> {
  rows("/reports/no-district?{dates}", "postal_code", ["sales", "sold_cents"])
}

fn owed() -> List<Text> {
  rows("/reports/owed?{all_year}", "district", ["collected_cents", "refunded_cents", "owed_cents"])
}

test "each late change shows on the districts' lists, and none alters what was recorded" {
  with_server(() => {
    new_year = since("01-01")
    for code in ["OLD", "NEW"] { add_district(code) }
    old_rate = enter("OLD", "rates", Rate { percent: 5, period: new_year })
    old_area = enter("OLD", "memberships", Membership { postal_code: "10001", period: new_year })
    _ = enter("NEW", "rates", Rate { percent: 8, period: new_year })
    sell("A", "03-10", [toys(5000, 2)])
    return_one("A", "R", "04-02")
    sell("B", "02-10", [Item { category: "food", price_cents: 2000, quantity: 1 }, toys(1000)])
    expect affected("OLD").is_empty() and affected("NEW").is_empty()
    totals: List<Text> = ["NEW: 0, 0, 0", "OLD: 650, 250, 400"]
    expect owed() == totals

    // The postal code moves.
    ended = during("01-01", "02-28")
    expect admin().put("{old_area}/period", json.encode(ended)).status() == 204
    _ = enter("NEW", "memberships", Membership { postal_code: "10001", period: since("03-01") })

    (overcharged, short) = ("A: 500, 0, -500, -250", "A: 0, 800, 800, 400")
    expect affected("OLD") == [overcharged] and affected("NEW") == [short]
    expect affected("OLD", "from=2026-03-10&through=2026-03-10") == [overcharged]

    // An exemption comes and goes.
    exemption = enter("OLD", "exemptions", Exemption { category: "food", period: since("02-01") })

    expect affected("OLD") == ["B: 150, 50, -100, -100", overcharged]
    expect affected("OLD", "from=2026-02-11&through=2026-12-31") == [overcharged]
    expect admin().delete(exemption).status() == 204
    expect affected("OLD") == [overcharged]

    // A holiday is added, and the rate is deleted.
    one_day = during("02-10", "02-10")
    _ = enter("OLD", "holidays", Holiday { max_price_cents: 1000, period: one_day })
    expect affected("OLD") == ["B: 150, 100, -50, -50", overcharged]
    expect admin().delete(old_rate).status() == 204
    expect affected("OLD") == ["B: 150, 0, -150, -150", overcharged]
    expect owed() == totals

    // Three sales have no district, and one has a district that charges nothing.
    sell("C", "03-10", [toys(1999, 3)], "100011234")
    sell("D", "03-31", [toys(1000)], "100011234")
    sell("E", "03-15", [toys(500)], "7870")
    return_one("E", "R", "03-15")
    sell("F", "02-20", [toys(700)])
    untaxed: List<Text> = ["100011234: 2, 6997", "7870: 1, 500"]
    expect no_district() == untaxed
    expect no_district("from=2026-01-01&through=2026-03-30")
      == ["100011234: 1, 5997", "7870: 1, 500"]

    // The mistyped postal code is given a district.
    _ = enter("NEW", "memberships", Membership { postal_code: "100011234", period: new_year })
    expect affected("NEW") == [short, "C: 0, 480, 480, 480", "D: 0, 80, 80, 80"]
    expect no_district() == untaxed
  })
}

test "of many years' holidays, each spares just the sales of its own days" {
  with_server(() => {
    since_2016 = since("2016-01-01")
    add_district("ST")
    _ = enter("ST", "rates", Rate { percent: 5, period: since_2016 })
    _ = enter("ST", "memberships", Membership { postal_code: "10001", period: since_2016 })
    for (reference, day) in [("A", "08-06"), ("B", "08-07"), ("C", "08-09"), ("D", "08-10")] {
      sell(reference, day, [Item { category: "coats", price_cents: 10_000, quantity: 1 }])
    }

    for year in 2016..=2026 {
      period = during("{year}-08-07", "{year}-08-09")
      _ = enter("ST", "holidays", Holiday { category: "coats", max_price_cents: 10_000, period })
    }

    spared = ["A", "B", "C", "D"].map(reference => "{reference}: 500, 0, -500, -500")
    expect affected("ST", "from=2026-08-06&through=2026-08-07") == [spared[1]]
    expect affected("ST", "from=2026-08-09&through=2026-08-10") == [spared[2]]

    _ = enter("ST", "holidays", Holiday { period: since("2020-01-01") })
    expect affected("ST") == spared
  })
}

test "where holidays overlap, the highest limit counts, and no limit is higher than any" {
  limits: [money.Price?] = each([1000, 3000, 2000], [3000, none, 1000], [none, 1000, 2000])
  category: codes.Category? = each(some("toys"), none)
  with_server(() => {
    new_year = since("01-01")
    add_district("ST")
    _ = enter("ST", "rates", Rate { percent: 5, period: new_year })
    _ = enter("ST", "memberships", Membership { postal_code: "10001", period: new_year })
    for price in [3000, 3001, 10_000_000_000] { sell("P{price}", "03-10", [toys(price)]) }

    for max_price_cents in limits {
      _ = enter("ST", "holidays", Holiday { category, max_price_cents, period: new_year })
    }

    expect affected("ST").size == if limits.has(none) { 3 } else { 1 }
  })
}
