// What a filing takes, and the amounts that it comes to.
import keys
import server/scenarios
import server/test_db
import ./assessment { Item }
import ./filing_scene {
  add_state_and_city, expect_filed, expect_refused, figures_of, filings_of, lines_of, owed_to_state,
  post_filing, preview,
}
import ./samples { during, food, in_march, period_query, since, toys }
import ./scene {
  add_district, add_flat_district, admin, affected, enter, post_order, return_one, sell,
  with_server,
}
import ./tax_table { Exemption, Holiday, Membership, Rate }

with scenarios
with Keys, keys.KeyChecks = scene.secrets()

const toys_food_and_coat: List<Item> = [
  toys(5000, 2),
  food(2000),
  Item { category: "coats", price_cents: 8000, quantity: 1 },
]

test "half a year is filed, and what comes late is carried into the next month" {
  with_server(() => {
    add_state_and_city()
    sell("Z", "02-20", [toys(4000)])
    return_one("Z", "Z1", "03-05")
    sell("A", "03-10", toys_food_and_coat)
    return_one("A", "A1", "03-20", item: 1)
    return_one("A", "A2", "04-02")
    sell("B", "03-31", [toys(1999, 3)])

    march_figures: List<Text> = [
      "sales 2, 25997, 2000, 8000, 15997, 800",
      "returns 2, 6000, 2000, 0, 4000, 200",
      "payable 600",
    ]
    previewed = preview("03-01", "03-31")
    expect figures_of(previewed) == march_figures and filings_of("ST") == "[]"
    expect previewed.body.starts_with(`{"district":"ST","from":"2026-03-01","through":"2026-03-31"`)

    march = post_filing("03-01", "03-31")
    expect march.body == `{"id":1,"withdrawn":false,` + previewed.body[1..]
    march_lines: List<Text> = [
      "sale A A 03-10 500",
      "sale B B 03-31 300",
      "return Z Z1 03-05 -200",
      "return A A1 03-20 0",
    ]
    expect march.status() == 201 and lines_of(march) == march_lines

    // A sale and a return come too late for March.
    sell("C", "03-15", [toys(1000)])
    return_one("B", "B1", "03-31")
    sell("D", "04-10", [toys(3000)])
    expect owed_to_state("03-01", "03-31") == 550
    expect post_filing("03-01", "03-31").body == march.body
    expect preview("03-01", "03-31").body == previewed.body

    april = post_filing("04-01", "04-30")
    april_lines: List<Text> = [
      "sale C C 03-15 50",
      "sale D D 04-10 150",
      "return B B1 03-31 -100",
      "return A A2 04-02 -250",
    ]
    expect lines_of(april) == april_lines
    expect figures_of(april) == [
      "sales 1, 3000, 0, 0, 3000, 150",
      "returns 1, 5000, 0, 0, 5000, 250",
      "late_sales 1, 1000, 0, 0, 1000, 50",
      "late_returns 1, 1999, 0, 0, 1999, 100",
      "payable -150",
    ]

    // A rate comes late. May doesn't count a return that's dated in June.
    _ = enter("ST", "rates", Rate { percent: 7, period: since("03-01") })
    return_one("B", "B2", "06-03")
    may = post_filing("05-01", "05-31")
    may_lines: List<Text> = [
      "adjustment A A 03-10 100",
      "adjustment C C 03-15 20",
      "adjustment B B 03-31 80",
      "adjustment D D 04-10 60",
    ]
    expect figures_of(may) == ["adjustment 260", "payable 260"] and lines_of(may) == may_lines

    june = post_filing("06-01", "06-30")
    june_lines: List<Text> = ["return B B2 06-03 -100", "adjustment B B 03-31 -40"]
    expect figures_of(june)
      == ["returns 1, 1999, 0, 0, 1999, 100", "adjustment -40", "payable -140"]
    expect lines_of(june) == june_lines

    // D turns out to have been overcharged, and E to have been in the state.
    _ = enter("ST", "rates", Rate { percent: 4, period: during("04-01", "04-30") })
    sell("E", "07-04", [toys(2000)], "10002")
    _ = enter("ST", "memberships", Membership { postal_code: "10002", period: since("07-01") })
    july = post_filing("07-01", "07-31")
    july_lines: List<Text> = ["adjustment D D 04-10 -60", "adjustment E E 07-04 140"]
    expect figures_of(july) == ["adjustment 80", "payable 80"] and lines_of(july) == july_lines

    august = post_filing("08-01", "08-31")
    expect figures_of(august) == ["payable 0"] and lines_of(august).is_empty()

    filed = [march, april, may, june, july, august]
    expect filings_of("ST") == "[{filed.map(filing => filing.body).join(",")}]"
    expect filed.map(lines_of) == [march_lines, april_lines, may_lines, june_lines, july_lines, []]
    expect owed_to_state("03-01", "08-31") == 350

    expect figures_of(post_filing("01-01", "03-31", "CITY"))
      == ["sales 4, 30997, 0, 0, 30997, 310", "returns 3, 7999, 0, 0, 7999, 80", "payable 230"]
  })
}

test "a shortfall is paid once, only within reach, and is taken back if its entry goes" {
  with_server(() => {
    add_state_and_city()
    for day in ["02-28", "03-01", "03-31", "04-01"] { sell("S{day}", day, [toys(1000)], "10002") }
    area = enter("ST", "memberships", Membership { postal_code: "10002", period: since("01-01") })
    expect figures_of(post_filing("03-01", "03-31")) == ["adjustment 100", "payable 100"]
    expect lines_of(post_filing("04-01", "04-01")) == ["adjustment S04-01 S04-01 04-01 50"]
    expect lines_of(post_filing("04-02", "04-02")).is_empty()

    expect admin().delete(area).status() == 204
    expect figures_of(post_filing("04-03", "04-03")) == ["adjustment -150", "payable -150"]
    expect lines_of(post_filing("04-04", "04-04")).is_empty()
  })
}

test "a town lists and adjusts the sales of postal codes that it has lost, gained, or had for a time" {
  with_server(() => {
    add_district("TOWN")
    _ = enter("TOWN", "rates", Rate { percent: 1, period: since("01-01") })
    first =
      enter("TOWN", "memberships", Membership { postal_code: "20001", period: since("01-01") })
    sell("E", "03-10", [toys(10_000)], "20001")
    sell("F", "03-11", [toys(20_000)], "20002")
    expect post_filing("03-01", "03-31", "TOWN").int_at("payable_cents") == 100

    expect admin().delete(first).status() == 204
    second =
      enter("TOWN", "memberships", Membership { postal_code: "20002", period: since("01-01") })
    expect affected("TOWN", in_march) == ["E: 100, 0, -100, -100", "F: 0, 200, 200, 200"]
    expect figures_of(post_filing("04-01", "04-30", "TOWN")) == ["adjustment 200", "payable 200"]

    // Now nothing but its adjustment ties F to the town.
    expect admin().delete(second).status() == 204
    expect affected("TOWN", in_march) == ["E: 100, 0, -100, -100"]
    may = post_filing("05-01", "05-31", "TOWN")
    expect figures_of(may) == ["adjustment -200", "payable -200"]
    expect lines_of(may) == ["adjustment F F 03-11 -200"]
  })
}

test "an adjustment that's taken back keeps its place among the others, by its sale's date" {
  with_server(() => {
    add_state_and_city()
    for (day, postal_code) in [("03-03", "10003"), ("03-02", "10002"), ("03-01", "10003")] {
      sell("S{day}", day, [toys(1000)], postal_code)
    }

    mistake =
      enter("ST", "memberships", Membership { postal_code: "10002", period: since("01-01") })
    _ = post_filing("03-01", "03-31")
    expect admin().delete(mistake).status() == 204
    _ = enter("ST", "memberships", Membership { postal_code: "10003", period: since("01-01") })
    expect lines_of(post_filing("04-01", "04-30")) == [
      "adjustment S03-01 S03-01 03-01 50",
      "adjustment S03-02 S03-02 03-02 -50",
      "adjustment S03-03 S03-03 03-03 50",
    ]
  })
}

test "a rate for a leap day alone is listed and filed, in a period of 366 days" {
  with_server(() => {
    _ = add_flat_district("ST", 5, "01-01")
    for (reference, day) in [("A", "2028-02-28"), ("B", "2028-02-29"), ("C", "2028-03-01")] {
      sell(reference, day, [toys(10_000)])
    }

    late = enter("ST", "rates", Rate { percent: 8, period: during("2028-02-29", "2028-02-29") })
    year = period_query("2028-01-01", "2028-12-31")
    expect affected("ST", year) == ["B: 500, 800, 300, 300"]
    expect admin().get("{late}/affected-sales").body
      == admin().get("/districts/ST/affected-sales?{year}").body

    expect_refused(400, "2028-01-01", "2029-01-01")
    expect figures_of(expect_filed("2028-01-01", "2028-12-31"))
      == ["sales 3, 30000, 0, 0, 30000, 1500", "adjustment 300", "payable 1800"]
  })
}

test "a category that's exempt twice is overcharged in both periods, and neither is adjusted" {
  with_server(() => {
    _ = add_flat_district("ST", 5, "01-01")
    for (reference, day) in [("F", "03-10"), ("G", "04-10"), ("H", "05-10")] {
      sell(reference, day, [food(2000)])
    }

    for period in [during("03-01", "03-31"), since("05-01")] {
      _ = enter("ST", "exemptions", Exemption { category: "food", period })
    }

    expect affected("ST") == ["F: 100, 0, -100, -100", "H: 100, 0, -100, -100"]
    expect figures_of(preview("01-01", "12-31"))
      == ["sales 3, 6000, 0, 0, 6000, 300", "payable 300"]
  })
}

test "a holiday that loses a day of the old year is made up for in the new year's filing" {
  with_server(() => {
    _ = add_flat_district("ST", 5, "01-01")
    holiday = enter("ST", "holidays", Holiday {
      category: "coats",
      max_price_cents: 10_000,
      period: during("12-31", "2027-01-01"),
    })

    for (reference, day, quantity) in [("I", "12-31", 1), ("J", "2027-01-01", 2)] {
      coats = Item { category: "coats", price_cents: 10_000, quantity }
      expect post_order(reference, day, [coats]).int_at("tax_cents") == 0
    }

    expect figures_of(post_filing("12-01", "12-31"))
      == ["sales 1, 10000, 0, 10000, 0, 0", "payable 0"]

    new_years_day = during("2027-01-01", "2027-01-01")
    expect admin().put("{holiday}/period", json.encode(new_years_day)).status() == 204
    january = post_filing("2027-01-01", "2027-01-31")
    expect figures_of(january)
      == ["sales 1, 20000, 0, 20000, 0, 0", "adjustment 500", "payable 500"]
    expect lines_of(january) == ["sale J J 2027-01-01 0", "adjustment I I 12-31 500"]
  })
}

test "lines of one kind go by date, and then in the order that they were recorded" {
  with_server(() => {
    add_state_and_city()
    for (reference, day) in [("Y", "03-02"), ("X", "03-02"), ("Z", "03-01")] {
      sell(reference, day, [toys(100)])
    }

    for (order, day) in [("Z", "03-04"), ("X", "03-03"), ("Y", "03-03")] {
      return_one(order, "R", day)
    }

    expect lines_of(post_filing("03-01", "03-04")) == [
      "sale Z Z 03-01 5",
      "sale Y Y 03-02 5",
      "sale X X 03-02 5",
      "return X R 03-03 -5",
      "return Y R 03-03 -5",
      "return Z R 03-04 -5",
    ]
  })
}

test "a long filing's pages have each line once, in order" {
  with_server(() => {
    add_state_and_city()
    with db.Pool = db.new_pool(), db.Db = test_db.of_scene() {
      _ = db.execute("""
        with sold as (
            insert into sale select n, 'S' || n, '10001', '2026-03-10', 5 * n
            from generate_series(1, 1050) n returning id, sold_on),
          items as (insert into sale_item select id, 0, 'toys', 100 * id, 1 from sold)
        insert into sale_district
        select id, sold_on, 'ST', 5, 100 * id, 5 * id, array['taxed'], array[5 * id] from sold
        """)
    }

    _ = enter("ST", "rates", Rate { percent: 7, period: since("03-01") })
    march = post_filing("03-01", "03-31")
    numbers = List.filled_by(1050, at => at + 1)
    expected = numbers.map(n => "sale S{n} S{n} 03-10 {5 * n}")
      + numbers.map(n => "adjustment S{n} S{n} 03-10 {2 * n}")
    for limit in [100, 91, 37] { expect lines_of(march, limit) == expected }
    expect march.int_at("payable_cents") == numbers.sum(n => 7 * n)
    expect figures_of(post_filing("04-01", "04-30")) == ["payable 0"]

    for after in ["x", "-1", "9223372036854775808"] {
      expect admin().get("/filings/1/lines?after={after}").status() == 400
    }
  })
}
