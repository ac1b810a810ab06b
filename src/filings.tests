import keys
import tasks
import server/scenarios { Reply, anonymous }
import server/test_db
import ./assessment { Item }
import ./filing_scene {
  add_state_and_city, as_withdrawn, expect_filed, expect_paid_in_march_alone, expect_refused,
  expect_withdrawn, figures_of, filings_of, lines_of, owed_to_state, post_filing, post_withdrawal,
  preview, sell_before_a_late_rate, withdrawal_path,
}
import ./samples { all_of_march, during, food, in_march, since, toys }
import ./scene {
  add_account, add_district, admin, affected, enter, expect_prompt, return_one, sell, stall,
  while_stalled, with_server,
}
import ./tax_table { Exemption, Holiday, Membership, Period, Rate }

with scenarios
with Keys, keys.KeyChecks = scene.secrets()

test "each period starts the day after the district's last, and a repeat gets its first reply" {
  with_server(() => {
    for code in ["ST", "CITY"] { add_district(code) }
    (march, summer) = (post_filing("03-01", "03-31"), post_filing("04-01", "08-31"))
    again = post_filing("03-01", "03-31")
    expect march.status() == 201 and again.status() == 201 and again.body == march.body

    expect_refused(409, "09-02", "09-30")
    expect_refused(409, "08-31", "09-30")
    expect_refused(409, "03-01", "03-30")
    expect_refused(409, "03-01", "08-31")
    expect_refused(409, "02-01", "02-28")

    expect post_filing("03-15", "03-15", "CITY").status() == 201
    expect filings_of("ST") == "[{march.body},{summer.body}]"
    after = admin().get("/districts/ST/filings?limit=1").text_at("next")
    expect admin().get("/districts/ST/filings?after={after}").json_at("items") == "[{summer.body}]"
  })
}

test "a period has two good dates in order, and up to 366 days" {
  with_server(() => {
    add_district("ST")
    expect admin().post("/districts/ST/filings", `{"from":"2026-09-01"}`).status() == 400
    expect admin().get("/districts/ST/filing-preview?from=2026-09-01").status() == 400
    expect_refused(400, "09-01", "08-31")
    expect_refused(400, "09-01", "09-31")
    expect_refused(400, "0000-12-31", "0001-01-01")
    expect_refused(400, "09-01", "2027-09-02")
    expect preview("09-01", "2027-09-01").status() == 200
    expect post_filing("09-01", "2027-09-01").status() == 201
  })
}

test "the first and the last days of the calendar can be filed" {
  day = each("0001-01-01", "9999-12-31")
  with_server(() => {
    add_district("ST")
    for _ in 0..2 { expect post_filing(day, day).text_at("through") == day }
    expect_refused(409, "03-01", "03-31")
  })
}

test "filings are for accountants, and for districts that exist" {
  (role, is_allowed) = each(("accountant", true), ("checkout", false))
  with_server(() => {
    add_district("ST")
    client = add_account("ann", role)
    expect client.post("/districts/ST/filings", all_of_march).status()
      == if is_allowed { 201 } else { 403 }

    paths: [Text] = [
      "/districts/ST/filings",
      "/districts/ST/filing-preview?{in_march}",
      "/filings/1/lines",
    ]
    for path in paths {
      expect client.get(path).status() == if is_allowed { 200 } else { 403 }
    }

    expect_refused(404, "03-01", "03-31", "NOPE")
    expect admin().get("/districts/NOPE/filings").status() == 404
    expect admin().get("/filings/99999/lines").status() == 404
  })
}

// ## What a filing takes

const toys_food_and_coat: List<Item> = [
  toys(5000, 2),
  food(2000),
  Item { category: "coats", price_cents: 8000, quantity: 1 },
]

test "half a year is filed, and what comes late is carried into the next month" {
  with_server(() => {
    add_state_and_city()
    sell("Z", "02-20", [toys(4000)])
    return_one("Z", "Z1", "03-05")
    sell("A", "03-10", toys_food_and_coat)
    return_one("A", "A1", "03-20", item: 1)
    return_one("A", "A2", "04-02")
    sell("B", "03-31", [toys(1999, 3)])

    march_figures: List<Text> = [
      "sales 2, 25997, 2000, 8000, 15997, 800",
      "returns 2, 6000, 2000, 0, 4000, 200",
      "payable 600",
    ]
    previewed = preview("03-01", "03-31")
    expect figures_of(previewed) == march_figures and filings_of("ST") == "[]"
    expect previewed.body.starts_with(`{"district":"ST","from":"2026-03-01","through":"2026-03-31"`)

    march = post_filing("03-01", "03-31")
    expect march.body == `{"id":1,"withdrawn":false,` + previewed.body[1..]
    march_lines: List<Text> = [
      "sale A A 03-10 500",
      "sale B B 03-31 300",
      "return Z Z1 03-05 -200",
      "return A A1 03-20 0",
    ]
    expect march.status() == 201 and lines_of(march) == march_lines

    // A sale and a return come too late for March.
    sell("C", "03-15", [toys(1000)])
    return_one("B", "B1", "03-31")
    sell("D", "04-10", [toys(3000)])
    expect owed_to_state("03-01", "03-31") == 550
    expect post_filing("03-01", "03-31").body == march.body
    expect preview("03-01", "03-31").body == previewed.body

    april = post_filing("04-01", "04-30")
    april_lines: List<Text> = [
      "sale C C 03-15 50",
      "sale D D 04-10 150",
      "return B B1 03-31 -100",
      "return A A2 04-02 -250",
    ]
    expect lines_of(april) == april_lines
    expect figures_of(april) == [
      "sales 1, 3000, 0, 0, 3000, 150",
      "returns 1, 5000, 0, 0, 5000, 250",
      "late_sales 1, 1000, 0, 0, 1000, 50",
      "late_returns 1, 1999, 0, 0, 1999, 100",
      "payable -150",
    ]

    // A rate comes late. May doesn't count a return that's dated in June.
    _ = enter("ST", "rates", Rate { percent: 7, period: since("03-01") })
    return_one("B", "B2", "06-03")
    may = post_filing("05-01", "05-31")
    may_lines: List<Text> = [
      "adjustment A A 03-10 100",
      "adjustment C C 03-15 20",
      "adjustment B B 03-31 80",
      "adjustment D D 04-10 60",
    ]
    expect figures_of(may) == ["adjustment 260", "payable 260"] and lines_of(may) == may_lines

    june = post_filing("06-01", "06-30")
    june_lines: List<Text> = ["return B B2 06-03 -100", "adjustment B B 03-31 -40"]
    expect figures_of(june)
      == ["returns 1, 1999, 0, 0, 1999, 100", "adjustment -40", "payable -140"]
    expect lines_of(june) == june_lines

    // D turns out to have been overcharged, and E to have been in the state.
    _ = enter("ST", "rates", Rate { percent: 4, period: during("04-01", "04-30") })
    sell("E", "07-04", [toys(2000)], "10002")
    _ = enter("ST", "memberships", Membership { postal_code: "10002", period: since("07-01") })
    july = post_filing("07-01", "07-31")
    july_lines: List<Text> = ["adjustment D D 04-10 -60", "adjustment E E 07-04 140"]
    expect figures_of(july) == ["adjustment 80", "payable 80"] and lines_of(july) == july_lines

    august = post_filing("08-01", "08-31")
    expect figures_of(august) == ["payable 0"] and lines_of(august).is_empty()

    filed = [march, april, may, june, july, august]
    expect filings_of("ST") == "[{filed.map(filing => filing.body).join(",")}]"
    expect filed.map(lines_of) == [march_lines, april_lines, may_lines, june_lines, july_lines, []]
    expect owed_to_state("03-01", "08-31") == 350

    expect figures_of(post_filing("01-01", "03-31", "CITY"))
      == ["sales 4, 30997, 0, 0, 30997, 310", "returns 3, 7999, 0, 0, 7999, 80", "payable 230"]
  })
}

test "a shortfall is paid once, only within reach, and is taken back if its entry goes" {
  with_server(() => {
    add_state_and_city()
    for day in ["02-28", "03-01", "03-31", "04-01"] { sell("S{day}", day, [toys(1000)], "10002") }
    area = enter("ST", "memberships", Membership { postal_code: "10002", period: since("01-01") })
    expect figures_of(post_filing("03-01", "03-31")) == ["adjustment 100", "payable 100"]
    expect lines_of(post_filing("04-01", "04-01")) == ["adjustment S04-01 S04-01 04-01 50"]
    expect lines_of(post_filing("04-02", "04-02")).is_empty()

    expect admin().delete(area).status() == 204
    expect figures_of(post_filing("04-03", "04-03")) == ["adjustment -150", "payable -150"]
    expect lines_of(post_filing("04-04", "04-04")).is_empty()
  })
}

test "a town lists and adjusts the sales of postal codes that it has lost, gained, or had for a time" {
  with_server(() => {
    add_district("TOWN")
    _ = enter("TOWN", "rates", Rate { percent: 1, period: since("01-01") })
    first =
      enter("TOWN", "memberships", Membership { postal_code: "20001", period: since("01-01") })
    sell("E", "03-10", [toys(10_000)], "20001")
    sell("F", "03-11", [toys(20_000)], "20002")
    expect post_filing("03-01", "03-31", "TOWN").int_at("payable_cents") == 100

    expect admin().delete(first).status() == 204
    second =
      enter("TOWN", "memberships", Membership { postal_code: "20002", period: since("01-01") })
    expect affected("TOWN", in_march) == ["E: 100, 0, -100, -100", "F: 0, 200, 200, 200"]
    expect figures_of(post_filing("04-01", "04-30", "TOWN")) == ["adjustment 200", "payable 200"]

    // Now nothing but its adjustment ties F to the town.
    expect admin().delete(second).status() == 204
    expect affected("TOWN", in_march) == ["E: 100, 0, -100, -100"]
    may = post_filing("05-01", "05-31", "TOWN")
    expect figures_of(may) == ["adjustment -200", "payable -200"]
    expect lines_of(may) == ["adjustment F F 03-11 -200"]
  })
}

test "an adjustment that's taken back keeps its place among the others, by its sale's date" {
  with_server(() => {
    add_state_and_city()
    for (day, postal_code) in [("03-03", "10003"), ("03-02", "10002"), ("03-01", "10003")] {
      sell("S{day}", day, [toys(1000)], postal_code)
    }

    mistake =
      enter("ST", "memberships", Membership { postal_code: "10002", period: since("01-01") })
    _ = post_filing("03-01", "03-31")
    expect admin().delete(mistake).status() == 204
    _ = enter("ST", "memberships", Membership { postal_code: "10003", period: since("01-01") })
    expect lines_of(post_filing("04-01", "04-30")) == [
      "adjustment S03-01 S03-01 03-01 50",
      "adjustment S03-02 S03-02 03-02 -50",
      "adjustment S03-03 S03-03 03-03 50",
    ]
  })
}

test "lines of one kind go by date, and then in the order that they were recorded" {
  with_server(() => {
    add_state_and_city()
    for (reference, day) in [("Y", "03-02"), ("X", "03-02"), ("Z", "03-01")] {
      sell(reference, day, [toys(100)])
    }

    for (order, day) in [("Z", "03-04"), ("X", "03-03"), ("Y", "03-03")] {
      return_one(order, "R", day)
    }

    expect lines_of(post_filing("03-01", "03-04")) == [
      "sale Z Z 03-01 5",
      "sale Y Y 03-02 5",
      "sale X X 03-02 5",
      "return X R 03-03 -5",
      "return Y R 03-03 -5",
      "return Z R 03-04 -5",
    ]
  })
}

test "a long filing's pages have each line once, in order" {
  with_server(() => {
    add_state_and_city()
    with db.Pool = db.new_pool(), db.Db = test_db.of_scene() {
      _ = db.execute("""
        with sold as (
            insert into sale select n, 'S' || n, '10001', '2026-03-10', 5 * n
            from generate_series(1, 1050) n returning id, sold_on),
          items as (insert into sale_item select id, 0, 'toys', 100 * id, 1 from sold)
        insert into sale_district
        select id, sold_on, 'ST', 5, 100 * id, 5 * id, array['taxed'], array[5 * id] from sold
        """)
    }

    _ = enter("ST", "rates", Rate { percent: 7, period: since("03-01") })
    march = post_filing("03-01", "03-31")
    numbers = List.filled_by(1050, at => at + 1)
    expected = numbers.map(n => "sale S{n} S{n} 03-10 {5 * n}")
      + numbers.map(n => "adjustment S{n} S{n} 03-10 {2 * n}")
    for limit in [100, 91, 37] { expect lines_of(march, limit) == expected }
    expect march.int_at("payable_cents") == numbers.sum(n => 7 * n)
    expect figures_of(post_filing("04-01", "04-30")) == ["payable 0"]

    for after in ["x", "-1", "9223372036854775808"] {
      expect admin().get("/filings/1/lines?after={after}").status() == 400
    }
  })
}

// ## Withdrawals

test "a wrong year, a wrong rate and a wrong period are each withdrawn, and filed again" {
  with_server(() => {
    add_state_and_city()
    sell("A", "03-10", [toys(5000, 2)])
    return_one("A", "A1", "03-20")
    wrong_year = expect_filed("2027-03-01", "2027-03-31")
    expect figures_of(wrong_year) == ["payable 0"]
    expect_refused(409, "03-01", "03-31")
    expect_withdrawn(wrong_year)
    march = expect_filed("03-01", "03-31")
    expect figures_of(march)
      == ["sales 1, 10000, 0, 0, 10000, 500", "returns 1, 5000, 0, 0, 5000, 250", "payable 250"]
    expect filings_of("ST") == "[{as_withdrawn(wrong_year)},{march.body}]"

    // April is filed while a mistyped rate is in the table.
    sell("B", "04-10", [toys(3000)])
    sell("C", "03-15", [toys(1000)])
    mistyped = enter("ST", "rates", Rate { percent: 70, period: since("03-01") })
    wrong_rate = expect_filed("04-01", "04-30")
    groups: List<Text> = ["sales 1, 3000, 0, 0, 3000, 150", "late_sales 1, 1000, 0, 0, 1000, 50"]
    expect figures_of(wrong_rate) == groups + ["adjustment 5850", "payable 6050"]
    expect_withdrawn(wrong_rate)
    sales: List<Text> = ["sale C C 03-15 50", "sale B B 04-10 150"]
    expect lines_of(wrong_rate)
      == sales
        + ["adjustment A A 03-10 3250", "adjustment C C 03-15 650", "adjustment B B 04-10 1950"]

    expect admin().delete(mistyped).status() == 204
    _ = enter("ST", "rates", Rate { percent: 7, period: since("03-01") })
    previewed = preview("04-01", "04-30")
    expect figures_of(previewed) == groups + ["adjustment 180", "payable 380"]
    april = expect_filed("04-01", "04-30")
    expect april.body == `{"id":4,"withdrawn":false,` + previewed.body[1..]
    expect lines_of(april)
      == sales + ["adjustment A A 03-10 100", "adjustment C C 03-15 20", "adjustment B B 04-10 60"]
    expect post_filing("04-01", "04-30").body == april.body

    // A retry doesn't withdraw the filing that took its place.
    expect_withdrawn(wrong_rate)
    may = expect_filed("05-01", "05-31")
    expect figures_of(may) == ["payable 0"] and lines_of(may).is_empty()

    // A year is filed in place of a month.
    sell("D", "06-05", [toys(2000)])
    sell("E", "07-05", [toys(1000)])
    too_long = expect_filed("06-01", "2027-05-31")
    expect figures_of(too_long) == ["sales 2, 3000, 0, 0, 3000, 210", "payable 210"]
    expect_withdrawn(too_long)
    (june, july) = (expect_filed("06-01", "06-30"), expect_filed("07-01", "07-31"))
    expect figures_of(june) == ["sales 1, 2000, 0, 0, 2000, 140", "payable 140"]
    expect figures_of(july) == ["sales 1, 1000, 0, 0, 1000, 70", "payable 70"]
    expect owed_to_state("03-01", "07-31") == 660

    city = expect_filed("03-01", "03-31", "CITY")
    expect figures_of(city)
      == ["sales 2, 11000, 0, 0, 11000, 110", "returns 1, 5000, 0, 0, 5000, 50", "payable 60"]
    _ = tasks.map_index(10, _ => expect_withdrawn(july))
    expect owed_to_state("03-01", "07-31") == 660
    expect preview("07-01", "07-31").int_at("payable_cents") == 70
    listed: List<Text> = [
      as_withdrawn(wrong_year),
      march.body,
      as_withdrawn(wrong_rate),
      april.body,
      may.body,
      as_withdrawn(too_long),
      june.body,
      as_withdrawn(july),
    ]
    expect filings_of("ST") == "[{listed.join(",")}]"

    expect admin().post("/filings/99999/withdrawal", "").status() == 404
    expect add_account("shop", "checkout").post(withdrawal_path(city), "").status() == 403
    expect anonymous().post(withdrawal_path(city), "").status() == 401
    expect filings_of("CITY") == "[{city.body}]"
    expect add_account("ann", "accountant").post(withdrawal_path(city), "").status() == 200
  })
}

test "a filing isn't withdrawn while a later one stands, so an old mistake is undone newest first" {
  with_server(() => {
    sell_before_a_late_rate()
    (february, march, april) =
      (post_filing("02-01", "02-28"), post_filing("03-01", "03-31"), post_filing("04-01", "04-30"))
    for filing in [february, march] {
      refusal = post_withdrawal(filing)
      expect refusal.status() == 409 and refusal.contains("later_filing_stands")
    }

    expect filings_of("ST") == "[{february.body},{march.body},{april.body}]"

    expect_withdrawn(april)
    expect post_withdrawal(february).status() == 409
    expect_withdrawn(march)
    expect_refused(409, "04-01", "04-30")
    expect_refused(409, "05-01", "05-31")
    expect_withdrawn(february)
    expect_paid_in_march_alone()
  })
}

test "a district whose filings are all withdrawn reaches back only to its new first day" {
  with_server(() => {
    sell_before_a_late_rate()
    expect_withdrawn(post_filing("03-01", "03-31"))
    expect figures_of(expect_filed("03-11", "03-31")) == ["payable 0"]
    expect figures_of(expect_filed("04-01", "04-30")) == ["payable 0"]
  })
}

test "an adjustment that a withdrawn filing took back counts as paid again" {
  with_server(() => {
    sell_before_a_late_rate()
    _ = post_filing("03-01", "03-31")
    lower = enter("ST", "rates", Rate { percent: 6, period: since("03-02") })
    april = post_filing("04-01", "04-30")
    expect lines_of(april) == ["adjustment A A 03-10 -10"]
    expect_withdrawn(april)
    expect admin().delete(lower).status() == 204
    expect_paid_in_march_alone()
  })
}

// ## Races and failures

test "ten clients file a month at once while 50 sales are recorded, and each sale is filed once" {
  with_server(() => {
    add_state_and_city()
    _ = enter("ST", "rates", Rate { percent: 7, period: since("03-01") })
    if each(true, false) { _ = post_filing("08-01", "08-31") }

    replies = tasks
      .map_index(60, i => {
        if i % 6 == 5 { return some(post_filing("09-01", "09-30")) }
        sell("S{i}", "09-15", [toys(1000)])
        none
      })
      .filter_map(reply => reply)

    (september, october) = (replies[0], post_filing("10-01", "10-31"))
    expect replies.count(reply => reply.status() == 201 and reply.body == september.body) == 10
    expect september.int_at("sales.count") + october.int_at("late_sales.count") == 50
    lines = lines_of(september) + lines_of(october)
    expect lines.size == 50 and Set.of(lines).size == 50
    expect september.int_at("payable_cents") + october.int_at("payable_cents") == 3500
  })
}

test "of overlapping periods that are sent at once, one is filed" {
  with_server(() => {
    add_district("ST")
    statuses = tasks.map_index(3, i => post_filing("03-1{i}", "03-31").status())
    expect statuses.sorted() == [201, 409, 409]
  })
}

test "two months that are sent at once don't both pay a shortfall" {
  with_server(() => {
    sell_before_a_late_rate()
    _ = post_filing("02-01", "02-28")
    _ = tasks.map_index(4, i => if i % 2 == 0 {
      post_filing("03-01", "03-31")
    } else {
      post_filing("04-01", "04-30")
    })

    expect_paid_in_march_alone()
  })
}

test "a filing is recorded whole and once, whatever fails" {
  set_time_limit(5m)
  with_server(() => {
    sell_before_a_late_rate()
    simulate(() => { _ = post_filing("03-01", "03-31") })
    expect_paid_in_march_alone()
  })
}

test "filings that wait their turn don't hold up a sale, and don't outlast their token" {
  with_server(() => {
    add_state_and_city()
    eve = add_account("eve", "accountant")
    _ = tasks.map_index(23, i => match i {
      0 => hold(["ST"])
      1 => {
        scenarios.wait(1s)
        sell("A", "03-10", [toys(1000)])
        expect admin().delete("/accounts/2/token").status() == 204
      }
      2 => {
        scenarios.wait(700ms)
        expect eve.get("/districts/ST/filing-preview?{in_march}").status() == 200
      }
      else => {
        scenarios.wait(500ms)
        expect eve.post("/districts/ST/filings", all_of_march).status() == 401
      }
    })

    expect filings_of("ST") == "[]"
  })
}

test "a withdrawal and the next month's filing that are sent at once leave no gap" {
  turn = each(0, 1)
  with_server(() => {
    sell_before_a_late_rate()
    _ = post_filing("02-01", "02-28")
    march = post_filing("03-01", "03-31")
    replies = tasks.map_index(2, i => {
      if i == turn { post_withdrawal(march) } else { post_filing("04-01", "04-30") }
    })

    is_withdrawn = admin().get("/districts/ST/filings").json_at("items.1.withdrawn") == "true"
    expect (replies[turn].status(), replies[1 - turn].status())
      == if is_withdrawn { (200, 409) } else { (409, 201) }
    expect_paid_in_march_alone()
  })
}

test "clients withdraw a month and file it again at once, and it's paid once" {
  with_server(() => {
    sell_before_a_late_rate()
    march = post_filing("03-01", "03-31")
    _ = tasks.map_index(10, _ => {
      expect_withdrawn(march)
      expect post_filing("03-01", "03-31").int_at("id") == 2
    })

    expect_paid_in_march_alone()
  })
}

test "a withdrawal can be sent again, whatever fails" {
  set_time_limit(5m)
  with_server(() => {
    sell_before_a_late_rate()
    march = post_filing("03-01", "03-31")
    reply = simulate(() => post_withdrawal(march))
    if reply.end is :status(200) { expect filings_of("ST") == "[{as_withdrawn(march)}]" }
    expect_withdrawn(march)
    expect_paid_in_march_alone()
  })
}

test "withdrawals wait their turn, don't hold up a sale, and don't outlast their token" {
  with_server(() => {
    add_state_and_city()
    march = post_filing("03-01", "03-31")
    eve = add_account("eve", "accountant")
    _ = tasks.map_index(23, i => match i {
      0 => hold(["ST"])
      1 => {
        scenarios.wait(1s)
        sell("A", "03-10", [toys(1000)])
        expect admin().delete("/accounts/2/token").status() == 204
      }
      2 => {
        scenarios.wait(700ms)
        expect eve.post("/filings/99999/withdrawal", "").status() == 404
      }
      else => {
        scenarios.wait(500ms)
        expect eve.post(withdrawal_path(march), "").status() == 401
      }
    })

    expect filings_of("ST") == "[{march.body}]"
  })
}

// Locks these districts, as slow filings on another copy of the server would.
fn hold(districts: [DistrictCode]) {
  with db.Pool = db.new_pool(), db.Db = test_db.of_scene() {
    db.transaction_no_retry(tx => {
      for district in districts { expect take_turn(edit tx, district) }
      scenarios.wait(2s)
    })
  }
}

test "four requests to file the state don't delay a city's withdrawal" {
  with_server(() => {
    add_state_and_city()
    city = post_filing("03-01", "03-31", "CITY")
    while_stalled(
      () => hold(["ST"]),
      4,
      () => expect_prompt(() => expect_withdrawn(city)),
      _ => { expect post_filing("03-01", "03-31").int_at("id") == 2 },
    )
  })
}

fn expect_city_is_free() {
  expect_prompt(() => {
    expect preview("03-01", "03-31", "CITY").status() == 200
    expect_withdrawn(expect_filed("03-01", "03-31", "CITY"))
  })
}

test "no requests that are waiting for their own districts delay another district" {
  count = each(1, 6)
  is_withdrawal = each(true, false)
  with_server(() => {
    busy = List.filled_by(count, at => DistrictCode("D{at}"))
    for code in busy + ["CITY"] { add_district(code) }
    filed = busy.map(code => post_filing("03-01", "03-31", code))
    while_stalled(() => hold(busy), 24, expect_city_is_free, i => {
      if is_withdrawal {
        expect_withdrawn(filed[i % count])
      } else {
        _ = expect_filed("04-01", "04-30", busy[i % count])
      }
    })
  })
}

test "one district's slow filings, previews and lists don't take every turn" {
  with_server(() => {
    add_state_and_city()
    city = post_filing("03-01", "03-31", "CITY")

    // Unlike the state's requests, these don't look at any sale's items.
    while_stalled(
      () => stall("lock table sale_item"),
      15,
      () => expect_prompt(() => {
        expect preview("03-01", "03-31", "CITY").status() == 200
        expect post_filing("03-01", "03-31", "CITY").body == city.body
        expect admin().get("/reports/owed?{in_march}").status() == 200
        expect_withdrawn(city)
      }),
      i => match i % 3 {
        0 => { _ = expect_filed("03-01", "03-31") }
        1 => { expect preview("03-01", "03-31").status() == 200 }
        else => {
          expect admin().get("/districts/ST/affected-sales?{in_march}").status() == 200
        }
      },
    )
  })
}
