// Withdrawing a filing, and filing its days again.
import keys
import tasks
import server/scenarios { anonymous }
import ./filing_scene {
  add_state_and_city, as_withdrawn, expect_filed, expect_paid_in_march_alone, expect_refused,
  expect_withdrawn, figures_of, filings_of, lines_of, owed_to_state, post_filing, post_withdrawal,
  preview, sell_before_a_late_rate, withdrawal_path,
}
import ./samples { since, toys }
import ./scene { add_account, admin, enter, return_one, sell, with_server }
import ./tax_table { Rate }

with scenarios
with Keys, keys.KeyChecks = scene.secrets()

test "a wrong year, a wrong rate and a wrong period are each withdrawn, and filed again" {
  with_server(() => {
    add_state_and_city()
    sell("A", "03-10", [toys(5000, 2)])
    return_one("A", "A1", "03-20")
    wrong_year = expect_filed("2027-03-01", "2027-03-31")
    expect figures_of(wrong_year) == ["payable 0"]
    expect_refused(409, "03-01", "03-31")
    expect_withdrawn(wrong_year)
    march = expect_filed("03-01", "03-31")
    expect figures_of(march)
      == ["sales 1, 10000, 0, 0, 10000, 500", "returns 1, 5000, 0, 0, 5000, 250", "payable 250"]
    expect filings_of("ST") == "[{as_withdrawn(wrong_year)},{march.body}]"

    // April is filed while a mistyped rate is in the table.
    sell("B", "04-10", [toys(3000)])
    sell("C", "03-15", [toys(1000)])
    mistyped = enter("ST", "rates", Rate { percent: 70, period: since("03-01") })
    wrong_rate = expect_filed("04-01", "04-30")
    groups: List<Text> = ["sales 1, 3000, 0, 0, 3000, 150", "late_sales 1, 1000, 0, 0, 1000, 50"]
    expect figures_of(wrong_rate) == groups + ["adjustment 5850", "payable 6050"]
    expect_withdrawn(wrong_rate)
    sales: List<Text> = ["sale C C 03-15 50", "sale B B 04-10 150"]
    expect lines_of(wrong_rate)
      == sales
        + ["adjustment A A 03-10 3250", "adjustment C C 03-15 650", "adjustment B B 04-10 1950"]

    expect admin().delete(mistyped).status() == 204
    _ = enter("ST", "rates", Rate { percent: 7, period: since("03-01") })
    previewed = preview("04-01", "04-30")
    expect figures_of(previewed) == groups + ["adjustment 180", "payable 380"]
    april = expect_filed("04-01", "04-30")
    expect april.body == `{"id":4,"withdrawn":false,` + previewed.body[1..]
    expect lines_of(april)
      == sales + ["adjustment A A 03-10 100", "adjustment C C 03-15 20", "adjustment B B 04-10 60"]
    expect post_filing("04-01", "04-30").body == april.body

    // A retry doesn't withdraw the filing that took its place.
    expect_withdrawn(wrong_rate)
    may = expect_filed("05-01", "05-31")
    expect figures_of(may) == ["payable 0"] and lines_of(may).is_empty()

    // A year is filed in place of a month.
    sell("D", "06-05", [toys(2000)])
    sell("E", "07-05", [toys(1000)])
    too_long = expect_filed("06-01", "2027-05-31")
    expect figures_of(too_long) == ["sales 2, 3000, 0, 0, 3000, 210", "payable 210"]
    expect_withdrawn(too_long)
    (june, july) = (expect_filed("06-01", "06-30"), expect_filed("07-01", "07-31"))
    expect figures_of(june) == ["sales 1, 2000, 0, 0, 2000, 140", "payable 140"]
    expect figures_of(july) == ["sales 1, 1000, 0, 0, 1000, 70", "payable 70"]
    expect owed_to_state("03-01", "07-31") == 660

    city = expect_filed("03-01", "03-31", "CITY")
    expect figures_of(city)
      == ["sales 2, 11000, 0, 0, 11000, 110", "returns 1, 5000, 0, 0, 5000, 50", "payable 60"]
    _ = tasks.map_index(10, _ => expect_withdrawn(july))
    expect owed_to_state("03-01", "07-31") == 660
    expect preview("07-01", "07-31").int_at("payable_cents") == 70
    listed: List<Text> = [
      as_withdrawn(wrong_year),
      march.body,
      as_withdrawn(wrong_rate),
      april.body,
      may.body,
      as_withdrawn(too_long),
      june.body,
      as_withdrawn(july),
    ]
    expect filings_of("ST") == "[{listed.join(",")}]"

    expect admin().post("/filings/99999/withdrawal", "").status() == 404
    expect add_account("shop", "checkout").post(withdrawal_path(city), "").status() == 403
    expect anonymous().post(withdrawal_path(city), "").status() == 401
    expect filings_of("CITY") == "[{city.body}]"
    expect add_account("ann", "accountant").post(withdrawal_path(city), "").status() == 200
  })
}

test "a filing isn't withdrawn while a later one stands, so an old mistake is undone newest first" {
  with_server(() => {
    sell_before_a_late_rate()
    (february, march, april) =
      (post_filing("02-01", "02-28"), post_filing("03-01", "03-31"), post_filing("04-01", "04-30"))
    for filing in [february, march] {
      refusal = post_withdrawal(filing)
      expect refusal.status() == 409 and refusal.contains("later_filing_stands")
    }

    expect filings_of("ST") == "[{february.body},{march.body},{april.body}]"

    expect_withdrawn(april)
    expect post_withdrawal(february).status() == 409
    expect_withdrawn(march)
    expect_refused(409, "04-01", "04-30")
    expect_refused(409, "05-01", "05-31")
    expect_withdrawn(february)
    expect_paid_in_march_alone()
  })
}

test "a district whose filings are all withdrawn reaches back only to its new first day" {
  with_server(() => {
    sell_before_a_late_rate()
    expect_withdrawn(post_filing("03-01", "03-31"))
    expect figures_of(expect_filed("03-11", "03-31")) == ["payable 0"]
    expect figures_of(expect_filed("04-01", "04-30")) == ["payable 0"]
  })
}

test "an adjustment that a withdrawn filing took back counts as paid again" {
  with_server(() => {
    sell_before_a_late_rate()
    _ = post_filing("03-01", "03-31")
    lower = enter("ST", "rates", Rate { percent: 6, period: since("03-02") })
    april = post_filing("04-01", "04-30")
    expect lines_of(april) == ["adjustment A A 03-10 -10"]
    expect_withdrawn(april)
    expect admin().delete(lower).status() == 204
    expect_paid_in_march_alone()
  })
}

// ## Races and failures

test "a withdrawal and the next month's filing that are sent at once leave no gap" {
  withdrawer = each(0, 1)
  with_server(() => {
    sell_before_a_late_rate()
    _ = post_filing("02-01", "02-28")
    march = post_filing("03-01", "03-31")
    replies = tasks.map_index(2, i => {
      if i == withdrawer { post_withdrawal(march) } else { post_filing("04-01", "04-30") }
    })

    is_withdrawn = admin().get("/districts/ST/filings").json_at("items.1.withdrawn") == "true"
    expect (replies[withdrawer].status(), replies[1 - withdrawer].status())
      == if is_withdrawn { (200, 409) } else { (409, 201) }
    expect_paid_in_march_alone()
  })
}

test "clients withdraw a month and file it again at once, and it's paid once" {
  with_server(() => {
    sell_before_a_late_rate()
    march = post_filing("03-01", "03-31")
    _ = tasks.map_index(10, _ => {
      expect_withdrawn(march)
      expect post_filing("03-01", "03-31").int_at("id") == 2
    })

    expect_paid_in_march_alone()
  })
}

test "a withdrawal can be sent again, whatever fails" {
  set_time_limit(5m)
  with_server(() => {
    sell_before_a_late_rate()
    march = post_filing("03-01", "03-31")
    reply = simulate(() => post_withdrawal(march))
    if reply.end is :status(200) { expect filings_of("ST") == "[{as_withdrawn(march)}]" }
    expect_withdrawn(march)
    expect_paid_in_march_alone()
  })
}
