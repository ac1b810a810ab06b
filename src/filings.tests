import keys
import tasks
import server/scenarios
import ./filing_scene {
  add_state_and_city, expect_paid_in_march_alone, expect_refused, filings_of, lines_of, post_filing,
  preview, sell_before_a_late_rate,
}
import ./samples { all_of_march, in_march, since, toys }
import ./scene { add_account, add_district, admin, enter, sell, with_server }
import ./tax_table { Rate }

with scenarios
with Keys, keys.KeyChecks = scene.secrets()

test "each period starts the day after the district's last, and a repeat gets its first reply" {
  with_server(() => {
    for code in ["ST", "CITY"] { add_district(code) }
    (march, summer) = (post_filing("03-01", "03-31"), post_filing("04-01", "08-31"))
    again = post_filing("03-01", "03-31")
    expect march.status() == 201 and again.status() == 201 and again.body == march.body

    expect_refused(409, "09-02", "09-30")
    expect_refused(409, "08-31", "09-30")
    expect_refused(409, "03-01", "03-30")
    expect_refused(409, "03-01", "08-31")
    expect_refused(409, "02-01", "02-28")

    expect post_filing("03-15", "03-15", "CITY").status() == 201
    expect filings_of("ST") == "[{march.body},{summer.body}]"
    after = admin().get("/districts/ST/filings?limit=1").text_at("next")
    expect admin().get("/districts/ST/filings?after={after}").json_at("items") == "[{summer.body}]"
  })
}

test "a period has two good dates in order, and up to 366 days" {
  with_server(() => {
    add_district("ST")
    expect admin().post("/districts/ST/filings", `{"from":"2026-09-01"}`).status() == 400
    expect admin().get("/districts/ST/filing-preview?from=2026-09-01").status() == 400
    expect_refused(400, "09-01", "08-31")
    expect_refused(400, "09-01", "09-31")
    expect_refused(400, "0000-12-31", "0001-01-01")
    expect_refused(400, "09-01", "2027-09-02")
    expect preview("09-01", "2027-09-01").status() == 200
    expect post_filing("09-01", "2027-09-01").status() == 201
  })
}

test "the first and the last days of the calendar can be filed" {
  day = each("0001-01-01", "9999-12-31")
  with_server(() => {
    add_district("ST")
    for _ in 0..2 { expect post_filing(day, day).text_at("through") == day }
    expect_refused(409, "03-01", "03-31")
  })
}

test "filings are for accountants, and for districts that exist" {
  (role, is_allowed) = each(("accountant", true), ("checkout", false))
  with_server(() => {
    add_district("ST")
    client = add_account("ann", role)
    expect client.post("/districts/ST/filings", all_of_march).status()
      == if is_allowed { 201 } else { 403 }

    paths: [Text] = [
      "/districts/ST/filings",
      "/districts/ST/filing-preview?{in_march}",
      "/filings/1/lines",
    ]
    for path in paths {
      expect client.get(path).status() == if is_allowed { 200 } else { 403 }
    }

    expect_refused(404, "03-01", "03-31", "NOPE")
    expect admin().get("/districts/NOPE/filings").status() == 404
    expect admin().get("/filings/99999/lines").status() == 404
  })
}

// ## Races and failures

test "ten clients file a month at once while 50 sales are recorded, and each sale is filed once" {
  with_server(() => {
    add_state_and_city()
    _ = enter("ST", "rates", Rate { percent: 7, period: since("03-01") })
    if each(true, false) { _ = post_filing("08-01", "08-31") }

    replies = tasks
      .map_index(60, i => {
        if i % 6 == 5 { return some(post_filing("09-01", "09-30")) }
        sell("S{i}", "09-15", [toys(1000)])
        none
      })
      .filter_map(reply => reply)

    (september, october) = (replies[0], post_filing("10-01", "10-31"))
    expect replies.count(reply => reply.status() == 201 and reply.body == september.body) == 10
    expect september.int_at("sales.count") + october.int_at("late_sales.count") == 50
    lines = lines_of(september) + lines_of(october)
    expect lines.size == 50 and Set.of(lines).size == 50
    expect september.int_at("payable_cents") + october.int_at("payable_cents") == 3500
  })
}

test "of overlapping periods that are sent at once, one is filed" {
  with_server(() => {
    add_district("ST")
    statuses = tasks.map_index(3, i => post_filing("03-1{i}", "03-31").status())
    expect statuses.sorted() == [201, 409, 409]
  })
}

test "two months that are sent at once don't both pay a shortfall" {
  with_server(() => {
    sell_before_a_late_rate()
    _ = post_filing("02-01", "02-28")
    _ = tasks.map_index(4, i => if i % 2 == 0 {
      post_filing("03-01", "03-31")
    } else {
      post_filing("04-01", "04-30")
    })

    expect_paid_in_march_alone()
  })
}

test "a filing is recorded whole and once, whatever fails" {
  set_time_limit(5m)
  with_server(() => {
    sell_before_a_late_rate()
    simulate(() => { _ = post_filing("03-01", "03-31") })
    expect_paid_in_march_alone()
  })
}
