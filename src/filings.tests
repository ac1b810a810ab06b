import keys
import tasks
import server/scenarios
import server/test_db
import ./filing_scene {
  add_state_and_city, expect_filed, expect_paid_in_march_alone, expect_refused, expect_withdrawn,
  filings_of, lines_of, post_filing, preview, sell_before_a_late_rate, withdrawal_path,
}
import ./samples { all_of_march, in_march, since, toys }
import ./scene {
  add_account, add_district, admin, enter, expect_prompt, sell, stall, while_stalled, with_server,
}
import ./tax_table { Rate }

with scenarios
with Keys, keys.KeyChecks = scene.secrets()

test "each period starts the day after the district's last, and a repeat gets its first reply" {
  with_server(() => {
    for code in ["ST", "CITY"] { add_district(code) }
    (march, summer) = (post_filing("03-01", "03-31"), post_filing("04-01", "08-31"))
    again = post_filing("03-01", "03-31")
    expect march.status() == 201 and again.status() == 201 and again.body == march.body

    expect_refused(409, "09-02", "09-30")
    expect_refused(409, "08-31", "09-30")
    expect_refused(409, "03-01", "03-30")
    expect_refused(409, "03-01", "08-31")
    expect_refused(409, "02-01", "02-28")

    expect post_filing("03-15", "03-15", "CITY").status() == 201
    expect filings_of("ST") == "[{march.body},{summer.body}]"
    after = admin().get("/districts/ST/filings?limit=1").text_at("next")
    expect admin().get("/districts/ST/filings?after={after}").json_at("items") == "[{summer.body}]"
  })
}

test "a period has two good dates in order, and up to 366 days" {
  with_server(() => {
    add_district("ST")
    expect admin().post("/districts/ST/filings", `{"from":"2026-09-01"}`).status() == 400
    expect admin().get("/districts/ST/filing-preview?from=2026-09-01").status() == 400
    expect_refused(400, "09-01", "08-31")
    expect_refused(400, "09-01", "09-31")
    expect_refused(400, "0000-12-31", "0001-01-01")
    expect_refused(400, "09-01", "2027-09-02")
    expect preview("09-01", "2027-09-01").status() == 200
    expect post_filing("09-01", "2027-09-01").status() == 201
  })
}

test "the first and the last days of the calendar can be filed" {
  day = each("0001-01-01", "9999-12-31")
  with_server(() => {
    add_district("ST")
    for _ in 0..2 { expect post_filing(day, day).text_at("through") == day }
    expect_refused(409, "03-01", "03-31")
  })
}

test "filings are for accountants, and for districts that exist" {
  (role, is_allowed) = each(("accountant", true), ("checkout", false))
  with_server(() => {
    add_district("ST")
    client = add_account("ann", role)
    expect client.post("/districts/ST/filings", all_of_march).status()
      == if is_allowed { 201 } else { 403 }

    paths: [Text] = [
      "/districts/ST/filings",
      "/districts/ST/filing-preview?{in_march}",
      "/filings/1/lines",
    ]
    for path in paths {
      expect client.get(path).status() == if is_allowed { 200 } else { 403 }
    }

    expect_refused(404, "03-01", "03-31", "NOPE")
    expect admin().get("/districts/NOPE/filings").status() == 404
    expect admin().get("/filings/99999/lines").status() == 404
  })
}

// ## Races and failures

test "ten clients file a month at once while 50 sales are recorded, and each sale is filed once" {
  with_server(() => {
    add_state_and_city()
    _ = enter("ST", "rates", Rate { percent: 7, period: since("03-01") })
    if each(true, false) { _ = post_filing("08-01", "08-31") }

    replies = tasks
      .map_index(60, i => {
        if i % 6 == 5 { return some(post_filing("09-01", "09-30")) }
        sell("S{i}", "09-15", [toys(1000)])
        none
      })
      .filter_map(reply => reply)

    (september, october) = (replies[0], post_filing("10-01", "10-31"))
    expect replies.count(reply => reply.status() == 201 and reply.body == september.body) == 10
    expect september.int_at("sales.count") + october.int_at("late_sales.count") == 50
    lines = lines_of(september) + lines_of(october)
    expect lines.size == 50 and Set.of(lines).size == 50
    expect september.int_at("payable_cents") + october.int_at("payable_cents") == 3500
  })
}

test "of overlapping periods that are sent at once, one is filed" {
  with_server(() => {
    add_district("ST")
    statuses = tasks.map_index(3, i => post_filing("03-1{i}", "03-31").status())
    expect statuses.sorted() == [201, 409, 409]
  })
}

test "two months that are sent at once don't both pay a shortfall" {
  with_server(() => {
    sell_before_a_late_rate()
    _ = post_filing("02-01", "02-28")
    _ = tasks.map_index(4, i => if i % 2 == 0 {
      post_filing("03-01", "03-31")
    } else {
      post_filing("04-01", "04-30")
    })

    expect_paid_in_march_alone()
  })
}

test "a filing is recorded whole and once, whatever fails" {
  set_time_limit(5m)
  with_server(() => {
    sell_before_a_late_rate()
    simulate(() => { _ = post_filing("03-01", "03-31") })
    expect_paid_in_march_alone()
  })
}

test "filings that wait their turn don't hold up a sale, and don't outlast their token" {
  with_server(() => {
    add_state_and_city()
    eve = add_account("eve", "accountant")
    _ = tasks.map_index(23, i => match i {
      0 => hold(["ST"])
      1 => {
        scenarios.wait(1s)
        sell("A", "03-10", [toys(1000)])
        expect admin().delete("/accounts/2/token").status() == 204
      }
      2 => {
        scenarios.wait(700ms)
        expect eve.get("/districts/ST/filing-preview?{in_march}").status() == 200
      }
      else => {
        scenarios.wait(500ms)
        expect eve.post("/districts/ST/filings", all_of_march).status() == 401
      }
    })

    expect filings_of("ST") == "[]"
  })
}

test "withdrawals wait their turn, don't hold up a sale, and don't outlast their token" {
  with_server(() => {
    add_state_and_city()
    march = post_filing("03-01", "03-31")
    eve = add_account("eve", "accountant")
    _ = tasks.map_index(23, i => match i {
      0 => hold(["ST"])
      1 => {
        scenarios.wait(1s)
        sell("A", "03-10", [toys(1000)])
        expect admin().delete("/accounts/2/token").status() == 204
      }
      2 => {
        scenarios.wait(700ms)
        expect eve.post("/filings/99999/withdrawal", "").status() == 404
      }
      else => {
        scenarios.wait(500ms)
        expect eve.post(withdrawal_path(march), "").status() == 401
      }
    })

    expect filings_of("ST") == "[{march.body}]"
  })
}

// Locks these districts, as slow filings on another copy of the server would.
fn hold(districts: [DistrictCode]) {
  with db.Pool = db.new_pool(), db.Db = test_db.of_scene() {
    db.transaction_no_retry(tx => {
      for district in districts { expect take_turn(edit tx, district) }
      scenarios.wait(2s)
    })
  }
}

test "four requests to file the state don't delay a city's withdrawal" {
  with_server(() => {
    add_state_and_city()
    city = post_filing("03-01", "03-31", "CITY")
    while_stalled(
      () => hold(["ST"]),
      4,
      () => expect_prompt(() => expect_withdrawn(city)),
      _ => { expect post_filing("03-01", "03-31").int_at("id") == 2 },
    )
  })
}

fn expect_city_is_free() {
  expect_prompt(() => {
    expect preview("03-01", "03-31", "CITY").status() == 200
    expect_withdrawn(expect_filed("03-01", "03-31", "CITY"))
  })
}

test "no requests that are waiting for their own districts delay another district" {
  count = each(1, 6)
  is_withdrawal = each(true, false)
  with_server(() => {
    busy = List.filled_by(count, at => DistrictCode("D{at}"))
    for code in busy + ["CITY"] { add_district(code) }
    filed = busy.map(code => post_filing("03-01", "03-31", code))
    while_stalled(() => hold(busy), 24, expect_city_is_free, i => {
      if is_withdrawal {
        expect_withdrawn(filed[i % count])
      } else {
        _ = expect_filed("04-01", "04-30", busy[i % count])
      }
    })
  })
}

test "one district's slow filings, previews and lists don't take every turn" {
  with_server(() => {
    add_state_and_city()
    city = post_filing("03-01", "03-31", "CITY")

    // Unlike the state's requests, these don't look at any sale's items.
    while_stalled(
      () => stall("lock table sale_item"),
      15,
      () => expect_prompt(() => {
        expect preview("03-01", "03-31", "CITY").status() == 200
        expect post_filing("03-01", "03-31", "CITY").body == city.body
        expect admin().get("/reports/owed?{in_march}").status() == 200
        expect_withdrawn(city)
      }),
      i => match i % 3 {
        0 => { _ = expect_filed("03-01", "03-31") }
        1 => { expect preview("03-01", "03-31").status() == 200 }
        else => {
          expect admin().get("/districts/ST/affected-sales?{in_march}").status() == 200
        }
      },
    )
  })
}
