// Many of the accountants' requests at once, beside checkout and beside each other.
import keys
import server/scenarios
import server/test_db
import ./codes { DistrictCode }
import ./filing_scene {
  add_state_and_city, expect_filed, expect_withdrawn, filings_of, post_filing, preview,
  withdrawal_path,
}
import ./samples { all_of_march, in_march, toys }
import ./scene {
  add_account, add_district, admin, expect_prompt, return_one, sell, stall, while_stalled,
  with_server,
}

with scenarios
with Keys, keys.KeyChecks = scene.secrets()

// An order that's in no district, and its return, don't need these tables.
fn stall_accountants() { stall("lock table district, filing") }

fn expect_checkout_open() {
  expect_prompt(() => {
    sell("A", "03-10", [toys(1000)], "99999")
    return_one("A", "R", "03-11")
  })
}

test "fourteen cities' lists at once don't hold up an order or a return" {
  with_server(() => {
    for city in 0..14 { add_district("C{city}") }
    while_stalled(stall_accountants, 14, expect_checkout_open, i => {
      expect admin().get("/districts/C{i}/affected-sales?{in_march}").json_at("items") == "[]"
    })
  })
}

test "no crowd of lists, reports, previews, filings or withdrawals holds up an order or a return" {
  (method, path, status) = each(
    ("GET", "/districts", 200),
    ("GET", "/districts/D#/rates", 200),
    ("GET", "/districts/D#/memberships", 200),
    ("GET", "/districts/D#/exemptions", 200),
    ("GET", "/districts/D#/holidays", 200),
    ("GET", "/districts/D#/affected-sales?{in_march}", 200),
    ("GET", "/districts/D#/filing-preview?{in_march}", 200),
    ("GET", "/districts/D#/filings", 200),
    ("GET", "/reports/owed?{in_march}", 200),
    ("GET", "/filings/#/lines", 404),
    ("POST", "/districts/D#/filings", 201),
    ("POST", "/filings/#/withdrawal", 404),
  )

  with_server(() => {
    for district in 0..20 { add_district("D{district}") }
    ann = add_account("ann", "accountant")
    body: Str = if status == 201 { all_of_march } else { "" }
    while_stalled(stall_accountants, 40, expect_checkout_open, i => {
      expect ann.call(method, path.replace("#", "{i % 20}"), body).status() == status
    })
  })
}

test "nor does a crowd that's larger than the server runs at once" {
  set_time_limit(2m)
  path = each("/districts", "/reports/owed?{in_march}")
  with_server(() => {
    while_stalled(stall_accountants, 700, expect_checkout_open, _ => {
      expect admin().get(path).status() == 200
    })
  })
}

test "a request that's waiting for its turn doesn't outlast its token" {
  (method, path, status) = each(
    ("GET", "/districts", 200),
    ("GET", "/reports/owed?{in_march}", 200),
    ("GET", "/districts/D/filing-preview?{in_march}", 200),
    ("POST", "/filings/99999/withdrawal", 404),
  )

  with_server(() => {
    add_district("D")
    eve = add_account("eve", "accountant")
    while_stalled(
      stall_accountants,
      5,
      () => { expect admin().delete("/accounts/2/token").status() == 204 },
      i => {
        if i < 4 {
          expect admin().call(method, path, "").status() == status
        } else {
          scenarios.wait(200ms)
          expect eve.call(method, path, "").status() == 401
        }
      },
    )
  })
}

// ## Waiting for a district

// Locks these districts, as slow filings on another copy of the server would.
fn hold(districts: [DistrictCode]) {
  with db.Pool = db.new_pool(), db.Db = test_db.of_scene() {
    db.transaction_no_retry(tx => {
      for district in districts { expect try_lock_district(edit tx, district) }
      scenarios.wait(2s)
    })
  }
}

fn sell_and_end_token() {
  sell("A", "03-10", [toys(1000)])
  expect admin().delete("/accounts/2/token").status() == 204
}

test "filings that wait their turn don't hold up a sale, and don't outlast their token" {
  with_server(() => {
    add_state_and_city()
    eve = add_account("eve", "accountant")
    while_stalled(
      () => hold(["ST"]),
      20,
      () => expect_prompt(() => {
        // A preview doesn't need the district's lock, so it passes the filings that wait for it.
        expect eve.get("/districts/ST/filing-preview?{in_march}").status() == 200
        sell_and_end_token()
      }),
      _ => {
        expect eve.post("/districts/ST/filings", all_of_march).status() == 401
      },
    )

    expect filings_of("ST") == "[]"
  })
}

test "withdrawals wait their turn, don't hold up a sale, and don't outlast their token" {
  with_server(() => {
    add_state_and_city()
    filed = post_filing("03-01", "03-31")
    eve = add_account("eve", "accountant")
    while_stalled(
      () => hold(["ST"]),
      20,
      () => expect_prompt(() => {
        // This has no district to wait for, and the others have left room for it in the queue.
        expect eve.post("/filings/99999/withdrawal", "").status() == 404
        sell_and_end_token()
      }),
      _ => { expect eve.post(withdrawal_path(filed), "").status() == 401 },
    )

    expect filings_of("ST") == "[{filed.body}]"
  })
}

test "four requests to file the state don't delay a city's withdrawal" {
  with_server(() => {
    add_state_and_city()
    city = post_filing("03-01", "03-31", "CITY")
    while_stalled(
      () => hold(["ST"]),
      4,
      () => expect_prompt(() => expect_withdrawn(city)),
      _ => { expect post_filing("03-01", "03-31").int_at("id") == 2 },
    )
  })
}

fn expect_city_is_free() {
  expect_prompt(() => {
    expect preview("03-01", "03-31", "CITY").status() == 200
    expect_withdrawn(expect_filed("03-01", "03-31", "CITY"))
  })
}

test "no requests that are waiting for their own districts delay another district" {
  count = each(1, 6)
  is_withdrawal = each(true, false)
  with_server(() => {
    busy = List.filled_by(count, at => DistrictCode("D{at}"))
    for code in busy + ["CITY"] { add_district(code) }
    filed = busy.map(code => post_filing("03-01", "03-31", code))
    while_stalled(() => hold(busy), 24, expect_city_is_free, i => {
      if is_withdrawal {
        expect_withdrawn(filed[i % count])
      } else {
        _ = expect_filed("04-01", "04-30", busy[i % count])
      }
    })
  })
}

test "one district's slow filings, previews and lists don't take every turn" {
  with_server(() => {
    add_state_and_city()
    city = post_filing("03-01", "03-31", "CITY")

    // Unlike the state's requests, these don't look at any sale's items.
    while_stalled(
      () => stall("lock table sale_item"),
      15,
      () => expect_prompt(() => {
        expect preview("03-01", "03-31", "CITY").status() == 200
        expect post_filing("03-01", "03-31", "CITY").body == city.body
        expect admin().get("/reports/owed?{in_march}").status() == 200
        expect_withdrawn(city)
      }),
      i => match i % 3 {
        0 => { _ = expect_filed("03-01", "03-31") }
        1 => { expect preview("03-01", "03-31").status() == 200 }
        else => {
          expect admin().get("/districts/ST/affected-sales?{in_march}").status() == 200
        }
      },
    )
  })
}
