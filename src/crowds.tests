// Many of the accountants' requests at once, beside checkout and beside each other.
import keys
import server/scenarios
import ./samples { all_of_march, in_march, toys }
import ./scene {
  add_account, add_district, admin, expect_prompt, return_one, sell, stall, while_stalled,
  with_server,
}

with scenarios
with Keys, keys.KeyChecks = scene.secrets()

// An order that's in no district, and its return, don't need these tables.
fn stall_accountants() { stall("lock table district, filing") }

fn expect_checkout_open() {
  expect_prompt(() => {
    sell("A", "03-10", [toys(1000)], "99999")
    return_one("A", "R", "03-11")
  })
}

test "fourteen cities' lists at once don't hold up an order or a return" {
  with_server(() => {
    for city in 0..14 { add_district("C{city}") }
    while_stalled(stall_accountants, 14, expect_checkout_open, i => {
      expect admin().get("/districts/C{i}/affected-sales?{in_march}").json_at("items") == "[]"
    })
  })
}

test "no crowd of lists, reports, previews, filings or withdrawals holds up an order or a return" {
  (method, path, status) = each(
    ("GET", "/districts", 200),
    ("GET", "/districts/D#/rates", 200),
    ("GET", "/districts/D#/memberships", 200),
    ("GET", "/districts/D#/exemptions", 200),
    ("GET", "/districts/D#/holidays", 200),
    ("GET", "/districts/D#/affected-sales?{in_march}", 200),
    ("GET", "/districts/D#/filing-preview?{in_march}", 200),
    ("GET", "/districts/D#/filings", 200),
    ("GET", "/reports/owed?{in_march}", 200),
    ("GET", "/filings/#/lines", 404),
    ("POST", "/districts/D#/filings", 201),
    ("POST", "/filings/#/withdrawal", 404),
  )

  with_server(() => {
    for district in 0..20 { add_district("D{district}") }
    ann = add_account("ann", "accountant")
    body: Str = if status == 201 { all_of_march } else { "" }
    while_stalled(stall_accountants, 40, expect_checkout_open, i => {
      expect ann.call(method, path.replace("#", "{i % 20}"), body).status() == status
    })
  })
}

test "nor does a crowd that's larger than the server runs at once" {
  set_time_limit(2m)
  path = each("/districts", "/reports/owed?{in_march}")
  with_server(() => {
    while_stalled(stall_accountants, 700, expect_checkout_open, _ => {
      expect admin().get(path).status() == 200
    })
  })
}

test "a request that's waiting for its turn doesn't outlast its token" {
  (method, path, status) = each(
    ("GET", "/districts", 200),
    ("GET", "/reports/owed?{in_march}", 200),
    ("GET", "/districts/D/filing-preview?{in_march}", 200),
    ("POST", "/filings/99999/withdrawal", 404),
  )

  with_server(() => {
    add_district("D")
    eve = add_account("eve", "accountant")
    while_stalled(
      stall_accountants,
      5,
      () => { expect admin().delete("/accounts/2/token").status() == 204 },
      i => {
        if i < 4 {
          expect admin().call(method, path, "").status() == status
        } else {
          scenarios.wait(200ms)
          expect eve.call(method, path, "").status() == 401
        }
      },
    )
  })
}
