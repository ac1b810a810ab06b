import json
import tasks
import server/access_test { Customer }
import server/request_search
import server/scenarios { anonymous }
import ./samples { all_of_march, during, in_march, since, toys }
import ./scene { add_account, add_flat_district, admin, enter, return_one, sell, with_server }
import ./tax_table { Exemption, Holiday }

with scenarios
with Keys, KeyChecks = scene.secrets()

test "anyone may ask whether the server is running" {
  with_server(() => { expect anonymous().get("/healthz").status() == 200 })
}

test "only an admin hands out tokens, and a new token ends the last one" {
  with_server(() => {
    ann = add_account("ann", "accountant")
    expect ann.get("/districts").status() == 200
    expect anonymous().get("/districts").status() == 401
    expect ann.post("/accounts", `{"name":"bo","role":"admin"}`).status() == 403
    expect ann.post("/accounts/2/token", "").status() == 403
    expect admin().post("/accounts/2/token", "").status() == 201
    expect ann.get("/districts").status() == 401
  })
}

test "the first account gets no new token, since that couldn't end ADMIN_TOKEN" {
  with_server(() => {
    expect admin().post("/accounts/1/token", "").status() == 409
    expect admin().get("/districts").status() == 200
  })
}

test "an admin whose token is ended can't get a new one by a request that they held open" {
  with_server(() => {
    eve = add_account("eve", "admin")
    statuses = tasks.map_index(2, i => {
      if i == 0 {
        return eve.with_slow_body(2s).post("/accounts/2/token", `{       }`).status()
      }

      scenarios.wait(1s)
      admin().post("/accounts/2/token", "").status()
    })

    expect statuses == [401, 201]
  })
}

test "an admin who renews their token just as it's ended is left with none that works" {
  with_server(() => {
    eve = add_account("eve", "admin")
    replies = tasks.map_index(4, i => {
      if i == 2 { admin().post("/accounts/2/token", "") } else { eve.post("/accounts/2/token", "") }
    })

    // The token in the other admin's reply is the last.
    holder = scene.with_token("holder", replies[2].text_at("token"))
    expect holder.get("/districts").status() == 200
  })
}

test "no kind of caller reads or writes once their token is ended, however early they began" {
  district = `{"code":"NEW","name":"New","kind":"city"}`
  (role, method, path, body, usual_status) = each(
    ("checkout", "POST", "/orders", scene.order_body("A", "03-10", [toys(100)]), 201),
    ("accountant", "POST", "/districts", Text(district), 201),
    ("accountant", "DELETE", "/rates/1", Text("        "), 204),
    ("accountant", "GET", "/districts", Text("        "), 200),
    ("accountant", "GET", "/districts/FR/rates", Text("        "), 200),
    ("accountant", "GET", "/reports/no-district?{in_march}", Text("        "), 200),
    ("accountant", "GET", "/districts/FR/affected-sales?{in_march}", Text("        "), 200),
    ("accountant", "GET", "/districts/FR/filing-preview?{in_march}", Text("        "), 200),
    ("accountant", "POST", "/districts/FR/filings", all_of_march, 201),
    ("admin", "POST", "/accounts", Text(`{"name":"spare","role":"admin"}`), 201),
    ("admin", "GET", "/accounts", Text("        "), 200),
    ("admin", "DELETE", "/accounts/3/token", Text("        "), 204),
  )
  is_ended = each(true, false)
  (ending, ending_status) = each(("POST", 201), ("DELETE", 204))

  with_server(() => {
    _ = add_flat_district("FR", 5)
    eve = add_account("eve", role)
    _ = add_account("ann", role)
    statuses = tasks.map_index(2, i => {
      if i == 0 {
        return eve.with_slow_body(2s).call(method, path, body).status()
      }

      scenarios.wait(1s)
      admin().call(ending, "/accounts/{if is_ended { 2 } else { 3 }}/token", "").status()
    })

    expect statuses == [if is_ended { 401 } else { usual_status }, ending_status]
  })
}

test "a checkout client sells and returns, and a stranger can't" {
  is_allowed = each(true, false)
  with_server(() => {
    client = if is_allowed { add_account("shop", "checkout") } else { anonymous() }
    piece = `{"reference":"R","returned_on":"2026-03-11","items":[{"item":0,"quantity":1}]}`
    statuses = [
      client.post("/orders", scene.order_body("A", "03-10", [toys(100)])).status(),
      client.get("/orders/A").status(),
      client.post("/orders/A/returns", piece).status(),
      client.get("/orders/A/returns").status(),
    ]

    expect statuses == if is_allowed { [201, 200, 201, 200] } else { [401; 4] }
  })
}

fn set_up_examples(name: Str) -> Customer {
  district = name.upper_ascii()
  rate = add_flat_district(district, 5)
  _ = enter(district, "exemptions", Exemption { category: "food", period: since("03-01") })
  _ = enter(district, "holidays", Holiday {
    max_price_cents: 100,
    period: during("03-09", "03-11"),
  })

  _ = admin().put("{rate}/period", json.encode(since("03-11")))
  sell(name, "03-10", [toys(333, 3), toys(50)])
  return_one(name, "R", "03-11")
  _ = admin().put("{rate}/period", json.encode(since("03-01")))
  _ = admin().get("{rate}/affected-sales")
  _ = admin().get("/districts/{district}/affected-sales?{in_march}")
  _ = admin().get("/reports/owed?{in_march}")
  _ = admin().get("/reports/no-district?{in_march}")
  _ = admin().get("/districts/{district}/filing-preview?{in_march}")
  filing = admin().post("/districts/{district}/filings", all_of_march)
  _ = admin().get("/districts/{district}/filings")
  _ = admin().get("/filings/{filing.int_at("id")}/lines")
  _ = admin().post("/filings/{filing.int_at("id")}/withdrawal", "")
  _ = admin().post("/districts/{district}/filings", all_of_march)
  Customer { people: [admin(), add_account(name, "checkout")] }
}

test "no generated request panics or breaks a rule of the database" (seed: request_search.Seed) {
  set_time_limit(5m)
  request_search.run(with_server, seed, set_up_examples)
}
