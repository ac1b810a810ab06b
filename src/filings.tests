import keys
import server/scenarios { Reply }
import ./scene { add_account, add_district, admin, refusal_of, with_server }

with scenarios
with Keys, keys.KeyChecks = scene.secrets()

// A date is in 2026, unless it has a year.
fn dated(day: Str) -> Text {
  if day.size == 5 { "2026-{day}" } else { day }
}

fn period_body(from: Str, through: Str) -> Text {
  json.object().put("from", dated(from)).put("through", dated(through)).finish()
}

fn post(from: Str, through: Str, district: Str = "ST") -> Reply {
  admin().post("/districts/{district}/filings", period_body(from, through))
}

fn filings_of(district: Str) -> Text {
  admin().get("/districts/{district}/filings").json_at("items")
}

fn expect_refused(status: Int, from: Str, through: Str, district: Str = "ST") {
  expect post(from, through, district).status() == status
}

test "each period starts the day after the district's last, and a repeat gets its first reply" {
  with_server(() => {
    for code in ["ST", "CITY"] { add_district(code) }
    (march, summer) = (post("03-01", "03-31"), post("04-01", "08-31"))
    again = post("03-01", "03-31")
    expect march.status() == 201 and again.status() == 201 and again.body == march.body

    expect_refused(409, "09-02", "09-30")
    expect_refused(409, "08-31", "09-30")
    expect_refused(409, "03-01", "03-30")
    expect_refused(409, "03-01", "08-31")
    expect_refused(409, "02-01", "02-28")

    expect post("03-15", "03-15", "CITY").status() == 201
    expect filings_of("ST") == "[{march.body},{summer.body}]"
    after = admin().get("/districts/ST/filings?limit=1").text_at("next")
    expect admin().get("/districts/ST/filings?after={after}").json_at("items") == "[{summer.body}]"
  })
}

test "a period has two good dates in order, and up to 366 days" {
  with_server(() => {
    add_district("ST")
    expect admin().post("/districts/ST/filings", `{"from":"2026-09-01"}`).status() == 400
    expect_refused(400, "09-01", "08-31")
    expect_refused(400, "09-01", "09-31")
    expect_refused(400, "0000-12-31", "0001-01-01")
    expect_refused(400, "09-01", "2027-09-02")
    expect post("09-01", "2027-09-01").status() == 201
  })
}

test "the first and the last days of the calendar can be filed" {
  day = each("0001-01-01", "9999-12-31")
  with_server(() => {
    add_district("ST")
    for _ in 0..2 { expect post(day, day).text_at("through") == day }
    expect_refused(409, "03-01", "03-31")
  })
}

test "filings are for accountants, and for districts that exist" {
  (role, is_allowed) = each(("accountant", true), ("checkout", false))
  with_server(() => {
    add_district("ST")
    client = add_account("ann", role)
    expect client.post("/districts/ST/filings", period_body("03-01", "03-31")).status()
      == if is_allowed { 201 } else { 403 }

    paths: [Str] = ["/districts/ST/filings"]
    for path in paths {
      expect client.get(path).status() == if is_allowed { 200 } else { 403 }
    }

    expect_refused(404, "03-01", "03-31", "NOPE")
    expect admin().get("/districts/NOPE/filings").status() == 404
  })
}

test "the database refuses to change a filing, or to keep one that's out of turn" {
  with_server(() => {
    add_district("ST")
    _ = post("03-01", "03-31")
    expect refusal_of("update filing set ends_on = ends_on + 1").contains("filing_is_final")
    expect refusal_of("delete from filing").contains("filing_is_kept")
    for day in ["2026-02-28", "2026-03-31", "2026-04-02"] {
      expect refusal_of("insert into filing values (9, 'ST', {day}::text::date, {day}::text::date)")
        .contains("filing_follows_last")
    }
  })
}
