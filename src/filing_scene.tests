// Helpers for the tests that file and withdraw. The district is ST unless it's given.
import json
import server/scenarios { Reply }
import ./samples { during, period_body, period_query, since, toys }
import ./scene { add_district, admin, enter, items_of, sell }
import ./tax_table { Exemption, Holiday, Membership, Rate }

pub fn post_filing(from: Str, through: Str, district: Str = "ST") -> Reply {
  admin().post("/districts/{district}/filings", period_body(from, through))
}

pub fn preview(from: Str, through: Str, district: Str = "ST") -> Reply {
  admin().get("/districts/{district}/filing-preview?{period_query(from, through)}")
}

pub fn filings_of(district: Str) -> Text {
  admin().get("/districts/{district}/filings").json_at("items")
}

pub fn expect_refused(status: Int, from: Str, through: Str, district: Str = "ST") {
  expect preview(from, through, district).status() == status
  expect post_filing(from, through, district).status() == status
}

pub fn expect_filed(from: Str, through: Str, district: Str = "ST") -> Reply {
  reply = post_filing(from, through, district)
  expect reply.status() == 201 and reply.json_at("withdrawn") == "false"
  reply
}

pub fn withdrawal_path(filing: Reply) -> Text { "/filings/{filing.int_at("id")}/withdrawal" }

pub fn post_withdrawal(filing: Reply) -> Reply { admin().post(withdrawal_path(filing), "") }

pub fn as_withdrawn(filing: Reply) -> Text {
  filing.body.replace(`"withdrawn":false`, `"withdrawn":true`)
}

pub fn expect_withdrawn(filing: Reply) {
  reply = post_withdrawal(filing)
  expect reply.status() == 200 and reply.json_at("withdrawn") == "true"
  expect reply.body == as_withdrawn(filing)
}

pub fn lines_of(filing: Reply, limit: Int = 3) -> List<Text> {
  items_of("/filings/{filing.int_at("id")}/lines", limit).map(item => {
    line = json.parse(item)
    words = ["kind", "order", "reference", "date"].map(name => line.at(name).text())
    "{words.join(" ").replace("2026-", "")} {line.at("tax_cents").int()}"
  })
}

// It leaves out a group or an adjustment that's all 0.
pub fn figures_of(filing: Reply) -> List<Text> {
  var parts = List<Text>()
  for group in ["sales", "returns", "late_sales", "late_returns"] {
    amounts = [
      "count", "gross_cents", "exempt_cents", "holiday_cents", "taxable_cents", "tax_cents",
    ].map(name => "{filing.int_at("{group}.{name}")}")
    if amounts.any(amount => amount != "0") { parts.push("{group} {amounts.join(", ")}") }
  }

  adjustment = filing.int_at("adjustment_cents")
  if adjustment != 0 { parts.push("adjustment {adjustment}") }
  parts + ["payable {filing.int_at("payable_cents")}"]
}

pub fn owed_to_state(from: Str, through: Str) -> Int {
  admin().get("/reports/owed?{period_query(from, through)}").int_at("items.1.owed_cents")
}

// ## Scenes

pub fn add_state_and_city() {
  for code in ["ST", "CITY"] {
    add_district(code)
    _ = enter(code, "memberships", Membership { postal_code: "10001", period: since("01-01") })
  }

  _ = enter("ST", "rates", Rate { percent: 5, period: since("01-01") })
  _ = enter("CITY", "rates", Rate { percent: 1, period: since("01-01") })
  _ = enter("ST", "exemptions", Exemption { category: "food", period: since("01-01") })
  _ = enter("ST", "holidays", Holiday {
    category: "coats",
    max_price_cents: 10_000,
    period: during("03-10", "03-10"),
  })
}

// Its tax is 50, and its shortfall is 20.
pub fn sell_before_a_late_rate() {
  add_state_and_city()
  sell("A", "03-10", [toys(1000)])
  _ = enter("ST", "rates", Rate { percent: 7, period: since("03-01") })
}

pub fn expect_paid_in_march_alone() {
  expect lines_of(post_filing("03-01", "03-31")) == ["sale A A 03-10 50", "adjustment A A 03-10 20"]
  expect post_filing("03-01", "03-31").int_at("payable_cents") == 70
  expect figures_of(post_filing("04-01", "04-30")) == ["payable 0"]
}
