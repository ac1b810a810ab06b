import ./samples { day_of, during, since }

test "a postal area is in a district from its first day through its last" {
  memberships = [Membership { postal_code: "10001", period: during("03-05", "03-10") }]
  city = TaxTable { district: "CITY", memberships }
  expect ["03-04", "03-05", "03-10", "03-11"].map(day => city.contains("10001", day_of(day)))
    == [false, true, true, false]
  expect not city.contains("10002", day_of("03-05"))
}

test "the rate that started last applies, in whatever order they were entered" {
  var state = TaxTable {
    district: "FR",
    rates: [
      Rate { percent: 9, period: during("03-10", "03-12") },
      Rate { percent: 5, period: since("03-02") },
      Rate { percent: 6, period: since("03-20") },
    ],
  }

  if each(false, true) { state.rates.reverse() }
  expect state.rate_on(day_of("03-01")) is none
  expect state.rate_on(day_of(each("03-02", "03-09", "03-13", "03-19")))?.percent == some(5)
  expect state.rate_on(day_of(each("03-10", "03-12")))?.percent == some(9)
  expect state.rate_on(Date { year: 9999, month: 12, day: 31 })?.percent == some(6)
}

test "exemptions and holidays keep to their own products, prices and days" {
  state = TaxTable {
    district: "FR",
    exemptions: [Exemption { category: "food", period: since("03-05") }],
    holidays: [
      Holiday { category: "clothing", max_price_cents: 10_000, period: during("03-06", "03-07") },
      Holiday { period: during("03-20", "03-20") },
    ],
  }

  expect state.treatment("food", 100, day_of("03-04")) == :taxed
  expect state.treatment("food", 100, day_of(each("03-05", "03-20"))) == :exempt
  expect state.treatment("clothing", 10_000, day_of(each("03-06", "03-07"))) == :holiday
  expect state.treatment("clothing", 10_000, day_of(each("03-05", "03-08"))) == :taxed
  expect state.treatment("clothing", 10_001, day_of("03-06")) == :taxed
  expect state.treatment("toys", 100, day_of("03-06")) == :taxed
  expect state.treatment("toys", 999_999, day_of("03-20")) == :holiday
}

expect json.try_decode<Period>(`{"starts_on":"2026-03-02","ends_on":"2026-03-01"}`) is none
expect json.try_decode<Period>(`{"starts_on":"0000-03-02"}`) is none
