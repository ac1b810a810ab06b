import ./samples { during, march, since }

test "a postal area is in a district from its first day through its last" {
  memberships = [Membership { postal_code: "10001", period: during(5, 10) }]
  city = TaxTable { district: "CITY", memberships }
  expect [4, 5, 10, 11].map(day => city.contains("10001", march(day))) == [false, true, true, false]
  expect not city.contains("10002", march(5))
}

test "the rate that started last applies, in whatever order they were entered" {
  var state = TaxTable {
    district: "FR",
    rates: [
      Rate { percent: 9, period: during(10, 12) },
      Rate { percent: 5, period: since(2) },
      Rate { percent: 6, period: since(20) },
    ],
  }

  if each(false, true) { state.rates.reverse() }
  expect state.rate_on(march(1)) is none
  expect state.rate_on(march(each(2, 9, 13, 19)))?.percent == some(5)
  expect state.rate_on(march(each(10, 12)))?.percent == some(9)
  expect state.rate_on(Date { year: 9999, month: 12, day: 31 })?.percent == some(6)
}

test "exemptions and holidays keep to their own products, prices and days" {
  state = TaxTable {
    district: "FR",
    exemptions: [Exemption { category: "food", period: since(5) }],
    holidays: [
      Holiday { category: "clothing", max_price_cents: 10_000, period: during(6, 7) },
      Holiday { period: during(20, 20) },
    ],
  }

  expect state.treatment("food", 100, march(4)) == :taxed
  expect state.treatment("food", 100, march(each(5, 20))) == :exempt
  expect state.treatment("clothing", 10_000, march(each(6, 7))) == :holiday
  expect state.treatment("clothing", 10_000, march(each(5, 8))) == :taxed
  expect state.treatment("clothing", 10_001, march(6)) == :taxed
  expect state.treatment("toys", 100, march(6)) == :taxed
  expect state.treatment("toys", 999_999, march(20)) == :holiday
}

expect json.try_decode<Period>(`{"starts_on":"2027-03-02","ends_on":"2027-03-01"}`) is none
expect json.try_decode<Period>(`{"starts_on":"0000-03-02"}`) is none
