// One district's dated entries, and what they say about a given day.
import json { Json }
import sql { Row }
import time { Date }
import ./codes { Category, DistrictCode, PostalCode }
import ./money { Percent, Price }

// Postgres has no year 0.
pub type Day = Date where it.year >= 1, "must be in the year 1 or later"

// Both of its days are included. With no `ends_on`, it lasts until further notice.
pub data Period { starts_on: Day, ends_on: Day? = none }
  where starts_on <= (ends_on else starts_on), "can't end before it starts"

pub Period is Json
pub Period is Row

pub fn Period.covers(self, day: Date) -> Bool {
  claim result == not (day < @starts_on or (@ends_on is some(last) and last < day))

  @starts_on <= day and day <= (@ends_on else day)
}

pub data Membership is Json, Row { postal_code: PostalCode, period: Period }
pub data Rate is Json, Row { percent: Percent, period: Period }
pub data Exemption is Json, Row { category: Category, period: Period }

// A holiday with no category is for every product, and one with no price limit for every price.
pub data Holiday is Json, Row {
  category: Category? = none,
  max_price_cents: Price? = none,
  period: Period,
}

// The entries are in no order. A table may leave out those that can't bear on the question at hand.
pub data TaxTable {
  district: DistrictCode,
  memberships: List<Membership> = [],
  rates: List<Rate> = [],
  exemptions: List<Exemption> = [],
  holidays: List<Holiday> = [],
}

pub fn TaxTable.contains(self, postal_code: Str, day: Date) -> Bool {
  claim result
    == any area in @memberships { area.postal_code == postal_code and area.period.covers(day) }

  @memberships.any(area => area.postal_code == postal_code and area.period.covers(day))
}

// Of the rates that cover a day, the one that started last applies. So a new rate takes over with
// no need to end the old one, and the old one comes back after a temporary one.
pub fn TaxTable.rate_on(self, day: Date) -> Rate? {
  claim (result is none) == every rate in @rates { not rate.period.covers(day) }
  claim if result is some(chosen) { @rates.has(chosen) and chosen.period.covers(day) }
  claim if result is some(chosen) {
    every rate in @rates {
      if rate.period.covers(day) { rate.period.starts_on <= chosen.period.starts_on }
    }
  }

  @rates.filter(rate => rate.period.covers(day)).max_by(rate => rate.period.starts_on)
}

pub type Treatment = taxed | exempt | holiday
pub Treatment is Row

pub fn TaxTable.treatment(self, category: Str, price_cents: Price, day: Date) -> Treatment {
  claim (result is :exempt) == any exemption in @exemptions {
    exemption.category == category and exemption.period.covers(day)
  }

  claim if result is not :exempt {
    (result is :taxed) == every holiday in @holidays {
      not holiday.period.covers(day)
        or (holiday.category is some(only) and only != category)
        or (holiday.max_price_cents is some(limit) and price_cents > limit)
    }
  }

  if @exemptions.any(exemption => exemption.category == category and exemption.period.covers(day)) {
    return :exempt
  }

  if @holidays.any(holiday => holiday.spares(category, price_cents, day)) { return :holiday }
  :taxed
}

fn Holiday.spares(self, category: Str, price_cents: Price, day: Date) -> Bool {
  if @category is some(only) and only != category { return false }
  price_cents <= (@max_price_cents else price_cents) and @period.covers(day)
}
