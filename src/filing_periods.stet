// Decides which periods a district may file or withdraw, and how far back each reaches. A withdrawn
// period no longer counts as filed.
import ./dates { Dates }
import ./tax_table { Day }

pub fn is_short_enough(period: Dates) -> Bool {
  period.through.day_number() - period.from.day_number() + 1 <= 366
}

// How a period fits with those that have been filed. `at` is a position among them.
pub type Fit = filed(at: Int) | next(reach: Dates) | not_next

spec fn covers(period: Dates, day: Day) -> Bool {
  period.from.day_number() <= day.day_number() <= period.through.day_number()
}

// Whether each period starts the day after the one before it ends.
spec fn is_unbroken(periods: [Dates]) -> Bool {
  every at in 1..periods.size {
    periods[at].from.day_number() == periods[at - 1].through.day_number() + 1
  }
}

spec fn ends_with_latest(periods: [Dates]) -> Bool {
  every period in periods {
    period.through.day_number() <= periods[periods.size - 1].through.day_number()
  }
}

// `filed` has the district's periods, oldest first.
pub fn fit_of(period: Dates, filed: List<Dates>) -> Fit {
  claim (result is :filed(_)) == filed.has(period)
  claim if result is :filed(at) { 0 <= at < filed.size and filed[at] == period }
  claim if is_unbroken(filed) and not filed.has(period) {
    (result is :next(_)) == is_unbroken(filed + [period])
  }

  claim if result is :next(reach) {
    reach.from == (filed + [period])[0].from and reach.through == period.through
  }

  // No day is filed twice.
  claim if result is :next(_) and ends_with_latest(filed) {
    every day: Day {
      every earlier in filed { not (covers(earlier, day) and covers(period, day)) }
    }
  }

  if filed.find(period) is some(at) { return :filed(at) }
  last = filed.last() else return :next(period)
  if period.from.day_number() != last.through.day_number() + 1 { return :not_next }
  :next(Dates { from: filed[0].from, through: period.through })
}

spec fn without(periods: [Dates], at: Int) -> List<Dates> { periods[..at] + periods[at + 1..] }

// Withdrawing an earlier one would leave days that a later filing reaches in no filing, for good.
pub fn may_withdraw(at: Int, filed: List<Dates>) -> Bool {
  require 0 <= at < filed.size

  // It's allowed exactly when it leaves no gap, and its days can then be filed again.
  claim if is_unbroken(filed) and ends_with_latest(filed) and covers(filed[at], filed[at].from) {
    result == is_unbroken(without(filed, at) + [filed[at]])
  }

  at == filed.size - 1
}
