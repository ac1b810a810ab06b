// Short ways to write the values that tests of the arithmetic need.
import time { Date }
import ./tax_table { Day, Period }

pub fn march(day: Int) -> Day { Date.of(2027, 3, day) else panic("March has that day") }

pub fn since(first: Int) -> Period { Period { starts_on: march(first) } }

pub fn during(first: Int, last: Int) -> Period {
  Period { starts_on: march(first), ends_on: march(last) }
}
