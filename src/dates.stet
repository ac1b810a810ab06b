// The days that a report is asked for, with both included.
import error
import server/http
import ./tax_table { Day }

pub data Dates { from: Day, through: Day }
pub Dates is http.Query

pub fn Dates.check_order(self) {
  error.check(@from <= @through, "The period can't end before it starts.")
}
