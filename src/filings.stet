// Accountants file a district's periods, one after another, and withdraw them newest first.
import error
import format { Flat }
import json { Json }
import sql { Row }
import server/db { Page, Tx }
import server/http { Created }
import server/owned
import server/row
import server/verbs { Verbs }
import ./access { Accountant }
import ./codes { DistrictCode }
import ./dates { Dates }
import ./districts
import ./figures { Figures }
import ./filing_lines { Line }
import ./filing_periods
import ./queues { Queue }
import ./tax_table { Day }

pub fn add_routes(edit router: http.Router<access.Identity>) {
  // These pass over the district's sales within reach, so they take longer each year, or wait for
  // one that does.
  router.with(Queue.filings.options(), slow => {
    slow.write("POST /districts/:district/filings", submit_filing)
    slow.read("GET /districts/:district/filing-preview", show_preview)
    slow.write("POST /filings/:id/withdrawal", submit_withdrawal)
  })

  router.with(Queue.pages.options(), group => {
    group.read("GET /districts/:district/filings", list_filings)
    group.read("GET /filings/:id/lines", list_lines)
  })
}

data NewFiling is Json { from: Day, through: Day }

// A preview has no `id` and no `withdrawn`.
data Filing is Json {
  id: Int?,
  withdrawn: Bool?,
  district: DistrictCode,
  from: Day,
  through: Day,
  figures: Flat<Figures>,
}

fn submit_filing(by: Accountant, district: DistrictCode, new: NewFiling) -> Created<Filing> {
  period = Dates { from: new.from, through: new.through }
  check_dates(period)
  Created(Queue.filings.change_for(district, by, tx => file(by, edit tx, district, period)))
}

fn file(by: Accountant, edit tx: Tx, district: DistrictCode, period: Dates) -> Filing {
  districts.check_exists(by, edit tx, district)
  standing = filings_that_stand(by, edit tx, district)
  filed = match filing_periods.fit_of(period, periods_of(standing)) {
    :filed(at) => standing[at]  // A retry gets the first reply.
    :next(reach) => save(by, edit tx, district, period, reach)
    :not_next => fail not_next()
  }

  load(by, edit tx, filed)
}

// It's as quick as a page once it has its district's lock, so it doesn't wait for others' filings.
fn submit_withdrawal(by: Accountant, id: Int) -> Filing {
  district = Queue.pages.read(by, tx => find(by, edit tx, id)).district
  Queue.pages.change_for(district, by, tx => withdraw(by, edit tx, id))
}

fn withdraw(by: Accountant, edit tx: Tx, id: Int) -> Filing {
  filed = find(by, edit tx, id)

  // A retry doesn't find it among these, and so changes nothing.
  standing = filings_that_stand(by, edit tx, filed.district)
  if standing.find(filed) is some(at) {
    if not filing_periods.may_withdraw(at, periods_of(standing)) {
      fail error.conflict(
        "The district's later filings have to be withdrawn first.",
        code: "later_filing_stands",
      )
    }

    tx.must_change("update {access.filings(by)} set withdrawn = true where id = {id}")
  }

  load(by, edit tx, FilingRow { ..filed, withdrawn: true })
}

fn show_preview(by: Accountant, district: DistrictCode, period: Dates) -> Filing {
  check_dates(period)
  Queue.filings.read_for(district, by, tx => preview_of(by, edit tx, district, period))
}

fn preview_of(by: Accountant, edit tx: Tx, district: DistrictCode, period: Dates) -> Filing {
  districts.check_exists(by, edit tx, district)
  standing = filings_that_stand(by, edit tx, district)
  totals = match filing_periods.fit_of(period, periods_of(standing)) {
    :filed(at) => filing_lines.saved_totals(by, edit tx, standing[at].id)
    :next(reach) => filing_lines.unfiled_totals(by, edit tx, district, period, reach)
    :not_next => fail not_next()
  }

  Filing {
    id: none,
    withdrawn: none,
    district,
    from: period.from,
    through: period.through,
    figures: Flat(Figures(totals)),
  }
}

fn list_filings(by: Accountant, district: DistrictCode, paging: owned.Wanted<100>) -> Page<Filing> {
  Queue.pages.read(by, tx => {
    districts.check_exists(by, edit tx, district)
    rows = access.filings(by).where("district = {district}")
    page = tx.page<FilingRow>(rows, "id", paging.page())
    Page { items: page.items.map(filed => load(by, edit tx, filed)), next: page.next }
  })
}

fn list_lines(by: Accountant, id: Int, paging: owned.Wanted<100>) -> Page<Line> {
  Queue.pages.read(by, tx => {
    filed = find(by, edit tx, id)
    filing_lines.page_of(by, edit tx, filed.id, paging.page())
  })
}

fn check_dates(period: Dates) {
  period.check_order()
  error.check(filing_periods.is_short_enough(period), "The period can't be over 366 days.")
}

fn not_next() -> error.Error {
  error.conflict(
    "A filing has to start the day after the district's last one ended.",
    code: "out_of_turn",
  )
}

// ## Storage

data FilingRow is Row {
  id: Int,
  district: DistrictCode,
  starts_on: Day,
  ends_on: Day,
  withdrawn: Bool,
}

fn periods_of(filings: [FilingRow]) -> List<Dates> {
  filings.map(filed => Dates { from: filed.starts_on, through: filed.ends_on })
}

fn find(by: Accountant, edit tx: Tx, id: Int) -> FilingRow {
  error.found(tx.find<FilingRow>(access.filings(by), id))
}

fn filings_that_stand(by: Accountant, edit tx: Tx, district: DistrictCode) -> List<FilingRow> {
  tx.all<FilingRow>("""
    select * from {access.filings(by)} where district = {district} and not withdrawn
    order by starts_on
    """)
}

fn save(
  by: Accountant,
  edit tx: Tx,
  district: DistrictCode,
  period: Dates,
  reach: Dates,
) -> FilingRow {
  id = row.required(tx.execute_one<Int>("select nextval('filing_id_seq')"))
  filing_lines.save(by, edit tx, id, district, period, reach)
  filed = FilingRow {
    id,
    district,
    starts_on: period.from,
    ends_on: period.through,
    withdrawn: false,
  }

  tx.insert(access.filings(by), filed)
  filed
}

fn load(by: Accountant, edit tx: Tx, filed: FilingRow) -> Filing {
  Filing {
    id: filed.id,
    withdrawn: filed.withdrawn,
    district: filed.district,
    from: filed.starts_on,
    through: filed.ends_on,
    figures: Flat(Figures(filing_lines.saved_totals(by, edit tx, filed.id))),
  }
}
