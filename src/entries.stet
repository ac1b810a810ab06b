// Accountants maintain each district's dated entries. A change here only bears on the orders that
// are submitted after it, since a sale keeps its own copy of its terms.
import error
import format { Flat }
import json { Json }
import sql { Row }
import server/db { Page, Tx }
import server/http { Created }
import server/owned
import server/row
import server/verbs { Verbs }
import ./access { Accountant, Writable }
import ./codes { DistrictCode }
import ./districts
import ./queues { Queue }
import ./tax_table { Exemption, Holiday, Membership, Period, Rate }

pub fn add_routes(edit router: http.Router<access.Identity>) {
  router.change("POST /districts/:district/rates", add_rate)
  router.change("PUT /rates/:id/period", move_rate)
  router.change("DELETE /rates/:id", delete_rate)

  router.change("POST /districts/:district/memberships", add_membership)
  router.change("PUT /memberships/:id/period", move_membership)
  router.change("DELETE /memberships/:id", delete_membership)

  router.change("POST /districts/:district/exemptions", add_exemption)
  router.change("PUT /exemptions/:id/period", move_exemption)
  router.change("DELETE /exemptions/:id", delete_exemption)

  router.change("POST /districts/:district/holidays", add_holiday)
  router.change("PUT /holidays/:id/period", move_holiday)
  router.change("DELETE /holidays/:id", delete_holiday)

  router.with(Queue.pages.options(), group => {
    group.read("GET /districts/:district/rates", list_rates)
    group.read("GET /districts/:district/memberships", list_memberships)
    group.read("GET /districts/:district/exemptions", list_exemptions)
    group.read("GET /districts/:district/holidays", list_holidays)
  })
}

// In JSON, the fields of `terms` stand beside the id.
data Entry<T> { id: Int, terms: Flat<T> }
Entry<T: Json> is Json
Entry<T: Row> is Row

type Paging = owned.Wanted<100>

fn list_entries<Terms: Row + Owned, T: sql.Named>(
  by: Accountant,
  entries: sql.Rows<T>,
  district: DistrictCode,
  paging: Paging,
) -> Page<Entry<Terms>> {
  Queue.pages.read(by, tx => {
    districts.check_exists(by, edit tx, district)
    tx.page<Entry<Terms>>(entries.where("district = {district}"), "id", paging.page())
  })
}

fn set_period<T: sql.Named>(edit tx: Tx, entries: Writable<T>, id: Int, period: Period) {
  tx.must_change("""
    update {entries} set starts_on = {period.starts_on}, ends_on = {period.ends_on} where id = {id}
    """)
}

// ## Rates

fn add_rate(
  by: Accountant,
  edit tx: Tx,
  district: DistrictCode,
  new: Rate,
) -> Created<Entry<Rate>> {
  districts.check_exists(by, edit tx, district)
  added = tx.execute_one<Entry<Rate>>("""
    insert into {access.rates_to_edit(by)} (district, percent, starts_on, ends_on)
    values ({district}, {new.percent}, {new.period.starts_on}, {new.period.ends_on})
    on conflict do nothing returning *
    """)

  Created(added else fail error.conflict("The district has a rate that starts on that day."))
}

fn list_rates(by: Accountant, district: DistrictCode, paging: Paging) -> Page<Entry<Rate>> {
  list_entries(by, access.rates(), district, paging)
}

fn move_rate(by: Accountant, edit tx: Tx, id: Int, period: Period) {
  set_period(edit tx, access.rates_to_edit(by), id, period)
}

fn delete_rate(by: Accountant, edit tx: Tx, id: Int) {
  tx.must_change("delete from {access.rates_to_edit(by)} where id = {id}")
}

// ## Memberships

fn add_membership(
  by: Accountant,
  edit tx: Tx,
  district: DistrictCode,
  new: Membership,
) -> Created<Entry<Membership>> {
  districts.check_exists(by, edit tx, district)
  added = tx.execute_one<Entry<Membership>>("""
    insert into {access.memberships_to_edit(by)} (district, postal_code, starts_on, ends_on)
    values ({district}, {new.postal_code}, {new.period.starts_on}, {new.period.ends_on})
    returning *
    """)

  Created(row.required(added))
}

fn list_memberships(
  by: Accountant,
  district: DistrictCode,
  paging: Paging,
) -> Page<Entry<Membership>> {
  list_entries(by, access.memberships(), district, paging)
}

fn move_membership(by: Accountant, edit tx: Tx, id: Int, period: Period) {
  set_period(edit tx, access.memberships_to_edit(by), id, period)
}

fn delete_membership(by: Accountant, edit tx: Tx, id: Int) {
  tx.must_change("delete from {access.memberships_to_edit(by)} where id = {id}")
}

// ## Exemptions

fn add_exemption(
  by: Accountant,
  edit tx: Tx,
  district: DistrictCode,
  new: Exemption,
) -> Created<Entry<Exemption>> {
  districts.check_exists(by, edit tx, district)
  added = tx.execute_one<Entry<Exemption>>("""
    insert into {access.exemptions_to_edit(by)} (district, category, starts_on, ends_on)
    values ({district}, {new.category}, {new.period.starts_on}, {new.period.ends_on})
    returning *
    """)

  Created(row.required(added))
}

fn list_exemptions(
  by: Accountant,
  district: DistrictCode,
  paging: Paging,
) -> Page<Entry<Exemption>> {
  list_entries(by, access.exemptions(), district, paging)
}

fn move_exemption(by: Accountant, edit tx: Tx, id: Int, period: Period) {
  set_period(edit tx, access.exemptions_to_edit(by), id, period)
}

fn delete_exemption(by: Accountant, edit tx: Tx, id: Int) {
  tx.must_change("delete from {access.exemptions_to_edit(by)} where id = {id}")
}

// ## Holidays

fn add_holiday(
  by: Accountant,
  edit tx: Tx,
  district: DistrictCode,
  new: Holiday,
) -> Created<Entry<Holiday>> {
  districts.check_exists(by, edit tx, district)
  added = tx.execute_one<Entry<Holiday>>("""
    insert into {access.holidays_to_edit(by)}
      (district, category, max_price_cents, starts_on, ends_on)
    values ({district}, {new.category}, {new.max_price_cents},
      {new.period.starts_on}, {new.period.ends_on})
    on conflict do nothing returning *
    """)

  Created(added else fail error.conflict("The district already has that holiday."))
}

fn list_holidays(by: Accountant, district: DistrictCode, paging: Paging) -> Page<Entry<Holiday>> {
  list_entries(by, access.holidays(), district, paging)
}

fn move_holiday(by: Accountant, edit tx: Tx, id: Int, period: Period) {
  set_period(edit tx, access.holidays_to_edit(by), id, period)
}

fn delete_holiday(by: Accountant, edit tx: Tx, id: Int) {
  tx.must_change("delete from {access.holidays_to_edit(by)} where id = {id}")
}
