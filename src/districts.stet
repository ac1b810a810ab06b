// Accountants name the districts that levy a tax.
import error
import json { Json }
import sql { Row }
import server/db { Page, Tx }
import server/http { Created }
import server/owned
import server/verbs { Verbs }
import ./access { Accountant }
import ./codes { DistrictCode }
import ./queues { Queue }

pub fn add_routes(edit router: http.Router<access.Identity>) {
  router.change("POST /districts", add_district)
  router.with(Queue.pages.options(), group => group.read("GET /districts", list_districts))
}

type Kind = state | city | special
Kind is Row

type Name = Text where 1 <= it.char_count() <= 200
data District is Json, Row { code: DistrictCode, name: Name, kind: Kind }

fn add_district(accountant: Accountant, edit tx: Tx, new: District) -> Created<District> {
  added = tx.execute_one<District>("""
    insert into {access.districts(accountant)} (code, name, kind)
    values ({new.code}, {new.name}, {new.kind})
    on conflict (code) do nothing returning *
    """)

  Created(added else fail error.conflict("A district has that code.", code: "code_taken"))
}

pub fn check_exists(accountant: Accountant, edit tx: Tx, code: DistrictCode) {
  _ = error.found(
    tx.one<Text>("select code from {access.districts(accountant)} where code = {code}")
  )
}

fn list_districts(accountant: Accountant, paging: owned.Wanted<100>) -> Page<District> {
  Queue.pages.read(
    accountant,
    tx => tx.page<District>(access.districts(accountant), "code", paging.page()),
  )
}
