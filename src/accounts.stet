// An admin adds and lists accounts, and hands out and ends their tokens.
import error
import json { Json }
import sql { Row }
import server/auth
import server/db { Page, Tx }
import server/http { Created }
import server/owned
import server/row
import server/verbs { Verbs }
import ./access { Admin, Role }

pub fn add_routes(edit router: http.Router<access.Identity>) {
  router.change("POST /accounts", add_account)
  router.read("GET /accounts", list_accounts)

  // A token is never stored, so a retry can't be sent the same one. It gets a new one.
  router.change("POST /accounts/:id/token", replace_token)
  router.change("DELETE /accounts/:id/token", end_token)
}

type Name = Text where 1 <= it.char_count() <= 100

data NewAccount is Json { name: Name, role: Role }
data Added is Json, Row { id: Int }

fn add_account(admin: Admin, edit tx: Tx, new: NewAccount) -> Created<Added> {
  Created(row.required(tx.execute_one<Added>("""
    insert into {access.accounts(admin)} (name, role) values ({new.name}, {new.role})
    returning *
    """)))
}

data Account is Json, Row { id: Int, name: Name, role: Role, has_token: Bool }

// The first account's token is ADMIN_TOKEN, which isn't stored.
fn list_accounts(admin: Admin, paging: owned.Wanted<100>) -> Page<Account> {
  rows: sql.Rows<Account> = """
    select id, name, role, id = {access.admin_id} or token_hash is not null as has_token
    from {access.accounts(admin)}
    """

  db.page<Account>(rows, "id", paging.page())
}

// The account's last token stops working. `must_change` fails with 404 if no row matches.
fn replace_token(admin: Admin, edit tx: Tx, id: Int) -> http.Response {
  check_token_can_end(id)
  wait_for_token_lock(admin, edit tx)
  token = auth.new_token()
  tx.must_change("update {access.accounts(admin)} set token_hash = {token.hash} where id = {id}")
  http.json_with_token(201, "token", token)
}

fn end_token(admin: Admin, edit tx: Tx, id: Int) {
  check_token_can_end(id)
  wait_for_token_lock(admin, edit tx)
  tx.must_change("update {access.accounts(admin)} set token_hash = null where id = {id}")
}

// Tokens change one at a time, so that an admin can't renew or end one just as their own is ended.
fn wait_for_token_lock(admin: Admin, edit tx: Tx) {
  tx.execute("select pg_advisory_xact_lock(hashtextextended(current_schema() || ' tokens', 0))")
  admin.check_again(edit tx)
}

fn check_token_can_end(id: Int) {
  if id == access.admin_id {
    fail error.conflict(
      "That account's token is ADMIN_TOKEN. To end it, change that setting and restart.",
      code: "token_is_a_setting",
    )
  }
}
