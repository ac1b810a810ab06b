// Who is calling, and which rows they may reach. A statement takes each table from one of these
// functions. One that takes no caller is for anyone who has signed in.

import error
import json { Json }
import keys
import sql { Row }
import server/auth
import server/db { Tx }
import server/http { SignedIn, Staff }
import server/tables
import server/verbs

// ## Callers

// In order of rank, since the library knows a role by its number. Each may do all that the ones
// before it may.
pub type Role = checkout | accountant | admin
pub Role is Json
pub Role is Row

// The account of ADMIN_TOKEN, which the first migration adds.
pub const admin_id = 1

// Who sent a request. The admin's token is a setting, so it has no hash. Every other is stored.
pub type Identity { account_id: Int, token_hash: [u8; 32]? }

fn Identity.account(self) -> Text { "{@account_id}" }

data TokenOwner is Row { id: Int, role: Role }

pub fn sign_in(request: http.SignInRequest, admin_token: keys.Key) -> auth.SignIn<Identity> {
  proof = auth.verify_key("ADMIN_TOKEN", request.bearer(), admin_token) catch e {
    return auth.key_unavailable(e)
  }

  if proof is not none {
    return auth.by_proof_lookup_with_id(
      proof,
      _ => :found(Identity { account_id: admin_id, token_hash: none }, Int(Role.admin)),
      caller => caller.account(),
    )
  }

  auth.by_hash_with_id(request.bearer(), find_owner, caller => caller.account())
}

fn find_owner(take hash: [u8; 32]) -> auth.LookupResult<Identity> {
  owner = Accounts.whole().find_by_token<TokenOwner>("token_hash", hash) else return :unknown
  :found(Identity { account_id: owner.id, token_hash: hash }, Int(owner.role))
}

// A request is signed in when its headers arrive, and can then wait for its body or for its turn.
// So each kind of caller looks at the token again, in the request's own transaction.
fn check_token(edit tx: Tx, by: SignedIn<Identity>) {
  hash = by.id.token_hash else return
  if tx.one<Int>("select id from {Accounts.readable(by.owner())} where token_hash = {hash}")
      is none {
    fail error.new(401, "That token has been ended.", code: "token_ended")
  }
}

pub check Checkout {}

pub Checkout is verbs.Caller<Identity> {
  checks = ["current token"]
  fn admit(take by: SignedIn<Identity>, _given: (), edit tx: Tx) -> Checkout {
    check_token(edit tx, by)
    Checkout {}
  }
}

pub check Accountant { caller: SignedIn<Identity> }

pub Accountant is verbs.Caller<Identity> {
  checks = ["current token"]
  role = Int(Role.accountant)
  fn admit(take by: SignedIn<Identity>, _given: (), edit tx: Tx) -> Accountant {
    check_token(edit tx, by)
    Accountant { caller: by }
  }
}

// For a handler that begins a transaction of its own.
pub fn Accountant.check_again(self, edit tx: Tx) { check_token(edit tx, @caller) }

pub check Admin { staff: Staff<Identity> }

pub Admin is verbs.Caller<Identity> {
  checks = ["current token"]
  fn admit(take by: Staff<Identity>, _given: (), edit tx: Tx) -> Admin {
    check_token(edit tx, http.caller_of_staff(by))
    Admin { staff: by }
  }
}

// For a handler that has waited for a lock.
pub fn Admin.check_again(self, edit tx: Tx) { check_token(edit tx, http.caller_of_staff(@staff)) }

// ## Tables
// There's one seller, so apart from an account, no row belongs to any one caller.

pub type Writable<T: sql.Named> = sql.Writable<T, sql.Everyone>

pub type Accounts {}

Accounts is tables.OfMember {
  name = "account"
  member_column = "id"
}

pub fn accounts(admin: Admin) -> Writable<Accounts> { Accounts.whole().for_staff(admin.staff) }

pub type Districts {}
Districts is tables.Shared { name = "district" }
pub fn districts(_: Accountant) -> Writable<Districts> { Districts.rows() }

pub type Rates {}
Rates is tables.Shared { name = "rate" }
pub fn rates() -> sql.Rows<Rates> { Rates.rows().read_only() }
pub fn rates_to_edit(_: Accountant) -> Writable<Rates> { Rates.rows() }

pub type Memberships {}
Memberships is tables.Shared { name = "membership" }
pub fn memberships() -> sql.Rows<Memberships> { Memberships.rows().read_only() }
pub fn memberships_to_edit(_: Accountant) -> Writable<Memberships> { Memberships.rows() }

pub type Exemptions {}
Exemptions is tables.Shared { name = "exemption" }
pub fn exemptions() -> sql.Rows<Exemptions> { Exemptions.rows().read_only() }
pub fn exemptions_to_edit(_: Accountant) -> Writable<Exemptions> { Exemptions.rows() }

pub type Holidays {}
Holidays is tables.Shared { name = "holiday" }
pub fn holidays() -> sql.Rows<Holidays> { Holidays.rows().read_only() }
pub fn holidays_to_edit(_: Accountant) -> Writable<Holidays> { Holidays.rows() }

pub type Sales {}
Sales is tables.Shared { name = "sale" }
pub fn sales() -> Writable<Sales> { Sales.rows() }

pub type SaleItems {}
SaleItems is tables.Shared { name = "sale_item" }
pub fn sale_items() -> Writable<SaleItems> { SaleItems.rows() }

pub type SaleDistricts {}
SaleDistricts is tables.Shared { name = "sale_district" }
pub fn sale_districts() -> Writable<SaleDistricts> { SaleDistricts.rows() }

pub type Refunds {}
Refunds is tables.Shared { name = "refund" }
pub fn refunds() -> Writable<Refunds> { Refunds.rows() }

pub type RefundItems {}
RefundItems is tables.Shared { name = "refund_item" }
pub fn refund_items() -> Writable<RefundItems> { RefundItems.rows() }

pub type RefundDistricts {}
RefundDistricts is tables.Shared { name = "refund_district" }
pub fn refund_districts() -> Writable<RefundDistricts> { RefundDistricts.rows() }

pub type Filings {}
Filings is tables.Shared { name = "filing" }
pub fn filings(_: Accountant) -> Writable<Filings> { Filings.rows() }

pub type FilingBatches {}
FilingBatches is tables.Shared { name = "filing_batch" }
pub fn filing_batches(_: Accountant) -> Writable<FilingBatches> { FilingBatches.rows() }
