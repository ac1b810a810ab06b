// Who is calling, and which rows they may reach. A statement takes each table from one of these
// functions. One that takes no caller is for anyone who has signed in.

import json { Json }
import keys
import sql { Row }
import server/auth
import server/http { SignedIn, Staff }
import server/tables
import server/verbs

// ## Callers

// In order of rank, since the library knows a role by its number. Each may do all that the ones
// before it may.
pub type Role = checkout | accountant | admin
pub Role is Json
pub Role is Row

const accountant_rank = 1
claim accountant_rank == Int(Role.accountant)

pub type Checkout = SignedIn<Text>
pub type Accountant = verbs.HasRole<Text, accountant_rank>
pub type Admin = Staff<Text>

// The first migration adds this account.
const admin_id: Str = "1"

data TokenOwner is Row { id: Int, role: Role }

// The admin's token is a setting. Every other is stored, as its hash.
pub fn sign_in(request: http.SignInRequest, admin_token: keys.Key) -> auth.SignIn<Text> {
  proof = auth.verify_key("ADMIN_TOKEN", request.bearer(), admin_token) catch e {
    return auth.key_unavailable(e)
  }

  if proof is not none {
    return auth.by_proof_lookup(proof, _ => :found(copy admin_id, Int(Role.admin)))
  }

  auth.by_hash(request.bearer(), hash => {
    owner = Accounts.whole().find_by_token<TokenOwner>("token_hash", hash) else return :unknown
    :found("{owner.id}", Int(owner.role))
  })
}

// ## Tables
// There's one seller, so apart from an account, no row belongs to any one caller.

pub type Writable<T: sql.Named> = sql.Writable<T, sql.Everyone>

pub type Accounts {}

Accounts is tables.OfMember {
  name = "account"
  member_column = "id"
}

pub fn accounts(admin: Admin) -> Writable<Accounts> { Accounts.whole().for_staff(admin) }

pub type Districts {}
Districts is tables.Shared { name = "district" }
pub fn districts(_: Accountant) -> Writable<Districts> { Districts.rows() }

pub type Rates {}
Rates is tables.Shared { name = "rate" }
pub fn rates() -> sql.Rows<Rates> { Rates.rows().read_only() }
pub fn rates_to_edit(_: Accountant) -> Writable<Rates> { Rates.rows() }

pub type Memberships {}
Memberships is tables.Shared { name = "membership" }
pub fn memberships() -> sql.Rows<Memberships> { Memberships.rows().read_only() }
pub fn memberships_to_edit(_: Accountant) -> Writable<Memberships> { Memberships.rows() }

pub type Exemptions {}
Exemptions is tables.Shared { name = "exemption" }
pub fn exemptions() -> sql.Rows<Exemptions> { Exemptions.rows().read_only() }
pub fn exemptions_to_edit(_: Accountant) -> Writable<Exemptions> { Exemptions.rows() }

pub type Holidays {}
Holidays is tables.Shared { name = "holiday" }
pub fn holidays() -> sql.Rows<Holidays> { Holidays.rows().read_only() }
pub fn holidays_to_edit(_: Accountant) -> Writable<Holidays> { Holidays.rows() }

pub type Sales {}
Sales is tables.Shared { name = "sale" }
pub fn sales() -> Writable<Sales> { Sales.rows() }

pub type SaleItems {}
SaleItems is tables.Shared { name = "sale_item" }
pub fn sale_items() -> Writable<SaleItems> { SaleItems.rows() }

pub type SaleDistricts {}
SaleDistricts is tables.Shared { name = "sale_district" }
pub fn sale_districts() -> Writable<SaleDistricts> { SaleDistricts.rows() }

pub type Refunds {}
Refunds is tables.Shared { name = "refund" }
pub fn refunds() -> Writable<Refunds> { Refunds.rows() }

pub type RefundItems {}
RefundItems is tables.Shared { name = "refund_item" }
pub fn refund_items() -> Writable<RefundItems> { RefundItems.rows() }

pub type RefundDistricts {}
RefundDistricts is tables.Shared { name = "refund_district" }
pub fn refund_districts() -> Writable<RefundDistricts> { RefundDistricts.rows() }
