// Who is calling, and which rows they may reach. A statement takes each table from one of these
// functions.

import error
import json { Json }
import keys
import sql { Row }
import server/auth
import server/db { Tx }
import server/http { SignedIn }
import server/tables
import server/verbs
import ./kinds { Kind }

// ## Callers

// The library knows a role by its position.
pub type Role = auditor | marketer | clerk | admin
pub Role is Json
pub Role is Row

// The account that a request signed in to, and the stored token that it used. ADMIN_TOKEN isn't
// stored.
pub type Login { account_id: Int, token_hash: [u8; 32]? }

// Any of the staff, whose token still works.
pub check Employee { pub account_id: Int }

pub Employee is verbs.Caller<Login> {
  checks = ["token"]
  fn admit(take by: SignedIn<Login>, _given: (), edit tx: Tx) -> Employee { confirm(by, edit tx) }
}

// Manages accounts and wordings.
pub check Admin { pub caller: Employee }

pub Admin is verbs.Caller<Login> {
  checks = ["admin"]
  fn admit(take by: SignedIn<Login>, _given: (), edit tx: Tx) -> Admin {
    Admin { caller: admit_as(:admin, by, edit tx) }
  }
}

// Enters grants and withdrawals.
pub check Clerk { pub caller: Employee }

pub Clerk is verbs.Caller<Login> {
  checks = ["clerk"]
  fn admit(take by: SignedIn<Login>, _given: (), edit tx: Tx) -> Clerk {
    Clerk { caller: admit_as(:clerk, by, edit tx) }
  }
}

// Corrects mistaken entries, of the kinds that `permit` allows.
pub check Corrector { clerk: Clerk, is_admin: Bool }

pub Corrector is verbs.Caller<Login> {
  checks = ["clerk"]
  fn admit(take by: SignedIn<Login>, _given: (), edit tx: Tx) -> Corrector {
    is_admin = by.role == Int(Role.admin)
    Corrector { clerk: Clerk { caller: admit_as(:clerk, by, edit tx) }, is_admin }
  }
}

// The caller may correct entries of this kind.
pub check Permit { pub kind: Kind, pub clerk: Clerk }

pub fn Corrector.permit(self, kind: Kind) -> Permit {
  if kind != :grant and not @is_admin { fail error.forbidden() }
  Permit { kind, clerk: @clerk }
}

// Reports the messages that were sent.
pub check Marketer { pub caller: Employee }

pub Marketer is verbs.Caller<Login> {
  checks = ["marketer"]
  fn admit(take by: SignedIn<Login>, _given: (), edit tx: Tx) -> Marketer {
    Marketer { caller: admit_as(:marketer, by, edit tx) }
  }
}

// Reviews the messages that were sent.
pub check Auditor { pub caller: Employee }

pub Auditor is verbs.Caller<Login> {
  checks = ["auditor"]
  fn admit(take by: SignedIn<Login>, _given: (), edit tx: Tx) -> Auditor {
    Auditor { caller: admit_as(:auditor, by, edit tx) }
  }
}

// An admin may do any role's work.
fn admit_as(role: Role, by: SignedIn<Login>, edit tx: Tx) -> Employee {
  if by.role != Int(role) and by.role != Int(Role.admin) { fail error.forbidden() }
  confirm(by, edit tx)
}

// A token can end while its request waits, for its own body or for the database. So it's looked up
// again here, and a change holds the account's lock from then until it has been saved.
fn confirm(by: SignedIn<Login>, edit tx: Tx) -> Employee {
  account_id = by.id.account_id
  if by.id.token_hash is some(hash) {
    tx.lock(by.owner())
    _ = tx.one<Int>("""
      select id from {Accounts.rows()} where id = {account_id} and token_hash = {hash}
      """)
      else fail error.new(401, "That token has been revoked or replaced.", code: "token_ended")
  }

  Employee { account_id }
}

// Waits for the account's changes that are under way, so none is saved after its old token ends.
pub fn set_token(admin: Admin, edit tx: Tx, id: Int, hash: [u8; 32]?) {
  if id == first_admin_id {
    fail error.conflict("To change that token, set ADMIN_TOKEN.", code: "token_is_a_setting")
  }

  tx.lock(http.any_owner(name_of(id)))
  tx.must_change("update {accounts(admin)} set token_hash = {hash} where id = {id}")
}

// The first migration adds this account.
const first_admin_id = 1

data TokenOwner is Row { id: Int, role: Role }

// The first admin's token is a setting. Every other is stored, as its hash.
pub fn sign_in(request: http.SignInRequest, admin_token: keys.Key) -> auth.SignIn<Login> {
  proof = auth.verify_key("ADMIN_TOKEN", request.bearer(), admin_token) catch e {
    return auth.key_unavailable(e)
  }

  if proof is not none {
    first_admin = Login { account_id: first_admin_id, token_hash: none }
    return auth.by_proof_lookup_with_id(
      proof,
      _ => :found(first_admin, Int(Role.admin)),
      login => name_of(login.account_id),
    )
  }

  auth.by_hash_with_id(
    request.bearer(),
    hash => {
      owner = Accounts.whole().find_by_token<TokenOwner>("token_hash", hash) else return :unknown
      :found(Login { account_id: owner.id, token_hash: hash }, Int(owner.role))
    },
    login => name_of(login.account_id),
  )
}

// The library keeps an account's lock and its idempotency keys under this name.
fn name_of(account_id: Int) -> Text { "{account_id}" }

// ## Tables
// The service is for one organization, and all of its staff may read its consent records.

pub type Accounts {}
Accounts is tables.Shared { name = "account" }

pub fn accounts(_: Admin) -> sql.Writable<Accounts, sql.Everyone> { Accounts.rows() }

pub type LedgerClock {}
LedgerClock is tables.Shared { name = "ledger_clock" }

// package.stet lets only ledger.stet call this.
pub fn clock() -> sql.Writable<LedgerClock, sql.Everyone> { LedgerClock.rows() }

pub type Wordings {}
Wordings is tables.Shared { name = "wording" }

pub fn wordings() -> sql.Rows<Wordings> { Wordings.rows().read_only() }
pub fn wordings_to_add(_: Admin) -> sql.Writable<Wordings, sql.Everyone> { Wordings.rows() }

pub type Grants {}
Grants is tables.Shared { name = "consent_grant" }

pub fn grants() -> sql.Rows<Grants> { Grants.rows().read_only() }
pub fn grants_to_add(_: Clerk) -> sql.Writable<Grants, sql.Everyone> { Grants.rows() }

pub type Withdrawals {}
Withdrawals is tables.Shared { name = "withdrawal" }

pub fn withdrawals() -> sql.Rows<Withdrawals> { Withdrawals.rows().read_only() }

pub fn withdrawals_to_add(_: Clerk) -> sql.Writable<Withdrawals, sql.Everyone> {
  Withdrawals.rows()
}

pub type Messages {}
Messages is tables.Shared { name = "message" }

pub fn messages(_: Auditor) -> sql.Rows<Messages> { Messages.rows().read_only() }
pub fn messages_to_correct(_: Permit) -> sql.Rows<Messages> { Messages.rows().read_only() }
pub fn messages_to_add(_: Marketer) -> sql.Writable<Messages, sql.Everyone> { Messages.rows() }

pub type Corrections {}
Corrections is tables.Shared { name = "correction" }

pub fn corrections() -> sql.Rows<Corrections> { Corrections.rows().read_only() }

pub fn corrections_to_add(_: Permit) -> sql.Writable<Corrections, sql.Everyone> {
  Corrections.rows()
}

pub type Strikes {}
Strikes is tables.Shared { name = "strike" }

pub fn strikes() -> sql.Rows<Strikes> { Strikes.rows().read_only() }
pub fn strikes_to_add(_: Permit) -> sql.Writable<Strikes, sql.Everyone> { Strikes.rows() }
