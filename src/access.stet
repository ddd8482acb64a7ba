// Who is calling, and which rows they may reach. A statement takes each table from one of these
// functions.

import error
import json { Json }
import keys
import sql { Row }
import server/auth
import server/http { SignedIn, Staff }
import server/tables
import server/verbs

// ## Callers

// The library knows a role by its position, and takes the last for its `Staff`.
pub type Role = auditor | marketer | clerk | admin
pub Role is Json
pub Role is Row

pub type Admin = Staff<Text>

// Enters grants and withdrawals.
pub check Clerk { pub caller: SignedIn<Text> }

pub Clerk is verbs.Caller<Text> {
  checks = ["clerk"]
  fn admit(take by: SignedIn<Text>, _given: (), edit _tx: verbs.NoDatabase) -> Clerk {
    require_role(by, :clerk)
    Clerk { caller: by }
  }
}

// Reports the messages that were sent.
pub check Marketer { pub caller: SignedIn<Text> }

pub Marketer is verbs.Caller<Text> {
  checks = ["marketer"]
  fn admit(take by: SignedIn<Text>, _given: (), edit _tx: verbs.NoDatabase) -> Marketer {
    require_role(by, :marketer)
    Marketer { caller: by }
  }
}

// Reviews the messages that were sent.
pub check Auditor { pub caller: SignedIn<Text> }

pub Auditor is verbs.Caller<Text> {
  checks = ["auditor"]
  fn admit(take by: SignedIn<Text>, _given: (), edit _tx: verbs.NoDatabase) -> Auditor {
    require_role(by, :auditor)
    Auditor { caller: by }
  }
}

// An admin may do any role's work.
fn require_role(caller: SignedIn<Text>, role: Role) {
  if caller.role != Int(role) and caller.role != Int(Role.admin) { fail error.forbidden() }
}

// The first migration adds this account.
const first_admin_id: Str = "1"

data TokenOwner is Row { id: Int, role: Role }

// The first admin's token is a setting. Every other is stored, as its hash.
pub fn sign_in(request: http.SignInRequest, admin_token: keys.Key) -> auth.SignIn<Text> {
  proof = auth.verify_key("ADMIN_TOKEN", request.bearer(), admin_token) catch e {
    return auth.key_unavailable(e)
  }

  if proof is not none {
    return auth.by_proof_lookup(proof, _ => :found(copy first_admin_id, Int(Role.admin)))
  }

  auth.by_hash(request.bearer(), hash => {
    owner = Accounts.whole().find_by_token<TokenOwner>("token_hash", hash) else return :unknown
    :found("{owner.id}", Int(owner.role))
  })
}

pub fn account_id(caller: SignedIn<Text>) -> Int {
  caller.id.to_int() else panic("sign_in only gives out the ids of accounts")
}

// ## Tables
// The service is for one organization, and all of its staff may read its consent records.

pub type Accounts {}
Accounts is tables.Shared { name = "account" }

pub fn accounts(_: Admin) -> sql.Writable<Accounts, sql.Everyone> { Accounts.rows() }

pub type LedgerClock {}
LedgerClock is tables.Shared { name = "ledger_clock" }

// package.stet lets only ledger.stet call this.
pub fn clock() -> sql.Writable<LedgerClock, sql.Everyone> { LedgerClock.rows() }

pub type Wordings {}
Wordings is tables.Shared { name = "wording" }

pub fn wordings() -> sql.Rows<Wordings> { Wordings.rows().read_only() }
pub fn wordings_to_add(_: Admin) -> sql.Writable<Wordings, sql.Everyone> { Wordings.rows() }

pub type Grants {}
Grants is tables.Shared { name = "consent_grant" }

pub fn grants() -> sql.Rows<Grants> { Grants.rows().read_only() }
pub fn grants_to_add(_: Clerk) -> sql.Writable<Grants, sql.Everyone> { Grants.rows() }

pub type Withdrawals {}
Withdrawals is tables.Shared { name = "withdrawal" }

pub fn withdrawals() -> sql.Rows<Withdrawals> { Withdrawals.rows().read_only() }

pub fn withdrawals_to_add(_: Clerk) -> sql.Writable<Withdrawals, sql.Everyone> {
  Withdrawals.rows()
}

pub type Messages {}
Messages is tables.Shared { name = "message" }

pub fn messages(_: Auditor) -> sql.Rows<Messages> { Messages.rows().read_only() }
pub fn messages_to_add(_: Marketer) -> sql.Writable<Messages, sql.Everyone> { Messages.rows() }
