// Staff put mistaken entries right. The entries stay as they were, and a correction is one more
// fact, so the record still shows what staff believed before it.
import error
import json { Json }
import sql { Row }
import server/db { Page, Tx }
import server/http { Created }
import server/owned
import server/row
import server/verbs { Verbs }
import ./access { Clerk, Corrector, Employee, Login, Permit }
import ./grants { NewGrant }
import ./kinds { Kind }
import ./ledger { Receipt, Replacing }
import ./withdrawals { DatedWithdrawal, NewWithdrawal, WithdrawalReceipt }
import ./wordings

pub fn add_routes(edit router: http.Router<Login>) {
  router.change("POST /corrections", correct)
  router.read("GET /corrections", list_corrections)
  router.query("GET /corrections/:id", show_correction)
}

type Ids = List<Int>
  where 1 <= it.size <= 1000 and Set.of(it).size == it.size, "must be 1 to 1,000 different ids"

// The database would refuse a NUL too, but only after the ids had been looked up.
type Reason = Text
  where not it.is_blank() and it.char_count() <= 2000 and not it.has('\0'),
    "must be up to 2,000 characters, and not blank"

data OfGrants { ids: Ids, reason: Reason, replacement: NewGrant? = none }
  where replacement is none or ids.size == 1, "a replacement is for a single id"

data OfWithdrawals { ids: Ids, reason: Reason, replacement: NewWithdrawal? = none }
  where replacement is none or ids.size == 1, "a replacement is for a single id"

data OfMessages { ids: Ids, reason: Reason }

data OfWording { ids: Ids, reason: Reason, is_substantial: Bool }
  where ids.size == 1, "a wording's correction is for a single id"

type NewCorrection =
  | grant(OfGrants)
  | withdrawal(OfWithdrawals)
  | message(OfMessages)
  | wording(OfWording)

NewCorrection is Json { tag = :member("kind") }

fn NewCorrection.kind(self) -> Kind {
  match self {
    :grant(_) => :grant
    :withdrawal(_) => :withdrawal
    :message(_) => :message
    :wording(_) => :wording
  }
}

// What the replacement's own route would answer. Only a withdrawal's has `grants_covered`.
data Replaced is Json { id: Int, recorded_at: Moment, grants_covered: Int? = none }

data Corrected is Json { id: Int, recorded_at: Moment, replacement: Replaced? }

// Both ways of correcting take their stamp before they read anything, so that of two corrections of
// an entry, the second sees the first.
fn correct(corrector: Corrector, edit tx: Tx, new: NewCorrection) -> Created<Corrected> {
  permit = corrector.permit(new.kind())
  Created(match new {
    :grant(of) => {
      replacement = of.replacement.map(grant => Replacement.grant(grant))
      strike_out(permit, edit tx, access.grants(), of.ids, of.reason, replacement)
    }
    :withdrawal(of) => {
      replacement = of.replacement.map(withdrawal => Replacement.withdrawal(withdrawal.dated()))
      strike_out(permit, edit tx, access.withdrawals(), of.ids, of.reason, replacement)
    }
    :message(of) =>
      strike_out(permit, edit tx, access.messages_to_correct(permit), of.ids, of.reason)
    :wording(of) => reclassify(permit, edit tx, of)
  })
}

fn unknown_entry() -> error.Error {
  error.new(422, "There's no such entry.", code: "unknown_entry")
}

fn already_corrected() -> error.Error {
  error.conflict("That correction has already been made.", code: "already_corrected")
}

// ## Correcting a wording

// A wording is never struck out, since customers agreed to it.
fn reclassify(permit: Permit, edit tx: Tx, of: OfWording) -> Corrected {
  stamp = ledger.stamp(edit tx, permit.clerk.caller)
  was_substantial = wordings.is_substantial(edit tx, of.ids[0]) else fail unknown_entry()
  if was_substantial == of.is_substantial { fail already_corrected() }

  id = row.required(tx.execute_one<Int>("""
    insert into {access.corrections_to_add(permit)}
      (kind, ids, reason, is_substantial, recorded_at, recorded_by)
    values ({permit.kind}, {of.ids}::bigint[], {of.reason}, {of.is_substantial},
      {stamp.recorded_at}, {stamp.recorded_by})
    returning id
    """))
  Corrected { id, recorded_at: stamp.recorded_at, replacement: none }
}

// ## Striking entries out

type Replacement = grant(NewGrant) | withdrawal(DatedWithdrawal)

data Entry is Row { id: Int, customer: Text }

// `of_kind` is the table that has the permit's kind of entry.
fn strike_out<Table: sql.Named>(
  permit: Permit,
  edit tx: Tx,
  of_kind: sql.Rows<Table>,
  ids: Ids,
  reason: Reason,
  replacement: Replacement? = none,
) -> Corrected {
  stamp = ledger.stamp(edit tx, permit.clerk.caller)
  entries = tx.all<Entry>("select id, customer from {of_kind} where id = any({ids})")
  if entries.size < ids.size { fail unknown_entry() }
  if is_any_struck_out(edit tx, permit.kind, ids) { fail already_corrected() }

  replacing = Replacing { id: ids[0], stamp }  // A replacement is for a single id.
  replaced = replacement.map(new => add_replacement(permit.clerk, edit tx, new, replacing))
  id = row.required(tx.execute_one<Int>("""
    insert into {access.corrections_to_add(permit)}
      (kind, ids, reason, replacement_id, recorded_at, recorded_by)
    values ({permit.kind}, {ids.sorted()}::bigint[], {reason}, {replaced?.id},
      {stamp.recorded_at}, {stamp.recorded_by})
    returning id
    """))
  tx.execute("""
    insert into {access.strikes_to_add(permit)}
      (kind, entry_id, customer, correction_id, recorded_at)
    select {permit.kind}, unnest({entries.map(entry => entry.id)}::bigint[]),
      unnest({entries.map(entry => entry.customer)}::text[]), {id}, {stamp.recorded_at}
    """)
  Corrected { id, recorded_at: stamp.recorded_at, replacement: replaced }
}

fn add_replacement(clerk: Clerk, edit tx: Tx, new: Replacement, replacing: Replacing) -> Replaced {
  match new {
    :grant(grant) => {
      Receipt { id, recorded_at } = grants.add(clerk, edit tx, grant, replacing)
      Replaced { id, recorded_at }
    }
    :withdrawal(withdrawal) => {
      WithdrawalReceipt { id, recorded_at, grants_covered } =
        withdrawals.add(clerk, edit tx, withdrawal, replacing)
      Replaced { id, recorded_at, grants_covered }
    }
  }
}

fn is_any_struck_out(edit tx: Tx, kind: Kind, ids: [Int]) -> Bool {
  tx.one<Int>("""
    select entry_id from {access.strikes()} where kind = {kind} and entry_id = any({ids}) limit 1
    """)
    is not none
}

// ## Reading corrections back

data CorrectionEntry is Json, Row {
  id: Int,
  kind: Kind,
  ids: List<Int>,
  reason: Text,
  recorded_at: Moment,
  recorded_by: Int,
  is_substantial: Bool?,
  replacement_id: Int?,
}

fn list_corrections(_: Employee, paging: owned.Wanted<100>) -> Page<CorrectionEntry> {
  db.page<CorrectionEntry>(access.corrections(), "id", paging.page())
}

fn show_correction(_: Employee, edit tx: Tx, id: Int) -> CorrectionEntry {
  error.found(tx.find<CorrectionEntry>(access.corrections(), id))
}
