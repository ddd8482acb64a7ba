// Staff put mistaken entries right. The entries stay as they were, and a correction is one more
// fact, so the record still shows what staff believed before it.
import error
import json { Json }
import sql { Row }
import server/db { Page, Tx }
import server/http { Created }
import server/owned
import server/row
import server/verbs { Verbs }
import ./access { Clerk, Corrector, Employee, Login, Permit }
import ./grants { NewGrant }
import ./kinds { Kind }
import ./ledger { Receipt, Replacing, Stamp }
import ./withdrawals { NewWithdrawal, WithdrawalReceipt }
import ./wordings

pub fn add_routes(edit router: http.Router<Login>) {
  router.change("POST /corrections", correct)
  router.read("GET /corrections", list_corrections)
  router.query("GET /corrections/:id", show_correction)
}

type Ids = List<Int>
  where 1 <= it.size <= 1000 and Set.of(it).size == it.size, "must be 1 to 1,000 different ids"

// The database would refuse a NUL too, but only after the ids had been looked up.
type Reason = Text
  where not it.is_blank() and it.char_count() <= 2000 and not it.has('\0'),
    "must be up to 2,000 characters, and not blank"

data OfGrants { ids: Ids, reason: Reason, replacement: NewGrant? = none }
  where replacement is none or ids.size == 1, "a replacement is for a single id"

data OfWithdrawals { ids: Ids, reason: Reason, replacement: NewWithdrawal? = none }
  where replacement is none or ids.size == 1, "a replacement is for a single id"

data OfMessages { ids: Ids, reason: Reason }

data OfWording { ids: Ids, reason: Reason, is_substantial: Bool }
  where ids.size == 1, "a wording's correction is for a single id"

type NewCorrection =
  | grant(OfGrants)
  | withdrawal(OfWithdrawals)
  | message(OfMessages)
  | wording(OfWording)

NewCorrection is Json { tag = :member("kind") }

fn NewCorrection.common_fields(self) -> (Kind, List<Int>, Text) {
  match self {
    :grant(of) => (:grant, of.ids, of.reason)
    :withdrawal(of) => (:withdrawal, of.ids, of.reason)
    :message(of) => (:message, of.ids, of.reason)
    :wording(of) => (:wording, of.ids, of.reason)
  }
}

// What the replacement's own route would answer. Only a withdrawal's has `grants_covered`.
data Replaced is Json { id: Int, recorded_at: Moment, grants_covered: Int? = none }

data Corrected is Json { id: Int, recorded_at: Moment, replacement: Replaced? }

fn correct(corrector: Corrector, edit tx: Tx, new: NewCorrection) -> Created<Corrected> {
  (kind, ids, reason) = new.common_fields()
  permit = corrector.permit(kind)

  // A replacement whose date is malformed gets its 400 before any id is looked up.
  if new is :withdrawal(of) and of.replacement is some(withdrawal) { _ = withdrawal.made() }

  // The stamp comes first, so that of two corrections of an entry, the second sees the first.
  stamp = ledger.stamp(edit tx, corrector.clerk.caller)
  entries = find_entries(edit tx, permit, ids)
  if entries.size < ids.size {
    fail error.new(422, "There's no such entry.", code: "unknown_entry")
  }

  is_substantial: Bool? = if new is :wording(of) { of.is_substantial } else { none }
  is_already_corrected = match is_substantial {
    some(wanted) => wordings.is_substantial(edit tx, ids[0]) == wanted
    none => is_any_struck_out(edit tx, kind, ids)
  }

  if is_already_corrected {
    fail error.conflict("That correction has already been made.", code: "already_corrected")
  }

  replacement = add_replacement(corrector.clerk, edit tx, new, stamp)
  id = row.required(tx.execute_one<Int>("""
    insert into {access.corrections_to_add(permit)}
      (kind, ids, reason, is_substantial, replacement_id, recorded_at, recorded_by)
    values ({kind}, {ids.sorted()}::bigint[], {reason}, {is_substantial}, {replacement?.id},
      {stamp.recorded_at}, {stamp.recorded_by})
    returning id
    """))

  // A wording stays, since customers agreed to it.
  if kind != :wording {
    tx.execute("""
      insert into {access.strikes_to_add(permit)}
        (kind, entry_id, customer, correction_id, recorded_at)
      select {kind}, unnest({entries.map(entry => entry.id)}::bigint[]),
        unnest({entries.filter_map(entry => entry.customer)}::text[]), {id}, {stamp.recorded_at}
      """)
  }

  Created(Corrected { id, recorded_at: stamp.recorded_at, replacement })
}

fn add_replacement(clerk: Clerk, edit tx: Tx, new: NewCorrection, stamp: Stamp) -> Replaced? {
  match new {
    :grant(of) => {
      Receipt { id, recorded_at } =
        grants.add(clerk, edit tx, try of.replacement, Replacing { id: of.ids[0], stamp })
      Replaced { id, recorded_at }
    }
    :withdrawal(of) => {
      WithdrawalReceipt { id, recorded_at, grants_covered } =
        withdrawals.add(clerk, edit tx, try of.replacement, Replacing { id: of.ids[0], stamp })
      Replaced { id, recorded_at, grants_covered }
    }
    :message(_) | :wording(_) => none
  }
}

// A wording has no customer.
data Entry is Row { id: Int, customer: Text? }

fn find_entries(edit tx: Tx, permit: Permit, ids: [Int]) -> List<Entry> {
  entries: sql.Rows<Entry> = match permit.kind {
    :grant => "select id, customer from {access.grants()}"
    :withdrawal => "select id, customer from {access.withdrawals()}"
    :message => "select id, customer from {access.messages_to_correct(permit)}"
    :wording => "select id, null::text as customer from {access.wordings()}"
  }

  tx.all<Entry>("select * from {entries} where id = any({ids})")
}

fn is_any_struck_out(edit tx: Tx, kind: Kind, ids: [Int]) -> Bool {
  tx.one<Int>("""
    select entry_id from {access.strikes()} where kind = {kind} and entry_id = any({ids}) limit 1
    """)
    is not none
}

data CorrectionEntry is Json, Row {
  id: Int,
  kind: Kind,
  ids: List<Int>,
  reason: Text,
  recorded_at: Moment,
  recorded_by: Int,
  is_substantial: Bool?,
  replacement_id: Int?,
}

fn list_corrections(_: Employee, paging: owned.Wanted<100>) -> Page<CorrectionEntry> {
  db.page<CorrectionEntry>(access.corrections(), "id", paging.page())
}

fn show_correction(_: Employee, edit tx: Tx, id: Int) -> CorrectionEntry {
  error.found(tx.find<CorrectionEntry>(access.corrections(), id))
}
