// The versions of the text that customers agree to.
import error
import json { Json }
import sql { Row }
import server/db { Page, Tx }
import server/http { Created }
import server/owned
import server/verbs { Verbs }
import ./access { Admin, Employee, Login }
import ./inputs { Purpose, When }
import ./ledger { Receipt }

pub fn add_routes(edit router: http.Router<Login>) {
  router.change("POST /wordings", publish)
  router.read("GET /wordings", list_wordings)
  router.query("GET /wordings/:id", show_wording)
}

type Prose = Text where not it.is_blank(), "can't be blank"
type Purposes = List<Purpose> where 1 <= it.size <= 200

data NewWording is Json {
  text: Prose,
  purposes: Purposes,
  is_substantial: Bool,
  effective_at: When,
}

// Wordings are ordered by `effective_at`, and not by when they're entered, so no two may share one.
fn publish(admin: Admin, edit tx: Tx, new: NewWording) -> Created<Receipt> {
  stamp = ledger.stamp(edit tx, admin.caller)
  effective_at = new.effective_at.moment(now: stamp.recorded_at)
  receipt = tx.execute_one<Receipt>("""
    insert into {access.wordings_to_add(admin)}
      (text, purposes, is_substantial, effective_at, recorded_at, recorded_by)
    values ({new.text}, {new.purposes}::text[], {new.is_substantial}, {effective_at},
      {stamp.recorded_at}, {stamp.recorded_by})
    on conflict (effective_at) do nothing returning id, recorded_at
    """)
    else fail error.conflict("Another wording takes effect at that moment.", code: "moment_taken")

  Created(receipt)
}

data WordingEntry is Json, Row {
  id: Int,
  text: Text,
  purposes: List<Text>,
  is_substantial: Bool,
  effective_at: Moment,
  recorded_at: Moment,
  recorded_by: Int,
  correction_id: Int?,
}

// Each wording as its latest correction left it.
fn entries() -> sql.Rows<WordingEntry> {
  """
    select id, text, purposes, coalesce(corrected_to, is_substantial) as is_substantial,
      effective_at, recorded_at, recorded_by, correction_id
    from {access.wordings()} left join lateral (
      select correction.id as correction_id, correction.is_substantial as corrected_to
      from {access.corrections()} where kind = 'wording' and ids[1] = wording.id
      order by correction.id desc limit 1) as latest on true
    """
}

// Returns none if there's no such wording.
pub fn is_substantial(edit tx: Tx, id: Int) -> Bool? {
  tx.find<WordingEntry>(entries(), id)?.is_substantial
}

fn list_wordings(_: Employee, paging: owned.Wanted<20>) -> Page<WordingEntry> {
  db.page<WordingEntry>(entries(), "effective_at", paging.page())
}

fn show_wording(_: Employee, edit tx: Tx, id: Int) -> WordingEntry {
  error.found(tx.find<WordingEntry>(entries(), id))
}
