// Clerks enter what customers have agreed to.
import error
import json { Json }
import sql { Row }
import time { Timestamp }
import server/db { Page, Tx }
import server/http { Created }
import server/owned
import server/row
import server/verbs { Verbs }
import ./access { Clerk, Employee, Login }
import ./consent { Channel }
import ./inputs { Customer, Evidence, OfCustomer, Purpose, When }
import ./ledger { Receipt, Replacing }

pub fn add_routes(edit router: http.Router<Login>) {
  router.change("POST /grants", record_grant)
  router.read("GET /grants", list_grants)
  router.query("GET /grants/:id", show_grant)
}

pub data NewGrant is Json {
  customer: Customer,
  purpose: Purpose,
  channel: Channel,
  wording_id: Int,
  made_at: When,
  expires_at: Timestamp,
  evidence: Evidence? = none,
}

// No correction changes any of this.
data AgreedWording is Row {
  id: Int,
  purposes: List<Text>,
  effective_at: Moment,
  recorded_at: Moment,
}

fn record_grant(clerk: Clerk, edit tx: Tx, new: NewGrant) -> Created<Receipt> {
  Created(add(clerk, edit tx, new))
}

// A grant that's already expired, withdrawn or superseded is still recorded, since it was made.
pub fn add(clerk: Clerk, edit tx: Tx, new: NewGrant, replacing: Replacing? = none) -> Receipt {
  wording = tx.find<AgreedWording>(access.wordings(), new.wording_id)
    else fail error.new(422, "There's no such wording.", code: "unknown_wording")
  if not wording.purposes.has(new.purpose) {
    fail error.new(422, "That wording doesn't name this purpose.", code: "not_in_wording")
  }

  stamp = replacing?.stamp else ledger.stamp(edit tx, clerk.caller)
  made_at = stamp.past_moment(new.made_at)
  if made_at < min(wording.effective_at, wording.recorded_at) {
    fail error.new(422, "That wording didn't exist yet.", code: "before_wording")
  }

  expires_at = new.expires_at.moment()
  if expires_at <= made_at {
    fail error.new(422, "A grant has to expire after it's made.", code: "expires_too_soon")
  }

  row.required(tx.execute_one<Receipt>("""
    insert into {access.grants_to_add(clerk)} (customer, purpose, channel, wording_id, made_at,
      expires_at, evidence, recorded_at, recorded_by)
    values ({new.customer}, {new.purpose}, {new.channel}, {wording.id}, {made_at},
      {expires_at}, {new.evidence}, {stamp.recorded_at}, {stamp.recorded_by})
    returning id, recorded_at
    """))
}

data GrantEntry is Json, Row {
  id: Int,
  customer: Text,
  purpose: Text,
  channel: Channel,
  wording_id: Int,
  made_at: Moment,
  expires_at: Moment,
  evidence: Text?,
  recorded_at: Moment,
  recorded_by: Int,
  correction_id: Int?,
}

fn entries() -> sql.Rows<GrantEntry> {
  """
    select *, (
      select correction_id from {access.strikes()}
      where entry_id = consent_grant.id and kind = 'grant')
    from {access.grants()}
    """
}

fn list_grants(_: Employee, wanted: OfCustomer, paging: owned.Wanted<100>) -> Page<GrantEntry> {
  db.page<GrantEntry>(entries().where("customer = {wanted.customer}"), "id", paging.page())
}

fn show_grant(_: Employee, edit tx: Tx, id: Int) -> GrantEntry {
  error.found(tx.find<GrantEntry>(entries(), id))
}
