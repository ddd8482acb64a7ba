// Clerks enter what customers have withdrawn, however late.
import error
import json { Json }
import sql { Row }
import time { Date }
import server/db { Page, Tx }
import server/http { Created }
import server/owned
import server/row
import server/verbs { Verbs }
import ./access { Clerk, Employee, Login }
import ./consent { Channel }
import ./inputs { Customer, Evidence, LocalDay, OfCustomer, Purpose, UtcOffset, When }
import ./ledger { Replacing }

pub fn add_routes(edit router: http.Router<Login>) {
  router.change("POST /withdrawals", record_withdrawal)
  router.read("GET /withdrawals", list_withdrawals)
  router.query("GET /withdrawals/:id", show_withdrawal)
}

// To withdraw every purpose or every channel, leave that field out.
pub data NewWithdrawal is Json {
  customer: Customer,
  purpose: Purpose? = none,
  channel: Channel? = none,
  made_at: When? = none,
  made_on: Date? = none,
  utc_offset: UtcOffset? = none,
  evidence: Evidence? = none,
}

type Made = at(When) | on(LocalDay)

// A new withdrawal that's known to have just one date.
pub type DatedWithdrawal {
  customer: Customer,
  purpose: Purpose?,
  channel: Channel?,
  made: Made,
  evidence: Evidence?,
}

pub fn NewWithdrawal.dated(self) -> DatedWithdrawal {
  made: Made = match (@made_at, @made_on, @utc_offset) {
    (some(when), none, none) => :at(when)
    (none, some(date), some(offset)) => :on(LocalDay { date, offset })
    else => fail error.bad_request("Send either made_at, or made_on with utc_offset.")
  }

  DatedWithdrawal {
    customer: @customer,
    purpose: @purpose,
    channel: @channel,
    made,
    evidence: @evidence,
  }
}

// `grants_covered` lets a clerk see a miss, as when the customer's id is misspelled.
pub data WithdrawalReceipt is Json, Row { id: Int, recorded_at: Moment, grants_covered: Int }

fn record_withdrawal(clerk: Clerk, edit tx: Tx, new: NewWithdrawal) -> Created<WithdrawalReceipt> {
  Created(add(clerk, edit tx, new.dated()))
}

// The customer needn't have a grant, since that may be entered afterward.
pub fn add(
  clerk: Clerk,
  edit tx: Tx,
  new: DatedWithdrawal,
  replacing: Replacing? = none,
) -> WithdrawalReceipt {
  // A misspelled purpose would look like a withdrawal, and stop nothing.
  if new.purpose is some(purpose) and not is_in_any_wording(edit tx, purpose) {
    fail error.new(422, "No wording names this purpose.", code: "unknown_purpose")
  }

  stamp = replacing?.stamp else ledger.stamp(edit tx, clerk.caller)
  made_at = match new.made {
    :at(when) => stamp.past_moment(when)
    :on(day) => {
      replaced = if replacing is some(mistake) { times_entered(edit tx, mistake.id) } else { [] }
      stamp.moment_of(day, replaced)
    }
  }

  // The stamp has waited for every earlier grant and holds back every later one, so the count is of
  // just those that were entered before this. With `not exists`, Postgres may go through all the
  // strikes again for each grant.
  row.required(tx.execute_one<WithdrawalReceipt>("""
    insert into {access.withdrawals_to_add(clerk)}
      (customer, purpose, channel, made_at, evidence, recorded_at, recorded_by)
    values ({new.customer}, {new.purpose}, {new.channel}, {made_at}, {new.evidence},
      {stamp.recorded_at}, {stamp.recorded_by})
    returning id, recorded_at, (
      select count(*) from (
        select consent_grant.id from {access.grants()}
        where consent_grant.customer = withdrawal.customer
          and (withdrawal.purpose is null or consent_grant.purpose = withdrawal.purpose)
          and (withdrawal.channel is null or consent_grant.channel = withdrawal.channel)
          and consent_grant.made_at <= withdrawal.made_at
        except
        select entry_id from {access.strikes()}
        where strike.customer = withdrawal.customer and strike.kind = 'grant') as covered
      ) as grants_covered
    """))
}

// Returns when this withdrawal was recorded, and when each was that it replaced in turn.
fn times_entered(edit tx: Tx, id: Int) -> List<Moment> {
  tx.all<Moment>("""
    with recursive chain (id) as (
      select {id}::bigint
      union all
      select (
        select ids[1] from {access.corrections()}
        where kind = 'withdrawal' and replacement_id = chain.id)
      from chain where chain.id is not null)
    select recorded_at from {access.withdrawals()} where id = any(array(select id from chain))
    """)
}

fn is_in_any_wording(edit tx: Tx, purpose: Str) -> Bool {
  tx.one<Int>("select id from {access.wordings()} where {purpose} = any(purposes) limit 1")
    is not none
}

data WithdrawalEntry is Json, Row {
  id: Int,
  customer: Text,
  purpose: Text?,
  channel: Channel?,
  made_at: Moment,
  evidence: Text?,
  recorded_at: Moment,
  recorded_by: Int,
  correction_id: Int?,
}

fn entries() -> sql.Rows<WithdrawalEntry> {
  """
    select *, (
      select correction_id from {access.strikes()}
      where entry_id = withdrawal.id and kind = 'withdrawal')
    from {access.withdrawals()}
    """
}

fn list_withdrawals(
  _: Employee,
  wanted: OfCustomer,
  paging: owned.Wanted<100>,
) -> Page<WithdrawalEntry> {
  rows = entries().where("customer = {wanted.customer}")
  db.page<WithdrawalEntry>(rows, "id", paging.page())
}

fn show_withdrawal(_: Employee, edit tx: Tx, id: Int) -> WithdrawalEntry {
  error.found(tx.find<WithdrawalEntry>(entries(), id))
}
