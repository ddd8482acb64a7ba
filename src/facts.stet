// Loads the facts that decisions need.

import server/db
import ./access
import ./consent { Contact, Facts, Grant, Withdrawal, Wording }
import ./ledger { Settled }

// Returns what was known at a settled moment: every wording, and the grants and withdrawals for
// each contact's customer, purpose and channel. So the result can only decide those contacts.
pub fn load(contacts: [Contact], known: Settled) -> Facts {
  // Every row that the database returns is used. That they're the right rows is only tested.
  claim if succeeds {
    db.all<Wording>(_) returned _
      and every db.all<Wording>(_) returned rows { rows == result.wordings }
  }

  claim if succeeds {
    db.all<Grant>(_) returned _
      and every db.all<Grant>(_) returned rows { rows == result.loaded.grants }
  }

  claim if succeeds {
    db.all<Withdrawal>(_) returned _
      and every db.all<Withdrawal>(_) returned rows { rows == result.loaded.withdrawals }
  }

  customers = contacts.map(contact => contact.customer)
  purposes = contacts.map(contact => contact.purpose)
  channels = contacts.map(contact => contact.channel)

  wordings = db.all<Wording>("""
    select id, purposes, is_substantial, effective_at, recorded_at from {access.wordings()}
    where recorded_at <= {known.at} order by id
    """)
  grants = db.all<Grant>("""
    select id, customer, purpose, channel, wording_id, made_at, expires_at, recorded_at
    from {access.grants()}
    where recorded_at <= {known.at} and (customer, purpose, channel) in (
      select * from unnest({customers}::text[], {purposes}::text[], {channels}::text[]))
    order by id
    """)

  // Postgres can't use the customers' index for the `exists` alone, and would read the whole table.
  withdrawals = db.all<Withdrawal>("""
    select id, customer, purpose, channel, made_at, recorded_at from {access.withdrawals()}
    where recorded_at <= {known.at} and customer = any({customers}::text[]) and exists (
      select 1 from unnest({customers}::text[], {purposes}::text[], {channels}::text[])
        as contact (customer, purpose, channel)
      where withdrawal.customer = contact.customer
        and (withdrawal.purpose is null or withdrawal.purpose = contact.purpose)
        and (withdrawal.channel is null or withdrawal.channel = contact.channel))
    order by id
    """)

  Facts(wordings, grants, withdrawals)
}
