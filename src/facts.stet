// Loads the facts that decisions need.

import server/db
import ./access
import ./consent { Facts, Grant, History, Withdrawal, Wording }
import ./ledger { Settled }

// Returns every wording, and all that these customers had done, as known at a settled moment.
pub fn load(customers: [Text], known: Settled) -> Facts {
  wordings = db.all<Wording>("""
    select id, purposes, is_substantial, effective_at, recorded_at from {access.wordings()}
    where recorded_at <= {known.at} order by id
    """)
  grants = db.all<Grant>("""
    select id, customer, purpose, channel, wording_id, made_at, expires_at, recorded_at
    from {access.grants()}
    where customer = any({customers}) and recorded_at <= {known.at} order by id
    """)
  withdrawals = db.all<Withdrawal>("""
    select id, customer, purpose, channel, made_at, recorded_at from {access.withdrawals()}
    where customer = any({customers}) and recorded_at <= {known.at} order by id
    """)

  var histories = Map<Text, History>()
  for grant in take grants {
    histories.get_or_insert(grant.customer, History {}).grants.push(grant)
  }

  for withdrawal in take withdrawals {
    histories.get_or_insert(withdrawal.customer, History {}).withdrawals.push(withdrawal)
  }

  Facts { wordings, histories }
}
