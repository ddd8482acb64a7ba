// The clock by which facts are recorded.
//
// A plain timestamp wouldn't keep the past still: a write takes its time before it commits, and a
// machine's clock can be set back. So the database has one row, `settled_at`, which only moves
// forward. A write moves it on, takes the new value as its `recorded_at`, and holds the row's lock
// until it commits. Whoever reads `settled_at` therefore knows that every fact up to then has been
// committed, and that no other can ever get such a time. The database refuses a write that skips
// any of this (database.stet).

import error
import json { Json }
import sql { Row }
import server/db { Tx }
import server/row
import ./access { Employee }
import ./inputs { When }

// When a fact was entered, and by which account.
pub check Stamp { pub recorded_at: Moment, pub recorded_by: Int }

// Every other write waits from here until this transaction ends.
pub fn stamp(edit tx: Tx, caller: Employee) -> Stamp {
  recorded_at = row.required(tx.execute_one<Moment>("""
    update {access.clock()} set settled_at = greatest(now(), settled_at + {1us})
    where id = 1 returning settled_at
    """))
  Stamp { recorded_at, recorded_by: caller.account_id }
}

// Refuses a time that's still to come. A grant dated next year would outlive today's withdrawal.
pub fn Stamp.past_moment(self, when: When) -> Moment {
  claim match when {
    :now => succeeds and result == @recorded_at
    :at(given) => if given > @recorded_at { fails } else { succeeds and result == given }
  }

  moment = when.moment(now: @recorded_at)
  if moment > @recorded_at {
    fail error.new(422, "That time is still to come. For the present, send now.", code: "in_future")
  }

  moment
}

// The reply to a request that records a wording or a grant.
pub data Receipt is Json, Row { id: Int, recorded_at: Moment }

// A moment whose knowledge is complete: all that was recorded by then has been committed, and all
// that's still to come will be recorded later.
pub check Settled { pub at: Moment }

// Fails if the moment is still to come, since the answer could then change.
pub fn settle(known_at: When) -> Settled {
  claim if succeeds and known_at is :at(asked) { result.at == asked }
  claim if succeeds and known_at is :now {
    any settle_present() returned present { result.at == present }
  }

  // The database's clock has been seen to reach it.
  claim if succeeds {
    any settled_so_far() returned clock { result.at <= clock }
      or any settle_present() returned clock { result.at <= clock }
  }

  :at(wanted) = known_at else return Settled { at: settle_present() }
  if wanted > settled_so_far() and wanted > settle_present() {
    fail error.new(422, "Nobody can say yet what will be known then.", code: "in_future")
  }

  Settled { at: wanted }
}

// Returns both of a question's moments. If both are "now", they're the same.
pub fn settle_question(at: When, known_at: When) -> (Moment, Settled) {
  claim if succeeds {
    any settle(asked) returned known { asked == known_at and known.at == result.1.at }
  }

  claim if succeeds {
    match at {
      :at(asked) => result.0 == asked
      :now => any settle_present() returned present { result.0 == present }
    }
  }

  known = settle(known_at)
  match at {
    :at(moment) => (moment, known)
    :now if known_at is :now => (known.at, known)
    :now => (settle_present(), known)
  }
}

fn settled_so_far() -> Moment {
  row.required(db.one<Moment>("select settled_at from {access.clock()} where id = 1"))
}

// Waits for any write that's under way. It commits at once, so a long question holds nobody up.
fn settle_present() -> Moment {
  row.required(db.execute_one<Moment>("""
    update {access.clock()} set settled_at = greatest(now(), settled_at)
    where id = 1 returning settled_at
    """))
}
