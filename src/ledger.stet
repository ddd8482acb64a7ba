// The clock by which facts are recorded.
//
// A plain timestamp wouldn't keep the past still: a write takes its time before it commits, and a
// machine's clock can be set back. So the database has one row, `settled_at`, which only moves
// forward. A write moves it on, takes the new value as its `recorded_at`, and holds the row's lock
// until it commits. Whoever reads `settled_at` therefore knows that every fact up to then has been
// committed, and that no other can ever get such a time. The database refuses a write that skips
// any of this (database.stet).

import error
import json { Json }
import sql { Row }
import server/db { Tx }
import server/row
import ./access { Employee }
import ./inputs { LocalDay, When }

// When a fact was entered, and by which account.
pub check Stamp { pub recorded_at: Moment, pub recorded_by: Int }

// Every other write waits from here until this transaction ends.
pub fn stamp(edit tx: Tx, caller: Employee) -> Stamp {
  recorded_at = row.required(tx.execute_one<Moment>("""
    update {access.clock()} set settled_at = greatest(now(), settled_at + {1us})
    where id = 1 returning settled_at
    """))
  Stamp { recorded_at, recorded_by: caller.account_id }
}

// What makes an entry a replacement: the id of the entry that it stands in for, and its
// correction's stamp, which it shares.
pub data Replacing { id: Int, stamp: Stamp }

// Refuses a time that's still to come. A grant dated next year would outlive today's withdrawal.
pub fn Stamp.past_moment(self, when: When) -> Moment {
  claim match when {
    :now => succeeds and result == @recorded_at
    :at(given) => if given > @recorded_at { fails } else { succeeds and result == given }
  }

  moment = when.moment(now: @recorded_at)
  if moment > @recorded_at {
    fail error.new(422, "That time is still to come. For the present, send now.", code: "in_future")
  }

  moment
}

// Returns when a letter of that day counts as made: when it was first entered within the day, or
// else as the day ended. `replaced` has the times of recording of the entries that this one stands
// in for. Refuses a day that hasn't begun.
pub fn Stamp.moment_of(self, day: LocalDay, replaced: [Moment]) -> Moment {
  claim fails == (days_after(day, @recorded_at) < 0)
  claim if succeeds {
    days_after(day, result) == 0 and is_by_first_entry(result, day, @recorded_at, replaced)
  }

  // Nothing that was done by the end of that day, and before those entries, counts as later.
  claim if succeeds {
    every moment: Moment {
      if days_after(day, moment) <= 0 and is_by_first_entry(moment, day, @recorded_at, replaced) {
        moment <= result
      }
    }
  }

  start = day.date.start_of_day() - 1m * day.offset.minutes
  if start > @recorded_at {
    fail error.new(422, "That day hasn't begun at that offset.", code: "in_future")
  }

  var made_at = min(start + 24h - 1us, @recorded_at)
  for entered in replaced {
    if entered >= start { made_at = min(made_at, entered) }
  }

  made_at
}

// The moment is no later than this entry, or than any that it replaces from within the day.
spec fn is_by_first_entry(
  moment: Moment,
  day: LocalDay,
  recorded_at: Moment,
  replaced: [Moment],
) -> Bool {
  moment <= recorded_at and every entered in replaced {
    if days_after(day, entered) == 0 { moment <= entered }
  }
}

// However late it comes, and whatever was replaced before, a correction that keeps a letter's day
// doesn't move the letter.
pub proof fn a_corrected_letter_stays_put(
  entry: Stamp,
  correction: Stamp,
  day: LocalDay,
  replaced: [Moment],
  with_entry: [Moment],
) {
  require days_after(day, entry.recorded_at) >= 0, entry.recorded_at <= correction.recorded_at
  require every moment: Moment {
    with_entry.has(moment) == (moment == entry.recorded_at or replaced.has(moment))
  }

  claim correction.moment_of(day, with_entry) == entry.moment_of(day, replaced)
}

// How many days past `day` its place's calendar is at that moment.
spec fn days_after(day: LocalDay, moment: Moment) -> Int {
  local_micros = moment.micros() + day.offset.minutes * 60_000_000
  local_micros.floor_div(86_400_000_000) - day.date.day_number()
}

// The reply to a request that records a wording or a grant.
pub data Receipt is Json, Row { id: Int, recorded_at: Moment }

// A moment whose knowledge is complete: all that was recorded by then has been committed, and all
// that's still to come will be recorded later.
pub check Settled { pub at: Moment }

// Fails if the moment is still to come, since the answer could then change.
pub fn settle(known_at: When) -> Settled {
  claim if succeeds and known_at is :at(asked) { result.at == asked }
  claim if succeeds and known_at is :now {
    any settle_present() returned present { result.at == present }
  }

  // The database's clock has been seen to reach it.
  claim if succeeds {
    any settled_so_far() returned clock { result.at <= clock }
      or any settle_present() returned clock { result.at <= clock }
  }

  :at(wanted) = known_at else return Settled { at: settle_present() }
  if wanted > settled_so_far() and wanted > settle_present() {
    fail error.new(422, "Nobody can say yet what will be known then.", code: "in_future")
  }

  Settled { at: wanted }
}

// Returns both of a question's moments. If both are "now", they're the same.
pub fn settle_question(at: When, known_at: When) -> (Moment, Settled) {
  claim if succeeds {
    any settle(asked) returned known { asked == known_at and known.at == result.1.at }
  }

  claim if succeeds {
    match at {
      :at(asked) => result.0 == asked
      :now => any settle_present() returned present { result.0 == present }
    }
  }

  known = settle(known_at)
  match at {
    :at(moment) => (moment, known)
    :now if known_at is :now => (known.at, known)
    :now => (settle_present(), known)
  }
}

fn settled_so_far() -> Moment {
  row.required(db.one<Moment>("select settled_at from {access.clock()} where id = 1"))
}

// Waits for any write that's under way. It commits at once, so a long question holds nobody up.
fn settle_present() -> Moment {
  row.required(db.execute_one<Moment>("""
    update {access.clock()} set settled_at = greatest(now(), settled_at)
    where id = 1 returning settled_at
    """))
}
