// Starting on a database that an older build left.
import keys { KeyChecks }
import sql
import server/db { Schema }
import server/scenarios { kill, start }
import server/test_db
import /src/database
import /src/main
import ./helpers {
  admin, audit, audit_as_of, both_lists, both_outcomes, breaks, correction, enter, fake_keys, grant,
  groups, in_october, insert_into, is_repeatable, letter, list, moment, must_move_clock, names,
  outcome, parsed, reclassifying, replace_withdrawal, with_token, wording,
}

with scenarios
with Keys, KeyChecks = fake_keys()

// The first migration that each older build lacked, and how many came before it. They're only ever
// added at the end, so the counts don't change.
table Migration                   | earlier: Size {
  clock_is_kept                   | 21
  first_admin_has_no_stored_token | 27
  create_correction               | 28
  narrow_substantial_wordings     | 35
  index_correction_by_replacement | 36
}

// The server starts on a database that has `old_rows`, and runs the rest of the migrations.
fn with_database_before(migration: Migration, old_rows: [Sql], scene: fn()) {
  test_db.run(main.main, database.Migrations.steps[..migration.earlier], inserts: old_rows, scene)
}

test "each old database stops just before the migration that it's named for" {
  migration = each(Migration.all)
  extra = each(0, 1)
  steps = database.Migrations.steps[..migration.earlier + extra]
  test_db.run(main.main, steps, autostart: false, () => {
    // This is the library's record of the migrations that have run.
    expect test_db.rows("select name from st_step where name = {migration.name}").size == extra
  })
}

test "a database from before the clock noted who moved it keeps its facts, and takes new ones" {
  old_facts: Sql = """
    with clock as (update ledger_clock set settled_at = '2027-02-01Z' returning settled_at)
    insert into withdrawal (customer, made_at, recorded_at, recorded_by)
    select 'ann', '2027-01-20Z', settled_at, 1 from clock
    """
  with_database_before(:clock_is_kept, [old_facts], () => {
    expect breaks(must_move_clock, [insert_into("withdrawal")])

    _ = enter("/wordings", wording("01-01"))
    _ = enter("/grants", grant("ann", on: "01-10"))
    expect outcome("ann") == "withdrawn"
  })
}

test "a token that an older build stored for the first admin ends, and no other does" {
  old_tokens: Sql = """
    with first as (update account set token_hash = sha256('first'))
    insert into account (name, role, token_hash) values ('second', 'admin', sha256('second'))
    """
  with_database_before(:first_admin_has_no_stored_token, [old_tokens], () => {
    expect with_token("first", "first").get("/accounts").status() == 401
    expect with_token("second", "second").get("/accounts").status() == 200

    // An error has a check by Postgres's code for one, and not by its name.
    expect breaks("23514", ["update account set token_hash = sha256('again') where id = 1"])
  })
}

test "a database from before corrections keeps its facts, and they can be corrected" {
  old_facts: Sql = """
    with clock as (update ledger_clock set settled_at = '2027-02-01Z' returning settled_at),
      first as (
        insert into wording (text, purposes, is_substantial, effective_at, recorded_at, recorded_by)
        select 'News?', array['news'], false, '2027-01-01Z', settled_at, 1 from clock returning *)
    insert into consent_grant
      (customer, purpose, channel, wording_id, made_at, expires_at, recorded_at, recorded_by)
    select 'ann', 'news', 'email', id, '2027-01-10Z', '2027-12-01Z', recorded_at, 1 from first
    """
  with_database_before(:create_correction, [old_facts], () => {
    expect outcome("ann") == "permitted"
    _ = enter("/corrections", correction("grant", [1]))
    expect outcome("ann") == "no_grant" and outcome("ann", known_at: "02-01") == "permitted"
  })
}

// ## From when a substantial change ended every grant

// Starts on a database from when a substantial change ended every grant. Gus has both grants, and
// wording 2 is a substantial change for offers. The old build has answered for `known_at`s up to
// `last_answered`.
fn with_old_change_for_offers(last_answered: Str, more: [Sql] = [], scene: fn()) {
  old_facts: Sql = """
    with clock as (update ledger_clock set settled_at = '2027-02-01Z' returning settled_at),
      added as (
        insert into wording (text, purposes, is_substantial, effective_at, recorded_at, recorded_by)
        select 'May we?', purposes, is_substantial, effective_at::timestamptz, settled_at, 1
        from clock, (values
          (array['news', 'offers'], false, '2026-01-01Z'), (array['offers'], true, '2026-09-01Z')
          ) as given (purposes, is_substantial, effective_at)
        returning *)
    insert into consent_grant
      (customer, purpose, channel, wording_id, made_at, expires_at, recorded_at, recorded_by)
    select 'gus', unnest(purposes), 'email', id, '2026-02-01T10:00Z', '2036-01-01Z', recorded_at, 1
    from added where id = 1
    """
  answered: Sql = "update ledger_clock set settled_at = {parsed(moment(last_answered))}"
  with_database_before(:narrow_substantial_wordings, [old_facts] + more + [answered], scene)
}

test "an upgrade brings back the customers whom a change for another purpose had cut off" {
  with_old_change_for_offers(last_answered: "02-01", () => {
    expect list("now").json_at("recipients") == `[{"customer":"gus","grant_id":1}]`
    expect both_lists() == "gus | "
    expect both_outcomes("gus", at: in_october) == "permitted | wording_changed 2"
  })
}

test "an upgrade changes no earlier answer, even if the clock has been set back" {
  last_answered: Str = each("02-20", "03-20")
  with_old_change_for_offers(last_answered, () => {
    first = list("now")
    expect names(first) == "gus"
    expect names(list("now", known_at: last_answered)) == ""
    expect both_outcomes("gus", known_at: last_answered) == "wording_changed 2 | wording_changed 2"

    // Nor does a restart, or a correction of the old wording, move the upgrade.
    kill()
    start([])
    _ = enter("/corrections", reclassifying(2, is_substantial: false))
    _ = enter("/corrections", reclassifying(2, is_substantial: true))
    expect both_lists() == "gus | " and is_repeatable(first)
    expect names(list("now", known_at: last_answered)) == ""
  })
}

test "an upgrade keeps what staff knew of a wording that had been corrected" {
  corrected: Sql = """
    with clock as (update ledger_clock set settled_at = settled_at + {24h} returning settled_at)
    insert into correction (kind, ids, reason, is_substantial, recorded_at, recorded_by)
    select 'wording', array[2], 'a mistake',
      (select count(*) = 1 from correction), settled_at, 1 from clock
    """
  with_old_change_for_offers(last_answered: "02-20", more: [corrected, corrected], () => {
    expect both_outcomes("gus", known_at: "02-02") == "permitted | permitted"
    expect both_outcomes("gus", known_at: "02-03") == "wording_changed 2 | wording_changed 2"
    expect both_outcomes("gus") == "permitted | wording_changed 2"
  })
}

test "a message from before an upgrade is judged by the new rule, beside what staff were told" {
  message: Sql = """
    with clock as (update ledger_clock set settled_at = '2027-02-10Z' returning settled_at)
    insert into message (campaign, customer, purpose, channel, sent_at, recorded_at, recorded_by)
    select 'spring', 'gus', 'news', 'email', settled_at, settled_at, 1 from clock
    """
  with_old_change_for_offers(last_answered: "02-20", more: [message], () => {
    expect groups(audit_as_of(moment("02-20"))) == " | gus | "
    found = audit()
    expect groups(found) == "gus |  | "
    expect found.text_at("permitted.0.as_known_when_sent.outcome") == "wording_changed"
  })
}

// ## From when correcting a letter moved it

fn clock_moved_to(at: Moment) -> Sql {
  "clock as (update ledger_clock set settled_at = {at} returning settled_at)"
}

test "a letter that an older build moved keeps its date, until it's replaced once more" {
  at = List.filled_by(5, hour => parsed("2027-02-10T00:00:00Z") + 1h * (10 + hour))
  clock = at.map(clock_moved_to)
  old_facts: List<Sql> = [
    """
      with {clock[0]}, first as (
        insert into wording (text, purposes, is_substantial, effective_at, recorded_at, recorded_by)
        select 'News?', array['news'], false, '2026-01-01Z', settled_at, 1 from clock returning *)
      insert into consent_grant
        (customer, purpose, channel, wording_id, made_at, expires_at, recorded_at, recorded_by)
      select 'ann', 'news', 'email', id, '2026-02-01T10:00Z', '2036-01-01Z', recorded_at, 1 from first
      """,
    """
      with {clock[1]}
      insert into withdrawal (customer, channel, made_at, recorded_at, recorded_by)
      select 'ann', 'email', settled_at, settled_at, 1 from clock
      """,
    """
      with {clock[2]}
      insert into message (campaign, customer, purpose, channel, sent_at, recorded_at, recorded_by)
      select 'spring', 'ann', 'news', 'email', settled_at, settled_at, 1 from clock
      """,
    """
      with {clock[3]}
      insert into consent_grant
        (customer, purpose, channel, wording_id, made_at, expires_at, recorded_at, recorded_by)
      select 'ann', 'news', 'email', 1, settled_at, '2036-01-01Z', settled_at, 1 from clock
      """,
    """
      with {clock[4]},
        added as (
          insert into withdrawal (customer, made_at, recorded_at, recorded_by)
          select 'ann', settled_at, settled_at, 1 from clock returning *),
        corrected as (
          insert into correction (kind, ids, reason, replacement_id, recorded_at, recorded_by)
          select 'withdrawal', array[1], 'all channels', id, recorded_at, 1 from added returning *)
      insert into strike (kind, entry_id, customer, correction_id, recorded_at)
      select 'withdrawal', 1, 'ann', id, recorded_at from corrected
      """,
  ]

  with_database_before(:index_correction_by_replacement, old_facts, () => {
    expect parsed(admin().get("/withdrawals/2").text_at("made_at")) == at[4]
    earlier = list("now")
    expect names(earlier) == "" and groups(audit()) == "ann |  | "

    shown = replace_withdrawal(2, letter("ann", "2027-02-10"), grants_covered: 1)
    expect parsed(shown.text_at("made_at")) == at[1]
    expect names(list("now")) == "ann" and groups(audit()) == " | ann | "
    expect is_repeatable(earlier)
  })
}
