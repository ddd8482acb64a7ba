// The database's own rules. These scenes send the statements that a later route, or an operator,
// might.
import keys { KeyChecks }
import sql
import server/scenarios
import server/test_db
import /src/main { with_server }
import ./helpers {
  breaks, correction, enter, fake_keys, grant, insert_into, is_repeatable, list, must_move_clock,
  names, refusal_of, sent, with_wording, withdrawal, wording,
}

with scenarios
with Keys, KeyChecks = fake_keys()

// The tests below cover each of these, so they fail for a new table until it has the same rules.
fn tables_of_facts() -> List<Text> {
  test_db.rows("""
    select table_name::text from information_schema.columns
    where table_schema = current_schema() and column_name = 'recorded_at'
    """)
    .filter_map(row => row[0])
}

test "the database refuses to rewrite the past" {
  with_wording(() => {
    _ = enter("/grants", grant("ann", on: "01-10"))
    _ = enter("/withdrawals", withdrawal("ann", on: "01-20"))
    _ = enter("/messages", sent(["ann"], on: "02-01"))
    _ = enter("/wordings", wording("02-01"))
    _ = enter("/corrections", correction("grant", [1]))

    // No strike refers to this correction, so only its own rule keeps it.
    unused = insert_into("correction")
    expect refusal_of(["update ledger_clock set settled_at = settled_at + {1us}", unused]) is none

    attempts: List<(Str, Sql)> = [
      ("clock_never_goes_back", "update ledger_clock set settled_at = 'epoch'"),
      ("wording_is_final", "update wording set purposes = array['news', 'offers']"),
      ("wording_is_kept", "delete from wording where id = 2"),
      ("consent_grant_is_final", "update consent_grant set customer = 'bo'"),
      ("consent_grant_is_kept", "delete from consent_grant"),
      ("withdrawal_is_final", "update withdrawal set customer = 'bo'"),
      ("withdrawal_is_kept", "delete from withdrawal"),
      ("message_is_final", "update message set customer = 'bo'"),
      ("message_is_kept", "delete from message"),
      ("correction_is_final", "update correction set reason = 'none'"),
      ("correction_is_kept", "delete from correction where id = 2"),
      ("strike_is_final", "update strike set entry_id = 2"),
      ("strike_is_kept", "delete from strike"),
    ]

    for (rule, statement) in attempts { expect breaks(rule, [statement]) }
    for name in tables_of_facts() {
      for rule in ["{name}_is_final", "{name}_is_kept"] {
        expect attempts.any(((tried, _)) => tried == rule)
      }
    }
  })
}

test "the database refuses to replace its clock" {
  with_server(() => {
    new_clock: Sql = "insert into ledger_clock (id, settled_at) values (1, 'epoch')"
    expect breaks("clock_is_kept", ["delete from ledger_clock", new_clock])
    expect breaks("55000", ["truncate ledger_clock", new_clock])  // db_rules' code for a truncate
  })
}

test "the database takes a fact only at a time that its own transaction moved the clock on to" {
  with_wording(() => {
    _ = enter("/grants", grant("ann", on: "01-10"))
    _ = enter("/grants", grant("cy", on: "01-10"))
    _ = enter("/corrections", correction("grant", [2]))
    earlier = list("04-01")
    tables: List<Text> = [
      "wording", "consent_grant", "withdrawal", "message", "correction", "strike",
    ]
    expect tables_of_facts().sorted() == tables.sorted()

    forward: Sql = "update ledger_clock set settled_at = settled_at + {1us}"
    back: Sql = "update ledger_clock set settled_at = settled_at - {1us}"
    for offset in [-1us, 1us] {
      for name in tables {
        expect breaks("{name}_is_not_backdated", [forward, insert_into(name, offset)])
      }
    }

    for name in tables {
      insert = insert_into(name)
      expect breaks(must_move_clock, [insert])
      expect breaks(must_move_clock, ["update ledger_clock set settled_at = settled_at", insert])
      expect breaks(must_move_clock, [
        "update ledger_clock set moved_in = pg_current_xact_id()",
        insert,
      ])
      expect breaks(must_move_clock, [insert, forward])
      expect breaks("clock_never_goes_back", [back, forward, insert])
      expect breaks("clock_never_goes_back", [forward, back, insert])
      expect refusal_of([forward, insert]) is none
    }

    expect names(earlier) == "ann" and names(list("04-01")) == ""
    expect is_repeatable(earlier)
  })
}
