// The tables, and the rules that the database keeps about them.
import server/db
import server/db_rules
import server/idempotency_sql

const is_stamped: Literal = "new.recorded_at = (select settled_at from ledger_clock where id = 1)"

pub type Migrations {}

// At startup the server runs any of these that it hasn't run before. To change a table, add a step
// at the end, and never edit one that has run.
pub Migrations is db.Schema {
  steps = [
    db.app_id("b01ffe8304d0870b"),
    idempotency_sql.create_table,
    db.step(
      "create_account",
      """
        create table account (
          id bigserial primary key,
          name text not null,
          role text not null,
          token_hash bytea unique);
        insert into account (name, role) values ('admin', 'admin')
        """,
    ),
    db.step(
      "create_ledger_clock",
      """
        create table ledger_clock (
          id integer primary key check (id = 1),
          settled_at timestamptz not null);
        insert into ledger_clock values (1, 'epoch')
        """,
    ),
    db_rules.on_update("clock_never_goes_back", "ledger_clock", "new.settled_at >= old.settled_at"),
    db.step(
      "create_wording",
      """
        create table wording (
          id bigserial primary key,
          text text not null,
          purposes text[] not null,
          is_substantial boolean not null,
          effective_at timestamptz not null unique,
          recorded_at timestamptz not null,
          recorded_by bigint not null references account)
        """,
    ),
    db_rules.on_insert("wording_is_not_backdated", "wording", is_stamped),
    db_rules.on_update("wording_is_final", "wording", "false"),
    db_rules.on_delete("wording_is_kept", "wording", "false"),
  ]
}
