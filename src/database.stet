// The tables, and the rules that the database keeps about them.
import server/db
import server/db_rules
import server/idempotency_sql

const is_stamped: Literal = "new.recorded_at = (select settled_at from ledger_clock where id = 1)"

pub type Migrations {}

// At startup the server runs any of these that it hasn't run before. To change a table, add a step
// at the end, and never edit one that has run.
pub Migrations is db.Schema {
  steps = [
    db.app_id("b01ffe8304d0870b"),
    idempotency_sql.create_table,
    db.step(
      "create_account",
      """
        create table account (
          id bigserial primary key,
          name text not null,
          role text not null,
          token_hash bytea unique);
        insert into account (name, role) values ('admin', 'admin')
        """,
    ),
    db.step(
      "create_ledger_clock",
      """
        create table ledger_clock (
          id integer primary key check (id = 1),
          settled_at timestamptz not null);
        insert into ledger_clock values (1, 'epoch')
        """,
    ),
    db_rules.on_update("clock_never_goes_back", "ledger_clock", "new.settled_at >= old.settled_at"),
    db.step(
      "create_wording",
      """
        create table wording (
          id bigserial primary key,
          text text not null,
          purposes text[] not null,
          is_substantial boolean not null,
          effective_at timestamptz not null unique,
          recorded_at timestamptz not null,
          recorded_by bigint not null references account)
        """,
    ),
    db_rules.on_insert("wording_is_not_backdated", "wording", is_stamped),
    db_rules.on_update("wording_is_final", "wording", "false"),
    db_rules.on_delete("wording_is_kept", "wording", "false"),
    // Customers sort by their bytes, so that a list's order doesn't depend on the database's
    // locale.
    db.step(
      "create_consent_grant",
      """
        create table consent_grant (
          id bigserial primary key,
          customer text collate "C" not null,
          purpose text not null,
          channel text not null,
          wording_id bigint not null references wording,
          made_at timestamptz not null,
          expires_at timestamptz not null check (expires_at > made_at),
          evidence text,
          recorded_at timestamptz not null check (recorded_at >= made_at),
          recorded_by bigint not null references account);
        create index grant_by_customer on consent_grant (customer, id);
        create index grant_by_purpose on consent_grant (purpose, channel, customer, recorded_at)
        """,
    ),
    db_rules.on_insert("consent_grant_is_not_backdated", "consent_grant", is_stamped),
    db_rules.on_update("consent_grant_is_final", "consent_grant", "false"),
    db_rules.on_delete("consent_grant_is_kept", "consent_grant", "false"),
    db.step(
      "create_withdrawal",
      """
        create table withdrawal (
          id bigserial primary key,
          customer text collate "C" not null,
          purpose text,
          channel text,
          made_at timestamptz not null,
          evidence text,
          recorded_at timestamptz not null check (recorded_at >= made_at),
          recorded_by bigint not null references account);
        create index withdrawal_by_customer on withdrawal (customer, id)
        """,
    ),
    db_rules.on_insert("withdrawal_is_not_backdated", "withdrawal", is_stamped),
    db_rules.on_update("withdrawal_is_final", "withdrawal", "false"),
    db_rules.on_delete("withdrawal_is_kept", "withdrawal", "false"),
    db.step(
      "create_message",
      """
        create table message (
          id bigserial primary key,
          campaign text not null,
          customer text collate "C" not null,
          purpose text not null,
          channel text not null,
          sent_at timestamptz not null,
          recorded_at timestamptz not null check (recorded_at >= sent_at),
          recorded_by bigint not null references account);
        create index message_by_time on message (sent_at, id);
        create index message_by_campaign on message (campaign, sent_at, id);
        create index message_by_customer on message (customer, sent_at, id)
        """,
    ),
    db_rules.on_insert("message_is_not_backdated", "message", is_stamped),
    db_rules.on_update("message_is_final", "message", "false"),
    db_rules.on_delete("message_is_kept", "message", "false"),
    db_rules.on_delete("clock_is_kept", "ledger_clock", "false").ignorable(),
    // Having the clock's time isn't enough for a fact, since a list may already have been built at
    // that time. Its own transaction has to have moved the clock there. These are plain triggers,
    // because db_rules can't ask which transaction it's in.
    db.step(
      "note_who_moves_the_clock",
      """
        alter table ledger_clock add column moved_in xid8;
        create function note_clock_move() returns trigger language plpgsql as $$
        begin
          new.moved_in := case when new.settled_at > old.settled_at
            then pg_current_xact_id() else old.moved_in end;
          return new;
        end $$;
        create trigger note_clock_move before update on ledger_clock
          for each row execute function note_clock_move();
        create function require_clock_move() returns trigger language plpgsql as $$
        begin
          if not exists (select from ledger_clock where id = 1 and moved_in = pg_current_xact_id())
          then
            raise 'move ledger_clock on before adding to %', tg_table_name using errcode = 'CLOCK';
          end if;
          return null;
        end $$
        """,
    ).ignorable(),
    db.step(
      "wording_moves_the_clock",
      "create trigger moves_the_clock after insert on wording execute function require_clock_move()",
    ).ignorable(),
    db.step(
      "consent_grant_moves_the_clock",
      "create trigger moves_the_clock after insert on consent_grant execute function require_clock_move()",
    ).ignorable(),
    db.step(
      "withdrawal_moves_the_clock",
      "create trigger moves_the_clock after insert on withdrawal execute function require_clock_move()",
    ).ignorable(),
    db.step(
      "message_moves_the_clock",
      "create trigger moves_the_clock after insert on message execute function require_clock_move()",
    ).ignorable(),
    // A stored token for the first admin would outlast a change of ADMIN_TOKEN.
    db.step(
      "first_admin_has_no_stored_token",
      """
        update account set token_hash = null where id = 1;
        alter table account add constraint first_admin_has_no_stored_token
          check (id <> 1 or token_hash is null)
        """,
    ).ignorable(),
    // A strike is one entry that a correction struck out. An older build would go on counting it.
    db.step(
      "create_correction",
      """
        create table correction (
          id bigserial primary key,
          kind text not null,
          ids bigint[] not null,
          reason text not null,
          is_substantial boolean check ((is_substantial is not null) = (kind = 'wording')),
          replacement_id bigint,
          recorded_at timestamptz not null,
          recorded_by bigint not null references account);
        create index correction_by_wording on correction ((ids[1]), id) where kind = 'wording';
        create table strike (
          kind text not null,
          entry_id bigint not null,
          customer text collate "C" not null,
          correction_id bigint not null references correction,
          recorded_at timestamptz not null,
          primary key (kind, entry_id));
        create index strike_by_customer on strike (customer, kind);
        create trigger moves_the_clock after insert on correction
          execute function require_clock_move();
        create trigger moves_the_clock after insert on strike execute function require_clock_move()
        """,
    ).block_rollback(),
    db_rules.on_insert("correction_is_not_backdated", "correction", is_stamped),
    db_rules.on_update("correction_is_final", "correction", "false"),
    db_rules.on_delete("correction_is_kept", "correction", "false"),
    db_rules.on_insert("strike_is_not_backdated", "strike", is_stamped),
    db_rules.on_update("strike_is_final", "strike", "false"),
    db_rules.on_delete("strike_is_kept", "strike", "false"),
    // From here on, a substantial wording ends only the grants for its own purposes. The wordings
    // so far get this moment, which is stamped as a fact is, so it's later than every `known_at`
    // that has been answered. They get it as a default, since no wording can be updated. An older
    // build would give other lists for a later `known_at`.
    db.step(
      "narrow_substantial_wordings",
      """
        do $$
        declare upgraded_at timestamptz;
        begin
          update ledger_clock set settled_at = greatest(now(), settled_at + interval '1 microsecond')
          where exists (select from wording) returning settled_at into upgraded_at;
          execute format(
            'alter table wording add column ends_all_until timestamptz default %L', upgraded_at);
        end $$;
        alter table wording alter column ends_all_until drop default
        """,
    ).block_rollback(),
    db.step(
      "index_correction_by_replacement",
      """
        create index concurrently if not exists correction_by_replacement
          on correction (replacement_id) where kind = 'withdrawal'
        """,
    ),
    // No index on strikes should begin with `kind`. Postgres takes a kind that its statistics
    // haven't seen to have no rows, and would read all of them to find one entry's.
    db.step(
      "index_strike_by_entry",
      "create unique index concurrently if not exists strike_by_entry on strike (entry_id, kind)",
    ),
    db.step(
      "key_strike_by_entry",
      """
        alter table strike drop constraint strike_pkey,
          add constraint strike_pkey primary key using index strike_by_entry
        """,
    ).ignorable(),
  ]
}
