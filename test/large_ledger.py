#!/usr/bin/env python3
"""Checks that a request reads the rows that it's about, and not everyone else's.

It counts the rows that Postgres reads, so the machine's speed doesn't matter.
"""
from bulk import insert_grants
from service import call, publish_wording, refusal, running, sql, wait_for

NEWS = {"purpose": "news", "channel": "email"}
CUSTOMERS = 50_000
REPEATS = 40  # Postgres may change a statement's plan once it has been run a few times.
MOST_ROWS = 200
KINDS = ["grant", "withdrawal", "message"]


def fill_the_ledger():
    with running():
        publish_wording()

    first_grants = insert_grants(f"generate_series(1, {CUSTOMERS}) as n", customer="'c' || n")
    renewals = insert_grants("generate_series(1, 30)", customer="'renewer'")
    everyone = f"settled_at, 1 from ledger_clock, generate_series(1, {CUSTOMERS}) as n"
    sql(f"""
        update ledger_clock set settled_at = settled_at + interval '1 microsecond';
        {first_grants};
        insert into withdrawal (customer, made_at, recorded_at, recorded_by)
        select 'c' || n, '2020-03-01Z', {everyone};
        insert into message (campaign, customer, purpose, channel, sent_at, recorded_at, recorded_by)
        select 'k' || least(n / 1000, 30), 'c' || n, 'news', 'email',
          '2020-04-01Z'::timestamptz + n * interval '1 second', {everyone};
        {renewals};
        insert into withdrawal (customer, made_at, recorded_at, recorded_by)
        select 'renewer', '2020-03-01Z', {everyone} limit 30;
        analyze consent_grant, withdrawal, message
        """)


def make_the_first_corrections():
    """They're too few for Postgres to analyze their table, so it plans without knowing of them."""
    with running():
        for kind in ["grant", "withdrawal"]:
            call("/corrections", {"kind": kind, "ids": [*range(2, 200, 10)], "reason": "typo"})


def strike_out_every_tenth_entry(kinds):
    sql(f"""
        update ledger_clock set settled_at = settled_at + interval '1 microsecond';
        with added as (
          insert into correction (kind, ids, reason, recorded_at, recorded_by)
          select kind, array[n], 'typo', settled_at, 1
          from ledger_clock, generate_series(1, {CUSTOMERS}, 10) as n,
            unnest(array{kinds}) as kind
          returning *)
        insert into strike (kind, entry_id, customer, correction_id, recorded_at)
        select kind, ids[1], 'c' || ids[1], id, recorded_at from added
        """)


def strike_out_afresh(counted):
    """Postgres's statistics are left with only the kinds of strike that it has `counted`."""
    sql("""
        alter table strike disable trigger user, set (autovacuum_enabled = false);
        truncate strike
        """)
    strike_out_every_tenth_entry(counted)
    sql("analyze correction, strike")
    if counted != KINDS:
        strike_out_every_tenth_entry([kind for kind in KINDS if kind not in counted])


def rows_read_so_far():
    """A connection has reported all that it read by the time that it has closed."""
    wait_for(lambda: sql("""
        select count(*) from pg_stat_activity where datname = current_database()
          and backend_type = 'client backend' and pid <> pg_backend_pid()
        """) == "0")
    facts = """relid = any('{consent_grant, withdrawal, message, correction, strike}'::regclass[])"""
    return int(sql(f"""
        select (select sum(seq_tup_read) from pg_stat_user_tables where {facts})
          + (select sum(idx_tup_read) from pg_stat_user_indexes where {facts})
        """))


def rows_read_by(path, body, refused_with=None):
    before = rows_read_so_far()
    with running():
        for _ in range(REPEATS):
            status = refusal(path, body)
            assert status == refused_with, (path, body, status)

    wait_for(lambda: rows_read_so_far() > before)
    return (rows_read_so_far() - before) // REPEATS


# Each of these is about ten customers at most. One that should be refused ends with its status.
REQUESTS = [
    ("/decisions", {**NEWS, "customer": "c25000"}),
    ("/recipient-lists", {**NEWS, "at": "now", "limit": 10}),
    ("/recipient-lists", {**NEWS, "at": "now", "limit": 10, "after": "c3"}),
    ("/audits", {"limit": 10}),
    ("/audits", {"limit": 10, "campaign": "k25"}),
    ("/audits", {"limit": 10, "customer": "c25000"}),
    ("/audits", {"limit": 10, "customer": "c25000", "campaign": "k30"}),  # the last and largest
    ("/audits", {"limit": 10, "sent_from": "2020-04-01T06:00:00Z"}),
    ("/grants?customer=c25000", None),
    ("/grants/25000", None),
    ("/withdrawals?customer=c25000", None),
    ("/withdrawals/25000", None),
    ("/corrections?limit=10", None),
    ("/corrections/2500", None),
    # Only its last id is struck out, so it's refused after a search for all of them.
    ("/corrections", {"kind": "message", "ids": [*range(49_982, 49_992)], "reason": "typo"}, 409),
    ("/withdrawals", {"customer": "c30000", "made_at": "now"}),
    ("/withdrawals", {**NEWS, "customer": "c30000", "made_at": "now"}),
]


def check(requests):
    costs = [(rows_read_by(*request), request) for request in requests]
    too_costly = [cost for cost in costs if cost[0] > MOST_ROWS]
    assert not too_costly, too_costly


fill_the_ledger()
make_the_first_corrections()
check([
    ("/decisions", {**NEWS, "customer": "renewer"}),
    ("/recipient-lists", {**NEWS, "at": "now", "limit": 10}),
])

for counted in [KINDS, ["grant"], ["message"]]:
    strike_out_afresh(counted)
    check(REQUESTS)
