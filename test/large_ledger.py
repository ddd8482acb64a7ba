#!/usr/bin/env python3
"""Checks that a request reads the rows that it's about, and not everyone else's.

It counts the rows that Postgres reads, so the machine's speed doesn't matter.
"""
import contextlib
import json
import os
import subprocess
import time
import urllib.error
import urllib.request

TOKEN = "the-admin-token-for-this-script"
NEWS = {"purpose": "news", "channel": "email"}
OPENER = urllib.request.build_opener(urllib.request.ProxyHandler({}))
CUSTOMERS = 50_000
REPEATS = 40  # Postgres may change a statement's plan once it has been run a few times.
MOST_ROWS = 200
KINDS = ["grant", "withdrawal", "message"]

# Only its last id is struck out, so it's refused after a search for all of them.
REPEATED_CORRECTION = {"kind": "message", "ids": [*range(49_982, 49_992)], "reason": "typo"}


def call(path, body=None):
    request = urllib.request.Request(
        os.environ["URL"] + path,
        data=None if body is None else json.dumps(body).encode(),
        headers={"authorization": f"Bearer {TOKEN}", "content-type": "application/json"},
    )
    try:
        with OPENER.open(request, timeout=60) as reply:
            return json.load(reply)
    except urllib.error.HTTPError as error:
        assert body is REPEATED_CORRECTION and error.code == 409, (path, body, error.code)


def sql(statements):
    command = ["psql", os.environ["DATABASE_URL"], "-XAtq", "-c", statements]
    return subprocess.run(command, check=True, stdout=subprocess.PIPE, text=True).stdout.strip()


def wait_for(condition):
    deadline = time.monotonic() + 60
    while not condition():
        assert time.monotonic() < deadline
        time.sleep(0.05)


def is_up():
    with contextlib.suppress(OSError):
        return call("/accounts")


@contextlib.contextmanager
def server():
    process = subprocess.Popen([os.environ["PROGRAM"]], env={**os.environ, "ADMIN_TOKEN": TOKEN})
    try:
        wait_for(is_up)
        yield
    finally:
        process.terminate()
        process.wait(timeout=60)


def fill_the_ledger():
    with server():
        call("/wordings", {"text": "News?", "purposes": ["news"], "is_substantial": False,
                           "effective_at": "2020-01-01T00:00:00Z"})

    everyone = f"settled_at, 1 from ledger_clock, generate_series(1, {CUSTOMERS}) as n"
    sql(f"""
        update ledger_clock set settled_at = settled_at + interval '1 microsecond';
        insert into consent_grant
          (customer, purpose, channel, wording_id, made_at, expires_at, recorded_at, recorded_by)
        select 'c' || n, 'news', 'email', 1, '2020-02-01Z', '9999-01-01Z', {everyone};
        insert into withdrawal (customer, made_at, recorded_at, recorded_by)
        select 'c' || n, '2020-03-01Z', {everyone};
        insert into message (campaign, customer, purpose, channel, sent_at, recorded_at, recorded_by)
        select 'k' || least(n / 1000, 30), 'c' || n, 'news', 'email',
          '2020-04-01Z'::timestamptz + n * interval '1 second', {everyone};
        insert into consent_grant
          (customer, purpose, channel, wording_id, made_at, expires_at, recorded_at, recorded_by)
        select 'renewer', 'news', 'email', 1, '2020-02-01Z', '9999-01-01Z', {everyone} limit 30;
        insert into withdrawal (customer, made_at, recorded_at, recorded_by)
        select 'renewer', '2020-03-01Z', {everyone} limit 30;
        analyze consent_grant, withdrawal, message
        """)


def make_the_first_corrections():
    """They're too few for Postgres to analyze their table, so it plans without knowing of them."""
    with server():
        for kind in ["grant", "withdrawal"]:
            call("/corrections", {"kind": kind, "ids": [*range(2, 200, 10)], "reason": "typo"})


def strike_out_every_tenth_entry(kinds):
    sql(f"""
        update ledger_clock set settled_at = settled_at + interval '1 microsecond';
        with added as (
          insert into correction (kind, ids, reason, recorded_at, recorded_by)
          select kind, array[n], 'typo', settled_at, 1
          from ledger_clock, generate_series(1, {CUSTOMERS}, 10) as n,
            unnest(array{kinds}) as kind
          returning *)
        insert into strike (kind, entry_id, customer, correction_id, recorded_at)
        select kind, ids[1], 'c' || ids[1], id, recorded_at from added
        """)


def strike_out_afresh(counted):
    """Postgres's statistics are left with only the kinds of strike that it has `counted`."""
    sql("""
        alter table strike disable trigger user, set (autovacuum_enabled = false);
        truncate strike
        """)
    strike_out_every_tenth_entry(counted)
    sql("analyze correction, strike")
    if counted != KINDS:
        strike_out_every_tenth_entry([kind for kind in KINDS if kind not in counted])


def rows_read_so_far():
    """A connection has reported all that it read by the time that it has closed."""
    wait_for(lambda: sql("""
        select count(*) from pg_stat_activity where datname = current_database()
          and backend_type = 'client backend' and pid <> pg_backend_pid()
        """) == "0")
    facts = """relid = any('{consent_grant, withdrawal, message, correction, strike}'::regclass[])"""
    return int(sql(f"""
        select (select sum(seq_tup_read) from pg_stat_user_tables where {facts})
          + (select sum(idx_tup_read) from pg_stat_user_indexes where {facts})
        """))


def rows_read_by(path, body):
    before = rows_read_so_far()
    with server():
        for _ in range(REPEATS):
            call(path, body)

    wait_for(lambda: rows_read_so_far() > before)
    return (rows_read_so_far() - before) // REPEATS


# Each of these is about ten customers at most.
REQUESTS = [
    ("/decisions", {**NEWS, "customer": "c25000"}),
    ("/recipient-lists", {**NEWS, "at": "now", "limit": 10}),
    ("/recipient-lists", {**NEWS, "at": "now", "limit": 10, "after": "c3"}),
    ("/audits", {"limit": 10}),
    ("/audits", {"limit": 10, "campaign": "k25"}),
    ("/audits", {"limit": 10, "customer": "c25000"}),
    ("/audits", {"limit": 10, "customer": "c25000", "campaign": "k30"}),  # the last and largest
    ("/audits", {"limit": 10, "sent_from": "2020-04-01T06:00:00Z"}),
    ("/grants?customer=c25000", None),
    ("/grants/25000", None),
    ("/withdrawals?customer=c25000", None),
    ("/withdrawals/25000", None),
    ("/corrections?limit=10", None),
    ("/corrections/2500", None),
    ("/corrections", REPEATED_CORRECTION),
    ("/withdrawals", {"customer": "c30000", "made_at": "now"}),
    ("/withdrawals", {**NEWS, "customer": "c30000", "made_at": "now"}),
]


def check(requests):
    costs = [(rows_read_by(path, body), path, body) for path, body in requests]
    too_costly = [cost for cost in costs if cost[0] > MOST_ROWS]
    assert not too_costly, too_costly


fill_the_ledger()
make_the_first_corrections()
check([
    ("/decisions", {**NEWS, "customer": "renewer"}),
    ("/recipient-lists", {**NEWS, "at": "now", "limit": 10}),
])

for counted in [KINDS, ["grant"], ["message"]]:
    strike_out_afresh(counted)
    check(REQUESTS)
