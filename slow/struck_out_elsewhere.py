#!/usr/bin/env python3
"""Audits 250,000 messages before and after other campaigns' are struck out. After `stet build`:

    PROGRAM=tmp/main PORT=8090 DATA=$(mktemp -d) kit/bin/with-database slow/struck_out_elsewhere.py
"""
import pathlib
import sys
import time

sys.path.insert(0, str(pathlib.Path(__file__).resolve().parent.parent / "test"))
from bulk import drop_the_checks_on_each_row, insert_grants
from service import call, pages, publish_wording, running, sql


def strike_out(kind, count):
    for first in range(1, count + 1, 1000):
        call("/corrections", {"kind": kind, "ids": [*range(first, first + 1000)], "reason": "typo"})


def fill_the_ledger():
    """The statistics that Postgres is left with say that only grants are ever struck out."""
    sql(insert_grants("generate_series(0, 24999) as n", customer="'c' || n"))
    strike_out("grant", 25_000)
    sql("""
        alter table message disable trigger user, drop constraint message_recorded_by_fkey,
          set (autovacuum_enabled = false);
        alter table strike set (autovacuum_enabled = false);
        insert into message (campaign, customer, purpose, channel, sent_at, recorded_at, recorded_by)
        select 'k' || n / 500, 'c' || n % 500, 'news', 'email',
          settled_at - (6000 - n / 500) * interval '1 second', settled_at, 1
        from ledger_clock, generate_series(0, 2999999) as n;
        analyze consent_grant, withdrawal, message, correction, strike
        """)
    for first in range(0, 250_000, 1000):
        call("/messages", {"campaign": "winter", "purpose": "news", "channel": "email",
                           "sent_at": "now", "customers": [f"c{first + n}" for n in range(1000)]})


def audit_winter():
    start = time.monotonic()
    audited = pages("/audits", {"campaign": "winter"})
    seconds = time.monotonic() - start
    assert len(audited) == 250
    return [each for page in audited for each in page["forbidden"]], seconds


with running():
    publish_wording()
    drop_the_checks_on_each_row()
    fill_the_ledger()
    findings, before = audit_winter()
    assert [each["message"]["customer"] for each in findings] == [f"c{n}" for n in range(250_000)]

    strike_out("message", 2000)
    findings_after, after = audit_winter()
    assert findings_after == findings
    print(f"The audit took {before:.1f} s, and then {after:.1f} s.")
    assert after <= 2 * before
