#!/usr/bin/env python3
"""Times an audit as its customer's history grows to the longest allowed. After `stet build`:

    PROGRAM=tmp/main PORT=8090 DATA=$(mktemp -d) kit/bin/with-database slow/one_more_grant.py

It's outside the gate, whose other scripts would upset the times.
"""
import pathlib
import sys
import time

sys.path.insert(0, str(pathlib.Path(__file__).resolve().parent.parent / "test"))
from bulk import drop_the_checks_on_each_row, insert_grants
from service import call, pages, publish_wording, running, sql


def add_grants(count):
    sql(insert_grants(f"generate_series(1, {count})", customer="'bot'"))
    sql("analyze consent_grant")


def time_the_audit():
    start = time.monotonic()
    audited = pages("/audits", {"campaign": "bot"})
    seconds = time.monotonic() - start
    print(f"The audit took {seconds:.1f} s, in {len(audited)} pages.")

    permitted = [each["message"]["id"] for page in audited for each in page["permitted"]]
    assert permitted == [*range(1, 101)]
    assert not any(page["forbidden"] or page["forbidden_in_hindsight"] for page in audited)
    return seconds


with running():
    publish_wording()
    drop_the_checks_on_each_row()
    add_grants(150_000)
    call("/messages", {"campaign": "bot", "purpose": "news", "channel": "email", "sent_at": "now",
                       "customers": ["bot"] * 100})
    first = time_the_audit()
    for more in [1, 49_999]:
        add_grants(more)
        assert time_the_audit() <= 3 * first
