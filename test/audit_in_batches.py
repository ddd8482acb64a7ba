#!/usr/bin/env python3
"""Checks all four groups of an audit whose two long histories don't fit in memory together."""
from bulk import drop_the_checks_on_each_row, insert_grants
from service import call, pages, publish_wording, running, sql

GROUPS = ["permitted", "forbidden", "forbidden_in_hindsight", "struck_out"]


def audit(**question):
    """Returns how many pages there are, and the ids in each group of them all."""
    audited = pages("/audits", question)
    return len(audited), [
        [each["message"]["id"] for page in audited for each in page[group]] for group in GROUPS
    ]


with running():
    publish_wording()
    drop_the_checks_on_each_row()
    for name in ["di", "ed"]:
        sql(insert_grants("generate_series(1, 100000)", customer=f"'{name}'"))
    sql("analyze consent_grant")
    reported = call("/messages", {"campaign": "spring", "purpose": "news", "channel": "email",
                                  "sent_at": "now", "customers": ["di", "ed", "flo", "di", "ed"]})
    call("/withdrawals", {"customer": "ed", "made_at": reported["recorded_at"]})
    call("/corrections", {"kind": "message", "ids": [4], "reason": "never sent"})

    assert audit() == (1, [[1], [3], [2, 5], [4]])
    assert audit(limit=2) == (3, [[1], [3], [2, 5], [4]])
    assert audit(known_at=reported["recorded_at"]) == (1, [[1, 2, 4, 5], [3], [], []])
