#!/usr/bin/env python3
"""Lists and audits 1,000 customers who have renewed daily for three years. After `stet build`:

    PROGRAM=tmp/main PORT=8090 DATA=$(mktemp -d) kit/bin/with-database slow/daily_renewals.py
"""
import pathlib
import sys

sys.path.insert(0, str(pathlib.Path(__file__).resolve().parent.parent / "test"))
from bulk import drop_the_checks_on_each_row, insert_grants
from service import call, pages, publish_wording, running, sql


def three_years_of_daily_renewals():
    """The grants are entered a day at a time, so the last 1,000 are the latest."""
    customers = [f"c{number:04}" for number in range(1000)]
    sql(insert_grants("generate_series(0, 1094999) as n", id="n + 1",
                      customer="'c' || lpad((n % 1000)::text, 4, '0')",
                      made_at="now() - (1095 - n / 1000) * interval '24 hours'"))
    sql("analyze consent_grant")
    topic = {"purpose": "news", "channel": "email"}
    call("/messages", {**topic, "campaign": "daily", "sent_at": "now", "customers": customers})

    for limit in [{}, {"limit": 1000}, {"limit": 200}]:
        listed = pages("/recipient-lists", {**topic, "at": "now", **limit})
        assert [each for page in listed for each in page["recipients"]] == [
            {"customer": customer, "grant_id": 1_094_001 + index}
            for index, customer in enumerate(customers)
        ]

        audited = pages("/audits", {"campaign": "daily", **limit})
        permitted = [each["message"]["customer"] for page in audited for each in page["permitted"]]
        assert permitted == customers
        assert not any(page["forbidden"] or page["forbidden_in_hindsight"] for page in audited)


with running():
    publish_wording()
    drop_the_checks_on_each_row()
    three_years_of_daily_renewals()
