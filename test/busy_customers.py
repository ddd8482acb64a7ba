#!/usr/bin/env python3
"""Checks that audits give full pages when customers with long histories get many messages.

A page loads each history once, so full pages keep an audit's time in step with the histories.
"""
import random

from bulk import LONGEST_PURPOSE, drop_the_checks_on_each_row, insert_grants
from service import call, pages, publish_wording, running, sql

GROUPS = ["permitted", "forbidden", "forbidden_in_hindsight", "struck_out"]
FULL_PAGE = 2_000_000  # README.md gives this.

# The longest history allowed is ann's for email. Her others wouldn't fit in memory beside it.
GRANTS = {
    ("ann", "email"): 160_000, ("ann", "sms"): 110_000, ("bob", "email"): 150_001,
    ("cy", "email"): 80_000, ("di", "sms"): 70_000, ("ed", "email"): 2, ("flo", "sms"): 1,
}

# These are for every channel, and come before the grants, except for di's and flo's.
WITHDRAWALS = {"ann": 40_000, "di": 1, "flo": 3}
SAID_NO = ["di", "flo"]


def longest_id(name):
    return name.ljust(200, "x")


def fill_the_ledger():
    """Returns the id of each history's latest grant."""
    last_id, latest_grants = 0, {}
    for (name, channel), count in GRANTS.items():
        sql(insert_grants(f"generate_series(1, {count})", customer=f"'{longest_id(name)}'",
                          purpose=f"'{LONGEST_PURPOSE}'", channel=f"'{channel}'",
                          made_at="'2020-03-01Z'"))
        latest_grants[name, channel] = last_id = last_id + count

    for name, count in WITHDRAWALS.items():
        sql(f"""
            insert into withdrawal (customer, made_at, recorded_at, recorded_by)
            select '{longest_id(name)}', '{"2020-04-01Z" if name in SAID_NO else "2020-02-01Z"}',
              settled_at, 1
            from ledger_clock, generate_series(1, {count})
            """)

    sql("analyze consent_grant, withdrawal")
    return latest_grants


def work_for(name, addressees):
    """What an audit goes through for each message to this customer."""
    grants = sum(GRANTS.get(each, 0) for each in set(addressees) if each[0] == name)
    return grants + WITHDRAWALS.get(name, 0)


def pages_are_full(campaign, addressees, latest_grants, draw):
    """The messages are reported in any order, and two of them are struck out."""
    for second in draw.sample(range(len(addressees)), k=len(addressees)):
        name, channel = addressees[second]
        call("/messages", {"campaign": campaign, "purpose": LONGEST_PURPOSE, "channel": channel,
                           "sent_at": f"2021-01-01T00:00:{second:02}Z",
                           "customers": [longest_id(name)]})

    ids = [int(id) for id in sql(f"""
        select id from message where campaign = '{campaign}' order by sent_at
        """).split()]
    struck_out = draw.sample(ids, k=2)
    call("/corrections", {"kind": "message", "ids": struck_out, "reason": "never sent"})

    def due_group(id, addressee):
        if id in struck_out:
            return "struck_out"
        return "permitted" if addressee in GRANTS and addressee[0] not in SAID_NO else "forbidden"

    rest = [*zip(ids, addressees)]
    for page in pages("/audits", {"campaign": campaign}):
        count = sum(len(page[group]) for group in GROUPS)
        for group in GROUPS:
            assert [
                (each["message"]["id"], each["in_hindsight"].get("grant_id")) for each in page[group]
            ] == [(id, latest_grants.get(to)) for id, to in rest[:count] if due_group(id, to) == group]

        work = [work_for(name, addressees) for _, (name, _) in rest]
        is_full = count == len(rest) or sum(work[:count + 1]) > FULL_PAGE
        assert is_full, f"a page of {campaign} stopped at {count} of {len(rest)} messages"
        rest = rest[count:]

    assert not rest


def campaigns_of_every_shape():
    draw = random.Random(1)
    latest_grants = fill_the_ledger()
    long = [addressee for addressee, count in GRANTS.items() if count > 1000]
    ordinary = [("ed", "email"), ("ed", "sms"), ("flo", "sms"), ("stranger", "email")]

    shapes = {
        "one alone": [("bob", "email")],
        "one among others": [("ann", "email"), *ordinary],
        "two that fit alone": [("cy", "email"), ("di", "sms")],
        "two channels": [("ann", "email"), ("ann", "sms")],
        **{f"any {count}": draw.sample(long, k=count) + ordinary for count in [2, 3, 5]},
    }
    for campaign, choices in shapes.items():
        addressees = draw.choices(choices, k=min(16 + 4 * len(choices), 36))
        pages_are_full(campaign, addressees, latest_grants, draw)


def a_history_beyond_the_limit_starts_a_page():
    """So if it doesn't fit in memory, the messages before it can still be audited."""
    sql(f"""
        insert into withdrawal (customer, made_at, recorded_at, recorded_by)
        select '{longest_id("ann")}', '2020-02-01Z', settled_at, 1 from ledger_clock
        """)
    call("/messages", {"campaign": "beyond", "purpose": LONGEST_PURPOSE, "channel": "email",
                       "sent_at": "now", "customers": [*map(longest_id, ["ed", "ann", "ed", "ann"])]})

    def page_sizes(**filters):
        return [len(page["permitted"]) for page in pages("/audits", {"campaign": "beyond", **filters})]

    assert page_sizes() == [1, 3]
    assert page_sizes(customer=longest_id("ed")) == [2]


with running():
    publish_wording([LONGEST_PURPOSE])
    drop_the_checks_on_each_row()
    campaigns_of_every_shape()
    a_history_beyond_the_limit_starts_a_page()
