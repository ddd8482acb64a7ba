#!/usr/bin/env python3
"""Checks that lists and audits give their whole answers, however long the histories are."""
import itertools
import random

from bulk import LONGEST_PURPOSE, drop_the_checks_on_each_row, insert_grants
from service import call, pages, publish_wording, running, sql

ID_BLOCKS = itertools.count(1, step=1_000_000)


def pages_add_up(channel, sizes, draw):
    """Gives each customer that many grants and withdrawals, with the longest ids that are allowed.

    The withdrawals all come before the latest grant, unless the customer is drawn to have said no.
    That grant and the last withdrawal are entered in the middle, so a history that's cut short at
    either end gives another answer. Returns how many pages the list and the audit have.
    """
    topic = {"purpose": LONGEST_PURPOSE, "channel": channel}
    people, latest_grants = [], {}
    for number, (grants, withdrawals) in enumerate(sizes):
        customer = f"{channel}{number:04}".ljust(200, "x")
        says_no = withdrawals > 0 and draw.random() < 0.3
        first_id = next(ID_BLOCKS)
        people.append(f"('{customer}', {first_id}, {grants}, {withdrawals}, {says_no})")
        latest_grants[customer] = None if says_no else first_id + grants // 2

    everyone = f"""
        (values {", ".join(people)}) as person (customer, first_id, grants, withdrawals, says_no)"""
    sql(insert_grants(
        f"{everyone}, generate_series(0, grants - 1) as n",
        id="first_id + n", customer="customer", purpose=f"'{LONGEST_PURPOSE}'", channel=f"'{channel}'",
        made_at="case n when grants / 2 then '2020-04-01Z'::timestamptz else '2020-02-01Z' end"))
    sql(f"""
        insert into withdrawal (customer, purpose, made_at, recorded_at, recorded_by)
        select customer, '{LONGEST_PURPOSE}',
          case when says_no and n = withdrawals / 2 then '2020-05-01Z'::timestamptz
            else '2020-03-01Z' end,
          settled_at, 1
        from ledger_clock, {everyone}, generate_series(0, withdrawals - 1) as n;
        analyze consent_grant, withdrawal
        """)

    # Each customer gets a message, in any order, and if they're few they get many more.
    addressees = [*latest_grants, *draw.choices([*latest_grants], k=1000 - len(sizes))]
    draw.shuffle(addressees)
    call("/messages", {**topic, "campaign": channel, "sent_at": "now", "customers": addressees})

    listed = pages("/recipient-lists", {**topic, "at": "now"})
    assert [each for page in listed for each in page["recipients"]] == [
        {"customer": customer, "grant_id": id} for customer, id in latest_grants.items() if id
    ]

    audited = pages("/audits", {"campaign": channel})
    for group, is_permitted in [("permitted", True), ("forbidden", False)]:
        found = [each for page in audited for each in page[group]]
        assert [each["message"]["customer"] for each in found] == [
            each for each in addressees if bool(latest_grants[each]) == is_permitted
        ]
        if is_permitted:
            for each in found:
                assert each["in_hindsight"]["grant_id"] == latest_grants[each["message"]["customer"]]
    assert not any(page["forbidden_in_hindsight"] for page in audited)
    return len(listed), len(audited)


def histories_of_every_shape():
    draw = random.Random(1)

    def up_to(grants, withdrawals, customers):
        return [(draw.randint(1, grants), draw.randint(0, withdrawals)) for _ in range(customers)]

    # README.md says that a page isn't cut short at this size.
    assert pages_add_up("email", [(120, 30)] * 1000, draw) == (1, 1)

    pages_add_up("sms", up_to(3, 800, customers=1000), draw)
    pages_add_up("phone", up_to(20_000, 2000, customers=3), draw)

    # README.md says that one customer's history can be as long as the first of these.
    uneven = [(160_000, 40_000), *up_to(40_000, 10_000, customers=2), *up_to(3, 3, customers=997)]
    draw.shuffle(uneven)
    pages_add_up("post", uneven, draw)


with running():
    publish_wording([LONGEST_PURPOSE])
    drop_the_checks_on_each_row()
    histories_of_every_shape()
