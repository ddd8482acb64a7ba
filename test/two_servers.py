#!/usr/bin/env python3
"""Races two copies of the built server on one database, and sends the largest requests."""
import time
from concurrent.futures import ThreadPoolExecutor
from datetime import datetime

from service import call, publish_wording, refusal, running

NEWS = {"purpose": "news", "channel": "email"}
TERM = {"made_at": "2020-02-01T00:00:00Z", "expires_at": "9999-01-01T00:00:00Z"}


def lists_made_during_writes_can_be_repeated(pool):
    wording = publish_wording()

    def write(number):
        customer = {"customer": f"c{number:03}", **NEWS}
        receipts = [call("/grants", {**customer, **TERM, "wording_id": wording["id"]}, number)]
        if number % 3 == 0:
            paper = {**customer, "made_at": "2020-03-01T00:00:00Z"}
            receipts.append(call("/withdrawals", paper, number + 1))
        listed = call("/recipient-lists", {**NEWS, "at": "now"}, number)
        is_listed = any(each["customer"] == customer["customer"] for each in listed["recipients"])
        assert is_listed == (number % 3 != 0), f"a list missed an acknowledged write: {customer}"
        return receipts, listed

    results = list(pool.map(write, range(300)))
    stamps = [receipt["recorded_at"] for receipts, _ in results for receipt in receipts]
    assert len(set(stamps)) == 400
    for number, (_, listed) in enumerate(results):
        question = {**NEWS, "at": listed["at"], "known_at": listed["known_at"]}
        assert call("/recipient-lists", question, number + 1) == listed, question


def a_withdrawal_counts_just_the_grants_entered_before_it(pool):
    def write(number):
        customer = {"customer": "racer", "purpose": "news", "channel": "sms"}
        if number % 3 == 0:
            return call("/withdrawals", {**customer, "made_at": "now"}, number)
        return call("/grants", {**customer, **TERM, "wording_id": 1}, number)

    grants = 0
    receipts = pool.map(write, range(300))
    for receipt in sorted(receipts, key=lambda each: datetime.fromisoformat(each["recorded_at"])):
        if "grants_covered" in receipt:
            assert receipt["grants_covered"] == grants, (receipt, grants)
        else:
            grants += 1
    assert grants == 200


def one_of_many_corrections_wins_and_counts_all_at_once(pool):
    topic = {"purpose": "news", "channel": "push"}

    def grant(customer):
        return {**topic, **TERM, "customer": customer, "wording_id": 1}

    def list_now(server):
        return call("/recipient-lists", {**topic, "at": "now"}, server)

    mistake = call("/grants", grant("first"))["id"]
    for _ in range(20):
        correction = {"kind": "grant", "ids": [mistake], "reason": "wrong customer"}
        writers, readers = [], []
        for number in range(6):
            body = {**correction, "replacement": grant(f"heir{number}")}
            writers.append(pool.submit(refusal, "/corrections", body, number))
            readers.append(pool.submit(list_now, number + 1))
        codes = [writer.result() for writer in writers]
        assert codes.count(None) == 1 and codes.count(409) == 5, codes

        [heir] = list_now(0)["recipients"]
        assert heir["customer"] == f"heir{codes.index(None)}"
        for listed in [reader.result() for reader in readers]:
            [only] = listed["recipients"]
            assert only["grant_id"] in (mistake, heir["grant_id"])
            question = {**topic, "at": listed["at"], "known_at": listed["known_at"]}
            assert call("/recipient-lists", question) == listed
        mistake = heir["grant_id"]


def nothing_is_written_with_a_token_once_it_has_ended(pool):
    clerk = call("/accounts", {"name": "busy", "role": "clerk"})["id"]
    token = call(f"/accounts/{clerk}/token", {})["token"]

    def write_until_refused(server, token):
        for _ in range(1000):
            if code := refusal("/withdrawals", {"customer": "x", "made_at": "now"}, server, token):
                return code

    for _ in range(10):
        writers = [pool.submit(write_until_refused, server, token) for server in range(12)]
        time.sleep(0.05)
        token = call(f"/accounts/{clerk}/token", {})["token"]
        marker = call("/withdrawals", {"customer": "marker", "made_at": "now"})["id"]
        assert [writer.result() for writer in writers] == [401] * 12
        assert refusal(f"/withdrawals/{marker + 1}") == 404, "a write outlasted its token"


def largest_requests_work(pool):
    purposes = [f"{number:064}" for number in range(200)]
    wording = {"text": "w" * 500_000, "purposes": purposes, "is_substantial": False}
    for day in range(1, 21):
        last = call("/wordings", {**wording, "effective_at": f"2019-01-{day:02}T00:00:00Z"})
    assert len(call("/wordings")["items"]) == 20

    topic = {"purpose": purposes[-1], "channel": "post"}
    customers = [f"{number:0200}" for number in range(1001)]
    grant = {**topic, **TERM, "wording_id": last["id"], "evidence": "\U0001F4DD" * 2000}
    list(pool.map(lambda customer: call("/grants", {**grant, "customer": customer}), customers))

    first = call("/recipient-lists", {**topic, "at": "now"})
    second = call("/recipient-lists", first["next"])
    assert [each["customer"] for each in first["recipients"] + second["recipients"]] == customers
    assert "next" not in second

    report = {**topic, "campaign": "\U0001F4E8" * 200, "sent_at": "now"}
    assert refusal("/messages", {**report, "customers": customers}) == 400
    assert call("/messages", {**report, "customers": customers[:1000]})["count"] == 1000
    call("/withdrawals", {"customer": customers[7], "made_at": "2020-03-01T00:00:00Z"})
    audit = call("/audits", {"campaign": report["campaign"]})
    assert len(audit["permitted"]) == 999 and audit["forbidden"] == []
    [late] = audit["forbidden_in_hindsight"]
    assert late["message"]["customer"] == customers[7]

    reason = "\U0001F4DD" * 2000
    grant_ids = [each["grant_id"] for each in first["recipients"]]
    struck = call("/corrections", {"kind": "grant", "ids": grant_ids, "reason": reason})
    assert call(f"/corrections/{struck['id']}")["ids"] == sorted(grant_ids)
    assert call("/recipient-lists", {**topic, "at": "now"})["recipients"] == []

    message_ids = [each["message"]["id"] for each in [late, *audit["permitted"]]]
    call("/corrections", {"kind": "message", "ids": message_ids, "reason": reason})
    assert len(call("/audits", {"campaign": report["campaign"]})["struck_out"]) == 1000
    assert call("/audits", {"campaign": report["campaign"], "known_at": audit["known_at"]}) == audit


with running(copies=2), ThreadPoolExecutor(12) as threads:
    lists_made_during_writes_can_be_repeated(threads)
    a_withdrawal_counts_just_the_grants_entered_before_it(threads)
    one_of_many_corrections_wins_and_counts_all_at_once(threads)
    nothing_is_written_with_a_token_once_it_has_ended(threads)
    largest_requests_work(threads)
