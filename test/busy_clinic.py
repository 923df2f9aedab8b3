#!/usr/bin/env python3
"""Enters every award and notice more than once, many at a time, and checks the totals after a restart."""
from concurrent.futures import ThreadPoolExecutor
from decimal import Decimal

from served import call, expect, server

CLIENTS, NOTICES = 4, 40
AWARD = {"reference": "A", "decided_on": "2025-01-01", "periods": [{"months": "2024-01/2024-12", "monthly": 800}]}


def enter(entry):
    client, number = entry
    notice = {"reference": f"N-{number}", "issued_on": "2025-02-01", "months": "2024-01/2024-12", "paid": 100.01}
    return call("POST", f"/clients/{client}/notices", notice)[0]


with server():
    clients = [expect(201, "POST", "/clients", {"name": f"Client {at}"})["id"] for at in range(CLIENTS)]
    for client in clients:
        with ThreadPoolExecutor(16) as pool:
            replies = list(pool.map(lambda _: call("POST", f"/clients/{client}/awards", AWARD), range(16)))
        assert sorted(status for status, _ in replies) == [201] + [409] * 15, replies

    entries = [(client, number) for client in clients for number in range(NOTICES) for _ in range(2)]
    with ThreadPoolExecutor(16) as pool:
        statuses = list(pool.map(enter, entries))
    for at in range(0, len(entries), 2):
        assert sorted(statuses[at : at + 2]) == [201, 409], (entries[at], statuses[at : at + 2])

with server():
    owed = 12 * 800 - NOTICES * Decimal("100.01")
    assert [row["outstanding"] for row in expect(200, "GET", "/ranking")["items"]] == [owed] * CLIENTS
    for client in clients:
        assert expect(200, "GET", f"/clients/{client}/statement")["outstanding"] == owed
