#!/usr/bin/env python3
"""Enters every award, notice, dispute and outcome more than once, many at a time, and checks the totals after a restart."""
from concurrent.futures import ThreadPoolExecutor
from decimal import Decimal

from served import call, expect, server

CLIENTS, NOTICES = 4, 40
AWARD = {"reference": "A", "decided_on": "2025-01-01", "periods": [{"months": "2024-01/2024-12", "monthly": 800}]}


def enter(entry):
    client, number = entry
    notice = {"reference": f"N-{number}", "issued_on": "2025-02-01", "months": "2024-01/2024-12", "paid": 100.01}
    return call("POST", f"/clients/{client}/notices", notice)[0]


def at_once(path, *bodies):
    with ThreadPoolExecutor(16) as pool:
        return list(pool.map(lambda at: call("POST", path, bodies[at % len(bodies)]), range(16)))


def dispute(client):
    """Leaves 90 of a deduction of 600 conceded, and 200 in dispute."""
    notice = {"reference": "D", "issued_on": "2025-02-01", "months": "2024-01/2024-12", "paid": 0}
    notice["deductions"] = [{"reason": "Fee", "amount": 600}]
    notice_id = expect(201, "POST", f"/clients/{client}/notices", notice)["id"]
    path, body = f"/clients/{client}/disputes", {"notice_id": notice_id, "deduction": 0, "amount": 200}
    repeats = at_once(path, body | {"grounds": "Waived"}, body | {"grounds": "waived."})
    assert sorted(reply.get("code", "") for _, reply in repeats) == [""] + ["duplicate_dispute"] * 15, repeats
    replies = repeats + at_once(path, *[body | {"grounds": f"Part {at}"} for at in range(16)])
    assert sorted(status for status, _ in replies) == [201] * 3 + [409] * 29, replies
    for dispute_id in [reply["id"] for status, reply in replies if status == 201][:2]:
        outcomes = at_once(f"{path}/{dispute_id}/outcome", {"decided_on": "2025-12-01", "conceded": 45})
        assert sorted(status for status, _ in outcomes) == [204] + [409] * 15, outcomes


with server():
    clients = [expect(201, "POST", "/clients", {"name": f"Client {at}"})["id"] for at in range(CLIENTS)]
    for client in clients:
        replies = at_once(f"/clients/{client}/awards", AWARD)
        assert sorted(status for status, _ in replies) == [201] + [409] * 15, replies

    entries = [(client, number) for client in clients for number in range(NOTICES) for _ in range(2)]
    with ThreadPoolExecutor(16) as pool:
        statuses = list(pool.map(enter, entries))
    for at in range(0, len(entries), 2):
        assert sorted(statuses[at : at + 2]) == [201, 409], (entries[at], statuses[at : at + 2])

    for client in clients:
        dispute(client)

with server():
    owed = 12 * 800 - NOTICES * Decimal("100.01") - (600 - 90)
    assert [row["at_stake"] for row in expect(200, "GET", "/ranking")["items"]] == [200] * CLIENTS
    assert [row["outstanding"] for row in expect(200, "GET", "/ranking")["items"]] == [owed] * CLIENTS
    for client in clients:
        assert expect(200, "GET", f"/clients/{client}/statement")["outstanding"] == owed
