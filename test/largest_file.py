#!/usr/bin/env python3
"""Fills one client's file to its quotas through the built server, and reads it back. Then fills the ranking."""
import csv
import io
import json
import os
import random
import subprocess
import time

from served import expect, server

MONTHS = 900  # 1950-01 to 2024-12
AWARDS, PERIODS, NOTICES, DEDUCTIONS, DISPUTES = 100, 240, 2000, 12, 200
MONTHLY = 10_000_000
PAGE = 100


def timed(status, method, path, body=None):
    start = time.monotonic()
    reply = expect(status, method, path, body)
    print(f"{method} {path}: {time.monotonic() - start:.2f} s", flush=True)
    return reply


def span(first, last):
    return "/".join(f"{1950 + month // 12}-{month % 12 + 1:02}" for month in (first, last))


def award(decided_on="2025-01-01"):
    starts = [MONTHS * at // PERIODS for at in range(PERIODS + 1)]
    periods = [{"months": span(a, b - 1), "monthly": MONTHLY} for a, b in zip(starts, starts[1:])]
    return {"reference": "A", "decided_on": decided_on, "periods": periods}


# Every line has its own span, and together they leave every month in doubt.
def notice(number):
    rng = random.Random(number)
    first, last = rng.randrange(100), MONTHS - 1 - rng.randrange(100)
    deductions = [
        {"reason": "x" * 200, "amount": 300_000, "months": span(*sorted(rng.sample(range(first, last), 2)))}
        for _ in range(DEDUCTIONS)
    ]
    return {
        "reference": f"{number:0200}",
        "issued_on": "2025-02-01",
        "months": span(first, last),
        "paid": 400_000,
        "deductions": deductions,
    }


def copy_rows(table, rows):
    """Saves rows directly, since thousands of requests would take minutes."""
    text = io.StringIO()
    for row in rows:
        csv.writer(text).writerow(json.dumps(cell) if isinstance(cell, list) else cell for cell in row.values())
    command = f"copy {table} ({', '.join(rows[0])}) from stdin csv"
    subprocess.run(["psql", os.environ["DATABASE_URL"], "-c", command], input=text.getvalue(), text=True, check=True)


def check_disputes(client, owner, owed):
    """Disputes the last deduction of each of the last notices, and wins one."""
    disputes = [
        {"notice_id": NOTICES - at, "deduction": DEDUCTIONS - 1, "amount": 300_000, "grounds": "x" * 200}
        for at in range(DISPUTES + 1)
    ]
    copy_rows("dispute", [row | owner for row in disputes[2:]])
    last = timed(201, "POST", f"{client}/disputes", disputes[0])["id"]
    assert expect(409, "POST", f"{client}/disputes", disputes[1])["code"] == "too_many_disputes"
    timed(204, "POST", f"{client}/disputes/{last}/outcome", {"decided_on": "2025-12-01", "conceded": 300_000})

    amounts = (owed + 300_000, (DISPUTES - 1) * 300_000)
    statement = timed(200, "GET", f"{client}/statement")
    assert (statement["outstanding"], statement["at_stake"]) == amounts
    demand = timed(200, "GET", f"{client}/demand")
    assert (demand["total"], demand["at_stake"]) == amounts and len(demand["disputes"]) == DISPUTES
    ranked = timed(200, "GET", "/ranking?order=with_disputes")["items"][0]
    assert (ranked["outstanding"], ranked["at_stake"]) == amounts
    timed(200, "GET", f"{client}/disputes?limit=100")
    timed(204, "POST", f"{client}/disputes/{last}/void")


def check_some_months(client, whole):
    """Every credit covers more than the first and last months, so leaving those out takes off their awards."""
    months = span(1, MONTHS - 2)
    demand = timed(200, "GET", f"{client}/demand?months={months}")
    assert demand["months"] == months and demand["total"] == whole["total"] - 2 * MONTHLY
    assert sum(item["owed"] for item in demand["items"]) == demand["total"]
    shown = [[month for item in reply["items"] for month in item["months"]] for reply in (demand, whole)]
    assert shown[0] == shown[1][1:-1]

    # Each payment covers this month, and together they could have paid it.
    demand = timed(200, "GET", f"{client}/demand?months={span(450, 450)}")
    assert (demand["total"], demand["items"], len(demand["other_deductions"])) == (0, [], NOTICES * DEDUCTIONS)
    assert demand["split_items"] == [{"months": span(0, MONTHS - 1), "owed": whole["total"]}]

    months = "1950-01/2099-12"
    assert timed(200, "GET", f"{client}/demand?months={months}") == whole | {"months": months, "split_items": []}


def check():
    client_id = expect(201, "POST", "/clients", {"name": "Rosa Diaz"})["id"]
    client, owner = f"/clients/{client_id}", {"client_id": client_id, "entered_by": 1}
    copy_rows("award", [award() | owner] * (AWARDS - 1))
    copy_rows("notice", [notice(number) | owner | {"reference_key": number} for number in range(NOTICES - 1)])

    timed(201, "POST", f"{client}/awards", award("2025-01-02"))
    timed(201, "POST", f"{client}/notices", notice(NOTICES - 1))
    assert "too_many_awards" in str(expect(409, "POST", f"{client}/awards", award()))
    assert "too_many_notices" in str(expect(409, "POST", f"{client}/notices", notice(NOTICES)))

    # The quota comes after a deduction outside its notice, and before a repeated reference.
    outside = notice(0) | {"months": span(0, 0)}
    assert expect(400, "POST", f"{client}/notices", outside)["code"] == "deduction_outside_notice"
    assert expect(409, "POST", f"{client}/notices", notice(0))["code"] == "too_many_notices"

    owed = MONTHS * MONTHLY - NOTICES * (400_000 + DEDUCTIONS * 300_000)
    statement = timed(200, "GET", f"{client}/statement")
    assert statement["outstanding"] == owed and len(statement["months"]) == MONTHS
    demand = timed(200, "GET", f"{client}/demand")
    assert sum(item["owed"] for item in demand["items"]) == owed
    assert sum(len(item["credits"]) for item in demand["items"]) == NOTICES * (1 + DEDUCTIONS)
    check_some_months(client, demand)
    assert timed(200, "GET", "/ranking")["items"][0]["outstanding"] == owed
    timed(200, "GET", f"{client}/notices?limit=100")
    timed(200, "GET", f"{client}/awards?limit=100")
    check_disputes(client, owner, owed)

    # What's voided no longer counts toward a quota.
    timed(204, "POST", f"{client}/notices/1/void")
    timed(204, "POST", f"{client}/awards/1/void")
    expect(201, "POST", f"{client}/notices", notice(NOTICES))
    assert timed(409, "POST", f"{client}/awards", award())["code"] == "same_day_award"
    expect(201, "POST", f"{client}/awards", award("2025-01-03"))


def check_ranking():
    """A notice for every other month gives each client on a page the longest list that there can be."""
    months = [f"{year}-{month:02}" for year in range(1950, 2100) for month in range(1, 13, 2)]
    notices = [
        {"reference": month, "issued_on": "2025-02-01", "months": month, "paid": 1, "deductions": []}
        for month in months
    ]
    ids = [expect(201, "POST", "/clients", {"name": "Sam Okoro"})["id"] for _ in range(PAGE)]
    owners = [{"client_id": client_id, "entered_by": 1} for client_id in ids]
    copy_rows("notice", [row | owner | {"reference_key": row["reference"]} for owner in owners for row in notices[1:]])
    for client_id in ids:
        expect(201, "POST", f"/clients/{client_id}/notices", notices[0])

    ranked = timed(200, "GET", "/ranking")["items"]
    assert [row["months_without_award"] for row in ranked] == [[]] + [months] * (PAGE - 1)


with server():
    check()
    check_ranking()
