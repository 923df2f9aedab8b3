# Benefit Arrears Checker

An HTTP service for a legal clinic, on Postgres. Caseworkers enter a client's appeal awards and the
agency's payment notices. It works out the least and the most that could still be owed for each month,
and gives a supervising lawyer an itemized demand and a ranking of clients.
NOTES.md says how it reads the spec where that's silent.

## Running it

    export ADMIN_TOKEN=$(openssl rand -hex 16)   # signs in as the first lawyer
    stet run        # serves http://127.0.0.1:8080, on a development database
    stet release    # or builds it into out/, to run on the Postgres that DATABASE_URL names

HOST and PORT change where it listens, and HOSTS lists the names that it answers to. With the same
ADMIN_TOKEN in another shell:

    api() { curl -s -H "Authorization: Bearer $ADMIN_TOKEN" "127.0.0.1:8080$@"; echo; }
    api /clients --json '{"name": "Rosa Diaz"}'
    api /clients/1/awards --json '{"reference": "Appeal 41", "decided_on": "2025-09-01",
      "periods": [{"months": "2025-01/2025-04", "monthly": 800}]}'
    api /clients/1/notices --json '{"reference": "N-1", "issued_on": "2025-10-01",
      "months": "2025-01/2025-03", "paid": 1800, "deductions": [{"reason": "Fee", "amount": 200}]}'
    api /clients/1/notices --json '{"reference": "N-2", "issued_on": "2025-11-01",
      "months": "2025-04", "paid": 650}'
    api /clients/1/statement
    api /clients/1/demand
    api /ranking

April is `certainly_underpaid`, by 150.00. January to March are each `uncertain`, at 0.00 to 400.00,
but together they're certainly 400.00 short. So the demand has two items, and comes to 550.00.

## Routes

| Route | Who | What it does |
|-|-|-|
| `POST /clients`, `GET /clients`, `GET /clients/:id` | Caseworker | Adds, lists or shows their clients |
| `POST` or `GET /clients/:id/awards` | Caseworker | Enters an award or a revision, or lists them |
| `POST` or `GET /clients/:id/notices` | Caseworker | Enters a payment notice, or lists them |
| `POST /clients/:id/awards/:award_id/void`, and the same for `notices` | Caseworker | Voids a mistake |
| `GET /clients/:id/statement` | Caseworker | The totals, and each month's range and status |
| `GET /clients/:id/demand` | Lawyer | Items that each have their months, awards, credits and amount |
| `GET /ranking` | Lawyer | Clients, with the most outstanding first |
| `PUT /clients/:id/caseworker` | Lawyer | Reassigns a client, by `{"caseworker_id": 2}` |
| `POST` or `GET /accounts` | Lawyer | Adds `{"name": "Ann", "role": "caseworker"}` or a `lawyer`, or lists them |
| `POST` or `DELETE /accounts/:id/token` | Lawyer | Issues a new bearer token, or revokes it |
| `GET /healthz` | Anyone | Says that the server is up |

A lawyer can use a caseworker's routes on any client. `months` is one month or a span with both ends
included. A notice's `paid` is what reached the client, and a deduction may have `months` of its own
within the notice's. A list takes `limit`, and `after` with the last page's `next`.

## What's proved, and what's tested

A *division* shares out the payments and deductions so that each counts only toward its own months, no
cent counts twice, and no month gets more than its award. It's *valid* if no other leaves less owed.

**Proved,** for any monthly awards and any payments:
- The division that the service works from is a division in that sense.
- No division could cover a month that's called certainly underpaid, and every valid one covers a
  month that's called settled.
- No valid division leaves a month owed less than its `least_owed`, or more than its `most_owed`.
- Every division leaves the months of a demand's item short by at least the item's amount.
- Of awards in a given order, each replaces the months that it names and no others.
- A notice is credited with exactly its payment and its deductions, and only within its own months.

**Checked on every call,** which fails rather than give a wrong amount: the total outstanding is exactly
what every valid division leaves, and a demand's items add up to it. The database refuses a second
notice with the same reference.

**Only tested:**
- That the ranges are no wider than they have to be, so that no certainly underpaid month is missed, and
  that no month or payment is in two items. A model that tries every division checks small cases.
- Putting awards in order, reading months and amounts, saving and loading entries, voiding, the credits
  that an item lists, and the totals other than `outstanding`.
- That the ranking agrees with the statements, also through crashes and entries made at the same time.
- Who may see and change what.

The largest file that the quotas allow takes about a second for a statement or a demand.
