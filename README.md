# Benefit Arrears Checker

After a client wins a benefits appeal, the agency often pays the arrears in lump sums, and doesn't say how
much of each is for which month. This service helps a legal clinic find out what's still owed. Caseworkers
enter the client's awards and the agency's payment notices, and it works out the least and the most that
could still be owed for each month. A supervising lawyer gets an itemized demand to send to the agency, and a
ranking of clients by what's outstanding. A lawyer can also dispute a deduction, and demand what the agency
concedes.

It's an HTTP service that keeps its data in Postgres. NOTES.md has the rules that must always hold, and the
finer ones that aren't here.

## Running it

Make up a token for the first lawyer, who's called the admin, and start the server. It listens at
http://127.0.0.1:8080, and uses a development database.

    export ADMIN_TOKEN=$(openssl rand -hex 16); echo $ADMIN_TOKEN
    stet run

In another shell, export the same ADMIN_TOKEN. Then enter a client who was awarded 800 a month for January to
April. The agency has paid 1,800 for the first three months together, after deducting a fee of 200, and 650
for April. Each reply is the new entry's id, such as `{"id":1}`.

    api() { curl -s -H "Authorization: Bearer $ADMIN_TOKEN" "127.0.0.1:8080$@"; echo; }
    api /clients --json '{"name": "Rosa Diaz"}'
    api /clients/1/awards --json '{"reference": "Appeal 41", "decided_on": "2025-09-01",
      "periods": [{"months": "2025-01/2025-04", "monthly": 800}]}'
    api /clients/1/notices --json '{"reference": "N-1", "issued_on": "2025-10-01",
      "months": "2025-01/2025-03", "paid": 1800, "deductions": [{"reason": "Fee", "amount": 200}]}'
    api /clients/1/notices --json '{"reference": "N-2", "issued_on": "2025-11-01",
      "months": "2025-04", "paid": 650}'

The statement says where each month stands. The replies here show only the fields that matter.

    api /clients/1/statement

```json
{"awarded": 3200.00, "paid": 2450.00, "deducted": 200.00, "outstanding": 550.00, "months": [
  {"month": "2025-01", "least_owed": 0.00, "most_owed": 400.00, "status": "uncertain"},
  {"month": "2025-02", "least_owed": 0.00, "most_owed": 400.00, "status": "uncertain"},
  {"month": "2025-03", "least_owed": 0.00, "most_owed": 400.00, "status": "uncertain"},
  {"month": "2025-04", "least_owed": 150.00, "most_owed": 150.00, "status": "certainly_underpaid"}]}
```

A month is `certainly_underpaid` if it's short however the payments are shared out, and `settled` if there's
no doubt that it's paid in full. Otherwise it's `uncertain`, and may or may not be short. Nobody can say which
of January to March is short, but together they certainly lack 400.00. So the demand has one item for those
three months, and another for April.

    api /clients/1/demand

```json
{"total": 550.00, "items": [
  {"months": [{"month": "2025-01"}, {"month": "2025-02"}, {"month": "2025-03"}], "awarded": 2400.00,
    "credits": [{"reference": "N-1", "amount": 1800.00},
      {"reference": "N-1", "amount": 200.00, "deducted_for": "Fee"}],
    "owed": 400.00},
  {"months": [{"month": "2025-04"}], "awarded": 800.00,
    "credits": [{"reference": "N-2", "amount": 650.00}],
    "owed": 150.00}]}
```

An item's `credits` are the payments and deductions that could count toward its months. The ranking lists the
clinic's clients, with whoever is owed the most first.

    api /ranking

```json
{"items": [{"id": 1, "name": "Rosa Diaz", "outstanding": 550.00}]}
```

## Routes

| Route | Who | What it does |
|-|-|-|
| `POST /clients`, `GET /clients`, `GET /clients/:id` | Caseworker | Adds, lists or shows their clients |
| `POST` or `GET /clients/:id/awards` | Caseworker | Enters an award or a revision, or lists them |
| `POST` or `GET /clients/:id/notices` | Caseworker | Enters a payment notice, or lists them |
| `POST /clients/:id/awards/:award_id/void`, and the same for `notices` | Caseworker | Voids a mistake |
| `POST /clients/:id/disputes` | Lawyer | Disputes some or all of a deduction |
| `POST /clients/:id/disputes/:dispute_id/outcome` | Lawyer | Records what the agency conceded, which may be 0 |
| `POST /clients/:id/disputes/:dispute_id/void` | Lawyer | Voids a dispute and any outcome |
| `GET /clients/:id/disputes` | Caseworker | Lists the disputes, oldest first |
| `GET /clients/:id/statement` | Caseworker | The totals, and each month's range and status |
| `GET /clients/:id/demand` | Lawyer | Items that each have their months, awards, credits and amount, and then the `other_deductions`, which are in no item, and the unvoided `disputes`. `months=2025-04/2025-06` demands only those months |
| `GET /ranking` | Lawyer | Clients, with the most outstanding first. `order=with_disputes` ranks by `outstanding` plus `at_stake` |
| `PUT /clients/:id/caseworker` | Lawyer | Reassigns a client, by `{"caseworker_id": 2}` |
| `POST` or `GET /accounts` | Lawyer | Adds `{"name": "Ann", "role": "caseworker"}` or a `lawyer`, or lists them |
| `POST` or `DELETE /accounts/:id/token` | Lawyer | Issues a new bearer token, or revokes it. For the admin, change ADMIN_TOKEN instead |
| `GET /healthz` | Anyone | Says that the server is up |

An entry is never edited or deleted. To mend a mistake, void the entry and enter it again.

A lawyer can use a caseworker's routes on any client. `months` is one month or a span with both ends
included. A notice's `paid` is what reached the client. A deduction settles the award just as money paid
does. It may have `months` of its own within the notice's, and then counts only toward those. A list takes
`limit`, and `after` with the last page's `next`.

A new name, reference, reason or dispute's grounds needs a visible letter or digit, in any script, or gets a
400 that names its `field`.

The statement, the demand and each client in the ranking have `months_without_award`, such as
`["2025-04/2025-06"]`. A notice covers those months and no award names them, so none of its money counts
toward them. **Unless that list is `[]`, an award may be missing, and the client may be owed more than
is shown,** even at 0.00. The statement and the demand also have `unapplied`, the money that none of its
notice's months had room for. The agency may call that an overpayment, but it doesn't lower the demand.

An award gets 409 `same_day_award` if one of the client's unvoided awards has the same `decided_on` and
names any of the same months, whatever their references and amounts. The message gives that award's id.
**To enter a real same-day revision,** void the first award, enter it again without the revised months
(if it has any others), and enter the revision.

A notice gets 409 `duplicate_notice` if its reference reads the same as that of one of the client's unvoided
notices. Only its visible letters and digits count, in any script and with their accents, and case and forms
such as ligatures are ignored. So "N-1", "N - 1" and "n1" are one notice. The message gives that notice's id,
or the lowest if there are several. **If it really is another notice,** add a letter, as in "N-1 b".

## A demand for some months

To write about one period, give its `months`, as for a notice. With the example's file:

    api '/clients/1/demand?months=2025-04'           # 150.00, in one item
    api '/clients/1/demand?months=2025-01/2025-03'   # 400.00, in one item
    api '/clients/1/demand?months=2025-01/2025-02'   # 0.00, since the 400.00 may all be March's

The reply has the `months` that were asked for, and its `total` and `items` are for those alone.
`other_deductions` has every deduction that's in none of its items. `disputes`, `conceded`, `at_stake`,
`unapplied` and `months_without_award` stay those of the whole file. A `months` that's empty or can't be
read gets a 400.

A payment or a deduction that also covers other months counts toward the ones that you ask for first, since
the agency may have meant it for them. **So demands that split a notice's months may add up to less than
the whole demand,** and 0.00 doesn't mean that those months are settled. `split_items` warns of that. The
last reply above has:

    "total": 0.00, "items": [], "split_items": [{"months": "2025-01/2025-03", "owed": 400.00}]

It lists each item of the whole demand that has a month inside those that you asked for and a month outside
them, earliest first, with the span from its first month to its last and its amount in the whole demand.
To lose nothing, widen your months to take in those spans. If it's `[]`, the total is the sum of the whole
demand's items that lie in your months. The whole demand has no such field.

## A dispute, through to its refund

To go on with the example, dispute the fee. `deduction` is its place in the notice, from 0.

    api /clients/1/disputes --json '{"notice_id": 1, "deduction": 0, "amount": 200,
      "grounds": "Waived in 2024"}'
    api /ranking    # 550.00 is still outstanding, and 200.00 is at stake
    api /clients/1/disputes/1/outcome --json '{"decided_on": "2025-12-01", "conceded": 150}'
    api /ranking    # 700.00 is outstanding, and 0.00 is at stake
    api /clients/1/notices --json '{"reference": "N-3", "issued_on": "2025-12-15",
      "months": "2025-01/2025-03", "paid": 150}'
    api /ranking    # The refund brings it back to 550.00

Conceded money is owed again until a notice pays it: every report is worked out as if the deduction had
been that much smaller. The statement and the demand have the total as `conceded`, which a refund doesn't
lower. All three reports have `at_stake`, which is how much more would be outstanding if every open
dispute were conceded in full. It's less than their amounts if unapplied money would fill the gap.

**A refund counts twice unless its concession is recorded too,** once as the deduction and once as the
payment, and that lowers the demand with no warning. So if the agency refunds a deduction unasked, still
enter a dispute and its outcome. If you void a refunded dispute to mend it, enter both again.

| Refusal | When |
|-|-|
| 409 `over_disputed` | The deduction's open and conceded amounts would exceed it. A part that was lost may be disputed again |
| 409 `too_many_disputes` | The client already has 200 unvoided ones |
| 409 `duplicate_dispute` | An unvoided dispute of that deduction has the same amount and grounds, and is open or won more than 0. Grounds are compared as references are. The message gives that dispute's id, or the lowest if there are several |
| 400 `over_conceded` | An outcome concedes more than its dispute's amount |
| 409 `already_decided` | The dispute has an outcome. To mend that, void the dispute and enter both again |
| 409 `notice_disputed` | The notice to be voided has an unvoided dispute. Void that first, and enter it again for the corrected notice |

## Retrying an entry

An entry that gets no reply, or a 5xx, may have been saved all the same. To retry safely, make up an
`Idempotency-Key` for each entry, and send it with the first try and with every retry:

    key=$(openssl rand -hex 16)
    api /clients --json '{"name": "Sam Okoro"}' -H "Idempotency-Key: $key"
    api /clients --json '{"name": "Sam Okoro"}' -H "Idempotency-Key: $key"   # the same id

For a day, the same request from the same account gets the first reply, and isn't carried out again. A
different one under that key gets 409 `key_reused`. A request that was refused is simply tried again.
**Use a new key for whatever you mean to be done anew,** such as entering again what you've voided, or
assigning a client back to an earlier caseworker. Reassigning honors the key so that a late retry can't undo
a newer assignment. Issuing or revoking a token ignores the key, and is carried out every time.

## Deploying and upgrading

`stet release` builds the server into out/, to run on the Postgres that DATABASE_URL names. HOST and PORT
change where it listens, and HOSTS lists the names that it answers to. The largest file that the quotas allow
takes about a second for a statement or a demand.

To upgrade, stop every copy of the old build first. One from before disputes would credit conceded money
and leave the ranking stale, so it won't start once the database has been upgraded.

**Whatever is already on file stays readable and counts as before,** even if it would now be refused. That
includes a name that can't be seen, and two notices or two disputes that now count as the same. Nothing
points those out, so void one of a pair if it was a mistake.

## Limits

- **Two references are two notices.** One payment that's entered under both, such as a letter and its
  reprint, counts twice and lowers the demand, with no warning. Void one of them.
- **A reference is only its letters and digits.** "1-23" and "12-3" clash, so add a letter to the second.
  Different letters that look alike, such as a Latin A and a Cyrillic А, don't clash, and make two notices.
- **Reworded grounds make another dispute.** 100 on "Waived" and 100 on "Fee waived" are both accepted, if
  the deduction has room. One concession that's recorded under both is demanded twice. Void one of them.
- **The ranking can change between its pages.** An entry that's made while someone pages through it can leave
  a client off every page, or put them on two.
- **An unknown query field is ignored.** So `month=`, in place of `months=`, gets the whole demand. The only sign
  is that the reply has no `months` and no `split_items`.
- **`GET /accounts` doesn't show whose token is revoked,** and a client can be assigned to such an account.
- **Revoking ends that account's token alone.** Accounts that a lawyer added, and tokens that they
  issued to others, keep working. So when a lawyer leaves, look over `GET /accounts` and replace every
  token, including ADMIN_TOKEN.
- **Ids are numbered across the clinic.** So a caseworker may learn how many clients, awards, notices and
  disputes the others have, though not whose they are or what they say.
- **Only this service may write to its database.** Nothing stops another program from adding or voiding
  an entry. But that skips the service's checks, and leaves the ranking stale until the client's next entry.

## What's proved, and what's tested

The amounts in a statement and a demand are proved. That means that a computer has checked a mathematical
argument that they're right for every possible file. So if the entries are complete and correct, the agency
can't explain away a demand by saying which months its payments were for. However it shares them out among the
months that its notices cover, it still owes at least that much. The whole demand also leaves nothing out,
once every payment and deduction has counted as far as it can. Nothing proves that the entries match the
agency's letters. Saving them, reading them back and deciding who may see them are only tested, which means
that they were tried on many examples.

The rest of this section says exactly where that line falls. A *division* shares out the payments and
deductions so that each counts only toward its own months, no cent counts twice, and no month gets more than
its award. It's *valid* if no other leaves less owed.

### Proved

These hold for any awards, notices and disputes, from the entries as they're read to the report.

*Awards and notices*
- Each month has the amount of the last award that names it, by date and then by order of entry. So a
  revision replaces the months that it names and no others.
- The same-day check finds the lowest id of the awards that share their date and a month with a new
  one, and nothing if none does. That the route then refuses it is only tested.
- The check for a repeated notice finds one whenever a reference on file reads the same as the new one, and
  none of those has a lower id. What it finds reads the same, or has the same key in the database. How a text
  is read, and that the route then refuses the notice, are only tested.
- Each notice's payment and deductions are credited once, and only within its months. A deduction is
  credited less what's been conceded of it. Nothing else is credited.

*The statement*
- The total outstanding is exactly what every valid division leaves.
- A month's `least_owed` and `most_owed` are exactly the least and the most that a valid division can
  leave it owed.
- A month is called certainly underpaid if no division could cover it, and only then. It's called
  settled if every valid one covers it, and only then.
- It has every month that an award names, once and in order, and no other. `awarded`, `paid` and `deducted`
  add up the entries, with concessions taken off `deducted`. `unapplied` is the credited money that no
  month received.
- `months_without_award` has just the months that a notice covers and no award names, in order and in
  the fewest spans.

*The demand*
- The whole demand's total is the total outstanding, and each month that may be short is in an item.
- An item's amount is its awards less the credits that it lists, which are all those that could count
  toward its months. Every division leaves those months at least that short. In the whole demand, every
  valid one leaves them exactly that short.
- The items add up to the total. Within one demand, no month, payment or deduction is in two items. But
  two demands for different months may each credit the same payment in full.
- A demand for some months has no other month in its items. Its total is the least that a valid division
  can leave owed for them. If they take in every awarded month, it has the whole demand's items and total.
- Its `split_items` has each item of the whole demand with months both inside and outside those asked for,
  with its span and its amount, and no other. If there's none, its total is the sum of the whole demand's items
  that lie in those months. That each is listed once, and earliest first, is only tested.
- Every deduction is listed, in an item or in `other_deductions`, even at 0.00. Each dispute is listed once,
  with its notice's reference and its deduction's months and reason.
- It agrees with the statement on each month that it shows, and on `conceded`, `at_stake`, `unapplied` and
  `months_without_award`.

*Disputes*
- Raising a dispute changes no credit, and neither `conceded` nor the total outstanding.
- `conceded` is the sum of what the outcomes concede.
- Conceding every open dispute in full adds exactly `at_stake` to the whole demand. That isn't so of a
  demand for some months, to which it may add less, or nothing.
- The check on a new dispute passes only when it fits in the deduction, beside what's already open or
  conceded, and always passes then. Finding the deduction and its disputes is only tested.
- The check for a repeated dispute finds the lowest id of those that are open or won, for the same amount of
  the same deduction and on grounds that read the same, and nothing if there's none. How a text is read is
  only tested.

*The ranking*
- Every entry, outcome or voiding works out the client's total, `at_stake` and `months_without_award` again,
  and passes them on to be saved for the ranking. That they reach it is only tested.
- No other route can write to the database, apart from five on accounts and clients, which src/main.stet lists.

**Where the proofs stop.** They take the entries as they're given, and can't tell that two are the same. So
a payment that's entered under two references, or a concession that's entered on reworded grounds, counts twice.
They don't see what a SQL statement does, or how JSON is read and written. They don't rule out a request that
fails or runs out of time. They trust a few claims that Stet's library makes of itself, such as those on sorting.

### Checked as it runs

The database checks that a client has no two unvoided notices with the same reference, apart from case and outer
spaces, and that no outcome concedes more than was disputed. It lets no entry be edited or deleted, other than by
voiding it once or deciding a dispute once. On every change and every statement or demand, the service
checks that no deduction's open and conceded amounts exceed it, and that no disputed notice is voided.

### Only tested

- The papers that are read are the client's entries, each once and without the voided ones, and the routes send
  the reports that were made of them. Random files with revisions, deductions, disputes and voided entries go
  through the server, and are compared with a slow model that tries every division.
- Entries, outcomes and voidings get the right refusals in the right order, even when they arrive at once.
- `at_stake` is from 0 to the sum of the open amounts, and the ranking is sorted rightly in both of its orders.
- Each client's amounts and `months_without_award` reach the ranking, also through crashes and entries
  made at the same time. The five routes on accounts and clients leave them alone.
- An upgrade gives the ranking `months_without_award` for the files that are already there. A migration
  works it out in SQL, and is compared with the model on random files.
- The route passes on a demand's `months`, and refuses any that it can't read. The demand for each
  span of a random file is compared with the model.
- A demand's items are as small as they can be and have no settled month, and its `other_deductions` have the
  rest once each and nothing else.
- Months, amounts and text are read rightly. An entry that can't be right is refused, and so is a text with no
  visible letter or digit.
- Texts read the same just when this page and NOTES.md say so. That's tried on each character that Unicode
  assigns, apart from those for private use, and on random spellings. A new notice is checked against all of the
  client's unvoided ones, even one that arrives at the same time.
- What's on file is listed and counted as before, even if it would now be refused.
- A new award is checked against all of the client's unvoided awards of its day, even one that
  arrives at the same time, and entering an award again changes no report.
- An entry or a reassignment that's retried with its idempotency key is carried out once.
- Every route refuses a token that's revoked or replaced while the request is on its way, and revoking or
  replacing one is carried out whatever its idempotency key.
- Each caller can see and change only what the table of routes allows. No reply to a caseworker depends on what
  another's files say, apart from its ids.
