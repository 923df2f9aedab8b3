# Reviews

## 2027-01-07, at 074d0e7

One bug, which needs an odd character in a reference. No fault was found in dividing the money, or in the
demand for some months.

### Bug: a notice counts twice if its reference has an invisible control character

**Input.** For a new client:

    POST /clients/:id/awards   {"reference": "A", "decided_on": "2025-09-01",
                                "periods": [{"months": "2025-01/2025-03", "monthly": 800}]}
    POST /clients/:id/notices  {"reference": "N-1", "issued_on": "2025-10-01",
                                "months": "2025-01/2025-03", "paid": 1000}
    POST /clients/:id/notices  the same, with "reference": "N-1\u001f"

**The right answer.** The second notice is refused, and 1,400.00 stays outstanding. NOTES.md says that
references are compared without their "invisible characters", so that the second gets 409, and its rule 2
says that no cent counts twice because a notice was entered twice. Text that's pasted from a document can
carry such a character. With `"N-1\u200b"`, a zero-width space, it does get 409.

**What it did.** It gave 201. The statement, the demand and the ranking fell to 400.00, with no warning.
All 58 of U+0001–0008, U+000E–001F, U+007F–0084 and U+0086–009F get 201.

### For the owner to decide

Each of these was seen, and none breaks a written rule.

1. **A concession that's entered twice is demanded twice.** Award 800 a month for `2025-01/2025-03`, and
   pay 1,800 with a fee of 200: the demand is 400.00. Dispute 100 of the fee and record that it's conceded:
   500.00. Enter the same dispute and outcome again, with the same grounds and date: 600.00, which is 100.00
   more than the agency conceded. Only the fee's size stops it. Should a repeat be refused, as a notice's is?
2. **A demand that splits a notice's months doesn't say so.** Award 800 a month for `2025-01/2025-04`, and
   pay 1,000 for that span: the whole demand is 2,200.00. The demands for `2025-01/2025-02` and
   `2025-03/2025-04` are 600.00 each, since each credits the whole 1,000. A lawyer who sends both asks for
   1,000.00 too little. For `2025-01` the reply has 0.00 and nothing but empty lists, just as if it were
   settled. README.md warns of this. Should the reply?
3. **Some references that read the same are still two notices.** In the bug's file, each of these pairs
   takes 1,400.00 to 400.00: `O'Neil 1` and `O’Neil 1` (a curly apostrophe), `N-1` and `N⁃1` (U+2043, a hyphen
   bullet), `N-1` and `N - 1`, and `IŞIK-1` and `Işık-1` (Turkish case). Should any be one notice?
4. **A misspelled `months` gets the whole demand.** `?month=2025-01` gives 200 and the whole file's total,
   though a misspelled field in a body gets 400. The only sign is that the reply has no `months`.
5. **Three limits that the owner has already accepted** are as README.md says. One payment under two
   references counts twice. A refund of the fee in 1, with no concession recorded, takes 400.00 to 200.00.
   An account that a lawyer added still works once that lawyer is revoked.

### What was tried

All of it was on the built server, with Postgres.

- 400 drawn files with revisions, deductions, disputes and voidings, against a separate maximum-flow model.
  Their statements, both rankings and 3,600 demands for some months all agreed. So did README.md's examples.
- Odd `months`, amounts, dates, ids, paging and text. Strangers, other caseworkers, a reassigned client, and
  repeats with an idempotency key.
- 3,600 entries from 24 callers, with each notice sent twice, to two copies of the server, one of which was
  killed five times. Each notice counted once, and the ranking matched the statements.
- Files near the quotas. A report took about a second, and an entry under 0.2 s, and eight at once succeeded.
  One contrived file was the exception: with 1,981 references that each have 195 of the ligature U+FDFA, eight
  notices sent at once all got 500 for CPU time, and none was saved. No real file would look like that.
- Not tried: upgrading an older build's database, or losing the database during a request.

## 2027-01-07, at a2d5740

A second look at the same code, mostly at upgrades, a failing database and what happens between requests.
No new kind of bug was found. The one above is still there, and is wider than it says.

### Bug, as above: some invisible characters that aren't controls also make a notice count twice

**Input.** The file of the bug above, with `"N-1\ufff9"` as the second reference. That's an invisible mark
for annotated text.

**The right answer.** 409, and 1,400.00 stays outstanding, since NOTES.md says that references are compared
without their "invisible characters".

**What it did.** It gave 201, and the statement and the demand fell to 400.00. U+FFFA and U+FFFB get 201 too.
So do U+2800, a blank braille cell, and U+FFFC, which stands for a picture in pasted text, though some fonts
show those two.

### For the owner to decide

Each of these was seen, and is in addition to the five above.

1. **Paging through the ranking can miss the client who's owed most.** P, Q and R are owed 300, 200 and 100.
   `GET /ranking?limit=2` has P and Q. Award R another 5,000, and ask for the `next` page: it's empty, so R
   was on neither. If P is paid 250 instead, P is on both. Each page is right when it's read, but NOTES.md
   says that the ranking has every client. With over 100 clients it takes several pages, so any entry made
   meanwhile may do this. Should README.md warn of it?
2. **An old copy that's left running through an upgrade can make a file unreadable.** README.md says to stop
   it first, but nothing enforces that. In the file of the first review's question 1, dispute the fee and concede
   150 through the new build. The build from before disputes (38896f8) goes on demanding 400.00 for 550.00,
   and will void the disputed notice. The new build then gives 500 "it failed" for that client's statement,
   their demand and a new notice, until a lawyer thinks to void the dispute.
3. **A notice that the first build took twice still counts twice.** That build (9854e1f) accepts both `N-1`
   and `N–1`, with an en dash. After an upgrade the bug's file still demands 400.00 for 1,400.00, and nothing
   points the pair out, though NOTES.md now calls them one notice. If that build held real files, should they
   be searched for such pairs?
4. **README.md doesn't say how to retry safely.** When the database drops, an entry may get 503 "it may have
   been done". Sent again with the same `Idempotency-Key`, it counts once, but that header is mentioned nowhere.
   Without it a repeated notice or award is refused, and a repeated dispute isn't: 100 of a fee of 200, sent
   twice, is 200.00 `at_stake`. A key also mustn't be used again on purpose. Revoke a token, issue another, and
   revoke with the first key: that gets 204, and the new token still works.
5. **Nothing shows who has left.** `GET /accounts` is the same before and after a token is revoked, though
   it's what the clinic looks over when a lawyer leaves. A client can be reassigned to a revoked account, with 204.
6. **More references that may read the same are two notices:** `N-1` beside the same with a soft hyphen (U+00AD)
   for its hyphen, as a PDF may give it, and `A-1` beside the same with a Cyrillic А.
7. **A limit that the owner has already accepted** is as README.md says. After an award of 2,400 was voided
   with psql, the statement had 0.00 and the ranking 2,400.00.

### What was tried

All of it was on built servers, with Postgres 15.

- Upgrades from four earlier builds (9854e1f, b3640b8, 38896f8 and 1b670c3), each with 150 drawn files, and
  with two new copies starting at once. Every report and list kept its values, and the ranking matched the
  statements. Tokens, idempotency keys and a page's `next` went on working. The three builds from before
  disputes then refused to start.
- An upgrade of 20,000 clients and 400,000 notices, with the server killed four times as it started, and with
  an odd date style, time zone and isolation level as the database's defaults. Every client was ranked once,
  with the right `months_without_award`. A `pg_dump` and restore of another database changed no demand.
- 1,200 database connections cut during requests, 95 of them at the reply to a commit. With idempotency keys,
  each of 912 entries counted once, and every demand in between was right. With the database down, requests got
  503 at once, and the server recovered by itself. Entries that waited 30 s for a lock got 503, and weren't saved.
- 48 caseworkers entering notices for different clients at once. None was refused, and the ranking matched.
- Eight files near the quotas, with single, chained, nested or wide spans, and text in Vietnamese, Arabic, Chinese
  or emoji. A report took at most 1.3 s and an entry 0.3 s, and four entries at once succeeded.
- Repeated JSON fields and query parameters, exponents, nulls, broken UTF-8, and every Unicode space and format
  character in a reference. One caseworker's idempotency key got another nothing.
- `stet release` passes, and what it builds runs on an upgraded database.
- Not tried: another version of Postgres, a pooler, a failover, or a crash of Postgres itself.
