# Reviews

## 2027-01-07, at 074d0e7

One bug, which needs an odd character in a reference. No fault was found in dividing the money, or in the
demand for some months.

### Bug: a notice counts twice if its reference has an invisible control character

**Input.** For a new client:

    POST /clients/:id/awards   {"reference": "A", "decided_on": "2025-09-01",
                                "periods": [{"months": "2025-01/2025-03", "monthly": 800}]}
    POST /clients/:id/notices  {"reference": "N-1", "issued_on": "2025-10-01",
                                "months": "2025-01/2025-03", "paid": 1000}
    POST /clients/:id/notices  the same, with "reference": "N-1\u001f"

**The right answer.** The second notice is refused, and 1,400.00 stays outstanding. NOTES.md says that
references are compared without their "invisible characters", so that the second gets 409, and its rule 2
says that no cent counts twice because a notice was entered twice. Text that's pasted from a document can
carry such a character. With `"N-1\u200b"`, a zero-width space, it does get 409.

**What it did.** It gave 201. The statement, the demand and the ranking fell to 400.00, with no warning.
All 58 of U+0001–0008, U+000E–001F, U+007F–0084 and U+0086–009F get 201.

### For the owner to decide

Each of these was seen, and none breaks a written rule.

1. **A concession that's entered twice is demanded twice.** Award 800 a month for `2025-01/2025-03`, and
   pay 1,800 with a fee of 200: the demand is 400.00. Dispute 100 of the fee and record that it's conceded:
   500.00. Enter the same dispute and outcome again, with the same grounds and date: 600.00, which is 100.00
   more than the agency conceded. Only the fee's size stops it. Should a repeat be refused, as a notice's is?
2. **A demand that splits a notice's months doesn't say so.** Award 800 a month for `2025-01/2025-04`, and
   pay 1,000 for that span: the whole demand is 2,200.00. The demands for `2025-01/2025-02` and
   `2025-03/2025-04` are 600.00 each, since each credits the whole 1,000. A lawyer who sends both asks for
   1,000.00 too little. For `2025-01` the reply has 0.00 and nothing but empty lists, just as if it were
   settled. README.md warns of this. Should the reply?
3. **Some references that read the same are still two notices.** In the bug's file, each of these pairs
   takes 1,400.00 to 400.00: `O'Neil 1` and `O’Neil 1` (a curly apostrophe), `N-1` and `N⁃1` (U+2043, a hyphen
   bullet), `N-1` and `N - 1`, and `IŞIK-1` and `Işık-1` (Turkish case). Should any be one notice?
4. **A misspelled `months` gets the whole demand.** `?month=2025-01` gives 200 and the whole file's total,
   though a misspelled field in a body gets 400. The only sign is that the reply has no `months`.
5. **Three limits that the owner has already accepted** are as README.md says. One payment under two
   references counts twice. A refund of the fee in 1, with no concession recorded, takes 400.00 to 200.00.
   An account that a lawyer added still works once that lawyer is revoked.

### What was tried

All of it was on the built server, with Postgres.

- 400 drawn files with revisions, deductions, disputes and voidings, against a separate maximum-flow model.
  Their statements, both rankings and 3,600 demands for some months all agreed. So did README.md's examples.
- Odd `months`, amounts, dates, ids, paging and text. Strangers, other caseworkers, a reassigned client, and
  repeats with an idempotency key.
- 3,600 entries from 24 callers, with each notice sent twice, to two copies of the server, one of which was
  killed five times. Each notice counted once, and the ranking matched the statements.
- Files near the quotas. A report took about a second, and an entry under 0.2 s, and eight at once succeeded.
  One contrived file was the exception: with 1,981 references that each have 195 of the ligature U+FDFA, eight
  notices sent at once all got 500 for CPU time, and none was saved. No real file would look like that.
- Not tried: upgrading an older build's database, or losing the database during a request.
