# Notes

## Rules that must always hold
Each holds even when requests arrive at once.

1. A payment counts only toward the months that its notice covers.
2. No cent counts twice, whether in two months or by being entered twice. So no notice is accepted whose
   reference reads the same as that of one of the client's unvoided notices. Nor is a dispute that has the
   deduction, amount and grounds of an unvoided one that's open or won more than 0.
3. A month is called certainly underpaid only if no valid division of the payments could cover it.
4. A revised award replaces only the months that it names. No award is accepted that shares its date and a
   month with another of the client's unvoided awards, since nothing would say which is the revision.
5. We never demand money that the agency may already have paid, and we leave out none that it owes. A
   deducted cent is never demanded until it's conceded, and never credited while that concession stands.
6. A demand for some months is the least that any valid division leaves owed for them together. Its items
   have no other month, and add up to its total. If its `split_items` is `[]`, that's the sum of the whole
   demand's items that lie in its months. If they take in every awarded month, it has the whole demand's
   items and total.
7. The statement, the whole demand and the ranking agree on what's outstanding, on `at_stake` and on the
   months without an award.
8. `at_stake` is exactly what conceding every open dispute in full would add to the whole demand.
9. A deduction's open and conceded amounts never add up to more than the deduction.
10. A notice that has an unvoided dispute is never voided.
11. A client's file is seen and changed only by their caseworker and the supervising lawyers.
12. A token that's been revoked or replaced starts no more work, even for a request that's on its way.
    A revocation is always carried out, whatever its `Idempotency-Key`.

## Other rules
These are the ones that neither SPEC.md nor README.md gives.

*Entries*
- Months run from 1950 to 2099. An amount is 0 to 10,000,000.00, in whole cents, in one currency.
- An award, a notice or an outcome is dated from 1950 to today, which is the latest date that it is anywhere.
  An outcome's date changes no amount, and may be earlier than its notice's.
- A notice may cover months to come, and an award may not. An award that runs on is entered up to the
  current month, and extended by another later.
- An award's periods can't share a month. A monthly amount of 0 takes away an earlier award, and still
  counts as an award for that month.
- A letter that lists several payments is entered as several notices, with references such as "N-7 a"
  and "N-7 b".
- A client may have 100 awards of 240 periods each, and 2,000 notices of 12 deductions each, not counting
  voided ones.
- A voided entry stays in its list, with who voided it and when. It counts for nothing, and voiding it
  again gets 404.
- A name, a reference, a reason or a dispute's grounds has up to 200 characters and no NUL, or gets a
  400 that names its `field`. It's saved and shown as it was entered.
- Letters and digits are what Unicode calls letters and numbers. A symbol that's a form of some, such as №
  or ½, counts as those. An accent counts only on a letter or a digit, and a ring or a keycap around one
  doesn't count. Case follows Unicode's default rules, so Turkish ı and I are different letters.

*The order of refusals*
- A field that can't be read, such as an amount over the limit or a demand's `months`, gets its 400 after
  a 403 for the caller's role, and before a 404 for the client. An entry's other refusals follow those.
- An award's are `impossible_date`, `future_month`, `too_many_awards`, and then `same_day_award`, which
  gives the lowest id if several awards clash.
- A notice's are `impossible_date`, `deduction_outside_notice`, `too_many_notices`, `duplicate_notice`.
- A dispute's are 404 (also for a negative `deduction`), `over_disputed`, `too_many_disputes`,
  `duplicate_dispute`.
- An outcome's are 404, `impossible_date`, `over_conceded`, `already_decided`.

*Reports*
- Nothing is owed for a month that has no award. It's in `months_without_award` even if the notice that
  covers it paid nothing.
- A demand's item is the smallest group of months that may be short and share no credit with the rest.
  In a demand for some months, that's those that may be short even if they're paid before all others.
- A settled month that lies between an item's months isn't one of them, so a demand for it alone splits nothing.
- The ranking has a client even if nothing is owed. In a tie, the newer client comes first. A page's `next`
  gets 400 under the other `order`.

*Accounts*
- Only ADMIN_TOKEN signs in as the admin, who is account 1. Revoking or replacing its token gets 409.
- A client is assigned to whoever adds them. Another caseworker's client gets 404.
