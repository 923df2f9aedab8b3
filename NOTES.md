# Notes

## Open questions about the spec
- Should reassigning a client ignore its `Idempotency-Key`, as revoking a token does? Today it doesn't: assign
  a client to Ann, then to Bo, then to Ann with the first key, and that gets 204 while Bo keeps the file.
  Ignoring the key would instead let a late retry undo a newer assignment.

## Rules that must always hold
1. A payment counts only toward the months that its notice covers.
2. No cent counts twice: not in two months, and not because a notice was entered twice.
3. A month is called certainly underpaid only if no valid division of the payments could cover it.
4. A revised award replaces only the months that it names.
5. We never demand money that the agency may already have paid, and we leave out none that it owes. A
   deducted cent is never demanded until it's conceded, and never credited while that concession stands.
   So a demand for some months is the least that any valid division leaves owed for them together.
6. The ranking shows the same amount for a client as their statement does. The statement, the demand
   and the ranking name the same months without an award.
7. A client's file is seen and changed only by their caseworker and the supervising lawyers.
8. A token that's been revoked or replaced starts no more work, even for a request that's on its way.
   A revocation is always carried out, whatever its `Idempotency-Key`.
9. No award is accepted that shares its date and a month with another of the client's unvoided awards,
   even if both arrive at once.
10. A deduction's open and conceded amounts never add up to more than the deduction, even when requests
    arrive at once.
11. `at_stake` is the same in all three reports, and is exactly what conceding every open dispute in full
    would add to the whole demand.
12. A notice that has an unvoided dispute is never voided, even if both requests arrive at once.
13. A demand for some months has no other month in its items, and they add up to its total.
14. A demand for months that take in every awarded one has the same items and total as the whole demand.
15. No notice is accepted whose reference reads the same as that of one of the client's unvoided notices,
    even if both arrive at once.
16. No dispute is accepted that has the deduction, amount and grounds of an unvoided one that's open or
    won more than 0, even if both arrive at once.
17. If a demand's `split_items` is `[]`, its total is the sum of the whole demand's items that lie in its months.

## Other rules
- A valid division gives no month more than its award, and places as much of the money as the notices
  allow.
- A stated deduction settles the award just as money paid does, less what's been conceded of it. The
  demand lists each one, even at 0.00. One that names its own months counts only toward those.
- Only a lawyer raises, decides or voids a dispute. An open one changes no amount but `at_stake`. Once
  it's decided, the part that wasn't conceded may be disputed again.
- A new dispute's refusals come in this order: 404 (also for a negative `deduction`), `over_disputed`,
  `too_many_disputes`, `duplicate_dispute`. An outcome's are 404, `impossible_date`, `over_conceded`,
  `already_decided`. A field that can't be read, such as an amount over the limit, gets its 400 before
  any of them.
- An outcome's date changes no amount, and may be earlier than its notice's. A wrong outcome is mended
  by voiding its dispute, and entering both again.
- An overpayment doesn't offset other months. Money that none of its notice's months has room for is
  `unapplied` in the statement and the demand, and doesn't lower the demand.
- Nothing is owed for a month that has no award, so a notice that covers one counts wholly toward its
  other months. Each report names it in `months_without_award`, even if the notice paid nothing. A
  month that's awarded 0 has an award.
- A notice may cover months to come, and an award may not. An award that runs on is entered up to the
  current month, and extended by another later.
- Letters and digits are what Unicode calls letters and numbers. A symbol that's a form of some, such as №
  or ½, counts as those. An accent counts only on a letter or a digit, and a ring or a keycap around one
  doesn't count. Case follows Unicode's default rules, so Turkish ı and I are different letters.
- A letter that lists several payments is entered as several notices, with references such as "N-7 a"
  and "N-7 b".
- Two references are two notices, even if their dates, months and amounts match.
- Of two awards that name a month, the one that was decided later counts, whichever was entered first.
  If a file already has two of one day, the one that was entered later counts.
- `same_day_award` comes after every other refusal, and gives the lowest id if several awards clash.
- An award's periods can't share a month. A monthly amount of 0 takes away an earlier award.
- An award, a notice or an outcome is dated from 1950 to today, which is the latest date that it is anywhere.
- An entry is never edited or deleted. A voided one stays in its list, with who voided it and when. It
  counts for nothing, its reference is free again, and voiding it again gets 404.
- A statement has only the months that an award names.
- A demand's item is the smallest group of months that may be short and share no credit with the rest.
  In a demand for some months, that's those that may be short even if they're paid before all others.
- A settled month that lies between an item's months isn't one of them, so a demand for it alone splits nothing.
- A demand's `months` is read after the caller's role is checked, and before the client is looked up.
  So its 400 comes after a 403, and before a 404.
- The ranking has every client, even if nothing is owed. In a tie, the newer client comes first. A
  page's `next` gets 400 under the other `order`.
- Only ADMIN_TOKEN signs in as the admin, who is account 1. Revoking or replacing its token gets 409.
- Revoking ends that account's token alone. When a lawyer leaves, the clinic looks over the accounts
  and replaces every token.
- A client is assigned to whoever adds them. Another caseworker's client gets 404.
- Clients, awards, notices and disputes are each numbered across the clinic. So a caseworker may learn
  how many the others have added, though not for whom or what they say.
- Only this service may write to its database.
- Months run from 1950 to 2099. An amount is 0 to 10,000,000.00, in whole cents, in one currency.
- A client may have 100 awards of 240 periods each, 2,000 notices of 12 deductions each, and 200
  disputes, open or decided, not counting voided ones.
- A name, a reference, a reason or a dispute's grounds has up to 200 characters and no NUL, or gets a
  400 that names its `field`. It's saved and shown as it was entered.
