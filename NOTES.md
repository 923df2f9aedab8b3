# Notes

## Open questions about the spec
Each says what the program does until the owner decides.

1. **What is a valid division?** The spec says only what a payment may *not* do. Here a division
   gives no month more than its award, and places as much of the money as the notices allow. Without
   the second part, the most that could be owed would always be the whole award.
2. **Does an overpayment offset other months?** No. Money that none of its notice's months has room
   for is reported as `unapplied`, and doesn't lower the demand. An agency may argue otherwise.
3. **What does "allowing for stated deductions" mean?** A deduction that a notice states settles the
   award just as money paid does, so it's never demanded. The demand lists each one, so that the
   lawyer can dispute it. A deduction that names its own months counts only toward those.
4. **Which award is the revision?** The one that was decided later, whichever was entered first. Of
   two that were decided on one day, it's the one that was entered later.
5. **What if a notice covers a month that has no award?** Nothing is owed for that month, so the whole
   payment counts toward the notice's other months. That can only make the demand smaller, and the
   statement names such months, since an award may be missing.
6. **What about an award that runs on into the future?** It's entered up to the current month, and
   extended by another award later. A month that hasn't begun is refused, since it isn't in arrears.
7. **Who may see a client?** Their caseworker, and every supervising lawyer.

## Rules that must always hold
1. A payment counts only toward the months that its notice covers.
2. No cent counts twice: not in two months, and not because a notice was entered twice.
3. A month is called certainly underpaid only if no valid division of the payments could cover it.
4. A revised award replaces only the months that it names.
5. We never demand money that the agency may already have paid or deducted, and we leave out none
   that it owes.
6. The ranking shows the same amount for a client as their statement does.
7. A client's file is seen and changed only by their caseworker and the supervising lawyers.
