# Reviews

## 2027-01-08, at 8e30c7b
Tried against the running server:
- 250 random runs of up to 90 steps that mix batches, amendments, withdrawals, decisions, closings, `restarts` and last months. They were judged by the rules in NOTES.md, and not by the project's model.
- Odd numbers, patterns, amounts, dates and queries, the edges of a last month, a stranger, another client, and repeats with and without an `Idempotency-Key`.
- 150 races of a closing with an undo, a last month, an amendment and two copies of a document. Also 60 full batches at once, and `kill -9` among batches, with a restart and retries. Nothing was lost or doubled.
- 97,000 shuffled sales invoices, 100,000 advances open for 27 years, and 1,000 meters with 10,000 bills, which is `too_large` as NOTES.md says. The slowest overview took 2.5 s.

No bug was found in the last month. Both of these are in amending.

### Bugs
**1. After a number is amended, a resent conflict files the same invoice a second time.** The client's first month is 2026-10, and its numbering is `FV/{n}/{YYYY}`. Everything is issued on 2026-10-10.

1. The client sends FV/8/2026 and FV/90/2026, a slip for FV/9/2026, each for 100.
2. It sends FV/90/2026 again with the right amount, 110. That's a conflict.
3. A bookkeeper amends the document to FV/9/2026 for 110, and excuses the conflict. October is ready.
4. The client resends step 2's batch.

- Right answer: nothing is added. It's the same excused conflict, and October stays ready. Rule 13 says that amending never makes a document count twice, and without the amendment this repeat stays a conflict. NOTES.md also says that a version gets the same `conflict_id` while its line stands, excused or not.
- What it did: `added`. FV/9/2026 and FV/90/2026 are both on file for 110, the conflict's line is gone, and October is blocked by the false gap from 10 to 89 again. With a supplier's E/90 amended to E/9, the copy is proposed as the bill for that seller's second meter.
- NOTES.md does let a later batch put a conflict's version on file. That's right when it's really another invoice, whose number the amendment has freed. Here the bookkeeper had excused it, and it's the amended document in all but the old number.

**2. Minor: an amendment's `before` can't always be given back.** Send a final invoice whose `settles` has one number, `A1` written 26 times (52 characters). Amend its gross, and then give that amendment's `before` as the next one's `document`.

- Right answer: 201, since README.md says that `before`, `after` and `sent` can each be given as a `document`.
- What it did: 400 on `document.settles[0]`, since the record shows that number as `A/1/A/1/…`, in 103 characters. Typing the number as at first works, and few real numbers are that long.

### For the owner to decide
Each was seen, follows the present rules, and could hurt a user.
- **A confirmed slip in a bill's months is for good once one of them closes.** A bill was typed as covering 2026-10 to 2027-10 and confirmed, and October closed. Amending it to October alone, withdrawing it and undoing the match all get 409. That supplier's next twelve bills are never requested or proposed.
- **A bookkeeper can clear the partners' late lists.** One amended a closed month's invoice from 100 to 9 and reviewed that amendment, and the overview's count went back to 0. It's then only listed with `reviewed=true`. Withdrawing a late document takes it off the late list too.
- **Invoices from after the last month can block it.** With a last month of 2026-11, FV/7/12/2026 and FV/20/12/2026 brought a closed November back, asking for December's 8 to 19. Cutting a full year back to March put 73,887 blockers on March. This is the first open question in NOTES.md.
- **An advance or a conflict after the last month is on no list.** That's so even for a conflict in a month that was closed before the last month was moved back, so the partners never hear of another amount for a reported invoice.
- **A month can close without its last invoices, or with none.** With a monthly count, and only FV/1/10/2026 and FV/1/12/2026 on file, October to December are ready.
- **Two patterns can hide a gap.** With `FV/{MM}/{n}` and then `FV/{n}/{YYYY}`, nothing is requested between FV/10/2026 and FV/14/2026.
- **A wrong `restarts` is for good** once a month has closed on an excuse for its false gap.
- **A real invoice that equals an earlier version is dropped** as a `duplicate`, as README.md says.
- **Some slips count a document twice:** 12 345 beside 12345, or a seller typed as LP5260250995 for PL5260250995, which passes as foreign.
- **A final invoice may name an advance that isn't on file,** and nothing asks for that advance.
