# Reviews

## 2027-01-08, at 8e30c7b
Tried against the running server:
- 250 random runs of up to 90 steps that mix batches, amendments, withdrawals, decisions, closings, `restarts` and last months. They were judged by the rules in NOTES.md, and not by the project's model.
- Odd numbers, patterns, amounts, dates and queries, the edges of a last month, a stranger, another client, and repeats with and without an `Idempotency-Key`.
- 150 races of a closing with an undo, a last month, an amendment and two copies of a document. Also 60 full batches at once, and `kill -9` among batches, with a restart and retries. Nothing was lost or doubled.
- 97,000 shuffled sales invoices, 100,000 advances open for 27 years, and 1,000 meters with 10,000 bills, which is `too_large` as NOTES.md says. The slowest overview took 2.5 s.

No bug was found in the last month. Both of these are in amending.

### Bugs
**1. After a number is amended, a resent conflict files the same invoice a second time.** The client's first month is 2026-10, and its numbering is `FV/{n}/{YYYY}`. Everything is issued on 2026-10-10.

1. The client sends FV/8/2026 and FV/90/2026, a slip for FV/9/2026, each for 100.
2. It sends FV/90/2026 again with the right amount, 110. That's a conflict.
3. A bookkeeper amends the document to FV/9/2026 for 110, and excuses the conflict. October is ready.
4. The client resends step 2's batch.

- Right answer: nothing is added. It's the same excused conflict, and October stays ready. Rule 13 says that amending never makes a document count twice, and without the amendment this repeat stays a conflict. NOTES.md also says that a version gets the same `conflict_id` while its line stands, excused or not.
- What it did: `added`. FV/9/2026 and FV/90/2026 are both on file for 110, the conflict's line is gone, and October is blocked by the false gap from 10 to 89 again. With a supplier's E/90 amended to E/9, the copy is proposed as the bill for that seller's second meter.
- NOTES.md does let a later batch put a conflict's version on file. That's right when it's really another invoice, whose number the amendment has freed. Here the bookkeeper had excused it, and it's the amended document in all but the old number.

**2. Minor: an amendment's `before` can't always be given back.** Send a final invoice whose `settles` has one number, `A1` written 26 times (52 characters). Amend its gross, and then give that amendment's `before` as the next one's `document`.

- Right answer: 201, since README.md says that `before`, `after` and `sent` can each be given as a `document`.
- What it did: 400 on `document.settles[0]`, since the record shows that number as `A/1/A/1/…`, in 103 characters. Typing the number as at first works, and few real numbers are that long.

### For the owner to decide
Each was seen, follows the present rules, and could hurt a user.
- **A confirmed slip in a bill's months is for good once one of them closes.** A bill was typed as covering 2026-10 to 2027-10 and confirmed, and October closed. Amending it to October alone, withdrawing it and undoing the match all get 409. That supplier's next twelve bills are never requested or proposed.
- **A bookkeeper can clear the partners' late lists.** One amended a closed month's invoice from 100 to 9 and reviewed that amendment, and the overview's count went back to 0. It's then only listed with `reviewed=true`. Withdrawing a late document takes it off the late list too.
- **Invoices from after the last month can block it.** With a last month of 2026-11, FV/7/12/2026 and FV/20/12/2026 brought a closed November back, asking for December's 8 to 19. Cutting a full year back to March put 73,887 blockers on March. This is the first open question in NOTES.md.
- **An advance or a conflict after the last month is on no list.** That's so even for a conflict in a month that was closed before the last month was moved back, so the partners never hear of another amount for a reported invoice.
- **A month can close without its last invoices, or with none.** With a monthly count, and only FV/1/10/2026 and FV/1/12/2026 on file, October to December are ready.
- **Two patterns can hide a gap.** With `FV/{MM}/{n}` and then `FV/{n}/{YYYY}`, nothing is requested between FV/10/2026 and FV/14/2026.
- **A wrong `restarts` is for good** once a month has closed on an excuse for its false gap.
- **A real invoice that equals an earlier version is dropped** as a `duplicate`, as README.md says.
- **Some slips count a document twice:** 12 345 beside 12345, or a seller typed as LP5260250995 for PL5260250995, which passes as foreign.
- **A final invoice may name an advance that isn't on file,** and nothing asks for that advance.

## 2027-01-08, again, at ca8cbd9
This looked where the review above didn't. The code is the same, so its two bugs stand. Tried against the running server:
- Upgrading the data of four older builds (d1f4dbd, ac57046, a49bc08 and ee81d74), each with 30 clients of 60 random steps, and with two new copies starting at once. Every document was unchanged, was a duplicate when resent, and could be amended. Every missing number was on a list.
- 100 races across two copies, of a closing with a batch, an amendment, a new supplier, a last month and a repeated `Idempotency-Key`. Also a token that's revoked on one copy and used on the other.
- Cutting the database's connections 25 times among 150 batches, with retries. Nothing was lost or doubled.
- NUL, quotes and braces in text, spellings of one amount, and putting a supplier's or a client's details right.
- Files that make the replies large, or that use up real CPU time in the overview.

The turn of a month on the real clock is still untried. The project tests it on a simulated one.

### Bug
**One client's batch can take the overview away from the partners.** It takes an odd character, so it would be done on purpose, but it needs only the client's own token. The client's first month is 2023-07, which makes 43 months, and it makes no difference whether they're closed.

1. The client sends one batch with 21 versions of a seller's final invoice K/1, issued on 2026-10-10, with a gross of 0 to 20. Each covers 2000-01 to 2099-12. Each `settles` the same 100 numbers, which are 0 to 99, each followed by `ﷺ` (U+FDFA) up to 100 characters. One is added, and 20 are conflicts.
2. A partner asks for the page of `GET /overview` that has this client and two ordinary ones.

- Right answer: 200 with the other clients, and at worst `too_large` for this one. Rule 9 says that no client's file keeps the partners from seeing the others.
- What it did: 507, "this needs more than a request's memory limit", in both the development and the release build. The reply has no clients and no `next`, and doesn't say whose file it is. `limit=1` also fails at that client. Asking with `month`, or with an `after` that skips it, works, and excusing the 20 conflicts ends it.
- First months of 2023-01 and 2022-01 fail too, and 2020-01 is rightly `too_large`. A newer client gets the partners a 200 of 84 MB with 13 months, or 260 MB with 40.
- The late list suffers as well. After a client sent 120 such invoices for a closed month, under different numbers, `GET /late-documents` got 500 for CPU time under `stet run`, though `limit=20` worked. The release build answered with 32 MB in 0.19 s, where the limit is 0.25 s.

### For the owner to decide
Each was seen, follows the present rules, and could hurt a user.
- **A client's first month can't be corrected.** With 2062-10 typed for 2026-10, the client has no list for any real month. `PATCH` refuses `first_month`, and adding the client again gets 409 `tax_id_taken`.
- **Replacing a supplier loses the second month of its bill.** The only way to change `every_months` is to end the supplier and add it again. With a confirmed bill for October and November, October closed, and the supplier replaced from November, November's line is `missing`. The bill can't be confirmed for it, and its match can't be undone, so the line has to be excused, despite rule 3.
- **A resent batch brings a withdrawn slip back.** FV/90 was withdrawn, FV/9 was sent in its place, and October closed. Resending the first batch added FV/90 again, as a late document, and put its false gap on October. An amended slip would have been a duplicate.
- **A supplier can't be added for open months before a closed one.** With December closed and October open, a monthly supplier from October gets 409, and `last_month` can't be given when adding it.
- **A client who returns owes every month that it was away.** Clearing a last month of 2026-03 brought back April to December, each blocked by its supplier.
- **A partner can decide in a bookkeeper's name,** by issuing that account a new token. The decision shows only the bookkeeper. The bookkeeper's own token does stop working.
- **One wrong batch can take 1,000 requests to clear.** Resending 1,000 documents in the wrong currency made 1,000 conflicts, and a request excuses only one.
- **A file that's `too_large` for CPU time holds up other callers.** With 3,000 excuses among 99,000 gaps, each overview took 20 s. While four ran at once, a small client's list took up to 7 s, and of eight at once, two failed with 503 or 504.
- **The build before the last month still serves the upgraded database,** and ignores last months. It closed a month after a client's last, which this build had refused. That matters in a rollback, or while two builds run side by side.
- **What an early build stored with a label or a soft hyphen can count twice.** A bill from `NIP 5260250995` is refused when resent, and added again without the label. A supplier with that label is never proposed a new bill. FV/1234 was also added beside the same number with a soft hyphen in it.
