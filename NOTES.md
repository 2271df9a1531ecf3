# Notes

## Rules that must always hold
1. Every number missing inside my numbering is requested until it's filled or explained, across months if my count runs on, and from 1 if it began in the office's time.
2. A document that I submit twice counts once.
3. A bill that covers two months satisfies both.
4. A month closes only when every required line is matched or excused, and only a bookkeeper can do either.
5. A document that arrives for a month already reported is always shown to the partners. Once it's withdrawn, it's only among its client's withdrawn documents.
6. No client sees or changes another client's paperwork.
7. A closed month stays closed, and a decision that it closed on can't be undone. The two exceptions are a gap's excuse that a withdrawal leaves past its series' end, and one that a new invoice ends. Amending a seller or a number counts as a withdrawal and then a new invoice.
8. Once a token has been revoked or replaced, it starts no request and changes no account. Any other request that's already under way may finish.
9. Whatever one client sends, the partners can see the others.
10. An excuse never hides a gap that a later invoice among its numbers reveals.
11. No document of a closed month changes without the partners being shown what it said before and after, and no earlier version is ever lost or altered.
12. A month never closes over a conflict that's neither on file nor excused.
13. Amending never makes a document count twice, or takes a confirmed bill away from a closed month.
14. Changing a client's first or last month never changes or removes a document or a decision.
15. Only a partner can change a client's first or last month.
16. A closed month always has a list.

## Other rules

### Months
- Days and months are Poland's. A month can close only once it has ended, and months may close in any order. A closed month counts as reported.
- A document belongs to the month that it was issued in, and to each that it covers.
- The office's time runs from a client's first month to its last, if it has one, which may be in the future. No other month has a list: reading, deciding in or closing it gets 404, and the overview leaves it out. Documents of any date count, so a later bill or final invoice can settle one of its months.
- A change of the client's months is made whole or refused whole. Months in the wrong order get 400, on `first_month` if that was given, and otherwise on `last_month`. Next, a last month before a closed one, or a new first month once any has closed, gets 409 `month_closed`. Last, a new first month gets 409 `decided` while any decision stands, even a rejection or an ended conflict's excuse.
- A month closes on the decisions that its list shows, and on each match or excuse for good that keeps an advance off that list. A decision that's made afterward can be undone, until another month closes on it.
- A closed month's list follows later documents, conflicts, amendments, withdrawals, and changes of `restarts` or of the last month. If one of those opens a line in it, the overview shows the month again until that's settled. Suppliers can't be changed in a way that adds or removes a line in a closed month.

### Documents
- A document is known by its seller and number. Case, the choice of separator and leading zeros don't count, so FV/007/2027 is fv 7-2027, but where a separator is does count. A number is refused if it has another script's numerals or a mark such as a Thai vowel, or if an invisible character would make it another.
- A NIP has to pass its checksum. A foreign tax id begins with its country's two letters, and isn't otherwise checked. A tax id is refused if it begins with NIP, VAT, TAX or USt-Id, or is a NIP behind four or more letters, unless it's the client's own as stored. A supplier can't have the client's own.
- An issue date is from the year 2000 up to today. A sales invoice has to fit one of the client's numberings, and can't have the count of another live one in its series, on file or earlier in the batch.
- One invalid document refuses its whole batch. The refusal names the first, but a shared count only if nothing else is wrong.

### Repeats and conflicts
- A submission that equals a present or an earlier version of a live document, seller and number included, is a duplicate of it, even if its numbering has since been removed. If it equals several, a present version wins, and then the oldest document.
- A repeat whose details differ is a conflict, and changes no document. It's a required line in each month, even a closed one, that it or the version then on file belongs to, and one excuse settles it in all of them. The line keeps its months, its `conflict_id` and its `document_id`, whatever becomes of that document, until an amendment or a batch puts the version on file. It then goes for good, though its excuse stays among the decisions.
- While a conflict's line stands, its resent version stays that conflict if it equals any version of its live document in all but seller and number. That holds even if its number is now free or another document's, or its numbering has been removed.

### Correcting a document
- A bookkeeper amends a document, or withdraws it so that it can be submitted again. An amendment gives the whole document, which is checked as in a batch, quota included. The document keeps its id, its `late_for` and any rejections.
- An amendment that changes nothing but spelling gets 400, though a new spelling is saved along with a real change. Another live document's seller and number, or its count, gets 409 `taken`, which comes before `decided`.
- A document is decided while it's matched, or is an advance with a decision. An amendment may then only change its gross and currency, and add to the months that it covers. If it's a matched bill, whatever else it is, it may also lose months, so long as it keeps at least one of them and every closed one, even where no bill is due. Anything else gets 409 `decided`.
- A document can't be withdrawn while it's decided, or if a month closed with it, it was reviewed as late, or it has a late amendment.

### Gaps
- A pattern can't have two numbers side by side, so 20270001 is numbered by plain `{n}`, and its jump at a new year is excused.
- A series is named by its pattern, with just the date parts that restart its count filled in, as in `FV/{n}/{MM}/2026` for a yearly one.
- A series is requested from 1 if it restarts, its pattern has a year, and its month or year begins in the office's time. `{YY}` means 20YY, and gives way to `{YYYY}`. Every rule on gaps, confirming and withdrawing then treats it as if it had a number 0, issued in the first month of that period, unless it has a real one. Any other series is requested from its lowest invoice.
- A change of `restarts` regroups the numbering's invoices. It gets 409 while a decision on its numbers stands, or if two invoices would share a count. Giving the value that it has is no change.
- A run of missing numbers is one line, whose id changes when the run does. A gap is on the list of each month from one neighbor's to the other's. One from before the client's first month is on that month's list, and one from after its last month is on the last's. So is an invoice that fills such a gap.
- A sales invoice needs confirming only if, when it came, it filled a gap that an earlier batch had left. For gaps, their excuses and confirming, amending a seller or a number counts as withdrawing the old and then submitting the new.
- A new invoice whose number is within an excuse for two or more numbers ends that whole excuse for good, and its numbers are requested again. The list of decisions gives the excuse an `undone_at`, no `undone_by`, and as `ended_by_document_id` the batch's first invoice among its numbers, or the amended one.
- Withdrawing the invoice at a series' end undoes each excuse that then reaches past the end, as judged without the client's last month. If the invoice comes back, the excuse has to be given again.

### Decisions
- Any of a supplier's documents that covers the month is proposed as its bill. Only a proposed document can be confirmed, and an optional supplier's line blocks nothing.
- A request's proposals are decided as if one at a time, so it can confirm only one for each line.
- A document that arrives for an excused line, and doesn't end the excuse, is proposed. The line stays excused until it's confirmed.
- A client sees the reasons that bookkeepers give for excusing its lines and withdrawing its documents.

### Late documents and amendments
- A document is late for those of its months that had closed when it came, and an amendment for those of either version's that had closed when it was made. Each stays on the partners' late list until it's reviewed. A conflict is a line instead, and so is an earlier month's advance that opens a line in a closed one.

### Older builds' data
- An upgrade ends each excuse that has both a live invoice and a missing number among its numbers, even if a month closed on it. It also moves a last month that's before a closed one to the client's latest closed month.
