# Notes

## Rules that must always hold
1. Every number missing inside my numbering is requested until it's filled or explained, across months if my count runs on, and from 1 if it began in the office's time.
2. A document that I submit twice counts once.
3. A bill that covers two months satisfies both.
4. A month closes only when every required line is matched or excused, and only a bookkeeper can do either.
5. A document that arrives for a month already reported is always shown to the partners. Once it's withdrawn, it's only among its client's withdrawn documents.
6. No client sees or changes another client's paperwork.
7. A closed month stays closed, and a decision that it closed on can't be undone. The two exceptions are a gap's excuse that a withdrawal leaves past its series' end, and one that a new invoice ends, as below. Amending a seller or a number counts as a withdrawal and then a new invoice.
8. Once a token has been revoked or replaced, it starts no request and changes no account. Any other request that's already under way may finish.
9. Whatever one client sends, the partners can see the others.
10. An excuse never hides a gap that a later invoice among its numbers reveals.
11. No document of a closed month changes without the partners being shown what it said before and after, and no earlier version is ever lost or altered.
12. A month never closes over a conflict that's neither on file nor excused.
13. Amending never makes a document count twice, or takes a confirmed bill away from a closed month.
14. Changing a client's first or last month never changes or removes a document or a decision.
15. Only a partner can change a client's first or last month.
16. A closed month always has a list.

## Other rules
- Days and months are Poland's. A month can close only once it has ended, and months may close in any order. A closed month counts as reported, and whatever arrives for it afterward is a late document.
- The office's time runs from a client's first month to its last, if it has one. No other month has a list: reading, deciding in or closing it gets 404, and the overview leaves it out. A last month may be in the future, but not before the first. One before a closed month gets 409 `month_closed`, and the upgrade to that rule moves any such to the client's latest closed month.
- A change of the first month gets 409 `month_closed` once any month has closed, or else 409 `decided` while any decision stands, even a rejection or an ended conflict's excuse. Setting the value that it has is no change. Every list follows the new month. The invoices that needed confirming still do, and no others.
- Months in the wrong order get 400 before any 409, on `first_month` if that was given, and otherwise on `last_month`. A refusal changes neither month.
- A client with a last month stays in the overview, and its accounts keep working. What it sends is filed as usual, whatever its dates, so a later bill or final invoice can settle one of its months. An advance that's issued after the last month is on no list.
- A partner can't confirm or excuse, so one who keeps books has a second account.
- A document is known by its seller and number. Case, the choice of separator and leading zeros don't count, so FV/007/2027 is fv 7-2027. Where a separator is does count, so 12 345 isn't 12345. A number is refused if it has another script's numerals or a mark such as a Thai vowel, or if an invisible character would make it another. If a supplier reuses its numbers each year, add the year when submitting.
- A repeat whose details differ is a conflict, and changes no document. It's a required line in each month, even a closed one, that it or the version then on file was issued in or covers. One excuse settles it in all of them.
- A conflict keeps its months and its `document_id` if that document is amended, or is withdrawn and replaced, even when the version is then sent again. One that's wholly outside the office's time is on no list, but it's kept, and counts toward the quota.
- While a conflict's line stands, excused or not, that version gets the same `conflict_id`. The line goes for good once the version is on file, by an amendment or a later batch, and nothing else removes it. Its excuse stays among the decisions.
- While a conflict's line stands, its resent version stays that conflict, with its `document_id`, if it equals any version of its live document in all but seller and number. That holds even if another document has its number, or its numbering has been removed. Otherwise a freed number is filed like any other.
- To correct a document, a bookkeeper amends it, or withdraws it so that it can be submitted again. An amendment gives the whole document, which is checked as in a batch, quota included. The document keeps its id and its `late_for`, and every list follows the new details, even a closed month's.
- An amendment that changes nothing but spelling gets 400, though a new spelling is saved along with a real change. Another live document's seller and number, or its count, gets 409 `taken`, which comes before `decided`.
- While a document is matched, or is an advance with a decision, an amendment may only change its gross and currency, and add to the months that it covers.
- An amendment may also take months away from a matched bill, if it keeps at least one of them, and every closed one, even where no bill is due. The match stays for the rest. That holds even if the bill is also an advance with a decision, or an advance's confirmed final invoice.
- For gaps, their excuses and confirming, a new seller or number counts as withdrawing the old and then submitting the new. An amendment undoes no other decision, so a document that was rejected for a line stays rejected.
- A submission that equals an earlier version of a live document, seller and number included, is a duplicate of it, even if its numbering has since been removed. If it equals several, a present version wins, and then the oldest document.
- An amendment is late for the months, closed at the time, that either version was issued in or covers. A late one is on the partners' list of late amendments until it's reviewed. A withdrawn document's amendments stay on record.
- One invalid document refuses its whole batch. An issue date is from the year 2000 up to today, and a NIP has to pass its checksum. A foreign tax id begins with its country's two letters, and isn't otherwise checked.
- A tax id is refused if it begins with NIP, VAT, TAX or USt-Id, or is a NIP behind four or more letters. One that's stored with such a label stays a different seller, and only a client's own is still accepted.
- A sales invoice has to fit one of the client's numberings, and the oldest that fits is used. A pattern can't have two numbers side by side, so 20270001 is numbered by plain `{n}`, and its jump at a new year is excused.
- A series is named by its pattern, with just the date parts that restart its count filled in, as in `FV/{n}/{MM}/2026` for a yearly one.
- A series is requested from 1 if it restarts, its pattern has a year, and its month or year begins in the office's time. `{YY}` means 20YY, and gives way to `{YYYY}`. Every rule on gaps, confirming and withdrawing then treats it as if it had a number 0, issued in the first month of that period, unless it has a real one. Any other series, such as one that begins after the last month, is requested from its lowest invoice, and one with no invoices requests nothing.
- A different number whose count is already in its series, on file or earlier in the batch, is an invalid document. Withdrawing an invoice frees its count.
- A change of `restarts` regroups the numbering's invoices, even in closed months. It gets 409 while a decision on its numbers stands, or if two invoices would share a count. Setting the value that it has is no change. The invoices that needed confirming still do, and no others.
- A run of missing numbers is one line, whose id changes when the run does. A gap is on the list of each month from one neighbor's to the other's, and blocks them all. One from before the client's first month is on that first month's list, and one from after its last month is on the last's, even if that's closed. So is an invoice that fills such a gap.
- A sales invoice needs confirming only if it fills a gap that an earlier batch left.
- Any of a supplier's documents that covers the month is proposed as its bill. Only a proposed document can be confirmed, and an optional supplier's line blocks nothing.
- A request's proposals are decided as if one at a time, so it can confirm only one for each line.
- A new invoice whose number is within an excuse for two or more numbers ends that whole excuse, even if a month closed on it. Its numbers are requested again, and the invoice needs confirming. A repeat or a refused batch ends nothing, and withdrawing the invoice doesn't bring the excuse back.
- The list of decisions gives such an excuse an `undone_at`, no `undone_by`, and as `ended_by_document_id` the batch's first invoice among its numbers, or the amended one.
- The upgrade to that rule ends each excuse that has both a live invoice and a missing number among its numbers, even if a month closed on it.
- A document that arrives for any other excused line is proposed, and the line stays excused until it's confirmed.
- An advance blocks every month until its final invoice is confirmed, unless it's excused for that month or for good.
- A client sees the reasons that bookkeepers give for excusing its lines and withdrawing its documents.
- If a later document, a conflict, an amendment, a withdrawal, or a change of `restarts` or of the client's last month opens a line in a closed month, that line is requested, and the overview shows the month again until it's settled.
- The partners' late list has the live documents that were issued in or cover a closed month, and came after it closed. It leaves out an earlier month's advance that opens a line in a closed one, and a conflict, which is a line instead.
- Suppliers can't be changed in a way that adds or removes a line in a closed month.
- A month closes on the decisions that its list shows, and on each match or excuse for good that keeps an advance off that list. A decision that's made afterward can be undone, until another month closes on it.
- A document can't be withdrawn if a month closed with it, if it was reviewed as late, if it has a late amendment, or while it's matched or is an advance with a decision.
- Withdrawing the invoice at a series' end undoes each excuse that then reaches past the end, even in a closed month. So after that invoice is submitted again, or its number is amended, the excuse has to be given again. The client's last month makes no difference to which excuses those are.
- A batch has up to 1,000 documents and 2 MB, and a request decides up to 500 proposals. A client has up to 100,000 documents, where each advance that a final invoice names counts as one more, and so does each conflict whose line stands. Nothing is archived yet, and requests have no rate limit.
- Ids come from counters that all clients share, so they show how busy the office is.
- The overview shows each month's first 20 blockers and their count. Its page has up to 50 clients, and ends early once it has taken 2 s or is over 5 MB.
- A page of documents or amendments, late or not, has up to 5 MB of them, so it may be shorter than its `limit` and still have a `next`.
- A file that takes over 512 MB or 20 s of CPU to work out, or whose months come to over 32 MB, is `too_large` in the overview, and its own lists may fail too. That takes millions of proposals, as from 1,000 meters of one seller and 10,000 unconfirmed bills, thousands of excuses among 100,000 gaps, or conflicts with very long numbers in many months. Asking for one `month` may still show it. A month's own list also fails with over 50,000 or so conflicts that each name 100 advances, or a few hundred with the longest numbers.
