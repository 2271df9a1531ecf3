# Notes

## Open questions about the spec
- **Is a closed month the same as a reported one?** Taken as yes: closing is final, and whatever arrives for the month afterward is a late document.
- **Is anything missing before the lowest invoice number?** The spec says gaps *inside* the numbering, so only numbers between two known invoices are requested. A series whose first or last invoice was never sent shows no gap.
- **Which month has a gap between a January and a February invoice?** Nobody can tell, so it blocks both.
- **Does an advance block every month until its final invoice comes?** Taken as yes. A bookkeeper excuses it for one month, or for good.
- **May a partner confirm or excuse?** Taken as no, since the spec names bookkeepers. A partner who keeps books has a second account.
- **May a number be written in another script's numerals?** Taken as no. A document's identity ignores those, and marks such as Thai vowels, so FV/٧ and FV/٨ would count as one. Such a number is refused, and the client retypes it with 0 to 9 and plain letters. Accepting it would take a migration of the stored keys.

## Rules that must always hold
1. Every gap inside my invoice numbering is requested until it's filled or explained.
2. A document that I submit twice counts once.
3. A bill that covers two months satisfies both.
4. A month closes only when every required line is matched or excused, and only a bookkeeper can do either.
5. A document that arrives for a month already reported is always shown to the partners.
6. No client sees or changes another client's paperwork.
7. A decision that a month closed on can't be undone. The one exception is a gap's excuse that a withdrawal leaves past its series' end, as below.

## Other rules
- Days and months are Poland's. A month can close only once it has ended, and months may close in any order.
- A document is known by its seller and number. Case, separators and leading zeros don't count, so FV/007/2027 is fv 7-2027. If a supplier reuses its numbers each year, add the year when submitting.
- A repeat whose details differ changes nothing. To correct a document, a bookkeeper withdraws it and it's submitted again.
- One invalid document refuses its whole batch. An issue date is from the year 2000 up to today, and a NIP has to pass its checksum. A foreign tax id begins with its country's two letters.
- A sales invoice has to fit one of the client's numberings, and the oldest that fits is used. A pattern can't have two numbers side by side, so 20270001 is numbered by plain `{n}`, and its jump at a new year is excused.
- A run of missing numbers is one line, whose id changes when the run does. A gap from before the client's first month is on that first month's list.
- A sales invoice needs confirming only if it fills a gap that an earlier batch left.
- Any of a supplier's documents that covers the month is proposed as its bill. Only a proposed document can be confirmed, and an optional supplier's line blocks nothing.
- A document that arrives for an excused line is proposed, and the line stays excused until it's confirmed.
- A client sees the reasons that bookkeepers give for excusing its lines and withdrawing its documents.
- A closed month stays closed. If a later document or a withdrawal opens a line in it, that line is requested, and the overview shows the month again until it's settled.
- Suppliers can't be changed in a way that adds or removes a line in a closed month.
- A month closes on the decisions that its list shows, and on each match or excuse for good that keeps an advance off that list. A decision that's made afterward can be undone, until another month closes on it.
- A document can't be withdrawn if a month closed with it, if it was reviewed as late, or while it's matched or is an advance with a decision.
- Withdrawing the invoice at a series' end undoes each excuse that then reaches past the end, even in a closed month.
- A batch has up to 1,000 documents and 2 MB, and a request decides up to 500 proposals. A client has up to 100,000 documents, where each advance that a final invoice names counts as one more. Nothing is archived yet.
- The overview shows each month's first 20 blockers and their count. Its page has up to 50 clients, and fewer if they're very large.
