# Notes

## Open questions about the spec
- **Is a closed month the same as a reported one?** Taken as yes: closing is final, and whatever arrives for the month afterward is a late document.
- **Is anything missing before the lowest invoice number?** The spec says gaps *inside* the numbering, so only numbers between two known invoices are requested. A series whose first or last invoice was never sent shows no gap.
- **Which month has a gap between a January and a February invoice?** Nobody can tell, so it blocks both.
- **Does an advance block every month until its final invoice comes?** Taken as yes. A bookkeeper excuses it for one month, or for good.
- **May a partner confirm or excuse?** Taken as no, since the spec names bookkeepers. A partner who keeps books has a second account.

## Rules that must always hold
1. Every gap inside my invoice numbering is requested until it's filled or explained.
2. A document that I submit twice counts once.
3. A bill that covers two months satisfies both.
4. A month closes only when every required line is matched or excused, and only a bookkeeper can do either.
5. A document that arrives for a month already reported is always shown to the partners.
6. No client sees or changes another client's paperwork.
