# Clients' Missing Paperwork

This HTTP service helps a Polish accounting office chase its clients for paperwork. For each client and month, it lists the documents that the office still needs: the bills of recurring suppliers, the sales invoices that are missing from the client's numbering, and the final invoices of advances.

Clients submit their documents' details in batches, and the service proposes which line of a list each one satisfies. Bookkeepers confirm those matches, excuse lines and correct documents. Partners see which months can close, what blocks the others, and what has arrived for a month that was already reported.

SPEC.md is the owner's brief, and NOTES.md has the rules in detail.

## Running it
`stet build` writes the program to tmp/main. It needs Postgres 14 or later, and makes its own tables. ADMIN_TOKEN signs in the first partner, whose token only that setting can change.

    export ADMIN_TOKEN=$(openssl rand -hex 16)
    DATABASE_URL=postgres://app@localhost/paperwork tmp/main &

It listens on 127.0.0.1:8080, unless HOST or PORT says otherwise. The rest of this section takes one month from its first request to its close, on an empty database. First, the partner adds a client, a bookkeeper called Basia, and an account for the client's Ola.

    api() { curl -s "127.0.0.1:8080$2" -H "Authorization: Bearer $1" ${3:+--json "$3"}; echo; }
    token() { api $ADMIN_TOKEN /accounts/$1/token '{}' | cut -d'"' -f4; }

    api $ADMIN_TOKEN /clients '{"name":"Piekarnia","tax_id":"123-456-32-18","first_month":"2026-11"}'
    api $ADMIN_TOKEN /accounts '{"name":"Basia","role":"bookkeeper"}'
    api $ADMIN_TOKEN /accounts '{"name":"Ola","role":"client","client_id":1}'
    BASIA=$(token 2) OLA=$(token 3)

Basia says who bills the client and how it numbers its sales. Ola sends a power bill for two months and two sales invoices, and then asks for November's list.

    api $BASIA /clients/1/suppliers '{"name":"Power","tax_id":"5260250995","first_month":"2026-11"}'
    api $BASIA /clients/1/numberings '{"pattern":"FV/{n}/{YYYY}"}'
    api $OLA /clients/1/batches '{"documents":[
      {"seller_tax_id":"5260250995","number":"E/77","issued_on":"2026-12-28","gross":812.40,
       "covers_from":"2026-11","covers_to":"2026-12"},
      {"seller_tax_id":"1234563218","number":"FV/41/2026","issued_on":"2026-11-03","gross":250},
      {"seller_tax_id":"1234563218","number":"FV/43/2026","issued_on":"2026-11-09","gross":990}]}'
    api $OLA /clients/1/months/2026-11

The list says that two lines block the month. The power bill, which is document 1, is waiting to be confirmed, and invoice 42 is missing.

```json
{"month":"2026-11","state":"blocked","lines":[
  {"id":"supplier-1","description":"Bill from Power",
   "is_required":true,"status":"proposed","proposals":[1]},
  {"id":"numbers-42-42-FV/{n}/2026","description":"Sales invoice FV/42/2026",
   "numbers":{"first":42,"last":42},"is_required":true,"status":"missing","proposals":[]}]}
```

Basia confirms the bill and excuses the invoice, so the partner can close November. The overview then shows that December is ready too, since the same bill covers it.

    api $BASIA /clients/1/months/2026-11/matches '{"proposals":[{"line":"supplier-1","document_id":1}]}'
    api $BASIA /clients/1/months/2026-11/excuses '{"line":"numbers-42-42-FV/{n}/2026","reason":"Canceled"}'
    api $ADMIN_TOKEN /clients/1/months/2026-11/close '{}'
    api $ADMIN_TOKEN /overview

## Routes
Staff are bookkeepers and partners, and `…` is `/clients/:client`. A `?` marks what's optional. A list with a `next` goes on at `?after=`, even if its page is short, and a write may carry an `Idempotency-Key`.

| Route | Who | Body or query |
|-|-|-|
| `POST`, `GET /accounts` | partner | `name`, `role` (client, bookkeeper or partner), `client_id?` |
| `POST`, `DELETE /accounts/:id/token` | partner | |
| `POST`, `GET /clients` | staff | `name`, `tax_id`, `first_month` |
| `PATCH …` | partner | `first_month`, `last_month` (or null), or both |
| `GET …`, `…/suppliers`, `…/numberings` | client, staff | |
| `POST …/suppliers` | bookkeeper | `name`, `tax_id`, `first_month`, `every_months?`, `is_required?` |
| `PATCH …/suppliers/:id` | bookkeeper | `last_month`, or null |
| `POST …/numberings`, `DELETE …/numberings/:id` | bookkeeper | `pattern`, with `{n}` and any of `{MM}`, `{YYYY}` and `{YY}`, and `restarts?` |
| `PATCH …/numberings/:id` | bookkeeper | `restarts` |
| `POST …/batches` | client, staff | `documents`, as below |
| `GET …/documents` | client, staff | `issued_in?`, `id?` (repeatable), `withdrawn?` |
| `POST …/documents/:id/withdraw` | bookkeeper | `reason` |
| `POST …/documents/:id/amendments` | bookkeeper | `reason`, and the whole `document` |
| `GET …/amendments` | client, staff | |
| `GET …/months/:month` | client, staff | |
| `POST …/months/:month/matches`, `/rejections` | bookkeeper | `proposals`, each a `line` and a `document_id` |
| `POST …/months/:month/excuses` | bookkeeper | `line`, `reason`, `numbers?` (`first` and `last`, for part of a gap), `is_for_good?` (for an advance) |
| `GET …/decisions` | staff | |
| `DELETE …/decisions/:id` | bookkeeper | |
| `POST …/months/:month/close` | staff | |
| `GET /overview` | staff | `month?` |
| `GET /late-documents`, `/late-amendments` | staff | `client_id?`, `month?`, `reviewed?` |
| `POST …/documents/:id/review`, `…/amendments/:id/review` | staff | `note` |
| `GET /healthz` | anyone | |

**Documents.** A document has `seller_tax_id` (the client's own for a sale), `number`, `issued_on` and `gross`. It may have `currency` (PLN by default), `covers_from` with `covers_to` (its month of issue by default), and a `kind` of invoice, advance or final. A final invoice lists its advances' numbers in `settles`. The reply to a batch says of each document whether it was `added`, a `duplicate`, or a `conflict` with the details on file.

**Lists.** A line is `missing`, `proposed`, `matched` or `excused`, and a month is `in_progress`, `blocked`, `ready` or `closed`. A conflict is a required line, such as `conflict-7`, which has the `conflict_id`, the `document_id` and what was `sent`. A bookkeeper excuses it, or puts that version on file.

**Amendments.** An amendment has `id`, `document_id`, `before`, `after`, `reason`, `amended_by`, `amended_at` and `late_for`. Like `sent`, its `before` and `after` are shaped as a submitted document is, so each can be given as an amendment's `document`. An item of `/late-amendments` has its record under `amendment`.

**Numberings.** A numbering's count `restarts` `monthly`, which needs `{MM}`, `yearly`, which needs a year, or `never`. The default is the first of those that its pattern allows.

**Clients.** A client shows its `last_month` while that's set. The overview counts each client's unreviewed `late_documents` and `late_amendments`. If it can't show a client's months, it gives a `problem` of `too_large` or `failed` in their place.

## Limits

### What is never requested
- Nothing above a series' highest invoice is requested, so a month can close without its last invoices, or with none.
- Two patterns that fit one number can split a series and hide a gap, since the oldest that fits wins. With `FV/{MM}/{n}` and then `FV/{n}/{YYYY}`, FV/10/2026 and FV/14/2026 are in different series.
- Nothing asks for an advance that a final invoice names and that isn't on file.
- An advance that's issued after the client's last month is on no list. Nor is a conflict whose months are all before the first or after the last.

### Repeats and conflicts
- Some slips count a document twice, such as 12 345 beside 12345, or a seller typed as LP5260250995, which passes as foreign. So does sending a document cleanly that an early build stored with a soft hyphen in its number, or a label such as NIP in its tax id. A supplier that was stored with a label is never proposed a new bill.
- A supplier that reuses its numbers each year makes conflicts, unless the client adds the year when it submits them.
- A resent batch files a withdrawn slip again. An amended slip would have been a duplicate.
- A real invoice is taken for a repeat if it's identical to an earlier version of a live document, or to a conflict whose document has since said the same under another number. To file it, submit it with another gross, and then amend it.
- Once an amendment has freed a conflict's number, the resent version is added if its document never had those details or was withdrawn, even where it's really the same invoice.
- A request excuses only one line, so a batch that's resent in the wrong currency can take 1,000 requests to clear.
- A `before`, `after` or `sent` can't be given back if a number in its `settles` shows as over 100 characters. Typing that number as at first works.

### Suppliers, numberings and a client's months
- To change how often a supplier bills, it has to be ended and added again. One that's replaced in the middle of a confirmed bill has to be excused for the bill's later months.
- A supplier can't be added for open months before a closed one in which its bill would be due.
- A wrong `restarts` can't be changed once a month has closed on a decision about its numbers, unless that's an excuse which a withdrawal, a new invoice or an amended number then ends.
- A gap among the sales invoices from after a client's last month blocks that month, and brings it back to the overview if it has closed.
- A client who returns owes each month that it was away.

### What the partners have to take on trust
- A bookkeeper can review their own late amendment, which clears the partners' count. It's then only listed with `reviewed=true`. Withdrawing a late document also takes it off the late list.
- A partner can decide in a bookkeeper's name, by issuing that account a new token. The bookkeeper's own token then stops working.
- A build from before clients had last months still starts on the database, and ignores them. That matters in a rollback, or while two builds run side by side.

### Sizes
- A batch has up to 1,000 documents and 2 MB, and a request decides up to 500 proposals. A number has up to 100 characters, a gross is under 1,000,000,000,000 either side of zero, and a final invoice names up to 100 advances. A supplier bills every 1 to 120 months.
- A client has up to 100,000 documents. Each advance that a final invoice names counts as one more, and so does each conflict that hasn't been put on file. Nothing is archived.
- Requests have no rate limit. Ids come from counters that all clients share, so they show how busy the office is.
- A page of documents or amendments, late or not, has up to 5 MB of them. A page of the overview has up to 50 clients, and ends early once it has taken 2 s or is over 5 MB. It shows each month's first 20 blockers and their count.
- A client is `too_large` in the overview if its months come to over 32 MB, or take over 512 MB or 20 s of CPU to work out. That takes millions of proposals, as from 1,000 meters of one seller and 10,000 unconfirmed bills, thousands of excuses among 100,000 gaps, or conflicts with very long numbers in many months. Asking for one `month` may still show it, but its own lists may fail, and other callers can be held up while it uses its CPU time.
- A month's own list fails with over 50,000 or so conflicts that each name 100 advances, or with a few hundred whose advances have the longest numbers.
- Resending a conflict can fail once its document has hundreds of the largest amendments. It worked with 300 of them, and ran out of memory with 500.

## What is proved, and what is only tested
The rules that work out a month's list from a client's books are proved, for every input and for each month from the client's first to its last. So are the main checks that a route makes before it writes. A proof can't see what a SQL statement does, so loading the books, saving and making the replies are only tested, except where the database itself refuses a bad write. The main test draws runs of actions, and compares the whole server with a plain model after each one.

The numbers in brackets are those of the rules in NOTES.md.

**Every gap is requested [1, 10].** It's proved that a number that's missing between two invoices is an open line in at least one month, whatever the dates, unless it's excused. The same goes for the numbers below the lowest invoice of a series that's counted from 1, and for an invoice that fills a gap until it's confirmed. It's also proved that a series requests nothing else. The database allows one live invoice for each count. Placing an invoice in its series, knowing which series count from 1, noticing that an invoice fills a gap, and ending the excuse that has its number are only tested.

**A document counts once [2].** It's proved that a batch picks a document as new just when it repeats none that's on file, none earlier in the batch and no amended one. The database allows a client one live document for each seller and number. Finding what's on file, telling a duplicate from a conflict, saving just the new ones, and knowing two spellings for one number are only tested.

**Bills and advances are requested until they're settled [3].** It's proved that a supplier has a line in just the months when its bill is due, and that the line is matched just when a confirmed bill covers the month. So a bill for two months satisfies both. It's also proved that an advance is an open line in every month from its own, unless it has a confirmed final invoice or is excused for that month or for good. The database lets a bill be matched to only one supplier. Which documents are proposed is only tested.

**A month closes only when nothing is owed [4, 12].** It's proved that a conflict is a required line in just the months of its two versions, and that a list has all of these kinds of line and no others. A month is proved to be ready just when it has ended, isn't closed, and has every required line matched or excused. It's also proved that only the close route closes a month, that it goes on to do so just when the month is ready, and that it first takes the client's lock, as the routes that could open a line do. The database takes decisions only from a bookkeeper, and ends a conflict only if its version is on file. Turning the clock's time into Poland's date, and keeping each conflict that's sent, are only tested.

**A closed month stays closed [7].** It's proved that a closing asks for the decisions that it rests on to be made final. While those stay, it's proved that undoing or making other decisions leaves nothing owed in the month, given the same suppliers, documents, conflicts and last month. The database never changes a closing, and never undoes a final decision other than a gap's excuse. That such an excuse ends only as rule 7 says is only tested.

**The partners see what's late [5, 11].** It's proved that a batch marks each new document as late for exactly its closed months, and that an amendment first asks for both versions to be recorded, as late for exactly the closed months of either. The database never changes what's late, never loses or alters an amendment's record, and lets a document change only as its latest amendment says. Finding the closed months, and the late lists themselves, are only tested.

**Amending keeps the decisions true [13].** It's proved that an amendment first has to pass the check that its document is undecided, unless it only changes the amount or the spelling, adds months, or takes open months from a matched bill that keeps at least one month. Finding those decisions, and that amending never makes a document count twice, are only tested.

**A client's months change safely [14, 15, 16].** It's proved that the route which sets them admits only partners, and sends no write but the one that sets them. It's also proved that it never sets a last month before a closed month that it found, and changes a first month only if it found no closed month and no decision. The database keeps every closed month within its client's first and last. Finding those, and that no other route changes the months, are only tested.

**Access and isolation are only tested [6, 8, 9].** The tests try each route as another client, end tokens while their requests are under way, and ask for the overview beside a file that panics or is too large. They also cover requests that race, on one server and on two, clients at their quota, and upgrades of older builds' data. The turn of a month has only been tried on a simulated clock.

## Working on it
`stet prove --thorough` checks the proofs, and `stet test --thorough --scripts` runs all the tests.

- src/rules/ works out the lists, src/database.stet has the tables, and src/access.stet says who may do what.
- src/batches.stet and src/amendments.stet put documents on file, with what they share in src/filing.stet. src/repeats.stet says why a submission is added, a duplicate or a conflict.
- The tests of x.stet are in x.tests, with their helpers in src/office.tests. The drawn runs begin in src/main.tests, and their model is src/model.tests.
- The scripts in test/ run the built server on the largest inputs, by way of test/harness.py.
