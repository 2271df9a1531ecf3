# Clients' Missing Paperwork

An accounting office's HTTP service, on Postgres. It builds each client's monthly list of expected documents from recurring suppliers, gaps in sales invoice numbers and advances that lack a final invoice. Clients submit documents in batches, bookkeepers confirm the proposed matches, excuse lines or amend documents, and partners see which months can close. NOTES.md has any open questions, and the finer rules.

## Running it
`stet build` writes the program to tmp/main. It needs Postgres 14 or later, and makes its own tables. ADMIN_TOKEN signs in the first partner, whose token only that setting can change.

    export ADMIN_TOKEN=$(openssl rand -hex 16)
    DATABASE_URL=postgres://app@localhost/paperwork tmp/main &

It listens on 127.0.0.1:8080, unless HOST or PORT says otherwise. On an empty database, this takes a month from its first request to its close:

    api() { curl -s "127.0.0.1:8080$2" -H "Authorization: Bearer $1" ${3:+--json "$3"}; echo; }
    token() { api $ADMIN_TOKEN /accounts/$1/token '{}' | cut -d'"' -f4; }

    api $ADMIN_TOKEN /clients '{"name":"Piekarnia","tax_id":"123-456-32-18","first_month":"2026-11"}'
    api $ADMIN_TOKEN /accounts '{"name":"Basia","role":"bookkeeper"}'
    api $ADMIN_TOKEN /accounts '{"name":"Ola","role":"client","client_id":1}'
    BASIA=$(token 2) OLA=$(token 3)

    api $BASIA /clients/1/suppliers '{"name":"Power","tax_id":"5260250995","first_month":"2026-11"}'
    api $BASIA /clients/1/numberings '{"pattern":"FV/{n}/{YYYY}"}'
    api $OLA /clients/1/batches '{"documents":[
      {"seller_tax_id":"5260250995","number":"E/77","issued_on":"2026-12-28","gross":812.40,
       "covers_from":"2026-11","covers_to":"2026-12"},
      {"seller_tax_id":"1234563218","number":"FV/41/2026","issued_on":"2026-11-03","gross":250},
      {"seller_tax_id":"1234563218","number":"FV/43/2026","issued_on":"2026-11-09","gross":990}]}'
    api $OLA /clients/1/months/2026-11

    api $BASIA /clients/1/months/2026-11/matches '{"proposals":[{"line":"supplier-1","document_id":1}]}'
    api $BASIA /clients/1/months/2026-11/excuses '{"line":"numbers-42-42-FV/{n}/2026","reason":"Canceled"}'
    api $ADMIN_TOKEN /clients/1/months/2026-11/close '{}'
    api $ADMIN_TOKEN /overview

## Routes
Staff are bookkeepers and partners, and `…` is `/clients/:client`. A `?` marks what's optional. A list with a `next` goes on at `?after=`, even if its page is short, and a write may carry an `Idempotency-Key`.

| Route | Who | Body or query |
|-|-|-|
| `POST`, `GET /accounts` | partner | `name`, `role` (client, bookkeeper or partner), `client_id?` |
| `POST`, `DELETE /accounts/:id/token` | partner | |
| `POST`, `GET /clients` | staff | `name`, `tax_id`, `first_month` |
| `PATCH …` | partner | `first_month`, `last_month` (or null), or both |
| `GET …`, `…/suppliers`, `…/numberings` | client, staff | |
| `POST …/suppliers` | bookkeeper | `name`, `tax_id`, `first_month`, `every_months?`, `is_required?` |
| `PATCH …/suppliers/:id` | bookkeeper | `last_month`, or null |
| `POST …/numberings`, `DELETE …/numberings/:id` | bookkeeper | `pattern`, with `{n}` and any of `{MM}`, `{YYYY}` and `{YY}`, and `restarts?` |
| `PATCH …/numberings/:id` | bookkeeper | `restarts` |
| `POST …/batches` | client, staff | `documents`, as below |
| `GET …/documents` | client, staff | `issued_in?`, `id?` (repeatable), `withdrawn?` |
| `POST …/documents/:id/withdraw` | bookkeeper | `reason` |
| `POST …/documents/:id/amendments` | bookkeeper | `reason`, and the whole `document` |
| `GET …/amendments` | client, staff | |
| `GET …/months/:month` | client, staff | |
| `POST …/months/:month/matches`, `/rejections` | bookkeeper | `proposals`, each a `line` and a `document_id` |
| `POST …/months/:month/excuses` | bookkeeper | `line`, `reason`, `numbers?` (`first` and `last`, for part of a gap), `is_for_good?` (for an advance) |
| `GET …/decisions` | staff | |
| `DELETE …/decisions/:id` | bookkeeper | |
| `POST …/months/:month/close` | staff | |
| `GET /overview` | staff | `month?` |
| `GET /late-documents`, `/late-amendments` | staff | `client_id?`, `month?`, `reviewed?` |
| `POST …/documents/:id/review`, `…/amendments/:id/review` | staff | `note` |
| `GET /healthz` | anyone | |

A document has `seller_tax_id` (the client's own for a sale), `number`, `issued_on` and `gross`. It may have `currency` (PLN), `covers_from` with `covers_to` (its month of issue), and a `kind` of invoice, advance or final. A final invoice lists its advances' numbers in `settles`. The reply says of each whether it was `added`, a `duplicate`, or a `conflict` with the details on file.

A conflict has a `conflict_id`, and is a required line, such as `conflict-7`, with the `document_id` and what was `sent`. A bookkeeper excuses it, or puts that version on file.

An amendment has `id`, `document_id`, `before`, `after`, `reason`, `amended_by`, `amended_at` and `late_for`. Like `sent`, `before` and `after` are shaped as a submitted document is, so each can be given as an amendment's `document`, unless a number in its `settles` shows as over 100 characters. An item of `/late-amendments` has its record under `amendment`, and the overview counts each client's unreviewed `late_documents` and `late_amendments`.

A client shows its `last_month` while that's set. No later month has a list or is in the overview, so a gap among later sales invoices is requested on the last month's list. Its `first_month` can be corrected until a month closes, while no decision stands.

A numbering's count `restarts` `monthly`, which needs `{MM}`, `yearly`, which needs a year, or `never`. The default is the first of those that its pattern allows.

A line is `missing`, `proposed`, `matched` or `excused`. A month is `in_progress`, `blocked`, `ready` or `closed`. If the overview can't work out a client's months, or they're too large to send, it shows none, and a `problem` of `too_large` or `failed`.

## Limits of the search for gaps
- Two patterns that fit one number can split a series, since the oldest that fits wins. With `FV/{MM}/{n}` and then `FV/{n}/{YYYY}`, FV/10/2027 and FV/14/2027 are in different series.
- Nothing above a series' highest invoice is requested, so a month can close without its last invoices.
- `restarts` can't change once a month has closed on a decision about its numbers. Nobody can undo that decision, and only an excuse may still end, by a withdrawal, a new invoice or an amended number.
- A real invoice that's identical to an earlier version of a live document looks like a repeat, and is counted as a `duplicate` of that one. To file it, submit it with another gross, and then amend it.
- Once an amendment has freed a conflict's number, its resent version stays that conflict only if its live document has said exactly the same in all but seller and number. A real invoice that's identical to that version is then held as the conflict, so it too has to be submitted with another gross and amended. If the document never had those details, or was withdrawn, the version is added, even where it's really the same invoice.

## What's proved, and what's tested
The numbers in brackets are those of the rules in NOTES.md.

**Proved,** of the lists for the months from a client's first to its last. Loading the client's books, and turning a list into a reply, are only tested.
- [1] A number that's missing between two invoices of a series is an open line in at least one month, whatever the dates, unless it's excused.
- [1] An invoice that fills a gap is an open line until it's confirmed or excused. It's on the list of its own month and its neighbors', or of the nearest month that has one.
- [1] If a series is counted from 1, each number below its lowest invoice is an open line unless it's excused, both in the month when the series began and in that invoice's. Which series those are, and when each began, is only tested.
- [1] A series requests nothing else: no other number that's on file, none above its highest invoice, none below its lowest unless it's counted from 1, and none that's excused.
- [3] A supplier has a line in just the months when its bill is due. That line is matched just when a confirmed bill covers the month, so a bill for two months satisfies both.
- An advance is an open line in every month from its own, unless it has a confirmed final invoice or is excused for that month or for good.
- [12] A conflict is a required line in just the months that either of its two versions was issued in or covers. It's open in all of them until it's excused.
- A month's list has all of those lines and no others, even once it's closed.
- [4, 12] A month is ready just when it's before the current one, isn't closed, and has every required line matched or excused. No required bill, number or final invoice is then owed in it, and no conflict in it is unexcused. It's blocked only by one of those.
- [7] If the decisions that a month closed on stay, nothing becomes owed in it, whichever others are made or undone. That supposes the same suppliers, sales invoices, advances, conflicts and last month. Setting or moving the last month can bring later gaps onto a closed month's list.

**Proved,** of the routes. What each SQL statement finds or changes is only tested, unless the database checks it, as below.
- [4] Only the close route closes a month. It does so only if that client's books show the month as ready, the month has ended by the clock, and it's neither before the client's first nor after its last. If the month is ready, the route does go on to record its closing.
- [7, 10, 12] Only a batch or an amendment has an invoice end an excuse, or adds or ends a conflict.
- [4, 5] A closing first takes its client's lock. So does a batch, an amendment, a change of the client's months, or a bookkeeper's change to decisions, documents, numberings or suppliers. That a request which waited for the lock sees the new months is only tested.
- [7] A closing asks for every decision that the month closes on to be made final. That it makes no others final is only tested.
- [2] A batch picks a document as new just when it's no repeat: not of one on file, of one earlier in the batch, or of an amended document, as its earlier version or a conflict that stays one. Finding those on file and the repeats of amended documents, and saving just the new ones, is only tested.
- [5] A batch marks each document that it saves as late for exactly those of the client's closed months that it was issued in or covers.
- [11] Before an amendment changes a document, it asks for both versions to be recorded, as late for exactly those of the client's closed months that either was issued in or covers. Listing it for the partners is only tested.
- [13] An amendment that does more than respell the number, change the gross or the currency, or cover more months, first has to pass the check that no match or advance's decision rests on the document. The one exception is a matched bill that also loses months, but keeps one of them and each that's closed. Finding those decisions and the closed months is only tested.
- The check on whether a month has a list refuses each month before the client's first or after its last, and no other. That reading and deciding use this check, and that the overview leaves those months out, is only tested.
- [14, 15] The route that sets a client's first and last months admits only partners, and writes nothing but the statement that sets them as asked, keeping one that's left out. That they do get set, that nothing else changes with them, and that no other route changes them, is only tested.
- [16] That route never sets a last month before a closed one, and only changes a first month if no month has closed and no decision stands. Finding the closed months and the decisions is only tested.

**Checked by the database on every write:**
- [1] A series has one live invoice for each count.
- [2, 13] A client has one live document for each seller and key, and a bill is matched to at most one recurring supplier. That doesn't keep one invoice from being on file under two numbers.
- [4] Only a bookkeeper's account makes a decision, and a closing is never changed or deleted.
- [5] The months that a document is late for never change.
- [7] A final decision isn't undone, unless it's a gap's excuse. For those, only the route refuses. An invoice is only recorded as ending an excuse for two or more numbers.
- [8] The first partner has no stored token.
- [11] A document's seller, number and details only change from its latest amendment's `before` to its `after`. An amendment is never deleted, and its versions, reason, author, time and `late_for` never change.
- [12] A version has one standing conflict. That's never deleted, and only ends if a live document has that version. Its only decision is an excuse.
- [16] A client's last month isn't before its first, and each of its closed months is from the one to the other.

**Only tested:** everything between those rules and the database or the wire.
- Loading and saving, noticing that an invoice fills a gap, proposing and rejecting matches, excusing, undoing, withdrawing, amending, resending earlier versions, keeping, resending and ending conflicts, changing suppliers, `restarts` and the client's months, the late lists and the overview. Drawn runs of all of those are compared with the plain model in src/model.tests.
- [2] That spellings of one number or tax id have one key, that different ones have different keys, placing an invoice in its series, and refusing a second with its count.
- [10] That a new invoice ends the excuse that has its number, and no other. Each of those drawn runs checks that too.
- [13] That no amendment in those runs takes a match away from a closed month's bill, or from an advance's line.
- [1, 14] That no change of the first or last month in those runs alters a stored document or decision, or which numbers are requested in a series that isn't counted from 1.
- Turning the clock's time into Poland's date, and finding the client that a path names.
- [6] Who may call what. Each route is tried as another client, and a client's replies are compared in two worlds that differ in what another's documents say.
- [8] Ending a token, even while its request is under way.
- [9] The overview beside a file that panics, is too large to send, or runs out of memory or CPU time. That last test counts steps in place of seconds. Also that pages of the largest documents and amendments are answered, and have each once.
- Upgrading an older build's data.
- Requests that race, also between two real copies, and a client at its quota.

The rules are in src/rules/, the tables in src/database.stet, and who may do what in src/access.stet.
