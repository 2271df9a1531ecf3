// A bookkeeper puts a document right, even in a closed month. What it said before stays on record.
import error
import json { AsText, Json }
import sql { Row }
import time { YearMonth }
import server/db { Page, Tx }
import server/http { Created }
import server/row
import server/verbs { Verbs }
import ./access { Bookkeeper, Credential, File, Viewer }
import ./api { Added, Paging, Reason }
import ./closings
import ./conflicts
import ./documents { Details, Version }
import ./excuses
import ./filing { Content, Identity, Submitted }
import ./months { Span }
import ./numberings { Numbering }
import ./withdrawals

pub fn add_routes(edit router: http.Router<Credential>) {
  router.with(filing.limits, large => {
    large.change("POST /clients/:client/documents/:id/amendments", amend)
  })

  router.query("GET /clients/:client/amendments", list_amendments)
}

data NewAmendment is Json { reason: Reason, document: Submitted }

// The part of a document's row that an amendment may change.
data Stored is Row { id: Int, content: Content, fills_gap: Bool }

fn amend(bookkeeper: Bookkeeper, edit tx: Tx, id: Int, given: NewAmendment) -> Created<Added> {
  // Both versions are on record first, as late for just those of their months that have closed.
  claim before put_on_file(_, _, stored, sent, _) {
    any closings.closed_months(_, file) returned closed {
      identical(file, bookkeeper.file) and any record(_, _, before, after, _, late_for) returned _ {
        before == stored
          and after == sent
          and late_for == months_amended(stored.content.details, sent.details, closed)
      }
    }
  }

  // A document only changes its seller or number, or leaves a month, if it's undecided. The one
  // exception is a matched bill, which may leave some of its open months.
  claim before put_on_file(_, _, stored, sent, _) {
    (sent.identity == stored.content.identity
        and keeps_decisions_true(stored.content.details, sent.details))
      or (sent.identity == stored.content.identity
        and is_matched_bill(id: id) returned true
        and any closings.closed_months(_, file) returned closed {
          identical(file, bookkeeper.file)
            and keeps_bill_matched(stored.content.details, sent.details, closed)
        })
      or any withdrawals.check_undecided(_, file, checked_id) returned _ {
        identical(file, bookkeeper.file) and checked_id == id
      }
  }

  claim if succeeds { put_on_file returned _ }

  (file, viewer) = (bookkeeper.file, bookkeeper.as_viewer())
  stored = error.found(tx.find<Stored>(bookkeeper.documents(), id))
  before = stored.content

  known = numberings.load(edit tx, file)
  sent = filing.checked(given.document, "document", file.client, known, months.today())
  if sent.lacks_numbering(file.client) { fail filing.no_numbering("document") }

  is_renumbered = sent.identity != before.identity
  if not is_renumbered and sent.details == before.details {
    fail api.bad_field("document", "must differ from what's on file in more than spelling")
  }

  check_not_taken(edit tx, file, id, sent)
  closed = closings.closed_months(edit tx, file)
  may_be_decided = not is_renumbered
    and (keeps_decisions_true(before.details, sent.details)
      or (keeps_bill_matched(before.details, sent.details, closed)
        and is_matched_bill(edit tx, file, id)))
  if not may_be_decided { withdrawals.check_undecided(edit tx, file, id) }

  conflicts.end(edit tx, viewer, [sent.version_key()])
  filing.check_quota(edit tx, file, sent.details.settles.size - before.details.settles.size)

  late_for = months_amended(before.details, sent.details, closed)
  added = record(bookkeeper, edit tx, stored, sent, given.reason, late_for)
  put_on_file(bookkeeper, edit tx, stored, sent, known)
  Created(added)
}

fn put_on_file(
  bookkeeper: Bookkeeper,
  edit tx: Tx,
  stored: Stored,
  sent: Content,
  known: [Numbering],
) {
  (file, id, before) = (bookkeeper.file, stored.id, stored.content)
  var after = Stored { ..stored, content: sent }

  // For gaps, a new seller or number counts as withdrawing the old and then submitting the new.
  if sent.identity != before.identity {
    others = file.documents().where("id <> {id}")
    if before.series is some(series) {
      excuses.undo_stranded(bookkeeper, edit tx, others, series, before.number)
    }

    after.fills_gap = false
    if sent.count() is some(count) {
      ends = filing.ends_of(edit tx, [count.series], others)
      after.fills_gap = sent.fills_gap(ends, known, file.client.term())
      var runs = excuses.runs_in(edit tx, file, [count.series])
      runs.end_around(edit tx, bookkeeper.as_viewer(), count, id)
    }
  }

  tx.save(bookkeeper.documents(), stored, after)
}

fn check_not_taken(edit tx: Tx, file: File, id: Int, sent: Content) {
  Identity { seller_tax_id, number_key } = sent.identity
  holder = tx.one<Int>("""
    select id from {file.documents()}
    where id <> {id} and (seller_tax_id = {seller_tax_id} and number_key = {number_key}
      or series = {sent.series} and position = {sent.position})
    limit 1
    """)
  if holder is some(other) {
    fail error.conflict("document {other} has that number or its count", code: "taken")
  }
}

// No decision rests on a document's amount, or on a month that it doesn't cover.
fn keeps_decisions_true(before: Details, after: Details) -> Bool {
  claim result
    == (after == Details {
      ..before,
      gross: after.gross,
      currency: after.currency,
      covers_from: min(before.covers_from, after.covers_from),
      covers_to: max(before.covers_to, after.covers_to),
    })

  // No month loses its bill.
  claim every month: YearMonth {
    if result and before.covers_from <= month <= before.covers_to {
      after.covers_from <= month <= after.covers_to
    }
  }

  after.kind == before.kind
    and after.settles == before.settles
    and after.issued_on == before.issued_on
    and after.covers_from <= before.covers_from
    and after.covers_to >= before.covers_to
}

// A bill may also lose months, if it keeps one of those that it had, and each that's closed.
fn keeps_bill_matched(before: Details, after: Details, closed: [YearMonth]) -> Bool {
  claim result
    == (after == Details {
      ..before,
      gross: after.gross,
      currency: after.currency,
      covers_from: after.covers_from,
      covers_to: after.covers_to,
    }
      and (any month: YearMonth { is_for(before, month) and is_for(after, month) })
      and (every month in closed { is_for(after, month) or not is_for(before, month) }))

  had = Span { first: before.covers_from, last: before.covers_to }
  kept = Span { first: max(had.first, after.covers_from), last: min(had.last, after.covers_to) }
  keeps_decisions_true(Details { ..before, covers_from: kept.first, covers_to: kept.last }, after)
    and kept.first <= kept.last
    and closed.all(month => kept.has(month) or not had.has(month))
}

spec fn is_for(details: Details, month: YearMonth) -> Bool {
  details.covers_from <= month <= details.covers_to
}

fn is_matched_bill(edit tx: Tx, file: File, id: Int) -> Bool {
  tx.one<Int>("""
    select id from {file.decisions()}
    where document_id = {id} and verdict = 'matched' and supplier_id is not null
    """)
    is not none
}

fn record(
  bookkeeper: Bookkeeper,
  edit tx: Tx,
  stored: Stored,
  after: Content,
  reason: Str,
  late_for: [YearMonth],
) -> Added {
  Stored { id, content: before, .. } = stored
  row.required(tx.execute_one<Added>("""
    insert into {bookkeeper.amendments()}
      (document_id, before, before_key, after, reason, amended_by, late_for)
    values ({id}, {AsText(before.version())}, {before.version_key()}, {AsText(after.version())},
      {reason}, {bookkeeper.account_id}, {late_for}::text[])
    returning id
    """))
}

fn months_amended(before: Details, after: Details, closed: [YearMonth]) -> List<YearMonth> {
  claim every month: YearMonth {
    result.has(month)
      == (closed.has(month) and (belongs_to(before, month) or belongs_to(after, month)))
  }

  closed.filter(month => before.dates().has(month) or after.dates().has(month))
}

spec fn belongs_to(details: Details, month: YearMonth) -> Bool {
  (details.issued_on.year == month.year and details.issued_on.month == month.month)
    or details.covers_from <= month <= details.covers_to
}

pub data Amendment is Json, Row {
  id: Int,
  document_id: Int,
  before: AsText<Version>,
  after: AsText<Version>,
  reason: Text,
  amended_by: Int,
  amended_at: Moment,
  late_for: List<YearMonth>,  // the months that either version belongs to which were closed then
}

fn list_amendments(viewer: Viewer, edit tx: Tx, paging: Paging) -> Page<Amendment> {
  api.page_of_large<Amendment>(edit tx, viewer.file.amendments(), paging)
}
