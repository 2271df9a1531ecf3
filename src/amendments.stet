// A bookkeeper puts a document right, even in a closed month. What it said before stays on record.
import error
import json { AsText, Json }
import sql { Row }
import time { YearMonth }
import server/db { Page, Tx }
import server/http { Created }
import server/row
import server/verbs { Verbs }
import ./access { Bookkeeper, Credential, File, Viewer }
import ./api { Added, Paging, Reason }
import ./closings
import ./conflicts
import ./documents { Details, Version }
import ./excuses
import ./filing { Content, Identity, Submitted }
import ./months
import ./numberings { Numbering }
import ./withdrawals

pub fn add_routes(edit router: http.Router<Credential>) {
  router.with(filing.limits, large => {
    large.change("POST /clients/:client/documents/:id/amendments", amend)
  })

  router.query("GET /clients/:client/amendments", list_amendments)
}

data NewAmendment is Json { reason: Reason, document: Submitted }

// The part of a document's row that an amendment may change.
data Stored is Row { id: Int, content: Content, fills_gap: Bool }

fn amend(bookkeeper: Bookkeeper, edit tx: Tx, id: Int, given: NewAmendment) -> Created<Added> {
  // Both versions are on record first, as late for just those of their months that have closed.
  claim before put_on_file(_, _, stored, sent, _) {
    any closings.closed_months(_, file) returned closed {
      identical(file, bookkeeper.file) and any record(_, _, before, after, _, late_for) returned _ {
        before == stored
          and after == sent
          and late_for == months_amended(stored.content.details, sent.details, closed)
      }
    }
  }

  // A document only changes its seller or number, or leaves a month, if it's undecided. The one
  // exception is a matched bill, which may leave some of its open months.
  claim before put_on_file(_, _, stored, sent, _) {
    keeps_decisions_true(stored.content, sent)
      or (is_matched_bill(id: id) returned true
        and any closings.closed_months(_, file) returned closed {
          identical(file, bookkeeper.file) and keeps_bill_matched(stored.content, sent, closed)
        })
      or any withdrawals.check_undecided(_, file, checked_id) returned _ {
        identical(file, bookkeeper.file) and checked_id == id
      }
  }

  claim if succeeds { put_on_file returned _ }

  (file, viewer) = (bookkeeper.file, bookkeeper.as_viewer())
  stored = error.found(tx.find<Stored>(bookkeeper.documents(), id))
  before = stored.content

  known = numberings.load(edit tx, file)
  sent = filing.checked(given.document, "document", file.client, known, months.today())
  if sent.lacks_numbering(file.client) { fail filing.no_numbering("document") }

  if sent.identity == before.identity and sent.details == before.details {
    fail api.bad_field("document", "must differ from what's on file in more than spelling")
  }

  check_not_taken(edit tx, file, id, sent)
  closed = closings.closed_months(edit tx, file)
  check_decisions_allow(edit tx, file, id, change_between(before, sent, closed))

  conflicts.end(edit tx, viewer, [sent.version_key()])
  filing.check_quota(edit tx, file, sent.details.settles.size - before.details.settles.size)

  late_for = months_amended(before.details, sent.details, closed)
  added = record(bookkeeper, edit tx, stored, sent, given.reason, late_for)
  put_on_file(bookkeeper, edit tx, stored, sent, known)
  Created(added)
}

fn put_on_file(
  bookkeeper: Bookkeeper,
  edit tx: Tx,
  stored: Stored,
  sent: Content,
  known: [Numbering],
) {
  (file, id, before) = (bookkeeper.file, stored.id, stored.content)
  var after = Stored { ..stored, content: sent }

  // For gaps, a new seller or number counts as withdrawing the old and then submitting the new.
  if sent.identity != before.identity {
    others = file.documents().where("id <> {id}")
    if before.series is some(series) {
      excuses.undo_stranded(bookkeeper, edit tx, others, series, before.number)
    }

    after.fills_gap = false
    if sent.count() is some(count) {
      ends = filing.ends_of(edit tx, [count.series], others)
      after.fills_gap = sent.fills_gap(ends, known, file.client.term())
      var runs = excuses.runs_in(edit tx, file, [count.series])
      runs.end_around(edit tx, bookkeeper.as_viewer(), count, id)
    }
  }

  tx.save(bookkeeper.documents(), stored, after)
}

fn check_not_taken(edit tx: Tx, file: File, id: Int, sent: Content) {
  Identity { seller_tax_id, number_key } = sent.identity
  holder = tx.one<Int>("""
    select id from {file.documents()}
    where id <> {id} and (seller_tax_id = {seller_tax_id} and number_key = {number_key}
      or series = {sent.series} and position = {sent.position})
    limit 1
    """)
  if holder is some(other) {
    fail error.conflict("document {other} has that number or its count", code: "taken")
  }
}

// ## What an amendment may change

// An amendment, as the decisions about its document see it. Any may also change the amount, or how
// the number is spelled, since no decision rests on those.
type Change =
  | same_or_more_months
  | fewer_open_months  // It keeps one of the months that it covered, and each that's closed.
  | other

fn check_decisions_allow(edit tx: Tx, file: File, id: Int, change: Change) {
  match change {
    :same_or_more_months => {}
    :fewer_open_months => if not is_matched_bill(edit tx, file, id) {
      withdrawals.check_undecided(edit tx, file, id)
    }
    :other => withdrawals.check_undecided(edit tx, file, id)
  }
}

fn change_between(before: Content, after: Content, closed: [YearMonth]) -> Change {
  claim (result == :same_or_more_months) == keeps_decisions_true(before, after)
  claim (result == :fewer_open_months)
    == (keeps_bill_matched(before, after, closed) and not keeps_decisions_true(before, after))

  // No month loses its bill.
  claim every month: YearMonth {
    if result == :same_or_more_months and is_for(before.details, month) {
      is_for(after.details, month)
    }
  }

  is_same_document = after.identity == before.identity
    and after.details.kind == before.details.kind
    and after.details.settles == before.details.settles
    and after.details.issued_on == before.details.issued_on
  if not is_same_document { return :other }

  (covered, covers) = (before.details.dates().covers, after.details.dates().covers)
  if covers.includes(covered) { return :same_or_more_months }

  loses_closed_month = closed.any(month => covered.has(month) and not covers.has(month))
  if covers.overlaps(covered) and not loses_closed_month { :fewer_open_months } else { :other }
}

// No decision rests on a document's amount, or on a month that it doesn't cover.
spec fn keeps_decisions_true(before: Content, after: Content) -> Bool {
  after.identity == before.identity
    and after.details == Details {
      ..before.details,
      gross: after.details.gross,
      currency: after.details.currency,
      covers_from: min(before.details.covers_from, after.details.covers_from),
      covers_to: max(before.details.covers_to, after.details.covers_to),
    }
}

// A bill may also lose months, if it keeps one of those that it had, and each that's closed.
spec fn keeps_bill_matched(before: Content, after: Content, closed: [YearMonth]) -> Bool {
  (was, now) = (before.details, after.details)
  after.identity == before.identity
    and now == Details {
      ..was,
      gross: now.gross,
      currency: now.currency,
      covers_from: now.covers_from,
      covers_to: now.covers_to,
    }
    and (any month: YearMonth { is_for(was, month) and is_for(now, month) })
    and (every month in closed { is_for(now, month) or not is_for(was, month) })
}

spec fn is_for(details: Details, month: YearMonth) -> Bool {
  details.covers_from <= month <= details.covers_to
}

fn is_matched_bill(edit tx: Tx, file: File, id: Int) -> Bool {
  tx.one<Int>("""
    select id from {file.decisions()}
    where document_id = {id} and verdict = 'matched' and supplier_id is not null
    """)
    is not none
}

// ## The record

fn record(
  bookkeeper: Bookkeeper,
  edit tx: Tx,
  stored: Stored,
  after: Content,
  reason: Str,
  late_for: [YearMonth],
) -> Added {
  Stored { id, content: before, .. } = stored
  row.required(tx.execute_one<Added>("""
    insert into {bookkeeper.amendments()}
      (document_id, before, before_key, after, reason, amended_by, late_for)
    values ({id}, {AsText(before.version())}, {before.version_key()}, {AsText(after.version())},
      {reason}, {bookkeeper.account_id}, {late_for}::text[])
    returning id
    """))
}

fn months_amended(before: Details, after: Details, closed: [YearMonth]) -> List<YearMonth> {
  claim every month: YearMonth {
    result.has(month)
      == (closed.has(month) and (belongs_to(before, month) or belongs_to(after, month)))
  }

  closed.filter(month => before.dates().has(month) or after.dates().has(month))
}

spec fn belongs_to(details: Details, month: YearMonth) -> Bool {
  (details.issued_on.year == month.year and details.issued_on.month == month.month)
    or details.covers_from <= month <= details.covers_to
}

pub data Amendment is Json, Row {
  id: Int,
  document_id: Int,
  before: AsText<Version>,
  after: AsText<Version>,
  reason: Text,
  amended_by: Int,
  amended_at: Moment,
  late_for: List<YearMonth>,  // the months that either version belongs to which were closed then
}

fn list_amendments(viewer: Viewer, edit tx: Tx, paging: Paging) -> Page<Amendment> {
  api.page_of_large<Amendment>(edit tx, viewer.file.amendments(), paging)
}
