// A bookkeeper puts a document right, even in a closed month. What it said before stays on record.
import error
import json { AsText, Json }
import sql { Row }
import time { YearMonth }
import server/db { Page, Tx }
import server/http { Created }
import server/row
import server/verbs { Verbs }
import ./access { Bookkeeper, Credential, Viewer }
import ./api { Added, Paging, Reason }
import ./batches { NewDocument, Submitted }
import ./closings
import ./documents { Details, Version }
import ./late
import ./months
import ./withdrawals

pub fn add_routes(edit router: http.Router<Credential>) {
  router.with(batches.limits, large => {
    large.change("POST /clients/:client/documents/:id/amendments", amend)
  })

  router.query("GET /clients/:client/amendments", list_amendments)
}

data NewAmendment is Json { reason: Reason, document: Submitted }

data Stored is Row { id: Int, document: NewDocument }

fn amend(bookkeeper: Bookkeeper, edit tx: Tx, id: Int, given: NewAmendment) -> Created<Added> {
  (file, viewer) = (bookkeeper.file, bookkeeper.as_viewer())
  stored = error.found(tx.find<Stored>(bookkeeper.documents(), id))
  before = stored.document

  sent = batches.checked(given.document, "document", viewer, months.today())
  if sent.identity != before.identity { fail api.bad_field("document", "can't be renumbered") }
  if sent.details == before.details {
    fail api.bad_field("document", "must differ from what's on file in more than spelling")
  }

  if not keeps_decisions_true(before.details, sent.details) {
    withdrawals.check_undecided(edit tx, file, id)
  }

  batches.check_quota(edit tx, file, sent.details.settles.size - before.details.settles.size)

  after = NewDocument { ..before, number: sent.number, details: sent.details }
  added = record(bookkeeper, edit tx, stored, after, given.reason)
  tx.save(bookkeeper.documents(), stored, Stored { id, document: after })
  Created(added)
}

// No decision rests on a document's amount, or on a month that it doesn't cover.
fn keeps_decisions_true(before: Details, after: Details) -> Bool {
  after.kind == before.kind
    and after.settles == before.settles
    and after.issued_on == before.issued_on
    and after.covers_from <= before.covers_from
    and after.covers_to >= before.covers_to
}

fn record(
  bookkeeper: Bookkeeper,
  edit tx: Tx,
  stored: Stored,
  after: NewDocument,
  reason: Str,
) -> Added {
  Stored { id, document: before } = stored
  closed = closings.closed_months(edit tx, bookkeeper.file)
  late_for = months_amended(before.details, after.details, closed)
  row.required(tx.execute_one<Added>("""
    insert into {bookkeeper.amendments()} (document_id, before, after, reason, amended_by, late_for)
    values ({id}, {AsText(before.version())}, {AsText(after.version())}, {reason},
      {bookkeeper.account_id}, {late_for}::text[])
    returning id
    """))
}

fn months_amended(before: Details, after: Details, closed: [YearMonth]) -> List<YearMonth> {
  affected = late.months_affected(before, closed) + late.months_affected(after, closed)
  closed.filter(month => affected.has(month))
}

pub data Amendment is Json, Row {
  id: Int,
  document_id: Int,
  before: AsText<Version>,
  after: AsText<Version>,
  reason: Text,
  amended_by: Int,
  amended_at: Moment,
  late_for: List<YearMonth>,  // the months that either version belongs to which were closed then
}

fn list_amendments(viewer: Viewer, edit tx: Tx, paging: Paging) -> Page<Amendment> {
  tx.page<Amendment>(viewer.file.amendments(), "id", paging.page())
}
