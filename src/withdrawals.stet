// A bookkeeper withdraws a document whose details are wrong, so that it can be submitted afresh.
import error
import json { Json }
import server/db { Tx }
import server/http
import server/verbs { Verbs }
import ./access { Bookkeeper, Credential, File }
import ./api { Reason }
import ./closings
import ./documents { Document }
import ./excuses

pub fn add_routes(edit router: http.Router<Credential>) {
  router.change("POST /clients/:client/documents/:id/withdraw", withdraw)
}

data Withdrawal is Json { reason: Reason }

fn withdraw(bookkeeper: Bookkeeper, edit tx: Tx, id: Int, given: Withdrawal) {
  document = error.found(tx.find<Document>(bookkeeper.documents(), id))
  if was_reported(edit tx, bookkeeper.file, document) {
    fail error.conflict("a month was reported with that document", code: "month_closed")
  }

  check_undecided(edit tx, bookkeeper.file, id)

  // It lets go of its numbering, so that a wrong pattern can be removed.
  tx.must_change("""
    update {bookkeeper.documents()}
    set withdrawn_by = {bookkeeper.account_id}, withdrawn_at = now(),
      withdrawal_reason = {given.reason}, numbering_id = null
    where id = {id}
    """)

  if document.series is some(series) {
    excuses.undo_stranded(bookkeeper, edit tx, bookkeeper.file.documents(), series, document.number)
  }
}

// Fails while the document is matched, or is an advance with a decision.
pub fn check_undecided(edit tx: Tx, file: File, id: Int) {
  decision = tx.one<Int>("""
    select id from {file.decisions()}
    where advance_id = {id} or (document_id = {id} and verdict = 'matched') order by id limit 1
    """)
  if decision is some(decision_id) {
    fail error.conflict("decision {decision_id} rests on that document", code: "decided")
  }
}

// It was if it came before one of its months closed, came late and has been reviewed, or has a late
// amendment.
fn was_reported(edit tx: Tx, file: File, document: Document) -> Bool {
  affected = document.details.months_among(closings.closed_months(edit tx, file))
  reviewed = tx.one<Int>("""
    select id from {file.documents()} where id = {document.id} and reviewed_at is not null
    """)
  amended = tx.one<Int>("""
    select id from {file.amendments()}
    where document_id = {document.id} and cardinality(late_for) > 0 limit 1
    """)
  reviewed is not none
    or amended is not none
    or affected.any(month => not document.late_for.has(month))
}
