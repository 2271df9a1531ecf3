// Late documents and amendments, which came after a month that they belong to was closed. Each
// stays on one of the office's two lists until someone notes what was done about it.
import error
import json { Json }
import sql { Row }
import server/db { Page, Tx }
import server/http { Staff }
import server/verbs { Verbs }
import ./access { Credential, OfficeStaff }
import ./amendments { Amendment }
import ./api { Paging, Reason }
import ./documents { Document }
import ./months { Month }

pub fn add_routes(edit router: http.Router<Credential>) {
  router.query("GET /late-documents", list_late)
  router.change("POST /clients/:client/documents/:id/review", review)
  router.query("GET /late-amendments", list_late_amendments)
  router.change("POST /clients/:client/amendments/:id/review", review_amendment)
}

data LateDocument is Json, Row {
  client_id: Int,
  client_name: Text,
  document: Document,
  review_note: Text?,
  reviewed_by: Int?,
  reviewed_at: Moment?,
}

data Filter is http.Query { reviewed: Bool = false, client_id: Int? = none, month: Month? = none }

fn list_late(
  staff: Staff<Credential>,
  edit tx: Tx,
  filter: Filter,
  paging: Paging,
) -> Page<LateDocument> {
  var rows: sql.Rows<LateDocument> = """
    select document.*, client.name as client_name
    from {access.all_documents(staff)} join {access.clients(staff)} on client.id = document.client_id
    where cardinality(late_for) > 0 and (reviewed_at is not null) = {filter.reviewed}
    """
  if filter.client_id is some(id) { rows = rows.where("client_id = {id}") }
  if filter.month is some(month) { rows = rows.where("{month} = any(late_for)") }
  api.page_of_large<LateDocument>(edit tx, rows, paging)
}

data Review is Json { note: Reason }

fn review(staff: OfficeStaff, edit tx: Tx, id: Int, given: Review) {
  _ = error.found(tx.find<Document>(staff.documents(), id))
  changed = tx.execute_and_count("""
    update {staff.documents()}
    set review_note = {given.note}, reviewed_by = {staff.account_id}, reviewed_at = now()
    where id = {id} and cardinality(late_for) > 0 and reviewed_at is null
    """)
  if changed == 0 { fail not_waiting() }
}

fn not_waiting() -> error.Error {
  error.conflict("it isn't waiting for a review", code: "not_waiting")
}

data LateAmendment is Json, Row {
  client_id: Int,
  client_name: Text,
  amendment: Amendment,
  review_note: Text?,
  reviewed_by: Int?,
  reviewed_at: Moment?,
}

fn list_late_amendments(
  staff: Staff<Credential>,
  edit tx: Tx,
  filter: Filter,
  paging: Paging,
) -> Page<LateAmendment> {
  var rows: sql.Rows<LateAmendment> = """
    select amendment.*, client.name as client_name
    from {access.all_amendments(staff)} join {access.clients(staff)} on client.id = amendment.client_id
    where cardinality(late_for) > 0 and (reviewed_at is not null) = {filter.reviewed}
    """
  if filter.client_id is some(id) { rows = rows.where("client_id = {id}") }
  if filter.month is some(month) { rows = rows.where("{month} = any(late_for)") }
  api.page_of_large<LateAmendment>(edit tx, rows, paging)
}

fn review_amendment(staff: OfficeStaff, edit tx: Tx, id: Int, given: Review) {
  _ = error.found(tx.find<Amendment>(staff.amendments(), id))
  changed = tx.execute_and_count("""
    update {staff.amendments()}
    set review_note = {given.note}, reviewed_by = {staff.account_id}, reviewed_at = now()
    where id = {id} and cardinality(late_for) > 0 and reviewed_at is null
    """)
  if changed == 0 { fail not_waiting() }
}
