// Late documents and amendments, which came after a month that they belong to was closed. Each
// stays on one of the office's two lists until someone notes what was done about it.
import error
import json { Json }
import sql { Row }
import server/db { Page, Tx }
import server/http { Staff }
import server/row
import server/verbs { Verbs }
import ./access { Credential, OfficeStaff }
import ./amendments { Amendment }
import ./api { Paging, Reason }
import ./documents { Document }
import ./months { Month }

pub fn add_routes(edit router: http.Router<Credential>) {
  router.query("GET /late-documents", list_late_documents)
  router.query("GET /late-amendments", list_late_amendments)
  router.change("POST /clients/:client/documents/:id/review", review_document)
  router.change("POST /clients/:client/amendments/:id/review", review_amendment)
}

// Both tables have these columns, and an index of their late rows.
const is_late: Sql = "cardinality(late_for) > 0"
const is_reviewed: Sql = "reviewed_at is not null"
const is_waiting: Sql = "{is_late} and not ({is_reviewed})"

// Counts the documents or the amendments among these that are waiting for a review.
pub inline fn count_waiting<T: sql.Named>(records: sql.Rows<T>) -> Int {
  row.required(db.one<Int>("select count(*) from {records} where {is_waiting}"))
}

// ## The lists

data LateDocument is Json, Row {
  client_id: Int,
  client_name: Text,
  document: Document,
  review_note: Text?,
  reviewed_by: Int?,
  reviewed_at: Moment?,
}

data LateAmendment is Json, Row {
  client_id: Int,
  client_name: Text,
  amendment: Amendment,
  review_note: Text?,
  reviewed_by: Int?,
  reviewed_at: Moment?,
}

data Filter is http.Query { reviewed: Bool = false, client_id: Int? = none, month: Month? = none }

fn list_late_documents(
  staff: Staff<Credential>,
  edit tx: Tx,
  filter: Filter,
  paging: Paging,
) -> Page<LateDocument> {
  late_page(staff, edit tx, access.all_documents(staff), filter, paging)
}

fn list_late_amendments(
  staff: Staff<Credential>,
  edit tx: Tx,
  filter: Filter,
  paging: Paging,
) -> Page<LateAmendment> {
  late_page(staff, edit tx, access.all_amendments(staff), filter, paging)
}

inline fn late_page<T: sql.Named, Item: Owned + sql.Named + Row + record of Row>(
  staff: Staff<Credential>,
  edit tx: Tx,
  records: sql.Rows<T>,
  filter: Filter,
  paging: Paging,
) -> Page<Item> {
  // With `is_waiting` here, Postgres takes twice as long on a table that it hasn't analyzed yet.
  var late = records.where("{is_late} and ({is_reviewed}) = {filter.reviewed}")
  if filter.client_id is some(id) { late = late.where("client_id = {id}") }
  if filter.month is some(month) { late = late.where("{month} = any(late_for)") }

  items: sql.Rows<Item> = """
    select late.*, client.name as client_name
    from {late} late join {access.clients(staff)} on client.id = late.client_id
    """
  api.page_of_large<Item>(edit tx, items, paging)
}

// ## Reviewing

data Review is Json { note: Reason }

fn review_document(staff: OfficeStaff, edit tx: Tx, id: Int, given: Review) {
  review(staff, edit tx, staff.documents(), id, given.note)
}

fn review_amendment(staff: OfficeStaff, edit tx: Tx, id: Int, given: Review) {
  review(staff, edit tx, staff.amendments(), id, given.note)
}

inline fn review<T: sql.Named>(
  staff: OfficeStaff,
  edit tx: Tx,
  records: sql.Writable<T>,
  id: Int,
  note: Str,
) {
  _ = error.found(tx.one<Int>("select id from {records} where id = {id}"))
  changed = tx.execute_and_count("""
    update {records} set review_note = {note}, reviewed_by = {staff.account_id}, reviewed_at = now()
    where id = {id} and {is_waiting}
    """)
  if changed == 0 {
    fail error.conflict("it isn't waiting for a review", code: "not_waiting")
  }
}
