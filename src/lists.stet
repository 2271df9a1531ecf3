// A month's request list.
import error
import json { Json }
import time { YearMonth }
import server/db { Tx }
import server/http
import server/verbs { Verbs }
import ./access { Credential, File, Viewer }
import ./api
import ./conflicts
import ./documents { Version }
import ./loading
import ./months { Month, Term }
import ./rules/books { Books, State }
import ./rules/lines { Decision, Line, Range, Status }

pub fn add_routes(edit router: http.Router<Credential>) {
  router.with(api.whole_file, group => group.query("GET /clients/:client/months/:month", show_list))
}

pub data LineView is Json {
  id: Text,
  description: Text,
  numbers: Range?,
  is_required: Bool,
  status: Status,
  proposals: List<Int>,
  decision: Decision?,
  conflict_id: Int? = none,  // Only a conflict has this, the document's id and what was sent.
  document_id: Int? = none,
  sent: Version? = none,
}

pub fn view_of(line: Line) -> LineView {
  view = LineView {
    id: line.need.id(),
    description: line.need.description(),
    numbers: if line.need is :numbers(_, range) { range } else { none },
    is_required: line.is_required,
    status: line.status(),
    proposals: line.proposals,
    decision: line.decision(),
  }

  :conflict(conflict_id, document_id, _) = line.need else return view
  LineView { ..view, conflict_id, document_id }
}

// The books leave out what was sent, since a conflict counts as one document however large it is.
pub fn with_sent(edit tx: Tx, file: File, take views: List<LineView>) -> List<LineView> {
  var sent = conflicts.sent_versions(edit tx, file, views.filter_map(view => view.conflict_id))
  for edit view in views {
    if view.conflict_id is some(id) { view.sent = sent.swap_remove(id) }
  }

  views
}

pub data RequestList is Json { month: YearMonth, state: State, lines: List<LineView> }

fn show_list(viewer: Viewer, edit tx: Tx, month: Month) -> RequestList {
  books = books_for(edit tx, viewer.file, month)
  sheet = books.sheet(month, months.current())
  lines = with_sent(edit tx, viewer.file, sheet.lines.map(view_of))
  RequestList { month, state: sheet.state, lines }
}

// Fails with 404 for a month before the office took the client on, or after its work ended.
pub fn books_for(edit tx: Tx, file: File, month: YearMonth) -> Books {
  // Each month of the office's time has a list, and no other does.
  spec has_list = file.client.first_month <= month <= (file.client.last_month else month)
  claim if has_list { loading.load_books called } else { fails }

  term = file.client.term()
  if not term.has(month) { fail no_list(term, month) }
  loading.load_books(edit tx, file)
}

fn no_list(term: Term, month: YearMonth) -> error.Error {
  if month < term.first { return error.not_found("that's before the first month") }
  error.not_found("that's after the last month")
}
