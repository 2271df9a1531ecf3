// A month's request list.
import error
import json { Json }
import time { YearMonth }
import server/db { Tx }
import server/http
import server/verbs { Verbs }
import ./access { Credential, File, Viewer }
import ./api
import ./loading
import ./months { Month }
import ./rules/books { Books, State }
import ./rules/lines { Decision, Line, Range, Status }

pub fn add_routes(edit router: http.Router<Credential>) {
  router.with(api.whole_file, group => group.query("GET /clients/:client/months/:month", show_list))
}

pub data LineView is Json {
  id: Text,
  description: Text,
  numbers: Range?,
  is_required: Bool,
  status: Status,
  proposals: List<Int>,
  decision: Decision?,
}

pub fn view_of(line: Line) -> LineView {
  LineView {
    id: line.need.id(),
    description: line.need.description(),
    numbers: if line.need is :numbers(_, range) { range } else { none },
    is_required: line.is_required,
    status: line.status(),
    proposals: line.proposals,
    decision: line.decision(),
  }
}

pub data RequestList is Json { month: YearMonth, state: State, lines: List<LineView> }

fn show_list(viewer: Viewer, edit tx: Tx, month: Month) -> RequestList {
  books = books_for(edit tx, viewer.file, month)
  sheet = books.sheet(month, months.current())
  RequestList { month, state: sheet.state, lines: sheet.lines.map(view_of) }
}

// Fails with 404 for a month before the office took the client on.
pub fn books_for(edit tx: Tx, file: File, month: YearMonth) -> Books {
  if month < file.client.first_month { fail error.not_found("that's before the first month") }
  loading.load_books(edit tx, file)
}
