// The partners' view of the whole office: which months can close, and what blocks the others.
import error
import json { Json, RawJson }
import tasks
import time { YearMonth }
import server/db
import server/http { Staff }
import server/verbs { Verbs }
import ./access { Credential, File }
import ./api
import ./late
import ./lists { LineView }
import ./loading
import ./months { Month }
import ./rules/books { Books, Sheet, State }

pub fn add_routes(edit router: http.Router<Credential>) {
  router.with(api.whole_file, group => group.read("GET /overview", show_overview))
}

// A page ends early after this long, so that a few huge files can't put it out of reach.
const page_time = 2s

// For one client's file. With page_time, it leaves the request time to answer.
const file_limits = tasks.Limits { cpu: :total(20s), memory: 512 << 20 }

// The most that one client's months may add to a page, as JSON.
const file_bytes = 32_000_000

// The month's own list has the rest.
const blockers_shown = 20

data MonthView is Json {
  month: YearMonth,
  state: State,
  blocker_count: Int,
  blockers: List<LineView>,
}

type Problem = too_large | failed

data ClientView is Json {
  client_id: Int,
  name: Text,
  late_documents: Int,  // Both count only those that are waiting for a review.
  late_amendments: Int,
  months: List<RawJson> = [],  // Each is a MonthView.
  problem: Problem? = none,    // why its months couldn't be worked out
}

data Overview is Json { items: List<ClientView>, next: Int? }

type PageSize = Int where 1 <= it <= 50
data Wanted is http.Query { month: Month? = none, after: Int = 0, limit: PageSize = 50 }

fn show_overview(staff: Staff<Credential>, wanted: Wanted) -> Overview {
  (current, started) = (months.current(), Clock.monotonic())
  var items = List<ClientView>(), bytes = 0
  for file in access.files_after(staff, wanted.after, wanted.limit + 1) {
    is_full = items.size == wanted.limit
      or bytes > api.page_bytes
      or Clock.monotonic() - started > page_time
    if is_full and items.last() is some(last) { return Overview { items, next: last.client_id } }

    view = client_view(file, wanted.month, current)
    bytes += view.months.sum(month => month.text().size)
    items.push(view)
  }

  Overview { items, next: none }
}

// A file is worked out in isolation, so that whatever stops it leaves the other clients on show.
fn client_view(file: File, only: YearMonth?, current: YearMonth) -> ClientView {
  var view = ClientView {
    client_id: file.client.id,
    name: file.client.name,
    late_documents: late.count_waiting(file.documents()),
    late_amendments: late.count_waiting(file.amendments()),
  }

  shown = tasks.isolated(limits: file_limits, () => {
    // No connection is held while the lists are made.
    books = db.snapshot(tx => loading.load_books(edit tx, file))
    encoded(file, months_to_show(books, only, current))
  }) catch tasks.StopReport(report) {
    view.problem = match report.reason {
      :memory | :cpu => :too_large
      :panic => :failed
      :canceled | :shutdown => fail error.unavailable("the overview was stopped")
    }

    Log.line("the overview left out the months of client {file.client.id}: {report}")
    return view
  }

  if shown is some(whole) { view.months = whole } else { view.problem = :too_large }
  view
}

// Adds what each conflict sent, a month at a time. Returns none once they're too large to show.
fn encoded(file: File, take views: List<MonthView>) -> List<RawJson>? {
  var shown = List<RawJson>(), bytes = 0
  for listed in take views {
    var view = listed
    if view.blockers.any(line => line.conflict_id is not none) {
      view.blockers = db.snapshot(tx => lists.with_sent(edit tx, file, view.blockers))
    }

    month = json.encode_raw(view)
    bytes += month.text().size
    if bytes > file_bytes { return none }
    shown.push(month)
  }

  shown
}

// A closed month is left out, unless it's asked for, or later documents have opened a line in it.
fn months_to_show(books: Books, only: YearMonth?, current: YearMonth) -> List<MonthView> {
  if only is some(month) {
    return if books.term.has(month) { [view_of(books, month, current)] } else { [] }
  }

  var views = List<MonthView>()
  for month in books.term.first.through(min(current, books.term.last else current)) {
    if not tasks.yield_now() { fail error.unavailable("the overview ran out of time") }
    view = view_of(books, month, current)
    if view.state != :closed or view.blocker_count > 0 { views.push(view) }
  }

  views
}

fn view_of(books: Books, month: YearMonth, current: YearMonth) -> MonthView {
  Sheet { state, lines } = books.sheet(month, current)
  var view = MonthView { month, state, blocker_count: 0, blockers: [] }

  for line in lines {
    if not line.blocks() { continue }
    view.blocker_count += 1
    if view.blockers.size < blockers_shown { view.blockers.push(lists.view_of(line)) }
  }

  view
}
