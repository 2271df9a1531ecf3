// The partners' view of the whole office: which months can close, and what blocks the others.
import json { Json }
import time { YearMonth }
import server/db { Tx }
import server/http { Staff }
import server/row
import server/verbs { Verbs }
import ./access { File }
import ./lists { LineView }
import ./loading
import ./months { Month }
import ./rules/books { Books, State }

pub fn add_routes(edit router: http.Router<Text>) { router.query("GET /overview", show_overview) }

// The month's own list has the rest.
const blockers_shown = 20

data MonthView is Json {
  month: YearMonth,
  state: State,
  blocker_count: Int,
  blockers: List<LineView>,
}

data ClientView is Json { client_id: Int, name: Text, late_documents: Int, months: List<MonthView> }
data Overview is Json { items: List<ClientView>, next: Int? }

type PageSize = Int where 1 <= it <= 50
data Wanted is http.Query { month: Month? = none, after: Int = 0, limit: PageSize = 50 }

fn show_overview(staff: Staff<Text>, edit tx: Tx, wanted: Wanted) -> Overview {
  current = months.current()
  var items = List<ClientView>()
  for file in access.files_after(staff, edit tx, wanted.after, wanted.limit + 1) {
    if items.last() is some(last) and items.size == wanted.limit {
      return Overview { items, next: last.client_id }
    }

    books = loading.load_books(edit tx, file)
    items.push(ClientView {
      client_id: file.client.id,
      name: file.client.name,
      late_documents: count_unreviewed(edit tx, file),
      months: months_to_show(books, wanted.month, current),
    })
  }

  Overview { items, next: none }
}

// A closed month is left out, unless it's asked for, or later documents have opened a line in it.
fn months_to_show(books: Books, only: YearMonth?, current: YearMonth) -> List<MonthView> {
  if only is some(month) {
    return if month < books.first_month { [] } else { [view_of(books, month, current)] }
  }

  books.first_month.through(current)
    .map(month => view_of(books, month, current))
    .filter(view => view.state != :closed or view.blocker_count > 0)
}

fn view_of(books: Books, month: YearMonth, current: YearMonth) -> MonthView {
  blockers = books.lines(month).filter(line => line.blocks())
  MonthView {
    month,
    state: books.state(month, current),
    blocker_count: blockers.size,
    blockers: blockers.first_items(blockers_shown).map(lists.view_of),
  }
}

fn count_unreviewed(edit tx: Tx, file: File) -> Int {
  row.required(tx.one<Int>("""
    select count(*) from {file.documents()} where cardinality(late_for) > 0 and reviewed_at is null
    """))
}
