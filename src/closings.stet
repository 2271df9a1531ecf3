// Closes a month, which from then on counts as reported.
import error
import time { YearMonth }
import server/db { Tx }
import server/http
import server/verbs { Verbs }
import ./access { File, OfficeStaff }
import ./api
import ./lists
import ./months { Month }
import ./rules/books { Books }

pub fn add_routes(edit router: http.Router<Text>) {
  router.with(api.whole_file, group => {
    group.change("POST /clients/:client/months/:month/close", close)
  })
}

fn close(staff: OfficeStaff, edit tx: Tx, month: Month) {
  claim before record_closing(_, _, closed, _) {
    any Books.sheet(_, asked, _) returned sheet { asked == closed and sheet.state == :ready }
  }

  books = lists.books_for(edit tx, staff.file, month)
  match books.sheet(month, months.current()).state {
    :closed => fail error.conflict("the month is closed already", code: "already_closed")
    :in_progress => fail error.conflict("the month hasn't ended", code: "not_ended")
    :blocked => fail error.conflict("a required line is still open", code: "blocked")
    :ready => record_closing(edit tx, staff, month, books.relied_on(month))
  }
}

fn record_closing(edit tx: Tx, staff: OfficeStaff, month: YearMonth, relied_on: [Int]) {
  tx.execute(staff.make_final(relied_on))
  tx.execute(
    "insert into {staff.closings()} (month, closed_by) values ({month}, {staff.account_id})"
  )
}

pub fn closed_months(edit tx: Tx, file: File) -> List<YearMonth> {
  tx.all<YearMonth>("select month from {file.closings()} order by month")
}
