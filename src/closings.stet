// Closes a month, which from then on counts as reported.
import error
import time { YearMonth }
import server/db { Tx }
import server/http
import server/verbs { Verbs }
import ./access { Credential, File, OfficeStaff }
import ./api
import ./lists
import ./loading
import ./months { Month }
import ./rules/books { Books }

pub fn add_routes(edit router: http.Router<Credential>) {
  router.with(api.whole_file, group => {
    group.change("POST /clients/:client/months/:month/close", close)
  })
}

fn close(staff: OfficeStaff, edit tx: Tx, month: Month) {
  // It's the month and the client that were asked for, and that client's own books are ready for it
  // as of today.
  claim before record_closing(_, closer, closed, relied_on) {
    identical(closer, staff)
      and closed == month
      and any loading.load_books(_, file) returned books {
        identical(file, staff.file)
          and relied_on == books.relied_on(closed)
          and any months.current() returned current { books.sheet(closed, current).state == :ready }
      }
  }

  // Whatever the books say, the month has ended by the clock, and is one that the office keeps.
  claim before record_closing(_, _, closed, _) {
    staff.file.client.first_month <= closed <= (staff.file.client.last_month else closed)
      and any Clock.now() returned now { closed < months.month_at(now) }
  }

  // A month that's ready does close, and success is never reported without a closing.
  claim after Books.sheet(_, _, _) returned sheet { sheet.state != :ready or record_closing called }
  claim if succeeds { record_closing returned _ }

  books = lists.books_for(edit tx, staff.file, month)
  match books.sheet(month, months.current()).state {
    :closed => fail error.conflict("the month is closed already", code: "already_closed")
    :in_progress => fail error.conflict("the month hasn't ended", code: "not_ended")
    :blocked => fail error.conflict("a required line is still open", code: "blocked")
    :ready => record_closing(edit tx, staff, month, books.relied_on(month))
  }
}

fn record_closing(edit tx: Tx, staff: OfficeStaff, month: YearMonth, relied_on: [Int]) {
  claim if succeeds { OfficeStaff.make_final(ids: relied_on) called }
  claim before OfficeStaff.make_final(_, ids) { ids == relied_on }

  tx.execute(staff.make_final(relied_on))
  tx.execute(
    "insert into {staff.closings()} (month, closed_by) values ({month}, {staff.account_id})"
  )
}

pub fn closed_months(edit tx: Tx, file: File) -> List<YearMonth> {
  tx.all<YearMonth>("select month from {file.closings()} order by month")
}
