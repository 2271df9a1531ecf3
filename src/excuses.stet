// The two ways in which a gap's excuse ends though nobody asked to undo it: an invoice turns up
// among its numbers, or one leaves and strands it past the end of its series. Either way it would
// hide the real gaps to come, so it ends even if a month was closed on it.
import sql { Row }
import server/db { Tx }
import ./access { Bookkeeper, Documents, File, Viewer }
import ./filing { Count }
import ./months { Term }
import ./numberings

data ExcusedRun is Row { id: Int, series: Text?, first_number: Int?, last_number: Int? }

type Run { excuse_id: Int, first: Int, last: Int }

// The excuses for two or more numbers in some series. A batch reads them once for all its invoices.
pub type Runs { by_series: Map<Text, List<Run>> }

pub fn runs_in(edit tx: Tx, file: File, series: [Text]) -> Runs {
  var by_series = Map<Text, List<Run>>()
  for row in tx.all<ExcusedRun>("""
    select id, series, first_number, last_number from {file.decisions()}
    where verdict = 'excused' and series = any({series}) and first_number < last_number
    order by id
    """) {
    ExcusedRun { id, series: some(name), first_number: some(first), last_number: some(last) } =
      row else panic("a gap's excuse has its numbers")
    by_series.get_or_insert(name, []).push(Run { excuse_id: id, first, last })
  }

  Runs { by_series }
}

// Say that 90 was typed for 9, and 9 to 89 were excused. The first new invoice among those numbers
// ends the whole excuse.
pub fn Runs.end_around(edit self, edit tx: Tx, viewer: Viewer, count: Count, document_id: Int) {
  edit runs = @by_series.get(count.series) else return
  while runs.find_where(run => run.first <= count.position <= run.last) is some(at) {
    tx.execute(viewer.end_excuse(runs.swap_remove(at).excuse_id, document_id))
  }
}

// Say that 9000 was typed for 90, and the gap below it was excused. Once 9000 has been withdrawn or
// renumbered, that excuse is past the end of what's left, which is among the `others`.
pub fn undo_stranded(
  bookkeeper: Bookkeeper,
  edit tx: Tx,
  others: sql.Rows<Documents>,
  series: Str,
  number: Str,
) {
  // A last month may be moved again, so no excuse is lost on account of it.
  endless = Term { first: bookkeeper.file.client.first_month, last: none }
  known = numberings.load(edit tx, bookkeeper.file)
  is_from_one = numberings.start_of(known, number, endless) is not none
  left = others.where("series = {series}")
  tx.execute("""
    update {bookkeeper.decisions()} set undone_by = {bookkeeper.account_id}, undone_at = now()
    where series = {series} and verdict = 'excused' and not (
      ({is_from_one}
        or exists (select 1 from {left} where document.position <= decision.first_number))
      and exists (select 1 from {left} where document.position >= decision.last_number))
    """)
}
