// Bookkeepers confirm or reject the proposed matches, excuse lines, and undo their mistakes.
import error
import json { Json }
import sql { Row }
import time { YearMonth }
import server/db { Page, Tx }
import server/http { Created }
import server/row
import server/verbs { Verbs }
import ./access { Bookkeeper, Credential, OfficeStaff }
import ./api { Added, Paging, Reason }
import ./lists
import ./months { Month }
import ./patterns { Position }
import ./rules/lines { Decision, Need, Range }

pub fn add_routes(edit router: http.Router<Credential>) {
  router.with(api.whole_file, group => {
    group.change("POST /clients/:client/months/:month/matches", confirm)
    group.change("POST /clients/:client/months/:month/rejections", reject)
    group.change("POST /clients/:client/months/:month/excuses", excuse)
  })

  router.query("GET /clients/:client/decisions", list_decisions)
  router.change("DELETE /clients/:client/decisions/:id", undo)
}

pub type Verdict = matched | rejected | excused
pub Verdict is Row

// What a decision is about. Each kind of line fills in its own columns.
pub data Subject is Row {
  supplier_id: Int? = none,
  series: Text? = none,
  first_number: Position? = none,
  last_number: Position? = none,
  advance_id: Int? = none,
  conflict_id: Int? = none,
}

fn subject_of(need: Need) -> Subject {
  match need {
    :bill(supplier_id, _) => Subject { supplier_id }
    :numbers(series, range) => Subject {
      series,
      first_number: range.first,
      last_number: range.last,
    }
    :final_invoice(advance_id, _) => Subject { advance_id }
    :conflict(conflict_id, _, _) => Subject { conflict_id }
  }
}

data NewDecision is Row {
  subject: Subject,
  month: YearMonth,  // whose list it was made on
  verdict: Verdict,
  document_id: Int? = none,
  reason: Text? = none,
  is_for_good: Bool = false,
  decided_by: Int,
}

data Proposal is Json { line: Text, document_id: Int }
type ProposalList = List<Proposal> where 1 <= it.size <= 500, "must have 1 to 500 proposals"
data Proposals is Json { proposals: ProposalList }

fn confirm(bookkeeper: Bookkeeper, edit tx: Tx, month: Month, chosen: Proposals) {
  decide(bookkeeper, edit tx, month, chosen, :matched)
}

// The document stays on file, and is no longer proposed for that line in any month.
fn reject(bookkeeper: Bookkeeper, edit tx: Tx, month: Month, chosen: Proposals) {
  decide(bookkeeper, edit tx, month, chosen, :rejected)
}

// Decides all of them or none, as if one at a time. A unique index refuses one bill for two lines.
fn decide(bookkeeper: Bookkeeper, edit tx: Tx, month: Month, chosen: Proposals, verdict: Verdict) {
  lines = lists.books_for(edit tx, bookkeeper.file, month).lines(month)
  var by_id = Map.of(lines, line => (line.need.id(), line))

  var decisions = List<NewDecision>()
  for at, proposal in chosen.proposals {
    edit line = by_id.get(proposal.line) else fail not_proposed(at)
    if not line.proposals.has(proposal.document_id) { fail not_proposed(at) }

    // The right invoice could never take its place, since it would count as a repeat.
    if verdict == :rejected and line.need is :numbers(_, _) {
      fail error.conflict("withdraw the invoice if it's wrong", code: "own_number")
    }

    // A match ends all of the line's proposals, and a rejection just its own.
    line.proposals.retain(id => verdict == :rejected and id != proposal.document_id)

    decisions.push(NewDecision {
      subject: subject_of(line.need),
      month,
      verdict,
      document_id: proposal.document_id,
      decided_by: bookkeeper.account_id,
    })
  }

  _ = tx.insert_all(bookkeeper.decisions(), decisions)
}

fn not_proposed(at: Int) -> error.Error {
  error.with_field(
    error.conflict("isn't on the month's list as it is now", code: "not_proposed"),
    "proposals[{at}]",
  )
}

data NewExcuse is Json {
  line: Text,
  reason: Reason,
  numbers: Range?,            // to excuse only part of a gap
  is_for_good: Bool = false,  // for an advance that will never have a final invoice
}

fn excuse(bookkeeper: Bookkeeper, edit tx: Tx, month: Month, new: NewExcuse) -> Created<Added> {
  lines = lists.books_for(edit tx, bookkeeper.file, month).lines(month)
  line = lines.first_where(line => line.need.id() == new.line and line.resolution == :open)
    else fail error.conflict("the month's list has no such open line", code: "not_open")

  if new.is_for_good and line.need is not :final_invoice(_, _) {
    fail api.bad_field("is_for_good", "is only for an advance")
  }

  tx.insert(bookkeeper.decisions(), NewDecision {
    subject: subject_of(narrowed(line.need, new.numbers)),
    month,
    verdict: :excused,
    reason: new.reason,
    is_for_good: new.is_for_good,
    decided_by: bookkeeper.account_id,
  })

  // The file is locked, so the latest is the one just added.
  latest = tx.one<Added>("select id from {bookkeeper.decisions()} order by id desc limit 1")
  Created(row.required(latest))
}

fn narrowed(need: Need, numbers: Range?) -> Need {
  part = numbers else return need
  if need is :numbers(series, gap) and gap.has(part.first) and gap.has(part.last) {
    return :numbers(series, part)
  }

  fail api.bad_field("numbers", "must be within the line's own")
}

data Entry is Json, Row {
  decision: Decision,
  verdict: Verdict,
  subject: Subject,
  month: YearMonth,
  is_for_good: Bool,
  is_final: Bool,
  undone_by: Int?,
  undone_at: Moment?,
  ended_by_document_id: Int?,  // the invoice that turned up among an excuse's numbers
}

fn list_decisions(staff: OfficeStaff, edit tx: Tx, paging: Paging) -> Page<Entry> {
  tx.page<Entry>(staff.decisions_ever_made(), "id", paging.page())
}

fn undo(bookkeeper: Bookkeeper, edit tx: Tx, id: Int) {
  if error.found(tx.find<Entry>(bookkeeper.decisions(), id)).is_final {
    fail error.conflict("a month was closed on that decision", code: "month_closed")
  }

  tx.must_change("""
    update {bookkeeper.decisions()} set undone_by = {bookkeeper.account_id}, undone_at = now()
    where id = {id}
    """)
}
