// What has to hold after each action of a run, and at its end.
import json { Json }
import ./actions { Action }
import ./driver { Pair, items_of, month_names, spelled }
import ./lists { LineView, RequestList }
import ./model { Item, Restarts, Row }
import ./office { partner, with_server }

// Runs the actions on a new server and a new model.
pub fn compare(actions: [Action], restarts: Restarts = :monthly) {
  with_server(() => {
    var pair = driver.set_up(restarts)
    var at_last_document = compare_lists(pair)
    var previous = copy at_last_document
    for action in actions {
      pair.act(action)
      compare_overview(pair)
      lists = compare_lists(pair)
      if action.may_reopen_a_month() { at_last_document = lists }
      expect_nothing_reopened(at_last_document, lists)
      expect_closed_months_listed(previous, lists)
      expect_no_gap_hidden(lists)
      if action.amends() { expect_matches_kept(previous, lists) }
      if action.sets_months() {
        expect numbers_requested(lists) == numbers_requested(previous)
      }

      previous = lists
    }

    compare_documents(pair)
    compare_amendments(pair)
    compare_decisions(pair)
  })
}

// ## Against the model

fn rows_of(lines: [LineView]) -> List<Row> {
  lines.flat_map(line => items_of(line).map(item => Row {
    item,
    is_required: line.is_required,
    status: model.Status.from_name(line.status.name) else panic("the model has each status"),
    proposals: line.proposals,
    decision_id: line.decision?.id,
  }))
}

// Returns the server's lists.
fn compare_lists(pair: Pair) -> List<RequestList> {
  [0, 1, 2, 3].filter_map(month => {
    if not pair.model.has_list(month) {
      expect pair.business.read("/months/{month_names[month]}").status() == 404
      return none
    }

    list = pair.business.list(month_names[month])
    expect rows_of(list.lines) == pair.model.rows(month)
    expect list.state.name == pair.model.state(month)
    list
  })
}

data Made is Json { id: Int }
data Entry is Json { decision: Made, undone_at: Moment?, ended_by_document_id: Int? }

fn compare_decisions(pair: Pair) {
  entries =
    json.decode<List<Entry>>(partner().get("{pair.business.path}/decisions").json_at("items"))
  expect entries.filter(entry => entry.undone_at is none).map(entry => entry.decision.id)
    == pair.model.decisions.map(decision => decision.id)
  for entry in entries {
    expect entry.ended_by_document_id == pair.model.ended_by.get(entry.decision.id)
  }
}

data Filed is Json { id: Int, late_for: List<Text> }
data Late is Json { document: Filed }

fn as_filed(document: model.Document) -> Filed {
  Filed { id: document.id, late_for: document.late_for.map(month => "{month_names[month]}") }
}

fn compare_documents(pair: Pair) {
  filed = json.decode<List<Filed>>(pair.business.read("/documents").json_at("items"))
  expect filed == pair.model.documents.map(as_filed)

  late = json.decode<List<Late>>(partner().get("/late-documents").json_at("items"))
  expect late.map(each => each.document)
    == pair.model.documents.filter(each => each.awaits_review()).map(as_filed)
}

data Version is Json { number: Text, issued_on: Text, covers_to: Text, gross: F64 }
data Amended is Json { document_id: Int, before: Version, after: Version, late_for: List<Text> }
data LateAmended is Json { amendment: Amended }

fn as_amended(amendment: model.Amendment) -> Amended {
  [before, after] = [amendment.before, amendment.after].map(paper => Version {
    number: spelled(paper.number),
    issued_on: "{month_names[paper.issued]}-15",
    covers_to: month_names[paper.covers_to],
    gross: F64(paper.gross),
  }) else panic("there are two")

  late_for = amendment.late_for.map(month => "{month_names[month]}")
  Amended { document_id: amendment.document_id, before, after, late_for }
}

fn compare_amendments(pair: Pair) {
  made = json.decode<List<Amended>>(pair.business.read("/amendments").json_at("items"))
  expect made == pair.model.amendments.map(as_amended)

  late = json.decode<List<LateAmended>>(partner().get("/late-amendments").json_at("items"))
  expect late.map(each => each.amendment)
    == pair.model.amendments.filter(each => each.awaits_review()).map(as_amended)
}

data MonthView is Json { month: Text, state: Text, blocker_count: Int, blockers: List<LineView> }
data ClientView is Json { late_documents: Int, late_amendments: Int, months: List<MonthView> }

fn compare_overview(pair: Pair) {
  shown = json.decode<ClientView>(partner().get("/overview").json_at("items.0"))
  expect shown.late_documents == pair.model.documents.count(document => document.awaits_review())
  expect shown.late_amendments
    == pair.model.amendments.count(amendment => amendment.awaits_review())

  months = pair.model.months_needing_work()
  expect shown.months.map(view => view.month) == months.map(month => "{month_names[month]}")
  for at, view in shown.months {
    expect view.state == pair.model.state(months[at])
    blockers = pair.model.rows(months[at]).filter(row => row.blocks())
    listed = rows_of(view.blockers)
    expect view.blockers.size == min(view.blocker_count, 20)
    expect listed
      == if view.blocker_count > 20 { blockers.first_items(listed.size) } else { blockers[..] }
  }
}

// ## Without the model, which could share a mistake with the server

// Only a change of documents, of their series or of the client's last month can open a line in a
// closed month.
fn expect_nothing_reopened(at_last_document: [RequestList], now: [RequestList]) {
  for at, list in now {
    has_closed_since = list.state == :closed and at_last_document[at].state != :closed
    expect not (has_closed_since and rows_of(list.lines).any(row => row.blocks()))
  }
}

// Each month that has closed still has its list.
fn expect_closed_months_listed(before: [RequestList], after: [RequestList]) {
  for list in before.filter(list => list.state == :closed) {
    expect after.any(now => now.month == list.month and now.state == :closed)
  }
}

// An excuse that an invoice has turned up in covers nothing else.
fn expect_no_gap_hidden(lists: [RequestList]) {
  excused = lists.flat_map(list => rows_of(list.lines)).filter(row => row.status == :excused)
  for filled in excused.filter(row => row.item is :sale(_) and not row.proposals.is_empty()) {
    expect excused.all(row => row.decision_id != filled.decision_id or row.item == filled.item)
  }
}

// An amendment leaves each matched line matched, but for a bill's in an open month.
fn expect_matches_kept(before: [RequestList], after: [RequestList]) {
  for at, list in before {
    for line in list.lines.filter(line => line.status == :matched and line.numbers is none) {
      if list.state != :closed and items_of(line) is [:bill(_)] { continue }
      expect after[at].lines.any(now => now.id == line.id and now.status == :matched)
    }
  }
}

// Leaves out the dated series, since the client's months decide which of those are requested
// from 1.
fn numbers_requested(lists: [RequestList]) -> Set<Item> {
  open = lists.flat_map(list => rows_of(list.lines)).filter(row => row.blocks())
  Set.of(
    open.map(row => row.item).filter(item => item is :sale(number) and number.series is :fv | :kor)
  )
}
