// Takes drawn actions on both the whole server and the plain model in model.tests, and compares
// their answers and their lists after each.
import json { Json }
import keys
import server/scenarios { Reply }
import server/test_db
import ./lists { LineView, RequestList }
import ./model {
  Item, Kind, Model, Number, Paper, Restarts, Row, Seller, Series, Supplier, Verdict,
}
import ./office { Business, partner, with_server }

with scenarios
with keys.Keys, KeyChecks = office.secrets()

// There are few of each, so that steps often meet. The client begins with month 1.
type Issued = Int where 0 <= it <= 3
type Kept = Int where 1 <= it <= 3
type Interval = Int where 1 <= it <= 3
type SaleNumber = Int where 0 <= it <= 6
type PurchaseNumber = Int where 1 <= it <= 2

const month_names: [Str; 6] = ["2026-10", "2026-11", "2026-12", "2027-01", "2027-02", "2027-03"]

type Prefix = fv | kor

// Its number names a month, which needn't be the one that it was issued in.
data DatedSale { position: SaleNumber, named: Issued, issued: Issued }

type Sent =
  | sale(Prefix, SaleNumber, Issued)
  | dated_sale(DatedSale)
  | bill(PurchaseNumber, issued: Issued, covers: [Issued; 2])
  | advance(Seller, PurchaseNumber, Issued)
  | final(Seller, PurchaseNumber, Issued)

// Chooses among whatever there is by then, so that few actions miss.
type Pick = Int where 0 <= it <= 11

fn picked<T: Copy>(choices: [T], pick: Pick) -> T? {
  if choices.is_empty() { none } else { choices[pick % choices.size] }
}

// Counts back from the latest id, so it may choose something that's been undone or withdrawn.
fn picked_id(latest: Int, pick: Pick) -> Int { latest - pick % max(latest, 1) }

// What's different in another version of a document.
type Change = gross | issued(Issued) | covers([Issued; 2]) | position(SaleNumber) | all(Sent)

fn Change.applied_to(self, before: Paper) -> Paper {
  match self {
    :gross => Paper { ..before, gross: if before.gross == 7 { 123 } else { 7 } }
    :issued(issued) => Paper { ..before, issued }
    :covers([one, other]) => Paper {
      ..before,
      covers_from: min(one, other),
      covers_to: max(one, other),
    }
    :position(position) => Paper { ..before, number: Number { ..before.number, position } }
    :all(sent) => sent.paper()
  }
}

type Action =
  | send(Sent)
  | send_batch([Sent; 3])
  | confirm_all(Kept)
  | excuse_all(Kept)
  | confirm(Kept, Pick)
  | reject(Kept, Pick)
  | excuse(Kept, Pick)
  | excuse_part(Kept, gap: Pick, ends: [Pick; 2])
  | excuse_for_good(Kept, Pick)
  | undo(Pick)
  | undo_all
  | withdraw(Pick)
  | review(Pick)
  | amend(Pick, Change)
  | resend_earlier(Pick, along_with: Change)
  | review_amendment(Pick)
  | send_changed(Pick, Change)
  | resend_conflict(Pick)
  | amend_as_sent(conflict: Pick)
  | renumber_as_sent(conflict: Pick, Seller, SaleNumber)
  | add_supplier(is_builder: Bool, first: Issued, every_months: Interval, is_required: Bool)
  | set_last_month(Pick, Issued?)
  | set_clients_last_month(Issued?)
  | set_first_month(Issued, and_last: Issued??)
  | set_restarts(Restarts)
  | close(Kept)
  | settle_and_close(Kept)

fn Action.may_reopen_a_month(self) -> Bool {
  @amends()
    or @sets_months()
    or self is :send(_)
      | :send_batch(_)
      | :withdraw(_)
      | :set_restarts(_)
      | :resend_earlier(_, _)
      | :send_changed(_, _)
      | :resend_conflict(_)
}

fn Action.sets_months(self) -> Bool { self is :set_clients_last_month(_) | :set_first_month(_, _) }

fn Action.amends(self) -> Bool {
  self is :amend(_, _) | :amend_as_sent(_) | :renumber_as_sent(_, _, _)
}

type Actions = List<Action> where it.size <= 14

fn fv(position: Int) -> Number { Number { series: :fv, position } }

fn Sent.paper(self) -> Paper {
  match self {
    :sale(:fv, position, issued) => paper(:client, fv(position), :invoice, issued)
    :sale(:kor, position, issued) =>
      paper(:client, Number { series: :kor, position }, :invoice, issued)
    :dated_sale(DatedSale { position, named, issued }) =>
      paper(:client, Number { series: :of_month(named), position }, :invoice, issued)
    :bill(position, issued, [one, other]) => Paper {
      ..paper(:power, Number { series: :kor, position }, :invoice, issued),
      covers_from: min(one, other),
      covers_to: max(one, other),
    }
    :advance(seller, position, issued) => paper(seller, fv(position), :advance, issued)

    // FV/4 settles FV/1, and FV/5 settles both advances.
    :final(seller, count, issued) =>
      paper(seller, fv(3 + count), :final(List.filled_by(count, at => fv(at + 1))), issued)
  }
}

fn paper(seller: Seller, number: Number, take kind: Kind, issued: Int) -> Paper {
  Paper { seller, number, kind, issued, covers_from: issued, covers_to: issued }
}

// ## Acting on both

const dated_numbering_id = 3

data Pair { business: Business, model: Model }

fn Pair.act(edit self, action: Action) {
  match action {
    :send(sent) => @submit([sent.paper()])
    :send_batch(batch) => @submit(batch.map(sent => sent.paper()))
    :confirm_all(month) => for row in @model.rows(month) {
      if row.proposals.first() is some(id) { @decide(month, row.item, :matched(id)) }
    }
    :excuse_all(month) => while @model.rows(month).first_where(row => row.blocks()) is some(row) {
      @decide(month, row.item, :excused)
    }
    :confirm(month, pick) => if picked(@proposals(month), pick) is some((item, id)) {
      @decide(month, item, :matched(id))
    }
    :reject(month, pick) => if picked(@proposals(month), pick) is some((item, id)) {
      @decide(month, item, :rejected(id))
      if item is not :sale(_) { @decide(month, item, :matched(id)) }  // which both have to refuse
    }
    :excuse(month, pick) => if picked(@model.rows(month), pick) is some(row) {
      @decide(month, row.item, :excused)
    }
    :excuse_part(month, pick, ends) => {
      open = @model.rows(month).filter(row => row.item is :sale(_) and row.is_open())
      if picked(open, pick) is some(row) { @excuse_part(month, row.item, ends) }
    }
    :excuse_for_good(month, pick) => {
      advances = @model.rows(month).filter(row => row.item is :advance(_))
      if picked(advances, pick) is some(row) { @decide(month, row.item, :excused_for_good) }
    }
    :undo(pick) => @undo(picked_id(@model.last_decision_id, pick))
    :undo_all => for decision in copy @model.decisions { @undo(decision.id) }
    :withdraw(pick) => {
      id = picked_id(@model.last_document_id, pick)
      expect refusal(@business.withdraw(id)) == @model.withdraw(id)
    }
    :review(pick) => {
      id = picked_id(@model.last_document_id, pick)
      reply = partner().post("{@business.path}/documents/{id}/review", `{"note":"Corrected"}`)
      expect refusal(reply) == @model.review(id)
    }
    :amend(pick, change) => if picked(@model.documents, pick) is some(document) {
      @amend(document.id, change.applied_to(document.paper))
    }
    :resend_earlier(pick, change) => if picked(@model.amendments, pick) is some(amendment) {
      @submit([amendment.before, change.applied_to(amendment.before), amendment.before])
    }
    :review_amendment(pick) => {
      id = picked_id(@model.amendments.size, pick)
      reply = partner().post("{@business.path}/amendments/{id}/review", `{"note":"Corrected"}`)
      expect refusal(reply) == @model.review_amendment(id)
    }
    :send_changed(pick, change) => if picked(@model.documents, pick) is some(document) {
      @submit([change.applied_to(document.paper)])
    }
    :resend_conflict(pick) => if picked(@model.conflicts, pick) is some(conflict) {
      @submit([conflict.sent])
    }
    :amend_as_sent(pick) => if picked(@model.conflicts, pick) is some(conflict) {
      holder = @model.on_file(conflict.sent.seller, conflict.sent.number)
      @amend(holder?.id else @model.last_document_id, conflict.sent)
    }
    :renumber_as_sent(pick, seller, position) => if picked(@model.conflicts, pick)
        is some(conflict) {
      @amend(conflict.document_id, Paper { ..conflict.sent, seller, number: fv(position) })
    }
    :add_supplier(is_builder, first, every_months, is_required) => {
      seller: Seller = if is_builder { :builder } else { :power }
      @add_supplier(Supplier { seller, first, every_months, is_required })
    }
    :set_last_month(pick, last) => @set_last_month(picked_id(@model.suppliers.size, pick), last)
    :set_clients_last_month(last) => @set_months(none, some(last))
    :set_first_month(first, last) => @set_months(first, last)
    :set_restarts(restarts) => {
      reply = @business.set_restarts(dated_numbering_id, word_for(restarts))
      expect refusal(reply) == @model.set_restarts(restarts)
    }
    :close(month) => expect refusal(@business.close(month_names[month])) == @model.close(month)
    :settle_and_close(month) => {
      for step in [Action.confirm_all(month), :excuse_all(month), :close(month)] { @act(step) }
    }
  }
}

fn Pair.proposals(self, month: Int) -> List<(Item, Int)> {
  @model.rows(month).flat_map(row => row.proposals.map(id => (row.item, id)))
}

fn refusal(reply: Reply) -> Text? {
  match reply.status() {
    201 | 204 => none
    400 if reply.text_at("field") == "document" => "unchanged"
    400 if reply.text_at("field") == "last_month" => "too_early"
    400 if reply.text_at("field") == "first_month" => "too_late"
    404 => "not_found"
    409 => reply.text_at("code")
    else => reply.body
  }
}

fn Pair.tax_id(self, seller: Seller) -> Text {
  match seller {
    :client => @business.tax_id
    :power => office.power_company
    :builder => "DE123"
  }
}

fn spelled(number: Number) -> Text {
  if number.series is :of_month(month) { return "MS/{month_names[month]}/{number.position}" }
  "{number.series}/{number.position}"
}

fn word_for(restarts: Restarts) -> Text {
  if restarts == :endless { "never" } else { restarts.name }
}

data Result is Json { outcome: Text, document_id: Int, conflict_id: Int? }

fn Pair.written(self, paper: Paper) -> office.Paper {
  plain = office.Paper {
    seller_tax_id: @tax_id(paper.seller),
    number: spelled(paper.number),
    issued_on: "{month_names[paper.issued]}-15",
    gross: paper.gross,
  }

  is_usual = paper.covers_from == paper.issued and paper.covers_to == paper.issued
  (first, last) = (month_names[paper.covers_from], month_names[paper.covers_to])
  dated = if is_usual { plain } else { plain.covering(first, last) }
  match paper.kind {
    :invoice => dated
    :advance => dated.as_advance()
    :final(named) => dated.settling(named.map(spelled))
  }
}

fn Pair.amend(edit self, id: Int, after: Paper) {
  expect refusal(@business.amend(id, @written(after))) == @model.amend(id, after)
}

fn Pair.submit(edit self, batch: [Paper]) {
  reply = @business.submit(batch.map(paper => @written(paper)))
  if @model.first_invalid(batch) is some(at) {
    expect reply.status() == 400 and reply.text_at("field") == "documents[{at}].number"
    return
  }

  results = json.decode<List<Result>>(reply.json_at("results"))
  expect results.map(each => (each.outcome, each.document_id, each.conflict_id))
    == @model.submit(batch)
}

// Decides the whole line that has the item.
fn Pair.decide(edit self, month: Int, item: Item, verdict: Verdict) {
  name = month_names[month]
  line = @line_with(month, item)
  reply = match verdict {
    :matched(id) => @business.confirm(name, line.id, id)
    :rejected(id) => @business.reject(name, line.id, id)
    :excused => @business.excuse(name, line.id)
    :excused_for_good => @business.excuse_for_good(name, line.id)
  }

  expect refusal(reply) == @model.decide(month, items_of(line), verdict)
}

fn Pair.excuse_part(edit self, month: Int, item: Item, ends: [Pick; 2]) {
  line = @line_with(month, item)
  (items, start) = (items_of(line), line.numbers?.first else panic("it's a gap"))
  (one, other) = (ends[0] % items.size, ends[1] % items.size)
  (first, last) = (min(one, other), max(one, other))
  reply = @business.excuse_part(month_names[month], line.id, start + first, start + last)
  expect refusal(reply) == @model.decide(month, items[first..last + 1], :excused)
}

fn Pair.undo(edit self, id: Int) { expect refusal(@business.undo(id)) == @model.undo(id) }

fn Pair.line_with(self, month: Int, item: Item) -> LineView {
  @business.list(month_names[month]).lines.first_where(line => items_of(line).has(item))
    else panic("the server's list lacks one of the model's items")
}

fn Pair.add_supplier(edit self, supplier: Supplier) {
  body = json.object()
    .put("name", supplier.seller.name)
    .put("tax_id", @tax_id(supplier.seller))
    .put("first_month", month_names[supplier.first])
    .put("every_months", supplier.every_months)
    .put("is_required", supplier.is_required)
  reply = @business.bookkeeper.post("{@business.path}/suppliers", body.finish())
  expect refusal(reply) == @model.set_suppliers(@model.suppliers + [supplier])
}

fn Pair.set_last_month(edit self, id: Int, last: Issued?) {
  var suppliers = @model.suppliers
  suppliers[id - 1].last = last
  reply = @business.bookkeeper.patch("{@business.path}/suppliers/{id}", ending(last))
  expect refusal(reply) == @model.set_suppliers(suppliers)
}

fn ending(last: Issued?) -> Text {
  month = if last is some(at) { json.quote(month_names[at]) } else { "null" }
  `{"last_month":` + month + "}"
}

data Months is Json { first_month: Text?, last_month: Text?? }

fn month_name(month: Int?) -> Text? { month_names[try month] }

// No document or decision changes. That part doesn't ask the model.
fn Pair.set_months(edit self, first: Int?, last: Int??) {
  before = stored_paperwork()
  body = json.encode(Months { first_month: month_name(first), last_month: last.map(month_name) })
  expect refusal(partner().patch(@business.path, body)) == @model.set_months(first, last)
  expect stored_paperwork() == before
}

fn stored_paperwork() -> List<List<Text?>> {
  test_db.rows("select * from document order by id")
    + test_db.rows("select * from decision order by id")
}

// ## Comparing them

fn series_named(name: Str) -> Series {
  match name {
    `FV/{n}` => :fv
    `KOR/{n}` => :kor
    `MS/{YYYY}-{MM}/{n}` => :of_all_time
    `MS/2026-{MM}/{n}` => :of_year(2026)
    `MS/2027-{MM}/{n}` => :of_year(2027)
    else => :of_month(
      month_names.find_where(month => name == "MS/{month}/" + `{n}`) else panic("no such series")
    )
  }
}

fn items_of(line: LineView) -> List<Item> {
  if line.numbers is some(run) {
    series = series_named(line.id.trim_prefix("numbers-{run.first}-{run.last}-"))
    return List.filled_by(run.last - run.first + 1, at => {
      Item.sale(Number { series, position: run.first + at })
    })
  }

  (kind, digits) = line.id.cut('-')
  id = digits?.to_int() else panic("a line's id ends with a number")
  match kind {
    "supplier" => [:bill(id)]
    "conflict" => [:conflict(id)]
    else => [:advance(id)]
  }
}

fn rows_of(lines: [LineView]) -> List<Row> {
  lines.flat_map(line => items_of(line).map(item => Row {
    item,
    is_required: line.is_required,
    status: model.Status.from_name(line.status.name) else panic("the model has each status"),
    proposals: line.proposals,
    decision_id: line.decision?.id,
  }))
}

data Filed is Json { id: Int, late_for: List<Text> }
data Late is Json { document: Filed }

fn as_filed(document: model.Document) -> Filed {
  Filed { id: document.id, late_for: document.late_for.map(month => "{month_names[month]}") }
}

// Returns the server's lists.
fn Pair.compare_lists(self) -> List<RequestList> {
  [0, 1, 2, 3].filter_map(month => {
    if not @model.has_list(month) {
      expect @business.read("/months/{month_names[month]}").status() == 404
      return none
    }

    list = @business.list(month_names[month])
    expect rows_of(list.lines) == @model.rows(month)
    expect list.state.name == @model.state(month)
    list
  })
}

// Only a change of documents, of their series or of the client's last month can open a line in a
// closed month. This doesn't ask the model, which could share a mistake with the server.
fn expect_nothing_reopened(at_last_document: [RequestList], now: [RequestList]) {
  for at, list in now {
    has_closed_since = list.state == :closed and at_last_document[at].state != :closed
    expect not (has_closed_since and rows_of(list.lines).any(row => row.blocks()))
  }
}

// Each month that has closed still has its list. Nor does this ask the model.
fn expect_closed_months_listed(before: [RequestList], after: [RequestList]) {
  for list in before.filter(list => list.state == :closed) {
    expect after.any(now => now.month == list.month and now.state == :closed)
  }
}

// An excuse that an invoice has turned up in covers nothing else. This doesn't ask the model
// either.
fn expect_no_gap_hidden(lists: [RequestList]) {
  excused = lists.flat_map(list => rows_of(list.lines)).filter(row => row.status == :excused)
  for filled in excused.filter(row => row.item is :sale(_) and not row.proposals.is_empty()) {
    expect excused.all(row => row.decision_id != filled.decision_id or row.item == filled.item)
  }
}

// An amendment leaves each matched line matched, but for a bill's in an open month. Nor does this
// ask the model.
fn expect_matches_kept(before: [RequestList], after: [RequestList]) {
  for at, list in before {
    for line in list.lines.filter(line => line.status == :matched and line.numbers is none) {
      if list.state != :closed and items_of(line) is [:bill(_)] { continue }
      expect after[at].lines.any(now => now.id == line.id and now.status == :matched)
    }
  }
}

// Leaves out the dated series, since the client's months decide which of those are requested
// from 1.
fn numbers_requested(lists: [RequestList]) -> Set<Item> {
  open = lists.flat_map(list => rows_of(list.lines)).filter(row => row.blocks())
  Set.of(
    open.map(row => row.item).filter(item => item is :sale(number) and number.series is :fv | :kor)
  )
}

data Made is Json { id: Int }
data Entry is Json { decision: Made, undone_at: Moment?, ended_by_document_id: Int? }

fn Pair.compare_decisions(self) {
  entries = json.decode<List<Entry>>(partner().get("{@business.path}/decisions").json_at("items"))
  expect entries.filter(entry => entry.undone_at is none).map(entry => entry.decision.id)
    == @model.decisions.map(decision => decision.id)
  for entry in entries {
    expect entry.ended_by_document_id == @model.ended_by.get(entry.decision.id)
  }
}

fn Pair.compare_documents(self) {
  filed = json.decode<List<Filed>>(@business.read("/documents").json_at("items"))
  expect filed == @model.documents.map(as_filed)

  late = json.decode<List<Late>>(partner().get("/late-documents").json_at("items"))
  expect late.map(each => each.document)
    == @model.documents.filter(each => each.awaits_review()).map(as_filed)
}

data Version is Json { number: Text, issued_on: Text, covers_to: Text, gross: F64 }
data Amended is Json { document_id: Int, before: Version, after: Version, late_for: List<Text> }
data LateAmended is Json { amendment: Amended }

fn as_amended(amendment: model.Amendment) -> Amended {
  [before, after] = [amendment.before, amendment.after].map(paper => Version {
    number: spelled(paper.number),
    issued_on: "{month_names[paper.issued]}-15",
    covers_to: month_names[paper.covers_to],
    gross: F64(paper.gross),
  }) else panic("there are two")

  late_for = amendment.late_for.map(month => "{month_names[month]}")
  Amended { document_id: amendment.document_id, before, after, late_for }
}

fn Pair.compare_amendments(self) {
  made = json.decode<List<Amended>>(@business.read("/amendments").json_at("items"))
  expect made == @model.amendments.map(as_amended)

  late = json.decode<List<LateAmended>>(partner().get("/late-amendments").json_at("items"))
  expect late.map(each => each.amendment)
    == @model.amendments.filter(each => each.awaits_review()).map(as_amended)
}

data MonthView is Json { month: Text, state: Text, blocker_count: Int, blockers: List<LineView> }
data ClientView is Json { late_documents: Int, late_amendments: Int, months: List<MonthView> }

fn Pair.compare_overview(self) {
  shown = json.decode<ClientView>(partner().get("/overview").json_at("items.0"))
  expect shown.late_documents == @model.documents.count(document => document.awaits_review())
  expect shown.late_amendments == @model.amendments.count(amendment => amendment.awaits_review())

  months = @model.months_needing_work()
  expect shown.months.map(view => view.month) == months.map(month => "{month_names[month]}")
  for at, view in shown.months {
    expect view.state == @model.state(months[at])
    blockers = @model.rows(months[at]).filter(row => row.blocks())
    listed = rows_of(view.blockers)
    expect view.blockers.size == min(view.blocker_count, 20)
    expect listed
      == if view.blocker_count > 20 { blockers.first_items(listed.size) } else { blockers[..] }
  }
}

// The power company has a second meter, whose bill is optional and comes every other month.
const usual_suppliers = [
  Supplier { seller: :power, first: 1, every_months: 1, is_required: true },
  Supplier { seller: :power, first: 1, every_months: 2, is_required: false },
]

fn compare(actions: [Action], restarts: Restarts = :monthly) {
  with_server(() => {
    var pair = Pair { business: office.add_seller("Bakery"), model: Model { restarts } }
    _ = pair.business.add_numbering(`KOR/{n}`)
    expect pair.business.add_numbering(`MS/{YYYY}-{MM}/{n}`, word_for(restarts))
      == dated_numbering_id
    for supplier in usual_suppliers { pair.add_supplier(supplier) }

    var at_last_document = pair.compare_lists()
    var previous = copy at_last_document
    for action in actions {
      pair.act(action)
      pair.compare_overview()
      lists = pair.compare_lists()
      if action.may_reopen_a_month() { at_last_document = lists }
      expect_nothing_reopened(at_last_document, lists)
      expect_closed_months_listed(previous, lists)
      expect_no_gap_hidden(lists)
      if action.amends() { expect_matches_kept(previous, lists) }
      if action.sets_months() {
        expect numbers_requested(lists) == numbers_requested(previous)
      }

      previous = lists
    }

    pair.compare_documents()
    pair.compare_amendments()
    pair.compare_decisions()
  })
}

test "the server agrees with a plain model" (actions: Actions) {
  set_time_limit(5m)
  compare(actions)
}

test "the server agrees with a plain model after a month has closed" (actions: Actions) {
  set_time_limit(5m)
  start: List<Action> = [
    :send(:sale(:fv, 2, 1)),
    :send(:sale(:fv, 5, 3)),
    :excuse_all(2),
    :close(2),
  ]
  compare(start + actions)
}

// A drawn list is often short, so these runs have a fixed length, and start with each kind of line.
test "the server agrees with a plain model on a busy file" (actions: [Action; 20]) {
  set_time_limit(5m)
  start: List<Action> = [
    :send_batch([:advance(:builder, 1, 1), :advance(:builder, 2, 0), :final(:builder, 1, 1)]),
    :send_batch([:sale(:fv, 1, 1), :sale(:fv, 6, 3), :bill(1, 2, [1, 2])]),
    :send_batch([:sale(:kor, 2, 2), :sale(:kor, 5, 2), :sale(:fv, 3, 2)]),
    :send(:final(:builder, 2, 2)),
  ]
  compare(start + actions + [Action.undo_all])
}

test "the server agrees with a plain model on dated numbers" (steps: [(DatedSale, Action); 8]) {
  set_time_limit(5m)
  actions = steps.flat_map(((sale, action)) => [Action.send(:dated_sale(sale)), action])
  compare(actions, each(Restarts.all))
}

data PlainSale { prefix: Prefix, position: SaleNumber, issued: Issued }

fn PlainSale.sent(self) -> Sent { :sale(@prefix, @position, @issued) }

test "the server agrees with a plain model when invoices turn up among excused numbers" (
  part: [Pick; 2],
  batch: [PlainSale; 3],
  actions: [Action; 4],
) {
  set_time_limit(5m)
  start: List<Action> = [
    :send_batch([:sale(:fv, 0, 1), :sale(:fv, 6, 2), :sale(:kor, 0, 1)]),
    :send(:sale(:kor, 6, 1)),
    :excuse_part(1, 0, part),
    :settle_and_close(1),
    :send_batch([batch[0].sent(), batch[1].sent(), batch[2].sent()]),
  ]
  compare(start + actions)
}

data Correction { document: Pick, change: Change, resent: Pick, along_with: Change, then: Action }

test "the server agrees with a plain model when documents are amended" (steps: [Correction; 6]) {
  set_time_limit(5m)
  start: List<Action> = [
    :send_batch([:sale(:fv, 0, 1), :sale(:fv, 3, 2), :sale(:fv, 6, 2)]),
    :send_batch([:bill(1, 1, [1, 1]), :advance(:builder, 1, 2), :final(:builder, 1, 3)]),
    :send(:dated_sale(DatedSale { position: 3, named: 3, issued: 3 })),
    :settle_and_close(1),
    :excuse_all(2),
    :excuse_all(3),
  ]
  actions = steps.flat_map(step => [
    Action.amend(step.document, step.change),
    :resend_earlier(step.resent, step.along_with),
    step.then,
  ])
  compare(start + actions, each(Restarts.monthly, Restarts.yearly))
}

data NewMonths { covers: [Issued; 2], then: Action }

test "the server agrees with a plain model when a confirmed bill's months change" (
  confirmed_in: Kept,
  closed: Kept?,
  steps: [NewMonths; 5],
) {
  set_time_limit(5m)
  var actions: List<Action> = [:send(:bill(1, 1, [0, 3])), :confirm_all(confirmed_in)]
  if closed is some(month) { actions.push(:close(month)) }
  compare(actions + steps.flat_map(step => [Action.amend(0, :covers(step.covers)), step.then]))
}

data Dispute { document: Pick, change: Change, then: Action, conflict: Pick, is_amended: Bool }

test "the server agrees with a plain model when versions conflict" (steps: [Dispute; 6]) {
  set_time_limit(5m)
  start: List<Action> = [
    :send_batch([:sale(:fv, 1, 1), :bill(1, 2, [1, 1]), :advance(:builder, 1, 3)]),
    :settle_and_close(1),
    :send_changed(2, :issued(2)),
    :withdraw(0),
  ]
  actions = steps.flat_map(step => [
    Action.send_changed(step.document, step.change),
    step.then,
    if step.is_amended { :amend_as_sent(step.conflict) } else { :resend_conflict(step.conflict) },
  ])
  compare(start + actions)
}

data Slip { document: Pick, change: Change, seller: Seller, position: SaleNumber, then: Action }

test "the server agrees with a plain model when a conflict's document gets another number" (
  steps: [Slip; 4],
) {
  set_time_limit(5m)
  start: List<Action> = [
    :send_batch([:sale(:fv, 5, 1), :bill(1, 2, [1, 1]), :advance(:builder, 2, 3)]),
  ]
  actions = steps.flat_map(step => [
    Action.send_changed(step.document, step.change),
    :renumber_as_sent(step.document, step.seller, step.position),
    step.then,
    :resend_conflict(step.document),
  ])
  compare(start + actions)
}

data Departure { last: Issued?, sale: DatedSale, then: [Action; 2] }

test "the server agrees with a plain model when the client's last month moves" (
  closed: Kept?,
  steps: [Departure; 5],
) {
  set_time_limit(5m)
  var start: List<Action> = [
    :send_batch([:sale(:fv, 0, 1), :sale(:fv, 2, 2), :sale(:fv, 6, 3)]),
    :send_batch([:sale(:kor, 1, 3), :sale(:kor, 5, 3), :bill(1, 3, [2, 3])]),
    :send_batch([:sale(:kor, 3, 3), :advance(:builder, 1, 1), :final(:builder, 1, 3)]),
  ]
  if closed is some(month) { start.push(:settle_and_close(month)) }
  actions = steps.flat_map(step => [
    Action.set_clients_last_month(step.last),
    :send(:dated_sale(step.sale)),
    step.then[0],
    step.then[1],
  ])
  compare(start + actions + [Action.undo_all], each(Restarts.monthly, Restarts.yearly))
}

data NewStart { first: Issued, last: Issued??, sale: DatedSale, then: Action, is_undone: Bool }

test "the server agrees with a plain model when the client's first month moves" (
  steps: [NewStart; 5],
) {
  set_time_limit(5m)
  var actions: List<Action> = [
    :send_batch([:sale(:fv, 0, 0), :sale(:fv, 3, 1), :sale(:fv, 6, 2)]),
    :send_batch([:sale(:fv, 1, 0), :bill(1, 0, [0, 1]), :advance(:builder, 1, 0)]),
  ]
  for step in steps {
    actions += [:set_first_month(step.first, step.last), :send(:dated_sale(step.sale)), step.then]
    if step.is_undone { actions.push(:undo_all) }
  }

  compare(actions, each(Restarts.monthly, Restarts.yearly))
}
