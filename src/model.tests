// A plain model of one client's file, which is written from SPEC.md and NOTES.md. It looks at one
// number at a time, and shares no code with the server. comparisons.tests compares the two.

// Month 0 is October 2026.
pub const current_month = 5

fn year_of(month: Int) -> Int {
  if month < 3 { 2026 } else { 2027 }
}

pub type Seller = client | power | builder
pub type Restarts = monthly | yearly | endless

// A dated number is written with its month. It may count in that month, its year or all time.
pub type Series = fv | kor | of_month(Int) | of_year(Int) | of_all_time

const all_series: List<Series> = [Series.fv, :kor, :of_year(2026), :of_year(2027), :of_all_time]
  + List.filled_by(current_month, month => Series.of_month(month))

pub data Number { series: Series, position: Int }
pub type Kind = invoice | advance | final(List<Number>)

pub data Paper {
  seller: Seller,
  number: Number,
  kind: Kind,
  issued: Int,
  covers_from: Int,
  covers_to: Int,
  gross: Int = 123,
}

fn Paper.covers(self, month: Int) -> Bool { @covers_from <= month <= @covers_to }
fn Paper.belongs_to(self, month: Int) -> Bool { @issued == month or @covers(month) }

pub data Document {
  id: Int,
  paper: Paper,
  fills_gap: Bool,
  late_for: List<Int>,
  is_reviewed: Bool = false,
  is_reported: Bool = false,
}

pub fn Document.awaits_review(self) -> Bool { not @late_for.is_empty() and not @is_reviewed }

pub data Amendment {
  id: Int,
  document_id: Int,
  before: Paper,
  after: Paper,
  late_for: List<Int>,
  is_reviewed: Bool = false,
}

pub fn Amendment.awaits_review(self) -> Bool { not @late_for.is_empty() and not @is_reviewed }

pub data Conflict { id: Int, document_id: Int, sent: Paper, filed: Paper }

pub data Supplier {
  seller: Seller,
  first: Int,
  last: Int? = none,
  every_months: Int,
  is_required: Bool,
}

pub type Item =
  | bill(supplier_id: Int)
  | sale(Number)
  | advance(document_id: Int)
  | conflict(id: Int)

pub type Verdict =
  | matched(document_id: Int)
  | rejected(document_id: Int)
  | excused
  | excused_for_good

pub data Decision { id: Int, items: List<Item>, month: Int, verdict: Verdict }

pub type Status = missing | proposed | matched | excused

pub data Row {
  item: Item,
  is_required: Bool = true,
  status: Status,
  proposals: List<Int>,
  decision_id: Int?,
}

pub fn Row.is_open(self) -> Bool { @status is :missing | :proposed }
pub fn Row.blocks(self) -> Bool { @is_required and @is_open() }

pub data Model {
  restarts: Restarts,  // for the dated numbers
  first_month: Int = 1,
  last_month: Int? = none,
  suppliers: List<Supplier> = [],
  documents: List<Document> = [],
  amendments: List<Amendment> = [],
  conflicts: List<Conflict> = [],
  decisions: List<Decision> = [],
  closed: List<Int> = [],
  final_decisions: Set<Int> = Set(),
  ended_by: Map<Int, Int> = Map(),  // the id of the document that ended each such excuse
  last_document_id: Int = 0,
  last_decision_id: Int = 0,
  last_conflict_id: Int = 0,
}

// ## A month's list

pub fn Model.has_list(self, month: Int) -> Bool {
  month >= @first_month and not (@last_month is some(last) and month > last)
}

// Returns the month itself if it has a list, or else the nearest that does.
fn Model.nearest_listed(self, month: Int) -> Int {
  if @last_month is some(last) and month > last { last } else { max(month, @first_month) }
}

fn Model.without_last_month(self) -> Model { Model { ..self, last_month: none } }

pub fn Model.rows(self, month: Int) -> List<Row> {
  if not @has_list(month) { return [] }

  var rows = List<Row?>()
  for at, supplier in @suppliers { rows.push(@bill_row(at + 1, supplier, month)) }
  for series in all_series {
    for position in 0..=(@positions(series).max() else 0) {
      rows.push(@sale_row(Number { series, position }, month))
    }
  }

  for document in @documents { rows.push(@advance_row(document, month)) }
  for conflict in @conflicts { rows.push(@conflict_row(conflict, month)) }

  rows.filter_map(row => row)
}

fn Model.is_blocked(self, month: Int) -> Bool { @rows(month).any(row => row.blocks()) }

pub fn Model.state(self, month: Int) -> Str {
  if @closed.has(month) { return "closed" }
  if month == current_month { return "in_progress" }
  if @is_blocked(month) { "blocked" } else { "ready" }
}

pub fn Model.months_needing_work(self) -> List<Int> {
  List
    .filled_by(current_month + 1, month => month)
    .filter(month => @has_list(month) and (not @closed.has(month) or @is_blocked(month)))
}

fn Model.decided(self, item: Item, is_wanted: fn(Decision) -> Bool) -> Decision? {
  @decisions.first_where(decision => decision.items.has(item) and is_wanted(decision))
}

fn Model.match_of(self, item: Item, document: Document) -> Decision? {
  @decided(item, decision => decision.verdict == :matched(document.id))
}

// `candidates` are the documents that could be what's asked for.
fn Model.row(self, item: Item, candidates: [Document], excuse: Decision?) -> Row {
  if candidates.filter_map(document => @match_of(item, document)).first() is some(decision) {
    return Row { item, status: :matched, proposals: [], decision_id: decision.id }
  }

  proposals = candidates
    .map(document => document.id)
    .filter(id => @decided(item, decision => decision.verdict == :rejected(id)) is none)
  unexcused: Status = if proposals.is_empty() { :missing } else { :proposed }
  status: Status = if excuse is none { unexcused } else { :excused }
  Row { item, status, proposals, decision_id: excuse?.id }
}

fn Model.bill_row(self, id: Int, supplier: Supplier, month: Int) -> Row? {
  if month < supplier.first or month > (supplier.last else month) { return none }
  if (month - supplier.first) % supplier.every_months != 0 { return none }

  var bills =
    @documents.filter(each => each.paper.seller == supplier.seller and each.paper.covers(month))
  for other in 1..=@suppliers.size {
    if other != id { bills.retain(bill => @match_of(:bill(other), bill) is none) }
  }

  excuse = @decided(:bill(id), decision => decision.verdict == :excused and decision.month == month)
  Row { ..@row(:bill(id), bills, excuse), is_required: supplier.is_required }
}

pub fn Model.on_file(self, seller: Seller, number: Number) -> Document? {
  @documents.first_where(each => each.paper.seller == seller and each.paper.number == number)
}

// Returns the number that a sales invoice counts as.
fn Model.count_of(self, paper: Paper) -> Number? {
  if paper.seller != :client { return none }
  :of_month(month) = paper.number.series else return paper.number
  series: Series = match @restarts {
    :monthly => :of_month(month)
    :yearly => :of_year(year_of(month))
    :endless => :of_all_time
  }

  Number { ..paper.number, series }
}

fn Model.sale(self, number: Number) -> Document? {
  @documents.first_where(each => @count_of(each.paper) == number)
}

fn Model.positions(self, series: Series) -> List<Int> {
  @documents
    .filter_map(each => @count_of(each.paper))
    .filter(number => number.series == series)
    .map(number => number.position)
}

// Returns the month in which a series began, if that was in the office's time.
fn Model.start_of(self, series: Series) -> Int? {
  match series {
    :of_month(month) if @has_list(month) => month
    :of_year(2027) if @has_list(3) => 3
    else => none
  }
}

// Returns the month of the nearest sales invoice on each side of the number, where there is one. A
// series' start counts as a number 0.
fn Model.neighbors(self, number: Number) -> List<Int> {
  below = @positions(number.series).filter(each => each < number.position).max()
  above = @positions(number.series).filter(each => each > number.position).min()
  start = if below is none and number.position > 0 { @start_of(number.series) } else { none }
  issued = [below, above].map(each => @sale(Number { ..number, position: try each })?.paper.issued)
  (issued + [start]).filter_map(month => month)
}

fn Model.sale_row(self, number: Number, month: Int) -> Row? {
  own = [@sale(number)].filter_map(each => each)
  is_asked = if own is [invoice] { invoice.fills_gap } else { @neighbors(number).size == 2 }
  if not is_asked { return none }

  issued = own.map(invoice => invoice.paper.issued) + @neighbors(number)
  near = issued.map(each => @nearest_listed(each))
  if near.all(each => each < month) or near.all(each => each > month) { return none }
  @row(:sale(number), own, @decided(:sale(number), decision => decision.verdict == :excused))
}

fn Model.advance_row(self, advance: Document, month: Int) -> Row? {
  Paper { seller, number, kind, issued, .. } = advance.paper
  if kind != :advance or month < issued { return none }

  item = Item.advance(advance.id)
  finals = @documents.filter(each => {
    each.paper.seller == seller and each.paper.kind is :final(named) and named.has(number)
  })

  for_good = @decided(item, decision => decision.verdict == :excused_for_good)
  var excuse = @decided(item, decision => decision.verdict == :excused and decision.month == month)
  if excuse is none and for_good is some(decision) and month <= decision.month { excuse = decision }

  for final in finals {
    matched = @match_of(item, final) else continue
    if month <= max(matched.month, final.paper.issued) { return @row(item, finals, none) }
    return if excuse is none { none } else { @row(item, [], excuse) }
  }

  if excuse is none and for_good is not none { none } else { @row(item, finals, excuse) }
}

fn Model.conflict_row(self, conflict: Conflict, month: Int) -> Row? {
  if not conflict.sent.belongs_to(month) and not conflict.filed.belongs_to(month) { return none }
  item = Item.conflict(conflict.id)
  @row(item, [], @decided(item, decision => decision.verdict == :excused))
}

// ## Changes
// One that can be refused returns the refusal's code, or none if it's done.

// Returns the oldest live document that once said just that, unless one says it now.
fn Model.once_said(self, paper: Paper) -> Int? {
  if @documents.any(each => each.paper == paper) { return none }
  @documents
    .map(each => each.id)
    .first_where(id => @amendments.any(each => each.document_id == id and each.before == paper))
}

// Returns the paper's standing conflict, if that one's live document says or once said the same in
// all but seller and number.
fn Model.lasting_conflict(self, paper: Paper) -> Conflict? {
  conflict = try @conflicts.first_where(each => each.sent == paper)
  document = try @documents.first_where(each => each.id == conflict.document_id)
  earlier = @amendments.filter(each => each.document_id == document.id).map(each => each.before)
  for version in earlier + [document.paper] {
    if paper == (Paper { ..version, seller: paper.seller, number: paper.number }) {
      return conflict
    }
  }

  none
}

fn Model.is_known(self, paper: Paper) -> Bool {
  @once_said(paper) is not none or @lasting_conflict(paper) is not none
}

// Returns the index of the first paper that has another number's count, which refuses its batch.
pub fn Model.first_invalid(self, batch: [Paper]) -> Int? {
  for at, paper in batch {
    if @is_known(paper) { continue }
    count = @count_of(paper) else continue
    others = @documents.map(each => each.paper) + batch[..at].filter(each => not @is_known(each))
    if others.any(other => @count_of(other) == count and other.number != paper.number) { return at }
  }

  none
}

// Returns each paper's outcome, the id of the document that it counts as, and that of any conflict.
pub fn Model.submit(edit self, batch: [Paper]) -> List<(Text, Int, Int?)> {
  earlier = copy self
  var results = List<(Text, Int, Int?)>()
  for paper in batch {
    if @once_said(paper) is some(id) {
      results.push(("duplicate", id, none))
      continue
    }

    if @lasting_conflict(paper) is some(conflict) {
      results.push(("conflict", conflict.document_id, conflict.id))
      continue
    }

    if @on_file(paper.seller, paper.number) is some(filed) {
      if filed.paper == paper {
        results.push(("duplicate", filed.id, none))
      } else {
        results.push(("conflict", filed.id, @keep_conflict(paper, filed)))
      }

      continue
    }

    @last_document_id += 1
    results.push(("added", @last_document_id, none))
    @conflicts.retain(conflict => conflict.sent != paper)
    @documents.push(Document {
      id: @last_document_id,
      paper,
      fills_gap: earlier.has_gap_for(paper),
      late_for: @closed.filter(month => paper.belongs_to(month)).sorted(),
    })

    @end_excuse(paper, @last_document_id)
  }

  results
}

fn Model.keep_conflict(edit self, sent: Paper, filed: Document) -> Int {
  if @conflicts.first_where(conflict => conflict.sent == sent) is some(same) { return same.id }
  @last_conflict_id += 1
  @conflicts.push(Conflict {
    id: @last_conflict_id,
    document_id: filed.id,
    sent,
    filed: filed.paper,
  })

  @last_conflict_id
}

fn Model.has_gap_for(self, paper: Paper) -> Bool {
  @count_of(paper) is some(count) and @neighbors(count).size == 2
}

fn Model.end_excuse(edit self, paper: Paper, document_id: Int) {
  count = @count_of(paper) else return
  at = @decisions.find_where(each => each.items.size >= 2 and each.items.has(:sale(count)))
    else return
  @ended_by[@decisions.remove(at).id] = document_id
}

pub fn Model.amend(edit self, id: Int, after: Paper) -> Text? {
  at = @documents.find_where(document => document.id == id) else return "not_found"
  var document = copy @documents[at]
  before = copy document.paper
  if after == before { return "unchanged" }

  holders = [
    @on_file(after.seller, after.number),
    @count_of(after).map(count => @sale(count)) else none,
  ]
  if holders.any(holder => holder is some(other) and other.id != id) { return "taken" }

  if @is_decided(id) and not @may_amend_decided(id, before, after) { return "decided" }

  late_for = @closed.filter(month => before.belongs_to(month) or after.belongs_to(month)).sorted()
  @amendments.push(Amendment { id: @amendments.size + 1, document_id: id, before, after, late_for })
  if not late_for.is_empty() { document.is_reported = true }

  document.paper = after
  @conflicts.retain(conflict => conflict.sent != after)
  if (after.seller, after.number) == (before.seller, before.number) {
    @documents[at] = document
  } else {
    @take_off_file(at)
    document.fills_gap = @has_gap_for(after)
    @documents.insert(at, document)
    @end_excuse(after, id)
  }

  none
}

fn Model.may_amend_decided(self, id: Int, before: Paper, after: Paper) -> Bool {
  Paper { gross, covers_from, covers_to, .. } = after
  if after != Paper { ..before, gross, covers_from, covers_to } { return false }

  had = List.filled_by(current_month + 1, month => month).filter(month => before.covers(month))
  lost = had.filter(month => not after.covers(month))
  is_bill = @decisions.any(each => each.verdict == :matched(id) and each.items is [:bill(_)])
  lost.is_empty() or (is_bill and lost != had and not lost.any(month => @closed.has(month)))
}

pub fn Model.review_amendment(edit self, id: Int) -> Text? {
  edit amendment = @amendments.first_where(each => each.id == id) else return "not_found"
  if not amendment.awaits_review() { return "not_waiting" }

  amendment.is_reviewed = true
  none
}

pub fn Model.decide(edit self, month: Int, take items: List<Item>, verdict: Verdict) -> Text? {
  row = @rows(month).first_where(row => row.item == items[0]) else panic("it's on the list")
  match verdict {
    :matched(id) | :rejected(id) => if not row.proposals.has(id) { return "not_proposed" }
    :excused | :excused_for_good => if not row.is_open() { return "not_open" }
  }

  if verdict is :rejected(_) and row.item is :sale(_) { return "own_number" }

  @last_decision_id += 1
  @decisions.push(Decision { id: @last_decision_id, items, month, verdict })
  none
}

pub fn Model.close(edit self, month: Int) -> Text? {
  if not @has_list(month) { return "not_found" }
  if @closed.has(month) { return "already_closed" }
  if @is_blocked(month) { return "blocked" }

  @closed.push(month)
  @final_decisions.extend(@closed_on(month))
  for edit document in @documents {
    if document.paper.belongs_to(month) { document.is_reported = true }
  }

  none
}

// A month closes on the decisions that its list shows, and on any other that it can't do without.
// This finds those by trying to undo each, oldest first.
fn Model.closed_on(self, month: Int) -> List<Int> {
  shown = @rows(month).filter_map(row => row.decision_id)
  var least = copy self
  for decision in @decisions {
    without = Model { ..least, decisions: least.decisions.filter(each => each != decision) }
    if not shown.has(decision.id) and not without.is_blocked(month) { least = without }
  }

  least.decisions.map(decision => decision.id)
}

pub fn Model.undo(edit self, id: Int) -> Text? {
  at = @decisions.find_where(decision => decision.id == id) else return "not_found"
  if @final_decisions.has(id) { return "month_closed" }

  _ = @decisions.remove(at)
  none
}

pub fn Model.withdraw(edit self, id: Int) -> Text? {
  at = @documents.find_where(document => document.id == id) else return "not_found"
  if @documents[at].is_reported { return "month_closed" }
  if @is_decided(id) { return "decided" }

  @take_off_file(at)
  none
}

fn Model.is_decided(self, id: Int) -> Bool {
  @decisions.any(each => each.verdict == :matched(id) or each.items.has(:advance(id)))
}

fn Model.take_off_file(edit self, at: Int) {
  _ = @documents.remove(at)
  endless = @without_last_month()
  @decisions.retain(decision => not decision.items.any(item => endless.is_past_an_end(item)))
}

fn Model.is_past_an_end(self, item: Item) -> Bool {
  item is :sale(number) and @sale(number) is none and @neighbors(number).size < 2
}

pub fn Model.review(edit self, id: Int) -> Text? {
  edit document = @documents.first_where(each => each.id == id) else return "not_found"
  if not document.awaits_review() { return "not_waiting" }

  document.is_reviewed = true
  document.is_reported = true
  none
}

pub fn Model.set_suppliers(edit self, take suppliers: List<Supplier>) -> Text? {
  changed = Model { ..self, suppliers }
  if @closed.any(month => changed.rows(month) != @rows(month)) { return "month_closed" }

  self = changed
  none
}

// Either may be left out.
pub fn Model.set_months(edit self, new_first: Int?, new_last: Int??) -> Text? {
  (first_month, last_month) = (new_first else @first_month, new_last else @last_month)
  if last_month is some(last) and last < first_month {
    return if new_first is none { "too_early" } else { "too_late" }
  }

  if last_month is some(last) and @closed.any(closed => closed > last) { return "month_closed" }
  if first_month != @first_month and not @closed.is_empty() { return "month_closed" }
  if first_month != @first_month and not @decisions.is_empty() { return "decided" }

  self = Model { ..self, first_month, last_month }
  none
}

pub fn Model.set_restarts(edit self, restarts: Restarts) -> Text? {
  if restarts == @restarts { return none }
  items = @decisions.flat_map(decision => decision.items)
  if items.any(item => item is :sale(number) and number.series is not :fv | :kor) {
    return "decided"
  }

  changed = Model { ..self, restarts }
  if changed.first_invalid(@documents.map(each => each.paper)) is not none { return "count_shared" }

  self = changed
  none
}
