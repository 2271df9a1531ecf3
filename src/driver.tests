// Takes each action on both the whole server and the plain model, and expects the same answer.
import json { Json }
import server/scenarios { Reply }
import server/test_db
import ./actions { Action, Issued, Pick, fv }
import ./lists { LineView }
import ./model { Item, Model, Number, Paper, Restarts, Seller, Series, Supplier, Verdict }
import ./office { Business, partner }

pub const month_names: [Str; 6] = ["2026-10", "2026-11", "2026-12", "2027-01", "2027-02", "2027-03"]

const dated_numbering_id = 3

pub data Pair { business: Business, model: Model }

// The power company has a second meter, whose bill is optional and comes every other month.
const usual_suppliers = [
  Supplier { seller: :power, first: 1, every_months: 1, is_required: true },
  Supplier { seller: :power, first: 1, every_months: 2, is_required: false },
]

// Adds the client to the server, which has to be running, and to a new model.
pub fn set_up(restarts: Restarts) -> Pair {
  var pair = Pair { business: office.add_seller("Bakery"), model: Model { restarts } }
  _ = pair.business.add_numbering(`KOR/{n}`)
  expect pair.business.add_numbering(`MS/{YYYY}-{MM}/{n}`, word_for(restarts)) == dated_numbering_id
  for supplier in usual_suppliers { pair.add_supplier(supplier) }
  pair
}

fn picked<T: Copy>(choices: [T], pick: Pick) -> T? {
  if choices.is_empty() { none } else { choices[pick % choices.size] }
}

// Counts back from the latest id, so it may choose something that's been undone or withdrawn.
fn picked_id(latest: Int, pick: Pick) -> Int { latest - pick % max(latest, 1) }

pub fn Pair.act(edit self, action: Action) {
  match action {
    :send(sent) => @submit([sent.paper()])
    :send_batch(batch) => @submit(batch.map(sent => sent.paper()))
    :confirm_all(month) => for row in @model.rows(month) {
      if row.proposals.first() is some(id) { @decide(month, row.item, :matched(id)) }
    }
    :excuse_all(month) => while @model.rows(month).first_where(row => row.blocks()) is some(row) {
      @decide(month, row.item, :excused)
    }
    :confirm(month, pick) => if picked(@proposals(month), pick) is some((item, id)) {
      @decide(month, item, :matched(id))
    }
    :reject(month, pick) => if picked(@proposals(month), pick) is some((item, id)) {
      @decide(month, item, :rejected(id))
      if item is not :sale(_) { @decide(month, item, :matched(id)) }  // which both have to refuse
    }
    :excuse(month, pick) => if picked(@model.rows(month), pick) is some(row) {
      @decide(month, row.item, :excused)
    }
    :excuse_part(month, pick, ends) => {
      open = @model.rows(month).filter(row => row.item is :sale(_) and row.is_open())
      if picked(open, pick) is some(row) { @excuse_part(month, row.item, ends) }
    }
    :excuse_for_good(month, pick) => {
      advances = @model.rows(month).filter(row => row.item is :advance(_))
      if picked(advances, pick) is some(row) { @decide(month, row.item, :excused_for_good) }
    }
    :undo(pick) => @undo(picked_id(@model.last_decision_id, pick))
    :undo_all => for decision in copy @model.decisions { @undo(decision.id) }
    :withdraw(pick) => {
      id = picked_id(@model.last_document_id, pick)
      expect refusal(@business.withdraw(id)) == @model.withdraw(id)
    }
    :review(pick) => {
      id = picked_id(@model.last_document_id, pick)
      reply = partner().post("{@business.path}/documents/{id}/review", `{"note":"Corrected"}`)
      expect refusal(reply) == @model.review(id)
    }
    :amend(pick, change) => if picked(@model.documents, pick) is some(document) {
      @amend(document.id, change.applied_to(document.paper))
    }
    :resend_earlier(pick, change) => if picked(@model.amendments, pick) is some(amendment) {
      @submit([amendment.before, change.applied_to(amendment.before), amendment.before])
    }
    :review_amendment(pick) => {
      id = picked_id(@model.amendments.size, pick)
      reply = partner().post("{@business.path}/amendments/{id}/review", `{"note":"Corrected"}`)
      expect refusal(reply) == @model.review_amendment(id)
    }
    :send_changed(pick, change) => if picked(@model.documents, pick) is some(document) {
      @submit([change.applied_to(document.paper)])
    }
    :resend_conflict(pick) => if picked(@model.conflicts, pick) is some(conflict) {
      @submit([conflict.sent])
    }
    :amend_as_sent(pick) => if picked(@model.conflicts, pick) is some(conflict) {
      holder = @model.on_file(conflict.sent.seller, conflict.sent.number)
      @amend(holder?.id else @model.last_document_id, conflict.sent)
    }
    :renumber_as_sent(pick, seller, position) => if picked(@model.conflicts, pick)
        is some(conflict) {
      @amend(conflict.document_id, Paper { ..conflict.sent, seller, number: fv(position) })
    }
    :add_supplier(is_builder, first, every_months, is_required) => {
      seller: Seller = if is_builder { :builder } else { :power }
      @add_supplier(Supplier { seller, first, every_months, is_required })
    }
    :set_suppliers_last_month(pick, last) =>
      @set_suppliers_last_month(picked_id(@model.suppliers.size, pick), last)
    :set_clients_last_month(last) => @set_months(none, some(last))
    :set_first_month(first, last) => @set_months(first, last)
    :set_restarts(restarts) => {
      reply = @business.set_restarts(dated_numbering_id, word_for(restarts))
      expect refusal(reply) == @model.set_restarts(restarts)
    }
    :close(month) => expect refusal(@business.close(month_names[month])) == @model.close(month)
    :settle_and_close(month) => {
      for step in [Action.confirm_all(month), :excuse_all(month), :close(month)] { @act(step) }
    }
  }
}

fn Pair.proposals(self, month: Int) -> List<(Item, Int)> {
  @model.rows(month).flat_map(row => row.proposals.map(id => (row.item, id)))
}

fn refusal(reply: Reply) -> Text? {
  match reply.status() {
    201 | 204 => none
    400 if reply.text_at("field") == "document" => "unchanged"
    400 if reply.text_at("field") == "last_month" => "too_early"
    400 if reply.text_at("field") == "first_month" => "too_late"
    404 => "not_found"
    409 => reply.text_at("code")
    else => reply.body
  }
}

fn Pair.tax_id(self, seller: Seller) -> Text {
  match seller {
    :client => @business.tax_id
    :power => office.power_company
    :builder => "DE123"
  }
}

pub fn spelled(number: Number) -> Text {
  if number.series is :of_month(month) { return "MS/{month_names[month]}/{number.position}" }
  "{number.series}/{number.position}"
}

fn word_for(restarts: Restarts) -> Text {
  if restarts == :endless { "never" } else { restarts.name }
}

data Result is Json { outcome: Text, document_id: Int, conflict_id: Int? }

fn Pair.written(self, paper: Paper) -> office.Paper {
  plain = office.Paper {
    seller_tax_id: @tax_id(paper.seller),
    number: spelled(paper.number),
    issued_on: "{month_names[paper.issued]}-15",
    gross: paper.gross,
  }

  is_usual = paper.covers_from == paper.issued and paper.covers_to == paper.issued
  (first, last) = (month_names[paper.covers_from], month_names[paper.covers_to])
  dated = if is_usual { plain } else { plain.covering(first, last) }
  match paper.kind {
    :invoice => dated
    :advance => dated.as_advance()
    :final(named) => dated.settling(named.map(spelled))
  }
}

fn Pair.amend(edit self, id: Int, after: Paper) {
  expect refusal(@business.amend(id, @written(after))) == @model.amend(id, after)
}

fn Pair.submit(edit self, batch: [Paper]) {
  reply = @business.submit(batch.map(paper => @written(paper)))
  if @model.first_invalid(batch) is some(at) {
    expect reply.status() == 400 and reply.text_at("field") == "documents[{at}].number"
    return
  }

  results = json.decode<List<Result>>(reply.json_at("results"))
  expect results.map(each => (each.outcome, each.document_id, each.conflict_id))
    == @model.submit(batch)
}

// Decides the whole line that has the item.
fn Pair.decide(edit self, month: Int, item: Item, verdict: Verdict) {
  name = month_names[month]
  line = @line_with(month, item)
  reply = match verdict {
    :matched(id) => @business.confirm(name, line.id, id)
    :rejected(id) => @business.reject(name, line.id, id)
    :excused => @business.excuse(name, line.id)
    :excused_for_good => @business.excuse_for_good(name, line.id)
  }

  expect refusal(reply) == @model.decide(month, items_of(line), verdict)
}

fn Pair.excuse_part(edit self, month: Int, item: Item, ends: [Pick; 2]) {
  line = @line_with(month, item)
  (items, start) = (items_of(line), line.numbers?.first else panic("it's a gap"))
  (one, other) = (ends[0] % items.size, ends[1] % items.size)
  (first, last) = (min(one, other), max(one, other))
  reply = @business.excuse_part(month_names[month], line.id, start + first, start + last)
  expect refusal(reply) == @model.decide(month, items[first..last + 1], :excused)
}

fn Pair.undo(edit self, id: Int) { expect refusal(@business.undo(id)) == @model.undo(id) }

fn Pair.line_with(self, month: Int, item: Item) -> LineView {
  @business.list(month_names[month]).lines.first_where(line => items_of(line).has(item))
    else panic("the server's list lacks one of the model's items")
}

fn Pair.add_supplier(edit self, supplier: Supplier) {
  body = json.object()
    .put("name", supplier.seller.name)
    .put("tax_id", @tax_id(supplier.seller))
    .put("first_month", month_names[supplier.first])
    .put("every_months", supplier.every_months)
    .put("is_required", supplier.is_required)
  reply = @business.bookkeeper.post("{@business.path}/suppliers", body.finish())
  expect refusal(reply) == @model.set_suppliers(@model.suppliers + [supplier])
}

fn Pair.set_suppliers_last_month(edit self, id: Int, last: Issued?) {
  var suppliers = @model.suppliers
  suppliers[id - 1].last = last
  reply = @business.bookkeeper.patch("{@business.path}/suppliers/{id}", ending(last))
  expect refusal(reply) == @model.set_suppliers(suppliers)
}

fn ending(last: Issued?) -> Text {
  month = if last is some(at) { json.quote(month_names[at]) } else { "null" }
  `{"last_month":` + month + "}"
}

data Months is Json { first_month: Text?, last_month: Text?? }

fn month_name(month: Int?) -> Text? { month_names[try month] }

// No document or decision changes. That part doesn't ask the model.
fn Pair.set_months(edit self, first: Int?, last: Int??) {
  before = stored_paperwork()
  body = json.encode(Months { first_month: month_name(first), last_month: last.map(month_name) })
  expect refusal(partner().patch(@business.path, body)) == @model.set_months(first, last)
  expect stored_paperwork() == before
}

fn stored_paperwork() -> List<List<Text?>> {
  test_db.rows("select * from document order by id")
    + test_db.rows("select * from decision order by id")
}

// ## Reading the server's lines

fn series_named(name: Str) -> Series {
  match name {
    `FV/{n}` => :fv
    `KOR/{n}` => :kor
    `MS/{YYYY}-{MM}/{n}` => :of_all_time
    `MS/2026-{MM}/{n}` => :of_year(2026)
    `MS/2027-{MM}/{n}` => :of_year(2027)
    else => :of_month(
      month_names.find_where(month => name == "MS/{month}/" + `{n}`) else panic("no such series")
    )
  }
}

pub fn items_of(line: LineView) -> List<Item> {
  if line.numbers is some(run) {
    series = series_named(line.id.trim_prefix("numbers-{run.first}-{run.last}-"))
    return List.filled_by(run.last - run.first + 1, at => {
      Item.sale(Number { series, position: run.first + at })
    })
  }

  (kind, digits) = line.id.cut('-')
  id = digits?.to_int() else panic("a line's id ends with a number")
  match kind {
    "supplier" => [:bill(id)]
    "conflict" => [:conflict(id)]
    else => [:advance(id)]
  }
}
