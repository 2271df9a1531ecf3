// Takes drawn actions on both the whole server and the plain model in model.tests, and compares
// their answers and their lists after each.
import json { Json }
import keys
import server/scenarios { Reply }
import ./lists { LineView }
import ./model { Item, Kind, Model, Number, Paper, Row, Seller, Series, Supplier, Verdict }
import ./office { Business, partner, with_server }

with scenarios
with keys.Keys, KeyChecks = office.secrets()

// There are few of each, so that steps often meet. Month 0 is before the client's first.
type Issued = Int where 0 <= it <= 3
type Kept = Int where 1 <= it <= 3
type SaleNumber = Int where 1 <= it <= 6
type PurchaseNumber = Int where 1 <= it <= 2

const month_names: [Str; 6] = ["2026-10", "2026-11", "2026-12", "2027-01", "2027-02", "2027-03"]

type Sent =
  | sale(Series, SaleNumber, Issued)
  | bill(PurchaseNumber, issued: Issued, covers: [Issued; 2])
  | advance(Seller, PurchaseNumber, Issued)
  | final(Seller, PurchaseNumber, Issued)

type Action =
  | send(Sent)
  | send_batch([Sent; 3])
  | confirm_all(Kept)
  | excuse_all(Kept)
  | close(Kept)

type Actions = List<Action> where it.size <= 14

fn fv(position: Int) -> Number { Number { series: :fv, position } }

fn Sent.paper(self) -> Paper {
  match self {
    :sale(series, position, issued) => paper(:client, Number { series, position }, :invoice, issued)
    :bill(position, issued, [one, other]) => Paper {
      ..paper(:power, Number { series: :kor, position }, :invoice, issued),
      covers_from: min(one, other),
      covers_to: max(one, other),
    }
    :advance(seller, position, issued) => paper(seller, fv(position), :advance, issued)

    // FV/4 settles FV/1, and FV/5 settles both advances.
    :final(seller, count, issued) =>
      paper(seller, fv(3 + count), :final(List.filled_by(count, at => fv(at + 1))), issued)
  }
}

fn paper(seller: Seller, number: Number, take kind: Kind, issued: Int) -> Paper {
  Paper { seller, number, kind, issued, covers_from: issued, covers_to: issued }
}

// ## Acting on both

data Pair { business: Business, model: Model = Model {} }

fn Pair.act(edit self, action: Action) {
  match action {
    :send(sent) => @submit([sent.paper()])
    :send_batch(batch) => @submit(batch.map(sent => sent.paper()))
    :confirm_all(month) => for row in @model.rows(month) {
      if row.proposals.first() is some(id) { @decide(month, row.item, :matched(id)) }
    }
    :excuse_all(month) => while @model.rows(month).first_where(row => row.blocks()) is some(row) {
      @decide(month, row.item, :excused)
    }
    :close(month) => expect refusal(@business.close(month_names[month])) == @model.close(month)
  }
}

fn refusal(reply: Reply) -> Text? {
  if reply.status() is 201 | 204 { none } else { reply.text_at("code") }
}

fn Pair.tax_id(self, seller: Seller) -> Text {
  match seller {
    :client => @business.tax_id
    :power => office.power_company
    :builder => "DE123"
  }
}

fn spelled(number: Number) -> Text { "{number.series}/{number.position}" }

data Result is Json { outcome: Text, document_id: Int }

fn Pair.submit(edit self, batch: [Paper]) {
  reply = @business.submit(batch.map(each => {
    plain = office.Paper {
      seller_tax_id: @tax_id(each.seller),
      number: spelled(each.number),
      issued_on: "{month_names[each.issued]}-15",
    }

    is_usual = each.covers_from == each.issued and each.covers_to == each.issued
    (first, last) = (month_names[each.covers_from], month_names[each.covers_to])
    dated = if is_usual { plain } else { plain.covering(first, last) }
    match each.kind {
      :invoice => dated
      :advance => dated.as_advance()
      :final(named) => dated.settling(named.map(spelled))
    }
  }))

  results = json.decode<List<Result>>(reply.json_at("results"))
  expect results.map(each => (each.outcome, each.document_id)) == @model.submit(batch)
}

// Decides the whole line that has the item.
fn Pair.decide(edit self, month: Int, item: Item, verdict: Verdict) {
  name = month_names[month]
  line = @line_with(month, item)
  reply = match verdict {
    :matched(id) => @business.confirm(name, line.id, id)
    :excused => @business.excuse(name, line.id)
  }

  expect refusal(reply) == @model.decide(month, items_of(line), verdict)
}

fn Pair.line_with(self, month: Int, item: Item) -> LineView {
  @business.list(month_names[month]).lines.first_where(line => items_of(line).has(item))
    else panic("the server's list lacks one of the model's items")
}

fn Pair.add_supplier(edit self, supplier: Supplier) {
  body = json.object()
    .put("name", supplier.seller.name)
    .put("tax_id", @tax_id(supplier.seller))
    .put("first_month", month_names[supplier.first])
    .put("every_months", supplier.every_months)
    .put("is_required", supplier.is_required)
  reply = @business.bookkeeper.post("{@business.path}/suppliers", body.finish())
  expect refusal(reply) is none
  @model.suppliers.push(supplier)
}

// ## Comparing them

fn items_of(line: LineView) -> List<Item> {
  if line.numbers is some(run) {
    series: Series = if line.id.contains("KOR") { :kor } else { :fv }
    return List.filled_by(run.last - run.first + 1, at => {
      Item.sale(Number { series, position: run.first + at })
    })
  }

  (kind, digits) = line.id.cut('-')
  id = digits?.to_int() else panic("a line's id ends with a number")
  if kind == "supplier" { [:bill(id)] } else { [:advance(id)] }
}

fn rows_of(lines: [LineView]) -> List<Row> {
  lines.flat_map(line => items_of(line).map(item => Row {
    item,
    is_required: line.is_required,
    status: model.Status.from_name(line.status.name) else panic("the model has each status"),
    proposals: line.proposals,
    decision_id: line.decision?.id,
  }))
}

data Filed is Json { id: Int, late_for: List<Text> }
data Late is Json { document: Filed }

fn as_filed(document: model.Document) -> Filed {
  Filed { id: document.id, late_for: document.late_for.map(month => "{month_names[month]}") }
}

fn Pair.compare_lists(self) {
  for month in 1..=3 {
    list = @business.list(month_names[month])
    expect rows_of(list.lines) == @model.rows(month)
    expect list.state.name == @model.state(month)
  }
}

fn Pair.compare_documents(self) {
  filed = json.decode<List<Filed>>(@business.read("/documents").json_at("items"))
  expect filed == @model.documents.map(as_filed)

  late = json.decode<List<Late>>(partner().get("/late-documents").json_at("items"))
  expect late.map(each => each.document) == filed.filter(each => not each.late_for.is_empty())
}

// The power company has a second meter, whose bill is optional and comes every other month.
const usual_suppliers = [
  Supplier { seller: :power, first: 1, every_months: 1, is_required: true },
  Supplier { seller: :power, first: 1, every_months: 2, is_required: false },
]

fn compare(actions: [Action]) {
  with_server(() => {
    var pair = Pair { business: office.add_seller("Bakery") }
    _ = pair.business.add_numbering(`KOR/{n}`)
    for supplier in usual_suppliers { pair.add_supplier(supplier) }

    for action in actions {
      pair.act(action)
      pair.compare_lists()
    }

    pair.compare_documents()
  })
}

test "the server agrees with a plain model" (actions: Actions) {
  set_time_limit(5m)
  compare(actions)
}

test "the server agrees with a plain model after a month has closed" (actions: Actions) {
  set_time_limit(5m)
  start: List<Action> = [
    :send(:sale(:fv, 2, 1)),
    :send(:sale(:fv, 5, 3)),
    :excuse_all(2),
    :close(2),
  ]
  compare(start + actions)
}
