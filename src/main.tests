// The whole server against a plain model, which is written from SPEC.md and NOTES.md. It looks at
// one number at a time, and shares no code with the server.
import keys
import server/scenarios
import ./lists { LineView }
import ./office { Business, bill, partner, with_server }

with scenarios
with keys.Keys, KeyChecks = office.secrets()

// There are few of each, so that steps often meet. Month 0 is before the client's first.
type Issued = Int where 0 <= it <= 3
type Kept = Int where 1 <= it <= 3
type SaleNumber = Int where 1 <= it <= 6
type PurchaseNumber = Int where 1 <= it <= 2

const month_names: [Str; 4] = ["2026-10", "2026-11", "2026-12", "2027-01"]

type Action =
  | sell(SaleNumber, Issued)
  | send_bill(PurchaseNumber, Issued, Issued)
  | send_advance(PurchaseNumber, Issued)
  | send_final(PurchaseNumber, Issued)
  | confirm_all(Kept)
  | excuse_all(Kept)
  | close(Kept)

type Actions = List<Action> where it.size <= 14

type Item = power | sale(Int) | advance(Int)
data Months { first: Int, last: Int }

data Model {
  sales: Map<Int, Int> = Map(),  // each number's month
  fillers: Set<Int> = Set(),
  bills: Map<Int, Months> = Map(),
  advances: Map<Int, Int> = Map(),
  finals: Set<Int> = Set(),
  settled: Set<(Item, Int)> = Set(),  // with each month in which it's matched or excused
  closed: Set<Int> = Set(),
  documents: Int = 0,
  late: Int = 0,
}

fn Model.file(edit self, first: Int, last: Int) {
  @documents += 1
  if @closed.any(month => first <= month <= last) { @late += 1 }
}

fn Model.is_inside(self, number: Int) -> Bool {
  @sales.any((each, _) => each < number) and @sales.any((each, _) => each > number)
}

fn Model.asks_for_sale(self, number: Int, month: Int) -> Bool {
  if not @fillers.has(number) and (@sales.has(number) or not @is_inside(number)) { return false }
  below = @sales.keys().filter(each => each < number).max() else panic("it's inside")
  above = @sales.keys().filter(each => each > number).min() else panic("it's inside")
  near = [below, number, above].filter_map(each => @sales.get(each).map(issued => max(issued, 1)))
  near.any(each => each <= month) and near.any(each => each >= month)
}

// Returns what blocks the month, and whether a document has come for each.
fn Model.open(self, month: Int) -> List<(Item, Bool)> {
  var asked: List<(Item, Bool)> = [
    (:power, @bills.any((_, each) => each.first <= month <= each.last)),
  ]
  for number in 1..=6 {
    if @asks_for_sale(number, month) { asked.push((:sale(number), @sales.has(number))) }
  }

  for number, issued in @advances {
    if issued <= month { asked.push((:advance(number), @finals.has(number))) }
  }

  asked.filter(((item, _)) => not @settled.has((item, month)))
}

fn Model.settle(edit self, item: Item, first: Int, last: Int) {
  for month in first..=last { @settled.add((item, month)) }
}

fn Model.apply(edit self, action: Action) {
  match action {
    :sell(number, issued) => if not @sales.has(number) {
      if @is_inside(number) { @fillers.add(number) }
      @sales[number] = issued
      @file(issued, issued)
    }
    :send_bill(number, one, other) => if not @bills.has(number) {
      @bills[number] = Months { first: min(one, other), last: max(one, other) }
      @file(min(one, other), max(one, other))
    }
    :send_advance(number, issued) => if not @advances.has(number) {
      @advances[number] = issued
      @file(issued, issued)
    }
    :send_final(number, issued) => if not @finals.has(number) {
      @finals.add(number)
      @file(issued, issued)
    }
    :confirm_all(month) => for (item, has_come) in @open(month) {
      if not has_come { continue }
      covers = @bills.values().first_where(each => each.first <= month <= each.last)
      if item == :power and covers is some(both) {
        @settle(item, both.first, both.last)
      } else {
        @settle(item, 1, 3)
      }
    }
    :excuse_all(month) => for (item, _) in @open(month) {
      if item is :sale(_) { @settle(item, 1, 3) } else { @settle(item, month, month) }
    }
    :close(month) => if @open(month).is_empty() { @closed.add(month) }
  }
}

fn day_in(month: Issued) -> Text { "{month_names[month]}-15" }

fn from_builder(number: Str, issued: Issued) -> office.Paper {
  office.Paper { ..bill(number, day_in(issued)), seller_tax_id: "DE123" }
}

fn open_lines(business: Business, month: Kept) -> List<LineView> {
  business.list(month_names[month]).lines.filter(line => line.status is :missing | :proposed)
}

fn send(business: Business, action: Action) {
  match action {
    :sell(number, issued) => business.sell([(number, day_in(issued))])
    :send_bill(number, one, other) => {
      (first, last) = (month_names[min(one, other)], month_names[max(one, other)])
      _ = business.submit([bill("{number}", day_in(one)).covering(first, last)])
    }
    :send_advance(number, issued) => {
      _ = business.submit([from_builder("Z/{number}", issued).as_advance()])
    }
    :send_final(number, issued) => {
      _ = business.submit([from_builder("K/{number}", issued).settling(["Z/{number}"])])
    }
    :confirm_all(month) => for line in open_lines(business, month) {
      document_id = line.proposals.first() else continue
      expect business.confirm(month_names[month], line.id, document_id).status() == 204
    }
    :excuse_all(month) => for line in open_lines(business, month) {
      expect business.excuse(month_names[month], line.id).status() == 201
    }
    :close(month) => _ = business.close(month_names[month])
  }
}

fn items_of(line: LineView) -> List<Item> {
  if line.numbers is some(run) {
    return List.filled_by(run.last - run.first + 1, at => Item.sale(run.first + at))
  }

  for number in 1..=2 {
    if line.description.contains("Z/{number}") { return [:advance(number)] }
  }

  [:power]
}

fn compare(actions: [Action]) {
  with_server(() => {
    bakery = office.add_seller("Bakery")
    _ = bakery.add_supplier("Power")
    var model = Model {}
    for action in actions {
      send(bakery, action)
      model.apply(action)

      for month in 1..=3 {
        listed = open_lines(bakery, month)
          .flat_map(line => items_of(line).map(item => (item, line.status == :proposed)))
        expect listed == model.open(month)
      }
    }

    for month in 1..=3 {
      unclosed = if model.open(month).is_empty() { "ready" } else { "blocked" }
      expect "{bakery.list(month_names[month]).state}"
        == if model.closed.has(month) { "closed" } else { unclosed }
    }

    expect bakery.read("/documents").int_at("items.size") == model.documents
    expect partner().get("/late-documents").int_at("items.size") == model.late
  })
}

test "the server agrees with a plain model" (actions: Actions) {
  set_time_limit(5m)
  compare(actions)
}

test "the server agrees with a plain model after a month has closed" (actions: Actions) {
  set_time_limit(5m)
  start: List<Action> = [:sell(2, 1), :sell(5, 3), :excuse_all(2), :close(2)]
  compare(start + actions)
}
