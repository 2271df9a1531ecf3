// The actions that a run draws. driver.tests takes them.
import ./model { Kind, Number, Paper, Restarts, Seller }

// There are few of each, so that steps often meet. The client begins with month 1.
pub type Issued = Int where 0 <= it <= 3
pub type Kept = Int where 1 <= it <= 3
pub type Interval = Int where 1 <= it <= 3
pub type SaleNumber = Int where 0 <= it <= 6
pub type PurchaseNumber = Int where 1 <= it <= 2

pub type Prefix = fv | kor

// Its number names a month, which needn't be the one that it was issued in.
pub data DatedSale { position: SaleNumber, named: Issued, issued: Issued }

pub type Sent =
  | sale(Prefix, SaleNumber, Issued)
  | dated_sale(DatedSale)
  | bill(PurchaseNumber, issued: Issued, covers: [Issued; 2])
  | advance(Seller, PurchaseNumber, Issued)
  | final(Seller, PurchaseNumber, Issued)

// Chooses among whatever there is by then, so that few actions miss.
pub type Pick = Int where 0 <= it <= 11

// What's different in another version of a document.
pub type Change = gross | issued(Issued) | covers([Issued; 2]) | position(SaleNumber) | all(Sent)

pub fn Change.applied_to(self, before: Paper) -> Paper {
  match self {
    :gross => Paper { ..before, gross: if before.gross == 7 { 123 } else { 7 } }
    :issued(issued) => Paper { ..before, issued }
    :covers([one, other]) => Paper {
      ..before,
      covers_from: min(one, other),
      covers_to: max(one, other),
    }
    :position(position) => Paper { ..before, number: Number { ..before.number, position } }
    :all(sent) => sent.paper()
  }
}

pub type Action =
  | send(Sent)
  | send_batch([Sent; 3])
  | confirm_all(Kept)
  | excuse_all(Kept)
  | confirm(Kept, Pick)
  | reject(Kept, Pick)
  | excuse(Kept, Pick)
  | excuse_part(Kept, gap: Pick, ends: [Pick; 2])
  | excuse_for_good(Kept, Pick)
  | undo(Pick)
  | undo_all
  | withdraw(Pick)
  | review(Pick)
  | amend(Pick, Change)
  | resend_earlier(Pick, along_with: Change)
  | review_amendment(Pick)
  | send_changed(Pick, Change)
  | resend_conflict(Pick)
  | amend_as_sent(conflict: Pick)
  | renumber_as_sent(conflict: Pick, Seller, SaleNumber)
  | add_supplier(is_builder: Bool, first: Issued, every_months: Interval, is_required: Bool)
  | set_suppliers_last_month(Pick, Issued?)
  | set_clients_last_month(Issued?)
  | set_first_month(Issued, and_last: Issued??)
  | set_restarts(Restarts)
  | close(Kept)
  | settle_and_close(Kept)

pub fn Action.may_reopen_a_month(self) -> Bool {
  @amends()
    or @sets_months()
    or self is :send(_)
      | :send_batch(_)
      | :withdraw(_)
      | :set_restarts(_)
      | :resend_earlier(_, _)
      | :send_changed(_, _)
      | :resend_conflict(_)
}

pub fn Action.sets_months(self) -> Bool {
  self is :set_clients_last_month(_) | :set_first_month(_, _)
}

pub fn Action.amends(self) -> Bool {
  self is :amend(_, _) | :amend_as_sent(_) | :renumber_as_sent(_, _, _)
}

pub type Actions = List<Action> where it.size <= 14

pub fn fv(position: Int) -> Number { Number { series: :fv, position } }

pub fn Sent.paper(self) -> Paper {
  match self {
    :sale(:fv, position, issued) => paper(:client, fv(position), :invoice, issued)
    :sale(:kor, position, issued) =>
      paper(:client, Number { series: :kor, position }, :invoice, issued)
    :dated_sale(DatedSale { position, named, issued }) =>
      paper(:client, Number { series: :of_month(named), position }, :invoice, issued)
    :bill(position, issued, [one, other]) => Paper {
      ..paper(:power, Number { series: :kor, position }, :invoice, issued),
      covers_from: min(one, other),
      covers_to: max(one, other),
    }
    :advance(seller, position, issued) => paper(seller, fv(position), :advance, issued)

    // FV/4 settles FV/1, and FV/5 settles both advances.
    :final(seller, count, issued) =>
      paper(seller, fv(3 + count), :final(List.filled_by(count, at => fv(at + 1))), issued)
  }
}

fn paper(seller: Seller, number: Number, take kind: Kind, issued: Int) -> Paper {
  Paper { seller, number, kind, issued, covers_from: issued, covers_to: issued }
}
