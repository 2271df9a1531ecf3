// Drawn runs that compare the whole server with the plain model in model.tests. Each begins with a
// file, and draws from actions.tests, in a way that suits one part of the rules.
import keys
import server/scenarios
import ./actions {
  Action, Actions, Change, DatedSale, Issued, Kept, Pick, Prefix, SaleNumber, Sent,
}
import ./comparisons { compare }
import ./model { Restarts, Seller }
import ./office

with scenarios
with keys.Keys, KeyChecks = office.secrets()

test "the server agrees with a plain model" (actions: Actions) {
  set_time_limit(5m)
  compare(actions)
}

test "the server agrees with a plain model after a month has closed" (actions: Actions) {
  set_time_limit(5m)
  start: List<Action> = [
    :send(:sale(:fv, 2, 1)),
    :send(:sale(:fv, 5, 3)),
    :excuse_all(2),
    :close(2),
  ]
  compare(start + actions)
}

// A drawn list is often short, so these runs have a fixed length, and start with each kind of line.
test "the server agrees with a plain model on a busy file" (actions: [Action; 20]) {
  set_time_limit(5m)
  start: List<Action> = [
    :send_batch([:advance(:builder, 1, 1), :advance(:builder, 2, 0), :final(:builder, 1, 1)]),
    :send_batch([:sale(:fv, 1, 1), :sale(:fv, 6, 3), :bill(1, 2, [1, 2])]),
    :send_batch([:sale(:kor, 2, 2), :sale(:kor, 5, 2), :sale(:fv, 3, 2)]),
    :send(:final(:builder, 2, 2)),
  ]
  compare(start + actions + [Action.undo_all])
}

test "the server agrees with a plain model on dated numbers" (steps: [(DatedSale, Action); 8]) {
  set_time_limit(5m)
  actions = steps.flat_map(((sale, action)) => [Action.send(:dated_sale(sale)), action])
  compare(actions, each(Restarts.all))
}

data PlainSale { prefix: Prefix, position: SaleNumber, issued: Issued }

fn PlainSale.sent(self) -> Sent { :sale(@prefix, @position, @issued) }

test "the server agrees with a plain model when invoices turn up among excused numbers" (
  part: [Pick; 2],
  batch: [PlainSale; 3],
  actions: [Action; 4],
) {
  set_time_limit(5m)
  start: List<Action> = [
    :send_batch([:sale(:fv, 0, 1), :sale(:fv, 6, 2), :sale(:kor, 0, 1)]),
    :send(:sale(:kor, 6, 1)),
    :excuse_part(1, 0, part),
    :settle_and_close(1),
    :send_batch([batch[0].sent(), batch[1].sent(), batch[2].sent()]),
  ]
  compare(start + actions)
}

data Correction { document: Pick, change: Change, resent: Pick, along_with: Change, then: Action }

test "the server agrees with a plain model when documents are amended" (steps: [Correction; 6]) {
  set_time_limit(5m)
  start: List<Action> = [
    :send_batch([:sale(:fv, 0, 1), :sale(:fv, 3, 2), :sale(:fv, 6, 2)]),
    :send_batch([:bill(1, 1, [1, 1]), :advance(:builder, 1, 2), :final(:builder, 1, 3)]),
    :send(:dated_sale(DatedSale { position: 3, named: 3, issued: 3 })),
    :settle_and_close(1),
    :excuse_all(2),
    :excuse_all(3),
  ]
  actions = steps.flat_map(step => [
    Action.amend(step.document, step.change),
    :resend_earlier(step.resent, step.along_with),
    step.then,
  ])
  compare(start + actions, each(Restarts.monthly, Restarts.yearly))
}

data NewMonths { covers: [Issued; 2], then: Action }

test "the server agrees with a plain model when a confirmed bill's months change" (
  confirmed_in: Kept,
  closed: Kept?,
  steps: [NewMonths; 5],
) {
  set_time_limit(5m)
  var actions: List<Action> = [:send(:bill(1, 1, [0, 3])), :confirm_all(confirmed_in)]
  if closed is some(month) { actions.push(:close(month)) }
  compare(actions + steps.flat_map(step => [Action.amend(0, :covers(step.covers)), step.then]))
}

data Dispute { document: Pick, change: Change, then: Action, conflict: Pick, is_amended: Bool }

test "the server agrees with a plain model when versions conflict" (steps: [Dispute; 6]) {
  set_time_limit(5m)
  start: List<Action> = [
    :send_batch([:sale(:fv, 1, 1), :bill(1, 2, [1, 1]), :advance(:builder, 1, 3)]),
    :settle_and_close(1),
    :send_changed(2, :issued(2)),
    :withdraw(0),
  ]
  actions = steps.flat_map(step => [
    Action.send_changed(step.document, step.change),
    step.then,
    if step.is_amended { :amend_as_sent(step.conflict) } else { :resend_conflict(step.conflict) },
  ])
  compare(start + actions)
}

data Slip { document: Pick, change: Change, seller: Seller, position: SaleNumber, then: Action }

test "the server agrees with a plain model when a conflict's document gets another number" (
  steps: [Slip; 4],
) {
  set_time_limit(5m)
  start: List<Action> = [
    :send_batch([:sale(:fv, 5, 1), :bill(1, 2, [1, 1]), :advance(:builder, 2, 3)]),
  ]
  actions = steps.flat_map(step => [
    Action.send_changed(step.document, step.change),
    :renumber_as_sent(step.document, step.seller, step.position),
    step.then,
    :resend_conflict(step.document),
  ])
  compare(start + actions)
}

data Departure { last: Issued?, sale: DatedSale, then: [Action; 2] }

test "the server agrees with a plain model when the client's last month moves" (
  closed: Kept?,
  steps: [Departure; 5],
) {
  set_time_limit(5m)
  var start: List<Action> = [
    :send_batch([:sale(:fv, 0, 1), :sale(:fv, 2, 2), :sale(:fv, 6, 3)]),
    :send_batch([:sale(:kor, 1, 3), :sale(:kor, 5, 3), :bill(1, 3, [2, 3])]),
    :send_batch([:sale(:kor, 3, 3), :advance(:builder, 1, 1), :final(:builder, 1, 3)]),
  ]
  if closed is some(month) { start.push(:settle_and_close(month)) }
  actions = steps.flat_map(step => [
    Action.set_clients_last_month(step.last),
    :send(:dated_sale(step.sale)),
    step.then[0],
    step.then[1],
  ])
  compare(start + actions + [Action.undo_all], each(Restarts.monthly, Restarts.yearly))
}

data NewStart { first: Issued, last: Issued??, sale: DatedSale, then: Action, is_undone: Bool }

test "the server agrees with a plain model when the client's first month moves" (
  steps: [NewStart; 5],
) {
  set_time_limit(5m)
  var actions: List<Action> = [
    :send_batch([:sale(:fv, 0, 0), :sale(:fv, 3, 1), :sale(:fv, 6, 2)]),
    :send_batch([:sale(:fv, 1, 0), :bill(1, 0, [0, 1]), :advance(:builder, 1, 0)]),
  ]
  for step in steps {
    actions += [:set_first_month(step.first, step.last), :send(:dated_sale(step.sale)), step.then]
    if step.is_undone { actions.push(:undo_all) }
  }

  compare(actions, each(Restarts.monthly, Restarts.yearly))
}
