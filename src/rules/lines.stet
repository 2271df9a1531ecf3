// The lines of a month's request list. Nothing in this folder reads the database or the clock.
import json { Json }
import sql { Row }
import ../patterns { Position }

// A run of a series' numbers, with both ends.
pub data Range is Json { first: Position, last: Position } where first <= last

pub fn Range.has(self, position: Int) -> Bool { @first <= position <= @last }

// What a line asks for.
pub type Need =
  | bill(supplier_id: Int, name: Text)
  | numbers(series: Text, range: Range)
  | final_invoice(advance_id: Int, label: Text)
  | conflict(conflict_id: Int, document_id: Int, label: Text)

// A bookkeeper's confirmation of a document, or excuse with a reason.
pub data Decision is Json, Row {
  id: Int,
  document_id: Int?,
  reason: Text?,
  decided_by: Int,
  decided_at: Moment,
}

pub type Resolution = open | matched(Decision) | excused(Decision)

pub data Line {
  need: Need,
  is_required: Bool = true,
  resolution: Resolution,
  proposals: List<Int> = [],  // the ids of documents that seem to be what's asked for
}

pub fn Line.blocks(self) -> Bool { @is_required and @resolution is :open }

pub type Status = missing | proposed | matched | excused

pub fn Line.status(self) -> Status {
  match @resolution {
    :open => if @proposals.is_empty() { :missing } else { :proposed }
    :matched(_) => :matched
    :excused(_) => :excused
  }
}

pub fn Line.decision(self) -> Decision? {
  match @resolution {
    :open => none
    :matched(decision) | :excused(decision) => decision
  }
}

// Whether its decision, if it has one, is among those.
pub spec fn Line.rests_on(self, decision_ids: [Int]) -> Bool {
  match @resolution {
    :open => true
    :matched(decision) | :excused(decision) => decision_ids.has(decision.id)
  }
}

// Lines aren't stored, so a line is known by what it asks for.
pub fn Need.id(self) -> Text {
  match self {
    :bill(supplier_id, _) => "supplier-{supplier_id}"
    :numbers(series, range) => "numbers-{range.first}-{range.last}-{series}"
    :final_invoice(advance_id, _) => "advance-{advance_id}"
    :conflict(conflict_id, _, _) => "conflict-{conflict_id}"
  }
}

pub fn Need.description(self) -> Text {
  match self {
    :bill(_, name) => "Bill from {name}"
    :numbers(series, range) => {
      first = patterns.number_at(series, range.first)
      if range.first == range.last { return "Sales invoice {first}" }
      "Sales invoices {first} to {patterns.number_at(series, range.last)}"
    }
    :final_invoice(_, label) => "Final invoice for advance {label}"
    :conflict(_, _, label) => "Conflicting version of {label}"
  }
}
