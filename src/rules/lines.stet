// The lines of a month's request list. Nothing in this folder reads the database or the clock.

// What a line asks for.
pub type Need = bill(supplier_id: Int, name: Text)

pub data Line {
  need: Need,
  is_required: Bool = true,
  proposals: List<Int> = [],  // the ids of documents that seem to be what's asked for
}

pub type Status = missing | proposed

pub fn Line.status(self) -> Status {
  if @proposals.is_empty() { :missing } else { :proposed }
}

// Lines aren't stored, so a line is known by what it asks for.
pub fn Need.id(self) -> Text {
  match self {
    :bill(supplier_id, _) => "supplier-{supplier_id}"
  }
}

pub fn Need.description(self) -> Text {
  match self {
    :bill(_, name) => "Bill from {name}"
  }
}
