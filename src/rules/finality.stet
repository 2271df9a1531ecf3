// The proof that a closing keeps enough decisions: whichever others are undone or made afterward,
// nothing becomes owed in its month.
part of books

pub proof fn undoing_never_reopens(
  closed: Books,
  later: Books,
  month: YearMonth,
  current: YearMonth,
) {
  require closed.sheet(month, current).state == :ready
  require keeps_decisions(closed, later, closed.relied_on(month))

  // The closing worked out each of these lists, so none is too large for memory.
  require every series in closed.series { series.lines(month, closed.term) returns _ }

  claim every supplier in later.suppliers { not supplier.owes(month) }
  claim every series in later.series {
    every number: Int { not series.owes(number, month, closed.term) }
  }

  claim every advance in later.advances { not advance.is_outstanding(month) }
  claim every conflict in later.conflicts { not conflict.is_unsettled(month) }

  kept = closed.relied_on(month)

  // Each line rests on a decision that's kept. The suppliers' step shows how, in the simplest case.
  prove every at, supplier in later.suppliers { not supplier.owes(month) } by {
    supplier_stays_settled(closed.suppliers[at], supplier, month, kept)
  }

  prove every at, series in later.series {
    every number: Int { not series.owes(number, month, closed.term) }
  } by {
    series_stays_settled(closed.series[at], series, month, closed.term, kept)
  }

  prove every at, advance in later.advances { not advance.is_outstanding(month) } by {
    advance_stays_settled(closed.advances[at], advance, month, kept)
  }
}

// Whether `later` has the same suppliers, invoices, advances and conflicts, and each decision
// that's in `kept`.
spec fn keeps_decisions(closed: Books, later: Books, kept: [Int]) -> Bool {
  later.suppliers.size == closed.suppliers.size
    and later.series.size == closed.series.size
    and later.advances.size == closed.advances.size
    and later.conflicts.size == closed.conflicts.size
    and (every at, supplier in closed.suppliers {
      supplier_keeps(supplier, later.suppliers[at], kept)
    })
    and (every at, series in closed.series { series_keeps(series, later.series[at], kept) })
    and (every at, advance in closed.advances { advance_keeps(advance, later.advances[at], kept) })
    and (every at, conflict in closed.conflicts {
      conflict_keeps(conflict, later.conflicts[at], kept)
    })
}

spec fn is_kept(decision: Decision?, kept: [Int]) -> Bool {
  decision is some(made) and kept.has(made.id)
}

spec fn supplier_keeps(closed: Supplier, later: Supplier, kept: [Int]) -> Bool {
  later.schedule == closed.schedule
    and later.is_required == closed.is_required
    and (every bill in closed.bills {
      not is_kept(bill.confirmation, kept) or later.bills.has(bill)
    })
    and (every excuse in closed.excuses {
      not kept.has(excuse.decision.id) or later.excuses.has(excuse)
    })
}

spec fn series_keeps(closed: Series, later: Series, kept: [Int]) -> Bool {
  later.invoices.size == closed.invoices.size
    and (every at, invoice in closed.invoices {
      now = later.invoices[at]
      now.position == invoice.position
        and now.month == invoice.month
        and now.fills_gap == invoice.fills_gap
        and (not is_kept(invoice.confirmation, kept) or now.confirmation == invoice.confirmation)
    })
    and (every excuse in closed.excuses {
      not kept.has(excuse.decision.id) or later.excuses.has(excuse)
    })
}

spec fn advance_keeps(closed: Advance, later: Advance, kept: [Int]) -> Bool {
  later.month == closed.month
    and (not is_kept(closed.settlement?.decision, kept) or later.settlement == closed.settlement)
    and (every excuse in closed.excuses {
      not kept.has(excuse.decision.id) or later.excuses.has(excuse)
    })
}

spec fn conflict_keeps(closed: Conflict, later: Conflict, kept: [Int]) -> Bool {
  later.sent == closed.sent
    and later.filed == closed.filed
    and (not is_kept(closed.excuse, kept) or later.excuse == closed.excuse)
}

proof fn supplier_stays_settled(closed: Supplier, later: Supplier, month: YearMonth, kept: [Int]) {
  require not closed.owes(month) and supplier_keeps(closed, later, kept)
  require if closed.line(month) is some(line) { line.rests_on(kept) }
  claim not later.owes(month)
}

proof fn series_stays_settled(
  closed: Series,
  later: Series,
  month: YearMonth,
  term: Term,
  kept: [Int],
) {
  require every number: Int { not closed.owes(number, month, term) }
  require series_keeps(closed, later, kept)
  require every line in closed.lines(month, term) { line.rests_on(kept) }
  claim every number: Int { not later.owes(number, month, term) }
}

proof fn advance_stays_settled(closed: Advance, later: Advance, month: YearMonth, kept: [Int]) {
  require not closed.is_outstanding(month) and advance_keeps(closed, later, kept)
  require if closed.line(month) is some(line) { line.rests_on(kept) }
  require if closed.kept_off_list_by(month) is some(decision) { kept.has(decision.id) }
  claim not later.is_outstanding(month)
}
