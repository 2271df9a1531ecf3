// All that's known of one client, from which each month's request list is worked out.
import time { YearMonth }
import ../months { Term }
import ./advances { Advance }
import ./bills { Supplier }
import ./conflicts { Conflict }
import ./gaps { Series }
import ./lines { Decision, Line }

part finality

pub data Books {
  term: Term,
  closed_months: List<YearMonth>,
  suppliers: List<Supplier>,
  series: List<Series>,
  advances: List<Advance>,
  conflicts: List<Conflict>,
}

pub fn Books.lines(self, month: YearMonth) -> List<Line> {
  // No line is left off the list.
  claim every supplier in @suppliers {
    if supplier.line(month) is some(line) { result.has(line) }
  }

  claim every series in @series {
    every line in series.lines(month, @term) { result.has(line) }
  }

  claim every advance in @advances {
    if advance.line(month) is some(line) { result.has(line) }
  }

  claim every conflict in @conflicts {
    if conflict.line(month) is some(line) { result.has(line) }
  }

  // And it has no others.
  claim every line in result {
    (any supplier in @suppliers { supplier.line(month) == line })
      or (any series in @series { series.lines(month, @term).has(line) })
      or (any advance in @advances { advance.line(month) == line })
      or (any conflict in @conflicts { conflict.line(month) == line })
  }

  @suppliers.filter_map(supplier => supplier.line(month))
    + @series.flat_map(series => series.lines(month, @term))
    + @advances.filter_map(advance => advance.line(month))
    + @conflicts.filter_map(conflict => conflict.line(month))
}

// Returns the ids of the decisions that a month would close on. Not all are on its list, since an
// advance that was ended in an earlier month has no line.
pub fn Books.relied_on(self, month: YearMonth) -> List<Int> {
  claim every supplier in @suppliers {
    if supplier.line(month) is some(line) { line.rests_on(result) }
  }

  claim every series in @series {
    every line in series.lines(month, @term) { line.rests_on(result) }
  }

  claim every advance in @advances {
    if advance.kept_off_list_by(month) is some(decision) { result.has(decision.id) }
  }

  claim every conflict in @conflicts {
    if conflict.line(month) is some(line) { line.rests_on(result) }
  }

  @lines(month).filter_map(line => line.decision()?.id)
    + @advances.filter_map(advance => advance.kept_off_list_by(month)?.id)
}

pub type State = in_progress | blocked | ready | closed

// A month's request list, and how the month stands.
pub data Sheet { state: State, lines: List<Line> }

pub fn Books.sheet(self, month: YearMonth, current: YearMonth) -> Sheet {
  claim result.lines == @lines(month)
  claim (result.state == :closed) == @closed_months.has(month)
  claim (result.state == :in_progress) == (month >= current and not @closed_months.has(month))
  claim (result.state == :ready)
    == (month < current and not @closed_months.has(month) and result.lines.all(line => {
      not line.is_required or line.resolution is :matched(_) | :excused(_)
    }))

  // The same from the client's side: when a month is ready, nothing is owed for it.
  claim if result.state == :ready {
    every supplier in @suppliers { not supplier.owes(month) }
  }

  claim if result.state == :ready {
    every series in @series {
      every number: Int { not series.owes(number, month, @term) }
    }
  }

  claim if result.state == :ready {
    every advance in @advances { not advance.is_outstanding(month) }
  }

  claim if result.state == :ready {
    every conflict in @conflicts { not conflict.is_unsettled(month) }
  }

  // A month is only held up by something that's owed.
  claim if result.state == :blocked {
    (any supplier in @suppliers { supplier.owes(month) })
      or (any series in @series {
        any number: Int { series.owes(number, month, @term) }
      })
      or (any advance in @advances { advance.is_outstanding(month) })
      or (any conflict in @conflicts { conflict.is_unsettled(month) })
  }

  lines = @lines(month)
  Sheet { state: @state(month, current, lines.any(line => line.blocks())), lines }
}

fn Books.state(self, month: YearMonth, current: YearMonth, has_blocker: Bool) -> State {
  if @closed_months.has(month) { return :closed }
  if month >= current { return :in_progress }
  if has_blocker { :blocked } else { :ready }
}
