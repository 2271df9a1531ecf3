// Reads a client's books from the database, in the shape that the rules take.
import sql { Row }
import time { Date, YearMonth }
import server/db { Tx }
import ./access { File }
import ./closings
import ./decisions { Subject, Verdict }
import ./months { Dates, Span }
import ./numberings
import ./patterns { Position }
import ./rules/advances { Advance, Settlement }
import ./rules/bills { Bill, Supplier }
import ./rules/books { Books }
import ./rules/conflicts { Conflict }
import ./rules/gaps { Invoice, Series }
import ./rules/lines { Decision, Range }
import ./suppliers { SupplierRow }

data DecisionRow is Row {
  subject: Subject,
  month: YearMonth,
  verdict: Verdict,
  is_for_good: Bool,
  decision: Decision,
}

pub fn load_books(edit tx: Tx, file: File) -> Books {
  // Each table that it reads is that client's.
  claim before File.documents(source) { identical(source, file) }
  claim before File.numberings(source) { identical(source, file) }
  claim before File.suppliers(source) { identical(source, file) }
  claim before File.decisions(source) { identical(source, file) }
  claim before File.conflicts(source) { identical(source, file) }
  claim before File.closings(source) { identical(source, file) }
  claim if succeeds {
    result.term.first == file.client.first_month and result.term.last == file.client.last_month
  }

  decided = tx.all<DecisionRow>("select * from {file.decisions()} order by id")
  Books {
    term: file.client.term(),
    closed_months: closings.closed_months(edit tx, file),
    suppliers: load_suppliers(edit tx, file, decided),
    series: load_series(edit tx, file, decided),
    advances: load_advances(edit tx, file, decided),
    conflicts: load_conflicts(edit tx, file, decided),
  }
}

data BillRow is Row { id: Int, seller_tax_id: Text, covers_from: YearMonth, covers_to: YearMonth }

fn load_suppliers(edit tx: Tx, file: File, decided: [DecisionRow]) -> List<Supplier> {
  bill_rows = tx.all<BillRow>("""
    select id, seller_tax_id, covers_from, covers_to from {file.documents()}
    where seller_tax_id in (select supplier.tax_id from {file.suppliers()}) order by id
    """)
  by_seller = bill_rows.group_by(row => row.seller_tax_id)

  var matches = Map<Int, (Int, Decision)>(), excuses = Map<Int, List<bills.Excuse>>()
  var rejections = Set<(Int, Int)>()
  for DecisionRow { subject, month, verdict, decision, .. } in decided {
    supplier_id = subject.supplier_id else continue
    match verdict {
      :matched => matches[document_of(decision)] = (supplier_id, decision)
      :rejected => rejections.add((supplier_id, document_of(decision)))
      :excused => excuses.get_or_insert(supplier_id, []).push(bills.Excuse { month, decision })
    }
  }

  tx.all<SupplierRow>("select * from {file.suppliers()} order by id").map(supplier => {
    SupplierRow { id, name, tax_id, is_required, .. } = supplier
    own = (by_seller.get("{tax_id}") else []).filter_map(row => {
      if rejections.has((id, row.id)) { return none }
      matched = matches.get(row.id)

      // A seller may be listed twice, and its bill then counts for only one of the two.
      if matched is some((matched_to, _)) and matched_to != id { return none }
      Bill {
        document_id: row.id,
        covers: Span { first: row.covers_from, last: row.covers_to },
        confirmation: matched.map(((_, decision)) => decision),
      }
    })

    schedule = supplier.schedule()
    Supplier { id, name, is_required, schedule, bills: own, excuses: excuses.get(id) else [] }
  })
}

data SaleRow is Row {
  id: Int,
  number: Text,
  series: Text?,
  position: Position?,
  issued_on: Date,
  fills_gap: Bool,
}

fn load_series(edit tx: Tx, file: File, decided: [DecisionRow]) -> List<Series> {
  var matches = Map<Int, Decision>(), excuses = Map<Text, List<gaps.Excuse>>()
  for DecisionRow { subject, verdict, decision, .. } in decided {
    Subject { series: some(name), first_number: some(first), last_number: some(last), .. } =
      subject else continue
    match verdict {
      :matched => matches[document_of(decision)] = decision
      :rejected => panic("an invoice is never rejected for its own number")
      :excused => {
        excuse = gaps.Excuse { numbers: Range { first, last }, decision }
        excuses.get_or_insert(name, []).push(excuse)
      }
    }
  }

  sales = tx.all<SaleRow>("""
    select id, number, series, position, issued_on, fills_gap from {file.documents()}
    where series is not null order by series, position
    """)

  (known, term) = (numberings.load(edit tx, file), file.client.term())
  var by_series = Map<Text, List<Invoice>>(), starts = Map<Text, YearMonth?>()
  for sale in sales {
    (some(name), some(position)) = (sale.series, sale.position) else panic("a sale has its place")
    if not starts.has(name) { starts[name] = numberings.start_of(known, sale.number, term) }
    by_series.get_or_insert(name, []).push(Invoice {
      document_id: sale.id,
      position,
      month: sale.issued_on.year_month(),
      fills_gap: sale.fills_gap,
      confirmation: matches.get(sale.id),
    })
  }

  by_series.map((name, invoices) => {
    series = Series { name, invoices, excuses: excuses.get(name) else [] }
    if starts.get(name) is some(some(start)) { series.counted_from(start) } else { series }
  })
}

data AdvanceRow is Row {
  id: Int,
  seller_tax_id: Text,
  number: Text,
  number_key: Text,
  issued_on: Date,
}

data FinalRow is Row { id: Int, seller_tax_id: Text, settles: List<Text>, issued_on: Date }

fn load_advances(edit tx: Tx, file: File, decided: [DecisionRow]) -> List<Advance> {
  finals = tx.all<FinalRow>("""
    select id, seller_tax_id, settles, issued_on from {file.documents()}
    where kind = 'final' order by id
    """)
  final_months = Map.of(finals, final => (final.id, final.issued_on.year_month()))

  var naming = Map<(Text, Text), List<Int>>()
  for final in finals {
    for key in final.settles {
      naming.get_or_insert((final.seller_tax_id, key), []).push(final.id)
    }
  }

  var settlements = Map<Int, Settlement>(), excuses = Map<Int, List<advances.Excuse>>()
  var rejections = Set<(Int, Int)>()
  for DecisionRow { subject, month, verdict, is_for_good, decision } in decided {
    advance_id = subject.advance_id else continue
    match verdict {
      :matched => {
        issued = final_months.get(document_of(decision)) else panic("a matched final is on file")
        settlements[advance_id] = Settlement { through: max(month, issued), decision }
      }
      :rejected => rejections.add((advance_id, document_of(decision)))
      :excused => {
        excuse = advances.Excuse { month, is_for_good, decision }
        excuses.get_or_insert(advance_id, []).push(excuse)
      }
    }
  }

  rows = tx.all<AdvanceRow>("""
    select id, seller_tax_id, number, number_key, issued_on from {file.documents()}
    where kind = 'advance' order by id
    """)
  rows.map(row => Advance {
    document_id: row.id,
    label: "{row.number} from {row.seller_tax_id}",
    month: row.issued_on.year_month(),
    finals: (naming.get((row.seller_tax_id, row.number_key)) else []).filter(
      final_id => not rejections.has((row.id, final_id))
    ),
    settlement: settlements.get(row.id),
    excuses: excuses.get(row.id) else [],
  })
}

data ConflictRow is Row {
  id: Int,
  document_id: Int,
  seller_tax_id: Text,
  number: Text,
  issued_on: Date,
  covers_from: YearMonth,
  covers_to: YearMonth,
  filed_issued_on: Date,
  filed_covers_from: YearMonth,
  filed_covers_to: YearMonth,
}

fn load_conflicts(edit tx: Tx, file: File, decided: [DecisionRow]) -> List<Conflict> {
  var excuses = Map<Int, Decision>()
  for DecisionRow { subject, decision, .. } in decided {
    if subject.conflict_id is some(id) { excuses[id] = decision }
  }

  rows = tx.all<ConflictRow>("""
    select id, document_id, seller_tax_id, number, issued_on, covers_from, covers_to,
      filed_issued_on, filed_covers_from, filed_covers_to
    from {file.conflicts()} order by id
    """)
  rows.map(row => Conflict {
    id: row.id,
    document_id: row.document_id,
    label: "{row.number} from {row.seller_tax_id}",
    sent: Dates(row.issued_on, row.covers_from, row.covers_to),
    filed: Dates(row.filed_issued_on, row.filed_covers_from, row.filed_covers_to),
    excuse: excuses.get(row.id),
  })
}

fn document_of(decision: Decision) -> Int {
  decision.document_id else panic("the table lets only an excuse have no document")
}
