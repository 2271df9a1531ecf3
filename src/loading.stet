// Reads a client's books from the database, in the shape that the rules take.
import sql { Row }
import time { YearMonth }
import server/db { Tx }
import ./access { File }
import ./months { Span }
import ./rules/bills { Bill, Schedule, Supplier }
import ./rules/books { Books }
import ./suppliers { SupplierRow }

pub fn load_books(edit tx: Tx, file: File) -> Books {
  Books { first_month: file.client.first_month, suppliers: load_suppliers(edit tx, file) }
}

data BillRow is Row { id: Int, seller_tax_id: Text, covers_from: YearMonth, covers_to: YearMonth }

fn load_suppliers(edit tx: Tx, file: File) -> List<Supplier> {
  rows = tx.all<BillRow>("""
    select id, seller_tax_id, covers_from, covers_to from {file.documents()}
    where seller_tax_id in (select supplier.tax_id from {file.suppliers()}) order by id
    """)
  by_seller = rows.group_by(row => row.seller_tax_id)

  tx.all<SupplierRow>("select * from {file.suppliers()} order by id").map(supplier => {
    SupplierRow { id, name, tax_id, is_required, first_month, last_month, every_months } = supplier
    bills = (by_seller.get("{tax_id}") else []).map(row => Bill {
      document_id: row.id,
      covers: Span { first: row.covers_from, last: row.covers_to },
    })

    schedule = Schedule { first_month, last_month, every_months }
    Supplier { id, name, is_required, schedule, bills }
  })
}
