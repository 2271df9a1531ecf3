// A client's recurring suppliers. One that sends two regular bills, as for two meters, is listed
// twice.
import error
import json { Json }
import sql { Row }
import time { YearMonth }
import server/db { Page, Tx }
import server/http { Created }
import server/row
import server/verbs { Verbs }
import ./access { Bookkeeper, Credential, File, Viewer }
import ./api { Added, Name, Paging }
import ./closings
import ./months { Month }
import ./rules/bills { Interval, Schedule }
import ./tax_ids { EnteredTaxId, TaxId }

pub fn add_routes(edit router: http.Router<Credential>) {
  router.change("POST /clients/:client/suppliers", add_supplier)
  router.query("GET /clients/:client/suppliers", list_suppliers)
  router.change("PATCH /clients/:client/suppliers/:id", set_last_month)
}

data NewSupplier is Json {
  name: Name,
  tax_id: EnteredTaxId,
  first_month: Month,
  every_months: Interval = 1,
  is_required: Bool = true,
}

fn add_supplier(bookkeeper: Bookkeeper, edit tx: Tx, new: NewSupplier) -> Created<Added> {
  if new.tax_id == bookkeeper.file.client.tax_id {
    fail api.bad_field("tax_id", "is the client's own")
  }

  schedule = Schedule {
    first_month: new.first_month,
    last_month: none,
    every_months: new.every_months,
  }

  keep_closed_lists(edit tx, bookkeeper.file, month => schedule.is_due(month))

  Created(row.required(tx.execute_one<Added>("""
    insert into {bookkeeper.suppliers()} (name, tax_id, first_month, every_months, is_required)
    values ({new.name}, {new.tax_id}, {new.first_month}, {new.every_months}, {new.is_required})
    returning id
    """)))
}

pub data SupplierRow is Json, Row {
  id: Int,
  name: Text,
  tax_id: TaxId,
  first_month: YearMonth,
  last_month: YearMonth?,
  every_months: Interval,
  is_required: Bool,
}

pub fn SupplierRow.schedule(self) -> Schedule {
  Schedule { first_month: @first_month, last_month: @last_month, every_months: @every_months }
}

fn list_suppliers(viewer: Viewer, edit tx: Tx, paging: Paging) -> Page<SupplierRow> {
  tx.page<SupplierRow>(viewer.file.suppliers(), "id", paging.page())
}

// Null means that the bills go on. A month before the first means that none was ever due.
data Ending is Json { last_month: Month?? }

fn set_last_month(bookkeeper: Bookkeeper, edit tx: Tx, id: Int, ending: Ending) {
  last_month = error.check_field("last_month", ending.last_month, "is needed")
  before = error.found(tx.find<SupplierRow>(bookkeeper.suppliers(), id)).schedule()
  after = Schedule { ..before, last_month }
  keep_closed_lists(edit tx, bookkeeper.file, month => before.is_due(month) != after.is_due(month))
  tx.must_change("update {bookkeeper.suppliers()} set last_month = {last_month} where id = {id}")
}

fn keep_closed_lists(edit tx: Tx, file: File, would_change: fn(YearMonth) -> Bool) {
  if closings.closed_months(edit tx, file).any(month => would_change(month)) {
    fail error.conflict("that would change a closed month's list", code: "month_closed")
  }
}
