// A client's recurring suppliers. One that sends two regular bills, as for two meters, is listed
// twice.
import error
import json { Json }
import sql { Row }
import time { YearMonth }
import server/db { Page, Tx }
import server/http { Created }
import server/row
import server/verbs { Verbs }
import ./access { Bookkeeper, Viewer }
import ./api { Added, Name, Paging }
import ./months { Month }
import ./rules/bills { Interval }
import ./tax_ids { TaxId }

pub fn add_routes(edit router: http.Router<Text>) {
  router.change("POST /clients/:client/suppliers", add_supplier)
  router.query("GET /clients/:client/suppliers", list_suppliers)
  router.change("PATCH /clients/:client/suppliers/:id", set_last_month)
}

data NewSupplier is Json {
  name: Name,
  tax_id: TaxId,
  first_month: Month,
  every_months: Interval = 1,
  is_required: Bool = true,
}

fn add_supplier(bookkeeper: Bookkeeper, edit tx: Tx, new: NewSupplier) -> Created<Added> {
  if new.tax_id == bookkeeper.file.client.tax_id {
    fail api.bad_field("tax_id", "is the client's own")
  }

  Created(row.required(tx.execute_one<Added>("""
    insert into {bookkeeper.suppliers()} (name, tax_id, first_month, every_months, is_required)
    values ({new.name}, {new.tax_id}, {new.first_month}, {new.every_months}, {new.is_required})
    returning id
    """)))
}

pub data SupplierRow is Json, Row {
  id: Int,
  name: Text,
  tax_id: TaxId,
  first_month: YearMonth,
  last_month: YearMonth?,
  every_months: Interval,
  is_required: Bool,
}

fn list_suppliers(viewer: Viewer, edit tx: Tx, paging: Paging) -> Page<SupplierRow> {
  tx.page<SupplierRow>(viewer.file.suppliers(), "id", paging.page())
}

// Null means that the bills go on. A month before the first means that none was ever due.
data Ending is Json { last_month: Month?? }

fn set_last_month(bookkeeper: Bookkeeper, edit tx: Tx, id: Int, ending: Ending) {
  last_month = error.check_field("last_month", ending.last_month, "is needed")
  tx.must_change("update {bookkeeper.suppliers()} set last_month = {last_month} where id = {id}")
}
