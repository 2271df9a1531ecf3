// The office's clients.
import error
import json { Json }
import server/db { Db, Page, Tx }
import server/http { Created, Staff }
import server/verbs { Verbs }
import ./access { Client, Credential, PartnerAtFile, Viewer }
import ./api { Added, Name, Paging }
import ./closings
import ./months { Month }
import ./tax_ids { EnteredTaxId }

pub fn add_routes(edit router: http.Router<Credential>) {
  router.change("POST /clients", add_client)
  router.read("GET /clients", list_clients)
  router.query("GET /clients/:client", show_client)
  router.change("PATCH /clients/:client", set_last_month)
}

data NewClient is Json { name: Name, tax_id: EnteredTaxId, first_month: Month }

fn add_client(staff: Staff<Credential>, edit tx: Tx, new: NewClient) -> Created<Added> {
  added = tx.execute_one<Added>(access.add_client(staff, new.name, new.tax_id, new.first_month))
  Created(added else fail error.conflict("a client has that tax id already", code: "tax_id_taken"))
}

fn list_clients(staff: Staff<Credential>, paging: Paging) -> Page<Client> {
  db.page<Client>(access.clients(staff), "id", paging.page())
}

fn show_client(viewer: Viewer, edit _tx: Tx) -> Client { viewer.file.client }

// Null means that the office's work goes on.
data Ending is Json { last_month: Month?? }

fn set_last_month(partner: PartnerAtFile, edit tx: Tx, ending: Ending) {
  // All that it writes is the statement for the client's own row, so no paperwork is touched.
  claim never uses Db except [Tx.must_change, Tx.all]
  claim before Tx.must_change(_, sent) {
    any PartnerAtFile.set_last_month(_, month) returned statement {
      identical(sent, statement) and some(month) == ending.last_month
    }
  }

  // No closed month is left without its list.
  claim before PartnerAtFile.set_last_month(_, last) {
    any closings.closed_months(_, file) returned closed {
      identical(file, partner.file) and every month in closed { month <= (last else month) }
    }
  }

  last_month = error.check_field("last_month", ending.last_month, "is needed")
  if last_month is some(last) and last < partner.file.client.first_month {
    fail api.bad_field("last_month", "can't be before the client's first month")
  }

  if closings.closed_months(edit tx, partner.file).any(month => month > (last_month else month)) {
    fail error.conflict("a later month has closed", code: "month_closed")
  }

  tx.must_change(partner.set_last_month(last_month))
}
