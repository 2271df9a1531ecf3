// The office's clients.
import error
import json { Json }
import server/db { Db, Page, Tx }
import server/http { Created, Staff }
import server/verbs { Verbs }
import ./access { Client, Credential, File, PartnerAtFile, Viewer }
import ./api { Added, Name, Paging }
import ./closings
import ./months { Month, Term }
import ./tax_ids { EnteredTaxId }

pub fn add_routes(edit router: http.Router<Credential>) {
  router.change("POST /clients", add_client)
  router.read("GET /clients", list_clients)
  router.query("GET /clients/:client", show_client)
  router.change("PATCH /clients/:client", set_months)
}

data NewClient is Json { name: Name, tax_id: EnteredTaxId, first_month: Month }

fn add_client(staff: Staff<Credential>, edit tx: Tx, new: NewClient) -> Created<Added> {
  added = tx.execute_one<Added>(access.add_client(staff, new.name, new.tax_id, new.first_month))
  Created(added else fail error.conflict("a client has that tax id already", code: "tax_id_taken"))
}

fn list_clients(staff: Staff<Credential>, paging: Paging) -> Page<Client> {
  db.page<Client>(access.clients(staff), "id", paging.page())
}

fn show_client(viewer: Viewer, edit _tx: Tx) -> Client { viewer.file.client }

// A month that's left out stays as it is. A null last month means that the office's work goes on.
data NewMonths { first_month: Month?, last_month: Month?? }
NewMonths is Json { null_is_none = false }

fn set_months(partner: PartnerAtFile, edit tx: Tx, given: NewMonths) {
  // All that it writes is the statement for the client's own row, so no paperwork is touched.
  claim never uses Db except [Tx.must_change, Tx.all, Tx.one]
  claim before Tx.must_change(_, sent) {
    any PartnerAtFile.set_term(_, term) returned statement {
      identical(sent, statement)
        and term.first == (given.first_month else partner.file.client.first_month)
        and term.last == (given.last_month else partner.file.client.last_month)
    }
  }

  // No closed month is left without its list.
  claim before PartnerAtFile.set_term(_, term) {
    any closings.closed_months(_, file) returned closed {
      identical(file, partner.file)
        and (every month in closed { month <= (term.last else month) })
        and (term.first == file.client.first_month or closed.is_empty())
    }
  }

  // The first month only changes while no decision stands.
  claim before PartnerAtFile.set_term(_, term) {
    term.first == partner.file.client.first_month or any oldest_decision(_, file) returned found {
      identical(file, partner.file) and found is none
    }
  }

  term = given.applied_to(partner.file.client)
  is_first_new = term.first != partner.file.client.first_month
  closed = closings.closed_months(edit tx, partner.file)
  if closed.any(month => is_first_new or not term.has(month)) {
    fail error.conflict("a closed month rules that out", code: "month_closed")
  }

  if is_first_new and oldest_decision(edit tx, partner.file) is some(id) {
    fail error.conflict("decision {id} stands", code: "decided")
  }

  tx.must_change(partner.set_term(term))
}

fn NewMonths.applied_to(self, client: Client) -> Term {
  if @first_month is none {
    _ = error.check_field("last_month", @last_month, "is needed")
  }

  (first, last) = (@first_month else client.first_month, @last_month else client.last_month)
  if first <= (last else first) { return Term { first, last } }
  if @first_month is none {
    fail api.bad_field("last_month", "can't be before the client's first month")
  }

  fail api.bad_field("first_month", "can't be after the client's last month")
}

fn oldest_decision(edit tx: Tx, file: File) -> Int? {
  tx.one<Int>("select id from {file.decisions()} order by id limit 1")
}
