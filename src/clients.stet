// The office's clients.
import error
import json { Json }
import server/db { Page, Tx }
import server/http { Created, Staff }
import server/verbs { Verbs }
import ./access { Client, Credential, Viewer }
import ./api { Added, Name, Paging }
import ./months { Month }
import ./tax_ids { EnteredTaxId }

pub fn add_routes(edit router: http.Router<Credential>) {
  router.change("POST /clients", add_client)
  router.read("GET /clients", list_clients)
  router.query("GET /clients/:client", show_client)
}

data NewClient is Json { name: Name, tax_id: EnteredTaxId, first_month: Month }

fn add_client(staff: Staff<Credential>, edit tx: Tx, new: NewClient) -> Created<Added> {
  added = tx.execute_one<Added>("""
    insert into {access.clients(staff)} (name, tax_id, first_month)
    values ({new.name}, {new.tax_id}, {new.first_month})
    on conflict (tax_id) do nothing returning id
    """)
  Created(added else fail error.conflict("a client has that tax id already", code: "tax_id_taken"))
}

fn list_clients(staff: Staff<Credential>, paging: Paging) -> Page<Client> {
  db.page<Client>(access.clients(staff), "id", paging.page())
}

fn show_client(viewer: Viewer, edit _tx: Tx) -> Client { viewer.file.client }
