// Partners add accounts, and hand out their tokens.
import error
import json { Json }
import sql { Row }
import server/auth
import server/db { Page, Tx }
import server/http { Created }
import server/row
import server/verbs { Verbs }
import ./access { Client, Credential, Partner, Role }
import ./api { Added, Name, Paging }

pub fn add_routes(edit router: http.Router<Credential>) {
  router.change("POST /accounts", add_account)
  router.read("GET /accounts", list_accounts)

  // A token is never stored, so a retry can't be sent the same one. It gets a new one.
  router.change("POST /accounts/:id/token", replace_token, key: :ignored)
  router.change("DELETE /accounts/:id/token", revoke_token)
}

data NewAccount is Json { name: Name, role: Role, client_id: Int? }

fn add_account(partner: Partner, edit tx: Tx, new: NewAccount) -> Created<Added> {
  if (new.role == :client) != (new.client_id is not none) {
    fail api.bad_field("client_id", "is needed for a client's account, and for no other")
  }

  if new.client_id is some(id) and tx.find<Client>(access.clients(partner.staff), id) is none {
    fail api.bad_field("client_id", "isn't a client's id")
  }

  Created(row.required(tx.execute_one<Added>("""
    insert into {partner.accounts()} (name, role, client_id)
    values ({new.name}, {new.role}, {new.client_id}) returning id
    """)))
}

data Account is Json, Row { id: Int, name: Text, role: Role, client_id: Int? }

fn list_accounts(partner: Partner, paging: Paging) -> Page<Account> {
  db.page<Account>(partner.accounts(), "id", paging.page())
}

// The account's last token stops working.
fn replace_token(partner: Partner, edit tx: Tx, id: Int) -> http.Response {
  refuse_admin(id)
  token = auth.new_token()
  tx.must_change("update {partner.accounts()} set token_hash = {token.hash} where id = {id}")
  http.json_with_token(201, "token", token)
}

// The account itself stays, since it's on record as having made its decisions.
fn revoke_token(partner: Partner, edit tx: Tx, id: Int) {
  refuse_admin(id)
  tx.must_change("update {partner.accounts()} set token_hash = null where id = {id}")
}

fn refuse_admin(id: Int) {
  if id == access.admin_id {
    fail error.conflict("change ADMIN_TOKEN and restart instead", code: "admin_token")
  }
}
