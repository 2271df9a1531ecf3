// Who is calling, and which rows they may reach. A statement takes each table from one of these
// functions, and the library adds the owner's condition, so a handler can't forget it.

import error
import json { Json }
import keys
import sql { Row }
import time { YearMonth }
import server/auth
import server/db { Tx }
import server/http { MaybeStaff, SignedIn, Staff }
import server/owned
import server/tables
import server/verbs
import ./api { Added }
import ./months { Term }
import ./tax_ids { TaxId }

// ## Callers

// In order of rank, since the library knows a role by its number.
pub type Role = client | bookkeeper | partner
pub Role is Json
pub Role is Row

// The first migration adds this account, which is a partner's.
pub const admin_id = 1

// Whose token a request came with. The admin's has no hash.
pub type Credential { account_id: Int, token_hash: [u8; 32]? }

fn Credential.account(self) -> Text { "{@account_id}" }

data TokenOwner is Row { id: Int, role: Role }

// The admin's token is a setting. Every other is stored, as its hash.
pub fn sign_in(request: http.SignInRequest, admin_token: keys.Key) -> auth.SignIn<Credential> {
  proof = auth.verify_key("ADMIN_TOKEN", request.bearer(), admin_token) catch e {
    return auth.key_unavailable(e)
  }

  if proof is not none {
    admin = Credential { account_id: admin_id, token_hash: none }
    return auth.by_proof_lookup_with_id(
      proof,
      _ => :found(admin, Int(Role.partner)),
      Credential.account,
    )
  }

  auth.by_hash_with_id(request.bearer(), hash => {
    owner = Accounts.whole().find_by_token<TokenOwner>("token_hash", hash) else return :unknown
    :found(Credential { account_id: owner.id, token_hash: hash }, Int(owner.role))
  }, Credential.account)
}

pub check Partner { pub readonly staff: Staff<Credential> }

pub Partner is verbs.Caller<Credential> {
  checks = ["partner"]
  role = Int(Role.partner)
  fn admit(take by: Staff<Credential>, _given: (), edit tx: Tx) -> Partner {
    hold_token(edit tx, by.id)
    Partner { staff: by }
  }
}

type Office {}
Office is auth.TenantKind { name = "office" }

// A token may have ended since its request signed in, and a partner could then issue itself
// another. So changes to accounts take turns, and each looks its token up again.
fn hold_token(edit tx: Tx, credential: Credential) {
  tx.lock(owned.any_tenant<Office>("accounts"))
  hash = credential.token_hash else return
  if tx.one<Int>("select id from {Accounts.rows()} where token_hash = {hash}") is none {
    fail error.new(401, code: "token_ended")
  }
}

pub data Client is Json, Row {
  id: Int,
  name: Text,
  tax_id: TaxId,
  first_month: YearMonth,
  last_month: YearMonth?,
}

pub fn Client.term(self) -> Term { Term { first: @first_month, last: @last_month } }

// The right to read one client's paperwork.
pub check File { pub readonly client: Client, tenant: owned.TenantOf<Clients> }

fn file_of(take client: Client) -> File {
  claim if succeeds { result.tenant.id == "{result.client.id}" }

  File { tenant: owned.any_tenant<Clients>("{client.id}"), client }
}

// Staff may read every client's file. These are in the order of their ids.
pub fn files_after(staff: Staff<Credential>, after: Int, limit: Int) -> List<File> {
  db.all<Client>("select * from {clients(staff)} where id > {after} order by id limit {limit}")
    .map(client => file_of(client))
}

data InClient { client: Int }

// Someone who may read the file of the client in the path: its own people, or the office's.
pub check Viewer { pub readonly file: File, pub readonly account_id: Int }

pub Viewer is verbs.Caller<Credential> {
  checks = ["own client or staff"]
  fn admit(take by: MaybeStaff<Credential>, given: InClient, edit tx: Tx) -> Viewer {
    account_id = by.caller.id.account_id
    if by.staff is none {
      own = tx.one<Int>("""
        select id from {Accounts.rows()} where id = {account_id} and client_id = {given.client}
        """)
      if own is none { fail error.not_found() }
    }

    Viewer { file: open_file(edit tx, given.client), account_id }
  }
}

// A bookkeeper or a partner, at the file of the client in the path.
pub check OfficeStaff { pub readonly file: File, pub readonly account_id: Int }

pub OfficeStaff is verbs.Caller<Credential> {
  checks = ["staff"]
  fn admit(take by: MaybeStaff<Credential>, given: InClient, edit tx: Tx) -> OfficeStaff {
    if by.staff is none { fail error.forbidden("only the office's staff may do that") }
    OfficeStaff { file: open_file(edit tx, given.client), account_id: by.caller.id.account_id }
  }
}

// Only a bookkeeper says what a client's list requires. Not even a partner may.
pub check Bookkeeper { pub readonly file: File, pub readonly account_id: Int }

pub Bookkeeper is verbs.Caller<Credential> {
  checks = ["bookkeeper"]
  fn admit(take by: SignedIn<Credential>, given: InClient, edit tx: Tx) -> Bookkeeper {
    if by.role != Int(Role.bookkeeper) { fail error.forbidden("only a bookkeeper may do that") }
    Bookkeeper { file: open_file(edit tx, given.client), account_id: by.id.account_id }
  }
}

// A bookkeeper may do whatever the client's own people may.
pub fn Bookkeeper.as_viewer(self) -> Viewer { Viewer { file: @file, account_id: @account_id } }

// A partner, at the file of the client in the path.
pub check PartnerAtFile { pub readonly file: File }

pub PartnerAtFile is verbs.Caller<Credential> {
  checks = ["partner"]
  fn admit(take by: SignedIn<Credential>, given: InClient, edit tx: Tx) -> PartnerAtFile {
    claim if succeeds { by.role == Int(Role.partner) }

    if by.role != Int(Role.partner) { fail error.forbidden("only a partner may do that") }
    PartnerAtFile { file: open_file(edit tx, given.client) }
  }
}

// In a change, this locks the file until the commit, so that all of its writes take turns.
fn open_file(edit tx: Tx, client_id: Int) -> File {
  claim if succeeds {
    any Tx.lock<Clients>(_, locked) returned _ { locked.id == "{result.client.id}" }
  }

  // The client is read second, since its months may change during the wait for the lock. Its id
  // is restated because a proof can't see what a statement finds.
  tx.lock(owned.any_tenant<Clients>("{client_id}"))
  found = error.found(tx.find<Client>(Clients.rows(), client_id))
  file_of(Client { ..found, id: client_id })
}

// ## Tables

pub type Accounts {}
Accounts is tables.Shared { name = "account" }

pub fn Partner.accounts(self) -> sql.Writable<Accounts, sql.Everyone> { Accounts.rows() }

pub type Clients {}

Clients is tables.Shared {
  name = "client"
  fixed = ["tax_id"]
}

pub Clients is auth.TenantKind { name = "client" }

pub fn clients(_staff: Staff<Credential>) -> sql.Rows<Clients> { Clients.rows().read_only() }

// Staff get no client's row to write to, so that a bookkeeper can't change its months.
pub fn add_client(
  _staff: Staff<Credential>,
  name: Str,
  tax_id: TaxId,
  first_month: YearMonth,
) -> sql.Statement<sql.Returning<Added>> {
  """
    insert into {Clients.rows()} (name, tax_id, first_month)
    values ({name}, {tax_id}, {first_month}) on conflict (tax_id) do nothing returning id
    """
}

// This is the only change that a client's row takes, and the only one that this caller can make.
pub fn PartnerAtFile.set_term(self, term: Term) -> sql.Statement {
  """
    update {Clients.rows()} set first_month = {term.first}, last_month = {term.last}
    where id = {@file.client.id}
    """
}

pub type Documents {}

Documents is tables.OfTenant {
  Tenant = Clients
  name = "document"
  tenant_column = "client_id"
  shown_if = "withdrawn_at is null"
}

pub fn File.documents(self) -> sql.Rows<Documents> { Documents.readable(@tenant) }

pub fn File.withdrawn_documents(self) -> sql.Rows<Documents> {
  Documents.readable(@tenant, hidden: :included).where("withdrawn_at is not null")
}

pub fn Viewer.documents_to_add(self) -> sql.Writable<Documents> { Documents.writable(@file.tenant) }

pub fn OfficeStaff.documents(self) -> sql.Writable<Documents> { Documents.writable(@file.tenant) }

pub fn Bookkeeper.documents(self) -> sql.Writable<Documents> { Documents.writable(@file.tenant) }

pub fn all_documents(staff: Staff<Credential>) -> sql.Rows<Documents> {
  Documents.whole().for_staff(staff).read_only()
}

pub type Amendments {}

Amendments is tables.OfTenant {
  Tenant = Clients
  name = "amendment"
  tenant_column = "client_id"
  outlives = ["document_id"]
}

pub fn File.amendments(self) -> sql.Rows<Amendments> { Amendments.readable(@tenant) }

pub fn Bookkeeper.amendments(self) -> sql.Writable<Amendments> { Amendments.writable(@file.tenant) }

pub fn OfficeStaff.amendments(self) -> sql.Writable<Amendments> {
  Amendments.writable(@file.tenant)
}

pub fn all_amendments(staff: Staff<Credential>) -> sql.Rows<Amendments> {
  Amendments.whole().for_staff(staff).read_only()
}

pub type Conflicts {}

Conflicts is tables.OfTenant {
  Tenant = Clients
  name = "conflict"
  tenant_column = "client_id"
  shown_if = "ended_at is null"
  outlives = ["document_id"]
}

pub fn File.conflicts(self) -> sql.Rows<Conflicts> { Conflicts.readable(@tenant) }

pub fn File.conflicts_ever_kept(self) -> sql.Rows<Conflicts> {
  Conflicts.readable(@tenant, hidden: :included)
}

pub fn Viewer.conflicts(self) -> sql.Writable<Conflicts> { Conflicts.writable(@file.tenant) }

pub type Numberings {}

Numberings is tables.OfTenant {
  Tenant = Clients
  name = "numbering"
  tenant_column = "client_id"
}

pub fn File.numberings(self) -> sql.Rows<Numberings> { Numberings.readable(@tenant) }

pub fn Bookkeeper.numberings(self) -> sql.Writable<Numberings> { Numberings.writable(@file.tenant) }

pub type Suppliers {}

Suppliers is tables.OfTenant {
  Tenant = Clients
  name = "supplier"
  tenant_column = "client_id"
}

pub fn File.suppliers(self) -> sql.Rows<Suppliers> { Suppliers.readable(@tenant) }

pub fn Bookkeeper.suppliers(self) -> sql.Writable<Suppliers> { Suppliers.writable(@file.tenant) }

pub type Decisions {}

Decisions is tables.OfTenant {
  Tenant = Clients
  name = "decision"
  tenant_column = "client_id"
  shown_if = "undone_at is null"

  // The record stays when a document is withdrawn, or a conflict ends.
  outlives = ["document_id", "advance_id", "ended_by_document_id", "conflict_id"]
}

pub fn File.decisions(self) -> sql.Rows<Decisions> { Decisions.readable(@tenant) }

pub fn Bookkeeper.decisions(self) -> sql.Writable<Decisions> { Decisions.writable(@file.tenant) }

pub fn OfficeStaff.decisions_ever_made(self) -> sql.Rows<Decisions> {
  Decisions.readable(@file.tenant, hidden: :included)
}

// A partner may close a month, and this is the only change to decisions that it takes.
pub fn OfficeStaff.make_final(self, ids: [Int]) -> sql.Statement {
  "update {Decisions.writable(@file.tenant)} set is_final = true where id = any({ids})"
}

// A new invoice may end an excuse, and this is the only change to decisions that a batch takes.
pub fn Viewer.end_excuse(self, id: Int, document_id: Int) -> sql.Statement {
  """
    update {Decisions.writable(@file.tenant)}
    set undone_at = now(), ended_by_document_id = {document_id} where id = {id}
    """
}

pub type Closings {}

Closings is tables.OfTenant {
  Tenant = Clients
  name = "closing"
  tenant_column = "client_id"
}

pub fn File.closings(self) -> sql.Rows<Closings> { Closings.readable(@tenant) }

pub fn OfficeStaff.closings(self) -> sql.Writable<Closings> { Closings.writable(@file.tenant) }
