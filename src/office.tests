// Helpers for the tests that run the real server beside an empty database. Its clock starts on
// 2027-03-01.
import json { Json }
import keys { FakeKeys }
import server/db { Schema }
import server/scenarios { Reply, TestClient, as_user }
import server/test_db
import ./database
import ./lists { LineView, RequestList }
import ./main

const admin_token: Str = "the admin's token for tests"

// The test database accepts any client, so its password is empty.
pub fn secrets() -> FakeKeys {
  FakeKeys.with_keys([("DATABASE_URL", "".bytes), ("ADMIN_TOKEN", admin_token.bytes)])
}

pub fn with_server(scene: fn()) { test_db.run(main.main, database.Migrations.steps, scene) }

pub fn with_token(name: Str, token: Str) -> TestClient {
  as_user(name).with_header("authorization", "Bearer {token}")
}

pub fn partner() -> TestClient { with_token("partner", admin_token) }

// Returns the id in a reply, which has to be a 201.
pub fn created(reply: Reply) -> Int {
  expect reply.status() == 201
  reply.int_at("id")
}

// Returns the field that a reply names, which has to be a 400.
pub fn refused_on(reply: Reply) -> Text {
  expect reply.status() == 400
  reply.text_at("field")
}

pub fn sign_in(name: Str, account_id: Int) -> TestClient {
  with_token(name, partner().post("/accounts/{account_id}/token", "").text_at("token"))
}

pub fn add_bookkeeper(name: Str) -> TestClient {
  body = json.object().put("name", name).put("role", "bookkeeper").finish()
  sign_in(name, created(partner().post("/accounts", body)))
}

// A client whose books the office keeps.
pub data Business { path: Text, tax_id: Text, owner: TestClient, bookkeeper: TestClient }

pub fn add_client(name: Str, first_month: Str = "2026-11") -> Business {
  tax_id = "DE{name}"
  details = json.object().put("name", name).put("tax_id", tax_id).put("first_month", first_month)
  id = created(partner().post("/clients", details.finish()))
  account = json.object().put("name", name).put("role", "client").put("client_id", id)
  Business {
    path: "/clients/{id}",
    tax_id,
    owner: sign_in(name, created(partner().post("/accounts", account.finish()))),
    bookkeeper: add_bookkeeper("Bookkeeper"),
  }
}

// Reads a path below the client's, as the client.
pub fn Business.read(self, path: Str) -> Reply { @owner.get("{@path}{path}") }

// A partner does this, and it has to succeed. None clears it.
pub fn Business.set_last_month(self, month: Str?) {
  value = if month is some(last) { json.quote(last) } else { "null" }
  expect partner().patch(@path, `{"last_month":` + value + "}").status() == 204
}

pub fn Business.set_first_month(self, month: Str) -> Reply {
  partner().patch(@path, json.object().put("first_month", month).finish())
}

// A document as a client submits it.
pub data Paper is Json {
  seller_tax_id: Text,
  number: Text,
  issued_on: Text,
  kind: Text = "invoice",
  settles: List<Text> = [],
  gross: Int = 123,
  currency: Text? = none,
  covers_from: Text? = none,
  covers_to: Text? = none,
}

pub const power_company: Str = "5260250995"

pub fn bill(number: Str, issued_on: Str) -> Paper {
  Paper { seller_tax_id: power_company, number, issued_on }
}

pub fn Paper.covering(self, first: Str, last: Str) -> Paper {
  Paper { ..self, covers_from: first, covers_to: last }
}

pub fn Paper.as_advance(self) -> Paper { Paper { ..self, kind: "advance" } }

pub fn Paper.settling(self, take settles: List<Text>) -> Paper {
  Paper { ..self, kind: "final", settles }
}

pub fn Business.submit(self, papers: [Paper]) -> Reply {
  @owner.post("{@path}/batches", json.object().put("documents", papers).finish())
}

// Submits a batch, and returns each result in brief, as in "duplicate 2".
pub fn Business.send(self, papers: [Paper]) -> List<Text> {
  reply = @submit(papers)
  List.filled_by(papers.size, at => {
    "{reply.text_at("results.{at}.outcome")} {reply.int_at("results.{at}.document_id")}"
  })
}

data NewNumbering is Json { pattern: Text, restarts: Text? }

pub fn Business.add_numbering(self, pattern: Str, restarts: Str? = none) -> Int {
  created(@bookkeeper.post("{@path}/numberings", json.encode(NewNumbering { pattern, restarts })))
}

pub fn Business.set_restarts(self, numbering_id: Int, restarts: Str) -> Reply {
  body = json.object().put("restarts", restarts).finish()
  @bookkeeper.patch("{@path}/numberings/{numbering_id}", body)
}

pub fn Business.invoice(self, number: Str, issued_on: Str) -> Paper {
  Paper { seller_tax_id: @tax_id, number, issued_on }
}

// Adds the power company under this name, with a bill due each month.
pub fn Business.add_supplier(
  self,
  name: Str,
  is_required: Bool = true,
  first_month: Str = "2026-11",
) -> Int {
  body = json.object()
    .put("name", name)
    .put("tax_id", power_company)
    .put("first_month", first_month)
    .put("is_required", is_required)
  created(@bookkeeper.post("{@path}/suppliers", body.finish()))
}

// Adds a client that the power company bills each month from its first.
pub fn add_with_supplier(name: Str, first_month: Str = "2026-11") -> Business {
  business = add_client(name, first_month)
  _ = business.add_supplier("Power", first_month: first_month)
  business
}

pub fn Business.list(self, month: Str) -> RequestList {
  json.decode<RequestList>(@read("/months/{month}").body)
}

// Returns each of a month's lines in brief, as in "Bill from Power: proposed [1]".
pub fn Business.lines(self, month: Str) -> List<Text> {
  @list(month).lines.map(line => {
    proposals = if line.proposals.is_empty() { "" } else { " {line.proposals}" }
    "{line.description}: {line.status}{proposals}"
  })
}

// Returns just the id and the status of each, as in "supplier-1 missing".
pub fn Business.line_ids(self, month: Str) -> List<Text> {
  @list(month).lines.map(line => "{line.id} {line.status}")
}

pub fn Business.confirm(self, month: Str, line: Str, document_id: Int) -> Reply {
  @decide("{month}/matches", line, document_id)
}

pub fn Business.reject(self, month: Str, line: Str, document_id: Int) -> Reply {
  @decide("{month}/rejections", line, document_id)
}

pub fn Business.undo(self, decision_id: Int) -> Reply {
  @bookkeeper.delete("{@path}/decisions/{decision_id}")
}

fn Business.decide(self, path: Str, line: Str, document_id: Int) -> Reply {
  proposal = json.object().put("line", line).put("document_id", document_id).finish()
  @bookkeeper.post("{@path}/months/{path}", `{"proposals":[` + proposal + "]}")
}

pub fn Business.excuse(self, month: Str, line: Str, reason: Str = "Explained") -> Reply {
  body = json.object().put("line", line).put("reason", reason).finish()
  @bookkeeper.post("{@path}/months/{month}/excuses", body)
}

pub fn Business.excuse_part(self, month: Str, line: Str, first: Int, last: Int) -> Reply {
  body = json.object()
    .put("line", line)
    .put("reason", "Canceled")
    .object("numbers", json.object().put("first", first).put("last", last))
  @bookkeeper.post("{@path}/months/{month}/excuses", body.finish())
}

pub fn Business.excuse_for_good(self, month: Str, line: Str) -> Reply {
  body = json.object().put("line", line).put("reason", "Order canceled").put("is_for_good", true)
  @bookkeeper.post("{@path}/months/{month}/excuses", body.finish())
}

// Adds a client who numbers its invoices FV/1, FV/2 and so on.
pub fn add_seller(name: Str) -> Business {
  business = add_client(name)
  _ = business.add_numbering(`FV/{n}`)
  business
}

// Submits a batch of sales invoices, each with its position and its date.
pub fn Business.sell(self, sales: [(Int, Str)]) {
  papers = sales.map(((position, issued_on)) => @invoice("FV/{position}", issued_on))
  expect @submit(papers).status() == 200
}

pub const dated: Str = `FV/{n}/{MM}/{YYYY}`

// Submits a batch of numbers that fit `dated`, each issued in the month that it names.
pub fn Business.sell_dated(self, numbers: [Str]) -> Reply {
  @submit(numbers.map(number => {
    parts = number.split('/').list()
    @invoice(number, "{parts[3]}-{parts[2]}-15")
  }))
}

pub fn gap(first: Int, last: Int) -> Text { "numbers-{first}-{last}-" + `FV/{n}` }

pub fn Business.close(self, month: Str) -> Reply {
  @bookkeeper.post("{@path}/months/{month}/close", "")
}

pub fn Business.withdraw(self, document_id: Int) -> Reply {
  @bookkeeper.post("{@path}/documents/{document_id}/withdraw", `{"reason":"Mistyped"}`)
}

data NewAmendment is Json { reason: Text, document: Paper }

pub fn Business.amend(self, document_id: Int, document: Paper, reason: Str = "Mistyped") -> Reply {
  body = json.encode(NewAmendment { reason, document })
  @bookkeeper.post("{@path}/documents/{document_id}/amendments", body)
}

// Adds a client from October 2026, who numbers its invoices FV/1/2026, FV/2/2026 and so on.
pub fn add_from_october(name: Str) -> Business {
  business = add_client(name, first_month: "2026-10")
  _ = business.add_numbering(`FV/{n}/{YYYY}`)
  business
}

pub fn Business.sale(self, position: Int, issued_on: Str = "2026-10-10") -> Paper {
  Paper { ..@invoice("FV/{position}/2026", issued_on), gross: 100 }
}

pub fn gap_in_2026(first: Int, last: Int) -> Text { gap(first, last) + "/2026" }

data ShownMonth is Json { month: Text, state: Text, blocker_count: Int, blockers: List<LineView> }

// Returns the first client's months in the overview in brief, as in "2026-10 ready" or
// "2026-11 blocked: supplier-1". Each has to show as many blockers as it counts.
pub fn overview_in_brief(query: Str = "") -> List<Text> {
  months = partner().get("/overview{query}").json_at("items.0.months")
  json.decode<List<ShownMonth>>(months).map(shown => {
    expect shown.blockers.size == shown.blocker_count
    ids = shown.blockers.map(line => line.id).join(", ")
    if ids.is_empty() {
      "{shown.month} {shown.state}"
    } else {
      "{shown.month} {shown.state}: {ids}"
    }
  })
}
