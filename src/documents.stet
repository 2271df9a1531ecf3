// The documents that a client has submitted.
import format { Flat }
import json { Json }
import sql { Row }
import time { Date, YearMonth }
import server/db { Page, Tx }
import server/http
import server/verbs { Verbs }
import ./access { Credential, Viewer }
import ./api { Paging }
import ./months { Dates, Month }
import ./tax_ids { TaxId }

pub fn add_routes(edit router: http.Router<Credential>) {
  router.query("GET /clients/:client/documents", list_documents)
}

pub type Money = Decimal(2)

pub type Kind = invoice | advance | final
pub Kind is Row

// What a document says, apart from the seller and the number that identify it.
pub data Details is Json, Row {
  kind: Kind,
  settles: List<Text>,  // the keys of the numbers of a final invoice's advances, in order
  issued_on: Date,
  covers_from: YearMonth,
  covers_to: YearMonth,
  gross: Money,
  currency: Text,
}

pub fn Details.dates(self) -> Dates { Dates(@issued_on, @covers_from, @covers_to) }

// Returns those of the closed months that the document belongs to.
pub fn Details.months_among(self, closed: [YearMonth]) -> List<YearMonth> {
  claim every month in result { closed.has(month) }
  claim every month in closed {
    is_issued_in = @issued_on.year == month.year and @issued_on.month == month.month
    result.has(month) == (is_issued_in or @covers_from <= month <= @covers_to)
  }

  dates = @dates()
  closed.filter(month => dates.has(month))
}

// All that a document says, in the shape that it's submitted in.
pub data Version is Json { seller_tax_id: Text, number: Text, details: Flat<Details> }

pub data Document is Json, Row {
  id: Int,
  seller_tax_id: TaxId,
  number: Text,
  series: Text?,  // A sales invoice has this and a position.
  position: Int?,
  details: Details,
  received_at: Moment,
  late_for: List<YearMonth>,  // the months that it belongs to which were closed when it came
  withdrawal_reason: Text?,
}

// `id` may be repeated, as to read all of a line's proposals.
data Filter is http.Query { issued_in: Month? = none, id: List<Int> = [], withdrawn: Bool = false }

fn list_documents(viewer: Viewer, edit tx: Tx, filter: Filter, paging: Paging) -> Page<Document> {
  var rows = if filter.withdrawn {
    viewer.file.withdrawn_documents()
  } else {
    viewer.file.documents()
  }

  if not filter.id.is_empty() { rows = rows.where("id = any({filter.id})") }
  if filter.issued_in is some(month) {
    rows = rows.where("issued_on between {month.first_day()} and {month.last_day()}")
  }

  api.page_of_large<Document>(edit tx, rows, paging)
}
