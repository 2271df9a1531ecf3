// What it takes to put a document on file, whether a batch or an amendment brings it.
import codec
import error
import format { Flat }
import json { Json }
import sha256
import sql { Row }
import time { Date }
import server/db { Tx }
import server/http
import server/row
import ./access { Client, Documents, File }
import ./api
import ./documents { Details, Kind, Money, Version }
import ./months { Month, Term }
import ./numberings { Numbering }
import ./numbers { Number }
import ./tax_ids { TaxId }

pub const limits = http.Options { max_body: 2_000_000, cpu: 5s }

// A request list is worked out from all of a client's documents, so they have to fit in memory.
// Each advance that a final invoice names counts as one more, and so does each standing conflict.
const max_documents = 100_000

type Gross = Money where -1_000_000_000_000 < it < 1_000_000_000_000

type Currency = Text
  where it.size == 3 and it.bytes.all(byte => byte is 'A'..='Z'), "must be three capital letters"

type Settled = List<Number> where it.size <= 100, "must have at most 100 numbers"

pub data Submitted is Json {
  seller_tax_id: TaxId,
  number: Number,
  kind: Kind = :invoice,
  settles: Settled = [],
  issued_on: Date,
  covers_from: Month?,
  covers_to: Month?,
  gross: Gross,
  currency: Currency = "PLN",
}

// Two submissions are of one document if they agree on this.
pub data Identity is Row { seller_tax_id: Text, number_key: Text }

// What a document says, and where that puts it among the client's sales. A submission has this,
// and so does a document on file.
pub data Content is Row {
  identity: Identity,
  number: Text,
  numbering_id: Int? = none,  // Only a sales invoice has this, a series and a position.
  series: Text? = none,
  position: Int? = none,
  details: Details,
}

pub fn Content.version(self) -> Version {
  Version { seller_tax_id: @identity.seller_tax_id, number: @number, details: Flat(@details) }
}

// Two submissions are one version of a document if they have the same key, however they're spelled.
// Keys are stored, so this can't change. None of the parts has a space or a comma.
pub fn Content.version_key(self) -> Text {
  Details { kind, settles, issued_on, covers_from, covers_to, gross, currency } = @details
  identity = "{@identity.seller_tax_id} {@identity.number_key}"
  details = "{kind} {settles.join(",")} {issued_on} {covers_from} {covers_to} {gross} {currency}"
  codec.hex(sha256.sha256("{identity} {details}"))
}

pub data Filed is Row { id: Int, identity: Identity, details: Details }

// Finds the live document that has each of those sellers and numbers, where there is one.
pub fn on_file(edit tx: Tx, file: File, identities: [Identity]) -> Map<Identity, Filed> {
  sellers = identities.map(identity => identity.seller_tax_id)
  keys = identities.map(identity => identity.number_key)

  // The limit makes Postgres look each one up by the index, where a join would scan the file.
  found = tx.all<Filed>("""
    select filed.* from unnest({sellers}::text[], {keys}::text[]) as wanted (seller, key),
      lateral (
        select * from {file.documents()}
        where seller_tax_id = wanted.seller and number_key = wanted.key limit 1) filed
    """)
  Map.of(found, filed => (filed.identity, filed))
}

// Checks a document, and places a sale in its series if one of the numberings fits. `path` says
// where the document is in the request, for an error.
pub fn checked(
  submitted: Submitted,
  path: Str,
  client: Client,
  known: [Numbering],
  today: Date,
) -> Content {
  Submitted { seller_tax_id, number, kind, issued_on, gross, currency, .. } = submitted

  // A client's own id can't be changed, so it's accepted even if it was stored with a label.
  if seller_tax_id.has_label() and seller_tax_id != client.tax_id {
    fail api.bad_field("{path}.seller_tax_id", "must have no label, such as NIP or VAT")
  }

  if issued_on.year < 2000 or issued_on > today {
    fail api.bad_field("{path}.issued_on", "must be from the year 2000 up to today")
  }

  (covers_from, covers_to) = match (submitted.covers_from, submitted.covers_to) {
    (none, none) => (issued_on.year_month(), issued_on.year_month())
    (some(first), some(last)) if first <= last => (first, last)
    else =>
      fail api.bad_field("{path}.covers_to", "must come with covers_from, and not be before it")
  }

  settles = Set.of(submitted.settles.map(advance => numbers.key(advance))).keys().sorted()
  if (kind == :final) == settles.is_empty() {
    fail api.bad_field("{path}.settles", "is needed for a final invoice, and for no other")
  }

  content = Content {
    identity: Identity { seller_tax_id: "{seller_tax_id}", number_key: numbers.key(number) },
    number,
    details: Details { kind, settles, issued_on, covers_from, covers_to, gross, currency },
  }

  if seller_tax_id != client.tax_id { return content }
  (numbering_id, place) = numberings.place_of(known, number) else return content
  Content { ..content, numbering_id, series: place.series, position: place.position }
}

// A sales invoice that fitted no numbering would escape the search for gaps, so it can't be filed.
pub fn Content.lacks_numbering(self, client: Client) -> Bool {
  @series is none and @identity.seller_tax_id == "{client.tax_id}"
}

pub fn no_numbering(path: Str) -> error.Error {
  api.bad_field("{path}.number", "doesn't fit any of the client's numberings")
}

// Where a count runs on, FV/15/07/2026 and FV/15/08/2026 are two numbers with one of these.
pub data Count is Row { series: Text, position: Int }

pub fn Content.count(self) -> Count? { Count { series: try @series, position: try @position } }

pub data Ends is Row { series: Text?, lowest: Int?, highest: Int? }

// Finds the lowest and the highest count of each of those series, among these documents.
pub fn ends_of(edit tx: Tx, series: [Text], among: sql.Rows<Documents>) -> Map<Text?, Ends> {
  found = tx.all<Ends>("""
    select series, min(position) as lowest, max(position) as highest from {among}
    where series = any({series}) group by series
    """)
  Map.of(found, ends => (ends.series, ends))
}

// A new invoice fills a gap if its series had a number on each side of it.
pub fn Content.fills_gap(self, ends: Map<Text?, Ends>, known: [Numbering], term: Term) -> Bool {
  position = @position else return false
  some(Ends { lowest: some(lowest), highest: some(highest), .. }) =
    ends.get(@series) else return false
  is_from_one = numberings.start_of(known, @number, term) is not none
  (if is_from_one { 0 } else { lowest }) < position < highest
}

pub fn check_quota(edit tx: Tx, file: File, added: Int) {
  count = row.required(tx.one<Int>("""
    select coalesce(sum(1 + cardinality(settles)), 0) + (select count(*) from {file.conflicts()})
    from {file.documents()}
    """))
  if count + added > max_documents {
    fail error.conflict("a client can have {max_documents} documents", code: "too_many_documents")
  }
}
