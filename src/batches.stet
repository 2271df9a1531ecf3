// Takes in a batch of documents, and counts each once.
import codec
import error
import format { Flat }
import json { Json }
import sha256
import sql { Row }
import time { Date, YearMonth }
import server/db { Tx }
import server/http
import server/row
import server/verbs { Verbs }
import ./access { Credential, Documents, File, Viewer }
import ./amendments
import ./api
import ./closings
import ./conflicts { NewConflict, Standing }
import ./documents { Details, Kind, Money, Version }
import ./late
import ./months { Month }
import ./numberings { Numbering }
import ./numbers { Number }
import ./tax_ids { TaxId }

pub const limits = http.Options { max_body: 2_000_000, cpu: 5s }

pub fn add_routes(edit router: http.Router<Credential>) {
  router.with(limits, large => large.change("POST /clients/:client/batches", submit))
}

// A request list is worked out from all of a client's documents, so they have to fit in memory.
// Each advance that a final invoice names counts as one more, and so does each standing conflict.
const max_documents = 100_000

type Gross = Money where -1_000_000_000_000 < it < 1_000_000_000_000

type Currency = Text
  where it.size == 3 and it.bytes.all(byte => byte is 'A'..='Z'), "must be three capital letters"

type Settled = List<Number> where it.size <= 100, "must have at most 100 numbers"

pub data Submitted is Json {
  seller_tax_id: TaxId,
  number: Number,
  kind: Kind = :invoice,
  settles: Settled = [],
  issued_on: Date,
  covers_from: Month?,
  covers_to: Month?,
  gross: Gross,
  currency: Currency = "PLN",
}

type BatchItems = List<Submitted> where 1 <= it.size <= 1000, "must have 1 to 1000 documents"
data Batch is Json { documents: BatchItems }

// Two submissions are of one document if they agree on this.
pub data Identity is Row { seller_tax_id: Text, number_key: Text }

pub data NewDocument is Row {
  identity: Identity,
  number: Text,
  numbering_id: Int? = none,  // Only a sales invoice has this, a series and a position.
  series: Text? = none,
  position: Int? = none,
  fills_gap: Bool = false,
  late_for: List<YearMonth> = [],
  details: Details,
  submitted_by: Int,
}

pub fn NewDocument.version(self) -> Version {
  Version { seller_tax_id: @identity.seller_tax_id, number: @number, details: Flat(@details) }
}

// Two submissions are one version of a document if they have the same key, however they're spelled.
// Keys are stored, so this can't change. None of the parts has a space or a comma.
pub fn NewDocument.version_key(self) -> Text {
  Details { kind, settles, issued_on, covers_from, covers_to, gross, currency } = @details
  identity = "{@identity.seller_tax_id} {@identity.number_key}"
  details = "{kind} {settles.join(",")} {issued_on} {covers_from} {covers_to} {gross} {currency}"
  codec.hex(sha256.sha256("{identity} {details}"))
}

pub data Filed is Row { id: Int, identity: Identity, details: Details }

// A conflict is a duplicate whose details differ. The ones on file stand.
type Outcome = added | duplicate | conflict

data Result is Json { outcome: Outcome, document_id: Int, conflict_id: Int? = none }
data Receipt is Json { results: List<Result> }

fn submit(viewer: Viewer, edit tx: Tx, batch: Batch) -> Receipt {
  // Each document is saved as late for just those of its months that this client has closed.
  claim before save(_, submitter, saved) {
    any closings.closed_months(_, file) returned closed {
      identical(file, submitter.file) and every document in saved {
        document.late_for == late.months_affected(document.details, closed)
      }
    }
  }

  (today, known_numberings) = (months.today(), numberings.load(edit tx, viewer.file))
  var documents = List<NewDocument>()
  for at, submitted in batch.documents {
    path = "documents[{at}]"
    var document = checked(submitted, path, viewer, today)
    is_sale = submitted.seller_tax_id == viewer.file.client.tax_id
    if is_sale {
      document.place_in(known_numberings, path) catch e {
        // An amended document's repeat is known even if its numbering has been removed.
        key = document.version_key()
        if not repeats_of_amended(edit tx, viewer.file, [key], [document]).has(key) { fail e }
      }
    }

    documents.push(document)
  }

  keys = documents.map(document => document.version_key())
  repeats = repeats_of_amended(edit tx, viewer.file, keys, documents)
  is_first = first_sightings(
    List<Identity?>.filled_by(keys.size, at => if repeats.has(keys[at]) {
      none
    } else {
      documents[at].identity
    }),
    Set.of(on_file(edit tx, viewer.file, documents).keys()),
  )

  var fresh = List<NewDocument>(), taken = counts_on_file(edit tx, viewer.file, documents)
  for at, document in documents {
    if not is_first[at] { continue }
    if document.count() is some(count) {
      if taken.has(count) {
        fail api.bad_field("documents[{at}].number", "has the count of another in its series")
      }

      taken.add(count)
    }

    fresh.push(document)
  }

  conflicts.end(edit tx, viewer, fresh)
  check_quota(edit tx, viewer.file, fresh.sum(document => 1 + document.details.settles.size))
  mark_gap_fillers(edit tx, viewer.file, viewer.file.documents(), known_numberings, edit fresh)
  mark_late(edit tx, viewer.file, edit fresh)
  save(edit tx, viewer, fresh)

  filed = on_file(edit tx, viewer.file, documents)
  end_excuses(edit tx, viewer, fresh, document => {
    filed.get(document.identity)?.id else panic("it has just been added")
  })

  var results = List<Result>(), found = List<NewConflict>()
  for at, document in documents {
    kept = filed.get(document.identity)
    if kept is some(same) and same.details == document.details {
      outcome: Outcome = if is_first[at] { :added } else { :duplicate }
      results.push(Result { outcome, document_id: same.id })
    } else if repeats.get(keys[at]) is some(result) {
      results.push(result)
    } else {
      other = kept else panic("it was on file, or has just been added")
      results.push(Result { outcome: :conflict, document_id: other.id })
      found.push(conflicts.between(document, other))
    }
  }

  conflict_ids = conflicts.keep(edit tx, viewer, found)
  for at, edit result in results {
    if conflict_ids.get(keys[at]) is some(id) { result.conflict_id = id }
  }

  Receipt { results }
}

// Returns the result for each version that repeats an amended document, whatever has its number
// now. `keys` has each document's version key, by which the results are found.
fn repeats_of_amended(
  edit tx: Tx,
  file: File,
  keys: [Text],
  documents: [NewDocument],
) -> Map<Text, Result> {
  var repeats = Map<Text, Result>()
  for key, document_id in amendments.earlier_versions(edit tx, file, keys) {
    repeats[key] = Result { outcome: :duplicate, document_id }
  }

  for Standing { key, id, document_id } in conflicts.lasting(edit tx, file, keys, documents) {
    repeats[key] = Result { outcome: :conflict, document_id, conflict_id: id }
  }

  repeats
}

fn save(edit tx: Tx, viewer: Viewer, fresh: [NewDocument]) {
  _ = tx.insert_all(viewer.documents_to_add(), fresh)
}

// `path` says where the document is in the request, for an error.
pub fn checked(submitted: Submitted, path: Str, viewer: Viewer, today: Date) -> NewDocument {
  Submitted { seller_tax_id, number, kind, issued_on, gross, currency, .. } = submitted

  // A client's own id can't be changed, so it's accepted even if it was stored with a label.
  if seller_tax_id.has_label() and seller_tax_id != viewer.file.client.tax_id {
    fail api.bad_field("{path}.seller_tax_id", "must have no label, such as NIP or VAT")
  }

  if issued_on.year < 2000 or issued_on > today {
    fail api.bad_field("{path}.issued_on", "must be from the year 2000 up to today")
  }

  (covers_from, covers_to) = match (submitted.covers_from, submitted.covers_to) {
    (none, none) => (issued_on.year_month(), issued_on.year_month())
    (some(first), some(last)) if first <= last => (first, last)
    else =>
      fail api.bad_field("{path}.covers_to", "must come with covers_from, and not be before it")
  }

  settles = Set.of(submitted.settles.map(advance => numbers.key(advance))).keys().sorted()
  if (kind == :final) == settles.is_empty() {
    fail api.bad_field("{path}.settles", "is needed for a final invoice, and for no other")
  }

  NewDocument {
    identity: Identity { seller_tax_id: "{seller_tax_id}", number_key: numbers.key(number) },
    number,
    details: Details { kind, settles, issued_on, covers_from, covers_to, gross, currency },
    submitted_by: viewer.account_id,
  }
}

// A sales invoice that fitted no numbering would escape the search for gaps, so it's refused.
pub fn NewDocument.place_in(edit self, known: [Numbering], path: Str) {
  (id, place) = numberings.place_of(known, @number)
    else fail api.bad_field("{path}.number", "doesn't fit any of the client's numberings")
  @numbering_id = id
  @series = place.series
  @position = place.position
}

// Says of each document whether it's neither on file nor earlier in the batch. A none stands for a
// repeat of an amended one, which is never new and keeps no other from being so.
fn first_sightings(batch: [Identity?], known: Set<Identity>) -> List<Bool> {
  claim result.size == batch.size
  claim every at in 0..batch.size {
    result[at]
      == (batch[at] is some(identity)
        and not known.has(identity)
        and not batch[..at].has(batch[at]))
  }

  var is_first = List<Bool>(), seen = Set<Identity>()
  for done, sent in batch {
    invariant is_first.size == done
    invariant every each: Identity { seen.has(each) == batch[..done].has(some(each)) }

    is_first.push(sent is some(identity) and not known.has(identity) and not seen.has(identity))
    if sent is some(identity) { seen.add(identity) }
  }

  is_first
}

fn on_file(edit tx: Tx, file: File, documents: [NewDocument]) -> Map<Identity, Filed> {
  sellers = documents.map(document => document.identity.seller_tax_id)
  keys = documents.map(document => document.identity.number_key)

  // The limit makes Postgres look each one up by the index, where a join would scan the file.
  found = tx.all<Filed>("""
    select filed.* from unnest({sellers}::text[], {keys}::text[]) as wanted (seller, key),
      lateral (
        select * from {file.documents()}
        where seller_tax_id = wanted.seller and number_key = wanted.key limit 1) filed
    """)
  Map.of(found, filed => (filed.identity, filed))
}

// Where a count runs on, FV/15/07/2026 and FV/15/08/2026 are two numbers with one of these.
data Count is Row { series: Text, position: Int }

fn NewDocument.count(self) -> Count? { Count { series: try @series, position: try @position } }

fn counts_on_file(edit tx: Tx, file: File, documents: [NewDocument]) -> Set<Count> {
  counts = documents.filter_map(document => document.count())
  (names, positions) = (counts.map(count => count.series), counts.map(count => count.position))
  Set.of(tx.all<Count>("""
    select wanted.* from unnest({names}::text[], {positions}::bigint[]) as wanted (series, position),
      lateral (
        select 1 from {file.documents()}
        where series = wanted.series and position = wanted.position limit 1) filed
    """))
}

data Ends is Row { series: Text?, lowest: Int?, highest: Int? }

// A new invoice fills a gap if its series has a number on each side of it, among the `others`.
pub fn mark_gap_fillers(
  edit tx: Tx,
  file: File,
  others: sql.Rows<Documents>,
  known: [Numbering],
  edit fresh: List<NewDocument>,
) {
  names = fresh.filter_map(document => document.series)
  found = tx.all<Ends>("""
    select series, min(position) as lowest, max(position) as highest from {others}
    where series = any({names}) group by series
    """)
  by_series = Map.of(found, ends => (ends.series, (ends.lowest, ends.highest)))

  for edit document in fresh {
    position = document.position else continue
    if by_series.get(document.series) is some((some(lowest), some(highest))) {
      is_from_one = numberings.start_of(known, document.number, file.client.term()) is not none
      document.fills_gap = (if is_from_one { 0 } else { lowest }) < position < highest
    }
  }
}

data ExcusedRun is Row { id: Int, series: Text?, first_number: Int?, last_number: Int? }

// Say that 90 was typed for 9, and 9 to 89 were excused. That would hide every real gap to come, so
// the first new invoice among an excuse's numbers ends it, even if a month was closed on it.
pub fn end_excuses(
  edit tx: Tx,
  viewer: Viewer,
  fresh: [NewDocument],
  id_of: fn(NewDocument) -> Int,
) {
  var arrivals = Map<Text, List<(Int, Int)>>()
  for document in fresh {
    Count { series, position } = document.count() else continue
    arrivals.get_or_insert(series, []).push((position, id_of(document)))
  }

  runs = tx.all<ExcusedRun>("""
    select id, series, first_number, last_number from {viewer.file.decisions()}
    where verdict = 'excused' and series = any({arrivals.keys()}) and first_number < last_number
    order by id
    """)
  for run in runs {
    ExcusedRun { id, series: some(series), first_number: some(first), last_number: some(last) } =
      run else panic("a gap's excuse has its numbers")
    in_series = arrivals.get(series) else panic("only those series were asked for")
    if in_series.first_where(((position, _)) => first <= position <= last)
        is some((_, document_id)) {
      tx.execute(viewer.end_excuse(id, document_id))
    }
  }
}

fn mark_late(edit tx: Tx, file: File, edit fresh: List<NewDocument>) {
  closed = closings.closed_months(edit tx, file)
  for at, edit document in fresh {
    invariant every done in fresh[..at] {
      done.late_for == late.months_affected(done.details, closed)
    }

    document.late_for = late.months_affected(document.details, closed)
  }
}

pub fn check_quota(edit tx: Tx, file: File, added: Int) {
  count = row.required(tx.one<Int>("""
    select coalesce(sum(1 + cardinality(settles)), 0) + (select count(*) from {file.conflicts()})
    from {file.documents()}
    """))
  if count + added > max_documents {
    fail error.conflict("a client can have {max_documents} documents", code: "too_many_documents")
  }
}
