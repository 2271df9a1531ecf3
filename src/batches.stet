// Takes in a batch of documents, and counts each once.
import json { Json }
import sql { Row }
import time { YearMonth }
import server/db { Tx }
import server/http
import server/verbs { Verbs }
import ./access { Credential, File, Viewer }
import ./amendments
import ./api
import ./closings
import ./conflicts { NewConflict, Standing }
import ./excuses
import ./filing { Content, Count, Filed, Identity, Submitted }
import ./late
import ./months
import ./numberings { Numbering }

pub fn add_routes(edit router: http.Router<Credential>) {
  router.with(filing.limits, large => large.change("POST /clients/:client/batches", submit))
}

type BatchItems = List<Submitted> where 1 <= it.size <= 1000, "must have 1 to 1000 documents"
data Batch is Json { documents: BatchItems }

// A conflict is a duplicate whose details differ. The ones on file stand.
type Outcome = added | duplicate | conflict

data Result is Json { outcome: Outcome, document_id: Int, conflict_id: Int? = none }
data Receipt is Json { results: List<Result> }

fn submit(viewer: Viewer, edit tx: Tx, batch: Batch) -> Receipt {
  // Each document is saved as late for just those of its months that this client has closed.
  claim before save(_, submitter, saved) {
    any closings.closed_months(_, file) returned closed {
      identical(file, submitter.file) and every document in saved {
        document.late_for == late.months_affected(document.content.details, closed)
      }
    }
  }

  (today, known_numberings) = (months.today(), numberings.load(edit tx, viewer.file))
  var documents = List<Content>()
  for at, submitted in batch.documents {
    path = "documents[{at}]"
    var document = filing.checked(submitted, path, viewer.file.client, today)
    is_sale = submitted.seller_tax_id == viewer.file.client.tax_id
    if is_sale {
      document.place_in(known_numberings, path) catch e {
        // An amended document's repeat is known even if its numbering has been removed.
        key = document.version_key()
        if not repeats_of_amended(edit tx, viewer.file, [key], [document]).has(key) { fail e }
      }
    }

    documents.push(document)
  }

  keys = documents.map(document => document.version_key())
  repeats = repeats_of_amended(edit tx, viewer.file, keys, documents)
  is_first = first_sightings(
    List<Identity?>.filled_by(keys.size, at => if repeats.has(keys[at]) {
      none
    } else {
      documents[at].identity
    }),
    Set.of(on_file(edit tx, viewer.file, documents).keys()),
  )

  var fresh = List<Content>(), taken = counts_on_file(edit tx, viewer.file, documents)
  for at, document in documents {
    if not is_first[at] { continue }
    if document.count() is some(count) {
      if taken.has(count) {
        fail api.bad_field("documents[{at}].number", "has the count of another in its series")
      }

      taken.add(count)
    }

    fresh.push(document)
  }

  conflicts.end(edit tx, viewer, fresh)
  filing.check_quota(edit tx, viewer.file, fresh.sum(document => 1 + document.details.settles.size))
  save(edit tx, viewer, as_new_documents(edit tx, viewer, known_numberings, fresh))

  filed = on_file(edit tx, viewer.file, documents)
  var runs = excuses.runs_in(edit tx, viewer.file, fresh.filter_map(content => content.series))
  for content in fresh {
    count = content.count() else continue
    id = filed.get(content.identity)?.id else panic("it has just been added")
    runs.end_around(edit tx, viewer, count, id)
  }

  var results = List<Result>(), found = List<NewConflict>()
  for at, document in documents {
    kept = filed.get(document.identity)
    if kept is some(same) and same.details == document.details {
      outcome: Outcome = if is_first[at] { :added } else { :duplicate }
      results.push(Result { outcome, document_id: same.id })
    } else if repeats.get(keys[at]) is some(result) {
      results.push(result)
    } else {
      other = kept else panic("it was on file, or has just been added")
      results.push(Result { outcome: :conflict, document_id: other.id })
      found.push(conflicts.between(document, other))
    }
  }

  conflict_ids = conflicts.keep(edit tx, viewer, found)
  for at, edit result in results {
    if conflict_ids.get(keys[at]) is some(id) { result.conflict_id = id }
  }

  Receipt { results }
}

// Returns the result for each version that repeats an amended document, whatever has its number
// now. `keys` has each document's version key, by which the results are found.
fn repeats_of_amended(
  edit tx: Tx,
  file: File,
  keys: [Text],
  documents: [Content],
) -> Map<Text, Result> {
  var repeats = Map<Text, Result>()
  for key, document_id in amendments.earlier_versions(edit tx, file, keys) {
    repeats[key] = Result { outcome: :duplicate, document_id }
  }

  for Standing { key, id, document_id } in conflicts.lasting(edit tx, file, keys, documents) {
    repeats[key] = Result { outcome: :conflict, document_id, conflict_id: id }
  }

  repeats
}

data NewDocument is Row {
  content: Content,
  fills_gap: Bool,
  late_for: List<YearMonth>,
  submitted_by: Int,
}

fn as_new_documents(
  edit tx: Tx,
  viewer: Viewer,
  known: [Numbering],
  fresh: [Content],
) -> List<NewDocument> {
  series = fresh.filter_map(content => content.series)
  ends = filing.ends_of(edit tx, series, viewer.file.documents())
  closed = closings.closed_months(edit tx, viewer.file)
  fresh.map(content => NewDocument {
    content,
    fills_gap: content.fills_gap(ends, known, viewer.file.client.term()),
    late_for: late.months_affected(content.details, closed),
    submitted_by: viewer.account_id,
  })
}

fn save(edit tx: Tx, viewer: Viewer, fresh: [NewDocument]) {
  _ = tx.insert_all(viewer.documents_to_add(), fresh)
}

// Says of each document whether it's neither on file nor earlier in the batch. A none stands for a
// repeat of an amended one, which is never new and keeps no other from being so.
fn first_sightings(batch: [Identity?], known: Set<Identity>) -> List<Bool> {
  claim result.size == batch.size
  claim every at in 0..batch.size {
    result[at]
      == (batch[at] is some(identity)
        and not known.has(identity)
        and not batch[..at].has(batch[at]))
  }

  var is_first = List<Bool>(), seen = Set<Identity>()
  for done, sent in batch {
    invariant is_first.size == done
    invariant every each: Identity { seen.has(each) == batch[..done].has(some(each)) }

    is_first.push(sent is some(identity) and not known.has(identity) and not seen.has(identity))
    if sent is some(identity) { seen.add(identity) }
  }

  is_first
}

fn on_file(edit tx: Tx, file: File, documents: [Content]) -> Map<Identity, Filed> {
  sellers = documents.map(document => document.identity.seller_tax_id)
  keys = documents.map(document => document.identity.number_key)

  // The limit makes Postgres look each one up by the index, where a join would scan the file.
  found = tx.all<Filed>("""
    select filed.* from unnest({sellers}::text[], {keys}::text[]) as wanted (seller, key),
      lateral (
        select * from {file.documents()}
        where seller_tax_id = wanted.seller and number_key = wanted.key limit 1) filed
    """)
  Map.of(found, filed => (filed.identity, filed))
}

fn counts_on_file(edit tx: Tx, file: File, documents: [Content]) -> Set<Count> {
  counts = documents.filter_map(document => document.count())
  (names, positions) = (counts.map(count => count.series), counts.map(count => count.position))
  Set.of(tx.all<Count>("""
    select wanted.* from unnest({names}::text[], {positions}::bigint[]) as wanted (series, position),
      lateral (
        select 1 from {file.documents()}
        where series = wanted.series and position = wanted.position limit 1) filed
    """))
}
