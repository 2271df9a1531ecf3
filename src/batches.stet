// Takes in a batch of documents, and counts each once. repeats.stet says which are repeats.
import error
import json { Json }
import sql { Row }
import time { YearMonth }
import server/db { Tx }
import server/http
import server/verbs { Verbs }
import ./access { Client, Credential, File, Viewer }
import ./api
import ./closings
import ./conflicts
import ./excuses
import ./filing { Content, Count, Filed, Identity, Submitted }
import ./months
import ./numberings { Numbering }
import ./repeats { Sorted, Submission }

pub fn add_routes(edit router: http.Router<Credential>) {
  router.with(filing.limits, large => large.change("POST /clients/:client/batches", submit))
}

type BatchItems = List<Submitted> where 1 <= it.size <= 1000, "must have 1 to 1000 documents"
data Batch is Json { documents: BatchItems }

type Outcome = added | duplicate | conflict

data Result is Json { outcome: Outcome, document_id: Int, conflict_id: Int? = none }
data Receipt is Json { results: List<Result> }

fn submit(viewer: Viewer, edit tx: Tx, batch: Batch) -> Receipt {
  // Each document is saved as late for just those of its months that this client has closed.
  claim before save(_, submitter, saved) {
    any closings.closed_months(_, file) returned closed {
      identical(file, submitter.file) and every document in saved {
        document.late_for == document.content.details.months_among(closed)
      }
    }
  }

  known = numberings.load(edit tx, viewer.file)
  sorted = check_and_sort(edit tx, viewer.file, known, batch)
  add_documents(edit tx, viewer, known, sorted)

  holders = filing.on_file(edit tx, viewer.file, sorted.map(each => each.content.identity))
  end_excuses(edit tx, viewer, sorted, holders)
  add_conflicts(edit tx, viewer, sorted, holders)
  receipt_for(edit tx, viewer.file, sorted, holders)
}

// ## Checking

// Refuses the batch at its first invalid document, or else at the first whose count is taken.
fn check_and_sort(edit tx: Tx, file: File, known: [Numbering], batch: Batch) -> List<Sorted> {
  (submissions, later_refusal) = check_each(batch, file.client, known)
  history = repeats.look_up(edit tx, file, submissions)

  // An amended document's repeat is known even if its numbering has been removed.
  for at, submission in submissions {
    if submission.content.lacks_numbering(file.client)
        and not history.repeats_amended_document(submission) {
      fail filing.no_numbering("documents[{at}]")
    }
  }

  if later_refusal is some(refusal) { fail refusal }

  sorted = history.sort(submissions)
  check_counts(edit tx, file, sorted)
  sorted
}

// Fails at an invalid document, unless a sale that lacks a numbering came before it. Only the
// file's history can say which of the two is to blame, so this then returns the refusal, along with
// the documents before it.
fn check_each(
  batch: Batch,
  client: Client,
  known: [Numbering],
) -> (List<Submission>, error.Error?) {
  today = months.today()
  var submissions = List<Submission>()
  for at, submitted in batch.documents {
    content = filing.checked(submitted, "documents[{at}]", client, known, today) catch refusal {
      if not submissions.any(each => each.content.lacks_numbering(client)) { fail refusal }
      return (submissions, refusal)
    }

    submissions.push(Submission { key: content.version_key(), content })
  }

  (submissions, none)
}

fn check_counts(edit tx: Tx, file: File, sorted: [Sorted]) {
  var taken = counts_on_file(edit tx, file, sorted.filter_map(new_count))
  for at, each in sorted {
    count = new_count(each) else continue
    if taken.has(count) {
      fail api.bad_field("documents[{at}].number", "has the count of another in its series")
    }

    taken.add(count)
  }
}

// Only a sales invoice that's being added has one.
fn new_count(sorted: Sorted) -> Count? {
  if sorted.finding == :new { sorted.content.count() } else { none }
}

fn counts_on_file(edit tx: Tx, file: File, counts: [Count]) -> Set<Count> {
  (names, positions) = (counts.map(count => count.series), counts.map(count => count.position))
  Set.of(tx.all<Count>("""
    select wanted.* from unnest({names}::text[], {positions}::bigint[]) as wanted (series, position),
      lateral (
        select 1 from {file.documents()}
        where series = wanted.series and position = wanted.position limit 1) filed
    """))
}

// ## Saving

data NewDocument is Row {
  content: Content,
  fills_gap: Bool,
  late_for: List<YearMonth>,
  submitted_by: Int,
}

fn add_documents(edit tx: Tx, viewer: Viewer, known: [Numbering], sorted: [Sorted]) {
  file = viewer.file
  fresh = sorted.filter(each => each.finding == :new)
  conflicts.end(edit tx, viewer, fresh.map(each => each.key))
  filing.check_quota(edit tx, file, fresh.sum(each => 1 + each.content.details.settles.size))

  series = fresh.filter_map(each => each.content.series)
  ends = filing.ends_of(edit tx, series, file.documents())
  closed = closings.closed_months(edit tx, file)
  save(edit tx, viewer, fresh.map(each => NewDocument {
    content: each.content,
    fills_gap: each.content.fills_gap(ends, known, file.client.term()),
    late_for: each.content.details.months_among(closed),
    submitted_by: viewer.account_id,
  }))
}

fn save(edit tx: Tx, viewer: Viewer, fresh: [NewDocument]) {
  _ = tx.insert_all(viewer.documents_to_add(), fresh)
}

// The documents on file by their seller and number, once the batch's own have been added.
type Holders = Map<Identity, Filed>

fn holder_of(sorted: Sorted, holders: Holders) -> read Filed {
  holders.get(sorted.content.identity) else panic("it was on file, or has just been added")
}

fn end_excuses(edit tx: Tx, viewer: Viewer, sorted: [Sorted], holders: Holders) {
  var runs =
    excuses.runs_in(edit tx, viewer.file, sorted.filter_map(each => new_count(each)?.series))
  for each in sorted {
    if new_count(each) is some(count) {
      runs.end_around(edit tx, viewer, count, holder_of(each, holders).id)
    }
  }
}

fn add_conflicts(edit tx: Tx, viewer: Viewer, sorted: [Sorted], holders: Holders) {
  conflicts.keep(edit tx, viewer, sorted.filter_map(each => {
    if each.finding != :differs_from_holder { return none }
    conflicts.between(each.content, holder_of(each, holders))
  }))
}

// ## Answering

table outcome_of(finding: repeats.Finding) -> Outcome {
  :new                                         => :added
  :same_as_holder or :earlier_version(_)       => :duplicate
  :differs_from_holder or :lasting_conflict(_) => :conflict
}

fn receipt_for(edit tx: Tx, file: File, sorted: [Sorted], holders: Holders) -> Receipt {
  keys: List<Text> =
    sorted.filter_map(each => if outcome_of(each.finding) == :conflict { each.key } else { none })
  conflict_ids = Map.of(conflicts.standing(edit tx, file, keys), kept => (kept.key, kept.id))

  Receipt {
    results: sorted.map(each => Result {
      outcome: outcome_of(each.finding),
      document_id: match each.finding {
        :earlier_version(id) | :lasting_conflict(id) => id
        :new | :same_as_holder | :differs_from_holder => holder_of(each, holders).id
      },
      conflict_id: conflict_ids.get(each.key),
    }),
  }
}
