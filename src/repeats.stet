// Says why each of a batch's submissions is a new document, a duplicate or a conflict.
import json { AsText }
import sql { Row }
import server/db { Tx }
import ./access { File }
import ./conflicts
import ./documents { Details, Version }
import ./filing { Content, Filed, Identity }

// `key` is the content's version key, which is worked out just once.
pub data Submission { content: Content, key: Text }

// A submission's holder is the live document with its seller and number, which may be one that came
// earlier in the same batch. The first of these that applies is the finding.
pub type Finding =
  // A duplicate, since its holder says just the same.
  | same_as_holder
  // Still the conflict that it was, since that one's document has said the same in all but seller
  // and number. An amendment may have freed the number, but filing it would count an invoice twice.
  | lasting_conflict(document_id: Int)
  // A duplicate of the document that said just that before it was amended.
  | earlier_version(document_id: Int)
  // A conflict. The holder's details stand.
  | differs_from_holder
  // It has no holder, so it's added.
  | new

pub data Sorted { content: Content, key: Text, finding: Finding }

// What a client's file knew of a batch's submissions before the batch came.
pub type History {
  on_file: Map<Identity, Filed>,

  // Each of these gives a document's id by a version's key.
  lasting_conflicts: Map<Text, Int>,
  earlier_versions: Map<Text, Int>,
}

pub fn History.sort(self, take batch: List<Submission>) -> List<Sorted> {
  // A submission is new just when it's no repeat: not of an amended document, of one on file, or of
  // one earlier in the batch. An amended document's repeat keeps no other from being new.
  claim result.size == (old batch).size
  claim every at, sent in old batch {
    result[at].content == sent.content and result[at].key == sent.key
  }

  claim every at, sent in old batch {
    (result[at].finding == :new)
      == (not @is_amended_repeat(sent) and not @is_held(sent.content.identity, (old batch)[..at]))
  }

  var sorted = List<Sorted>(), added = Map<Identity, Text>()
  for done, submission in take batch {
    invariant sorted.size == done
    invariant every identity: Identity {
      (@on_file.has(identity) or added.has(identity)) == @is_held(identity, (old batch)[..done])
    }

    invariant every at in 0..done {
      sent = (old batch)[at]
      (sorted[at].finding == :new)
        == (not @is_amended_repeat(sent) and not @is_held(sent.content.identity, (old batch)[..at]))
    }

    finding = @finding_for(submission, added)
    if finding == :new { added[submission.content.identity] = submission.key }
    sorted.push(Sorted { content: take submission.content, key: take submission.key, finding })
  }

  sorted
}

spec fn History.is_amended_repeat(self, sent: Submission) -> Bool {
  @lasting_conflicts.has(sent.key) or @earlier_versions.has(sent.key)
}

spec fn History.is_held(self, identity: Identity, earlier: [Submission]) -> Bool {
  @on_file.has(identity) or any sent in earlier {
    sent.content.identity == identity and not @is_amended_repeat(sent)
  }
}

// `added` has the version key of each document that the batch has brought so far.
fn History.finding_for(self, submission: Submission, added: Map<Identity, Text>) -> Finding {
  Submission { content, key } = submission
  filed: read Filed? = @on_file.get(content.identity)
  added_key = added.get(content.identity)

  if filed?.details == content.details or added_key == key { return :same_as_holder }
  if @lasting_conflicts.get(key) is some(id) { return :lasting_conflict(id) }
  if @earlier_versions.get(key) is some(id) { return :earlier_version(id) }
  if filed is none and added_key is none { :new } else { :differs_from_holder }
}

pub fn History.repeats_amended_document(self, submission: Submission) -> Bool {
  @lasting_conflicts.has(submission.key) or @earlier_versions.has(submission.key)
}

// ## Looking a batch up

pub fn look_up(edit tx: Tx, file: File, batch: [Submission]) -> History {
  History {
    lasting_conflicts: lasting_conflicts(edit tx, file, batch),
    earlier_versions: earlier_versions(edit tx, file, batch.map(each => each.key)),
    on_file: filing.on_file(edit tx, file, batch.map(each => each.content.identity)),
  }
}

fn lasting_conflicts(edit tx: Tx, file: File, batch: [Submission]) -> Map<Text, Int> {
  standing = conflicts.standing(edit tx, file, batch.map(each => each.key))
  if standing.is_empty() { return Map() }

  disputed = Map.of(standing, conflict => (conflict.key, conflict.document_id))
  said = details_on_record(edit tx, file, disputed.values())
  var lasting = Map<Text, Int>()
  for Submission { content, key } in batch {
    if disputed.get(key) is some(id) and said.has((id, content.details)) { lasting[key] = id }
  }

  lasting
}

data Recorded is Row { document_id: Int, before: AsText<Version>, after: AsText<Version> }

// Returns the details of each version of those documents that are live and have been amended.
fn details_on_record(edit tx: Tx, file: File, ids: [Int]) -> Set<(Int, Details)> {
  var said = Set<(Int, Details)>()
  for Recorded { document_id, before, after } in tx.all<Recorded>("""
    select document_id, before, after from {file.amendments()}
    where document_id = any({ids})
      and exists (select 1 from {file.documents()} where document.id = amendment.document_id)
    """) {
    for version in [before, after] { said.add((document_id, version.value.details.value)) }
  }

  said
}

data Earlier is Row { key: Text, document_id: Int }

// Returns the oldest live document that once had each of those versions, by the version's key.
fn earlier_versions(edit tx: Tx, file: File, keys: [Text]) -> Map<Text, Int> {
  found = tx.all<Earlier>("""
    select wanted.key, amended.document_id from unnest({keys}::text[]) as wanted (key),
      lateral (
        select document_id from {file.amendments()}
        where before_key = wanted.key
          and exists (select 1 from {file.documents()} where document.id = amendment.document_id)
        order by document_id limit 1) amended
    """)
  Map.of(found, earlier => (earlier.key, earlier.document_id))
}
