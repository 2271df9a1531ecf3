// A conflict is a repeat whose details differ from those on file. It changes no document, and it
// stands until the version that was sent is on file.
import format { Flat }
import sql { Row }
import time { Date, YearMonth }
import server/db { Tx }
import ./access { File, Viewer }
import ./documents { Details, Version }
import ./filing { Content, Filed, Identity }

pub data NewConflict is Row {
  version_key: Text,
  identity: Identity,
  number: Text,
  details: Details,

  // The document on file, and its months at the time.
  document_id: Int,
  filed_issued_on: Date,
  filed_covers_from: YearMonth,
  filed_covers_to: YearMonth,
}

pub fn between(sent: Content, filed: Filed) -> NewConflict {
  NewConflict {
    version_key: sent.version_key(),
    identity: sent.identity,
    number: sent.number,
    details: sent.details,
    document_id: filed.id,
    filed_issued_on: filed.details.issued_on,
    filed_covers_from: filed.details.covers_from,
    filed_covers_to: filed.details.covers_to,
  }
}

// Saves those that don't stand already.
pub fn keep(edit tx: Tx, viewer: Viewer, found: [NewConflict]) {
  if found.is_empty() { return }
  keys = found.map(conflict => conflict.version_key)

  var seen = Set.of(standing(edit tx, viewer.file, keys).map(kept => kept.key))
  var fresh = List<NewConflict>()
  for conflict in found {
    if not seen.has(conflict.version_key) { fresh.push(conflict) }
    seen.add(conflict.version_key)
  }

  filing.check_quota(edit tx, viewer.file, fresh.size)
  _ = tx.insert_all(viewer.conflicts(), fresh)
}

// Ends the conflicts over the versions that this transaction puts on file, which have those keys.
pub fn end(edit tx: Tx, viewer: Viewer, keys: [Text]) {
  ids = standing(edit tx, viewer.file, keys).map(kept => kept.id)
  if ids.is_empty() { return }
  tx.execute("update {viewer.conflicts()} set ended_at = now() where id = any({ids})")
}

pub data Standing is Row { key: Text, id: Int, document_id: Int }

// Finds the conflict that stands over each version with one of those keys, where there is one.
pub fn standing(edit tx: Tx, file: File, keys: [Text]) -> List<Standing> {
  if keys.is_empty() { return [] }
  tx.all<Standing>("""
    select wanted.key, kept.* from unnest({keys}::text[]) as wanted (key),
      lateral (
        select id, document_id from {file.conflicts()} where version_key = wanted.key limit 1) kept
    """)
}

data Sent is Row { id: Int, seller_tax_id: Text, number: Text, details: Details }

// One may have ended since its id was read, so this finds those too.
pub fn sent_versions(edit tx: Tx, file: File, ids: [Int]) -> Map<Int, Version> {
  if ids.is_empty() { return Map() }

  var versions = Map<Int, Version>()
  for Sent { id, seller_tax_id, number, details } in take tx.all<Sent>(
    "select * from {file.conflicts_ever_kept()} where id = any({ids})"
  ) {
    versions[id] = Version { seller_tax_id, number, details: Flat(details) }
  }

  versions
}
