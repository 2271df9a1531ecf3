// The inputs and replies that many routes share.
import error
import json { Json }
import sql { Row }
import unicode
import server/db { Page, Tx }
import server/http
import server/owned

pub type Name = Text where is_filled_in(it, 200), "must have 1 to 200 characters"
pub type Reason = Text where is_filled_in(it, 1000), "must have 1 to 1000 characters"

fn is_filled_in(text: Str, most: Int) -> Bool {
  not unicode.trim(text).is_empty() and text.char_count() <= most
}

// Reads a list's `after` and `limit` from the query string.
pub type Paging = owned.Wanted<100>

pub data Added is Json, Row { id: Int }

// A document that was small to send may show as 330 KB, so a page of them also ends at this size.
pub const page_bytes = 5_000_000

data RowId is Row { id: Int }

// Returns a page in the order of the rows' ids, which is shorter than was asked if they're large.
// Only `tx.page` can make a `next`, but it would load every row, whatever its size. So it's asked
// for just the ids, and the rows are read by a call that stops at the limit.
pub inline fn page_of_large<R: Row + Owned>(
  edit tx: Tx,
  rows: any sql.Readable + sql.Hole,
  paging: Paging,
) -> Page<R> {
  whole = tx.page<RowId>(rows, "id", paging.page())
  ids = whole.items.map(each => each.id)
  (items, is_cut_short) =
    tx.all_up_to_bytes<R>("select * from {rows} where id = any({ids}) order by id", page_bytes)
  if not is_cut_short { return Page { items, next: whole.next } }

  // The next page has to begin after the last row that fitted. The statements share a snapshot, so
  // a page of that many ids ends at the same row.
  shorter = tx.page<RowId>(rows, "id", db.PageRequest { ..paging.page(), limit: items.size })
  Page { items, next: shorter.next }
}

pub fn bad_field(field: Str, take reason: error.Sentence) -> error.Error {
  error.with_field(error.bad_request(reason), field)
}

// For the routes that load a whole file. At a client's quota, that outgrows the usual limits.
pub const whole_file = http.Options { cpu: 5s, memory: 512 << 20, time_limit: 60s }
