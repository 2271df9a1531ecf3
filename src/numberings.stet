// The ways in which a client numbers its sales invoices.
import error
import json { Json }
import sql { Row }
import server/db { Tx }
import server/http { Created }
import server/verbs { Verbs }
import ./access { Bookkeeper, Credential, File, Viewer }
import ./api { Added }
import ./patterns { Pattern, Place, Restarts }

pub fn add_routes(edit router: http.Router<Credential>) {
  router.change("POST /clients/:client/numberings", add_numbering)
  router.query("GET /clients/:client/numberings", list_numberings)
  router.change("DELETE /clients/:client/numberings/:id", remove_numbering)
}

data NewNumbering is Json { pattern: Pattern, restarts: Restarts? }

fn add_numbering(bookkeeper: Bookkeeper, edit tx: Tx, new: NewNumbering) -> Created<Added> {
  restarts = new.restarts else new.pattern.default_restarts()
  check_restarts(new.pattern, restarts)

  added = tx.execute_one<Added>("""
    insert into {bookkeeper.numberings()} (pattern, restarts) values ({new.pattern}, {restarts})
    on conflict (client_id, pattern) do nothing returning id
    """)
  Created(added else fail error.conflict("the client has that pattern", code: "pattern_taken"))
}

fn check_restarts(pattern: Pattern, restarts: Restarts) {
  if not pattern.allows(restarts) {
    fail api.bad_field("restarts", "needs the pattern to have that part of the date")
  }
}

pub data Numbering is Json, Row { id: Int, pattern: Pattern, restarts: Restarts }
data Listed is Json { items: List<Numbering> }

fn list_numberings(viewer: Viewer, edit tx: Tx) -> Listed {
  Listed { items: load(edit tx, viewer.file) }
}

fn remove_numbering(bookkeeper: Bookkeeper, edit tx: Tx, id: Int) {
  documents = bookkeeper.file.documents()
  if tx.one<Int>("select id from {documents} where numbering_id = {id} limit 1") is not none {
    fail error.conflict("an invoice is numbered by that pattern", code: "in_use")
  }

  tx.must_change("delete from {bookkeeper.numberings()} where id = {id}")
}

pub fn load(edit tx: Tx, file: File) -> List<Numbering> {
  tx.all<Numbering>("select * from {file.numberings()} order by id")
}

// Returns a numbering's id, and the number's place in it. The oldest that fits is used, so a new
// pattern can't split a series in two.
pub fn place_of(numberings: [Numbering], number: Str) -> (Int, Place)? {
  for Numbering { id, pattern, restarts } in numberings {
    if pattern.place_of(number, restarts) is some(place) { return (id, place) }
  }

  none
}
