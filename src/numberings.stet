// The ways in which a client numbers its sales invoices.
import error
import json { Json }
import sql { Row }
import time { YearMonth }
import server/db { Tx }
import server/http { Created }
import server/verbs { Verbs }
import ./access { Bookkeeper, Credential, File, Viewer }
import ./api { Added }
import ./months { Term }
import ./patterns { Pattern, Place, Restarts }

pub fn add_routes(edit router: http.Router<Credential>) {
  router.change("POST /clients/:client/numberings", add_numbering)
  router.query("GET /clients/:client/numberings", list_numberings)
  router.change("DELETE /clients/:client/numberings/:id", remove_numbering)
  router.with(api.whole_file, group => {
    group.change("PATCH /clients/:client/numberings/:id", set_restarts)
  })
}

data NewNumbering is Json { pattern: Pattern, restarts: Restarts? }

fn add_numbering(bookkeeper: Bookkeeper, edit tx: Tx, new: NewNumbering) -> Created<Added> {
  restarts = new.restarts else new.pattern.default_restarts()
  check_restarts(new.pattern, restarts)

  added = tx.execute_one<Added>("""
    insert into {bookkeeper.numberings()} (pattern, restarts) values ({new.pattern}, {restarts})
    on conflict (client_id, pattern) do nothing returning id
    """)
  Created(added else fail error.conflict("the client has that pattern", code: "pattern_taken"))
}

fn check_restarts(pattern: Pattern, restarts: Restarts) {
  if not pattern.allows(restarts) {
    fail api.bad_field("restarts", "needs the pattern to have that part of the date")
  }
}

pub data Numbering is Json, Row { id: Int, pattern: Pattern, restarts: Restarts }
data Listed is Json { items: List<Numbering> }

fn list_numberings(viewer: Viewer, edit tx: Tx) -> Listed {
  Listed { items: load(edit tx, viewer.file) }
}

fn remove_numbering(bookkeeper: Bookkeeper, edit tx: Tx, id: Int) {
  documents = bookkeeper.file.documents()
  if tx.one<Int>("select id from {documents} where numbering_id = {id} limit 1") is not none {
    fail error.conflict("an invoice is numbered by that pattern", code: "in_use")
  }

  tx.must_change("delete from {bookkeeper.numberings()} where id = {id}")
}

data Restarting is Json { restarts: Restarts }

fn set_restarts(bookkeeper: Bookkeeper, edit tx: Tx, id: Int, given: Restarting) {
  before = error.found(tx.find<Numbering>(bookkeeper.numberings(), id))
  check_restarts(before.pattern, given.restarts)
  if given.restarts == before.restarts { return }

  // A decision names its numbers by their series, which is about to go.
  invoices = bookkeeper.file.documents().where("numbering_id = {id}")
  decision = tx.one<Int>("""
    select id from {bookkeeper.file.decisions()}
    where series in (select document.series from {invoices}) order by id limit 1
    """)
  if decision is some(decision_id) {
    fail error.conflict("decision {decision_id} is about its numbers", code: "decided")
  }

  sales = tx.all<Sale>("select id, number from {invoices} order by id")
  names = json.encode(series_by_number(sales, before.pattern, given.restarts))

  // The subquery makes Postgres read the JSON once, and not for each row.
  tx.execute("""
    update {bookkeeper.documents()} set series = (select {names}::text::jsonb) ->> number
    where numbering_id = {id}
    """)
  tx.must_change("update {bookkeeper.numberings()} set restarts = {given.restarts} where id = {id}")
}

data Sale is Row { id: Int, number: Text }

fn series_by_number(sales: [Sale], pattern: Pattern, restarts: Restarts) -> Map<Text, Text> {
  var names = Map<Text, Text>(), holders = Map<Place, Int>()
  for Sale { id, number } in sales {
    place = pattern.place_of(number, restarts) else panic("an invoice fits its own numbering")
    if holders.get(place) is some(other) {
      fail error.conflict("documents {other} and {id} would share a count", code: "count_shared")
    }

    holders[place] = id
    names[number] = place.series
  }

  names
}

pub fn load(edit tx: Tx, file: File) -> List<Numbering> {
  tx.all<Numbering>("select * from {file.numberings()} order by id")
}

// Returns a numbering's id, and the number's place in it. The oldest that fits is used, so a new
// pattern can't split a series in two.
pub fn place_of(numberings: [Numbering], number: Str) -> (Int, Place)? {
  for Numbering { id, pattern, restarts } in numberings {
    if pattern.place_of(number, restarts) is some(place) { return (id, place) }
  }

  none
}

// Returns the month in which a sales invoice's series began, if it's one that is requested from 1.
pub fn start_of(numberings: [Numbering], number: Str, term: Term) -> YearMonth? {
  (_, place) = place_of(numberings, number) else panic("a sales invoice fits a numbering")
  place.start(term)
}
