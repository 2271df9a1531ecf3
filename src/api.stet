// The inputs and replies that many routes share.
import error
import json { Json }
import sql { Row }
import unicode
import server/http
import server/owned

pub type Name = Text where is_filled_in(it, 200), "must have 1 to 200 characters"
pub type Reason = Text where is_filled_in(it, 1000), "must have 1 to 1000 characters"

fn is_filled_in(text: Str, most: Int) -> Bool {
  not unicode.trim(text).is_empty() and text.char_count() <= most
}

// Reads a list's `after` and `limit` from the query string.
pub type Paging = owned.Wanted<100>

pub data Added is Json, Row { id: Int }

pub fn bad_field(field: Str, take reason: error.Sentence) -> error.Error {
  error.with_field(error.bad_request(reason), field)
}

// For the routes that load a whole file. At a client's quota, that outgrows the usual limits.
pub const whole_file = http.Options { cpu: 5s, memory: 512 << 20, time_limit: 60s }
