// The inputs and replies that many routes share.
import error
import json { Json }
import sql { Row }
import time { YearMonth }
import unicode
import server/owned

pub type Name = Text where is_filled_in(it, 200), "must have 1 to 200 characters"

fn is_filled_in(text: Str, most: Int) -> Bool {
  not unicode.trim(text).is_empty() and text.char_count() <= most
}

// The range catches a slip in the year, such as 0207.
pub type Month = YearMonth where 2000 <= it.year <= 2099, "must be in the years 2000 to 2099"

// Reads a list's `after` and `limit` from the query string.
pub type Paging = owned.Wanted<100>

pub data Added is Json, Row { id: Int }

pub fn bad_field(field: Str, take reason: error.Sentence) -> error.Error {
  error.with_field(error.bad_request(reason), field)
}
