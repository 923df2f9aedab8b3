// Small types that several routes read or reply with.
import json { Json }
import sql { Row }
import unicode
import server/owned

// A name, a reference or a reason.
pub type Label = Text
  where it.char_count() <= 200 and not unicode.trim(it).is_empty(), "must have 1 to 200 characters"

pub data Added is Json, Row { id: Int }

// Reads a list's `after` and `limit` from the query string.
pub type Paging = owned.Wanted<100>
