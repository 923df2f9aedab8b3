// Small types that several routes read or reply with.
import json { Json }
import sql { Row }
import unicode
import server/owned

// Postgres can't store a NUL, as text or in JSON.
pub type StorableText = Text where not it.has('\0'), "can't have a NUL character"

// A name, a reference or a reason.
pub type Label = StorableText
  where it.char_count() <= 200 and not unicode.trim(it).is_empty(), "must have 1 to 200 characters"

pub data Added is Json, Row { id: Int }

// Reads a list's `after` and `limit` from the query string.
pub type Paging = owned.Wanted<100>
