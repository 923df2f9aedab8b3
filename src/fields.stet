// Small types that several routes read or reply with.
import json { Json }
import sql { Row }
import server/owned
import ./spelling

// Postgres can't store a NUL, as text or in JSON.
pub type StorableText = Text where not it.has('\0'), "can't have a NUL character"

pub type ShortText = StorableText where it.char_count() <= 200, "must have 1 to 200 characters"

// A new name, reference, reason or grounds. A saved one is read as Text, since it may be from
// before a rule here.
pub type Label = ShortText
  where not spelling.as_read(it).is_empty(), "must have a visible letter or digit"

pub data Added is Json, Row { id: Int }

// Reads a list's `after` and `limit` from the query string.
pub type Paging = owned.Wanted<100>
