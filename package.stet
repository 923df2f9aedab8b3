stet 55 sha384:26ddffcae810c9e652173bd82c143449b901fbec22662ef3d37be99e9c436ea6b13803723d2f2c6d0cbd96cded67af8a

// All that this program may access. If its code needs more, stet check says what to add.
limits src/main.stet
  may listen on ($HOST or 127.0.0.1):($PORT or 8080)
  may connect to $DATABASE_URL

  // One file says which rows a statement can reach. Plain SQL can reach any (stet doc POSTGRES).
  only src/access may use server/tables
  nobody may use db.unchecked

  // The library's callers don't notice a token that ends during a request. Take one of src/access's.
  nobody may use http.SignedIn.admit, http.MaybeStaff.admit, http.Staff.admit

  // So no route can change an award, a notice or a dispute and leave the ranking behind.
  only src/papers may use src/access.writable_awards, src/access.writable_notices, src/access.writable_disputes, src/access.client_row
