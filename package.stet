stet 55 sha384:26ddffcae810c9e652173bd82c143449b901fbec22662ef3d37be99e9c436ea6b13803723d2f2c6d0cbd96cded67af8a

// All that this program may access.
limits src/main.stet
  may listen on ($HOST or 127.0.0.1):($PORT or 8080)
  may connect to $DATABASE_URL

  // One file says which rows a statement can reach. Plain SQL can reach any.
  only src/access may use server/tables
  nobody may use db.unchecked

  // The accountants read through one file, which leaves checkout some of the connections. The
  // other routes only read one order, or a page of accounts.
  only src/orders, src/returns may use verbs.Verbs.query
  only src/queues, src/orders, src/returns, deps/server may use db.snapshot
  only src/accounts may use db.page, db.all, db.one, db.find, db.each_batch, db.long_snapshot

  // Postgres keeps a serializable transaction's predicate locks while any older write is open, as a
  // large filing's is, and refuses more transactions once it has no room for them.
  nobody may use db.all_serializable, db.serializable

  // These callers would let a request act on a token that has been ended since it arrived.
  nobody may use http.SignedIn.admit, http.Staff.admit, http.MaybeStaff.admit, verbs.HasRole.admit
