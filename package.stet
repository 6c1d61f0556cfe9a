stet 55 sha384:26ddffcae810c9e652173bd82c143449b901fbec22662ef3d37be99e9c436ea6b13803723d2f2c6d0cbd96cded67af8a

// All that this program may access.
limits src/main.stet
  may listen on ($HOST or 127.0.0.1):($PORT or 8080)
  may connect to $DATABASE_URL

  // One file says which rows a statement can reach. Plain SQL can reach any.
  only src/access may use server/tables
  nobody may use db.unchecked

  // A handler takes one of that file's callers, since the library's don't check the token again.
  nobody may use http.SignedIn.admit, http.Staff.admit, http.MaybeStaff.admit, verbs.HasRole.admit

  // A member is let in to see their standing, and the two lists that every role may read.
  only src/standings may use src/access.Member.whole_district
  only src/districts may use src/access.visible_districts
  only src/credentials may use src/access.credentials
