stet 55 sha384:26ddffcae810c9e652173bd82c143449b901fbec22662ef3d37be99e9c436ea6b13803723d2f2c6d0cbd96cded67af8a

// All that this program may access. If its code needs more, stet check says what to add.
limits src/main.stet
  may listen on ($HOST or 127.0.0.1):($PORT or 8080)
  may connect to $DATABASE_URL

  // One file says which rows a statement can reach. Plain SQL can reach any (stet doc POSTGRES).
  only src/access may use server/tables
  only src/rates may use src/access.dated_outings, src/access.complete_checklists, src/access.trusted_sightings
  only src/rates may use src/access.checklists_for_news
  nobody may use db.unchecked

  // Sign-in only says who a caller was when their request arrived. A handler takes a caller from
  // src/access, which is checked in its own transaction. A search admits its own, after its wait.
  nobody may use http.Staff.admit, http.MaybeStaff.admit, verbs.HasRole.admit
  only src/suggestions may use http.SignedIn.admit
