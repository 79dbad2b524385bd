stet 55 sha384:26ddffcae810c9e652173bd82c143449b901fbec22662ef3d37be99e9c436ea6b13803723d2f2c6d0cbd96cded67af8a

// All that this program may access.
limits src/main.stet
  may listen on ($HOST or 127.0.0.1):($PORT or 8080)
  may connect to $DATABASE_URL

  // One file says which rows a statement can reach.
  only src/access may use server/tables
  only src/bookings may use src/access.bookings_to_save
  only src/swaps may use src/access.swaps_of_place
  nobody may use db.unchecked

  // No route can see to a member's upcoming bookings, and forget the shift that they're working.
  only src/companions may use src/bookings.cancel_upcoming, src/bookings.update_upcoming

  // The library's own callers were signed in before the request's body arrived. Those of
  // src/access check the token again, in the request's transaction.
  nobody may use http.SignedIn.admit, http.IfSignedIn.admit, http.MaybeStaff.admit, verbs.HasRole.admit
