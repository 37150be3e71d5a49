stet 55 sha384:26ddffcae810c9e652173bd82c143449b901fbec22662ef3d37be99e9c436ea6b13803723d2f2c6d0cbd96cded67af8a

// All that this program may access. If its code needs more, stet check says what to add.
limits src/main.stet
  may listen on ($HOST or 127.0.0.1):($PORT or 8080)
  may connect to $DATABASE_URL
  may connect to $SMTP

  // One file says which rows a statement can reach.
  only src/access may use server/tables
  only src/applicants may use src/access.all_applicants
  only src/directory may use src/access.listings
  only src/ledger may use src/access.all_neighbours
  only src/towns may use src/access.publishable_applications

  // A band's group is made of everyone's assignments.
  only src/ledger may use db.unchecked
  only src/review may use src/ledger.record

  // Every expiry is set and judged by the database's clock, which all copies of the server share.
  only deps/server may use Clock.now
