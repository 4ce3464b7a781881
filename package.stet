stet 55 sha384:26ddffcae810c9e652173bd82c143449b901fbec22662ef3d37be99e9c436ea6b13803723d2f2c6d0cbd96cded67af8a

// All that this program may access.
limits src/main.stet
  may listen on ($HOST or 127.0.0.1):($PORT or 8080)
  may connect to $DATABASE_URL, $SMTP

  // One file says which rows, keys and members a caller can reach. Plain SQL could reach any.
  only src/access may use server/tables, server/api_keys_sql, members.allowed_by_app

  // Statements that nothing checks are banned, but for the three that name the library's tables.
  // A line can only let off a whole file, so a claim in src/main.stet names those three.
  only src/library_tables may use db.unchecked
  only src/access may use src/library_tables.stet

  // This is the other way to write such a statement.
  only deps/server may use sql.unchecked

  // One file writes drafts and versions, and it only stores a policy that has passed its checks.
  only src/policy_rows may use src/access.policies_to_edit, src/access.versions_to_publish
