stet 55 sha384:26ddffcae810c9e652173bd82c143449b901fbec22662ef3d37be99e9c436ea6b13803723d2f2c6d0cbd96cded67af8a

// All that this program may access. If its code needs more, stet check says what to add.
limits src/main.stet
  may listen on ($HOST or 127.0.0.1):($PORT or 8080)
  may connect to $DATABASE_URL

  // One file says which rows a statement can reach. Plain SQL can reach any (stet doc POSTGRES).
  only src/access may use server/tables

  // Only history.stet writes a history, under its lock.
  only src/history may use src/access.history_to_update

  // Reading the library's table of keys needs this.
  only src/access may use db.unchecked

  // A write waits for its turn before it takes a connection.
  only src/turns may use idempotency_sql.write
  nobody may use verbs.Verbs.change

  only src/access may use members_sql.member_names, sql.any_read_only_table
  only src/engineers may use password_reset.invite_by_hand, members.allowed_by_app
  only src/service_keys may use api_keys_sql.device_key_rights, api_keys_sql.list_device_keys
  only src/service_keys may use api_keys_sql.revoke_device_keys
  nobody may use other opt-outs
