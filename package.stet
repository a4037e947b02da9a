stet 55 sha384:26ddffcae810c9e652173bd82c143449b901fbec22662ef3d37be99e9c436ea6b13803723d2f2c6d0cbd96cded67af8a

// All that this program may access.
limits src/main.stet
  may listen on ($HOST or 127.0.0.1):($PORT or 8080)
  may connect to $DATABASE_URL
  may connect to $SMTP

  only src/delivery/ may use server/mail
  nobody may use server/mail except mail.relay, mail.relay_plain, mail.Relay.with_login_from_env, mail.try_send_smtp_if
  nobody may use db.unchecked

  // What a transaction has read, such as who passes a filter, has to hold when it commits.
  nobody may use db.all_read_committed, db.read_committed
