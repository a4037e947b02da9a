// Warns an internet exchange's members about maintenance. Any number of copies can share the
// database. NOTES.md lists the rules that must always hold.

import cores
import keys
import settings
import server/config
import server/db { Db }
import server/http
import server/mail
import ./access
import ./audience
import ./database
import ./delivery/attempt
import ./delivery/queue
import ./delivery/relay { Mailer }
import ./delivery/routes as delivery_routes
import ./delivery/saving
import ./gear
import ./maintenances
import ./members
import ./notices
import ./outdated
import ./ports
import ./saved_filters
import ./sessions

// All mail goes by the functions whose claims say when it may, and only they change its notice.
claim never uses mail.try_send_smtp_if except [attempt.hand_over]
claim never uses attempt.hand_over except [attempt.deliver]
claim never uses notices.reserve except [attempt.reserve_if_unchanged]
claim never uses notices.withdraw except [attempt.letter_to_send]
claim never uses notices.withdraw_cancelled except [maintenances.cancel, notices.settle]
claim never uses notices.add_missing except [delivery_routes.send_notices]
claim never uses notices.settle except [saving.write_outcome]

// The only route that's added anywhere else is the health check.
claim never uses http.Router.adds except [add_operator_routes, http.Router.health]

fn add_routes(edit router: http.Router<Text>, mailer: Mailer) {
  from mailer

  add_operator_routes(edit router)
  router.background(() => queue.run(mailer))
  router.health("/healthz", () => true)
}

fn add_operator_routes(edit router: http.Router<Text>) {
  // None of these can be called without signing in.
  claim before http.Router.adds(_, route, _) { route.entry is :credential }

  gear.add_routes(edit router)
  members.add_routes(edit router)
  ports.add_routes(edit router)
  sessions.add_routes(edit router)
  saved_filters.add_routes(edit router)
  maintenances.add_routes(edit router)
  audience.add_routes(edit router)
  delivery_routes.add_routes(edit router)
  outdated.add_routes(edit router)
}

fn main() {
  host = settings.host("HOST") else "127.0.0.1"
  port = settings.port("PORT") else 8080
  token = Keys.get("OPERATOR_TOKEN") else fail config.invalid("OPERATOR_TOKEN", "it isn't set")
  if not keys.has_min_size(token, 16) {
    fail config.invalid("OPERATOR_TOKEN", "it's under 16 bytes, so it could be guessed")
  }

  // Check the settings first, since a migration can't be undone.
  http_config = http.Config { max_body: 65_536 }
  http_config.validate(host)
  mailer = Mailer.from_settings()

  // Transactions behave as if they ran one at a time, across all copies of the server. So what a
  // handler has checked is still true when it commits.
  var opened = db.open_from_settings(db.all_serializable())
  opened.migrate<database.Migrations>()

  cores.each(config.core_count(port), _ => {
    with Db = opened {
      http.serve(
        host,
        port,
        http_config,
        request => access.sign_in(request, token),
        http.json_errors,
        router => add_routes(edit router, mailer),
      )
    }
  })
}
