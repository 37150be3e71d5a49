// A radio club's service for coordinating repeater frequencies. Any number of copies can share the
// database. NOTES.md lists the rules that must always hold.

import cores
import settings
import smtp
import system
import server/config
import server/db { Db }
import server/db_group
import server/http
import server/mail
import ./access { Role }
import ./applicants
import ./applications
import ./bands
import ./database
import ./directory
import ./ledger
import ./neighbours
import ./review
import ./towns

// Only these functions write to the database. Only the first touches an assignment or a ruling.
claim never uses Db.write except [
  ledger.record,
  applications.apply,
  applicants.confirm_address,
  neighbours.load,
  neighbours.remove,
  towns.refresh_keys,
]

// A band is only saved by ledger.record, and only for a user who may take that action.
claim never uses db_group.update_several except [ledger.record]
claim never uses ledger.record except [review.decide]

fn add_routes(edit router: http.Router<Text>, shows_band_plan: Bool) {
  if shows_band_plan { bands.add_routes(edit router) }
  applicants.add_routes(edit router)
  applications.add_routes(edit router)
  directory.add_routes(edit router)
  neighbours.add_routes(edit router)
  review.add_routes(edit router)
  router.health("/healthz", () => true)
}

fn open_relay() -> mail.Relay {
  relay = mail.relay("SMTP")
  if settings.has("SMTP_LOGIN") { relay.with_login_from_env("SMTP_LOGIN") } else { relay }
}

// HOSTS lists the names that the server answers to, and DATABASE_URL names the database.
pub fn main() { serve(shows_band_plan: true) }

// Only privacy.tests leaves the band plan out, and it says why.
pub fn serve(shows_band_plan: Bool) {
  system.private_file_modes()
  host = settings.host("HOST") else "127.0.0.1"
  port = settings.port("PORT") else 8080
  mail_from = settings.parsed("MAIL_FROM", smtp.Address.parse, "an email address")
    else fail settings.invalid("MAIL_FROM", "it isn't set")
  coordinators = config.tokens_from_env("COORDINATOR_TOKENS")
  http_config = http.Config { max_body: 65_536, staff_role: Int(Role.coordinator) }

  // Check the settings first, since a migration can't be undone.
  http_config.validate(host)
  _ = open_relay()

  // Transactions behave as if they ran one at a time, across all copies of the server.
  var opened = db.open_from_settings(db.all_serializable())
  opened.migrate<database.Migrations>()
  with Db = opened { towns.refresh_keys() }

  cores.each(config.core_count(port), _ => {
    relay = open_relay()
    with Db = opened {
      http.serve(
        host,
        port,
        http_config,
        request => access.sign_in(request, coordinators),
        http.json_errors,
        router => {
          add_routes(edit router, shows_band_plan)
          router.background(() => applicants.send_codes(relay, mail_from))
        },
      )
    }
  })
}
