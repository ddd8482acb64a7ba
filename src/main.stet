// A consent service on Postgres. Any number of copies can share the database. NOTES.md lists the
// rules that must always hold, and README.md says what checks each.

import cores
import keys
import settings
import system
import server/config
import server/db { Db }
import server/http
import ./access { Login, Role }
import ./accounts
import ./audits
import ./corrections
import ./database
import ./decisions
import ./grants
import ./messages
import ./recipient_lists
import ./withdrawals
import ./wordings

fn add_routes(edit router: http.Router<Login>) {
  accounts.add_routes(edit router)
  wordings.add_routes(edit router)
  grants.add_routes(edit router)
  withdrawals.add_routes(edit router)
  messages.add_routes(edit router)
  corrections.add_routes(edit router)

  // Reading the rows of long histories can take more than the usual 250 ms without a pause.
  router.with(http.Options { cpu: 10s }, questions => {
    decisions.add_routes(edit questions)
    recipient_lists.add_routes(edit questions)
    audits.add_routes(edit questions)
  })

  router.health("/healthz", () => true)
  router.require_sign_in()
}

// HOSTS lists the names that the server answers to, and DATABASE_URL names the database.
fn main() {
  system.private_file_modes()  // so that this machine's other users can't read what it saves
  host = settings.host("HOST") else "127.0.0.1"
  port = settings.port("PORT") else 8080
  admin_token = Keys.get("ADMIN_TOKEN") else fail config.invalid("ADMIN_TOKEN", "it isn't set")
  if not keys.has_min_size(admin_token, 16) {
    fail config.invalid("ADMIN_TOKEN", "it's under 16 bytes, so it could be guessed")
  }

  http_config = http.Config { max_body: 512 << 10 }

  // Check the settings first, since a migration can't be undone.
  http_config.validate(host)

  // Every fact is written under the lock in ledger.stet, so those writes already take turns. At
  // serializable, each that had to wait would also have to start again.
  var opened = db.open_from_settings(db.all_read_committed())
  opened.migrate<database.Migrations>()

  // Up to four cores serve requests. They share what's created above, and the database's
  // connections. Each has its own copy of anything that's created inside this call.
  cores.each(config.core_count(port), _ => {
    with Db = opened {
      http.serve(
        host,
        port,
        http_config,
        request => access.sign_in(request, admin_token),
        http.json_errors,
        add_routes,
      )
    }
  })
}
