// Credits published papers to the beamlines behind them. Any number of copies can share the
// database. NOTES.md has the rules that must always hold, and README.md says what checks each.

import cores
import keys
import settings
import system
import server/config
import server/db { Db, Tx }
import server/http
import ./access { Role }
import ./accounts
import ./catalog
import ./changes
import ./database
import ./names
import ./reports
import ./papers
import ./experiments
import ./proposals

// Papers and links can only be written through these rows. So a new route can't change a paper
// except inside a function that adds its entry to /changes.
claim before access.papers_changed_by(_) inside papers.create_paper, papers.with_entry { true }
claim before access.papers_deleted_by(_) inside papers.with_entry { true }
claim before access.links_changed_by(_) inside papers.create_paper, papers.with_entry { true }
claim before access.links_given_by(_) inside papers.with_entry { true }

// Nor can it add an entry by itself, without the lock that keeps a reader from skipping it.
claim before access.changes_added_by(_) inside changes.add { true }

fn add_routes(edit router: http.Router<Text>) {
  accounts.add_routes(edit router)
  catalog.add_routes(edit router)
  proposals.add_routes(edit router)
  experiments.add_routes(edit router)
  papers.add_routes(edit router)
  changes.add_routes(edit router)
  reports.add_routes(edit router)
  router.health("/healthz", () => true)
}

// HOSTS lists the names that the server answers to, and DATABASE_URL names the database.
fn main() {
  system.private_file_modes()  // so that this machine's other users can't read what it saves
  host = settings.host("HOST") else "127.0.0.1"
  port = settings.port("PORT") else 8080
  admin_token = Keys.get("ADMIN_TOKEN") else fail config.invalid("ADMIN_TOKEN", "it isn't set")
  if not keys.has_min_size(admin_token, 16) {
    fail config.invalid("ADMIN_TOKEN", "it's under 16 bytes, so it could be guessed")
  }

  http_config = http.Config { max_body: 65_536, staff_role: Int(Role.staff) }

  // Check the settings first, since a migration can't be undone.
  http_config.validate(host)

  // Transactions behave as if they ran one at a time, across all copies of the server. So what a
  // handler has checked is still true when it commits.
  var opened = db.open_from_settings(db.all_serializable())
  opened.migrate<database.Migrations>()
  with Db = opened { names.add_missing_keys() }

  // Up to four cores serve requests. They share what's created above, and the database's
  // connections. Each has its own copy of anything that's created inside this call
  // (`stet doc SERVICE.cores`).
  cores.each(config.core_count(port), _ => {
    with Db = opened {
      http.serve(
        host,
        port,
        http_config,
        request => access.sign_in(request, admin_token),
        http.json_errors,
        add_routes,
      )
    }
  })
}
