// A registry where origami designers share crease patterns with reviewers, and publish them. Any
// number of copies can share the database. database.stet has the tables, and access/ says who
// may do what. NOTES.md lists the rules that must always hold.

import cores
import keys
import settings
import system
import server/config
import server/db { Db }
import server/http
import ./access { Login, Rank }
import ./accounts
import ./change_requests
import ./checks
import ./crease_rows
import ./database
import ./faults
import ./folding
import ./handovers
import ./patterns
import ./publishing
import ./reviews

// Only `publish` is proved to make the checks first.
claim never uses publishing.mark_published except [publishing.publish]

// Nor can a new route set a status by itself, or save creases that haven't been checked for flaws.
claim never uses access.OwnDraft.row except [publishing.mark_published, patterns.edit_pattern]

claim never uses access.OwnDraft.creases except [
  crease_rows.insert,
  crease_rows.clear,
  crease_rows.load_draft,
]

// A check that didn't wait for its turn could crowd out other people's.
claim never uses folding.faults except [checks.examine_in_turn]

// Only `ask_for_changes` is proved to save a request's notes as they were written.
claim never uses access.ReviewedDraft.open_request except [change_requests.ask_for_changes]

// Only `hand_over` is proved to give a draft to the member whom its designer named.
claim never uses access.OwnDraft.give_to except [handovers.hand_over]

fn add_routes(edit router: http.Router<Login>) {
  accounts.add_routes(edit router)
  patterns.add_routes(edit router)
  reviews.add_routes(edit router)
  change_requests.add_routes(edit router)
  publishing.add_routes(edit router)
  faults.add_routes(edit router)
  handovers.add_routes(edit router)
  router.health("/healthz", () => true)
}

// HOSTS lists the names that the server answers to, and DATABASE_URL names the database.
fn main() {
  system.private_file_modes()  // so that this machine's other users can't read what it saves
  host = settings.host("HOST") else "127.0.0.1"
  port = settings.port("PORT") else 8080
  admin_token = Keys.get("ADMIN_TOKEN") else fail config.invalid("ADMIN_TOKEN", "it isn't set")
  if not keys.has_min_size(admin_token, 16) {
    fail config.invalid("ADMIN_TOKEN", "it's under 16 bytes, so it could be guessed")
  }

  http_config = http.Config { max_body: 65_536, staff_role: Int(Rank.admin) }

  // Check the settings first, since a migration can't be undone.
  http_config.validate(host)

  // Transactions behave as if they ran one at a time, across all copies of the server. So what a
  // handler has checked is still true when it commits.
  var opened = db.open_from_settings(db.all_serializable())
  opened.migrate<database.Migrations>()

  // Up to four cores serve requests. They share what's created above, and the database's
  // connections. Each has its own copy of anything that's created inside this call.
  cores.each(config.core_count(port), _ => {
    with Db = opened {
      http.serve(
        host,
        port,
        http_config,
        request => access.sign_in(request, admin_token),
        http.json_errors,
        add_routes,
      )
    }
  })
}
