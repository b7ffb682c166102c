// Starts the real server beside a database, on a simulated network and clock. A file of tests says
// `with main` to get these fakes.
import keys { FakeKeys }
import sql
import server/db { Schema }
import server/scenarios
import server/test_db

with scenarios

pub const admin_token: Str = "the admin's token for tests"

// The test database accepts any client, so its password is empty.
with Keys, KeyChecks =
  FakeKeys.with_keys([("DATABASE_URL", "".bytes), ("ADMIN_TOKEN", admin_token.bytes)])

pub fn with_server(scene: fn()) { test_db.run(main, database.Migrations.steps, scene) }

// What earlier releases left behind: how many migrations each had run, and the last of them.
pub table OldDatabase     | migrations: Size {
  before_version_rules    | 14  // published_is_final
  before_change_requests  | 25  // patterns_are_never_deleted
  before_handovers        | 31  // published_gains_no_request
  before_former_designers | 38  // handovers_are_never_deleted
}

// The server starts on that database, with the rows that `inserts` add, and brings it up to date.
pub fn with_old_database(release: OldDatabase, inserts: [Sql], scene: fn()) {
  test_db.run(main, database.Migrations.steps[..release.migrations], inserts: inserts, scene)
}
