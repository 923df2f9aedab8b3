// Runs the real server beside a database of its own, on a simulated network and clock. A file of
// scenes gets these providers by `with main`. The clock starts on 2027-03-01.
import keys { FakeKeys }
import sql
import server/db { Schema }
import server/scenarios
import server/test_db

with scenarios

pub const admin_token: Str = "the admin's token for tests"

// The test database accepts any client, so its password is empty.
with Keys, KeyChecks =
  FakeKeys.with_keys([("DATABASE_URL", "".bytes), ("ADMIN_TOKEN", admin_token.bytes)])

pub const all_migrations = database.Migrations.steps.size

// The database starts empty.
pub fn with_server(scene: fn()) { with_saved_rows(all_migrations, [], scene) }

// The database is as an earlier build left it, with that many migrations and these rows. The server
// runs the other migrations as it starts.
pub fn with_saved_rows(migrations: Int, rows: [Sql], autostart: Bool = true, scene: fn()) {
  test_db.run(main, database.Migrations.steps[..migrations], autostart, inserts: rows, scene)
}
