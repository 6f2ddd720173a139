// Runs the real server for a test, beside a database of its own. A file of such tests says `with
// main`, which gives it a simulated network and clock, and the server's secrets.
import keys { FakeKeys }
import sql
import server/db { Schema }
import server/scenarios
import server/test_db

with scenarios

pub const admin_token: Str = "the admin's token for tests"

// The test database accepts any client, so its password is empty.
with Keys, KeyChecks =
  FakeKeys.with_keys([("DATABASE_URL", "".bytes), ("ADMIN_TOKEN", admin_token.bytes)])

pub fn with_server(scene: fn()) { test_db.run(main, database.Migrations.steps, scene) }

// Like `with_server`, on a database that had these rows when `last_run` was its newest migration.
// The server runs the rest as it starts, so their rules don't see the rows go in.
pub fn with_old_rows(last_run: db.Step, rows: Sql, scene: fn()) {
  history = database.Migrations.steps
  at = history.find_where(one => one.statement() == last_run.statement())
    else panic("it isn't a migration")
  test_db.run(main, history[..at + 1], inserts: [rows], scene)
}
