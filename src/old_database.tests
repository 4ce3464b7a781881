// Helpers for the tests that start today's server on a database that the first release left.
import sql
import server/test_db
import ./database
import ./main
import ./scenes { agent_with }

pub const stored_rows: Sql = embed "first_release.sql"

// The agents of that database's laptops.
pub const old_ann = agent_with(1, "device_3715795edd5527ec8977611073e34f3b")
pub const old_bo = agent_with(2, "device_28743f1d31425f18aab1ec4c95579087")

// The server runs any later migrations itself, as it would in a deploy.
pub fn with_old_database(inserts: [Sql], scene: fn()) {
  migrations = database.first_release
  test_db.run(main.main, migrations, settings: scenes.settings(), inserts: inserts, scene)
}
