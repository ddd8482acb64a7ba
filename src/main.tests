// The scenes in scenes/ run the real server beside a database, on a simulated network and clock.
// The clock starts on 2027-03-01, just after 09:00 UTC. Each subject has a file there, and what
// they share is in scenes/helpers.tests.
import server/db { Schema }
import server/test_db

// Starts on an empty database.
pub fn with_server(scene: fn()) { test_db.run(main, database.Migrations.steps, scene) }
