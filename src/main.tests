// These tests run the real server beside an empty database, on a simulated network and clock.
import keys { FakeKeys }
import sql
import server/db { Schema }
import server/scenarios { anonymous }
import server/test_db

with scenarios

// The test database accepts any client, so its password is empty.
with Keys, KeyChecks = FakeKeys.with_keys([("DATABASE_URL", "".bytes)])

test "services are listed by name" {
  inserts: [Sql] = ["insert into service (name) values ('search'), ('billing')"]
  test_db.run(main, database.Migrations.steps, inserts: inserts, () => {
    first = anonymous().get("/?limit=1")
    expect first.contains("billing") and not first.contains("search")
    expect first.contains("Next page")
  })
}
