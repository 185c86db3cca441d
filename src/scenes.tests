// Helpers for tests that run the real server beside an empty database, on a simulated network and
// clock.
import keys { FakeKeys }
import sql
import server/db { Schema }
import server/scenarios { Reply, TestClient, anonymous, as_user }
import server/test_db
import ./database
import ./main

pub const admin_password: Str = "the admin's first password"

// The test database accepts any client, so its password is empty.
pub fn test_keys() -> FakeKeys { FakeKeys.with_keys([("DATABASE_URL", "".bytes)]) }

pub fn with_server(scene: fn()) {
  settings: [Str] = ["ADMIN_NAME=ada", "ADMIN_PASSWORD=the admin's first password"]
  test_db.run(main.main, database.Migrations.steps, settings: settings, scene)
}

pub fn form(fields: [(Str, Str)]) -> Text {
  fields.map(((name, value)) => "{name}={value.percent_encode()}").join("&")
}

pub fn submit(client: TestClient, path: Str, fields: [(Str, Str)]) -> Reply {
  client.post(path, form(fields), :form)
}

pub fn try_sign_in(name: Str, password: Str) -> Reply {
  submit(anonymous(), "/sign-in", [("name", name), ("password", password)])
}

// Each call begins another session, as on another device.
pub fn admin() -> TestClient {
  as_user("ada").with_login(try_sign_in("ada", admin_password))
}

// Changes the scene's database behind the server's back.
pub fn run_sql(statement: sql.Statement) {
  with db.Pool = db.new_pool(), db.Db = test_db.of_scene() {
    db.transaction(tx => { _ = tx.execute(statement) })
  }
}
