// The tables. At startup the server runs any step that it hasn't run before. To change a table, add
// a step at the end, and never edit one that has run.
import server/db

pub type Migrations {}

pub Migrations is db.Schema {
  steps = [
    db.app_id("6e64636554980cda"),
    db.step(
      "create_service",
      "create table service (id bigserial primary key, name text not null unique)",
    ),
  ]
}
