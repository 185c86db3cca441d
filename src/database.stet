// The tables. At startup the server runs any step that it hasn't run before. To change a table, add
// a step at the end, and never edit one that has run.
import server/api_keys_sql
import server/db
import server/idempotency_sql
import server/members_sql
import server/session_sql

pub type Migrations {}

pub Migrations is db.Schema {
  steps = [
    db.app_id("6e64636554980cda"),
    db.step(
      "create_service",
      "create table service (id bigserial primary key, name text not null unique)",
    ),
    idempotency_sql.create_table,
    members_sql.create_table,
    session_sql.create_table,
    api_keys_sql.create_table,
  ]
}
