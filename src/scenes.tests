// Helpers for tests that run the real server beside an empty database, on a simulated network and
// clock. A helper that acts on a service takes its name last, and that's "billing" unless it's
// given.
import json
import keys { FakeKeys }
import sql
import tasks
import server/db { Schema, Tx }
import server/scenarios { Reply, TestClient, anonymous, as_user }
import server/test_db
import ./database
import ./main

pub const admin_password: Str = "the admin's first password"

// The test database accepts any client, so its password is empty.
pub fn test_keys() -> FakeKeys { FakeKeys.with_keys([("DATABASE_URL", "".bytes)]) }

// test_db would set SQL_POOL, and so hide the server's own default.
pub const settings: [Str] = [
  "ADMIN_NAME=ada",
  "ADMIN_PASSWORD=the admin's first password",
  "SQL_POOL=",
]

pub fn with_server(scene: fn()) {
  test_db.run(main.main, database.Migrations.steps, settings: settings, scene)
}

pub fn form(fields: [(Str, Str)]) -> Text {
  fields.map(((name, value)) => "{name}={value.percent_encode()}").join("&")
}

pub fn submit(client: TestClient, path: Str, fields: [(Str, Str)]) -> Reply {
  client.post(path, form(fields), :form)
}

pub fn try_sign_in(name: Str, password: Str) -> Reply {
  submit(anonymous(), "/sign-in", [("name", name), ("password", password)])
}

// Each call begins another session, as on another device.
pub fn admin() -> TestClient {
  as_user("ada").with_login(try_sign_in("ada", admin_password))
}

pub fn password_of(admin_name: Str) -> Text {
  if admin_name == "ada" { admin_password } else { "what {admin_name} was given" }
}

// Starts the server again with this ADMIN_NAME, and signs in as that admin.
pub fn add_admin(name: Str) -> TestClient {
  scenarios.start(["ADMIN_NAME={name}", "ADMIN_PASSWORD={password_of(name)}"])
  as_user(name).with_login(try_sign_in(name, password_of(name)))
}

// Returns the text between the first `opening` and the next `closing`.
pub fn between(text: Str, opening: Str, closing: Str) -> Text {
  rest = text.cut_text(opening).1 else panic("the page has no {opening}")
  copy rest.cut_text(closing).0
}

// Returns the text in each cell of a page's table, without its row of headings.
pub fn table_rows(page: Reply) -> List<List<Text>> {
  expect page.status() == 200
  rows = page.body.split_text("<tr>").filter(row => row.contains("<td>"))
  rows.map(
    row => row.split_text("<td>").list()[1..].map(cell => strip_tags(cell.cut_text("</td>").0))
  )
}

pub fn strip_tags(markup: Str) -> Text {
  markup.split('<').map(part => part.cut('>').1 else part).join("")
}

pub fn next_page(reply: Reply) -> Text { between(reply.body, `rel="next" href="`, `"`) }

// Returns the rows of a list's every page.
pub fn all_table_rows(client: TestClient, path: Str) -> List<List<Text>> {
  var page = client.get(path), rows = table_rows(page)
  while page.contains("Next page") {
    page = client.get("{path}{next_page(page)}")
    rows.append(table_rows(page))
  }

  rows
}

pub const bobs_password: Str = "what Bob chose"

pub fn try_invite(client: TestClient, name: Str, password: Str = admin_password) -> Reply {
  submit(client, "/engineers", [("name", name), ("password", password)])
}

pub fn code_in(invitation: Reply) -> Text { between(invitation.body, `<output id="code">`, "<") }

// Returns the invitation's code.
pub fn invite(ada: TestClient, name: Str) -> Text { code_in(try_invite(ada, name)) }

pub fn try_join(code: Str, password: Str = bobs_password) -> Reply {
  submit(anonymous(), "/join", [("code", code), ("password", password)])
}

pub fn add_bob(ada: TestClient) -> TestClient {
  expect try_join(invite(ada, "bob")).status() == 303
  as_user("bob").with_login(try_sign_in("bob", bobs_password))
}

// Returns the path that removes this engineer, whether or not a page has a button for it.
pub fn removal_of(name: Str) -> Text {
  rows = test_db.rows("select id from st_member where name = {name}")
  "/engineers/{rows[0][0] else panic("a member has an id")}/remove"
}

pub fn try_remove(client: TestClient, name: Str, password: Str) -> Reply {
  submit(client, removal_of(name), [("password", password)])
}

pub fn register(engineer: TestClient, name: Str) -> Reply {
  submit(engineer, "/services", [("name", name)])
}

pub fn try_issue_key(
  engineer: TestClient,
  label: Str = "ci",
  password: Str = admin_password,
  service: Str = "billing",
) -> Reply {
  submit(engineer, "/services/{service}/keys", [("label", label), ("password", password)])
}

// Returns the key's secret.
pub fn issue_key(
  engineer: TestClient,
  label: Str = "ci",
  password: Str = admin_password,
  service: Str = "billing",
) -> Text {
  between(try_issue_key(engineer, label, password, service).body, `<output id="key">`, "<")
}

pub fn first_key_id(engineer: TestClient, service: Str = "billing") -> Text {
  table_rows(engineer.get("/services/{service}/keys"))[0][3]
}

pub fn with_key(key: Str) -> TestClient {
  as_user("service").with_header("authorization", "Bearer {key}")
}

// Registers a service, and returns a client that has its key.
pub fn add_service(engineer: TestClient, name: Str) -> TestClient {
  expect register(engineer, name).status() == 303
  with_key(issue_key(engineer, service: name))
}

// A client that has a key, and what the console calls that key.
pub data TestKey { client: TestClient, id: Text, label: Text }

pub fn TestKey.name(self) -> Text { "{@label} ({@id})" }

pub fn add_key(engineer: TestClient, label: Str, service: Str = "billing") -> TestKey {
  path = "/services/{service}/keys"
  earlier = table_rows(engineer.get(path)).map(row => row[3])
  client = with_key(issue_key(engineer, label, service: service))
  added = table_rows(engineer.get(path)).map(row => row[3]).filter(id => not earlier.has(id))
  expect added.size == 1
  TestKey { client, id: added[0], label }
}

pub fn try_revoke(engineer: TestClient, key_id: Str, service: Str = "billing") -> Reply {
  submit(engineer, "/services/{service}/keys/{key_id}/revoke", [])
}

pub fn revoke(engineer: TestClient, key_id: Str, service: Str = "billing") {
  expect try_revoke(engineer, key_id, service).status() == 303
}

// Returns what the Keys page says of a key's fence.
pub fn fence_on(engineer: TestClient, key: TestKey, service: Str = "billing") -> Text {
  rows = table_rows(engineer.get("/services/{service}/keys"))
  row = rows.first_where(cells => cells[3] == key.id) else panic("the key is listed")
  copy row[4].trim().cut('\n').0
}

pub fn lift(
  engineer: TestClient,
  key: TestKey,
  fenced_by: Int,
  password: Str = admin_password,
  service: Str = "billing",
) -> Reply {
  path = "/services/{service}/keys/{key.id}/lift"
  submit(engineer, path, [("fenced_by", "{fenced_by}"), ("password", password)])
}

// Returns how each of a service's entries was added, oldest first.
pub fn origins(engineer: TestClient, service: Str = "billing") -> List<Text> {
  all_table_rows(engineer, "/services/{service}").map(row => row[3]).reversed()
}

// Returns each refusal's key, code, version, entry on record and tries, from the top of the page.
pub fn refusals(engineer: TestClient, service: Str = "billing") -> List<Text> {
  all_table_rows(engineer, "/services/{service}/refusals").map(row => {
    code = row[2].split_in(ascii_set(",.")).first() else panic("a split has a first part")
    "{row[6]}: {code} {row[0]} against {row[1]} x {row[4]}"
  })
}

// Announces a version. Unless they're given, it has one endpoint, which is named after it.
pub fn offer(
  client: TestClient,
  version: Int,
  endpoints: List<Text>? = none,
  service: Str = "billing",
) -> Reply {
  listed = endpoints else ["host-{version}:80"]
  body = json.object().put("version", version).put("endpoints", listed).finish()
  client.post("/api/services/{service}/announcements", body)
}

// A reset's form, with what a browser would send from it.
pub data OpenForm {
  path: Text,
  last_entry: Text,
  version: Text = "",
  endpoints: Text = "",
  reason: Text = "",
  ticked: List<Text> = [],
}

pub fn form_on(page: Reply) -> OpenForm {
  OpenForm {
    path: between(page.body.cut_text("<main>").1 else "", `action="`, `"`),
    last_entry: between(page.body, `name="last_entry" value="`, `"`),
    version: between(page.body, `name="version" value="`, `"`),
    endpoints: between(page.body, `rows="4">`, "</textarea>").trim_prefix("\n"),
    reason: between(page.body, `name="reason" value="`, `"`),
    ticked: page.body.split_text("<input type=\"checkbox\"")
      .list()[1..]
      .filter(rest => rest.cut('>').0.contains("checked"))
      .map(rest => between(rest, `value="`, `"`)),
  }
}

pub fn open_form(engineer: TestClient, service: Str = "billing") -> OpenForm {
  form_on(engineer.get("/services/{service}/reset"))
}

// Makes a form up without asking the server, so that anyone can send one, with any last entry.
pub fn blank_form(last_entry: Int, service: Str = "billing") -> OpenForm {
  OpenForm { path: "/services/{service}/reset", last_entry: "{last_entry}" }
}

pub fn OpenForm.filled_in(
  self,
  version: Int,
  endpoints: Str = "new:1",
  reason: Str = "Rebuilt",
) -> OpenForm {
  OpenForm { ..self, version: "{version}", endpoints, reason }
}

pub fn OpenForm.fencing(self, keys: [TestKey]) -> OpenForm {
  OpenForm { ..self, ticked: keys.map(key => key.id) }
}

pub fn OpenForm.fields(self) -> List<(Str, Str)> {
  var fields: List<(Str, Str)> = [
    ("last_entry", @last_entry),
    ("version", @version),
    ("endpoints", @endpoints),
    ("reason", @reason),
  ]

  for id in @ticked { fields.push(("fence", id)) }
  fields
}

pub fn OpenForm.send(self, engineer: TestClient) -> Reply { submit(engineer, @path, @fields()) }

// For a reset that only sets the scene. It opens the form, and expects it to be accepted.
pub fn reset(
  engineer: TestClient,
  version: Int,
  fencing: [TestKey] = [],
  service: Str = "billing",
) {
  expect open_form(engineer, service).filled_in(version).fencing(fencing).send(engineer).status()
    == 303
}

pub fn undo(
  engineer: TestClient,
  entry: Int,
  password: Str? = none,
  service: Str = "billing",
) -> Reply {
  path = "/services/{service}/undo"
  typed = password else return submit(engineer, path, [("entry", "{entry}")])
  submit(engineer, path, [("entry", "{entry}"), ("password", typed)])
}

// Returns the line for each key on a reset's form, with "[]" for a box.
pub fn key_choices(page: Reply) -> List<Text> {
  page.body.split_text(" class='key'>").list()[1..].map(rest => {
    line = rest.cut_text("</label>").0.cut_text("</p>").0
    "{if line.starts_with("<input") { "[]" } else { "" }}{strip_tags(line)}"
  })
}

pub fn alert_on(page: Reply) -> Text { between(page.body, "<p role='alert'>", "</p>") }

// Returns the versions in the history, oldest first, for a scene in which one service has any.
pub fn stored_versions() -> List<Int> {
  rows = test_db.rows("select version from history order by number")
  rows.map(row => row[0]?.to_int() else panic("a version is a number"))
}

// Runs statements behind the server's back, in one transaction.
pub fn run_sql(statements: [sql.Statement]) {
  with db.Pool = db.new_pool(), db.Db = test_db.of_scene() {
    db.transaction(tx => {
      for statement in statements { tx.execute(statement) }
    })
  }
}

// Adds an entry to a history that already has one, and makes it the current one. With neither an
// engineer nor a key, it's like those of a release that recorded no keys.
pub fn store_entry(
  number: Int,
  version: Int,
  reset_by: Text? = none,
  key_id: Text? = none,
  service: Str = "billing",
) {
  run_sql([
    """
      insert into history (service_id, number, version, endpoints, reset_by, reset_reason, key_id)
      select id, {number}, {version}::bigint, '[]', {reset_by}, {reset_by}, {key_id}
      from service where name = {service}
      """,
    """
      update current_version set number = {number}, version = {version}::bigint
      where service_id = (select id from service where name = {service})
      """,
  ])
}

// Stores a stale refusal of each version against a service's current entry, which is far quicker
// than announcing them. They're first tried in this order, and all were last tried an hour ago,
// by the key that announced that entry.
pub fn store_refusals(versions: [Int], service: Str = "billing") {
  run_sql([
    """
      insert into refusal
        (service_id, entry_number, version_on_record, version, endpoints, reason, last_tried_at,
          key_id, key_label)
      select service.id, history.number, history.version, tried.version, '[]',
        'stale', now() - interval '1 hour', history.key_id, history.key_label
      from service join current_version on current_version.service_id = service.id
        join history using (service_id, number),
        unnest({versions}::int8[]) with ordinality tried (version, position)
      where service.name = {service} order by tried.position
      """,
  ])
}

// Holds a statement's locks for this long, behind the server's back.
pub fn hold_locks(locking: sql.Statement, duration: Duration) {
  with db.Pool = db.new_pool(), db.Db = test_db.of_scene() {
    db.transaction_no_retry(tx => {
      _ = tx.execute_and_count(locking)
      keep_open(edit tx, duration)
    })
  }
}

// A transaction that's idle for 3 s is ended, so this sends a statement every second.
pub fn keep_open(edit tx: Tx, duration: Duration) {
  ends_at = Clock.now() + duration
  while Clock.now() < ends_at {
    _ = tasks.sleep(min(1s, ends_at - Clock.now()))
    _ = tx.execute_and_count("select 1")
  }
}

pub fn after<T>(delay: Duration, step: fn() -> T) -> T {
  _ = tasks.sleep(delay)
  step()
}
