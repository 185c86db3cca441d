// Each service keeps at most 1,000 refusals.
import keys { KeyChecks }
import sql
import tasks
import server/db { Schema }
import server/scenarios { TestClient }
import server/test_db
import ./database
import ./main
import ./scenes { add_service, admin, offer, run_sql, store_refusals, stored_versions, with_server }

with scenarios, Keys, KeyChecks = scenes.test_keys()

fn versions(first: Int, last: Int) -> List<Int> { List.filled_by(last - first + 1, i => first + i) }

// Puts billing at 90000, and gives search one refusal, which is older than any of billing's.
fn set_up(ada: TestClient) -> TestClient {
  search = add_service(ada, "search")
  for _ in 0..2 { _ = offer(search, 1, service: "search") }

  run_sql(["update refusal set last_tried_at = now() - interval '1 day'"])
  billing = add_service(ada, "billing")
  expect offer(billing, 90_000).status() == 201
  billing
}

fn expect_stale(billing: TestClient, version: Int) {
  reply = offer(billing, version)
  expect reply.status() == 409 and reply.text_at("code") == "stale"
}

// Returns each row's version and its count of tries, from the top of the first page.
fn shown(ada: TestClient, name: Str = "billing") -> List<Text> {
  scenes.all_table_rows(ada, "/services/{name}/refusals").map(row => "{row[0]} x {row[4]}")
}

fn tried_once(first: Int, last: Int) -> List<Text> {
  versions(first, last).reversed().map(version => "{version} x 1")
}

fn expect_nothing_else_changed(ada: TestClient, billing: TestClient) {
  expect shown(ada, "search") == ["1 x 1"] and stored_versions().sorted() == [1, 90_000]
  expect billing.get("/api/services/billing").int_at("version") == 90_000
  expect offer(billing, 90_001).status() == 201
}

test "a new refusal drops the one whose last try is oldest, and a dropped one starts again" {
  set_time_limit(5m)
  with_server(() => {
    ada = admin()
    billing = set_up(ada)
    for version in versions(1, 1_000) + [1, 1_001] { expect_stale(billing, version) }
    expect shown(ada) == tried_once(3, 1_001) + ["1 x 2"]

    expect_stale(billing, 2)
    expect shown(ada) == tried_once(2, 2) + tried_once(4, 1_001) + ["1 x 2"]
    expect_nothing_else_changed(ada, billing)
  })
}

test "simultaneous new refusals each drop one, and on a tie the one first tried earliest" {
  set_time_limit(5m)
  with_server(() => {
    ada = admin()
    billing = set_up(ada)
    store_refusals(versions(1, 1_000))
    _ = simulate(only: [], () => tasks.map_index(20, i => expect_stale(billing, 2_001 + i)))

    rows = shown(ada)
    expect rows[..20].sorted().reversed() == tried_once(2_001, 2_020)
    expect rows[20..] == tried_once(21, 1_000)
    expect_nothing_else_changed(ada, billing)
  })
}

test "a fence's row is ordered, counted and dropped like any other" {
  with_server(() => {
    ada = admin()
    billing = set_up(ada)
    leftover = scenes.add_key(ada, "old")
    scenes.reset(ada, 80_000, fencing: [leftover])
    expect offer(billing, 80_001).status() == 201
    store_refusals(versions(1, 1_000))

    expect offer(leftover.client, 90_001).status() == 403
    expect_stale(billing, 1_001)
    expect offer(leftover.client, 90_002).status() == 403
    expect shown(ada) == ["1001 x 1", "90002 x 2"] + tried_once(3, 1_000)

    run_sql([
      "update refusal set last_tried_at = now() - interval '2 hours' where reason = 'fenced'",
    ])
    expect_stale(billing, 1_002)
    expect offer(leftover.client, 90_003).status() == 403
    expect shown(ada) == ["90003 x 1"] + tried_once(4, 1_002)
  })
}

// A copy of the last release can add these while this one is being deployed.
test "a service that has too many comes down to 1,000 at its next new row, and not at a repeat" {
  with_server(() => {
    ada = admin()
    billing = set_up(ada)
    store_refusals(versions(1, 1_200))
    expect_stale(billing, 1)
    expect test_db.rows("select count(*) from refusal where reason = 'stale'")[0][0] == "1200"

    expect_stale(billing, 1_201)
    expect shown(ada) == tried_once(203, 1_201) + ["1 x 2"]
    expect_nothing_else_changed(ada, billing)
  })
}

test "the limit is for all of a service's entries together, and a new row stays if the clock went back" {
  with_server(() => {
    ada = admin()
    billing = set_up(ada)
    store_refusals(versions(1, 1_000))
    run_sql(["update refusal set last_tried_at = now() + interval '1 year' where reason = 'stale'"])
    expect offer(billing, 90_001).status() == 201

    expect_stale(billing, 500)
    expect shown(ada) == tried_once(500, 500) + tried_once(2, 1_000)
  })
}

test "an upgrade leaves each service the 1,000 refusals that were tried last" {
  before_the_limit = 20
  inserts: [Sql] = [
    "insert into service (name) values ('billing'), ('search')",
    """
      with added as (insert into current_version select id, 1, 90000 from service)
      insert into history (service_id, number, version, endpoints)
      select id, 1, 90000, '[]' from service
      """,
    """
      insert into refusal
        (service_id, entry_number, version_on_record, version, endpoints, reason, last_tried_at)
      select service.id, 1, 90000, tried, '[]', 'stale', now() - service.id * interval '1 day'
      from service, generate_series(1, 1200) tried
      where (service.name = 'billing' or tried <= 1000) order by tried
      """,
    "update refusal set tries = 2, last_tried_at = now() where service_id = 1 and version = 1",
  ]

  steps = database.Migrations.steps[..before_the_limit]
  test_db.run(main.main, steps, settings: scenes.settings, inserts: inserts, () => {
    ada = admin()
    expect shown(ada) == tried_once(202, 1_200) + ["1 x 2"]
    expect shown(ada, "search") == tried_once(1, 1_000) and stored_versions() == [90_000, 90_000]
  })
}

test "the Refusals page states the limit" {
  with_server(() => {
    ada = admin()
    _ = scenes.register(ada, "billing")
    expect ada.get("/services/billing/refusals").contains("keeps at most 1,000 refusals")
  })
}
