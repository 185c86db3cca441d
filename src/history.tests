import error
import keys { KeyChecks }
import sql
import tasks
import server/db { Schema }
import server/scenarios
import server/test_db
import ./database
import ./main
import ./scenes { add_service, admin, offer, run_sql, store_entry, stored_versions, with_server }

with scenarios, Keys, KeyChecks = scenes.test_keys()

// ## The database's own rules
// These go behind the server's back, as a later bug or another program might.

test "the database refuses an entry that breaks a rule" {
  with_server(() => {
    _ = offer(add_service(admin(), "billing"), 4_294_967_295)
    for version in [4_294_967_295, 4_294_967_294, 2_147_483_647] {
      expect store_entry(2, version) fails error.Error { status: 500, .. }
    }

    expect store_entry(2, 4_294_967_295, reset_by: "ada") fails error.Error { status: 500, .. }
    expect store_entry(3, 0) fails error.Error { status: 500, .. }

    store_entry(2, 2_147_483_646)
    store_entry(3, 1, reset_by: "ada")
    expect stored_versions() == [4_294_967_295, 2_147_483_646, 1]
  })
}

test "the database refuses an entry by a fenced key, or by a build that knows of no fences" {
  with_server(() => {
    ada = admin()
    billing = add_service(ada, "billing")
    leftover = scenes.add_key(ada, "old")
    scenes.reset(ada, 1, fencing: [leftover])

    expect store_entry(2, 2, key_id: leftover.id) fails error.Error { status: 500, .. }

    expect store_entry(2, 2) fails error.Error { status: 500, .. }
    expect offer(billing, 2).status() == 201

    expect scenes.lift(ada, leftover, fenced_by: 1).status() == 303
    store_entry(3, 3, key_id: leftover.id)
    expect stored_versions() == [1, 2, 3]
  })
}

test "the database refuses to rewrite a history, or to let the current version differ from it" {
  with_server(() => {
    billing = add_service(admin(), "billing")
    for version in [1, 2] { _ = offer(billing, version) }

    statements: [sql.Statement] = [
      "update history set version = 0 where number = 1",
      "delete from history where number = 1",
      "update current_version set version = 3",
      "update current_version set number = 1, version = 1",
    ]

    for statement in statements {
      expect run_sql([statement]) fails error.Error { status: 500, .. }
    }

    expect stored_versions() == [1, 2]
  })
}

test "the database refuses to leave a history without a current version" {
  with_server(() => {
    ada = admin()
    billing = add_service(ada, "billing")
    _ = scenes.register(ada, "search")
    _ = offer(billing, 1)

    statements: [sql.Statement] = [
      "delete from current_version",
      """
        insert into history (service_id, number, version, endpoints)
        select id, 1, 7, '[]' from service where name = 'search'
        """,
    ]

    // 409 is how the library reports a foreign key.
    for statement in statements {
      expect run_sql([statement]) fails error.Error { status: 409, .. }
    }

    expect offer(billing, 2).status() == 201 and stored_versions() == [1, 2]
  })
}

test "the database refuses to empty a history, or its current version, all at once" {
  with_server(() => {
    billing = add_service(admin(), "billing")
    _ = offer(billing, 1)

    statements: [sql.Statement] = [
      "truncate current_version",
      "truncate history cascade",
      "truncate service cascade",
    ]

    for statement in statements {
      expect run_sql([statement]) fails error.Error { status: 500, .. }
    }

    expect offer(billing, 2).status() == 201 and stored_versions() == [1, 2]
  })
}

test "an upgrade restores a current version that had been deleted" {
  before_the_key = 16
  inserts: [Sql] = [
    "insert into service (name) values ('billing')",
    """
      insert into history (service_id, number, version, endpoints)
      values (1, 1, 4294967295, '[]'), (1, 2, 3, '[]')
      """,
  ]

  steps = database.Migrations.steps[..before_the_key]
  test_db.run(main.main, steps, settings: scenes.settings, inserts: inserts, () => {
    billing = scenes.with_key(scenes.issue_key(admin()))
    expect offer(billing, 2).text_at("code") == "stale" and offer(billing, 4).status() == 201
    expect stored_versions() == [4_294_967_295, 3, 4]
  })
}

// ## Locks

// Locks these services with the server's own code, for a minute. Returns when it had them all.
fn lock_as_an_update_does(service_ids: [Int]) -> Moment {
  with db.Pool = db.new_pool(), db.Db = test_db.of_scene() {
    db.transaction_no_retry(tx => {
      for id in service_ids {
        update_tail(edit tx, Service { id, name: "s{id}" }, [], _ => ())
      }

      locked_at = Clock.now()
      scenes.keep_open(edit tx, 1m)
      locked_at
    })
  }
}

// Each of 500 services is tried against each of 500 others, at the cost of 1,000 locks.
test "no two services share a lock, whatever their ids" (first: u32, gap: u16) {
  set_time_limit(5m)
  with_server(() => {
    ids = List.filled_by(1_000, i => 1 + Int(first) + i * (Int(gap) + 1))
    run_sql(["insert into service select id, 's' || id from unnest({ids}::int8[]) id"])
    (ours, theirs) =
      tasks.all(() => lock_as_an_update_does(ids[..500]), () => lock_as_an_update_does(ids[500..]))
    expect (ours - theirs).seconds().abs() < 30
  })
}

// ## Saving

test "nothing is committed if the rows aren't what the rules were proved of" {
  trigger = each<sql.Statement>(
    "create trigger t before insert on history for each row execute function lose_endpoints()",
    "create trigger t before insert on fence for each row execute function lose_row()",
  )

  with_server(() => {
    ada = admin()
    _ = scenes.register(ada, "billing")
    key = scenes.add_key(ada, "old")
    run_sql([
      """
        create function lose_endpoints() returns trigger language plpgsql
        as 'begin new.endpoints = jsonb_build_array(); return new; end'
        """,
      "create function lose_row() returns trigger language plpgsql as 'begin return null; end'",
      trigger,
    ])

    expect scenes.open_form(ada).filled_in(1).fencing([key]).send(ada).status() == 500
    expect stored_versions().is_empty()
  })
}
