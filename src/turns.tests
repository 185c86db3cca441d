import keys { KeyChecks }
import tasks
import server/db
import server/scenarios
import server/test_db
import ./scenes { add_service, admin, offer, stored_versions, with_server }

with scenarios, Keys, KeyChecks = scenes.test_keys()

// Keeps billing's history locked, as a copy of the server does if it freezes during an update.
fn freeze_billing(time: Duration) {
  with db.Pool = db.new_pool(), db.Db = test_db.of_scene() {
    db.transaction_no_retry(tx => {
      _ = tx.execute_and_count("""
        select from current_version
        where service_id = (select id from service where name = 'billing') for update
        """)
      _ = tasks.sleep(time)
    })
  }
}

test "announcements that wait for one service's lock don't hold up another's lookup" {
  with_server(() => {
    ada = admin()
    (billing, search) = (add_service(ada, "billing"), add_service(ada, "search"))
    expect offer(billing, 0).status() == 201
    _ = tasks.all(
      () => freeze_billing(10s),
      () => tasks.map_index(20, _ => {
        _ = tasks.sleep(500ms)
        offer(billing, 1)
      }),
      () => {
        _ = tasks.sleep(2s)
        expect search.with_timeout(1s).get("/api/services/search").end is :status(200)
      },
    )
  })
}
