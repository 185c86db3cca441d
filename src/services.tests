import keys { KeyChecks }
import server/scenarios
import ./scenes { admin, with_server }

with scenarios, Keys, KeyChecks = scenes.test_keys()

test "services are listed by name" {
  with_server(() => {
    scenes.run_sql("insert into service (name) values ('search'), ('billing')")
    first = admin().get("/?limit=1")
    expect first.contains("billing") and not first.contains("search")
    expect first.contains("Next page")
  })
}
