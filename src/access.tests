import keys { KeyChecks }
import server/access_test { Customer }
import server/scenarios
import ./scenes { add_service, admin, with_server }

with scenarios, Keys, KeyChecks = scenes.test_keys()

// Each service is a customer, and the engineers are staff.
fn set_up_service(name: Str) -> Customer {
  ada = admin()
  service = add_service(ada, name)
  for version in [2, 1] {
    _ = service.post(
      "/api/services/{name}/announcements",
      "\{\"version\":{version},\"endpoints\":[\"{name}:80\"]\}",
    )
  }

  Customer {
    people: [service],
    staff: [ada],
    staff_only: ["/", "/services/*", "/engineers/*", "/account/*", "/sign-out"],
  }
}

// This finds each route by itself, including any that's added later.
test "a service's key reaches nothing of another's but its current endpoints" {
  set_time_limit(5m)
  access_test.run(with_server, set_up_service, [
    :shared("GET /api/services/:name"),
    :shared("GET /sign-in"),
    :shared("GET /join"),

    // These need an invitee, so engineers.tests covers them.
    :untested("POST /join"),
    :untested("POST /engineers/:id/remove"),
  ])
}
