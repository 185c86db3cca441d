import keys { KeyChecks }
import server/access_test { Customer }
import server/scenarios { anonymous }
import server/two_worlds
import ./scenes { add_service, admin, offer, reset, with_server }

with scenarios, Keys, KeyChecks = scenes.test_keys()

// Each service is a customer, and the engineers are staff.
fn set_up_service(name: Str) -> Customer {
  ada = admin()
  service = add_service(ada, name)
  for version in [2, 1] {
    _ = service.post(
      "/api/services/{name}/announcements",
      "\{\"version\":{version},\"endpoints\":[\"{name}:80\"]\}",
    )
  }

  Customer {
    people: [service],
    staff: [ada],
    staff_only: ["/", "/services/*", "/engineers/*", "/account/*", "/sign-out"],
  }
}

// This finds each route by itself, including any that's added later.
test "a service's key reaches nothing of another's but its current endpoints" {
  set_time_limit(5m)
  access_test.run(with_server, set_up_service, [
    :shared("GET /api/services/:name"),
    :shared("GET /sign-in"),
    :shared("GET /join"),

    // These need an invitee, so engineers.tests covers them.
    :untested("POST /join"),
    :untested("POST /engineers/:id/remove"),
  ])
}

// Both worlds end at version 7, with the same endpoints. How it got there is for engineers alone.
test "a service or a stranger can't tell what's in a history, or what was refused" {
  set_time_limit(5m)
  two_worlds.run(with_server, worlds => {
    ada = admin()
    (billing, search) = (add_service(ada, "billing"), add_service(ada, "search"))
    other_instance = scenes.with_key(scenes.issue_key(ada, "billing"))
    outsiders = [billing, search, anonymous()]
    expect offer(billing, 5).status() == 201

    _ = worlds.secretly_either(
      ada,
      outsiders,
      () => {
        expect [6, 4].map(version => offer(other_instance, version).status()) == [201, 409]
        _ = reset(ada, last_entry: 2, version: 7, endpoints: "host-7:80")
        offer(other_instance, 4)
      },
      () => offer(other_instance, 7),
    )

    for outsider in outsiders {
      for version in 4..=7 { _ = offer(outsider, version) }
      for last_entry in [2, 3] { _ = reset(outsider, last_entry, version: 0) }
    }
  })
}
