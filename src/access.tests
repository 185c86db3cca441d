import keys { KeyChecks }
import server/access_test { Customer }
import server/request_search
import server/scenarios { anonymous, as_user }
import server/two_worlds
import ./scenes { add_service, admin, blank_form, offer, with_server }

with scenarios, Keys, KeyChecks = scenes.test_keys()

// Each service is a customer, and the engineers are staff.
fn set_up_service(name: Str) -> Customer {
  ada = admin()
  service = add_service(ada, name)
  for version in [2, 1] { _ = offer(service, version, ["{name}:80"], service: name) }

  rebuild = blank_form(last_entry: 1, service: name).filled_in(0, "{name}:81", "Rebuilt {name}")
  expect rebuild.send(ada).status() == 303

  // A second key is fenced, that fence is lifted, and the reset that made it is undone.
  spare = scenes.add_key(ada, "{name}-spare", name)
  fencing = scenes.open_form(ada, name).filled_in(3, "{name}:82", "Fenced {name}").fencing([spare])
  expect fencing.send(ada).status() == 303
  expect offer(spare.client, 4, service: name).status() == 403
  expect scenes.lift(ada, spare, fenced_by: 3, service: name).status() == 303
  expect scenes.undo(ada, 3, service: name).status() == 303

  // One invitee joins and changes their password, and another is removed. The joiner starts with
  // Ada's password, so that their request is an example that works for her too.
  first_password = scenes.admin_password
  expect scenes.try_join(scenes.invite(ada, "{name}-joiner"), first_password).status() == 303
  joiner = as_user("joiner").with_login(scenes.try_sign_in("{name}-joiner", first_password))
  change: [(Str, Str)] = [("old_password", first_password), ("password", scenes.bobs_password)]
  expect scenes.submit(joiner, "/account/password", change).status() == 200

  _ = scenes.invite(ada, "{name}-leaver")
  removal =
    ada.get("/engineers").body.cut_text("{name}-leaver").1 else panic("the invitee is listed")
  expect scenes.submit(ada, scenes.between(removal, `action="`, `"`), []).status() == 303

  Customer {
    people: [service],
    staff: [ada],
    staff_only: ["/", "/services/*", "/engineers/*", "/account/*", "/sign-out"],
  }
}

// This finds each route by itself, including any that's added later.
test "a service's key reaches nothing of another's but its current endpoints" {
  set_time_limit(5m)
  access_test.run(with_server, set_up_service, [
    :shared("GET /api/services/:name"),
    :shared("GET /sign-in"),
    :shared("GET /join"),
  ])
}

// Both worlds end at version 7, with the same endpoints. How it got there is for engineers alone.
test "a service or a stranger can't tell what's in a history, or what was refused" {
  set_time_limit(5m)
  two_worlds.run(with_server, worlds => {
    ada = admin()
    (billing, search) = (add_service(ada, "billing"), add_service(ada, "search"))
    other_instance = scenes.with_key(scenes.issue_key(ada))
    outsiders = [billing, search, anonymous()]
    expect offer(billing, 5).status() == 201

    _ = worlds.secretly_either(
      ada,
      outsiders,
      () => {
        expect [6, 4].map(version => offer(other_instance, version).status()) == [201, 409]
        _ = blank_form(last_entry: 2).filled_in(7, "host-7:80").send(ada)
        offer(other_instance, 4)
      },
      () => offer(other_instance, 7),
    )

    for outsider in outsiders {
      for version in 4..=7 { _ = offer(outsider, version) }
      for last_entry in [2, 3] {
        _ = blank_form(last_entry).filled_in(0).send(outsider)
        _ = scenes.undo(outsider, last_entry)
      }
    }
  })
}

// The database's rules fail a request with 500, so this also looks for a way to break those.
// A seed takes some 10 s, so it tries only 16 of the 128.
test "no generated request breaks a rule or gets a 500" {
  set_time_limit(5m)
  request_search.run(with_server, u8(each(0..16)), set_up_searcher, requests: 300)
}

fn set_up_searcher(name: Str) -> Customer {
  customer = set_up_service(name)
  Customer { people: customer.people + customer.staff }
}
