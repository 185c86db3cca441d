import keys { KeyChecks }
import server/scenarios
import ./scenes { admin, register, with_server }

with scenarios, Keys, KeyChecks = scenes.test_keys()

test "services are listed by name" {
  with_server(() => {
    ada = admin()
    for name in ["search", "billing"] { expect register(ada, name).status() == 303 }

    first = ada.get("/?limit=1")
    expect first.contains("billing") and not first.contains("search")
    expect ada.get("/{scenes.next_page(first)}").contains("search")
  })
}

test "a name that's taken or unfit for a path is refused" {
  with_server(() => {
    ada = admin()
    expect register(ada, "billing").status() == 303 and register(ada, "billing").status() == 409
    for name in ["", "Billing", "..", "a/b", "a b", "é", "a".repeat(254)] {
      refused = register(ada, name)
      expect refused.status() == 400 and refused.contains("lower-case letters")
    }
  })
}
