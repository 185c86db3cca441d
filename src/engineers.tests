import keys { KeyChecks }
import server/scenarios
import ./scenes {
  add_bob, admin, bobs_password, invite_bob, removal_of_bob, submit, try_join, try_sign_in,
  with_server,
}

with scenarios, Keys, KeyChecks = scenes.test_keys()

test "an invitation works once" {
  with_server(() => {
    code = invite_bob(admin())
    expect try_join("0".repeat(code.size)).status() == 403
    expect try_join(code).status() == 303
    expect try_join(code, "someone else's choice").status() == 403
    expect try_sign_in("bob", bobs_password).status() == 303
  })
}

test "only the admin manages engineers" {
  with_server(() => {
    ada = admin()
    bob = add_bob(ada)
    expect bob.get("/engineers").status() == 403
    expect submit(bob, "/engineers", [("name", "eve")]).status() == 403
    expect submit(bob, removal_of_bob(ada), []).status() == 403
    expect submit(ada, "/engineers", [("name", "bob")]).status() == 409
  })
}

test "one engineer's new password leaves the others signed in" {
  with_server(() => {
    ada = admin()
    fields: [(Str, Str)] = [("old_password", bobs_password), ("password", "Bob's second choice")]
    expect submit(add_bob(ada), "/account/password", fields).status() == 200
    expect ada.get("/").status() == 200
  })
}

test "a removed engineer is signed out, and their resets and services' keys stay" {
  with_server(() => {
    ada = admin()
    bob = add_bob(ada)
    _ = scenes.register(bob, "billing")
    billing = scenes.with_key(scenes.issue_key(bob, "billing", bobs_password))
    expect scenes.reset(bob, last_entry: 0, version: 1).status() == 303

    expect submit(ada, removal_of_bob(ada), []).status() == 303
    expect bob.get("/").status() == 401 and try_sign_in("bob", bobs_password).status() == 401
    expect ada.get("/services/billing").contains("Reset by bob")
    expect ada.get("/services/billing/keys").contains("by a former engineer")
    expect scenes.offer(billing, 2).status() == 201
  })
}

test "a refused form is explained in words" {
  with_server(() => {
    ada = admin()
    expect try_join("wrong").contains("That invitation code is wrong")
    expect submit(ada, "/engineers", [("name", "ada")]).contains("already has that name")
    expect submit(ada, "/engineers", [("name", "a/b")]).contains("no slashes")

    fields: [(Str, Str)] = [("old_password", "a guess"), ("password", bobs_password)]
    expect submit(ada, "/account/password", fields).contains("your current password")
  })
}
