import keys { KeyChecks }
import tasks
import server/scenarios { as_user, start, wait }
import server/test_db
import ./scenes {
  add_bob, admin, bobs_password, invite_bob, removal_of_bob, submit, try_invite, try_join,
  try_sign_in, with_server,
}

with scenarios, Keys, KeyChecks = scenes.test_keys()

test "an invitation works once" {
  with_server(() => {
    code = invite_bob(admin())
    expect try_join("0".repeat(code.size)).status() == 403
    expect try_join(code).status() == 303
    expect try_join(code, "someone else's choice").status() == 403
    expect try_sign_in("bob", bobs_password).status() == 303
  })
}

test "an invitation lasts a week" {
  (age, is_live) = each((168h - 1m, true), (168h + 1m, false))
  with_server(() => {
    code = invite_bob(admin())
    wait(age)
    expect try_join(code).status() == if is_live { 303 } else { 403 }
    expect try_sign_in("bob", bobs_password).status() == if is_live { 303 } else { 401 }
  })
}

test "when two people use one invitation at once, only one gets in" {
  with_server(() => {
    code = invite_bob(admin())
    passwords: [Str] = [bobs_password, "what Eve chose"]
    statuses =
      simulate(only: [], () => tasks.map_index(2, i => try_join(code, passwords[i]).status()))

    expect statuses.sorted() == [303, 403]
    for i, password in passwords {
      expect try_sign_in("bob", password).status() == if statuses[i] == 303 { 303 } else { 401 }
    }
  })
}

test "removing an invitee ends their invitation, even if the name is invited again" {
  with_server(() => {
    ada = admin()
    first_code = invite_bob(ada)
    expect submit(ada, removal_of_bob(ada), []).status() == 303
    second_code = invite_bob(ada)
    expect try_join(first_code).status() == 403 and try_join(second_code).status() == 303
  })
}

test "a new ADMIN_NAME adds an admin, and no admin can be removed" {
  with_server(() => {
    ada = admin()
    start(["ADMIN_NAME=cy", "ADMIN_PASSWORD=what Cy was given"])
    cy = as_user("cy").with_login(try_sign_in("cy", "what Cy was given"))

    admins = test_db.rows("select id from st_member")
    expect admins.size == 2
    for row in admins {
      id = row[0] else panic("a member has an id")
      expect submit(ada, "/engineers/{id}/remove", []).status() == 403
    }

    expect ada.get("/engineers").status() == 200 and cy.get("/engineers").status() == 200
  })
}

test "only the admin manages engineers" {
  with_server(() => {
    ada = admin()
    bob = add_bob(ada)
    expect bob.get("/engineers").status() == 403
    expect try_invite(bob, "eve", bobs_password).status() == 403
    expect submit(bob, removal_of_bob(ada), []).status() == 403
    expect try_invite(ada, "bob").status() == 409
  })
}

test "a thief who has only the admin's session can't invite themselves" {
  with_server(() => {
    (ada, thief) = (admin(), admin())
    expect submit(thief, "/engineers", [("name", "eve")]).status() == 400
    expect try_invite(thief, "eve", "a guess").status() == 403
    expect scenes.table_rows(ada.get("/engineers")).map(row => copy row[0]) == ["ada"]
  })
}

test "one engineer's new password leaves the others signed in" {
  with_server(() => {
    ada = admin()
    fields: [(Str, Str)] = [("old_password", bobs_password), ("password", "Bob's second choice")]
    expect submit(add_bob(ada), "/account/password", fields).status() == 200
    expect ada.get("/").status() == 200
  })
}

test "a removed engineer is signed out, and their resets and services' keys stay" {
  with_server(() => {
    ada = admin()
    bob = add_bob(ada)
    _ = scenes.register(bob, "billing")
    billing = scenes.with_key(scenes.issue_key(bob, "billing", bobs_password))
    expect scenes.reset(bob, last_entry: 0, version: 1).status() == 303

    expect submit(ada, removal_of_bob(ada), []).status() == 303
    expect bob.get("/").status() == 401 and try_sign_in("bob", bobs_password).status() == 401
    expect ada.get("/services/billing").contains("Reset by bob")
    expect ada.get("/services/billing/keys").contains("by a former engineer")
    expect scenes.offer(billing, 2).status() == 201
  })
}

test "a refused form is explained in words" {
  with_server(() => {
    ada = admin()
    expect try_join("wrong").contains("That invitation code is wrong")
    expect try_invite(ada, "ada").contains("already has that name")
    expect try_invite(ada, "a/b").contains("no slashes")

    fields: [(Str, Str)] = [("old_password", "a guess"), ("password", bobs_password)]
    expect submit(ada, "/account/password", fields).contains("your current password")
  })
}
