import keys { KeyChecks }
import tasks
import server/scenarios { start }
import server/test_db
import ./scenes {
  add_admin, add_bob, admin, bobs_password, password_of, removal_of, submit, try_invite, try_remove,
  try_sign_in, with_server,
}

with scenarios, Keys, KeyChecks = scenes.test_keys()

test "a new ADMIN_NAME adds an admin, and a session alone removes no admin" {
  with_server(() => {
    (ada, cy) = (admin(), add_admin("cy"))
    expect test_db.rows("select id from st_member").size == 2
    expect submit(ada, removal_of("ada"), []).status() == 403
    expect submit(ada, removal_of("cy"), []).status() == 400

    // It has to be the caller's own password.
    for guess in ["", "a guess", password_of("cy")] {
      expect try_remove(ada, "cy", guess).status() == 403
    }

    expect ada.get("/engineers").status() == 200 and cy.get("/engineers").status() == 200
  })
}

test "only the admin manages engineers" {
  with_server(() => {
    ada = admin()
    bob = add_bob(ada)
    expect bob.get("/engineers").status() == 403
    expect try_invite(bob, "eve", bobs_password).status() == 403
    expect submit(bob, removal_of("bob"), []).status() == 403
    expect try_invite(ada, "bob").status() == 409
  })
}

test "one engineer's new password leaves the others signed in" {
  with_server(() => {
    ada = admin()
    fields: [(Str, Str)] = [("old_password", bobs_password), ("password", "Bob's second choice")]
    expect submit(add_bob(ada), "/account/password", fields).status() == 200
    expect ada.get("/").status() == 200
  })
}

test "a removed engineer is signed out, and their resets and services' keys stay" {
  with_server(() => {
    ada = admin()
    bob = add_bob(ada)
    _ = scenes.register(bob, "billing")
    billing = scenes.with_key(scenes.issue_key(bob, password: bobs_password))
    expect scenes.blank_form(last_entry: 0).filled_in(1).send(bob).status() == 303

    expect submit(ada, removal_of("bob"), []).status() == 303
    expect bob.get("/").status() == 401 and try_sign_in("bob", bobs_password).status() == 401
    expect ada.get("/services/billing").contains("Reset by bob")
    expect ada.get("/services/billing/keys").contains("by a former engineer")
    expect scenes.offer(billing, 2).status() == 201
  })
}

test "a wrong password is explained in words" {
  with_server(() => {
    fields: [(Str, Str)] = [("old_password", "a guess"), ("password", bobs_password)]
    expect submit(admin(), "/account/password", fields).contains("your current password")
  })
}

// ## Removing an admin

test "a removed admin is shut out for good, and the history keeps their name" {
  with_server(() => {
    (ada, grace) = (admin(), add_admin("grace"))
    billing = scenes.add_service(ada, "billing")
    expect scenes.blank_form(last_entry: 0).filled_in(1).send(ada).status() == 303

    expect try_remove(grace, "ada", "a guess").status() == 403 and ada.get("/").status() == 200
    expect try_remove(grace, "ada", password_of("grace")).status() == 303
    expect ada.get("/").status() == 401 and try_sign_in("ada", password_of("ada")).status() == 401
    expect grace.get("/services/billing").contains("Reset by ada")
    expect scenes.offer(billing, 2).status() == 201

    for name in ["ada", "ADA"] {
      start(["ADMIN_NAME={name}", "ADMIN_PASSWORD={password_of("ada")}"])
      expect try_sign_in(name, password_of("ada")).status() == 401
    }
  })
}

test "an admin can't remove themselves, and an ordinary engineer can't remove an admin" {
  with_server(() => {
    bob = add_bob(admin())
    grace = add_admin("grace")
    refused = try_remove(grace, "grace", password_of("grace"))
    expect refused.status() == 403 and refused.contains("You can't remove yourself.")
    expect try_remove(bob, "grace", bobs_password).status() == 403
    expect grace.get("/engineers").status() == 200
  })
}

test "an admin's own row has no button, and only another admin's asks for a password" {
  with_server(() => {
    _ = add_bob(admin())
    _ = scenes.invite(admin(), "cy")
    page = add_admin("grace").get("/engineers").body
    for (name, has_button, asks) in [
      ("ada", true, true),
      ("bob", true, false),
      ("cy", true, false),
      ("grace", false, false),
    ] {
      row = scenes.between(page, "<td>{name}</td>", "</tr>")
      expect row.contains("<button>") == has_button and row.contains(removal_of(name)) == has_button
      expect row.contains(`name="password"`) == asks
    }
  })
}

test "a repeat of a removal under its idempotency key is told that it's already done" {
  with_server(() => {
    ada = admin()
    _ = scenes.invite(ada, "bob")
    (retrying, path) = (ada.with_header("idempotency-key", "k"), removal_of("bob"))
    expect submit(retrying, path, []).status() == 303 and submit(retrying, path, []).status() == 409
  })
}

// Each of the first `removers` admins removes the next of them, in a ring, all at once. Returns who
// is left.
fn remove_in_a_ring(names: [Str], removers: Int) -> List<Text> {
  clients = names.map(add_admin)
  paths = List.filled_by(removers, i => removal_of(names[(i + 1) % removers]))
  statuses = simulate(only: [], () => tasks.map_index(removers, i => {
    submit(clients[i], paths[i], [("password", password_of(names[i]))]).status()
  }))

  var left = List<Text>()
  for i, name in names {
    is_removed = i < removers and statuses[(i + removers - 1) % removers] == 303
    expect try_sign_in(name, password_of(name)).status() == if is_removed { 401 } else { 303 }
    expect clients[i].get("/engineers").status() == if is_removed { 401 } else { 200 }

    // A removal is only refused because its caller was removed first. It gets 403 if that was just
    // before their password was checked.
    if i < removers {
      expect statuses[i] == 303 or (statuses[i] is 401 | 403 and is_removed)
    }

    if not is_removed { left.push(name) }
  }

  left
}

test "when two admins remove each other at once, exactly one of them remains" {
  set_time_limit(5m)
  names: [Str] = ["ada", "grace", "cy"]
  admins = each(2, 3)
  with_server(() => {
    expect remove_in_a_ring(names[..admins], removers: 2).size == admins - 1
  })
}

test "when three admins remove each other in a ring, someone remains" {
  set_time_limit(5m)
  with_server(() => {
    expect 1 <= remove_in_a_ring(["ada", "grace", "cy"], removers: 3).size <= 2
  })
}
