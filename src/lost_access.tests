// Races a write with the end of the key or the session that it's sent with. Once that end has been
// answered, the write mustn't be saved.
import keys { KeyChecks }
import tasks
import server/scenarios { Reply, TestClient }
import server/test_db
import ./scenes { after, hold_locks, submit, with_server }

with scenarios, Keys, KeyChecks = scenes.test_keys()

// The history begins with version 5, so 4 only adds a refusal, and an undo goes back to 5.
table Race                      | version: Int | status_if_saved: Int {
  announcement_and_revocation   | 6            | 201
  refusal_and_revocation        | 4            | 409
  reset_and_password_change     | 0            | 303
  reset_and_removal             | 0            | 303
  reset_and_admins_removal      | 0            | 303
  reset_and_sign_out            | 0            | 303
  reset_and_sign_out_everywhere | 0            | 303
  undo_and_password_change      | 5            | 303
  undo_and_removal              | 5            | 303
  undo_and_sign_out             | 5            | 303
}

fn Race.is_by_key(self) -> Bool {
  self is :announcement_and_revocation | :refusal_and_revocation
}

fn Race.is_undo(self) -> Bool {
  self is :undo_and_password_change | :undo_and_removal | :undo_and_sign_out
}

// `ender` posts `fields` to `path`, which ends `writer`'s access.
data Rivals { race: Race, writer: TestClient, ender: TestClient, path: Text, fields: Text = "" }

fn set_up(race: Race) -> Rivals {
  ada = scenes.admin()
  billing = scenes.add_service(ada, "billing")
  expect scenes.offer(billing, 5).status() == 201
  if race.is_by_key() {
    path = "/services/billing/keys/{scenes.first_key_id(ada)}/revoke"
    return Rivals { race, writer: billing, ender: ada, path }
  }

  if race.is_undo() {
    expect scenes.open_form(ada).filled_in(9, reason: "Mistake").send(ada).status() == 303
  }

  if race is :reset_and_removal | :undo_and_removal {
    bob = scenes.add_bob(ada)
    return Rivals { race, writer: bob, ender: ada, path: scenes.removal_of("bob") }
  }

  if race is :reset_and_admins_removal {
    grace = scenes.add_admin("grace")
    fields = scenes.form([("password", scenes.password_of("grace"))])
    return Rivals { race, writer: ada, ender: grace, path: scenes.removal_of("ada"), fields }
  }

  if race is :reset_and_sign_out | :undo_and_sign_out {
    return Rivals { race, writer: ada, ender: ada, path: "/sign-out" }
  }

  if race is :reset_and_sign_out_everywhere {
    return Rivals { race, writer: scenes.admin(), ender: ada, path: "/account/sign-out-everywhere" }
  }

  fields = scenes.form([("old_password", scenes.admin_password), ("password", "a better password")])
  Rivals { race, writer: scenes.admin(), ender: ada, path: "/account/password", fields }
}

// Returns the status. The body takes `delay` to arrive.
fn Rivals.write(self, delay: Duration = 0s) -> Int {
  writer = @writer.with_slow_body(delay)
  if @race.is_by_key() { return scenes.offer(writer, @race.version).status() }
  if @race.is_undo() { return scenes.undo(writer, 2).status() }
  scenes.blank_form(last_entry: 1).filled_in(@race.version).send(writer).status()
}

// Returns whether the write had been saved when this was answered.
fn Rivals.end_access(self) -> Bool {
  status = @ender.post(@path, @fields, :form).status()
  expect status == if @path == "/account/password" { 200 } else { 303 }
  is_write_saved()
}

fn is_write_saved() -> Bool {
  not test_db.rows("""
    select id from history where number > 1 and reset_reason is distinct from 'Mistake'
    union all select id from refusal
    """)
    .is_empty()
}

test "the end of a key or a session waits for a write that's being saved" {
  race = each(Race.all)
  with_server(() => {
    rivals = set_up(race)

    // The lock keeps the server from adding an entry or a refusal. It can still read them.
    (_, status, was_saved) = tasks.all(
      () => hold_locks("lock table history, refusal in share mode", 2500ms),
      () => after(200ms, () => rivals.write()),
      () => after(700ms, () => rivals.end_access()),
    )

    expect status == race.status_if_saved and was_saved
    expect rivals.write() == 401
  })
}

test "a write that was begun before its key or session ended, and arrives after, is refused" {
  race = each(Race.all)

  // If the body has taken several seconds, the library's refusal is a 503 that asks for a retry.
  (delay, refusal) = each((1500ms, 401), (5s, 503))
  with_server(() => {
    rivals = set_up(race)
    (status, _) =
      tasks.all(() => rivals.write(delay), () => after(500ms, () => rivals.end_access()))
    expect status == refusal and rivals.write() == 401
    expect not is_write_saved()
  })
}

test "a refused reset's form isn't sent back to a session that ended while it was arriving" {
  version = each(-1, 5)
  with_server(() => {
    rivals = set_up(:reset_and_sign_out)
    (reply, _) = tasks.all(
      () => scenes.blank_form(last_entry: 1)
        .filled_in(version)
        .send(rivals.writer.with_slow_body(1500ms)),
      () => after(500ms, () => rivals.end_access()),
    )

    expect reply.status() == 401 and not reply.contains("on record")
  })
}

test "in any order, a write is saved before its key or session ends, or not at all" {
  set_time_limit(5m)
  race = each(Race.all)
  with_server(() => {
    rivals = set_up(race)
    (status, was_saved) =
      simulate(only: [], () => tasks.all(() => rivals.write(), () => rivals.end_access()))

    expect is_write_saved() == was_saved
    expect status == if was_saved { race.status_if_saved } else { 401 }
  })
}

// ## An admin's other writes

table AdminWrite   | status_if_saved: Int | takes_password: Bool {
  register_service | 303                  | false
  issue_key        | 200                  | true
  revoke_key       | 303                  | false
  lift_fence       | 303                  | true
  undo_fencing     | 303                  | true
  invite           | 200                  | true
  remove_engineer  | 303                  | false
  remove_admin     | 303                  | true
}

// Sets up what the write needs, and returns its path.
fn AdminWrite.prepare(self, ada: TestClient) -> Text {
  _ = scenes.add_service(ada, "billing")
  match self {
    :register_service => "/services"
    :issue_key => "/services/billing/keys"
    :revoke_key => "/services/billing/keys/{scenes.first_key_id(ada)}/revoke"
    :lift_fence => {
      key = scenes.add_key(ada, "old")
      scenes.reset(ada, 1, fencing: [key])
      "/services/billing/keys/{key.id}/lift"
    }
    :undo_fencing => {
      key = scenes.add_key(ada, "old")
      expect scenes.offer(key.client, 5).status() == 201
      scenes.reset(ada, 1, fencing: [key])
      "/services/billing/undo"
    }
    :invite => "/engineers"
    :remove_engineer => {
      _ = scenes.invite(ada, "bob")
      scenes.removal_of("bob")
    }
    :remove_admin => {
      _ = scenes.add_admin("cy")
      scenes.removal_of("cy")
    }
  }
}

// Each of those writes adds or deletes one of these.
fn saved_names() -> List<List<Text?>> {
  test_db.rows("""
    select name from service union all select name from st_key union all select key_id from fence
    union all select name from st_member where name <> 'ada' order by name
    """)
}

test "in any order, an admin's write is saved before their removal is answered, or not at all" {
  set_time_limit(5m)
  write = each(AdminWrite.all)

  // A slow body arrives when its sender has been signed in, and then removed.
  delay = each(0s, 1500ms)
  with_server(() => {
    ada = scenes.admin()
    path = write.prepare(ada)
    grace = scenes.add_admin("grace")
    fields: [(Str, Str)] = [
      ("name", "new"),
      ("label", "new"),
      ("fenced_by", "1"),
      ("entry", "2"),
      ("password", scenes.admin_password),
    ]

    at_first = saved_names()
    (status, when_answered) = simulate(
      only: [],
      () => tasks.all(
        () => submit(ada.with_slow_body(delay), path, fields).status(),
        () => after(delay / 3, () => {
          expect scenes.try_remove(grace, "ada", scenes.password_of("grace")).status() == 303
          saved_names()
        }),
      ),
    )

    expect saved_names() == when_answered
    if when_answered == at_first {
      // If the account goes just before its password is checked, no password is right any more.
      expect status == 401 or (status == 403 and write.takes_password)
    } else {
      expect status == write.status_if_saved
    }

    expect submit(ada, path, fields).status() == 401
  })
}
