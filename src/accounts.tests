import keys { KeyChecks }
import tasks
import server/scenarios { Reply, TestClient, anonymous, as_user, kill, start, wait }
import ./scenes { admin, admin_password, form, submit, try_sign_in, with_server }

with scenarios, Keys, KeyChecks = scenes.test_keys()

test "the console asks a stranger to sign in" {
  with_server(() => {
    var browser = anonymous().with_cookies()
    refused = browser.get("/")
    expect refused.status() == 401 and refused.contains(`action="/sign-in"`)

    home = browser.post("/sign-in", form([("name", "ada"), ("password", admin_password)]))
    expect home.status() == 200 and browser.path == "/"
  })
}

test "a wrong name and a wrong password get the same answer" {
  with_server(() => {
    (by_name, by_password) = (try_sign_in("bob", admin_password), try_sign_in("ada", "a guess"))
    expect by_name.status() == 401 and by_password.status() == 401
    expect by_name.body == by_password.body and by_name.contains("name or password is wrong")
  })
}

test "signing out ends only that session" {
  with_server(() => {
    (laptop, phone) = (admin(), admin())
    expect submit(laptop, "/sign-out", []).status() == 303
    expect laptop.get("/").status() == 401 and phone.get("/").status() == 200
  })
}

test "signing out everywhere ends all of one engineer's sessions, and nothing else" {
  with_server(() => {
    (laptop, phone) = (admin(), admin())
    (bob, billing) = (scenes.add_bob(laptop), scenes.add_service(laptop, "billing"))
    expect submit(laptop, "/account/sign-out-everywhere", []).status() == 303
    expect laptop.get("/").status() == 401 and phone.get("/").status() == 401

    expect bob.get("/").status() == 200 and scenes.offer(billing, 1).status() == 201
    expect admin().get("/").status() == 200
    expect submit(bob, "/account/sign-out-everywhere", []).status() == 303
    expect bob.get("/").status() == 401
  })
}

test "a session outlasts a restart, but not twelve idle hours" {
  with_server(() => {
    ada = admin()
    kill()
    start([])
    expect ada.get("/").status() == 200

    kill()
    wait(13h)
    start([])
    expect ada.get("/").status() == 401
  })
}

test "a session that's in use ends a week after its sign-in" {
  with_server(() => {
    ada = admin()
    _ = scenes.add_service(ada, "billing")

    // Each wait is just short of the idle limit, and together they're 14 minutes short of a week.
    for _ in 0..14 {
      wait(12h - 1m)
      expect ada.get("/").status() == 200
    }

    wait(13m)
    expect ada.get("/").status() == 200
    wait(2m)
    expect ada.get("/").status() == 401
    expect scenes.blank_form(last_entry: 0).filled_in(1).send(ada).status() == 401
  })
}

test "a session ends as soon as it has been idle for twelve hours" {
  with_server(() => {
    (laptop, phone) = (admin(), admin())
    wait(12h - 1m)
    expect laptop.get("/").status() == 200
    wait(2m)
    expect phone.get("/").status() == 401 and laptop.get("/").status() == 200
  })
}

test "an engineer's 21st session ends their first, whatever the case of the name" {
  with_server(() => {
    expect scenes.try_join(scenes.invite(admin(), "bob")).status() == 303
    sessions = (List.filled<Str>(20, "BOB") + ["bob"]).map(name => {
      as_user("bob").with_login(try_sign_in(name, scenes.bobs_password))
    })

    expect sessions.map(session => session.get("/").status()) == [401] + List.filled(20, 200)
  })
}

const next_password: Str = "a better password"

fn send_change(client: TestClient, from: Str, to: Str) -> Reply {
  submit(client, "/account/password", [("old_password", from), ("password", to)])
}

test "a new password ends every other session, so none can force a reset" {
  with_server(() => {
    (laptop, phone) = (admin(), admin())
    billing = scenes.add_service(laptop, "billing")
    expect laptop.get("/account").body.count("Unknown device") == 2

    renewed = as_user("ada").with_login(send_change(laptop, admin_password, next_password))
    for ended in [phone, laptop] {
      expect scenes.blank_form(last_entry: 0).filled_in(1).send(ended).status() == 401
      expect ended.get("/").status() == 401
    }

    expect renewed.get("/account").body.count("Unknown device") == 1
    expect scenes.blank_form(last_entry: 0).filled_in(1).send(renewed).status() == 303
    expect try_sign_in("ada", admin_password).status() == 401
    expect try_sign_in("ada", next_password).status() == 303

    // The keys that she issued belong to their services.
    expect scenes.offer(billing, 2).status() == 201
  })
}

test "a wrong old password or a weak new one changes nothing" {
  with_server(() => {
    (laptop, phone) = (admin(), admin())
    expect send_change(laptop, "a guess", next_password).status() == 403
    expect send_change(laptop, admin_password, "short").status() == 400
    expect phone.get("/").status() == 200 and try_sign_in("ada", admin_password).status() == 303
  })
}

test "a password has at least 8 characters, and isn't a well-known one" {
  with_server(() => {
    ada = admin()
    for weak in ["kq7#vzx", "password", "12345678"] {
      expect send_change(ada, admin_password, weak).status() == 400
    }

    expect send_change(ada, admin_password, "kq7#vzxw").status() == 200
  })
}

test "a restart doesn't bring back the admin's first password" {
  with_server(() => {
    expect send_change(admin(), admin_password, next_password).status() == 200
    kill()
    start([])
    expect try_sign_in("ada", admin_password).status() == 401
    expect try_sign_in("ada", next_password).status() == 303
  })
}

test "a sign-in that races a password change doesn't outlast it" {
  with_server(() => {
    laptop = admin()
    replies = simulate(only: [], () => tasks.map_index(2, i => {
      if i == 0 {
        send_change(laptop, admin_password, next_password)
      } else {
        try_sign_in("ada", admin_password)
      }
    }))

    expect replies[0].status() == 200
    if replies[1].status() == 303 {
      expect as_user("thief").with_login(replies[1]).get("/").status() == 401
    } else {
      expect replies[1].status() == 401
    }
  })
}

test "whatever fails, the other sessions end exactly when the password changes" {
  set_time_limit(5m)
  with_server(() => {
    (laptop, phone) = (admin(), admin())
    reply = simulate(() => send_change(laptop, admin_password, next_password))

    has_changed = try_sign_in("ada", next_password).status() == 303
    if reply.end is :status(200) { expect has_changed }
    expect phone.get("/").status() == if has_changed { 401 } else { 200 }
  })
}

// ## A thief who has a session, and not the password

// Does what the console offers to shut a thief out, and returns a client with the new password's
// session. If the change is put off, she signs out everywhere and tries again a minute later.
fn shut_out_thief(ada: TestClient) -> TestClient {
  first_try = send_change(ada, admin_password, next_password)
  if first_try.status() == 200 { return as_user("ada").with_login(first_try) }

  expect first_try.status() == 429 and first_try.contains("sign out everywhere")
  expect ada.get("/account").contains(`action="/account/sign-out-everywhere"`)
  expect submit(ada, "/account/sign-out-everywhere", []).status() == 303
  wait(1m)
  second_try = send_change(admin(), admin_password, next_password)
  expect second_try.status() == 200
  as_user("ada").with_login(second_try)
}

// The forms that take the current password.
table Guess    | path: Str                | fields: Str {
  new_password | "/account/password"      | "old_password=a+guess&password=the+thief's+choice"
  new_key      | "/services/billing/keys" | "label=mine&password=a+guess"
  invitation   | "/engineers"             | "name=eve&password=a+guess"
}

// The thief sends a guess from each of several connections, over and over, for two minutes.
data Attack { guess: Guess, connections: Connections, pause: Pause, head_start: HeadStart }
type Connections = Int where 1 <= it <= 12

// These are in seconds.
type Pause = Int where 1 <= it <= 3
type HeadStart = Int where 1 <= it <= 100

fn expect_thief_shut_out(attack: Attack) {
  with_server(() => {
    (ada, thief) = (admin(), admin())
    _ = scenes.register(ada, "billing")
    ends_at = Clock.now() + 2m
    _ = tasks.all(
      () => tasks.map_index(attack.connections, _ => {
        while Clock.now() < ends_at {
          if thief.post(attack.guess.path, attack.guess.fields, :form).status() == 401 { return }
          _ = tasks.sleep(1s * attack.pause)
        }
      }),
      () => {
        _ = tasks.sleep(1s * attack.head_start)
        renewed = shut_out_thief(ada)
        expect scenes.blank_form(last_entry: 0).filled_in(1).send(thief).status() == 401
        expect scenes.blank_form(last_entry: 0).filled_in(1).send(renewed).status() == 303
      },
    )
  })
}

test "a thief can't keep a session by using up the tries at its password" {
  set_time_limit(5m)
  expect_thief_shut_out(Attack { guess: each(Guess.all), connections: 8, pause: 1, head_start: 45 })
}

test "however a thief guesses, the engineer can shut them out and change the password" (
  attack: Attack,
) {
  set_time_limit(5m)
  expect_thief_shut_out(attack)
}
