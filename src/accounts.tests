import keys { KeyChecks }
import server/scenarios { anonymous, kill, start, wait }
import ./scenes { admin, admin_password, form, submit, try_sign_in, with_server }

with scenarios, Keys, KeyChecks = scenes.test_keys()

test "the console asks a stranger to sign in" {
  with_server(() => {
    var browser = anonymous().with_cookies()
    refused = browser.get("/")
    expect refused.status() == 401 and refused.contains(`action="/sign-in"`)

    home = browser.post("/sign-in", form([("name", "ada"), ("password", admin_password)]))
    expect home.status() == 200 and browser.path == "/"
  })
}

test "a wrong name and a wrong password get the same answer" {
  with_server(() => {
    (by_name, by_password) = (try_sign_in("bob", admin_password), try_sign_in("ada", "a guess"))
    expect by_name.status() == 401 and by_password.status() == 401
    expect by_name.body == by_password.body and by_name.contains("name or password is wrong")
  })
}

test "signing out ends only that session" {
  with_server(() => {
    (laptop, phone) = (admin(), admin())
    expect submit(laptop, "/sign-out", []).status() == 303
    expect laptop.get("/").status() == 401 and phone.get("/").status() == 200
  })
}

test "a session outlasts a restart, but not twelve idle hours" {
  with_server(() => {
    ada = admin()
    kill()
    start([])
    expect ada.get("/").status() == 200

    kill()
    wait(13h)
    start([])
    expect ada.get("/").status() == 401
  })
}
