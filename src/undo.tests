import keys { KeyChecks }
import tasks
import server/scenarios { Reply, TestClient, anonymous }
import ./scenes {
  TestKey, add_key, add_service, admin, admin_password, alert_on, fence_on, offer, open_form, reset,
  stored_versions, table_rows, undo, with_server,
}

with scenarios, Keys, KeyChecks = scenes.test_keys()

// Returns each entry's number, version, endpoints and origin, oldest first.
fn entries(ada: TestClient, service: Str) -> List<Text> {
  table_rows(ada.get("/services/{service}")).map(row => row[..4].join(" | ")).reversed()
}

fn look_up(client: TestClient, service: Str) -> Text {
  reply = client.get("/api/services/{service}")
  "{reply.json_at("version")} {reply.json_at("endpoints")}"
}

// Returns the number of each row that has an Undo button, whose form has to name that entry.
fn buttons(page: Reply) -> List<Text> {
  rows = page.body.split_text("<tr>").filter(row => row.contains("<button>Undo</button>"))
  rows.map(row => {
    number = scenes.between(row, "<td>", "<")
    expect scenes.between(row, `name="entry" value="`, `"`) == number
    number
  })
}

fn conflict_in(reply: Reply) -> Text {
  expect reply.status() == 409
  alert_on(reply).replace("&#39;", "'")
}

test "an undo brings back the earlier version and endpoints, once, and the service carries on" {
  with_server(() => {
    ada = admin()
    billing = add_service(ada, "billing")
    expect offer(billing, 90_000, ["a:1", "b:1"]).status() == 201
    reset(ada, 900_000)
    expect offer(billing, 90_001).text_at("code") == "stale"
    earlier = table_rows(ada.get("/services/billing")).map(row => copy row[..5])
    refusals = table_rows(ada.get("/services/billing/refusals"))

    page = ada.get("/services/billing")
    expect buttons(page) == ["2"] and page.contains(`method="post" action="/services/billing/undo"`)

    reply = undo(ada, 2)
    expect reply.status() == 303 and reply.header("location") == "/services/billing"
    expect entries(ada, "billing")[2..] == ["3 | 90000 | a:1\nb:1 | Reset by ada: Undo of entry 2"]
    expect look_up(billing, "billing") == `90000 ["a:1","b:1"]`
    expect table_rows(ada.get("/services/billing"))[1..].map(row => copy row[..5]) == earlier
    expect refusals.size == 1 and table_rows(ada.get("/services/billing/refusals")) == refusals

    expect undo(ada, 2).status() == 409
    expect offer(billing, 90_001).status() == 201
    expect stored_versions() == [90_000, 900_000, 90_000, 90_001]
    expect buttons(ada.get("/services/billing")).is_empty()
  })
}

test "an undo is refused, and says why, unless its entry is the last and is a reset" {
  with_server(() => {
    ada = admin()
    search = add_service(ada, "search")
    expect offer(search, 50, service: "search").status() == 201
    reset(ada, 1, service: "search")
    expect buttons(ada.get("/services/search")) == ["2"]
    expect offer(search, 2, [], service: "search").status() == 201

    expect conflict_in(undo(ada, 2, service: "search"))
      == "Entry 2 is no longer the last, so it can't be undone."
    expect conflict_in(undo(ada, 3, service: "search"))
      == "Entry 3 isn't a reset, so it can't be undone."
    for number in [4, 9, 0, -1, Int.min_value(), Int.max_value()] {
      expect conflict_in(undo(ada, number, service: "search"))
        == "This service has no entry {number}."
    }

    expect undo(ada, 2, service: "nothing").status() == 404
    expect scenes.submit(ada, "/services/search/undo", []).status() == 400
    expect stored_versions() == [50, 1, 2] and look_up(search, "search") == "2 []"
  })
}

test "a service's first entry can't be undone" {
  with_server(() => {
    ada = admin()
    mail = add_service(ada, "mail")
    expect conflict_in(undo(ada, 1, service: "mail")) == "This service has no entry 1."
    reset(ada, 7, service: "mail")
    expect buttons(ada.get("/services/mail")).is_empty()
    expect conflict_in(undo(ada, 1, service: "mail"))
      == "Entry 1 is the first, so there's nothing to go back to."
    expect stored_versions() == [7] and look_up(mail, "mail") == `7 ["new:1"]`
  })
}

test "any engineer can undo a reset, and an undo can be undone" {
  with_server(() => {
    ada = admin()
    (cache, bob) = (add_service(ada, "cache"), scenes.add_bob(ada))
    expect offer(cache, 4_294_967_295, [], service: "cache").status() == 201
    reset(ada, 5, service: "cache")
    expect buttons(bob.get("/services/cache")) == ["2"]
      and undo(bob, 2, service: "cache").status() == 303
    expect buttons(ada.get("/services/cache")) == ["3"]
      and undo(ada, 3, service: "cache").status() == 303
    expect entries(ada, "cache")[2..] == [
      "3 | 4294967295 | None | Reset by bob: Undo of entry 2",
      "4 | 5 | new:1 | Reset by ada: Undo of entry 3",
    ]
  })
}

test "a reset at the top of a later page has no button" {
  with_server(() => {
    ada = admin()
    _ = scenes.register(ada, "billing")
    for version in 1..=3 { reset(ada, version) }
    first = ada.get("/services/billing?limit=1")
    rest = ada.get("/services/billing{scenes.next_page(first)}")
    expect buttons(first) == ["3"] and table_rows(rest)[0][0] == "2" and buttons(rest).is_empty()
  })
}

test "an undo leaves an earlier reset's fence, even if the undone one names that key too" {
  names_it_again = each(false, true)
  with_server(() => {
    ada = admin()
    _ = scenes.register(ada, "queue")
    key = add_key(ada, "old", "queue")
    expect offer(key.client, 10, service: "queue").status() == 201
    expect open_form(ada, "queue").filled_in(1, "q:1").fencing([key]).send(ada).status() == 303
    second = open_form(ada, "queue").filled_in(20, "q:2")
    expect (if names_it_again { second.fencing([key]) } else { second }).send(ada).status() == 303

    expect undo(ada, 3, service: "queue").status() == 303
    expect entries(ada, "queue")[3..] == ["4 | 1 | q:1 | Reset by ada: Undo of entry 3"]
    expect fence_on(ada, key, "queue") == "Fenced by entry 2"
    refused = offer(key.client, 11, service: "queue")
    expect refused.status() == 403 and refused.text_at("code") == "fenced"
  })
}

test "only an engineer can undo, and of ten undos at once only one is accepted" {
  with_server(() => {
    ada = admin()
    store = add_service(ada, "store")
    expect offer(store, 30, [], service: "store").status() == 201
    reset(ada, 3, service: "store")
    for stranger in [anonymous(), store] {
      expect undo(stranger, 2, service: "store").status() == 401
    }

    var browser = anonymous().with_cookies()
    _ = browser.post("/sign-in", scenes.form([("name", "ada"), ("password", admin_password)]))
    expect browser.post_cross_site("/services/store/undo", "entry=2").status() == 403

    statuses = tasks.map_index(10, _ => undo(ada, 2, service: "store").status())
    expect statuses.sorted() == [303] + List.filled(9, 409)
    expect stored_versions() == [30, 3, 30] and look_up(store, "store") == "30 []"
  })
}

// ## Fences

// "billing" has announced 90000. Entry 2 has reset it to 1, and fenced both of its keys.
data Mistake { ada: TestClient, first: TestKey, second: TestKey }

fn set_up() -> Mistake {
  ada = admin()
  _ = scenes.register(ada, "billing")
  (first, second) = (add_key(ada, "first"), add_key(ada, "second"))
  expect offer(first.client, 90_000).status() == 201
  reset(ada, 1, fencing: [first, second])
  Mistake { ada, first, second }
}

fn Mistake.fences(self) -> List<Text> { [fence_on(@ada, @first), fence_on(@ada, @second)] }

fn asks_for_password(ada: TestClient) -> Bool {
  ada.get("/services/billing").contains(`name="password"`)
}

test "an undo lifts the reset's fences, but only with the engineer's own password" {
  with_server(() => {
    scene = set_up()
    Mistake { ada, first, second } = scene
    bob = scenes.add_bob(ada)
    expect offer(first.client, 90_001).text_at("code") == "fenced"
    (origins, refusals) = (scenes.origins(ada), scenes.refusals(ada))
    expect asks_for_password(bob) and bob.get("/services/billing").contains("to lift 2 fences")

    refused = undo(bob, 2)
    expect refused.status() == 400
    expect alert_on(refused) == "Undoing entry 2 lifts a fence, so it takes your password."
    for password in ["", admin_password] { expect undo(bob, 2, password).status() == 403 }

    expect stored_versions() == [90_000, 1]
    expect scene.fences() == ["Fenced by entry 2", "Fenced by entry 2"]

    expect undo(bob, 2, scenes.bobs_password).status() == 303
    expect scene.fences() == ["None", "None"] and scenes.refusals(ada) == refusals
    expect scenes.origins(ada) == origins + ["Reset by bob: Undo of entry 2"]
    expect undo(bob, 2).status() == 409 and undo(ada, 2, admin_password).status() == 409

    // Undoing the undo fences nothing.
    expect not asks_for_password(ada) and undo(ada, 3).status() == 303
    expect scene.fences() == ["None", "None"]
    expect offer(first.client, 2).status() == 201
    expect offer(second.client, 3).status() == 201
    expect stored_versions() == [90_000, 1, 90_000, 1, 2, 3]
  })
}

test "an undo lifts no fence but the undone entry's, of this service or another" {
  with_server(() => {
    scene = set_up()
    Mistake { ada, first, second } = scene
    _ = scenes.register(ada, "search")
    other = add_key(ada, "other", "search")
    for version in [1, 2] { reset(ada, version, service: "search") }
    reset(ada, 3, fencing: [other], service: "search")

    expect scenes.lift(ada, second, 2).status() == 303
    reset(ada, 2, fencing: [first, second])
    expect ada.get("/services/billing").contains("to lift 1 fence ")
    expect undo(ada, 3, admin_password).status() == 303
    expect scene.fences() == ["Fenced by entry 2", "None"]
    expect fence_on(ada, other, "search") == "Fenced by entry 3"
  })
}

test "an undo takes no password once the reset's keys have been unfenced or revoked" {
  with_server(() => {
    Mistake { ada, first, second } = set_up()
    expect scenes.lift(ada, first, 2).status() == 303
    expect asks_for_password(ada) and undo(ada, 2).status() == 400
    scenes.revoke(ada, second.id)
    expect not asks_for_password(ada) and undo(ada, 2).status() == 303
    expect offer(second.client, 90_001).status() == 401
    expect offer(first.client, 90_001).status() == 201
  })
}

test "an undo that comes too late lifts nothing" {
  with_server(() => {
    scene = set_up()
    expect offer(add_key(scene.ada, "new").client, 2).status() == 201
    expect undo(scene.ada, 2).status() == 409 and undo(scene.ada, 2, admin_password).status() == 409
    expect scene.fences() == ["Fenced by entry 2", "Fenced by entry 2"]
  })
}

test "of ten undos at once that have the password, only one is accepted" {
  with_server(() => {
    scene = set_up()
    statuses = tasks.map_index(10, _ => undo(scene.ada, 2, admin_password).status())
    expect statuses.sorted() == [303] + List.filled(9, 409)
    expect stored_versions() == [90_000, 1, 90_000] and scene.fences() == ["None", "None"]
  })
}

test "a repeat under an Idempotency-Key gets 409, and undoes nothing more" {
  with_server(() => {
    ada = set_up().ada.with_header("idempotency-key", "a")
    expect undo(ada, 2, admin_password).status() == 303
      and undo(ada, 2, admin_password).status() == 409
    expect stored_versions() == [90_000, 1, 90_000]
  })
}

// ## The warning that an undo fences nothing

// Returns the keys that are named beside the Undo button. Its entry is the only one on the page.
fn warned_of(ada: TestClient) -> List<Text> {
  page = ada.get("/services/billing?limit=1")
  cell = scenes.between(page.body, `action="/services/billing/undo"`, "</form>")
  names =
    cell.split_text("<li>").list()[1..].map(item => scenes.strip_tags(item.cut_text("</li>").0))
  for words in ["won't fence", `<a href="/services/billing/reset">Reset page</a> can`] {
    expect cell.contains(words) == not names.is_empty()
  }

  names.sorted()
}

test "undoing an undo comes with a warning of each key that won't be fenced, until it's revoked" {
  with_server(() => {
    Mistake { ada, first, second } = set_up()
    _ = add_key(ada, "never fenced")
    expect warned_of(ada).is_empty() and undo(ada, 2, admin_password).status() == 303
    expect warned_of(ada) == [first.name(), second.name()]
    scenes.revoke(ada, first.id)
    expect warned_of(ada) == [second.name()]
    scenes.revoke(ada, second.id)
    expect warned_of(ada).is_empty() and undo(ada, 3).status() == 303
    expect stored_versions() == [90_000, 1, 90_000, 1]
  })
}

test "the Undo button only warns of a key once its fence has been lifted" {
  with_server(() => {
    Mistake { ada, first, .. } = set_up()
    reset(ada, 20)
    expect warned_of(ada).is_empty()
    expect scenes.lift(ada, first, 2).status() == 303
    expect warned_of(ada) == [first.name()]
  })
}

test "the Undo button doesn't warn if the entry that it brings back is itself an undo" {
  with_server(() => {
    ada = admin()
    _ = scenes.register(ada, "billing")
    key = add_key(ada, "old")
    expect offer(key.client, 90_000).status() == 201
    reset(ada, 1, fencing: [key])
    expect undo(ada, 2, admin_password).status() == 303
    for entry in [3, 4] { expect undo(ada, entry).status() == 303 }

    expect buttons(ada.get("/services/billing")) == ["5"]
    expect warned_of(ada).is_empty() and not asks_for_password(ada)
    expect undo(ada, 5).status() == 303
    expect look_up(key.client, "billing") == `1 ["new:1"]` and fence_on(ada, key) == "None"
  })
}

test "the Undo button doesn't warn of a key whose fence the undo is about to lift" {
  with_server(() => {
    ada = admin()
    _ = scenes.register(ada, "billing")
    key = add_key(ada, "old")
    expect offer(key.client, 10).status() == 201
    reset(ada, 1, fencing: [key])
    expect scenes.lift(ada, key, 2).status() == 303
    reset(ada, 20, fencing: [key])
    expect buttons(ada.get("/services/billing")) == ["3"]
    expect warned_of(ada).is_empty() and asks_for_password(ada)

    // The password is checked before the entry is.
    expect undo(ada, 9, "a guess").status() == 403 and undo(ada, 9, admin_password).status() == 409
    expect undo(ada, 3, admin_password).status() == 303
    expect look_up(key.client, "billing") == `1 ["new:1"]` and fence_on(ada, key) == "None"
  })
}

test "markup in a label stays text in the Undo button's warning" {
  with_server(() => {
    ada = admin()
    _ = scenes.register(ada, "billing")
    key = add_key(ada, "<script>")
    reset(ada, 1, fencing: [key])
    reset(ada, 2)
    expect scenes.lift(ada, key, 1).status() == 303
    expect warned_of(ada) == ["&lt;script&gt; ({key.id})"]
  })
}

// ## Races and faults

test "in any order, an undo never overrides an announcement or a reset that came after its entry" {
  set_time_limit(5m)
  rival_is_reset = each(false, true)
  with_server(() => {
    scene = set_up()
    ada = scene.ada
    (rebuilt, opened) = (add_key(ada, "new"), open_form(ada).filled_in(2))
    (status, rivals_status) = simulate(
      only: [],
      () => tasks.all(
        () => undo(ada, 2, admin_password).status(),
        () => (if rival_is_reset { opened.send(ada) } else { offer(rebuilt.client, 2) }).status(),
      ),
    )

    if status == 303 {
      expect rivals_status == 409 and stored_versions() == [90_000, 1, 90_000]
      expect scene.fences() == ["None", "None"]
    } else {
      expect status == 409 and rivals_status == if rival_is_reset { 303 } else { 201 }
      expect stored_versions() == [90_000, 1, 2]
      expect scene.fences() == ["Fenced by entry 2", "Fenced by entry 2"]
    }
  })
}

test "in any order, an undo with no password never lifts the fences of a reset that it races" {
  set_time_limit(5m)
  with_server(() => {
    scene = set_up()
    Mistake { ada, second, .. } = scene
    expect scenes.lift(ada, second, 2).status() == 303
    opened = open_form(ada).filled_in(2).fencing([second])
    (status, _) = simulate(
      only: [],
      () => tasks.all(
        () => undo(ada, 3).status(),
        () => { expect opened.send(ada).status() == 303 },
      ),
    )

    expect status is 400 | 409
    expect stored_versions() == [90_000, 1, 2]
    expect scene.fences() == ["Fenced by entry 2", "Fenced by entry 3"]
  })
}

test "whatever fails, an undo's entry and the lifting of its fences are saved together or not at all" {
  set_time_limit(5m)
  with_server(() => {
    Mistake { ada, first, second } = set_up()
    reply = simulate(() => undo(ada, 2, admin_password))

    // These wait for the history's lock, so the undo is over by then.
    codes = [first, second].map(key => offer(key.client, 90_000).text_at("code"))
    is_saved = stored_versions() == [90_000, 1, 90_000]
    expect codes == if is_saved { ["duplicate", "duplicate"] } else { ["fenced", "fenced"] }
    expect is_saved or stored_versions() == [90_000, 1]
    if reply.end is :status(303) { expect is_saved }
  })
}
