// Keeps a history locked for a while, and checks who waits, and what's recorded of those that do.
import keys { KeyChecks }
import tasks
import time
import server/scenarios { Reply, TestClient }
import ./scenes {
  TestKey, add_service, admin, after, blank_form, bobs_password, hold_locks, offer, with_server,
}

with scenarios, Keys, KeyChecks = scenes.test_keys()

// Keeps these services' histories locked, as a copy of the server does if it freezes during their
// updates.
fn freeze(names: [Text], duration: Duration) {
  hold_locks("select from service where name = any({names}) for no key update", duration)
}

// Each instance of each locked service announces the same version, with a key of its own.
data Jam { services: Services, instances: Instances }
type Services = Int where 1 <= it <= 6
type Instances = Int where 1 <= it <= 20

fn expect_only_the_locked_to_wait(jam: Jam) {
  with_server(() => {
    ada = admin()
    search = add_service(ada, "search").with_timeout(1s)
    names = List.filled_by(jam.services, i => "locked-{i}")
    for name in names {
      expect offer(add_service(ada, name), 0, service: name).status() == 201
    }

    fleets = names.map(name => {
      (
        copy name,
        List.filled_by(jam.instances, _ => scenes.with_key(scenes.issue_key(ada, service: name))),
      )
    })

    _ = tasks.all(
      () => freeze(names, 10s),
      () => tasks.map(fleets, ((name, instances)) => {
        _ = tasks.sleep(500ms)
        statuses = tasks.map(instances, instance => offer(instance, 1, service: name).status())
        expect statuses.sorted() == [201] + List.filled(jam.instances - 1, 409)
      }),
      () => {
        _ = tasks.sleep(2s)
        expect search.get("/api/services/locked-0").end is :status(200)
        expect offer(search, 1, service: "search").end is :status(201)
        expect ada.with_timeout(1s).get("/services/locked-0").end is :status(200)
      },
    )
  })
}

test "announcements that wait for one service's lock hold up nothing else" {
  set_time_limit(5m)
  expect_only_the_locked_to_wait(Jam { services: each(1, 6), instances: 20 })
}

test "however many announcements wait for a few locks, all are judged and others go on" (jam: Jam) {
  set_time_limit(5m)
  expect_only_the_locked_to_wait(jam)
}

test "an announcement that gets no turn in 20 seconds is told to retry, and isn't judged" {
  with_server(() => {
    billing = add_service(admin(), "billing")
    expect offer(billing, 0).status() == 201
    (_, replies) = tasks.all(
      () => freeze(["billing"], 23s),
      () => tasks.map_index(3, i => {
        _ = tasks.sleep(500ms * (i + 1))
        offer(billing, i + 1)
      }),
    )

    expect replies.map(reply => reply.status()) == [201, 201, 503]
    expect replies[2].header("retry-after").to_int() is not none
    expect scenes.stored_versions() == [0, 1, 2]
    expect offer(billing, 3).status() == 201
  })
}

test "an announcement that waits behind the reset that fences it is refused, and one ahead of it is overridden" {
  with_server(() => {
    ada = admin()
    _ = scenes.register(ada, "billing")
    leftover = scenes.add_key(ada, "old")
    expect offer(leftover.client, 90_000).status() == 201
    opened = scenes.open_form(ada).filled_in(1).fencing([leftover])
    (_, statuses) = tasks.all(
      () => freeze(["billing"], 5s),
      () => tasks.map_index(3, i => {
        _ = tasks.sleep(500ms * (i + 1))
        reply = if i == 1 { opened.send(ada) } else { offer(leftover.client, 90_001 + i) }
        reply.status()
      }),
    )

    expect statuses == [201, 303, 403] and scenes.stored_versions() == [90_000, 90_001, 1]
  })
}

test "the 257th service's stall doesn't hold up the 640th" {
  with_server(() => {
    ada = admin()
    scenes.run_sql(["insert into service (name) select 's' || n from generate_series(1, 641) n"])
    names: [Str] = ["s257", "s640", "s641"]
    clients = names.map(name => scenes.with_key(scenes.issue_key(ada, service: name)))
    for i, name in names { expect offer(clients[i], 1, service: name).status() == 201 }

    _ = tasks.all(
      () => hold_locks("select from current_version where service_id = 257 for update", 12s),
      () => {
        _ = tasks.sleep(500ms)
        sent_at = Clock.now()
        expect offer(clients[0], 2, service: "s257").status() == 201 and Clock.now() - sent_at > 11s
      },
      () => {
        _ = tasks.sleep(1s)
        for i in 1..3 {
          expect offer(clients[i].with_timeout(1s), 2, service: names[i]).end is :status(201)
        }
      },
    )
  })
}

// ## Engineers' requests

// "search" has no entry yet, and isn't locked.
fn expect_the_rest_at_once(ada: TestClient, search: TestClient) {
  (engineer, service) = (ada.with_timeout(1s), search.with_timeout(1s))
  expect service.get("/api/services/search").end is :status(200)
  expect offer(service, 1, service: "search").end is :status(201)
  expect scenes.open_form(engineer, "search").filled_in(0).send(engineer).end is :status(303)
  expect engineer.get("/").end is :status(200)
}

test "undos that wait for one service's lock hold up nothing else, and one of them is accepted" {
  with_server(() => {
    ada = admin()
    (store, search) = (add_service(ada, "store"), add_service(ada, "search"))
    expect offer(store, 30, service: "store").status() == 201
    scenes.reset(ada, 3, service: "store")

    (_, statuses, _) = tasks.all(
      () => freeze(["store"], 12s),
      () => after(
        500ms,
        () => tasks.map_index(20, _ => scenes.undo(ada, 2, service: "store").status()),
      ),
      () => after(2500ms, () => expect_the_rest_at_once(ada, search)),
    )

    expect statuses.sorted() == [303] + List.filled(19, 409)
    expect scenes.origins(ada, "store").size == 3
    expect store.get("/api/services/store").int_at("version") == 30
  })
}

// Its key has announced 30, and entry 2 has reset it to 3.
data Stuck { name: Text, key: TestKey }

fn add_stuck(ada: TestClient, name: Str) -> Stuck {
  expect scenes.register(ada, name).status() == 303
  key = scenes.add_key(ada, "ci", name)
  expect offer(key.client, 30, service: name).status() == 201
  scenes.reset(ada, 3, service: name)
  Stuck { name, key }
}

// A revocation waits for the key's announcement, and the others for the history.
type Update = reset | undo | lift | revocation

fn Update.send(self, engineer: TestClient, password: Str, stuck: Stuck) -> Reply {
  match self {
    :reset => blank_form(last_entry: 2, service: stuck.name).filled_in(9).send(engineer)
    :undo => scenes.undo(engineer, 2, service: stuck.name)
    :lift => scenes.lift(engineer, stuck.key, 2, password, stuck.name)
    :revocation => scenes.try_revoke(engineer, stuck.key.id, stuck.name)
  }
}

// An update holds its engineer's account while it waits, so these wait for it in turn.
type Ending = sign_out | sign_out_everywhere | password_change | removal

fn Ending.send(self, ada: TestClient, bob: TestClient, removal: Str) -> Reply {
  match self {
    :sign_out => scenes.submit(bob, "/sign-out", [])
    :sign_out_everywhere => scenes.submit(bob, "/account/sign-out-everywhere", [])
    :password_change => scenes.submit(bob, "/account/password", [
      ("old_password", bobs_password),
      ("password", "a better password"),
    ])
    :removal => scenes.submit(ada, removal, [])
  }
}

// And any of that engineer's writes waits for an ending.
type Follower = registration | new_key | revocation_for_search | reset_of_another_service | sign_in

fn Follower.send(self, bob: TestClient, i: Int) -> Reply {
  match self {
    :registration => scenes.register(bob, "new-{i}")
    :new_key => scenes.try_issue_key(bob, "ci", bobs_password, "search")
    :revocation_for_search => scenes.try_revoke(bob, "{i}", "search")
    :reset_of_another_service =>
      blank_form(last_entry: 0, service: "spare-{i}").filled_in(1).send(bob)
    :sign_in => scenes.try_sign_in("bob", bobs_password)
  }
}

// Each locked service has two announcements waiting, and `copies` of each of bob's updates. Then
// come 16 of the ending, and 16 of each follower.
data Pileup {
  services: Services,
  updates: Set<Update>,
  copies: Instances,
  ending: Ending? = none,
  followers: Set<Follower> = Set(),
}

// Each is judged in the end, since the locks are released in time.
fn send_together(delay: Duration, count: Size, send: concurrent fn(Int) -> Reply) {
  _ = tasks.sleep(delay)
  for reply in tasks.map_index(count, send) { expect reply.status() < 500 }
}

fn expect_only_the_pileup_to_wait(pileup: Pileup) {
  with_server(() => {
    ada = admin()
    (bob, search) = (scenes.add_bob(ada), add_service(ada, "search"))
    removal = scenes.removal_of("bob")
    scenes.run_sql([
      "insert into service (name) select 'spare-' || n from generate_series(0, 15) n",
    ])
    locked = List.filled_by(pileup.services, i => add_stuck(ada, "locked-{i}"))
    updates = pileup.updates.keys().flat_map(update => List.filled(pileup.copies, update))

    _ = tasks.all(
      () => freeze(locked.map(stuck => stuck.name), 12s),
      () => tasks.map(locked, stuck => {
        send_together(500ms, 2, _ => offer(stuck.key.client, 4, service: stuck.name))
      }),
      () => tasks.map(locked, stuck => {
        send_together(1s, updates.size, i => updates[i].send(bob, bobs_password, stuck))
      }),
      () => if pileup.ending is some(ending) {
        send_together(3s, 16, _ => ending.send(ada, bob, removal))
      },
      () => tasks.map(pileup.followers.keys(), follower => {
        send_together(4s, 16, i => follower.send(bob, i))
      }),
      () => after(6s, () => {
        expect_the_rest_at_once(ada, search)
        expect search.with_timeout(1s).get("/api/services/locked-0").int_at("version") == 3
        for page in ["", "/refusals", "/keys", "/reset"] {
          expect ada.with_timeout(1s).get("/services/locked-0{page}").end is :status(200)
        }
      }),
    )
  })
}

test "updates of every kind that wait for six services hold up nothing else" {
  set_time_limit(5m)
  expect_only_the_pileup_to_wait(Pileup { services: 6, updates: Set.of(Update.all), copies: 5 })
}

test "nor does the end of their engineer's access, or what waits behind that" {
  set_time_limit(5m)
  expect_only_the_pileup_to_wait(Pileup {
    services: each(1, 6),
    updates: Set.of([Update.reset]),
    copies: 1,
    ending: each(Ending.all),
    followers: Set.of(Follower.all),
  })
}

test "whatever waits for a few locked services, the rest is answered at once" (pileup: Pileup) {
  set_time_limit(5m)
  expect_only_the_pileup_to_wait(pileup)
}

test "an engineer's update that gets no turn in 20 seconds is told to retry, and saves nothing" {
  update = each(Update.all)
  with_server(() => {
    ada = admin()
    _ = scenes.register(ada, "billing")
    stuck = Stuck { name: "billing", key: scenes.add_key(ada, "ci") }
    expect offer(stuck.key.client, 30).status() == 201
    scenes.reset(ada, 3, fencing: [stuck.key])

    // The undo that's ahead of it is refused, so it changes nothing either.
    _ = tasks.all(
      () => freeze(["billing"], 23s),
      () => after(500ms, () => { expect scenes.undo(ada, 1).status() == 409 }),
      () => after(1s, () => {
        sent_at = Clock.now()
        reply = update.send(ada, scenes.admin_password, stuck)
        expect reply.status() == 503 and reply.header("retry-after").to_int() is not none
        expect 20s <= Clock.now() - sent_at < 21s
      }),
    )

    expect scenes.stored_versions() == [30, 3]
    expect scenes.fence_on(ada, stuck.key) == "Fenced by entry 2"
  })
}

test "a flood of announcements keeps out neither a reset nor a revocation" {
  set_time_limit(5m)
  is_reset = each(true, false)
  with_server(() => {
    ada = admin()
    _ = scenes.register(ada, "billing")
    (busy, idle) = (scenes.add_key(ada, "busy"), scenes.add_key(ada, "idle"))
    expect offer(busy.client, 1).status() == 201
    opened = scenes.open_form(ada).filled_in(0).fencing([busy])

    (_, statuses, _) = tasks.all(
      () => freeze(["billing"], 5s),
      () => after(500ms, () => tasks.map_index(100, i => offer(busy.client, i + 2).status())),
      () => after(1s, () => {
        scenes.revoke(ada.with_timeout(1s), idle.id)
        if is_reset { expect opened.send(ada).status() == 303 } else { scenes.revoke(ada, busy.id) }
      }),
    )

    // Only the two that had begun were ahead of it.
    expect statuses.count(status => status is 201 | 409) == 2
  })
}

// ## The times on the console

// Returns the time in the top row of one of billing's pages.
fn latest_time(ada: TestClient, path: Str) -> Moment {
  shown = scenes.between(ada.get(path).body, "<time>", "</time>")
  time.parse(shown) else panic("a page's times are in RFC 3339")
}

test "an entry that waited for the lock isn't dated before it took effect" {
  with_server(() => {
    ada = admin()
    billing = add_service(ada, "billing")
    expect offer(billing, 0).status() == 201
    (_, _, old_one_seen_at) = tasks.all(
      () => freeze(["billing"], 10s),
      () => {
        _ = tasks.sleep(500ms)
        expect offer(billing, 1).status() == 201
      },
      () => {
        _ = tasks.sleep(8s)
        expect billing.get("/api/services/billing").int_at("version") == 0
        Clock.now()
      },
    )

    expect latest_time(ada, "/services/billing") > old_one_seen_at
  })
}

type Write = announcement | reset | first_refusal | repeated_refusal
type Seconds = Int where 1 <= it <= 15

test "whatever waits for the lock is dated when it's judged" (seconds: Seconds) {
  set_time_limit(5m)
  write = each(Write.all)
  with_server(() => {
    ada = admin()
    billing = add_service(ada, "billing")
    expect [5, 4].map(version => offer(billing, version).status()) == [201, 409]
    (_, answered_at) = tasks.all(
      () => freeze(["billing"], 1s * seconds),
      () => {
        _ = tasks.sleep(500ms)
        _ = match write {
          :announcement => offer(billing, 6)
          :reset => blank_form(last_entry: 1).filled_in(0).send(ada)
          :first_refusal => offer(billing, 3)
          :repeated_refusal => offer(billing, 4)
        }

        Clock.now()
      },
    )

    // A page shows whole seconds.
    ending = if write is :announcement | :reset { "" } else { "/refusals" }
    shown = latest_time(ada, "/services/billing{ending}")
    expect answered_at - 1100ms < shown <= answered_at
  })
}
