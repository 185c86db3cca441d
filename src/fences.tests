// A reset fences keys, which then can't announce.
import keys { KeyChecks }
import tasks
import time
import server/scenarios { Reply, TestClient, anonymous, kill, start, wait }
import server/test_db
import ./scenes {
  TestKey, add_key, admin, fence_on, form_on, key_choices, lift, offer, open_form, origins,
  refusals, reset, stored_versions, with_server,
}

with scenarios, Keys, KeyChecks = scenes.test_keys()

// "billing" has two keys, and the leftover's has announced 90000.
data Rebuild { ada: TestClient, leftover: TestKey, rebuilt: TestKey }

fn set_up() -> Rebuild {
  ada = admin()
  _ = scenes.register(ada, "billing")
  leftover = add_key(ada, "old")
  wait(1s)
  rebuilt = add_key(ada, "new")
  expect offer(leftover.client, 90_000).status() == 201
  Rebuild { ada, leftover, rebuilt }
}

fn is_fenced(reply: Reply) -> Bool { reply.status() == 403 and reply.text_at("code") == "fenced" }

test "a reset's form has a box for each live key that isn't fenced, and marks the last to announce" {
  with_server(() => {
    Rebuild { ada, leftover, rebuilt } = set_up()
    _ = scenes.add_service(ada, "search")
    scenes.revoke(ada, add_key(ada, "gone").id)
    page = ada.get("/services/billing/reset")
    expect form_on(page).ticked.is_empty()
    expect key_choices(page)
      == ["[] {leftover.name()} announced the current entry", "[] {rebuilt.name()}"]

    reset(ada, 1, fencing: [leftover])
    expect key_choices(ada.get("/services/billing/reset"))
      == ["{leftover.name()} is already fenced, by entry 2", "[] {rebuilt.name()}"]
  })
}

test "a reset fences any or all of the keys, or none, and its entry names them once each" {
  (fences_leftover, fences_rebuilt) = (each(false, true), each(false, true))
  with_server(() => {
    Rebuild { ada, leftover, rebuilt } = set_up()
    ticked = [leftover, rebuilt].filter(key => if key.label == "old" {
      fences_leftover
    } else {
      fences_rebuilt
    })

    reset(ada, 1, fencing: ticked + ticked)

    expect is_fenced(offer(leftover.client, 2)) == fences_leftover
    expect is_fenced(offer(rebuilt.client, 3)) == fences_rebuilt
    for key in ticked { scenes.revoke(ada, key.id) }
    expect origins(ada)[1]
      == "Reset by ada: Rebuilt{ticked.map(key => "Fenced {key.name()}").join("")}"
  })
}

test "a later reset leaves a fence alone, even if it names that key" {
  with_server(() => {
    Rebuild { ada, leftover, .. } = set_up()
    reset(ada, 1, fencing: [leftover])
    expect is_fenced(offer(leftover.client, 5))
    reset(ada, 2)
    expect is_fenced(offer(leftover.client, 6))
    reset(ada, 3, fencing: [leftover])
    expect is_fenced(offer(leftover.client, 7))

    expect refusals(ada) == ["{leftover.name()}: fenced 7 against 3 (entry 4) x 3"]
    expect key_choices(ada.get("/services/billing/reset"))[0].ends_with("by entry 2")
  })
}

test "a refused reset keeps its ticks, and fences nothing" {
  with_server(() => {
    Rebuild { ada, leftover, .. } = set_up()
    revoked = add_key(ada, "gone")
    scenes.revoke(ada, revoked.id)
    _ = scenes.register(ada, "search")
    key = add_key(ada, "ci", "search")
    expect offer(key.client, 50, service: "search").status() == 201
    opened = open_form(ada, "search").fencing([key])
    for (version, status) in [(50, 409), (-1, 400)] {
      refused = opened.filled_in(version).send(ada)
      expect refused.status() == status and form_on(refused) == opened.filled_in(version)
    }

    for id in [leftover.id, revoked.id, "", "\u{0}", key.id[..8]] {
      refused = scenes.OpenForm { ..opened.filled_in(1), ticked: [key.id, id] }.send(ada)
      expect refused.status() == 409 and form_on(refused) == opened.filled_in(1)
    }

    expect open_form(ada).filled_in(1).fencing([revoked]).send(ada).status() == 409
    expect stored_versions().sorted() == [50, 90_000]
    expect test_db.rows("select key_id from fence").is_empty()
    expect offer(key.client, 51, service: "search").status() == 201
  })
}

test "a fenced key's reply is the same for every version, and says nothing of the reset" {
  with_server(() => {
    Rebuild { ada, leftover, .. } = set_up()
    reset(ada, 1, fencing: [leftover])
    for version in [0, 1, 2, 2_147_483_649] {
      reply = offer(leftover.client, version)
      expect reply.status() == 403
      expect reply.body == `{"error":"This key is fenced, so it can't announce.","code":"fenced"}`
    }

    // These aren't tries.
    _ = scenes.register(ada, "search")
    expect offer(leftover.client, -1).status() == 400
    expect offer(leftover.client, 1, service: "search").text_at("code") == "wrong_service"
    expect refusals(ada) == ["{leftover.name()}: fenced 2147483649 against 1 (entry 2) x 4"]
    expect not ada.get("/services/billing/refusals").contains("distance")
  })
}

test "a repeat under an Idempotency-Key gets its first answer, from before or after the fence" {
  with_server(() => {
    Rebuild { ada, leftover, .. } = set_up()
    [accepted, stale, fenced] = ["a", "b", "c"].map(key => {
      leftover.client.with_header("idempotency-key", key)
    }) else panic("there are three")

    expect offer(accepted, 90_001).status() == 201 and offer(stale, 7).status() == 409
    reset(ada, 1, fencing: [leftover])
    expect offer(accepted, 90_001).status() == 201 and offer(stale, 7).text_at("code") == "stale"
    expect is_fenced(offer(fenced, 8)) and is_fenced(offer(fenced, 8))

    expect stored_versions() == [90_000, 90_001, 1]
    expect refusals(ada)[0] == "{leftover.name()}: fenced 8 against 1 (entry 3) x 1"
  })
}

test "a fenced key is listed among removed engineers' keys" {
  with_server(() => {
    Rebuild { ada, leftover, .. } = set_up()
    reset(ada, 1, fencing: [leftover])
    grace = scenes.add_admin("grace")
    expect scenes.try_remove(grace, "ada", scenes.password_of("grace")).status() == 303
    expect grace.get("/engineers").body.contains("<td>old</td>")
    expect is_fenced(offer(leftover.client, 2))
  })
}

// ## A form that was left open

type Interloper = other_key | reset | unrecorded_key

test "a reset overrides what the keys that it fences have announced since, and nothing else" {
  (interloper, position) = (each(Interloper.all), each(0..3))
  with_server(() => {
    Rebuild { ada, leftover, rebuilt } = set_up()
    opened = open_form(ada).filled_in(1)
    for i in 0..3 {
      version = 90_001 + i
      if i != position {
        expect offer(leftover.client, version).status() == 201
        continue
      }

      match interloper {
        :other_key => expect offer(rebuilt.client, version).status() == 201
        :reset => reset(ada, version)
        :unrecorded_key => scenes.store_entry(i + 2, version)
      }
    }

    for keys in [List<TestKey>(), [leftover], [rebuilt]] {
      expect opened.fencing(keys).send(ada).status() == 409
    }

    status = opened.fencing([leftover, rebuilt]).send(ada).status()
    expect status == if interloper is :other_key { 303 } else { 409 }
  })
}

test "fencing doesn't excuse repeating the current version, or a last entry that no form had" {
  with_server(() => {
    Rebuild { ada, leftover, .. } = set_up()
    opened = open_form(ada).fencing([leftover])
    expect offer(leftover.client, 90_001).status() == 201
    expect opened.filled_in(90_001).send(ada).status() == 409
    for number in [-1, 3, Int.min_value(), Int.max_value()] {
      forged = scenes.OpenForm { ..opened.filled_in(1), last_entry: "{number}" }
      expect forged.send(ada).status() == 409
    }

    // The version that the form showed is no longer the current one.
    expect opened.filled_in(90_000).send(ada).status() == 303
    expect opened.filled_in(1).send(ada).status() == 409
    expect stored_versions() == [90_000, 90_001, 90_000]
  })
}

test "a form whose ticked key has since been fenced comes back without its box, and can be sent again" {
  with_server(() => {
    Rebuild { ada, leftover, .. } = set_up()
    opened = open_form(ada).filled_in(1).fencing([leftover])
    reset(ada, 5, fencing: [leftover])

    refused = opened.send(ada)
    expect refused.status() == 409 and refused.body.count("The history has changed") == 1
    expect key_choices(refused)[0] == "{leftover.name()} is already fenced, by entry 2"
    expect form_on(refused).send(ada).status() == 303
    expect stored_versions() == [90_000, 5, 1] and fence_on(ada, leftover) == "Fenced by entry 2"
  })
}

// The leftover announces `count` versions, four at a time, and the reset is sent as it gets to
// the one at `reset_at`.
fn race_a_leftover(scene: Rebuild, count: Int, reset_at: Int) {
  Rebuild { ada, leftover, .. } = scene
  opened = open_form(ada).filled_in(1).fencing([leftover])
  var accepted = List<Int>()
  for first in 0..count by 4 {
    (replies, _) = tasks.all(
      () => tasks.map_index(4, i => offer(leftover.client, 90_001 + first + i)),
      () => if first == reset_at { expect opened.send(ada).status() == 303 },
    )

    for i, reply in replies {
      if reply.status() == 201 {
        accepted.push(90_001 + first + i)
      } else {
        expect is_fenced(reply) or (reply.status() == 409 and reply.text_at("code") == "stale")
      }
    }
  }

  expect stored_versions() == [90_000] + accepted.sorted() + [1]
}

test "a leftover that keeps announcing can't block its own fencing, or get past it" {
  set_time_limit(5m)
  with_server(() => race_a_leftover(set_up(), count: 200, reset_at: 100))
}

test "in any order, a leftover's announcement is saved before the reset that fences it, or not at all" {
  set_time_limit(5m)
  with_server(() => {
    scene = set_up()
    simulate(only: [], () => race_a_leftover(scene, count: 4, reset_at: 0))
  })
}

test "whatever fails, a reset and its fences are saved together or not at all" {
  set_time_limit(5m)
  with_server(() => {
    Rebuild { ada, leftover, rebuilt } = set_up()
    opened = open_form(ada).filled_in(1).fencing([leftover, rebuilt])
    reply = simulate(() => opened.send(ada))

    // This waits for the history's lock, so the reset is over by then.
    is_saved = is_fenced(offer(leftover.client, 90_000))
    expect is_fenced(offer(rebuilt.client, 90_000)) == is_saved
    expect stored_versions().has(1) == is_saved
    if reply.end is :status(303) { expect is_saved }
  })
}

// ## Lifting

test "any engineer lifts one fence from the Keys page, with their own password" {
  with_server(() => {
    Rebuild { ada, leftover, rebuilt } = set_up()
    bob = scenes.add_bob(ada)
    reset(ada, 1, fencing: [leftover, rebuilt])
    path = "/services/billing/keys/{rebuilt.id}/lift"
    shown = scenes.between(bob.get("/services/billing/keys").body, "action=\"{path}\"", "</form>")
    expect shown.contains(`name="fenced_by" value="2"`) and shown.contains(`name="password"`)

    expect scenes.submit(bob, path, [("fenced_by", "2")]).status() == 400
    for password in ["", scenes.admin_password] {
      expect lift(bob, rebuilt, 2, password).status() == 403
    }

    for stranger in [anonymous(), rebuilt.client] {
      expect lift(stranger, rebuilt, 2).status() == 401
    }

    expect fence_on(bob, rebuilt) == "Fenced by entry 2" and is_fenced(offer(rebuilt.client, 2))
    expect lift(bob, rebuilt, 2, scenes.bobs_password).status() == 303
    expect fence_on(bob, rebuilt) == "None" and fence_on(bob, leftover) == "Fenced by entry 2"

    // The fence's refusal is of the same version and entry, and stays apart.
    expect offer(rebuilt.client, 2).status() == 201 and is_fenced(offer(leftover.client, 2))
    expect lift(ada, leftover, 2).status() == 303 and offer(leftover.client, 2).status() == 409
    expect refusals(ada)[..2] == [
      "{leftover.name()}: duplicate 2 against 2 (entry 3) x 1",
      "{leftover.name()}: fenced 2 against 2 (entry 3) x 1",
    ]
  })
}

test "lifting changes nothing if the key isn't fenced, or isn't that service's" {
  with_server(() => {
    Rebuild { ada, leftover, rebuilt } = set_up()
    _ = scenes.register(ada, "search")
    reset(ada, 1, fencing: [leftover])
    expect lift(ada, rebuilt, 2).status() == 303
    expect lift(ada, leftover, 2, service: "search").status() == 303
    expect lift(ada, leftover, 2, service: "nothing").status() == 404
    expect is_fenced(offer(leftover.client, 2)) and stored_versions() == [90_000, 1]

    scenes.revoke(ada, leftover.id)
    expect lift(ada, leftover, 2).status() == 303 and offer(leftover.client, 2).status() == 401
  })
}

test "in any order, a lift that's sent twice never lifts a later reset's fence" {
  set_time_limit(5m)
  with_server(() => {
    Rebuild { ada, leftover, .. } = set_up()
    reset(ada, 1, fencing: [leftover])
    (repeat, _) = simulate(
      only: [],
      () => tasks.all(
        () => lift(ada, leftover, 2).status(),
        () => {
          expect lift(ada, leftover, 2).status() == 303
          reset(ada, 2, fencing: [leftover])
        },
      ),
    )

    expect repeat is 303 | 409
    expect fence_on(ada, leftover) == "Fenced by entry 3" and is_fenced(offer(leftover.client, 3))
  })
}

// ## A whole rebuild

test "a leftover is fenced, let back in and fenced again, and the console says who did what" {
  with_server(() => {
    Rebuild { ada, leftover, rebuilt } = set_up()
    (old_name, new_name) = (leftover.name(), rebuilt.name())
    by_old = "Announced by {old_name}"
    fencing_old = "Reset by ada: RebuiltFenced {old_name}"

    // The leftover goes on announcing while the form is open.
    expect offer(rebuilt.client, 1).text_at("code") == "stale"
    first_refusal = "{new_name}: stale 1 against 90000 (entry 1) x 1"
    expect origins(ada) == [by_old] and refusals(ada) == [first_refusal]
    page = ada.get("/services/billing/reset")
    expect key_choices(page) == ["[] {old_name} announced the current entry", "[] {new_name}"]
    for version in [90_001, 90_002] { expect offer(leftover.client, version).status() == 201 }
    expect form_on(page).filled_in(1, "new:1").fencing([leftover]).send(ada).status() == 303
    expect origins(ada) == [by_old, by_old, by_old, fencing_old]

    // Its tries make one row, which has the last one's endpoints and time.
    expect offer(rebuilt.client, 2, ["new:1"]).status() == 201
    for version in [90_003, 2, 2_147_483_650, 90_004] {
      wait(1m)
      expect is_fenced(offer(leftover.client, version))
    }

    expect refusals(ada) == ["{old_name}: fenced 90004 against 2 (entry 5) x 4", first_refusal]
    row = scenes.table_rows(ada.get("/services/billing/refusals"))[0]
    expect row[3] == "host-90004:80"
    expect time.parse(row[5]) is some(last_try) and Clock.now() - last_try < 2s
    expect leftover.client.get("/api/services/billing").body
      == `{"name":"billing","version":2,"endpoints":["new:1"]}`
    kill()
    start([])
    expect is_fenced(offer(leftover.client, 90_005))
    expect refusals(ada) == ["{old_name}: fenced 90005 against 2 (entry 5) x 5", first_refusal]

    // Another key's entry still puts a form out of date.
    typed = open_form(ada).filled_in(10, "new:2", "Second try")
    expect offer(rebuilt.client, 3).status() == 201
    refused = typed.send(ada)
    expect refused.status() == 409 and refused.contains("Version 3 is on record")
    expect form_on(refused) == scenes.OpenForm { ..typed, last_entry: "6" }
    expect form_on(refused).send(ada).status() == 303
    expect fence_on(ada, leftover) == "Fenced by entry 4"

    // The fence is lifted.
    expect lift(ada, leftover, 4, "a guess").status() == 403
    expect is_fenced(offer(leftover.client, 11))
    expect lift(ada, leftover, 4).status() == 303 and fence_on(ada, leftover) == "None"
    expect origins(ada).size == 7 and origins(ada)[3] == fencing_old
    expect offer(leftover.client, 9).text_at("code") == "stale"
    expect offer(leftover.client, 11).status() == 201

    // It's fenced anew, and then revoked.
    reset(ada, 1, fencing: [leftover])
    expect lift(ada, leftover, 4).status() == 409 and is_fenced(offer(leftover.client, 12))
    scenes.revoke(ada, leftover.id)
    expect offer(leftover.client, 13).status() == 401

    by_new = "Announced by {new_name}"
    expect stored_versions() == [90_000, 90_001, 90_002, 1, 2, 3, 10, 11, 1]
    expect origins(ada) == [
      by_old,
      by_old,
      by_old,
      fencing_old,
      by_new,
      by_new,
      "Reset by ada: Second try",
      by_old,
      fencing_old,
    ]

    expect refusals(ada) == [
      "{old_name}: fenced 12 against 1 (entry 9) x 1",
      "{old_name}: stale 9 against 10 (entry 7) x 1",
      "{old_name}: fenced 11 against 10 (entry 7) x 6",
      first_refusal,
    ]
  })
}
