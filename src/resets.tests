import keys { KeyChecks }
import tasks
import server/scenarios { anonymous }
import ./scenes {
  OpenForm, add_service, admin, alert_on, blank_form, form, form_on, offer, open_form, reset,
  stored_versions, submit, with_server,
}

with scenarios, Keys, KeyChecks = scenes.test_keys()

test "after a reset, a rebuilt service counts up from the engineer's version" {
  with_server(() => {
    ada = admin()
    billing = add_service(ada, "billing")
    _ = offer(billing, 900)
    expect offer(billing, 1).status() == 409

    shown = ada.get("/services/billing/reset")
    expect shown.contains(`name="last_entry" value="1"`) and shown.contains("host-900:80")
    expect blank_form(last_entry: 1).filled_in(0, "a:1\r\n\r\n b:2 ").send(ada).status() == 303
    expect billing.get("/api/services/billing").json_at("endpoints") == `["a:1","b:2"]`

    expect offer(billing, 0).status() == 409 and offer(billing, 1).status() == 201
    expect stored_versions() == [900, 0, 1]
    expect ada.get("/services/billing").body.count("Reset by ada: Rebuilt") == 1
  })
}

test "a reset may cross half the space, but can't repeat the current version" {
  with_server(() => {
    ada = admin()
    _ = offer(add_service(ada, "billing"), 5)
    expect blank_form(last_entry: 1).filled_in(5).send(ada).status() == 409
    expect blank_form(last_entry: 1).filled_in(2_147_483_653, "").send(ada).status() == 303
    expect stored_versions() == [5, 2_147_483_653]
  })
}

test "a form that's sent again doesn't undo what the service has announced since" {
  with_server(() => {
    ada = admin()
    billing = add_service(ada, "billing")
    _ = offer(billing, 900)
    _ = blank_form(last_entry: 1).filled_in(0).send(ada)
    _ = offer(billing, 1)

    expect blank_form(last_entry: 1).filled_in(0).send(ada).status() == 409
    expect stored_versions() == [900, 0, 1]
  })
}

test "when a reset and an announcement of the same version race, only one is added" {
  with_server(() => {
    ada = admin()
    billing = add_service(ada, "billing")
    _ = offer(billing, 5)
    statuses = simulate(only: [], () => tasks.map_index(2, i => {
      if i == 0 {
        blank_form(last_entry: 1).filled_in(6).send(ada).status()
      } else {
        offer(billing, 6).status()
      }
    }))

    expect statuses == [303, 409] or statuses == [409, 201]
    expect stored_versions() == [5, 6]
  })
}

test "a stranger, a service and another site's form can't force a reset" {
  with_server(() => {
    billing = add_service(admin(), "billing")
    for client in [anonymous(), billing] {
      expect blank_form(last_entry: 0).filled_in(1).send(client).status() == 401
    }

    var browser = anonymous().with_cookies()
    _ = browser.post("/sign-in", form([("name", "ada"), ("password", scenes.admin_password)]))
    body = form(blank_form(last_entry: 0).filled_in(1, "").fields())
    expect browser.post_cross_site("/services/billing/reset", body).status() == 403
    expect stored_versions().is_empty()

    expect browser.post("/services/billing/reset", body).status() == 200
    expect stored_versions() == [1]
  })
}

test "a reset needs a 32-bit version, fit endpoints and a reason" {
  with_server(() => {
    ada = admin()
    _ = add_service(ada, "billing")
    for version in [-1, 4_294_967_296] {
      expect blank_form(last_entry: 0).filled_in(version).send(ada).status() == 400
    }

    for endpoints in ["a b", "a".repeat(1_001), "a\n".repeat(251)] {
      expect blank_form(last_entry: 0).filled_in(1, endpoints).send(ada).status() == 400
    }

    for reason in ["", " ", "a".repeat(1_001), "a\u{0}"] {
      expect blank_form(last_entry: 0).filled_in(1, "", reason).send(ada).status() == 400
    }

    expect stored_versions().is_empty()
  })
}

// ## A refused form

test "a form that's out of date comes back with what was typed, and counts as newly opened" {
  with_server(() => {
    ada = admin()
    billing = add_service(ada, "billing")
    _ = offer(billing, 2)
    typed = open_form(ada).filled_in(10, "new:2", "Second try")
    _ = offer(billing, 3)

    refused = typed.send(ada)
    expect refused.status() == 409 and alert_on(refused).starts_with("The history has changed")
    expect refused.contains("Version 3 is on record") and refused.contains("host-3:80")
    expect form_on(refused) == OpenForm { ..typed, last_entry: "2" }
    expect form_on(refused).send(ada).status() == 303 and stored_versions() == [2, 3, 10]
  })
}

test "a form with a bad version, endpoints or reason comes back with them, and the problem" {
  with_server(() => {
    ada = admin()
    billing = add_service(ada, "billing")
    _ = offer(billing, 4)
    good = open_form(ada).filled_in(1, "\n a:1\n\nb:2 ")
    _ = offer(billing, 5)

    tries: [(OpenForm, Str)] = [
      (OpenForm { ..good, version: "" }, "version"),
      (OpenForm { ..good, version: "1e3" }, "version"),
      (OpenForm { ..good, version: "-1" }, "version"),
      (OpenForm { ..good, version: "4294967296" }, "version"),
      (OpenForm { ..good, version: "9".repeat(30) }, "version"),
      (OpenForm { ..good, endpoints: "a b" }, "endpoints"),
      (OpenForm { ..good, endpoints: "a\n".repeat(251) }, "endpoints"),
      (OpenForm { ..good, reason: " ", endpoints: "" }, "reason"),
      (OpenForm { ..good, reason: "a".repeat(1_001) }, "reason"),
      (OpenForm { ..good, reason: "a\u{0}" }, "reason"),
    ]

    for (typed, field) in tries {
      refused = typed.send(ada)
      expect refused.status() == 400 and alert_on(refused).starts_with("{field}: ")
      expect form_on(refused) == OpenForm { ..typed, last_entry: "2" }
    }

    complete = blank_form(last_entry: 2).filled_in(1, "")
    for left_out in ["version", "endpoints", "reason"] {
      refused = submit(ada, complete.path, complete.fields().filter(field => field.0 != left_out))
      expect refused.status() == 400 and form_on(refused).last_entry == "2"
    }

    expect stored_versions() == [4, 5]
  })
}

test "markup that was typed in a refused form stays text" {
  with_server(() => {
    ada = admin()
    _ = add_service(ada, "billing")
    attack: Text = `"></textarea><script>`
    refused =
      OpenForm { ..open_form(ada), version: attack, endpoints: attack, reason: attack }.send(ada)
    expect refused.status() == 400 and not refused.body.contains("<script>")
    expect refused.body.count("&lt;script&gt;") == 3
  })
}

// ## The warning that the history has changed

test "a form with a typo also says that a colleague has reset the service" {
  with_server(() => {
    ada = admin()
    (billing, bob) = (add_service(ada, "billing"), scenes.add_bob(ada))
    expect offer(billing, 90_000).status() == 201
    typed = open_form(ada).filled_in(1, "a :1")
    reset(bob, 5)

    refused = typed.send(ada)
    expect refused.status() == 400 and alert_on(refused).starts_with("endpoints: ")
    expect refused.contains("The history has changed")
    expect form_on(refused) == OpenForm { ..typed, last_entry: "2" }
    expect billing.get("/api/services/billing").int_at("version") == 5

    expect OpenForm { ..form_on(refused), endpoints: "a:1" }.send(ada).status() == 303
    expect stored_versions() == [90_000, 5, 1]
  })
}

test "a refused form excuses a ticked key's entries only while that key is live" {
  with_server(() => {
    ada = admin()
    _ = scenes.register(ada, "billing")
    leftover = scenes.add_key(ada, "old")
    expect offer(leftover.client, 90_000).status() == 201
    typed = open_form(ada).filled_in(1, "a :1")
    expect offer(leftover.client, 90_001).status() == 201

    ticked = typed.fencing([leftover]).send(ada)
    expect ticked.status() == 400 and not ticked.contains("history has changed")

    unticked = typed.send(ada)
    expect unticked.status() == 400 and alert_on(unticked).starts_with("endpoints: ")
    expect unticked.contains("The history has changed")

    scenes.revoke(ada, leftover.id)
    revoked = typed.filled_in(1, "a:1").fencing([leftover]).send(ada)
    expect revoked.status() == 409 and alert_on(revoked).starts_with("A key that you ticked")
    expect revoked.contains("The history has changed")
    expect stored_versions() == [90_000, 90_001]
  })
}

test "a last entry that the history never had refuses a reset, but a typo's form doesn't warn of it" {
  last_entry = each(9, -1, Int.max_value(), Int.min_value())
  with_server(() => {
    ada = admin()
    _ = scenes.register(ada, "billing")
    key = scenes.add_key(ada, "old")
    expect offer(key.client, 10).status() == 201

    // Entry 1 comes after a negative last entry, so its key is ticked to excuse it.
    forged = blank_form(last_entry).fencing(if last_entry < 0 { [key] } else { [] })
    refused = forged.filled_in(1).send(ada)
    expect refused.status() == 409 and refused.body.count("The history has changed") == 1

    mistyped = forged.filled_in(1, "a :1").send(ada)
    expect mistyped.status() == 400 and not mistyped.contains("history has changed")
    expect form_on(refused).last_entry == "1" and form_on(mistyped).last_entry == "1"
  })
}

// What may happen while a form is open. Nothing is fenced, so every announcement is accepted.
type Event = announcement(Label) | reset | entry_of_unrecorded_key | revocation(Label)
type Label = first | second
type Events = List<Event> where it.size <= 4

table Flaw        | status: Int | problem: Str {
  version         | 400         | "version: "
  endpoints       | 400         | "endpoints: "
  reason          | 400         | "reason: "
  unknown_key     | 409         | "A key that you ticked"
  current_version | 409         | "That's already the current version"
}

fn with_flaw(good: OpenForm, flaw: Flaw, current_version: Int) -> OpenForm {
  match flaw {
    :version => OpenForm { ..good, version: "one" }
    :endpoints => OpenForm { ..good, endpoints: "a :1" }
    :reason => OpenForm { ..good, reason: " " }
    :unknown_key => OpenForm { ..good, ticked: good.ticked + ["0123456789abcdef"] }
    :current_version => OpenForm { ..good, version: "{current_version}" }
  }
}

test "whatever a form is refused for, it warns of exactly the entries that no ticked live key announced" (
  events: Events,
) {
  set_time_limit(5m)
  with_server(() => {
    ada = admin()
    _ = scenes.register(ada, "billing")
    keys = Label.all.map(label => scenes.add_key(ada, label.name))
    expect offer(keys[0].client, 1).status() == 201
    opened = open_form(ada).filled_in(0)

    // Each entry's version is its number.
    var announcers = List<Label?>(), revoked = Set<Label>()
    for event in events {
      next = announcers.size + 2
      match event {
        :announcement(label) => if not revoked.has(label) {
          expect offer(keys[Int(label)].client, next).status() == 201
          announcers.push(label)
        }
        :reset => {
          reset(ada, next)
          announcers.push(none)
        }
        :entry_of_unrecorded_key => {
          scenes.store_entry(next, next)
          announcers.push(none)
        }
        :revocation(label) => {
          scenes.revoke(ada, keys[Int(label)].id)
          revoked.add(label)
        }
      }
    }

    last = announcers.size + 1
    choices: [List<Label>] = [[], [:first], [:second], [:first, :second]]
    for ticked in choices {
      live = ticked.filter(label => not revoked.has(label))
      has_changed = announcers.any(by => not (by is some(label) and live.has(label)))
      good = opened.fencing(ticked.map(label => keys[Int(label)]))
      for flaw in Flaw.all {
        refused = with_flaw(good, flaw, current_version: last).send(ada)
        expect refused.status() == flaw.status and form_on(refused).last_entry == "{last}"
        expect refused.body.count("The history has changed") == if has_changed { 1 } else { 0 }

        // The version is only compared once the keys and the history have passed.
        if flaw is not :current_version or (live == ticked and not has_changed) {
          expect refused.contains(flaw.problem)
        }
      }
    }
  })
}

test "in any order, a refused form warns exactly if the entry that it now counts as seen is new to it" {
  set_time_limit(5m)
  with_server(() => {
    ada = admin()
    billing = add_service(ada, "billing")
    leftover = scenes.add_key(ada, "old")
    expect offer(leftover.client, 1).status() == 201
    typed = open_form(ada).filled_in(0, "a :1").fencing([leftover])

    // Entries 2 and 4 are the ticked key's, and entry 3 isn't.
    (refused, _) = simulate(
      only: [],
      () => tasks.all(
        () => typed.send(ada),
        () => {
          for i, client in [leftover.client, billing, leftover.client] {
            expect offer(client, i + 2).status() == 201
          }
        },
      ),
    )

    expect refused.status() == 400
    expect refused.contains("The history has changed") == (form_on(refused).last_entry >= "3")
  })
}
