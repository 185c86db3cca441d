import keys { KeyChecks }
import tasks
import server/scenarios { kill, start, wait }
import ./scenes { add_service, admin, offer, stored_versions, with_server }

with scenarios, Keys, KeyChecks = scenes.test_keys()

test "any service can look up the last accepted announcement, even after a restart" {
  with_server(() => {
    ada = admin()
    (billing, search) = (add_service(ada, "billing"), add_service(ada, "search"))
    expect search.get("/api/services/billing").body
      == `{"name":"billing","version":null,"endpoints":[]}`

    for version in [4_294_967_295, 3] { expect offer(billing, version).status() == 201 }
    expect offer(billing, 2).status() == 409
    kill()
    start([])

    expect search.get("/api/services/billing").body
      == `{"name":"billing","version":3,"endpoints":["host-3:80"]}`
    expect search.get("/api/services/search").json_at("version") == "null"
    expect search.get("/api/services/nothing").status() == 404
  })
}

test "a refusal says why" {
  with_server(() => {
    billing = add_service(admin(), "billing")
    _ = offer(billing, 10)
    for (version, code) in [(10, "duplicate"), (9, "stale"), (2_147_483_658, "undecidable")] {
      refused = offer(billing, version)
      expect refused.status() == 409 and refused.text_at("code") == code
      expect refused.contains("Version {version} can't replace 10.")
    }

    expect offer(billing, 2_147_483_657).status() == 201
    expect stored_versions() == [10, 2_147_483_657]
  })
}

test "a service can't announce for another" {
  with_server(() => {
    ada = admin()
    (_, search) = (add_service(ada, "billing"), add_service(ada, "search"))
    expect offer(search, 1).status() == 403 and offer(ada, 1).status() == 401
    expect stored_versions().is_empty()
  })
}

test "a version that doesn't fit in 32 bits is rejected, and so is a bad endpoint" {
  with_server(() => {
    billing = add_service(admin(), "billing")
    body = each(
      `{"version":-1,"endpoints":[]}`,
      `{"version":4294967296,"endpoints":[]}`,
      `{"version":1.5,"endpoints":[]}`,
      `{"version":1}`,
      `{"endpoints":[]}`,
      `{"version":1,"endpoints":[""]}`,
      `{"version":1,"endpoints":["a b"]}`,
      `{"version":1,"endpoints":["a\u0000"]}`,
    )

    expect billing.post("/api/services/billing/announcements", body).status() == 400
    expect stored_versions().is_empty()
  })
}

test "when instances announce the same version at once, only one is accepted" {
  with_server(() => {
    billing = add_service(admin(), "billing")
    for version in [4_294_967_295, 0] {
      statuses = tasks.map_index(4, _ => offer(billing, version).status())
      expect statuses.sorted() == [201, 409, 409, 409]
    }

    expect stored_versions() == [4_294_967_295, 0]
  })
}

// Each of these is newer than 0, but whichever is saved first decides about the others.
test "when instances announce different versions at once, the history only moves forward" {
  with_server(() => {
    billing = add_service(admin(), "billing")
    _ = offer(billing, 0)
    versions = [5, 3, 4, 1]
    statuses =
      simulate(only: [], () => tasks.map_index(4, i => offer(billing, versions[i]).status()))

    stored = stored_versions()
    expect stored.is_sorted() and stored.last() == 5
    for i, version in versions {
      expect statuses[i] == if stored.has(version) { 201 } else { 409 }
    }
  })
}

test "whatever fails, a retry under the same idempotency key is accepted exactly once" {
  set_time_limit(5m)
  with_server(() => {
    billing = add_service(admin(), "billing").with_header("idempotency-key", "k")
    first = simulate(() => offer(billing, 7))
    if first.end is :status(201) { expect stored_versions() == [7] }

    expect offer(billing, 7).status() == 201
    expect stored_versions() == [7]
  })
}

test "a repeat of an accepted announcement gets the first answer for a day" {
  with_server(() => {
    billing = add_service(admin(), "billing")
    retrying = billing.with_header("idempotency-key", "k")
    expect offer(retrying, 7).status() == 201 and offer(billing, 8).status() == 201

    wait(24h - 1m)
    expect offer(retrying, 7).status() == 201 and stored_versions() == [7, 8]
    wait(2m)
    expect offer(retrying, 7).text_at("code") == "stale"
  })
}

test "a repeat of an accepted announcement gets 201 even after a reset, and saves nothing" {
  with_server(() => {
    ada = admin()
    billing = add_service(ada, "billing")
    retrying = billing.with_header("idempotency-key", "v10")
    expect offer(retrying, 10).status() == 201
    reused = offer(retrying, 11)
    expect reused.status() == 409 and reused.text_at("code") == "key_reused"

    scenes.reset(ada, 1)
    expect offer(retrying, 10).status() == 201
    expect billing.get("/api/services/billing").int_at("version") == 1
    expect stored_versions() == [10, 1] and scenes.refusals(ada).is_empty()
  })
}

test "a repeat of a refused announcement gets the first answer for ten minutes, uncounted" {
  with_server(() => {
    ada = admin()
    billing = add_service(ada, "billing")
    retrying = billing.with_header("idempotency-key", "k")
    expect offer(billing, 7).status() == 201 and offer(retrying, 7).text_at("code") == "duplicate"
    expect offer(billing, 8).status() == 201

    wait(9m)
    expect offer(retrying, 7).text_at("code") == "duplicate"
    rows = scenes.table_rows(ada.get("/services/billing/refusals"))
    expect rows.map(row => "{row[0]} x {row[4]}") == ["7 x 1"]

    wait(2m)
    expect offer(retrying, 7).text_at("code") == "stale"
  })
}
