import keys { KeyChecks }
import server/scenarios { anonymous, count_writes_containing }
import ./scenes {
  add_service, admin, first_key_id, issue_key, register, revoke, try_issue_key, try_revoke,
  with_key, with_server,
}

with scenarios, Keys, KeyChecks = scenes.test_keys()

test "a key is shown once, and is never stored" {
  with_server(() => {
    ada = admin()
    _ = register(ada, "billing")
    key = issue_key(ada)
    expect with_key(key).get("/api/services/billing").status() == 200

    listed = ada.get("/services/billing/keys")
    expect listed.contains("by ada") and not listed.contains(key)
    expect count_writes_containing(key) == 0
  })
}

test "issuing a key takes the engineer's password and a registered service" {
  with_server(() => {
    ada = admin()
    _ = register(ada, "billing")
    guess = try_issue_key(ada, password: "a guess")
    expect guess.status() == 403 and not ada.get("/services/billing/keys").contains("Revoke")

    expect try_issue_key(ada, service: "nothing").status() == 404
  })
}

test "a label has up to 200 characters" {
  with_server(() => {
    ada = admin()
    _ = register(ada, "billing")
    expect try_issue_key(ada, "é".repeat(200)).status() == 200
    expect try_issue_key(ada, "é".repeat(201)).status() == 400
  })
}

test "revoking a key stops that key alone" {
  with_server(() => {
    ada = admin()
    (first, _) = (add_service(ada, "billing"), register(ada, "search"))
    id = first_key_id(ada)
    second = with_key(issue_key(ada))

    _ = try_revoke(ada, id, "search")
    expect first.get("/api/services/billing").status() == 200

    revoke(ada, id)
    expect first.get("/api/services/billing").status() == 401
    expect second.get("/api/services/billing").status() == 200
  })
}

test "a key works for years, until it's revoked" {
  with_server(() => {
    billing = add_service(admin(), "billing").with_header("idempotency-key", "k")
    scenarios.wait(24h * 365 * 5)
    expect scenes.offer(billing, 1).status() == 201

    // Not even a repeat gets its first answer afterward.
    ada = admin()
    revoke(ada, first_key_id(ada))
    expect scenes.offer(billing, 1).status() == 401
  })
}

test "a service can have 1,000 keys, and no more" {
  set_time_limit(5m)
  with_server(() => {
    ada = admin()
    _ = register(ada, "billing")
    for _ in 0..1_000 { _ = issue_key(ada) }

    expect try_issue_key(ada).status() == 409
    expect scenes.table_rows(ada.get("/services/billing/keys")).size == 1_000
  })
}

test "a key doesn't open the console, and a session doesn't open the API" {
  with_server(() => {
    ada = admin()
    billing = add_service(ada, "billing")
    expect billing.get("/").status() == 401 and register(billing, "other").status() == 401

    for stranger in [ada, anonymous(), with_key("svc_{"a".repeat(43)}")] {
      refused = stranger.get("/api/services/billing")
      expect refused.status() == 401 and not refused.text_at("error").is_empty()
    }
  })
}
