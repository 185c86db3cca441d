import keys { KeyChecks }
import sql
import server/db { Schema }
import server/scenarios
import server/test_db
import ./database
import ./main
import ./scenes { add_key, add_service, admin, offer, with_server }

with scenarios, Keys, KeyChecks = scenes.test_keys()

test "a history is shown newest first, a page at a time, across the wrap" {
  with_server(() => {
    ada = admin()
    billing = add_service(ada, "billing")
    for version in [4_294_967_294, 4_294_967_295, 1] { _ = offer(billing, version) }

    first = ada.get("/services/billing?limit=1")
    expect first.contains("host-1:80") and not first.contains("host-4294967295:80")

    rest = ada.get("/services/billing{scenes.next_page(first)}")
    expect rest.body.cut_text("host-4294967295:80").1?.contains("host-4294967294:80") == true
    expect not rest.contains("host-1:80") and not rest.contains("Next page")
    expect ada.get("/").contains("<code>1</code>")
  })
}

test "a refusal is shown with its reason, and the version that was on record at the time" {
  with_server(() => {
    ada = admin()
    billing = add_service(ada, "billing")
    for version in [10, 10, 9, 2_147_483_658, 11] { _ = offer(billing, version) }

    shown = ada.get("/services/billing/refusals")
    expect shown.contains("<b>duplicate</b>, at distance 0.")
    expect shown.contains("<b>stale</b>, at distance 4294967295.")
    expect shown.contains("<b>undecidable</b>, at distance 2147483648.")
    expect shown.body.count("<code>10</code> (entry 1)") == 3 and not shown.contains("host-11")
    expect not ada.get("/services/billing").contains("host-9")
  })
}

test "a service that keeps trying one version has one refusal for each entry that it met" {
  with_server(() => {
    ada = admin()
    billing = add_service(ada, "billing")
    for version in [10, 0, 0, 0, 11, 0] { _ = offer(billing, version) }

    shown = ada.get("/services/billing/refusals")
    expect shown.body.count("<b>stale</b>") == 2
    expect shown.contains("<td>3</td>") and shown.contains("<td>1</td>")
  })
}

test "refusals are listed by their first try, so another try doesn't move one up" {
  with_server(() => {
    ada = admin()
    billing = add_service(ada, "billing")
    for version in [10, 8, 9, 7, 8] { _ = offer(billing, version) }

    rows = scenes.table_rows(ada.get("/services/billing/refusals"))
    expect rows.map(row => "{row[0]} x {row[4]}") == ["7 x 1", "9 x 1", "8 x 2"]
  })
}

test "a service's pages have only its own rows, and markup in an endpoint stays text" {
  with_server(() => {
    ada = admin()
    (billing, _) = (add_service(ada, "billing"), add_service(ada, "search"))
    for _ in 0..2 { _ = offer(billing, 1, ["<script>"]) }

    for ending in ["", "/refusals"] {
      shown = ada.get("/services/billing{ending}").body
      expect shown.contains("&lt;script&gt;") and not shown.contains("<script>")
      expect not ada.get("/services/search{ending}").contains("<script>")
      expect ada.get("/services/nothing{ending}").status() == 404
    }
  })
}

// ## Which key

test "an entry names its key, even after that key is revoked" {
  with_server(() => {
    ada = admin()
    _ = scenes.register(ada, "billing")
    keys = [add_key(ada, "ci"), add_key(ada, "ci"), add_key(ada, "<b>")]
    for version, key in keys { expect offer(key.client, version).status() == 201 }
    scenes.revoke(ada, keys[0].id)

    expect scenes.origins(ada) == [
      "Announced by ci ({keys[0].id})",
      "Announced by ci ({keys[1].id})",
      "Announced by &lt;b&gt; ({keys[2].id})",
    ]
  })
}

test "tries by two keys with the same label are different refusals" {
  with_server(() => {
    ada = admin()
    _ = scenes.register(ada, "search")
    (first, second) = (add_key(ada, "ci", "search"), add_key(ada, "ci", "search"))
    expect offer(first.client, 50, service: "search").status() == 201
    for key in [first, second, first] {
      expect offer(key.client, 7, service: "search").status() == 409
    }

    expect first.id != second.id
    expect scenes.refusals(ada, "search") == [
      "ci ({second.id}): stale 7 against 50 (entry 1) x 1",
      "ci ({first.id}): stale 7 against 50 (entry 1) x 2",
    ]
  })
}

test "a key's identifier is short, and is no part of its secret or that secret's hash" {
  with_server(() => {
    ada = admin()
    _ = scenes.register(ada, "billing")
    secret = scenes.issue_key(ada)
    id = scenes.first_key_id(ada)
    hash = test_db.rows("select sum::text from st_key")[0][0] else panic("a key has a hash")
    expect id.size == 16 and not secret.contains(id[..8]) and not hash.contains(id[..8])
  })
}

test "what's from before keys were recorded says so" {
  before_keys = 21
  inserts: [Sql] = [
    "insert into service (name) values ('billing')",
    """
      with added as (insert into current_version values (1, 2, 10))
      insert into history (service_id, number, version, endpoints, reset_by, reset_reason)
      values (1, 1, 9, '[]', 'ada', 'Rebuilt'), (1, 2, 10, '[]', null, null)
      """,
    """
      insert into refusal (service_id, entry_number, version_on_record, version, endpoints, reason)
      values (1, 2, 10, 7, '[]', 'stale')
      """,
  ]

  steps = database.Migrations.steps[..before_keys]
  test_db.run(main.main, steps, settings: scenes.settings, inserts: inserts, () => {
    ada = admin()
    key = add_key(ada, "ci")
    expect offer(key.client, 7).status() == 409 and offer(key.client, 11).status() == 201
    expect scenes.refusals(ada) == [
      "{key.name()}: stale 7 against 10 (entry 2) x 1",
      "a key that wasn't recorded: stale 7 against 10 (entry 2) x 1",
    ]

    expect scenes.origins(ada) == [
      "Reset by ada: Rebuilt",
      "Announced by a key that wasn't recorded",
      "Announced by {key.name()}",
    ]
  })
}
