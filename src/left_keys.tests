// The Engineers page's list of the keys that removed engineers issued.
import keys { KeyChecks }
import server/scenarios { Reply, TestClient, wait }
import ./scenes {
  add_bob, admin, bobs_password, first_key_id, issue_key, register, removal_of, revoke, submit,
  table_rows, with_server,
}

with scenarios, Keys, KeyChecks = scenes.test_keys()

const none_left: Str = "There are no keys from removed engineers."

// The page's other table has three columns.
fn key_rows(page: Reply) -> List<List<Text>> { table_rows(page).filter(row => row.size == 4) }

fn left_keys(viewer: TestClient) -> List<Text> {
  page = viewer.get("/engineers")
  rows = key_rows(page)
  expect page.contains(none_left) == rows.is_empty()
  rows.map(row => "{row[0]} {row[1]}")
}

fn revoke_oldest(engineer: TestClient, service: Str) {
  revoke(engineer, first_key_id(engineer, service), service)
}

test "a removed engineer's keys are listed until they're revoked, even if the name comes back" {
  with_server(() => {
    bob = add_bob(admin())
    grace = scenes.add_admin("grace")
    for name in ["search", "billing"] { _ = register(bob, name) }
    _ = issue_key(bob, "one", bobs_password, service: "search")
    two = scenes.with_key(issue_key(bob, "two", bobs_password))
    _ = issue_key(bob, "three", bobs_password)
    _ = issue_key(grace, "four", scenes.password_of("grace"))
    expect left_keys(grace).is_empty()

    expect submit(grace, removal_of("bob"), []).status() == 303
    expect left_keys(grace) == ["billing two", "billing three", "search one"]
    expect grace.get("/engineers").body.contains(`<a href="/services/search/keys">search</a>`)
    expect scenes.offer(two, 1).status() == 201

    revoke_oldest(grace, "billing")
    expect left_keys(grace) == ["billing three", "search one"]
    _ = issue_key(add_bob(admin()), "five", bobs_password)
    expect left_keys(grace) == ["billing three", "search one"]
  })
}

test "a removed admin's key is listed, and markup in its label stays text" {
  with_server(() => {
    (ada, grace) = (admin(), scenes.add_admin("grace"))
    _ = register(ada, "billing")
    _ = issue_key(ada, "<script>")
    expect scenes.try_remove(grace, "ada", scenes.password_of("grace")).status() == 303
    expect left_keys(grace) == ["billing &lt;script&gt;"]

    revoke_oldest(grace, "billing")
    expect left_keys(grace).is_empty()
  })
}

test "a later page whose keys have been revoked doesn't say that there are none" {
  with_server(() => {
    ada = admin()
    bob = add_bob(ada)
    for name in ["billing", "search"] {
      _ = register(bob, name)
      _ = issue_key(bob, password: bobs_password, service: name)
    }

    expect submit(ada, removal_of("bob"), []).status() == 303
    later = "/engineers{scenes.next_page(ada.get("/engineers?limit=1"))}"
    revoke_oldest(ada, "search")
    expect key_rows(ada.get(later)).is_empty() and not ada.get(later).contains(none_left)
  })
}

// The Keys pages get their rows from the library, and this list reads the library's table.
test "the list's pages have just the keys that the Keys pages say are a former engineer's" {
  with_server(() => {
    ada = admin()
    bob = add_bob(ada)

    // There are enough for one's id to begin another's, and they aren't registered in order.
    names = List.filled_by(12, i => "service-{(i * 5) % 12}")
    for name in names { _ = register(ada, name) }
    for round in 0..3 {
      for name in names {
        _ = issue_key(ada, service: name)
        key = scenes.with_key(issue_key(bob, "key {9 - round}", bobs_password, service: name))
        wait(2s)
        if round == 1 { expect key.get("/api/services/{name}").status() == 200 }
      }
    }

    expect submit(ada, removal_of("bob"), []).status() == 303
    expected = names.sorted().flat_map(name => {
      table_rows(ada.get("/services/{name}/keys")).filter_map(row => {
        "{name} | {row[0]} | {try row[1].strip_suffix(" by a former engineer")} | {row[2]}"
      })
    })

    expect expected.size == 36 and expected.count(line => line.ends_with("Never")) == 24
    first = ada.get("/engineers")
    second = ada.get("/engineers{scenes.next_page(first)}")
    expect (key_rows(first) + key_rows(second)).map(row => row.join(" | ")) == expected
    expect not second.contains("Next page")
  })
}
