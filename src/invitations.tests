// An admin invites an engineer, who joins with the code.
import keys { KeyChecks }
import tasks
import server/scenarios { move_clock, start, wait }
import ./scenes {
  admin, bobs_password, code_in, invite, removal_of, submit, try_invite, try_join, try_sign_in,
  with_server,
}

with scenarios, Keys, KeyChecks = scenes.test_keys()

test "an invitation works once" {
  with_server(() => {
    code = invite(admin(), "bob")
    expect try_join("0".repeat(code.size)).status() == 403
    expect try_join(code).status() == 303
    expect try_join(code, "someone else's choice").status() == 403
    expect try_sign_in("bob", bobs_password).status() == 303
  })
}

test "an invitation lasts a week" {
  (age, is_live) = each((168h - 1m, true), (168h + 1m, false))
  with_server(() => {
    code = invite(admin(), "bob")
    wait(age)
    expect try_join(code).status() == if is_live { 303 } else { 403 }
    expect try_sign_in("bob", bobs_password).status() == if is_live { 303 } else { 401 }
  })
}

test "when two people use one invitation at once, only one gets in" {
  with_server(() => {
    code = invite(admin(), "bob")
    passwords: [Str] = [bobs_password, "what Eve chose"]
    statuses =
      simulate(only: [], () => tasks.map_index(2, i => try_join(code, passwords[i]).status()))

    expect statuses.sorted() == [303, 403]
    for i, password in passwords {
      expect try_sign_in("bob", password).status() == if statuses[i] == 303 { 303 } else { 401 }
    }
  })
}

test "removing an invitee ends their invitation, even if the name is invited again" {
  with_server(() => {
    ada = admin()
    first_code = invite(ada, "bob")
    expect submit(ada, removal_of("bob"), []).status() == 303
    second_code = invite(ada, "bob")
    expect try_join(first_code).status() == 403 and try_join(second_code).status() == 303
  })
}

test "inviting an invitee again is refused, and their first code still works" {
  with_server(() => {
    ada = admin()
    code = invite(ada, "sam")
    refused = try_invite(ada, "Sam")
    expect refused.status() == 409 and not refused.contains(`id="code"`)
    expect refused.contains("Remove that invitee first")
    expect try_join(code).status() == 303 and try_sign_in("sam", bobs_password).status() == 303
  })
}

test "a thief who has only the admin's session can't invite themselves" {
  with_server(() => {
    (ada, thief) = (admin(), admin())
    expect submit(thief, "/engineers", [("name", "eve")]).status() == 400
    expect try_invite(thief, "eve", "a guess").status() == 403
    expect scenes.table_rows(ada.get("/engineers")).map(row => copy row[0]) == ["ada"]
  })
}

test "in any order, only one of two invitations for a new name gets a code, and it works" {
  set_time_limit(5m)
  with_server(() => {
    ada = admin()
    replies = simulate(only: [], () => tasks.map_index(2, _ => try_invite(ada, "lee")))
    expect replies.map(reply => reply.status()).sorted() == [200, 409]
    for reply in replies {
      if reply.status() == 200 {
        expect try_join(code_in(reply)).status() == 303
      } else {
        expect reply.contains("Remove that invitee first")
      }
    }
  })
}

test "a name has up to 64 bytes, and a password up to 4,096" {
  with_server(() => {
    ada = admin()
    name = "a".repeat(64)
    code = invite(ada, name)
    expect try_invite(ada, "{name}a").status() == 400

    password = "kq7#vzxw".repeat(512)
    expect try_join(code, "{password}a").status() == 400
    expect try_join(code, password).status() == 303 and try_sign_in(name, password).status() == 303
  })
}

test "removing an admin doesn't end the invitations that they gave out" {
  with_server(() => {
    (ada, grace) = (admin(), scenes.add_admin("grace"))
    code = code_in(try_invite(grace, "sam", scenes.password_of("grace")))
    expect scenes.try_remove(ada, "grace", scenes.admin_password).status() == 303
    expect try_join(code).status() == 303
  })
}

test "a refused invitation or code is explained in words" {
  with_server(() => {
    ada = admin()
    expect try_join("wrong").contains("That invitation code is wrong")
    expect try_invite(ada, "ada").contains("already has that name")
    expect try_invite(ada, "a/b").contains("no slashes")
  })
}

// ## Generated steps
// These draw what may happen while invitations are open, and check that each code works for its
// week, unless it's used or its invitee is removed.

// The library has rules of its own for a name that looks like an address.
table Person | spelled: Str      | respelled: Str {
  sam        | "sam"             | "Sam"
  zoe        | "zoé"             | "ZOÉ"
  lee        | "lee@example.com" | "LEE@Example.com"
}

type Step =
  | invite(Person)
  | invite_respelled(Person)
  | invite_twice_at_once(Person)
  | join(Person)
  | join_with_short_password(Person)
  | remove(Person)
  | name_as_admin(Person)
  | wait_four_days

data Invitation { name: Text, code: Text, days_old: Int = 0, is_used: Bool = false }

// Everyone but ada who should be on the Engineers page.
data Roll { listed: Map<Person, Invitation> = Map() }

fn Roll.take_step(edit self, step: Step) {
  match step {
    :invite(person) => @invite(person, [person.spelled])
    :invite_respelled(person) => @invite(person, [person.respelled])
    :invite_twice_at_once(person) => @invite(person, [person.spelled, person.respelled])
    :join(person) => @join(person)
    :join_with_short_password(person) => if @listed.get(person) is some(invitation) {
      expect try_join(invitation.code, "short").status() >= 400
    }
    :remove(person) => if @listed.swap_remove(person) is some(invitation) {
      expect submit(admin(), removal_of(invitation.name), []).status() == 303
      expect try_join(invitation.code).status() == 403
    }
    :name_as_admin(person) => if @listed.has(person) {
      start(["ADMIN_NAME={person.respelled}", "ADMIN_PASSWORD={scenes.admin_password}"])
    }
    :wait_four_days => {
      move_clock(96h)
      for _, edit invitation in @listed { invitation.days_old += 4 }
    }
  }
}

// Sends an invitation for each spelling, all at once. One gets a code, unless they're listed.
fn Roll.invite(edit self, person: Person, spellings: [Str]) {
  ada = admin()
  replies = tasks.map(spellings, name => try_invite(ada, name))
  expect replies.count(reply => reply.status() == 200) == if @listed.has(person) { 0 } else { 1 }
  if replies.find_where(reply => reply.status() == 200) is some(at) {
    @listed[person] = Invitation { name: spellings[at], code: code_in(replies[at]) }
  }

  has_joined = @listed.get(person)?.is_used == true
  for refused in replies.filter(reply => reply.status() != 200) {
    expect refused.status() == 409 and not refused.contains(`id="code"`)
    expect refused.contains("Remove that invitee first") == not has_joined
  }
}

fn Roll.join(edit self, person: Person) {
  edit invitation = @listed.get(person) else return
  works = invitation.days_old < 7 and not invitation.is_used
  expect try_join(invitation.code).status() == if works { 303 } else { 403 }
  if works {
    invitation.is_used = true
    expect try_sign_in(invitation.name, bobs_password).status() == 303
  }
}

fn expect_codes_to_last(steps: [Step]) {
  with_server(() => {
    var roll = Roll {}
    for step in steps { roll.take_step(step) }

    rows = scenes.table_rows(admin().get("/engineers"))[1..].map(row => "{row[0]} {row[1]}")
    expect rows.sorted()
      == roll.listed
        .map((_, invitation) => {
          "{invitation.name} {if invitation.is_used { "Joined" } else { "Invited" }}"
        })
        .sorted()

    for person in Person.all { roll.join(person) }
  })
}

type Steps = List<Step> where it.size <= 12

test "whatever happens, a code works for its week unless it's used or its invitee is removed" (
  steps: Steps,
) {
  set_time_limit(5m)
  expect_codes_to_last(Person.all.map(person => Step.invite(person)) + steps)
}

test "an invitee has to be removed before they're invited again, even once their week is over" {
  person = each(Person.all)
  expect_codes_to_last([
    :invite(person),
    :wait_four_days,
    :invite_respelled(person),
    :wait_four_days,
    :invite(person),
    :join(person),
    :remove(person),
    :invite_respelled(person),
    :name_as_admin(person),
    :join(person),
    :invite(person),
  ])
}
