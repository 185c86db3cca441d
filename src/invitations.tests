// Draws what may happen while invitations are open, and checks that each code works for its week,
// unless it's used or its invitee is removed.
import keys { KeyChecks }
import tasks
import server/scenarios { Reply, move_clock, start }
import ./scenes { admin, invite, try_invite, try_join, with_server }

with scenarios, Keys, KeyChecks = scenes.test_keys()

// The library has rules of its own for a name that looks like an address.
table Person | spelled: Str      | respelled: Str {
  sam        | "sam"             | "Sam"
  zoe        | "zoé"             | "ZOÉ"
  lee        | "lee@example.com" | "LEE@Example.com"
}

type Step =
  | invite(Person)
  | invite_respelled(Person)
  | invite_twice_at_once(Person)
  | join(Person)
  | join_with_short_password(Person)
  | remove(Person)
  | name_as_admin(Person)
  | wait_four_days

data Invitation { name: Text, code: Text, days_old: Int = 0, is_used: Bool = false }

// Everyone but ada who should be on the Engineers page.
data Roll { listed: Map<Person, Invitation> = Map() }

fn Roll.take_step(edit self, step: Step) {
  match step {
    :invite(person) => @invite(person, [person.spelled])
    :invite_respelled(person) => @invite(person, [person.respelled])
    :invite_twice_at_once(person) => @invite(person, [person.spelled, person.respelled])
    :join(person) => @join(person)
    :join_with_short_password(person) => if @listed.get(person) is some(invitation) {
      expect try_join(invitation.code, "short").status() >= 400
    }
    :remove(person) => if @listed.swap_remove(person) is some(invitation) {
      expect scenes.submit(admin(), scenes.removal_of(invitation.name), []).status() == 303
      expect try_join(invitation.code).status() == 403
    }
    :name_as_admin(person) => if @listed.has(person) {
      start(["ADMIN_NAME={person.respelled}", "ADMIN_PASSWORD={scenes.admin_password}"])
    }
    :wait_four_days => {
      move_clock(96h)
      for _, edit invitation in @listed { invitation.days_old += 4 }
    }
  }
}

// Sends an invitation for each spelling, all at once. One gets a code, unless they're listed.
fn Roll.invite(edit self, person: Person, spellings: [Str]) {
  ada = admin()
  replies = tasks.map(spellings, name => try_invite(ada, name))
  expect replies.count(reply => reply.status() == 200) == if @listed.has(person) { 0 } else { 1 }
  if replies.find_where(reply => reply.status() == 200) is some(at) {
    @listed[person] = Invitation { name: spellings[at], code: code_in(replies[at]) }
  }

  has_joined = @listed.get(person)?.is_used == true
  for refused in replies.filter(reply => reply.status() != 200) {
    expect refused.status() == 409 and not refused.contains(`id="code"`)
    expect refused.contains("Remove that invitee first") == not has_joined
  }
}

fn code_in(reply: Reply) -> Text { scenes.between(reply.body, `<output id="code">`, "<") }

fn Roll.join(edit self, person: Person) {
  edit invitation = @listed.get(person) else return
  works = invitation.days_old < 7 and not invitation.is_used
  expect try_join(invitation.code).status() == if works { 303 } else { 403 }
  if works {
    invitation.is_used = true
    expect scenes.try_sign_in(invitation.name, scenes.bobs_password).status() == 303
  }
}

fn expect_codes_to_last(steps: [Step]) {
  with_server(() => {
    var roll = Roll {}
    for step in steps { roll.take_step(step) }

    rows = scenes.table_rows(admin().get("/engineers"))[1..].map(row => "{row[0]} {row[1]}")
    expect rows.sorted()
      == roll.listed
        .map((_, invitation) => {
          "{invitation.name} {if invitation.is_used { "Joined" } else { "Invited" }}"
        })
        .sorted()

    for person in Person.all { roll.join(person) }
  })
}

type Steps = List<Step> where it.size <= 12

test "whatever happens, a code works for its week unless it's used or its invitee is removed" (
  steps: Steps,
) {
  set_time_limit(5m)
  expect_codes_to_last(Person.all.map(person => Step.invite(person)) + steps)
}

test "an invitee has to be removed before they're invited again, even once their week is over" {
  person = each(Person.all)
  expect_codes_to_last([
    :invite(person),
    :wait_four_days,
    :invite_respelled(person),
    :wait_four_days,
    :invite(person),
    :join(person),
    :remove(person),
    :invite_respelled(person),
    :name_as_admin(person),
    :join(person),
    :invite(person),
  ])
}

test "in any order, only one of two invitations for a new name gets a code, and it works" {
  set_time_limit(5m)
  with_server(() => {
    ada = admin()
    replies = simulate(only: [], () => tasks.map_index(2, _ => try_invite(ada, "lee")))
    expect replies.map(reply => reply.status()).sorted() == [200, 409]
    for reply in replies {
      if reply.status() == 200 {
        expect try_join(code_in(reply)).status() == 303
      } else {
        expect reply.contains("Remove that invitee first")
      }
    }
  })
}
