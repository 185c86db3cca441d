// Admins invite and remove engineers, and remove each other. Each invitee chooses their own
// password.
import error
import markup
import server/account { Password }
import server/auth
import server/db { Tx }
import server/http { Anyone, NoLimit, Request, Response }
import server/members { Member }
import server/members_sql
import server/password_reset
import server/verbs { Verbs }
import ./access { Admin, LeftKey }
import ./layout { Paging }
import ./turns

pub fn add_routes(edit router: http.Router<Text>) {
  router.read_with_access("GET /engineers", list_engineers)
  router.read("GET /join", show_join_form)
  router.with(members.slow, group => {
    group.write("POST /engineers", invite)
    group.write("POST /engineers/:id/remove", remove)
    group.write("POST /join", join)
  })
}

fn list_engineers(admin: Admin, paging: Paging) -> Response {
  keys =
    db.page<LeftKey>(access.keys_left_behind(admin), "service_name, issued_at, id", paging.page())
  layout.console_page(
    "Engineers",
    """
      <table>
        <tr><th>Name</th><th>Status</th><th></th></tr>
        {members_sql.list().items.map(engineer => engineer_row(admin, engineer))}
      </table>
      <h2>Invite an engineer</h2>
      <form method="post" action="/engineers">
        <label>Name <input name="name" required></label>
        {layout.password_field()}
        <button>Invite</button>
      </form>
      <h2>Keys from removed engineers</h2>
      {left_key_list(keys, is_first_page: paging.page().after is none)}
      """,
  )
}

fn engineer_row(viewer: Admin, engineer: Member) -> Html {
  is_admin = engineer.role >= access.admin_role
  status = if is_admin { "Admin" } else if engineer.invited { "Invited" } else { "Joined" }
  button: Html = if engineer.id == viewer.id { "" } else { remove_button(engineer.id, is_admin) }
  """
    <tr>
      <td>{engineer.name}</td>
      <td>{status}</td>
      <td>{button}</td>
    </tr>
    """
}

fn remove_button(id: Str, is_admin: Bool) -> Html {
  confirmation: Html = if is_admin { layout.password_field() } else { "" }
  """
    <form method="post" action="/engineers/{id}/remove">{confirmation}<button>Remove</button></form>
    """
}

// A removal ends no key, since that would stop running services.
fn left_key_list(keys: db.Page<LeftKey>, is_first_page: Bool) -> Html {
  if keys.items.is_empty() {
    if is_first_page { return "<p>There are no keys from removed engineers.</p>" }
    return "<p>The list ends before this page. <a href='/engineers'>Go to its start.</a></p>"
  }

  """
    <p>These still work, and whoever issued them may have kept a copy. Replace and revoke each on its service's Keys page.</p>
    <table>
      <tr><th>Service</th><th>Label</th><th>Issued</th><th>Last used</th></tr>
      {keys.items.map(left_key_row)}
    </table>
    {layout.next_page_link(keys.next)}
    """
}

fn left_key_row(key: LeftKey) -> Html {
  """
    <tr>
      <td><a href="/services/{key.service_name}/keys">{key.service_name}</a></td>
      <td>{key.label}</td>
      <td>{layout.when(key.issued_at)}</td>
      <td>{layout.when_or_never(key.last_used_at)}</td>
    </tr>
    """
}

data Invitation is http.Form { name: Text, password: Password }

// The invitee's account outlasts the session that invites them, so this takes the admin's password.
fn invite(admin: Admin, request: Request, invitation: Invitation) -> Response {
  caller = http.caller_of_staff(admin)
  members.confirm_password(request, caller, invitation.password, access.accounts)
  turns.write(:account(admin.id), request, caller, tx => {
    add_invitee(admin, edit tx, invitation.name)
  }) catch e {
    if e.client_code() == "taken" { fail name_taken(invitation.name) }
    fail e
  }
}

fn name_taken(name: Str) -> error.Error {
  if members_sql.by_name(name)?.invited == true {
    return error.conflict("That name has already been invited. Remove that invitee first.")
  }

  error.conflict("An engineer already has that name.", code: "taken")
}

fn add_invitee(admin: Admin, edit tx: Tx, name: Str) -> Response {
  // `invite_by_hand` would end an earlier invitee's code. Adding the account first fails if anyone
  // has the name, even by an invitation that's being saved at the same time.
  _ = members.add_account(edit tx, name, members.no_password(), access.accounts)
  code = auth.new_token()
  invitee =
    password_reset.invite_by_hand(edit tx, name, code, members.as_staff(admin), access.accounts)

  layout.console_page(
    "Invitation for {invitee.name}",
    """
      <p>Give them this code to enter at <a href="/join">/join</a>. It works once, within a week, and won't be shown again.</p>
      <p><output id="code"></output></p>
      """,
  ).with_token("code", code)
}

data Confirmation is http.Form { password: Password }

// There's always an admin left, because the caller is one: they can't name themselves, and the
// library holds their account from the start of their write until it's saved. So two admins who
// remove each other deadlock, and the one whose transaction is then run again gets 401.
fn remove(admin: Admin, request: Request, id: Str, form: http.Later<Confirmation>) -> Response {
  // It only removes the engineer in the path, who isn't the caller.
  claim before members.remove_account(_, removed, _, _) { removed == id and removed != admin.id }

  // The password that lets an admin be removed is checked against the caller's own account.
  claim before members.allowed_by_app {
    last http.caller_of_staff<Text>(admin) returned own
      and members.confirm_password(_, own, _, _) returned _
  }

  if id == admin.id {
    fail error.new(403, "You can't remove yourself. Ask another admin.")
  }

  // `as_staff` doesn't cover an admin, so the password is the only way to remove one.
  caller = http.caller_of_staff(admin)
  permission = if members_sql.get(id) is some(leaver) and leaver.role >= access.admin_role {
    members.confirm_password(request, caller, form.read().password, access.accounts)
    members.allowed_by_app()
  } else {
    members.as_staff(admin)
  }

  turns.write(:ending(id), request, caller, tx => {
    members.remove_account(edit tx, id, permission, access.accounts)
    http.redirect("/engineers")
  })
}

fn show_join_form(_: Anyone) -> Response {
  layout.public_page(
    200,
    "Join",
    """
      <form method="post" action="/join">
        <label>Invitation code <input name="code" autocomplete="off" required></label>
        <label>Choose a password <input name="password" type="password" autocomplete="new-password" minlength="8" required></label>
        <button>Join</button>
      </form>
      """,
  )
}

data Joining is http.Form { code: Text, password: Password }

// The library limits guesses itself.
fn join(_: Anyone<NoLimit>, request: Request, joining: Joining) -> Response {
  password_reset.finish(request, joining.code.trim(), joining.password, access.accounts, (_, _) => {
    http.redirect("/sign-in")
  })
}
