// An engineer's own account: signing in and out, and changing their password.
import markup
import server/account { Password }
import server/http { Anyone, NoLimit, Request, Response }
import server/members
import server/members_sql
import server/rules
import server/verbs { Verbs }
import ./access { Engineer }
import ./layout
import ./turns

pub fn add_routes(edit router: http.Router<Text>) {
  router.read(
    "GET /sign-in",
    (_: Anyone) => layout.public_page(200, "Sign in", layout.sign_in_form),
  )
  router.read("GET /account", show_account)
  router.with(turns.may_wait, group => {
    group.write("POST /sign-out", sign_out)
    group.write("POST /account/sign-out-everywhere", sign_out_everywhere)
  })

  router.with(members.slow, group => {
    group.write("POST /sign-in", sign_in)
    group.write("POST /account/password", change_password)
  })
}

data Credentials is http.Form { name: Text, password: Password }

// The library limits guesses itself.
fn sign_in(_: Anyone<NoLimit>, request: Request, given: Credentials) -> Response {
  login = members.Login(given.name, given.password)
  members.log_in(request, login, access.accounts, (_, _) => http.redirect("/"))
}

fn sign_out(engineer: Engineer, request: Request) -> Response {
  turns.run(:ending(engineer.id), engineer, () => {
    members.log_out(request, engineer, access.accounts, http.redirect("/sign-in"))
  })
}

// A thief who has one of the sessions can use up the tries at the password, and so hold off a
// change of it. So this takes no password. It ends the caller's session too, or the thief could use
// it to keep the engineer out.
fn sign_out_everywhere(engineer: Engineer, request: Request) -> Response {
  turns.write(:ending(engineer.id), request, engineer, tx => {
    members.end_sessions(edit tx, engineer.id, members.as_self(), access.accounts)
    http.redirect("/sign-in")
  })
}

fn show_account(engineer: Engineer, request: Request) -> Response {
  sessions = members_sql.list_sessions(request, rules.caller(engineer), access.accounts)
  is_admin = engineer.role >= access.admin_role
  admin_link: Html = if is_admin { "<p><a href='/engineers'>Manage engineers</a></p>" } else { "" }
  layout.console_page(
    "Your account",
    """
      {admin_link}
      <h2>Where you're signed in</h2>
      <table>
        <tr><th>Device</th><th>Signed in</th><th>Last seen</th></tr>
        {sessions.map(session_row)}
      </table>
      <form method="post" action="/account/sign-out-everywhere"><button>Sign out everywhere</button></form>
      <h2>Change your password</h2>
      <p>This also ends your sessions on every other device.</p>
      <form method="post" action="/account/password">
        {layout.password_field("Current password", name: "old_password")}
        <label>New password <input name="password" type="password" autocomplete="new-password" minlength="8" required></label>
        <button>Change it</button>
      </form>
      """,
  )
}

fn session_row(session: members.SessionInfo) -> Html {
  device = if session.device.is_empty() { "Unknown device" } else { session.device }
  """
    <tr>
      <td>{device}{if session.is_current { " (this one)" } else { "" }}</td>
      <td>{layout.when(session.started_at)}</td>
      <td>{layout.when(session.last_used_at)}</td>
    </tr>
    """
}

data PasswordChange is http.Form { old_password: Password, password: Password }

// All of the engineer's sessions end, and this device gets a new one. So a stolen copy of its own
// cookie stops working too.
fn change_password(engineer: Engineer, request: Request, change: PasswordChange) -> Response {
  // A thief's guesses queue here too, so this isn't with the sign-outs.
  turns.run(:account(engineer.id), engineer, () => {
    members.new_password(
      request,
      engineer,
      change.old_password,
      change.password,
      access.accounts,
      (_, _) => {
        layout.console_page(
          "Password changed",
          "<p>Your sessions on every other device have ended.</p>",
        )
      },
    )
  })
}
