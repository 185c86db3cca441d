// Engineers issue and revoke the keys that services sign in with. A key belongs to its service, so
// it keeps working whatever happens to the engineer who issued it.
import markup
import server/account { Password }
import server/api_keys_sql { Key }
import server/auth
import server/db { Tx }
import server/http { Request, Response }
import server/idempotency_sql
import server/members
import server/members_sql
import server/verbs { Verbs }
import ./access { Engineer }
import ./layout

pub fn add_routes(edit router: http.Router<Text>) {
  router.read_with_access("GET /services/:name/keys", list_keys)
  router.with(members.slow, group => group.write("POST /services/:name/keys", add_key))
  router.write("POST /services/:name/keys/:id/revoke", revoke_key)
}

fn list_keys(engineer: Engineer, name: Str) -> Response {
  service = db.snapshot(tx => access.find_service(edit tx, engineer, name))
  rows = api_keys_sql.list_device_keys(service.device_id()).map(key => key_row(name, key))
  layout.service_page(
    name,
    "Keys",
    """
      <table>
        <tr><th>Label</th><th>Issued</th><th>Last used</th><th>Identifier</th><th></th></tr>
        {rows}
      </table>
      <h2>Issue a key</h2>
      <form method="post" action="/services/{name}/keys">
        <label>Label <input name="label" maxlength="200" required></label>
        <label>Your password <input name="password" type="password" autocomplete="current-password" required></label>
        <button>Issue</button>
      </form>
      """,
  )
}

fn key_row(service_name: Str, key: Key) -> Html {
  issuer = members_sql.get(key.creator)?.name else "a former engineer"
  """
    <tr>
      <td>{key.label}</td>
      <td>{layout.when(key.created_at)} by {issuer}</td>
      <td>{layout.when_or_never(key.last_used_at)}</td>
      <td><code>{key.id}</code></td>
      <td><form method="post" action="/services/{service_name}/keys/{key.id}/revoke"><button>Revoke</button></form></td>
    </tr>
    """
}

data NewKey is http.Form { label: Text, password: Password }

// A key outlasts the session that issues it, so a stolen session mustn't be enough to get one.
fn add_key(engineer: Engineer, request: Request, name: Str, new: NewKey) -> Response {
  members.confirm_password(request, engineer, new.password, access.accounts)
  idempotency_sql.write(request, engineer, tx => {
    service = access.find_service(edit tx, engineer, name)
    token = auth.new_prefixed_token("svc_")
    options = api_keys_sql.Options { sessions: access.accounts.sessions() }
    rights = api_keys_sql.device_key_rights(service.device_id())
    _ = api_keys_sql.add(edit tx, engineer, new.label, token, options, rights)

    layout.service_page(
      name,
      "New key",
      """
        <p>Copy it now. It won't be shown again.</p>
        <p><output id="key"></output></p>
        """,
    ).with_token("key", token)
  })
}

fn revoke_key(engineer: Engineer, request: Request, name: Str, id: Str) -> Response {
  idempotency_sql.write(request, engineer, tx => {
    service = access.find_service(edit tx, engineer, name)
    api_keys_sql.revoke_device_keys(edit tx, service.device_id(), id)
    http.redirect("/services/{name}/keys")
  })
}
