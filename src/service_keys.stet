// Engineers issue and revoke the keys that services sign in with, and lift their fences. A key
// belongs to its service, so it keeps working whatever happens to the engineer who issued it.
import markup
import server/account { Password }
import server/api_keys_sql
import server/auth
import server/db { Tx }
import server/http { Request, Response }
import server/members
import server/members_sql
import server/verbs { Verbs }
import ./access { Engineer }
import ./arbiter { Fence }
import ./history
import ./layout
import ./turns

pub fn add_routes(edit router: http.Router<Text>) {
  router.read_with_access("GET /services/:name/keys", list_keys)
  router.with(members.slow, group => {
    group.write("POST /services/:name/keys", add_key)
    group.write("POST /services/:name/keys/:id/lift", lift_fence)
  })

  router.with(
    turns.may_wait,
    group => group.write("POST /services/:name/keys/:id/revoke", revoke_key),
  )
}

fn list_keys(engineer: Engineer, name: Str) -> Response {
  (device_id, fences) = db.snapshot(tx => {
    service = access.find_service(edit tx, engineer, name)
    keys = access.live_keys(edit tx, engineer, service)
    (service.device_id(), Map.of(keys, live => (live.key.id, live.fenced_by)))
  })

  rows = api_keys_sql.list_device_keys(device_id)
    .map(key => { key_row(name, key, fenced_by: fences.get(key.id) else none) })

  layout.service_page(
    name,
    "Keys",
    """
      <table>
        <tr><th>Label</th><th>Issued</th><th>Last used</th><th>Identifier</th><th>Fence</th><th></th></tr>
        {rows}
      </table>
      <h2>Issue a key</h2>
      <form method="post" action="/services/{name}/keys">
        <label>Label <input name="label" maxlength="200" required></label>
        {layout.password_field()}
        <button>Issue</button>
      </form>
      """,
  )
}

fn key_row(service_name: Str, key: api_keys_sql.Key, fenced_by: Int?) -> Html {
  issuer = members_sql.get(key.creator)?.name else "a former engineer"
  """
    <tr>
      <td>{key.label}</td>
      <td>{layout.when(key.created_at)} by {issuer}</td>
      <td>{layout.when_or_never(key.last_used_at)}</td>
      <td><code>{key.id}</code></td>
      <td>{fence_cell(service_name, key, fenced_by)}</td>
      <td><form method="post" action="/services/{service_name}/keys/{key.id}/revoke"><button>Revoke</button></form></td>
    </tr>
    """
}

fn fence_cell(service_name: Str, key: api_keys_sql.Key, fenced_by: Int?) -> Html {
  number = fenced_by else return "None"
  """
    <b>Fenced by entry {number}</b>
    <form method="post" action="/services/{service_name}/keys/{key.id}/lift">
      <input type="hidden" name="fenced_by" value="{number}">
      {layout.password_field()}
      <button>Lift the fence</button>
    </form>
    """
}

data NewKey is http.Form { label: Text, password: Password }

// A key outlasts the session that issues it, so a stolen session mustn't be enough to get one.
fn add_key(engineer: Engineer, request: Request, name: Str, new: NewKey) -> Response {
  members.confirm_password(request, engineer, new.password, access.accounts)
  turns.write(:account(engineer.id), request, engineer, tx => {
    service = access.find_service(edit tx, engineer, name)
    token = auth.new_prefixed_token("svc_")
    options = api_keys_sql.Options { sessions: access.accounts.sessions() }
    rights = api_keys_sql.device_key_rights(service.device_id())
    _ = api_keys_sql.add(edit tx, engineer, new.label, token, options, rights)

    layout.service_page(
      name,
      "New key",
      """
        <p>Copy it now. It won't be shown again.</p>
        <p><output id="key"></output></p>
        """,
    ).with_token("key", token)
  })
}

fn revoke_key(engineer: Engineer, request: Request, name: Str, id: Str) -> Response {
  turns.write(:service(name), request, engineer, tx => {
    service = access.find_service(edit tx, engineer, name)
    api_keys_sql.revoke_device_keys(edit tx, service.device_id(), id)
    http.redirect("/services/{name}/keys")
  })
}

data Lifting is http.Form { fenced_by: Int, password: Password }

// This gives a key its access back, so it takes the password as issuing one does.
fn lift_fence(engineer: Engineer, request: Request, name: Str, id: Str, form: Lifting) -> Response {
  // The key is the one in the path, and the fence is the one that the page showed.
  claim before history.lift(_, _, service, key_ids, seen) {
    key_ids == [id]
      and seen.entry_number == form.fenced_by
      and (last access.find_service(_, _, name) returned named and service == named)
      and members.confirm_password(_, engineer, _, _) returned _
  }

  members.confirm_password(request, engineer, form.password, access.accounts)
  turns.write(:service(name), request, engineer, tx => {
    service = access.find_service(edit tx, engineer, name)
    history.lift(edit tx, engineer, service, [id], Fence { entry_number: form.fenced_by })
    http.redirect("/services/{name}/keys")
  })
}
