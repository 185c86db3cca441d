// Puts a service back as it was just before its last entry, which was a mistaken reset.
import error
import markup
import server/account { Password }
import server/db { Tx }
import server/http { Request, Response }
import server/idempotency_sql
import server/members
import server/verbs { Verbs }
import ./access { Engineer, LiveKey, Service }
import ./arbiter { Fence }
import ./history

pub fn add_routes(edit router: http.Router<Text>) {
  router.with(members.slow, group => group.write("POST /services/:name/undo", submit_form))
}

pub fn button(edit tx: Tx, engineer: Engineer, service: Service, entry_number: Int) -> Html {
  to_lift = fenced_by(access.live_keys(edit tx, engineer, service), entry_number)
  confirmation: Html = if to_lift.is_empty() {
    ""
  } else {
    """
      <label>Your password, to lift {to_lift.size.with_noun("fence", "fences")} <input name="password" type="password" autocomplete="current-password" required></label>
      """
  }

  """
    <form method="post" action="/services/{service.name}/undo">
      <input type="hidden" name="entry" value="{entry_number}">
      {confirmation}
      <button>Undo</button>
    </form>
    """
}

// Returns the ids of the keys whose fences this entry made. The keys that it names won't do, since
// one may have had an earlier fence, or have had its fence lifted since.
fn fenced_by(keys: [LiveKey], entry_number: Int) -> List<Text> {
  keys.filter(live => live.fenced_by == entry_number).map(live => live.key.id)
}

// `entry` is the number of the entry whose button was pressed.
data UndoForm { entry: Int, password: Password? }
UndoForm is http.Form { null_is_none = false }

// Lifting a fence gives a key its access back, so an undo that lifts one takes the password, as the
// Keys page does.
fn submit_form(engineer: Engineer, request: Request, name: Str, form: UndoForm) -> Response {
  if form.password is some(password) {
    members.confirm_password(request, engineer, password, access.accounts)
  }

  idempotency_sql.write(request, engineer, tx => {
    undo_entry(engineer, edit tx, name, form.entry, may_lift: form.password is not none)
    http.redirect("/services/{name}")
  })
}

fn undo_entry(engineer: Engineer, edit tx: Tx, name: Str, entry_number: Int, may_lift: Bool) {
  engineer_name = access.name_of(edit tx, engineer)
  service = access.find_service(edit tx, engineer, name)
  history.lock(edit tx, engineer, service)
  newest = access.last_two_entries(edit tx, engineer, service)
  history.reset(edit tx, engineer, service, arbiter.undo_of(entry_number, newest, engineer_name))

  to_lift = fenced_by(access.live_keys(edit tx, engineer, service), entry_number)
  if to_lift.is_empty() { return }
  if not may_lift {
    fail error.new(400, "Undoing entry {entry_number} lifts a fence, so it takes your password.")
  }

  history.lift(edit tx, engineer, service, to_lift, Fence { entry_number })
}
