// Puts a service back as it was just before its last entry, which was a mistaken reset.
import error
import json
import markup
import server/account { Password }
import server/db { Tx }
import server/http { Request, Response }
import server/members
import server/row
import server/verbs { Verbs }
import ./access { Engineer, LiveKey, Service }
import ./arbiter { Entry, EntrySummary, Fence, Key }
import ./history
import ./layout
import ./turns

pub fn add_routes(edit router: http.Router<Text>) {
  router.with(members.slow, group => group.write("POST /services/:name/undo", submit_form))
}

// Returns nothing if the entry can't be undone.
pub fn button(
  edit tx: Tx,
  engineer: Engineer,
  service: Service,
  entry: Entry,
  is_last: Bool,
) -> Html {
  entry_number = entry.number
  is_reset = entry.reset_by is not none
  if arbiter.reason_not_to_undo(entry_number, is_last, is_reset) is not none { return "" }

  keys = access.live_keys(edit tx, engineer, service)
  once_fenced = keys_named_by(edit tx, engineer, service, entry_number - 1)
  to_lift = fenced_by(keys, entry_number)
  confirmation: Html = if to_lift.is_empty() {
    ""
  } else {
    layout.password_field("Your password, to lift {to_lift.size.with_noun("fence", "fences")}")
  }

  """
    <form method="post" action="/services/{service.name}/undo">
      <input type="hidden" name="entry" value="{entry_number}">
      {warning(service, entry_number - 1, unfenced_among(once_fenced, keys))}
      {confirmation}
      <button>Undo</button>
    </form>
    """
}

// Returns the keys that an entry names as fenced, whatever has become of them since.
fn keys_named_by(edit tx: Tx, engineer: Engineer, service: Service, number: Int) -> List<Key> {
  row.required(tx.one<json.AsText<List<Key>>>("""
    select fenced_keys from {access.history_of(engineer, service)} where number = {number}
    """)).value
}

// An undo brings back an entry's version without its fences, so a leftover could take over again.
fn warning(service: Service, restored_entry: Int, unfenced: [Key]) -> Html {
  if unfenced.is_empty() { return "" }
  """
    <p>The undo brings back entry {restored_entry}'s version, but won't fence the keys that it fenced.
    The <a href="/services/{service.name}/reset">Reset page</a> can. These are now unfenced:</p>
    <ul>{unfenced.map(key_item)}</ul>
    """
}

fn key_item(key: Key) -> Html { "<li>{layout.key_name(key.label, key.id)}</li>" }

// Returns those of the named keys that are live, and have no fence.
fn unfenced_among(named: [Key], keys: [LiveKey]) -> List<Key> {
  claim every key: Key {
    result.has(key)
      == (named.has(key) and any live in keys { live.key.id == key.id and live.fenced_by is none })
  }

  unfenced = Set.of(keys.filter(live => live.fenced_by is none).map(live => live.key.id))
  named.filter(key => unfenced.has(key.id))
}

// Returns the ids of the keys whose fences this entry made. The keys that it names won't do, since
// one may have had an earlier fence, or have had its fence lifted since.
fn fenced_by(keys: [LiveKey], entry_number: Int) -> List<Text> {
  claim every id: Text {
    result.has(id)
      == any live in keys { live.key.id == id and live.fenced_by == some(entry_number) }
  }

  keys.filter(live => live.fenced_by == entry_number).map(live => live.key.id)
}

// `entry` is the number of the entry whose button was pressed.
data UndoForm { entry: Int, password: Password? }
UndoForm is http.Form { null_is_none = false }

// Lifting a fence gives a key its access back, so an undo that lifts one takes the password, as the
// Keys page does.
fn submit_form(engineer: Engineer, request: Request, name: Str, form: UndoForm) -> Response {
  // The undo is the one on the form, and only the caller's own password lets it lift a fence.
  claim before undo_entry(by, _, named, number, may_lift) {
    by.id == engineer.id
      and named == name
      and number == form.entry
      and (not may_lift or members.confirm_password(_, engineer, _, _) returned _)
  }

  if form.password is some(password) {
    members.confirm_password(request, engineer, password, access.accounts)
  }

  turns.write(:service(name), request, engineer, tx => {
    undo_entry(engineer, edit tx, name, form.entry, may_lift: form.password is not none)
    http.redirect("/services/{name}")
  })
}

fn undo_entry(engineer: Engineer, edit tx: Tx, name: Str, entry_number: Int, may_lift: Bool) {
  // The reset is the undo of that entry, for the service in the path, under the caller's own name.
  claim before history.reset(_, _, service, wanted) {
    (last access.find_service(_, _, name) returned named and service == named)
      and last access.name_of(_, engineer) returned own_name
      and last last_two_entries(_, _, service) returned newest
      and last arbiter.undo_of(entry_number, newest, own_name) returned undoing
      and wanted == undoing
  }

  // Only an undo that's been accepted lifts a fence, and only one that the undone entry made.
  claim before history.lift(_, _, service, _, seen) {
    may_lift and seen.entry_number == entry_number and history.reset(_, _, service, _) returned _
  }

  // It only succeeds whole, with its entry added and all of those fences lifted.
  claim if succeeds {
    last access.find_service(_, _, name) returned service
      and history.reset(_, _, service, _) returned _
      and last access.live_keys(_, _, service) returned keys
      and last fenced_by(keys, entry_number) returned key_ids
      and (key_ids.is_empty() or history.lift(_, _, service, key_ids, _) returned _)
  }

  engineer_name = access.name_of(edit tx, engineer)
  service = access.find_service(edit tx, engineer, name)
  _ = history.lock(edit tx, engineer, service)
  newest = last_two_entries(edit tx, engineer, service)
  history.reset(edit tx, engineer, service, arbiter.undo_of(entry_number, newest, engineer_name))

  to_lift = fenced_by(access.live_keys(edit tx, engineer, service), entry_number)
  if to_lift.is_empty() { return }
  if not may_lift {
    fail error.new(400, "Undoing entry {entry_number} lifts a fence, so it takes your password.")
  }

  history.lift(edit tx, engineer, service, to_lift, Fence { entry_number })
}

// Returns them newest first, or fewer if the history is shorter.
fn last_two_entries(edit tx: Tx, engineer: Engineer, service: Service) -> List<EntrySummary> {
  tx.all<EntrySummary>("""
    select {access.summary_columns} from {access.history_of(engineer, service)}
    order by number desc limit 2
    """)
}
