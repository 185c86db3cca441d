// The console's pages that show a service's history, and why its updates were refusal.
import json
import markup
import sql { Row }
import server/db { Tx }
import server/http { Response }
import server/verbs { Verbs }
import ./access { Engineer }
import ./arbiter { Entry, Key, Reason }
import ./history
import ./layout { Paging }
import ./serial { Version }
import ./undo

pub fn add_routes(edit router: http.Router<Text>) {
  // A page whose rows all have the most endpoints takes longer than the usual limit to write.
  router.with(http.Options { cpu: 5s }, group => {
    group.read_with_access("GET /services/:name", show_history)
    group.query("GET /services/:name/refusals", show_refusals)
  })
}

data DatedEntry is Row { entry: Entry, added_at: Moment }

fn show_history(engineer: Engineer, name: Str, paging: Paging) -> Response {
  db.snapshot(tx => history_page(edit tx, engineer, name, paging))
}

fn history_page(edit tx: Tx, engineer: Engineer, name: Str, paging: Paging) -> Response {
  service = access.find_service(edit tx, engineer, name)
  entries = tx.page<DatedEntry>(access.history_of(engineer, service), "number desc", paging.page())
  var rows = List<Html>()
  for i, dated in entries.items {
    is_last = i == 0 and paging.page().after is none
    rows.push(entry_row(dated, undo.button(edit tx, engineer, service, dated.entry, is_last)))
  }

  layout.service_page(
    name,
    "History",
    """
      <table>
        <tr><th>Entry</th><th>Version</th><th>Endpoints</th><th>How</th><th>Added</th><th></th></tr>
        {rows}
      </table>
      {layout.next_page_link(entries.next)}
      """,
  )
}

fn entry_row(dated: DatedEntry, button: Html) -> Html {
  entry = dated.entry
  how: Html = match (entry.reset_by, entry.reset_reason) {
    (some(engineer), some(reason)) =>
      "Reset by {engineer}: {reason}{fenced_list(entry.fenced_keys.value)}"
    else => "Announced by {recorded_key(entry.key_label, entry.key_id)}"
  }

  """
    <tr>
      <td>{entry.number}</td>
      <td><code>{entry.version}</code></td>
      <td>{layout.endpoint_list(entry.endpoints.value)}</td>
      <td>{how}</td>
      <td>{layout.when(dated.added_at)}</td>
      <td>{button}</td>
    </tr>
    """
}

fn fenced_list(keys: [Key]) -> Html {
  if keys.is_empty() { return "" }
  var items = List<Html>()
  for key in keys {
    items.push("<li>Fenced {layout.key_name(key.label, key.id)}</li>")
  }

  "<ul>{items}</ul>"
}

data ListedRefusal is Row {
  id: Int,
  version: Version,
  endpoints: json.AsText<List<Text>>,
  reason: Reason,
  entry_number: Int,
  version_on_record: Version,
  tries: Int,
  last_tried_at: Moment,
  key_id: Text?,
  key_label: Text?,
}

fn show_refusals(engineer: Engineer, edit tx: Tx, name: Str, paging: Paging) -> Response {
  service = access.find_service(edit tx, engineer, name)
  refusals = tx.page<ListedRefusal>(access.refusals_of(engineer, service), "id desc", paging.page())
  layout.service_page(
    name,
    "Refusals",
    """
      <p>A service keeps at most {history.max_refusals.with_commas()} refusals. A new one then drops the one whose last try is oldest.</p>
      <table>
        <tr><th>Version</th><th>On record</th><th>Why</th><th>Endpoints</th><th>Tries</th><th>Last try</th><th>Sent by</th></tr>
        {refusals.items.map(refusal_row)}
      </table>
      {layout.next_page_link(refusals.next)}
      """,
  )
}

fn refusal_row(refusal: ListedRefusal) -> Html {
  distance = serial.distance(refusal.version_on_record, refusal.version)
  comparison = if refusal.reason is :fenced { "" } else { ", at distance {distance}" }
  """
    <tr>
      <td><code>{refusal.version}</code></td>
      <td><code>{refusal.version_on_record}</code> (entry {refusal.entry_number})</td>
      <td><b>{refusal.reason.name}</b>{comparison}. {refusal.reason.explanation}</td>
      <td>{layout.endpoint_list(refusal.endpoints.value)}</td>
      <td>{refusal.tries}</td>
      <td>{layout.when(refusal.last_tried_at)}</td>
      <td>{recorded_key(refusal.key_label, refusal.key_id)}</td>
    </tr>
    """
}

fn recorded_key(key_label: Str?, key_id: Str?) -> Html {
  match (key_label, key_id) {
    (some(label), some(id)) => layout.key_name(label, id)
    else => "a key that wasn't recorded"
  }
}
