// The console's form for forcing a service to a version, as after a rebuild has lost its counter.
import error
import markup
import server/db { Tx }
import server/http { Request, Response }
import server/verbs { Verbs }
import ./access { Engineer, LiveKey, Service }
import ./arbiter {
  Announcement, Endpoint, Endpoints, EntrySummary, Justification, Key, Reset, Unseen,
}
import ./history
import ./layout
import ./serial { Version }
import ./turns

pub fn add_routes(edit router: http.Router<Text>) {
  router.read_with_access("GET /services/:name/reset", show_form)
  router.with(turns.may_wait, group => group.write("POST /services/:name/reset", submit_form))
}

// The fields are as they were typed, so that a refused form can be shown again. Each is none only
// if it was left out. `fence` has the ids of the ticked keys.
data ResetForm {
  last_entry: Int,
  version: Text?,
  endpoints: Text?,
  reason: Text?,
  fence: List<Text> = [],
}

ResetForm is http.Form { null_is_none = false }

// ## Showing the form

// What the form shows of its service.
data OnRecord { latest: EntrySummary?, keys: List<LiveKey> }

fn OnRecord.last_entry(self) -> Int { @latest?.number else 0 }

fn load_record(edit tx: Tx, engineer: Engineer, service: Service) -> OnRecord {
  OnRecord {
    latest: access.latest_entry(edit tx, service),
    keys: access.live_keys(edit tx, engineer, service),
  }
}

fn show_form(engineer: Engineer, name: Str) -> Response {
  db.snapshot(tx => {
    record = load_record(edit tx, engineer, access.find_service(edit tx, engineer, name))
    form_page(name, record, typed: none, problems: [], status: 200)
  })
}

// A refused form has what was typed, but is otherwise as if it had just been opened.
fn show_refused_form(
  edit tx: Tx,
  engineer: Engineer,
  name: Str,
  form: ResetForm,
  problem: error.Error,
) -> Response {
  service = access.find_service(edit tx, engineer, name)
  record = load_record(edit tx, engineer, service)
  excused = ticked_among(record.keys, form.fence)
  unseen = find_unseen(edit tx, engineer, service, excused, form.last_entry, record.last_entry())
  form_page(name, record, form, problems_to_show(problem, unseen), problem.status)
}

// Sending the form again will override the unseen entries, so it warns of them whatever it was
// refused for.
fn problems_to_show(problem: error.Error, unseen: Unseen) -> List<Text> {
  warning = arbiter.history_changed()
  if unseen.are_all_excused or problem.client_code() == warning.client_code() {
    return [problem.public_message()]
  }

  [problem.public_message(), warning.public_message()]
}

fn form_page(
  name: Str,
  record: OnRecord,
  typed: ResetForm?,
  problems: [Text],
  status: u16,
) -> Response {
  OnRecord { latest, keys } = record
  on_record = latest?.endpoints.value else []
  endpoints = typed?.endpoints else on_record.join("\n")
  ticked = Set.of(typed?.fence else [])
  layout.service_page(
    name,
    "Force a reset",
    """
      {problems.map(layout.alert)}
      {describe_record(latest)}
      <p>A reset replaces it even with a version that isn't newer.
      The service's next announcement has to be newer than the version that you give here.</p>
      <form method="post" action="/services/{name}/reset">
        <input type="hidden" name="last_entry" value="{record.last_entry()}">
        <label>Version <input name="version" value="{typed?.version else ""}" type="number" min="0" max="4294967295" required></label>
        <label>Endpoints, one on each line <textarea name="endpoints" rows="4">{endpoints}</textarea></label>
        <label>Reason <input name="reason" value="{typed?.reason else ""}" maxlength="1000" required></label>
        <fieldset>
          <legend>Keys to fence</legend>
          <p>A fenced key can't announce until its fence is lifted, on the Keys page.</p>
          {keys.map(live => key_choice(live, latest, is_ticked: ticked.has(live.key.id)))}
        </fieldset>
        <button>Reset</button>
      </form>
      """,
    status,
  )
}

fn describe_record(latest: EntrySummary?) -> Html {
  entry = latest else return "<p>No version is on record.</p>"
  """
    <p>Version {entry.version} is on record, as entry {entry.number}. Its endpoints are:</p>
    <p>{layout.endpoint_list(entry.endpoints.value)}</p>
    """
}

fn key_choice(live: LiveKey, latest: EntrySummary?, is_ticked: Bool) -> Html {
  name = layout.key_name(live.key.label, live.key.id)
  is_latest = latest?.key_id == live.key.id
  mark: Html = if is_latest { " <b>announced the current entry</b>" } else { "" }
  if live.fenced_by is some(number) {
    return "<p class='key'>{name}{mark} is already fenced, by entry {number}</p>"
  }

  """
    <label class='key'><input type="checkbox" name="fence" value="{live.key.id}" checked={is_ticked}> {name}{mark}</label>
    """
}

// ## Carrying it out

fn submit_form(engineer: Engineer, request: Request, name: Str, form: ResetForm) -> Response {
  claim before force_reset(by, _, named, passed_on) {
    by.id == engineer.id and named == name and passed_on == form
  }

  turns.write(:service(name), request, engineer, tx => {
    // Anything but a reset that was accepted gets an error's status, so the library rolls it back.
    claim if succeeds and result.status < 400 { force_reset returned _ }

    force_reset(engineer, edit tx, name, form) catch problem {
      if problem.status is not 400 | 409 { fail problem }
      return show_refused_form(edit tx, engineer, name, form, problem)
    }

    http.redirect("/services/{name}")
  })
}

fn force_reset(engineer: Engineer, edit tx: Tx, name: Str, form: ResetForm) {
  // The reset is the one on the form, for the service in the path, under the caller's own name.
  claim before history.reset(_, _, service, wanted) {
    wanted.unseen.after == form.last_entry
      and (last parse_version(form.version) returned version and wanted.content.version == version)
      and form.reason == some(wanted.reason)
      and (last parse_endpoints(form.endpoints) returned listed
        and wanted.content.endpoints == listed)
      and (last access.name_of(_, engineer) returned own_name and wanted.engineer_name == own_name)
      and (last access.find_service(_, _, name) returned named and service == named)
  }

  // It fences the ticked keys, and only their entries since the form's last one are excused.
  claim before history.reset(_, _, service, wanted) {
    (last access.live_keys(_, _, service) returned keys
        and last pick_keys(keys, form.fence) returned ticked
        and wanted.keys_to_fence == ticked)
      and (last find_unseen(_, _, service, wanted.keys_to_fence, form.last_entry, _) returned unseen
        and wanted.unseen == unseen)
  }

  claim before find_unseen(_, _, service, _, _, _) { history.lock(_, _, service) returned _ }

  claim if succeeds { history.reset returned _ }

  content = Announcement {
    version: parse_version(form.version),
    endpoints: parse_endpoints(form.endpoints),
  }

  reason = parse_reason(form.reason)
  engineer_name = access.name_of(edit tx, engineer)
  service = access.find_service(edit tx, engineer, name)

  // Without the lock, a leftover could add an entry after they've been looked through.
  last_entry = history.lock(edit tx, engineer, service)
  keys_to_fence = pick_keys(access.live_keys(edit tx, engineer, service), form.fence)
  unseen = find_unseen(edit tx, engineer, service, keys_to_fence, form.last_entry, last_entry)
  reset = Reset { unseen, content, engineer_name, reason, keys_to_fence }
  history.reset(edit tx, engineer, service, reset)
}

// This decides both whether a reset is refused because the history has changed, and whether a form
// that's refused for something else warns of that. They only differ if the form names a last entry
// that the history never had. `Tail.reset` refuses that too, but it's no new entry to warn of.
fn find_unseen(
  edit tx: Tx,
  engineer: Engineer,
  service: Service,
  excused: [Key],
  after: Int,
  up_to: Int,
) -> Unseen {
  claim if succeeds { result.after == after and result.up_to == up_to }

  first_by_others = tx.one<Int>("""
    select number from {access.history_of(engineer, service)}
    where number > {after} and number <= {up_to}
      and (key_id is null or key_id <> all({excused.map(key => key.id)}))
    order by number limit 1
    """)

  Unseen { after, up_to, are_all_excused: first_by_others is none }
}

fn pick_keys(keys: [LiveKey], ids: [Text]) -> List<Key> {
  claim succeeds == every id in ids {
    any live in keys { live.key.id == id }
  }

  claim if succeeds {
    (every id in ids { arbiter.names(result, id) }) and every key in result {
      ids.has(key.id) and any live in keys { live.key == key }
    }
  }

  live_ids = Set.of(keys.map(live => live.key.id))
  if not live_ids.has_all(Set.of(ids)) {
    fail error.conflict(
      "A key that you ticked isn't a live key of this service. Check the list, and try again."
    )
  }

  ticked_among(keys, ids)
}

fn ticked_among(keys: [LiveKey], ids: [Text]) -> List<Key> {
  ticked = Set.of(ids)
  keys.map(live => live.key).filter(key => ticked.has(key.id))
}

fn parse_version(typed: Text?) -> Version {
  number = error.check_field("version", typed?.trim().to_int(), "must be an integer")
  error.check_field("version", u32.of(number), "must be from 0 to 4294967295")
}

// The database would refuse a NUL too, but its transaction couldn't then read the form's page.
fn parse_reason(typed: Text?) -> Justification {
  text = error.check_field("reason", typed, "is needed")
  error.check(not text.has(0), "reason: can't have a NUL character")
  error.check_field("reason", Justification.of(text), "must have 1 to 1000 characters")
}

fn parse_endpoints(typed: Text?) -> Endpoints {
  text = error.check_field("endpoints", typed, "is needed")
  var endpoints = List<Endpoint>()
  for line in text.lines() {
    if line.is_blank() { continue }
    endpoint = Endpoint.of(line.trim())
    endpoints.push(
      error.check_field(
        "endpoints",
        endpoint,
        "must each be up to 1000 ASCII characters, with no spaces",
      )
    )
  }

  error.check_field("endpoints", Endpoints.of(endpoints), "can't be more than 250")
}
