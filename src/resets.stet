// The console's form for forcing a service to a version, as after a rebuild has lost its counter.
import error
import markup
import server/db { Tx }
import server/http { Response }
import server/verbs { Verbs }
import ./access { Engineer }
import ./arbiter { Announcement, Endpoint, Endpoints, Entry, Justification, Reset }
import ./history
import ./layout
import ./serial { Version }

pub fn add_routes(edit router: http.Router<Text>) {
  router.query("GET /services/:name/reset", show_form)
  router.change("POST /services/:name/reset", submit_form)
}

// The fields are as they were typed, so that a refused form can be shown again. Each is none only
// if it was left out.
data ResetForm { last_entry: Int, version: Text?, endpoints: Text?, reason: Text? }
ResetForm is http.Form { null_is_none = false }

data Refused { form: ResetForm, problem: error.Error }

fn show_form(engineer: Engineer, edit tx: Tx, name: Str) -> Response {
  form_page(edit tx, engineer, name, refused: none)
}

// A refused form has what was typed, but is otherwise as if it had just been opened.
fn form_page(edit tx: Tx, engineer: Engineer, name: Str, refused: Refused?) -> Response {
  latest = access.latest_entry(edit tx, access.find_service(edit tx, engineer, name))
  on_record = latest?.endpoints.value else []
  typed = refused?.form
  endpoints = typed?.endpoints else on_record.join("\n")
  alert: Html = if refused is some(last_try) {
    "<p role='alert'>{last_try.problem.public_message()}</p>"
  } else {
    ""
  }

  layout.service_page(
    name,
    "Force a reset",
    """
      {alert}
      {describe_record(latest)}
      <p>A reset replaces it even with a version that isn't newer.
      The service's next announcement has to be newer than the version that you give here.</p>
      <form method="post" action="/services/{name}/reset">
        <input type="hidden" name="last_entry" value="{latest?.number else 0}">
        <label>Version <input name="version" value="{typed?.version else ""}" type="number" min="0" max="4294967295" required></label>
        <label>Endpoints, one on each line <textarea name="endpoints" rows="4">{endpoints}</textarea></label>
        <label>Reason <input name="reason" value="{typed?.reason else ""}" maxlength="1000" required></label>
        <button>Reset</button>
      </form>
      """,
    status: refused?.problem.status else 200,
  )
}

fn describe_record(latest: Entry?) -> Html {
  entry = latest else return "<p>No version is on record.</p>"
  """
    <p>Version {entry.version} is on record, as entry {entry.number}. Its endpoints are:</p>
    <p>{layout.endpoint_list(entry.endpoints.value)}</p>
    """
}

// The library rolls back a change that returns a 4xx.
fn submit_form(engineer: Engineer, edit tx: Tx, name: Str, form: ResetForm) -> Response {
  claim before force_reset(by, _, named, passed_on) {
    by.id == engineer.id and named == name and passed_on == form
  }

  // Anything but a reset that was accepted gets an error's status.
  claim if succeeds and result.status < 400 { force_reset returned _ }

  force_reset(engineer, edit tx, name, form) catch problem {
    if problem.status is not 400 | 409 { fail problem }
    return form_page(edit tx, engineer, name, Refused { form, problem })
  }

  http.redirect("/services/{name}")
}

fn force_reset(engineer: Engineer, edit tx: Tx, name: Str, form: ResetForm) {
  // The reset is the one on the form, for the service in the path, under the caller's own name.
  claim before history.reset(_, _, service, wanted) {
    wanted.last_entry == form.last_entry
      and (last parse_version(form.version) returned version and wanted.content.version == version)
      and form.reason == some(wanted.reason)
      and (last parse_endpoints(form.endpoints) returned listed
        and wanted.content.endpoints == listed)
      and (last access.name_of(_, engineer) returned own_name and wanted.engineer_name == own_name)
      and (last access.find_service(_, _, name) returned named and service == named)
  }

  claim if succeeds { history.reset returned _ }

  reset = Reset {
    last_entry: form.last_entry,
    content: Announcement {
      version: parse_version(form.version),
      endpoints: parse_endpoints(form.endpoints),
    },
    engineer_name: access.name_of(edit tx, engineer),
    reason: parse_reason(form.reason),
  }

  history.reset(edit tx, engineer, access.find_service(edit tx, engineer, name), reset)
}

fn parse_version(typed: Text?) -> Version {
  number = error.check_field("version", typed?.trim().to_int(), "must be an integer")
  error.check_field("version", u32.of(number), "must be from 0 to 4294967295")
}

// The database would refuse a NUL too, but its transaction couldn't then read the form's page.
fn parse_reason(typed: Text?) -> Justification {
  text = error.check_field("reason", typed, "is needed")
  error.check(not text.has(0), "reason: can't have a NUL character")
  error.check_field("reason", Justification.of(text), "must have 1 to 1000 characters")
}

fn parse_endpoints(typed: Text?) -> Endpoints {
  text = error.check_field("endpoints", typed, "is needed")
  var endpoints = List<Endpoint>()
  for line in text.lines() {
    if line.is_blank() { continue }
    endpoint = Endpoint.of(line.trim())
    endpoints.push(
      error.check_field(
        "endpoints",
        endpoint,
        "must each be up to 1000 ASCII characters, with no spaces",
      )
    )
  }

  error.check_field("endpoints", Endpoints.of(endpoints), "can't be more than 250")
}
