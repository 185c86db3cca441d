// The console's form for forcing a service to a version, as after a rebuild has lost its counter.
import error
import server/db { Tx }
import server/http { Response }
import server/verbs { Verbs }
import ./access { Engineer }
import ./arbiter { Announcement, Endpoint, Endpoints, Justification, Reset }
import ./history
import ./layout
import ./serial { Version }

pub fn add_routes(edit router: http.Router<Text>) {
  router.query("GET /services/:name/reset", show_form)
  router.change("POST /services/:name/reset", force_reset)
}

fn show_form(engineer: Engineer, edit tx: Tx, name: Str) -> Response {
  latest = access.latest_entry(edit tx, access.find_service(edit tx, engineer, name))
  on_record = if latest is some(entry) { "Version {entry.version}" } else { "No version" }
  endpoints = latest?.endpoints.value else []
  layout.service_page(
    name,
    "Force a reset",
    """
      <p>{on_record} is on record. A reset replaces it even with one that isn't newer.
      The service's next announcement has to be newer than the version that you give here.</p>
      <form method="post" action="/services/{name}/reset">
        <input type="hidden" name="last_entry" value="{latest?.number else 0}">
        <label>Version <input name="version" type="number" min="0" max="4294967295" required></label>
        <label>Endpoints, one on each line <textarea name="endpoints" rows="4">{endpoints.join("\n")}</textarea></label>
        <label>Reason <input name="reason" maxlength="1000" required></label>
        <button>Reset</button>
      </form>
      """,
  )
}

data ResetForm is http.Form {
  last_entry: Int,
  version: Version,
  endpoints: Text,
  reason: Justification,
}

fn force_reset(engineer: Engineer, edit tx: Tx, name: Str, form: ResetForm) -> Response {
  // The reset is the one on the form, for the service in the path, under the caller's own name.
  claim before history.reset(_, _, service, wanted) {
    wanted.last_entry == form.last_entry
      and wanted.content.version == form.version
      and wanted.reason == form.reason
      and (last parse_endpoints(form.endpoints) returned listed
        and wanted.content.endpoints == listed)
      and (last access.name_of(_, engineer) returned own_name and wanted.engineer_name == own_name)
      and (last access.find_service(_, _, name) returned named and service == named)
  }

  claim if succeeds { history.reset returned _ }

  reset = Reset {
    last_entry: form.last_entry,
    content: Announcement { version: form.version, endpoints: parse_endpoints(form.endpoints) },
    engineer_name: access.name_of(edit tx, engineer),
    reason: form.reason,
  }

  history.reset(edit tx, engineer, access.find_service(edit tx, engineer, name), reset)
  http.redirect("/services/{name}")
}

fn parse_endpoints(text: Str) -> Endpoints {
  var endpoints = List<Endpoint>()
  for line in text.lines() {
    if line.is_blank() { continue }
    endpoint = Endpoint.of(line.trim())
    endpoints.push(
      error.check_field(
        "endpoints",
        endpoint,
        "must each be up to 1000 ASCII characters, with no spaces",
      )
    )
  }

  error.check_field("endpoints", Endpoints.of(endpoints), "can't be more than 250")
}
