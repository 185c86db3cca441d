// The console's list of services, where engineers register new ones.
import error
import markup
import sql
import server/db { Tx }
import server/http { Request, Response }
import server/verbs { Verbs }
import ./access { Engineer, Service }
import ./layout { Paging }
import ./serial { Version }
import ./turns

pub fn add_routes(edit router: http.Router<Text>) {
  router.query("GET /", list_services)
  router.with(turns.may_wait, group => group.write("POST /services", submit_form))
}

data Summary is sql.Row { name: Text, version: Version? }

fn list_services(engineer: Engineer, edit tx: Tx, paging: Paging) -> Response {
  summaries: sql.Rows<Summary> = """
    select service.name, current_version.version from {access.services(engineer)}
    left join {access.current_versions(engineer)} on current_version.service_id = service.id
    """
  services = tx.page<Summary>(summaries, "name", paging.page())
  layout.console_page(
    "Services",
    """
      <table>
        <tr><th>Name</th><th>Version</th></tr>
        {services.items.map(service_row)}
      </table>
      {layout.next_page_link(services.next)}
      <h2>Register a service</h2>
      <form method="post" action="/services">
        <label>Name <input name="name" required></label>
        <button>Register</button>
      </form>
      """,
  )
}

fn service_row(service: Summary) -> Html {
  version: Html = if service.version is some(current) {
    "<code>{current}</code>"
  } else {
    "None yet"
  }

  """
    <tr><td><a href="/services/{service.name}">{service.name}</a></td><td>{version}</td></tr>
    """
}

// A name goes in a path as it is, and has only one spelling.
fn is_service_name(name: Str) -> Bool {
  1 <= name.size <= 253
    and name[0] is 'a'..='z' | '0'..='9'
    and name.bytes.all(byte => byte is 'a'..='z' | '0'..='9' | '-' | '_' | '.')
}

type ServiceName = Text
  where is_service_name(it),
    "must be up to 253 lower-case letters, digits, '-', '_' or '.', and begin with a letter or a digit"

data NewService is http.Form { name: ServiceName }

fn submit_form(engineer: Engineer, request: Request, new: NewService) -> Response {
  turns.write(:account(engineer.id), request, engineer, tx => {
    service = add_service(engineer, edit tx, new.name)
    http.redirect("/services/{service.name}/keys")
  })
}

fn add_service(engineer: Engineer, edit tx: Tx, name: ServiceName) -> Service {
  tx.execute_one<Service>("""
    insert into {access.services(engineer)} (name) values ({name})
    on conflict (name) do nothing returning *
    """)
    else fail error.conflict("A service already has that name.", code: "name_taken")
}
