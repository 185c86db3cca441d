// The console's list of services.
import markup
import server/db { Tx }
import server/http { Response }
import server/verbs { Verbs }
import ./access { Engineer, Service }
import ./layout { Paging }

pub fn add_routes(edit router: http.Router<Text>) { router.query("GET /", list_services) }

fn list_services(engineer: Engineer, edit tx: Tx, paging: Paging) -> Response {
  services = tx.page<Service>(access.services(engineer), "name", paging.page())
  layout.console_page(
    "Services",
    """
      <table>
        <tr><th>Name</th></tr>
        {services.items.map(service_row)}
      </table>
      {layout.next_page_link(services.next)}
      """,
  )
}

fn service_row(service: Service) -> Html { "<tr><td>{service.name}</td></tr>" }
