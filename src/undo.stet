// Puts a service back as it was just before its last entry, which was a mistaken reset.
import markup
import server/db { Tx }
import server/http { Response }
import server/verbs { Verbs }
import ./access { Engineer }
import ./arbiter
import ./history

pub fn add_routes(edit router: http.Router<Text>) {
  router.change("POST /services/:name/undo", submit_form)
}

pub fn button(service_name: Str, entry_number: Int) -> Html {
  """
    <form method="post" action="/services/{service_name}/undo">
      <input type="hidden" name="entry" value="{entry_number}">
      <button>Undo</button>
    </form>
    """
}

// `entry` is the number of the entry whose button was pressed.
data UndoForm is http.Form { entry: Int }

fn submit_form(engineer: Engineer, edit tx: Tx, name: Str, form: UndoForm) -> Response {
  engineer_name = access.name_of(edit tx, engineer)
  service = access.find_service(edit tx, engineer, name)
  history.lock(edit tx, engineer, service)
  newest = access.last_two_entries(edit tx, engineer, service)
  history.reset(edit tx, engineer, service, arbiter.undo_of(form.entry, newest, engineer_name))
  http.redirect("/services/{name}")
}
