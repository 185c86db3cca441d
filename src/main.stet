// A service registry that orders wrapping 32-bit versions by serial number arithmetic. Any number
// of copies can share the database. NOTES.md lists the rules that must always hold.
import cores
import error
import settings
import system
import server/account
import server/config
import server/db { Db }
import server/http
import server/kept_replies
import server/members
import server/password_reset
import server/session
import server/session_sql
import ./access
import ./accounts
import ./api
import ./arbiter
import ./database
import ./engineers
import ./history
import ./history_pages
import ./layout
import ./resets
import ./service_keys
import ./services
import ./turns
import ./undo

// ## Rules for every route, including any that's added later

// An announcement is saved in the same transaction that locked its service's key.
claim before history.announce(_, announcer, _) inside db.change {
  any access.admit_announcer(_, _, _) returned admitted { admitted.service == announcer.service }
}

// A reset is saved in the same transaction that found its engineer's account, and has their name.
// Engineer and KeyHolder are one type, but a key has no account.
claim before history.reset(_, engineer, _, wanted) inside db.change {
  any access.name_of(_, caller) returned name {
    caller.id == engineer.id and wanted.engineer_name == name
  }
}

// A key or an invitation outlasts the session that asks for it, so a stolen session mustn't be
// enough. A reply only hands one out if the password was confirmed in the same request.
claim before http.Response.with_token inside http.run_route { members.confirm_password returned _ }

// Nor is one enough to lift a fence.
claim before history.lift inside http.run_route { members.confirm_password returned _ }
claim never uses arbiter.Tail.lift except [history.lift]

// An admin can only be removed under this permission, so a session alone never removes one.
claim before members.allowed_by_app inside http.run_route { members.confirm_password returned _ }
claim never uses members.remove_account except [engineers.remove]

// An invitation is only for an account that was added with it, so it ends no earlier one's code.
claim before password_reset.invite_by_hand(_, invited, _, _, _, _) inside db.change {
  members.add_account(_, invited, _, _) returned _
}

// Every entry is added under the rules in history.stet.
claim before arbiter.Tail.append inside history.keep_rules { true }

// There's no other way to change a history.
claim never uses history.update_tail except [
  history.announce,
  history.lock,
  history.reset,
  history.lift,
]

claim never uses history.lock_history except [history.update_tail]
claim never uses access.history_to_update except [history.lock_history]
claim never uses arbiter.Tail.reset except [history.reset]
claim never uses Db.write except [history.update_tail, history.record_refusal, services.add_service]

// ## The server

fn add_routes(edit router: http.Router<Text>) {
  accounts.add_routes(edit router)
  engineers.add_routes(edit router)
  services.add_routes(edit router)
  service_keys.add_routes(edit router)
  history_pages.add_routes(edit router)
  resets.add_routes(edit router)
  undo.add_routes(edit router)
  api.add_routes(edit router)
  kept_replies.delete_when_expired(edit router)
  router.health("/healthz", () => true)
}

fn respond_to_error(request: http.Request, failure: error.Error) -> http.Response {
  if request.path.starts_with("/api/") { return http.json_errors(request, failure) }
  layout.error_page(failure)
}

// HOSTS lists the names that the server answers to, and DATABASE_URL names the database.
pub fn main() {
  system.private_file_modes()
  host = settings.host("HOST") else "127.0.0.1"
  port = settings.port("PORT") else 8080

  // The body's limit leaves room for the most endpoints, even with every character escaped.
  http_config = http.Config { max_body: 2_000_000, staff_role: access.admin_role }

  // Check the settings first, since a migration can't be undone.
  http_config.validate(host)

  // A service's updates take turns at its lock in history.stet, so they needn't be serializable.
  var opened = db.open_from_settings(db.all_read_committed())
  opened.set_max_connections(settings.int("SQL_POOL", 1) else turns.connections)
  opened.migrate<database.Migrations>()

  account.reserve_hash_memory()
  with Db = opened, session.Sessions = session_sql.in_db() {
    members.add_admin_from_env("ADMIN_NAME", "ADMIN_PASSWORD", access.accounts, access.admin_role)
    cores.each(config.core_count(port), _ => {
      http.serve(host, port, http_config, access.sign_in, respond_to_error, add_routes)
    })
  }
}
