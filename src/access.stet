// Who is calling, and which rows they may reach. A statement takes each table from one of these
// functions.
import error
import sql { Row }
import server/api_keys_sql
import server/auth
import server/db { Tx }
import server/http
import server/members
import server/members_sql
import server/row
import server/tables
import ./arbiter { EntrySummary, Key }

part access_keys

// ## Callers

pub const accounts = members_sql.Accounts {
  options: members.Options {
    token_transport: :cookie,
    lifetime: 168h,
    idle_timeout: 12h,
    record_devices: true,
  },
}

// Someone who is signed in to the console.
pub type Engineer = http.SignedIn<Text>

// An engineer who may also invite and remove others. The settings name the first one.
pub type Admin = http.Staff<Text>
pub const admin_role = 1

// Any service, signed in by one of its keys. The library only lets a key into the routes that list
// its kind, which api.stet's do, and doesn't let a session into those.
pub type KeyHolder = http.SignedIn<Text>

pub fn sign_in(request: http.SignInRequest) -> auth.SignIn<Text> {
  if request.bearer() is not none {
    return api_keys_sql.by_api_key(request.bearer(), members_sql.account_of)
  }

  members_sql.identify_caller(request, accounts)
}

pub fn name_of(edit tx: Tx, engineer: Engineer) -> Text {
  tx.one<Text>("select name from {members_sql.member_names()} member where id = {engineer.id}")
    else fail error.new(401, "Your account has been removed.")
}

// A service that has signed in by one of its own keys.
pub type Announcer { pub readonly service: Service, pub readonly key: Key }

// This holds the key until the transaction ends, so nothing is saved by a key that's been revoked.
pub fn admit_announcer(edit tx: Tx, caller: KeyHolder, name: Str) -> Announcer {
  // The key is the named service's own.
  claim if succeeds {
    (last find_service(_, _, name) returned named and result.service == named)
      and (last api_keys_sql.lock_device(_, caller) returned owner_id
        and owner_id == "{result.service.id}")
  }

  device_id = api_keys_sql.lock_device(edit tx, caller)
  service = find_service(edit tx, caller, name)
  if service.device_id() != device_id {
    fail error.new(403, "That key belongs to another service.", code: "wrong_service")
  }

  key_id = api_keys_sql.caller_key_id(caller) else panic("a device signs in with a key")
  key = row.required(
    tx.one<Key>("select id, name as label from {stored_keys()} where id = {key_id}")
  )
  Announcer { service, key }
}

// ## Tables

pub data Service is Row { id: Int, name: Text }

Service is tables.Shared {
  name = "service"
  fixed = ["name"]
}

// To api_keys_sql, each service is a device.
pub fn Service.device_id(self) -> Text { "{@id}" }

pub fn services(_: Engineer) -> sql.Writable<Service, sql.Everyone> { Service.rows() }

// Engineers and services alike may know of every service.
pub fn find_service(edit tx: Tx, _: http.SignedIn<Text>, name: Str) -> Service {
  tx.one<Service>("select * from {Service.rows()} where name = {name}")
    else fail error.new(404, "No service has that name.", code: "no_such_service")
}

// Only history.stet writes to these three, through `history_to_update`.
pub type History {}
History is tables.Shared { name = "history" }

pub type CurrentVersions {}
CurrentVersions is tables.Shared { name = "current_version" }

pub type Fences {}
Fences is tables.Shared { name = "fence" }

// One service's rows of those tables, and its own row, which is their lock.
pub type HistoryRows {
  pub readonly service_id: Int,
  pub readonly service: sql.Writable<Service, sql.Everyone>,
  pub readonly entries: sql.Writable<History, sql.Everyone>,
  pub readonly current: sql.Writable<CurrentVersions, sql.Everyone>,
  pub readonly fences: sql.Writable<Fences, sql.Everyone>,
}

// Only `history.lock_history` may call this, so nothing gets these rows without their lock.
pub fn history_to_update(service: Service) -> HistoryRows {
  HistoryRows {
    service_id: service.id,
    service: Service.rows().where("id = {service.id}"),
    entries: History.rows().where("service_id = {service.id}"),
    current: CurrentVersions.rows().where("service_id = {service.id}"),
    fences: Fences.rows().where("service_id = {service.id}"),
  }
}

pub const summary_columns: Sql =
  "number, version, endpoints, key_id, reset_by is not null as is_reset"

// This is all of a history that a service may read.
pub fn latest_entry(edit tx: Tx, service: Service) -> EntrySummary? {
  tx.one<EntrySummary>("""
    select {summary_columns} from {History.rows()}
    where service_id = {service.id} order by number desc limit 1
    """)
}

pub fn history_of(_: Engineer, service: Service) -> sql.Rows<History> {
  History.rows().where("service_id = {service.id}").read_only()
}

pub fn current_versions(_: Engineer) -> sql.Rows<CurrentVersions> {
  CurrentVersions.rows().read_only()
}

pub type Refusals {}
Refusals is tables.Shared { name = "refusal" }

pub fn refusals_of(_: Engineer, service: Service) -> sql.Rows<Refusals> {
  Refusals.rows().where("service_id = {service.id}").read_only()
}

pub fn own_refusals(announcer: Announcer) -> sql.Writable<Refusals, sql.Everyone> {
  Refusals.rows().restrict_to("service_id = {announcer.service.id}")
}
