// Who is calling, and which rows they may reach. A statement takes each table from one of these
// functions.
import sql { Row }
import server/auth
import server/http
import server/members
import server/members_sql
import server/tables

// ## Callers

pub const accounts = members_sql.Accounts {
  options: members.Options { token_transport: :cookie, lifetime: 168h, idle_timeout: 12h },
}

// Someone who is signed in to the console.
pub type Engineer = http.SignedIn<Text>

pub fn sign_in(request: http.SignInRequest) -> auth.SignIn<Text> {
  members_sql.identify_caller(request, accounts)
}

// ## Tables

pub data Service is Row { id: Int, name: Text }

Service is tables.Shared {
  name = "service"
  fixed = ["name"]
}

pub fn services(_: Engineer) -> sql.Rows<Service> { Service.rows().read_only() }
