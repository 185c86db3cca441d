// An engineer's own account: signing in and out.
import server/account { Password }
import server/http { Anyone, NoLimit, Request, Response }
import server/members
import server/verbs { Verbs }
import ./access { Engineer }
import ./layout

pub fn add_routes(edit router: http.Router<Text>) {
  router.read(
    "GET /sign-in",
    (_: Anyone) => layout.public_page(200, "Sign in", layout.sign_in_form),
  )
  router.with(members.slow, group => group.write("POST /sign-in", sign_in))
  router.write("POST /sign-out", sign_out)
}

data Credentials is http.Form { name: Text, password: Password }

// The library limits guesses itself.
fn sign_in(_: Anyone<NoLimit>, request: Request, given: Credentials) -> Response {
  login = members.Login(given.name, given.password)
  members.log_in(request, login, access.accounts, (_, _) => http.redirect("/"))
}

fn sign_out(engineer: Engineer, request: Request) -> Response {
  members.log_out(request, engineer, access.accounts, http.redirect("/sign-in"))
}
