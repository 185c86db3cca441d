// What the console's pages have in common.
import error
import markup
import time
import server/http { Response }
import server/owned
import server/page

const style: Html = embed "style.html"

// Reads a list's `after` and `limit` from the query string.
pub type Paging = owned.Wanted<25>

fn whole_page(status: u16, title: Str, links: Html, body: Html) -> Response {
  page.html(status, """
    <!doctype html>
    <html lang="en">
    <meta charset="utf-8">
    <meta name="viewport" content="width=device-width, initial-scale=1">
    <title>{title} · Registry</title>
    {style}
    <nav><a href="/">Services</a>{links}</nav>
    <main><h1>{title}</h1>{body}</main>
    </html>
    """)
}

pub fn public_page(status: u16, title: Str, body: Html) -> Response {
  whole_page(status, title, "", body)
}

pub fn console_page(title: Str, body: Html, status: u16 = 200) -> Response {
  links: Html = """
    <a href="/account">Account</a>
    <form method="post" action="/sign-out"><button>Sign out</button></form>
    """
  whole_page(status, title, links, body)
}

pub fn service_page(name: Str, heading: Str, body: Html, status: u16 = 200) -> Response {
  console_page(
    name,
    """
      <nav>
        <a href="/services/{name}">History</a>
        <a href="/services/{name}/refusals">Refusals</a>
        <a href="/services/{name}/keys">Keys</a>
        <a href="/services/{name}/reset">Reset</a>
      </nav>
      <h2>{heading}</h2>
      {body}
      """,
    status,
  )
}

// Asks for the password that an engineer already has.
pub fn password_field(label: Str = "Your password", name: Str = "password") -> Html {
  """
    <label>{label} <input name="{name}" type="password" autocomplete="current-password" required></label>
    """
}

pub fn alert(problem: Str) -> Html { "<p role='alert'>{problem}</p>" }

pub const sign_in_form: Html = """
  <form method="post" action="/sign-in">
    <label>Name <input name="name" autocomplete="username" required></label>
    {password_field("Password")}
    <button>Sign in</button>
  </form>
  """

pub fn error_page(failure: error.Error) -> Response {
  if failure.status == 401 {
    is_wrong = failure.client_code() == "bad_password"
    note: Html = if is_wrong { alert("That name or password is wrong.") } else { "" }
    return public_page(401, "Sign in", "{note}{sign_in_form}")
  }

  public_page(failure.status, "That didn't work", alert(explain(failure)))
}

// Some of the library's refusals have only a code for a message, or one that's meant for a
// programmer.
fn explain(failure: error.Error) -> Text {
  match (failure.status, failure.client_code()) {
    (403, "bad_password") => "That isn't your current password."
    (403, "bad_code") => "That invitation code is wrong, has expired or has been used."
    (400, "bad_name") => "A name has 1 to 64 bytes, with no slashes or invisible characters."
    (429, _) => "There have been too many tries, so wait a minute. If you're signed in and they weren't yours, sign out everywhere on your Account page first."
    else => failure.public_message()
  }
}

pub fn next_page_link(next: Text?) -> Html {
  after = next else return ""
  """
    <p><a rel="next" href="?after={after}">Next page</a></p>
    """
}

pub fn when(moment: Moment) -> Html {
  whole_seconds = Moment.from_seconds(moment.seconds())
  "<time>{time.format(whole_seconds)}</time>"
}

pub fn when_or_never(moment: Moment?) -> Html {
  if moment is some(at) { when(at) } else { "Never" }
}

pub fn key_name(label: Str, id: Str) -> Html { "{label} (<code>{id}</code>)" }

pub fn endpoint_list(endpoints: [Text]) -> Html {
  if endpoints.is_empty() { return "None" }
  "<code class='lines'>{endpoints.join("\n")}</code>"
}
