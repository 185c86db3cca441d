// What the console's pages have in common.
import markup
import server/http { Response }
import server/owned
import server/page

const style: Html = embed "style.html"

// Reads a list's `after` and `limit` from the query string.
pub type Paging = owned.Wanted<50>

pub fn console_page(title: Str, body: Html) -> Response {
  page.html(200, """
    <!doctype html>
    <html lang="en">
    <meta charset="utf-8">
    <meta name="viewport" content="width=device-width, initial-scale=1">
    <title>{title} · Registry</title>
    {style}
    <nav><a href="/">Services</a></nav>
    <main><h1>{title}</h1>{body}</main>
    </html>
    """)
}

pub fn next_page_link(next: Text?) -> Html {
  after = next else return ""
  """
    <p><a rel="next" href="?after={after}">Next page</a></p>
    """
}
