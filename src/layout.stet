// The frame that every page shares.
import error
import markup
import server/http { Request, Response }
import server/page

const style: Html = embed "style.html"

pub fn respond(status: u16, title: Str, body: Html) -> Response {
  page.html(status, """
    <!doctype html>
    <html lang="en">
    <head>
    <meta charset="utf-8">
    <meta name="viewport" content="width=device-width, initial-scale=1">
    <title>{title}</title>
    {style}
    </head>
    <body>
    <header><a href="/">Pole Zero Workbench</a></header>
    <main><h1>{title}</h1>{body}</main>
    </body>
    </html>
    """)
}

pub fn error_page(_request: Request, failure: error.Error) -> Response {
  respond(failure.status, "Error {failure.status}", "<p>{failure.public_message()}</p>")
}
