// What all of the pages share.
import error
import markup
import server/http { Request, Response }
import server/page

const style: Html = embed "style.html"

pub fn respond(status: u16, title: Str, content: Html) -> Response {
  page.html(status, """
    <!doctype html>
    <html lang="en">
    <head>
    <meta charset="utf-8">
    <meta name="viewport" content="width=device-width, initial-scale=1">
    <title>{title} - Split-tunnel policy portal</title>
    {style}
    </head>
    <body><main><h1>{title}</h1>{content}</main></body>
    </html>
    """)
}

pub fn alert(message: Str?) -> Html {
  text = message else return ""
  "<p role='alert'>{text}</p>"
}

// The API's failures are JSON. A page's are pages, and a stranger is sent to sign in.
pub fn respond_to_error(request: Request, failure: error.Error) -> Response {
  if request.path.starts_with("/api/") { return http.json_errors(request, failure) }
  if failure.status == 401 { return http.redirect("/sign-in") }
  respond(failure.status, "That didn't work", alert(failure.public_message()))
}
