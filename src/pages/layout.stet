// What all of the pages share.
import error
import markup
import server/http { Request, Response }
import server/page
import ./return_to

const style: Html = embed "style.html"

pub fn respond(status: u16, title: Str, content: Html) -> Response {
  page.html(status, """
    <!doctype html>
    <html lang="en">
    <head>
    <meta charset="utf-8">
    <meta name="viewport" content="width=device-width, initial-scale=1">
    <title>{title} - Split-tunnel policy portal</title>
    {style}
    </head>
    <body><main><h1>{title}</h1>{content}</main></body>
    </html>
    """)
}

pub fn alert(message: Str?) -> Html {
  text = message else return ""
  "<p role='alert'>{text}</p>"
}

// Some of the library's failures have only a code for their message.
pub fn in_words(failure: error.Error) -> Text {
  message = failure.public_message()
  if message != failure.client_code() { return message }
  match failure.client_code() {
    "shut_out" => "Your account has been disabled. An admin can let you back in."
    "too_many" => "There have been too many tries. Wait a while, and try again."
    else => "That was refused, with the code {message}."
  }
}

// The API's failures are JSON. A page's are pages, and a stranger is sent to sign in.
pub fn respond_to_error(request: Request, failure: error.Error) -> Response {
  if request.path.starts_with("/api/") { return http.json_errors(request, failure) }
  if failure.status == 401 { return http.redirect(return_to.by_sign_in(request.target())) }
  respond(failure.status, "That didn't work", alert(in_words(failure)))
}
