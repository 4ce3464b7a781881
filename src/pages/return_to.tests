import server/scenarios { Reply, anonymous }
import ../samples { edited_office }
import ../scenes { draft_office, signed_in, with_server }
import ./reading { field_of }

with scenarios

const right_password: Str = "email=admin@example.com&password=the+password+of+admin"

// What a browser would send for the sign-in form, with these typed in.
fn submitted(form: Reply, credentials: Str) -> Text {
  "{credentials}&next={field_of(form, "next").percent_encode()}"
}

test "a link that's opened while signed out is returned to, even after a wrong password" {
  (link, shown) = each(
    ("/help-desk?laptop=ann", `name="laptop" value="ann"`),
    ("/help-desk?laptop=ann&address=::1&application=c%2B%2B+%26+%C3%A9", `value="c++ &amp; é"`),
    (`/help-desk?laptop=CORP\ann`, `value="CORP\ann"`),
    ("/policies/1", "10.8.0.0 to 10.8.255.255"),
    ("/policies", ">Office<"),
  )
  with_server(() => {
    _ = draft_office(signed_in("admin"), edited_office)
    var browser = anonymous().with_cookies()
    form = browser.get(link)
    again = browser.post("/sign-in", submitted(form, "email=admin@example.com&password=x"))
    expect again.status() == 401
    arrived = browser.post("/sign-in", submitted(again, right_password))
    expect browser.path == link.replace(`\`, "%5C")
    expect arrived.status() == 200 and arrived.body.contains(shown)
  })
}

test "an editor whose session has ended returns to the comparison, with nothing published" {
  with_server(() => {
    _ = draft_office(signed_in("admin"), edited_office)
    var browser = anonymous().with_cookies()
    form = browser.post("/policies/1", "revision=2")
    arrived = browser.post("/sign-in", submitted(form, right_password))
    expect browser.path == "/policies/1" and arrived.body.contains("<button>Publish")

    _ = browser.post("/sign-out", "")
    _ = browser.post("/sign-out", "")
    expect browser.path == "/sign-in"
  })
}

test "a sign-in that's made to name any other place ends at the help-desk page" {
  with_server(() => {
    places = [
      "https://evil.example/",
      "//evil.example",
      `/\evil.example`,
      "/\t/evil.example",
      " //evil.example",
      "/policies/../..//evil.example",
      "/help-desk?a\r\nlocation: //evil.example",
      "javascript:alert(1)",
      `"><script>`,
      "/help-desk?\u{7f}",
      "/sign-out",
      "/api/members",
      "",
    ]
    for place in places {
      var browser = anonymous().with_cookies()
      field = "next={place.percent_encode()}"
      expect not browser.get("/sign-in?{field}").body.contains("<script>")
      _ = browser.post("/sign-in?{field}", "{right_password}&{field}")
      expect browser.path == "/help-desk"
    }
  })
}

test "whatever a link's query holds, signing in works and leads to that page" (query: Text) {
  with_server(() => {
    field = "next={"/help-desk?{query}".percent_encode()}"
    reply = anonymous().post("/sign-in", "{right_password}&{field}", :form)
    expect reply.status() == 303 and reply.header("location").cut('?').0 == "/help-desk"
  })
}
