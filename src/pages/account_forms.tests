import server/scenarios { anonymous }
import ../scenes {
  code_mailed_to, disable_member, invited_by, path_of, signed_in, try_sign_in, with_server,
}

with scenarios

test "an invited colleague opens their link, chooses a password, and can't do so twice" {
  with_server(() => {
    code = invited_by(signed_in("admin"), "hal", "help_desk")
    var browser = anonymous().with_cookies()
    expect browser.get("/choose-password").body.contains(`id="code"`)
    expect browser.get("/choose-password.js").body.contains("location.hash")

    weak = browser.post("/choose-password", "code={code}&password=password")
    expect weak.status() == 400 and weak.body.contains("value=\"{code}\"")
    _ = browser.post("/choose-password", "code={code}&password=a+better+password")
    expect browser.path == "/sign-in"

    again = browser.post("/choose-password", "code={code}&password=a+thief+password")
    expect again.status() == 403 and again.body.contains("has been used")
    expect try_sign_in("hal", "a better password").status() == 200
  })
}

// A scene runs no scripts, so this only reads it.
test "the page's script listens for a second link, and doesn't keep the code that's there" {
  with_server(() => {
    script = anonymous().get("/choose-password.js").body
    expect script.contains(`addEventListener("hashchange"`)
    expect script.contains(".value = ") and not script.contains("||")
  })
}

test "the page for a forgotten password says the same to a member and a stranger" {
  with_server(() => {
    expect anonymous().get("/forgot-password").status() == 200
    to_stranger = anonymous().post("/forgot-password", "email=stranger@example.com", :form)
    _ = code_mailed_to("admin", () => {
      to_member = anonymous().post("/forgot-password", "email=admin@example.com", :form)
      expect to_member.status() == 200 and to_member.body == to_stranger.body
    })
  })
}

test "the form signs a browser in and out, and another site's form can't" {
  with_server(() => {
    var browser = anonymous().with_cookies()
    wrong = browser.post("/sign-in", "email=%22%3E%3Cb%3E&password=a+guess")
    expect wrong.status() == 401
      and wrong.body.contains("is wrong")
      and not wrong.body.contains("<b>")

    credentials = "email=admin@example.com&password=the+password+of+admin"
    expect browser.post_cross_site("/sign-in", credentials).status() == 403
    _ = browser.post("/sign-in", credentials)
    expect browser.post_cross_site("/sign-out", "").status() == 403
    expect browser.get("/api/members").status() == 200
    _ = browser.post("/sign-out", "")
    expect browser.path == "/sign-in" and browser.get("/api/members").status() == 401
  })
}

// HTML has a browser refuse to send a field of type email that isn't ASCII before its @.
test "a colleague whose address has an accent can use the form to sign in" {
  with_server(() => {
    _ = scenes.joined("zoë", "help_desk")
    var browser = anonymous().with_cookies()
    expect not browser.get("/sign-in").body.contains(`type="email"`)
    _ = browser.post("/sign-in", "email=zo%C3%AB@example.com&password=the+password+of+zo%C3%AB")
    expect browser.path == "/help-desk"
  })
}

// The paths of the pages or their forms, including any that are added later.
fn page_routes(wanted: Str) -> List<Text> {
  scenarios.served_routes()
    .filter(((method, path)) => method == wanted and not path.starts_with("/api/"))
    .map(((_, path)) => copy path)
}

test "every page leaves it to the server to say what's an address" {
  with_server(() => {
    (admin, paths) = (signed_in("admin"), page_routes("GET"))
    expect paths.has("/forgot-password")
    for path in paths {
      page = admin.get(path).body.replace("'", `"`)
      expect not page.contains(`type="email"`) and not page.contains("pattern=")
    }
  })
}

test "the forms ignore spaces around an address" {
  with_server(() => {
    email = "email=+admin@example.com+"
    expect anonymous().post("/sign-in", "{email}&password=the+password+of+admin", :form).status()
      == 303
    _ = code_mailed_to("admin", () => { _ = anonymous().post("/forgot-password", email, :form) })
  })
}

test "a colleague who has been shut out is told so in words" {
  with_server(() => {
    (admin, _) = (signed_in("admin"), scenes.joined("hal", "help_desk"))
    expect disable_member(admin, path_of("hal")).status() == 204
    page = anonymous().post("/sign-in", "email=hal@example.com&password=the+password+of+hal", :form)
    expect page.status() == 403 and page.contains("has been disabled")
  })
}

test "every form explains its refusals in words, even past its limit or with the database down" {
  with_server(() => {
    (admin, _) = (signed_in("admin"), scenes.joined("hal", "help_desk"))
    _ = disable_member(admin, path_of("hal"))
    fields = "email=hal@example.com&password=the+password+of+hal&code=unknown"

    browser = anonymous()
      .with_header("sec-fetch-mode", "navigate")
      .with_header("sec-fetch-site", "same-origin")
    var statuses = Set<Int>()
    for round in 0..=62 {
      if round == 62 { scenarios.set_peer("sql", :down) }
      for path in page_routes("POST") {
        reply = browser.post(path, if round == 0 { "" } else { fields }, :form)
        if reply.status() < 400 { continue }
        statuses.add(reply.status())
        alert = reply.body.cut_text("role='alert'>").1 else panic("the page doesn't say why")
        expect alert.cut('<').0.words().count() > 1
      }
    }

    expect statuses.has_all(Set.of([400, 403, 429, 503]))
  })
}
