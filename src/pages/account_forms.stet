// The pages for signing in and for choosing a password.
import error
import server/account { Password }
import server/http { Anyone, NoLimit, Request, Response }
import server/members
import server/password_reset
import server/verbs { Verbs }
import ../access { Member }
import ../database { accounts }
import ./layout
import ./return_to

pub fn add_routes(edit router: http.Router<Text>) {
  router.read("GET /sign-in", (_: Anyone, link: SignInLink) => sign_in_form(200, link.next))
  router.write("POST /sign-out", sign_out)
  router.read("GET /forgot-password", (_: Anyone) => link_form())
  router.write("POST /forgot-password", request_link)

  // Mail scanners open links, so only the form's POST uses the code up.
  router.read("GET /choose-password", (_: Anyone) => password_form(200))
  router.read("GET /choose-password.js", (_: Anyone) => http.asset("text/javascript", fill_in_code))

  router.with(members.slow, group => {
    group.write("POST /sign-in", sign_in)
    group.write("POST /choose-password", choose_password)
  })
}

// `next` is the page to return to.
data SignInLink is http.Query { next: Text = "" }

// A field of type email would refuse addresses that members may have, such as zoë@example.com.
fn sign_in_form(status: u16, next: Str, email: Str = "", problem: Str? = none) -> Response {
  layout.respond(
    status,
    "Sign in",
    """
      {layout.alert(problem)}
      <form method="post" action="/sign-in">
        <input type="hidden" name="next" value="{next}">
        <label>Email <input name="email" inputmode="email" autocapitalize="none" value="{email}" autocomplete="username" required></label>
        <label>Password <input name="password" type="password" autocomplete="current-password" required></label>
        <button>Sign in</button>
      </form>
      <p><a href="/forgot-password">I've forgotten my password</a></p>
      """,
  )
}

data Credentials is http.Form { email: Text, password: Password, next: Text = "" }

fn sign_in(_: Anyone<NoLimit>, request: Request, given: Credentials) -> Response {
  login = members.Login(given.email, given.password)
  members.log_in(
    request,
    login,
    accounts,
    (_, _) => http.redirect(return_to.page_or_home(given.next)),
  ) catch error.Error { status: 401, .. } {
    sign_in_form(401, given.next, given.email, "That email or password is wrong.")
  }
}

fn sign_out(member: Member, request: Request) -> Response {
  members.log_out(request, member, accounts, http.redirect("/sign-in"))
}

fn link_form() -> Response {
  layout.respond(
    200,
    "Forgotten password",
    """
      <form method="post" action="/forgot-password">
        <label>Email <input name="email" inputmode="email" autocapitalize="none" autocomplete="username" required></label>
        <button>Mail me a link</button>
      </form>
      """,
  )
}

data LinkRequest is http.Form { email: Text }

fn request_link(_: Anyone<NoLimit>, request: Request, given: LinkRequest) -> Response {
  password_reset.request_code(request, given.email, accounts)
  layout.respond(
    200,
    "Check your mail",
    """
      <p role="status">If that address has an account, a link is on its way, unless one was sent in the last ten minutes.</p>
      """,
  )
}

// A browser doesn't send what follows a link's #, so this copies it into the form. Nor does it load
// the page again for a second link. A form that was refused comes back with no #, and keeps its
// code.
const fill_in_code: Literal = `
  function fillInCode() {
    const code = location.hash.slice(1);
    if (code) document.getElementById("code").value = code;
  }
  fillInCode();
  window.addEventListener("hashchange", fillInCode);
  `

fn password_form(status: u16, code: Str = "", problem: Str? = none) -> Response {
  layout.respond(
    status,
    "Choose a password",
    """
      {layout.alert(problem)}
      <form method="post" action="/choose-password">
        <label>Code (what follows the # in your link) <input id="code" name="code" value="{code}" autocomplete="off" required></label>
        <label>New password <input name="password" type="password" autocomplete="new-password" minlength="8" required></label>
        <button>Save password</button>
      </form>
      <p><a href="/forgot-password">Ask for a new link</a></p>
      <script src="/choose-password.js"></script>
      """,
  )
}

data NewPassword is http.Form { code: Text, password: Password }

fn choose_password(_: Anyone<NoLimit>, request: Request, given: NewPassword) -> Response {
  password_reset.finish(
    request,
    given.code,
    given.password,
    accounts,
    (_, _) => http.redirect("/sign-in"),
  ) catch e {
    match e.status {
      400 => password_form(400, given.code, layout.in_words(e))
      403 => password_form(403, problem: "That link has been used, or has expired.")
      else => fail e
    }
  }
}
