// The page that says what a laptop's agent would be told, and which rule decided it.
import error
import markup
import server/db
import server/http { Response }
import server/row
import server/verbs { Verbs }
import ../access { Member }
import ../devices { Device }
import ../ip { Address }
import ../lookups { Answer, Question }
import ../names { Sought }
import ../policies { PolicyName }
import ../policy { Application }
import ./layout

pub fn add_routes(edit router: http.Router<Text>) {
  router.read("GET /", (_: Member) => http.redirect("/help-desk"))
  router.read("GET /help-desk", show)
}

// A link may leave out any field. One that's there but empty has been given.
data Given { laptop: Text?, address: Text?, application: Text? }
Given is http.Query { null_is_none = false }

// These are plain text, so that a mistake can be shown beside what was typed.
data Typed { laptop: Text, address: Text, application: Text }

const blank = Typed { laptop: "", address: "", application: "" }

fn show(member: Member, query: http.Later<Given>) -> Response {
  given = query.read() catch e {
    return respond(e.status, blank, layout.alert(layout.in_words(e)))
  }

  typed = Typed {
    laptop: given.laptop else "",
    address: given.address else "",
    application: given.application else "",
  }

  if given.laptop is none or given.address is none or given.application is none {
    return respond(200, typed, "")
  }

  outcome = look_up(member, typed) catch e {
    if e.status >= 500 { fail e }
    return respond(e.status, typed, layout.alert(layout.in_words(e)))
  }

  respond(200, typed, outcome)
}

fn look_up(member: Member, typed: Typed) -> Html {
  question = Question {
    address: Address.read(typed.address.trim())
      else fail error.bad_request("that isn't an IPv4 or IPv6 address"),
    application: Application.read(typed.application)
      else fail error.bad_request("that isn't an application's name"),
  }

  laptop =
    find_laptop(member, typed.laptop.trim()) else fail error.not_found("no laptop has that name")
  answer = lookups.for_device(member, laptop.id, question)
  followed = row.required(db.find<PolicyName>(access.policies(member), answer.policy_id))
  explain(answer, followed.name)
}

// Revoked laptops may share a name with one that's in use, which comes first. Earlier releases let
// two that are in use share one, and either one's path could be wrong for the other.
fn find_laptop(member: Member, typed: Str) -> Device? {
  name = try Sought.of(typed)
  found = db.all<Device>(
    "select * from {devices.named(member, name)} order by revoked_at desc nulls first limit 2"
  )
  if found.count(laptop => laptop.revoked_at is none) > 1 {
    fail error.conflict("more than one laptop has that name, so no path is given")
  }

  found.first()
}

fn explain(answer: Answer, policy_name: Str) -> Html {
  verdict = match answer.path {
    :tunnel => "Through the tunnel"
    :direct => "Straight out"
  }

  reason: Html = match answer.matched {
    :override(override) => "The override for <code>{override.application}</code> matched. An override beats every prefix."
    :rule(rule) if rule.action == :exclude => "The rule <code>exclude {rule.prefix.text()}</code> matched. An exclusion beats every include."
    :rule(rule) => "The rule <code>{rule.action.name} {rule.prefix.text()}</code> matched. It's the longest prefix that covers the address."
    :default => "No rule matched, so the policy's default applies."
  }

  "<div role='status'><h2>{verdict}</h2><p>{reason}</p><p>{policy_name}, version {answer.version}</p></div>"
}

fn respond(status: u16, typed: Typed, outcome: Html) -> Response {
  layout.respond(
    status,
    "Which path does it take?",
    """
      <form method="get" action="/help-desk">
        <label>Laptop <input name="laptop" value="{typed.laptop}" required></label>
        <label>Address <input name="address" value="{typed.address}" placeholder="10.1.2.3 or 2001:db8::1" required></label>
        <label>Application <input name="application" value="{typed.application}" placeholder="zoom.exe" required></label>
        <button>Look up</button>
      </form>
      {outcome}
      <hr>
      <p><a href="/policies">Policies</a></p>
      <form method="post" action="/sign-out"><button>Sign out</button></form>
      """,
  )
}
