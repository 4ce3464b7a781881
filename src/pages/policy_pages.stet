// The routes for the list of policies, and for the page that shows what publishing a policy's draft
// would change.
import markup
import server/db
import server/http { Request, Response }
import server/verbs { Verbs }
import ../access { Editor, Member }
import ../policies { PolicyName }
import ../policy_rows
import ../reviews { Review }
import ./layout
import ./policy_markup

pub fn add_routes(edit router: http.Router<Text>) {
  router.read("GET /policies", list)
  router.read("GET /policies/:id", show)
  router.write("POST /policies/:id", publish)
}

fn list(member: Member) -> Response {
  policies =
    db.all<PolicyName>("select id, name from {access.policies(member)} order by lower(name)")
  layout.respond(200, "Policies", policy_markup.list(policies))
}

// The Publish button leads here with the new version's number.
data Arrival is http.Query { published: Int? }

fn show(member: Member, request: Request, id: Int, arrival: Arrival) -> Response {
  review = reviews.of_draft(member, request, id)
  var notice: Html = ""
  if arrival.published is some(number) and 1 <= number <= (review.current_version else 0) {
    notice = policy_markup.published_notice(number)
  }

  respond(200, member, id, review, notice)
}

data Reviewed is http.Form { revision: Int }

// This isn't a `change`, since a refusal is shown with a comparison, which mustn't hold a lock.
fn publish(editor: Editor, request: Request, id: Int, reviewed: Reviewed) -> Response {
  version = db.transaction(
    tx => policy_rows.publish(editor, edit tx, id, reviewed.revision)
  ) catch e {
    if e.status >= 500 { fail e }
    review = reviews.of_draft(editor.caller, request, id)
    reason = if e.client_code() == "stale_revision" {
      "the draft has changed since you saw revision {reviewed.revision}. Check the new comparison below"
    } else {
      e.public_message()
    }

    return respond(e.status, editor.caller, id, review, policy_markup.refused_notice(reason))
  }

  http.redirect("/policies/{id}?published={version.number}")
}

fn respond(status: u16, member: Member, id: Int, review: Review, notice: Html) -> Response {
  content = policy_markup.page(id, review, notice, may_publish: access.may_edit(member))
  layout.respond(status, review.name, content)
}
