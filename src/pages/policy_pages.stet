// The list of policies, and the page that shows what publishing a policy's draft would change.
import markup
import server/db
import server/http { Request, Response }
import server/verbs { Verbs }
import ../access { Editor, Member }
import ../changes { OverrideChange, RangeChange }
import ../policies { PolicyName }
import ../policy { Override, Rule, TrafficPath }
import ../policy_rows
import ../previews { Comparison, Review }
import ./layout

pub fn add_routes(edit router: http.Router<Text>) {
  router.read("GET /policies", list)
  router.read("GET /policies/:id", show)
  router.write("POST /policies/:id", publish)
}

fn list(member: Member) -> Response {
  var items = List<Html>()
  for policy in db.all<PolicyName>(
    "select id, name from {access.policies(member)} order by lower(name)"
  ) {
    items.push("<li><a href='/policies/{policy.id}'>{policy.name}</a></li>")
  }

  policies: Html = if items.is_empty() {
    "<p>There are no policies yet.</p>"
  } else {
    "<ul>{items}</ul>"
  }

  layout.respond(200, "Policies", "{policies}<hr><p><a href='/help-desk'>Help desk</a></p>")
}

// The Publish button leads here with the new version's number.
data Arrival is http.Query { published: Int? }

fn show(member: Member, request: Request, id: Int, arrival: Arrival) -> Response {
  review = previews.review_draft(member, request, id)
  var notice: Html = ""
  if arrival.published is some(number) and 1 <= number <= (review.current_version else 0) {
    notice = "<p role='status'>Version {number} has been published.</p>"
  }

  respond(200, member, id, review, notice)
}

data Reviewed is http.Form { revision: Int }

// This isn't a `change`, since a refusal is shown with a comparison, which mustn't hold a lock.
fn publish(editor: Editor, request: Request, id: Int, reviewed: Reviewed) -> Response {
  version = db.transaction(
    tx => policy_rows.publish(editor, edit tx, id, reviewed.revision)
  ) catch e {
    if e.status >= 500 { fail e }
    review = previews.review_draft(editor.caller, request, id)
    reason = if e.client_code() == "stale_revision" {
      "the draft has changed since you saw revision {reviewed.revision}. Check the new comparison below"
    } else {
      e.public_message()
    }

    notice = layout.alert("Nothing was published: {with_stop(reason)}")
    return respond(e.status, editor.caller, id, review, notice)
  }

  http.redirect("/policies/{id}?published={version.number}")
}

fn respond(status: u16, member: Member, id: Int, review: Review, notice: Html) -> Response {
  compared: Html = match review.comparison {
    some(comparison) =>
      "{summary(review.revision, comparison)}{differences(comparison, review.widened)}"
    none => "<p>The draft, at revision {review.revision}, can't be read, so there's nothing to compare.</p>"
  }

  layout.respond(status, review.name, """
    {notice}
    {compared}
    <hr>
    {button_or_reason(member, id, review)}
    <p><a href="/policies">All policies</a></p>
    """)
}

// The form sends the revision that was compared, so it can't publish any other.
fn button_or_reason(member: Member, id: Int, review: Review) -> Html {
  match review.obstacle {
    some(:published_as(number)) if not review.widened.is_empty() => "<p>This draft is published, as version {number}. To match file names, save it again and publish that.</p>"
    some(:published_as(number)) => "<p>This draft is published, as version {number}.</p>"
    some(:refused(reason)) => layout.alert("This draft would be refused: {with_stop(reason)}")
    none if access.may_edit(member) => """
      <form method="post" action="/policies/{id}">
        <input type="hidden" name="revision" value="{review.revision}">
        <button>Publish</button>
      </form>
      """
    none => ""
  }
}

// A reason may end with a question, as when it suggests a field's name.
fn with_stop(reason: Str) -> Text {
  if reason.ends_with("?") { reason } else { "{reason}." }
}

fn summary(revision: Int, comparison: Comparison) -> Html {
  compared = match comparison.from {
    some(number) => "This compares version {number} with the draft, at revision {revision}."
    none =>
      "This shows the draft, at revision {revision}. There's no version to compare it with yet."
  }

  "<p>{compared} The policy is followed by {comparison.laptops.with_noun("laptop")}.</p>"
}

fn differences(comparison: Comparison, widened: [Override]) -> Html {
  // Before the first version, there's no traffic in the tunnel to leave it.
  (risk_heading, others_heading) = if comparison.from is none {
    ("Traffic that won't use the tunnel", "Traffic that will use the tunnel")
  } else {
    ("Traffic that leaves the tunnel", "Traffic that enters the tunnel")
  }

  // A list may be cut short, so the overrides that the first heading counts come first.
  changed = comparison.applications.sorted_by(change => not change.may_move_traffic_to(:direct))
  override_columns: Html = "<th>Application</th><th>Before</th><th>After</th>"
  is_same =
    comparison.addresses.is_empty() and comparison.applications.is_empty() and widened.is_empty()
  paths: Html = if is_same {
    "<p role='status'>No path changes.</p>"
  } else {
    """
      <h2>{risk_heading}</h2>{moves_to(:direct, comparison, widened)}
      <h2>{others_heading}</h2>{moves_to(:tunnel, comparison, widened)}
      {section("Overrides that change", override_columns, changed, override_cells)}
      {widened_section(widened.sorted_by(override => override.path != :direct))}
      """
  }

  rule_columns: Html = "<th>Rule that exclusions and longer prefixes cover</th>"
  "{paths}{section("Unused rules", rule_columns, comparison.unused, rule_cells)}"
}

const range_columns: Html = "<th>Addresses</th><th>Before</th><th>After</th>"

fn moves_to(path: TrafficPath, comparison: Comparison, widened: [Override]) -> Html {
  effect = match path {
    :direct => "may take traffic out"
    :tunnel => "may bring traffic in"
  }

  var parts = List<Html>()
  changed = comparison.applications.count(change => change.may_move_traffic_to(path))
  if changed > 0 {
    parts.push("<p><strong>{changed.with_noun("override")} {effect}.</strong></p>")
  }

  unchanged = widened.count(override => override.path == path)
  if unchanged > 0 {
    counted = unchanged.with_noun("unchanged override")
    parts.push(
      "<p><strong>{counted} will start to match in any folder, which {effect}.</strong></p>"
    )
  }

  ranges = comparison.addresses.filter(range => range.after == path)
  if not ranges.is_empty() { parts.push(table_of(range_columns, ranges, range_cells)) }
  if parts.is_empty() { "<p>None.</p>" } else { "{parts}" }
}

fn widened_section(widened: [Override]) -> Html {
  if widened.is_empty() { return "" }
  """
    <h2>Overrides that start to match in any folder</h2>
    <p>The current version only matches an application's whole name. The next will match its file name too.</p>
    {table_of("<th>Application</th><th>Path</th>", widened, widened_cells)}
    """
}

const max_rows = 200

fn section<T>(heading: Str, columns: Html, items: [T], cells: fn(T) -> Html) -> Html {
  if items.is_empty() { return "<h2>{heading}</h2><p>None.</p>" }
  "<h2>{heading}</h2>{table_of(columns, items, cells)}"
}

fn table_of<T>(columns: Html, items: [T], cells: fn(T) -> Html) -> Html {
  var rows = List<Html>()
  for item in items.first_items(max_rows) { rows.push("<tr>{cells(item)}</tr>") }
  left_out = items.size - rows.size
  note: Html = if left_out > 0 {
    "<p><strong>This list leaves out {left_out} more.</strong></p>"
  } else {
    ""
  }

  "{note}<table><tr>{columns}</tr>{rows}</table>"
}

fn range_cells(range: RangeChange) -> Html {
  before = range.before?.name else "no answer"
  "<td>{range.first.text()} to {range.last.text()}</td><td>{before}</td><td>{range.after.name}</td>"
}

fn override_cells(change: OverrideChange) -> Html {
  "<td>{change.application}</td><td>{in_words(change.before)}</td><td>{in_words(change.after)}</td>"
}

fn widened_cells(override: Override) -> Html {
  "<td>{override.application}</td><td>{override.path.name}</td>"
}

fn in_words(override: TrafficPath?) -> Str { override?.name else "no override" }

fn rule_cells(rule: Rule) -> Html { "<td>{rule.action.name} {rule.prefix.text()}</td>" }
