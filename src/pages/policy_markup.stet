// The HTML of the list of policies, and of a policy's page. src/effects.stet decides what that page
// counts and what comes first.
import markup
import ../changes { OverrideChange, RangeChange }
import ../effects { Effects, Movement }
import ../policies { PolicyName }
import ../policy { Override, Rule, TrafficPath }
import ../reviews { Review }
import ./layout

pub fn list(policies: [PolicyName]) -> Html {
  var items = List<Html>()
  for policy in policies {
    items.push("<li><a href='/policies/{policy.id}'>{policy.name}</a></li>")
  }

  links: Html = if items.is_empty() {
    "<p>There are no policies yet.</p>"
  } else {
    "<ul>{items}</ul>"
  }

  "{links}<hr><p><a href='/help-desk'>Help desk</a></p>"
}

// ## A policy's page

pub fn page(id: Int, review: Review, notice: Html, may_publish: Bool) -> Html {
  (compared, next_step): (Html, Html) = match review.draft {
    :compared(effects, verdict) => (
      "{summary(review)}{differences(effects, review.current_version)}",
      match verdict {
        :publishable => if may_publish { publish_form(id, review.revision) } else { "" }
        :published_as(number) => already_published(number, effects)
        :refused(reason) => refusal(reason)
      },
    )
    :unreadable(reason) => (
      "<p>The draft, at revision {review.revision}, can't be read, so there's nothing to compare.</p>",
      refusal(reason),
    )
  }

  """
    {notice}
    {compared}
    <hr>
    {next_step}
    <p><a href="/policies">All policies</a></p>
    """
}

pub fn published_notice(number: Int) -> Html {
  "<p role='status'>Version {number} has been published.</p>"
}

pub fn refused_notice(reason: Str) -> Html {
  layout.alert("Nothing was published: {with_stop(reason)}")
}

// The form sends the revision that was compared, so it can't publish any other.
fn publish_form(id: Int, revision: Int) -> Html {
  """
    <form method="post" action="/policies/{id}">
      <input type="hidden" name="revision" value="{revision}">
      <button>Publish</button>
    </form>
    """
}

fn already_published(number: Int, effects: Effects) -> Html {
  told = "This draft is published, as version {number}."
  if effects.widened.is_empty() { return "<p>{told}</p>" }
  "<p>{told} To match file names, save it again and publish that.</p>"
}

fn refusal(reason: Str) -> Html {
  layout.alert("This draft would be refused: {with_stop(reason)}")
}

// A reason may end with a question, as when it suggests a field's name.
fn with_stop(reason: Str) -> Text {
  if reason.ends_with("?") { reason } else { "{reason}." }
}

// ## What would change

fn summary(review: Review) -> Html {
  draft = "the draft, at revision {review.revision}"
  compared = match review.current_version {
    some(number) => "This compares version {number} with {draft}."
    none => "This shows {draft}. There's no version to compare it with yet."
  }

  "<p>{compared} The policy is followed by {review.laptops.with_noun("laptop")}.</p>"
}

const range_columns: Html = "<th>Addresses</th><th>Before</th><th>After</th>"
const override_columns: Html = "<th>Application</th><th>Before</th><th>After</th>"
const rule_columns: Html = "<th>Rule that exclusions and longer prefixes cover</th>"

fn differences(effects: Effects, current_version: Int?) -> Html {
  // Before the first version, there's no traffic in the tunnel to leave it.
  (leaving_heading, entering_heading) = if current_version is none {
    ("Traffic that won't use the tunnel", "Traffic that will use the tunnel")
  } else {
    ("Traffic that leaves the tunnel", "Traffic that enters the tunnel")
  }

  paths: Html = if effects.changes_no_path() {
    "<p role='status'>No path changes.</p>"
  } else {
    """
      <h2>{leaving_heading}</h2>{describe(effects.leaving, "may take traffic out")}
      <h2>{entering_heading}</h2>{describe(effects.entering, "may bring traffic in")}
      {section("Overrides that change", override_columns, effects.changed, override_cells)}
      {widened_section(effects.widened)}
      """
  }

  "{paths}{section("Unused rules", rule_columns, effects.unused, rule_cells)}"
}

fn describe(movement: Movement, consequence: Str) -> Html {
  if movement.is_empty() { return "<p>None.</p>" }

  var parts = List<Html>()
  if movement.changed_count > 0 {
    counted = movement.changed_count.with_noun("override")
    parts.push("<p><strong>{counted} {consequence}.</strong></p>")
  }

  if movement.widened_count > 0 {
    counted = movement.widened_count.with_noun("unchanged override")
    parts.push(
      "<p><strong>{counted} will start to match in any folder, which {consequence}.</strong></p>"
    )
  }

  if not movement.ranges.is_empty() {
    parts.push(table_of(range_columns, movement.ranges, range_cells))
  }

  "{parts}"
}

fn widened_section(widened: [Override]) -> Html {
  if widened.is_empty() { return "" }
  """
    <h2>Overrides that start to match in any folder</h2>
    <p>The current version only matches an application's whole name. The next will match its file name too.</p>
    {table_of("<th>Application</th><th>Path</th>", widened, widened_cells)}
    """
}

// ## Tables

const max_rows = 200

fn section<T>(heading: Str, columns: Html, items: [T], cells: fn(T) -> Html) -> Html {
  if items.is_empty() { return "<h2>{heading}</h2><p>None.</p>" }
  "<h2>{heading}</h2>{table_of(columns, items, cells)}"
}

fn table_of<T>(columns: Html, items: [T], cells: fn(T) -> Html) -> Html {
  var rows = List<Html>()
  for item in items.first_items(max_rows) { rows.push("<tr>{cells(item)}</tr>") }
  left_out = items.size - rows.size
  note: Html = if left_out > 0 {
    "<p><strong>This list leaves out {left_out} more.</strong></p>"
  } else {
    ""
  }

  "{note}<table><tr>{columns}</tr>{rows}</table>"
}

fn range_cells(range: RangeChange) -> Html {
  before = range.before?.name else "no answer"
  "<td>{range.first.text()} to {range.last.text()}</td><td>{before}</td><td>{range.after.name}</td>"
}

fn override_cells(change: OverrideChange) -> Html {
  "<td>{change.application}</td><td>{override_label(change.before)}</td><td>{override_label(change.after)}</td>"
}

fn widened_cells(override: Override) -> Html {
  "<td>{override.application}</td><td>{override.path.name}</td>"
}

fn override_label(override: TrafficPath?) -> Str { override?.name else "no override" }

fn rule_cells(rule: Rule) -> Html { "<td>{rule.action.name} {rule.prefix.text()}</td>" }
