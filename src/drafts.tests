// Drafts that were mistyped in the database.
import json
import server/scenarios { Reply, TestClient }
import ./samples { all_tunneled, full_office, office_with, unpublishable }
import ./scenes {
  agent_of, ask, ask_about, enroll_laptop, publish_draft, published, save_draft, signed_in,
  with_server, write_by_hand,
}

with scenarios

fn read_ask_and_compare(member: TestClient) -> List<Reply> {
  [
    member.get("/api/policies/1/draft"),
    ask_about(member, "policies/1/draft", application: "payroll.exe"),
    member.get("/api/policies/1/changes"),
    member.get("/api/policies/1/changes?from=1"),
  ]
}

// Policy 1 has one version, and a draft that's wrong at `place`.
fn expect_unreadable(editor: TestClient, revision: Int, place: Str) {
  page = editor.get("/policies/1")
  expect page.status() == 200 and page.body.contains("This draft would be refused: {place}: ")
  expect not page.body.contains("<button") and not page.body.contains("No path changes")

  refusal = publish_draft(editor, 1, revision)
  expect refusal.status() == 400 and refusal.text_at("field") == place
  expect refusal.text_at("code") == "unreadable_draft"
  forced = editor.post("/policies/1", "revision={revision}", :form)
  expect forced.status() == 400 and forced.body.contains("Nothing was published: {place}: ")
  expect editor.get("/api/policies/1/versions").int_at("items.size") == 1

  for reply in read_ask_and_compare(editor) {
    expect reply.status() == 409 and reply.text_at("code") == "unreadable_draft"
    expect reply.int_at("revision") == revision and reply.text_at("field") == place
    expect reply.text_at("error").contains(refusal.text_at("error"))
  }
}

test "a mistyped draft isn't published, everyone is told where it's wrong, and it can be saved over" {
  (draft, place) = each(
    (
      `{"default":"direct","overides":[{"application":"payroll.exe","path":"tunnel"}]}`,
      "policy.overides",
    ),
    (
      `{"default":"direct","rules":[{"prefix":"10.0.0.1","action":"include"}]}`,
      "policy.rules[0].prefix",
    ),
    (`{"rules":[]}`, "policy.default"),
    (
      `{"default":"direct","overrides":[{"application":"crm\t.exe","path":"tunnel"}]}`,
      "policy.overrides[0].application",
    ),
  )
  with_server(() => {
    admin = signed_in("admin")
    ann = agent_of(enroll_laptop(admin, "ann", published(admin, "Office", `{"default":"direct"}`)))
    write_by_hand(draft)
    expect_unreadable(admin, 2, place)

    for sides in ["from=1&to=1", "to=1"] {
      expect admin.get("/api/policies/1/changes?{sides}").status() == 200
    }

    expect ask(ann, application: "payroll.exe").body
      == `{"policy_id":1,"version":1,"path":"direct","matched":{"kind":"default"}}`
    expect save_draft(admin, 1, 2, all_tunneled).int_at("revision") == 3
    expect publish_draft(admin, 1, 3).int_at("number") == 2
  })
}

// Each field of a policy, and of the last line in each of its lists: the path to the object that
// has it, the place that an editor knows that by, and its name.
fn fields_of(policy: json.Doc) -> List<(List<Text>, Text, Text)> {
  var fields = List<(List<Text>, Text, Text)>()
  for field in policy.root().entries() {
    fields.push(([], "policy", field.name))
    lines = (field.value.as_list() else continue).list()
    last = lines.size - 1
    for inner in lines[last].entries() {
      fields.push(([field.name, "{last}"], "policy.{field.name}[{last}]", inner.name))
    }
  }

  fields
}

type Slip = misspelled | capitalized | repeated_wrongly | made_null | made_number | made_empty

// Returns the name of the field that's then wrong.
fn make_slip(edit object: json.Tree, name: Str, slip: Slip) -> Text {
  value = object.remove(name) else panic("it has no such field")
  (wrong_name, wrong_value): (Text, json.Tree) = match slip {
    :misspelled => (name[1..], value)
    :capitalized => (name.upper_ascii(), value)
    :repeated_wrongly => {
      _ = object.put(name, value)
      ("{name}2", value)
    }
    :made_null => (name, :null)
    :made_number => (name, json.parse("7").tree())
    :made_empty => (name, :text(""))
  }

  _ = object.put(wrong_name, wrong_value)
  wrong_name
}

// This finds each route by itself, including any that are added later.
fn expect_no_route_fails(member: TestClient) {
  for (method, pattern) in scenarios.served_routes() {
    if method != "GET" { continue }
    for path in scenarios.fill_in_path(pattern, ["1"]) {
      expect member.get("{path}?address=10.0.0.1&application=ssh").status() < 500
    }
  }
}

test "whatever slip is made in whichever field, nothing is published and the place is named" {
  (policy, slip) = (json.parse(full_office), each(Slip.all))
  fields = fields_of(policy)
  expect fields.size == 7
  with_server(() => {
    admin = signed_in("admin")
    _ = enroll_laptop(admin, "ann", published(admin, "Office", all_tunneled))
    for at, (path, place, name) in fields {
      var draft = policy.tree()
      wrong = draft.edit_at(
        path.map(step => step[..]),
        object => make_slip(edit object, name, slip),
      ) else panic("it has no such object")
      write_by_hand(draft.json())
      expect_unreadable(admin, at + 2, "{place}.{wrong}")
      expect_no_route_fails(admin)
    }

    // With no slip, the version holds all that the draft said.
    write_by_hand(full_office)
    expect publish_draft(admin, 1, fields.size + 2).int_at("number") == 2
    expect admin.get("/api/policies/1/versions/2").json_at("policy") == full_office
  })
}

test "a draft that isn't an object is refused as a whole" {
  with_server(() => {
    admin = signed_in("admin")
    _ = published(admin, "Office", all_tunneled)
    for at, draft in ["null", "[]", json.quote(all_tunneled)[..]] {
      write_by_hand(draft)
      expect_unreadable(admin, at + 2, "policy")
    }
  })
}

test "a draft that's only ambiguous, too large or has an unseen character is read, asked and compared" {
  long_override = "direct {"a".repeat(255)}"
  (draft, code) = each(
    (unpublishable.replace(`\u00a0`, " "), "ambiguous"),
    (office_with(List.filled(7_000, long_override)), "too_large"),
    (Text(unpublishable), "unseen_character"),
  )
  with_server(() => {
    admin = signed_in("admin")
    _ = published(admin, "Office", all_tunneled)
    write_by_hand(draft)
    expect publish_draft(admin, 1, 2).text_at("code") == code
    for reply in read_ask_and_compare(admin) {
      expect reply.status() == 200 and reply.int_at("revision") == 2
    }
  })
}
