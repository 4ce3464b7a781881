// Drafts that were mistyped in the database.
import server/scenarios { TestClient }
import ./scenes {
  agent_of, all_tunneled, enroll_laptop, publish_draft, published, save_draft, signed_in,
  with_server, write_by_hand,
}

with scenarios

const question: Str = "lookup?address=10.0.0.1&application=payroll.exe"

// Policy 1 has one version, and a draft that's wrong at `place`.
fn expect_unreadable(editor: TestClient, revision: Int, place: Str) {
  page = editor.get("/policies/1")
  expect page.status() == 200 and page.body.contains("This draft would be refused: {place}: ")
  expect not page.body.contains("<button") and not page.body.contains("No path changes")

  refusal = publish_draft(editor, 1, revision)
  expect refusal.status() == 400 and refusal.text_at("field") == place
  forced = editor.post("/policies/1", "revision={revision}", :form)
  expect forced.status() == 400 and forced.body.contains("Nothing was published: {place}: ")
  expect editor.get("/api/policies/1/versions").int_at("items.size") == 1

  for path in ["draft", "draft/{question}", "changes", "changes?from=1"] {
    reply = editor.get("/api/policies/1/{path}")
    expect reply.status() == 409 and reply.text_at("code") == "unreadable_draft"
    expect reply.int_at("revision") == revision and reply.text_at("field") == place
    expect reply.text_at("error").contains(refusal.text_at("error"))
  }
}

test "a mistyped draft isn't published, everyone is told where it's wrong, and it can be saved over" {
  (draft, place) = each(
    (
      `{"default":"direct","overides":[{"application":"payroll.exe","path":"tunnel"}]}`,
      "policy.overides",
    ),
    (
      `{"default":"direct","rules":[{"prefix":"10.0.0.1","action":"include"}]}`,
      "policy.rules[0].prefix",
    ),
    (`{"rules":[]}`, "policy.default"),
  )
  with_server(() => {
    admin = signed_in("admin")
    ann = agent_of(enroll_laptop(admin, "ann", published(admin, "Office", `{"default":"direct"}`)))
    write_by_hand(draft)
    expect_unreadable(admin, 2, place)

    for sides in ["from=1&to=1", "to=1"] {
      expect admin.get("/api/policies/1/changes?{sides}").status() == 200
    }

    expect ann.get("/api/{question}").body
      == `{"policy_id":1,"version":1,"path":"direct","matched":{"kind":"default"}}`
    expect save_draft(admin, 1, 2, all_tunneled).int_at("revision") == 3
    expect publish_draft(admin, 1, 3).int_at("number") == 2
  })
}
