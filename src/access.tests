import server/access_test { Customer }
import server/scenarios
import server/test_db
import ./scenes {
  agent_of, all_tunneled, enroll_laptop, joined, office_policy, published, save_draft, signed_in,
  with_server,
}

with scenarios

fn set_up_team(name: Str) -> Customer {
  admin = signed_in("admin")
  (editor, help_desk) = (joined("{name}.editor", "editor"), joined("{name}.help", "help_desk"))

  // A page would escape an apostrophe, and a leak of this name there wouldn't be recognized.
  policy_id = published(editor, "{name} policy", office_policy)
  _ = save_draft(editor, policy_id, 1, all_tunneled)
  enrollment = enroll_laptop(editor, name, policy_id)
  agent = agent_of(enrollment)
  question = "address=10.0.0.1&application=curl"
  _ = agent.get("/api/lookup?{question}")
  _ = editor.get("/api/devices/{enrollment.int_at("id")}/lookup?{question}")
  _ = editor.get("/api/policies/{policy_id}/versions/1/lookup?{question}")
  expect help_desk.get("/help-desk?laptop={name}&{question}").status() == 200

  code = scenes.code_mailed_to(name, () => { _ = scenes.send_invitation(admin, name, "help_desk") })
  _ = scenarios.anonymous().post("/choose-password", "code={code}&password=a+new+password", :form)

  Customer {
    people: [admin, editor, help_desk, agent],
    refused: [
      (editor, "/api/members/*"),
      (help_desk, "/api/members/*"),
      (help_desk, "POST PUT /api/policies/* /api/devices/*"),
      (agent, "/api/* except /api/lookup /api/session /api/password /api/password-links"),
    ],
    never_changes: [
      ([editor, help_desk, agent], "select id, role, disabled from st_member"),
      ([help_desk, agent], "select * from policy"),
      ([help_desk, agent], "select * from policy_version"),
      ([help_desk, agent], "select * from device"),
      ([help_desk, agent], "select id, sum::text, holder from st_key"),
    ],
    never_sees: [([agent], "select name from policy"), ([agent], "select name from st_member")],
  }
}

// This finds each route by itself, including any that are added later. The whole team shares its
// policies and laptops, so what it tests is the roles.
test "each route keeps to the roles that may use it" {
  set_time_limit(5m)
  access_test.run(with_server, set_up_team, [:shared("/*")], read_rows: test_db.rows)
}
