import server/access_test { Customer }
import server/scenarios { TestClient }
import server/test_db
import ./samples { all_tunneled, full_office }
import ./scenes {
  agent_of, ask, ask_about, ask_help_desk, enroll_laptop, invited_by, joined, path_of, published,
  save_draft, signed_in, with_server,
}

with scenarios

fn set_up_team(name: Str) -> Customer {
  admin = signed_in("admin")
  (editor, help_desk) = (joined("{name}.editor", "editor"), joined("{name}.help", "help_desk"))

  // A page would escape an apostrophe, and a leak of this name there wouldn't be recognized.
  policy_id = published(editor, "{name} policy", full_office)
  _ = save_draft(editor, policy_id, 1, all_tunneled)
  enrollment = enroll_laptop(editor, name, policy_id)
  agent = agent_of(enrollment)
  _ = ask(agent)
  _ = ask_about(editor, "devices/{enrollment.int_at("id")}")
  _ = ask_about(editor, "policies/{policy_id}/versions/1")
  _ = ask_about(editor, "policies/{policy_id}/draft")
  _ = editor.get("/api/policies/{policy_id}/changes")
  _ = help_desk.get("/policies/{policy_id}")
  _ = editor.post("/policies/{policy_id}", "revision=1", :form)
  expect ask_help_desk(help_desk, name).status() == 200

  code = invited_by(admin, name, "help_desk")
  _ = scenarios.anonymous().post("/choose-password", "code={code}&password=a+new+password", :form)

  Customer {
    people: [admin, editor, help_desk, agent],
    refused: [
      (editor, "/api/members/*"),
      (help_desk, "/api/members/*"),
      (help_desk, "POST PUT /api/policies/* /api/devices/* /policies/*"),
      (agent, "/api/* except /api/lookup /api/session /api/password /api/password-links"),
    ],
    never_changes: [
      ([editor, help_desk, agent], "select id, role, disabled from st_member"),
      ([help_desk, agent], "select * from policy"),
      ([help_desk, agent], "select * from policy_version"),
      ([help_desk, agent], "select * from device"),
      ([help_desk, agent], "select id, sum::text, holder from st_key"),
    ],
    never_sees: [([agent], "select name from policy"), ([agent], "select name from st_member")],
  }
}

// This finds each route by itself, including any that are added later. The whole team shares its
// policies and laptops, so what it tests is the roles.
test "each route keeps to the roles that may use it" {
  set_time_limit(5m)
  access_test.run(with_server, set_up_team, [:shared("/*")], read_rows: test_db.rows)
}

// The status and body of every GET route, including any that's added later.
fn all_that_is_shown(client: TestClient) -> List<(Text, Int, Text)> {
  var shown = List<(Text, Int, Text)>()
  for (method, pattern) in scenarios.served_routes() {
    if method != "GET" { continue }
    for path in scenarios.fill_in_path(pattern, ["1", "2"]) {
      for query in ["", "?name=bo", "?laptop=bo&address=10.9.9.9&application=curl"] {
        reply = client.get(path + query)
        shown.push((path + query, reply.status(), reply.body))
      }
    }
  }

  shown
}

test "a laptop's key and a stranger learn nothing of drafts, other policies or other laptops" {
  with_server(() => {
    admin = signed_in("admin")
    agent = agent_of(enroll_laptop(admin, "ann", published(admin, "Office", full_office)))
    clients = [agent, scenarios.anonymous(), admin]
    before = clients.map(client => all_that_is_shown(client))
    expect before[0].any(((path, status, _)) => path.starts_with("/api/lookup") and status == 200)

    _ = save_draft(admin, 1, 1, all_tunneled)
    _ = enroll_laptop(admin, "bo", published(admin, "Lab", all_tunneled))
    after = clients.map(client => all_that_is_shown(client))
    expect after[0] == before[0] and after[1] == before[1] and after[2] != before[2]
  })
}

// The pages repeat the address, so that's taken out.
fn replies_about(name: Str) -> List<(Int, Text)> {
  (stranger, email) = (scenarios.anonymous(), scenes.email_of(name))
  replies = [
    scenes.ask_for_link(name),
    scenes.try_sign_in(name, "a wrong guess"),
    stranger.post("/forgot-password", "email={email}", :form),
    stranger.post("/sign-in", "email={email}&password=a+wrong+guess", :form),
  ]
  replies.map(reply => (reply.status(), reply.body.replace(email, "")))
}

test "a stranger can't tell a member, an invited colleague or a disabled one from anyone else" {
  with_server(() => {
    admin = signed_in("admin")
    _ = joined("left", "editor")
    expect scenes.disable_member(admin, path_of("left")).status() == 204
    expect scenes.send_invitation(admin, "invited", "editor").status() == 201

    unknown = replies_about("nobody")
    expect unknown.map(reply => reply.0) == [202, 401, 200, 401]
    for name in ["admin", "invited", "left"] { expect replies_about(name) == unknown }
  })
}
