// Helpers for the tests that run the real server beside an empty database, on a simulated network
// and clock. The policies to send it are in samples.tests.
import json
import sql
import tasks
import server/db { Schema }
import server/scenarios {
  Reply, TestClient, anonymous, as_user, becomes_true, checkpoint, last_as_reply,
}
import server/test_db
import ./database
import ./main
import ./samples { lab_zoom_tunneled, office, office_with, payroll_tunneled, zoom_direct }

// ## The server and its database

pub fn settings() -> List<Text> {
  [
    "ADMIN_EMAIL={email_of("admin")}",
    "ADMIN_PASSWORD={password_of("admin")}",
    "SMTP={scenarios.mail_relay_address("smtp")}",
    "MAIL_FROM=portal@example.com",
    "SITE_URL=https://portal.example",
  ]
}

pub fn with_server(scene: fn()) {
  test_db.run(main.main, database.Migrations.steps, settings: settings(), scene)
}

// Sends statements straight to the database in one transaction, as an operator or a careless route
// might. Returns why they were refused, or "saved".
pub fn outcome_of(statements: [sql.Statement]) -> Text {
  with db.Pool = db.new_pool(), db.Db = test_db.of_scene() {
    db.transaction(tx => {
      for statement in statements { tx.execute(statement) }
    }) catch e {
      return "{e.detail()}"
    }
  }

  "saved"
}

// Replaces every draft, with none of the program's checks.
pub fn write_by_hand(draft: Str) {
  outcome = outcome_of(["update policy set draft = {draft}::text::jsonb, revision = revision + 1"])
  expect outcome == "saved"
}

// Publishes every draft as an earlier build does, which doesn't say how the version matches.
pub fn publish_as_earlier_build() {
  expect outcome_of([
    """
      insert into policy_version (policy_id, number, revision, content, published_by)
      select policy.id, 1, revision, draft, st_member.id from policy, st_member
      """,
  ]) == "saved"
}

pub fn expect_refused_by(rule: Str, statements: [sql.Statement]) {
  expect outcome_of(statements).contains("the rule {rule}")
}

// Makes the calls at once, and returns their results. A scene is too long for `simulate` to try
// more than about 15 orders, so it does that for each of several head starts, in both directions.
// The database is slowed so that these land between one request's statements.
pub fn race<T: Copy + Owned>(callers: Int, call: concurrent fn(Int) -> T) -> List<T> {
  (head_start, is_reversed) = (each(0ms, 5ms, 15ms, 30ms, 60ms), each(false, true))
  scenarios.set_peer("sql", :slow(10ms))
  results = simulate(only: [], () => tasks.map_index(callers, i => {
    scenarios.wait(head_start * if is_reversed { callers - 1 - i } else { i })
    call(i)
  }))

  scenarios.set_peer("sql", :ok)
  results
}

// ## Accounts
// People go by a short name, such as "bea". The first admin is "admin".

pub fn email_of(name: Str) -> Text { "{name}@example.com" }
pub fn password_of(name: Str) -> Text { "the password of {name}" }

pub fn try_sign_in(name: Str, password: Str) -> Reply {
  body = json.object().put("email", email_of(name)).put("password", password).finish()
  anonymous().post("/api/session", body)
}

pub fn signed_in(name: Str) -> TestClient {
  as_user(name).with_login(try_sign_in(name, password_of(name)))
}

// Takes the step, and returns the code in the link that it causes to be mailed.
pub fn code_mailed_to(name: Str, step: fn()) -> Text {
  since = checkpoint()
  step()
  mail_to = "MAIL {email_of(name)}"
  expect becomes_true(20s, () => not since.outgoing_calls(mail_to).is_empty())
  code_in(last_as_reply(since.outgoing_calls(mail_to)).body)
}

pub fn code_in(mail: Str) -> Text {
  (_, rest) = mail.cut_text("https://portal.example/choose-password#")
  (rest else panic("the mail has no link")).words().first() else panic("the link has no code")
}

pub fn ask_for_link(name: Str) -> Reply {
  anonymous().post("/api/password-links", json.object().put("email", email_of(name)).finish())
}

// Asks for a link, and returns its code.
pub fn new_link(name: Str) -> Text {
  code_mailed_to(name, () => { expect ask_for_link(name).status() == 202 })
}

pub fn use_code(code: Str, password: Str) -> Reply {
  anonymous()
    .post("/api/password", json.object().put("code", code).put("password", password).finish())
}

// ## Colleagues

pub fn send_invitation(admin: TestClient, name: Str, role: Str) -> Reply {
  admin.post("/api/members", json.object().put("email", email_of(name)).put("role", role).finish())
}

// Invites them, and returns the code in their link.
pub fn invited_by(admin: TestClient, name: Str, role: Str) -> Text {
  code_mailed_to(name, () => { expect send_invitation(admin, name, role).status() == 201 })
}

// Returns a new colleague, who has been invited, has chosen a password and has signed in.
pub fn joined(name: Str, role: Str) -> TestClient {
  expect use_code(invited_by(signed_in("admin"), name, role), password_of(name)).status() == 204
  signed_in(name)
}

// One field of this member's entry in the list, such as their status.
pub fn listed(name: Str, field: Str) -> Text {
  list = signed_in("admin").get("/api/members")
  for at in 0..list.int_at("items.size") {
    if list.text_at("items.{at}.email").equals_no_case_ascii(email_of(name)) {
      return list.text_at("items.{at}.{field}")
    }
  }

  panic("no member has that name")
}

// The next three take this path, so that a race can find it before it starts.
pub fn path_of(name: Str) -> Text { "/api/members/{listed(name, "id")}" }

pub fn disable_member(admin: TestClient, path: Str) -> Reply { admin.post("{path}/disable", "") }
pub fn enable_member(admin: TestClient, path: Str) -> Reply { admin.post("{path}/enable", "") }

pub fn give_role(admin: TestClient, path: Str, role: Str) -> Reply {
  admin.put("{path}/role", json.object().put("role", role).finish())
}

// ## Policies

pub fn add_policy(editor: TestClient, name: Str, policy: Str) -> Reply {
  editor.post("/api/policies", `{"name":` + json.quote(name) + `,"policy":` + policy + "}")
}

pub fn save_draft(editor: TestClient, id: Int, revision: Int, policy: Str) -> Reply {
  editor.put("/api/policies/{id}/draft", "\{\"revision\":{revision},\"policy\":{policy}}")
}

pub fn publish_draft(editor: TestClient, id: Int, revision: Int) -> Reply {
  editor.post("/api/policies/{id}/versions", json.object().put("revision", revision).finish())
}

// Adds a policy and publishes it as version 1, and returns its id.
pub fn published(editor: TestClient, name: Str, policy: Str) -> Int {
  id = add_policy(editor, name, policy).int_at("id")
  expect publish_draft(editor, id, 1).status() == 201
  id
}

// ## Laptops

pub fn enroll_laptop(editor: TestClient, name: Str, policy_id: Int) -> Reply {
  body = json.object()
    .put("name", name)
    .put("policy_id", policy_id)
    .put("password", password_of(editor.name))
  editor.post("/api/devices", body.finish())
}

pub fn move_laptop(editor: TestClient, id: Int, policy_id: Int) -> Reply {
  editor.put("/api/devices/{id}/policy", json.object().put("policy_id", policy_id).finish())
}

pub fn revoke_laptop(editor: TestClient, id: Int) -> Reply {
  editor.post("/api/devices/{id}/revoke", "")
}

pub fn agent_of(enrollment: Reply) -> TestClient {
  agent_with(enrollment.int_at("id"), enrollment.text_at("key"))
}

pub fn agent_with(id: Int, key: Str) -> TestClient {
  as_user("agent {id}").with_header("authorization", "Bearer {key}")
}

// ## Lookups
// These take names as they are, and percent-encode them.

pub fn ask(agent: TestClient, address: Str = "10.0.0.1", application: Str = "curl") -> Reply {
  agent.get("/api/lookup?{as_query(address, application)}")
}

// The subject is a laptop, a version or a draft, such as "devices/1" or "policies/1/draft".
pub fn ask_about(
  member: TestClient,
  subject: Str,
  address: Str = "10.0.0.1",
  application: Str = "curl",
) -> Reply {
  member.get("/api/{subject}/lookup?{as_query(address, application)}")
}

pub fn ask_help_desk(
  member: TestClient,
  laptop: Str,
  address: Str = "10.0.0.1",
  application: Str = "curl",
) -> Reply {
  member.get("/help-desk?laptop={laptop.percent_encode()}&{as_query(address, application)}")
}

fn as_query(address: Str, application: Str) -> Text {
  "address={address}&application={application.percent_encode()}"
}

// ## Starting points

// Publishes Office, with three laptops of which one is revoked, and saves the draft as revision 2.
// Returns one laptop's agent.
pub fn draft_office(editor: TestClient, draft: Str) -> TestClient {
  id = published(editor, "Office", office)
  laptops = ["ann", "bo", "lost"].map(name => enroll_laptop(editor, name, id))
  expect revoke_laptop(editor, laptops[2].int_at("id")).status() == 204
  expect save_draft(editor, id, 1, draft).int_at("revision") == 2
  agent_of(laptops[0])
}

// Publishes Office with three overrides, and returns the agent of its laptop, ann.
pub fn publish_overrides(editor: TestClient) -> TestClient {
  policy = office_with([zoom_direct, payroll_tunneled, lab_zoom_tunneled])
  agent_of(enroll_laptop(editor, "ann", published(editor, "Office", policy)))
}
