// Helpers for the tests that run the real server beside an empty database, on a simulated network
// and clock.
import json
import server/db { Schema }
import server/scenarios { Reply, TestClient, anonymous, as_user }
import server/test_db
import ./database
import ./main

pub fn with_server(scene: fn()) {
  settings = ["ADMIN_EMAIL={email_of("admin")}", "ADMIN_PASSWORD={password_of("admin")}"]
  test_db.run(main.main, database.Migrations.steps, settings: settings, scene)
}

pub fn email_of(name: Str) -> Text { "{name}@example.com" }
pub fn password_of(name: Str) -> Text { "the password of {name}" }

pub fn try_sign_in(name: Str, password: Str) -> Reply {
  body = json.object().put("email", email_of(name)).put("password", password).finish()
  anonymous().post("/api/session", body)
}

pub fn signed_in(name: Str) -> TestClient {
  as_user(name).with_login(try_sign_in(name, password_of(name)))
}
