// Who is the first admin, as the server is restarted with other addresses in ADMIN_EMAIL.
import server/scenarios { TestClient, start }
import ./scenes {
  email_of, joined, password_of, path_of, send_invitation, signed_in, try_sign_in, with_server,
}

with scenarios

fn restart_with(name: Str) {
  start(["ADMIN_EMAIL={email_of(name)}", "ADMIN_PASSWORD={password_of(name)}"])
}

test "a new first admin shuts out the old one, whose address doesn't bring them back" {
  with_server(() => {
    (former, bea, _) = (signed_in("admin"), joined("bea", "admin"), joined("cy", "admin"))
    restart_with("new")
    new = signed_in("new")
    (former_path, new_path) = (path_of("admin"), path_of("new"))
    (bea_path, cy_path) = (path_of("bea"), path_of("cy"))

    expect send_invitation(former, "ed", "editor").status() == 201
    expect former.post("{bea_path}/disable", "").status() == 403
    expect former.post("{new_path}/disable", "").status() == 403
    expect new.post("{former_path}/disable", "").status() == 204
    expect former.get("/api/members").status() == 401
    expect try_sign_in("admin", password_of("admin")).status() == 403

    for name in ["admin", "bea"] {
      restart_with(name)
      expect try_sign_in("admin", password_of("admin")).status() == 403
      expect bea.post("{cy_path}/disable", "").status() == 403
      expect new.post("{cy_path}/disable", "").status() == 204
      expect new.post("{cy_path}/enable", "").status() == 204
    }
  })
}
