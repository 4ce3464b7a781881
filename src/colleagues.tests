import server/scenarios { TestClient, anonymous, move_clock }
import ./scenes {
  ask_for_link, code_mailed_to, joined, password_of, path_of, send_invitation, signed_in,
  try_sign_in, use_code, with_server,
}

with scenarios

fn invitation_code(name: Str) -> Text {
  code_mailed_to(name, () => {
    expect send_invitation(signed_in("admin"), name, "editor").status() == 201
  })
}

// Returns the invited member's path, and the code in their link.
fn invited_by(sender: TestClient, name: Str, role: Str) -> (Text, Text) {
  var id = ""
  code = code_mailed_to(name, () => { id = send_invitation(sender, name, role).text_at("id") })
  ("/api/members/{id}", code)
}

fn expect_no_way_in(name: Str, code: Str) {
  expect use_code(code, password_of(name)).status() == 403
  move_clock(11m)
  since = scenarios.checkpoint()
  expect ask_for_link(name).status() == 202
  expect scenarios.consistently(20s, () => since.outgoing_calls("MAIL").is_empty())
}

test "a colleague chooses a password from their invitation, which works once" {
  with_server(() => {
    (admin, code) = (signed_in("admin"), invitation_code("ed"))
    expect admin.get("/api/members").text_at("items.1.status") == "invited"
    expect use_code(code, password_of("ed")).status() == 204
    expect use_code(code, "a thief's password").status() == 403
    expect try_sign_in("ed", password_of("ed")).text_at("role") == "editor"
    expect admin.get("/api/members").text_at("items.1.status") == "active"
    expect send_invitation(admin, "ED", "admin").text_at("code") == "taken"
    expect admin.post("/api/members", `{"email":"nobody","role":"editor"}`).status() == 400
  })
}

test "an invitation lasts a week, or until the next one" {
  with_server(() => {
    (replaced, newest, late) =
      (invitation_code("ed"), invitation_code("ed"), invitation_code("lee"))
    expect use_code(replaced, password_of("ed")).status() == 403
    move_clock(24h * 6)
    expect use_code(newest, password_of("ed")).status() == 204
    move_clock(24h * 2)
    expect use_code(late, password_of("lee")).status() == 403
  })
}

test "disabling an invited colleague withdraws their invitation" {
  with_server(() => {
    (admin, code) = (signed_in("admin"), invitation_code("ed"))
    id = admin.get("/api/members").text_at("items.1.id")
    expect admin.post("/api/members/{id}/disable", "").status() == 204
    expect use_code(code, password_of("ed")).status() == 403
  })
}

test "an ordinary admin withdraws an invitation to an admin, whoever sent it" {
  with_server(() => {
    (admin, bea, cy) = (signed_in("admin"), joined("bea", "admin"), joined("cy", "admin"))
    for (name, sender, withdrawer) in [("dan", bea, bea), ("dab", bea, cy), ("dam", admin, bea)] {
      (path, code) = invited_by(sender, name, "admin")
      expect withdrawer.post("{path}/disable", "").status() == 204
      expect_no_way_in(name, code)
    }
  })
}

test "any admin withdraws any invitation for good, and only the first disables an admin who's joined" {
  (role, has_joined) = (each("help_desk", "editor", "admin"), each(false, true))
  caller_role = each("help_desk", "editor", "admin", "first")
  with_server(() => {
    admin = signed_in("admin")
    caller = if caller_role == "first" { admin } else { joined("cy", caller_role) }
    (path, code) = invited_by(admin, "eve", role)
    if has_joined { expect use_code(code, password_of("eve")).status() == 204 }

    is_allowed =
      caller_role == "first" or (caller_role == "admin" and not (has_joined and role == "admin"))
    expect caller.post("{path}/disable", "").status() == if is_allowed { 204 } else { 403 }
    if not is_allowed {
      expect caller.put("{path}/role", `{"role":"help_desk"}`).status() == 403
      if not has_joined { expect use_code(code, password_of("eve")).status() == 204 }
      expect try_sign_in("eve", password_of("eve")).text_at("role") == role
    } else if has_joined {
      expect try_sign_in("eve", password_of("eve")).status() == 403
    } else {
      expect_no_way_in("eve", code)
      expect admin.post("{path}/enable", "").status() == 204
      expect_no_way_in("eve", code)
    }
  })
}

test "an invitation that's withdrawn before it's mailed isn't mailed once the member is enabled" {
  with_server(() => {
    (admin, bea) = (signed_in("admin"), joined("bea", "admin"))
    scenarios.set_peer("smtp", :down)
    expect send_invitation(bea, "eve", "admin").status() == 201
    path = "/api/members/{send_invitation(bea, "dan", "admin").text_at("id")}"
    expect bea.post("{path}/disable", "").status() == 204
    expect admin.post("{path}/enable", "").status() == 204

    since = scenarios.checkpoint()
    _ = code_mailed_to("eve", () => scenarios.set_peer("smtp", :ok))
    expect scenarios.consistently(1m, () => since.outgoing_calls("MAIL dan@").is_empty())
    expect use_code(invitation_code("dan"), password_of("dan")).status() == 204
  })
}

test "an invitation from before senders were recorded can be withdrawn too" {
  with_server(() => {
    bea = joined("bea", "admin")
    (path, code) = invited_by(signed_in("admin"), "dan", "admin")
    expect scenes.outcome_of(["delete from invitation"]) == "saved"
    expect bea.post("{path}/disable", "").status() == 204
    expect_no_way_in("dan", code)
  })
}

test "when an ordinary admin's withdrawal meets an invited admin's link, just one succeeds" {
  with_server(() => {
    bea = joined("bea", "admin")
    (path, code) = invited_by(bea, "eve", "admin")
    statuses = scenes.race(2, i => match i {
      0 => bea.post("{path}/disable", "").status()
      else => use_code(code, password_of("eve")).status()
    })

    sign_in = try_sign_in("eve", password_of("eve")).status()
    expect (statuses[0], statuses[1], sign_in) is (204, 403, 401) | (403, 204, 200)
  })
}

test "only an admin adds colleagues, and a new role applies at once" {
  with_server(() => {
    ed = joined("ed", "editor")
    expect send_invitation(ed, "friend", "help_desk").status() == 403
    expect ed.put("{path_of("ed")}/role", `{"role":"admin"}`).status() == 403
    expect signed_in("admin").put("{path_of("ed")}/role", `{"role":"admin"}`).status() == 204
    expect send_invitation(ed, "friend", "help_desk").status() == 201
  })
}

test "a disabled colleague is shut out, and only the first admin can disable an admin" {
  with_server(() => {
    (admin, ada, abe) = (signed_in("admin"), joined("ada", "admin"), joined("abe", "admin"))
    (admin_path, ada_path) = (path_of("admin"), path_of("ada"))
    expect ada.post("{admin_path}/disable", "").status() == 403
    expect admin.post("{admin_path}/disable", "").status() == 403
    expect abe.post("{ada_path}/disable", "").status() == 403

    expect admin.post("{ada_path}/disable", "").status() == 204
    expect ada.get("/api/members").status() == 401
    expect try_sign_in("ada", password_of("ada")).status() == 403
    expect admin.post("{ada_path}/enable", "").status() == 204
    expect signed_in("ada").get("/api/members").status() == 200
  })
}

test "an admin who's shut out can't come back by an invitation that they sent themselves" {
  with_server(() => {
    (admin, ada) = (signed_in("admin"), joined("ada", "admin"))
    code = code_mailed_to("ada.home", () => { _ = send_invitation(ada, "ada.home", "admin") })
    expect admin.post("{path_of("ada")}/disable", "").status() == 204
    expect use_code(code, password_of("ada.home")).status() == 409
    expect try_sign_in("ada.home", password_of("ada.home")).status() == 401
  })
}

type Fate = stays | made_editor | made_help_desk | disabled

test "an invitation lets someone in just while whoever last sent it is an admin" {
  (fate, is_renewed, is_by_page) = (each(Fate.all), each(false, true), each(false, true))
  with_server(() => {
    (admin, ada) = (signed_in("admin"), joined("ada", "admin"))
    ada_path = path_of("ada")
    earlier = code_mailed_to("hal", () => { _ = send_invitation(ada, "hal", "help_desk") })
    expect use_code(earlier, password_of("hal")).status() == 204
    _ = invitation_code("ed")
    var code = code_mailed_to("ed", () => { _ = send_invitation(ada, "ed", "editor") })

    match fate {
      :stays => {}
      :made_editor => _ = admin.put("{ada_path}/role", `{"role":"editor"}`)
      :made_help_desk => _ = admin.put("{ada_path}/role", `{"role":"help_desk"}`)
      :disabled => _ = admin.post("{ada_path}/disable", "")
    }

    if is_renewed {
      move_clock(11m)
      code = code_mailed_to("ed", () => { _ = ask_for_link("ed") })
    }

    reply = if is_by_page {
      anonymous().post("/choose-password", "code={code}&password=the+password+of+ed", :form)
    } else {
      use_code(code, password_of("ed"))
    }

    expect try_sign_in("ed", password_of("ed")).status() == if fate == :stays { 200 } else { 401 }
    if fate != :stays {
      expect reply.status() == 409 and reply.contains("invite you again")
      expect use_code(invitation_code("ed"), password_of("ed")).status() == 204
    }

    // Someone who has already joined doesn't depend on who invited them.
    reminder = code_mailed_to("hal", () => { _ = ask_for_link("hal") })
    expect use_code(reminder, "a new password").status() == 204
  })
}

test "a link that's used while its sender is shut out sets a password just when it says so" {
  with_server(() => {
    (admin, ada) = (signed_in("admin"), joined("ada", "admin"))
    ada_path = path_of("ada")
    code = code_mailed_to("ed", () => { _ = send_invitation(ada, "ed", "editor") })
    statuses = scenes.race(2, i => match i {
      0 => admin.post("{ada_path}/disable", "").status()
      else => use_code(code, password_of("ed")).status()
    })

    expect (statuses[0], statuses[1], try_sign_in("ed", password_of("ed")).status()) is (
      204,
      204,
      200,
    ) | (204, 409, 401)
  })
}

test "asking for a link renews an invitation for a week, unless it has expired" {
  with_server(() => {
    (_, _) = (invitation_code("ed"), invitation_code("lee"))
    move_clock(24h * 6)
    renewed = code_mailed_to("ed", () => { _ = ask_for_link("ed") })
    move_clock(24h * 6)
    expect use_code(renewed, password_of("ed")).status() == 204

    since = scenarios.checkpoint()
    expect ask_for_link("lee").status() == 202
    expect scenarios.consistently(20s, () => since.outgoing_calls("MAIL").is_empty())
  })
}
