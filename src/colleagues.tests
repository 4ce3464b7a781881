import server/scenarios { TestClient, anonymous, move_clock }
import ./scenes {
  ask_for_link, code_mailed_to, disable_member, enable_member, give_role, invited_by, joined,
  listed, new_link, password_of, path_of, send_invitation, signed_in, try_sign_in, use_code,
  with_server,
}

with scenarios

fn expect_no_way_in(name: Str, code: Str) {
  expect use_code(code, password_of(name)).status() == 403
  move_clock(11m)
  since = scenarios.checkpoint()
  expect ask_for_link(name).status() == 202
  expect scenarios.consistently(20s, () => since.outgoing_calls("MAIL").is_empty())
}

test "a colleague chooses a password from their invitation, which works once" {
  with_server(() => {
    admin = signed_in("admin")
    code = invited_by(admin, "ed", "editor")
    expect listed("ed", "status") == "invited"
    expect use_code(code, password_of("ed")).status() == 204
    expect use_code(code, "a thief's password").status() == 403
    expect try_sign_in("ed", password_of("ed")).text_at("role") == "editor"
    expect listed("ed", "status") == "active"
    expect send_invitation(admin, "ED", "admin").text_at("code") == "taken"
    expect admin.post("/api/members", `{"email":"nobody","role":"editor"}`).status() == 400
  })
}

test "inviting a colleague, listing them and signing in all give the same id" {
  with_server(() => {
    var id = ""
    code = code_mailed_to("ed", () => {
      id = send_invitation(signed_in("admin"), "ed", "editor").text_at("id")
    })

    expect use_code(code, password_of("ed")).status() == 204
    expect listed("ed", "id") == id and try_sign_in("ed", password_of("ed")).text_at("id") == id
  })
}

test "an invitation lasts a week, or until the next one" {
  with_server(() => {
    admin = signed_in("admin")
    (replaced, newest) = (invited_by(admin, "ed", "editor"), invited_by(admin, "ed", "editor"))
    late = invited_by(admin, "lee", "editor")
    expect use_code(replaced, password_of("ed")).status() == 403
    move_clock(24h * 6)
    expect use_code(newest, password_of("ed")).status() == 204
    move_clock(24h * 2)
    expect use_code(late, password_of("lee")).status() == 403
    expect listed("lee", "status") == "invited"
  })
}

test "disabling an invited colleague withdraws their invitation" {
  with_server(() => {
    admin = signed_in("admin")
    code = invited_by(admin, "ed", "editor")
    expect disable_member(admin, path_of("ed")).status() == 204
    expect use_code(code, password_of("ed")).status() == 403
  })
}

test "an ordinary admin withdraws an invitation to an admin, whoever sent it" {
  with_server(() => {
    (admin, bea, cy) = (signed_in("admin"), joined("bea", "admin"), joined("cy", "admin"))
    for (name, sender, withdrawer) in [("dan", bea, bea), ("dab", bea, cy), ("dam", admin, bea)] {
      (code, path) = (invited_by(sender, name, "admin"), path_of(name))
      expect disable_member(withdrawer, path).status() == 204
      expect_no_way_in(name, code)
    }
  })
}

test "any admin withdraws any invitation for good, and only the first disables an admin who's joined" {
  (role, has_joined) = (each("help_desk", "editor", "admin"), each(false, true))
  caller_role = each("help_desk", "editor", "admin", "first")
  with_server(() => {
    admin = signed_in("admin")
    caller = if caller_role == "first" { admin } else { joined("cy", caller_role) }
    (code, path) = (invited_by(admin, "eve", role), path_of("eve"))
    if has_joined { expect use_code(code, password_of("eve")).status() == 204 }

    is_allowed =
      caller_role == "first" or (caller_role == "admin" and not (has_joined and role == "admin"))
    expect disable_member(caller, path).status() == if is_allowed { 204 } else { 403 }
    if not is_allowed {
      expect give_role(caller, path, "help_desk").status() == 403
      if not has_joined { expect use_code(code, password_of("eve")).status() == 204 }
      expect try_sign_in("eve", password_of("eve")).text_at("role") == role
    } else if has_joined {
      expect try_sign_in("eve", password_of("eve")).status() == 403
    } else {
      expect_no_way_in("eve", code)
      expect enable_member(admin, path).status() == 204
      expect_no_way_in("eve", code)
    }
  })
}

test "an invitation that's withdrawn before it's mailed isn't mailed once the member is enabled" {
  with_server(() => {
    (admin, bea) = (signed_in("admin"), joined("bea", "admin"))
    scenarios.set_peer("smtp", :down)
    expect send_invitation(bea, "eve", "admin").status() == 201
    expect send_invitation(bea, "dan", "admin").status() == 201
    path = path_of("dan")
    expect disable_member(bea, path).status() == 204
    expect enable_member(admin, path).status() == 204

    since = scenarios.checkpoint()
    _ = code_mailed_to("eve", () => scenarios.set_peer("smtp", :ok))
    expect scenarios.consistently(1m, () => since.outgoing_calls("MAIL dan@").is_empty())
    expect use_code(invited_by(admin, "dan", "editor"), password_of("dan")).status() == 204
  })
}

test "an invitation from before senders were recorded can be withdrawn too" {
  with_server(() => {
    bea = joined("bea", "admin")
    (code, path) = (invited_by(signed_in("admin"), "dan", "admin"), path_of("dan"))
    expect scenes.outcome_of(["delete from invitation"]) == "saved"
    expect disable_member(bea, path).status() == 204
    expect_no_way_in("dan", code)
  })
}

test "when an ordinary admin's withdrawal meets an invited admin's link, just one succeeds" {
  with_server(() => {
    bea = joined("bea", "admin")
    (code, path) = (invited_by(bea, "eve", "admin"), path_of("eve"))
    statuses = scenes.race(2, i => match i {
      0 => disable_member(bea, path).status()
      else => use_code(code, password_of("eve")).status()
    })

    sign_in = try_sign_in("eve", password_of("eve")).status()
    expect (statuses[0], statuses[1], sign_in) is (204, 403, 401) | (403, 204, 200)
  })
}

test "only an admin adds colleagues, and a new role applies at once" {
  with_server(() => {
    ed = joined("ed", "editor")
    expect send_invitation(ed, "friend", "help_desk").status() == 403
    expect give_role(ed, path_of("ed"), "admin").status() == 403
    expect give_role(signed_in("admin"), path_of("ed"), "admin").status() == 204
    expect send_invitation(ed, "friend", "help_desk").status() == 201
  })
}

test "a disabled colleague is shut out, and only the first admin can disable an admin" {
  with_server(() => {
    (admin, ada, abe) = (signed_in("admin"), joined("ada", "admin"), joined("abe", "admin"))
    (admin_path, ada_path) = (path_of("admin"), path_of("ada"))
    expect disable_member(ada, admin_path).status() == 403
    expect disable_member(admin, admin_path).status() == 403
    expect disable_member(abe, ada_path).status() == 403

    expect disable_member(admin, ada_path).status() == 204
    expect ada.get("/api/members").status() == 401
    expect try_sign_in("ada", password_of("ada")).status() == 403
    expect enable_member(admin, ada_path).status() == 204
    expect signed_in("ada").get("/api/members").status() == 200
  })
}

test "an admin who's shut out can't come back by an invitation that they sent themselves" {
  with_server(() => {
    (admin, ada) = (signed_in("admin"), joined("ada", "admin"))
    code = invited_by(ada, "ada.home", "admin")
    expect disable_member(admin, path_of("ada")).status() == 204
    expect use_code(code, password_of("ada.home")).status() == 409
    expect try_sign_in("ada.home", password_of("ada.home")).status() == 401
  })
}

type Fate = stays | made_editor | made_help_desk | disabled

test "an invitation lets someone in just while whoever last sent it is an admin" {
  (fate, is_renewed, is_by_page) = (each(Fate.all), each(false, true), each(false, true))
  with_server(() => {
    (admin, ada) = (signed_in("admin"), joined("ada", "admin"))
    ada_path = path_of("ada")
    earlier = invited_by(ada, "hal", "help_desk")
    expect use_code(earlier, password_of("hal")).status() == 204
    _ = invited_by(admin, "ed", "editor")
    var code = invited_by(ada, "ed", "editor")

    match fate {
      :stays => {}
      :made_editor => _ = give_role(admin, ada_path, "editor")
      :made_help_desk => _ = give_role(admin, ada_path, "help_desk")
      :disabled => _ = disable_member(admin, ada_path)
    }

    if is_renewed {
      move_clock(11m)
      code = new_link("ed")
    }

    reply = if is_by_page {
      anonymous().post("/choose-password", "code={code}&password=the+password+of+ed", :form)
    } else {
      use_code(code, password_of("ed"))
    }

    expect try_sign_in("ed", password_of("ed")).status() == if fate == :stays { 200 } else { 401 }
    if fate != :stays {
      expect reply.status() == 409 and reply.contains("invite you again")
      expect use_code(invited_by(admin, "ed", "editor"), password_of("ed")).status() == 204
    }

    // Someone who has already joined doesn't depend on who invited them.
    reminder = new_link("hal")
    expect use_code(reminder, "a new password").status() == 204
  })
}

test "a link that's used while its sender is shut out sets a password just when it says so" {
  with_server(() => {
    (admin, ada) = (signed_in("admin"), joined("ada", "admin"))
    ada_path = path_of("ada")
    code = invited_by(ada, "ed", "editor")
    statuses = scenes.race(2, i => match i {
      0 => disable_member(admin, ada_path).status()
      else => use_code(code, password_of("ed")).status()
    })

    expect (statuses[0], statuses[1], try_sign_in("ed", password_of("ed")).status()) is (
      204,
      204,
      200,
    ) | (204, 409, 401)
  })
}

test "asking for a link renews an invitation for a week, unless it has expired" {
  with_server(() => {
    for name in ["ed", "lee"] { _ = invited_by(signed_in("admin"), name, "editor") }
    move_clock(24h * 6)
    renewed = new_link("ed")
    move_clock(24h * 6)
    expect use_code(renewed, password_of("ed")).status() == 204

    since = scenarios.checkpoint()
    expect ask_for_link("lee").status() == 202
    expect scenarios.consistently(20s, () => since.outgoing_calls("MAIL").is_empty())
  })
}

test "an ordinary admin who has invited an admin can only withdraw that" {
  with_server(() => {
    bea = joined("bea", "admin")
    _ = invited_by(bea, "dan", "admin")
    path = path_of("dan")
    for refusal in [give_role(bea, path, "editor"), send_invitation(bea, "dan", "admin")] {
      expect refusal.status() == 403 and refusal.text_at("code") == "outranked"
    }

    expect disable_member(bea, path).status() == 204 and listed("dan", "status") == "disabled"
    expect enable_member(bea, path).status() == 403
    expect enable_member(signed_in("admin"), path).status() == 204
    expect listed("dan", "status") == "invited"
  })
}

test "an invitation that was refused for its disabled sender works once they're enabled" {
  with_server(() => {
    (admin, code) = (signed_in("admin"), invited_by(joined("bea", "admin"), "ed", "editor"))
    expect disable_member(admin, path_of("bea")).status() == 204
    expect use_code(code, password_of("ed")).status() == 409

    expect enable_member(admin, path_of("bea")).status() == 204
    expect use_code(code, password_of("ed")).status() == 204
    again = use_code(code, password_of("ed"))
    expect again.status() == 403 and again.text_at("code") == "bad_code"
  })
}
