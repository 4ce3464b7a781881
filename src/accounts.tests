import server/scenarios { checkpoint, consistently, kill, move_clock, start, wait_for }
import ./scenes {
  ask_for_link, new_link, password_of, race, signed_in, try_sign_in, use_code, with_server,
}

with scenarios

test "the first admin signs in with the password from the settings, and no other" {
  with_server(() => {
    expect try_sign_in("admin", password_of("admin")).text_at("role") == "admin"
    expect try_sign_in("admin", "some other password").status() == 401
    expect try_sign_in("stranger", password_of("admin")).status() == 401
  })
}

test "signing out ends the session" {
  with_server(() => {
    admin = signed_in("admin")
    expect admin.delete("/api/session").status() == 204
    expect admin.delete("/api/session").status() == 401
  })
}

test "a mailed link replaces a forgotten password, once, and ends the old sessions" {
  with_server(() => {
    (old_session, code) = (signed_in("admin"), new_link("admin"))
    expect use_code(code, "short").text_at("code") == "bad_password"
    expect use_code(code, "my new password").status() == 204
    expect old_session.delete("/api/session").status() == 401

    kill()
    start([])
    expect use_code(code, "a thief's password").text_at("code") == "bad_code"
    expect try_sign_in("admin", "a thief's password").status() == 401
    expect try_sign_in("admin", password_of("admin")).status() == 401
    expect try_sign_in("admin", "my new password").status() == 200
  })
}

test "when three people use one link at once, only one sets the password" {
  with_server(() => {
    code = new_link("admin")
    statuses = race(3, i => use_code(code, "the password of racer {i}").status())
    expect statuses.sorted() == [204, 403, 403]
    for i, status in statuses {
      expect (try_sign_in("admin", "the password of racer {i}").status() == 200) == (status == 204)
    }
  })
}

test "whatever fails while a link is used, it's spent just when it has set a password" {
  with_server(() => {
    code = new_link("admin")
    reply = simulate(() => use_code(code, "my new password"))

    wait_for(1m, () => try_sign_in("stranger", "any password").end is :status(401))
    has_worked = try_sign_in("admin", "my new password").status() == 200
    if reply.end is :status(204) { expect has_worked }
    expect use_code(code, "another password").status() == if has_worked { 403 } else { 204 }
  })
}

test "a link ends after an hour, or when a newer one is sent" {
  with_server(() => {
    first = new_link("admin")
    move_clock(11m)
    second = new_link("admin")
    expect use_code(first, "my new password").status() == 403
    move_clock(61m)
    expect use_code(second, "my new password").status() == 403
  })
}

test "asking again at once sends nothing, and leaves the first link working" {
  with_server(() => {
    (code, since) = (new_link("admin"), checkpoint())
    expect ask_for_link("admin").status() == 202
    expect consistently(20s, () => since.outgoing_calls("MAIL").is_empty())
    expect use_code(code, "my new password").status() == 204
  })
}

test "a link is right when the site's address ends with a slash" {
  with_server(() => {
    kill()
    start(["SITE_URL=https://portal.example/"])
    expect use_code(new_link("admin"), "my new password").status() == 204
  })
}

test "a link goes only to its member, and a stranger's request gets the same reply" {
  with_server(() => {
    since = checkpoint()
    expect ask_for_link("stranger").status() == 202
    code = new_link("admin")
    expect use_code(code, "my new password").status() == 204
    expect consistently(20s, () => since.outgoing_calls("MAIL").size == 1)
    expect since.places_reached(code) == [:mail("admin@example.com")]
  })
}
