import server/scenarios { checkpoint, count_writes_containing }
import server/test_db
import ./samples { all_tunneled, office }
import ./scenes {
  add_policy, agent_of, ask, ask_about, enroll_laptop, expect_refused_by, joined, move_laptop,
  outcome_of, published, revoke_laptop, signed_in, with_server,
}

with scenarios

test "an editor enrolls a laptop, whose key is shown once and never stored" {
  with_server(() => {
    (ed, since) = (joined("ed", "editor"), checkpoint())
    policy_id = add_policy(ed, "Office", office).int_at("id")
    key = enroll_laptop(ed, "Ann's laptop", policy_id).text_at("key")
    _ = enroll_laptop(ed, "Bo's laptop", policy_id)
    expect key.starts_with("device_") and since.places_reached(key).is_empty()
    expect count_writes_containing(key) == 0 and count_writes_containing("Ann's laptop") > 0

    found = ed.get("/api/devices?name=ann%27s%20laptop")
    expect found.int_at("items.size") == 1 and found.int_at("items.0.policy_id") == policy_id
    expect not found.contains(key)
  })
}

test "enrolling takes an editor, their password and a policy that exists" {
  with_server(() => {
    (admin, hal) = (signed_in("admin"), joined("hal", "help_desk"))
    policy_id = add_policy(admin, "Office", office).int_at("id")
    guess =
      json.object().put("name", "x").put("policy_id", policy_id).put("password", "a guess").finish()
    expect admin.post("/api/devices", guess).text_at("code") == "bad_password"
    expect enroll_laptop(hal, "x", policy_id).status() == 403
    expect enroll_laptop(admin, "x", policy_id + 1).status() == 404
    expect admin.get("/api/devices").int_at("items.size") == 0
  })
}

test "a laptop can be given another policy until it's revoked, which frees its name" {
  with_server(() => {
    admin = signed_in("admin")
    _ = add_policy(admin, "Office", office)
    _ = published(admin, "Travel", all_tunneled)
    id = enroll_laptop(admin, "ann", 1).int_at("id")
    expect move_laptop(admin, id, policy_id: 3).status() == 404
    expect move_laptop(admin, id, policy_id: 2).status() == 204
    expect admin.get("/api/devices").int_at("items.0.policy_id") == 2

    for _ in 0..2 { expect revoke_laptop(admin, id).status() == 204 }
    expect revoke_laptop(admin, 99).status() == 404
    expect move_laptop(admin, id, policy_id: 1).text_at("code") == "revoked"
    expect test_db.rows("select id from st_key").is_empty()
    expect enroll_laptop(admin, "ann", 1).status() == 201
  })
}

test "a laptop can be enrolled on a policy that has no version, and can't be moved to one" {
  with_server(() => {
    admin = signed_in("admin")
    ann = agent_of(enroll_laptop(admin, "ann", published(admin, "Office", all_tunneled)))
    _ = add_policy(admin, "Travel", `{"default":"direct"}`)
    refusal = move_laptop(admin, 1, policy_id: 2)
    expect refusal.status() == 409 and refusal.text_at("code") == "not_published"
    expect ask(ann).text_at("path") == "tunnel"
    expect enroll_laptop(admin, "cy", 2).status() == 201

    expect scenes.publish_draft(admin, 2, 1).status() == 201
    expect move_laptop(admin, 1, policy_id: 2).status() == 204
    expect ask(ann).text_at("path") == "direct"
  })
}

test "the database itself refuses any move to a policy that has no version" {
  with_server(() => {
    admin = signed_in("admin")
    _ = enroll_laptop(admin, "ann", published(admin, "Office", all_tunneled))
    _ = enroll_laptop(admin, "cy", add_policy(admin, "Travel", all_tunneled).int_at("id"))
    expect_refused_by("device_moves_to_a_published_policy", ["update device set policy_id = 2"])

    // A laptop that was enrolled there can't be sent there again, but it can still be revoked.
    expect move_laptop(admin, 2, policy_id: 2).text_at("code") == "not_published"
    expect revoke_laptop(admin, 2).status() == 204
  })
}

fn key_for(device_id: Int, lasts: Duration? = none) -> sql.Statement {
  """
    insert into st_key (id, sum, holder, maker, scopes, name, made, until, kind)
    select 'new', 'new', 'tenant:device:' || {device_id}, maker, '', name, made, made + {lasts}::interval, kind
    from st_key limit 1
    """
}

test "the database itself keeps a laptop's row and its key together, and a revocation final" {
  with_server(() => {
    admin = signed_in("admin")
    id = published(admin, "Office", office)
    (kept, lost) =
      (agent_of(enroll_laptop(admin, "kept", id)), agent_of(enroll_laptop(admin, "lost", id)))
    expect revoke_laptop(admin, 2).status() == 204

    // Half of a revocation, or half of an enrollment.
    mark_revoked: sql.Statement = "update device set revoked_at = now() where id = 1"
    delete_key: sql.Statement = "delete from st_key where holder = 'tenant:device:1'"
    add_row: sql.Statement =
      "insert into device (id, name, policy_id, enrolled_by) select 3, 'cy', 1, id from st_member"
    expect_refused_by("revoked_device_has_no_key", [mark_revoked])
    expect_refused_by("key_lasts_until_revocation", [delete_key])
    expect_refused_by("new_device_has_a_key", [add_row])
    expect_refused_by("new_key_is_a_live_devices_only_one", [key_for(3)])

    // Bringing a revoked laptop back, even with a key to match.
    restore: sql.Statement = "update device set revoked_at = null"
    expect_refused_by("revocation_is_final", [restore])
    expect_refused_by("revocation_is_final", [restore, key_for(2)])
    expect_refused_by("revocation_is_final", ["update device set id = 3 where id = 2"])
    expect_refused_by("device_is_never_deleted", ["delete from device where id = 2"])
    expect_refused_by("new_key_is_a_live_devices_only_one", [key_for(2)])

    // A second key, or one that stops working or changes hands with no revocation.
    expect_refused_by("new_key_is_a_live_devices_only_one", [key_for(1)])
    expect_refused_by("new_key_is_a_live_devices_only_one", [add_row, key_for(3, lasts: 1h)])
    expect_refused_by("key_stays_with_its_device", ["update st_key set holder = 'tenant:device:2'"])
    expect_refused_by("key_stays_with_its_device", ["update st_key set sum = ''"])
    expect_refused_by("key_stays_with_its_device", ["update st_key set until = now()"])

    expect ask(kept).status() == 200
    expect ask_about(admin, "devices/1").status() == 200
    expect ask(lost).status() == 401
    expect ask_about(admin, "devices/2").text_at("code") == "revoked"

    // An operator can still revoke a laptop by hand, by doing both halves.
    expect outcome_of([mark_revoked, delete_key]) == "saved"
    expect ask(kept).status() == 401
  })
}

test "revoking a laptop again leaves its time alone, and the laptop that has taken its name" {
  with_server(() => {
    admin = signed_in("admin")
    _ = enroll_laptop(admin, "ann", published(admin, "Office", office))
    expect revoke_laptop(admin, 1).status() == 204
    revoked_at = admin.get("/api/devices").text_at("items.0.revoked_at")
    successor = agent_of(enroll_laptop(admin, "ANN", 1))

    scenarios.move_clock(1h)
    expect revoke_laptop(admin, 1).status() == 204
    expect admin.get("/api/devices").text_at("items.0.revoked_at") == revoked_at
    expect ask(successor).text_at("path") == "tunnel"
  })
}
