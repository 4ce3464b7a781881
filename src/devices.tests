import tasks
import server/scenarios { checkpoint, count_writes_containing }
import server/test_db
import ./scenes {
  add_policy, all_tunneled, enroll_laptop, joined, office_policy, signed_in, with_server,
}

with scenarios

test "an editor enrolls a laptop, whose key is shown once and never stored" {
  with_server(() => {
    (ed, since) = (joined("ed", "editor"), checkpoint())
    policy_id = add_policy(ed, "Office", office_policy).int_at("id")
    key = enroll_laptop(ed, "Ann's laptop", policy_id).text_at("key")
    _ = enroll_laptop(ed, "Bo's laptop", policy_id)
    expect key.starts_with("device_") and since.places_reached(key).is_empty()
    expect count_writes_containing(key) == 0 and count_writes_containing("Ann's laptop") > 0

    found = ed.get("/api/devices?name=ann%27s%20laptop")
    expect found.int_at("items.size") == 1 and found.int_at("items.0.policy_id") == policy_id
    expect not found.contains(key)
  })
}

test "enrolling takes an editor, their password and a policy that exists" {
  with_server(() => {
    (admin, hal) = (signed_in("admin"), joined("hal", "help_desk"))
    policy_id = add_policy(admin, "Office", office_policy).int_at("id")
    guess =
      json.object().put("name", "x").put("policy_id", policy_id).put("password", "a guess").finish()
    expect admin.post("/api/devices", guess).text_at("code") == "bad_password"
    expect enroll_laptop(hal, "x", policy_id).status() == 403
    expect enroll_laptop(admin, "x", policy_id + 1).status() == 404
    expect admin.get("/api/devices").int_at("items.size") == 0
  })
}

test "of two laptops enrolled under one name at once, only one gets a key" {
  with_server(() => {
    (admin, spellings) = (signed_in("admin"), ["ann", "ANN"])
    policy_id = add_policy(admin, "Office", office_policy).int_at("id")
    statuses = simulate(
      only: [],
      () => tasks.map_index(2, i => enroll_laptop(admin, spellings[i], policy_id).status()),
    )
    expect statuses.sorted() == [201, 409]
    expect test_db.rows("select id from st_key").size == 1
  })
}

test "a laptop can be given another policy until it's revoked, which frees its name" {
  with_server(() => {
    admin = signed_in("admin")
    _ = add_policy(admin, "Office", office_policy)
    _ = add_policy(admin, "Travel", all_tunneled)
    path = "/api/devices/{enroll_laptop(admin, "ann", 1).int_at("id")}"
    expect admin.put("{path}/policy", `{"policy_id":3}`).status() == 404
    expect admin.put("{path}/policy", `{"policy_id":2}`).status() == 204
    expect admin.get("/api/devices").int_at("items.0.policy_id") == 2

    for _ in 0..2 { expect admin.post("{path}/revoke", "").status() == 204 }
    expect admin.post("/api/devices/99/revoke", "").status() == 404
    expect admin.put("{path}/policy", `{"policy_id":1}`).text_at("code") == "revoked"
    expect test_db.rows("select id from st_key").is_empty()
    expect enroll_laptop(admin, "ann", 1).status() == 201
  })
}
