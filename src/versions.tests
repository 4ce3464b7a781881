import server/account
import server/scenarios
import server/test_db
import ./policy { Unambiguous }
import ./samples { all_tunneled, full_office, office }
import ./scenes {
  add_policy, ask_about, joined, publish_as_earlier_build, publish_draft, race, save_draft,
  signed_in, with_server, write_by_hand,
}

with scenarios

test "each policy's versions are numbered from 1, and keep what was published" {
  with_server(() => {
    ed = joined("ed", "editor")
    id = add_policy(ed, "Office", full_office).int_at("id")
    other = add_policy(ed, "Lab", all_tunneled).int_at("id")
    expect publish_draft(ed, id, 1).int_at("number") == 1
    _ = save_draft(ed, id, 1, `{"default":"direct"}`)
    _ = save_draft(ed, id, 2, all_tunneled)
    expect publish_draft(ed, id, 3).int_at("number") == 2
    expect publish_draft(ed, other, 1).int_at("number") == 1

    expect ed.get("/api/policies/{id}/versions/1").json_at("policy") == full_office
    expect ed.get("/api/policies/{id}/versions/2").json_at("policy") == all_tunneled
    expect ed.get("/api/policies/{other}/versions/2").status() == 404
    expect ed.get("/api/policies/99/versions").status() == 404
    history = ed.get("/api/policies/{id}/versions")
    expect history.int_at("items.size") == 2 and history.int_at("items.0.number") == 2
  })
}

test "only an editor who has seen the latest draft can publish it" {
  with_server(() => {
    (admin, hal) = (signed_in("admin"), joined("hal", "help_desk"))
    id = add_policy(admin, "Office", full_office).int_at("id")
    _ = save_draft(admin, id, 1, all_tunneled)
    expect publish_draft(admin, id, 1).text_at("code") == "stale_revision"
    expect publish_draft(hal, id, 2).status() == 403
    expect hal.get("/api/policies/{id}/versions").int_at("items.size") == 0
  })
}

test "when two editors publish while a third saves, at most the draft that they saw is published" {
  with_server(() => {
    admin = signed_in("admin")
    id = add_policy(admin, "Office", full_office).int_at("id")
    statuses = race(3, i => {
      if i < 2 {
        publish_draft(admin, id, 1).status()
      } else {
        save_draft(admin, id, 1, all_tunneled).status()
      }
    })

    published = admin.get("/api/policies/{id}/versions").int_at("items.size")
    expect statuses.sorted() == if published == 1 { [200, 201, 409] } else { [200, 409, 409] }
    if published > 0 {
      expect admin.get("/api/policies/{id}/versions/1").json_at("policy") == full_office
    }
  })
}

test "a retry doesn't publish twice, even if a reply is lost" {
  with_server(() => {
    admin = signed_in("admin")
    id = add_policy(admin, "Office", full_office).int_at("id")
    retrying = admin.with_header("idempotency-key", "k")
    _ = simulate(only: [:lost_reply], () => publish_draft(retrying, id, 1))
    expect publish_draft(retrying, id, 1).int_at("number") == 1
    expect publish_draft(admin, id, 1).text_at("code") == "already_published"
  })
}

test "the database itself refuses to change or delete a version" {
  with_server(() => {
    admin = signed_in("admin")
    id = add_policy(admin, "Office", full_office).int_at("id")
    _ = publish_draft(admin, id, 1)
    with db.Pool = db.new_pool(), db.Db = test_db.of_scene() {
      expect db.execute("update policy set draft = '\{}', revision = 2") == 1
      expect db.execute("update policy_version set content = '\{}'") fails error.Error { .. }
      expect db.execute("update policy_version set number = 2") fails error.Error { .. }
      expect db.execute("update policy_version set matching = 'whole_name'") fails error.Error {
        ..,
      }

      expect db.execute("delete from policy_version") fails error.Error { .. }
      expect db.execute("delete from policy") fails error.Error { .. }
      expect db.execute("truncate policy_version") fails error.Error { .. }
    }

    expect admin.get("/api/policies/{id}/versions/1").json_at("policy") == full_office
  })
}

test "a draft that another program wrote is checked before it's published for good" {
  with_server(() => {
    admin = signed_in("admin")
    id = add_policy(admin, "Office", full_office).int_at("id")
    write_by_hand(
      `{"default":"direct","rules":[{"prefix":"10.0.0.0/8","action":"include"},{"prefix":"10.0.0.0/8","action":"direct"}]}`
    )
    expect publish_draft(admin, id, 2).text_at("code") == "ambiguous"
    write_by_hand(`{"default":"direct","rules":[{"prefix":"10.0.0.0/33","action":"include"}]}`)
    expect publish_draft(admin, id, 3).status() == 400

    write_by_hand(`{"default":"direct","rules":[{"prefix":"10.1.2.3/8","action":"include"}]}`)
    expect publish_draft(admin, id, 4).int_at("number") == 1
    expect test_db.rows("select content->'rules'->0->>'prefix' from policy_version")
      == [["10.0.0.0/8"]]
  })
}

test "a version that wouldn't pass for a draft is shown, asked and compared alike" {
  with_server(() => {
    admin = signed_in("admin")
    _ = add_policy(admin, "Office", office)
    write_by_hand(each(`{"default":"tunnel","note":"x"}`, `{"default":"tunnel","rules":null}`))
    publish_as_earlier_build()
    expect admin.get("/api/policies/1/versions/1").json_at("policy")
      == `{"default":"tunnel","rules":[],"overrides":[]}`
    expect ask_about(admin, "policies/1/versions/1").text_at("path") == "tunnel"
    expect admin.get("/api/policies/1/changes?from=1&to=1").body
      == `{"from":1,"to":1,"revision":null,"laptops":0,"addresses":[],"applications":[],"unused":[]}`
  })
}

// The proof that a policy reads back stops at its JSON, which Postgres then rewrites as jsonb.
test "any policy comes back from the database as it was sent" (policy: Policy) {
  with_server(() => {
    (admin, sent) = (signed_in("admin"), json.encode(policy))
    added = add_policy(admin, "Any", sent)
    if not policy.overrides.all(override => account.is_visible_name("{override.application}")) {
      // Only an earlier release could have stored this one, and it still has to be read.
      expect added.text_at("code") == "unseen_character"
      _ = add_policy(admin, "Any", all_tunneled)
      write_by_hand(sent)
      expect json.decode<Policy>(admin.get("/api/policies/1/draft").json_at("policy")) == policy
      return
    }

    _ = Unambiguous.check(policy) catch _ {
      expect added.text_at("code") == "ambiguous"
      return
    }

    expect publish_draft(admin, added.int_at("id"), 1).status() == 201
    for path in ["draft", "versions/1"] {
      expect json.decode<Policy>(admin.get("/api/policies/1/{path}").json_at("policy")) == policy
    }
  })
}
