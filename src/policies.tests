import json
import server/scenarios { Reply }
import server/test_db
import ./samples { all_tunneled, full_office, office }
import ./scenes { add_policy, expect_refused_by, joined, race, save_draft, signed_in, with_server }

with scenarios

test "an editor writes a draft, which the help desk can read and can't change" {
  with_server(() => {
    (ed, hal) = (joined("ed", "editor"), joined("hal", "help_desk"))
    id = add_policy(ed, "Office", all_tunneled).int_at("id")
    expect save_draft(ed, id, 1, full_office).int_at("revision") == 2
    expect save_draft(hal, id, 2, all_tunneled).status() == 403
    expect add_policy(hal, "Mine", all_tunneled).status() == 403
    expect hal.get("/api/policies/{id}/draft").json_at("policy") == full_office
    expect hal.get("/api/policies").text_at("items.0.name") == "Office"

    expect add_policy(ed, "OFFICE", all_tunneled).text_at("code") == "name_taken"
    expect save_draft(ed, id + 99, 1, all_tunneled).status() == 404
  })
}

test "a prefix is stored with the bits past its length cleared" {
  with_server(() => {
    policy = `{"default":"direct","rules":[{"prefix":"10.1.2.3/8","action":"include"},{"prefix":"2001:db8::1/31","action":"direct"}]}`
    expect add_policy(signed_in("admin"), "Office", policy).status() == 201
    expect test_db.rows("select jsonb_array_elements(draft->'rules')->>'prefix' from policy")
      == [["10.0.0.0/8"], ["2001:db8::/31"]]
  })
}

test "a policy that's malformed or ambiguous is refused, with the place of the fault" {
  with_server(() => {
    admin = signed_in("admin")
    id = add_policy(admin, "Office", full_office).int_at("id")
    faults: List<(Str, Str)> = [
      ("policy.default", `{"rules":[]}`),
      ("policy.rule", `{"default":"direct","rule":[]}`),
      (
        "policy.rules[0].prefix",
        `{"default":"direct","rules":[{"prefix":"10.0.0.0/33","action":"include"}]}`,
      ),
      (
        "policy.rules[0].action",
        `{"default":"direct","rules":[{"prefix":"10.0.0.0/8","action":"block"}]}`,
      ),
      (
        "policy.overrides[0].application",
        `{"default":"direct","overrides":[{"application":"","path":"direct"}]}`,
      ),
      (
        "policy.rules[1]",
        `{"default":"direct","rules":[{"prefix":"10.0.0.0/8","action":"include"},{"prefix":"10.0.0.1/8","action":"direct"}]}`,
      ),
      (
        "policy.overrides[0]",
        `{"default":"direct","overrides":[{"application":"a","path":"direct"},{"application":"A","path":"tunnel"}]}`,
      ),
    ]
    for (field, policy) in faults {
      for reply in [add_policy(admin, "Other", policy), save_draft(admin, id, 1, policy)] {
        expect reply.status() == 400 and reply.text_at("field") == field
      }
    }

    expect admin.get("/api/policies/{id}/draft").json_at("policy") == full_office
  })
}

test "when two editors save over one revision, one is saved and the other is told" {
  with_server(() => {
    (admin, policies) = (signed_in("admin"), [full_office, all_tunneled])
    id = add_policy(admin, "Office", `{"default":"direct"}`).int_at("id")
    statuses = race(2, i => save_draft(admin, id, 1, policies[i]).status())
    expect statuses.sorted() == [200, 409]
    winner = statuses.find(200) else panic("one was saved")
    expect admin.get("/api/policies/{id}/draft").json_at("policy") == policies[winner]
  })
}

test "the database itself refuses an edit that an editor couldn't notice" {
  with_server(() => {
    admin = signed_in("admin")
    id = add_policy(admin, "Office", all_tunneled).int_at("id")
    _ = save_draft(admin, id, 1, full_office)
    expect_refused_by("each_edit_raises_the_revision", ["update policy set draft = '\{}'"])
    expect_refused_by("each_edit_raises_the_revision", ["update policy set revision = 1"])
    expect_refused_by("each_edit_raises_the_revision", ["update policy set id = 2"])
    expect_refused_by("policy_is_never_deleted", ["delete from policy"])
    expect_refused_by("version_is_of_the_latest_draft", [
      """
        insert into policy_version (policy_id, number, revision, content, published_by)
        select policy.id, 1, 1, draft, st_member.id from policy, st_member
        """,
    ])

    expect scenes.outcome_of(["update policy set name = 'Head office'"]) == "saved"
    expect scenes.publish_draft(admin, id, 2).status() == 201
  })
}

// The second override is for this application.
fn overriding(application: Str) -> Text {
  `{"default":"direct","overrides":[{"application":"bank","path":"tunnel"},{"application":`
    + json.quote(application)
    + `,"path":"tunnel"}]}`
}

fn expect_unseen(reply: Reply, number: Str) {
  expect reply.status() == 400 and reply.text_at("field") == "policy.overrides[1].application"
  expect reply.text_at("error").contains(number)
}

test "an override whose application has an unseen character is refused, with its number" {
  with_server(() => {
    admin = signed_in("admin")
    id = add_policy(admin, "Office", full_office).int_at("id")
    before = admin.get("/api/policies/{id}/draft").body
    faults: List<(Str, Str)> = [
      ("crm.exe\u{a0}", "U+00A0"),
      ("crm\u{200b}.exe", "U+200B"),
      ("crm\t.exe", "U+0009"),
    ]
    for (application, number) in faults {
      expect_unseen(save_draft(admin, id, 1, overriding(application)), number)
      expect_unseen(add_policy(admin, "Other", overriding(application)), number)
    }

    expect admin.get("/api/policies/{id}/draft").body == before
    expect admin.get("/api/policies").int_at("items.size") == 1
    for at, application in ["Microsoft Teams", " Zoom.exe ", "微信.exe", "crm.exe\t"] {
      expect save_draft(admin, id, at + 1, overriding(application)).status() == 200
    }
  })
}

test "a control character inside an application's name is given by its number too" {
  with_server(() => {
    admin = signed_in("admin")
    for code in 0..0x80 {
      if 0x20 <= code < 0x7f { continue }
      reply = add_policy(admin, "Office", overriding("crm{Char(u8(code))}.exe"))
      expect_unseen(reply, "U+{code.hex(4).upper_ascii()}")
    }
  })
}
