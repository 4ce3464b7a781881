// Starts today's server on a database that the first release left. A version's answers depend on
// the code that reads it back, so if one of these fails, mend the code and leave the answer alone.
import json
import sql
import server/scenarios
import ./old_database { old_ann, old_bo, stored_rows, with_old_database }
import ./samples { full_office }
import ./scenes { ask, ask_about, revoke_laptop, signed_in }

with scenarios

fn by_rule(action: Str, prefix: Str) -> Text {
  json.object().put("kind", "rule").put("prefix", prefix).put("action", action).finish()
}

fn by_override(application: Str, path: Str) -> Text {
  json.object().put("kind", "override").put("application", application).put("path", path).finish()
}

const by_default: Text = `{"kind":"default"}`

// Each has a version, an address and an application, and then the path and what decides it.
fn lasting_answers() -> List<(Int, Str, Str, Str, Text)> {
  [
    (1, "9.255.255.255", "curl", "direct", by_default),
    (1, "10.0.0.0", "curl", "tunnel", by_rule("include", "10.0.0.0/8")),
    (1, "10.255.255.255", "curl", "tunnel", by_rule("include", "10.0.0.0/8")),
    (1, "10.1.2.2", "curl", "direct", by_rule("direct", "10.1.0.0/16")),
    (1, "10.1.2.3", "curl", "tunnel", by_rule("include", "10.1.2.3/32")),
    (1, "10.8.0.0", "curl", "direct", by_rule("exclude", "10.8.0.0/15")),
    (1, "10.9.9.9", "curl", "direct", by_rule("exclude", "10.9.0.0/16")),
    (1, "192.168.0.1", "curl", "direct", by_rule("exclude", "192.168.0.0/16")),
    (1, "2001:DB8:0:1:7fff::", "curl", "tunnel", by_rule("include", "2001:db8::/32")),
    (1, "2001:db8:0:1:8000::", "curl", "direct", by_rule("direct", "2001:db8:0:1:8000::/65")),
    (1, "0:0:0:0:0:0:0:1", "curl", "tunnel", by_rule("include", "::1/128")),
    (1, "::", "curl", "direct", by_default),

    // The families never meet, even where their bits agree or an address is mapped.
    (1, "a00::", "curl", "direct", by_default),
    (1, "32.1.13.184", "curl", "direct", by_default),
    (1, "::ffff:10.0.0.1", "curl", "direct", by_default),
    (1, "::ffff:ac10:1", "curl", "tunnel", by_rule("include", "::ffff:172.16.0.0/108")),
    (1, "172.16.0.1", "curl", "direct", by_default),

    // A whole name has to match, and only ASCII's case and spaces are ignored.
    (1, "10.9.9.9", " BANK.exe ", "tunnel", by_override("bank.exe", "tunnel")),
    (1, "8.8.8.8", "bank", "direct", by_default),
    (1, "8.8.8.8", "/opt/bank.exe", "direct", by_default),
    (1, "8.8.8.8", `ÉCRAN "Pro"`, "tunnel", by_override(`Écran "pro"`, "tunnel")),
    (1, "8.8.8.8", `écran "pro"`, "direct", by_default),
    (1, "8.8.8.8", "E\u{301}cran \"pro\"", "direct", by_default),
    (1, "10.0.0.1", "C:\\Zoom\u{a0}", "direct", by_override("c:\\zoom\u{a0}", "direct")),
    (1, "10.0.0.1", "C:\\Zoom", "tunnel", by_rule("include", "10.0.0.0/8")),

    (2, "255.255.255.255", "bank.exe", "direct", by_rule("direct", "0.0.0.0/0")),
    (2, "::", "curl", "tunnel", by_default),
    (3, "10.9.9.9", "curl", "tunnel", by_default),
  ]
}

test "versions that the first release stored give the answers that they gave then" {
  with_old_database([stored_rows], () => {
    admin = signed_in("admin")

    // The second time, the versions are in memory and a newer one has been published.
    for revision in [3, 4] {
      for (number, address, application, path, matched) in lasting_answers() {
        expect ask_about(admin, "policies/1/versions/{number}", address, application).body
          == "\{\"policy_id\":1,\"version\":{number},\"path\":\"{path}\",\"matched\":{matched}}"
      }

      expect scenes.save_draft(admin, 1, revision, full_office).status() == 200
      expect scenes.publish_draft(admin, 1, revision + 1).int_at("number") == revision + 1
    }
  })
}

test "a laptop on an old version gets file names matched once that policy is published again" {
  follow_bank: Sql = `
    insert into policy (name, draft) select 'Bank', content from policy_version where number = 1;
    update policy set draft = draft #- '{overrides,2}', revision = 2 where id = 2;
    insert into policy_version (policy_id, number, revision, published_by, content)
    select id, 1, 2, 'm1', draft from policy where id = 2;
    update device set policy_id = 2
    `
  with_old_database([stored_rows, follow_bank], () => {
    (admin, address, bank) = (signed_in("admin"), "8.8.8.8", "/opt/bank.exe")
    by_bank = by_override("bank.exe", "tunnel")
    expect ask(old_ann, address, bank).json_at("matched") == by_default
    expect ask_about(admin, "devices/1", address, bank).json_at("matched") == by_default
    expect ask_about(admin, "policies/2/draft", address, bank).json_at("matched") == by_bank

    unchanged = admin.get("/api/policies/2/draft").body
    expect admin.put("/api/policies/2/draft", unchanged).status() == 200
    expect scenes.publish_draft(admin, 2, 3).int_at("number") == 2
    for _ in 0..2 {
      expect ask(old_ann, address, bank).json_at("matched") == by_bank
      expect ask_about(admin, "policies/2/versions/1", address, bank).json_at("matched")
        == by_default
      scenarios.kill()
      scenarios.start([])
    }
  })
}

test "keys that the first release made still work, until they're revoked" {
  with_old_database([stored_rows], () => {
    expect ask(old_ann).int_at("version") == 3 and ask(old_bo).int_at("version") == 3
    expect revoke_laptop(signed_in("admin"), 1).status() == 204
    expect ask(old_ann).status() == 401 and ask(old_bo).status() == 200
  })
}

test "a laptop that was left half revoked is revoked by the upgrade, and no other" {
  halves: [Sql; 2] = [
    "update device set revoked_at = now() where id = 1",
    "delete from st_key where holder = 'tenant:device:1'",
  ]
  with_old_database([stored_rows, halves[each(0, 1)]], () => {
    admin = signed_in("admin")
    expect ask(old_ann).status() == 401
    expect ask_about(admin, "devices/1").text_at("code") == "revoked"
    expect ask(old_bo).status() == 200 and ask_about(admin, "devices/2").status() == 200
  })
}

test "an old override with an unseen character answers as it did, and can't be published again" {
  pasted: Sql = `
    insert into policy (name, draft)
    select name, '{"default":"direct","rules":[],"overrides":[{"application":"crm.exe\u00a0","path":"tunnel"}]}'
    from (values ('Published'), ('Unpublished')) names (name);
    insert into policy_version (policy_id, number, revision, published_by, content)
    select id, 1, 1, 'm1', draft from policy where id = 2
    `
  with_old_database([stored_rows, pasted], () => {
    (admin, version) = (signed_in("admin"), "policies/2/versions/1")
    expect ask_about(admin, version, application: "crm.exe\u{a0}").text_at("path") == "tunnel"
    expect ask_about(admin, version, application: "crm.exe").text_at("path") == "direct"
    for path in ["/api/policies/2/versions/1", "/api/policies/3/draft"] {
      expect admin.get(path).text_at("policy.overrides.0.application") == "crm.exe\u{a0}"
    }

    refusal = scenes.publish_draft(admin, 3, 1)
    expect refusal.status() == 400 and refusal.text_at("field") == "policy.overrides[0].application"
    expect refusal.text_at("error").contains("U+00A0")
    expect admin.get("/api/policies/3/versions").int_at("items.size") == 0
  })
}
